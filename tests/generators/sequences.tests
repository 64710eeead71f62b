// Makes random sequences, and records that are nearly right for them.

import rawmatch { Arm, Counted, Integer, Layout, Part, Pattern, Selected }
import /tests/models/model { write }
import /tests/models/sequence_model { Parsed, integer_named, parse, part_named }
import ./generator { Generator }

// An integer that a later part could use.
type Candidate { path: List<Text>, integer: Integer }

fn candidates(path: List<Text>, layout: Layout) -> List<Candidate> {
  match layout {
    :integer(integer) => [Candidate { path, integer }]
    :record(record) =>
      record.fields.flat_map(field => candidates(path + [field.name], field.layout))
    else => []
  }
}

// The integers are few, so one often serves several parts.
pub fn sequence(edit generator: Generator, depth: Int = 2) -> Layout {
  var parts = List<Part>(), integers = List<Candidate>()
  for i in 0..generator.rng.between(depth, depth + 2) {
    layout = part(edit generator, integers, depth)
    integers.append(candidates(["p{i}"], layout))
    parts.push(Part("p{i}", layout))
  }

  :sequence(parts)
}

fn part(edit generator: Generator, integers: [Candidate], depth: Int) -> Layout {
  source = generator.rng.choice(integers)
    else return generator.layout(if generator.rng.chance(0.3) { 1 } else { 0 })
  if generator.rng.chance(0.25) { return whole(edit generator, depth) }
  if source.integer.is_signed or generator.rng.chance(0.5) {
    tags = Set.of(List.filled_by(generator.rng.between(1, 3), _ => generator.value(source.integer)))
    arms = tags.keys().map(tag => Arm("a{tag}", tag, whole(edit generator, depth)))
    return :selected(Selected { tag: source.path, arms })
  }

  :counted(Counted {
    count: source.path,
    unit: if generator.rng.chance(0.5) { 1 } else { generator.rng.between(2, 5) },
    plus: if generator.rng.chance(0.5) { 0 } else { generator.rng.between(-5, 3) },
    greatest: generator.rng.below(if generator.widths is :narrow { 8 } else { 40 }),
  })
}

fn whole(edit generator: Generator, depth: Int) -> Layout {
  if depth > 0 and generator.rng.chance(0.4) { return sequence(edit generator, depth - 1) }
  generator.layout(if generator.rng.chance(0.25) { 1 } else { 0 })
}

// Starts from noise, and mends most of the lengths and tags. There are bytes to spare.
pub fn record_for(edit generator: Generator, layout: Layout) -> List<u8> {
  var record = generator.rng.bytes(400)
  mend(edit generator, layout, 0, edit record)
  record
}

fn mend(edit generator: Generator, layout: Layout, at: Int, edit record: [u8]) {
  :sequence(parts) = layout else return
  for i, part in parts {
    before = parse(:sequence(copy parts[..i]), record, at) catch _ { return }
    :parts(earlier) = before.contents else panic("it's a sequence")
    end = at + before.span.size
    if generator.rng.chance(0.05) { continue }
    match part.layout {
      :counted(counted) => {
        (integer, offset) = integer_named(counted.count, earlier)
        length = generator.rng.between(0, counted.greatest)
        write(integer, offset, (length - counted.plus) / counted.unit, edit record)
      }
      :selected(union) => {
        (integer, offset) = integer_named(union.tag, earlier)
        arm = union.arms[generator.rng.below(union.arms.size)]
        write(integer, offset, arm.tag, edit record)
        mend(edit generator, arm.layout, end, edit record)
      }
      else => mend(edit generator, part.layout, end, edit record)
    }
  }
}

// Returns up to this many records, most of which come close to matching a case.
pub fn accepted_records(
  edit generator: Generator,
  layout: Layout,
  cases: [Pattern],
  count: Size,
) -> List<List<u8>> {
  var records = List<List<u8>>()
  for _ in 0..count {
    var record = record_for(edit generator, layout)
    tree = parse(layout, record) catch _ { continue }
    if generator.rng.choice(cases) is some(pattern) {
      aim(edit generator, tree, pattern, edit record)
    }

    _ = parse(layout, record) catch _ { continue }
    records.push(record)
  }

  records
}

// A prefix is written even where it doesn't fit, so that what follows can pass for the rest of it.
fn aim(edit generator: Generator, tree: Parsed, pattern: Pattern, edit record: [u8]) {
  if tree.contents is :fixed(layout) {
    if tree.span.offset < record.size / 2 {
      generator.aim(layout, tree.span.offset, pattern, edit record)
    }

    return
  }

  match pattern {
    :capture(_, inner) => aim(edit generator, tree, inner, edit record)
    :one_of(choices) if generator.rng.choice(choices) is some(choice) =>
      aim(edit generator, tree, choice, edit record)
    :fields(patterns) if tree.contents is :parts(parts) => for (name, inner) in patterns {
      aim(edit generator, part_named(name, parts), inner, edit record)
    }
    :alternative(name, inner) if tree.contents is :arm(active, arm) and active == name =>
      aim(edit generator, arm, inner, edit record)
    else => {}
  }
}
