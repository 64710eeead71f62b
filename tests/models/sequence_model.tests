// The slow and obvious meaning of a sequence, as README.md gives it. It takes a record apart into a
// tree, and leaves the parts of fixed size to the model.

import rawmatch { Integer, Layout, Part, Pattern, Span }
import ./model

pub data Parsed { span: Span, contents: Contents }

pub type Contents =
  | fixed(Layout)  // Counted bytes are just bytes, once their length is known.
  | parts(List<(Text, Parsed)>)
  | arm(Text, Parsed)
  | unknown_tag

pub type Refusal = too_short(Int) | malformed(Text)

pub fn parse(layout: Layout, record: [u8], at: Int = 0, path: Str = "") -> Parsed fails Refusal {
  :sequence(parts) = layout else {
    if at + layout.size() > record.size { fail :too_short(at + layout.size()) }
    return Parsed { span: Span { offset: at, size: layout.size() }, contents: :fixed(layout) }
  }

  var done = List<(Text, Parsed)>(), end = at
  for part in parts {
    parsed = parse_part(part, done, record, end, "{path}.{part.name}")
    end += parsed.span.size
    done.push((part.name, parsed))
  }

  Parsed { span: Span { offset: at, size: end - at }, contents: :parts(done) }
}

fn parse_part(part: Part, earlier: [(Text, Parsed)], record: [u8], at: Int, path: Str) -> Parsed
    fails Refusal {
  match part.layout {
    :counted(counted) => {
      (integer, offset) = integer_named(counted.count, earlier)
      length = model.value_of(integer, offset, record) * counted.unit + counted.plus
      if length < 0 or length > counted.greatest { fail :malformed(path) }
      parse(:bytes(Int(length)), record, at, path)
    }
    :selected(union) => {
      (integer, offset) = integer_named(union.tag, earlier)
      arm = union.arms.first_where(each => each.tag == model.value_of(integer, offset, record))
        else return Parsed { span: Span { offset: at, size: 0 }, contents: :unknown_tag }
      inner = parse(arm.layout, record, at, "{path}.{arm.name}")
      Parsed { span: inner.span, contents: :arm(arm.name, inner) }
    }
    else => parse(part.layout, record, at, path)
  }
}

pub fn part_named(name: Str, parts: [(Text, Parsed)]) -> Parsed {
  parts.first_where(part => part.0 == name)?.1 else panic("no such part")
}

// Returns an integer, and where it is.
pub fn integer_named(path: [Text], earlier: [(Text, Parsed)]) -> (Integer, Int) {
  part = part_named(path[0], earlier)
  :fixed(whole) = part.contents else panic("not of fixed size")
  var layout = copy whole, at = part.span.offset
  for name in path[1..] {
    :record(record) = copy layout else panic("not a record")
    field = record.fields.first_where(each => each.name == name) else panic("no such field")
    (layout, at) = (field.layout, at + field.offset)
  }

  :integer(integer) = layout else panic("not an integer")
  (integer, at)
}

pub fn Parsed.matches(self, pattern: Pattern, record: [u8]) -> Bool {
  if @contents is :fixed(layout) {
    return model.matches(layout, @span.offset, pattern, record[..@span.offset + @span.size])
  }

  match pattern {
    :anything => true
    :capture(_, inner) => @matches(inner, record)
    :one_of(choices) => choices.any(choice => @matches(choice, record))
    :fields(patterns) => @contents is :parts(parts)
      and patterns.all(((name, inner)) => part_named(name, parts).matches(inner, record))
    :alternative(name, inner) =>
      @contents is :arm(active, parsed) and active == name and parsed.matches(inner, record)
    else => panic("the pattern doesn't suit")
  }
}

// The pattern has to match.
pub fn Parsed.captures(self, pattern: Pattern, record: [u8]) -> List<(Text, Span)> {
  if @contents is :fixed(layout) {
    return model.captures(layout, @span.offset, pattern, record[..@span.offset + @span.size])
  }

  match pattern {
    :capture(name, inner) => List.filled(1, (name, @span)) + @captures(inner, record)
    :one_of(choices) => @captures(
      choices.first_where(choice => @matches(choice, record)) else panic("it doesn't match"),
      record,
    )
    :fields(patterns) if @contents is :parts(parts) =>
      patterns.flat_map(((name, inner)) => part_named(name, parts).captures(inner, record))
    :alternative(_, inner) if @contents is :arm(_, parsed) => parsed.captures(inner, record)
    else => []
  }
}

pub fn Parsed.has_unknown_tag(self, record: [u8]) -> Bool {
  match @contents {
    :fixed(layout) => model.has_unknown_tag(layout, @span.offset, record)
    :parts(parts) => parts.any(part => part.1.has_unknown_tag(record))
    :arm(_, inner) => inner.has_unknown_tag(record)
    :unknown_tag => true
  }
}

// Returns an accepted record for each combination of the active fields' values, or none if there
// are more than `limit`. The layout has to be a narrow one.
pub fn every_accepted(layout: Layout, limit: Int) -> List<List<u8>>? {
  :sequence(parts) = layout else return model.every_record(layout, limit)
  var records: List<List<u8>> = [[]]
  for i, part in parts {
    (before, starts) = (Layout.sequence(copy parts[..i]), replace(edit records, []))
    for start in starts {
      :parts(earlier) = parse(before, start).contents else panic("it's a sequence")
      for rest in try every_ending(part.layout, earlier, start, limit) {
        records.push(start + rest)
      }

      if records.size > limit { return none }
    }
  }

  records
}

// A narrow layout's prefixes and samples for counted bytes have at most two bytes, each of which is
// 7 or 255.
fn every_ending(
  layout: Layout,
  earlier: [(Text, Parsed)],
  start: [u8],
  limit: Int,
) -> List<List<u8>>? {
  match layout {
    :counted(counted) => {
      (integer, offset) = integer_named(counted.count, earlier)
      length = model.value_of(integer, offset, start) * counted.unit + counted.plus
      if length < 0 or length > counted.greatest { return [] }
      pairs: List<List<u8>> = [[0, 0], [7, 0], [7, 7], [7, 255], [255, 0], [255, 7], [255, 255]]
      Set.of(pairs.map(pair => List.filled_by(Int(length), i => pair.get(i) else 0))).keys()
    }
    :selected(union) => {
      (integer, offset) = integer_named(union.tag, earlier)
      arm = union.arms.first_where(each => each.tag == model.value_of(integer, offset, start))
        else return [[]]
      every_accepted(arm.layout, limit)
    }
    else => every_accepted(layout, limit)
  }
}
