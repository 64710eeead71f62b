// Captures parts of random records, and gives their bytes back as samples.

import rawmatch { Layout, Pattern, compile }
import /support/shorthand { field }
import /tests/generators/generator { Generator, Widths }
import /tests/generators/sequences { accepted_records, sequence }
import /tests/helpers/checks { winner }
import /tests/models/model
import /tests/models/sequence_model { Parsed, parse }

// Returns a pattern for each active part, which captures just that one.
fn fixed_captures(layout: Layout, at: Int, record: [u8]) -> List<Pattern> {
  var patterns: List<Pattern> = [:capture("part", :anything)]
  if layout is :record(described) {
    for each in described.fields {
      for inner in fixed_captures(each.layout, at + each.offset, record) {
        patterns.push(field(each.name, inner))
      }
    }
  }

  if layout is :union(union) and model.active_alternative(union, at, record) is some(active) {
    for inner in fixed_captures(active.layout, at + active.offset, record) {
      patterns.push(:alternative(active.name, inner))
    }
  }

  patterns
}

// The same for any record. It leaves out sequences and selected unions, which take no sample.
fn captures(tree: Parsed, record: [u8]) -> List<Pattern> {
  match tree.contents {
    :fixed(layout) => fixed_captures(layout, tree.span.offset, record)
    :parts(parts) =>
      parts.flat_map(((name, part)) => captures(part, record).map(inner => field(name, inner)))
    :arm(name, arm) => captures(arm, record).map(inner => :alternative(name, inner))
    :unknown_tag => []
  }
}

fn with_sample(pattern: Pattern, sample: [u8]) -> Pattern {
  match pattern {
    :fields([(name, inner)]) => field(name, with_sample(inner, sample))
    :alternative(name, inner) => :alternative(name, with_sample(inner, sample))
    else => :same_as(sample)
  }
}

fn expect_round_trips(edit generator: Generator, layout: Layout, records: [List<u8>]) {
  var cases = List<Pattern>()
  for record in records {
    all = captures(parse(layout, record), record)
    for capture in generator.rng.sample(all, min(all.size, 3)) {
      matcher = compile(layout, [capture], limit: :no_reports)
      found = matcher.run(record) else panic("the part is active")
      case = with_sample(capture, found.capture_at(0).bytes_in(record))
      expect winner(compile(layout, [case], limit: :no_reports), record) == 0
      cases.push(case)
    }
  }

  // Together they overlap, since a part may lie inside another, or be the same in two records.
  reloaded = compile(layout, cases)
  for record in records {
    tree = parse(layout, record)
    first = cases.find_where(case => tree.matches(case, record))
    expect winner(reloaded, record) == first and reloaded.dead_cases.all(dead => dead.case != first)
  }
}

test "a fixed record matches the samples that were captured from it" (seed: Int, widths: Widths) {
  var generator = Generator(seed, 0, widths)
  layout = generator.layout()
  aims = generator.cases(layout)
  records = List.filled_by(4, _ => generator.record(layout, aims))
  expect_round_trips(edit generator, layout, records)
}

test "a sequence matches the samples that were captured from it" (seed: Int, widths: Widths) {
  var generator = Generator(seed, 0, widths)
  layout = sequence(edit generator)
  aims = generator.cases(layout)
  records = accepted_records(edit generator, layout, aims, 4)
  expect_round_trips(edit generator, layout, records)
}
