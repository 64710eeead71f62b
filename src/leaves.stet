// Decides among rows whose tags are all known.

part of builder

// A sieve is faster than more panels than this in a row.
const most_panels = 2

fn Builder.test_contents(edit self, rows: [Row], fallback: Target, allowance: F64) -> Target {
  // A row with choices can pass its panel and still fail, so the rows after it are tested apart.
  var next = fallback, end = rows.size
  while end > 0 {
    var start = end - 1
    while start > 0
        and end - start < most_terms
        and not @summaries[rows[start - 1].term].has_choices {
      start -= 1
    }

    var last = rows[end - 1].target
    if @summaries[rows[end - 1].term].has_choices {
      last = @test_choices(rows[end - 1], next, allowance)
    }

    next = @test_values(rows[start..end], last, next)
    end = start
  }

  next
}

fn Builder.test_choices(edit self, row: Row, fallback: Target, allowance: F64) -> Target {
  var next = row.target
  for test in reverse @terms.tests_of(row.term) {
    if test.kind is :choice {
      options = List.filled_by(test.options.size(), i => Row {
        ..@row(u32(test.options.start + i), next),
        is_copy: true,
      })

      next = @first_of(options, fallback, allowance)
    }
  }

  next
}

// `last` stands in for the last row's target.
fn Builder.test_values(edit self, rows: [Row], last: Target, fallback: Target) -> Target {
  if rows is [only] and @summaries[only.term].value_count == 0 { return last }
  most_lanes = most_panels * lane_count
  var lanes = List<Lane>(), targets = List<Target>()
  for i, row in rows {
    for way in 0..count_ways(@terms, row.term, most_lanes) {
      lanes.push(Lane { term: row.term, way })
      targets.push(if i == rows.size - 1 { last } else { row.target })
    }

    if lanes.size > most_lanes {
      @sieves.push(@sieve_maker.make(@terms, rows.map(each => each.term)))
      targets = rows.map(each => each.target)
      targets[rows.size - 1] = last
      return @add(:sieve(u32(@sieves.size - 1), @add_targets(targets, fallback)))
    }
  }

  var next = fallback
  for i in reverse 0..lanes.size.ceil_div(lane_count) {
    panel = @panels.add(@terms, lanes.chunk_up_to(i, lane_count))
    next = @add(:panel(panel, @add_targets(targets.chunk_up_to(i, lane_count), next)))
  }

  next
}

fn Builder.add_targets(edit self, targets: [Target], fallback: Target) -> Section {
  start = @targets.size
  @targets.extend(targets)
  @targets.push(fallback)
  Section(start, @targets.size)
}

// A branch can't note an answer or end the walk, so an empty panel does that for it.
fn Builder.decision_for(edit self, target: Target) -> u32 {
  if target.answer is none and target.decision is some(number) { return number }
  number = copy @exits.get_or_insert(target, u32(@decisions.size))
  if number == @decisions.size {
    _ = @add(:panel(@panels.add(@terms, []), @add_targets([], target)))
  }

  number
}
