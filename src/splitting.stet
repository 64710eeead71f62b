// Splits a list that's too long for one sieve, by ranges of some scalar's values.

part of builder

// How many rows a piece should have, and how many pieces one split makes at most.
const piece_size = 256
const most_pieces = 256

// How many of the most tested scalars are tried.
const split_attempts = 4

// `starts` has the lowest value of each piece.
type Split { scalar: u32, starts: List<u64>, pieces: List<List<Row>> }

fn Split.longest(self) -> Int { @pieces.map(piece => piece.size).max() else 0 }

// Returns none if the rows are few, or if no scalar tells them apart.
fn Builder.split(edit self, rows: [Row], fallback: Target, allowance: F64) -> Target? {
  // A row with choices ends its sieve, so it takes as long as a whole piece.
  load = rows.sum(row => if @summaries[row.term].has_choices { piece_size } else { 1 })
  if load <= most_terms { return none }

  (count, most_rows) = (min(load / piece_size, most_pieces), allowance * F64(rows.size))
  splits = @most_tested(rows).filter_map(scalar => @split_by(rows, scalar, count, most_rows))
  best = try splits.min_by(split => split.longest())
  if 4 * best.longest() > 3 * rows.size { return none }

  remaining = most_rows / F64(best.pieces.sum(piece => piece.size))
  targets = best.pieces.map(piece => @first_of(piece, fallback, remaining))
  word = @terms.word(best.scalar)
  ends = best.starts[1..].map(start => start - 1)
  @add_switch(word, Classifier.of_intervals(word, ends, @terms.sample), targets, fallback)
}

fn Builder.most_tested(self, rows: [Row]) -> List<u32> {
  var counts = Map<u32, Int>()
  for row in rows {
    for test in @terms.tests_of(row.term) {
      if test.kind is :value { counts.increment(test.scalar) }
    }
  }

  copy counts.keys().sorted_by(scalar => -counts[scalar]).first_items(split_attempts)
}

// Returns none if the pieces would have more than `most_rows` between them.
fn Builder.split_by(self, rows: [Row], scalar: u32, count: Int, most_rows: F64) -> Split? {
  any_value = [Range { low: 0, high: @terms.word(scalar).largest_value() }]
  allowed = rows.map(row => {
    test =
      @terms.tests_of(row.term).first_where(each => each.kind is :value and each.scalar == scalar)
    if test is some(found) { @terms.ranges_of(found) } else { any_value[..] }
  })

  var lows = List<u64>()
  for ranges in allowed {
    for range in ranges { lows.push(range.low) }
  }

  lows.sort()
  var starts = List.filled_by(count, i => lows[i * lows.size / count])
  starts.dedup()
  starts[0] = 0

  var pieces = List.filled(starts.size, List<Row>()), total = 0
  for i, ranges in allowed {
    for range in ranges {
      first = starts.partition_point(start => start <= range.low) - 1
      for edit piece in pieces[first..starts.partition_point(start => start <= range.high)] {
        if piece.last()?.term == rows[i].term { continue }
        piece.push(rows[i])
        total += 1
      }
    }

    if F64(total) > most_rows { return none }
  }

  Split { scalar, starts, pieces }
}
