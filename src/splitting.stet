// Splits a list that's too long for one sieve, by ranges of some scalar's values.

part of builder

// How many rows a piece should have, and how many pieces one split makes at most.
const piece_size = 256
const most_pieces = 256

// How many of the most tested scalars are tried.
const split_attempts = 4

// `starts` has the lowest value of each piece, and `own` is the piece that the subject goes to.
type Split { scalar: u32, starts: List<u64>, pieces: List<List<Row>>, own: ProofOnly<Int> }

fn Split.longest(self) -> Int { @pieces.map(piece => piece.size).max() else 0 }

// Returns none if the rows are few, or if no scalar tells them apart.
fn Builder.split(edit self, rows: [Row], fallback: Target, allowance: F64) -> Target? {
  proved require @can_ask(rows, fallback)
  claim if result is some(target) {
    @leads(old self, target, @pick(rows, fallback))
  } else {
    @out.outcomes == old @out.outcomes
  }

  // A row with choices ends its sieve, so it takes as long as a whole piece.
  load = rows.sum(row => if @summaries[row.term].has_choices { piece_size } else { 1 })
  if load <= sieve_capacity { return none }

  count = min(load / piece_size, most_pieces)
  most_weight = allowance * F64(rows.sum(row => @weight(row)))
  var splits = List<Split>()
  for scalar in @most_tested(rows) {
    if take @split_by(rows, scalar, count, most_weight) is some(split) { splits.push(split) }
  }

  best = try splits.min_by(split => split.longest())
  if 4 * best.longest() > 3 * rows.size { return none }

  remaining = most_weight / F64(best.pieces.sum(piece => piece.sum(row => @weight(row))))
  prove @is_split(best, rows)
  var targets = List<Target>()
  for i, piece in best.pieces {
    invariant targets.size == i and (old @out.outcomes).is_prefix_of(@out.outcomes)
    invariant i <= best.own or are_alike(targets[best.own], @pick(rows, fallback), @out.outcomes)

    prove (old self).is_piece(piece, rows, rows.size, i == best.own)
    proof part_is_question(piece, rows, fallback, old @out.outcomes, @out.outcomes)
    proof if i == best.own { part_has_pick(piece, rows, fallback, @terms, @tags) }
    targets.push(@first_of(piece, fallback, remaining))
  }

  lookup = lookup_by_starts(@terms.word(best.scalar), best.starts, @terms.subject, best.own)
  Target { decision: @out.add_switch(lookup, targets, fallback) }
}

fn Builder.most_tested(self, rows: [Row]) -> List<u32> {
  var counts = Map<u32, Int>()
  for row in rows {
    for test in @terms.tests_of(row.term) {
      if test.kind is :value { counts.increment(test.scalar) }
    }
  }

  copy counts.keys().sorted_by(scalar => -counts[scalar]).first_items(split_attempts)
}

// Returns none if the pieces would weigh more than `most_weight` between them.
fn Builder.split_by(self, rows: [Row], scalar: u32, count: Int, most_weight: F64) -> Split? {
  proved require are_in_order(rows)
  claim if result is some(split) { @is_split(split, rows) }

  any_value = [Range { low: 0, high: @terms.word(scalar).largest_value() }]
  allowed = rows.map(row => @ranges_for(row, scalar) else any_value[..])
  var lows = List<u64>()
  for ranges in allowed {
    for range in ranges { lows.push(range.low) }
  }

  lows.sort()
  var starts = List.filled_by(count, i => lows[i * lows.size / count])
  prove every j in 0..count {
    every i in 0..j { i * lows.size / count <= j * lows.size / count }
  }

  prove starts.is_sorted()
  starts.dedup()
  starts[0] = 0

  spec value = @terms.value_of(scalar)
  spec own = (starts.find_where(start => start > value) else starts.size) - 1
  prove every i, row in rows {
    if @holds(row) { is_in(allowed[i], value) }
  }

  prove is_rising(starts)
  prove is_piece_of(starts, value, own)
  var pieces = List.filled(starts.size, List<Row>()), total = 0
  for i, ranges in allowed {
    invariant pieces.size == starts.size
      and every j, piece in pieces { @is_piece(piece, rows, i, j == own) }

    spec before = pieces
    for k, range in ranges {
      invariant pieces.size == starts.size
        and every j, piece in pieces { piece == before[j] or piece == before[j] + [rows[i]] }
      invariant not is_in(ranges[..k], value) or pieces[own] == before[own] + [rows[i]]

      first = starts.partition_point(start => start <= range.low) - 1
      end = starts.partition_point(start => start <= range.high)
      prove not range.has(value) or first <= own < end
      for at in first..end {
        invariant pieces.size == starts.size
          and every j, piece in pieces { piece == before[j] or piece == before[j] + [rows[i]] }
        invariant not (is_in(ranges[..k], value) or first <= own < at)
          or pieces[own] == before[own] + [rows[i]]

        prove every row in before.get(at) else [] { row.term < rows[i].term }
        if pieces[at].last()?.term == rows[i].term { continue }
        pieces[at].push(rows[i])
        total += @weight(rows[i])
      }
    }

    prove every j, piece in pieces { @is_piece(piece, rows, i + 1, j == own) } by {
      prove @is_piece(before[j], rows, i, j == own)
      prove every row in before[j] { row.term < rows[i].term and piece.has(row) }
    }

    if F64(total) > most_weight { return none }
  }

  Split { scalar, starts, pieces, own: proof_only(own) }
}

// Returns the values that a row allows a scalar, if it tests that one.
fn Builder.ranges_for(self, row: Row, scalar: u32) -> [Range]? {
  claim if result is some(ranges) and @holds(row) { is_in(ranges, @terms.value_of(scalar)) }

  tests = @terms.tests_of(row.term)
  @terms.ranges_of(try tests.first_where(test => test.kind is :value and test.scalar == scalar))
}
