// Skips the rows with choices that a record can't match, which would otherwise be tried in turn.
//
// A screen is a sieve of the cases' outlines, and leads to the first case that might hold. If that
// fails after all, the rest have to be screened again. So the list is halved again and again, and
// each second half has a screen of its own.

part of builder

// It's as quick to try this many rows with choices as to screen them.
const few_choices = 4

// An outline for each case among some rows, and where to go if it's the first to pass. `unscreened`
// starts from the first row.
type Suspects { outlines: List<Outline>, targets: List<Target>, unscreened: Target }

// Returns none if few of the rows have choices.
fn Builder.screen(edit self, rows: [Row], fallback: Target, allowance: F64) -> Target? {
  proved require @can_ask(rows, fallback), @know_tags(rows)
  claim if result is some(target) {
    @leads(old self, target, @pick(rows, fallback))
  } else {
    @out.outcomes == old @out.outcomes
  }

  if rows.count(row => @summaries[row.term].has_choices) <= few_choices { return none }
  if rows.chunks_by(row => @case_of(row)).size > sieve_capacity {
    return @cut(rows, rows.size / 2, fallback, allowance)
  }

  scalars = telling_scalars(@terms, rows.map(row => row.term))
  @add_screen(@suspects(rows, scalars, fallback, allowance), fallback)
}

fn Builder.suspects(
  edit self,
  rows: [Row],
  scalars: [u32],
  fallback: Target,
  allowance: F64,
) -> Suspects {
  proved require @can_ask(rows, fallback), @know_tags(rows)
  claim @leads(old self, result.unscreened, @pick(rows, fallback))
  claim result.are_right(fallback, @terms.subject, @out.outcomes)

  half = @halfway(rows) else {
    (outlines, target) = (@outlines(rows, scalars), @test_contents(rows, fallback, allowance))
    return Suspects { targets: List.filled(outlines.size, target), outlines, unscreened: target }
  }

  // allow(may-not-terminate): each call has fewer rows
  later = @suspects(rows[half..], scalars, fallback, allowance)
  search_later = @add_screen(later, fallback)
  proof question_is_kept(rows, fallback, old @out.outcomes, @out.outcomes)
  proof picks_in_turn(rows, half, fallback, @terms, @tags)
  var all = @suspects(rows[..half], scalars, search_later, allowance)
  all.outlines.append(take later.outlines)
  all.targets.extend(later.targets)
  all
}

// Returns none if one step can test the rows' values. A row with choices ends its step anyway, so
// a half ends with one if it can.
fn Builder.halfway(self, rows: [Row]) -> Size? {
  ends = List
    .filled_by(rows.size, i => Size(i))
    .filter(i => i > 0 and @summaries[rows[i - 1].term].has_choices)
  ends.get(ends.size / 2) else if rows.size > sieve_capacity { rows.size / 2 } else { none }
}

fn Builder.outlines(self, rows: [Row], scalars: [u32]) -> List<Outline> {
  claim if any row in rows { @holds(row) } {
    any outline in result { outline.passes(@terms.subject) }
  }

  listed = rows.map(row => row.term)
  var outlines = List<Outline>(), start = 0
  for end in 1..rows.size + 1 {
    invariant 0 <= start < end and (end <= rows.size or start == rows.size)
    invariant if any i in 0..start { @holds(rows[i]) } {
      any outline in outlines { outline.passes(@terms.subject) }
    }

    if end == rows.size or @case_of(rows[end]) != @case_of(rows[start]) {
      outlines.push(Outline(@terms, listed[start..end], scalars))
      start = end
    }
  }

  outlines
}

fn Builder.case_of(self, row: Row) -> u32 { @terms.terms[row.term].case }

// Nothing after an outline that always passes can be skipped.
fn Builder.add_screen(edit self, suspects: Suspects, fallback: Target) -> Target {
  proved require suspects.are_right(fallback, @terms.subject, @out.outcomes)
  claim @leads(old self, result, suspects.unscreened)

  Suspects { outlines, targets, unscreened } = suspects
  reach = outlines.find_where(outline => outline.asks_nothing()) else outlines.size
  if Set.of(targets[..reach]).size < 2 or outlines.size > sieve_capacity { return unscreened }

  sieve = sieve_of(outlines, @terms.record_size, @terms.subject)
  Target {
    decision: @out.add_sieve(sieve, targets, fallback, proof_only(suspects.first(@terms.subject))),
  }
}
