// Turns an ordered list of terms into decisions.
//
// It branches on the outermost tag that's still unknown, and does the same for the rows that each
// value leaves. Once no row is waiting for a tag, it takes the first of these that suits them:
// - A switch looks up the winner, if they all test just one scalar.
// - A split shares them out by a scalar's values, if they're too many for one sieve.
// - A screen skips those that a record can't match, if many have choices.
// - Otherwise panels or sieves test their contents.
//
// A row that ignores a tag is left for every value, and such copies can multiply without end. So
// each list of rows has an allowance, the factor by which its weight may still grow. One that would
// grow by more is divided into two groups, which are searched one after the other.

import ./cuckoo { Table }
import ./decisions { Decisions, Edge, Target, leads_to }
import ./graph { no_term }
import ./lookup { Lookup }
import ./outlines { Outline, sieve_of, telling_scalars }
import ./panel { Lane, count_ways, lane_count, some_way_passes, way_passes }
import ./ranks { is_rising }
import ./section { Section }
import ./sieve { sieve_capacity }
import ./sieve_maker { SieveMaker }
import ./spare { Spare, fair_price }
import ./terms { Range, Terms, Test, is_in, many_tests }
import ./word { Word }

part leaves, screens, splitting, switches, weights, proofs/builder

// A list that has already been multiplied out far beyond the usual limits gets less, or the two
// would compound.
fn starting_allowance(terms: Terms) -> F64 {
  if terms.spare.is_much_used() { 1.5 } else { 4.0 }
}

// Rows are listed in the order of their answers. `tags` are those that the term is still waiting
// for. A row's target goes on to search every other group that could still hold a lower answer. The
// rows of a choice all have the same target, which tests the rest of the enclosing term.
type Row {
  term: u32,
  tags: Section,
  target: Target,
  is_copy: Bool = false,  // It may be in other lists too.
}

// Go to the target of the first row that holds, or else to the fallback.
type Question { rows: List<Row>, fallback: Target }

// What a term has to test. Its tags are listed with the outermost first. `bulk` is the weight of
// the rest.
type Summary { tags: Section, value_count: u32, has_choices: Bool, bulk: Int }

type Builder {
  terms: read Terms,
  tags: List<Test>,
  summaries: List<Summary>,
  out: Decisions,
  spare: Spare,
  built: Map<Question, Target> = Map(),
  exits: Map<Target, u32> = Map(),
  sieve_maker: SieveMaker = SieveMaker(),
}
  claim @out.subject == @terms.subject and @terms.is_sound()
  claim @summaries.size == @terms.terms.size and are_summaries(@summaries, @terms, @tags)
  claim are_remembered(@built, @terms, @tags, @out.outcomes) and are_exits(@exits, @out.outcomes)

pub spec fn sections_rise(list: [Section]) -> Bool {
  every j in 0..list.size {
    every i in 0..j { list[i].end <= list[j].start }
  }
}

pub spec fn is_listed(list: [Section], term: Int) -> Bool {
  any section in list { section.start <= term < section.end }
}

// Whether an answer is the first of some terms that holds, or `no_term` if none does.
pub spec fn is_first(terms: Terms, list: [Section], answer: u32) -> Bool {
  (answer == no_term
      or (is_listed(list, answer) and terms.terms.get(answer) is some(term) and term.holds))
    and every i, term in terms.terms {
      if term.holds and is_listed(list, i) { answer <= i and answer != no_term }
    }
}

// Returns the decisions, and for each list of terms the one that finds the first that holds.
pub fn build_all(terms: Terms, lists: [List<Section>]) -> (Decisions, List<u32>) {
  proved require terms.is_sound(), every list in lists { sections_rise(list) }
  claim result.0.subject == terms.subject and result.1.size == lists.size
  claim every i, root in result.1 {
    result.0.outcomes.get(root) is some(answer) and is_first(terms, lists[i], answer)
  }

  (summaries, tags) = summarize(terms)
  var builder = Builder {
    terms,
    tags,
    summaries,
    out: Decisions(terms.subject),
    spare: terms.spare,
  }

  var roots = List<u32>()
  for done, list in lists {
    invariant identical(builder.terms, terms) and roots.size == done

    roots.push(builder.root_for(list))
  }

  (take builder.out, roots)
}

fn Builder.root_for(edit self, list: [Section]) -> u32 {
  proved require sections_rise(list)
  claim (old @out.outcomes).is_prefix_of(@out.outcomes)
  claim @out.outcomes.get(result) is some(answer) and is_first(@terms, list, answer)

  var rows = List<Row>()
  for i, section in list {
    invariant @are_roots(rows) and every row in rows { is_listed(list[..i], row.term) }
    invariant every term in 0..@terms.terms.size {
      if is_listed(list[..i], term) {
        any row in rows { row.term == term }
      }
    }

    for term in section.start..section.end {
      invariant @are_roots(rows) and every row in rows {
        is_listed(list[..i], row.term) or section.start <= row.term < term
      }

      invariant every each in 0..@terms.terms.size {
        if is_listed(list[..i], each) or section.start <= each < term {
          any row in rows { row.term == each }
        }
      }

      rows.push(@row(term, Target { answer: term }))
    }
  }

  proof ranked_pick(rows, Target {}, @terms, @tags, @out.outcomes)
  spec answer = @outcome(@pick(rows, Target {}))
  prove is_first(@terms, list, answer)
  @decision_for(@first_of(rows, Target {}, starting_allowance(@terms)))
}

// Also returns the tags that the summaries refer to.
fn summarize(terms: Terms) -> (List<Summary>, List<Test>) {
  claim result.0.size == terms.terms.size and are_summaries(result.0, terms, result.1)

  var summaries = List<Summary>(), tags = List<Test>()
  for term in 0..terms.terms.size {
    invariant summaries.size == term and are_summaries(summaries, terms, tags)

    (start, tests) = (tags.size, terms.tests_of(term))
    spec before = tags
    var value_count: u32 = 0, has_choices = false
    for i, test in tests {
      invariant before.is_prefix_of(tags) and every tag in tags { tag.kind is :tag }
      invariant tags_pass(terms, tags[start..]) == tags_pass(terms, tests[..i])
      invariant value_count == tests[..i].count(each => each.kind is :value)
      invariant has_choices == any each in tests[..i] { each.kind is :choice }

      match test.kind {
        :tag => tags.push(test)
        :value => value_count += 1
        :choice => has_choices = true
      }
    }

    tags[start..].sort_by(rank)
    prove tags_pass(terms, tags[start..]) == tags_pass(terms, tests)
      and every tag in tags[start..] { tag.kind is :tag }
    bulk = bulk_of(terms, tests, summaries, tags)
    summaries.push(Summary { tags: Section(start, tags.size), value_count, has_choices, bulk })
  }

  (summaries, tags)
}

fn rank(tag: Test) -> u64 { (u64(tag.depth) << 32) | tag.scalar }

fn Builder.row(self, term: u32, target: Target) -> Row {
  claim result.term == term and result.target == target
  claim @terms.terms.get(term) is some(own) and @holds(result) == own.holds

  Row { term, tags: @summaries[term].tags, target }
}

// A question that comes up twice gets the same decision, which is how branches are shared. Only a
// list of copies can.
fn Builder.first_of(edit self, all_rows: [Row], last_resort: Target, allowance: F64) -> Target {
  proved require @can_ask(all_rows, last_resort)
  claim @leads(old self, result, @pick(all_rows, last_resort))

  certain = all_rows.find_where(row => @always_holds(row))
  rows = all_rows[..certain else all_rows.size]
  fallback = if certain is some(i) { all_rows[i].target } else { last_resort }
  prove fallback == @pick(all_rows[rows.size..], last_resort)
  if rows.is_empty() { return fallback }
  if not rows.all(row => row.is_copy) { return @decide(rows, fallback, allowance) }

  question = Question { rows: copy rows, fallback }
  if @built.get(question) is some(known) { return known }
  target = @decide(rows, fallback, allowance)
  @built.put(question, target)
  target
}

fn Builder.decide(edit self, rows: [Row], fallback: Target, allowance: F64) -> Target {
  proved require @can_ask(rows, fallback)
  claim @leads(old self, result, @pick(rows, fallback))

  // allow(may-not-terminate): each call has fewer rows, or fewer tests left
  if @outermost_tag(rows) is some(scalar) { return @branch(rows, scalar, fallback, allowance) }
  @switch(rows, fallback)
    else @split(rows, fallback, allowance)
    else @screen(rows, fallback, allowance)
    else @test_contents(rows, fallback, allowance)
}

fn Builder.always_holds(self, row: Row) -> Bool {
  claim if result { @holds(row) }

  summary = @summaries[row.term]
  row.tags.size() == 0 and summary.value_count == 0 and not summary.has_choices
}

fn Builder.outermost_tag(self, rows: [Row]) -> u32? {
  claim if result is none { @know_tags(rows) }

  var best: Test? = none
  for row in rows {
    if row.tags.of(@tags) is [next, ..]
        and not (best is some(known) and rank(known) <= rank(next)) {
      best = next
    }
  }

  best?.scalar
}

// Returns the values that a row allows a tag, if it's waiting for that one.
fn Builder.awaited(self, row: Row, scalar: u32) -> Section? {
  claim result == row.awaits(scalar, @tags)

  if row.tags.of(@tags) is [next, ..] and next.scalar == scalar { next.options } else { none }
}

// The rows that are waiting for a tag, by each value that they allow and then their position, and
// the positions of the others. `growth` is the factor by which a branch would multiply them, and
// `added` is the weight that they'd gain.
type Census { testers: List<(u64, Size)>, others: List<Size>, growth: F64, added: Int }

fn Builder.census(self, rows: [Row], scalar: u32) -> Census {
  claim @are_testers(result.testers, rows, rows.size, scalar) and are_sorted(result.testers)
  claim @are_others(result.others, rows, rows.size, scalar)

  var testers = List<(u64, Size)>(), others = List<Size>()
  var weight_before = 0, testers_weight = 0, others_weight = 0
  for position, row in rows {
    invariant @are_testers(testers, rows, position, scalar)
      and @are_others(others, rows, position, scalar)

    weight = bare_weight(row.tags.of(@tags))
    weight_before += weight + @bulk(row)
    if @awaited(row, scalar) is some(values) {
      spec before = testers
      ranges = values.of(@terms.ranges)
      for i, value in ranges {
        invariant testers.size == before.size + i and before.is_prefix_of(testers)
        invariant every j in 0..i {
          testers[before.size + j].0 == ranges[j].low and testers[before.size + j].1 == position
        }

        testers.push((value.low, position))
      }

      prove every j in before.size..testers.size {
        testers[j].0 == ranges[j - before.size].low and testers[j].1 == position
      }

      prove every tester in before { testers.has(tester) }
      testers_weight += values.size() * (weight - values.size())
    } else {
      others.push(position)
      others_weight += weight
    }
  }

  spec unsorted = testers
  testers.sort()
  testers.dedup()
  prove are_sorted(testers)
  prove (every tester in testers { unsorted.has(tester) })
    and every tester in unsorted { testers.has(tester) }
  lists = testers.chunks_by(tester => tester.0).size + 1
  weight_after = testers_weight + others_weight * lists + @bulk_after_branch(rows, testers, others)
  growth = max(F64(weight_after) / F64(weight_before), 1.0)
  Census { testers, others, growth, added: weight_after - weight_before }
}

fn Builder.branch(edit self, rows: [Row], scalar: u32, fallback: Target, allowance: F64) -> Target {
  spec wanted = (old self).pick(rows, fallback)

  proved require @can_ask(rows, fallback)
  claim @leads(old self, result, wanted)

  Census { testers, others, growth, added } = @census(rows, scalar)
  if growth > allowance and rows.size > 1 {
    // Rows that all test the tag would be cut in half again and again, until each was tried alone.
    is_paid_for = others.is_empty() and @pay_for_sets(rows, testers.size, added)
    if not is_paid_for { return @divide(rows, scalar, fallback, allowance) }
  }

  remaining = max(allowance / growth, 1.0)
  otherwise = @decide_group(rows, [], others, fallback, remaining, proof_only(scalar))
  var edges = List<Edge>(), start = 0
  spec value = @terms.value_of(scalar)
  spec var next = otherwise
  while start < testers.size {
    invariant start == 0 or start == testers.size or testers[start - 1].0 < testers[start].0
    invariant leads_to(edges, otherwise, value, next)
    invariant if any i in start..testers.size { testers[i].0 == value } {
      every edge in edges { edge.tag != value }
    } else {
      are_alike(Target { decision: next }, wanted, @out.outcomes)
    }

    (rest, tag) = (testers[start..], testers[start].0)
    group = rest[..rest.find_where(tester => tester.0 != tag) else rest.size]
    prove every i, tester in testers { (tester.0 == tag) == (start <= i < start + group.size) }
    prove tag != value or @is_own_group(group, rows, scalar)
    proof question_is_kept(rows, fallback, old @out.outcomes, @out.outcomes)
    decision = @decide_group(rows, group, others, fallback, remaining, proof_only(scalar))
    spec next = if tag == value { decision } else { next }
    if decision != otherwise { edges.push(Edge { tag, decision }) }
    start += group.size
  }

  if edges.is_empty() { return Target { decision: otherwise } }
  Target { decision: @out.add_branch(@terms.word(scalar), edges, otherwise, proof_only(next)) }
}

// Returns the decision for the rows that one value of a tag leaves.
inline fn Builder.decide_group(
  edit self,
  rows: [Row],
  group: [(u64, Size)],
  others: [Size],
  fallback: Target,
  allowance: F64,
  scalar: ProofOnly<u32>,
) -> u32 {
  proved require @can_ask(rows, fallback),
    @is_group(group, rows, scalar),
    @are_others(others, rows, rows.size, scalar)
  claim (old @out.outcomes).is_prefix_of(@out.outcomes) and result < @out.outcomes.size
  claim if (old self).is_own_group(group, rows, scalar) {
    are_alike(Target { decision: result }, @pick(rows, fallback), @out.outcomes)
  }

  left = @rows_left(rows, group, others, scalar)
  @decision_for(@first_of(left, fallback, allowance))
}

// Merges the rows that allow a tag's value with those that ignore the tag, given their positions.
fn Builder.rows_left(
  self,
  rows: [Row],
  group: [(u64, Size)],
  others: [Size],
  scalar: ProofOnly<u32>,
) -> List<Row> {
  spec is_own = @is_own_group(group, rows, scalar)

  proved require are_in_order(rows),
    @is_group(group, rows, scalar),
    @are_others(others, rows, rows.size, scalar)
  claim is_part(result, rows) and (not is_own or has_winners(result, rows, @terms, @tags))

  var left = List<Row>(), in_group = 0, in_others = 0
  left.reserve_exact(group.size + others.size)
  spec var end = 0
  prove every i, row in rows {
    if is_own and @holds(row) {
      others.has(i) or any tester in group { tester.1 == i }
    }
  }

  while in_group < group.size or in_others < others.size {
    invariant 0 <= in_group <= group.size and 0 <= in_others <= others.size
    invariant every i, tester in group { (i < in_group) == (tester.1 < end) }
    invariant every i, other in others { (i < in_others) == (other < end) }
    invariant @is_left(left, rows, end, is_own)

    (tester, other) = (group.get(in_group)?.1 else rows.size, others.get(in_others) else rows.size)
    at = min(tester, other)
    var row = rows[at]
    if other < tester {
      row.is_copy = true
      in_others += 1
    } else {
      if @tags[row.tags.start].options.size() > 1 { row.is_copy = true }
      row.tags.start += 1
      prove not is_own or @terms.passes(rows[at].tags.within(@tags)[0])
      in_group += 1
    }

    proof one_more_is_left(self, left, rows, end, at, row, is_own)
    left.push(row)
    spec end = at + 1
  }

  left
}

// Searches the rows before `at`, and the rest only if none of those holds.
fn Builder.cut(edit self, rows: [Row], at: Size, fallback: Target, allowance: F64) -> Target {
  proved require @can_ask(rows, fallback)
  claim @leads(old self, result, @pick(rows, fallback))

  search_rest = @first_of(rows[at..], fallback, allowance)
  proof question_is_kept(rows, fallback, old @out.outcomes, @out.outcomes)

  // The first half's fallback has to be the search of the second.
  proof picks_in_turn(rows, at, fallback, @terms, @tags)
  @first_of(rows[..at], search_rest, allowance)
}

// Searches the rows that test a tag, and then those that don't, so that none has to be copied.
fn Builder.divide(edit self, rows: [Row], scalar: u32, fallback: Target, allowance: F64) -> Target {
  proved require @can_ask(rows, fallback)
  claim @leads(old self, result, @pick(rows, fallback))

  var testers = List<Row>(), others = List<Row>()
  for i, row in rows {
    invariant are_in_order(testers) and are_in_order(others)
    invariant (every each in testers { rows[..i].has(each) })
      and every each in others { rows[..i].has(each) }

    if @awaited(row, scalar) is none { others.push(row) } else { testers.push(row) }
  }

  // If they all test it, the growth comes from rows that allow many values.
  lowest_other = others.first() else return @cut(rows, rows.size / 2, fallback, allowance)

  // A row that has moved ahead of a lower answer hasn't won until the others have been searched.
  proof part_is_question(others, rows, fallback, @out.outcomes, @out.outcomes)
  search_others = @first_of(others, fallback, allowance)
  moved = testers.map(row => row.ahead_of(lowest_other, search_others))
  proof division_is_right(
    rows, testers, others, moved, fallback, search_others, @terms, @tags, @out.outcomes,
  )
  @first_of(moved, search_others, allowance)
}

fn Row.ahead_of(self, other: Row, search_others: Target) -> Row {
  if other.target.beats(@target) {
    Row { ..self, target: @target.followed_by(search_others) }
  } else {
    self
  }
}
