// Turns an ordered list of terms into decisions.
//
// It branches on the outermost tag that's still unknown, and does the same for the rows that each
// value leaves. Once no row is waiting for a tag, they all go in a panel, a sieve or a switch.
//
// A row that ignores a tag is left for every value, and such copies can multiply without end. So
// each list of rows has an allowance, the factor by which it may still grow. One that would grow by
// more is divided into two groups, which are searched one after the other.

import ./cuckoo { Table }
import ./decisions { Decision, Decisions, Edge, Target }
import ./lookup { Classifier, Lookup }
import ./panel { Lane, PanelMaker, count_ways, lane_count }
import ./section { Section }
import ./sieve { Sieve, most_terms }
import ./sieve_maker { SieveMaker }
import ./terms { Range, Terms, Test }
import ./word { Word }

part leaves, splitting, switches

const starting_allowance = 4.0

// Rows are listed in the order of their answers. `tags` are those that the term is still waiting
// for. A row's target goes on to search every other group that could still hold a lower answer. The
// rows of a choice all have the same target, which tests the rest of the enclosing term.
type Row {
  term: u32,
  tags: Section,
  target: Target,
  is_copy: Bool = false,  // It may be in other lists too.
}

// Go to the target of the first row that holds, or else to the fallback.
type Question { rows: List<Row>, fallback: Target }

// What a term has to test. Its tags are listed with the outermost first.
type Summary { tags: Section, value_count: u32, has_choices: Bool }

type Builder {
  terms: read Terms,
  tags: List<Test> = [],
  summaries: List<Summary> = [],
  built: Map<Question, Target> = Map(),
  exits: Map<Target, u32> = Map(),
  decisions: List<Decision> = [],
  edges: List<Edge> = [],
  targets: List<Target> = [],
  panels: PanelMaker = PanelMaker(),
  sieves: List<Sieve> = [],
  switches: List<Lookup> = [],
  sieve_maker: SieveMaker = SieveMaker(),
}

// Returns the decisions, and for each list of terms the one that finds the first that holds.
pub fn build_all(terms: Terms, lists: [List<Section>]) -> (Decisions, List<u32>) {
  var builder = Builder { terms }
  for term in 0..terms.terms.size { builder.summarize(term) }
  roots = lists.map(list => {
    var rows = List<Row>()
    for section in list {
      for term in section.start..section.end {
        rows.push(builder.row(term, Target { answer: term }))
      }
    }

    builder.decision_for(builder.first_of(rows, Target {}, starting_allowance))
  })

  Builder { decisions, edges, targets, panels, sieves, switches, .. } = take builder
  (Decisions { all: decisions, edges, targets, panels, sieves, switches }, roots)
}

fn Builder.summarize(edit self, term: Size) {
  start = @tags.size
  var value_count: u32 = 0, has_choices = false
  for test in @terms.tests_of(term) {
    match test.kind {
      :tag => @tags.push(test)
      :value => value_count += 1
      :choice => has_choices = true
    }
  }

  @tags[start..].sort_by(rank)
  @summaries.push(Summary { tags: Section(start, @tags.size), value_count, has_choices })
}

fn rank(tag: Test) -> u64 { (u64(tag.depth) << 32) | tag.scalar }

fn Builder.row(self, term: u32, target: Target) -> Row {
  Row { term, tags: @summaries[term].tags, target }
}

fn Builder.add(edit self, decision: Decision) -> Target {
  @decisions.push(decision)
  Target { decision: u32(@decisions.size - 1) }
}

// A question that comes up twice gets the same decision, which is how branches are shared. Only a
// list of copies can.
fn Builder.first_of(edit self, all_rows: [Row], last_resort: Target, allowance: F64) -> Target {
  certain = all_rows.find_where(row => @always_holds(row))
  rows = all_rows[..certain else all_rows.size]
  fallback = if certain is some(i) { all_rows[i].target } else { last_resort }
  if rows.is_empty() { return fallback }
  if not rows.all(row => row.is_copy) { return @decide(rows, fallback, allowance) }

  question = Question { rows: copy rows, fallback }
  if @built.get(question) is some(known) { return known }
  target = @decide(rows, fallback, allowance)
  @built.put(question, target)
  target
}

fn Builder.decide(edit self, rows: [Row], fallback: Target, allowance: F64) -> Target {
  // allow(may-not-terminate): each call has fewer rows, or fewer tests left
  if @outermost_tag(rows) is some(scalar) { return @branch(rows, scalar, fallback, allowance) }
  @switch(rows, fallback)
    else @split(rows, fallback, allowance)
    else @test_contents(rows, fallback, allowance)
}

fn Builder.always_holds(self, row: Row) -> Bool {
  summary = @summaries[row.term]
  row.tags.size() == 0 and summary.value_count == 0 and not summary.has_choices
}

fn Builder.outermost_tag(self, rows: [Row]) -> u32? {
  var best: Test? = none
  for row in rows {
    if row.tags.of(@tags) is [next, ..]
        and not (best is some(known) and rank(known) <= rank(next)) {
      best = next
    }
  }

  best?.scalar
}

// Returns the values that a row allows a tag, if it's waiting for that one.
fn Builder.awaited(self, row: Row, scalar: u32) -> Section? {
  if row.tags.of(@tags) is [next, ..] and next.scalar == scalar { next.options } else { none }
}

fn Builder.weight(self, tags: Section) -> Int { 1 + tags.of(@tags).sum(tag => tag.options.size()) }

fn Builder.branch(edit self, rows: [Row], scalar: u32, fallback: Target, allowance: F64) -> Target {
  var testers = List<(u64, Int)>(), others = List<Int>()
  var weight_before = 0, testers_weight = 0, others_weight = 0
  for position, row in rows {
    weight = @weight(row.tags)
    weight_before += weight
    if @awaited(row, scalar) is some(values) {
      for value in values.of(@terms.ranges) { testers.push((value.low, position)) }
      testers_weight += values.size() * (weight - values.size())
    } else {
      others.push(position)
      others_weight += weight
    }
  }

  testers.sort_by(tester => tester.0)
  testers.dedup()
  groups = testers.chunks_by(tester => tester.0)
  growth = max(F64(testers_weight + others_weight * (groups.size + 1)) / F64(weight_before), 1.0)
  if growth > allowance and rows.size > 1 { return @divide(rows, scalar, fallback, allowance) }

  remaining = max(allowance / growth, 1.0)
  otherwise = @decision_for(@first_of(@rows_left(rows, [], others), fallback, remaining))
  var edges = List<Edge>()
  for group in groups {
    decision = @decision_for(@first_of(@rows_left(rows, group, others), fallback, remaining))
    if decision != otherwise { edges.push(Edge { tag: group[0].0, decision }) }
  }

  if edges.is_empty() { return Target { decision: otherwise } }
  @edges.extend(edges)
  @add(:branch(@terms.word(scalar), Section(@edges.size - edges.size, @edges.size), otherwise))
}

// Merges the rows that allow a tag's value with those that ignore the tag, given their positions.
fn Builder.rows_left(self, rows: [Row], testers: [(u64, Int)], others: [Int]) -> List<Row> {
  var left = List<Row>(), rest = others
  left.reserve_exact(testers.size + others.size)
  for (_, position) in testers {
    while rest is [other, ..] and other < position {
      left.push(Row { ..rows[other], is_copy: true })
      rest = rest[1..]
    }

    var row = rows[position]
    if @tags[row.tags.start].options.size() > 1 { row.is_copy = true }
    row.tags.start += 1
    left.push(row)
  }

  for other in rest { left.push(Row { ..rows[other], is_copy: true }) }
  left
}

// Searches the rows before `at`, and the rest only if none of those holds.
fn Builder.cut(edit self, rows: [Row], at: Size, fallback: Target, allowance: F64) -> Target {
  search_rest = @first_of(rows[at..], fallback, allowance)
  @first_of(rows[..at], search_rest, allowance)
}

// Searches the rows that test a tag, and then those that don't, so that none has to be copied.
fn Builder.divide(edit self, rows: [Row], scalar: u32, fallback: Target, allowance: F64) -> Target {
  var testers = rows.filter(row => @awaited(row, scalar) is not none)
  others = rows.filter(row => @awaited(row, scalar) is none)

  // If they all test it, the growth comes from rows that allow many values.
  lowest_other = others.first() else return @cut(rows, rows.size / 2, fallback, allowance)

  // A row that has moved ahead of a lower answer hasn't won until the others have been searched.
  search_others = @first_of(others, fallback, allowance)
  for edit row in testers {
    if lowest_other.target.beats(row.target) { row.target = row.target.followed_by(search_others) }
  }

  @first_of(testers, search_others, allowance)
}
