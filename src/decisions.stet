// The decision graph while it's being built. Each distinct branch is stored once.

import ./numbering { number_in }
import ./terms { Scalar }
import ./word { Word }

// How many more edges a combined branch may have than its parts did. If this were a factor, a run
// of fields with two constants each would double the edges at every field.
const spare_edges = 32

// Notes an answer, goes on to a branch, or does both. A walk gives the lowest answer that it noted.
pub data Target { answer: Size? = none, branch: Size? = none }

pub fn Target.beats(self, other: Target) -> Bool {
  @answer is some(mine) and other.answer is some(theirs) and mine < theirs
}

// Returns a target that notes this one's answer, but then does as `next` does.
pub fn Target.followed_by(self, next: Target) -> Target {
  answer = @answer else return next
  Target { ..next, answer: min(answer, next.answer else answer) }
}

// Where to go for the values from `low` to `high`.
pub data Edge { low: u64, high: u64, target: Target }

// Loads a word, and follows the edge that has its masked bits. The edges are in order, and don't
// overlap. `depth` is that of the deepest scalar in the word.
pub data Branch { word: Word, edges: List<Edge>, otherwise: Target, depth: Int }

fn Branch.has_only_constants(self) -> Bool { @edges.all(edge => edge.low == edge.high) }

// A branch's number is its position, and it only leads to branches with lower numbers.
pub type Decisions { branches: Set<Branch> }

pub fn Decisions.new() -> Decisions { Decisions { branches: Set() } }

pub fn Decisions.branch(self, number: Size) -> read Branch { @branches.key_at(number) }

// Returns a target that acts as `ranges` say, which have to cover all of the scalar's values, in
// order. `fallback` is where the caller goes when nothing matches.
pub fn Decisions.branch_on(edit self, scalar: Scalar, ranges: [Edge], fallback: Target) -> Target {
  word = scalar.word
  otherwise = default_target(ranges, fallback)
  var edges = List<Edge>()
  for i, range in ranges {
    if range.target == otherwise { continue }
    if i > 0 and ranges[i - 1].target == range.target {
      edges[edges.size - 1].high = word.bits_of(range.high)
    } else {
      edges.push(Edge { ..range, low: word.bits_of(range.low), high: word.bits_of(range.high) })
    }
  }

  if edges.is_empty() { return otherwise }
  branch = Branch { word, edges, otherwise, depth: scalar.depth }
  best = @combined(branch, scalar.is_tag) else branch
  Target { branch: number_in(edit @branches, best) }
}

// Returns one branch that does the work of a parent and all its children, if there is one. They
// have to compare with constants, lie in one word, and go to the same place when they fail.
fn Decisions.combined(self, parent: Branch, is_tag: Bool) -> Branch? {
  if not parent.has_only_constants() { return none }
  child_word = (try @child(parent.edges[0])).word
  word = try parent.word.joined_with(child_word)
  var edges = List<Edge>(), depth = parent.depth, apart = parent.edges.size, seen = Set<Target>()
  for outer in parent.edges {
    child = try @child(outer)
    if child.word != child_word or child.otherwise != parent.otherwise { return none }
    if not child.has_only_constants() { return none }

    // A deeper scalar may be in one of the tag's alternatives, so it has to wait for the tag.
    if is_tag and child.depth > parent.depth { return none }

    // A shared child's edges are repeated for each edge that leads to it.
    if seen.add(outer.target) { apart += child.edges.size }
    if edges.size + child.edges.size > apart + spare_edges { return none }

    depth = max(depth, child.depth)
    outer_bits = parent.word.seen_from(word.offset, outer.low)
    for inner in child.edges {
      bits = outer_bits | child_word.seen_from(word.offset, inner.low)
      edges.push(Edge { low: bits, high: bits, target: inner.target })
    }
  }

  edges.sort_by(edge => edge.low)
  Branch { word, edges, otherwise: parent.otherwise, depth }
}

fn Decisions.child(self, edge: Edge) -> read Branch? {
  if edge.target.answer is not none { return none }
  @branch(try edge.target.branch)
}

// Prefers the fallback, since branches that fail to the same place can be combined.
fn default_target(ranges: [Edge], fallback: Target) -> Target {
  if ranges.any(range => range.target == fallback) { return fallback }
  ranges.max_by(range => range.high - range.low)?.target else panic("a scalar has some value")
}

// Says of each branch whether it's reached. One that was combined into its parent may not be.
pub fn Decisions.reached_from(self, roots: [Target]) -> List<Bool> {
  var is_reached = List.filled(@branches.size, false), pending = copy roots
  while pending.pop() is some(target) {
    if target.branch is some(number) and not is_reached[number] {
      is_reached[number] = true
      pending.push(@branch(number).otherwise)
      for edge in @branch(number).edges { pending.push(edge.target) }
    }
  }

  is_reached
}
