// The decision graph while it's being built. Each distinct branch is stored once.

import ./numbering { number_in }
import ./shape { Scalar }
import ./word { Word }

pub type Target = no_match | answer(Size) | branch(Size)

// Where to go for the values from `low` to `high`.
pub data Edge { low: u64, high: u64, target: Target }

// Loads a word, and follows the edge that has its masked bits. The edges are in order, and don't
// overlap.
pub data Branch { word: Word, edges: List<Edge>, otherwise: Target }

// A branch's number is its position, and it only leads to branches with lower numbers.
pub type Decisions { branches: Set<Branch> }

pub fn Decisions.new() -> Decisions { Decisions { branches: Set() } }

pub fn Decisions.size(self) -> Size { @branches.size }

pub fn Decisions.branch(self, number: Size) -> read Branch { @branches.key_at(number) }

// Returns a target that acts as `ranges` say, which have to cover all of the scalar's values, in
// order. `fallback` is where the caller goes when nothing matches.
pub fn Decisions.branch_on(edit self, scalar: Scalar, ranges: [Edge], fallback: Target) -> Target {
  word = scalar.word
  otherwise = default_target(ranges, fallback)
  var edges = List<Edge>()
  for i, range in ranges {
    if range.target == otherwise { continue }
    if i > 0 and ranges[i - 1].target == range.target {
      edges[edges.size - 1].high = word.bits_of(range.high)
    } else {
      edges.push(Edge { ..range, low: word.bits_of(range.low), high: word.bits_of(range.high) })
    }
  }

  if edges.is_empty() { return otherwise }
  :branch(number_in(edit @branches, Branch { word, edges, otherwise }))
}

fn default_target(ranges: [Edge], fallback: Target) -> Target {
  if ranges.any(range => range.target == fallback) { return fallback }
  ranges.max_by(range => range.high - range.low)?.target else panic("a scalar has some value")
}

pub fn Decisions.walk(self, start: Target, record: [u8]) -> Size? {
  var at = start
  loop {
    match at {
      :no_match => return none
      :answer(answer) => return answer
      :branch(number) => {
        branch = @branch(number)
        bits = branch.word.load(record)
        at = branch.edges.first_where(edge => edge.low <= bits <= edge.high)?.target
          else branch.otherwise
      }
    }
  }
}
