// Plain cases are judged, whatever else is in their list. The lists are a fraction of the size that
// a dispatcher's can be, so the limits are a fraction of the usual one.

import random
import rawmatch { Alternative, Integer, Layout, Matcher, Pattern, Union, compile, usual_steps }
import /bench/stress/lists { pigeonholes }
import /support/shorthand { big, byte_fields, either, field, flag, in_order, side_by_side }

type Place = at_top | in_alternative

fn Place.compile(self, layout: Layout, cases: [Pattern], steps: Size) -> Matcher {
  if self is :at_top { return compile(layout, cases, limit: :steps(steps)) }
  alternatives: List<Alternative> = [Alternative { name: "only", tag: 1, offset: 1, layout }]
  union = Union { size: 1 + layout.size(), tag: Integer { size: 1 }, alternatives }
  compile(:union(union), cases.map(case => :alternative("only", case)), limit: :steps(steps))
}

type Burden = low_ids | ids_at_both_ends | ranges | pairs | long_choices | hard

// The record has two hosts, two ports and eleven bytes. Each case leaves some hosts for every port.
fn Burden.case(self, edit rng: random.Rng) -> Pattern {
  (count, step) = (rng.between(2000, 4000), rng.between(1, 2))
  var ids = List.filled_by(count, i => Pattern.equals(step * i))
  rng.shuffle(edit ids)
  pairs: Pattern = :one_of(List.filled_by(count, i => in_order([:equals(i), :between(0, i)])))
  match self {
    :low_ids => in_order([in_order([:one_of(ids)])])
    :ids_at_both_ends =>
      in_order([either(() => :one_of(ids + [Pattern.between(0xe000_0000, 0xffff_ffff)]))])
    :ranges => in_order([
      either(() => :one_of(List.filled_by(count, i => :between(512 * i, 512 * i + 255)))),
      either(() => :between(0, 1023)),
    ])
    :pairs => in_order([pairs])
    :long_choices => in_order([pairs, either(() => :one_of(ids))])
    :hard => in_order([in_order([:equals(0)]), :anything, :one_of(pigeonholes(11).cases[..561])])
  }
}

test "one large or hard case leaves no plain one undecided" (
  seed: Int,
  burden: Burden,
  place: Place,
) {
  var rng = random.new(seed), cases = List<Pattern>(), losers = List<Int>(), taken = Set<Int>()
  position = if rng.chance(0.5) { 0 } else { rng.below(200) }
  for case in 0..200 {
    if case == position {
      cases.push(burden.case(edit rng))
      continue
    }

    low = rng.below(400)
    ports = List.filled_by(rng.between(1, 3), i => low + i)
    if ports.all(port => taken.has(port)) { losers.push(case) }
    taken.extend(ports)
    cases.push(field("f1", field("f1", :between(low, low + ports.size - 1))))
  }

  (hosts, ends) = (side_by_side([big(4), big(4)]), side_by_side([big(2), big(2)]))
  matcher = place.compile(side_by_side([hosts, ends, byte_fields(11)]), cases, usual_steps / 100)
  expect matcher.undecided_cases.count(case => case != position) == 0
  expect matcher.dead_cases.map(dead => Int(dead.case)) == losers
}

test "cases that each test their own field are all judged" (seed: Int, place: Place) {
  var rng = random.new(seed)
  wanted: List<Pattern> = [:equals(0), :between(0, 99), :between(0, 254), :between(200, 255)]
  used = rng.sample(wanted, rng.between(1, 4))
  cases = List.filled_by(rng.between(200, 400), i => field("f{i}", used[rng.below(used.size)]))
  matcher = place.compile(byte_fields(cases.size), cases, usual_steps / 50)
  expect matcher.undecided_cases.size == 0 and matcher.dead_cases == []
  expect matcher.coverage is :unhandled(_)
}

// These are as hard as SAT from most records, but each case wins the one that has only its own
// flags.
test "cases that win with zeros in every other field are all judged" (seed: Int) {
  var rng = random.new(seed), cases = List<Pattern>(), pairs = Set<List<Text>>()
  names = List.filled_by(60, i => "f{i}")
  for _ in 0..700 {
    chosen = rng.sample(names, 4)
    if pairs.add(chosen[..2].sorted()) {
      wanted = List.filled_by(4, i => (copy chosen[i], Pattern.equals(1 - i / 2)))
      cases.push(:fields(rng.sample(wanted, 4)))
    }
  }

  matcher = compile(side_by_side(List.filled(60, flag(0))), cases, limit: :steps(usual_steps / 50))
  expect matcher.undecided_cases.size == 0 and matcher.dead_cases == []
}

test "the one record that thousands of options leave is found" {
  case: Pattern = :one_of(List.filled_by(3000, i => field("f{i}", :between(0, 254))))
  expect compile(byte_fields(3000), [case]).coverage == :unhandled(List.filled(3000, u8(255)))
}
