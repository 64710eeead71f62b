// A long list is split, cut or divided into shorter ones. These check that a record which one of
// those doesn't take still reaches whatever comes after it.

import random
import rawmatch { Field, Integer, Layout, Pattern, Record, compile }
import /support/shorthand {
  any_sample, byte, byte_fields, field, in_order, short_strings, with_lengths,
}
import /tests/helpers/checks { answer, winner }
import /tests/helpers/layouts { tagged_byte }
import /tests/models/model

const short: Layout = :integer(Integer { size: 2 })

fn two_shorts() -> Layout {
  :record(Record { size: 4, fields: [Field("a", 0, short), Field("b", 2, short)] })
}

fn pair(a: Pattern, b: Pattern) -> Pattern { :fields([("a", a), ("b", b)]) }

fn bytes_of(a: Int, b: Int) -> List<u8> { concat([u16(a).le_bytes(), u16(b).le_bytes()]) }

test "a catch-all follows every piece of a list that's split" {
  var cases = List.filled_by(1100, i => pair(:equals(i), :equals(i)))
  cases.push(:anything)
  matcher = compile(two_shorts(), cases)
  expect matcher.coverage is :complete and matcher.dead_cases == []
  for i in 0..1100 {
    expect winner(matcher, bytes_of(i, i)) == i
    expect winner(matcher, bytes_of(i, i + 1)) == 1100
  }
}

// One range is enough to put a case in a piece, wherever the pieces start.
test "a range that spans pieces is in each of them" {
  wide = List.filled_by(1100, i => pair(:between(i, i + 3), :equals(i)))
  matcher = compile(two_shorts(), wide + [field("a", :between(0, 999))])
  for b in 0..1100 {
    for a in max(b - 1, 0)..=b + 4 {
      expected: Int? = if b <= a <= b + 3 { b } else if a < 1000 { 1100 } else { none }
      expect winner(matcher, bytes_of(a, b)) == expected
    }
  }
}

// Every case allows nearly every value, so no split helps, and one sieve leads on to the next.
test "a catch-all follows a list that can't be split" {
  var cases = List.filled_by(1100, i => pair(:between(0, 2000 + i), :between(0, 4000 - i)))
  cases.push(:anything)
  matcher = compile(two_shorts(), cases)
  for i in 0..1100 {
    expect winner(matcher, bytes_of(2000 + i, 4000 - i)) == i
    expect winner(matcher, bytes_of(2000 + i, 4001 - i)) == 1100
  }
}

// Unions side by side, named u0, u1 and so on. Each has a tag and a byte of contents.
fn unions(count: Size) -> Layout {
  union = tagged_byte(8)
  :record(Record {
    size: 2 * count,
    fields: List.filled_by(count, i => Field("u{i}", 2 * i, union)),
  })
}

fn some_alternatives(edit rng: random.Rng, count: Size, contents: Pattern = :anything) -> Pattern {
  :one_of(
    rng.sample(List.filled_by(8, i => "a{i}"), count).map(name => :alternative(name, contents))
  )
}

test "a catch-all follows both halves of a list that's cut" (seed: Int) {
  var rng = random.new(seed)
  var cases = List.filled_by(6, _ => Pattern.fields(List.filled_by(4, i => {
    ("u{i}", some_alternatives(edit rng, 3))
  })))

  cases.push(:anything)
  layout = unions(4)
  matcher = compile(layout, cases)
  expect matcher.coverage is :complete
  for _ in 0..300 {
    record = List.filled_by(8, _ => u8(rng.below(9)))
    expect winner(matcher, record) == model.first_match(layout, cases, record)
  }
}

// These are divided again and again, and most records match several, in different groups.
test "the first pattern wins among cases that ask about different unions" (seed: Int) {
  var rng = random.new(seed)
  names = List.filled_by(5, i => "u{i}")
  var cases = List.filled_by(rng.between(6, 24), _ => {
    Pattern.fields(rng.sample(names, rng.between(1, 4)).map(name => {
      contents: Pattern = if rng.chance(0.3) { :between(0, rng.below(9)) } else { :anything }
      (name, some_alternatives(edit rng, rng.between(1, 4), contents))
    }))
  })

  if rng.chance(0.7) {
    cases.insert(rng.between(cases.size / 2, cases.size), :anything)
  }

  layout = unions(5)
  matcher = compile(layout, cases)
  for _ in 0..200 {
    record = List.filled_by(10, _ => u8(rng.below(9)))
    expect winner(matcher, record) == model.first_match(layout, cases, record)
  }
}

// Each case tests one plain field, as a switch's do, but its choices have to hold too.
test "a case whose choices fail goes on to the next" {
  fields = List.filled_by(7, i => Field("p{i}", 2 * i, byte_fields(2)))
  layout: Layout = :record(Record { size: 15, fields: fields + [Field("kind", 14, byte)] })
  either: Pattern = :one_of([field("f0", :equals(1)), field("f1", :equals(1))])
  choices = fields.map(each => (each.name, either))
  cases = List.filled_by(12, i => Pattern.fields(choices + [("kind", Pattern.equals(i))]))
  matcher = compile(layout, cases + [Pattern.anything])
  var record = List.filled(15, u8(1))
  record[14] = 5
  expect winner(matcher, record) == 5
  record[..2].fill(0)
  expect winner(matcher, record) == 12
}

fn numbered(filler: u8, case: Int, option: Int) -> List<u8> {
  List.filled(20, filler) + u16(case).be_bytes() + [u8(option)] + List.filled(option, filler)
}

test "a catch-all follows more cases with choices than one screen holds" {
  set_time_limit(120s)
  cases = List.filled_by(1100, case => in_order([u8('t'), 'k'].map(filler => {
    any_sample(List.filled_by(9, option => numbered(filler, case, option)))
  })))

  matcher = compile(short_strings(2), cases + [Pattern.anything])
  for case in [0, 549, 550, 1099] {
    record = with_lengths([numbered('t', case, 0), numbered('k', case, 8)])
    expect answer(matcher, record) == (case, 56, [])
  }

  expect winner(matcher, with_lengths([numbered('t', 549, 0), numbered('k', 550, 8)])) == 1100
  expect matcher.dead_cases == [] and matcher.undecided_cases == []
  expect matcher.coverage is :complete
}
