import random
import ./condition { Check }
import ./terms { Scalar }
import ./word { covering }

fn flag(edit conditions: Conditions, number: Int, is_set: Bool) -> Condition {
  scalar = Scalar { word: covering(8, 0, 8, :little, u64(1) << number), depth: 0 }
  value = u64(Int(is_set))
  conditions.check(Check { scalar, low: value, high: value })
}

type Nibble = u8 where it < 16

// Holds when the bits of `mask` are as they are in `value`.
type Cube { mask: Nibble, value: Nibble }

fn Cube.has(self, bits: u8) -> Bool { (bits ^ @value) & @mask == 0 }

test "either answer stands up to trying every value" (cubes: List<Cube>) {
  var conditions = Conditions.new()
  listed = cubes.map(cube => {
    numbers = [0, 1, 2, 3].filter(n => (cube.mask >> n) & 1 == 1)
    flags = numbers.map(n => flag(edit conditions, n, (cube.value >> n) & 1 == 1))
    conditions.all_of(flags)
  })

  match try avoid_all(edit conditions, listed) {
    :avoided(values) => {
      var record = [u8(0); 8]
      for (word, value) in values { word.store(edit record, value) }
      expect not cubes.any(cube => cube.has(record[0]))
    }
    :covered(blamed) => for bits in 0..16 { expect blamed.any(i => cubes[i].has(u8(bits))) }
  }
}

test "choices that have nothing to do with a dead end aren't retried" {
  var conditions = Conditions.new(), listed = List<Condition>()
  for bits in 0..16 {
    flags = List.filled_by(4, n => flag(edit conditions, 60 + n, (bits >> n) & 1 == 1))
    listed.push(conditions.all_of(flags))
  }

  // These are lighter, so they're tried first, and there are very many ways to avoid them.
  for n in 0..60 {
    flags = [0, 7, 23].map(step => flag(edit conditions, (n + step) % 60, step == 0))
    listed.push(conditions.all_of(flags))
  }

  expect avoid_all(edit conditions, listed) == :covered(List.filled_by(16, i => i))
}

// Has a range for each of four two-bit scalars.
type Block = List<(u64, u64)>

// With flags alone, no value of a scalar leaves just some of the conditions that another does.
test "either answer about ranges stands up to trying every value" (seed: Int) {
  var rng = random.new(seed), conditions = Conditions.new()
  words = List.filled_by(4, n => covering(8, 0, 8, :little, u64(3) << (2 * n)))
  for _ in 0..10 {
    blocks: List<Block> = List.filled_by(rng.between(10, 50), _ => List.filled_by(4, _ => {
      (a, b) = (u64(rng.below(4)), u64(rng.below(4)))
      if rng.chance(0.4) { (u64(0), u64(3)) } else { (min(a, b), max(a, b)) }
    }))

    listed = blocks.map(block => conditions.all_of(List.filled_by(4, n => {
      conditions.check(Check {
        scalar: Scalar { word: words[n], depth: 0 },
        low: block[n].0,
        high: block[n].1,
      })
    })))

    match try avoid_all(edit conditions, listed) {
      :avoided(values) => {
        var record = [u8(0); 8]
        for (word, value) in values { word.store(edit record, value) }
        expect not blocks.any(block => is_inside(block, record[0]))
      }
      :covered(blamed) => for bits in 0..256 {
        expect blamed.any(i => is_inside(blocks[i], u8(bits)))
      }
    }
  }
}

fn is_inside(block: Block, bits: u8) -> Bool {
  [0, 1, 2, 3].all(n => block[n].0 <= (bits >> (2 * n)) & 3 <= block[n].1)
}

fn two_bits(number: Int) -> Scalar {
  Scalar { word: covering(8, 0, 8, :little, u64(3) << (2 * number)), depth: 0 }
}

// Scalar 2 is a tag, and scalar 3 is its contents.
fn any_condition(edit conditions: Conditions, edit rng: random.Rng, depth: Size) -> Condition {
  if depth > 0 {
    parts =
      List.filled_by(rng.between(1, 4), _ => any_condition(edit conditions, edit rng, depth - 1))
    return if depth % 2 == 1 { conditions.all_of(parts) } else { conditions.any_of(parts) }
  }

  (number, a, b) = ([0, 1, 3][rng.below(3)], u64(rng.below(4)), u64(rng.below(4)))
  range = conditions.check(Check { scalar: two_bits(number), low: min(a, b), high: max(a, b) })
  if number < 3 { return range }
  tag = u64(rng.below(2))
  conditions.check(Check { scalar: two_bits(2), low: tag, high: tag, then: range })
}

fn holds(conditions: Conditions, condition: Condition, bits: u8) -> Bool {
  match conditions.formula(condition) {
    :check(check) => {
      mask = check.scalar.word.mask
      check.low <= (u64(bits) & mask) >> mask.trailing_zeros() <= check.high
        and holds(conditions, check.then, bits)
    }
    :all_of(parts) => parts.all(part => holds(conditions, part, bits))
    :any_of(parts) => parts.any(part => holds(conditions, part, bits))
  }
}

// So few scalars seldom make enough dead ends for the search to change its order by itself.
test "either answer about a case's options stands up to trying every value" (seed: Int) {
  var rng = random.new(seed), conditions = Conditions.new()
  for round in 0..20 {
    var listed =
      List.filled_by(rng.between(2, 12), _ => any_condition(edit conditions, edit rng, 3))
    if rng.chance(0.7) { listed[0] = conditions.opposite(listed[0]) }
    match try avoid_all(edit conditions, listed, round % 3) {
      :avoided(values) => {
        var record = rng.bytes(8)
        for (word, value) in values { word.store(edit record, value) }
        expect not listed.any(each => holds(conditions, each, record[0]))
      }
      :covered(blamed) => for bits in 0..256 {
        expect blamed.any(i => holds(conditions, listed[i], u8(bits)))
      }
    }
  }
}

test "a search that's short of steps gives up, and never gives another answer" (seed: Int) {
  var rng = random.new(seed), conditions = Conditions.new()
  var listed = List.filled_by(rng.between(2, 12), _ => any_condition(edit conditions, edit rng, 3))
  listed[0] = conditions.opposite(listed[0])
  conditions.budget.renew(none)
  patience = rng.below(3)

  var unlimited = copy conditions
  exact = avoid_all(edit unlimited, listed, patience)
  needed = unlimited.budget.spent
  for limit in [rng.below(needed), rng.below(needed), needed, needed + 1] {
    var limited = copy conditions
    limited.budget.renew(limit)
    expect avoid_all(edit limited, listed, patience) == if limit > needed { exact } else { none }
    expect limited.budget.spent <= limit + 20_000
  }
}

test "a search doesn't overspend on memory that its share can't pay for" {
  var conditions = Conditions.new()
  scalar = Scalar { word: covering(8, 0, 8, :little, 0xffff), depth: 0 }
  listed =
    List.filled_by(10_000, n => conditions.check(Check { scalar, low: u64(n), high: u64(n) }))
  conditions.budget.renew(200_000)
  expect avoid_all(edit conditions, listed) is none and conditions.budget.spent <= 220_000
}
