// Why a panel's numbers ask just what its terms do.

part of panel

spec fn number(numbers: [u64], at: Int) -> u64 { numbers.get(at) else 0 }

spec fn Column.equals(self, numbers: [u64], size: Int, lane: Int, record: [u8]) -> Bool {
  loaded(record, @load.offset) & number(numbers, @first_number + lane)
    == number(numbers, @first_number + size + lane)
}

spec fn Column.includes(self, numbers: [u64], size: Int, lane: Int, record: [u8]) -> Bool {
  @load.bits_in(record) -% number(numbers, @first_number + lane)
    <= number(numbers, @first_number + size + lane)
}

spec fn words_pass(rounds: [Round], numbers: [u64], size: Int, lane: Int, record: [u8]) -> Bool {
  every round in rounds {
    round.words.0.equals(numbers, size, lane, record)
      and round.words.1.equals(numbers, size, lane, record)
  }
}

spec fn fields_pass(rounds: [Round], numbers: [u64], size: Int, lane: Int, record: [u8]) -> Bool {
  every round in rounds { round.field.includes(numbers, size, lane, record) }
}

spec fn lane_passes(rounds: [Round], numbers: [u64], size: Int, lane: Int, record: [u8]) -> Bool {
  words_pass(rounds, numbers, size, lane, record)
    and fields_pass(rounds, numbers, size, lane, record)
}

// Whether the rounds only use the numbers before `end`.
spec fn stay_before(rounds: [Round], size: Int, end: Int) -> Bool {
  every round in rounds {
    round.words.0.first_number + 2 * size <= end
      and round.words.1.first_number + 2 * size <= end
      and round.field.first_number + 2 * size <= end
  }
}

proof fn later_numbers_are_ignored(
  rounds: [Round],
  a: [u64],
  b: [u64],
  size: Int,
  end: Int,
  record: [u8],
) {
  require stay_before(rounds, size, end), 0 <= end <= a.size, end <= b.size, a[..end] == b[..end]
  claim every lane in 0..size {
    words_pass(rounds, a, size, lane, record) == words_pass(rounds, b, size, lane, record)
      and fields_pass(rounds, a, size, lane, record) == fields_pass(rounds, b, size, lane, record)
  }
}

spec fn Demand.is_met(self, record: [u8]) -> Bool { @low <= @word.bits_in(record) <= @high }

spec fn are_met(demands: [Demand], lane: Int, record: [u8]) -> Bool {
  every demand in demands { demand.lane != lane or demand.is_met(record) }
}

// A prefix's free bits are just those that its values differ in.
proof fn prefix_is_a_constant(word: Word, range: Range, record: [u8]) {
  require range.is_prefix(), range.high << word.mask.trailing_zeros() <= u64.max_value()

  spec (low, high) = (word.bits_of(range.low), word.bits_of(range.high))
  claim range.has(word.value_in(record)) == (word.bits_in(record) & ~(high - low) == low)

  prefix_in_place(range, word.value_in(record), word.mask.trailing_zeros())
}

proof fn prefix_in_place(range: Range, value: u64, shift: Int) {
  require range.is_prefix(), 0 <= shift < 64
  require range.high << shift <= u64.max_value(), value << shift <= u64.max_value()
  claim range.has(value)
    == ((value <<% shift) & ~((range.high <<% shift) -% (range.low <<% shift))
      == range.low <<% shift)
}

proof fn masks_combine(x: u64, mask: u64, bits: u64, new_mask: u64, new_bits: u64) {
  require mask & new_mask == 0, bits & ~mask == 0, new_bits & ~new_mask == 0
  claim (x & (mask | new_mask) == bits | new_bits)
    == (x & mask == bits and x & new_mask == new_bits)
  claim (bits | new_bits) & ~(mask | new_mask) == 0
}

pub proof fn some_way_passes(terms: Terms, tests: [Test]) {
  claim terms.values_pass(tests) == any way in 0..ways_of(tests) { way_passes(terms, tests, way) }

  prove every way in 0..ways_of(tests) {
    if way_passes(terms, tests, way) { terms.values_pass(tests) }
  }

  if terms.values_pass(tests) { prove way_passes(terms, tests, passing_way(terms, tests)) }
}

spec fn passing_way(terms: Terms, tests: [Test]) -> Int {
  claim if terms.values_pass(tests) {
    0 <= result < ways_of(tests) and way_passes(terms, tests, result)
  }

  test = tests.first() else return 0
  rest = passing_way(terms, tests[1..])
  if test.kind is not :value { return rest }
  ranges = test.options.within(terms.ranges)
  pick = ranges.find_where(range => range.has(terms.value_of(test.scalar))) else return 0
  prove (rest * ranges.size + pick) % ranges.size == pick
      and (rest * ranges.size + pick) / ranges.size == rest
    or rest < 0
  rest * ranges.size + pick
}

spec fn all_equal(columns: [Column], numbers: [u64], size: Int, lane: Int, record: [u8]) -> Bool {
  every column in columns { column.equals(numbers, size, lane, record) }
}

spec fn all_include(columns: [Column], numbers: [u64], size: Int, lane: Int, record: [u8]) -> Bool {
  every column in columns { column.includes(numbers, size, lane, record) }
}

// Whether each lane's value is inside its mask.
spec fn Column.is_masked(self, numbers: [u64], size: Int) -> Bool {
  every lane in 0..size {
    number(numbers, @first_number + size + lane) & ~number(numbers, @first_number + lane) == 0
  }
}

spec fn are_before(columns: [Column], size: Int, end: Int) -> Bool {
  every column in columns { column.first_number + 2 * size <= end }
}

// Whether the last column's numbers are from `start` to `end`, and come after the others'.
spec fn are_in_order(columns: [Column], size: Int, start: Int, end: Int) -> Bool {
  last = columns.last() else return true
  start <= last.first_number
    and last.first_number + 2 * size <= end
    and are_before(columns[..columns.size - 1], size, last.first_number)
}

proof fn columns_are_kept(
  columns: [Column],
  a: [u64],
  b: [u64],
  size: Int,
  end: Int,
  record: [u8],
) {
  require are_before(columns, size, end), end <= a.size, end <= b.size
  require every i in 0..end { a[i] == b[i] }
  claim every lane in 0..size {
    all_equal(columns, a, size, lane, record) == all_equal(columns, b, size, lane, record)
      and all_include(columns, a, size, lane, record) == all_include(columns, b, size, lane, record)
  }
}

spec fn starts_with_zeros(numbers: [u64]) -> Bool {
  numbers.size >= 2 * lane_count and every i in 0..2 * lane_count { numbers[i] == 0 }
}

spec fn Round.is_at(self, i: Int, words: [Column], fields: [Column]) -> Bool {
  @words.0 == (words.get(2 * i) else Column {})
    and @words.1 == (words.get(2 * i + 1) else Column {})
    and @field == (fields.get(i) else Column {})
}

proof fn rounds_have_every_column(
  rounds: [Round],
  words: [Column],
  fields: [Column],
  numbers: [u64],
  size: Int,
  record: [u8],
) {
  require 0 <= size <= lane_count, starts_with_zeros(numbers)
  require words.size <= 2 * rounds.size, fields.size <= rounds.size
  require every i, round in rounds { round.is_at(i, words, fields) }
  require are_before(words, size, numbers.size), are_before(fields, size, numbers.size)
  claim stay_before(rounds, size, numbers.size)
  claim every lane in 0..size {
    words_pass(rounds, numbers, size, lane, record) == all_equal(words, numbers, size, lane, record)
      and fields_pass(rounds, numbers, size, lane, record)
        == all_include(fields, numbers, size, lane, record)
  }

  prove every i, word in words {
    word == if i % 2 == 0 { rounds[i / 2].words.0 } else { rounds[i / 2].words.1 }
  }

  prove every i, field in fields { field == rounds[i].field }
}

proof fn spare_rounds_pass(
  own: [Round],
  padded: [Round],
  numbers: [u64],
  size: LaneCount,
  record: [u8],
) {
  require starts_with_zeros(numbers), own.is_prefix_of(padded)
  require every i in own.size..padded.size { padded[i] == Round {} }
  claim if stay_before(own, size, numbers.size) { stay_before(padded, size, numbers.size) }
  claim every lane in 0..size {
    lane_passes(padded, numbers, size, lane, record)
      == lane_passes(own, numbers, size, lane, record)
  }
}

// A panel gives the same answer after more have been added.
pub proof fn panel_is_kept(
  panel: Panel,
  rounds: [Round],
  numbers: [u64],
  more_rounds: [Round],
  more_numbers: [u64],
  record: [u8],
  first: Int,
) {
  require panel.picks(rounds, numbers, record, first)
  require rounds.is_prefix_of(more_rounds), numbers.is_prefix_of(more_numbers)
  claim panel.picks(more_rounds, more_numbers, record, first)

  own = panel.rounds.within(rounds)
  later_numbers_are_ignored(own, numbers, more_numbers, panel.size, numbers.size, record)
}

proof fn both_are_equal(a: u64, b: u64, c: u64, d: u64) {
  claim ((a ^ b) | (c ^ d) == 0) == (a == b and c == d)
}

pub proof fn pick_is_first_lane(
  panel: Panel,
  rounds: [Round],
  numbers: [u64],
  record: [u8],
  first: Int,
) {
  require panel.picks(rounds, numbers, record, first)
  claim panel.first_lane(rounds, numbers, record) == first

  prove every lane in 0..panel.size { range_list(0, panel.size)[lane] == lane }
}
