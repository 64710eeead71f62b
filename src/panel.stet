// A panel compares a record with up to eight terms at once, one in each lane of a vector.
//
// Neighboring constants are combined into a masked word, so a panel loads each word once, and has a
// mask and a value for it in each lane. A lane that doesn't care has a mask of 0.

import ./readable { Flat, Readable }
import ./section { Section }
import ./terms { Range, Terms, Test }
import ./word { Load, Word, earlier_load_has_same_bits, loaded, word_size }

part proofs/panel

pub const lane_count = 8

pub type LaneCount = u8 where it <= lane_count

// Panels that are longer than this don't make the others longer.
const most_padded_rounds = 3

// Finding where a run leaves a panel takes more runs, which only pays if it could save charging for
// many rounds. So a panel of up to this many counts in full.
const fewest_rounds_counted = 128

pub data Panel { rounds: Section, size: LaneCount }

// Compares two words with constants, and one field with ranges. One or two rounds do for most
// panels, so a processor seldom has to guess how many there are.
pub data Round { words: (Column, Column) = (Column {}, Column {}), field: Column = Column {} }

// A load, and where its numbers start. A word has a mask for each lane and then a value for each,
// and a field has the ranges' lows and then their spans. Every lane passes the default.
pub data Column { load: Load = Load {}, first_number: u32 = 0 }

// Only the lanes in use are stored. A vector reads on into what follows, and ignores those results.
// `reach` is how many bytes a record needs.
pub data Panels { reach: Size, rounds: List<Round>, numbers: List<u64> }
  where every round in rounds {
    round.words.0.fits(reach, numbers.size)
      and round.words.1.fits(reach, numbers.size)
      and round.field.fits(reach, numbers.size)
  }

fn Column.fits(self, reach: Size, number_count: Size) -> Bool {
  @load.offset + word_size <= reach and Int(@first_number) + 2 * lane_count <= number_count
}

// Whether `first` is the first lane that passes, or the panel's size if none does.
pub spec fn Panel.picks(self, rounds: [Round], numbers: [u64], record: [u8], first: Int) -> Bool {
  opaque

  claim if result { 0 <= first <= @size }

  own = @rounds.within(rounds)
  @rounds.start <= @rounds.end <= rounds.size
    and stay_before(own, @size, numbers.size)
    and 0 <= first <= @size
    and (first == @size or lane_passes(own, numbers, @size, first, record))
    and every lane in 0..first { not lane_passes(own, numbers, @size, lane, record) }
}

pub spec fn Panel.first_lane(self, rounds: [Round], numbers: [u64], record: [u8]) -> Int {
  own = @rounds.within(rounds)
  range_list(0, @size).find_where(lane => lane_passes(own, numbers, @size, lane, record)) else @size
}

// Returns the first lane that passes, or the panel's size if none does.
pub simd fn Panels.first_passing(self, panel: Panel, record: any Readable) -> Int {
  require record.size() >= @reach, panel.rounds.end <= @rounds.size
  claim 0 <= result <= panel.size
  claim result == panel.first_lane(@rounds, @numbers, record.bytes())

  size = Int(panel.size)
  var passed = u8((1 << size) - 1)
  for i in panel.rounds.start..panel.rounds.end {
    invariant every k in 0..lane_count {
      has_bit(passed, k)
        == (k < size
          and lane_passes(
            Section(panel.rounds.start, i).within(@rounds),
            @numbers,
            size,
            k,
            record.bytes(),
          ))
    }

    // Leaving early is hard to predict, so it only pays in a long panel.
    if i - panel.rounds.start >= most_padded_rounds and passed == 0 { break }
    round: read Round = @rounds[i]
    (first, second) = (round.words.0, round.words.1)
    (a, b, c) = (Int(first.first_number), Int(second.first_number), Int(round.field.first_number))
    (x, y) = (record.word_at(first.load.offset), record.word_at(second.load.offset))
    z = record.bits_of(round.field.load)
    var equal: u8 = 0, inside: u8 = 0
    for k in 0..lane_count {
      invariant every j in 0..lane_count {
        has_bit(equal, j)
          == (j < k
            and first.equals(@numbers, size, j, record.bytes())
            and second.equals(@numbers, size, j, record.bytes()))
      }

      wrong = ((x & @numbers[a + k]) ^ @numbers[a + size + k])
        | ((y & @numbers[b + k]) ^ @numbers[b + size + k])
      prove (wrong == 0)
          == (first.equals(@numbers, size, k, record.bytes())
            and second.equals(@numbers, size, k, record.bytes())) by {
        both_are_equal(
          x & @numbers[a + k],
          @numbers[a + size + k],
          y & @numbers[b + k],
          @numbers[b + size + k],
        )
      }

      equal |= if wrong == 0 { u8(1) << k } else { 0 }
    }

    for k in 0..lane_count {
      invariant every j in 0..lane_count {
        has_bit(inside, j) == (j < k and round.field.includes(@numbers, size, j, record.bytes()))
      }

      inside |= if z -% @numbers[c + k] <= @numbers[c + size + k] { u8(1) << k } else { 0 }
    }

    passed &= equal & inside
  }

  min(u32(passed).trailing_zeros(), size)
}

// Returns at least as many rounds as `first_passing` takes. That leaves once no lane is left, so
// this tries longer and longer starts of the panel until one rules them all out.
pub fn Panels.rounds_taken(self, panel: Panel, record: Flat) -> Int {
  var count = fewest_rounds_counted

  // allow(may-not-terminate): the count grows
  while count < panel.rounds.size() {
    start = Panel { ..panel, rounds: Section(panel.rounds.start, panel.rounds.start + count) }
    if @first_passing(start, record) == panel.size { return count }
    count *= 4
  }

  panel.rounds.size()
}

// A term takes a lane for each way to pick one range from each of its tests.
pub data Lane { term: u32, way: Size }

pub spec fn ways_of(tests: [Test]) -> Int {
  claim result >= 0

  test = tests.first() else return 1
  ways_of(tests[1..]) * if test.kind is :value { max(test.options.size(), 0) } else { 1 }
}

pub spec fn way_passes(terms: Terms, tests: [Test], way: Int) -> Bool {
  test = tests.first() else return true
  if test.kind is not :value { return way_passes(terms, tests[1..], way) }
  ranges = test.options.within(terms.ranges)
  ranges.size > 0
    and way >= 0
    and ranges[way % ranges.size].has(terms.value_of(test.scalar))
    and way_passes(terms, tests[1..], way / ranges.size)
}

pub spec fn Lane.passes(self, terms: Terms) -> Bool {
  way_passes(terms, terms.tests_in(@term), @way)
}

// Returns how many lanes a term takes, or some number above `limit` if it's more.
pub fn count_ways(terms: Terms, term: Size, limit: Int) -> Int {
  require limit >= 1
  claim result == min(ways_of(terms.tests_in(term)), limit + 1)

  var ways = 1
  tests = terms.tests_of(term)
  for i, test in tests {
    invariant 0 <= ways <= limit + 1
    invariant min(ways * ways_of(tests[i..]), limit + 1) == min(ways_of(tests), limit + 1)

    if test.kind is :value { ways = min(ways * terms.ranges_of(test).size, limit + 1) }
  }

  ways
}

// What one lane asks of some bits.
type Demand { lane: Size, word: Word, low: u64, high: u64 }

// Adds panels, and keeps its scratch space from one to the next.
pub type PanelMaker {
  pub readonly rounds: List<Round> = [],
  pub readonly numbers: List<u64> = List.filled(2 * lane_count, u64(0)),
  pub readonly column_count: Size = 0,
  lanes_by_rounds: [Int; most_padded_rounds + 1] = [0; most_padded_rounds + 1],
  constants: List<Demand> = [],
  ranges: List<Demand> = [],
  words: List<Column> = [],
  fields: List<Column> = [],
}
  // The first numbers are the default column's.
  claim starts_with_zeros(@numbers)

pub fn PanelMaker.new() -> PanelMaker { PanelMaker {} }

pub spec fn PanelMaker.extends(self, earlier: PanelMaker) -> Bool {
  earlier.rounds.is_prefix_of(@rounds) and earlier.numbers.is_prefix_of(@numbers)
}

// The panel tests the terms' values, and leaves their tags and choices to other steps.
pub fn PanelMaker.add(edit self, terms: Terms, lanes: [Lane]) -> Panel {
  require lanes.size <= lane_count
  claim @extends(old self) and result.size == lanes.size
  claim result.picks(
    @rounds,
    @numbers,
    terms.subject,
    lanes.find_where(lane => lane.passes(terms)) else lanes.size,
  )

  @note_all(terms, lanes)
  (size, subject) = (lanes.size, terms.subject)
  @constants.sort_by(constant => constant.word.offset)
  @ranges.sort_by(range => range.word.first_bit())

  add_words(edit @numbers, edit @words, @constants, size, subject)
  add_fields(edit @numbers, edit @fields, @ranges, size, subject)

  start = @rounds.size
  @add_rounds(proof_only(size), subject)
  @column_count += @words.size + @fields.size
  prove every i, lane in lanes {
    lane_passes(@rounds[start..], @numbers, size, i, subject) == lane.passes(terms)
  }

  if edit @lanes_by_rounds.get(@rounds.size - start) is some(count) { count += lanes.size }
  Panel { rounds: Section(start, @rounds.size), size: u8(lanes.size) }
}

inline fn PanelMaker.note_all(edit self, terms: Terms, lanes: [Lane]) {
  claim every demand in @constants { demand.lane < lanes.size and demand.low == demand.high }
  claim every demand in @ranges { demand.lane < lanes.size }
  claim every i, lane in lanes { @is_met(i, terms.subject) == lane.passes(terms) }

  @constants.clear()
  @ranges.clear()
  for i, lane in lanes {
    invariant every demand in @constants { demand.lane < i and demand.low == demand.high }
    invariant every demand in @ranges { demand.lane < i }
    invariant every j in 0..i { @is_met(j, terms.subject) == lanes[j].passes(terms) }

    var way = lane.way
    tests = terms.tests_of(lane.term)
    for at, test in tests {
      invariant every demand in @constants { demand.lane <= i and demand.low == demand.high }
      invariant every demand in @ranges { demand.lane <= i }
      invariant lane.passes(terms)
        == (@is_met(i, terms.subject) and way_passes(terms, tests[at..], way))

      if test.kind is not :value { continue }
      ranges = terms.ranges_of(test)
      range = ranges[if way == 0 { 0 } else { way % ranges.size }]
      @note(i, terms.word(test.scalar), range, proof_only(terms.subject))
      if way > 0 { way /= ranges.size }
    }
  }
}

spec fn PanelMaker.is_met(self, lane: Int, record: [u8]) -> Bool {
  are_met(@constants, lane, record) and are_met(@ranges, lane, record)
}

// A prefix is a constant in the bits that it fixes.
inline fn PanelMaker.note(
  edit self,
  lane: Size,
  word: Word,
  range: Range,
  subject: ProofOnly<List<u8>>,
) {
  claim every demand in @constants {
    (old @constants).has(demand) or (demand.lane == lane and demand.low == demand.high)
  }

  claim every demand in @ranges { (old @ranges).has(demand) or demand.lane == lane }
  claim every i in 0..lane { @is_met(i, subject) == (old self).is_met(i, subject) }
  claim @is_met(lane, subject)
    == ((old self).is_met(lane, subject) and range.has(word.value_in(subject)))

  (low, high) = (word.bits_of(range.low), word.bits_of(range.high))
  if range.is_prefix() {
    fixed = Word { ..word, mask: word.mask & ~(high - low) }
    demand = Demand { lane, word: fixed, low, high: low }
    prove fixed.bits_in(subject) == word.bits_in(subject) & ~(high - low)
    prove demand.is_met(subject) == range.has(word.value_in(subject)) by {
      prefix_is_a_constant(word, range, subject)
    }

    @constants.push(demand)
  } else {
    demand = Demand { lane, word, low, high }
    @ranges.push(demand)
  }
}

// Puts each constant in the latest column, or in a new one if that's too far back.
fn add_words(
  edit numbers: List<u64>,
  edit columns: List<Column>,
  constants: [Demand],
  size: Size,
  subject: ProofOnly<List<u8>>,
) {
  proved require every demand in constants { demand.lane < size and demand.low == demand.high }
  claim (old numbers).is_prefix_of(numbers) and are_before(columns, size, numbers.size)
  claim every lane in 0..size {
    all_equal(columns, numbers, size, lane, subject) == are_met(constants, lane, subject)
  }

  columns.clear()
  for i, constant in constants {
    invariant are_in_order(columns, size, old numbers.size, numbers.size)
    invariant every lane in 0..size {
      all_equal(columns, numbers, size, lane, subject) == are_met(constants[..i], lane, subject)
    }

    word = constant.word
    if not (columns.last() is some(last) and word.is_within_reach(last.load.offset)) {
      columns.push(add_column(edit numbers, Load { offset: word.offset }, size))
    }

    column = columns[columns.size - 1]

    column.add_constant(edit numbers, constant, size, subject)
  }
}

inline fn Column.add_constant(
  self,
  edit numbers: [u64],
  constant: Demand,
  size: Size,
  subject: ProofOnly<List<u8>>,
) {
  proved require constant.word.is_within_reach(@load.offset), @is_masked(numbers, size)
  proved require constant.lane < size, constant.low == constant.high
  claim numbers.size == old numbers.size and @is_masked(numbers, size)
  claim every i in 0..min(@first_number, numbers.size) { numbers[i] == (old numbers)[i] }
  claim every lane in 0..size {
    @equals(numbers, size, lane, subject)
      == (@equals(old numbers, size, lane, subject)
        and (lane != constant.lane or constant.is_met(subject)))
  }

  Demand { lane, word, low, .. } = constant
  (at, mask) = (@first_number + lane, word.seen_from(@load.offset, word.mask))
  if numbers[at] & mask != 0 or low & ~word.mask != 0 { panic("a term tests each bit only once") }
  bits = word.seen_from(@load.offset, low)
  proof earlier_load_has_same_bits(word, @load.offset, low, subject)
  proof masks_combine(
    loaded(subject, @load.offset),
    numbers[at],
    number(numbers, at + size),
    mask,
    bits,
  )
  numbers[at] |= mask
  numbers[at + size] |= bits
}

// Gives each field a column, in which a lane that doesn't care has the widest span.
fn add_fields(
  edit numbers: List<u64>,
  edit columns: List<Column>,
  ranges: [Demand],
  size: Size,
  subject: ProofOnly<List<u8>>,
) {
  proved require every demand in ranges { demand.lane < size }
  claim (old numbers).is_prefix_of(numbers) and are_before(columns, size, numbers.size)
  claim every lane in 0..size {
    all_include(columns, numbers, size, lane, subject) == are_met(ranges, lane, subject)
  }

  columns.clear()
  for i, range in ranges {
    invariant are_in_order(columns, size, old numbers.size, numbers.size)
    invariant every lane in 0..size {
      all_include(columns, numbers, size, lane, subject) == are_met(ranges[..i], lane, subject)
    }

    if columns.last()?.load != range.word.as_load() {
      spec before = numbers
      columns.push(add_column(edit numbers, range.word.as_load(), size))
      numbers.last_items(size).fill(u64.max_value())
      proof columns_are_kept(
        columns[..columns.size - 1],
        before,
        numbers,
        size,
        before.size,
        subject,
      )
    }

    column = columns[columns.size - 1]

    column.add_range(edit numbers, range, size, subject)
  }
}

inline fn Column.add_range(
  self,
  edit numbers: [u64],
  range: Demand,
  size: Size,
  subject: ProofOnly<List<u8>>,
) {
  proved require @load == range.word.as_load(), range.lane < size
  claim numbers.size == old numbers.size
  claim every i in 0..min(@first_number, numbers.size) { numbers[i] == (old numbers)[i] }
  claim every lane in 0..size {
    @includes(numbers, size, lane, subject)
      == (@includes(old numbers, size, lane, subject)
        and (lane != range.lane or range.is_met(subject)))
  }

  at = @first_number + range.lane
  if numbers[at + size] != u64.max_value() { panic("a term tests each field only once") }
  numbers[at] = range.low
  numbers[at + size] = range.high - range.low
}

fn add_column(edit numbers: List<u64>, load: Load, size: Size) -> Column {
  numbers.grow_by(2 * size, 0)
  Column { load, first_number: u32(numbers.size - 2 * size) }
}

inline fn PanelMaker.add_rounds(edit self, size: ProofOnly<Int>, subject: ProofOnly<List<u8>>) {
  spec start = old @rounds.size

  proved require 0 <= size <= lane_count
  proved require are_before(@words, size, @numbers.size), are_before(@fields, size, @numbers.size)
  claim (old @rounds).is_prefix_of(@rounds) and stay_before(@rounds[start..], size, @numbers.size)
  claim every lane in 0..size {
    lane_passes(@rounds[start..], @numbers, size, lane, subject)
      == (all_equal(@words, @numbers, size, lane, subject)
        and all_include(@fields, @numbers, size, lane, subject))
  }

  for i in 0..max(@words.size.ceil_div(2), @fields.size) {
    spare = Column {}
    words = (@words.get(2 * i) else spare, @words.get(2 * i + 1) else spare)
    @rounds.push(Round { words, field: @fields.get(i) else spare })
  }

  proof rounds_have_every_column(@rounds[start..], @words, @fields, @numbers, size, subject)
}

// Returns a number of rounds that's enough for nine in ten of the lanes so far.
pub fn PanelMaker.usual_rounds(self) -> Int {
  var uncovered = @lanes_by_rounds.sum(), count = 0
  allowed = uncovered / 10
  for lanes in @lanes_by_rounds {
    uncovered -= lanes
    if uncovered > allowed { count += 1 }
  }

  count
}

// A wrong guess about a loop's length costs a processor more than a spare round does.
pub fn PanelMaker.pad(edit self, edit panel: Panel, rounds: Int, subject: ProofOnly<List<u8>>) {
  claim @extends(old self) and panel.size == old panel.size
  claim every first in 0..lane_count + 1 {
    if (old panel).picks(old @rounds, old @numbers, subject, first) {
      panel.picks(@rounds, @numbers, subject, first)
    }
  }

  if panel.rounds.size() >= rounds { return }
  start = @rounds.size
  spec own = panel.rounds.within(@rounds)
  @rounds.append(copy panel.rounds.of(@rounds))
  @rounds.grow_to(start + rounds, Round {})
  panel.rounds = Section(start, @rounds.size)
  proof spare_rounds_pass(own, @rounds[start..], @numbers, panel.size, subject)
}

pub fn PanelMaker.finish(take self, reach: Size) -> Panels {
  claim result.rounds == @rounds and @numbers.is_prefix_of(result.numbers)

  var rounds = take @rounds, numbers = take @numbers
  numbers.grow_by(2 * lane_count, 0)
  numbers.shrink_to_fit()
  rounds.shrink_to_fit()

  // allow(slow-guard): it's checked once in each compile
  Panels { reach, rounds, numbers }
}
