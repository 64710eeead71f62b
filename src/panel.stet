// A panel compares a record with up to eight terms at once, one in each lane of a vector.
//
// Neighboring constants are combined into a masked word, so a panel loads each word once, and has a
// mask and a value for it in each lane. A lane that doesn't care has a mask of 0.

import ./section { Section }
import ./terms { Range, Terms }
import ./word { Load, Word, word_size }

pub const lane_count = 8

pub type LaneCount = u8 where it <= lane_count

// Panels that are longer than this don't make the others longer.
const most_padded_rounds = 3

pub data Panel { rounds: Section, size: LaneCount }

// Compares two words with constants, and one field with ranges. One or two rounds do for most
// panels, so a processor seldom has to guess how many there are.
pub data Round { words: (Column, Column) = (Column {}, Column {}), field: Column = Column {} }

// A load, and where its numbers start. A word has a mask for each lane and then a value for each,
// and a field has the ranges' lows and then their spans. Every lane passes the default.
pub data Column { load: Load = Load {}, first_number: u32 = 0 }

// Only the lanes in use are stored. A vector reads on into what follows, and ignores those results.
// `reach` is how many bytes a record needs.
pub data Panels { reach: Size, rounds: List<Round>, numbers: List<u64> }
  where every round in rounds {
    round.words.0.fits(reach, numbers.size)
      and round.words.1.fits(reach, numbers.size)
      and round.field.fits(reach, numbers.size)
  }

fn Column.fits(self, reach: Size, number_count: Size) -> Bool {
  @load.offset + word_size <= reach and Int(@first_number) + 2 * lane_count <= number_count
}

// Returns the first lane that passes, or the panel's size if none does.
pub simd fn Panels.first_passing(self, panel: Panel, record: [u8]) -> Int {
  require record.size >= @reach, panel.rounds.end <= @rounds.size
  claim 0 <= result <= panel.size

  size = Int(panel.size)
  var passed = u8((1 << size) - 1)
  for i in panel.rounds.start..panel.rounds.end {
    // Leaving early is hard to predict, so it only pays in a long panel.
    if i - panel.rounds.start >= most_padded_rounds and passed == 0 { break }
    round: read Round = @rounds[i]
    (first, second) = (round.words.0, round.words.1)
    (a, b, c) = (Int(first.first_number), Int(second.first_number), Int(round.field.first_number))
    (x, y) = (record.load_le64(first.load.offset), record.load_le64(second.load.offset))
    z = round.field.load.from(record)
    var equal: u8 = 0, inside: u8 = 0
    for k in 0..lane_count {
      wrong = ((x & @numbers[a + k]) ^ @numbers[a + size + k])
        | ((y & @numbers[b + k]) ^ @numbers[b + size + k])
      equal |= if wrong == 0 { u8(1) << k } else { 0 }
    }

    for k in 0..lane_count {
      inside |= if z -% @numbers[c + k] <= @numbers[c + size + k] { u8(1) << k } else { 0 }
    }

    passed &= equal & inside
  }

  min(u32(passed).trailing_zeros(), size)
}

// A term takes a lane for each way to pick one range from each of its tests.
pub data Lane { term: u32, way: Int }

// Returns how many lanes a term takes, or some number above `limit` if it's more.
pub fn count_ways(terms: Terms, term: Size, limit: Int) -> Int {
  var ways = 1
  for test in terms.tests_of(term) {
    if test.kind is :value { ways = min(ways * test.options.size(), limit + 1) }
  }

  ways
}

// What one lane asks of some bits.
type Demand { lane: Int, word: Word, low: u64, high: u64 }

// Adds panels, and keeps its scratch space from one to the next.
pub data PanelMaker {
  rounds: List<Round> = [],
  numbers: List<u64> = List.filled(2 * lane_count, u64(0)),  // These are the default column's.
  column_count: Size = 0,
  lanes_by_rounds: [Int; most_padded_rounds + 1] = [0; most_padded_rounds + 1],
  constants: List<Demand> = [],
  ranges: List<Demand> = [],
}

// The panel tests the terms' values, and leaves their tags and choices to other steps.
pub fn PanelMaker.add(edit self, terms: Terms, lanes: [Lane]) -> Panel {
  require lanes.size <= lane_count

  @constants.clear()
  @ranges.clear()
  for i, lane in lanes {
    var way = lane.way
    for test in terms.tests_of(lane.term) {
      if test.kind is not :value { continue }
      ranges = terms.ranges_of(test)
      @note(i, terms.word(test.scalar), ranges[if way == 0 { 0 } else { way % ranges.size }])
      if way > 0 { way /= ranges.size }
    }
  }

  start = @rounds.size
  @add_words(start, lanes.size)
  @add_fields(start, lanes.size)
  if edit @lanes_by_rounds.get(@rounds.size - start) is some(count) { count += lanes.size }
  Panel { rounds: Section(start, @rounds.size), size: u8(lanes.size) }
}

// A prefix is a constant in the bits that it fixes.
inline fn PanelMaker.note(edit self, lane: Int, word: Word, range: Range) {
  (low, high) = (word.bits_of(range.low), word.bits_of(range.high))
  if range.is_prefix() {
    @constants.push(Demand {
      lane,
      word: Word { ..word, mask: word.mask ^ (high - low) },
      low,
      high: low,
    })
  } else {
    @ranges.push(Demand { lane, word, low, high })
  }
}

fn PanelMaker.add_words(edit self, first_round: Size, size: Size) {
  @constants.sort_by(constant => constant.word.offset)
  var column = Column {}, count = 0
  for i in 0..@constants.size {
    Demand { lane, word, low, .. } = copy @constants[i]
    if count == 0 or not word.is_within_reach(column.load.offset) {
      column = @add_column(Load { offset: word.offset }, first_round + count / 2, size)
      edit words = @rounds[first_round + count / 2].words
      if count % 2 == 0 { words.0 = column } else { words.1 = column }
      count += 1
    }

    @numbers[column.first_number + lane] |= word.seen_from(column.load.offset, word.mask)
    @numbers[column.first_number + lane + size] |= word.seen_from(column.load.offset, low)
  }
}

fn PanelMaker.add_fields(edit self, first_round: Size, size: Size) {
  @ranges.sort_by(range => range.word.first_bit())
  var column = Column {}, round = first_round
  for i in 0..@ranges.size {
    Demand { lane, word, low, high } = copy @ranges[i]
    if word.as_load() != column.load {
      column = @add_column(word.as_load(), round, size)
      @numbers.last_items(size).fill(u64.max_value())
      @rounds[round].field = column
      round += 1
    }

    @numbers[column.first_number + lane] = low
    @numbers[column.first_number + lane + size] = high - low
  }
}

fn PanelMaker.add_column(edit self, load: Load, round: Size, size: Size) -> Column {
  @column_count += 1
  @rounds.grow_to(round + 1, Round {})
  @numbers.grow_by(2 * size, 0)
  Column { load, first_number: u32(@numbers.size - 2 * size) }
}

// Returns a number of rounds that's enough for nine in ten of the lanes so far.
pub fn PanelMaker.usual_rounds(self) -> Int {
  var uncovered = @lanes_by_rounds.sum(), count = 0
  allowed = uncovered / 10
  for lanes in @lanes_by_rounds {
    uncovered -= lanes
    if uncovered > allowed { count += 1 }
  }

  count
}

// A wrong guess about a loop's length costs a processor more than a spare round does.
pub fn PanelMaker.pad(edit self, edit panel: Panel, rounds: Int) {
  if panel.rounds.size() >= rounds { return }
  start = @rounds.size
  for i in panel.rounds.start..panel.rounds.end { @rounds.push(@rounds[i]) }
  @rounds.grow_to(start + rounds, Round {})
  panel.rounds = Section(start, @rounds.size)
}

pub fn PanelMaker.finish(take self, reach: Size) -> Panels {
  @numbers.grow_by(2 * lane_count, 0)
  @numbers.shrink_to_fit()
  @rounds.shrink_to_fit()

  // allow(slow-guard): it's checked once in each compile
  Panels { reach, rounds: take @rounds, numbers: take @numbers }
}
