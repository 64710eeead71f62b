// A panel compares a record with up to eight terms at once, one in each lane of a vector.
//
// Neighboring constants are combined into a masked word, so a panel loads each word once, and has a
// mask and a value for it in each lane. A lane that doesn't care has a mask of 0.

import ./section { Section }
import ./terms { Range, Terms }
import ./word { Load, Word }

pub const lane_count = 8

pub type LaneCount = u8 where it <= lane_count

// Its columns are `words` and then `fields`. Each has two numbers for each of its `size` lanes.
pub data Panel { words: Section, fields: Section, first_number: u32, size: LaneCount }

// Only the lanes in use are stored. A vector reads on into what follows, and ignores those results.
pub data Panels {
  offsets: List<Size> = [],  // A word's numbers are its masks and then its values.
  fields: List<Load> = [],   // A field's numbers are its ranges' lows and then their spans.
  numbers: List<u64> = [],
}

// Returns the first lane that passes, or the panel's size if none does.
pub simd fn Panels.first_passing(self, panel: Panel, record: [u8]) -> Int {
  size = Int(panel.size)
  var wrong = [u64(0); lane_count], at = Int(panel.first_number)
  for offset in panel.words.of(@offsets) {
    bits = record.load_le64(offset)
    numbers = @numbers[at..at + 2 * lane_count]
    for k in 0..lane_count { wrong[k] |= (bits & numbers[k]) ^ numbers[size + k] }
    at += 2 * size
  }

  var passed: u8 = 0
  for k in 0..lane_count {
    passed |= if wrong[k] == 0 { u8(1) << k } else { 0 }
  }

  for field in panel.fields.of(@fields) {
    bits = field.from(record)
    numbers = @numbers[at..at + 2 * lane_count]
    var inside: u8 = 0
    for k in 0..lane_count {
      inside |= if bits -% numbers[k] <= numbers[size + k] { u8(1) << k } else { 0 }
    }

    passed &= inside
    at += 2 * size
  }

  (u32(passed) | (u32(1) << size)).trailing_zeros()
}

// A term takes a lane for each way to pick one range from each of its tests.
pub data Lane { term: u32, way: Int }

// Returns how many lanes a term takes, or some number above `limit` if it's more.
pub fn count_ways(terms: Terms, term: Size, limit: Int) -> Int {
  var ways = 1
  for test in terms.tests_of(term) {
    if test.kind is :value { ways = min(ways * test.options.size(), limit + 1) }
  }

  ways
}

// What one lane asks of some bits.
type Demand { lane: Int, word: Word, low: u64, high: u64 }

// Adds panels, and keeps its scratch space from one to the next.
pub data PanelMaker {
  panels: Panels = Panels {},
  constants: List<Demand> = [],
  ranges: List<Demand> = [],
}

// The panel tests the terms' values, and leaves their tags and choices to other steps.
pub fn PanelMaker.add(edit self, terms: Terms, lanes: [Lane]) -> Panel {
  require lanes.size <= lane_count

  @constants.clear()
  @ranges.clear()
  for i, lane in lanes {
    var way = lane.way
    for test in terms.tests_of(lane.term) {
      if test.kind is not :value { continue }
      ranges = terms.ranges_of(test)
      @note(i, terms.word(test.scalar), ranges[if way == 0 { 0 } else { way % ranges.size }])
      if way > 0 { way /= ranges.size }
    }
  }

  first_number = u32(@panels.numbers.size)
  words = @panels.add_words(edit @constants, lanes.size)
  fields = @panels.add_fields(edit @ranges, lanes.size)
  Panel { words, fields, first_number, size: u8(lanes.size) }
}

// A range that only fixes a scalar's upper bits, as a prefix does, is a constant in those bits.
inline fn PanelMaker.note(edit self, lane: Int, word: Word, range: Range) {
  (low, high) = (word.bits_of(range.low), word.bits_of(range.high))
  free = range.high - range.low
  if free & (range.low | (free + 1)) == 0 {
    @constants.push(Demand {
      lane,
      word: Word { ..word, mask: word.mask ^ (high - low) },
      low,
      high: low,
    })
  } else {
    @ranges.push(Demand { lane, word, low, high })
  }
}

fn Panels.add_words(edit self, edit constants: [Demand], size: Size) -> Section {
  constants.sort_by(constant => constant.word.offset)
  start = @offsets.size
  var offset: Size = 0
  for i, constant in constants {
    word = constant.word
    if i == 0 or not word.is_within_reach(offset) {
      offset = word.offset
      @offsets.push(offset)
      @numbers.grow_by(2 * size, 0)
    }

    at = @numbers.size - 2 * size + constant.lane
    @numbers[at] |= word.seen_from(offset, word.mask)
    @numbers[at + size] |= word.seen_from(offset, constant.low)
  }

  Section(start, @offsets.size)
}

fn Panels.add_fields(edit self, edit ranges: [Demand], size: Size) -> Section {
  ranges.sort_by(range => range.word.first_bit())
  start = @fields.size
  for i, range in ranges {
    if i == 0 or range.word != ranges[i - 1].word { @add_open_field(range.word.as_load(), size) }
    at = @numbers.size - 2 * size + range.lane
    @numbers[at] = range.low
    @numbers[at + size] = range.high - range.low
  }

  Section(start, @fields.size)
}

// Adds a field that every lane passes.
fn Panels.add_open_field(edit self, load: Load, size: Size) {
  @fields.push(load)
  @numbers.grow_by(size, 0)
  @numbers.grow_by(size, u64.max_value())
}

// Copies a panel from elsewhere, with at least this many words and fields.
pub fn Panels.add_padded(
  edit self,
  source: Panels,
  panel: Panel,
  words: Int,
  fields: Int,
) -> Panel {
  size = Int(panel.size)
  (first_word, first_field, first_number) = (@offsets.size, @fields.size, @numbers.size)
  middle = panel.first_number + 2 * size * panel.words.size()
  @offsets.extend(panel.words.of(source.offsets))
  @numbers.extend(source.numbers[panel.first_number..middle])
  @offsets.grow_to(first_word + words, 0)
  @numbers.grow_to(first_number + 2 * size * words, 0)

  @fields.extend(panel.fields.of(source.fields))
  @numbers.extend(source.numbers[middle..middle + 2 * size * panel.fields.size()])
  for _ in panel.fields.size()..fields { @add_open_field(Load {}, size) }
  Panel {
    words: Section(first_word, @offsets.size),
    fields: Section(first_field, @fields.size),
    first_number: u32(first_number),
    size: panel.size,
  }
}

// Call this after the last panel, so that a vector has something to read beyond it.
pub fn Panels.finish(edit self) { @numbers.grow_by(2 * lane_count, 0) }
