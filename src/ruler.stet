// Finds which of some intervals holds a value, with one load. The values are cut into equal cells,
// and each cell has a mark that says whether an interval ends there.

import ./ranks { is_multiple, is_rank, is_rising }
import ./word { BitCount }

part proofs/ruler

// A ruler has up to about 2^16 cells, which take 12 KB.
const cell_bits = 16

// 64 cells, and how many ends lie before them.
type Block { marks: u64, before: u32 }

// The cells cover every end but the last, which often stands for "no limit", and would make them
// all coarse. There's a spare cell on each side, for the values beyond.
pub type Ruler {
  low: u64,
  high: u64,
  last: u64,
  shift: BitCount,
  is_coarse: Bool,  // A cell holds several values, so one that's marked needs a search.
  blocks: List<Block>,
  ends: List<u64>,
  count: u32,
}
  where low <= high,
    ((high - low) >> shift) / 64 < blocks.size,
    ends.size <= count,
    every block in blocks { block.before <= count }

// No rank is really above the count, but this is all that the `where` shows.
pub fn Ruler.highest_rank(self) -> Int { Int(@count) + 65 }

// `ends` has the last value of each interval but the last, in order. The lowest `unused_bits` of
// every value are 0. Returns none if the ends are so bunched that searches would be common.
pub fn Ruler.of(ends: [u64], unused_bits: Int) -> Ruler? {
  proved require is_rising(ends), every end in ends { is_multiple(end, unused_bits) }
  claim if result is some(ruler) {
    every value: u64 {
      if is_multiple(value, unused_bits) { is_rank(ends, value, ruler.rank(value)) }
    }
  }

  last = try ends.last()
  inner = ends[..ends.size - 1]
  top = inner.last() else last
  shift = max((top - ends[0]).bit_width() - cell_bits, unused_bits)
  (low, high) = (ends[0].saturating_sub(u64(1) << shift), top.saturating_add(u64(1) << shift))
  cells = inner.map(end => Int((end - low) >> shift))
  var shared = List<Int>()
  for i in 1..cells.size {
    invariant are_shared(shared, cells[..min(i, cells.size)])

    if cells[i] == cells[i - 1] { shared.push(cells[i]) }
  }

  if shared.size > cells.size / 16 { return none }
  var blocks = List.filled(Int((high - low) >> shift) / 64 + 1, Block { marks: 0, before: 0 })
  prove are_shared(shared, cells)
  for i, cell in cells {
    invariant every number, block in blocks {
      block.has_marks(number, cells[..i], [])
        and block.before
          == count_below(cells[..i], 64 * number + 64) - count_below(cells[..i], 64 * number)
    }

    proof set_bit_if(blocks[cell / 64].marks, cell % 64, true)
    blocks[cell / 64].marks |= u64(1) << (cell % 64)
    blocks[cell / 64].before += 1
  }

  var total: u32 = 0
  spec counted = blocks
  for number, edit block in blocks {
    invariant total == count_below(cells, 64 * number) and blocks.size == counted.size
    invariant every i, each in blocks {
      each.marks == counted[i].marks
        and each.before == if i < number { count_below(cells, 64 * i) } else { counted[i].before }
    }

    total += replace(edit block.before, total)
  }

  // Past a cell with two ends, counting marks would fall short, so the rest of its block is
  // searched.
  for i, cell in shared {
    invariant every number, block in blocks {
      block.has_marks(number, cells, shared[..i])
        and block.before == count_below(cells, 64 * number)
    }

    spec marks = blocks[cell / 64].marks
    prove every bit in 0..64 {
      has_bit(marks | (u64.max_value() <<% (cell % 64)), bit)
        == (has_bit(marks, bit) or bit >= cell % 64)
    }

    blocks[cell / 64].marks |= u64.max_value() <<% (cell % 64)
  }

  is_coarse = shift > unused_bits
  ruler = Ruler {
    low,
    high,
    last,
    shift: u8(shift),
    is_coarse,
    blocks,
    count: u32(ends.size),
    ends: if is_coarse { copy ends } else { [] },
  }

  prove ruler.is_of(ends, unused_bits, cells, shared)
  prove every value: u64 {
    if is_multiple(value, unused_bits) { is_rank(ends, value, ruler.rank(value)) }
  } by {
    ranks_are_right(ruler, ends, unused_bits, cells, shared, value)
  }

  ruler
}

// Returns how many of the ends are below a value.
pub inline fn Ruler.rank(self, value: u64) -> Int {
  claim 0 <= result <= @highest_rank()
  claim never panics

  cell = (max(min(value, @high), @low) - @low) >> @shift
  block = @blocks[Int(cell / 64)]
  bit = Int(cell % 64)
  if (block.marks >> bit) & u64(Int(@is_coarse)) != 0 {
    return @ends.partition_point(end => end < value)
  }

  (block.marks & ((u64(1) << bit) - 1)).count_ones() + (block.before + Int(value > @last))
}
