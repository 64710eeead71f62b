// Why counting a ruler's marks gives a rank.

part of ruler

spec fn Ruler.cell_of(self, value: u64) -> Int { (max(min(value, @high), @low) - @low) >> @shift }

// A block has a mark for each of its cells, and marks all the rest from one that's shared.
spec fn Block.has_marks(self, number: Int, cells: [Int], shared: [Int]) -> Bool {
  every bit in 0..64 {
    has_bit(@marks, bit)
      == (cells.has(64 * number + bit)
        or any cell in shared { 64 * number <= cell <= 64 * number + bit })
  }
}

spec fn count_below(cells: [Int], limit: Int) -> Int { cells.count(cell => cell < limit) }

spec fn are_shared(shared: [Int], cells: [Int]) -> Bool {
  (every i in 1..cells.size { cells[i] != cells[i - 1] or shared.has(cells[i]) })
    and every cell in shared {
      any i in 1..cells.size { cells[i] == cell and cells[i - 1] == cell }
    }
}

spec fn never_falls(cells: [Int]) -> Bool {
  every j in 0..cells.size {
    every i in 0..j { cells[i] <= cells[j] }
  }
}

proof fn counts_a_prefix(cells: [Int], limit: Int) {
  require never_falls(cells)
  claim every i, cell in cells { (cell < limit) == (i < count_below(cells, limit)) }

  if cells.size > 0 { counts_a_prefix(cells[..cells.size - 1], limit) }
}

proof fn one_more_mark(marks: u64, bit: Int) {
  require 0 <= bit < 63
  claim (marks & ((u64(1) << (bit + 1)) - 1)).count_ones()
    == (marks & ((u64(1) << bit) - 1)).count_ones() + Int(has_bit(marks, bit))
}

proof fn marks_count_cells(block: Block, number: Int, cells: [Int], shared: [Int], bit: Int) {
  require 0 <= bit < 64, never_falls(cells), are_shared(shared, cells)
  require block.has_marks(number, cells, shared)
  require every cell in shared { not 64 * number <= cell < 64 * number + bit }
  decreases bit
  claim (block.marks & ((u64(1) << bit) - 1)).count_ones()
    == count_below(cells, 64 * number + bit) - count_below(cells, 64 * number)

  if bit > 0 {
    cell = 64 * number + bit - 1
    marks_count_cells(block, number, cells, shared, bit - 1)
    one_more_mark(block.marks, bit - 1)
    counts_a_prefix(cells, cell)
    counts_a_prefix(cells, cell + 1)
    (first, end) = (count_below(cells, cell), count_below(cells, cell + 1))
    prove if first < end { cells[first] == cell }
    prove if first + 1 < end { cells[first + 1] == cell }
    prove end == first + Int(cells.has(cell))
  }
}

proof fn cells_keep_order(ruler: Ruler, a: u64, b: u64) {
  require a <= b
  claim ruler.cell_of(a) <= ruler.cell_of(b)
}

// If a cell holds only one value, a higher value is in a later cell.
proof fn fine_cells_differ(ruler: Ruler, top: u64, end: u64, value: u64) {
  require ruler.low <= end <= top, end < value
  require ruler.high == top.saturating_add(u64(1) << ruler.shift)
  require is_multiple(end, ruler.shift), is_multiple(value, ruler.shift)
  claim ruler.cell_of(end) < ruler.cell_of(value)
}

spec fn Ruler.is_of(self, ends: [u64], unused_bits: Int, cells: [Int], shared: [Int]) -> Bool {
  ends.size == cells.size + 1
    and @last == ends[cells.size]
    and @low <= ends[0]
    and @high == ends[max(cells.size - 1, 0)].saturating_add(u64(1) << @shift)
    and (if @is_coarse { @ends == ends } else { @shift == unused_bits })
    and (every i, cell in cells { cell == @cell_of(ends[i]) })
    and are_shared(shared, cells)
    and every number, block in @blocks {
      block.has_marks(number, cells, shared) and block.before == count_below(cells, 64 * number)
    }
}

proof fn ranks_are_right(
  ruler: Ruler,
  ends: [u64],
  unused_bits: Int,
  cells: [Int],
  shared: [Int],
  value: u64,
) {
  require ruler.is_of(ends, unused_bits, cells, shared), is_rising(ends)
  require is_multiple(value, unused_bits), every end in ends { is_multiple(end, unused_bits) }
  claim is_rank(ends, value, ruler.rank(value))

  cell = ruler.cell_of(value)
  (number, bit) = (cell / 64, cell % 64)
  top = ends[max(cells.size - 1, 0)]
  prove 0 <= number < ruler.blocks.size by { cells_keep_order(ruler, value, u64.max_value()) }
  block = ruler.blocks[number]
  if ruler.is_coarse and has_bit(block.marks, bit) {
    prove ruler.rank(value) == ends.partition_point(end => end < value)
    return
  }

  prove every j in 0..cells.size {
    every i in 0..j { cells[i] <= cells[j] }
  } by {
    cells_keep_order(ruler, ends[i], ends[j])
  }

  if not ruler.is_coarse {
    prove every i in 1..cells.size { cells[i - 1] < cells[i] } by {
      fine_cells_differ(ruler, top, ends[i - 1], ends[i])
    }
  }

  prove every i in 0..cells.size { (ends[i] < value) == (cells[i] < cell) } by {
    if ends[i] < value {
      cells_keep_order(ruler, ends[i], value)
      if not ruler.is_coarse { fine_cells_differ(ruler, top, ends[i], value) }
    } else {
      cells_keep_order(ruler, value, ends[i])
    }
  }

  marks_count_cells(block, number, cells, shared, bit)
  counts_a_prefix(cells, cell)
  prove ruler.rank(value) == count_below(cells, cell) + Int(value > ruler.last)
}
