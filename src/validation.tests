import random
import /tests/models/model
import ./layout { Alternative, Bits, Field }

const byte: Layout = :integer(Integer { size: 1 })

fn record(size: Size, fields: List<Field>) -> Layout { :record(Record { size, fields }) }

fn union(alternatives: List<Alternative>) -> Layout {
  :union(Union { size: 4, tag: Integer { size: 1 }, alternatives })
}

fn big_endian_bits(low: Size, count: Size) -> Layout {
  :integer(Integer { size: 2, order: :big, bits: Bits { low, count } })
}

fn problem(layout: Layout) -> LayoutProblem? {
  validate(layout) catch e { return e.problem }
  none
}

test "a value has to fit its field" {
  signed = Integer { size: 1, is_signed: true, bits: Bits { low: 4, count: 4 } }
  expect signed.encode(-8) == 8 and signed.encode(-1) == 15 and signed.encode(7) == 7
  expect signed.encode(-9) is none and signed.encode(8) is none
  unsigned = Integer { ..signed, is_signed: false }
  expect unsigned.encode(15) == 15 and unsigned.encode(16) is none and unsigned.encode(-1) is none
}

test "impossible integers are refused" {
  expect problem(:integer(Integer { size: each(0, 9) })) == :bad_integer_size
  expect problem(big_endian_bits(3, 0)) == :bad_bits
  expect problem(big_endian_bits(9, 8)) == :bad_bits
  expect problem(:integer(Integer { size: 8 })) is none
}

test "fields may share a byte, but not a bit" {
  expect problem(record(4, [Field("a", 0, :bytes(3)), Field("b", 2, byte)])) == :overlap
  middle = Field("middle", 0, big_endian_bits(4, 8))
  expect problem(record(2, [middle, Field("top", 0, big_endian_bits(12, 4))])) is none
  expect problem(record(2, [middle, Field("bottom", 0, big_endian_bits(0, 4))])) is none
  expect problem(record(2, [middle, Field("bottom", 0, big_endian_bits(0, 5))])) == :overlap
}

test "an alternative may have its tag in its padding, but not in a field" {
  around = record(4, [Field("x", 1, byte)])
  expect problem(union([Alternative { name: "a", tag: 0, layout: around }])) is none
  expect problem(union([Alternative { name: "a", tag: 0, layout: byte }])) == :overlap
}

test "a field can't share a bit with any alternative of its neighbor" {
  body = union([
    Alternative { name: "a", tag: 0 },
    Alternative { name: "b", tag: 1, offset: 3, layout: byte },
  ])

  expect problem(record(4, [Field("body", 0, body), Field("x", 2, byte)])) is none
  expect problem(record(4, [Field("body", 0, body), Field("x", 3, byte)])) == :overlap
}

test "names and tags have to tell parts apart" {
  a = Alternative { name: "a", tag: 1 }
  expect problem(record(2, [Field("a", 0, byte), Field("a", 1, byte)])) == :repeated_name
  expect problem(union([a, Alternative { name: "a", tag: 2 }])) == :repeated_name
  expect problem(union([a, Alternative { name: "b", tag: 1 }])) == :repeated_tag
  expect problem(union([a, Alternative { name: "b", tag: 256 }])) == :tag_out_of_range
  expect problem(union([])) == :no_alternatives
}

test "a failure says where the problem is" {
  body = union([Alternative { name: "a", tag: 0, offset: 4, layout: byte }])
  failure = BadLayout { path: ".body.a", problem: :out_of_bounds }
  expect validate(record(9, [Field("body", 0, body)])) fails BadLayout {
    path: ".body.a",
    problem: :out_of_bounds,
  }

  expect "{failure}" == "layout.body.a: it doesn't fit inside its record or union"
}

test "a field and a tag have to end inside their record or union" {
  expect problem(record(2, [Field("a", 1, :bytes(2))])) == :out_of_bounds
  alternatives: List<Alternative> = [Alternative { name: "a", tag: 0 }]
  late_tag = Union { size: 2, tag_offset: 1, tag: Integer { size: 2 }, alternatives }
  expect problem(:union(late_tag)) == :out_of_bounds
}

test "a repeat is found among few or many" {
  count = each(few_keys - 1, few_keys, 40)
  copied = each(0, count - 1)
  distinct = List.filled_by(count, i => Alternative { name: "a{i}", tag: i })
  expect problem(union(distinct)) is none
  expect problem(union(distinct + [Alternative { name: "a{copied}", tag: 99 }])) == :repeated_name
  expect problem(union(distinct + [Alternative { name: "last", tag: copied }])) == :repeated_tag
}

// Some bytes of an eight-byte record, whose first byte is a union's tag.
type Run { offset: u8, size: u8 } where offset >= 1, Int(offset) + size <= 8

fn Run.has(self, at: Int) -> Bool { @offset <= at < @offset + @size }

test "a field overlaps a union exactly if it shares a byte with an alternative" (
  first: Run,
  second: Run,
  third: Run,
) {
  runs = [first, second, third]
  alternatives = List.filled_by(3, i => {
    Alternative { name: "a{i}", tag: i, offset: runs[i].offset, layout: :bytes(runs[i].size) }
  })

  body: Layout = :union(Union { size: 8, tag: Integer { size: 1 }, alternatives })
  for at in 1..8 {
    found = problem(record(8, [Field("body", 0, body), Field("x", at, byte)]))
    expect found == if runs.any(run => run.has(at)) { LayoutProblem.overlap } else { none }
  }
}

// The reports rely on this, since they take active fields to be independent.
test "two integers overlap exactly if they share a bit" (seed: Int) {
  var rng = random.new(seed)
  for _ in 0..50 {
    fields = ["a", "b"].map(name => {
      size = rng.between(1, 8)
      low = rng.below(8 * size)
      bits = Bits { low, count: rng.between(1, 8 * size - low) }
      integer = Integer { size, order: if rng.chance(0.5) { :big } else { :little }, bits }
      Field(name, rng.below(4), :integer(integer))
    })

    masks = fields.map(field => model.live_bits(record(12, [field]), [u8(0); 12]))
    is_shared = List.filled_by(12, i => masks[0][i] & masks[1][i]).any(both => both != 0)
    expect problem(record(12, fields)) == if is_shared { LayoutProblem.overlap } else { none }
  }
}
