import /tests/generators/generator { Generator }
import /tests/generators/untagged
import /tests/models/model
import ./layout { Integer, Layout }
import ./lowering { lower }
import ./pattern { Pattern }
import ./readable { Flat }

fn check_sieve(seed: Int, size: Size) {
  var generator = Generator(seed, 0, :wide), maker = SieveMaker()
  layout = untagged.layout()
  cases = untagged.cases(edit generator.rng, size, 3)
  listed = List.filled_by(size, term => u32(term))
  terms = lower(layout, cases).out
  _ = maker.make(terms, listed.reversed())
  sieve = maker.make(terms, listed)
  for i in 0..30 {
    record = generator.record(layout, if i < 5 { cases.last_items(1) } else { cases[..] })
    expected = model.first_match(layout, cases, record) else size
    expect sieve.first_passing(Flat(record)) == expected
  }
}

test "a sieve finds the first term that holds" (seed: Int, size: u8) {
  check_sieve(seed, size % 80 + 1)
}

test "sieves at the sizes where their bitmaps grow" {
  check_sieve(each(0..3), each(63, 64, 65, 511, 512, 513, 1023, sieve_capacity))
}

test "the flags in one byte share a lookup" {
  cases: List<Pattern> = [:fields([("0", :equals(1))]), :fields([("1", :between(2, 5))])]
  var maker = SieveMaker()
  expect maker.make(lower(untagged.layout(), cases).out, [0, 1]).layers.size == 1
}

test "bunched ranges are found by a ladder, or by a search if they're too many" {
  (size, count) = (each(4, 8), each(100, 500, 2500))
  layout: Layout = :integer(Integer { size, order: :big })
  cases = List.filled_by(10, case => Pattern.one_of(List.filled_by(count / 10, i => {
    base = (10 * i + case) << 20
    Pattern.between(base + 1, base + 2)
  })))

  var maker = SieveMaker()
  sieve = maker.make(lower(layout, cases).out, List.filled_by(10, term => u32(term)))
  classifier = sieve.layers[0].lookup.classifier
  expect (classifier is :narrow(_, _)) == (size == 4 and count <= 500)
  expect (classifier is :wide(_)) == (size == 8 and count == 100)
  for n in 0..count {
    for step in 0..4 {
      record = (u64((n << 20) + step) << (64 - 8 * size)).be_bytes()
      expect sieve.first_passing(Flat(record)) == if step is 1 | 2 { n % 10 } else { 10 }
    }
  }
}

test "constants that suit the same terms share a bitmap" {
  // Each set shares half of its values with the next, and the last term takes anything.
  sets =
    List.filled_by(100, case => Pattern.one_of(List.filled_by(100, i => :equals(50 * case + i))))
  terms = lower(:integer(Integer { size: 8 }), sets + [Pattern.anything]).out
  var maker = SieveMaker()
  sieve = maker.make(terms, List.filled_by(101, term => u32(term)))
  expect sieve.layers[0].lookup.last_class == 101
  for value in 0..5100 {
    expected = if value < 5050 { max(value / 50 - 1, 0) } else { 100 }
    expect sieve.first_passing(Flat(u64(value).le_bytes())) == expected
  }
}

test "constants that all suit different terms keep their own bitmaps" {
  values = List.filled_by(1 << 13, value => value)
  sets = List.filled_by(13, bit => {
    Pattern.one_of(values.filter(value => (value >> bit) & 1 == 1).map(value => :equals(value)))
  })

  terms = lower(:integer(Integer { size: 8 }), sets).out
  var maker = SieveMaker()
  sieve = maker.make(terms, List.filled_by(13, term => u32(term)))
  for value in values {
    expect sieve.first_passing(Flat(u64(value).le_bytes())) == min(u64(value).trailing_zeros(), 13)
  }
}
