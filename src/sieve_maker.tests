import /tests/flat
import /tests/generator { Generator }
import /tests/model
import ./layout { Integer, Layout }
import ./lowering { lower }
import ./pattern { Pattern }

fn check_sieve(seed: Int, size: Size) {
  var generator = Generator(seed, 0, :wide), maker = SieveMaker()
  layout = flat.layout()
  cases = flat.cases(edit generator.rng, size, 3)
  listed = List.filled_by(size, term => u32(term))
  terms = lower(layout, cases).out
  _ = maker.make(terms, listed.reversed())
  sieve = maker.make(terms, listed)
  for i in 0..30 {
    record = generator.record(layout, if i < 5 { cases.last_items(1) } else { cases[..] })
    expected = model.first_match(layout, cases, record) else size
    expect sieve.first_passing(record) == expected
  }
}

test "a sieve finds the first term that holds" (seed: Int, size: u8) {
  check_sieve(seed, size % 80 + 1)
}

test "sieves at the sizes where their bitmaps grow" {
  check_sieve(each(0..3), each(63, 64, 65, 511, 512, 513, 1023, most_terms))
}

test "the flags in one byte share a lookup" {
  cases: List<Pattern> = [:fields([("0", :equals(1))]), :fields([("1", :between(2, 5))])]
  var maker = SieveMaker()
  expect maker.make(lower(flat.layout(), cases).out, [0, 1]).layers.size == 1
}

test "bunched ranges are found by a ladder, or by a search if they're too many" {
  (size, count) = (each(4, 8), each(100, 500, 2500))
  layout: Layout = :integer(Integer { size, order: :big })
  cases = List.filled_by(10, case => Pattern.one_of(List.filled_by(count / 10, i => {
    base = (10 * i + case) << 20
    Pattern.between(base + 1, base + 2)
  })))

  var maker = SieveMaker()
  sieve = maker.make(lower(layout, cases).out, List.filled_by(10, term => u32(term)))
  classifier = sieve.layers[0].lookup.classifier
  expect (classifier is :narrow(_, _)) == (size == 4 and count <= 500)
  expect (classifier is :wide(_)) == (size == 8 and count == 100)
  for n in 0..count {
    for step in 0..4 {
      record = (u64((n << 20) + step) << (64 - 8 * size)).be_bytes()
      expect sieve.first_passing(record) == if step is 1 | 2 { n % 10 } else { 10 }
    }
  }
}
