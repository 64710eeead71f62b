import /tests/flat
import /tests/generator { Generator }
import /tests/model
import ./lowering { lower }
import ./pattern { Pattern }

fn check_sieve(seed: Int, size: Size) {
  var generator = Generator(seed, 0, :wide), maker = SieveMaker {}
  layout = flat.layout()
  cases = flat.cases(edit generator.rng, size, 3)
  listed = List.filled_by(size, term => u32(term))
  terms = lower(layout, cases).out
  _ = maker.add(terms, listed.reversed())
  sieve = maker.add(terms, listed)
  maker.sieves.finish()
  for i in 0..30 {
    record = generator.record(layout, if i < 5 { cases.last_items(1) } else { cases[..] })
    expected = model.first_match(layout, cases, record) else size
    expect maker.sieves.first_passing(sieve, record) == expected
  }
}

test "a sieve finds the first term that holds" (seed: Int, size: u8) {
  check_sieve(seed, size % 80 + 1)
}

test "sieves at the sizes where their bitmaps grow" {
  check_sieve(each(0..3), each(63, 64, 65, 511, 512, 513, 1023, most_terms))
}

test "the flags in one byte share a lookup" {
  cases: List<Pattern> = [:fields([("0", :equals(1))]), :fields([("1", :between(2, 5))])]
  var maker = SieveMaker {}
  expect maker.add(lower(flat.layout(), cases).out, [0, 1]).bytes.size() == 1
}
