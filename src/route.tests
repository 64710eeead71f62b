import /support/shorthand { big, counted_by }
import /tests/generators/generator { Generator, Widths }
import /tests/generators/sequences { record_for, sequence }
import /tests/helpers/protocols { many_counted, request }
import /tests/models/sequence_model { Refusal, parse }
import ./layout { Counted, Layout, Part }

type Sized = accepted(Int) | refused(Refusal)

fn Route.size_of(self, record: [u8]) -> Sized {
  :accepted(@follow(record).size) catch e {
    match e {
      TooShort(short) => :refused(:too_short(short.needed))
      Malformed(malformed) => :refused(:malformed(malformed.path.value))
    }
  }
}

test "a record has the model's size, or its first problem" (seed: Int, widths: Widths) {
  var generator = Generator(seed, 0, widths)
  layout = sequence(edit generator)
  route = Route(Shape.of(layout))
  for _ in 0..10 {
    whole = record_for(edit generator, layout)
    for record in [whole[..], whole[..generator.rng.below(40)]] {
      expected = Sized.accepted(parse(layout, record).span.size) catch e { :refused(e) }
      expect route.size_of(record) == expected
    }
  }
}

test "the size that's needed is where the first part that doesn't fit would end" {
  layout: Layout = :sequence([Part("a", big(2)), Part("b", :bytes(0)), Part("c", request())])
  route = Route(Shape.of(layout))
  record: List<u8> = [0, 0, 3, 2, 'a', 'b', 1, 187]
  for size, needed in [2, 2, 3, 4, 6, 6, 8, 8] {
    expect route.follow(record[..size]) fails TooShort { size, needed }
  }
}

test "no count or constant is too large for the arithmetic" {
  greatest = Size.largest()
  route = Route(Shape.of(:sequence([Part("n", big(8)), Part("b", counted_by("n", greatest))])))
  expect route.size_of(u64(greatest).be_bytes()) == :refused(:too_short(greatest + 8))
  expect route.size_of(u64.max_value().be_bytes()) == :refused(:malformed(".b"))

  counted = Counted { count: ["n"], unit: greatest, plus: Int.min_value(), greatest }
  extreme = Route(Shape.of(:sequence([Part("n", big(8)), Part("b", :counted(counted))])))
  expect extreme.size_of(u64(128).be_bytes()) == :accepted(8)
  expect extreme.size_of(each(u64(127), 384, u64.max_value()).be_bytes())
    == :refused(:malformed(".b"))
}

test "a record can have 32 parts that vary" {
  expect Route(Shape.of(many_counted(32))).size_of(List.filled(99, u8(3))) == :accepted(97)
}

test "a malformed record says where" {
  expect "{Malformed { path: Frozen.of(".options") }}"
    == "record.options: the length is out of range"
}
