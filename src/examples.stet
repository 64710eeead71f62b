// Finds a record of a sequence that no case handles. The reports give one of its view, which is
// small whatever its counts say, so the real one is only made once it's known not to be too long.

part of reports

// Turns the coverage of a view into that of its sequence. If the example would be long, it first
// looks for a shorter one of the same kind.
fn Reporter.with_real_example(
  edit self,
  of_view: Coverage,
  shape: Shape,
  view: View,
  edit lowering: Lowering,
  graph: Graph,
) -> Coverage {
  proved require lowering.is_ready()
  claim if old @budget.limit is none and of_view is not :undecided { result is not :undecided }
  claim if of_view is :undecided { result is :undecided }

  var example = Example(shape, view.placement, of_view.example() else return of_view)
  has_listed_tags = of_view is :unhandled(_)
  var cap = short_length
  while cap < example.longest {
    decreases max(Size.largest() - cap, 0)

    // There can be 40 rounds, which is more than a few passes over the list.
    if not @budget.affords(lowering.steps_per_pass()) { return :undecided }
    too_long = Refused(malformed(shape, cap), edit lowering, edit @search)
    shorter = @judge_coverage(view.layout, edit lowering, graph, too_long)
    if shorter is :undecided { return :undecided }
    if shorter.example() is some(record) and (shorter is :unhandled(_)) == has_listed_tags {
      example = Example(shape, view.placement, record)
    }

    cap *= 2
  }

  if example.longest > short_length and not @budget.affords_example(example.size) {
    return :undecided
  }

  if has_listed_tags { :unhandled(example.bytes()) } else { :unknown_tags_only(example.bytes()) }
}

// A record, as the bytes at some offsets with zeros between them. `longest` is the greatest length
// of its counted bytes.
type Example { pieces: List<(Int, List<u8>)> = [], size: Int = 0, longest: Size = 0 }

// The view's record can't be a malformed one.
fn Example.new(shape: Shape, placement: Placement, view: [u8]) -> Example {
  var example = Example {}
  example.add(shape, placement, view)
  example
}

fn Example.add(edit self, shape: Shape, placement: Placement, view: [u8]) {
  rest = view[placement.offset_of(shape.start)..placement.end_of(shape.start.slot)]
  match shape.form {
    :fixed(layout) => @add_bytes(rest, layout.size())
    :counted(length) => {
      size = length.given(u64(value_of(length.count, placement, view)))
        else panic("the reports leave out malformed records")
      @add_bytes(rest, size)
      @longest = max(@longest, size)
    }
    :selected(tag, tags, arms) => if tags.find(value_of(tag, placement, view)) is some(active) {
      @add(arms.value_at(active), placement, view)
    }
    :sequence(parts) => for _, part in parts { @add(part, placement, view) }
  }
}

fn Example.add_bytes(edit self, start: [u8], size: Size) {
  @pieces.push((@size, start.first_items(size)))
  @size += size
}

fn value_of(source: Source, placement: Placement, view: [u8]) -> i128 {
  decode_integer(source.integer, placement.offset_of(source.spot), view)
}

fn Example.bytes(self) -> List<u8> {
  var record = List.filled(@size, u8(0))
  for (at, piece) in @pieces { record[at..at + piece.size].copy_from(piece) }
  record
}
