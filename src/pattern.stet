// How a caller says which records a case is for.

pub type Pattern =
  | anything
  | equals(i128)
  | between(i128, i128)            // Both ends are included.
  | starts_with(List<u8>)          // For a field of bytes.
  | same_as(List<u8>)              // A sample: one part's bytes, as a capture gives them.
  | fields(List<(Text, Pattern)>)  // A field that's left out can hold anything.
  | alternative(Text, Pattern)
  | one_of(List<Pattern>)  // The first choice that matches gives the captures.
  | capture(Text, Pattern)

// `case` is the pattern's position in the list, and the path leads to the part that's wrong.
pub data BadPattern { case: Size, path: Text, problem: PatternProblem }

pub table PatternProblem | message: Str {
  wrong_kind             | "this kind of pattern doesn't suit the layout there"
  unknown_name           | "the layout has no field or alternative of that name"
  repeated_field         | "the field is mentioned twice"
  out_of_range           | "the constant doesn't fit in the field"
  backward_range         | "the range ends before it starts"
  repeated_capture       | "two captures have the same name"
  uneven_captures        | "every choice has to capture the same names"
  wrong_size             | "a sample has to be just as long as its part"
}

BadPattern is Shown {
  fn text(self) -> Text { "case {@case}, at record{@path}: {@problem.message}" }
}
