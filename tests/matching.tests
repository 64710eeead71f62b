import rawmatch { BadPattern, Integer, Pattern, PatternProblem, TooShort, compile }
import /support/shorthand { field }
import /tests/helpers/checks { winner }
import /tests/helpers/layouts { body, message }

test "the first case that matches wins" {
  matcher = compile(message(), [
    body("move", field("x", :equals(0))),
    field("version", :between(5, 9)),
    body("move"),
  ])

  expect winner(matcher, [5, 2, 0, 0, 0, 0]) == 0
  expect winner(matcher, [5, 2, 1, 0, 0, 0]) == 1
  expect winner(matcher, [4, 2, 1, 0, 0, 0]) == 2
  expect winner(matcher, [4, 1, 0, 0, 0, 0]) is none
}

test "an unknown tag matches only the patterns that don't ask about it" {
  matcher = compile(message(), [:one_of([body("stop"), body("move"), body("say")]), :anything])
  expect winner(matcher, [0, each(1, 2, 3), 0, 0, 0, 0]) == 0
  expect winner(matcher, [0, each(0, 4, 255), 0, 0, 0, 0]) == 1
}

test "a signed range may cross zero" {
  matcher =
    compile(:integer(Integer { size: 2, order: :big, is_signed: true }), [:between(-2, 256)])
  for value in -32768..32768 {
    expect (winner(matcher, u16.wrap(value).be_bytes()) == 0) == (-2 <= value <= 256)
  }
}

test "the ends of 64-bit integers" {
  top = u64.max_value()
  unsigned = compile(:integer(Integer { size: 8 }), [:equals(top), :between(0, top)])
  expect winner(unsigned, top.le_bytes()) == 0 and winner(unsigned, (top - 1).le_bytes()) == 1
  signed = compile(:integer(Integer { size: 8, is_signed: true }), [:equals(Int.min_value())])
  expect winner(signed, (u64(1) << 63).le_bytes()) == 0 and winner(signed, top.le_bytes()) is none
}

test "prefixes of a field of bytes" {
  matcher = compile(:bytes(11), [
    :starts_with("hello world".bytes),
    :starts_with("hello wor".bytes),
    :starts_with("he".bytes),
  ])
  expect winner(matcher, "hello world") == 0 and winner(matcher, "hello worms") == 1
  expect winner(matcher, "hello wombs") == 2 and winner(matcher, "hallo world") is none
}

test "a short record is refused, and a long one's extra bytes are ignored" {
  matcher = compile(message(), [body("stop")])
  expect matcher.run([0, 1, 0, 0, 0]) fails TooShort { size: 5, needed: 6 }
  expect winner(matcher, [0, 1, 0, 0, 0, 0, 9, 9, 9]) == 0
}

test "no cases, no choices and no bytes" {
  expect winner(compile(message(), []), [0, 1, 0, 0, 0, 0]) is none
  expect winner(compile(:bytes(0), [:one_of([]), :starts_with([])]), []) == 1
}

fn problem(pattern: Pattern) -> PatternProblem? {
  _ = compile(message(), [pattern]) catch BadPattern(e) { return e.problem }
  none
}

test "a pattern has to suit its layout" {
  expect problem(each(:equals(1), :starts_with([]), :alternative("stop", :anything))) == :wrong_kind
  expect problem(field("version", :fields([]))) == :wrong_kind
  expect problem(each(body("jump"), field("size", :anything))) == :unknown_name
  expect problem(:fields([("version", :anything), ("version", :anything)])) == :repeated_field
  expect problem(field("version", :equals(256))) == :out_of_range
  expect problem(field("version", each(:between(-1, 3), :between(0, 256)))) == :out_of_range
  expect problem(body("say", :one_of([:starts_with([1, 2, 3, 4])]))) == :out_of_range
  expect problem(body("say", :starts_with([1, 2, 3, 4]))) == :out_of_range
  expect problem(field("version", :between(3, 2))) == :backward_range
}

test "a failure names the case and the place" {
  var text = ""
  _ = compile(message(), [:anything, body("move", field("x", :equals(-1)))]) catch e {
    text = "{e}"
  }

  expect text == "case 1, at record.body.move.x: the constant doesn't fit in the field"
}
