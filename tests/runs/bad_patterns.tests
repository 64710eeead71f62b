// A pattern that doesn't suit its layout is refused, and the failure says why and where. Bad
// samples are in samples.tests.

import rawmatch { BadLayout, BadPattern, Pattern, PatternProblem, compile }
import /support/shorthand { field }
import /tests/helpers/layouts { body, grab, message }
import /tests/helpers/protocols { packet }

fn problem(pattern: Pattern) -> PatternProblem? {
  _ = compile(message(), [pattern]) catch BadPattern(e) { return e.problem }
  none
}

test "a pattern has to suit its layout" {
  expect problem(each(:equals(1), :starts_with([]), :alternative("stop", :anything))) == :wrong_kind
  expect problem(field("version", :fields([]))) == :wrong_kind
  expect problem(each(body("jump"), field("size", :anything))) == :unknown_name
  expect problem(:fields([("version", :anything), ("version", :anything)])) == :repeated_field
  expect problem(field("version", :equals(256))) == :out_of_range
  expect problem(field("version", each(:between(-1, 3), :between(0, 256)))) == :out_of_range
  expect problem(body("say", :one_of([:starts_with([1, 2, 3, 4])]))) == :out_of_range
  expect problem(body("say", :starts_with([1, 2, 3, 4]))) == :out_of_range
  expect problem(field("version", :between(3, 2))) == :backward_range
}

test "a failure names the case and the place" {
  var text = ""
  _ = compile(message(), [:anything, body("move", field("x", :equals(-1)))]) catch e {
    text = "{e}"
  }

  expect text == "case 1, at record.body.move.x: the constant doesn't fit in the field"
}

test "a failure names the place in the caller's own terms" {
  too_high = field("transport", :alternative("udp", field("port", :equals(65_536))))
  expect compile(packet(), [:anything, too_high]) fails BadPattern {
    case: 1,
    path: ".transport.udp.port",
    problem: :out_of_range,
  }

  expect compile(packet(), [field("transport", :alternative("icmp", :anything))]) fails BadPattern {
    path: ".transport.icmp",
    problem: :unknown_name,
    ..,
  }

  expect compile(:counted(rawmatch.Counted { count: ["n"], greatest: 1 }), []) fails BadLayout {
    problem: :outside_sequence,
    ..,
  }
}

test "a name has to be captured exactly once, whichever choice matches" {
  twice: Pattern = :fields([("version", grab("a")), ("body", grab("a"))])
  expect compile(message(), [each(twice, :capture("a", grab("a")))]) fails BadPattern {
    problem: :repeated_capture,
    ..,
  }

  uneven: Pattern = :one_of([body("say", grab("a")), body("stop", each(grab("b"), :anything))])
  expect compile(message(), [uneven]) fails BadPattern { problem: :uneven_captures, .. }
}
