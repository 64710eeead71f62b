// Tests that graphs are as small as they should be.

import rawmatch { Pattern, compile }
import ./samples { body, byte_fields, field, message, winner }

fn pair(first: Pattern, second: Pattern) -> Pattern { :fields([("f0", first), ("f1", second)]) }

test "hundreds of constants for one field take one node" {
  matcher = compile(byte_fields(1), List.filled_by(200, n => field("f0", :equals(n))))
  expect matcher.node_count() == 1 and winner(matcher, [123]) == 123
}

test "a repeated branch is shared" {
  matcher = compile(byte_fields(2), [
    pair(:one_of([:equals(1), :equals(5), :equals(9)]), :between(10, 20)),
    pair(:equals(3), :anything),
  ])

  expect matcher.node_count() == 2
}

test "a test that decides nothing is left out" {
  halves: Pattern = :one_of([:between(0, 99), :between(100, 255)])
  expect compile(byte_fields(2), [pair(halves, :between(0, 255))]).node_count() == 0
}

test "a tag is checked apart from its contents" {
  expect compile(message(), [body("move", field("x", :equals(1)))]).node_count() == 2
}

test "a choice in each of many fields doesn't multiply" {
  either: Pattern = :one_of([:between(1, 2), :between(5, 6)])
  matcher = compile(byte_fields(60), [:fields(List.filled_by(60, i => ("f{i}", either)))])
  expect matcher.node_count() == 60 and winner(matcher, List.filled(60, u8(5))) == 0
}
