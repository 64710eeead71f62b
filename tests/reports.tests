import rawmatch { DeadCase, Pattern, compile }
import ./samples { body, field, message }

fn versions(low: Int, high: Int) -> Pattern { field("version", :between(low, high)) }

test "a case can be hidden by several earlier ones together" {
  matcher = compile(message(), [
    versions(0, 4),
    body("stop"),
    versions(5, 9),
    versions(3, 7),
    versions(3, 10),
  ])
  expect matcher.dead_cases == [DeadCase { case: 3, hidden_by: [0, 2] }]
}

test "a repeated case and one that matches nothing are dead" {
  matcher = compile(message(), [body("say"), body("say"), :one_of([])])
  expect matcher.dead_cases
    == [DeadCase { case: 1, hidden_by: [0] }, DeadCase { case: 2, hidden_by: [] }]
}

test "a catch-all after every alternative still wins unknown tags" {
  expect compile(message(), [body("stop"), body("move"), body("say"), :anything]).dead_cases == []
}
