import /support/shorthand { byte_fields }
import /tests/helpers/layouts { message }

test "offsets and depths add up through records and unions" {
  layout = message()
  var parts = Parts(layout)
  (_, body) = try parts.child(0, "body")
  (position, move) = try parts.child(body, "move")
  (_, y) = try parts.child(move, "y")
  expect position == 1 and parts.parts[y].offset == 4 and parts.parts[y].depth == 1
  expect parts.child(move, "y") == (1, y)
}

test "a field is found among few or many" {
  count = each(1, few_names, few_names + 1, 100)
  layout = byte_fields(count)
  var parts = Parts(layout)
  for i in 0..count { expect parts.child(0, "f{i}") == (i, i + 1) }
  expect parts.child(0, "f{count}") is none
}
