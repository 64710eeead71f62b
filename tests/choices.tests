// Tries every record of a small layout on cases that are full of choices.

import random
import rawmatch { compile }
import /tests/generators/choices
import /tests/models/model

test "the first option that matches gives each capture" (seed: Int) {
  var rng = random.new(seed)
  layout = choices.any_layout(edit rng)
  pattern = choices.any_case(edit rng, layout, true)
  (matcher, names) = (compile(layout, [pattern]), model.capture_names(pattern))
  for record in try model.every_record(layout, 512) {
    result = matcher.run(record)
    expect (result is not none) == model.matches(layout, 0, pattern, record)
    found = result else continue
    for (name, span) in model.captures(layout, 0, pattern, record) {
      expect found.capture(name) == span and found.capture_at(try names.find(name)) == span
    }
  }
}
