import /tests/generators/generator { Generator, Widths }
import /tests/models/model

// `any_matches` is proved to follow meaning.stet, so this checks that file against the model too.
test "a decoded record matches the patterns that the model says" (seed: Int, widths: Widths) {
  for round in 0..8 {
    var generator = Generator(seed, round, widths)
    layout = generator.layout()
    for pattern in generator.cases(layout).first_items(10) {
      for _ in 0..4 {
        record = generator.record(layout, [pattern])
        expect any_matches(layout, [pattern], record) == model.matches(layout, 0, pattern, record)
      }
    }
  }
}
