// Tries every record of layouts that are packed into a few bits.

import rawmatch { Bits, Integer }
import /tests/generators/generator { Generator }
import /tests/generators/packed
import /tests/helpers/checks { expect_exact }
import /tests/models/model

test "answers and reports are exact where alternatives share their bits" (seed: Int) {
  var generator = Generator(seed, 0, :narrow)
  bits = Bits { low: 0, count: 7 }
  layout = packed.any_layout(edit generator.rng, bits, 10)
  records = List.filled_by(1 << bits.count, value => {
    var record = generator.rng.bytes(layout.size())
    model.write(Integer { size: 1, bits }, 0, value, edit record)
    record
  })

  expect_exact(layout, generator.cases(layout), records)
}
