import ./tests/generator { Generator, Widths }
import ./tests/model

// This is stronger than the answer being right. If contents were ever compared before their tag, or
// along with it, some record's walk would look at an inactive alternative.
test "no comparison looks at padding or an inactive alternative" (seed: Int, widths: Widths) {
  for round in 0..8 {
    var generator = Generator(seed, round, widths)
    layout = generator.layout()
    cases = generator.cases(layout)
    matcher = compile(layout, cases)
    for _ in 0..20 {
      record = generator.record(layout, cases) + List.filled(8, u8(0))
      live = model.live_bits(layout, record)
      var link = matcher.graph.root
      while link.node >= 0 {
        node = matcher.graph.nodes[link.node]
        looked_at = if node.is_big_endian { node.mask.swap_bytes() } else { node.mask }
        expect looked_at & ~live.load_le64(node.offset) == 0
        link = matcher.graph.step(node, record)
      }
    }
  }
}
