// Tests that have to look inside a Matcher's graph. Those that only use the public calls are in
// tests/.

import random
import ./src/graph { Step }
import ./src/lookup { Lookup }
import ./src/readable { Flat, Readable }
import ./src/word { Load }
import ./support/shorthand {
  any_sample, byte_fields, field, in_order, short_strings, side_by_side, with_lengths,
}
import ./tests/generators/generator { Generator, Widths }
import ./tests/generators/surroundings { LargePart, Surrounding }
import ./tests/helpers/layouts as samples { body, message, tagged_byte }
import ./tests/models/model

// Returns all that a step's result can depend on.
fn loads_of(graph: Graph, step: Step) -> List<Load> {
  match step {
    :branch(branch) => [Load { offset: branch.offset, mask: branch.mask }]
    :panel(panel) => {
      var loads = List<Load>()
      for round in panel.rounds.of(graph.panels.rounds) {
        loads.push(round.field.load)
        for word in [round.words.0, round.words.1] {
          for mask in graph.panels.numbers[word.first_number..][..panel.size] {
            loads.push(Load { offset: word.load.offset, mask })
          }
        }
      }

      loads
    }
    :sieve(number, _) => graph.sieves[number].layers.map(layer => load_of(layer.lookup))
    :switch(number, _) => [load_of(graph.switches[number])]
  }
}

// A byte is looked up whole, so its mask is the bits that can change its class.
fn load_of(lookup: Lookup) -> Load {
  :byte(classes) = lookup.classifier else return lookup.load
  var mask = 0
  for byte in 0..256 {
    for bit in 0..8 {
      if classes.of_byte[byte] != classes.of_byte[byte ^ (1 << bit)] { mask |= 1 << bit }
    }
  }

  Load { offset: lookup.load.offset, mask: u64(mask) }
}

// The record has to have at least eight bytes.
fn steps_taken(graph: Graph, record: any Readable) -> List<Step> {
  var node = graph.nodes[graph.root], steps = List<Step>()
  loop {
    steps.push(node.step)
    passing = match node.step {
      :branch(branch) => {
        node = graph.nodes[graph.take_branch(branch, node.first, record)]
        continue
      }
      :panel(panel) => graph.panels.first_passing(panel, record)
      :sieve(number, _) => graph.sieves[number].first_passing(record)
      :switch(number, _) => graph.switches[number].class(record)
    }

    node = graph.nodes[Size.of(graph.links[node.first + passing].node) else return steps]
  }
}

// The record has to have eight bytes to spare.
fn expect_only_live_loads(graph: Graph, layout: Layout, record: [u8]) {
  live = model.live_bits(layout, record)
  for step in steps_taken(graph, Flat(record)) {
    for load in loads_of(graph, step) { expect Flat(live).bits_of(load) == load.mask }
  }
}

// This is stronger than the answer being right. If contents were ever compared before their tag, or
// along with it, some record's walk would look at an inactive alternative.
test "no comparison looks at padding or an inactive alternative" (seed: Int, widths: Widths) {
  for round in 0..8 {
    var generator = Generator(seed, round, widths)
    layout = generator.layout()
    cases = generator.cases(layout)
    graph = compile(layout, cases).graph
    for _ in 0..20 {
      record = generator.record(layout, cases) + List.filled(8, u8(0))
      expect_only_live_loads(graph, layout, record)
    }
  }
}

// These have too many combinations to multiply out, so they're screened.
test "choices of samples give the model's winner, without a look at anything inactive" (
  seed: Int,
  widths: Widths,
) {
  var generator = Generator(seed, 0, widths)
  parts = List.filled_by(3, _ => side_by_side([generator.layout(0), generator.layout(1)]))
  layout = side_by_side(parts)
  cases = List.filled_by(generator.rng.between(6, 20), _ => {
    if generator.rng.chance(0.1) { return generator.pattern(layout) }
    in_order(parts.map(part => {
      any_sample(List.filled_by(generator.rng.between(3, 8), _ => generator.record(part, [
        generator.pattern(part),
      ])))
    }))
  })

  matcher = compile(layout, cases, limit: :steps(1_000_000))
  for _ in 0..20 {
    record = generator.record(layout, cases) + List.filled(8, u8(0))
    first = model.first_match(layout, cases, record)
    expect matcher.run(record)?.case == first and matcher.dead_cases.all(dead => first != dead.case)
    expect_only_live_loads(matcher.graph, layout, record)
  }
}

type Surroundings = List<Surrounding> where it.size <= 3

test "a large part of a pattern is built only a few times, whatever surrounds it" (
  large: LargePart,
  around: Surroundings,
  seed: Int,
) {
  var case = large.case()
  for surrounding in around { case = case.surrounded(surrounding) }
  (layout, cases) = (case.layout, [case.pattern])
  matcher = compile(layout, cases)

  // Copies of a node share their links, so those tell the steps apart.
  first_byte = List.filled(1, u8(0xff)) + List.filled(layout.size() + 8, u8(0))
  graph = matcher.graph
  testers = graph.nodes.filter(
    node => loads_of(graph, node.step).any(load => Flat(first_byte).bits_of(load) != 0)
  )
  expect 1 <= Set.of(testers.map(node => node.first)).size <= 6

  var generator = Generator(seed, 0, :wide)
  for _ in 0..4 {
    record = generator.record(layout, cases)
    expect matcher.run(record)?.case == model.first_match(layout, cases, record)
  }
}

// What a case has beside its set of values, which could get the set copied.
type Choice = of_tags | of_contents | of_fields | of_both

fn Choice.beside(self, set: Pattern, edit rng: random.Rng, width: Size) -> Pattern {
  kinds: Pattern = :one_of(rng.sample(List.filled_by(40, i => i), width).map(kind => {
    :alternative("a{kind}", if self is :of_tags { :anything } else { :between(0, rng.below(255)) })
  }))

  fields = List.filled_by(width, i => field("f{i}", :equals(rng.below(256))))
  match self {
    :of_tags | :of_contents => in_order([set, kinds])
    :of_fields => in_order([set, :anything, :one_of(fields)])
    :of_both => in_order([set, kinds, :one_of(fields[..2])])
  }
}

test "a run takes a few steps, however long the sets are that cases have beside a choice" (
  seed: Int,
  choice: Choice,
  has_ranges: Bool,
  is_nested: Bool,
) {
  var generator = Generator(seed, 0, :wide), rng = random.new(seed)
  width = rng.between(2, 24)
  size = rng.between(1000, 8000) / width
  var cases = List.filled_by(40, _ => {
    set: Pattern = :one_of(List.filled_by(size, _ => {
      low = rng.below(1 << 31)
      if has_ranges { :between(low, low + 9) } else { :equals(low) }
    }))

    choice.beside(set, edit rng, width)
  })

  if is_nested { cases = cases.chunks(2).map(pair => Pattern.one_of(pair)) }
  layout = side_by_side([:integer(Integer { size: 4 }), tagged_byte(40), byte_fields(24)])
  matcher = compile(layout, cases)
  for _ in 0..4 {
    record = generator.record(layout, cases)
    expect steps_taken(matcher.graph, Flat(record)).size <= 3
    expect matcher.run(record)?.case == model.first_match(layout, cases, record)
  }
}

fn Matcher.step_count(self, record: [u8]) -> Size {
  sequence = @sequence else return steps_taken(@graph, Flat(record)).size
  starts = sequence.route.follow(record).starts
  steps_taken(@graph, Placed { placement: sequence.placement, record, starts }).size
}

// What a list's samples have in common.
type Likeness = nothing | their_start | a_pool

fn Likeness.sample(self, edit rng: random.Rng, is_counted: Bool) -> List<u8> {
  var own = random.new(rng.below(if self is :a_pool { 200 } else { 1 << 60 }))
  var bytes = own.bytes(if is_counted { own.between(20, 28) } else { 20 })
  if self is :their_start { bytes[..16].fill(7) }
  bytes
}

test "a run takes few steps, however many samples are in a case's choices" (
  seed: Int,
  likeness: Likeness,
  is_counted: Bool,
) {
  set_time_limit(120s)
  var rng = random.new(seed)
  (width, fewest) = (rng.between(2, 3), if rng.chance(0.5) { 1 } else { 9 })
  wanted = List.filled_by(rng.between(60, 100), _ => List.filled_by(width, _ => {
    List.filled_by(rng.between(fewest, 14), _ => likeness.sample(edit rng, is_counted))
  }))

  fixed = side_by_side(List.filled(width, Layout.bytes(20)))
  layout = if is_counted { short_strings(width) } else { fixed }
  cases = wanted.map(choices => in_order(choices.map(samples => any_sample(samples))))
  matcher = compile(layout, cases, limit: :no_reports)
  for _ in 0..40 {
    case = rng.below(cases.size)
    parts = List.filled_by(width, i => {
      samples = wanted[if rng.chance(0.8) { case } else { rng.below(cases.size) }][i]
      var part = copy samples[rng.below(samples.size)]
      if rng.chance(0.1) { part[part.size - 1] ^= 1 }
      part
    })

    record = if is_counted { with_lengths(parts) } else { parts.flat_map(part => part) }
    first =
      wanted.find_where(own => List.filled_by(width, i => own[i].has(parts[i])).all(has => has))
    expect matcher.run(record)?.case == first
    expect matcher.step_count(record) <= 20
  }
}

test "a run ends on any bytes, and fails only if they're too few" (
  seed: Int,
  widths: Widths,
  record: List<u8>,
) {
  var generator = Generator(seed, 0, widths)
  layout = generator.layout()
  matcher = compile(layout, generator.cases(layout))
  var has_failed = false
  _ = matcher.run(record) catch _ { has_failed = true }
  expect has_failed == (record.size < layout.size())
}

test "panels are padded to the same length" {
  graph = compile(message(), [
    body("move", :fields([("x", :equals(1)), ("y", :between(1, 5))])),
    body("say", :starts_with([1])),
  ]).graph
  for node in graph.nodes {
    if node.step is :panel(panel) { expect panel.rounds.size() == 1 }
  }
}
