import random
import /support/shorthand { byte_fields, field, side_by_side }
import /tests/generators/generator { Generator, Widths }
import /tests/helpers/layouts { tagged_byte }
import ./assembly { graph_of }
import ./layout { Integer, Layout }
import ./lowering { lower }
import ./pattern { Pattern }
import ./plans { plan_for_case }
import ./probe_count { most_probes }
import ./word { word_size }

fn built(layout: Layout, cases: [Pattern]) -> (Terms, Graph) {
  terms = lower(layout, cases).out
  (terms, graph_of(terms, terms.cases))
}

fn Prober.judge_case(edit self, case: Size, edit budget: Budget) -> Verdict? {
  plan = plan_for_case(@efforts)
  @judge(Question { terms: @terms.cases[case], earlier_cases: case, plan }, edit budget)
}

// How far each end of a range moves from one tier to the next.
table Growth | low: Int | high: Int {
  rising     | 0        | 10
  falling    | -10      | 0
  spreading  | -10      | 10
  sliding    | 10       | 10
}

fn Growth.range(self, start: Int, tier: Int) -> Pattern {
  :between(start + @low * tier, start + 1000 + @high * tier)
}

// How a list's families of tiers are kept from hiding one another.
type Families = far_apart | by_constant | by_tag | by_field | in_either_field | beside_a_limit

fn Families.case(self, growth: Growth, family: Int, tier: Int) -> Pattern {
  (common, own) = (growth.range(-500, tier), growth.range(100_000 * family, tier))
  match self {
    :far_apart => :fields([("f0", own)])
    :by_constant => :fields([("f0", common), ("f1", :equals(family))])
    :by_tag => :fields([("f3", :alternative("a{family}", :anything)), ("f0", common)])
    :by_field => :fields([("f{family}", common)])
    :in_either_field => :one_of([:fields([("f0", own)]), :fields([("f1", own)])])
    :beside_a_limit => :fields([("f1", :between(0, 9000 - tier)), ("f0", own)])
  }
}

test "a tier takes few probes, however many come before it" (
  seed: Int,
  growth: Growth,
  families: Families,
) {
  var rng = random.new(seed), heights = List.filled(rng.between(1, 3), 0)
  cases = List.filled_by(1900, _ => {
    family = rng.below(heights.size)
    heights[family] += 1
    families.case(growth, family, heights[family])
  })

  number: Layout = :integer(Integer { size: 4, is_signed: true })
  layout = side_by_side([number, number, number, tagged_byte(3)])
  (terms, graph) = built(layout, cases)

  var prober = Prober(terms, graph, most_probes), budget = Budget(none)
  for case in 0..cases.size { expect prober.judge_case(case, edit budget) is some(:wins) }
  expect prober.count.made <= 100 * cases.size
}

test "a case on a field of its own takes about one walk" {
  cases = List.filled_by(1000, i => field("f{i}", :equals(1)))
  (terms, graph) = built(byte_fields(1000), cases)
  var prober = Prober(terms, graph, most_probes), budget = Budget(none)
  for case in 0..cases.size { expect prober.judge_case(case, edit budget) is some(:wins) }
  expect budget.spent <= 1100 * walk(graph, prober.record()).1
}

test "a probe's walk finds the winner that a run's does" (seed: Int, widths: Widths) {
  var generator = Generator(seed, 0, widths)
  layout = generator.layout()
  cases = generator.cases(layout)
  graph = built(layout, cases).1
  for _ in 0..40 {
    record = generator.record(layout, cases) + List.filled(word_size, u8(0))
    expect graph.winner_and_loads(record).0 == graph.winner(record)
  }
}

test "probing stops once its budget is spent" {
  cases = List.filled_by(256, value => Pattern.equals(value)) + [Pattern.anything]
  (terms, graph) = built(:integer(Integer { size: 1 }), cases)
  var prober = Prober(terms, graph, most_probes), small = Budget(500), large = Budget(50_000)
  expect prober.judge_case(256, edit small) is none
  expect small.spent < 600
  expect prober.judge_case(256, edit large) is some(:hidden(_))
}
