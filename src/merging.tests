import /tests/aliases { aliased, aliased_records }
import /tests/generator { Generator }
import /tests/model
import ./builder { build_all }
import ./captures { gather }
import ./lowering { lower }
import ./packing { pack }

test "terms that test a field more than once give the model's winner" (seed: Int) {
  var generator = Generator(seed, 0, :narrow)
  layout = aliased()
  cases = generator.cases(layout)
  terms = merged(lower(layout, cases).out)
  (decisions, roots) = build_all(terms, [terms.cases])
  graph = pack(decisions, layout.size(), roots, gather(terms).1)
  for record in generator.rng.sample(aliased_records(), 40) {
    expect graph.winner(record).map(term => Int(terms.terms[term].case))
      == model.first_match(layout, cases, record)
  }
}
