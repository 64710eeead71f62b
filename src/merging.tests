import /tests/generators/generator { Generator }
import /tests/helpers/aliases { aliased, aliased_records }
import /tests/models/model
import ./assembly { graph_of }
import ./lowering { lower }

test "terms that test a field more than once give the model's winner" (seed: Int) {
  var generator = Generator(seed, 0, :narrow)
  layout = aliased()
  cases = generator.cases(layout)
  terms = merged(lower(layout, cases).out)
  graph = graph_of(terms, terms.cases)
  for record in generator.rng.sample(aliased_records(), 40) {
    expect graph.winner(record).map(term => Int(terms.terms[term].case))
      == model.first_match(layout, cases, record)
  }
}
