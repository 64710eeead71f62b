// What rows cost to build, which is what an allowance limits.
//
// A row weighs 1, and 1 for each value of a tag that it's waiting for, plus its bulk. That has to
// count all else that the row holds, since each copy of it is built in full.

part of builder

// This many tests of values are cheap enough to copy along with a row, and add no bulk.
const free_tests = 16

fn bare_weight(tags: [Test]) -> Int { 1 + tags.sum(tag => tag.options.size()) }

fn Builder.bulk(self, row: Row) -> Int { @summaries[row.term].bulk }

fn Builder.weight(self, row: Row) -> Int { bare_weight(row.tags.of(@tags)) + @bulk(row) }

// Each option of a choice will be a row too. Those are earlier terms, so they have summaries.
fn bulk_of(terms: Terms, tests: [Test], summaries: [Summary], tags: [Test]) -> Int {
  var of_values = 0, of_choices = 0
  for test in tests {
    match test.kind {
      :tag => {}
      :value => of_values += terms.cost(test)
      :choice => for option in test.options.of(summaries) {
        of_choices += bare_weight(option.tags.of(tags)) + option.bulk
      }
    }
  }

  max(of_values - free_tests, 0) + of_choices
}

// Tags that leave the same rows share a branch, so its bulk is counted once.
fn Builder.bulk_after_branch(self, rows: [Row], testers: [(u64, Size)], others: [Size]) -> Int {
  if rows.all(row => @bulk(row) == 0) { return 0 }
  by_tag = testers.chunks_by(tester => tester.0)
  groups = Set.of(by_tag.map(group => group.map(tester => tester.1))).keys()
  groups.sum(group => group.sum(at => @bulk(rows[at])))
    + (groups.size + 1) * others.sum(at => @bulk(rows[at]))
}

// Pays for a branch that makes `copies` rows of these, if enough of them have long sets of values.
fn Builder.pay_for_sets(edit self, rows: [Row], copies: Int, added_weight: Int) -> Bool {
  count = rows.count(row => @summaries[row.term].has_long_set())
  price = added_weight + free_tests * (copies - rows.size)
  price <= count * fair_price(count) and @spare.pay(price)
}

fn Summary.has_long_set(self) -> Bool {
  not @has_choices and @bulk > max(Int(@value_count) - free_tests, 0)
}
