// Why a term means the same after more has been added.

part of terms

pub proof fn extensions_combine(a: Terms, b: Terms, c: Terms) {
  require b.extends(a), c.extends(b)
  claim c.extends(a)
}

pub proof fn tests_are_kept(tests: [Test], a: Terms, b: Terms, limit: Int) {
  require b.agrees_with(a, limit), every test in tests { test.fits(a, limit) }
  claim every test in tests { test.fits(b, limit) and b.holds(test) == a.holds(test) }
}

pub proof fn term_is_kept(term: Term, a: Terms, b: Terms, limit: Int, new_limit: Int) {
  require term.is_sound(a, limit), b.agrees_with(a, limit), limit <= new_limit
  claim term.is_sound(b, new_limit)

  prove term.tests.within(b.tests) == term.tests.within(a.tests)
}

pub proof fn all_are_kept(a: Terms, b: Terms) {
  require a.is_sound(), b.agrees_with(a, min(a.terms.size, b.terms.size))
  require every i in a.terms.size..b.terms.size { b.terms[i].is_sound(b, i) }
  claim b.is_sound()

  prove every i in 0..min(a.terms.size, b.terms.size) { b.terms[i].is_sound(b, i) } by {
    term_is_kept(a.terms[i], a, b, i, i)
  }
}
