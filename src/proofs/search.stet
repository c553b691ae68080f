// Terms for the proof that the search's conditions are exact.
part of search

// ## Which rows a test or a term accepts

spec fn passes(test: Test, row: Int) -> Bool { test.cells.rows.has(row) != test.is_negated }

spec fn passes_all(tests: [Test], row: Int) -> Bool {
  every test in tests { passes(test, row) }
}

spec fn none_pass(tests: [Test], rows: BitSet, roster: Roster) -> Bool {
  every row in 0..roster.editions.size {
    if rows.has(row) { not passes_all(tests, row) }
  }
}

spec fn accepts_all(terms: [Draft], rows: BitSet, roster: Roster) -> Bool {
  every row in 0..roster.editions.size {
    if rows.has(row) {
      any term in terms { passes_all(term.tests, row) }
    }
  }
}

spec fn accepts_none(terms: [Draft], rows: BitSet, roster: Roster) -> Bool {
  every term in terms { none_pass(term.tests, rows, roster) }
}

// ## That a test means what its clause will

// The test's rows are those that its clause would give, and it accepts its allowed cells.
spec fn is_sound(test: Test, roster: Roster) -> Bool {
  is_exact(test.cells, roster)
    and is_exact(test.allowed, roster)
    and every row in 0..roster.editions.size {
      if test.allowed.rows.has(row) { passes(test, row) }
    }
}

spec fn tests_are_sound(tests: [Test], roster: Roster) -> Bool {
  every test in tests { is_sound(test, roster) }
}

spec fn terms_are_sound(terms: [Draft], roster: Roster) -> Bool {
  every term in terms { tests_are_sound(term.tests, roster) }
}

// ## Which cells a test allows

// Each of these rows has one of the cells.
spec fn includes_rows(cells: Cells, rows: BitSet, roster: Roster) -> Bool {
  every row in 0..roster.editions.size {
    if rows.has(row) { cells.rows.has(row) }
  }
}

// What each test allows is one of `wanted_cells`.
spec fn allow_wanted_cells(tests: [Test], wanted_cells: [Frozen<Cells>]) -> Bool {
  every test in tests {
    any cells in wanted_cells { identical(test.allowed, cells) }
  }
}
