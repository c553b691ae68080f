// Finds a short condition that tells some editions from others. Finding the very shortest is as
// hard as set cover, so this is a greedy search that's run from several starts. It tries thousands
// of clauses for one condition, so it works on sets of rows, and only spells out those that win.
part proofs/search

import bitset { BitSet }
import ./condition { Clause, Condition, Term }
import ./lookup { Cells, Lookup, is_exact }
import ./roster { Roster, name_column }

// A condition with more alternatives than this isn't short, so the search doesn't look for one.
const max_terms = 8

// A clause that isn't spelled out yet. It lists `cells`, so as to accept the `allowed` ones.
data Test { allowed: Frozen<Cells>, cells: Frozen<Cells>, is_negated: Bool = false }

// A term that isn't spelled out yet.
data Draft { tests: List<Test>, cost: Int }

// Returns a condition that accepts all of the `wanted` rows and none of the `unwanted`. It may do
// either with the roster's other editions.
pub fn condition_for(wanted: BitSet, unwanted: BitSet, lookup: Lookup) -> Condition {
  require not wanted.is_empty() and not unwanted.is_empty()
  claim every row, edition in lookup.roster.editions {
    (if wanted.has(row) { result.holds(edition) })
      and (if unwanted.has(row) { not result.holds(edition) })
  }

  var best: List<Draft> = [shortest_term(wanted, unwanted, lookup)]

  // Each round tries giving some part of the editions a term of its own, and the rest one more.
  // The part that's the best value is then kept for the next round.
  var terms = List<Draft>(), remaining = copy wanted
  for _ in 1..max_terms {
    // The best so far is always exact, while the kept terms may still miss some wanted editions.
    invariant accepts_all(best, wanted, lookup.roster)
      and accepts_none(best, unwanted, lookup.roster)
    invariant accepts_none(terms, unwanted, lookup.roster)
    invariant terms_are_sound(best, lookup.roster) and terms_are_sound(terms, lookup.roster)

    parts = likely_parts(remaining, unwanted, lookup).map(it => shortest_term(it, unwanted, lookup))
    for part in parts {
      candidate = completed(terms + [part], wanted, unwanted, lookup)
      if cost(candidate) < cost(best) { best = candidate }
    }

    kept = parts.min_by(part => cost_per_edition(part, remaining)) else break
    remaining.remove_all(accepted_by(kept.tests, remaining))
    terms.push(kept)
    if cost(terms) >= cost(best) { break }
  }

  Condition { terms: best.map(draft => term_of(draft, lookup.roster)) }
}

fn term_of(draft: Draft, roster: Roster) -> Term {
  claim if tests_are_sound(draft.tests, roster) {
    every row, edition in roster.editions { result.holds(edition) == passes_all(draft.tests, row) }
  }

  Term { clauses: draft.tests.map(test => clause_of(test, roster)).sorted_by(it => it.column) }
}

fn clause_of(test: Test, roster: Roster) -> Clause {
  claim if is_exact(test.cells, roster) {
    every row, edition in roster.editions { result.holds(edition) == passes(test, row) }
  }

  column = test.cells.column
  values = Set.of(test.cells.listed.map(row => copy roster.editions[row].values[column]))
  Clause { column, values, is_negated: test.is_negated }
}

fn Test.filter(self, edit rows: BitSet) {
  if @is_negated { rows.remove_all(@cells.rows) } else { rows.retain_all(@cells.rows) }
}

fn accepted_by(tests: [Test], rows: BitSet) -> BitSet {
  claim every row: Int {
    result.has(row) == (rows.has(row) and passes_all(tests, row))
  }

  var accepted = copy rows
  for test in tests { test.filter(edit accepted) }
  accepted
}

// Adds a term for the wanted editions that `terms` miss.
fn completed(
  take terms: List<Draft>,
  wanted: BitSet,
  unwanted: BitSet,
  lookup: Lookup,
) -> List<Draft> {
  claim accepts_all(result, wanted, lookup.roster)
  claim if accepts_none(old terms, unwanted, lookup.roster) {
    accepts_none(result, unwanted, lookup.roster)
  }

  claim if terms_are_sound(old terms, lookup.roster) { terms_are_sound(result, lookup.roster) }

  var missed = copy wanted
  for at, term in terms {
    invariant every row: Int {
      if wanted.has(row) {
        missed.has(row) or any done in terms[..at] { passes_all(done.tests, row) }
      }
    }

    missed.remove_all(accepted_by(term.tests, missed))
  }

  if not missed.is_empty() { terms.push(shortest_term(missed, unwanted, lookup)) }
  terms
}

fn cost(terms: [Draft]) -> Int { terms.sum(term => term.cost) }

// These weights make two tests on traits cheaper than one title, and a title and a trait cheaper
// than one edition's name.
fn clause_cost(column: Size, value_count: Size, lookup: Lookup) -> Int {
  if column == name_column { return 1 + 7 * value_count }
  if column == lookup.title_column { return 1 + 4 * value_count }
  1 + value_count
}

fn Test.cost(self, lookup: Lookup) -> Int { clause_cost(@cells.column, @cells.listed.size, lookup) }

fn cost_per_edition(term: Draft, rows: BitSet) -> F64 {
  F64(term.cost) / F64(accepted_by(term.tests, rows).count())
}

// For each column, these are the editions that agree with the first one, and those that the column
// alone tells from the unwanted ones.
fn likely_parts(wanted: BitSet, unwanted: BitSet, lookup: Lookup) -> List<BitSet> {
  var parts = List<BitSet>()
  for column in lookup.tested {
    var agreeing = copy wanted, told_apart = copy wanted
    agreeing.retain_all(lookup.cells_of(column, wanted, limit: 1).rows)
    told_apart.remove_all(lookup.cells_of(column, unwanted).rows)
    parts.push_unique(agreeing)
    parts.push_unique(told_apart)
  }

  parts.retain(part => not part.is_empty() and part != wanted)
  parts
}

// Returns a term that accepts all of `wanted` and none of `unwanted`.
fn shortest_term(wanted: BitSet, unwanted: BitSet, lookup: Lookup) -> Draft {
  claim tests_are_sound(result.tests, lookup.roster)
  claim every test in result.tests { includes_rows(test.allowed, wanted, lookup.roster) }
  claim none_pass(result.tests, unwanted, lookup.roster)

  // These are the wanted editions' cells, in each column that can reject some unwanted one.
  var wanted_cells = List<Frozen<Cells>>()
  for column in lookup.tested {
    invariant every cells in wanted_cells {
      is_exact(cells, lookup.roster) and includes_rows(cells, wanted, lookup.roster)
    }

    allowed = lookup.cells_of(column, wanted)
    if not allowed.rows.has_all(unwanted) { wanted_cells.push(Frozen.of(allowed)) }
  }

  var best = term_from([], wanted_cells, unwanted, lookup)

  // Some test has to reject the first unwanted edition, so try starting with each that can.
  first = BitSet.of([unwanted.first_from(0) else panic("some edition is unwanted")])
  for allowed in wanted_cells {
    start = test_on(allowed, first, lookup) else continue
    term = term_from([start], wanted_cells, unwanted, lookup)
    if term.cost < best.cost { best = term }
  }

  best
}

// Adds whichever test rejects the most for its cost, until no unwanted edition is accepted.
fn term_from(
  take tests: List<Test>,
  wanted_cells: [Frozen<Cells>],
  unwanted: BitSet,
  lookup: Lookup,
) -> Draft {
  proved require tests_are_sound(tests, lookup.roster) and allow_wanted_cells(tests, wanted_cells)
  proved require every cells in wanted_cells { is_exact(cells, lookup.roster) }
  claim tests_are_sound(result.tests, lookup.roster)
  claim allow_wanted_cells(result.tests, wanted_cells)
  claim none_pass(result.tests, unwanted, lookup.roster)

  var accepted = accepted_by(tests, unwanted)
  while not accepted.is_empty() {
    invariant every row: Int {
      if unwanted.has(row) and passes_all(tests, row) { accepted.has(row) }
    }

    test = best_test(wanted_cells, accepted, lookup)
    test.filter(edit accepted)
    tests.push(test)
  }

  // Later tests often do some of an earlier one's work, so each is made again for what the others
  // leave to it. That moves it to the end, or drops it.
  for _ in 0..tests.size {
    allowed = tests.remove(0).allowed
    if test_on(allowed, accepted_by(tests, unwanted), lookup) is some(test) { tests.push(test) }
  }

  Draft { cost: tests.sum(test => test.cost(lookup)), tests }
}

fn best_test(wanted_cells: [Frozen<Cells>], unwanted: BitSet, lookup: Lookup) -> Test {
  proved require every cells in wanted_cells { is_exact(cells, lookup.roster) }
  claim is_sound(result, lookup.roster) and allow_wanted_cells([result], wanted_cells)

  var best: Test? = none, best_gain = 0.0
  count = unwanted.count()
  for allowed in wanted_cells {
    // A test lists at least one value, so most can be ruled out before they're made.
    rejected = F64(count - unwanted.count_shared(allowed.rows))
    if rejected / F64(clause_cost(allowed.column, 1, lookup)) <= best_gain { continue }
    test = test_on(allowed, unwanted, lookup) else continue
    gain = rejected / F64(test.cost(lookup))
    if gain > best_gain {
      best = test
      best_gain = gain
    }
  }

  best else panic("editions differ at least in their names")
}

// Returns the shortest test that accepts the `allowed` cells, and as few of `unwanted` as it can.
// Returns none if that's all of them.
fn test_on(allowed: Frozen<Cells>, unwanted: BitSet, lookup: Lookup) -> Test? {
  claim if result is some(test) {
    identical(test.allowed, allowed)
      and (if is_exact(allowed, lookup.roster) { is_sound(test, lookup.roster) })
  }

  claim every row in 0..lookup.roster.editions.size {
    if unwanted.has(row) and not allowed.rows.has(row) {
      result is some(test) and not passes(test, row)
    }
  }

  if allowed.rows.has_all(unwanted) { return none }
  if allowed.listed.size > 1 {
    var rejected = copy unwanted
    rejected.remove_all(allowed.rows)
    others = lookup.cells_of(allowed.column, rejected, limit: allowed.listed.size)
    if others.listed.size < allowed.listed.size {
      return Test { allowed, cells: Frozen.of(others), is_negated: true }
    }
  }

  Test { allowed, cells: allowed }
}
