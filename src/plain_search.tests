// The search for a short condition, on lists of editions and their text. It's slow, and is kept so
// that the quick one in search.stet can be compared with it.
import ./condition { Clause, Condition, Term }
import ./roster { Edition, Roster, name_column }

// Editions that a condition has to accept, or to reject.
pub type Group = [read Edition]

// A condition with more alternatives than this isn't short, so the search doesn't look for one.
const max_terms = 8

// Returns a condition that accepts all of `wanted` and none of `unwanted`. It may do either with
// the roster's other editions.
pub fn condition_for(wanted: Group, unwanted: Group, roster: Roster) -> Condition {
  var best: List<Term> = [shortest_term(wanted, unwanted, roster)]

  // Each round tries giving some part of the editions a term of its own, and the rest one more.
  // The part that's the best value is then kept for the next round.
  var terms = List<Term>(), remaining = copy wanted
  for _ in 1..max_terms {
    parts = likely_parts(remaining, unwanted, roster).map(it => shortest_term(it, unwanted, roster))
    for part in parts {
      candidate = completed(terms + [part], wanted, unwanted, roster)
      if cost(candidate, roster) < cost(best, roster) { best = candidate }
    }

    kept = parts.min_by(part => cost_per_edition(part, remaining, roster)) else break
    remaining.retain(edition => not kept.holds(edition))
    terms.push(kept)
    if cost(terms, roster) >= cost(best, roster) { break }
  }

  Condition { terms: best }
}

// Adds a term for the wanted editions that `terms` miss.
fn completed(take terms: List<Term>, wanted: Group, unwanted: Group, roster: Roster) -> List<Term> {
  missed = wanted.filter(edition => not terms.any(term => term.holds(edition)))
  if not missed.is_empty() { terms.push(shortest_term(missed, unwanted, roster)) }
  terms
}

pub fn cost(terms: [Term], roster: Roster) -> Int { terms.sum(term => term_cost(term, roster)) }

fn term_cost(term: Term, roster: Roster) -> Int {
  term.clauses.sum(clause => clause_cost(clause, roster))
}

// These weights make two tests on traits cheaper than one title, and a title and a trait cheaper
// than one edition's name.
fn clause_cost(clause: Clause, roster: Roster) -> Int {
  if clause.column == name_column { return 1 + 7 * clause.values.size }
  if clause.column == roster.title_column() { return 1 + 4 * clause.values.size }
  1 + clause.values.size
}

fn cost_per_edition(term: Term, editions: Group, roster: Roster) -> F64 {
  F64(term_cost(term, roster)) / F64(editions.count(edition => term.holds(edition)))
}

// For each column, these are the editions that agree with the first one, and those that the column
// alone tells from the unwanted ones.
fn likely_parts(wanted: Group, unwanted: Group, roster: Roster) -> List<List<read Edition>> {
  var parts = List<List<read Edition>>()
  first = wanted.first() else return parts
  for column in 0..roster.columns.size {
    if roster.is_value_column(column) { continue }
    unwanted_values = values_in(column, unwanted)
    parts.push(wanted.filter(edition => edition.values[column] == first.values[column]))
    parts.push(wanted.filter(edition => not unwanted_values.has(edition.values[column])))
  }

  parts.retain(part => 0 < part.size < wanted.size)
  parts
}

// Returns a term that accepts all of `wanted` and none of `unwanted`.
fn shortest_term(wanted: Group, unwanted: Group, roster: Roster) -> Term {
  var best = term_from([], wanted, unwanted, roster)

  // Some clause has to reject the first unwanted edition, so try starting with each that can.
  for column in 0..roster.columns.size {
    if roster.is_value_column(column) { continue }
    start = clause_on(column, wanted, unwanted.first_items(1)) else continue
    term = term_from([start], wanted, unwanted, roster)
    if term_cost(term, roster) < term_cost(best, roster) { best = term }
  }

  best.clauses.sort_by(clause => clause.column)
  best
}

// Adds whichever clause rejects the most for its cost, until no unwanted edition is accepted.
fn term_from(take clauses: List<Clause>, wanted: Group, unwanted: Group, roster: Roster) -> Term {
  var accepted = accepted_by(clauses, unwanted)
  while not accepted.is_empty() {
    clause = best_clause(wanted, accepted, roster)
    accepted.retain(edition => clause.holds(edition))
    clauses.push(clause)
  }

  // Later clauses often do some of an earlier one's work, so each is made again for what the others
  // leave to it. That moves it to the end, or drops it.
  for _ in 0..clauses.size {
    column = clauses.remove(0).column
    if clause_on(column, wanted, accepted_by(clauses, unwanted)) is some(clause) {
      clauses.push(clause)
    }
  }

  Term { clauses }
}

fn accepted_by(clauses: [Clause], editions: Group) -> List<read Edition> {
  from editions

  editions.filter(edition => clauses.all(clause => clause.holds(edition)))
}

fn best_clause(wanted: Group, unwanted: Group, roster: Roster) -> Clause {
  var best: Clause? = none, best_gain = 0.0
  for column in 0..roster.columns.size {
    if roster.is_value_column(column) { continue }
    clause = clause_on(column, wanted, unwanted) else continue
    rejected = unwanted.count(edition => not clause.holds(edition))
    gain = F64(rejected) / F64(clause_cost(clause, roster))
    if gain > best_gain {
      best = clause
      best_gain = gain
    }
  }

  best else panic("editions differ at least in their names")
}

// Returns the shortest clause on this column that accepts all of `wanted`, and as few of `unwanted`
// as it can. Returns none if that's all of them.
fn clause_on(column: Size, wanted: Group, unwanted: Group) -> Clause? {
  allowed = values_in(column, wanted)
  others = values_in(column, unwanted).difference(allowed)
  if others.is_empty() { return none }
  if others.size < allowed.size { return Clause { column, values: others, is_negated: true } }
  Clause { column, values: allowed }
}

fn values_in(column: Size, editions: Group) -> Set<Text> {
  var values = Set<Text>()
  for edition in editions { values.add(edition.values[column]) }
  values
}
