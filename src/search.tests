import random
import ./helpers { magazines }
import ./plain_search

// Finds a condition for the editions that `target` accepts, and checks that it's exact.
fn rewritten(target: Condition, roster: Roster) -> Condition? {
  wanted = roster.rows_where(edition => target.holds(edition))
  unwanted = wanted.complement(roster.editions.size)
  if wanted.is_empty() or unwanted.is_empty() { return none }
  found = condition_for(wanted, unwanted, Lookup.of(roster))
  for edition in roster.editions { expect found.holds(edition) == target.holds(edition) }
  found
}

fn found_for(names: Str) -> Text? {
  roster = magazines()
  (try rewritten(condition.parse("edition in ({names})", roster), roster)).written(roster)
}

test "a test on traits is preferred to a list" {
  expect found_for("garden-ie") == "country = ie"
  expect found_for("garden-uk, yachts-uk") == "country = uk and format = print"
  expect found_for("garden-ie, garden-us, garden-us-web, yachts-us-web") == "country != uk"
  expect found_for("garden-ie, garden-us-web, yachts-us-web")
    == "country = ie or country = us and format = digital"
}

test "titles and names are used where traits can't tell editions apart" {
  expect found_for("yachts-uk, yachts-uk-web, yachts-us-web") == "title = yachts"
  expect found_for("yachts-uk, yachts-uk-web") == "title = yachts and country = uk"
  expect found_for("garden-uk-web") == "edition = garden-uk-web"
  expect found_for("garden-uk, garden-uk-web, yachts-uk")
    == "edition != yachts-uk-web and country = uk"
}

test "every subset of the editions gets an exact condition" {
  roster = magazines()
  for subset in 1..255 {
    var values = Set<Text>()
    for row, edition in roster.editions {
      if ((subset >> row) & 1) == 1 { values.add(edition.name()) }
    }

    by_name = Condition { terms: [Term { clauses: [Clause { column: name_column, values }] }] }
    found = rewritten(by_name, roster) else panic("the subset is neither empty nor whole")
    expect plain_search.cost(found.terms, roster) <= plain_search.cost(by_name.terms, roster)
  }
}

type Value = Int where 0 <= it <= 3
type Column = Int where 1 <= it <= 4
data Comparison { column: Column, value: Value, is_negated: Bool }

fn Comparison.clause(self) -> Clause {
  Clause { column: @column, values: Set.of(["{@value}"]), is_negated: @is_negated }
}

test "if two comparisons of traits would do, nothing longer is written" (
  rows: List<[Value; 4]>,
  first: Comparison,
  second: Comparison,
  needs_both: Bool,
) {
  var text = "edition,a,b,c,d\nfirst,0,0,0,0\n"
  for at, row in rows { text.add("e{at},{row[0]},{row[1]},{row[2]},{row[3]}\n") }
  editions = roster.parse(text)
  terms: List<Term> = if needs_both {
    [Term { clauses: [first.clause(), second.clause()] }]
  } else {
    [Term { clauses: [first.clause()] }, Term { clauses: [second.clause()] }]
  }

  found = rewritten(Condition { terms }, editions) else return
  expect plain_search.cost(found.terms, editions) <= 4
}

// A generated input once found this.
test "a clause lists only the values that the other clauses leave to it" {
  editions = roster.parse("edition,a,b\np,0,0\nq,2,1\nr,3,1\ns,1,3\nt,1,0\nu,2,2\nv,1,1\n")
  target = condition.parse("a != 2 and b != 0", editions)
  expect rewritten(target, editions) == target
}

test "value columns make no difference to a condition" (rows: List<([Value; 4], Bool)>) {
  var plain = "edition,a,b\nfirst,0,0\n", valued = "edition,$x,a,$y,b\nfirst,0,0,0,0\n"
  var names = "first"
  for at, (row, is_wanted) in rows {
    plain.add("e{at},{row[0]},{row[1]}\n")
    valued.add("e{at},{row[2]},{row[0]},{row[3]},{row[1]}\n")
    if is_wanted { names.add(", e{at}") }
  }

  found = [plain, valued].map(text => {
    editions = roster.parse(text)
    target = condition.parse("edition in ({names})", editions)
    rewritten(target, editions).map(it => it.written(editions))
  })

  expect found[0] == found[1]
}

test "the conditions are just those that the plain search finds" (seed: u64) {
  var rng = random.new(seed)
  sizes = List.filled_by(1 + rng.below(6), _ => 2 + rng.below(6))
  var text = "edition,title" + List.filled_by(sizes.size - 1, at => ",x{at}").join("") + "\n"
  for row in 0..2 + rng.below(80) {
    text.add("e{row}" + sizes.map(size => ",{rng.below(size)}").join("") + "\n")
  }

  // Some editions are on neither side, as in a nested condition.
  editions = roster.parse(text)
  var wanted = BitSet.of([0]), unwanted = BitSet.of([1])
  (share, follows_traits) = (rng.below(100), rng.below(2) == 0)
  for row in 2..editions.editions.size {
    cells = editions.editions[row].values
    is_wanted = if follows_traits {
      cells[1] == "0" or cells[cells.size - 1] == "1"
    } else {
      rng.below(100) < share
    }

    if rng.below(5) == 0 { continue }
    if is_wanted { wanted.add(row) } else { unwanted.add(row) }
  }

  expect condition_for(wanted, unwanted, Lookup.of(editions)).written(editions)
    == plain_search.condition_for(
      editions.editions_in(wanted),
      editions.editions_in(unwanted),
      editions,
    ).written(editions)
}
