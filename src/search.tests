import ./helpers { magazines }

// Finds a condition for the editions that `target` accepts, and checks that it's exact.
fn rewritten(target: Condition, roster: Roster) -> Condition? {
  var wanted = List<read Edition>(), unwanted = List<read Edition>()
  for edition in roster.editions {
    if target.holds(edition) { wanted.push(edition) } else { unwanted.push(edition) }
  }

  if wanted.is_empty() or unwanted.is_empty() { return none }
  found = condition_for(wanted, unwanted, roster)
  for edition in roster.editions { expect found.holds(edition) == target.holds(edition) }
  found
}

fn found_for(names: Str) -> Text? {
  roster = magazines()
  (try rewritten(condition.parse("edition in ({names})", roster), roster)).written(roster)
}

test "a test on traits is preferred to a list" {
  expect found_for("garden-ie") == "country = ie"
  expect found_for("garden-uk, yachts-uk") == "country = uk and format = print"
  expect found_for("garden-ie, garden-us, garden-us-web, yachts-us-web") == "country != uk"
  expect found_for("garden-ie, garden-us-web, yachts-us-web")
    == "country = ie or country = us and format = digital"
}

test "titles and names are used where traits can't tell editions apart" {
  expect found_for("yachts-uk, yachts-uk-web, yachts-us-web") == "title = yachts"
  expect found_for("yachts-uk, yachts-uk-web") == "title = yachts and country = uk"
  expect found_for("garden-uk-web") == "edition = garden-uk-web"
  expect found_for("garden-uk, garden-uk-web, yachts-uk")
    == "edition != yachts-uk-web and country = uk"
}

test "every subset of the editions gets an exact condition" {
  roster = magazines()
  for subset in 1..255 {
    var values = Set<Text>()
    for row, edition in roster.editions {
      if ((subset >> row) & 1) == 1 { values.add(edition.name()) }
    }

    by_name = Condition { terms: [Term { clauses: [Clause { column: name_column, values }] }] }
    found = rewritten(by_name, roster) else panic("the subset is neither empty nor whole")
    expect cost(found.terms, roster) <= cost(by_name.terms, roster)
  }
}

type Value = Int where 0 <= it <= 3
type Column = Int where 1 <= it <= 4
data Comparison { column: Column, value: Value, is_negated: Bool }

fn Comparison.clause(self) -> Clause {
  Clause { column: @column, values: Set.of(["{@value}"]), is_negated: @is_negated }
}

test "if two comparisons of traits would do, nothing longer is written" (
  rows: List<[Value; 4]>,
  first: Comparison,
  second: Comparison,
  needs_both: Bool,
) {
  var text = "edition,a,b,c,d\nfirst,0,0,0,0\n"
  for at, row in rows { text.add("e{at},{row[0]},{row[1]},{row[2]},{row[3]}\n") }
  editions = roster.parse(text)
  terms: List<Term> = if needs_both {
    [Term { clauses: [first.clause(), second.clause()] }]
  } else {
    [Term { clauses: [first.clause()] }, Term { clauses: [second.clause()] }]
  }

  found = rewritten(Condition { terms }, editions) else return
  expect cost(found.terms, editions) <= 4
}

// A generated input once found this.
test "a clause lists only the values that the other clauses leave to it" {
  editions = roster.parse("edition,a,b\np,0,0\nq,2,1\nr,3,1\ns,1,3\nt,1,0\nu,2,2\nv,1,1\n")
  target = condition.parse("a != 2 and b != 0", editions)
  expect rewritten(target, editions) == target
}

test "value columns make no difference to a condition" (rows: List<([Value; 4], Bool)>) {
  var plain = "edition,a,b\nfirst,0,0\n", valued = "edition,$x,a,$y,b\nfirst,0,0,0,0\n"
  var names = "first"
  for at, (row, is_wanted) in rows {
    plain.add("e{at},{row[0]},{row[1]}\n")
    valued.add("e{at},{row[2]},{row[0]},{row[3]},{row[1]}\n")
    if is_wanted { names.add(", e{at}") }
  }

  found = [plain, valued].map(text => {
    editions = roster.parse(text)
    target = condition.parse("edition in ({names})", editions)
    rewritten(target, editions).map(it => it.written(editions))
  })

  expect found[0] == found[1]
}
