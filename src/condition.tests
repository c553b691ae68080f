import csv
import ./helpers { magazines }

fn selected_by(text: Str) -> Text {
  roster = magazines()
  condition = parse(text, roster)
  roster.editions.filter(it => condition.holds(it)).map(it => copy it.name()).join(" ")
}

test "each operator selects the editions that it says" {
  expect selected_by("country = us") == "garden-us garden-us-web yachts-us-web"
  expect selected_by("title!=garden") == "yachts-uk yachts-uk-web yachts-us-web"
  expect selected_by("edition in (yachts-uk,garden-ie)") == "garden-ie yachts-uk"
  expect selected_by(` country not in ( "uk" , us ) `) == "garden-ie"
}

test "'and' binds more tightly than 'or'" {
  expect selected_by("country = ie or title = yachts and format = print") == "garden-ie yachts-uk"
}

test "a condition is written as a person would write it" {
  text = each("country = uk and format != print", "country in (uk, ie) or country not in (us, ie)")
  expect parse(text, magazines()).written(magazines()) == text
}

fn mistake_in(text: Str) -> Text {
  roster = magazines()
  _ = parse(text, roster) catch e { return e.message }
  "none"
}

test "a misspelled or unfinished condition is refused" {
  expect mistake_in("") == "expected a column's name"
  expect mistake_in("contry = uk") == "the table has no column 'contry'"
  expect mistake_in("country = UK") == "no edition has 'UK' as its country"
  expect mistake_in("country uk") == "expected '=', '!=', 'in (' or 'not in (' after 'country'"
  expect mistake_in("country =") == "expected a value"
  expect mistake_in("country in (uk us)") == "expected ',' or ')'"
  expect mistake_in(`country = "uk`) == "a quote isn't closed"
  expect mistake_in("country = uk orformat = print") == "expected 'and' or 'or'"
}

fn expect_round_trip(column: Str, value: Str, is_negated: Bool) {
  var writer = csv.Writer.for_programs(',')
  writer.write_row(["edition", column])
  writer.write_row(["a", value])
  editions = roster.parse(writer.take_text()) catch _ { return }
  clause = Clause { column: 1, values: Set.of([editions.editions[0].values[1]]), is_negated }
  condition = Condition { terms: [Term { clauses: [clause, clause] }, Term { clauses: [clause] }] }
  expect parse(condition.written(editions), editions) == condition
}

test "any name or value that a table can hold reads back" (
  column: Text,
  value: Text,
  is_negated: Bool,
) {
  expect_round_trip(column, value, is_negated)
}

test "keywords, quotes and braces read back" {
  word = each("and", "not", "end", `"`, `a "b"`, "\{x}", "New Zealand", "a,b")
  expect_round_trip(word, each(word, ""), each(false, true))
}

test "a condition can't test a value column, however it's written" {
  editions = roster.parse("$id,$price,$a-b\nuk,£5,x\n")
  text = each("$price = £5", `"$price" != £9`, "$id = uk or $price in (£5)", "$price not in (£5)")
  expect parse(text, editions) fails scan.ParseError {
    message: "a condition can't test the value column '$price'",
    ..,
  }

  expect parse("$id = uk and $a-b = x", editions) succeeds
}
