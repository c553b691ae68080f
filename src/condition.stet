// Conditions on editions, such as `country in (uk, ie) and format = print or title = yachts`, and
// how they're read and written.
import scan
import ./roster { Edition, Roster }

// Holds if the edition's value in `column` is one of `values`, or if negated, is none of them.
pub data Clause { column: Size, values: Set<Text>, is_negated: Bool = false }

// Holds if all of its clauses do.
pub data Term { clauses: List<Clause> }

// Holds if any of its terms does.
pub data Condition { terms: List<Term> }

pub fn Clause.holds(self, edition: Edition) -> Bool {
  is_listed = edition.values.get(@column) is some(value) and @values.has(value)
  is_listed != @is_negated
}

pub fn Term.holds(self, edition: Edition) -> Bool { @clauses.all(clause => clause.holds(edition)) }

pub fn Condition.holds(self, edition: Edition) -> Bool { @terms.any(term => term.holds(edition)) }

const keywords: List<Text> = ["and", "or", "not", "in"]

// The characters that end a name or a value, unless it's in quotes.
const delimiters = ascii_set(" \t\r\n=!(),\"\{}")

pub fn Condition.written(self, roster: Roster) -> Text {
  @terms.map(term => term.clauses.map(clause => clause.written(roster)).join(" and ")).join(" or ")
}

fn Clause.written(self, roster: Roster) -> Text {
  column = written_word(roster.columns[@column])
  values = @values.map(value => written_word(value)).join(", ")
  operator = written_operator(@values.size == 1, @is_negated)
  if @values.size == 1 { "{column} {operator} {values}" } else { "{column} {operator} ({values})" }
}

table written_operator(has_one_value: Bool, is_negated: Bool) -> Str {
  true  | false => "="
  true  | true  => "!="
  false | false => "in"
  false | true  => "not in"
}

fn written_word(word: Str) -> Text {
  needs_quotes = word.is_empty() or word.find_in(delimiters) is not none or keywords.has(word)
  if needs_quotes { "\"{word.replace("\"", "\"\"")}\"" } else { word }
}

// Reads a condition that makes up the whole of `text`.
pub fn parse(text: Str, roster: Roster) -> Condition {
  var input = scan.new(text)
  condition = read_from(edit input, roster)
  if not input.is_at_end() { fail input.error("expected 'and' or 'or'") }
  condition
}

// Reads a condition and the blanks after it. A column or a value that isn't in the table is
// refused, since a misspelled one would silently drop a passage from the editions that need it.
pub fn read_from(edit input: scan.Scanner, roster: Roster) -> Condition {
  var terms = List<Term>()
  loop {
    var clauses: List<Clause> = [read_clause(edit input, roster)]
    while eat_keyword(edit input, "and") { clauses.push(read_clause(edit input, roster)) }
    terms.push(Term { clauses })
    if not eat_keyword(edit input, "or") { return Condition { terms } }
  }
}

fn read_clause(edit input: scan.Scanner, roster: Roster) -> Clause {
  name = read_word(edit input, "a column's name")
  column = roster.column_named(name) else fail input.error("the table has no column '{name}'")
  is_unequal = eat_symbol(edit input, "!=")
  if is_unequal or eat_symbol(edit input, "=") {
    value = read_value(edit input, roster, column)
    return Clause { column, values: Set.of([value]), is_negated: is_unequal }
  }

  is_negated = eat_keyword(edit input, "not")
  if not (eat_keyword(edit input, "in") and eat_symbol(edit input, "(")) {
    fail input.error("expected '=', '!=', 'in (' or 'not in (' after '{name}'")
  }

  var values = Set.of([read_value(edit input, roster, column)])
  while eat_symbol(edit input, ",") { values.add(read_value(edit input, roster, column)) }
  if not eat_symbol(edit input, ")") { fail input.error("expected ',' or ')'") }
  Clause { column, values, is_negated }
}

fn read_value(edit input: scan.Scanner, roster: Roster, column: Size) -> Text {
  value = read_word(edit input, "a value")
  if not roster.editions.any(edition => edition.values[column] == value) {
    fail input.error("no edition has '{value}' as its {roster.columns[column]}")
  }

  value
}

const blanks = ascii_set(" \t")
const quote_or_line_end = ascii_set("\"\n")

fn read_word(edit input: scan.Scanner, description: Str) -> Text {
  if not eat_symbol(edit input, "\"") {
    word = input.eat_until_one_of(delimiters)
    if word.is_empty() { fail input.error("expected {description}") }
    return word
  }

  var quoted = ""
  loop {
    quoted.add(input.eat_until_one_of(quote_or_line_end))
    if not input.eat("\"") { fail input.error("a quote isn't closed") }
    if not input.eat("\"") { return quoted }
    quoted.push('"')
  }
}

// Unlike the scanner's own methods, these two never move on to the next line.
pub fn eat_symbol(edit input: scan.Scanner, symbol: Str) -> Bool {
  input.skip_while(blanks)
  input.eat(symbol)
}

pub fn eat_keyword(edit input: scan.Scanner, keyword: Str) -> Bool {
  input.skip_while(blanks)
  var ahead = copy input
  ahead.eat_until_one_of(delimiters) == keyword and input.eat(keyword)
}
