// Conditions on editions, such as `country in (uk, ie) and format = print or title = yachts`, and
// how they're read and written.
import scan
import ./grammar {
  Row, after_blanks, after_keyword, after_symbol, condition_at, conjunction_at, list_at, test_at,
  word_at,
}
import ./roster { Edition, Roster }

// Holds if the edition's value in `column` is one of `values`, or if negated, is none of them.
pub data Clause { column: Size, values: Set<Text>, is_negated: Bool = false }

// Holds if all of its clauses do.
pub data Term { clauses: List<Clause> }

// Holds if any of its terms does.
pub data Condition { terms: List<Term> }

pub fn Clause.holds(self, edition: Edition) -> Bool {
  claim if edition.values.get(@column) is some(cell) {
    result
      == if @is_negated {
        every value in @values { value != cell }
      } else {
        any value in @values { value == cell }
      }
  }

  is_listed = edition.values.get(@column) is some(value) and @values.has(value)
  is_listed != @is_negated
}

pub fn Term.holds(self, edition: Edition) -> Bool { @clauses.all(clause => clause.holds(edition)) }

pub fn Condition.holds(self, edition: Edition) -> Bool { @terms.any(term => term.holds(edition)) }

// No clause of this condition tests a value column.
pub spec fn tests_no_value(condition: Condition, roster: Roster) -> Bool {
  every term in condition.terms {
    every clause in term.clauses { not roster.is_value_column(clause.column) }
  }
}

const keywords: List<Text> = ["and", "or", "not", "in"]

// The characters that end a name or a value, unless it's in quotes.
pub const delimiters = ascii_set(" \t\r\n=!(),\"\{}")

pub fn Condition.written(self, roster: Roster) -> Text {
  @terms.map(term => term.clauses.map(clause => clause.written(roster)).join(" and ")).join(" or ")
}

fn Clause.written(self, roster: Roster) -> Text {
  column = written_word(roster.columns[@column])
  values = @values.map(value => written_word(value)).join(", ")
  operator = written_operator(@values.size == 1, @is_negated)
  if @values.size == 1 { "{column} {operator} {values}" } else { "{column} {operator} ({values})" }
}

table written_operator(has_one_value: Bool, is_negated: Bool) -> Str {
  true  | false => "="
  true  | true  => "!="
  false | false => "in"
  false | true  => "not in"
}

fn written_word(word: Str) -> Text {
  needs_quotes = word.is_empty() or word.find_in(delimiters) is not none or keywords.has(word)
  if needs_quotes { "\"{word.replace("\"", "\"\"")}\"" } else { word }
}

pub spec fn row_of(edition: Edition, roster: Roster) -> Row {
  Row { headings: roster.columns, cells: edition.values }
}

// Reads a condition that makes up the whole of `text`.
pub fn parse(text: Str, roster: Roster) -> Condition {
  claim if succeeds { tests_no_value(result, roster) }
  claim if succeeds {
    every edition in roster.editions {
      result.holds(edition) == condition_at(text, row_of(edition, roster)).holds
    }
  }

  var input = scan.new(text)
  condition = read_from(edit input, roster)
  if not input.is_at_end() { fail input.error("expected 'and' or 'or'") }
  condition
}

// Reads a condition and the blanks after it. A column or a value that isn't in the table is
// refused, since a misspelled one would silently drop a passage from the editions that need it.
pub fn read_from(edit input: scan.Scanner, roster: Roster) -> Condition {
  claim if succeeds { tests_no_value(result, roster) }
  claim if succeeds {
    every edition in roster.editions {
      verdict = condition_at(old input.rest, row_of(edition, roster))
      result.holds(edition) == verdict.holds and input.rest.bytes == after_blanks(verdict.rest)
    }
  }

  var terms = List<Term>()
  loop {
    invariant every edition in roster.editions {
      whole = condition_at(old input.rest, row_of(edition, roster))
      others = condition_at(input.rest, row_of(edition, roster))
      whole.holds == (terms.any(term => term.holds(edition)) or others.holds)
        and whole.rest == others.rest
    }

    terms.push(read_term(edit input, roster))
    if not eat_keyword(edit input, "or") { return Condition { terms } }
  }
}

fn read_term(edit input: scan.Scanner, roster: Roster) -> Term {
  claim if succeeds {
    every clause in result.clauses { not roster.is_value_column(clause.column) }
  }

  claim if succeeds {
    every edition in roster.editions {
      verdict = conjunction_at(old input.rest, row_of(edition, roster))
      result.holds(edition) == verdict.holds and input.rest.bytes == after_blanks(verdict.rest)
    }
  }

  var clauses = List<Clause>()
  loop {
    invariant every edition in roster.editions {
      whole = conjunction_at(old input.rest, row_of(edition, roster))
      others = conjunction_at(input.rest, row_of(edition, roster))
      whole.holds == (clauses.all(clause => clause.holds(edition)) and others.holds)
        and whole.rest == others.rest
    }

    clauses.push(read_clause(edit input, roster))
    if not eat_keyword(edit input, "and") { return Term { clauses } }
  }
}

fn read_clause(edit input: scan.Scanner, roster: Roster) -> Clause {
  claim if succeeds { not roster.is_value_column(result.column) }
  claim if succeeds {
    every edition in roster.editions {
      verdict = test_at(old input.rest, row_of(edition, roster))
      result.holds(edition) == verdict.holds and input.rest.bytes == verdict.rest
    }
  }

  name = read_word(edit input, "a column's name")
  column = roster.column_named(name) else fail input.error("the table has no column '{name}'")
  if roster.is_value_column(column) {
    fail input.error("a condition can't test the value column '{name}'")
  }

  is_unequal = eat_symbol(edit input, "!=")
  if is_unequal or eat_symbol(edit input, "=") {
    value = read_value(edit input, roster, column)
    return Clause { column, values: Set.of([value]), is_negated: is_unequal }
  }

  is_negated = eat_keyword(edit input, "not")
  if not (eat_keyword(edit input, "in") and eat_symbol(edit input, "(")) {
    fail input.error("expected '=', '!=', 'in (' or 'not in (' after '{name}'")
  }

  Clause { column, values: read_list(edit input, roster, column), is_negated }
}

// Reads values with commas between them, and the parenthesis after the last.
fn read_list(edit input: scan.Scanner, roster: Roster, column: Size) -> Set<Text> {
  claim if succeeds {
    every cell: Text {
      verdict = list_at(old input.rest, cell)
      result.has(cell) == verdict.holds and input.rest.bytes == verdict.rest
    }
  }

  var values = Set<Text>()
  loop {
    invariant every cell: Text {
      (whole, others) = (list_at(old input.rest, cell), list_at(input.rest, cell))
      whole.holds == (values.has(cell) or others.holds) and whole.rest == others.rest
    }

    values.add(read_value(edit input, roster, column))
    if eat_symbol(edit input, ",") { continue }
    if not eat_symbol(edit input, ")") { fail input.error("expected ',' or ')'") }
    return values
  }
}

fn read_value(edit input: scan.Scanner, roster: Roster, column: Size) -> Text {
  value = read_word(edit input, "a value")
  if not roster.editions.any(edition => edition.values[column] == value) {
    fail input.error("no edition has '{value}' as its {roster.columns[column]}")
  }

  value
}

const blanks = ascii_set(" \t")
const quote_or_line_end = ascii_set("\"\n")

fn read_word(edit input: scan.Scanner, description: Str) -> Text {
  claim if succeeds {
    result.bytes == word_at(old input.rest).bytes
      and input.rest.bytes == word_at(old input.rest).rest
  }

  if not eat_symbol(edit input, "\"") {
    word = input.eat_until_one_of(delimiters)
    if word.is_empty() { fail input.error("expected {description}") }
    return word
  }

  var quoted = ""
  loop {
    invariant word_at(old input.rest).bytes == quoted.bytes + grammar.quoted_word(input.rest).bytes
    invariant word_at(old input.rest).rest == grammar.quoted_word(input.rest).rest

    quoted.add(input.eat_until_one_of(quote_or_line_end))
    if not input.eat("\"") { fail input.error("a quote isn't closed") }
    if not input.eat("\"") { return quoted }
    quoted.push('"')
  }
}

// Unlike the scanner's own methods, these two never move on to the next line.
pub fn eat_symbol(edit input: scan.Scanner, symbol: Str) -> Bool {
  claim result == (after_symbol(symbol, old input.rest) is not none)
  claim input.rest.bytes == (after_symbol(symbol, old input.rest) else after_blanks(old input.rest))

  input.skip_while(blanks)
  input.eat(symbol)
}

pub fn eat_keyword(edit input: scan.Scanner, keyword: Str) -> Bool {
  claim result == (after_keyword(keyword, old input.rest) is not none)
  claim input.rest.bytes
    == (after_keyword(keyword, old input.rest) else after_blanks(old input.rest))

  input.skip_while(blanks)
  var ahead = copy input
  ahead.eat_until_one_of(delimiters) == keyword and input.eat(keyword)
}
