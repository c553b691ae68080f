// The table of editions: a row for each, with its name in the first column and its traits and
// values in the others. Other modules refer to an edition by its row, and to a cell by its column.
import bitset { BitSet }
import csv
import unicode

pub const name_column = 0

// This line ends the table at the top of a source, so no edition can have it as its name.
pub const end_marker = "---"

pub data Edition { values: List<Text> }

pub fn Edition.name(self) -> Str { @values[name_column] }

pub type Roster { pub readonly columns: List<Text>, pub readonly editions: List<Edition> }
  // There's at least one edition, and each has a value in every column.
  claim not @columns.is_empty() and not @editions.is_empty()
  claim every edition in @editions { edition.values.size == @columns.size }
  // No two columns share a name, and nor do two editions.
  claim all_differ(@columns)
  claim names_differ(@editions)

spec fn all_differ(names: [Text]) -> Bool {
  every later in 0..names.size {
    every earlier in 0..later { names[earlier] != names[later] }
  }
}

spec fn names_differ(editions: [Edition]) -> Bool {
  every later in 0..editions.size {
    every earlier in 0..later {
      editions[earlier].values.get(name_column) != editions[later].values.get(name_column)
    }
  }
}

// A mistake in a table or a source.
pub data Mistake { line: Int, message: Text }

pub fn parse(text: Str) -> Roster {
  var reader = csv.reader(text, ',')
  columns = next_row(edit reader) else fail Mistake { line: 1, message: "the table is empty" }
  if problem_with_columns(columns) is some(message) { fail Mistake { line: reader.line, message } }

  var editions = List<Edition>(), taken = Set<Text>()
  while next_row(edit reader) is some(values) {
    invariant names_differ(editions)
    invariant every edition in editions {
      edition.values.size == columns.size and taken.has(unicode.name_key(edition.name()))
    }

    if problem_with_row(values, columns.size, edit taken) is some(message) {
      fail Mistake { line: reader.line, message }
    }

    editions.push(Edition { values })
  }

  if editions.is_empty() {
    fail Mistake { line: 1, message: "the table has no editions" }
  }

  Roster { columns, editions }
}

fn next_row(edit reader: csv.Reader) -> List<Text>? {
  has_row = reader.next() catch e { fail Mistake { line: e.line, message: "{e.kind.message()}" } }
  if not has_row { return none }

  var cells = List<Text>()
  for text in reader.row {
    cell = cell_from(text) else fail Mistake {
      line: reader.line,
      message: "a cell has a line break or a control character",
    }

    cells.push(cell)
  }

  cells
}

// Returns the text trimmed, or none if it has a character that no cell may hold.
pub fn cell_from(text: Str) -> Text? {
  if text.bytes.any(byte => byte < ' ' and byte != '\t') { none } else { unicode.trim(text) }
}

fn problem_with_columns(columns: [Text]) -> Text? {
  claim if result is none { all_differ(columns) }

  var seen = Set<Text>()
  for column in columns {
    if column.is_empty() or column == end_marker { return "a column has no name" }
    if not seen.add(column) { return "two columns are called '{column}'" }
  }

  none
}

// An edition's name is also the name of its file. Some disks ignore case, so names do too.
fn problem_with_row(values: [Text], column_count: Size, edit taken: Set<Text>) -> Text? {
  if values.size != column_count {
    return "expected {column_count.with_noun("cell", "cells")}, but found {values.size}"
  }

  name = values[name_column]
  if name.is_empty() { return "an edition has no name" }
  if name[0] is '.' | '-' or name.has('/') or name.has('\\') {
    return "an edition's name can't have a slash, or begin with a dot or a dash: '{name}'"
  }

  if not taken.add(unicode.name_key(name)) { return "two editions are called '{name}'" }
  none
}

pub fn Roster.to_csv(self) -> Text {
  var writer = csv.Writer.for_programs(',', line_ending: :lf)
  writer.write_row(@columns)
  for edition in @editions { writer.write_row(edition.values) }
  writer.take_text()
}

// Returns the rows of the editions that pass a test.
pub fn Roster.rows_where(self, passes: fn(Edition) -> Bool) -> BitSet {
  var rows = BitSet.new()
  for row, edition in @editions {
    if passes(edition) { rows.add(row) }
  }

  rows
}

pub fn Roster.all_rows(self) -> BitSet {
  claim every row in 0..@editions.size { result.has(row) }

  BitSet.new().complement(@editions.size)
}

// Returns the rows of the editions that have this value in this column.
pub fn Roster.rows_with(self, column: Size, value: Str) -> BitSet {
  claim every row, edition in @editions {
    result.has(row) == (edition.values.get(column) is some(cell) and cell == value)
  }

  @rows_where(edition => edition.values[column] == value)
}

pub fn Roster.column_named(self, name: Str) -> Size? { @columns.find_where(it => it == name) }

// This column, if there is one, says which magazine an edition belongs to.
pub fn Roster.title_column(self) -> Size? {
  @columns.find_where(column => column.equals_no_case_ascii("title"))
}

// A value column holds text for value tags, such as a price. No condition may test one.
pub fn Roster.is_value_column(self, column: Size) -> Bool {
  column != name_column and @columns.get(column) is some(heading) and is_value_heading(heading)
}

pub fn Roster.value_column_named(self, heading: Str) -> Size? {
  column = try @column_named(heading)
  if @is_value_column(column) { column } else { none }
}

pub fn Roster.value_columns(self) -> List<Size> {
  List.filled_by(@columns.size, column => Size(column)).filter(column => @is_value_column(column))
}

fn is_value_heading(heading: [u8]) -> Bool {
  heading.size > 1
    and heading[0] == '$'
    and heading[1..].all(byte => byte.is_letter() or byte.is_digit() or byte == '_')
}

pub fn Roster.editions_in(self, rows: BitSet) -> List<read Edition> {
  from self
  claim every row, edition in @editions {
    if rows.has(row) { result.has(edition) }
  }

  claim if every row in 0..@editions.size { rows.has(row) } { result == @editions }

  var editions = List<read Edition>()
  for row, edition in @editions {
    if rows.has(row) { editions.push(edition) }
  }

  editions
}

// Returns the roster without these rows, or none if that would leave it empty.
pub fn Roster.without(self, rows: BitSet) -> Roster? {
  claim (result is none) == every row in 0..@editions.size { rows.has(row) }
  claim if result is some(survivors) {
    survivors.columns == @columns and survivors.editions == editions_outside(@editions, rows)
  }

  var editions = List<Edition>()
  for row, edition in @editions {
    invariant editions == editions_outside(@editions[..row], rows)

    if not rows.has(row) { editions.push(edition) }
  }

  if editions.is_empty() { none } else { Roster { columns: @columns, editions } }
}

// The editions that aren't in these rows, in their order.
pub spec fn editions_outside(editions: [Edition], rows: BitSet) -> [Edition] {
  range_list(0, editions.size).filter(row => not rows.has(row)).map(row => editions[row])
}

// Returns the roster with `cell` in this column of these rows.
pub fn Roster.with_cells(self, rows: BitSet, column: Size, cell: Str) -> Roster {
  require name_column < column < @columns.size
  claim result.columns == @columns and result.editions.size == @editions.size
  claim every row, edition in @editions {
    every at, before in edition.values {
      result.editions[row].values[at] == if rows.has(row) and at == column { cell } else { before }
    }
  }

  var editions = copy @editions
  for row in 0..editions.size {
    if rows.has(row) { editions[row].values[column] = cell }
  }

  Roster { columns: @columns, editions }
}

// Why two tables can't be joined.
pub data Clash { message: Text }

// Returns this roster with the newcomers at its end. Their columns may be in another order.
pub fn Roster.joined(self, newcomers: Roster) -> Roster {
  claim succeeds == can_join(self, newcomers)
  claim if succeeds { is_join(result, self, newcomers) }

  if Set.of(newcomers.columns) != Set.of(@columns)
      or newcomers.columns[name_column] != @columns[name_column] {
    fail Clash { message: "the table needs the source's columns: {@columns.join(", ")}" }
  }

  order = @columns.map(name => newcomers.column_named(name) else panic("the columns are the same"))
  taken = Set.of(@editions.map(edition => unicode.name_key(edition.name())))
  var editions = copy @editions
  for edition in newcomers.editions {
    if taken.has(unicode.name_key(edition.name())) {
      fail Clash { message: "the source already has an edition called '{edition.name()}'" }
    }

    editions.push(Edition { values: order.map(column => edition.values[column]) })
  }

  Roster { columns: @columns, editions }
}

// The tables have the same columns, the same one first, and no name in common.
pub spec fn can_join(earlier: Roster, newcomers: Roster) -> Bool {
  (every heading in earlier.columns { newcomers.columns.has(heading) })
    and (every heading in newcomers.columns { earlier.columns.has(heading) })
    and earlier.columns[0] == newcomers.columns[0]
    and every newcomer in newcomers.editions {
      every edition in earlier.editions {
        unicode.name_key(edition.name()) != unicode.name_key(newcomer.name())
      }
    }
}

// The earlier editions are as they were. The newcomers follow in their order, and each of their
// values is under the heading that it had.
pub spec fn is_join(joined: Roster, earlier: Roster, newcomers: Roster) -> Bool {
  joined.columns == earlier.columns
    and joined.editions.size == earlier.editions.size + newcomers.editions.size
    and joined.editions[..earlier.editions.size] == earlier.editions
    and every at, newcomer in newcomers.editions {
      every column, heading in joined.columns {
        any theirs in 0..newcomers.columns.size {
          newcomers.columns[theirs] == heading
            and newcomer.values[theirs]
              == joined.editions[earlier.editions.size + at].values[column]
        }
      }
    }
}
