// Sets cells in a source's table. The text below it stays as the editor wrote it, unless a new
// trait needs new conditions. The new source is read back and checked before anyone gets it.
//
// Throughout, `source` is what was read from `text`.
import bitset { BitSet }
import system
import ./condition { row_of }
import ./folding
import ./grammar { body_of, meaning_of }
import ./reader
import ./refusal { Refusal }
import ./roster { Edition, Roster }
import ./selection { chosen_rows, is_chosen }
import ./source { Source, expansion_of, tags_for, text_for }
import ./values
import ./writer

// What `set` was asked to do, as it was typed. `matching` is the condition after --where.
pub data Request { heading: Str, value: Str, names: [Text], matching: Text? }

// Returns the new source, and any warnings about it.
pub fn apply(request: Request, text: Str, source: Source) -> (Text, List<Text>) {
  // Each chosen edition gets the value under this heading, and no other cell changes.
  claim if succeeds {
    reader.parse(result.0) returns after
      and after.roster.columns == source.roster.columns
      and after.roster.editions.size == source.roster.editions.size
      and every row, edition in source.roster.editions {
        every at, before in edition.values {
          is_set = source.roster.columns[at] == request.heading
            and is_chosen(edition, request.names, request.matching, source.roster)
          after.roster.editions[row].values[at]
            == if is_set { cell_for(request.heading, request.value) } else { before }
        }
      }
  }

  column = column_for(request.heading, source.roster)
  cell = cell_for(request.heading, request.value)
  rows = chosen_rows(request.names, request.matching, source.roster)
  if source.roster.is_value_column(column) {
    (set_value(text, source, rows, column, cell), warnings_for(source, rows, column, cell))
  } else {
    (set_trait(text, source, rows, column, cell), [])
  }
}

fn column_for(heading: Str, editions: Roster) -> Size {
  column = editions.column_named(heading)
    else fail Refusal { message: "the table has no column '{heading}'" }

  if column == roster.name_column {
    fail Refusal { message: "'{heading}' names the editions, so it can't be set" }
  }

  column
}

// In an argument, bytes that aren't UTF-8 are escaped, and the escapes mustn't get into a cell.
fn cell_for(heading: Str, argument: Str) -> Text {
  typed = system.raw_name_bytes(argument)
  value = typed.utf8() else fail Refusal { message: "the value for '{heading}' isn't UTF-8 text" }
  roster.cell_from(value) else fail Refusal {
    message: "the value for '{heading}' has a line break or a control character",
  }
}

// Refuses a blank value for an edition that reaches the column's tag.
fn set_value(text: Str, source: Source, rows: BitSet, column: Size, cell: Str) -> Text {
  require source.roster.is_value_column(column)
  spec changed = source.roster.with_cells(rows, column, cell)
  claim if succeeds {
    reader.parse(result) returns after and after.roster == changed
  }

  // The file has the new table and then the same bytes as before.
  claim if succeeds {
    result.bytes == writer.write_table(changed).bytes + body_of(text)
  }

  // The new value is all that differs in an edition's text.
  claim if succeeds and reader.parse(result) returns after {
    follows_models(result, after, source, changed.editions)
  }

  claim if succeeds { keeps_others(result, source, rows) }

  roster = source.roster.with_cells(rows, column, cell)
  written = with_table(text, roster)
  after = read_back(written, roster) catch mistake {
    // The editor's own table may take more lines than the new one.
    line = mistake.line + text.count("\n") - written.count("\n")
    heading = roster.columns[column]
    fail Refusal { message: "setting '{heading}' would break line {line}: {mistake.message}" }
  }

  if not expands_alike(after, source, roster.editions) {
    panic("a new value changed more than its tags")
  }

  written
}

// Writes the source anew if its conditions wouldn't give the editions their texts any more.
fn set_trait(text: Str, source: Source, rows: BitSet, column: Size, cell: Str) -> Text {
  require not source.roster.is_value_column(column)
  spec changed = source.roster.with_cells(rows, column, cell)

  // A trait is never refused.
  claim succeeds and reader.parse(result) returns after and after.roster == changed

  // The file has the new table and then the same bytes as before, if those can be read with it and
  // still give each edition its text and tags.
  claim if reader.parse(with_table(text, changed)) returns kept
      and every row, edition in changed.editions {
        expansion_of(kept.body, edition) == expansion_of(source.body, source.roster.editions[row])
      } {
    result.bytes == writer.write_table(changed).bytes + body_of(text)
  }

  // The new trait changes nothing in an edition's text.
  claim if reader.parse(result) returns after {
    follows_models(result, after, source, source.roster.editions)
  }

  claim keeps_others(result, source, rows)

  roster = source.roster.with_cells(rows, column, cell)
  written = with_table(text, roster)
  earlier = source.roster.editions
  is_harmless = expands_alike(read_back(written, roster), source, earlier) catch _ { false }
  if is_harmless { written } else { folding.simplify_for(source, roster) }
}

// `after` was read from `written`. It gives each edition the text and the value tags that `before`
// gives the model in the same row.
spec fn follows_models(written: Str, after: Source, before: Source, models: [Edition]) -> Bool {
  every row, edition in after.roster.editions {
    meaning_of(written, row_of(edition, after.roster)) == text_for(before.body, models[row])
      and tags_for(after.body, edition, 0) == tags_for(before.body, models[row], 0)
  }
}

// An edition that isn't in these rows keeps its text.
spec fn keeps_others(written: Str, before: Source, rows: BitSet) -> Bool {
  every row, edition in before.roster.editions {
    if not rows.has(row) {
      meaning_of(written, row_of(edition, before.roster)) == text_for(before.body, edition)
    }
  }
}

fn with_table(text: Str, roster: Roster) -> Text {
  writer.write_table(roster) + reader.text_below_table(text)
}

fn read_back(written: Str, roster: Roster) -> Source {
  after = reader.parse(written)
  if after.roster != roster { panic("the new table failed its check") }
  after
}

// Returns true if `after` gives each edition what `before` gives the model in the same row.
fn expands_alike(after: Source, before: Source, models: [Edition]) -> Bool {
  claim if result {
    every row, edition in after.roster.editions {
      text_for(after.body, edition) == text_for(before.body, models[row])
        and tags_for(after.body, edition, 0) == tags_for(before.body, models[row], 0)
    }
  }

  every row, edition in after.roster.editions {
    expansion_of(after.body, edition) == expansion_of(before.body, models[row])
  }
}

// Returns a warning for each value that would leave an edition's cell, but stay in its plain text.
fn warnings_for(source: Source, rows: BitSet, column: Size, cell: Str) -> List<Text> {
  var names = Map<Text, List<Text>>()
  for row, edition in source.roster.with_cells(rows, column, cell).editions {
    value = source.roster.editions[row].values[column]
    if value.is_empty() or value == edition.values[column] { continue }
    if values.is_plain_in(value, expansion_of(source.body, edition), edition) {
      names.get_or_insert(value, []).push("'{edition.name()}'")
    }
  }

  heading = source.roster.columns[column]
  names.map((value, it) => "the old {heading}, '{value}', is still plain text in {it.join(", ")}")
}
