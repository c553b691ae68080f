// Sets cells in a source's table, and leaves the text below it as the editor wrote it.
import bitset { BitSet }
import ./condition { row_of }
import ./grammar { body_of, meaning_of }
import ./reader
import ./source { Source, expansion_of, tags_for, text_for }
import ./values
import ./writer

// The harm that setting the cells would do to the source.
pub data Harm { message: Text }

// `source` is what was read from `text`. The new source is read back and checked before anyone gets
// it.
pub fn set(text: Str, source: Source, rows: BitSet, column: Size, cell: Str) -> Text {
  // A trait is never refused.
  claim if fails { source.roster.is_value_column(column) }

  // The file has the new table, and then the same bytes as before.
  claim if succeeds {
    roster = source.roster.with_cells(rows, column, cell)
    result.bytes == writer.write_table(roster).bytes + body_of(text)
      and reader.parse(result) returns after
      and after.roster == roster
  }

  // A new value is all that differs in an edition's text, and a new trait changes nothing there.
  claim if succeeds and reader.parse(result) returns after {
    every row, edition in after.roster.editions {
      model = if source.roster.is_value_column(column) {
        edition
      } else {
        source.roster.editions[row]
      }

      meaning_of(result, row_of(edition, after.roster)) == text_for(source.body, model)
        and tags_for(after.body, edition, 0) == tags_for(source.body, model, 0)
    }
  }

  // Whatever is set, an edition that wasn't chosen keeps its text.
  claim if succeeds {
    every row, edition in source.roster.editions {
      if not rows.has(row) {
        meaning_of(result, row_of(edition, source.roster)) == text_for(source.body, edition)
      }
    }
  }

  roster = source.roster.with_cells(rows, column, cell)
  written = writer.write_table(roster) + reader.text_below_table(text)
  after = reader.parse(written) catch mistake {
    // The editor's own table may take more lines than the new one.
    line = mistake.line + text.count("\n") - written.count("\n")
    fail Harm { message: "would break line {line}: {mistake.message}" }
  }

  if after.roster != roster { panic("the new source failed its check") }

  for row, edition in roster.editions {
    // A new value is meant to show at its tags. A new trait mustn't show at all.
    model = if roster.is_value_column(column) { edition } else { source.roster.editions[row] }
    if expansion_of(after.body, edition) != expansion_of(source.body, model) {
      fail Harm {
        message: "would change the text of '{edition.name()}', as a condition tests that column",
      }
    }
  }

  written
}

// Returns a warning for each value that would leave an edition's cell, but stay in its plain text.
pub fn warnings_for(source: Source, rows: BitSet, column: Size, cell: Str) -> List<Text> {
  if not source.roster.is_value_column(column) { return [] }

  var names = Map<Text, List<Text>>()
  for row, edition in source.roster.with_cells(rows, column, cell).editions {
    value = source.roster.editions[row].values[column]
    if value.is_empty() or value == edition.values[column] { continue }
    if values.is_plain_in(value, expansion_of(source.body, edition), edition) {
      names.get_or_insert(value, []).push("'{edition.name()}'")
    }
  }

  heading = source.roster.columns[column]
  names.map((value, it) => "the old {heading}, '{value}', is still plain text in {it.join(", ")}")
}
