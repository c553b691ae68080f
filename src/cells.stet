// Sets cells in a source's table. The text below it stays as the editor wrote it, unless a new
// trait needs new conditions.
import bitset { BitSet }
import ./condition { row_of }
import ./folding
import ./grammar { body_of, meaning_of }
import ./reader
import ./roster { Roster }
import ./source { Source, expansion_of, tags_for, text_for }
import ./values
import ./writer

// The harm that setting the cells would do to the source.
pub data Harm { message: Text }

// `source` is what was read from `text`. The new source is read back and checked before anyone gets
// it.
pub fn set(text: Str, source: Source, rows: BitSet, column: Size, cell: Str) -> Text {
  // A trait is never refused.
  claim if fails { source.roster.is_value_column(column) }

  claim if succeeds {
    reader.parse(result) returns after
      and after.roster == source.roster.with_cells(rows, column, cell)
  }

  // The file has the new table and then the same bytes as before, for any value, and for a trait
  // that those bytes can be read with, if they still give each edition its text and tags.
  claim if succeeds {
    roster = source.roster.with_cells(rows, column, cell)
    is_harmless = reader.parse(with_table(text, roster)) returns kept
      and every row, edition in roster.editions {
        expansion_of(kept.body, edition) == expansion_of(source.body, source.roster.editions[row])
      }

    if source.roster.is_value_column(column) or is_harmless {
      result.bytes == writer.write_table(roster).bytes + body_of(text)
    }
  }

  // A new value is all that differs in an edition's text, and a new trait changes nothing there.
  claim if succeeds and reader.parse(result) returns after {
    every row, edition in after.roster.editions {
      model = if source.roster.is_value_column(column) {
        edition
      } else {
        source.roster.editions[row]
      }

      meaning_of(result, row_of(edition, after.roster)) == text_for(source.body, model)
        and tags_for(after.body, edition, 0) == tags_for(source.body, model, 0)
    }
  }

  // Whatever is set, an edition that wasn't chosen keeps its text.
  claim if succeeds {
    every row, edition in source.roster.editions {
      if not rows.has(row) {
        meaning_of(result, row_of(edition, source.roster)) == text_for(source.body, edition)
      }
    }
  }

  roster = source.roster.with_cells(rows, column, cell)
  is_trait = not roster.is_value_column(column)
  written = with_table(text, roster)
  after = reader.parse(written) catch mistake {
    if is_trait { return folding.with_traits(source, roster) }

    // The editor's own table may take more lines than the new one.
    line = mistake.line + text.count("\n") - written.count("\n")
    fail Harm { message: "would break line {line}: {mistake.message}" }
  }

  if after.roster != roster { panic("the new source failed its check") }

  for row, edition in roster.editions {
    // A new value is meant to show at its tags. A new trait mustn't show at all.
    model = if is_trait { source.roster.editions[row] } else { edition }
    if expansion_of(after.body, edition) != expansion_of(source.body, model) {
      if is_trait { return folding.with_traits(source, roster) }
      panic("the new source failed its check")
    }
  }

  written
}

fn with_table(text: Str, roster: Roster) -> Text {
  writer.write_table(roster) + reader.text_below_table(text)
}

// Returns a warning for each value that would leave an edition's cell, but stay in its plain text.
pub fn warnings_for(source: Source, rows: BitSet, column: Size, cell: Str) -> List<Text> {
  if not source.roster.is_value_column(column) { return [] }

  var names = Map<Text, List<Text>>()
  for row, edition in source.roster.with_cells(rows, column, cell).editions {
    value = source.roster.editions[row].values[column]
    if value.is_empty() or value == edition.values[column] { continue }
    if values.is_plain_in(value, expansion_of(source.body, edition), edition) {
      names.get_or_insert(value, []).push("'{edition.name()}'")
    }
  }

  heading = source.roster.columns[column]
  names.map((value, it) => "the old {heading}, '{value}', is still plain text in {it.join(", ")}")
}
