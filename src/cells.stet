// Sets cells in a source's table, and leaves the text below it as the editor wrote it.
import bitset { BitSet }
import ./reader
import ./source { Source, expansion_of }
import ./writer

// The harm that setting the cells would do to the source.
pub data Harm { message: Text }

// `source` is what was read from `text`. The new source is read back and checked before anyone gets
// it.
pub fn set(text: Str, source: Source, rows: BitSet, column: Size, cell: Str) -> Text {
  roster = source.roster.with_cells(rows, column, cell)
  written = writer.write_table(roster) + reader.text_below_table(text)
  after = reader.parse(written) catch mistake {
    // The editor's own table may take more lines than the new one.
    line = mistake.line + text.count("\n") - written.count("\n")
    fail Harm { message: "would break line {line}: {mistake.message}" }
  }

  if after.roster != roster { panic("the new source failed its check") }

  for row, edition in roster.editions {
    // A new value is meant to show at its tags. A new trait mustn't show at all.
    model = if roster.is_value_column(column) { edition } else { source.roster.editions[row] }
    if expansion_of(after.body, edition) != expansion_of(source.body, model) {
      fail Harm {
        message: "would change the text of '{edition.name()}', as a condition tests that column",
      }
    }
  }

  written
}
