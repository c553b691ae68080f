// Drawn sources and changes, against a model that knows no conditions but `=` and `!=`.
import ./folding

table Cell | text: Str | in_table: Str {
  blank    | ""        | ""
  one      | "1"       | "1"
  comma    | "1,2"     | `"1,2"`
}

// The columns after the first. Only traits are tested.
table Heading | column: Size {
  x           | 1
  y           | 2
  price       | 3
}

type Cells = [Cell; 3]
type Rows = [Cells; 3]
type Pick = Int where 0 <= it <= 2

// A line that's for the editions which have, or lack, the trait of the edition in row `like`.
data Line { tests_y: Bool, like: Pick, is_negated: Bool, has_price: Bool }

type Lines = List<Line> where it.size <= 3

fn Line.tested(self, cells: Cells) -> Cell {
  cells[if @tests_y { 1 } else { 0 }]
}

fn Line.is_for(self, cells: Cells, first_rows: Rows) -> Bool {
  (@tested(cells) == @tested(first_rows[@like])) != @is_negated
}

fn source_with(rows: Rows, lines: [Line], first_rows: Rows) -> Text {
  var text = "edition,x,y,$price\n"
  for row, cells in rows {
    text.add("e{row},{cells.map(it => it.in_table).join(",")}\n")
  }

  text.add("---\n")
  for at, line in lines {
    heading = if line.tests_y { "y" } else { "x" }
    operator = if line.is_negated { "!=" } else { "=" }
    price = if line.has_price { `{$price}` } else { "" }
    value = line.tested(first_rows[line.like]).text
    text.add(" \{if {heading}{operator}\"{value}\"}\nLine {at}.{price}\n\{end}\n")
  }

  text
}

// The new table, with each line under the names of the editions that had it.
fn source_by_names(rows: Rows, lines: [Line], first_rows: Rows) -> Text {
  var text = source_with(rows, [], first_rows)
  for at, line in lines {
    names = [0, 1, 2].filter(row => line.is_for(first_rows[row], first_rows)).map(row => "e{row}")
    if names.is_empty() { continue }
    price = if line.has_price { `{$price}` } else { "" }
    text.add("\{if edition in ({names.join(", ")})}\nLine {at}.{price}\n\{end}\n")
  }

  text
}

fn reaches_blank(rows: Rows, lines: [Line], first_rows: Rows) -> Bool {
  rows.any(cells => {
    cells[2] is :blank and lines.any(line => line.has_price and line.is_for(cells, first_rows))
  })
}

test "each edition keeps its lines, and the layout stays just if its conditions still do" (
  before: Rows,
  lines: Lines,
  chosen: [Bool; 3],
  heading: Heading,
  cell: Cell,
) {
  if reaches_blank(before, lines, before) { return }

  var after = before, rows = BitSet.new()
  for row in 0..3 {
    if chosen[row] {
      rows.add(row)
      after[row][heading.column - 1] = cell
    }
  }

  is_harmless = not reaches_blank(after, lines, before) and lines.all(line => {
    after.any(cells => line.tested(cells) == line.tested(before[line.like]))
      and [0, 1, 2].all(row => line.is_for(after[row], before) == line.is_for(before[row], before))
  })

  text = source_with(before, lines, before)
  source = reader.parse(text)
  if heading is :price {
    if is_harmless {
      expect set_value(text, source, rows, heading.column, cell.text)
        == source_with(after, lines, before)
    } else {
      expect set_value(text, source, rows, heading.column, cell.text) fails Refusal { .. }
    }

    return
  }

  written = set_trait(text, source, rows, heading.column, cell.text)
  if is_harmless {
    expect written == source_with(after, lines, before)
  } else {
    expect reader.parse(written).tagged_copies() == source.tagged_copies()
    expect written == folding.simplify(reader.parse(source_by_names(after, lines, before)))
  }
}
