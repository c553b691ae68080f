test "a table is read with its cells trimmed, as a spreadsheet or a person writes it" {
  roster = parse("\u{feff}edition, country\r\ngarden-uk, uk\r\n\r\nyachts,\"Korea, South\"\r\n")
  expect roster.columns == ["edition", "country"]
  expect roster.editions.map(edition => copy edition.name()) == ["garden-uk", "yachts"]
  expect roster.rows_with(1, "Korea, South").list() == [1]
  expect roster.all_rows().list() == [0, 1]
  expect roster.column_named("country") == 1
  expect roster.to_csv() == "edition,country\ngarden-uk,uk\nyachts,\"Korea, South\"\n"
}

fn mistake_in(text: Str) -> Text {
  _ = parse(text) catch e { return "{e.line}: {e.message}" }
  "none"
}

test "a mistake is reported with its line" {
  expect mistake_in("") == "1: the table is empty"
  expect mistake_in("edition,country\n") == "1: the table has no editions"
  expect mistake_in("edition,,format\na,b,c") == "1: a column has no name"
  expect mistake_in("edition,x,x\na,b,c") == "1: two columns are called 'x'"
  expect mistake_in("edition,x\na,b\nc") == "3: expected 2 cells, but found 1"
  expect mistake_in("edition,x\n,b") == "2: an edition has no name"
  expect mistake_in("edition\nuk\nus\nUK") == "4: two editions are called 'UK'"
  expect mistake_in("edition,x\na,\"b\nc\"") == "2: a cell has a line break or a control character"
  expect mistake_in("edition,x\na,\"b").starts_with("2: ")
}

test "an edition's name can't lead out of a folder, or end the table" {
  name = each("..", "a/b", "a\\b", "---")
  expect mistake_in("edition\n{name}")
    == "2: an edition's name can't have a slash, or begin with a dot or a dash: '{name}'"
}

test "a table that's accepted reads back the same" (column: Text, name: Text, value: Text) {
  var writer = csv.Writer.for_programs(',')
  writer.write_row([column, "trait"])
  writer.write_row([name, value])
  roster = parse(writer.take_text()) catch _ { return }
  expect parse(roster.to_csv()) == roster
}

test "leaving out rows keeps the others, in order" {
  roster = parse("edition,x\na,1\nb,2\nc,3\nd,4\n")
  expect roster.without(BitSet.of([0, 2, 9]))?.to_csv() == "edition,x\nb,2\nd,4\n"
  expect roster.without(BitSet.new()) == roster
  expect roster.without(roster.all_rows()) is none
}

test "setting cells changes one column of the chosen rows" {
  roster = parse("edition,x,y\na,1,2\nb,3,4\nc,5,6\n")
  expect roster.with_cells(BitSet.of([0, 2]), 1, "7,8").to_csv()
    == "edition,x,y\na,\"7,8\",2\nb,3,4\nc,\"7,8\",6\n"
  expect roster.with_cells(roster.all_rows(), 2, "").to_csv() == "edition,x,y\na,1,\nb,3,\nc,5,\n"
}

test "a cell is trimmed, and has no control character but a tab" {
  expect cell_from("\u{a0}\t a\tb ") == "a\tb"
  expect cell_from(" ") == ""
  expect cell_from(each("a\nb", "a\n", "\ra", "a\u{1b}")) is none
}

test "a cell that's set reads back the same" (text: Text) {
  cell = cell_from(text) else return
  roster = parse("edition,x,y\na,1,2\n").with_cells(BitSet.of([0]), each(1, 2), cell)
  expect parse(roster.to_csv()) == roster
}

// Swapping two columns wouldn't tell an order from its inverse, so this rotates three.
test "newcomers' traits go under their own headings" {
  roster = parse("edition,x,y,z\na,x1,y1,z1\n")
  newcomers = parse("edition,y,z,x\nc,y2,z2,x2\nb,y3,z3,x3\n")
  expect roster.joined(newcomers).to_csv() == "edition,x,y,z\na,x1,y1,z1\nc,x2,y2,z2\nb,x3,y3,z3\n"
}

test "a newcomer can't have a name that differs only in case, or one more column" {
  newcomers = parse(each("edition,x\nb,1\nÉ,2\n", "edition,x,y\nb,1,2\n"))
  expect parse("edition,x\né,1\n").joined(newcomers) fails Clash { .. }
}

test "a value column comes after the first, and has a $ and then ASCII letters, digits or _" {
  roster = parse("$id,$price,$A_1,$9,$,$a-b,$é,$a b,price,a$b,$$a\nx,,,,,,,,,,\n")
  for column in 0..roster.columns.size {
    expect roster.is_value_column(column) == (1 <= column <= 3)
  }
}
