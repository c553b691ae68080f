import ./helpers { magazines }

const header = "edition,country\na,uk\nb,us\nc,ie\n---\n"

test "the check refuses a wrong text, a wrong table and a branch that nobody reaches" {
  editions = reader.parse(header).roster
  copies: List<Text> = ["A", "B", "B"]
  expect is_faithful(header + `{if country = uk}A{else}B{end}`, editions, copies)
  expect not is_faithful(header + `{if country = us}A{else}B{end}`, editions, copies)
  expect not is_faithful(header + `{if country = uk}A{else}B`, editions, copies)
  expect not is_faithful(
    header.replace("ie", "fr") + `{if country = uk}A{else}B{end}`,
    editions,
    copies,
  )
  for dead in [
    `{if country = uk}A{elif country != uk}B{else}C{end}`,
    `{if country = uk}A{elif edition = a}C{else}B{end}`,
    `{if country = uk}A{if country = us}C{end}{else}B{end}`,
  ] {
    expect not is_faithful(header + dead, editions, copies)
  }
}

test "identical copies need no conditions" {
  text = each("", "\n", "One. Two.\n\n  Three")
  expect fold(reader.parse(header).roster, [text, text, text]) == header + text
}

table Piece | text: Str {
  a         | "A. "
  b         | "B."
  c         | "C\n"
  space     | " "
  newline   | "\n"
  crlf      | "\r\n"
  brace     | "\{"
  tag       | "\{end}"
  marker    | "---\n"
  mark      | "\u{feff}"
}

// A piece, and a bit for each edition that has it.
data Line { piece: Piece, holders: u8 }

fn copies_of(lines: [Line]) -> List<Text> {
  List.filled_by(8, row => {
    lines.filter(line => ((line.holders >> row) & 1) == 1).map(line => line.piece.text).join("")
  })
}

test "expanding gives back copies that are much alike" (lines: List<Line>) {
  expect reader.parse(fold(magazines(), copies_of(lines))).copies() == copies_of(lines)
}

test "expanding gives back any copies" (a: Text, b: Text, c: Text) {
  copies: List<Text> = [a, a + b, c + b + a]
  expect reader.parse(fold(reader.parse(header).roster, copies)).copies() == copies
}

test "a correction that's made once reaches just the editions with that sentence" (
  holders: List<u8>,
) {
  copies = List.filled_by(8, row => {
    var text = ""
    for at, bits in holders {
      if ((bits >> row) & 1) == 1 { text.add("Typo {at}. ") }
    }

    text
  })

  written = fold(magazines(), copies)
  for at, bits in holders {
    expect written.count("Typo {at}.") == if bits == 0 { 0 } else { 1 }
    expect reader.parse(written.replace("Typo {at}.", "Fixed.")).copies()
      == copies.map(text => text.replace("Typo {at}.", "Fixed."))
  }
}
