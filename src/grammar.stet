// What the text of a source means for one edition, byte by byte, as README.md gives it. The reader
// is proved against this, so it has to stay apart from the code: it shares no function or constant
// with it, and builds no conditions or branches.
//
// A function here takes the text from some point on, and returns what's left after the part that it
// reads. What it makes of a malformed text doesn't matter, since the reader refuses those.

// An edition's row of the table.
pub spec data Row { headings: [Text], cells: [Text] }

pub spec fn cell_under(heading: [u8], row: Row) -> [u8] {
  column = row.headings.find_where(it => it.bytes == heading) else return []
  if row.cells.get(column) is some(cell) { cell.bytes } else { [] }
}

// ## Words

pub spec fn after_blanks(text: [u8]) -> [u8] {
  claim result.size <= text.size

  text[(text.find_where(byte => byte is not ' ' | '\t') else text.size)..]
}

pub proof fn blanks_are_skipped_once(text: [u8]) {
  about after_blanks
  claim after_blanks(after_blanks(text)) == after_blanks(text)
}

pub spec fn ends_word(byte: u8) -> Bool {
  byte is ' ' | '\t' | '\r' | '\n' | '=' | '!' | '(' | ')' | ',' | '"' | '{' | '}'
}

pub spec fn bare_word(text: [u8]) -> [u8] {
  claim result.is_prefix_of(text)

  text[..(text.find_where(byte => ends_word(byte)) else text.size)]
}

pub spec fn after_symbol(symbol: [u8], text: [u8]) -> [u8]? {
  claim if result is some(rest) { rest.size + symbol.size <= text.size }

  if symbol.is_prefix_of(after_blanks(text)) { after_blanks(text)[symbol.size..] } else { none }
}

pub spec fn after_keyword(keyword: [u8], text: [u8]) -> [u8]? {
  claim if result is some(rest) { rest.size + keyword.size <= text.size }

  if bare_word(after_blanks(text)) == keyword { after_blanks(text)[keyword.size..] } else { none }
}

pub spec data Word { bytes: [u8], rest: [u8] }

pub spec fn word_at(text: [u8]) -> Word {
  claim result.rest.size <= text.size

  if after_symbol("\"", text) is some(inside) { return quoted_word(inside) }
  bytes = bare_word(after_blanks(text))
  Word { bytes, rest: after_blanks(text)[bytes.size..] }
}

// `text` begins inside the quotes, where two quotes stand for one.
pub spec fn quoted_word(text: [u8]) -> Word {
  claim result.rest.size <= text.size

  quote = text.find_where(byte => byte == '"') else return Word { bytes: text, rest: [] }
  if text.get(quote + 1) != '"' {
    return Word { bytes: text[..quote], rest: text[quote + 1..] }
  }

  more = quoted_word(text[quote + 2..])
  Word { bytes: text[..quote + 1] + more.bytes, rest: more.rest }
}

// ## Conditions

pub spec data Verdict { holds: Bool, rest: [u8] }

// `a = 1 or b = 2 and c = 3`
pub spec fn condition_at(text: [u8], row: Row) -> Verdict {
  claim result.rest.size <= text.size

  first = conjunction_at(text, row)
  rest = after_keyword("or", first.rest) else return first
  others = condition_at(rest, row)
  Verdict { holds: first.holds or others.holds, rest: others.rest }
}

// `b = 2 and c = 3`
pub spec fn conjunction_at(text: [u8], row: Row) -> Verdict {
  claim result.rest.size <= text.size

  first = test_at(text, row)
  rest = after_keyword("and", first.rest) else return first
  others = conjunction_at(rest, row)
  Verdict { holds: first.holds and others.holds, rest: others.rest }
}

// `a = 1`, `a != 1`, `a in (1, 2)` or `a not in (1, 2)`
pub spec fn test_at(text: [u8], row: Row) -> Verdict {
  claim result.rest.size <= text.size

  heading = word_at(text)
  cell = cell_under(heading.bytes, row)
  if after_symbol("!=", heading.rest) is some(rest) {
    Verdict { holds: word_at(rest).bytes != cell, rest: word_at(rest).rest }
  } else if after_symbol("=", heading.rest) is some(rest) {
    Verdict { holds: word_at(rest).bytes == cell, rest: word_at(rest).rest }
  } else if after_keyword("not", heading.rest) is some(rest) {
    Verdict { holds: not membership_at(rest, cell).holds, rest: membership_at(rest, cell).rest }
  } else {
    membership_at(heading.rest, cell)
  }
}

// `in (1, 2)`
pub spec fn membership_at(text: [u8], cell: [u8]) -> Verdict {
  claim result.rest.size <= text.size

  list_at(after_symbol("(", after_keyword("in", text) else []) else [], cell)
}

// `1, 2)`
pub spec fn list_at(text: [u8], cell: [u8]) -> Verdict {
  claim result.rest.size <= text.size

  first = word_at(text)
  if after_symbol(",", first.rest) is some(rest) {
    Verdict {
      holds: first.bytes == cell or list_at(rest, cell).holds,
      rest: list_at(rest, cell).rest,
    }
  } else {
    Verdict { holds: first.bytes == cell, rest: after_symbol(")", first.rest) else [] }
  }
}

// ## Tags and text

// `{if …}` opens a choice and begins its first branch. A branch says whether the edition meets its
// condition, and every edition meets `{else}`. A value tag has its column, and the edition's cell.
pub spec type Piece = byte(u8) | value(Int?, [u8]) | opening | branch(Bool) | closing

pub spec data TagRead { pieces: [Piece], rest: [u8] }

// `text` begins just after the tag's opening brace.
pub spec fn tag_at(text: [u8], row: Row) -> TagRead {
  claim result.rest.size <= text.size

  if text.first() == '}' {
    TagRead { pieces: [], rest: text[1..] }
  } else if text.first() == '$' {
    heading = bare_word(text)
    column = row.headings.find_where(it => it.bytes == heading)
    TagRead {
      pieces: [:value(column, cell_under(heading, row))],
      rest: text[min(heading.size + 1, text.size)..],
    }
  } else if after_keyword("if", text) is some(rest) {
    closed([:opening, :branch(condition_at(rest, row).holds)], condition_at(rest, row).rest)
  } else if after_keyword("elif", text) is some(rest) {
    closed([:branch(condition_at(rest, row).holds)], condition_at(rest, row).rest)
  } else if after_keyword("else", text) is some(rest) {
    closed([:branch(true)], rest)
  } else {
    closed([:closing], after_keyword("end", text) else [])
  }
}

spec fn closed(pieces: [Piece], rest: [u8]) -> TagRead {
  TagRead { pieces, rest: after_symbol("}", rest) else [] }
}

pub spec fn is_padding(byte: u8) -> Bool { byte is ' ' | '\t' | '\r' }

pub spec fn after_padding(text: [u8]) -> [u8] {
  claim result.size <= text.size

  text[(text.find_where(byte => not is_padding(byte)) else text.size)..]
}

pub spec fn begins_with_tag(text: [u8]) -> Bool { text.get(0) == '{' and text.get(1) != '{' }

// Returns the next line and on, if this one has only padding left.
pub spec fn after_line_end(text: [u8]) -> [u8]? {
  claim if result is some(rest) { rest.size <= text.size }

  rest = after_padding(text)
  if rest.is_empty() { rest } else if rest[0] == '\n' { rest[1..] } else { none }
}

// Reads a whole line, if it has one tag and otherwise only padding. A value tag counts as text.
pub spec fn lone_tag_at(line: [u8], row: Row) -> TagRead? {
  claim if result is some(tag) { tag.rest.size < line.size }

  if not begins_with_tag(after_padding(line)) or after_padding(line).get(1) == '$' { return none }
  tag = tag_at(after_padding(line)[1..], row)
  TagRead { pieces: tag.pieces, rest: try after_line_end(tag.rest) }
}

pub spec fn pieces_of(text: [u8], starts_line: Bool, row: Row) -> [Piece] {
  decreases text.size

  first = text.first() else return []
  if starts_line and lone_tag_at(text, row) is some(tag) {
    tag.pieces + pieces_of(tag.rest, true, row)
  } else if begins_with_tag(text) {
    tag_at(text[1..], row).pieces + pieces_of(tag_at(text[1..], row).rest, false, row)
  } else if first == '{' {
    [Piece.byte('{')] + pieces_of(text[2..], false, row)
  } else {
    [Piece.byte(first)] + pieces_of(text[1..], first == '\n', row)
  }
}

// ## Choices

// An edition is keeping text, or seeking a branch that fits it, or has had its branch and is
// skipping the others. The number counts the inner choices that are open in the skipped text.
pub spec type Mode = keeping | seeking(Int) | skipping(Int)

pub spec fn mode_after(piece: Piece, mode: Mode) -> Mode {
  match (mode, piece) {
    (:keeping, :opening) => :seeking(0)
    (:seeking(0), :branch(true)) => :keeping
    (:keeping, :branch(_)) => :skipping(0)
    (:seeking(0) | :skipping(0), :closing) => :keeping
    (:seeking(inner), :opening) => :seeking(inner + 1)
    (:seeking(inner), :closing) => :seeking(inner - 1)
    (:skipping(inner), :opening) => :skipping(inner + 1)
    (:skipping(inner), :closing) => :skipping(inner - 1)
    else => mode
  }
}

pub spec fn kept_bytes(pieces: [Piece], mode: Mode) -> [u8] {
  first = pieces.first() else return []
  later = kept_bytes(pieces[1..], mode_after(first, mode))
  match (mode, first) {
    (:keeping, :byte(byte)) => [byte] + later
    (:keeping, :value(_, cell)) => cell + later
    else => later
  }
}

// ## A whole source

// All that follows the first line of `---`.
pub spec fn body_of(source: [u8]) -> [u8] {
  line_end = source.find_where(byte => byte == '\n') else return []
  rest = source[line_end + 1..]
  if source[..line_end].trim() == "---" { rest } else { body_of(rest) }
}

// The text that a source's bytes give the edition in this row.
pub spec fn meaning_of(source: [u8], row: Row) -> [u8] {
  kept_bytes(pieces_of(body_of(source), true, row), :keeping)
}
