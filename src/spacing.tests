import ./align
import ./arrange { arrange }
import ./helpers { shown }

fn laid_out(texts: [Text]) -> List<Passage> {
  var alignment = List<Passage>()
  for edition, text in texts {
    alignment = align.with_edition(alignment, edition, sentences.sentences_of(text))
  }

  with_spacing(arrange(alignment, texts.size), texts)
}

// Spaces are shown as _ and line breaks as /.
fn sketch(texts: [Text]) -> Text {
  shown(laid_out(texts).map(it => Passage { ..it, text: it.text.replace(" ", "_") }))
    .replace("\n", "/")
}

test "a sentence takes the space after it" {
  expect sketch(["A. B. C.\n", "A. C.\n"]) == "A._01 B._0 C./01"
}

test "a sentence at the end of a line takes the space before it" {
  expect sketch(["A. B.\n\nC.", "A.\n\nC."]) == "A.01 _B.0 //C.01"
  expect sketch(["A. B.\nD.", "A. C.\nD.", "A.\nD."]) == "A.012 _B.0 _C.1 /D.012"
  expect sketch(["A. B.\n\nC. D.", "A.\n\nD.", "A.\n\nC. D."]) == "A.012 _B.0 //012 C._02 D.012"
}

test "the optional last lines of a paragraph keep their line breaks" {
  expect sketch(["A\nB\n\nC", "A\n\nC"]) == "A/01 B/0 /C01"
  expect sketch(["A\nB\nC\n\nD", "A\n\nD"]) == "A/01 B/C/0 /D01"
}

test "alternatives at the end of a shared line share its line break" {
  expect sketch(["A. B.\nD.", "A. C.\nD."]) == "A._01 B.0 C.1 /D.01"
}

test "alternatives share the spacing after them" {
  expect sketch(["B. D.", "C. D."]) == "B.0 C.1 _D.01"
  expect sketch(["B\n\nD", "C\n\nD"]) == "B/0 C/1 /D01"
}

test "an indented line keeps its indentation" {
  expect sketch(["A\n  B\n  C\nD", "A\n  B\nD", "A\nD"]) == "A/012 __B/01 __C/0 D012"
}

test "copies that differ only in their spacing share their sentences" {
  expect sketch([" A. B.", "A.  B.\n"]) == "_0 A.01 _0 __1 B.01 /1"
}

table Piece | text: Str {
  a         | "A."
  b         | "B!"
  word      | "é"
  space     | " "
  newline   | "\n"
  crlf      | "\r\n"
  mark      | "\u{feff}"
}

test "each edition's passages add up to its text" (editions: List<List<Piece>>) {
  texts = editions.map(pieces => pieces.map(piece => piece.text).join(""))
  passages = laid_out(texts)
  for edition, text in texts {
    expect passages.filter(it => it.editions.has(edition)).map(it => it.text).join("") == text
  }
}
