import ./sentences { sentences_of }

// `lookalike` is text that's spelled like a tag's wording.
table Piece | text: Str {
  word      | "é"
  digit     | "1"
  marked    | "Ɐ"
  lookalike | "Ɐ1Ɐ"
  tag       | ""
}

test "a wording gives back its text and its tags" (pieces: List<Piece>) {
  var wording = "", nodes = List<Node>()
  for at, piece in pieces {
    wording.add(if piece is :tag { of_tag(at) } else { of_text(piece.text) })
    if piece is :tag {
      nodes.push(:value(at))
    } else if edit nodes.last() is some(:text(text)) {
      text.add(piece.text)
    } else {
      nodes.push(:text(piece.text))
    }
  }

  expect nodes_of(wording) == nodes
}

test "a tag counts as a capital letter in deciding where sentences end" {
  text = each("Hi. X is in.", "XDr. Lee", "X Dr. Lee", "« Oui. »X", "好。X", "Get X. Now", "X X")
  expect sentences_of(text.replace("X", of_tag(1))).map(it => it.replace(of_tag(1), "X"))
    == sentences_of(text).map(it => copy it)
}
