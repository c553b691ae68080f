import ./helpers { passages_of, shown }
import ./sentences { sentences_of }

fn aligned(texts: [Text]) -> List<Passage> {
  var alignment = List<Passage>()
  for edition, text in texts {
    alignment = with_edition(alignment, edition, sentences_of(text))
  }

  alignment
}

test "a sentence is shared whatever spacing it has" {
  expect shown(aligned(["A. B. C.", "A.\nC.\n", "A. D. C."])) == "A.012 B.0 D.2 C.012"
}

test "neighbors that vary independently are each written once" {
  expect shown(aligned(["A. X.", "B. Y.", "A. Y.", "B. X."])) == "A.02 B.13 X.03 Y.12"
}

test "a sentence is repeated if the editions disagree about its place" {
  expect shown(aligned(["A. B. C.", "B. C. A."])) == "A.0 B.01 C.01 A.1"
}

test "duplicates stay apart if a chain of other editions' passages orders them" {
  expect shown(join_duplicates(passages_of("A0 B01 C12 A2"))) == "A0 B01 C12 A2"
  expect shown(join_duplicates(passages_of("A0 B03 C12 A2"))) == "C12 A02 B03"
}

type Letter = a | b | c | d

test "every edition finds its sentences in order" (editions: List<List<Letter>>) {
  alignment = aligned(editions.map(letters => letters.map(it => copy it.name).join("\n")))
  for row, letters in editions {
    expect alignment.filter(it => it.editions.has(row)).map(it => it.text)
      == letters.map(it => copy it.name)
  }
}

test "no sentence is repeated if the editions agree on the order" (editions: List<[Bool; 8]>) {
  texts = editions.map(has => {
    var text = ""
    for at in 0..8 {
      if has[at] { text.add("Sentence {at}. ") }
    }

    text
  })

  alignment = aligned(texts)
  expect Set.of(alignment.map(it => it.text)).size == alignment.size
}

// A capital letter is tied to others like it, and a small one isn't.
fn tied(passages: Str) -> List<Passage> {
  passages_of(passages).map(it => {
    Passage {
      ..it,
      tie: if it.text[0] is 'A'..='Z' { Tie.sharing(Size(it.text[0])) } else { none },
    }
  })
}

test "an untied passage is written twice to let tied duplicates join" {
  expect shown(join_duplicates(tied("A0 x01 A1"))) == "x1 A01 x0"
  expect shown(join_duplicates(tied("A0 x01 B1 y12 A2"))) == "y2 A02 x01 B1 y1"
  expect shown(join_duplicates(tied("A0 B01 A1"))) == "A0 B01 A1"
}

test "an untied passage stays shared if it isn't in the way" {
  expect shown(join_duplicates(tied("A0 x12 A1"))) == "x12 A01"
}

test "tied items are paired first, in whatever order the alignment has them" {
  (alignment, edition, expected) = each(
    ("x0 x0 A0", "A1 x1 x1", "x0 x0 A01 x1 x1"),
    ("A0 x0 y0 B0", "A1 y1 C1 B1", "A01 x0 y01 C1 B01"),
    ("A0 x01 B1", "B2 x2 A2", "x1 B12 x2 A02 x0"),
  )
  passages = tied(edition)
  row = passages[0].editions.list()[0]
  expect shown(with_ties_first(tied(alignment), row, passages.map(it => item_of(it)))) == expected
}
