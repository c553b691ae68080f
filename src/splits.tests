import ./helpers { passages_of, shown }

// Shows each edition's splits, with a star after those that share a part by hand.
fn found(passages: Str, sentences: [List<Str>]) -> List<Text> {
  alignment = passages_of(passages)
  splits = Splits.of(alignment, sentences)
  List.filled_by(sentences.size, edition => {
    splits.in_edition(edition)
      .map(split => {
        star = if splits.is_shared(split) { "*" } else { "" }
        split.parts.map(part => part.text).join("+") + star
      })
      .join(" ")
  })
}

test "a split is shared by hand only while its part is in different sentences" {
  expect found("x01 a01 b0 c1", [["x", "ab"], ["x", "ac"]]) == ["a+b*", "a+c*"]
  expect found("x01 a01 b01", [["x", "ab"], ["x", "ab"]]) == ["a+b", "a+b"]
  expect found("x01 ab0 ac1", [["x", "ab"], ["x", "ac"]]) == ["", ""]
}

test "a whole sentence counts if it's a part of another edition's" {
  expect found("a1 b01", [["b"], ["ab"]]) == ["b*", "a+b*"]
}

test "a sentence's text leads to its last split, though a later edition has it whole" {
  splits = Splits.of(passages_of("a0 bc0 ab1 c1 abc2"), [["abc"], ["abc"], ["abc"]])
  expect splits.by_text().map((text, split) => (text, split.parts.map(part => part.text)))
    == [("abc", ["ab", "c"])]
}

test "parts are made whole only if every edition has them together, in the same sentence" {
  expect shown(make_whole(passages_of("a01 x2 b01"), [["ab"], ["ab"], ["x"]])) == "ab01 x2"
  expect shown(make_whole(passages_of("a01 b01"), [["ab"], ["a b"]])) == "a01 b01"
  expect shown(make_whole(passages_of("a01 b0 a0 b01"), [["ab", "ab"], ["ab"]])) == "a01 b0 a0 b01"
}
