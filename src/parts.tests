import ./helpers { passages_of, shown }

fn found(passages: Str, sentences: [Str]) -> Text {
  parts_of(passages_of(passages), 0, sentences)
    .map(parts => parts.map(part => "{part.text}@{part.passage}").join("+"))
    .join(" ")
}

test "a sentence is found whole or in parts" {
  expect found("A.01 Pay01 B1 C0 now.01", ["A.", "Pay C now."]) == "A.@0 Pay@1+C@3+now.@4"
}

test "a passage may end one sentence and begin the next" {
  expect found("A。0 」B01", ["A。」", "B"]) == "A。@0+」@1 B@1"
}

fn cut(passages: Str, sentences: [List<Str>], singles: [Str]) -> Text {
  shown(cut_alike(passages_of(passages), sentences, Set.of(singles)))
}

test "a single sentence is cut wherever some edition has it cut, and a repeated one isn't" {
  expect cut("a0 bc0 ab1 c1", [["abc"], ["abc"]], ["abc"]) == "a0 b0 c0 a1 b1 c1"
  expect cut("a0 bc0 ab1 c1", [["abc"], ["abc"]], []) == "a0 bc0 ab1 c1"
}

test "a cut goes on to the other sentences that share the passage" {
  expect cut("a0 bc0 ab12 c1 d2 abd3", [["abc"], ["abc"], ["abd"], ["abd"]], ["abc", "abd"])
    == "a0 b0 c0 a12 b12 c1 d2 a3 b3 d3"
}

test "a passage is cut where a sentence ends" {
  expect cut("A。0 」B01", [["A。」", "B"], ["」B"]], []) == "A。0 」01 B01"
}
