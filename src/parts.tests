import ./helpers { passages_of }

fn found(passages: Str, sentences: [Str]) -> Text {
  parts_of(passages_of(passages), 0, sentences)
    .map(parts => parts.map(part => "{part.text}@{part.passage}").join("+"))
    .join(" ")
}

test "a sentence is found whole or in parts" {
  expect found("A.01 Pay01 B1 C0 now.01", ["A.", "Pay C now."]) == "A.@0 Pay@1+C@3+now.@4"
}

test "a passage may end one sentence and begin the next" {
  expect found("A。0 」B01", ["A。」", "B"]) == "A。@0+」@1 B@1"
}
