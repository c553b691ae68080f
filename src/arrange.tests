import ./helpers { passages_of, shown }

fn arranged(text: Str) -> Text { shown(arrange(passages_of(text), 4)) }

test "alternatives are brought together" { expect arranged("P01 X0 Q23 Y123") == "P01 Q23 X0 Y123" }

test "the sentences of one alternative stay together" {
  expect arranged("A01 X23 B01 Y23 C01 Z0123") == "A01 B01 C01 X23 Y23 Z0123"
}

test "an optional passage doesn't come between the alternatives that follow it" {
  expect arranged("R3 X12 P01 Q2") == "X12 P01 Q2 R3"
}

test "every edition keeps its passages, in order" (holders: List<[Bool; 4]>) {
  var alignment = List<Passage>()
  for at, has in holders {
    var editions = BitSet.new()
    for edition in 0..4 {
      if has[edition] { editions.add(edition) }
    }

    if not editions.is_empty() { alignment.push(Passage { text: "{at}", editions }) }
  }

  result = arrange(alignment, 4)
  for edition in 0..4 {
    expect result.filter(it => it.editions.has(edition))
      == alignment.filter(it => it.editions.has(edition))
  }
}
