import ./condition

const header = "edition,country,$price\na,uk,£5\nb,us,$6\nc,ie,€5\n---\n"

test "a source in the usual layout is written as it was read" {
  body = """
    \{if country = uk}Pay £5.\{elif country = ie}Pay €5.\{else}Pay $6.\{end} Cancel at any time.
    \{if country != us}
    VAT is included.
      \{if country = ie}
    p \{\{ color: green }
      \{end}
    \{else}
    Tax is extra.
    \{end}

    """
  expect write(reader.parse(header + body)) == header + body
}

test "spacing beside a tag is kept by an empty tag" {
  body = each(" \{if country = uk}\{}\nA\{end}", "\{if country = uk}A\n \{end} \{}")
  expect write(reader.parse(header + body)) == header + body
}

// These are the pieces that the layout rules look at.
table Piece | text: Str {
  word      | "é"
  space     | " "
  newline   | "\n"
  cr        | "\r"
  open      | "\{"
  close     | "}"
  dollar    | "$"
  tag       | "\{end}"
}

type Sketch = text(List<Piece>) | value | choice(List<Sketch>, List<Sketch>?)

fn nodes_of(sketches: [Sketch], is_uk: condition.Condition) -> List<Node> {
  var nodes = List<Node>(), text = ""
  for sketch in sketches {
    match sketch {
      :text(pieces) => for piece in pieces { text.add(piece.text) }
      :value => {
        if not text.is_empty() { nodes.push(:text(replace(edit text, ""))) }
        nodes.push(:value(2))
      }
      :choice(first, second) => {
        if not text.is_empty() { nodes.push(:text(replace(edit text, ""))) }
        var branches: List<Branch> = [Branch { condition: is_uk, body: nodes_of(first, is_uk) }]
        if second is some(other) {
          branches.push(Branch { condition: none, body: nodes_of(other, is_uk) })
        }

        nodes.push(:choice(branches))
      }
    }
  }

  if not text.is_empty() { nodes.push(:text(text)) }
  nodes
}

test "any source reads back the same" (sketches: List<Sketch>) {
  roster = reader.parse(header).roster
  source = Source { roster, body: nodes_of(sketches, condition.parse("country = uk", roster)) }
  expect reader.parse(write(source)) == source
}

test "any two pieces before, inside and after a choice read back the same" {
  roster = reader.parse(header).roster
  is_uk = condition.parse("country = uk", roster)
  pieces: List<Piece> = [:word, :space, :newline, :open]
  var texts: List<Sketch> = [:text([]), :value]
  for first in pieces {
    texts.push(:text([first]))
    for second in pieces { texts.push(:text([first, second])) }
  }

  for before in texts {
    for inside in texts {
      for after in texts {
        source = Source { roster, body: nodes_of([before, :choice([inside], none), after], is_uk) }
        expect reader.parse(write(source)) == source
      }
    }
  }
}
