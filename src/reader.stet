// Reads a source: the table of editions, a line of `---`, and then the text with its tags.
import scan
import ./condition { Condition, eat_keyword, eat_symbol }
import ./roster { Mistake, Roster }
import ./source { Branch, Node, Source }

// A line that has one tag, and otherwise only these, adds nothing to the text.
pub const line_padding = ascii_set(" \t\r")

type TagKind = opening(Condition) | alternative(Condition?) | closing | empty

// `offset` is where the tag begins.
data Tag { kind: TagKind, offset: Size }

pub fn parse(text: Str) -> Source {
  var input = scan.new(text)
  roster = roster.parse(read_table(edit input))
  (body, stray) = read_body(edit input, roster) catch e {
    match e {
      scan.ParseError(error) => fail Mistake { line: error.line, message: error.message }
      TooDeep(_) => fail mistake_at(text, input.offset(), "the conditions are nested too deeply")
    }
  }

  if stray is some(tag) {
    fail mistake_at(text, tag.offset, "this tag has no \{if} before it")
  }

  Source { roster, body }
}

fn mistake_at(text: Str, offset: Size, message: Str) -> Mistake {
  Mistake { line: scan.position(text, offset).line, message }
}

fn read_table(edit input: scan.Scanner) -> Text {
  while not input.is_at_end() {
    rows = input.text_since(0)
    line = input.eat_until('\n')
    _ = input.eat("\n")
    if line.trim() == roster.end_marker { return rows }
  }

  fail Mistake { line: 1, message: "a source has to begin with a table and a line of ---" }
}

// Reads up to the tag that ends this body, and returns that too, or none at the end of the text.
fn read_body(edit input: scan.Scanner, roster: Roster) -> (List<Node>, Tag?) {
  max_depth 4096

  var nodes = List<Node>()
  loop {
    (text, next) = read_text_and_tag(edit input, roster)
    if not text.is_empty() { nodes.push(:text(text)) }
    tag = next else return (nodes, none)
    :opening(first) = tag.kind else return (nodes, tag)

    var branches = List<Branch>(), condition: Condition? = first
    loop {
      (body, ending) = read_body(edit input, roster)
      end = ending else fail input.error_at(tag.offset, "this \{if} has no \{end}")
      branches.push(Branch { condition, body })
      :alternative(following) = end.kind else break
      if condition is none {
        fail input.error_at(end.offset, "expected \{end} after \{else}")
      }

      condition = following
    }

    nodes.push(:choice(branches))
  }
}

// Reads text, and the first tag after it that isn't the empty one.
fn read_text_and_tag(edit input: scan.Scanner, roster: Roster) -> (Text, Tag?) {
  var text = ""
  loop {
    text.add(input.eat_until('{'))
    if input.is_at_end() { return (text, none) }
    if input.eat("\{\{") {
      text.push('{')
      continue
    }

    indent = indent_at_end(input.text_since(0))
    tag = read_tag(edit input, roster)
    if indent is some(size) and eat_rest_of_blank_line(edit input) {
      text.truncate(text.size - size)
    }

    if tag.kind is not :empty { return (text, tag) }
  }
}

// Returns the size of the last line of `text`, if it has nothing but padding.
fn indent_at_end(text: Str) -> Size? {
  var start = text.size
  while start > 0 and line_padding.has(text[start - 1]) { start -= 1 }
  if start == 0 or text[start - 1] == '\n' { text.size - start } else { none }
}

fn eat_rest_of_blank_line(edit input: scan.Scanner) -> Bool {
  var ahead = copy input
  ahead.skip_while(line_padding)
  if not (ahead.is_at_end() or ahead.eat("\n")) { return false }
  input.skip_while(line_padding)
  _ = input.eat("\n")
  true
}

fn read_tag(edit input: scan.Scanner, roster: Roster) -> Tag {
  offset = input.offset()
  _ = input.eat("\{")
  if input.eat("}") { return Tag { kind: :empty, offset } }

  kind: TagKind = if eat_keyword(edit input, "if") {
    :opening(condition.read_from(edit input, roster))
  } else if eat_keyword(edit input, "elif") {
    :alternative(condition.read_from(edit input, roster))
  } else if eat_keyword(edit input, "else") {
    :alternative(none)
  } else if eat_keyword(edit input, "end") {
    :closing
  } else {
    fail input.error("expected if, elif, else or end after '\{'. For a plain brace, write \{\{")
  }

  if not eat_symbol(edit input, "}") { fail input.error("expected '}' to end the tag") }
  Tag { kind, offset }
}
