// Reads a source: the table of editions, a line of `---`, and then the text with its tags.
part proofs/reader

import scan
import ./condition { Condition, eat_keyword, eat_symbol, row_of, tests_no_value }
import ./grammar {
  Mode, Piece, Row, after_line_end, after_padding, begins_with_tag, body_of, is_padding, kept_bytes,
  meaning_of, mode_after, pieces_of, tag_at,
}
import ./roster { Edition, Mistake, Roster }
import ./source { Branch, Node, Source, cell_of, ignores_values, meets, text_for }

// A line that has one tag, and otherwise only these, adds nothing to the text. That doesn't go for
// a value tag.
pub const line_padding = ascii_set(" \t\r")

type TagKind = opening(Condition) | alternative(Condition?) | closing | empty | value(Size)

// `offset` is where the tag begins.
data Tag { kind: TagKind, offset: Size }

pub fn parse(text: Str) -> Source {
  // Each edition's text is what the source's bytes mean for it.
  claim if succeeds {
    every edition in result.roster.editions {
      text_for(result.body, edition) == meaning_of(text, row_of(edition, result.roster))
    }
  }

  // The nodes have just the source's tags and text, even where no edition reaches them.
  claim if succeeds {
    every edition in result.roster.editions {
      pieces_for(result.body, edition)
        == pieces_of(body_of(text), true, row_of(edition, result.roster))
    }
  }

  claim if succeeds { ignores_values(result.body, result.roster) }

  var input = scan.new(text), starts_line = true
  roster = roster.parse(read_table(edit input))
  (body, stray) = read_body(edit input, edit starts_line, roster, with_blanks(roster)) catch e {
    match e {
      scan.ParseError(error) => fail Mistake { line: error.line, message: error.message }
      TooDeep(_) => fail mistake_at(text, input.offset(), "the conditions are nested too deeply")
    }
  }

  if stray is some(tag) {
    fail mistake_at(text, tag.offset, "this tag has no \{if} before it")
  }

  prove every edition in roster.editions {
    text_for(body, edition) == kept_bytes(pieces_for(body, edition), :keeping)
  } by {
    keeps_nodes(body, edition, [], :keeping)
  }

  Source { roster, body }
}

// The tags and text that these nodes stand for.
spec fn pieces_for(nodes: [Node], edition: Edition) -> [Piece] {
  nodes.flat_map(node => match node {
    :text(text) => plain(text)
    :value(column) => [Piece.value(column, cell_of(edition, column))]
    :choice(branches) => [Piece.opening]
      + branches.flat_map(
        branch => [Piece.branch(branch.accepts(edition))] + pieces_for(branch.body, edition)
      )
      + [Piece.closing]
  })
}

spec fn plain(text: [u8]) -> [Piece] { text.map(byte => Piece.byte(byte)) }

// Returns the editions that have a blank cell in some value column.
fn with_blanks(roster: Roster) -> List<read Edition> {
  columns = roster.value_columns()
  rows = roster.rows_where(edition => columns.any(column => edition.values[column].is_empty()))
  roster.editions_in(rows)
}

fn mistake_at(text: Str, offset: Size, message: Str) -> Mistake {
  Mistake { line: scan.position(text, offset).line, message }
}

// Returns all that follows the line of `---`, in a source that has been accepted.
pub fn text_below_table(text: Str) -> Text {
  claim result.bytes == body_of(text)

  var input = scan.new(text)
  _ = read_table(edit input) catch _ { panic("a source has a line of ---") }
  input.rest
}

fn read_table(edit input: scan.Scanner) -> Text {
  claim if succeeds { input.rest.bytes == body_of(old input.rest) }

  while not input.is_at_end() {
    invariant body_of(input.rest) == body_of(old input.rest)

    rows = input.text_since(0)
    line = input.eat_until('\n')
    _ = input.eat("\n")
    if line.trim() == roster.end_marker { return rows }
  }

  fail Mistake { line: 1, message: "a source has to begin with a table and a line of ---" }
}

// Reads up to the tag that ends this body, and returns that too, or none at the end of the text.
// `readers` are the editions with a blank value that reach this body.
fn read_body(
  edit input: scan.Scanner,
  edit starts_line: Bool,
  roster: Roster,
  readers: [read Edition],
) -> (List<Node>, Tag?) {
  max_depth 4096
  claim if succeeds and result.1 is some(tag) { tag.kind is :alternative(_) | :closing }
  claim if succeeds and result.1 is some(tag) { tag_tests_no_value(tag.kind, roster) }
  claim if succeeds { ignores_values(result.0, roster) }
  claim if succeeds {
    every edition in roster.editions {
      pieces_of(old input.rest, old starts_line, row_of(edition, roster))
        == pieces_for(result.0, edition)
          + pieces_from(result.1, input.rest, starts_line, edition, roster)
    }
  }

  var nodes = List<Node>()
  loop {
    invariant ignores_values(nodes, roster)
    invariant every edition in roster.editions {
      pieces_of(old input.rest, old starts_line, row_of(edition, roster))
        == pieces_for(nodes, edition) + pieces_of(input.rest, starts_line, row_of(edition, roster))
    }

    (text, next) = read_text_and_tag(edit input, edit starts_line, roster)
    if not text.is_empty() { nodes.push(:text(text)) }
    tag = next else return (nodes, none)
    if tag.kind is :value(column) {
      if readers.first_where(it => it.values[column].is_empty()) is some(edition) {
        message = "'{edition.name()}' reaches this tag, but its {roster.columns[column]} is blank"
        fail input.error_at(tag.offset, message)
      }

      nodes.push(:value(column))
      continue
    }

    :opening(first) = tag.kind else return (nodes, tag)

    var branches = List<Branch>(), condition: Condition? = first, others = copy readers
    loop {
      invariant tag_tests_no_value(:alternative(condition), roster)
      invariant every branch in branches {
        tag_tests_no_value(:alternative(branch.condition), roster)
          and ignores_values(branch.body, roster)
      }

      invariant every edition in roster.editions {
        pieces_of(old input.rest, old starts_line, row_of(edition, roster))
          == pieces_for(nodes, edition)
            + [Piece.opening]
            + branch_pieces(branches, edition)
            + tag_pieces(:alternative(condition), edition)
            + pieces_of(input.rest, starts_line, row_of(edition, roster))
      }

      takers = others.filter(edition => meets(edition, condition))
      others.retain(edition => not meets(edition, condition))
      (body, ending) = read_body(edit input, edit starts_line, roster, takers)
      end = ending else fail input.error_at(tag.offset, "this \{if} has no \{end}")
      branches.push(Branch { condition, body })
      :alternative(following) = end.kind else break
      if condition is none {
        fail input.error_at(end.offset, "expected \{end} after \{else}")
      }

      condition = following
    }

    nodes.push(:choice(branches))
  }
}

// Reads text, and the first tag after it that isn't the empty one. `starts_line` says whether the
// input is at the start of a line.
fn read_text_and_tag(
  edit input: scan.Scanner,
  edit starts_line: Bool,
  roster: Roster,
) -> (Text, Tag?) {
  claim if succeeds and result.1 is some(tag) { tag.kind is not :empty }
  claim if succeeds and result.1 is some(tag) { tag_tests_no_value(tag.kind, roster) }
  claim if succeeds {
    every edition in roster.editions {
      pieces_of(old input.rest, old starts_line, row_of(edition, roster))
        == plain(result.0) + pieces_from(result.1, input.rest, starts_line, edition, roster)
    }
  }

  var text = ""
  loop {
    invariant every edition in roster.editions {
      pieces_of(old input.rest, old starts_line, row_of(edition, roster))
        == plain(text) + pieces_of(input.rest, starts_line, row_of(edition, roster))
    }

    spec (before, was_at_start) = (input.rest.bytes, starts_line)
    run = input.eat_until('{')
    prove before == run.bytes + input.rest.bytes
    prove every edition in roster.editions {
      if not begins_with_tag(input.rest) {
        pieces_of(before, was_at_start, row_of(edition, roster))
          == plain(run) + pieces_of(input.rest, false, row_of(edition, roster))
      }
    } by {
      run_without_tag(run, was_at_start, input.rest, row_of(edition, roster))
    }

    if input.is_at_end() { return (text + run, none) }
    if input.eat("\{\{") {
      text.add(run)
      text.push('{')
      starts_line = false
      continue
    }

    spec from_tag = input.rest.bytes
    indent = indent_start(run)
    is_first_on_line = if indent == 0 { starts_line } else { run[indent - 1] == '\n' }
    tag = read_tag(edit input, roster)
    starts_line =
      is_first_on_line and tag.kind is not :value(_) and eat_rest_of_blank_line(edit input)
    kept = if starts_line { run[..indent] } else { run }
    prove every edition in roster.editions {
      pieces_of(before, was_at_start, row_of(edition, roster))
        == plain(kept)
          + tag_pieces(tag.kind, edition)
          + pieces_of(input.rest, starts_line, row_of(edition, roster))
    } by {
      run_before_tag(run, indent, was_at_start, from_tag, row_of(edition, roster))
    }

    text.add(kept)
    if tag.kind is not :empty { return (text, tag) }
  }
}

// Returns where the padding at the end of `text` begins.
fn indent_start(text: Str) -> Size {
  claim result <= text.size and every at in result..text.size { is_padding(text[at]) }
  claim result == 0 or not is_padding(text[result - 1])

  var start = text.size
  while start > 0 and line_padding.has(text[start - 1]) { start -= 1 }
  start
}

fn eat_rest_of_blank_line(edit input: scan.Scanner) -> Bool {
  claim result == (after_line_end(old input.rest) is not none)
  claim input.rest.bytes == (after_line_end(old input.rest) else (old input.rest).bytes)

  var ahead = copy input
  ahead.skip_while(line_padding)
  if not (ahead.is_at_end() or ahead.eat("\n")) { return false }
  input.skip_while(line_padding)
  _ = input.eat("\n")
  true
}

fn read_tag(edit input: scan.Scanner, roster: Roster) -> Tag {
  proved require begins_with_tag(input.rest)
  claim if succeeds { tag_tests_no_value(result.kind, roster) }
  claim if succeeds {
    every edition in roster.editions {
      expected = tag_at((old input.rest).bytes[1..], row_of(edition, roster))
      tag_pieces(result.kind, edition) == expected.pieces and input.rest.bytes == expected.rest
    }
  }

  offset = input.offset()
  _ = input.eat("\{")
  if input.eat("}") { return Tag { kind: :empty, offset } }
  if input.rest.starts_with("$") {
    heading = input.eat_until_one_of(condition.delimiters)
    column = roster.value_column_named(heading)
      else fail input.error("the table has no value column '{heading}'")

    if not input.eat("}") { fail input.error("expected '}' right after '{heading}'") }
    return Tag { kind: :value(column), offset }
  }

  kind: TagKind = if eat_keyword(edit input, "if") {
    :opening(condition.read_from(edit input, roster))
  } else if eat_keyword(edit input, "elif") {
    :alternative(condition.read_from(edit input, roster))
  } else if eat_keyword(edit input, "else") {
    :alternative(none)
  } else if eat_keyword(edit input, "end") {
    :closing
  } else {
    fail input.error("expected if, elif, else or end after '\{'. For a plain brace, write \{\{")
  }

  if not eat_symbol(edit input, "}") { fail input.error("expected '}' to end the tag") }
  Tag { kind, offset }
}
