// Terms and lemmas for the proof that the reader agrees with grammar.stet.
part of reader

spec fn tag_pieces(kind: TagKind, edition: Edition) -> [Piece] {
  match kind {
    :opening(condition) => [:opening, :branch(condition.holds(edition))]
    :alternative(some(condition)) => [:branch(condition.holds(edition))]
    :alternative(none) => [:branch(true)]
    :closing => [:closing]
    :empty => []
    :value(column) => [:value(column, cell_of(edition, column))]
  }
}

spec fn tag_tests_no_value(kind: TagKind, roster: Roster) -> Bool {
  match kind {
    :opening(condition) | :alternative(some(condition)) => tests_no_value(condition, roster)
    else => true
  }
}

// The pieces of a tag that has been read and of the rest of the text. There's no tag at its end.
spec fn pieces_from(
  tag: Tag?,
  rest: [u8],
  starts_line: Bool,
  edition: Edition,
  roster: Roster,
) -> [Piece] {
  found = tag else return []
  tag_pieces(found.kind, edition) + pieces_of(rest, starts_line, row_of(edition, roster))
}

// ## A run of text, up to the next brace

proof fn padding_is_skipped(padding: [u8], rest: [u8]) {
  require every byte in padding { is_padding(byte) }
  claim after_padding(padding + rest) == after_padding(rest)

  if not padding.is_empty() { padding_is_skipped(padding[1..], rest) }
}

// A run is all kept if the line that it ends on can't be a lone tag's, or if it ends before that
// line's padding.
proof fn run_is_kept(run: [u8], starts_line: Bool, rest: [u8], row: Row) {
  require not run.has('{')
  require if run.last() is some(last) {
    not is_padding(last) or not begins_with_tag(after_padding(rest))
  }

  claim pieces_of(run + rest, starts_line, row)
    == plain(run)
      + pieces_of(rest, if run.last() is some(last) { last == '\n' } else { starts_line }, row)

  if not run.is_empty() { run_is_kept(run[1..], run[0] == '\n', rest, row) }
}

proof fn padding_is_kept(padding: [u8], rest: [u8], row: Row) {
  require every byte in padding { is_padding(byte) }
  claim pieces_of(padding + rest, false, row) == plain(padding) + pieces_of(rest, false, row)

  if not padding.is_empty() { padding_is_kept(padding[1..], rest, row) }
}

proof fn run_without_tag(run: [u8], starts_line: Bool, rest: [u8], row: Row) {
  require not run.has('{') and (rest.is_empty() or rest[0] == '{') and not begins_with_tag(rest)
  claim pieces_of(run + rest, starts_line, row) == plain(run) + pieces_of(rest, false, row)

  // With no tag after the run, its last line can't be a lone tag's.
  run_is_kept(run, starts_line, rest, row)
}

// The run's padding begins at `indent`, and is dropped just if the tag is alone on its line.
proof fn run_before_tag(run: [u8], indent: Int, starts_line: Bool, rest: [u8], row: Row) {
  require not run.has('{') and begins_with_tag(rest) and 0 <= indent <= run.size
  require every at in indent..run.size { is_padding(run[at]) }
  require indent == 0 or not is_padding(run[indent - 1])

  spec tag = tag_at(rest[1..], row)
  spec is_first = if indent == 0 { starts_line } else { run[indent - 1] == '\n' }
  claim pieces_of(run + rest, starts_line, row)
    == if is_first and rest.get(1) != '$' and after_line_end(tag.rest) is some(next) {
      plain(run[..indent]) + tag.pieces + pieces_of(next, true, row)
    } else {
      plain(run) + tag.pieces + pieces_of(tag.rest, false, row)
    }

  prove run + rest == run[..indent] + (run[indent..] + rest)
  prove plain(run) == plain(run[..indent]) + plain(run[indent..])
  prove after_padding(rest) == rest
  run_is_kept(run[..indent], starts_line, run[indent..] + rest, row)
  padding_is_skipped(run[indent..], rest)
  padding_is_kept(run[indent..], rest, row)
}

// ## Choices

spec fn branch_pieces(branches: [Branch], edition: Edition) -> [Piece] {
  branches.flat_map(
    branch => [Piece.branch(branch.accepts(edition))] + pieces_for(branch.body, edition)
  )
}

spec fn is_possible(mode: Mode) -> Bool {
  match mode {
    :keeping => true
    :seeking(inner) | :skipping(inner) => inner >= 0
  }
}

proof fn keeps_plain(text: [u8], later: [Piece], mode: Mode) {
  claim kept_bytes(plain(text) + later, mode)
    == (if mode is :keeping { text } else { [] }) + kept_bytes(later, mode)

  if not text.is_empty() { keeps_plain(text[1..], later, mode) }
}

// Skipping over the pieces gives the text that the tree does.
proof fn keeps_nodes(nodes: [Node], edition: Edition, later: [Piece], mode: Mode) {
  require is_possible(mode)
  claim kept_bytes(pieces_for(nodes, edition) + later, mode)
    == (if mode is :keeping { text_for(nodes, edition) } else { [] }) + kept_bytes(later, mode)

  if nodes.first() is some(node) {
    spec others = pieces_for(nodes[1..], edition) + later
    keeps_nodes(nodes[1..], edition, later, mode)
    prove pieces_for(nodes, edition)
      == pieces_for([node], edition) + pieces_for(nodes[1..], edition)
    prove text_for(nodes, edition) == text_for([node], edition) + text_for(nodes[1..], edition)
    match node {
      :text(text) => keeps_plain(text, others, mode)
      :value(_) => {}
      :choice(branches) => {
        spec inside = branch_pieces(branches, edition) + [Piece.closing] + others
        prove pieces_for(nodes, edition) + later == [Piece.opening] + inside
        keeps_branches(branches, edition, others, mode_after(:opening, mode))
      }
    }
  }
}

proof fn keeps_branches(branches: [Branch], edition: Edition, later: [Piece], mode: Mode) {
  require is_possible(mode)

  spec chosen = branches.find_where(branch => branch.accepts(edition))
  claim kept_bytes(branch_pieces(branches, edition) + [Piece.closing] + later, mode)
    == (if mode is :seeking(0) and chosen is some(at) {
      text_for(branches[at].body, edition)
    } else {
      []
    }) + kept_bytes(later, mode_after(:closing, mode))

  if branches.first() is some(branch) {
    spec tag = Piece.branch(branch.accepts(edition))
    spec others = branch_pieces(branches[1..], edition) + [Piece.closing] + later
    prove branches == [branch] + branches[1..]
    keeps_nodes(branch.body, edition, others, mode_after(tag, mode))
    keeps_branches(branches[1..], edition, later, mode_after(tag, mode))
  }
}
