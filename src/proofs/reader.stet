// Terms and lemmas for the proof that the reader agrees with grammar.stet.
part of reader

spec fn plain(text: [u8]) -> [Piece] { text.map(byte => Piece.byte(byte)) }

spec fn tag_pieces(kind: TagKind, edition: Edition) -> [Piece] {
  match kind {
    :opening(condition) => [:opening, :branch(condition.holds(edition))]
    :alternative(some(condition)) => [:branch(condition.holds(edition))]
    :alternative(none) => [:branch(true)]
    :closing => [:closing]
    :empty => []
  }
}

// The pieces of a tag that has been read and of the rest of the text. There's no tag at its end.
spec fn pieces_from(
  tag: Tag?,
  rest: [u8],
  starts_line: Bool,
  edition: Edition,
  roster: Roster,
) -> [Piece] {
  found = tag else return []
  tag_pieces(found.kind, edition) + pieces_of(rest, starts_line, row_of(edition, roster))
}

// ## A run of text, up to the next brace

proof fn padding_is_skipped(padding: [u8], rest: [u8]) {
  require every byte in padding { is_padding(byte) }
  claim after_padding(padding + rest) == after_padding(rest)

  if not padding.is_empty() { padding_is_skipped(padding[1..], rest) }
}

proof fn no_tag_after_padding(run: [u8], rest: [u8]) {
  require not run.has('{')
  require (any byte in run { not is_padding(byte) }) or not begins_with_tag(after_padding(rest))
  claim not begins_with_tag(after_padding(run + rest))

  if not run.is_empty() and is_padding(run[0]) {
    padding_is_skipped(run[..1], run[1..] + rest)
    no_tag_after_padding(run[1..], rest)
  }
}

// A run is all kept if the line that it ends on can't be a lone tag's, or if it ends before that
// line's padding.
proof fn run_is_kept(run: [u8], starts_line: Bool, rest: [u8], row: Row) {
  require not run.has('{')
  require if run.last() is some(last) {
    not is_padding(last) or not begins_with_tag(after_padding(rest))
  }

  claim pieces_of(run + rest, starts_line, row)
    == plain(run)
      + pieces_of(rest, if run.last() is some(last) { last == '\n' } else { starts_line }, row)

  if not run.is_empty() {
    no_tag_after_padding(run, rest)
    prove (run + rest)[1..] == run[1..] + rest
    run_is_kept(run[1..], run[0] == '\n', rest, row)
  }
}

proof fn padding_is_kept(padding: [u8], rest: [u8], row: Row) {
  require every byte in padding { is_padding(byte) }
  claim pieces_of(padding + rest, false, row) == plain(padding) + pieces_of(rest, false, row)

  if not padding.is_empty() {
    prove (padding + rest)[1..] == padding[1..] + rest
    padding_is_kept(padding[1..], rest, row)
  }
}

proof fn run_without_tag(run: [u8], starts_line: Bool, rest: [u8], row: Row) {
  require not run.has('{') and (rest.is_empty() or rest[0] == '{') and not begins_with_tag(rest)
  claim pieces_of(run + rest, starts_line, row) == plain(run) + pieces_of(rest, false, row)

  prove after_padding(rest) == rest

  run_is_kept(run, starts_line, rest, row)
}

// The run's padding begins at `indent`, and is dropped just if the tag is alone on its line.
proof fn run_before_tag(run: [u8], indent: Int, starts_line: Bool, rest: [u8], row: Row) {
  require not run.has('{') and begins_with_tag(rest) and 0 <= indent <= run.size
  require every at in indent..run.size { is_padding(run[at]) }
  require indent == 0 or not is_padding(run[indent - 1])

  spec tag = tag_at(rest[1..], row)
  spec is_first = if indent == 0 { starts_line } else { run[indent - 1] == '\n' }
  claim pieces_of(run + rest, starts_line, row)
    == if is_first and after_line_end(tag.rest) is some(next) {
      plain(run[..indent]) + tag.pieces + pieces_of(next, true, row)
    } else {
      plain(run) + tag.pieces + pieces_of(tag.rest, false, row)
    }

  prove run + rest == run[..indent] + (run[indent..] + rest)
  prove plain(run) == plain(run[..indent]) + plain(run[indent..])
  prove after_padding(rest) == rest
  run_is_kept(run[..indent], starts_line, run[indent..] + rest, row)
  padding_is_skipped(run[indent..], rest)
  padding_is_kept(run[indent..], rest, row)
}
