// Puts the spacing back between an alignment's sentences.
//
// The space after a sentence normally goes with it. If its editions differ there, as when only some
// have another sentence on that line, their spacing is held back. Each edition's is then written
// before its next sentence, or as soon as they all agree. That gives `A.{if …} B.{end}` and one
// shared line break, where the plain way would need a condition on the spacing alone.
import bitset { BitSet }
import ./passage { Passage }
import ./sentences

type Layout {
  unread: List<Str>,                // the part of each edition's text that isn't written yet
  held: BitSet = BitSet.new(),      // the editions whose spacing is being held back
  mid_line: BitSet = BitSet.new(),  // the editions that have begun a line and not ended it
  passages: List<Passage> = [],
}

// Returns passages that add up to each edition's text exactly.
pub fn with_spacing(alignment: [Passage], texts: [Text]) -> List<Passage> {
  everyone = BitSet.new().complement(texts.size)
  var layout = Layout { unread: texts.map(text => text[..]) }
  layout.write_or_hold_spacing(everyone, false)
  awaiting = awaiting_alternatives(alignment)
  for at, sentence in alignment {
    layout.write_all_spacing(sentence.editions)
    layout.write(sentence.text, sentence.editions)
    layout.write_or_hold_spacing(sentence.editions, awaiting.has(at))
  }

  layout.write_all_spacing(everyone)
  layout.passages
}

// Returns the positions of the sentences that are followed by more of their alternatives, where
// those have between them just the editions of a neighbor. Their spacing can then be shared.
fn awaiting_alternatives(alignment: [Passage]) -> BitSet {
  var awaiting = BitSet.new(), start = 0
  while start < alignment.size {
    var end = start + 1, taken = copy alignment[start].editions
    while alignment.get(end) is some(next)
        and (next.editions == alignment[end - 1].editions or not next.editions.has_any(taken)) {
      taken.add_all(next.editions)
      end += 1
    }

    if [start - 1, end].any(at => alignment.get(at) is some(it) and it.editions == taken) {
      _ = awaiting.add_range(start, end - 1)
    }

    start = end
  }

  awaiting
}

fn Layout.write_or_hold_spacing(edit self, editions: BitSet, awaits_alternative: Bool) {
  @held.add_all(editions)

  // A line that only these editions have keeps its own line break.
  if editions.has_all(@mid_line) and @shared_line_break(editions) is some(line_break) {
    @write(line_break, editions)
  }

  if awaits_alternative { return }
  gap = @agreed_gap() else return

  // A line that others began too is ended for all of them at once.
  if gap.has('\n') and not @held.has_all(@mid_line) { return }
  @write(gap, replace(edit @held, BitSet.new()))
}

fn Layout.write_all_spacing(edit self, editions: BitSet) {
  var groups = Map<Text, BitSet>()
  for edition in editions.iter() {
    groups.get_or_insert(@gap(edition), BitSet.new()).add(edition)
  }

  for gap, group in groups { @write(gap, group) }
  @held.remove_all(editions)
}

fn Layout.write(edit self, text: Str, editions: BitSet) {
  if text.is_empty() { return }
  for edition in editions.iter() {
    @unread[edition] = @unread[edition].strip_prefix(text)
      else panic("an alignment has each edition's sentences in order")
  }

  if text.ends_with("\n") { @mid_line.remove_all(editions) } else { @mid_line.add_all(editions) }
  if edit @passages.last() is some(last) and last.editions == editions {
    last.text.add(text)
  } else {
    @passages.push(Passage { text, editions })
  }
}

fn Layout.gap(self, edition: Size) -> Str {
  rest = @unread[edition]
  rest[..rest.skip(0, sentences.spacing)]
}

// Indentation goes with the sentence after it, so this leaves it out.
fn Layout.gap_before_indent(self, edition: Size) -> Str {
  gap = @gap(edition)
  if gap.find_last('\n') is some(at) { return gap[..at + 1] }
  if @mid_line.has(edition) { gap } else { "" }
}

fn Layout.agreed_gap(self) -> Text? {
  gap = @gap_before_indent(try @held.first_from(0))
  if @held.iter().all(edition => @gap_before_indent(edition) == gap) { gap } else { none }
}

fn Layout.shared_line_break(self, editions: BitSet) -> Text? {
  for line_break in ["\n", "\r\n"] {
    if editions.iter().all(edition => @unread[edition].starts_with(line_break)) {
      return line_break
    }
  }

  none
}
