// Puts the spacing back between an alignment's sentences.
//
// The space after a sentence normally goes with it. If its editions differ there, as when only some
// have another sentence on that line, their spacing is held back. Each edition's is then written
// before its next sentence, or as soon as they all agree. That gives `A.{if …} B.{end}` and one
// shared line break, where the plain way would need a condition on the spacing alone.
import bitset { BitSet }
import ./align
import ./passage { Passage }

// `unread` has the part of each edition's text that isn't in `passages` yet, and `held` has the
// editions whose spacing is being held back. `mid_line` has those of them that haven't ended their
// line.
type Layout { unread: List<Str>, held: BitSet, mid_line: BitSet, passages: List<Passage> = [] }

// Returns passages that add up to each edition's text exactly.
pub fn with_spacing(alignment: [Passage], texts: [Text]) -> List<Passage> {
  everyone = BitSet.new().complement(texts.size)
  var layout = Layout {
    unread: texts.map(text => text[..]),
    held: BitSet.new(),
    mid_line: BitSet.new(),
  }

  layout.hold(everyone)
  for sentence in alignment {
    layout.release(sentence.editions)
    layout.write(sentence.text, sentence.editions)
    layout.hold(sentence.editions)
  }

  layout.release(everyone)
  layout.passages
}

fn Layout.hold(edit self, editions: BitSet) {
  is_line_open = not @mid_line.is_empty()
  @held.add_all(editions)
  @mid_line.add_all(editions)

  // A line keeps its own line break, so that a whole optional line is written as one.
  if not is_line_open and @shared_line_break(editions) is some(line_break) {
    @write(line_break, editions)
    @mid_line.clear()
  }

  if @is_agreed() { @release(@held) }
}

// Writes the spacing that's held for these editions.
fn Layout.release(edit self, editions: BitSet) {
  var groups = Map<Text, BitSet>()
  for edition in editions.iter() {
    gap = @gap(edition)
    if not gap.is_empty() { groups.get_or_insert(gap, BitSet.new()).add(edition) }
  }

  for gap, group in groups { @write(gap, group) }
  @held.remove_all(editions)
  @mid_line.remove_all(editions)
}

fn Layout.write(edit self, text: Str, editions: BitSet) {
  for edition in editions.iter() {
    @unread[edition] = @unread[edition].strip_prefix(text)
      else panic("an alignment has each edition's sentences in order")
  }

  if edit @passages.last() is some(last) and last.editions == editions {
    last.text.add(text)
  } else {
    @passages.push(Passage { text, editions })
  }
}

fn Layout.gap(self, edition: Size) -> Str {
  rest = @unread[edition]
  rest[..rest.skip(0, align.spacing)]
}

fn Layout.is_agreed(self) -> Bool {
  first = @held.first_from(0) else return true
  gap = @gap(first)
  @held.iter().all(edition => @gap(edition) == gap)
}

fn Layout.shared_line_break(self, editions: BitSet) -> Text? {
  for line_break in ["\n", "\r\n"] {
    if editions.iter().all(edition => @unread[edition].starts_with(line_break)) {
      return line_break
    }
  }

  none
}
