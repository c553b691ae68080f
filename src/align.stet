// Aligns the editions' sentences. An alignment is a list of passages, one for each sentence, in
// which every edition finds its own sentences in order. It leaves out the spacing between them.
import bitset { BitSet }
import diff
import ./parts { parts_of }
import ./passage { Passage }
import ./sentences { sentences_of }

// Returns the alignment that a source's passages amount to.
pub fn of_passages(passages: [Passage]) -> List<Passage> {
  var alignment = List<Passage>()
  for passage in passages {
    for text in sentences_of(passage.text) {
      alignment.push(Passage { text, editions: passage.editions })
    }
  }

  merge_repeats(alignment)
}

// The sentences that an editor has split by hand, with a tag inside them, and the parts of each.
pub type Splits { parts: Map<Text, List<Text>> = Map() }

pub fn Splits.of(alignment: [Passage], copies: [Text]) -> Splits {
  var splits = Splits {}
  for edition, text in copies {
    for parts in parts_of(alignment, edition, sentences_of(text)) {
      if parts.size > 1 {
        splits.parts[parts[0].sentence] = parts.map(part => copy part.text)
      }
    }
  }

  splits
}

// Adds an edition that the alignment doesn't have yet.
pub fn with_edition(
  take alignment: List<Passage>,
  edition: Size,
  text: Str,
  splits: Splits = Splits {},
) -> List<Passage> {
  var sentences = List<Str>()
  for sentence in sentences_of(text) {
    if splits.parts.get(sentence) is some(parts) {
      for part in parts { sentences.push(part) }
    } else {
      sentences.push(sentence)
    }
  }

  partners = partners_of(alignment, sentences)
  var merged = List<Passage>(), done = 0
  for at, passage in take alignment {
    partner = partners[at] else {
      merged.push(passage)
      continue
    }

    add_unshared(edit merged, sentences[done..partner], edition)
    merged.push(passage)
    merged[merged.size - 1].editions.add(edition)
    done = partner + 1
  }

  add_unshared(edit merged, sentences[done..], edition)
  merge_repeats(merged)
}

fn add_unshared(edit alignment: List<Passage>, sentences: [Str], edition: Size) {
  for text in sentences {
    alignment.push(Passage { text, editions: BitSet.of([edition]) })
  }
}

// Returns the position in `sentences` that each passage is paired with, if any.
fn partners_of(alignment: [Passage], sentences: [Str]) -> List<Size?> {
  // A diff is only the shortest if it has few changes, so it isn't shown what can't be paired.
  known = Set.of(sentences)
  var positions = List<Size>(), candidates = List<Str>()
  for at, passage in alignment {
    if known.has(passage.text) {
      positions.push(at)
      candidates.push(passage.text)
    }
  }

  var partners: List<Size?> = List.filled(alignment.size, none)
  for change in diff.items(candidates, sentences) {
    if change is :same(candidate, sentence) { partners[positions[candidate]] = sentence }
  }

  partners
}

// Joins passages that have the same text, wherever no edition's order keeps them apart. A diff
// misses these, since it takes the alignment's order as fixed even between passages that no edition
// has together.
fn merge_repeats(take alignment: List<Passage>) -> List<Passage> {
  var merged = List<Passage>(), holders = Map<Text, BitSet>()
  for passage in take alignment {
    edit earlier = holders.get_or_insert(passage.text, BitSet.new())
    twin = find_twin(merged, passage, earlier)
    earlier.add_all(passage.editions)
    if twin is some(at) { join(edit merged, at, passage) } else { merged.push(passage) }
  }

  merged
}

// Finds a passage with the same text that needn't come before `passage`, which is next in line.
// `holders` are the editions that have this text somewhere in the alignment.
fn find_twin(alignment: [Passage], passage: Passage, holders: BitSet) -> Size? {
  // These editions have a passage, here or later, that has to come before this one.
  var bound = copy passage.editions
  for at, earlier in reverse alignment {
    if bound.has_all(holders) { return none }
    if earlier.editions.has_any(bound) {
      bound.add_all(earlier.editions)
    } else if earlier.text == passage.text {
      return at
    }
  }

  none
}

// Joins `passage` to its twin, and moves whatever has to come before it ahead of them.
fn join(edit alignment: List<Passage>, twin_at: Size, passage: Passage) {
  var between = alignment.split_off(twin_at + 1)
  var twin = alignment.remove(twin_at), bound = copy passage.editions
  var before = List<Passage>(), after = List<Passage>()
  while between.pop() is some(other) {
    if other.editions.has_any(bound) {
      bound.add_all(other.editions)
      before.push(other)
    } else {
      after.push(other)
    }
  }

  twin.editions.add_all(passage.editions)
  before.reverse()
  after.reverse()
  alignment.append(before)
  alignment.push(twin)
  alignment.append(after)
}
