// The sentences that an editor has split by hand, with a tag inside them. Each step of the
// alignment that has to respect those learns of them here.
import bitset { BitSet }
import ./parts { Part, parts_of }
import ./passage { Passage }

// One edition's sentence, by its position among that edition's. It has several parts, or else one
// whose passage is only a part of another edition's sentence.
pub data Split { sentence: Size, parts: List<Part> }

// `fragments` and `shared` hold positions in the alignment. A fragment is less than a sentence in
// some edition. A passage is shared by hand unless it's the same part of the same sentence in all
// of its editions, which leaves out a split whose other editions have been retired.
pub type Splits {
  pub readonly alignment: [Passage],
  sentences: [List<Str>],
  fragments: BitSet = BitSet.new(),
  shared: BitSet = BitSet.new(),
}

// `sentences` are those of the alignment's editions, and no passage may reach beyond one of them.
pub fn Splits.of(alignment: [Passage], sentences: [List<Str>]) -> Splits {
  var splits = Splits { alignment, sentences }
  var first_uses: List<Part?> = List.filled(alignment.size, none)
  for edition, of_edition in sentences {
    for parts in parts_of(alignment, edition, of_edition) {
      for part in parts {
        if parts.size > 1 { splits.fragments.add(part.passage) }
        if first_uses[part.passage] is some(first) {
          if part != first { splits.shared.add(part.passage) }
        } else {
          first_uses[part.passage] = part
        }
      }
    }
  }

  splits
}

pub fn Splits.is_empty(self) -> Bool { @fragments.is_empty() }

pub fn Splits.edition_count(self) -> Size { @sentences.size }

// These aren't stored, since all the editions' together can take far more memory than their texts.
pub fn Splits.in_edition(self, edition: Size) -> List<Split> {
  var found = List<Split>()
  if @is_empty() { return found }
  for sentence, parts in take parts_of(@alignment, edition, @sentences[edition]) {
    if @fragments.has(parts[0].passage) { found.push(Split { sentence, parts }) }
  }

  found
}

// Returns true if some part of this sentence is shared by hand.
pub fn Splits.is_shared(self, split: Split) -> Bool {
  split.parts.any(part => @shared.has(part.passage))
}

// Returns the parts that this edition shares by hand, each with the position of its sentence.
pub fn Splits.shared_by(self, edition: Size) -> List<(Size, Part)> {
  var uses = List<(Size, Part)>()
  if @shared.is_empty() { return uses }
  for split in @in_edition(edition) {
    for part in split.parts {
      if @shared.has(part.passage) { uses.push((split.sentence, part)) }
    }
  }

  uses
}

// Returns the last split of each sentence that's in several parts, under the sentence's text.
pub fn Splits.by_text(self) -> Map<Str, Split> {
  var splits = Map<Str, Split>()
  for edition in 0..@edition_count() {
    for split in take @in_edition(edition) {
      if split.parts.size > 1 { splits[split.parts[0].sentence] = split }
    }
  }

  splits
}

// Makes a sentence one passage again wherever none of its parts is shared apart from the rest.
pub fn make_whole(alignment: [Passage], sentences: [List<Str>]) -> List<Passage> {
  splits = Splits.of(alignment, sentences)
  var starting_at = Map<Size, Split>(), needed = copy splits.shared
  for edition in 0..sentences.size {
    for split in take splits.in_edition(edition) {
      if split.parts.size == 1 { continue }
      first = split.parts[0].passage
      if split.parts.any(part => alignment[part.passage].editions != alignment[first].editions) {
        needed.add(first)
      }

      starting_at[first] = split
    }
  }

  var whole = List<Passage>(), absorbed = BitSet.new()
  for at, passage in alignment {
    if starting_at.get(at) is some(split)
        and not split.parts.any(part => needed.has(part.passage)) {
      for part in split.parts { absorbed.add(part.passage) }
      whole.push(Passage { ..passage, text: split.parts[0].sentence })
    } else if not absorbed.has(at) {
      whole.push(passage)
    }
  }

  whole
}
