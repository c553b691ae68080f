// The flat form of a text: a list of passages, each of which knows the editions that contain it.
import bitset { BitSet }
import ./roster { Edition }
import ./source { text_for }
import ./wording

// `text` is a wording, which may have value tags. `editions` holds rows of the roster. While an
// alignment is mended, passages with the same `tie` are to be written as one, and those with no tie
// give way to them.
pub data Passage { text: Text, editions: BitSet, tie: Size? = none }

// Returns true if some edition has the passage, and all that do are in a roster of this size.
pub fn Passage.fits(self, edition_count: Size) -> Bool {
  @editions.last() is some(row) and row < edition_count
}

// The text of the edition in this row, with its values filled in.
pub spec fn text_in(passages: [Passage], row: Int, edition: Edition) -> [u8] {
  passages.flat_map(passage => if passage.editions.has(row) {
    text_for(wording.nodes_of(passage.text), edition)
  } else {
    []
  })
}
