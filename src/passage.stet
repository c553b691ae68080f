// The flat form of a text: a list of passages, each of which knows the editions that contain it.
import bitset { BitSet }
import ./roster { Edition }
import ./source { text_for }
import ./wording

// `text` is a wording, which may have value tags. `editions` holds rows of the roster. While an
// alignment is mended, passages with the same `tie` are to be written as one, and those with no tie
// give way to them.
pub data Passage { text: Text, editions: BitSet, tie: Tie? = none }

// Each step that mends an alignment has its own ties, and takes them off when it's done.
pub type Tie =
  | sharing(Size)      // a single sentence or a part that's shared by hand, as `Ties` numbers them
  | in_frame(Size)     // a position in the frame on which a section is aligned again
  | stray(Size)        // a part that twins got from different passages, by its number among those
  | left_behind(Size)  // what the strays leave of the passage at this position

// Returns true if some edition has the passage, and all that do are in a roster of this size.
pub fn Passage.fits(self, edition_count: Size) -> Bool {
  @editions.last() is some(row) and row < edition_count
}

// The text of the edition in this row, with its values filled in.
pub spec fn text_in(passages: [Passage], row: Int, edition: Edition) -> [u8] {
  passages.flat_map(passage => if passage.editions.has(row) {
    text_for(wording.nodes_of(passage.text), edition)
  } else {
    []
  })
}
