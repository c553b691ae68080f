// The flat form of a text: a list of passages, each of which knows the editions that contain it.
import bitset { BitSet }

// `editions` holds rows of the roster.
pub data Passage { text: Text, editions: BitSet }
