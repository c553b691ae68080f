// Finds an edition's sentences among an alignment's passages. Most sentences are one passage, but
// an editor can put a tag inside one, to share a part of it by hand.
import ./passage { Passage }
import ./sentences { spacing }

// The text that a sentence and a passage have in common. `passage` is a position in the alignment.
pub data Part { text: Str, sentence: Str, in_sentence: Size, passage: Size, in_passage: Size }

// Returns the parts of each of the edition's sentences.
pub fn parts_of(alignment: [Passage], edition: Size, sentences: [Str]) -> List<List<Part>> {
  var found = List<List<Part>>(), passage = 0, in_passage = 0
  for sentence in sentences {
    var parts = List<Part>(), in_sentence = 0
    while in_sentence < sentence.size {
      while not alignment[passage].editions.has(edition)
          or in_passage == alignment[passage].text.size {
        passage += 1
        in_passage = 0
      }

      // A passage may reach beyond the sentence.
      size = min(alignment[passage].text.size - in_passage, sentence.size - in_sentence)
      text = sentence[in_sentence..in_sentence + size]
      parts.push(Part { text, sentence, in_sentence, passage, in_passage })
      in_sentence = sentence.skip(in_sentence + size, spacing)
      in_passage = alignment[passage].text.skip(in_passage + size, spacing)
    }

    found.push(parts)
  }

  found
}
