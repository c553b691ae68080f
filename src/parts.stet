// Finds an edition's sentences among an alignment's passages. Most sentences are one passage, but
// an editor can put a tag inside one, to share a part of it by hand.
import bitset { BitSet }
import ./passage { Passage }
import ./sentences { spacing }

// The text that a sentence and a passage have in common. `passage` is a position in the alignment.
pub data Part { text: Str, sentence: Str, in_sentence: Size, passage: Size, in_passage: Size }

// Returns the parts of each of the edition's sentences.
pub fn parts_of(alignment: [Passage], edition: Size, sentences: [Str]) -> List<List<Part>> {
  var found = List<List<Part>>(), passage = 0, in_passage = 0
  for sentence in sentences {
    var parts = List<Part>(), in_sentence = 0
    while in_sentence < sentence.size {
      while not alignment[passage].editions.has(edition)
          or in_passage == alignment[passage].text.size {
        passage += 1
        in_passage = 0
      }

      // A passage may reach beyond the sentence.
      size = min(alignment[passage].text.size - in_passage, sentence.size - in_sentence)
      text = sentence[in_sentence..in_sentence + size]
      parts.push(Part { text, sentence, in_sentence, passage, in_passage })
      in_sentence = sentence.skip(in_sentence + size, spacing)
      in_passage = alignment[passage].text.skip(in_passage + size, spacing)
    }

    found.push(parts)
  }

  found
}

// Cuts a source's passages until each of the singles has the same parts in every edition, and no
// passage reaches beyond a sentence. Cutting a shared passage cuts all of its sentences, so this
// may take several rounds. A passage alone doesn't show where its sentences end, since a » may
// close a « that's in another.
pub fn cut_alike(given: [Passage], sentences: [List<Str>], singles: Set<Str>) -> List<Passage> {
  var alignment = given.map(it => Passage { ..it, text: it.text.trim_chars(spacing) })
  alignment.retain(passage => not passage.text.is_empty())
  loop {
    cuts = cuts_for(alignment, sentences, singles)
    if cuts.all(offsets => offsets.is_empty()) { return alignment }

    var finer = List<Passage>()
    for at, passage in alignment {
      var start = 0
      for end in cuts[at].list() + [passage.text.size] {
        finer.push(Passage { ..passage, text: passage.text[start..end].trim_chars(spacing) })
        start = end
      }
    }

    alignment = finer
  }
}

// Returns the offsets in each passage where another part has to begin.
fn cuts_for(alignment: [Passage], sentences: [List<Str>], singles: Set<Str>) -> List<BitSet> {
  var cuts = List.filled(alignment.size, BitSet.new()), starts = Map<Str, BitSet>()
  for edition, of_edition in sentences {
    for part in parts_of(alignment, edition, of_edition).flatten() {
      if part.in_passage > 0 { cuts[part.passage].add(part.in_passage) }
      if part.in_sentence > 0 and singles.has(part.sentence) {
        starts.get_or_insert(part.sentence, BitSet.new()).add(part.in_sentence)
      }
    }
  }

  if starts.is_empty() { return cuts }
  for edition, of_edition in sentences {
    for part in parts_of(alignment, edition, of_edition).flatten() {
      offsets = starts.get(part.sentence) else continue
      for start in offsets.iter_from(part.in_sentence + 1) {
        inside = start - part.in_sentence
        if inside < part.text.size { cuts[part.passage].add(part.in_passage + inside) }
      }
    }
  }

  cuts
}
