// Works out which text has to be written as one. A single sentence has the same tie in every
// edition, and so has a part that an editor has shared by hand. Other text has none.
import bitset { BitSet }
import graph { UnionFind }
import ./parts { parts_of }
import ./passage { Passage, Tie }
import ./splits { Splits }

// Where a part begins in one edition's text.
data Place { edition: Size, sentence: Size, in_sentence: Size }

// `by_hand` numbers a part by its passage in the source, and `of_singles` goes on from there. A tie
// is a set of these numbers, since a part that's shared by hand belongs to several sentences.
pub type Ties {
  by_hand: Map<Place, Size> = Map(),
  of_singles: Map<(Str, Size), Size> = Map(),
  sets: UnionFind = UnionFind.new(),
}

// `splits` are those of a source's alignment, cut alike but not yet joined.
pub fn Ties.of(splits: Splits, singles: Set<Str>) -> Ties {
  passage_count = splits.alignment.size
  var ties = Ties {}
  for sentence in singles {
    ties.of_singles[(sentence, 0)] = passage_count + ties.of_singles.size
  }

  for edition in 0..splits.edition_count() {
    for split in splits.in_edition(edition) {
      is_shared = splits.is_shared(split)
      for part in split.parts {
        if is_shared {
          place = Place { edition, sentence: split.sentence, in_sentence: part.in_sentence }
          ties.by_hand[place] = part.passage
        }

        if not singles.has(part.sentence) { continue }
        next = passage_count + ties.of_singles.size
        number = ties.of_singles.get_or_insert((part.sentence, part.in_sentence), next)
        _ = ties.sets.union(part.passage, number)
      }
    }
  }

  ties
}

// Returns true if the source shares some part of this sentence of this edition by hand.
pub fn Ties.is_by_hand(self, edition: Size, sentence: Size) -> Bool {
  @by_hand.has(Place { edition, sentence, in_sentence: 0 })
}

// Divides each passage into one for each tie that it has in some edition.
pub fn Ties.divide(edit self, alignment: [Passage], sentences: [List<Str>]) -> List<List<Passage>> {
  var divided = List.filled(alignment.size, List<Passage>())
  for edition, of_edition in sentences {
    for sentence, parts in parts_of(alignment, edition, of_edition) {
      for part in parts {
        number = @of_singles.get((part.sentence, part.in_sentence))
          else @by_hand.get(Place { edition, sentence, in_sentence: part.in_sentence })
        tie = number.map(it => Tie.sharing(@sets.find(it)))
        edit passages = divided[part.passage]
        if edit passages.first_where(it => it.tie == tie) is some(passage) {
          passage.editions.add(edition)
        } else {
          passages.push(Passage {
            text: alignment[part.passage].text,
            editions: BitSet.of([edition]),
            tie,
          })
        }
      }
    }
  }

  divided
}
