// Decides what the editions share. The parts that an editor has shared by hand come first, then the
// single sentences, which no edition has more than once, and then the repeated ones. Editions with
// the same text share all of it.
//
// The steps, in order:
// 1. Cut. A source's passages are cut until a single sentence has the same parts in every edition.
// 2. Form teams. Twins, which are editions with the same text, go on as one edition, unless they
//    share different parts by hand.
// 3. Guess. Duplicate passages are joined and the newcomers added, with all sentences treated
//    alike.
// 4. Mend. Each section in which the guess has kept a single sentence apart is aligned again, and
//    the others stay as they are.
// 5. Reunite. Twins in different teams get the same passages, as far as their splits allow.
// 6. Make whole. A split sentence whose parts found nothing to share is one passage again, and may
//    then be shared whole.
import bitset { BitSet }
import ./align { Item, join_duplicates }
import ./parts { cut_alike }
import ./passage { Passage }
import ./sentences { sentences_of }
import ./splits { Splits, make_whole }
import ./ties { Ties }
import ./twins

// The first `earlier_count` texts are those of a source with these passages, and the others are
// new.
pub fn align_all(passages: [Passage], texts: [Text], earlier_count: Size) -> List<Passage> {
  sentences = texts.map(text => sentences_of(text))
  singles = singles_in(sentences)
  given = cut_alike(passages, sentences[..earlier_count], singles)
  teams = twins.teams_of(texts, Splits.of(given, sentences[..earlier_count]))
  alignment = align_teams(
    twins.for_teams(given, teams),
    teams.map(team => texts[team[0]][..]),
    teams.map(team => copy sentences[team[0]]),
    teams.count(team => team[0] < earlier_count),
    singles,
  )

  twins.for_rows(alignment, teams)
}

// Takes steps 3 to 6. Here and below, an edition stands for its whole team.
fn align_teams(
  given: [Passage],
  texts: [Str],
  sentences: [List<Str>],
  earlier_count: Size,
  singles: Set<Str>,
) -> List<Passage> {
  splits = Splits.of(given, sentences[..earlier_count])
  by_text = splits.by_text()
  var guess = join_duplicates(given)
  for edition in earlier_count..texts.size {
    guess = align.with_edition(guess, edition, sentences[edition], by_text)
  }

  var ties = Ties.of(splits, singles)
  mended = mend(guess, ties.divide(guess, sentences), sentences.size)
  reunited = twins.reunite(mended, texts, sentences, edit ties)
  if splits.is_empty() { reunited } else { join_duplicates(make_whole(reunited, sentences)) }
}

fn singles_in(sentences: [List<Str>]) -> Set<Str> {
  var singles = Set<Str>(), repeated = Set<Str>()
  for of_edition in sentences {
    var seen = Set<Str>()
    for sentence in of_edition {
      if seen.add(sentence) { singles.add(sentence) } else { repeated.add(sentence) }
    }
  }

  singles.difference(repeated)
}

// `tied` has each passage of `guess`, divided by its editions' ties.
fn mend(guess: [Passage], tied: [List<Passage>], edition_count: Size) -> List<Passage> {
  var mended = List<Passage>(), start = 0
  for at, divided in tied {
    // Nothing can be joined across a tied passage that every edition has.
    ends_section = divided.any(it => it.tie is not none and it.editions.count() == edition_count)
    if ends_section or at == tied.size - 1 {
      mended.append(
        realign(tied[start..at + 1].flatten(), edition_count) else guess[start..at + 1].list()
      )
      start = at + 1
    }
  }

  mended
}

// Returns none if the section's tied passages are already joined as far as they can be.
fn realign(section: [Passage], edition_count: Size) -> List<Passage>? {
  tied = section.filter(passage => passage.tie is not none)
  frame = join_duplicates(tied)
  if frame.size == tied.size { return none }

  // The editions may disagree about the order of the ties, but never about that of the frame. So
  // each item is tied by its position there, and is sure to be joined.
  var alignment = List<Passage>()
  for edition in 0..edition_count {
    var items = List<Item>(), position = 0
    for passage in section {
      if not passage.editions.has(edition) { continue }
      if passage.tie is none {
        items.push(Item { text: passage.text })
      } else {
        while not frame[position].editions.has(edition) { position += 1 }
        items.push(Item { text: passage.text, tie: :in_frame(position) })
        position += 1
      }
    }

    alignment = align.with_ties_first(alignment, edition, items)
  }

  for edit passage in alignment { passage.tie = none }
  join_duplicates(alignment)
}
