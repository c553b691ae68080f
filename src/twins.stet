// Twins are editions with the same wording, whatever their values are. They take the same branches,
// but for the sentences that an editor has split differently for them.
import bitset { BitSet }
import ./align { join_duplicates }
import ./parts { Part, parts_of }
import ./passage { Passage, Tie }
import ./splits { Splits }
import ./ties { Ties }

// Editions that are aligned as one, by the first of them. These are their rows, in order.
pub type Team = List<Size>

// Puts twins in one team if they share the same parts by hand, and a newcomer with its first twin.
// `splits` are those of a source, whose editions come first.
pub fn teams_of(texts: [Text], splits: Splits) -> List<Team> {
  earlier_count = splits.edition_count()
  var teams = Map<(Str, List<(Size, Part)>), Team>(), first_twins = Map<Str, Size>()
  for row, text in texts {
    first_twin = first_twins.get_or_insert(text, row)
    model = if row < earlier_count { row } else { first_twin }
    shared = if model < earlier_count { splits.shared_by(model) } else { [] }
    teams.get_or_insert((text, shared), []).push(row)
  }

  teams.values()
}

// Returns the alignment with each team as one edition, which has the passages of its first row.
pub fn for_teams(take alignment: List<Passage>, teams: [Team]) -> List<Passage> {
  led_by = Map.of_pairs(List.filled_by(teams.size, at => (teams[at][0], Size(at))))
  for edit passage in alignment {
    passage.editions = BitSet.of(passage.editions.list().filter_map(row => led_by.get(row)))
  }

  alignment.retain(passage => not passage.editions.is_empty())
  alignment
}

// Gives each row the passages of its team.
pub fn for_rows(take alignment: List<Passage>, teams: [Team]) -> List<Passage> {
  for edit passage in alignment {
    var rows = BitSet.new()
    for team in passage.editions.iter() {
      for row in teams[team] { rows.add(row) }
    }

    passage.editions = rows
  }

  alignment
}

// Twins that are in different teams are aligned separately. This gives them one passage for each
// sentence that isn't split, wherever the order of the split ones lets it.
pub fn reunite(
  take alignment: List<Passage>,
  texts: [Str],
  sentences: [List<Str>],
  edit ties: Ties,
) -> List<Passage> {
  var twins = Map<Str, List<Size>>()
  for edition, text in texts { twins.get_or_insert(text, []).push(edition) }
  twins.retain((_, editions) => editions.size > 1)
  if twins.is_empty() { return alignment }

  // Moving many editions together is far quicker, but they can get in each other's way.
  for is_together in [true, false] {
    // Dividing undoes any join of one twin's first split sentence with the other's second.
    divided = ties.divide(alignment, sentences).flatten()
    strays = strays_in(divided, twins.values(), sentences, ties, is_together)
    if strays.is_empty() { break }
    alignment = join_duplicates(join_strays(divided, strays))
  }

  alignment
}

// A part that twins get from different passages, as those editions and positions.
type Stray = List<(Size, Size)>

// With `is_together`, all twins that get a part from the very same passages are in one stray.
fn strays_in(
  alignment: [Passage],
  twins: [List<Size>],
  sentences: [List<Str>],
  ties: Ties,
  is_together: Bool,
) -> List<Stray> {
  var strays = Map<(List<Size>, Size, Size?), Stray>()
  for editions in twins {
    found = editions.map(edition => parts_of(alignment, edition, sentences[edition]))
    owner: Size? = if is_together { none } else { editions[0] }
    for sentence in 0..found[0].size {
      if found.all(parts => parts[sentence] == found[0][sentence]) { continue }
      starts = found.map(parts => parts[sentence][0].passage).sorted()
      for at, edition in editions {
        if ties.is_by_hand(edition, sentence) { continue }
        for part in found[at][sentence] {
          strays.get_or_insert((starts, part.in_sentence, owner), []).push((edition, part.passage))
        }
      }
    }
  }

  strays.values()
}

// Takes each stray's editions out of their passages, and ties them to each other. What's left gets
// ties of its own, so that nothing else is joined first and gets in the way.
fn join_strays(alignment: [Passage], strays: [Stray]) -> List<Passage> {
  var pieces = List.filled_by(alignment.size, at => {
    Map.of_pairs([(Tie.left_behind(at), copy alignment[at].editions)])
  })

  for number, stray in strays {
    for (edition, at) in stray {
      pieces[at].get_or_insert(:left_behind(at), BitSet.new()).remove(edition)
      pieces[at].get_or_insert(:stray(number), BitSet.new()).add(edition)
    }
  }

  var tied = List<Passage>()
  for at, passage in alignment {
    for tie, editions in pieces[at] {
      if not editions.is_empty() { tied.push(Passage { text: passage.text, editions, tie }) }
    }
  }

  join_duplicates(tied).map(passage => Passage { ..passage, tie: none })
}
