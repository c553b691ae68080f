// Gives a newcomer's sentences the forms that they have in the earlier editions. A form is a
// sentence's text and value tags.
import ./roster { Edition, Roster }
import ./sentences { sentences_of, spacing }
import ./source { Node, Tagged, ValueTag, expansion_of }
import ./values
import ./wording

// Returns the newcomers' copies with their tags. The roster has the earlier editions and then
// these.
pub fn for_newcomers(roster: Roster, earlier: [Tagged], copies: [Text]) -> List<Tagged> {
  claim result.size == copies.size and every at, text in copies { result[at].text == text }

  if roster.value_columns().is_empty() { return copies.map(text => Tagged { text }) }
  found = values.found_in(roster, earlier.map(it => copy it.text) + copies)
  forms = ranked_forms(earlier, roster)
  List.filled_by(copies.size, at => {
    row = earlier.size + at
    Tagged { text: copies[at], tags: tags_by_forms(found[row], roster.editions[row], forms) }
  })
}

// Returns the forms by how many editions have them, and then in the order in which they're met.
fn ranked_forms(earlier: [Tagged], roster: Roster) -> List<List<Node>> {
  var counts = Map<Text, Int>()
  for row, tagged in earlier {
    text = wording.of_copy(tagged, roster.editions[row])
    for sentence in Set.of(sentences_of(text)) { counts.increment(sentence) }
  }

  counts.entry_list().sorted_by(entry => -entry.value).map(entry => wording.nodes_of(entry.key))
}

// A sentence takes the tags of the first form that reads like it, or else keeps those it has.
fn tags_by_forms(found: Tagged, edition: Edition, forms: [List<Node>]) -> List<ValueTag> {
  var readings = Map<Text, List<ValueTag>>()
  for form in forms {
    filled = expansion_of(form, edition)
    if filled.tags.any(tag => edition.values[tag.column].is_empty()) { continue }
    if not readings.has(filled.text) { readings[filled.text] = filled.tags }
  }

  text = wording.of_copy(found, edition)
  var tags = List<ValueTag>(), end = 0
  for sentence in sentences_of(text) {
    own = expansion_of(wording.nodes_of(sentence), edition)
    start = found.text.skip(end, spacing)
    end = start + own.text.size
    for tag in readings.get(own.text) else own.tags {
      tags.push(ValueTag { ..tag, offset: start + tag.offset })
    }
  }

  tags
}
