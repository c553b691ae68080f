// A wording is a text with its value tags in the place of their values, in the form in which it's
// cut into sentences and aligned. Two wordings are equal just if their text and their tags are.
//
// A tag is its column's number between two marks, and a mark in the text is doubled.
import ./roster { Edition }
import ./source { Node, Tagged }

// This has to be a capital letter, since a tag counts as one in deciding where sentences end.
const mark = "Ɐ"

pub fn of_text(text: Str) -> Text { text.replace(mark, "{mark}{mark}") }

pub fn of_tag(column: Size) -> Text { "{mark}{column}{mark}" }

pub fn of_copy(tagged: Tagged, edition: Edition) -> Text {
  var wording = "", done = 0
  for tag in tagged.tags {
    wording.add(of_text(tagged.text[done..tag.offset]))
    wording.add(of_tag(tag.column))
    done = tag.offset + edition.values[tag.column].size
  }

  wording + of_text(tagged.text[done..])
}

// Returns the wording's text and its value tags, in order.
pub fn nodes_of(wording: Str) -> List<Node> {
  var nodes = List<Node>(), text = ""
  for at, part in wording.split_text(mark) {
    if at % 2 == 0 {
      text.add(part)
    } else if part.is_empty() {
      text.add(mark)
    } else {
      if not text.is_empty() { nodes.push(:text(replace(edit text, ""))) }
      nodes.push(:value(part.to_int() else panic("a wording isn't cut inside a tag")))
    }
  }

  if not text.is_empty() { nodes.push(:text(text)) }
  nodes
}
