// A conditional source, and what it means for each edition.
import bitset { BitSet }
import ./condition { Condition, tests_no_value }
import ./passage { Passage }
import ./roster { Edition, Roster }
import ./wording

pub data Source { roster: Roster, body: List<Node> }

// Of a choice's branches, an edition gets the first one that accepts it, if any does. A value tag
// gives it its cell in that column.
pub type Node = text(Text) | value(Size) | choice(List<Branch>)

// An `else` branch has no condition.
pub data Branch { condition: Condition?, body: List<Node> }

pub fn Branch.accepts(self, edition: Edition) -> Bool { meets(edition, @condition) }

pub fn meets(edition: Edition, condition: Condition?) -> Bool {
  if condition is some(tested) { tested.holds(edition) } else { true }
}

// What these nodes mean for an edition.
pub spec fn text_for(nodes: [Node], edition: Edition) -> [u8] {
  nodes.flat_map(node => match node {
    :text(text) => text.bytes
    :value(column) => cell_of(edition, column)
    :choice(branches) => if branches.find_where(branch => branch.accepts(edition)) is some(at) {
      text_for(branches[at].body, edition)
    } else {
      []
    }
  })
}

pub spec fn cell_of(edition: Edition, column: Int) -> [u8] {
  if edition.values.get(column) is some(cell) { cell.bytes } else { [] }
}

// An edition's text, and the value tags that stand for parts of it, in order.
pub data Tagged { text: Text, tags: List<ValueTag> = [] }

// `offset` is where the edition's value begins in its text.
pub data ValueTag { offset: Size, column: Size }

// Where a value tag stands in an edition's text, and its column.
pub spec data TagPlace { offset: Int, column: Int }

// The value tags that an edition reaches in these nodes, if `start` bytes of its text come before.
pub spec fn tags_for(nodes: [Node], edition: Edition, start: Int) -> [TagPlace] {
  last = nodes.last() else return []
  earlier = nodes[..nodes.size - 1]
  offset = start + text_for(earlier, edition).size
  tags_for(earlier, edition, start) + match last {
    :text(_) => []
    :value(column) => [TagPlace { offset, column }]
    :choice(branches) => if branches.find_where(branch => branch.accepts(edition)) is some(at) {
      tags_for(branches[at].body, edition, offset)
    } else {
      []
    }
  }
}

pub spec fn places_in(tagged: Tagged) -> [TagPlace] {
  tagged.tags.map(tag => TagPlace { offset: tag.offset, column: tag.column })
}

pub fn Source.expand(self, edition: Edition) -> Text {
  claim result.bytes == text_for(@body, edition)

  expansion = expansion_of(@body, edition)
  take expansion.text
}

pub fn expansion_of(nodes: [Node], edition: Edition) -> Tagged {
  claim result.text.bytes == text_for(nodes, edition)
  claim places_in(result) == tags_for(nodes, edition, 0)

  var tagged = Tagged { text: "" }
  add_expansion(edit tagged, nodes, edition)
  tagged
}

// Returns each edition's text, in the roster's order.
pub fn Source.copies(self) -> List<Text> {
  claim result.size == @roster.editions.size
  claim every row, edition in @roster.editions { result[row].bytes == text_for(@body, edition) }

  @roster.editions.map(edition => @expand(edition))
}

pub fn Source.tagged_copies(self) -> List<Tagged> {
  claim result.size == @roster.editions.size
  claim every row, edition in @roster.editions {
    result[row].text.bytes == text_for(@body, edition)
      and places_in(result[row]) == tags_for(@body, edition, 0)
  }

  @roster.editions.map(edition => expansion_of(@body, edition))
}

fn add_expansion(edit out: Tagged, nodes: [Node], edition: Edition) {
  claim out.text.bytes == (old out).text.bytes + text_for(nodes, edition)
  claim places_in(out) == places_in(old out) + tags_for(nodes, edition, (old out).text.size)

  for node in nodes {
    match node {
      :text(text) => out.text.add(text)
      :value(column) => {
        out.tags.push(ValueTag { offset: out.text.size, column })
        out.text.add(edition.values[column])
      }
      :choice(branches) => if branches.find_where(branch => branch.accepts(edition)) is some(at) {
        add_expansion(edit out, branches[at].body, edition)
      }
    }
  }
}

// No condition in these nodes, however deep, tests a value column.
pub spec fn ignores_values(nodes: [Node], roster: Roster) -> Bool {
  every node in nodes {
    if node is :choice(branches) {
      every branch in branches {
        (if branch.condition is some(condition) { tests_no_value(condition, roster) })
          and ignores_values(branch.body, roster)
      }
    }
  }
}

// The text and the value tags that an edition reaches, with no choices left.
spec fn reached_by(nodes: [Node], edition: Edition) -> [Node] {
  last = nodes.last() else return []
  earlier = reached_by(nodes[..nodes.size - 1], edition)
  :choice(branches) = last else return earlier + [last]
  at = branches.find_where(branch => branch.accepts(edition)) else return earlier
  earlier + reached_by(branches[at].body, edition)
}

// An edition whose values are changed gets the same text and tags as before, so its text differs
// only in what the tags give it.
pub proof fn values_change_only_at_tags(
  nodes: [Node],
  roster: Roster,
  before: Edition,
  after: Edition,
) {
  require ignores_values(nodes, roster)
  require every column: Size {
    roster.is_value_column(column) or before.values.get(column) == after.values.get(column)
  }

  claim every node in reached_by(nodes, before) { node is not :choice(_) }
  claim text_for(nodes, before) == text_for(reached_by(nodes, before), before)
  claim text_for(nodes, after) == text_for(reached_by(nodes, before), after)

  if nodes.last() is some(last) {
    values_change_only_at_tags(nodes[..nodes.size - 1], roster, before, after)
    prove nodes == nodes[..nodes.size - 1] + [last]
    if last is :choice(branches) {
      prove every branch in branches { branch.accepts(before) == branch.accepts(after) }
      if branches.find_where(branch => branch.accepts(before)) is some(at) {
        values_change_only_at_tags(branches[at].body, roster, before, after)
      }
    }
  }
}

// Each branch of these nodes, however deep, is the one that some reader gets.
pub spec fn has_no_dead_branch(nodes: [Node], readers: [read Edition]) -> Bool {
  every node in nodes {
    if node is :choice(branches) {
      every at, branch in branches {
        not takers_of(branches, at, readers).is_empty()
          and has_no_dead_branch(branch.body, takers_of(branches, at, readers))
      }
    }
  }
}

// The readers for whom this is the first branch that fits, and so the one that `text_for` expands.
spec fn takers_of(branches: [Branch], at: Int, readers: [read Edition]) -> [read Edition] {
  readers.filter(edition => branches.find_where(branch => branch.accepts(edition)) == at)
}

pub fn Source.uses_every_branch(self) -> Bool {
  claim result == has_no_dead_branch(@body, @roster.editions)

  all_are_reached(@body, @roster.editions_in(@roster.all_rows()))
}

// `readers` are the editions that reach these nodes.
fn all_are_reached(nodes: [Node], readers: [read Edition]) -> Bool {
  claim result == has_no_dead_branch(nodes, readers)

  for node in nodes {
    :choice(branches) = node else continue
    var others = copy readers
    for at, branch in branches {
      invariant others == left_after(branches, at, readers)
      invariant every earlier in 0..at {
        not takers_of(branches, earlier, readers).is_empty()
          and has_no_dead_branch(branches[earlier].body, takers_of(branches, earlier, readers))
      }

      proof split_readers(branches, at, readers)
      takers = others.filter(edition => branch.accepts(edition))
      if takers.is_empty() or not all_are_reached(branch.body, takers) { return false }
      others.retain(edition => not branch.accepts(edition))
    }
  }

  true
}

// The readers that none of the first `count` branches accepts.
spec fn left_after(branches: [Branch], count: Int, readers: [read Edition]) -> [read Edition] {
  readers.filter(
    edition => not (branches.find_where(branch => branch.accepts(edition)) is some(at)
      and at < count)
  )
}

proof fn split_readers(branches: [Branch], at: Int, readers: [read Edition]) {
  require 0 <= at < branches.size
  claim left_after(branches, at, readers).filter(edition => branches[at].accepts(edition))
    == takers_of(branches, at, readers)
  claim left_after(branches, at, readers).filter(edition => not branches[at].accepts(edition))
    == left_after(branches, at + 1, readers)

  if not readers.is_empty() { split_readers(branches, at, readers[..readers.size - 1]) }
}

// Returns each wording that some edition reaches, with the editions that do. A value tag doesn't
// end one, or it would count as a split made by hand.
pub fn Source.passages(self) -> List<Passage> {
  var passages = List<Passage>()
  add_passages(edit passages, @body, @roster.all_rows(), @roster)
  passages
}

fn add_passages(edit out: List<Passage>, nodes: [Node], readers: BitSet, roster: Roster) {
  for at, node in nodes {
    if node is not :choice(_) and (at == 0 or nodes[at - 1] is :choice(_)) {
      out.push(Passage { text: "", editions: readers })
    }

    match node {
      :text(text) => out[out.size - 1].text.add(wording.of_text(text))
      :value(column) => out[out.size - 1].text.add(wording.of_tag(column))
      :choice(branches) => {
        var others = copy readers
        for branch in branches {
          takers = BitSet.of(others.iter().filter(row => branch.accepts(roster.editions[row])))
          if not takers.is_empty() { add_passages(edit out, branch.body, takers, roster) }
          others.remove_all(takers)
        }
      }
    }
  }
}
