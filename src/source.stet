// A conditional source, and what it means for each edition.
import bitset { BitSet }
import ./condition { Condition }
import ./passage { Passage }
import ./roster { Edition, Roster }

pub data Source { roster: Roster, body: List<Node> }

// Of a choice's branches, an edition gets the first one that accepts it, if any does.
pub type Node = text(Text) | choice(List<Branch>)

// An `else` branch has no condition.
pub data Branch { condition: Condition?, body: List<Node> }

pub fn Branch.accepts(self, edition: Edition) -> Bool {
  if @condition is some(condition) { condition.holds(edition) } else { true }
}

// What these nodes mean for an edition.
pub spec fn text_for(nodes: [Node], edition: Edition) -> [u8] {
  nodes.flat_map(node => match node {
    :text(text) => text.bytes
    :choice(branches) => if branches.find_where(branch => branch.accepts(edition)) is some(at) {
      text_for(branches[at].body, edition)
    } else {
      []
    }
  })
}

pub fn Source.expand(self, edition: Edition) -> Text {
  claim result.bytes == text_for(@body, edition)

  var text = ""
  add_expansion(edit text, @body, edition)
  text
}

// Returns each edition's text, in the roster's order.
pub fn Source.copies(self) -> List<Text> { @roster.editions.map(edition => @expand(edition)) }

fn add_expansion(edit out: Text, nodes: [Node], edition: Edition) {
  claim out.bytes == (old out).bytes + text_for(nodes, edition)

  for node in nodes {
    match node {
      :text(text) => out.add(text)
      :choice(branches) => if branches.find_where(branch => branch.accepts(edition)) is some(at) {
        add_expansion(edit out, branches[at].body, edition)
      }
    }
  }
}

// Returns true if every branch is taken by some edition.
pub fn Source.uses_every_branch(self) -> Bool {
  all_are_reached(@body, @roster.editions_in(@roster.all_rows()))
}

// `readers` are the editions that reach these nodes.
fn all_are_reached(nodes: [Node], readers: [read Edition]) -> Bool {
  for node in nodes {
    :choice(branches) = node else continue
    var others = copy readers
    for branch in branches {
      takers = others.filter(edition => branch.accepts(edition))
      if takers.is_empty() or not all_are_reached(branch.body, takers) { return false }
      others.retain(edition => not branch.accepts(edition))
    }
  }

  true
}

// Returns each text that some edition reaches, with the editions that do.
pub fn Source.passages(self) -> List<Passage> {
  var passages = List<Passage>()
  add_passages(edit passages, @body, @roster.all_rows(), @roster)
  passages
}

fn add_passages(edit out: List<Passage>, nodes: [Node], readers: BitSet, roster: Roster) {
  for node in nodes {
    match node {
      :text(text) => out.push(Passage { text, editions: readers })
      :choice(branches) => {
        var others = copy readers
        for branch in branches {
          takers = BitSet.of(others.iter().filter(row => branch.accepts(roster.editions[row])))
          if not takers.is_empty() { add_passages(edit out, branch.body, takers, roster) }
          others.remove_all(takers)
        }
      }
    }
  }
}
