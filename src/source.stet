// A conditional source, and what it means for each edition.
import ./condition { Condition }
import ./roster { Edition, Roster }

pub data Source { roster: Roster, body: List<Node> }

// Of a choice's branches, an edition gets the first one that accepts it, if any does.
pub type Node = text(Text) | choice(List<Branch>)

// An `else` branch has no condition.
pub data Branch { condition: Condition?, body: List<Node> }

pub fn Branch.accepts(self, edition: Edition) -> Bool {
  if @condition is some(condition) { condition.holds(edition) } else { true }
}

pub fn Source.expand(self, edition: Edition) -> Text {
  var text = ""
  add_expansion(edit text, @body, edition)
  text
}

fn add_expansion(edit out: Text, nodes: [Node], edition: Edition) {
  for node in nodes {
    match node {
      :text(text) => out.add(text)
      :choice(branches) => if branches.find_where(branch => branch.accepts(edition)) is some(at) {
        add_expansion(edit out, branches[at].body, edition)
      }
    }
  }
}
