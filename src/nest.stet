// Turns a list of passages into nested choices, each branch with its condition.
import bitset { BitSet }
import ./condition { Condition }
import ./passage { Passage }
import ./roster { Roster }
import ./search
import ./source { Branch, Node }

pub fn nest(passages: [Passage], roster: Roster) -> List<Node> {
  nodes_for(passages, roster.all_rows(), roster)
}

// `readers` are the editions that reach these nodes.
fn nodes_for(passages: [Passage], readers: BitSet, roster: Roster) -> List<Node> {
  var nodes = List<Node>(), at = 0
  while at < passages.size {
    if passages[at].editions.has_all(readers) {
      nodes.push(:text(passages[at].text))
      at += 1
    } else {
      (size, groups) = plan_choice(passages[at..], readers)
      nodes.push(:choice(branches_for(passages[at..at + size], groups, readers, roster)))
      at += size
    }
  }

  nodes
}

// Makes a branch for each group. A condition only has to reject the editions that no earlier branch
// has taken, and a branch that takes all of those needs none.
fn branches_for(
  passages: [Passage],
  groups: [BitSet],
  readers: BitSet,
  roster: Roster,
) -> List<Branch> {
  var branches = List<Branch>(), others = copy readers
  for group in groups {
    others.remove_all(group)
    body = nodes_for(passages.filter(passage => passage.editions.has_any(group)), group, roster)
    branches.push(Branch { condition: condition_for(group, others, roster), body })
  }

  branches
}

fn condition_for(wanted: BitSet, unwanted: BitSet, roster: Roster) -> Condition? {
  if unwanted.is_empty() { return none }
  search.condition_for(roster.editions_in(wanted), roster.editions_in(unwanted), roster)
}

// Returns how many of the passages go into the next choice, and the editions of each of its
// branches. A choice starts with one layer of alternatives. It takes in each further layer that
// fits inside its branches, or has a passage that they all fit inside.
fn plan_choice(passages: [Passage], readers: BitSet) -> (Size, List<BitSet>) {
  var groups = first_layer(passages, readers)
  var size = groups.size
  loop {
    layer = first_layer(passages[size..], readers)
    if layer.is_empty() { break }
    if not layer.all(inner => groups.any(group => group.has_all(inner))) {
      if not layer.any(outer => groups.all(group => outer.has_all(group))) { break }
      groups = layer
    }

    size += layer.size
  }

  // Exceptions come first, which shortens the later conditions and leaves the largest for `else`.
  groups.sort_by(group => (group.count(), group.first_from(0) else 0))
  (size, groups)
}

// Returns the editions of the first passages, for as long as those are alternatives to each other.
fn first_layer(passages: [Passage], readers: BitSet) -> List<BitSet> {
  var layer = List<BitSet>(), taken = BitSet.new()
  for passage in passages {
    if passage.editions.has_all(readers) or passage.editions.has_any(taken) { break }
    taken.add_all(passage.editions)
    layer.push(passage.editions)
  }

  layer
}
