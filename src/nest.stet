// Turns a list of passages into nested choices, each branch with its condition.
import bitset { BitSet }
import ./condition { Condition }
import ./lookup { Lookup }
import ./passage { Passage, text_in }
import ./roster { Edition, Roster }
import ./search
import ./source { Branch, Node, text_for }
import ./wording

// The reader refuses choices that are nested much deeper than this.
const max_levels = 4000

// Choices are nested at most `levels` deep. At that depth, they follow each other instead.
pub fn nest(passages: [Passage], roster: Roster, levels: Int = max_levels) -> List<Node> {
  require passages.all(passage => passage.fits(roster.editions.size))

  // Every edition gets just the passages that are marked as its own, in order.
  claim every row, edition in roster.editions {
    text_for(result, edition) == text_in(passages, row, edition)
  }

  // Each level of choices has a list of the passages inside it, so those are only borrowed.
  var borrowed = List<read Passage>()
  for passage in passages { borrowed.push(passage) }
  nodes_for(borrowed, roster.all_rows(), Lookup.of(roster), levels)
}

// `readers` are the editions that reach these nodes.
fn nodes_for(passages: [read Passage], readers: BitSet, lookup: Lookup, levels: Int) -> List<Node> {
  claim every row, edition in lookup.roster.editions {
    if readers.has(row) { text_for(result, edition) == text_in(passages, row, edition) }
  }

  var nodes = List<Node>(), at = 0
  while at < passages.size {
    invariant every row, edition in lookup.roster.editions {
      if readers.has(row) {
        text_for(nodes, edition) == text_in(passages[..at], row, edition)
      }
    }

    if passages[at].editions.has_all(readers) {
      nodes.append(wording.nodes_of(passages[at].text))
      at += 1
    } else {
      (size, groups) = plan_choice(passages[at..], readers, levels > 1)
      nodes.push(
        :choice(branches_for(passages[at..at + size], groups, readers, lookup, levels - 1))
      )
      at += size
    }
  }

  nodes
}

spec fn covers(groups: [BitSet], passages: [read Passage]) -> Bool {
  every passage in passages {
    any group in groups { group.has_all(passage.editions) }
  }
}

// Makes a branch for each group. A condition only has to reject the editions that no earlier branch
// has taken, and a branch that takes all of those needs none.
fn branches_for(
  passages: [read Passage],
  groups: [BitSet],
  readers: BitSet,
  lookup: Lookup,
  inner_levels: Int,
) -> List<Branch> {
  proved require covers(groups, passages)
  claim every row, edition in lookup.roster.editions {
    if readers.has(row) {
      if result.find_where(branch => branch.accepts(edition)) is some(at) {
        text_for(result[at].body, edition) == text_in(passages, row, edition)
      } else {
        text_in(passages, row, edition).is_empty()
      }
    }
  }

  var branches = List<Branch>(), others = copy readers
  for done, group in groups {
    invariant every row, edition in lookup.roster.editions {
      if readers.has(row) {
        if branches.find_where(branch => branch.accepts(edition)) is some(at) {
          text_for(branches[at].body, edition) == text_in(passages, row, edition)
        } else {
          others.has(row) and every earlier in groups[..done] { not earlier.has(row) }
        }
      }
    }

    others.remove_all(group)
    body = nodes_for(passages_for(group, passages), group, lookup, inner_levels)
    branches.push(Branch { condition: branch_condition(group, others, lookup), body })
  }

  branches
}

fn passages_for(group: BitSet, passages: [read Passage]) -> List<read Passage> {
  from passages
  claim every row: Int, edition: Edition {
    if group.has(row) {
      text_in(result, row, edition) == text_in(passages, row, edition)
    }
  }

  passages.filter(passage => passage.editions.has_any(group))
}

// Returns none, for an `else`, if no edition is unwanted.
fn branch_condition(wanted: BitSet, unwanted: BitSet, lookup: Lookup) -> Condition? {
  claim (result is none) == unwanted.is_empty()
  claim if result is some(condition) {
    every row, edition in lookup.roster.editions {
      (if wanted.has(row) { condition.holds(edition) })
        and (if unwanted.has(row) { not condition.holds(edition) })
    }
  }

  if unwanted.is_empty() { return none }
  search.condition_for(wanted, unwanted, lookup)
}

// Returns how many of the passages go into the next choice, and the editions of each of its
// branches. A choice starts with one layer of alternatives. If it may have choices inside it, it
// takes in each further layer that fits inside its branches, or has a passage that they all fit
// inside.
fn plan_choice(passages: [read Passage], readers: BitSet, may_nest: Bool) -> (Size, List<BitSet>) {
  claim result.0 <= passages.size and covers(result.1, passages[..result.0])

  var groups = first_layer(passages, readers)
  var size = groups.size
  while may_nest {
    layer = first_layer(passages[size..], readers)
    if layer.is_empty() { break }
    if not layer.all(inner => groups.any(group => group.has_all(inner))) {
      if not layer.any(outer => groups.all(group => outer.has_all(group))) { break }
      groups = layer
    }

    size += layer.size
  }

  // Exceptions come first, which shortens the later conditions and leaves the largest for `else`.
  groups.sort_by(group => (group.count(), group.first_from(0) else 0))
  (size, groups)
}

// Returns the editions of the first passages, for as long as those are alternatives to each other.
fn first_layer(passages: [read Passage], readers: BitSet) -> List<BitSet> {
  claim result.size <= passages.size
  claim every at, editions in result { identical(editions, passages[at].editions) }

  var layer = List<BitSet>(), taken = BitSet.new()
  for passage in passages {
    if passage.editions.has_all(readers) or passage.editions.has_any(taken) { break }
    taken.add_all(passage.editions)
    layer.push(passage.editions)
  }

  layer
}
