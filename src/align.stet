// Aligns the editions' sentences. An alignment is a list of passages, one for each sentence, in
// which every edition finds its own sentences in order. It leaves out the spacing between them.
import bitset { BitSet }
import diff
import ./passage { Passage, Tie }
import ./splits { Split }

// Adds an edition that the alignment doesn't have yet. A sentence that's in `splits` is added in
// the same parts.
pub fn with_edition(
  take alignment: List<Passage>,
  edition: Size,
  sentences: [Str],
  splits: Map<Str, Split> = Map(),
) -> List<Passage> {
  var items = List<Item>()
  for sentence in sentences {
    if splits.get(sentence) is some(split) {
      for part in split.parts { items.push(Item { text: part.text }) }
    } else {
      items.push(Item { text: sentence })
    }
  }

  join_duplicates(paired(alignment, edition, items))
}

// A sentence of one edition, or a part of one. It's only paired with a passage that has its text
// and its tie.
pub data Item { text: Str, tie: Tie? = none }

fn item_of(passage: Passage) -> Item { Item { text: passage.text, tie: passage.tie } }

// Adds an edition by pairing its tied items first, and then the others in the gaps between those.
// No two of the items may have the same tie.
pub fn with_ties_first(
  take alignment: List<Passage>,
  edition: Size,
  items: [Item],
) -> List<Passage> {
  known = Set.of(alignment.filter_map(passage => passage.tie))
  anchors = items.filter(item => item.tie is some(tie) and known.has(tie))
  anchored =
    join_duplicates_if(paired(alignment, edition, anchors), passage => passage.tie is not none)

  var merged = List<Passage>(), gap = List<Passage>(), done = 0
  for passage in take anchored {
    if not passage.editions.has(edition) {
      gap.push(passage)
      continue
    }

    size = items[done..].find(item_of(passage)) else panic("the anchors are among the items")
    merged.append(paired(replace(edit gap, []), edition, items[done..done + size]))
    merged.push(passage)
    done += size + 1
  }

  merged.append(paired(gap, edition, items[done..]))
  merged
}

// Adds an edition by one diff.
fn paired(take alignment: List<Passage>, edition: Size, items: [Item]) -> List<Passage> {
  partners = partners_of(alignment, items)
  var merged = List<Passage>(), done = 0
  for at, passage in take alignment {
    partner = partners[at] else {
      merged.push(passage)
      continue
    }

    add_unshared(edit merged, items[done..partner], edition)
    merged.push(passage)
    merged[merged.size - 1].editions.add(edition)
    done = partner + 1
  }

  add_unshared(edit merged, items[done..], edition)
  merged
}

fn add_unshared(edit alignment: List<Passage>, items: [Item], edition: Size) {
  for item in items {
    alignment.push(Passage { text: item.text, editions: BitSet.of([edition]), tie: item.tie })
  }
}

// Returns the position in `items` that each passage is paired with, if any.
fn partners_of(alignment: [Passage], items: [Item]) -> List<Size?> {
  // A diff is only the shortest if it has few changes, so it isn't shown what can't be paired.
  known = Set.of(items)
  var positions = List<Size>(), candidates = List<Item>()
  for at, passage in alignment {
    if known.has(item_of(passage)) {
      positions.push(at)
      candidates.push(item_of(passage))
    }
  }

  var partners: List<Size?> = List.filled(alignment.size, none)
  for change in diff.items(candidates, items) {
    if change is :same(candidate, item) { partners[positions[candidate]] = item }
  }

  partners
}

// Joins duplicates, which are passages with the same text and tie, wherever no edition's order
// keeps them apart. A diff misses these, since it takes the alignment's order as fixed even between
// passages that no edition has together. Only tied passages can keep tied ones apart.
pub fn join_duplicates(take alignment: List<Passage>) -> List<Passage> {
  join_duplicates_if(alignment, _ => true)
}

fn join_duplicates_if(
  take alignment: List<Passage>,
  is_wanted: fn(Passage) -> Bool,
) -> List<Passage> {
  var merged = List<Passage>(), holders = Map<Text, BitSet>()
  for passage in take alignment {
    edit earlier = holders.get_or_insert(passage.text, BitSet.new())
    found = if is_wanted(passage) { find_duplicate(merged, passage, earlier) } else { none }
    earlier.add_all(passage.editions)
    if found is some(at) { join(edit merged, at, passage) } else { merged.push(passage) }
  }

  merged
}

// Finds a duplicate that needn't come before `passage`, the next in line.
// `holders` are the editions that have this text somewhere in the alignment.
fn find_duplicate(alignment: [Passage], passage: Passage, holders: BitSet) -> Size? {
  // These editions have a passage, here or later, that has to come before this one.
  var bound = copy passage.editions
  if bound.has_all(holders) { return none }
  for at, earlier in reverse alignment {
    if gives_way(earlier, passage) { continue }
    if earlier.editions.has_any(bound) {
      bound.add_all(earlier.editions)
      if bound.has_all(holders) { return none }
    } else if earlier.text == passage.text and earlier.tie == passage.tie {
      return at
    }
  }

  none
}

fn gives_way(other: Passage, passage: Passage) -> Bool {
  other.tie is none and passage.tie is not none
}

// Joins `passage` to its duplicate, and moves whatever has to come before it ahead of them. A
// passage that has to be on both sides is written twice, each time for some of its editions.
fn join(edit alignment: List<Passage>, duplicate_at: Size, passage: Passage) {
  var between = alignment.split_off(duplicate_at + 1)
  var duplicate = alignment.remove(duplicate_at), bound = copy passage.editions
  var before = List<Passage>(), after = List<Passage>()
  followers = if passage.tie is none { BitSet.new() } else { followers_of(duplicate, between) }
  while between.pop() is some(other) {
    if not other.editions.has_any(bound) {
      after.push(other)
    } else if followers.has(between.size) and gives_way(other, passage) {
      var early = copy other, late = other
      early.editions.retain_all(bound)
      late.editions.remove_all(bound)
      before.push(early)
      if not late.editions.is_empty() { after.push(late) }
    } else {
      bound.add_all(other.editions)
      before.push(other)
    }
  }

  duplicate.editions.add_all(passage.editions)
  before.reverse()
  after.reverse()
  alignment.append(before)
  alignment.push(duplicate)
  alignment.append(after)
}

// Returns the positions of the later passages that have to come after `first`.
fn followers_of(first: Passage, later: [Passage]) -> BitSet {
  var followers = BitSet.new(), bound = copy first.editions
  for at, passage in later {
    if passage.editions.has_any(bound) {
      bound.add_all(passage.editions)
      followers.add(at)
    }
  }

  followers
}
