// Makes a source from the editions' copies, or from an earlier source.
import bitset { BitSet }
import ./arrange { arrange }
import ./condition { row_of }
import ./forms
import ./grammar { meaning_of }
import ./nest { nest }
import ./passage { Passage }
import ./reader
import ./roster { Edition, Roster, can_join }
import ./sharing { align_all }
import ./source {
  Node, Source, Tagged, expansion_of, has_no_dead_branch, ignores_values, places_in, tags_for,
  text_for,
}
import ./spacing { with_spacing }
import ./values
import ./wording
import ./writer

// `copies` has a text for each row of the roster.
pub fn fold(roster: Roster, copies: [Text]) -> Text {
  require copies.size == roster.editions.size
  claim is_faithful(result, roster, values.found_in(roster, copies))
  claim gives_back(result, roster, copies)

  compose([], 0, roster, values.found_in(roster, copies))
}

// Writes a source again, with new conditions and without the branches that nobody reaches.
pub fn simplify(source: Source) -> Text {
  claim is_faithful(result, source.roster, source.tagged_copies())
  claim keeps_tags(result, source.body, source.roster.editions)

  simplify_for(source, source.roster)
}

// `roster` has the source's editions, whose traits may differ. This starts from the source's
// passages and not from its copies, to keep what an editor has shared by hand.
pub fn simplify_for(source: Source, roster: Roster) -> Text {
  claim is_faithful(result, roster, source.tagged_copies())

  compose(source.passages(), source.roster.editions.size, roster, source.tagged_copies())
}

// Returns none if no edition would be left.
pub fn retire(source: Source, rows: BitSet) -> Text? {
  claim (result is none) == (source.roster.without(rows) is none)
  claim if result is some(written) and source.roster.without(rows) is some(survivors) {
    is_faithful(
      written,
      survivors,
      survivors.editions.map(edition => expansion_of(source.body, edition)),
    )
  }

  claim if result is some(written) and source.roster.without(rows) is some(survivors) {
    keeps_tags(written, source.body, survivors.editions)
  }

  simplify(Source { roster: try source.roster.without(rows), body: source.body })
}

// `copies` has a text for each of the newcomers.
pub fn add(source: Source, newcomers: Roster, copies: [Text]) -> Text {
  require copies.size == newcomers.editions.size
  claim succeeds == can_join(source.roster, newcomers)
  claim if succeeds {
    (joined, before) = (source.roster.joined(newcomers), source.tagged_copies())
    is_faithful(result, joined, before + forms.for_newcomers(joined, before, copies))
  }

  claim if succeeds and source.copies() returns earlier {
    gives_back(result, source.roster.joined(newcomers), earlier + copies)
  }

  claim if succeeds { keeps_tags(result, source.body, source.roster.editions) }

  roster = source.roster.joined(newcomers)
  earlier = source.tagged_copies()
  added = forms.for_newcomers(roster, earlier, copies)
  compose(source.passages(), earlier.size, roster, earlier + added)
}

// Whatever tags were put in, each edition gets its copy byte for byte.
spec fn gives_back(written: [u8], roster: Roster, copies: [Text]) -> Bool {
  copies.size == roster.editions.size and every row, edition in roster.editions {
    meaning_of(written, row_of(edition, roster)) == copies[row].bytes
  }
}

// Each of these editions has just the value tags that it had before, in the same places in its
// text.
spec fn keeps_tags(written: Str, before: [Node], editions: [Edition]) -> Bool {
  reader.parse(written) returns after and every edition in editions {
    tags_for(after.body, edition, 0) == tags_for(before, edition, 0)
  }
}

// Every source is made here, and is read back and checked before anyone gets it. `given` has the
// passages of an earlier source, whose editions are the first `earlier_count` of the roster.
fn compose(given: [Passage], earlier_count: Size, roster: Roster, copies: [Tagged]) -> Text {
  claim is_faithful(result, roster, copies)

  wordings = List.filled_by(copies.size, row => wording.of_copy(copies[row], roster.editions[row]))
  alignment = align_all(given, wordings, earlier_count)
  passages = with_spacing(arrange(alignment, copies.size), wordings)
  written = writer.write(Source { roster, body: nest(passages, roster) })
  if not is_faithful(written, roster, copies) { panic("the new source failed its check") }
  written
}

// Returns true if `written` is a source for just these editions, which gives each its copy with
// just these value tags, and has no branch that none of them reaches.
fn is_faithful(written: Str, roster: Roster, copies: [Tagged]) -> Bool {
  claim if result { copies.size == roster.editions.size }
  claim if result {
    reader.parse(written) returns source
      and source.roster == roster
      and has_no_dead_branch(source.body, roster.editions)
      and ignores_values(source.body, roster)
      and every row, edition in roster.editions {
        text_for(source.body, edition) == copies[row].text.bytes
          and tags_for(source.body, edition, 0) == places_in(copies[row])
      }
  }

  // This one doesn't go through the reader, or through what a test means to the code.
  claim if result {
    every row, edition in roster.editions {
      meaning_of(written, row_of(edition, roster)) == copies[row].text.bytes
    }
  }

  source = reader.parse(written) catch _ { return false }
  source.roster == roster and source.tagged_copies() == copies and source.uses_every_branch()
}
