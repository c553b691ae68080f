// Finds the editions that `retire` and `set` are told to work on: by their names, by their titles,
// and by the condition after --where.
import bitset { BitSet }
import ./condition
import ./grammar { condition_at }
import ./refusal { Refusal }
import ./roster { Edition, Roster }

pub fn chosen_rows(names: [Text], matching: Text?, editions: Roster) -> BitSet {
  // These are the editions that are named or meet the condition, and no others.
  claim if succeeds {
    every row, edition in editions.editions {
      result.has(row) == is_chosen(edition, names, matching, editions)
    }
  }

  // An edition that has no title is only chosen by its own name, or by the condition.
  claim if succeeds and matching is none and editions.title_column() is some(column) {
    every row, edition in editions.editions {
      if result.has(row) and edition.values[column].is_empty() { names.has(edition.values[0]) }
    }
  }

  var rows = BitSet.new()
  for at, name in names {
    invariant every row, edition in editions.editions {
      rows.has(row) == any earlier in names[..at] { is_called(edition, earlier, editions) }
    }

    rows.add_all(rows_called(name, editions))
  }

  if matching is some(text) { rows.add_all(rows_matching(text, editions)) }
  if rows.is_empty() {
    fail Refusal { message: "name an edition or a title, or use --where" }
  }

  rows
}

pub spec fn is_chosen(edition: Edition, names: [Text], matching: Text?, editions: Roster) -> Bool {
  (any name in names { is_called(edition, name, editions) })
    or (matching is some(text) and condition_at(text, condition.row_of(edition, editions)).holds)
}

// The name is the edition's own, or its title's. A blank cell is no title.
spec fn is_called(edition: Edition, name: Str, editions: Roster) -> Bool {
  edition.values.get(0) is some(own) and own == name
    or editions.title_column() is some(column)
      and edition.values.get(column) is some(title)
      and title == name
      and not title.is_empty()
}

fn rows_called(name: Str, editions: Roster) -> BitSet {
  claim if succeeds {
    every row, edition in editions.editions {
      result.has(row) == is_called(edition, name, editions)
    }
  }

  var named = editions.rows_with(roster.name_column, name)
  titled = editions.title_column().map(column => editions.rows_with(column, name)) else BitSet.new()
  if name.is_empty() or (named.is_empty() and titled.is_empty()) {
    fail Refusal { message: "no edition or title is called '{name}'" }
  }

  if not named.is_empty() and not titled.is_empty() and titled != named {
    fail Refusal { message: "'{name}' is both an edition and a title, so say which with --where" }
  }

  named.add_all(titled)
  named
}

fn rows_matching(text: Str, editions: Roster) -> BitSet {
  claim if succeeds {
    every row, edition in editions.editions {
      result.has(row) == condition_at(text, condition.row_of(edition, editions)).holds
    }
  }

  wanted = condition.parse(text, editions) catch e {
    fail Refusal { message: "--where: {e.message}" }
  }

  rows = editions.rows_where(edition => wanted.holds(edition))
  if rows.is_empty() {
    fail Refusal { message: "--where: no edition meets the condition" }
  }

  rows
}
