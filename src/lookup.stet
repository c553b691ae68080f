// Finds the editions that have a cell in common, as sets of rows and without comparing text.
import bitset { BitSet }
import ./roster { Roster }

// `tested` has the columns that a condition may test.
pub type Lookup {
  pub readonly roster: read Roster,
  pub readonly tested: List<Size>,
  pub readonly title_column: Size?,
  columns: List<Alike>,
}
  claim @columns.size == @roster.columns.size
  claim every column, alike in @columns { is_true_of(alike, column, @roster) }

// For each row, `first` is the first one with the same cell, and `later` has the others under that.
// So a column of names needs no sets.
data Alike { first: List<Size>, later: List<BitSet> }

spec fn is_true_of(alike: Alike, column: Int, roster: Roster) -> Bool {
  alike.first.size == roster.editions.size
    and alike.later.size == roster.editions.size
    and every row, first in alike.first {
      first < alike.later.size and every other in 0..alike.first.size {
        (other == first or alike.later[first].has(other))
          == (cell_at(other, column, roster) == cell_at(row, column, roster))
      }
    }
}

pub spec fn cell_at(row: Int, column: Int, roster: Roster) -> Text? {
  (try roster.editions.get(row)).values.get(column)
}

pub fn Lookup.of(roster: Roster) -> Lookup {
  claim identical(result.roster, roster)

  positions = List.filled_by(roster.columns.size, column => Size(column))
  Lookup {
    roster,
    tested: positions.filter(column => not roster.is_value_column(column)),
    title_column: roster.title_column(),
    columns: positions.map(column => alike_in(column, roster)),
  }
}

fn alike_in(column: Size, roster: Roster) -> Alike {
  claim is_true_of(result, column, roster)

  var firsts = Map<Str, Size>(), first = List<Size>()
  for row, edition in roster.editions {
    invariant first.size == row
    invariant every _, at in firsts { at < row }
    invariant every cell, at in firsts { roster.editions[at].values[column] == cell }
    invariant every done, at in first { firsts.get(roster.editions[done].values[column]) == at }

    first.push(firsts.get_or_insert(edition.values[column], row))
  }

  var later = List.filled(first.size, BitSet.new())
  for row, own in first {
    invariant later.size == first.size and every at, rows in later {
      every other in 0..first.size {
        rows.has(other) == (other < row and other != at and first[other] == at)
      }
    }

    if own != row { later[own].add(row) }
  }

  Alike { first, later }
}

// Some cells of a column. `listed` has a row for each, and `rows` has all the rows with any of
// them.
pub data Cells { column: Size, listed: List<Size>, rows: BitSet }

pub spec fn is_exact(cells: Cells, roster: Roster) -> Bool {
  every row in 0..roster.editions.size {
    cells.rows.has(row) == any listed in cells.listed {
      cell_at(listed, cells.column, roster) == cell_at(row, cells.column, roster)
    }
  }
}

// Returns the cells that these rows have in the column, in order, but stops at `limit` of them.
pub fn Lookup.cells_of(self, column: Size, rows: BitSet, limit: Size? = none) -> Cells {
  claim result.column == column and is_exact(result, @roster)
  claim result.listed.size == limit or every row in 0..@roster.editions.size {
    if rows.has(row) { result.rows.has(row) }
  }

  claim every listed in result.listed { rows.has(listed) and listed < @roster.editions.size }

  alike = @columns[column]
  var cells = Cells { column, listed: [], rows: BitSet.new() }, left = copy rows, next = 0
  while cells.listed.size != limit and left.first_from(next) is some(row) {
    invariant cells.column == column and is_exact(cells, @roster)
    invariant rows.has_all(left)
    invariant every other in 0..@roster.editions.size {
      if rows.has(other) { cells.rows.has(other) or (other >= next and left.has(other)) }
    }

    first = alike.first[row]
    cells.listed.push(row)
    cells.rows.add_all(alike.later[first])
    cells.rows.add(first)
    left.remove_all(alike.later[first])
    next = row + 1
  }

  cells
}
