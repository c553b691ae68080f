// An alignment fixes only the order of passages that share an edition. This chooses the rest of the
// order, so that alternatives stand side by side and can become the branches of one choice.
import bitset { BitSet }
import ./passage { Passage }

// Consecutive passages that the same editions have, which are kept together. `arrived` counts the
// editions whose earlier runs have all been placed.
type Run { editions: BitSet, size: Size, passages: List<Passage>, arrived: Size = 0 }

fn Run.is_ready(self) -> Bool { @arrived == @size }

// `unplaced` has each edition's runs, as positions in `runs`. `reached` has the runs that are next
// for some edition.
type Schedule { runs: List<Run> = [], unplaced: List<Deque<Size>>, reached: List<Size> = [] }

pub fn arrange(take alignment: List<Passage>, edition_count: Size) -> List<Passage> {
  require alignment.all(passage => passage.fits(edition_count))

  var schedule = Schedule { unplaced: List.filled(edition_count, Deque<Size>()) }
  for passage in take alignment { schedule.add(passage) }
  for edition in 0..edition_count { schedule.arrive(edition) }

  var arranged = List<Passage>(), previous = BitSet.new()
  while not schedule.reached.is_empty() {
    var group = schedule.next_group()

    // Starting with a run that overlaps the previous group shows where that group ends.
    group.sort_by(at => not schedule.runs[at].editions.has_any(previous))
    previous = schedule.editions_of(group)
    arranged.append(schedule.place(group))
  }

  arranged
}

fn Schedule.add(edit self, take passage: Passage) {
  editions = passage.editions.list()
  if @unplaced[editions[0]].last() is some(last)
      and @runs[last].size == editions.size
      and editions.all(edition => @unplaced[edition].last() == last) {
    @runs[last].passages.push(passage)
    return
  }

  for edition in editions { @unplaced[edition].push_back(@runs.size) }
  @runs.push(Run { editions: copy passage.editions, size: editions.size, passages: [passage] })
}

fn Schedule.arrive(edit self, edition: Size) {
  next = @unplaced[edition].first() else return
  if @runs[next].arrived == 0 { @reached.push(next) }
  @runs[next].arrived += 1
}

// Returns the runs to place next. If some run is waiting for others, these are just the ones that
// it waits for, since the rest may be its alternatives.
fn Schedule.next_group(self) -> List<Size> {
  ready = @reached.filter(at => @runs[at].is_ready())
  movable = @editions_of(ready)
  waiting = @reached.filter(at => not @runs[at].is_ready() and @runs[at].editions.has_any(movable))
  smallest = waiting.min_by(at => @runs[at].size) else return ready
  ready.filter(at => @runs[at].editions.has_any(@runs[smallest].editions))
}

fn Schedule.editions_of(self, group: [Size]) -> BitSet {
  var editions = BitSet.new()
  for at in group { editions.add_all(@runs[at].editions) }
  editions
}

fn Schedule.place(edit self, group: [Size]) -> List<Passage> {
  placed = BitSet.of(group)
  @reached.retain(at => not placed.has(at))

  var passages = List<Passage>()
  for at in group {
    passages.append(replace(edit @runs[at].passages, []))
    for edition in @runs[at].editions.list() {
      _ = @unplaced[edition].pop_front()
      @arrive(edition)
    }
  }

  passages
}
