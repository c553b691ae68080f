// The rules on what's written once, tried on drawn pages through all four commands.
import random
import ./folding
import ./reader
import ./roster
import ./source { Source }

const edition_count = 4
const markup: List<Text> = ["<p>", "</p>", "* * *"]
const words: List<Text> = ["Ash", "Beech", "Cedar", "Elm", "Fir", "Larch", "Oak", "Pine", "Yew"]

fn side_of(row: Size) -> Str {
  if row % 2 == 0 { "even" } else { "odd" }
}

fn table_of(rows: [Size]) -> Text {
  "edition,side\n" + rows.map(row => "e{row},{side_of(row)}\n").join("")
}

// Each of these passages is a line. A sentence may be written for different editions in different
// places, and now and then an edition has it again.
fn draw_lines(edit rng: random.Rng) -> List<Passage> {
  var lines = List<Passage>()
  for _ in 0..rng.below(30) {
    is_markup = rng.below(2) == 0
    choices = if is_markup { markup[..] } else { words[..] }
    text = choices[rng.below(choices.size)]
    var editions = BitSet.new()
    for row in 0..edition_count {
      has_it = lines.any(line => line.text == text and line.editions.has(row))
      chance = if is_markup { 85 } else if has_it { 2 } else { 30 }
      if rng.below(100) < chance { editions.add(row) }
    }

    if not editions.is_empty() { lines.push(Passage { text, editions }) }
  }

  lines
}

// Writes the lines as they stand, for the first `count` editions.
fn source_of(lines: [Passage], count: Size, top: fn([Size]) -> Text = table_of) -> Source {
  var text = top(List.filled_by(count, row => row)) + "---\n"
  for line in lines {
    names = line.editions.iter().filter(row => row < count).map(row => "e{row}").join(", ")
    if not names.is_empty() { text.add("\{if edition in ({names})}{line.text}\n\{end}\{}") }
  }

  reader.parse(text)
}

// Adds the editions that the source doesn't have yet.
fn add_rest(source: Source, copies: [Text], top: fn([Size]) -> Text = table_of) -> Text {
  count = source.roster.editions.size
  newcomers = roster.parse(top(List.filled_by(copies.size - count, at => count + at)))
  folding.add(source, newcomers, copies[count..])
}

// The sources that each command makes of the lines, for the first `count` editions. `retire` drops
// the rows in `leaving`, and `add` starts from each smaller number of editions.
fn rewritten(
  lines: [Passage],
  count: Size,
  leaving: [Size],
  top: fn([Size]) -> Text = table_of,
) -> List<Text> {
  source = source_of(lines, count, top)
  copies = source.copies()
  var results: List<Text> = [folding.fold(source.roster, copies), folding.simplify(source)]
  results.push(folding.retire(source, BitSet.of(leaving)) else panic("some edition is left"))
  for earlier in 1..count {
    results.push(add_rest(source_of(lines, earlier, top), copies, top))
  }

  results
}

// Returns the sentences that no edition repeats, and whose order among those is agreed.
fn agreed_singles(copies: [Text]) -> List<Text> {
  pages = copies.map(text => text.lines().map(line => copy line))
  singles = Set.of(pages.flatten())
    .keys()
    .filter(sentence => pages.all(page => page.count(line => line == sentence) <= 1))

  var precedes = List.filled(singles.size, BitSet.new())
  for page in pages {
    order = page.filter_map(line => singles.find(line))
    for at, single in order {
      for later in order[at + 1..] { precedes[single].add(later) }
    }
  }

  for middle in 0..singles.size {
    onward = copy precedes[middle]
    for edit followers in precedes {
      if followers.has(middle) { followers.add_all(onward) }
    }
  }

  singles.filter(single => singles.find(single) is some(at) and not precedes[at].has(at))
}

// Returns a line that's written in two places, although nothing has to come between them.
fn needless_repeat(source: Source) -> Text? {
  lines = source.passages().flat_map(passage => {
    passage.text.lines()
      .filter(line => not line.is_empty())
      .map(text => Passage { ..passage, text })
  })

  for at, first in lines {
    var following = copy first.editions
    for later in lines[at + 1..] {
      if later.editions.has_any(following) {
        following.add_all(later.editions)
      } else if later.text == first.text {
        return first.text
      }
    }
  }

  none
}

fn expect_sharing(written: Str, copies: [Text]) {
  expect reader.parse(written).copies() == copies
  for sentence in agreed_singles(copies) { expect written.count(sentence) == 1 }
  expect needless_repeat(reader.parse(written)) is none
}

test "fold writes an agreed single sentence once, whatever the order of the rows" (seed: u64) {
  var rng = random.new(seed), rows = List.filled_by(edition_count, row => Size(row))
  copies = source_of(draw_lines(edit rng), edition_count).copies()
  for _ in 0..4 {
    rng.shuffle(edit rows)
    shuffled = rows.map(row => copies[row])
    expect_sharing(folding.fold(roster.parse(table_of(rows)), shuffled), shuffled)
  }
}

test "add writes an agreed single sentence once" (seed: u64) {
  var rng = random.new(seed)
  lines = draw_lines(edit rng)
  copies = source_of(lines, edition_count).copies()
  for count in 1..edition_count {
    expect_sharing(add_rest(source_of(lines, count), copies), copies)
  }
}

test "simplify and retire write an agreed single sentence once" (seed: u64) {
  var rng = random.new(seed)
  source = source_of(draw_lines(edit rng), edition_count)
  expect_sharing(folding.simplify(source), source.copies())
  for row in 0..edition_count {
    var survivors = source.copies()
    _ = survivors.remove(row)
    written = folding.retire(source, BitSet.of([row])) else panic("three editions are left")
    expect_sharing(written, survivors)
  }
}

// Ways to quote a sentence, which W stands for.
const quotations: List<Text> = [
  "“W.”",
  "„W.“",
  "„Er sagt: ‚W!‘“",
  "»W?«",
  "»Er sagt: ›W…‹«",
  "«W.»",
  "‹W.›",
  "« W ! »",
  "«\u{a0}W.\u{a0}»",
  "«\u{202f}W\u{202f}?\u{202f}»",
]

test "an agreed single sentence is written once after any quotation" (seed: u64) {
  var rng = random.new(seed), lines = List<Passage>(), unwrapped = List<Passage>()
  for at, line in draw_lines(edit rng) {
    quotation = quotations[rng.below(quotations.size)].replace("W", "Praise {at}")
    lines.push(Passage { ..line, text: "{quotation} {line.text}" })
    unwrapped.extend([Passage { ..line, text: quotation }, line])
  }

  copies = source_of(lines, edition_count).copies()

  // With a line for each sentence, nothing depends on finding where they end.
  plain = source_of(unwrapped, edition_count).copies()
  for written in rewritten(lines, edition_count, leaving: [3]) {
    after = reader.parse(written)
    count = after.roster.editions.size
    expect after.copies() == copies[..count]
    for sentence in agreed_singles(plain[..count]) { expect written.count(sentence) == 1 }
  }
}

test "no tag is put between a stop and its », though the « is in another passage" (seed: u64) {
  var rng = random.new(seed)
  copies = List.filled_by(edition_count, _ => {
    "« Read it." + words.filter(_ => rng.below(2) == 0).map(word => " {word} ! »").join("")
  })

  rows = List.filled_by(edition_count, row => Size(row))
  source = reader.parse(folding.fold(roster.parse(table_of(rows)), copies))
  earlier = folding.retire(source, BitSet.of([3])) else panic("three editions are left")
  for written in [folding.simplify(source), add_rest(reader.parse(earlier), copies)] {
    for word in words {
      expect written.count("{word} ! »") == if copies.any(it => it.contains(word)) { 1 } else { 0 }
    }
  }
}

// Ways to write a sentence whose middle differs between the sides. W stands for its word.
const wordings: List<Text> = [
  `{if side = even}W-head W-even W-tail{else}W-head W-odd W-tail{end}`,
  `W-head {if side = even}W-even W-tail{else}W-odd W-tail{end}`,
  `{if side = even}W-head W-even{else}W-head W-odd{end} W-tail`,
  `W-head {if side = even}W-even{else}W-odd{end} W-tail`,
]

// Returns how many of the source's places for this text both sides share.
fn shared_places(source: Source, text: Str) -> Int {
  source.passages().count(passage => {
    passage.text.contains(text) and Set.of(passage.editions.list().map(row => row % 2)).size == 2
  })
}

test "an agreed single sentence is written once however it's split, and splits stay" (seed: u64) {
  var rng = random.new(seed)
  var lines = draw_lines(edit rng)
  plain = source_of(lines, edition_count).copies()
  singles = words.filter(word => plain.all(text => text.count(word) <= 1))
  for edit line in lines {
    if singles.has(line.text) {
      line.text = wordings[rng.below(wordings.size)].replace("W", line.text)
    }
  }

  copies = source_of(lines, edition_count).copies()
  for count in 1..=edition_count {
    before = source_of(lines, count)
    written = if count == edition_count {
      folding.simplify(before)
    } else {
      add_rest(before, copies)
    }

    after = reader.parse(written)
    expect after.copies() == copies
    for word in singles {
      for part in ["{word}-head", "{word}-tail"] {
        if shared_places(before, part) > 0 { expect shared_places(after, part) > 0 }
      }
    }

    for word in agreed_singles(plain).filter(it => words.has(it)) {
      for side in ["even", "odd"] { expect written.count("{word}-{side}") <= 1 }
      for part in ["{word}-head", "{word}-tail"] {
        expect written.count(part) <= if shared_places(before, part) > 0 { 1 } else { 2 }
      }
    }
  }
}

test "markup that's split in some places is shared wherever it can be" (seed: u64) {
  var rng = random.new(seed)
  var lines = draw_lines(edit rng)
  for edit line in lines {
    if line.text == "<p>" and rng.below(3) == 0 { line.text = `<p{if side != even}re{end}>` }
  }

  for written in rewritten(lines, edition_count, leaving: [1, 3]) {
    expect needless_repeat(reader.parse(written)) is none
  }
}

// Each name ends a sentence or has an end inside it, or would make the sentence before it run on.
const magazine_names: List<Text> = ["Which? Gardening", "iGarden", "Hello!", "好。好"]

fn valued_table(rows: [Size]) -> Text {
  "edition,side,$name\n" + rows.map(row => "e{row},{side_of(row)},{magazine_names[row]}\n").join("")
}

test "an agreed single sentence is written once, whatever value its tag has" (seed: u64) {
  var rng = random.new(seed)
  var lines = draw_lines(edit rng)
  plain = source_of(lines, edition_count).copies()
  for edit line in lines {
    if words.has(line.text) { line.text = "Hi. \{$name} has {line.text}." }
  }

  copies = source_of(lines, edition_count, valued_table).copies()
  for written in rewritten(lines, edition_count, leaving: [3], top: valued_table) {
    after = reader.parse(written)
    count = after.roster.editions.size
    expect after.copies() == copies[..count]
    for word in agreed_singles(plain[..count]).filter(it => words.has(it)) {
      expect written.count(word) == 1 and written.contains("\{$name} has {word}.")
    }
  }
}

// ## Twins

// Each of the first four editions has a twin in a second title, four rows down, with another price.
fn twin_table(rows: [Size]) -> Text {
  "edition,title,side,place,$price\n"
    + rows
      .map(row => "e{row},t{row / edition_count},{side_of(row)},p{row % edition_count},£{row}\n")
      .join("")
}

// Each title has its own lines, in a drawn order among the other's. `reword` gives a line's text.
fn for_two_titles(
  lines: [Passage],
  edit rng: random.Rng,
  reword: fn(Str) -> Text,
) -> List<Passage> {
  var both = List<Passage>(), done = [0, 0]
  while both.size < 2 * lines.size {
    title = rng.below(2)
    line = lines.get(done[title]) else continue
    editions = BitSet.of(line.editions.list().map(row => Size(row + title * edition_count)))
    both.push(Passage { text: reword(line.text), editions })
    done[title] += 1
  }

  both
}

// Returns each run of words that an edition and its twin get from different places in the source.
fn words_apart(written: Str) -> List<List<Text>> {
  source = reader.parse(written)
  all_words = source.passages().flat_map(it => it.text.words().map(text => Passage { ..it, text }))
  positions = List.filled_by(all_words.size, at => Size(at))
  var runs = List<List<Text>>()
  for twin in edition_count..source.roster.editions.size {
    own = positions.filter(at => all_words[at].editions.has(twin - edition_count))
    runs.push([])
    for at, position in positions.filter(at => all_words[at].editions.has(twin)) {
      if position == own[at] {
        runs.push([])
      } else {
        runs[runs.size - 1].push(all_words[position].text)
      }
    }
  }

  runs.filter(run => not run.is_empty())
}

test "editions with the same text and tags take the same branches" (seed: u64) {
  var rng = random.new(seed)
  plain = draw_lines(edit rng)
  lines =
    for_two_titles(plain, edit rng, text => if words.has(text) { "{text} \{$price}" } else { text })
  for written in rewritten(lines, 2 * edition_count, leaving: [7], top: twin_table) {
    expect words_apart(written) == []
    expect not written.contains("title =") and not written.contains("title !=")
    for word in agreed_singles(source_of(plain, edition_count).copies()) {
      expect written.count(word) == 1
    }
  }
}

test "twins don't change the text that one title alone gives" (seed: u64) {
  var rng = random.new(seed)
  lines = for_two_titles(draw_lines(edit rng), edit rng, text => copy text)
  bodies = [edition_count, 2 * edition_count].map(count => {
    source = source_of(lines, count, twin_table)
    reader.text_below_table(folding.fold(source.roster, source.copies()))
  })

  expect bodies[0] == bodies[1]
}

test "twins whose sentences are split differently are apart only at or between those" (seed: u64) {
  var rng = random.new(seed), styles = random.new(seed +% 1)
  plain = draw_lines(edit rng)
  split: List<Text> = [words[0], words[1], "* * *"]
  texts = List.filled_by(2 * plain.size, _ => wordings[styles.below(wordings.size)])
  var used = 0
  lines = for_two_titles(plain, edit rng, text => {
    used += 1
    if split.has(text) { texts[used - 1].replace("W", text.replace("* * *", "Rule")) } else { text }
  })

  before = source_of(lines, 2 * edition_count, twin_table)
  for written in rewritten(lines, 2 * edition_count, leaving: [7], top: twin_table) {
    for run in words_apart(written) { expect run[0].has('-') and run[run.size - 1].has('-') }
  }

  after = reader.parse(folding.simplify(before))
  for part in ["Ash-head", "Ash-tail", "Beech-head", "Beech-tail", "Rule-head", "Rule-tail"] {
    if shared_places(before, part) > 0 { expect shared_places(after, part) > 0 }
  }
}
