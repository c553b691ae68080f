import sim
import ./helpers { passages_of }
import ./reader
import ./source { Source }
import ./writer

const header = "edition,country,format\na,uk,print\nb,uk,web\nc,us,print\nd,us,web\ne,ie,web\n"

fn nested(passages: Str, levels: Int = max_levels) -> Text {
  editions = roster.parse(header)
  source = Source { roster: editions, body: nest(passages_of(passages), editions, levels) }
  writer.write(source).trim_prefix(header + "---\n")
}

test "alternatives become one choice, with the largest last" {
  expect nested("A01234 B01 C23 D4 E01234")
    == `A{if country = ie}D{elif country = uk}B{else}C{end}E`
  expect nested("B01 D4") == `{if country = ie}D{elif country = uk}B{end}`
}

test "a passage for part of a branch is nested, and tests only what's new" {
  expect nested("A01 B234 C0") == `{if country = uk}A{if format = print}C{end}{else}B{end}`
  expect nested("C0 A01 B234") == `{if country = uk}{if format = print}C{end}A{else}B{end}`
}

test "choices on different traits follow each other" {
  expect nested("A01 B234 C02 D134")
    == `{if country = uk}A{else}B{end}{if format = print}C{else}D{end}`
}

test "choices that would be nested too deeply follow each other" {
  expect nested("A0123 B01 C0", 3)
    == `{if country != ie}A{if country = uk}B{if format = print}C{end}{end}{end}`
  expect nested("A0123 B01 C0", 2)
    == `{if country != ie}A{if country = uk}B{end}{if country = uk and format = print}C{end}{end}`
}

fn depth_of(nodes: [Node]) -> Int {
  var deepest = 0
  for node in nodes {
    :choice(branches) = node else continue
    for branch in branches { deepest = max(deepest, 1 + depth_of(branch.body)) }
  }

  deepest
}

test "every edition gets just its own passages" (holders: List<[Bool; 5]>) {
  editions = roster.parse(header)
  var passages = List<Passage>()
  for at, has in holders {
    var rows = BitSet.new()
    for row in 0..5 {
      if has[row] { rows.add(row) }
    }

    if not rows.is_empty() { passages.push(Passage { text: "{at};", editions: rows }) }
  }

  for levels in [1, 2, max_levels] {
    source = Source { roster: editions, body: nest(passages, editions, levels) }
    expect depth_of(source.body) <= levels and source.uses_every_branch()
    for row, edition in editions.editions {
      expect source.expand(edition)
        == passages.filter(it => it.editions.has(row)).map(it => it.text).join("")
    }
  }
}

test "the deepest nesting that's written can be read" {
  body = `{if country = uk}`.repeat(max_levels) + `{end}`.repeat(max_levels)
  expect reader.parse(header + "---\n" + body) succeeds
}

fn bytes_to_nest(passages: [Passage]) -> Int {
  editions = roster.parse(header)
  sim.bytes_allocated(() => { _ = nest(passages, editions) })
}

const long_size = 100_000

test "a long passage isn't copied for each choice that it's inside" {
  var passages = passages_of("A0123 B012 C01 D0")
  passages[3].text = "D".repeat(long_size)
  expect bytes_to_nest(passages) < 2 * long_size
}

type Holders = Int where 1 <= it < 32

test "however passages nest, each one's text is copied just once" (holders: List<Holders>) {
  short = holders.map(bits => Passage {
    text: "A",
    editions: BitSet.of(
      [0, 1, 2, 3, 4].filter(row => ((bits >> row) & 1) == 1).map(it => Size(it))
    ),
  })

  long = short.map(passage => Passage { ..passage, text: "A".repeat(1000) })
  expect bytes_to_nest(long) - bytes_to_nest(short) <= 1100 * holders.size
}
