import ./condition
import ./helpers { magazines, page }

const header = "edition,country\na,uk\nb,us\nc,ie\n---\n"

// `top` is a table and its line of `---`. Returns what `fold` writes below that.
fn folded(top: Str, copies: [Text]) -> Text {
  fold(reader.parse(top).roster, copies).trim_prefix(top)
}

test "the check refuses a wrong text, a wrong table and a branch that nobody reaches" {
  editions = reader.parse(header).roster
  copies = ["A", "B", "B"].map(text => Tagged { text })
  expect is_faithful(header + `{if country = uk}A{else}B{end}`, editions, copies)
  expect not is_faithful(header + `{if country = us}A{else}B{end}`, editions, copies)
  expect not is_faithful(header + `{if country = uk}A{else}B`, editions, copies)
  expect not is_faithful(
    header.replace("ie", "fr") + `{if country = uk}A{else}B{end}`,
    editions,
    copies,
  )
  for dead in [
    `{if country = uk}A{elif country != uk}B{else}C{end}`,
    `{if country = uk}A{elif edition = a}C{else}B{end}`,
    `{if country = uk}A{if country = us}C{end}{else}B{end}`,
  ] {
    expect not is_faithful(header + dead, editions, copies)
  }
}

test "identical copies need no conditions" {
  text = each("", "\n", "One. Two.\n\n  Three")
  expect fold(reader.parse(header).roster, [text, text, text]) == header + text
}

table Piece | text: Str {
  a         | "A. "
  b         | "B."
  c         | "C\n"
  space     | " "
  newline   | "\n"
  crlf      | "\r\n"
  brace     | "\{"
  tag       | "\{end}"
  marker    | "---\n"
  mark      | "\u{feff}"
}

// A piece, and a bit for each edition that has it.
data Line { piece: Piece, holders: u8 }

fn copies_of(lines: [Line]) -> List<Text> {
  List.filled_by(8, row => {
    lines.filter(line => ((line.holders >> row) & 1) == 1).map(line => line.piece.text).join("")
  })
}

test "expanding gives back copies that are much alike" (lines: List<Line>) {
  expect reader.parse(fold(magazines(), copies_of(lines))).copies() == copies_of(lines)
}

test "expanding gives back any copies" (a: Text, b: Text, c: Text) {
  copies: List<Text> = [a, a + b, c + b + a]
  expect reader.parse(fold(reader.parse(header).roster, copies)).copies() == copies
}

test "a correction that's made once reaches just the editions with that sentence" (
  holders: List<u8>,
) {
  copies = List.filled_by(8, row => {
    var text = ""
    for at, bits in holders {
      if ((bits >> row) & 1) == 1 { text.add("Typo {at}. ") }
    }

    text
  })

  written = fold(magazines(), copies)
  for at, bits in holders {
    expect written.count("Typo {at}.") == if bits == 0 { 0 } else { 1 }
  }

  expect reader.parse(written.replace("Typo", "Fixed")).copies()
    == copies.map(text => text.replace("Typo", "Fixed"))
}

fn retired(body: Str, rows: [Size]) -> Text? {
  (try retire(reader.parse(header + body), BitSet.of(rows))).cut_text("---\n").1.map(it => copy it)
}

test "retiring drops branches, and conditions that everyone meets" {
  body = `{if country = uk}A.{elif country = us}B.{else}C.{end}{if country != ie} D.{end}`
  expect retired(body, [2]) == `{if country = uk}A.{else}B.{end} D.`
  expect retired(body, [0, 2]) == "B. D."
  expect retired(body, [0, 1, 2]) is none
}

test "a sentence is written once when the edition that kept it apart is retired" {
  body = `{if country = uk}A. {end}{if country != us}B. {end}{if country != uk}C. {end}`
    + `{if country = us}A. {end}`
  expect simplify(reader.parse(header + body)).count("A.") == 2
  expect retired(body, [2]) == `{if country = us}C. {end}A. {if country = uk}B. {end}`
}

test "part of a sentence that an editor has shared stays shared" {
  expect retired(`Pay {if country = uk}£5{elif country = us}$6{else}€5{end}.`, [2])
    == `Pay {if country = uk}£5{else}$6{end}.`
}

test "simplifying replaces a list by a trait, and drops what nobody reaches" {
  source = reader.parse(header + `{if edition in (a, c)}A.{if edition = b}B.{end}{end}`)
  expect simplify(source) == header + `{if country != us}A.{end}`
}

// A source as an editor might write it, with any conditions, whether or not they can be met.
type Sketch = text(Piece) | choice(List<(Test, List<Sketch>)>, List<Sketch>)

table Test | text: Str {
  uk       | "country = uk"
  abroad   | "country != uk"
  print    | "format = print"
  yachts   | "title = yachts"
  listed   | "edition in (garden-ie, yachts-uk) or country = us and format = digital"
}

fn nodes_of(sketches: [Sketch]) -> List<source.Node> {
  var nodes = List<source.Node>()
  for sketch in sketches {
    match sketch {
      :text(piece) => nodes.push(:text(piece.text))
      :choice(tested, otherwise) => {
        var branches = List<source.Branch>()
        for (kind, body) in tested {
          branches.push(source.Branch {
            condition: condition.parse(kind.text, magazines()),
            body: nodes_of(body),
          })
        }

        branches.push(source.Branch { condition: none, body: nodes_of(otherwise) })
        nodes.push(:choice(branches))
      }
    }
  }

  nodes
}

// Marks each branch with a number, and returns how many there are.
fn marked(written: Str) -> (Text, Int) {
  var text = "", count = 0
  for at, part in written.replace("\{\{", "").split('{').list() {
    if at == 0 {
      text.add(part)
      continue
    }

    (tag, rest) = part.cut('}')
    text.add("\{{tag}}")
    if tag is not "" | "end" {
      text.add("<{count}>")
      count += 1
    }

    text.add(rest else panic("a tag is closed"))
  }

  (text, count)
}

test "the survivors keep their texts, and one of them reaches each branch" (
  sketches: List<Sketch>,
  leaving: u8,
) {
  before = Source { roster: magazines(), body: nodes_of(sketches) }
  var rows = BitSet.new(), expected = List<Text>()
  for row, text in before.copies() {
    if ((leaving >> row) & 1) == 1 { rows.add(row) } else { expected.push(text) }
  }

  written = retire(before, rows) else {
    expect leaving == 255
    return
  }

  expect reader.parse(written).copies() == expected
  (with_marks, count) = marked(written)
  seen = reader.parse(with_marks).copies().join("")
  for mark in 0..count { expect seen.contains("<{mark}>") }
}

fn added(body: Str, text: Str) -> Text {
  newcomers = roster.parse("edition,country\nd,fr\n")
  written = add(reader.parse(header + body), newcomers, [text])
  written.trim_prefix(header.replace("---", "d,fr\n---"))
}

test "a new edition gets its own copy, and not what the old conditions would give it" {
  body = `A. {if country != us}B. {end}C.`
  expect added(body, "A. B. C.") == body
  expect added(body, "A. C.") == `A. {if country in (uk, ie)}B. {end}C.`
  expect added(body, "A. D. C.") == `A. {if country = fr}D. {elif country != us}B. {end}C.`
}

test "a new edition shares a sentence that an editor has split" {
  expect added(`Pay {if country = uk}£5{else}€5{end} a year. Thanks.`, "Pay €5 a year. Merci.")
    == `Pay {if country = uk}£5{else}€5{end} a year. {if country = fr}Merci.{else}Thanks.{end}`
}

test "adding an edition leaves the others' texts alone" (
  sketches: List<Sketch>,
  pieces: List<Piece>,
) {
  before = Source { roster: magazines(), body: nodes_of(sketches) }
  newcomers = roster.parse("edition,title,country,format\nbaking,baking,uk,print\n")
  text = pieces.map(piece => piece.text).join("")
  expect reader.parse(add(before, newcomers, [text])).copies() == before.copies() + [text]
}

test "a newcomer with an existing edition's copy can be added, however its sentences are split" (
  sketches: List<Sketch>,
) {
  before = Source { roster: magazines(), body: nodes_of(sketches) }
  newcomers = roster.parse("edition,title,country,format\nbaking,baking,uk,print\n")
  text = before.copies()[0]
  expect reader.parse(add(before, newcomers, [text])).copies() == before.copies() + [text]
}

const paper_and_web = "edition,format\npaper,print\nweb,digital\n---\n"

const paper_copy =
  page("<p>/Delivery is free./</p>/<p>/You get a canvas bag./</p>/<h2>Cancel at any time</h2>")

const web_copy = page(
  "<h2>Cancel at any time</h2>/<p>/Read it in the app./</p>/<p>/Back issues are included./</p>"
)

const heading_once = page(
  `{if format = print}/<p>/Delivery is free./</p>/<p>/You get a canvas bag./</p>/{end}/`
    + `<h2>Cancel at any time</h2>/`
    + `{if format = digital}/<p>/Read it in the app./</p>/<p>/Back issues are included./</p>/{end}`
)

const heading_twice = page(
  `{if format = digital}/<h2>Cancel at any time</h2>/{end}/`
    + `<p>/{if format = print}/Delivery is free./{else}/Read it in the app./{end}/</p>/`
    + `<p>/{if format = print}/You get a canvas bag./{else}/Back issues are included./{end}/</p>/`
    + `{if format = print}/<h2>Cancel at any time</h2>/{end}`
)

test "a shared paragraph is written once, though its tags could be paired with others" {
  paper = page("<p>/Delivery is free./</p>/<p>/Cancel at any time./</p>")
  web = page("<p>/Cancel at any time./</p>/<p>/Read it in the app./</p>")
  expect folded(paper_and_web, [paper, web]).count("Cancel at any time.") == 1
  expect folded(paper_and_web, [web, paper]).count("Cancel at any time.") == 1
}

test "repeated markup gives way to a shared heading" {
  expect folded(paper_and_web, [paper_copy, web_copy]) == heading_once
}

test "dividers give way to a shared sentence" {
  expect folded(paper_and_web, [
    page("Delivery is free./* * */You get a canvas bag./* * */Cancel at any time."),
    page("Cancel at any time./* * */Read it in the app./* * */Back issues are included."),
  ])
    == page(
      `{if format = print}/Delivery is free./* * */You get a canvas bag./* * */{end}/`
        + `Cancel at any time./`
        + `{if format = digital}/* * */Read it in the app./* * */Back issues are included./{end}`
    )
}

test "markup gives way to a heading that a new edition shares" {
  source = reader.parse("edition,format\npaper,print\n---\n" + paper_copy)
  expect add(source, roster.parse("edition,format\nweb,digital\n"), [web_copy])
    == paper_and_web + heading_once
}

test "simplifying mends a heading that's written twice" {
  expect simplify(reader.parse(paper_and_web + heading_twice)) == paper_and_web + heading_once
}

test "retiring mends a heading that's written twice" {
  garden = "edition,title,format\npaper,garden,print\nweb,garden,digital\n"
  tides = page(`{if title = yachts}/Tide tables are included./{end}`)
  source = reader.parse(garden + "sail,yachts,print\n---\n" + heading_twice + tides)
  expect retire(source, BitSet.of([2])) == garden + "---\n" + heading_once
}

test "markup that isn't in the way is shared" {
  expect folded(paper_and_web, [
    page("<p>/Subscribe today./</p>/<p>/Delivery is free./</p>/<p>/Thank you./</p>"),
    page("<p>/Subscribe today./</p>/<p>/Read it in the app./</p>/<p>/Thank you./</p>"),
  ])
    == page(
      `<p>/Subscribe today./</p>/`
        + `<p>/{if format = print}/Delivery is free./{else}/Read it in the app./{end}/</p>/`
        + `<p>/Thank you./</p>`
    )
}

test "a sentence whose order is disputed is still shared before markup is" {
  written =
    folded(paper_and_web, [page("<p>/A./</p>/<p>/B./</p>"), page("<p>/B./</p>/<p>/A./</p>")])
  expect written.count("A.") + written.count("B.") == 3
}

test "the markup between two shared sentences is all shared" {
  gap = "/</div>/</div>/<div>/<div>/"
  written =
    folded(paper_and_web, [page("D.{gap}A.{gap}B.{gap}C."), page("A.{gap}B.{gap}C.{gap}R.")])
  expect written.contains(page("A.{gap}B.{gap}C."))
}

test "mending one section leaves the pairing in another as it was" {
  rest = page(`Thanks./{if format = print}/<hr>/Bye./{end}/<hr>`)
  expect simplify(reader.parse(paper_and_web + heading_twice + rest))
    == paper_and_web + heading_once + rest
}

test "a part that's shared by hand comes before a single sentence, even if it's repeated" {
  price = `Pay {if format = print}£5{else}£3{end} a year.`
  text = paper_and_web + page(
    `{if format = digital}/Cancel./{end}/`
      + "{price}/{price}/"
      + `{if format = print}/Cancel./{end}`
  )
  expect simplify(reader.parse(text)) == text
}

test "a part that's shared by hand stays shared while markup gives way" {
  price = `Pay {if format = print}£5{else}£3{end} a year.`
  text = paper_and_web
    + page(`{if format = digital}/Cancel./{end}/<hr>/<hr>/{if format = print}/Cancel./{end}`)
    + page("{price}/{price}")
  written = simplify(reader.parse(text))
  expect written.count("Cancel.") == 1 and written.ends_with(page("{price}/{price}"))
}

test "markup gives way to a split sentence that a new edition shares" {
  body = page(
    `<hr>/<hr>/<hr>/<hr>/Pay {if country = uk}£5{else}€5{end} a year./`
      + `Pay {if country = uk}£1{else}€1{end} a month.`
  )
  written = added(body, page("Pay €5 a year./<hr>/<hr>/<hr>/<hr>"))
  expect written.count("Pay") == 2 and written.count("€5") == 1 and written.count("a year.") == 1
}

test "a repeated sentence gives way once the edition that it was split for is retired" {
  body = page(
    `{if country = us}/Cancel./{end}/<hr{if country = ie} id=a{end}>/<hr>/{if country = uk}/Cancel./{end}`
  )
  expect simplify(reader.parse(header + body)).count("Cancel.") == 2
  expect retired(body, [2]).map(it => it.count("Cancel.")) == 1
}

test "a single sentence is written once, though it's split for only some of its editions" {
  body = `{if country != ie}Pay {if country = uk}£5{else}$6{end} a year.{else}Pay £5 a year.{end}`
  expect simplify(reader.parse(header + body))
    == header + `Pay {if country = us}$6{else}£5{end} a year.`
}

test "a new edition shares a repeated tag that an editor has split in only one place" {
  body = page(`<p{if country = us} id=a{end}>/A./</p>/<p>/B./</p>`)
  expect added(body, page("<p>/A./</p>/<p>/B./</p>")) == body
}

// The top of a source whose editions are named after their countries.
fn header_for(countries: [Text]) -> Text {
  "edition,country\n" + countries.map(country => "{country},{country}\n").join("") + "---\n"
}

test "the sentence after a German quotation is written once" {
  expect folded(header_for(["de", "at"]), [
    "„Die beste Zeitschrift.“ Jetzt abonnieren.\n",
    "„Ein Genuss.“ Jetzt abonnieren.\n",
  ]) == page(`{if country = de}„Die beste Zeitschrift.“{else}„Ein Genuss.“{end} Jetzt abonnieren.`)
  expect folded(header_for(["de", "at"]), [
    "»Toll.« Jetzt abonnieren. »Ein Genuss.«\n",
    "Jetzt abonnieren. Danke.\n",
  ])
    == page(
      `{if country = de}»Toll.« {end}Jetzt abonnieren. `
        + `{if country = de}»Ein Genuss.«{else}Danke.{end}`
    )
}

test "the sentence after a French quotation is written once" {
  expect folded(header_for(["fr", "be"]), ["« Un régal ! » Abonnez-vous.\n", "Abonnez-vous.\n"])
    == page(`{if country = fr}« Un régal ! » {end}Abonnez-vous.`)
}

test "a new edition shares the sentence after a quotation" {
  source = reader.parse(header_for(["fr"]) + "« Superbe. » Abonnez-vous.\n")
  expect add(source, roster.parse("edition,country\nch,ch\n"), ["« Un régal ! » Abonnez-vous.\n"])
    == header_for(["fr", "ch"])
      + page(`{if country = fr}« Superbe. »{else}« Un régal ! »{end} Abonnez-vous.`)
}

test "simplifying and retiring mend a sentence that's written twice after a quotation" {
  twice = page(
    `{if country = de}»Die beste Zeitschrift.« Jetzt abonnieren.`
      + `{else}„Er sagt: ‚Ein Genuss.‘“ Jetzt abonnieren.{end} Danke.`
  )
  once = header_for(["de", "at"]) + page(
    `{if country = de}»Die beste Zeitschrift.«{else}„Er sagt: ‚Ein Genuss.‘“{end} `
      + `Jetzt abonnieren. Danke.`
  )
  expect simplify(reader.parse(header_for(["de", "at"]) + twice)) == once
  expect retire(reader.parse(header_for(["de", "at", "ch"]) + twice), BitSet.of([2])) == once
}

test "a tag between a stop and its » counts as put there by hand" {
  quotes = `{if country = uk}« Superbe.{else}« Un régal !{end} »`
  expect retired(quotes + `{if country = uk} Merci.{else} Merci.{end}`, [2]) == quotes + " Merci."
  expect retired(quotes + " Merci.", [2]) == quotes + " Merci."
}

test "a sentence goes on after a quotation if a small letter comes next" {
  expect folded(header_for(["fr", "be"]), [
    "« Lisez-le. Un régal ! » dit le jury. Merci.\n",
    "« Lisez-le. Superbe ! » dit le jury. Merci.\n",
  ])
    == page(
      `« Lisez-le. {if country = fr}Un régal ! » dit le jury.`
        + `{else}Superbe ! » dit le jury.{end} Merci.`
    )
}

test "a mark that closes no quotation begins the next sentence" {
  expect folded(header_for(["uk", "us"]), [
    "Subscribe today. » Read more\n",
    "Subscribe today. Call us.\n",
  ]) == page(`Subscribe today. {if country = uk}» Read more{else}Call us.{end}`)
  expect folded(header_for(["cn", "sg"]), ["欢迎订阅。“很好。”\n", "欢迎订阅。谢谢。\n"])
    == page(`欢迎订阅。{if country = cn}“很好。”{else}谢谢。{end}`)
}

// ## Value tags

test "the check refuses a value tag that's lost, new, moved or for another column" {
  top = "edition,$a,$b\nuk,5,5\n---\n"
  before = reader.parse(top + `{$a} 5`)
  expect is_faithful(top + `{$a} 5`, before.roster, before.tagged_copies())
  other = each("5 5", `{$a} {$a}`, `5 {$a}`, `{$b} 5`)
  expect not is_faithful(top + other, before.roster, before.tagged_copies())
}

test "simplifying joins sentences whose text and tags are the same" {
  top = "edition,$price\na,£5\nb,£5\nc,£7\nd,£7\n---\n"
  body = page(`{if edition in (a, b)}/Pay {$price}./You get a bag./{else}/Pay {$price}./{end}`)
  expect simplify(reader.parse(top + body))
    == top + page(`Pay {$price}./{if edition in (a, b)}/You get a bag./{end}`)
}

const priced = "edition,country,$price\na,uk,£5\nb,us,$6\n---\n"

test "a value tag doesn't split its sentence, and may be in a part that's shared by hand" {
  body = each(
    `{if country = uk}Pay {$price} today.{else}Pay {$price} now.{end}`,
    `Pay {$price} {if country = uk}by cheque{else}by check{end} or {$price} by card.`,
    `{if country = uk}Pay £5.{else}Pay {$price}.{end}`,
  )
  expect simplify(reader.parse(priced + body)) == priced + body
}

test "retiring keeps the tags and the plain text of the last edition" {
  top = "edition,title,country,$name,$price\ngarden-uk,garden,uk,Garden,£5\n"
  others = "garden-ie,garden,ie,Garden,€6\nyachts-uk,yachts,uk,Yachts,£7\n"
  body = page(
    `{$name}/Get {if title = garden}{$name}{else}our tide tables{end} for {$price}./`
      + `{if country = uk}/Postage is £5./{else}/Postage is {$price}./{end}`
  )
  expect retire(reader.parse(top + others + "---\n" + body), BitSet.of([1, 2]))
    == top + "---\n" + page(`{$name}/Get {$name} for {$price}./Postage is £5.`)
}

test "sentences that differ only in their values are written once" {
  top = page(
    "edition,title,country,$name,$price,$phone/"
      + "garden-uk,garden,uk,Garden Monthly,£48,0800 111 222/"
      + "garden-ie,garden,ie,Garden Monthly,€55,1800 333 444/"
      + "which-uk,which,uk,Which? Gardening,£54,0800 111 222/"
      + "which-ie,which,ie,Which? Gardening,€60,/---"
  )
  expect folded(top, [
    page(
      "Garden Monthly/Get Garden Monthly for £48. Cancel at any time. Call 0800 111 222 for help."
    ),
    page(
      "Garden Monthly/Get Garden Monthly for €55. Cancel at any time. Call 1800 333 444 for help."
    ),
    page(
      "Which? Gardening/Get Which? Gardening for £54. Cancel at any time. Call 0800 111 222 for help."
    ),
    page("Which? Gardening/Get Which? Gardening for €60. Cancel at any time."),
  ])
    == page(
      `{$name}/Get {$name} for {$price}. Cancel at any time.`
        + `{if country = uk or title = garden} Call {$phone} for help.{end}`
    )
}

test "values are found in sentences that nobody shares" {
  top = page("edition,$name,$app,$price,$renewal,$issues/uk,Garden,Garden Plus,£4,£4,12/---")
  text = page(
    "Garden, for Gardeners: read Garden Plus or MyGarden./Pay £4, not £48 or £4.99. Renew at £4./"
      + `Get 12 issues, 112 pages and 3,12 kg. Keep {$price} and garden.`
  )
  expect folded(top, [text]) == page(
    `{$name}, for Gardeners: read {$app} or MyGarden./`
      + `Pay {$price}, not £48 or £4.99. Renew at {$price}./`
      + `Get {$issues} issues, 112 pages and 3,12 kg. Keep {{$price} and garden.`
  )
}

test "a coincidence stays plain, and is written once" {
  top = page(
    "edition,title,$name,$price/garden,garden,Garden Monthly,£5/"
      + "which,which,Which? Gardening,£5/yachts,yachts,Yachts,£7/---"
  )
  common = "Postage is £5./Also try Garden Monthly./We own Which? Gardening too."
  expect folded(top, [
    page("Get Garden Monthly for £5./{common}/A gift costs £5 with Garden Monthly."),
    page("Get Which? Gardening for £5./{common}/A gift costs £5 with Which? Gardening."),
    page("Get Yachts for £7./{common}"),
  ])
    == page(
      `Get {$name} for {$price}./`
        + common
        + `/{if title != yachts}/A gift costs {$price} with {$name}./{end}`
    )
}

test "a sentence may end before a value that begins with a small letter, but not at its stop" {
  top = page("edition,$name/a,iGarden/b,Hello!/---")
  expect folded(top, ["Hi. iGarden is here.", "Yes. Hello! is here."])
    == `{if edition = a}Hi.{else}Yes.{end} {$name} is here.`
  expect folded(top, ["Read iGarden. Buy it.", "Read Hello! Buy it."])
    == `{if edition = a}Read {$name}. Buy it.{else}Read {$name} Buy it.{end}`
}

test "a newcomer shares the earlier sentences that read like its own" {
  headings = "edition,country,$name,$price,$renewal\n"
  (garden, yachts) = ("garden-uk,uk,Garden,£5,£6\n", "yachts-gi,gi,Yachts,£5,£5\n")
  body = page(`Get {$name} for {$price}./Renew at {$renewal}./Postage is £5./We love {$name}fans.`)
  text =
    page("Get Yachts for £5./Renew at £5./Postage is £5./We love Yachtsfans./Yachts comes by sea.")
  expect add(reader.parse("{headings}{garden}---\n{body}"), roster.parse(headings + yachts), [text])
    == "{headings}{garden}{yachts}---\n{body}"
      + page(`{if country = gi}/{$name} comes by sea./{end}`)
}

test "a newcomer shares a sentence with a value tag that an editor has split" {
  body = `Pay {$price} by {if country = uk}cheque{else}check{end} today.`
  newcomers = roster.parse("edition,$price,country\nc,€7,ie\n")
  expect add(reader.parse(priced + body), newcomers, ["Pay €7 by cheque today."])
    == priced.replace("---", "c,ie,€7\n---")
      + `Pay {$price} by {if country = us}check{else}cheque{end} today.`
}

// ## Editions with the same text and tags

const garden_rows = page("garden-uk,garden,uk/garden-ie,garden,ie/garden-us,garden,us")
const yachts_rows = garden_rows.replace("garden", "yachts")
const title_headings = "edition,title,country\n"
const two_titles = title_headings + garden_rows + yachts_rows + "---\n"

const by_country: List<Text> = [
  page("C./* * */D."),
  page("A./* * */B./* * */D."),
  page("A./* * */B./* * */C."),
]

const on_country_alone = page(
  `{if country != uk}/A./* * */B./  {if country = us}/* * */  {end}/{end}/`
    + `{if country != ie}/C./{end}/{if country != us}/* * */D./{end}`
)

test "a second title with the same copies changes nothing in the text" {
  garden = fold(roster.parse(title_headings + garden_rows), by_country)
  expect garden == title_headings + garden_rows + "---\n" + on_country_alone
  expect fold(reader.parse(two_titles).roster, by_country + by_country)
    == two_titles + on_country_alone
  expect add(reader.parse(garden), roster.parse(title_headings + yachts_rows), by_country)
    == two_titles + on_country_alone
}

test "simplifying mends a source in which the same copies take different branches" {
  apart = page(
    `{if country != uk}/A./* * */B./{end}/{if country = us or country = ie and title = yachts}/* * */{end}/`
      + `{if country != ie}/C./{end}/{if country = uk or country = ie and title = garden}/* * */{end}/`
      + `{if country != us}/D./{end}`
  )
  expect simplify(reader.parse(two_titles + apart)) == two_titles + on_country_alone
}

test "twins share what stands between sentences that are split alike in different branches" {
  price = `Pay {if country = us}$6{else}£5{end} a year.`
  once = page("{price}/* * */* * */{price}")
  expect simplify(reader.parse(two_titles + "\{if title = garden}\n{once}\{else}\n{once}\{end}\n"))
    == two_titles + once
}

test "a split that only one twin has stays, and the twins share the rest" {
  split = page(`Pay {if country = us}$6{else}£5{end} a year.`)
  whole = page(`{if country = us}/Pay $6 a year./{else}/Pay £5 a year./{end}`)
  body = "\{if title = garden}\n{split}{split}{on_country_alone}\{else}\n{whole}{whole}{on_country_alone}\{end}\n"
  written = simplify(reader.parse(two_titles + body))
  expect written.count(split.trim()) == 2 and written.count("Pay £5 a year.") == 2
  expect written.cut_text("\nA.\n").1 is some(rest) and not rest.contains("title")
}
