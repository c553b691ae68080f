import bitset { BitSet }
import random
import unicode
import ./folding
import ./reader

// Adds an edition with these cells to editions with these texts. Their $x is 1 and their $y is 2.
// Returns the newcomer's text, with X and Y in the place of its tags.
fn form_of(text: Str, cells: Str, earlier: [Text]) -> Text {
  var top = "edition,$x,$y\n", body = ""
  for row, own in earlier {
    top.add("e{row},1,2\n")
    body.add("\{if edition = e{row}}{own}\{end}")
  }

  newcomers = roster.parse("edition,$x,$y\nnew,{cells}\n")
  written = folding.add(reader.parse("{top}---\n{body}"), newcomers, [text])
  reader.parse(written.replace("new,{cells}", "new,X,Y")).copies()[earlier.size]
}

test "a newcomer's values are found, unless an old edition makes them a coincidence" {
  expect form_of("Pay 5. Post is 5.", "5,6", ["Hi."]) == "Pay X. Post is X."
  expect form_of("Try A? B.", "A? B,6", ["Try A? B."]) == "Try A? B."
}

test "another newcomer can make a value a coincidence too" {
  source = reader.parse("edition,$x\na,1\n---\nHi.")
  expect folding.add(source, roster.parse("edition,$x\nb,5\nc,6\n"), ["Hi. Pay 5.", "Hi. Pay 5."])
    .ends_with(`Hi.{if edition != a} Pay 5.{end}`)
}

test "a newcomer takes an earlier form, with tags or without" {
  expect form_of("Renew at 5.", "5,5", [`Renew at {$y}.`]) == "Renew at Y."
  expect form_of(" Hi 5.\n\n  For 5fans.", "5,6", [`For {$x}fans.`]) == " Hi X.\n\n  For Xfans."
  expect form_of("Post is 1.", "1,6", ["Post is 1."]) == "Post is 1."
}

test "a newcomer's sentence is cut once its values are found" {
  expect form_of("Get A? B now.", "A? B,A? B", [`Get {$y} now.`]) == "Get Y now."
}

test "a form fits only if none of its own values is blank" {
  expect form_of("Call 5.", "5,", [`Call {$y}5.`]) == "Call X."
  expect form_of("Call 5s.", "5,", [`Call {$x}s.`]) == "Call Xs."
}

test "of the forms that fit, the one that most editions have wins, and then the first" {
  (x, y, plain) = (`Pay {$x}.`, `Pay {$y}.`, "Pay 5.")
  expect form_of(plain, "5,5", [x, y, y]) == "Pay Y."
  expect form_of(plain, "5,5", [x, plain, plain]) == plain
  expect form_of(plain, "5,5", [y, x]) == "Pay Y."
  expect form_of(plain, "5,5", [y, "{x} {x} {x}"]) == "Pay Y."
  expect form_of(plain, "5,5", ["{y} {x}", "{x} {y}"]) == "Pay Y."
}

// ## Drawn pages, against a slow model

// The model writes a tag as one of these capital letters, which no drawn text has.
const letters: List<Text> = ["X", "Y"]

// An edition's cells under $x and $y, and its text with a letter for each tag.
data Page { cells: List<Text>, form: Text }

fn filled(form: Str, cells: [Text]) -> Text { form.replace("X", cells[0]).replace("Y", cells[1]) }

fn Page.text(self) -> Text { filled(@form, @cells) }

fn is_fillable(form: Str, cells: [Text]) -> Bool {
  [0, 1].all(column => not (form.contains(letters[column]) and cells[column].is_empty()))
}

fn is_joined(outward: [Char]) -> Bool {
  match outward {
    ['.' | ',', beyond, ..] => unicode.is_digit(beyond)
    [next, ..] => unicode.is_letter(next) or unicode.is_digit(next)
    [] => false
  }
}

fn counts_as_match(page: Page, column: Size, start: Size, pages: [Page]) -> Bool {
  (text, value) = (page.text(), page.cells[column])
  if value.is_empty() or not text.bytes[start..].starts_with(value) { return false }
  end = start + value.size
  if is_joined(text[..start].char_list().reversed()) or is_joined(text[end..].char_list()) {
    return false
  }

  var spanned = List<Str>(), at = 0
  for sentence in sentences_of(text) {
    while not text[at..].starts_with(sentence) { at += 1 }
    if at < end and start < at + sentence.size { spanned.push(sentence) }
    at += sentence.size
  }

  not pages.any(other => {
    theirs = other.text()
    other.cells[column] != value and spanned.all(sentence => sentences_of(theirs).has(sentence))
  })
}

fn folded_form(page: Page, pages: [Page]) -> Text {
  text = page.text()
  var form = "", at = 0
  while text.decode_char(at) is some((char, size)) {
    columns = [Size(0), 1].filter(column => counts_as_match(page, column, at, pages))
    if columns.min_by(column => (-page.cells[column].size, column)) is some(column) {
      form.add(letters[column])
      at += page.cells[column].size
    } else {
      form.push_char(char)
      at += size
    }
  }

  form
}

fn added_form(page: Page, earlier: [Page], pages: [Page]) -> Text {
  found = folded_form(page, pages)
  var form = "", rest = found[..]
  for sentence in sentences_of(found) {
    var best = copy sentence, best_count = 0
    for candidate in earlier.flat_map(it => sentences_of(it.form).map(own => copy own)) {
      count = earlier.count(it => sentences_of(it.form).has(candidate))
      if count > best_count
          and is_fillable(candidate, page.cells)
          and filled(candidate, page.cells) == filled(sentence, page.cells) {
        best = candidate
        best_count = count
      }
    }

    (gap, some(after)) = rest.cut_text(sentence) else panic("the sentences are in order")
    form.add("{gap}{best}")
    rest = after
  }

  form + rest
}

const drawn_cells: List<Text> = ["", "5", "5", "£5", "5.5", "A", "A? B", "B!", "é", "Ɐ", `{end}`]
const drawn_words: List<Text> = ["X", "Y", "X", "Y", "A", "B", "5", "Dr", "Ɐ2Ɐ", `{$x}`, "« A. »"]
const drawn_gaps: List<Text> = [" ", " ", "", ". ", "? ", ".", ",", "\n", "。"]

fn pick(edit rng: random.Rng, choices: [Text]) -> Text { choices[rng.below(choices.size)] }

// Draws four pages from the same few phrases. Some phrases have a value as plain text.
fn draw_pages(edit rng: random.Rng) -> List<Page> {
  phrases = List.filled_by(8, _ => {
    List
        .filled_by(1 + rng.below(3), _ => pick(edit rng, drawn_words) + pick(edit rng, drawn_gaps))
        .join("")
      + pick(edit rng, ["", "\n"])
  })

  List.filled_by(4, _ => {
    cells = List.filled_by(2, _ => pick(edit rng, drawn_cells))
    var form = ""
    for phrase in phrases {
      if not is_fillable(phrase, cells) { continue }
      form.add(pick(edit rng, ["", phrase, phrase, filled(phrase, cells)]))
    }

    Page { cells, form }
  })
}

fn table_of(pages: [Page], first_row: Size = 0) -> Text {
  var text = "edition,$x,$y\n"
  for at, page in pages { text.add("e{first_row + at},{page.cells.join(",")}\n") }
  text
}

// Writes the pages as an editor might, with what begins them all shared by hand.
fn source_of(pages: [Page]) -> source.Source {
  var shared = pages[0].form
  while not pages.all(page => page.form.starts_with(shared)) { _ = shared.pop() }
  var body = tags_for_letters(shared)
  for row, page in pages {
    body.add("\{}\{if edition = e{row}}\{}{tags_for_letters(page.form[shared.size..])}\{}\{end}")
  }

  reader.parse("{table_of(pages)}---\n{body}")
}

fn tags_for_letters(form: Str) -> Text {
  form.replace("\{", "\{\{").replace("X", `{$x}`).replace("Y", `{$y}`)
}

// Changes each cell in the source's table in turn, which shows where its tags stand.
fn expect_pages(written: Str, pages: [Page]) {
  body = written.strip_prefix(table_of(pages)) else panic("a source begins with its table")
  expect reader.parse(written).copies() == pages.map(page => page.text())
  for row in 0..pages.size {
    for column, letter in letters {
      var changed = copy pages
      changed[row].cells[column] = letter
      expect reader.parse(table_of(changed) + body).copies() == changed.map(page => page.text())
    }
  }
}

test "fold puts tags where the model does" (seed: u64) {
  var rng = random.new(seed)
  pages = draw_pages(edit rng)
  written = folding.fold(roster.parse(table_of(pages)), pages.map(page => page.text()))
  expect_pages(written, pages.map(page => Page { ..page, form: folded_form(page, pages) }))
}

test "add keeps the earlier tags, and gives newcomers the model's" (seed: u64) {
  var rng = random.new(seed)
  pages = draw_pages(edit rng)
  for count in 1..pages.size {
    (earlier, later) = (pages[..count], pages[count..])
    newcomers = roster.parse(table_of(later, count))
    expect_pages(
      folding.add(source_of(earlier), newcomers, later.map(page => page.text())),
      earlier + later.map(page => Page { ..page, form: added_form(page, earlier, pages) }),
    )
  }
}

test "simplify and retire keep the tags where they are, and add none" (seed: u64) {
  var rng = random.new(seed)
  pages = draw_pages(edit rng)
  var written = folding.simplify(source_of(pages))
  expect_pages(written, pages)
  for last in reverse 1..pages.size {
    written = folding.retire(reader.parse(written), BitSet.of([last])) else panic("one is left")
    expect_pages(written, pages[..last])
  }
}
