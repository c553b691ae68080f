// The warning that `set` gives of an old value that's left as plain text.
import server/scenarios { CommandResult, read_file, run_command, write_file }
import ../main { on_empty_machine, unreadable, with_tool }
import ./set { expect_set }

fn warning(value: Str, names: Str) -> Text {
  "editions: warning: the old $price, '{value}', is still plain text in {names}\n"
}

const crossed_source = """
  edition,$price,$renewal
  a,£48,£50
  b,£40,£48
  ---
  \{if edition = b}
  \{$price}
  \{end}
  £48
  \{if edition = a}
  \{$renewal}
  \{end}

  """

test "set warns that an edition still has its old price" with scenarios {
  with_tool(() => {
    write_file("page.src", crossed_source)
    (after, stderr) = (crossed_source.replace("a,£48", "a,£52"), warning("£48", "'a'"))
    expect run_command("set page.src '$price' £52 a") == CommandResult { stdout: after, stderr }
    expect run_command("set page.src '$price' £52 a -o page.src") == CommandResult { stderr }
    expect read_file("page.src") == after
  })
}

test "set warns of an old price that has letters beside it" with scenarios {
  with_tool(() => {
    text = "edition,country,$price\ngarden-jp,jp,4800円\ngarden-uk,uk,£48\n---\n"
      + "\{if country = jp}\n年間4800円です。\n\{else}\nA year costs \{$price}.\n\{end}\n"
    write_file("page.src", text)
    expect run_command("set page.src '$price' 5200円 --where 'country = jp'") == CommandResult {
      stdout: text.replace("jp,4800円", "jp,5200円"),
      stderr: warning("4800円", "'garden-jp'"),
    }
  })
}

table Price | text: Str {
  blank     | ""
  four      | "4"
  pounds    | "£4"
  twice     | "4-4"
}

// A piece of a source, and what it shows. There, `$` stands for the price's tag, and `%` for that
// of a column whose cells are all 4.
table Bit | written: Str                  | shown: Str {
  four    | "4"                           | "4"
  pounds  | "£4"                          | "£4"
  split   | `£{if edition != last}4{end}` | "£4"
  dashed  | "-4"                          | "-4"
  stop    | "."                           | "."
  comma   | ","                           | ","
  digit   | "٣"                           | "٣"
  letter  | "年"                          | "年"
  price   | `{$price}`                    | "$"
  other   | `{$other}`                    | "%"
}

type Bits = List<Bit> where it.size <= 5

data Offer { bits: Bits, price: Price, is_chosen: Bool }

// Tries the value at each character of the page. A match has to lie wholly outside the value tags,
// and can't have a digit beside it, or a `.` or `,` with a digit beyond.
fn shows_plainly(value: Str, page: Str, price: Str) -> Bool {
  shown = page.replace("$", price).replace("%", "4").char_list()
  plain = page.replace("$", "$".repeat(price.char_count())).char_list()
  wanted = value.char_list()
  any start in 0..=plain.size - wanted.size {
    end = start + wanted.size
    plain[start..end] == wanted
      and [(start - 1, start - 2), (end, end + 1)].all(((beside, beyond)) => {
        at = if shown.get(beside) is some('.' | ',') { beyond } else { beside }
        shown.get(at) is not some('4' | '٣')
      })
  }
}

test "set names just the editions that show an old value as plain text" (
  offers: [Offer; 12],
  price: Price,
) with scenarios {
  var top = "edition,$price,$other\n", body = "", chosen = "last", names = Map<Text, List<Text>>()
  for row, offer in offers {
    // No edition may reach a blank value.
    bits = offer.bits.filter(bit => bit is not :price or not [offer.price, price].has(:blank))
    top.add("e{row},{offer.price.text},4\n")
    body.add("\{if edition = e{row}}{bits.map(it => it.written).join("")}\{end}")
    if not offer.is_chosen { continue }
    chosen.add(" e{row}")
    if offer.price is not :blank
        and offer.price != price
        and shows_plainly(offer.price.text, bits.map(it => it.shown).join(""), price.text) {
      names.get_or_insert(offer.price.text, []).push("'e{row}'")
    }
  }

  on_empty_machine(() => {
    write_file("page.src", "{top}last,,4\n---\n{body}")
    expect run_command("set page.src '$price' '{price.text}' {chosen} -o page.src")
      == CommandResult { stderr: names.map((value, it) => warning(value, it.join(", "))).join("") }
  })
}

test "set doesn't warn of a trait, or of a change that wasn't saved" with scenarios {
  with_tool(() => {
    expect_set("edition,x\na,uk\n---\nuk", "x gb a", "edition,x\na,gb\n---\nuk")
    write_file("page.src", crossed_source)
    expect run_command("set page.src '$price' £52 a -o missing/page.src")
      == unreadable(`"missing/page.src": no such file or folder`)
  })
}
