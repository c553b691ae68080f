// The tests here and in commands/ run the real main on a simulated machine. This file has what they
// share, and the tests that are about more than one command.
import server/scenarios {
  CommandResult, read_file, read_file_bytes, run_command, start_command, write_file,
}
import ./helpers { page }

pub const table_text = """
  edition,title,country
  garden-uk,garden,uk
  garden-us,garden,us
  yachts-uk,yachts,uk

  """

pub const source_text = table_text + """
  ---
  Subscribe today. \{if country = us}Pay $6.\{else}Pay £5.\{end}
  \{if title = yachts}
  Ahoy!
  \{end}

  """

pub const copies: List<(Text, Text)> = [
  ("garden-uk", "Subscribe today. Pay £5.\n"),
  ("garden-us", "Subscribe today. Pay $6.\n"),
  ("yachts-uk", "Subscribe today. Pay £5.\nAhoy!\n"),
]

pub const garden_source = """
  edition,title,country
  garden-uk,garden,uk
  garden-us,garden,us
  ---
  Subscribe today. \{if country = uk}Pay £5.\{else}Pay $6.\{end}

  """

pub const listed_source = source_text.replace("country = us", "edition = garden-us")

pub fn on_empty_machine(scene: fn()) { scenarios.run(main, autostart: false, scene) }

pub fn with_tool(scene: fn()) {
  on_empty_machine(() => {
    write_file("page.src", source_text)
    write_file("editions.csv", table_text)
    write_file("new.csv", "edition,title,country\ngarden-ie,garden,ie\n")
    write_file("copies/garden-ie.txt", "Subscribe today. Pay €5.\n")
    for (name, text) in copies { write_file("copies/{name}.txt", text) }
    scene()
  })
}

pub fn refused(message: Str) -> CommandResult {
  CommandResult { exit_code: 1, stderr: "editions: {message}\n" }
}

pub fn unreadable(message: Str) -> CommandResult {
  CommandResult { ..refused(message), exit_code: 2 }
}

test "fold prints or saves a source" with scenarios {
  with_tool(() => {
    expect run_command("fold editions.csv copies") == CommandResult { stdout: source_text }
    expect run_command("fold editions.csv copies -o new.src") == CommandResult {}
    expect read_file("new.src") == source_text
  })
}

test "fold refuses bad input, and never writes over a table or a copy" with scenarios {
  with_tool(() => {
    for input in ["editions.csv", "copies/garden-us.txt"] {
      expect run_command("fold editions.csv copies -o {input}")
        == refused("{input}: the output would overwrite an input")
    }

    write_file("twice.csv", "edition\na\na\n")
    expect run_command("fold twice.csv copies")
      == refused("twice.csv:3: two editions are called 'a'")
    expect run_command("fold editions.csv copies --extension html")
      == unreadable(`"copies/garden-uk.html": no such file or folder`)
    write_file("copies/garden-us.txt", [0xa3, '5'])
    expect run_command("fold editions.csv copies -o page.src")
      == unreadable(`"copies/garden-us.txt": it isn't UTF-8 text`)
    expect read_file("page.src") == source_text
  })
}

test "expand prints or saves one edition" with scenarios {
  with_tool(() => {
    for (name, text) in copies {
      expect run_command("expand page.src {name}") == CommandResult { stdout: text }
      expect run_command("expand page.src {name} -o page") == CommandResult {}
      expect read_file("page") == text
    }
  })
}

test "expand drops a line that has only an empty tag, unless that's beside another" with scenarios {
  with_tool(() => {
    write_file(
      "page.src",
      page(
        `edition,country/uk,uk/us,us/---/`
          + `A./  {}/{if country = uk}{}/B./{end}/p {{ color: green }`
      ),
    )
    expect run_command("expand page.src uk")
      == CommandResult { stdout: page(`A.//B./p { color: green }`) }
  })
}

test "expand and publish never write over the source" with scenarios {
  with_tool(() => {
    write_file("yachts-uk.txt", source_text)
    expect run_command("expand page.src garden-uk -o ./page.src")
      == refused("./page.src: the output would overwrite an input")
    expect run_command("publish yachts-uk.txt --into .")
      == refused("./yachts-uk.txt: the output would overwrite an input")
    expect read_file("page.src") == source_text and read_file("garden-uk.txt") is none
  })
}

test "a mistake in the input exits with 1, and a file that can't be read with 2" with scenarios {
  with_tool(() => {
    write_file("broken.src", table_text + "---\n\{end}")
    expect run_command("expand page.src x") == refused("no edition is called 'x'")
    expect run_command("expand broken.src garden-uk")
      == refused(`broken.src:6: this tag has no {if} before it`)
    expect run_command("expand x garden-uk") == unreadable(`"x": no such file or folder`)
    expect run_command("publish page.src --into x --extension .html").exit_code == 2
  })
}

test "a reader that goes away ends the tool with 141" with scenarios {
  with_tool(() => {
    process = start_command("expand page.src garden-uk")
    process.close_output()
    expect process.wait_for_exit(1m) == 141
  })
}

test "retire takes a title, an edition or a condition" with scenarios {
  choice = each("yachts", "yachts-uk", "--where 'title != garden'", "yachts yachts-uk")
  with_tool(() => {
    expect run_command("retire page.src {choice}") == CommandResult { stdout: garden_source }
    expect read_file("page.src") == source_text
    expect run_command("retire page.src {choice} -o page.src") == CommandResult {}
    expect read_file("page.src") == garden_source
  })
}

test "retire keeps the parts of a sentence that are shared by hand" with scenarios {
  with_tool(() => {
    write_file(
      "page.src",
      page(
        "edition,country/uk,uk/us,us/ie,ie/---/"
          + `Pay {if country = uk}£5{elif country = us}$6{else}€5{end} a year.`
      ),
    )
    after = page(`edition,country/uk,uk/us,us/---/Pay {if country = uk}£5{else}$6{end} a year.`)
    expect run_command("retire page.src --where 'country = ie'") == CommandResult { stdout: after }
  })
}

test "retire refuses what's unknown, unclear or everything" with scenarios {
  (choice, message) = each(
    ("", "name an edition or a title, or use --where"),
    ("yachts boats", "no edition or title is called 'boats'"),
    ("yachts garden", "that would retire every edition"),
    ("--where country=fr", "--where: no edition has 'fr' as its country"),
    ("--where 'title=yachts and country=us'", "--where: no edition meets the condition"),
  )
  with_tool(() => {
    expect run_command("retire page.src {choice} -o page.src") == refused(message)
    expect read_file("page.src") == source_text
  })
}

test "an option that's given twice is refused" with scenarios {
  (command, option) = each(
    ("retire page.src --where title=yachts --where country=uk -o page.src", "--where"),
    ("retire page.src yachts -o other.src -o page.src", "--out"),
  )
  with_tool(() => {
    expect run_command(command) == unreadable("{option} was given twice (see --help)")
    expect read_file("page.src") == source_text
  })
}

test "a name that's both an edition and a title has to mean one thing" with scenarios {
  with_tool(() => {
    write_file("both.src", "edition,title\na,a\na-us,a\nb,b\n---\nHi")
    expect run_command("retire both.src a")
      == refused("'a' is both an edition and a title, so say which with --where")
    expect run_command("retire both.src b").stdout == "edition,title\na,a\na-us,a\n---\nHi"
  })
}

test "retire finds a title under a heading in any case, and works without one" with scenarios {
  with_tool(() => {
    write_file("titled.src", "edition,x,Title\na,t,u\nb,u,t\n---\nHi")
    expect run_command("retire titled.src t").stdout == "edition,x,Title\na,t,u\n---\nHi"
    write_file("plain.src", "edition,x\na,b\nb,t\n---\nHi")
    expect run_command("retire plain.src b").stdout == "edition,x\na,b\n---\nHi"
    expect run_command("retire plain.src t") == refused("no edition or title is called 't'")
  })
}

test "an empty name isn't the title of the editions that have none" with scenarios {
  with_tool(() => {
    write_file("blank.src", "edition,title\na,\nb,t\nc,\n---\nHi")
    expect run_command("retire blank.src ''") == refused("no edition or title is called ''")
    expect run_command(`retire blank.src --where 'title = ""'`).stdout
      == "edition,title\nb,t\n---\nHi"
  })
}

test "simplify rewrites a list as a test on a trait" with scenarios {
  with_tool(() => {
    write_file("listed.src", listed_source)
    expect run_command("simplify listed.src") == CommandResult { stdout: source_text }
  })
}

test "simplify drops text that no edition reaches, without a warning" with scenarios {
  top = page("edition,country/a,uk/b,us/c,uk/---/Subscribe today.")
  with_tool(() => {
    write_file(
      "page.src",
      top + page(
        `{if edition in (a, c)}/VAT is included./  {if edition = b}/Tax is extra./  {end}/{end}`
      ),
    )
    expect run_command("simplify page.src")
      == CommandResult { stdout: top + page(`{if country = uk}/VAT is included./{end}`) }
  })
}

test "add takes new editions, whatever the order of their traits" with scenarios {
  with_tool(() => {
    write_file("garden.src", garden_source)
    write_file("yachts.csv", "edition,country,title\nyachts-uk,uk,yachts\n")
    expect run_command("add garden.src yachts.csv copies") == CommandResult { stdout: source_text }
    expect run_command("add garden.src yachts.csv copies -o garden.src") == CommandResult {}
    expect read_file("garden.src") == source_text
  })
}

test "add refuses a name that's taken, and other columns" with scenarios {
  with_tool(() => {
    expect run_command("add page.src editions.csv copies -o page.src")
      == refused("editions.csv: the source already has an edition called 'garden-uk'")
    write_file(
      "other.csv",
      each("edition,title\ngarden-ie,a\n", "title,edition,country\ngarden-ie,a,b\n"),
    )
    expect run_command("add page.src other.csv copies -o page.src")
      == refused("other.csv: the table needs the source's columns: edition, title, country")
    expect read_file("page.src") == source_text
  })
}

test "add never writes over its table or a copy, however the output is spelled" with scenarios {
  input = each("new.csv", "copies/garden-ie.txt")
  out = each("", "./", "copies/../") + input
  with_tool(() => {
    before = read_file(input)
    expect run_command("add page.src new.csv copies -o {out}")
      == refused("{out}: the output would overwrite an input")
    expect read_file(input) == before
  })
}

test "a source that isn't UTF-8 is refused, and left as it is" with scenarios {
  with_tool(() => {
    latin = concat([source_text, [0xa3]])
    write_file("page.src", latin)
    expect run_command("simplify page.src -o page.src")
      == unreadable(`"page.src": it isn't UTF-8 text`)
    expect read_file_bytes("page.src") == latin
  })
}

// ## Values

test "no condition is written on a value column, though it would be the shortest" with scenarios {
  with_tool(() => {
    top = "edition,$price\na,£5\nb,£5\nc,£7\nd,£7\n---\n"
    text = top + `{if edition in (a, b)}You get a bag.{end}`
    write_file("page.src", text)
    expect run_command("simplify page.src") == CommandResult { stdout: text }
  })
}

test "a condition on a value column is refused, in --where or in a source" with scenarios {
  with_tool(() => {
    top = "edition,$price\na,£5\nb,£7\n---\n"
    write_file("page.src", top + "Hi")
    expect run_command("retire page.src --where '$price = £5'")
      == refused("--where: a condition can't test the value column '$price'")
    write_file("older.src", top + `{if $price = £5}Hi{end}`)
    expect run_command("expand older.src a")
      == refused("older.src:5: a condition can't test the value column '$price'")
  })
}

test "expand fills in an edition's values" with scenarios {
  with_tool(() => {
    write_file(
      "page.src",
      """
        edition,format,$name,$price,$phone
        paper,print,Garden,£48,0800 111 222
        web,digital,\{end} & \{$price},"$1,200",
        ---
          \{$name}
        \{if format = print}
        Call \{$phone}.
        \{end}
        Pay \{$price}, not \{\{$price}.

        """,
    )
    expect run_command("expand page.src web")
      == CommandResult { stdout: "  \{end} & \{$price}\nPay $1,200, not \{$price}.\n" }
  })
}

test "every command refuses a source in which an edition reaches a blank value" with scenarios {
  command = each(
    "expand page.src uk",
    "publish page.src --into pages",
    "simplify page.src",
    "retire page.src ie",
    "add page.src new.csv copies",
    "set page.src '$phone' 1800 ie",
  )
  with_tool(() => {
    write_file("page.src", "edition,$phone\nuk,0800 111 222\nie,\n---\nCall \{$phone} for help.\n")
    expect run_command(command)
      == refused("page.src:5: 'ie' reaches this tag, but its $phone is blank")
  })
}

const priced_table = "edition,country,$price\ngarden-uk,uk,£5\ngarden-us,us,$6\n"
const priced_source = priced_table + "---\nSubscribe today. Pay \{$price}.\n"

test "values are brought into a source by folding its pages again, or by hand" with scenarios {
  with_tool(() => {
    write_file("page.src", garden_source)
    write_file("priced.csv", priced_table)
    expect run_command("publish page.src --into pages") == CommandResult {}
    expect run_command("fold priced.csv pages -o page.src") == CommandResult {}
    expect read_file("page.src") == priced_source

    by_hand = `Subscribe today. Pay {if country = uk}{$price}{else}{$price}{end}.`
    write_file("page.src", "{priced_table}---\n{by_hand}\n")
    expect run_command("simplify page.src") == CommandResult { stdout: priced_source }
  })
}

test "values are found in pages with another extension" with scenarios {
  values = page("edition,country,$price/uk,uk,£5/us,us,$6")
  with_tool(() => {
    write_file(
      "page.src",
      page(
        `edition,country/uk,uk/us,us/---/Subscribe today. {if country = uk}Pay £5.{else}Pay $6.{end}`
      ),
    )
    write_file("values.csv", values)
    expect run_command("publish page.src --into pages --extension html") == CommandResult {}
    expect run_command("fold values.csv pages --extension html")
      == CommandResult { stdout: values + page(`---/Subscribe today. Pay {$price}.`) }
  })
}

// ## Setting cells

const phones_table = """
  edition,title,country,region,$price,$phone
  garden-uk,garden,uk,eurpoe,£48,0800 111 222
  garden-ie,garden,ie,eurpoe,€60,1800 333 444
  yachts-uk,yachts,uk,eurpoe,£54,0800 111 222
  yachts-us,yachts,us,america,$70,1-800-555-0100

  """

const phones_source = phones_table + """
  ---
  A year costs \{$price}.
  \{if country in (uk,ie)}
    Call \{$phone} for help.
  \{else}
    Write to us for help.
  \{end}

  """

// Runs `set` on a source, to print it and then to save it.
fn expect_set(before: Str, arguments: Str, after: Str) {
  write_file("page.src", before)
  expect run_command("set page.src {arguments}") == CommandResult { stdout: after }
  expect read_file("page.src") == before
  expect run_command("set -o page.src page.src {arguments}") == CommandResult {}
  expect read_file("page.src") == after
}

fn expect_set_refused(before: Str, arguments: Str, message: Str) {
  write_file("page.src", before)
  expect run_command("set page.src {arguments} -o page.src") == refused(message)
  expect read_file("page.src") == before
}

test "set puts a value in the chosen rows, and changes nothing else" with scenarios {
  (arguments, after) = each(
    (
      "'$phone' '0800 999 000' --where 'country = uk'",
      phones_source.replace("0800 111 222", "0800 999 000"),
    ),
    (
      "'$price' ' £1,200 ' yachts garden-uk",
      phones_source.replace("£48", "$70").replace("£54", "$70").replace("$70", `"£1,200"`),
    ),
    ("region europe --where 'region = eurpoe'", phones_source.replace("eurpoe", "europe")),
    ("'$phone' '' yachts-us", phones_source.replace("1-800-555-0100", "")),
    ("'$price' £48 garden-uk", copy phones_source),
    (`'$price' '"Free"' garden-uk`, phones_source.replace("£48", `"""Free"""`)),
    ("'$price' -10% garden-uk", phones_source.replace("£48", "-10%")),
    ("region -- --- yachts-us", phones_source.replace("america", "---")),
  )
  with_tool(() => expect_set(phones_source, arguments, after))
}

test "set can choose every edition" with scenarios {
  with_tool(() => {
    write_file("page.src", phones_source)
    expect run_command("set page.src '$price' €65 garden --where 'title = yachts' -o page.src")
      == CommandResult {}
    expect run_command("expand page.src yachts-uk")
      == CommandResult { stdout: "A year costs €65.\n  Call 0800 111 222 for help.\n" }
  })
}

test "set writes the table anew, and the rest as it was written" with scenarios {
  body = "\r\n\{if  edition = a }A.\{if edition = b}Nobody.\{end}\{}\{end}\r\n---\n\{\{ A."
  with_tool(() => {
    expect_set(
      "\u{feff}edition , x\r\n\r\n\"a\", 1\r\nb,2\r\n --- \r\n{body}",
      "x 3 b",
      "edition,x\na,1\nb,3\n---\n{body}",
    )
    expect_set("edition,x\na,1\n---", "x 2 a", "edition,x\na,2\n---\n")
  })
}

test "set refuses a wrong column, value or choice" with scenarios {
  (arguments, message) = each(
    ("Region europe garden", "the table has no column 'Region'"),
    ("phone 0800 garden", "the table has no column 'phone'"),
    ("region 'eu\nrope' garden", "the value for 'region' has a line break or a control character"),
    ("region 'europe\r' garden", "the value for 'region' has a line break or a control character"),
    ("region '\u{1b}' garden", "the value for 'region' has a line break or a control character"),
    ("region europe", "name an edition or a title, or use --where"),
    ("region europe garden boats", "no edition or title is called 'boats'"),
    ("region europe --where region=europe", "--where: no edition has 'europe' as its region"),
    (
      "region europe --where 'title=garden and country=us'",
      "--where: no edition meets the condition",
    ),
    (
      "'$price' £5 --where '$price = £48'",
      "--where: a condition can't test the value column '$price'",
    ),
  )
  with_tool(() => expect_set_refused(phones_source, arguments, message))
}

test "set refuses the first column, whatever it's called" with scenarios {
  with_tool(
    () => expect_set_refused(
      phones_source.replace("edition,", "code,"),
      "code garden-gb garden-uk",
      "'code' names the editions, so it can't be set",
    )
  )
}

test "set refuses a blank value that an edition reaches, and gives the tag's line" with scenarios {
  blank = each("''", "' '")
  (gap, line) = each(("", 9), ("\n\n", 11))
  with_tool(
    () => expect_set_refused(
      gap + phones_source,
      "'$phone' {blank} yachts",
      "setting '$phone' would break line {line}: 'yachts-uk' reaches this tag, but its $phone is blank",
    )
  )
}

fn bag_source(countries: [Str; 3], condition: Str) -> Text {
  """
    edition,title,country,$price
    garden-uk,garden,{countries[0]},£48
    yachts-uk,yachts,{countries[1]},£54
    garden-ie,garden,{countries[2]},€60
    yachts-us,yachts,us,$70
    ---
    A year costs \{$price}.
    \{if {condition}}
    A canvas bag comes with your first issue.
    \{end}

    """
}

test "set corrects a misspelt country that a condition names" with scenarios {
  after = bag_source(["uk", "uk", "ie"], "country = uk")
  with_tool(() => {
    expect_set(
      bag_source(["ukk", "ukk", "ie"], "country = ukk"),
      "country uk --where 'country = ukk'",
      after,
    )
    expect_set(
      bag_source(["ukk", "uk", "ie"], "country in (ukk, uk)"),
      "country uk garden-uk",
      after,
    )
  })
}

test "an edition whose trait is set doesn't gain a passage" with scenarios {
  with_tool(() => {
    write_file("page.src", bag_source(["uk", "uk", "ie"], "country = uk"))
    expect run_command("set page.src country uk garden-ie -o page.src") == CommandResult {}
    expect run_command("expand page.src garden-ie")
      == CommandResult { stdout: "A year costs €60.\n" }
  })
}

test "setting a trait drops the branch that nobody reached, if it needs new conditions"
    with scenarios {
  top = page("edition,country,$price/a,uk,£5/b,uk,£5/c,us,$6/---")
  with_tool(
    () => expect_set(
      top + page(
        `{if country = uk}/Pay {$price} by cheque./{elif country = us}/Pay {$price} by check./`
          + `{else}/Pay by card./{end}`
      ),
      "country ie b",
      top.replace("b,uk", "b,ie")
        + page(`{if country = us}/Pay {$price} by check./{else}/Pay {$price} by cheque./{end}`),
    )
  )
}

test "an edition whose trait is set keeps its text, and reaches no blank value" with scenarios {
  arguments = each("us garden-uk", "gb yachts-uk", "uk garden-ie", "uk yachts-us")
  with_tool(() => {
    before = phones_source.replace("1-800-555-0100", "")
    write_file("page.src", before)
    expect run_command("set page.src country {arguments} -o page.src") == CommandResult {}
    expect read_file("page.src") is some(after)
      and reader.parse(after).tagged_copies() == reader.parse(before).tagged_copies()
  })
}

test "an edition whose trait is set keeps a value tag that reads like plain text" with scenarios {
  with_tool(
    () => expect_set(
      "edition,x,$price\na,1,£5\nb,1,£5\nc,2,£5\n---\n" + `{if x = 1}{$price}{else}£5{end}`,
      "x 2 b",
      "edition,x,$price\na,1,£5\nb,2,£5\nc,2,£5\n---\n" + `{if edition = c}£5{else}{$price}{end}`,
    )
  )
}

test "set takes a trait that a condition tests, if every edition keeps its text" with scenarios {
  with_tool(() => {
    expect_set(phones_source, "country usa yachts-us", phones_source.replace(",us,", ",usa,"))
    expect_set(
      phones_source,
      "country ie yachts-uk",
      phones_source.replace("yachts,uk", "yachts,ie"),
    )
    alike = `{if x = 1}A.{else}A.{end}`
    expect_set("edition,x\na,1\nb,2\n---\n{alike}", "x 1 b", "edition,x\na,1\nb,1\n---\n{alike}")
  })
}

// ## An old value that's left as plain text

fn warning(value: Str, names: Str) -> Text {
  "editions: warning: the old $price, '{value}', is still plain text in {names}\n"
}

const crossed_source = """
  edition,$price,$renewal
  a,£48,£50
  b,£40,£48
  ---
  \{if edition = b}
  \{$price}
  \{end}
  £48
  \{if edition = a}
  \{$renewal}
  \{end}

  """

test "set warns that an edition still has its old price" with scenarios {
  with_tool(() => {
    write_file("page.src", crossed_source)
    (after, stderr) = (crossed_source.replace("a,£48", "a,£52"), warning("£48", "'a'"))
    expect run_command("set page.src '$price' £52 a") == CommandResult { stdout: after, stderr }
    expect run_command("set page.src '$price' £52 a -o page.src") == CommandResult { stderr }
    expect read_file("page.src") == after
  })
}

test "set warns of an old price that has letters beside it" with scenarios {
  with_tool(() => {
    text = "edition,country,$price\ngarden-jp,jp,4800円\ngarden-uk,uk,£48\n---\n"
      + "\{if country = jp}\n年間4800円です。\n\{else}\nA year costs \{$price}.\n\{end}\n"
    write_file("page.src", text)
    expect run_command("set page.src '$price' 5200円 --where 'country = jp'") == CommandResult {
      stdout: text.replace("jp,4800円", "jp,5200円"),
      stderr: warning("4800円", "'garden-jp'"),
    }
  })
}

table Price | text: Str {
  blank     | ""
  four      | "4"
  pounds    | "£4"
  twice     | "4-4"
}

// A piece of a source, and what it shows. There, `$` stands for the price's tag, and `%` for that
// of a column whose cells are all 4.
table Bit | written: Str                  | shown: Str {
  four    | "4"                           | "4"
  pounds  | "£4"                          | "£4"
  split   | `£{if edition != last}4{end}` | "£4"
  dashed  | "-4"                          | "-4"
  stop    | "."                           | "."
  comma   | ","                           | ","
  digit   | "٣"                           | "٣"
  letter  | "年"                          | "年"
  price   | `{$price}`                    | "$"
  other   | `{$other}`                    | "%"
}

type Bits = List<Bit> where it.size <= 5

data Offer { bits: Bits, price: Price, is_chosen: Bool }

// Tries the value at each character of the page. A match has to lie wholly outside the value tags,
// and can't have a digit beside it, or a `.` or `,` with a digit beyond.
fn shows_plainly(value: Str, page: Str, price: Str) -> Bool {
  shown = page.replace("$", price).replace("%", "4").char_list()
  plain = page.replace("$", "$".repeat(price.char_count())).char_list()
  wanted = value.char_list()
  any start in 0..=plain.size - wanted.size {
    end = start + wanted.size
    plain[start..end] == wanted
      and [(start - 1, start - 2), (end, end + 1)].all(((beside, beyond)) => {
        at = if shown.get(beside) is some('.' | ',') { beyond } else { beside }
        shown.get(at) is not some('4' | '٣')
      })
  }
}

test "set names just the editions that show an old value as plain text" (
  offers: [Offer; 12],
  price: Price,
) with scenarios {
  var top = "edition,$price,$other\n", body = "", chosen = "last", names = Map<Text, List<Text>>()
  for row, offer in offers {
    // No edition may reach a blank value.
    bits = offer.bits.filter(bit => bit is not :price or not [offer.price, price].has(:blank))
    top.add("e{row},{offer.price.text},4\n")
    body.add("\{if edition = e{row}}{bits.map(it => it.written).join("")}\{end}")
    if not offer.is_chosen { continue }
    chosen.add(" e{row}")
    if offer.price is not :blank
        and offer.price != price
        and shows_plainly(offer.price.text, bits.map(it => it.shown).join(""), price.text) {
      names.get_or_insert(offer.price.text, []).push("'e{row}'")
    }
  }

  on_empty_machine(() => {
    write_file("page.src", "{top}last,,4\n---\n{body}")
    expect run_command("set page.src '$price' '{price.text}' {chosen} -o page.src")
      == CommandResult { stderr: names.map((value, it) => warning(value, it.join(", "))).join("") }
  })
}

test "set doesn't warn of a trait, or of a change that wasn't saved" with scenarios {
  with_tool(() => {
    expect_set("edition,x\na,uk\n---\nuk", "x gb a", "edition,x\na,gb\n---\nuk")
    write_file("page.src", crossed_source)
    expect run_command("set page.src '$price' £52 a -o missing/page.src")
      == unreadable(`"missing/page.src": no such file or folder`)
  })
}
