// Setting values and traits.
import server/scenarios { CommandResult, read_file, run_command, write_file }
import ../helpers { page }
import ../main { refused, with_tool }
import ../reader

const phones_table = """
  edition,title,country,region,$price,$phone
  garden-uk,garden,uk,eurpoe,£48,0800 111 222
  garden-ie,garden,ie,eurpoe,€60,1800 333 444
  yachts-uk,yachts,uk,eurpoe,£54,0800 111 222
  yachts-us,yachts,us,america,$70,1-800-555-0100

  """

const phones_source = phones_table + """
  ---
  A year costs \{$price}.
  \{if country in (uk,ie)}
    Call \{$phone} for help.
  \{else}
    Write to us for help.
  \{end}

  """

// Runs `set` on a source, to print it and then to save it.
pub fn expect_set(before: Str, arguments: Str, after: Str) {
  write_file("page.src", before)
  expect run_command("set page.src {arguments}") == CommandResult { stdout: after }
  expect read_file("page.src") == before
  expect run_command("set -o page.src page.src {arguments}") == CommandResult {}
  expect read_file("page.src") == after
}

fn expect_set_refused(before: Str, arguments: Str, message: Str) {
  write_file("page.src", before)
  expect run_command("set page.src {arguments} -o page.src") == refused(message)
  expect read_file("page.src") == before
}

test "set puts a value in the chosen rows, and changes nothing else" with scenarios {
  (arguments, after) = each(
    (
      "'$phone' '0800 999 000' --where 'country = uk'",
      phones_source.replace("0800 111 222", "0800 999 000"),
    ),
    (
      "'$price' ' £1,200 ' yachts garden-uk",
      phones_source.replace("£48", "$70").replace("£54", "$70").replace("$70", `"£1,200"`),
    ),
    ("region europe --where 'region = eurpoe'", phones_source.replace("eurpoe", "europe")),
    ("'$phone' '' yachts-us", phones_source.replace("1-800-555-0100", "")),
    ("'$price' £48 garden-uk", copy phones_source),
    (`'$price' '"Free"' garden-uk`, phones_source.replace("£48", `"""Free"""`)),
    ("'$price' -10% garden-uk", phones_source.replace("£48", "-10%")),
    ("region -- --- yachts-us", phones_source.replace("america", "---")),
  )
  with_tool(() => expect_set(phones_source, arguments, after))
}

test "set can choose every edition" with scenarios {
  with_tool(() => {
    write_file("page.src", phones_source)
    expect run_command("set page.src '$price' €65 garden --where 'title = yachts' -o page.src")
      == CommandResult {}
    expect run_command("expand page.src yachts-uk")
      == CommandResult { stdout: "A year costs €65.\n  Call 0800 111 222 for help.\n" }
  })
}

test "set writes the table anew, and the rest as it was written" with scenarios {
  body = "\r\n\{if  edition = a }A.\{if edition = b}Nobody.\{end}\{}\{end}\r\n---\n\{\{ A."
  with_tool(() => {
    expect_set(
      "\u{feff}edition , x\r\n\r\n\"a\", 1\r\nb,2\r\n --- \r\n{body}",
      "x 3 b",
      "edition,x\na,1\nb,3\n---\n{body}",
    )
    expect_set("edition,x\na,1\n---", "x 2 a", "edition,x\na,2\n---\n")
  })
}

test "set refuses a wrong column, value or choice" with scenarios {
  (arguments, message) = each(
    ("Region europe garden", "the table has no column 'Region'"),
    ("phone 0800 garden", "the table has no column 'phone'"),
    ("region 'eu\nrope' garden", "the value for 'region' has a line break or a control character"),
    ("region 'europe\r' garden", "the value for 'region' has a line break or a control character"),
    ("region '\u{1b}' garden", "the value for 'region' has a line break or a control character"),
    ("region europe", "name an edition or a title, or use --where"),
    ("region europe garden boats", "no edition or title is called 'boats'"),
    ("region europe --where region=europe", "--where: no edition has 'europe' as its region"),
    (
      "region europe --where 'title=garden and country=us'",
      "--where: no edition meets the condition",
    ),
    (
      "'$price' £5 --where '$price = £48'",
      "--where: a condition can't test the value column '$price'",
    ),
  )
  with_tool(() => expect_set_refused(phones_source, arguments, message))
}

test "set refuses the first column, whatever it's called" with scenarios {
  with_tool(
    () => expect_set_refused(
      phones_source.replace("edition,", "code,"),
      "code garden-gb garden-uk",
      "'code' names the editions, so it can't be set",
    )
  )
}

test "set refuses a blank value that an edition reaches, and gives the tag's line" with scenarios {
  blank = each("''", "' '")
  (gap, line) = each(("", 9), ("\n\n", 11))
  with_tool(
    () => expect_set_refused(
      gap + phones_source,
      "'$phone' {blank} yachts",
      "setting '$phone' would break line {line}: 'yachts-uk' reaches this tag, but its $phone is blank",
    )
  )
}

fn bag_source(countries: [Str; 3], condition: Str) -> Text {
  """
    edition,title,country,$price
    garden-uk,garden,{countries[0]},£48
    yachts-uk,yachts,{countries[1]},£54
    garden-ie,garden,{countries[2]},€60
    yachts-us,yachts,us,$70
    ---
    A year costs \{$price}.
    \{if {condition}}
    A canvas bag comes with your first issue.
    \{end}

    """
}

test "set corrects a misspelt country that a condition names" with scenarios {
  after = bag_source(["uk", "uk", "ie"], "country = uk")
  with_tool(() => {
    expect_set(
      bag_source(["ukk", "ukk", "ie"], "country = ukk"),
      "country uk --where 'country = ukk'",
      after,
    )
    expect_set(
      bag_source(["ukk", "uk", "ie"], "country in (ukk, uk)"),
      "country uk garden-uk",
      after,
    )
  })
}

test "an edition whose trait is set doesn't gain a passage" with scenarios {
  with_tool(() => {
    write_file("page.src", bag_source(["uk", "uk", "ie"], "country = uk"))
    expect run_command("set page.src country uk garden-ie -o page.src") == CommandResult {}
    expect run_command("expand page.src garden-ie")
      == CommandResult { stdout: "A year costs €60.\n" }
  })
}

test "setting a trait drops the branch that nobody reached, if it needs new conditions"
    with scenarios {
  top = page("edition,country,$price/a,uk,£5/b,uk,£5/c,us,$6/---")
  with_tool(
    () => expect_set(
      top + page(
        `{if country = uk}/Pay {$price} by cheque./{elif country = us}/Pay {$price} by check./`
          + `{else}/Pay by card./{end}`
      ),
      "country ie b",
      top.replace("b,uk", "b,ie")
        + page(`{if country = us}/Pay {$price} by check./{else}/Pay {$price} by cheque./{end}`),
    )
  )
}

test "an edition whose trait is set keeps its text, and reaches no blank value" with scenarios {
  arguments = each("us garden-uk", "gb yachts-uk", "uk garden-ie", "uk yachts-us")
  with_tool(() => {
    before = phones_source.replace("1-800-555-0100", "")
    write_file("page.src", before)
    expect run_command("set page.src country {arguments} -o page.src") == CommandResult {}
    expect read_file("page.src") is some(after)
      and reader.parse(after).tagged_copies() == reader.parse(before).tagged_copies()
  })
}

test "an edition whose trait is set keeps a value tag that reads like plain text" with scenarios {
  with_tool(
    () => expect_set(
      "edition,x,$price\na,1,£5\nb,1,£5\nc,2,£5\n---\n" + `{if x = 1}{$price}{else}£5{end}`,
      "x 2 b",
      "edition,x,$price\na,1,£5\nb,2,£5\nc,2,£5\n---\n" + `{if edition = c}£5{else}{$price}{end}`,
    )
  )
}

test "set takes a trait that a condition tests, if every edition keeps its text" with scenarios {
  with_tool(() => {
    expect_set(phones_source, "country usa yachts-us", phones_source.replace(",us,", ",usa,"))
    expect_set(
      phones_source,
      "country ie yachts-uk",
      phones_source.replace("yachts,uk", "yachts,ie"),
    )
    alike = `{if x = 1}A.{else}A.{end}`
    expect_set("edition,x\na,1\nb,2\n---\n{alike}", "x 1 b", "edition,x\na,1\nb,1\n---\n{alike}")
  })
}
