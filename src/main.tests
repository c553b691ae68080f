// The tests here and in commands/ run the real main on a simulated machine. This file has what they
// share, and the tests that are about more than one command.
import server/scenarios {
  CommandResult, read_file, read_file_bytes, run_command, start_command, write_file,
}
import ./helpers { page }

pub const table_text = """
  edition,title,country
  garden-uk,garden,uk
  garden-us,garden,us
  yachts-uk,yachts,uk

  """

pub const source_text = table_text + """
  ---
  Subscribe today. \{if country = us}Pay $6.\{else}Pay £5.\{end}
  \{if title = yachts}
  Ahoy!
  \{end}

  """

pub const copies: List<(Text, Text)> = [
  ("garden-uk", "Subscribe today. Pay £5.\n"),
  ("garden-us", "Subscribe today. Pay $6.\n"),
  ("yachts-uk", "Subscribe today. Pay £5.\nAhoy!\n"),
]

pub const garden_source = """
  edition,title,country
  garden-uk,garden,uk
  garden-us,garden,us
  ---
  Subscribe today. \{if country = uk}Pay £5.\{else}Pay $6.\{end}

  """

pub const listed_source = source_text.replace("country = us", "edition = garden-us")

pub fn on_empty_machine(scene: fn()) { scenarios.run(main, autostart: false, scene) }

pub fn with_tool(scene: fn()) {
  on_empty_machine(() => {
    write_file("page.src", source_text)
    write_file("editions.csv", table_text)
    write_file("new.csv", "edition,title,country\ngarden-ie,garden,ie\n")
    write_file("copies/garden-ie.txt", "Subscribe today. Pay €5.\n")
    for (name, text) in copies { write_file("copies/{name}.txt", text) }
    scene()
  })
}

pub fn refused(message: Str) -> CommandResult {
  CommandResult { exit_code: 1, stderr: "editions: {message}\n" }
}

pub fn unreadable(message: Str) -> CommandResult {
  CommandResult { ..refused(message), exit_code: 2 }
}

test "fold prints or saves a source" with scenarios {
  with_tool(() => {
    expect run_command("fold editions.csv copies") == CommandResult { stdout: source_text }
    expect run_command("fold editions.csv copies -o new.src") == CommandResult {}
    expect read_file("new.src") == source_text
  })
}

test "fold refuses bad input, and never writes over a table or a copy" with scenarios {
  with_tool(() => {
    for input in ["editions.csv", "copies/garden-us.txt"] {
      expect run_command("fold editions.csv copies -o {input}")
        == refused("{input}: the output would overwrite an input")
    }

    write_file("twice.csv", "edition\na\na\n")
    expect run_command("fold twice.csv copies")
      == refused("twice.csv:3: two editions are called 'a'")
    expect run_command("fold editions.csv copies --extension html")
      == unreadable(`"copies/garden-uk.html": no such file or folder`)
    write_file("copies/garden-us.txt", [0xa3, '5'])
    expect run_command("fold editions.csv copies -o page.src")
      == unreadable(`"copies/garden-us.txt": it isn't UTF-8 text`)
    expect read_file("page.src") == source_text
  })
}

test "expand prints or saves one edition" with scenarios {
  with_tool(() => {
    for (name, text) in copies {
      expect run_command("expand page.src {name}") == CommandResult { stdout: text }
      expect run_command("expand page.src {name} -o page") == CommandResult {}
      expect read_file("page") == text
    }
  })
}

test "expand drops a line that has only an empty tag, unless that's beside another" with scenarios {
  with_tool(() => {
    write_file(
      "page.src",
      page(
        `edition,country/uk,uk/us,us/---/`
          + `A./  {}/{if country = uk}{}/B./{end}/p {{ color: green }`
      ),
    )
    expect run_command("expand page.src uk")
      == CommandResult { stdout: page(`A.//B./p { color: green }`) }
  })
}

test "expand and publish never write over the source" with scenarios {
  with_tool(() => {
    write_file("yachts-uk.txt", source_text)
    expect run_command("expand page.src garden-uk -o ./page.src")
      == refused("./page.src: the output would overwrite an input")
    expect run_command("publish yachts-uk.txt --into .")
      == refused("./yachts-uk.txt: the output would overwrite an input")
    expect read_file("page.src") == source_text and read_file("garden-uk.txt") is none
  })
}

test "a mistake in the input exits with 1, and a file that can't be read with 2" with scenarios {
  with_tool(() => {
    write_file("broken.src", table_text + "---\n\{end}")
    expect run_command("expand page.src x") == refused("no edition is called 'x'")
    expect run_command("expand broken.src garden-uk")
      == refused(`broken.src:6: this tag has no {if} before it`)
    expect run_command("expand x garden-uk") == unreadable(`"x": no such file or folder`)
    expect run_command("publish page.src --into x --extension .html").exit_code == 2
  })
}

test "a reader that goes away ends the tool with 141" with scenarios {
  with_tool(() => {
    process = start_command("expand page.src garden-uk")
    process.close_output()
    expect process.wait_for_exit(1m) == 141
  })
}

test "retire takes a title, an edition or a condition" with scenarios {
  choice = each("yachts", "yachts-uk", "--where 'title != garden'", "yachts yachts-uk")
  with_tool(() => {
    expect run_command("retire page.src {choice}") == CommandResult { stdout: garden_source }
    expect read_file("page.src") == source_text
    expect run_command("retire page.src {choice} -o page.src") == CommandResult {}
    expect read_file("page.src") == garden_source
  })
}

test "retire keeps the parts of a sentence that are shared by hand" with scenarios {
  with_tool(() => {
    write_file(
      "page.src",
      page(
        "edition,country/uk,uk/us,us/ie,ie/---/"
          + `Pay {if country = uk}£5{elif country = us}$6{else}€5{end} a year.`
      ),
    )
    after = page(`edition,country/uk,uk/us,us/---/Pay {if country = uk}£5{else}$6{end} a year.`)
    expect run_command("retire page.src --where 'country = ie'") == CommandResult { stdout: after }
  })
}

test "retire refuses what's unknown, unclear or everything" with scenarios {
  (choice, message) = each(
    ("", "name an edition or a title, or use --where"),
    ("yachts boats", "no edition or title is called 'boats'"),
    ("yachts garden", "that would retire every edition"),
    ("--where country=fr", "--where: no edition has 'fr' as its country"),
    ("--where 'title=yachts and country=us'", "--where: no edition meets the condition"),
  )
  with_tool(() => {
    expect run_command("retire page.src {choice} -o page.src") == refused(message)
    expect read_file("page.src") == source_text
  })
}

test "an option that's given twice is refused" with scenarios {
  (command, option) = each(
    ("retire page.src --where title=yachts --where country=uk -o page.src", "--where"),
    ("retire page.src yachts -o other.src -o page.src", "--out"),
  )
  with_tool(() => {
    expect run_command(command) == unreadable("{option} was given twice (see --help)")
    expect read_file("page.src") == source_text
  })
}

test "a name that's both an edition and a title has to mean one thing" with scenarios {
  with_tool(() => {
    write_file("both.src", "edition,title\na,a\na-us,a\nb,b\n---\nHi")
    expect run_command("retire both.src a")
      == refused("'a' is both an edition and a title, so say which with --where")
    expect run_command("retire both.src b").stdout == "edition,title\na,a\na-us,a\n---\nHi"
  })
}

test "retire finds a title under a heading in any case, and works without one" with scenarios {
  with_tool(() => {
    write_file("titled.src", "edition,x,Title\na,t,u\nb,u,t\n---\nHi")
    expect run_command("retire titled.src t").stdout == "edition,x,Title\na,t,u\n---\nHi"
    write_file("plain.src", "edition,x\na,b\nb,t\n---\nHi")
    expect run_command("retire plain.src b").stdout == "edition,x\na,b\n---\nHi"
    expect run_command("retire plain.src t") == refused("no edition or title is called 't'")
  })
}

test "an empty name isn't the title of the editions that have none" with scenarios {
  with_tool(() => {
    write_file("blank.src", "edition,title\na,\nb,t\nc,\n---\nHi")
    expect run_command("retire blank.src ''") == refused("no edition or title is called ''")
    expect run_command(`retire blank.src --where 'title = ""'`).stdout
      == "edition,title\nb,t\n---\nHi"
  })
}

test "simplify rewrites a list as a test on a trait" with scenarios {
  with_tool(() => {
    write_file("listed.src", listed_source)
    expect run_command("simplify listed.src") == CommandResult { stdout: source_text }
  })
}

test "simplify drops text that no edition reaches, without a warning" with scenarios {
  top = page("edition,country/a,uk/b,us/c,uk/---/Subscribe today.")
  with_tool(() => {
    write_file(
      "page.src",
      top + page(
        `{if edition in (a, c)}/VAT is included./  {if edition = b}/Tax is extra./  {end}/{end}`
      ),
    )
    expect run_command("simplify page.src")
      == CommandResult { stdout: top + page(`{if country = uk}/VAT is included./{end}`) }
  })
}

test "add takes new editions, whatever the order of their traits" with scenarios {
  with_tool(() => {
    write_file("garden.src", garden_source)
    write_file("yachts.csv", "edition,country,title\nyachts-uk,uk,yachts\n")
    expect run_command("add garden.src yachts.csv copies") == CommandResult { stdout: source_text }
    expect run_command("add garden.src yachts.csv copies -o garden.src") == CommandResult {}
    expect read_file("garden.src") == source_text
  })
}

test "add refuses a name that's taken, and other columns" with scenarios {
  with_tool(() => {
    expect run_command("add page.src editions.csv copies -o page.src")
      == refused("editions.csv: the source already has an edition called 'garden-uk'")
    write_file(
      "other.csv",
      each("edition,title\ngarden-ie,a\n", "title,edition,country\ngarden-ie,a,b\n"),
    )
    expect run_command("add page.src other.csv copies -o page.src")
      == refused("other.csv: the table needs the source's columns: edition, title, country")
    expect read_file("page.src") == source_text
  })
}

test "add never writes over its table or a copy, however the output is spelled" with scenarios {
  input = each("new.csv", "copies/garden-ie.txt")
  out = each("", "./", "copies/../") + input
  with_tool(() => {
    before = read_file(input)
    expect run_command("add page.src new.csv copies -o {out}")
      == refused("{out}: the output would overwrite an input")
    expect read_file(input) == before
  })
}

test "a source that isn't UTF-8 is refused, and left as it is" with scenarios {
  with_tool(() => {
    latin = concat([source_text, [0xa3]])
    write_file("page.src", latin)
    expect run_command("simplify page.src -o page.src")
      == unreadable(`"page.src": it isn't UTF-8 text`)
    expect read_file_bytes("page.src") == latin
  })
}

// ## Values

test "no condition is written on a value column, though it would be the shortest" with scenarios {
  with_tool(() => {
    top = "edition,$price\na,£5\nb,£5\nc,£7\nd,£7\n---\n"
    text = top + `{if edition in (a, b)}You get a bag.{end}`
    write_file("page.src", text)
    expect run_command("simplify page.src") == CommandResult { stdout: text }
  })
}

test "a condition on a value column is refused, in --where or in a source" with scenarios {
  with_tool(() => {
    top = "edition,$price\na,£5\nb,£7\n---\n"
    write_file("page.src", top + "Hi")
    expect run_command("retire page.src --where '$price = £5'")
      == refused("--where: a condition can't test the value column '$price'")
    write_file("older.src", top + `{if $price = £5}Hi{end}`)
    expect run_command("expand older.src a")
      == refused("older.src:5: a condition can't test the value column '$price'")
  })
}

test "expand fills in an edition's values" with scenarios {
  with_tool(() => {
    write_file(
      "page.src",
      """
        edition,format,$name,$price,$phone
        paper,print,Garden,£48,0800 111 222
        web,digital,\{end} & \{$price},"$1,200",
        ---
          \{$name}
        \{if format = print}
        Call \{$phone}.
        \{end}
        Pay \{$price}, not \{\{$price}.

        """,
    )
    expect run_command("expand page.src web")
      == CommandResult { stdout: "  \{end} & \{$price}\nPay $1,200, not \{$price}.\n" }
  })
}

test "every command refuses a source in which an edition reaches a blank value" with scenarios {
  command = each(
    "expand page.src uk",
    "publish page.src --into pages",
    "simplify page.src",
    "retire page.src ie",
    "add page.src new.csv copies",
    "set page.src '$phone' 1800 ie",
  )
  with_tool(() => {
    write_file("page.src", "edition,$phone\nuk,0800 111 222\nie,\n---\nCall \{$phone} for help.\n")
    expect run_command(command)
      == refused("page.src:5: 'ie' reaches this tag, but its $phone is blank")
  })
}

const priced_table = "edition,country,$price\ngarden-uk,uk,£5\ngarden-us,us,$6\n"
const priced_source = priced_table + "---\nSubscribe today. Pay \{$price}.\n"

test "values are brought into a source by folding its pages again, or by hand" with scenarios {
  with_tool(() => {
    write_file("page.src", garden_source)
    write_file("priced.csv", priced_table)
    expect run_command("publish page.src --into pages") == CommandResult {}
    expect run_command("fold priced.csv pages -o page.src") == CommandResult {}
    expect read_file("page.src") == priced_source

    by_hand = `Subscribe today. Pay {if country = uk}{$price}{else}{$price}{end}.`
    write_file("page.src", "{priced_table}---\n{by_hand}\n")
    expect run_command("simplify page.src") == CommandResult { stdout: priced_source }
  })
}

test "values are found in pages with another extension" with scenarios {
  values = page("edition,country,$price/uk,uk,£5/us,us,$6")
  with_tool(() => {
    write_file(
      "page.src",
      page(
        `edition,country/uk,uk/us,us/---/Subscribe today. {if country = uk}Pay £5.{else}Pay $6.{end}`
      ),
    )
    write_file("values.csv", values)
    expect run_command("publish page.src --into pages --extension html") == CommandResult {}
    expect run_command("fold values.csv pages --extension html")
      == CommandResult { stdout: values + page(`---/Subscribe today. Pay {$price}.`) }
  })
}
