// Taking in copies, by `fold` and `add`.
import server/scenarios { CommandResult, read_file, run_command, write_file }
import ../helpers { page }
import ../main { garden_source, refused, source_text, unreadable, with_tool }

test "fold prints or saves a source" with scenarios {
  with_tool(() => {
    expect run_command("fold editions.csv copies") == CommandResult { stdout: source_text }
    expect run_command("fold editions.csv copies -o new.src") == CommandResult {}
    expect read_file("new.src") == source_text
  })
}

test "fold refuses bad input, and never writes over a table or a copy" with scenarios {
  with_tool(() => {
    for input in ["editions.csv", "copies/garden-us.txt"] {
      expect run_command("fold editions.csv copies -o {input}")
        == refused("{input}: the output would overwrite an input")
    }

    write_file("twice.csv", "edition\na\na\n")
    expect run_command("fold twice.csv copies")
      == refused("twice.csv:3: two editions are called 'a'")
    expect run_command("fold editions.csv copies --extension html")
      == unreadable(`"copies/garden-uk.html": no such file or folder`)
    write_file("copies/garden-us.txt", [0xa3, '5'])
    expect run_command("fold editions.csv copies -o page.src")
      == unreadable(`"copies/garden-us.txt": it isn't UTF-8 text`)
    expect read_file("page.src") == source_text
  })
}

test "add takes new editions, whatever the order of their traits" with scenarios {
  with_tool(() => {
    write_file("garden.src", garden_source)
    write_file("yachts.csv", "edition,country,title\nyachts-uk,uk,yachts\n")
    expect run_command("add garden.src yachts.csv copies") == CommandResult { stdout: source_text }
    expect run_command("add garden.src yachts.csv copies -o garden.src") == CommandResult {}
    expect read_file("garden.src") == source_text
  })
}

test "add refuses a name that's taken, and other columns" with scenarios {
  with_tool(() => {
    expect run_command("add page.src editions.csv copies -o page.src")
      == refused("editions.csv: the source already has an edition called 'garden-uk'")
    write_file(
      "other.csv",
      each("edition,title\ngarden-ie,a\n", "title,edition,country\ngarden-ie,a,b\n"),
    )
    expect run_command("add page.src other.csv copies -o page.src")
      == refused("other.csv: the table needs the source's columns: edition, title, country")
    expect read_file("page.src") == source_text
  })
}

test "add never writes over its table or a copy, however the output is spelled" with scenarios {
  input = each("new.csv", "copies/garden-ie.txt")
  out = each("", "./", "copies/../") + input
  with_tool(() => {
    before = read_file(input)
    expect run_command("add page.src new.csv copies -o {out}")
      == refused("{out}: the output would overwrite an input")
    expect read_file(input) == before
  })
}

// ## Values

const priced_table = "edition,country,$price\ngarden-uk,uk,£5\ngarden-us,us,$6\n"
const priced_source = priced_table + "---\nSubscribe today. Pay \{$price}.\n"

test "values are brought into a source by folding its pages again, or by hand" with scenarios {
  with_tool(() => {
    write_file("page.src", garden_source)
    write_file("priced.csv", priced_table)
    expect run_command("publish page.src --into pages") == CommandResult {}
    expect run_command("fold priced.csv pages -o page.src") == CommandResult {}
    expect read_file("page.src") == priced_source

    by_hand = `Subscribe today. Pay {if country = uk}{$price}{else}{$price}{end}.`
    write_file("page.src", "{priced_table}---\n{by_hand}\n")
    expect run_command("simplify page.src") == CommandResult { stdout: priced_source }
  })
}

test "values are found in pages with another extension" with scenarios {
  values = page("edition,country,$price/uk,uk,£5/us,us,$6")
  with_tool(() => {
    write_file(
      "page.src",
      page(
        `edition,country/uk,uk/us,us/---/Subscribe today. {if country = uk}Pay £5.{else}Pay $6.{end}`
      ),
    )
    write_file("values.csv", values)
    expect run_command("publish page.src --into pages --extension html") == CommandResult {}
    expect run_command("fold values.csv pages --extension html")
      == CommandResult { stdout: values + page(`---/Subscribe today. Pay {$price}.`) }
  })
}
