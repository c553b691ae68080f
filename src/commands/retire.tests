// Writing a source again, by `retire` and `simplify`.
import server/scenarios { CommandResult, read_file, run_command, write_file }
import ../helpers { page }
import ../main { garden_source, listed_source, refused, source_text, with_tool }

test "retire takes a title, an edition or a condition" with scenarios {
  choice = each("yachts", "yachts-uk", "--where 'title != garden'", "yachts yachts-uk")
  with_tool(() => {
    expect run_command("retire page.src {choice}") == CommandResult { stdout: garden_source }
    expect read_file("page.src") == source_text
    expect run_command("retire page.src {choice} -o page.src") == CommandResult {}
    expect read_file("page.src") == garden_source
  })
}

test "retire keeps the parts of a sentence that are shared by hand" with scenarios {
  with_tool(() => {
    write_file(
      "page.src",
      page(
        "edition,country/uk,uk/us,us/ie,ie/---/"
          + `Pay {if country = uk}£5{elif country = us}$6{else}€5{end} a year.`
      ),
    )
    after = page(`edition,country/uk,uk/us,us/---/Pay {if country = uk}£5{else}$6{end} a year.`)
    expect run_command("retire page.src --where 'country = ie'") == CommandResult { stdout: after }
  })
}

test "retire refuses what's unknown, unclear or everything" with scenarios {
  (choice, message) = each(
    ("", "name an edition or a title, or use --where"),
    ("yachts boats", "no edition or title is called 'boats'"),
    ("yachts garden", "that would retire every edition"),
    ("--where country=fr", "--where: no edition has 'fr' as its country"),
    ("--where 'title=yachts and country=us'", "--where: no edition meets the condition"),
  )
  with_tool(() => {
    expect run_command("retire page.src {choice} -o page.src") == refused(message)
    expect read_file("page.src") == source_text
  })
}

test "a name that's both an edition and a title has to mean one thing" with scenarios {
  with_tool(() => {
    write_file("both.src", "edition,title\na,a\na-us,a\nb,b\n---\nHi")
    expect run_command("retire both.src a")
      == refused("'a' is both an edition and a title, so say which with --where")
    expect run_command("retire both.src b").stdout == "edition,title\na,a\na-us,a\n---\nHi"
  })
}

test "retire finds a title under a heading in any case, and works without one" with scenarios {
  with_tool(() => {
    write_file("titled.src", "edition,x,Title\na,t,u\nb,u,t\n---\nHi")
    expect run_command("retire titled.src t").stdout == "edition,x,Title\na,t,u\n---\nHi"
    write_file("plain.src", "edition,x\na,b\nb,t\n---\nHi")
    expect run_command("retire plain.src b").stdout == "edition,x\na,b\n---\nHi"
    expect run_command("retire plain.src t") == refused("no edition or title is called 't'")
  })
}

test "an empty name isn't the title of the editions that have none" with scenarios {
  with_tool(() => {
    write_file("blank.src", "edition,title\na,\nb,t\nc,\n---\nHi")
    expect run_command("retire blank.src ''") == refused("no edition or title is called ''")
    expect run_command(`retire blank.src --where 'title = ""'`).stdout
      == "edition,title\nb,t\n---\nHi"
  })
}

// ## Simplifying

test "simplify rewrites a list as a test on a trait" with scenarios {
  with_tool(() => {
    write_file("listed.src", listed_source)
    expect run_command("simplify listed.src") == CommandResult { stdout: source_text }
  })
}

test "simplify drops text that no edition reaches, without a warning" with scenarios {
  top = page("edition,country/a,uk/b,us/c,uk/---/Subscribe today.")
  with_tool(() => {
    write_file(
      "page.src",
      top + page(
        `{if edition in (a, c)}/VAT is included./  {if edition = b}/Tax is extra./  {end}/{end}`
      ),
    )
    expect run_command("simplify page.src")
      == CommandResult { stdout: top + page(`{if country = uk}/VAT is included./{end}`) }
  })
}

test "no condition is written on a value column, though it would be the shortest" with scenarios {
  with_tool(() => {
    top = "edition,$price\na,£5\nb,£5\nc,£7\nd,£7\n---\n"
    text = top + `{if edition in (a, b)}You get a bag.{end}`
    write_file("page.src", text)
    expect run_command("simplify page.src") == CommandResult { stdout: text }
  })
}
