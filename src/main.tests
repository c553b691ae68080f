// These tests run the real main on a simulated machine.
import server/scenarios { CommandResult, read_file, run_command, start_command, write_file }

const table_text = """
  edition,title,country
  garden-uk,garden,uk
  garden-us,garden,us
  yachts-uk,yachts,uk

  """

const source_text = table_text + """
  ---
  Subscribe today. \{if country = us}Pay $6.\{else}Pay £5.\{end}
  \{if title = yachts}
  Ahoy!
  \{end}

  """

const copies: List<(Text, Text)> = [
  ("garden-uk", "Subscribe today. Pay £5.\n"),
  ("garden-us", "Subscribe today. Pay $6.\n"),
  ("yachts-uk", "Subscribe today. Pay £5.\nAhoy!\n"),
]

fn with_tool(scene: fn()) {
  scenarios.run(main, autostart: false, () => {
    write_file("page.src", source_text)
    write_file("editions.csv", table_text)
    for (name, text) in copies { write_file("copies/{name}.txt", text) }
    scene()
  })
}

fn refused(message: Str) -> CommandResult {
  CommandResult { exit_code: 1, stderr: "editions: {message}\n" }
}

fn unreadable(message: Str) -> CommandResult { CommandResult { ..refused(message), exit_code: 2 } }

test "fold prints or saves a source" with scenarios {
  with_tool(() => {
    expect run_command("fold editions.csv copies") == CommandResult { stdout: source_text }
    expect run_command("fold editions.csv copies -o new.src") == CommandResult {}
    expect read_file("new.src") == source_text
  })
}

test "fold refuses bad input, and never writes over a table or a copy" with scenarios {
  with_tool(() => {
    for input in ["editions.csv", "copies/garden-us.txt"] {
      expect run_command("fold editions.csv copies -o {input}")
        == refused("{input}: the output would overwrite an input")
    }

    write_file("twice.csv", "edition\na\na\n")
    expect run_command("fold twice.csv copies")
      == refused("twice.csv:3: two editions are called 'a'")
    expect run_command("fold editions.csv copies --extension html")
      == unreadable(`"copies/garden-uk.html": no such file or folder`)
    write_file("copies/garden-us.txt", [0xa3, '5'])
    expect run_command("fold editions.csv copies -o page.src")
      == unreadable(`"copies/garden-us.txt": it isn't UTF-8 text`)
    expect read_file("page.src") == source_text
  })
}

test "expand prints or saves one edition" with scenarios {
  with_tool(() => {
    for (name, text) in copies {
      expect run_command("expand page.src {name}") == CommandResult { stdout: text }
      expect run_command("expand page.src {name} -o page") == CommandResult {}
      expect read_file("page") == text
    }
  })
}

test "publish writes every edition" with scenarios {
  with_tool(() => {
    expect run_command("publish page.src --into site/pages --extension html") == CommandResult {}
    for (name, text) in copies { expect read_file("site/pages/{name}.html") == text }
  })
}

test "expand and publish never write over the source" with scenarios {
  with_tool(() => {
    write_file("yachts-uk.txt", source_text)
    expect run_command("expand page.src garden-uk -o ./page.src")
      == refused("./page.src: the output would overwrite an input")
    expect run_command("publish yachts-uk.txt --into .")
      == refused("./yachts-uk.txt: the output would overwrite an input")
    expect read_file("page.src") == source_text and read_file("garden-uk.txt") is none
  })
}

test "a mistake in the input exits with 1, and a file that can't be read with 2" with scenarios {
  with_tool(() => {
    write_file("broken.src", table_text + "---\n\{end}")
    expect run_command("expand page.src x") == refused("no edition is called 'x'")
    expect run_command("expand broken.src garden-uk")
      == refused(`broken.src:6: this tag has no {if} before it`)
    expect run_command("expand x garden-uk") == unreadable(`"x": no such file or folder`)
    expect run_command("publish page.src --into x --extension .html").exit_code == 2
  })
}

test "a reader that goes away ends the tool with 141" with scenarios {
  with_tool(() => {
    process = start_command("expand page.src garden-uk")
    process.close_output()
    expect process.wait_for_exit(1m) == 141
  })
}
