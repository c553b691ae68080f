// These tests run the real main on a simulated machine.
import server/scenarios { CommandResult, read_file, run_command, start_command, write_file }

const table_text = """
  edition,title,country
  garden-uk,garden,uk
  garden-us,garden,us
  yachts-uk,yachts,uk

  """

const source_text = table_text + """
  ---
  Subscribe today. \{if country = us}Pay $6.\{else}Pay £5.\{end}
  \{if title = yachts}
  Ahoy!
  \{end}

  """

const copies: List<(Text, Text)> = [
  ("garden-uk", "Subscribe today. Pay £5.\n"),
  ("garden-us", "Subscribe today. Pay $6.\n"),
  ("yachts-uk", "Subscribe today. Pay £5.\nAhoy!\n"),
]

fn with_tool(scene: fn()) {
  scenarios.run(main, autostart: false, () => {
    write_file("page.src", source_text)
    scene()
  })
}

fn refused(message: Str) -> CommandResult {
  CommandResult { exit_code: 1, stderr: "editions: {message}\n" }
}

test "expand prints or saves one edition" with scenarios {
  with_tool(() => {
    for (name, text) in copies {
      expect run_command("expand page.src {name}") == CommandResult { stdout: text }
      expect run_command("expand page.src {name} -o page") == CommandResult {}
      expect read_file("page") == text
    }
  })
}

test "publish writes every edition" with scenarios {
  with_tool(() => {
    expect run_command("publish page.src --into site/pages --extension html") == CommandResult {}
    for (name, text) in copies { expect read_file("site/pages/{name}.html") == text }
  })
}

test "expand and publish never write over the source" with scenarios {
  with_tool(() => {
    write_file("yachts-uk.txt", source_text)
    expect run_command("expand page.src garden-uk -o ./page.src")
      == refused("./page.src: the output would overwrite an input")
    expect run_command("publish yachts-uk.txt --into .")
      == refused("./yachts-uk.txt: the output would overwrite an input")
    expect read_file("page.src") == source_text and read_file("garden-uk.txt") is none
  })
}

test "a mistake in the input exits with 1, and a file that can't be read with 2" with scenarios {
  with_tool(() => {
    write_file("broken.src", table_text + "---\n\{end}")
    expect run_command("expand page.src x") == refused("no edition is called 'x'")
    expect run_command("expand broken.src garden-uk")
      == refused(`broken.src:6: this tag has no {if} before it`)
    expect run_command("expand x garden-uk")
      == CommandResult { exit_code: 2, stderr: "editions: \"x\": no such file or folder\n" }
    expect run_command("publish page.src --into x --extension .html").exit_code == 2
  })
}

test "a reader that goes away ends the tool with 141" with scenarios {
  with_tool(() => {
    process = start_command("expand page.src garden-uk")
    process.close_output()
    expect process.wait_for_exit(1m) == 141
  })
}
