// The tests here and in commands/ run the real main on a simulated machine. This file has what they
// share, and the tests that are about more than one command.
import server/scenarios {
  CommandResult, read_file, read_file_bytes, run_command, start_command, write_file,
}

pub const table_text = """
  edition,title,country
  garden-uk,garden,uk
  garden-us,garden,us
  yachts-uk,yachts,uk

  """

pub const source_text = table_text + """
  ---
  Subscribe today. \{if country = us}Pay $6.\{else}Pay £5.\{end}
  \{if title = yachts}
  Ahoy!
  \{end}

  """

pub const copies: List<(Text, Text)> = [
  ("garden-uk", "Subscribe today. Pay £5.\n"),
  ("garden-us", "Subscribe today. Pay $6.\n"),
  ("yachts-uk", "Subscribe today. Pay £5.\nAhoy!\n"),
]

pub const garden_source = """
  edition,title,country
  garden-uk,garden,uk
  garden-us,garden,us
  ---
  Subscribe today. \{if country = uk}Pay £5.\{else}Pay $6.\{end}

  """

pub const listed_source = source_text.replace("country = us", "edition = garden-us")

pub fn on_empty_machine(scene: fn()) { scenarios.run(main, autostart: false, scene) }

pub fn with_tool(scene: fn()) {
  on_empty_machine(() => {
    write_file("page.src", source_text)
    write_file("editions.csv", table_text)
    write_file("new.csv", "edition,title,country\ngarden-ie,garden,ie\n")
    write_file("copies/garden-ie.txt", "Subscribe today. Pay €5.\n")
    for (name, text) in copies { write_file("copies/{name}.txt", text) }
    scene()
  })
}

pub fn refused(message: Str) -> CommandResult {
  CommandResult { exit_code: 1, stderr: "editions: {message}\n" }
}

pub fn unreadable(message: Str) -> CommandResult {
  CommandResult { ..refused(message), exit_code: 2 }
}

test "expand and publish never write over the source" with scenarios {
  with_tool(() => {
    write_file("yachts-uk.txt", source_text)
    expect run_command("expand page.src garden-uk -o ./page.src")
      == refused("./page.src: the output would overwrite an input")
    expect run_command("publish yachts-uk.txt --into .")
      == refused("./yachts-uk.txt: the output would overwrite an input")
    expect read_file("page.src") == source_text and read_file("garden-uk.txt") is none
  })
}

test "a mistake in the input exits with 1, and a file that can't be read with 2" with scenarios {
  with_tool(() => {
    write_file("broken.src", table_text + "---\n\{end}")
    expect run_command("expand page.src x") == refused("no edition is called 'x'")
    expect run_command("expand broken.src garden-uk")
      == refused(`broken.src:6: this tag has no {if} before it`)
    expect run_command("expand x garden-uk") == unreadable(`"x": no such file or folder`)
    expect run_command("publish page.src --into x --extension .html").exit_code == 2
  })
}

test "a reader that goes away ends the tool with 141" with scenarios {
  with_tool(() => {
    process = start_command("expand page.src garden-uk")
    process.close_output()
    expect process.wait_for_exit(1m) == 141
  })
}

test "an option that's given twice is refused" with scenarios {
  (command, option) = each(
    ("retire page.src --where title=yachts --where country=uk -o page.src", "--where"),
    ("retire page.src yachts -o other.src -o page.src", "--out"),
  )
  with_tool(() => {
    expect run_command(command) == unreadable("{option} was given twice (see --help)")
    expect read_file("page.src") == source_text
  })
}

test "a source that isn't UTF-8 is refused, and left as it is" with scenarios {
  with_tool(() => {
    latin = concat([source_text, [0xa3]])
    write_file("page.src", latin)
    expect run_command("simplify page.src -o page.src")
      == unreadable(`"page.src": it isn't UTF-8 text`)
    expect read_file_bytes("page.src") == latin
  })
}

test "a condition on a value column is refused, in --where or in a source" with scenarios {
  with_tool(() => {
    top = "edition,$price\na,£5\nb,£7\n---\n"
    write_file("page.src", top + "Hi")
    expect run_command("retire page.src --where '$price = £5'")
      == refused("--where: a condition can't test the value column '$price'")
    write_file("older.src", top + `{if $price = £5}Hi{end}`)
    expect run_command("expand older.src a")
      == refused("older.src:5: a condition can't test the value column '$price'")
  })
}

test "every command refuses a source in which an edition reaches a blank value" with scenarios {
  command = each(
    "expand page.src uk",
    "publish page.src --into pages",
    "simplify page.src",
    "retire page.src ie",
    "add page.src new.csv copies",
    "set page.src '$phone' 1800 ie",
  )
  with_tool(() => {
    write_file("page.src", "edition,$phone\nuk,0800 111 222\nie,\n---\nCall \{$phone} for help.\n")
    expect run_command(command)
      == refused("page.src:5: 'ie' reaches this tag, but its $phone is blank")
  })
}
