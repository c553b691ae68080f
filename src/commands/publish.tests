// Writing every page: alone, under faults and beside other commands.
import sim
import server/scenarios { CommandResult, check_concurrent, read_file, run_command, write_file }
import ../main { copies, source_text, table_text, with_tool }

test "publish writes every edition" with scenarios {
  with_tool(() => {
    expect run_command("publish page.src --into site/pages --extension html") == CommandResult {}
    for (name, text) in copies { expect read_file("site/pages/{name}.html") == text }
  })
}

test "publish leaves a retired edition's page" with scenarios {
  with_tool(() => {
    write_file("pages/retired.txt", "Old.")
    expect run_command("publish page.src --into pages") == CommandResult {}
    expect read_file("pages/retired.txt") == "Old."
  })
}

test "a publish that's refused makes no folder" with scenarios {
  with_tool(() => {
    write_file("broken.src", table_text)
    expect run_command("publish broken.src --into pages").exit_code == 1
    write_file("pages", "A file can have that name.")
    expect run_command("publish broken.src --into pages").exit_code == 1
    expect run_command("publish page.src --into pages").exit_code == 2
  })
}

test "whatever fails, each published page is the old one or the new one" with scenarios {
  with_tool(() => {
    for (name, _) in copies { write_file("pages/{name}.txt", "Old.") }
    outcome = simulate(() => run_command("publish page.src --into pages"))
    for (name, text) in copies {
      page = read_file("pages/{name}.txt")
      expect page == text or (page == "Old." and outcome.exit_code != 0)
    }

    expect read_file("page.src") == source_text
  })
}

test "publish doesn't write over a source that's being rewritten" with scenarios {
  with_tool(() => {
    write_file("garden-uk.txt", source_text)
    check_concurrent(
      "publish garden-uk.txt --into .",
      "retire garden-uk.txt yachts -o garden-uk.txt",
    )
  })
}

const yearly_source = "edition,title,$price\na,g,£48\nb,g,£48\n---\nA year costs \{$price}.\n"

// What an editor does before she publishes again, and what she then gives to `publish`.
table Correction | arguments: Str                             | to_publish: Str {
  set_one        | "set page.src '$price' £52 b -o page.src"  | "page.src --into pages"
  set_both       | "set page.src '$price' £52 g -o page.src"  | "page.src --into ./pages/"
  retire         | "retire page.src a -o page.src"            | "page.src --into pages"
  replace        | "fold editions.csv copies -o page.src"     | "page.src --into pages"
  branch         | "set page.src '$price' £52 g -o other.src" | "other.src --into pages"
}

fn yearly_page(name: Str, price: Str) -> (Text, Text) { (name, "A year costs {price}.\n") }

fn pages_after(correction: Correction) -> List<(Text, Text)> {
  match correction {
    :set_one => [yearly_page("a", "£48"), yearly_page("b", "£52")]
    :set_both | :branch => [yearly_page("a", "£52"), yearly_page("b", "£52")]
    :retire => [yearly_page("b", "£48")]
    :replace => copies
  }
}

test "the later publish's pages stay, wherever the earlier one is paused or killed" with scenarios {
  set_time_limit(120s)
  (correction, operation) = (each(Correction.all), each(1..=60))
  (has_folder, is_killed) = (each(false, true), each(false, true))
  with_tool(() => {
    write_file("page.src", yearly_source)
    if has_folder { write_file("pages/retired.txt", "Old.") }
    (outcome, later) = sim.pause_at_file_operation(
      operation,
      5s,
      () => run_command("publish page.src --into pages"),
      earlier => {
        has_begun = read_file("pages/a.txt") is not none
        if is_killed { sim.kill(earlier) }
        expect run_command(correction.arguments) == CommandResult {}
        expect run_command("publish {correction.to_publish}") == CommandResult {}
        has_begun
      },
    )

    // That's more operations than there are, so none is left out.
    if operation == 60 { expect later is none }
    if not is_killed { expect outcome == CommandResult {} }

    // Of two sources, either may go first until one has begun.
    has_begun = later else return
    if correction is :branch and not (has_begun or is_killed) { return }
    for (name, text) in pages_after(correction) { expect read_file("pages/{name}.txt") == text }
  })
}
