// Saving a source while other commands run, and while the machine fails.
import sim
import tasks
import server/scenarios {
  CommandResult, check_all_or_nothing, check_concurrent, read_file, run_command, write_file,
}
import ../main { garden_source, listed_source, with_tool }

// Every way to use page.src, and whether it puts a new source there. The last would write a page
// over it, so it has to be refused.
table Use        | arguments: Str                            | replaces: Bool {
  retire_title   | "retire page.src yachts -o page.src"      | true
  retire_edition | "retire page.src garden-us -o ./page.src" | true
  add            | "add page.src new.csv copies -o page.src" | true
  simplify       | "simplify page.src -o page.src"           | true
  set            | "set page.src country gb --where country=uk -o page.src" | true
  fold           | "fold editions.csv copies -o page.src"    | true
  replace        | "simplify garden.src -o page.src"         | true
  expand         | "expand page.src garden-us"               | false
  expand_over    | "expand page.src garden-us -o page.src"   | false
}

fn with_sources(scene: fn()) {
  with_tool(() => {
    write_file("page.src", listed_source)
    write_file("garden.src", garden_source)
    scene()
  })
}

// ## Several commands at once

test "two commands at once act as if one ran after the other" with scenarios {
  set_time_limit(120s)
  (first, second) = (each(Use.all), each(Use.all))
  with_sources(() => check_concurrent(first.arguments, second.arguments))
}

test "expand doesn't write over a source that's being rewritten" with scenarios {
  with_tool(() => {
    check_concurrent("expand page.src garden-us -o page.src", "retire page.src yachts -o page.src")
  })
}

// Runs `command` for the editions a, b and c at once, with each one's name in the place of NAME.
fn expect_none_lost(before: Str, command: Str, after: Str) {
  write_file("many.src", before)
  names: List<Text> = ["a", "b", "c"]
  sim.set_max_delay(4s)
  outcomes = simulate(
    only: [],
    () => tasks.map(names, name => run_command("{command.replace("NAME", name)} -o many.src")),
  )
  expect outcomes.all(outcome => outcome == CommandResult {})
  expect read_file("many.src") == after
}

test "of three changes at once, none is lost" with scenarios {
  with_tool(() => {
    expect_none_lost("edition\na\nb\nc\nd\n---\nHi", "retire many.src NAME", "edition\nd\n---\nHi")
  })
}

test "of three cells that are set at once, none is lost" with scenarios {
  with_tool(
    () => expect_none_lost(
      "edition,x\na,\nb,\nc,\n---\nHi",
      "set many.src x NAME NAME",
      "edition,x\na,a\nb,b\nc,c\n---\nHi",
    )
  )
}

// What each command answered, and the source that they left.
data Ending { results: List<CommandResult>, source: Text? }

fn ending_in_order(commands: [Use], order: [Size]) -> Ending {
  var results = List.filled(commands.size, CommandResult {})
  for at in order { results[at] = run_command(commands[at].arguments) }
  ending = Ending { results, source: read_file("page.src") }
  write_file("page.src", listed_source)
  ending
}

const orders_of_three: List<[Size; 3]> = [
  [0, 1, 2],
  [0, 2, 1],
  [1, 0, 2],
  [1, 2, 0],
  [2, 0, 1],
  [2, 1, 0],
]

test "three commands at once act as if they ran in some order" (commands: [Use; 3]) with scenarios {
  set_time_limit(120s)
  with_sources(() => {
    allowed = orders_of_three.map(order => ending_in_order(commands, order))
    sim.set_max_delay(4s)
    results = simulate(only: [], () => tasks.map(commands, it => run_command(it.arguments)))
    expect allowed.has(Ending { results, source: read_file("page.src") })
  })
}

// ## Faults

fn replacements() -> List<Text> {
  Use.all.filter(it => it.replaces).map(it => copy it.arguments)
}

test "each of the commands that are interrupted below does change the source" with scenarios {
  with_sources(() => {
    expect run_command(each(replacements())) == CommandResult {}
    expect read_file("page.src") != listed_source
  })
}

test "whatever fails, every command leaves the old source or the new, byte for byte"
    with scenarios {
  command = each(replacements())

  // The files themselves are compared. For one command, so is what the next one reads from them.
  is_read = command == Use.retire_title.arguments and each(false, true)
  reads: List<Text> = if is_read { ["simplify page.src"] } else { [] }
  with_sources(() => check_all_or_nothing(command, reads: reads))
}

test "whatever fails, a first source is whole or isn't there" with scenarios {
  command = each("fold editions.csv copies", "retire page.src yachts")
  with_tool(() => check_all_or_nothing("{command} -o new.src"))
}

test "a source that was saved stays, though a third run is killed beside it" with scenarios {
  with_tool(() => {
    for name in ["old", "other", "new"] { write_file("{name}.src", "edition\na\nb\n---\n{name}") }
    commands: List<Text> = ["simplify new.src", "simplify other.src", "retire old.src a"]
    sim.set_max_delay(4s)
    outcomes = simulate(
      only: [:process_crash],
      () => tasks.map(commands, command => run_command("{command} -o old.src")),
    )
    if outcomes[0].exit_code == 0 {
      expect read_file("old.src") is some(source) and not source.ends_with("old")
    }
  })
}
