// A source's life, against a plain list of editions and their texts.
import server/scenarios { CommandResult, read_file, run_command, write_file }
import ../main { on_empty_machine }

// The traits are spelled as they are in a table.
table Magazine | title: Str | country: Str {
  a            | "garden"   | "uk"
  ab           | "garden"   | `"Korea, South"`
  b            | "yachts"   | "uk"
  c            | "yachts"   | "not"
  d            | "baking"   | ""
}

table Snippet | text: Str {
  offer       | "Subscribe today. "
  pounds      | "Pay £5."
  dollars     | "Pay $6."
  markup      | "<p>\n"
  line_break  | "\r\n"
  tag         | `{end}`
}

type Snippets = List<Snippet> where it.size <= 6

type Step =
  | add(Magazine, Snippets)
  | retire(Magazine)
  | retire_title(Magazine)
  | retire_uk
  | simplify

type Steps = List<Step> where it.size <= 8

data Kept { magazine: Magazine, text: Text }

// Supplies an edition's copy, in a table whose traits are in the other order than the source's.
fn supply(edition: Kept) {
  magazine = edition.magazine
  write_file(
    "t.csv",
    "edition,country,title\n{magazine.name},{magazine.country},{magazine.title}\n",
  )
  write_file("in/{magazine.name}.txt", edition.text)
}

// Returns the command for a step, and the editions that there are after it.
fn prepare(step: Step, before: [Kept]) -> (Text, List<Kept>) {
  match step {
    :add(magazine, snippets) => {
      edition = Kept { magazine, text: snippets.map(it => it.text).join("") }
      supply(edition)
      is_new = before.all(it => it.magazine != magazine)
      ("add life.src t.csv in", if is_new { before + [edition] } else { before })
    }
    :retire(magazine) =>
      ("retire life.src {magazine.name}", before.filter(it => it.magazine != magazine))
    :retire_title(magazine) =>
      ("retire life.src {magazine.title}", before.filter(it => it.magazine.title != magazine.title))
    :retire_uk =>
      ("retire life.src --where country=uk", before.filter(it => it.magazine.country != "uk"))
    :simplify => ("simplify life.src", before)
  }
}

fn expect_source_of(editions: [Kept]) {
  rows = editions.map(it => "{it.magazine.name},{it.magazine.title},{it.magazine.country}\n")
  expect read_file("life.src") is some(source)
    and source.starts_with("edition,title,country\n{rows.join("")}---\n")
  expect run_command("publish life.src --into out") == CommandResult {}
  for edition in editions {
    name = edition.magazine.name
    expect read_file("out/{name}.txt") == edition.text
    expect run_command("expand life.src {name}") == CommandResult { stdout: edition.text }
  }
}

test "through any changes, each edition keeps its own traits and text" (steps: Steps)
    with scenarios {
  on_empty_machine(() => {
    var editions: List<Kept> = [
      Kept { magazine: :ab, text: "Subscribe today. Pay $6." },
      Kept { magazine: :b, text: "Subscribe today. Pay £5." },
    ]
    write_file("first.csv", "edition,title,country\nab,garden,\"Korea, South\"\nb,yachts,uk\n")
    for edition in editions { supply(edition) }
    expect run_command("fold first.csv in -o life.src") == CommandResult {}

    for step in steps {
      (command, after) = prepare(step, editions)
      is_refused = after.is_empty() or (after == editions and step is not :simplify)
      expect run_command("{command} -o life.src").exit_code == if is_refused { 1 } else { 0 }
      if not is_refused { editions = after }
      expect_source_of(editions)
    }
  })
}
