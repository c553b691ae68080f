// Writes a source as reader.stet reads it. Tags go on lines of their own around whole lines, and
// inside the line otherwise.
import ./reader { line_padding }
import ./roster { Roster }
import ./source { Branch, Node, Source }

pub fn write(source: Source) -> Text {
  var page = Page { text: write_table(source.roster) }
  page.add_nodes(source.body, source.roster, 0)
  page.protect_line()
  page.text
}

// The top of a source, with its line of `---`.
pub fn write_table(editions: Roster) -> Text { "{editions.to_csv()}{roster.end_marker}\n" }

// What the unfinished line holds.
type Line = nothing | padding | lone_tag | mixed

type Page { text: Text, line: Line = :nothing }

fn Page.add_nodes(edit self, nodes: [Node], roster: Roster, depth: Size) {
  for node in nodes {
    match node {
      :text(text) => @add_text(text)
      :value(column) => {
        @text.add("\{{roster.columns[column]}}")
        @line = :mixed
      }
      :choice(branches) => {
        for at, branch in branches {
          @add_tag(opening_words(branch, at == 0, roster), depth, ends_line(branch.body))
          @add_nodes(branch.body, roster, depth + 1)
        }

        @add_tag("end", depth, true)
      }
    }
  }
}

fn opening_words(branch: Branch, is_first: Bool, roster: Roster) -> Text {
  condition = branch.condition else return "else"
  keyword = if is_first { "if" } else { "elif" }
  "{keyword} {condition.written(roster)}"
}

fn ends_line(nodes: [Node]) -> Bool {
  last = nodes.last() else return false
  match last {
    :text(text) => text.ends_with("\n")
    :value(_) => false
    :choice(branches) => branches.all(branch => ends_line(branch.body))
  }
}

fn Page.add_tag(edit self, words: Str, depth: Size, prefers_own_line: Bool) {
  if prefers_own_line and @line is :nothing {
    @text.add("{"  ".repeat(depth)}\{{words}}\n")
  } else {
    @text.add("\{{words}}")
    @line = if @line is :nothing | :padding { :lone_tag } else { :mixed }
  }
}

fn Page.add_text(edit self, text: Str) {
  for char in text.chars {
    if char == '\n' {
      @protect_line()
      @line = :nothing
    } else if not (u8.of(Int(char)) is some(byte) and line_padding.has(byte)) {
      @line = :mixed
    } else if @line is :nothing {
      @line = :padding
    }

    if char == '{' { @text.push('{') }
    @text.push_char(char)
  }
}

// The reader drops a line that has only a tag, so if this line's spacing belongs to the text, it
// needs a second one.
fn Page.protect_line(edit self) {
  if @line is :lone_tag { @text.add("\{}") }
}
