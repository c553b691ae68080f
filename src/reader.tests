// The body begins on line 6.
const header = "edition,country,format\na,uk,print\nb,uk,digital\nc,us,print\n---\n"

fn expansions(body: Str) -> List<Text> {
  parsed = parse(header + body)
  parsed.roster.editions.map(edition => parsed.expand(edition))
}

test "an edition gets the first branch that accepts it" {
  expect expansions(`<{if format = digital}D{elif country = uk}U{else}E{end}>`)
    == ["<U>", "<D>", "<E>"]
  expect expansions(`{if country = uk}U{if format = print}P{end}{end}.`) == ["UP.", "U.", "."]
  expect expansions("") == ["", "", ""]
}

test "a tag that's alone on its line takes the line with it" {
  expect expansions("A\n\{if country = uk}\nB\n  \{else} \r\nC\n\t\{end}")
    == ["A\nB\n", "A\nB\n", "A\nC\n"]
}

test "a tag that shares its line leaves the line's spacing alone" {
  expect expansions(" \{if country = uk}B\{end}\n") == [" B\n", " B\n", " \n"]
  expect expansions(" \{if country = uk}\{}\nB\{end}") == [" \nB", " \nB", " "]
}

test "a doubled brace is a plain one, and a later --- is text" {
  expect expansions(`{{a}{{{if country = us}{{{end}` + "\n---\n")[2] == `{a}{{` + "\n---\n"
}

fn mistake_in(text: Str) -> Text {
  _ = parse(text) catch e { return "{e.line}: {e.message}" }
  "none"
}

test "a mistake is reported with its line" {
  expect mistake_in("Hello.\n") == "1: a source has to begin with a table and a line of ---"
  expect mistake_in("edition\na\na\n---\n") == "3: two editions are called 'a'"
  expect mistake_in(header + "A\n\{if country = uk}\nB\n") == `7: this {if} has no {end}`
  expect mistake_in(header + "A\n\n\{end}\n") == `8: this tag has no {if} before it`
  expect mistake_in(header + `{if country = uk}{else}{else}{end}`)
    == `6: expected {end} after {else}`
  expect mistake_in(header + "\n\{if country = fr}") == "7: no edition has 'fr' as its country"
  expect mistake_in(header + "\{if country = uk\n}") == "6: expected '}' to end the tag"
  expect mistake_in(header + `p { color: red }`)
    == `6: expected if, elif, else or end after '{'. For a plain brace, write {{`
  expect mistake_in(header + `{if country = uk}`.repeat(6000))
    == "6: the conditions are nested too deeply"
}

test "a damaged source is read or refused, with no panic" (position: u16, new_byte: u8?) {
  body = "A \{\{\n \{if country in (uk, \"us\") and format != print}\n\{}é\{else}\n\{end} \n"
  var input = copy (header + body).bytes
  index = Int(position) % input.size
  if new_byte is some(byte) { input[index] = byte } else { input.truncate(index) }
  text = input.utf8() else return
  _ = mistake_in(text)
}

const valued =
  "$id,format,$name,$phone\na,print,Garden,0800\nb,digital,\"\{end}, \{$name}\",\n---\n"

test "a value tag gives an edition its cell unaltered, and keeps its line" {
  source = parse(valued + "  \{$name} \r\n\{$name}\{if format = print}\n\{\{$name}\{$name}\{end}")
  expect source.copies()
    == ["  Garden \r\nGarden\n\{$name}Garden", "  \{end}, \{$name} \r\n\{end}, \{$name}"]
}

test "a value tag has to name a value column, even where no edition reaches it" {
  heading = each("$price", "$Name", "$id", "$", "$name-s")
  expect mistake_in(valued + "\{if format = print}\{if format != print}\n\{{heading}}\{end}\{end}")
    == "6: the table has no value column '{heading}'"
  expect mistake_in(valued + `{$name }`) == "5: expected '}' right after '$name'"
}

test "a tag whose cell is blank is refused just if that edition reaches it" {
  for body in [
    `{$phone}`,
    `{if format = digital}{$phone}{end}`,
    `{if format = print}{elif $id = b}{$phone}{end}`,
    `{if format = print}{else}{if $id = a}{else}{$phone}{end}{end}`,
    `{if format = digital}{end}{$phone}`,
  ] {
    expect mistake_in(valued + "\n{body}\n") == "6: 'b' reaches this tag, but its $phone is blank"
  }

  for body in [
    `{$name}`,
    `{if format = print}{$phone}{end}`,
    `{if format = digital}{elif $id in (a, b)}{$phone}{else}{$phone}{end}`,
    `{if format = print}{if $id = b}{$phone}{end}{end}`,
  ] {
    expect mistake_in(valued + body) == "none"
  }
}
