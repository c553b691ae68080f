// Shows each copy with a [heading] in the place of each value that's found.
fn shown(table_text: Str, copies: [Text]) -> List<Text> {
  editions = roster.parse(table_text)
  found = found_in(editions, copies)
  List.filled_by(found.size, row => with_headings(found[row], row, editions))
}

fn with_headings(tagged: Tagged, row: Size, editions: Roster) -> Text {
  var text = copy tagged.text
  for _, tag in reverse tagged.tags {
    end = tag.offset + editions.editions[row].values[tag.column].size
    text = "{text[..tag.offset]}[{editions.columns[tag.column]}]{text[end..]}"
  }

  text
}

test "a value is found as it's spelled, and a blank cell or a trait never is" {
  expect shown("edition,title,$name,$phone\nuk,garden,Garden,\n", ["Garden: uk garden (Garden)"])
    == ["[$name]: uk garden ([$name])"]
}

test "a value isn't found inside a longer word or number" {
  text =
    each("£48", "£4.99", "£4,99", "a£4", "1£4", "1.£4", "1,£4", "£4é", "é£4", "£4٣", "£4.٣", "好£4")
  expect shown("edition,$p\nuk,£4\n", [text]) == [text]
}

test "other neighbors don't hide a value" {
  text = each("£4.", "£4, 9", "£4.a", "a.£4", ".£4", "£4..9", "£4-9", "_£4_", "9\n£4\n9")
  expect shown("edition,$p\nuk,£4\n", [text]) == [text.replace("£4", "[$p]")]
}

test "of overlapping matches, the leftmost wins, then the longest, then the earliest column" {
  expect shown("edition,$x,$y\nuk,B C D,A B\n", ["A B C D"]) == ["[$y] C D"]
  expect shown("edition,$x,$y\nuk,A,A B\n", ["A B, A"]) == ["[$y], [$x]"]
  expect shown("edition,$y,$x\nuk,A,A\n", ["A"]) == ["[$y]"]
}

test "a match that doesn't count hides no other" {
  expect shown("edition,$x\nuk,A A\n", ["BA A A"]) == ["BA [$x]"]
  expect shown("edition,$x,$y\nuk,A B,B\nus,C,B\n", ["A B.", "A B."]) == ["A [$y].", "A [$y]."]
}

test "a match is a coincidence if an edition with another cell has its sentence" {
  copies: List<Text> = ["Pay £5. Post is £5.", "Post is £5.\nHi."]
  expect shown("edition,$p\na,£5\nb,{each("£7", "")}\n", copies)
    == ["Pay [$p]. Post is £5.", copies[1]]
  expect shown("edition,$p\na,£5\nb,£5\n", copies)
    == ["Pay [$p]. Post is [$p].", "Post is [$p].\nHi."]
}

test "a match that spans sentences is a coincidence only if one edition has them all" {
  names = "edition,$n\na,Which? Gardening\nb,B\nc,C\n"
  text = "Try Which? Gardening now."
  expect shown(names, [text, "Gardening now. Try Which?", ""])[0] == text
  expect shown(names, [text, "Try Which?", "Gardening now."])[0] == "Try [$n] now."
}
