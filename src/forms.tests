import ./folding
import ./reader

// Adds an edition with these cells to editions with these texts. Their $x is 1 and their $y is 2.
// Returns the newcomer's text, with X and Y in the place of its tags.
fn form_of(text: Str, cells: Str, earlier: [Text]) -> Text {
  var top = "edition,$x,$y\n", body = ""
  for row, own in earlier {
    top.add("e{row},1,2\n")
    body.add("\{if edition = e{row}}{own}\{end}")
  }

  newcomers = roster.parse("edition,$x,$y\nnew,{cells}\n")
  written = folding.add(reader.parse("{top}---\n{body}"), newcomers, [text])
  reader.parse(written.replace("new,{cells}", "new,X,Y")).copies()[earlier.size]
}

test "a newcomer's values are found, unless an old edition makes them a coincidence" {
  expect form_of("Pay 5. Post is 5.", "5,6", ["Hi."]) == "Pay X. Post is X."
  expect form_of("Try A? B.", "A? B,6", ["Try A? B."]) == "Try A? B."
}

test "another newcomer can make a value a coincidence too" {
  source = reader.parse("edition,$x\na,1\n---\nHi.")
  expect folding.add(source, roster.parse("edition,$x\nb,5\nc,6\n"), ["Hi. Pay 5.", "Hi. Pay 5."])
    .ends_with(`Hi.{if edition != a} Pay 5.{end}`)
}

test "a newcomer takes an earlier form, with tags or without" {
  expect form_of("Renew at 5.", "5,5", [`Renew at {$y}.`]) == "Renew at Y."
  expect form_of(" Hi 5.\n\n  For 5fans.", "5,6", [`For {$x}fans.`]) == " Hi X.\n\n  For Xfans."
  expect form_of("Post is 1.", "1,6", ["Post is 1."]) == "Post is 1."
}

test "a newcomer's sentence is cut once its values are found" {
  expect form_of("Get A? B now.", "A? B,A? B", [`Get {$y} now.`]) == "Get Y now."
}

test "a form fits only if none of its own values is blank" {
  expect form_of("Call 5.", "5,", [`Call {$y}5.`]) == "Call X."
  expect form_of("Call 5s.", "5,", [`Call {$x}s.`]) == "Call Xs."
}

test "of the forms that fit, the one that most editions have wins, and then the first" {
  (x, y, plain) = (`Pay {$x}.`, `Pay {$y}.`, "Pay 5.")
  expect form_of(plain, "5,5", [x, y, y]) == "Pay Y."
  expect form_of(plain, "5,5", [x, plain, plain]) == plain
  expect form_of(plain, "5,5", [y, x]) == "Pay Y."
  expect form_of(plain, "5,5", [y, "{x} {x} {x}"]) == "Pay Y."
  expect form_of(plain, "5,5", ["{y} {x}", "{x} {y}"]) == "Pay Y."
}
