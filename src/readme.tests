import ./testing/scripts { session_after }

const readme: [u8] = embed "../README.md"

// As README.md sets out an example.
fn as_block(lines: [Text]) -> Text {
  "\n\n{lines.map(line => "    {line}".trim_end() + "\n").join("")}\n"
}

test "the example in README.md runs as shown" {
  typed: List<Text> = ["go terrace", "wait until 4:00", "tell pip knight", "redo until 3:20"]
  var session = session_after(typed[..3].join(";"))
  page = session.respond(typed[3])
  expect readme.contains(as_block(typed))
  expect readme.contains(as_block(page.lines[1..]))  // A reply begins with a blank line.
}
