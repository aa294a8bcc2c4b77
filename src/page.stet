// Lines of output, wrapped to fit a terminal.
import unicode/wrapping

const width = 78

pub data Page { lines: List<Text> = [] }

pub fn Page.say(edit self, text: Str) { @hang("", text) }

// Ends a passage. Two in a row leave only one blank line.
pub fn Page.blank(edit self) {
  if @lines.last() != "" { @lines.push("") }
}

// Puts the margin before the first line, and indents the rest to match.
pub fn Page.hang(edit self, margin: Str, text: Str) {
  paragraph = text.replace("\n", " ")
  rows = wrapping.at_spaces(paragraph, F64(width - margin.size), word => F64(word.char_count()))
  indent = " ".repeat(margin.size)
  for index, row in rows {
    @lines.push(if index == 0 { "{margin}{row}" } else { "{indent}{row}" })
  }
}

test "a long paragraph hangs from its margin" {
  var page = Page {}
  page.hang("3:05 ", "{"a".repeat(70)} bb cc")
  expect page.lines == ["3:05 {"a".repeat(70)} bb", "     cc"]
}
