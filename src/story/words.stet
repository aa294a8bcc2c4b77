// The two ways to tell something. The phrase has to read well after "Again," and "Last time:".
// Line breaks in the full telling mean nothing, since it's wrapped again for the screen.
pub data Words { phrase: Text, full: Text }

pub fn Words.new(phrase: Str, full: Str) -> Words { Words { phrase, full } }

pub fn capitalized(text: Str) -> Text {
  first = text.first_bytes(1)
  first.upper_ascii() + text[first.size..]
}

// Such as "Pip, Odile and Ines".
pub fn listed(items: [Text], conjunction: Str = "and") -> Text {
  if items.size < 2 { return items.join("") }
  "{items[..items.size - 1].join(", ")} {conjunction} {items[items.size - 1]}"
}

expect capitalized("the Colonel") == "The Colonel"
expect listed(["Pip"]) == "Pip"
expect listed(["Pip", "Odile", "Ines"], "or") == "Pip, Odile or Ines"
