// The two ways to tell something. The phrase has to read well after "Again," and "Last time:".
// Line breaks in the full telling mean nothing, since it's wrapped again for the screen.
pub data Words { phrase: Text, full: Text }

pub fn Words.new(phrase: Str, full: Str) -> Words { Words { phrase, full } }

pub fn capitalized(text: Str) -> Text {
  first = text.first_bytes(1)
  first.upper_ascii() + text[first.size..]
}

const small_numbers = [
  "zero", "one", "two", "three", "four", "five", "six", "seven", "eight", "nine", "ten",
]

// Prose spells a small number, and gives any other in digits.
pub fn spelled(number: Int) -> Text {
  if small_numbers.get(number) is some(word) { word } else { "{number}" }
}

// Such as "Pip, Odile and Ines".
pub fn listed(items: [Text], conjunction: Str = "and") -> Text {
  if items.size < 2 { return items.join("") }
  "{items[..items.size - 1].join(", ")} {conjunction} {items[items.size - 1]}"
}

expect capitalized("the Colonel") == "The Colonel"
expect spelled(10) == "ten" and spelled(15) == "15"
expect listed(["Pip"]) == "Pip"
expect listed(["Pip", "Odile", "Ines"], "or") == "Pip, Odile or Ines"
