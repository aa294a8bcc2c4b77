// Reads a time of day, or a length of time.
import ../minutes { Minute, parse_time }
import ./confusion { Confusion }

// How long to keep at something.
pub type Span = until_news | minutes(Minute) | until(Minute)

// "four" is four o'clock only straight after "until", "till" or "to". Anywhere else it may well
// mean four minutes, or loop 4.
pub fn has_bare_four(words: [Text]) -> Bool {
  for at in 1..words.size {
    if words[at] == "four" and words[at - 1] is not "until" | "till" | "to" { return true }
  }

  false
}

// Unlike a noun, a time has to be all that's there, since a misread one would waste the loop.
pub fn span(words: [Text]) -> Span {
  if words.is_empty() { return :until_news }
  rest = if words[0] == "for" { words[1..] } else { words }
  match rest {
    [word] | [word, "minute" | "minutes"]
      if word.parse_digits(10) is some(count) and 1 <= count <= 60 => :minutes(Int(count))
    else => :until(end_time(rest) else fail Confusion.when)
  }
}

pub fn end_time(words: [Text]) -> Minute? {
  match words {
    [time] | ["until" | "till" | "to", time] | ["up", "until" | "till" | "to", time] =>
      parse_time(time)
    else => none
  }
}
