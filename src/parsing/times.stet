// Reads a time of day, or a length of time.
import ../minutes { Minute, four_o_clock, parse_time }
import ./confusion { Confusion }
import ./words { Word, texts_of }

// How long to keep at something. A plain WAIT or FOLLOW is `untimed`, and each has its own rule
// for when to stop.
pub type Span = untimed | minutes(Minute) | until(Minute)

// Unlike a noun, a time has to be all that's there, since a misread one would waste the loop.
pub fn span(words: [Word]) -> Span {
  if words.is_empty() { return :untimed }
  rest = texts_of(if words[0].text == "for" { words[1..] } else { words })
  match rest {
    [word] | [word, "minute" | "minutes"]
      if word.parse_digits(10) is some(count) and 1 <= count <= 60 => :minutes(Int(count))
    else => :until(end_time(rest) else fail Confusion.when)
  }
}

// "four" is four o'clock only straight after "until". Anywhere else it may well mean four minutes,
// or loop 4.
pub fn end_time(words: [Str]) -> Minute? {
  match words {
    [time] => parse_time(time)
    [link, time] | ["up", link, time] if means_until(link) => if time == "four" {
      four_o_clock
    } else {
      parse_time(time)
    }
    else => none
  }
}

pub fn has_bare_four(words: [Word]) -> Bool {
  any at, word in words {
    word.text == "four" and (at == 0 or not means_until(words[at - 1].text))
  }
}

pub fn means_until(word: Str) -> Bool { word is "until" | "till" | "to" }
