// Tries words in every order, and asks that whatever is read from a line was plainly said in it.
import ./commands { Command, parse }
import ./minutes { Minute, clock_time }

// Every way to follow the verb with up to three of the words.
pub fn lines_from(verb: Str, words: Str) -> List<Text> {
  var lines: List<Text> = [verb]
  for _ in 0..3 {
    lines = lines.flat_map(line => words.words().map(word => "{line} {word}"))
    lines.push(verb)
  }

  lines
}

const words_of_time = "for until to up the last loop hour minute minutes 4 four .4 3:20 4:00"

// A time of day has no unit after it, and "four" is one only where it couldn't be a count.
fn names_time(line: Str, verb: Str, end: Minute) -> Bool {
  line.ends_with(" {clock_time(end)}")
    or (end == 60 and [verb, "until", "to", "4"].any(word => line.ends_with("{word} four")))
}

test "a wait or a follow is only given a span that its line plainly asks for" {
  verb = each("wait", "follow pip")
  misread = lines_from(verb, words_of_time).filter(line => {
    command = parse(line) catch _ { return false }
    said = line.replace(" the", "")
    match command {
      :wait(span) | :follow(_, span) => match span {
        :until_news => said != verb
        :minutes(count) => not said.words().has("{count}") or said.contains("until")
        :until(end) => not names_time(said, verb, end)
      }
      else => true
    }
  })

  expect misread == []
}

test "a replay is only given a loop and an end that its line plainly asks for" {
  misread = lines_from("repeat", words_of_time).filter(line => {
    command = parse(line) catch _ { return false }
    :repeat(chosen, end) = command else return true
    is_end_right = if end is some(minute) {
      names_time(line, "repeat", minute)
    } else {
      line.words().all(word => word is "repeat" | "the" | "last" | "loop" | "hour" | "4")
    }

    not is_end_right or not names_loop(line, chosen)
  })

  expect misread == []
}

// In "the last 4", the number is a count.
fn names_loop(line: Str, chosen: Int?) -> Bool {
  if line.words().has("4") { chosen == 4 and not line.contains("last") } else { chosen is none }
}

test "recall and repeat agree on which loop some words name, and on which name none" {
  for words in lines_from("", "the last first loop hour 1 2 one -1 99999999999999999999") {
    repeated: Command? = parse("repeat {words}") catch _ { none }
    if repeated is some(:repeat(chosen, _)) {
      expect parse("recall {words}") == :recall(chosen)
    } else {
      expect parse("recall {words}") fails _
    }
  }
}
