// Tries words in every order, and asks that whatever is read from a line was plainly said in it.
import ./actions { Action }
import ./commands { Command, parse }
import ./hour { Guest, Item, Secret }
import ./minutes { Minute, clock_time }
import ./parsing/confusion { Confusion }
import ./testing/inputs { lines_from }

const words_of_time = "for until till to up the last loop hour minute minutes 4 four .4 3:20 4:00"

// A time of day has no unit after it, and "four" is one only where it couldn't be a count.
fn names_time(line: Str, end: Minute) -> Bool {
  line.ends_with(" {clock_time(end)}")
    or (end == 60 and ["until", "till", "to"].any(word => line.ends_with("{word} four")))
}

test "a wait or a follow is only given a span that its line plainly asks for" {
  verb = each("wait", "follow pip")
  misread = lines_from(verb, words_of_time).filter(line => {
    command = parse(line) catch _ { return false }
    said = line.replace(" the", "")
    match command {
      :wait(span) | :follow(_, span) => match span {
        :untimed => said != verb
        :minutes(count) => not said.words().has("{count}") or said.contains("until")
        :until(end) => not names_time(said, end)
      }
      else => true
    }
  })

  expect misread == []
}

test "a repeat is only given a loop and an end that its line plainly asks for" {
  misread = lines_from("repeat", words_of_time).filter(line => {
    command = parse(line) catch _ { return false }
    :repeat(chosen, end, :full) = command else return true
    is_end_right = if end is some(minute) {
      names_time(line, minute)
    } else {
      line.words().all(word => word is "repeat" | "the" | "last" | "loop" | "hour" | "4")
    }

    not is_end_right or not names_loop(line, chosen)
  })

  expect misread == []
}

type Reading = understood(Command) | refused(Confusion)

fn reading(line: Str) -> Reading {
  :understood(parse(line) catch confusion { return :refused(confusion) })
}

test "FOUR reads as 4:00 straight after UNTIL, TILL or TO, and anywhere else gets advice on times" {
  verb = each("wait", "z", "follow", "f", "follow pip", "repeat", "replay", "r", "repeat loop 1")
  advice: Confusion = if verb.starts_with("r") { :which_hour } else { :when }
  misread = lines_from(verb, "for until till to up the pip loop minutes 1 four").filter(line => {
    var in_digits = Text(line)
    for word in ["until", "till", "to"] {
      in_digits = in_digits.replace("{word} four", "{word} 4:00")
    }

    reading(line) != if in_digits.contains("four") { :refused(advice) } else { reading(in_digits) }
  })

  expect misread == []
}

test "a redo reads a loop and a time to stop as a repeat does" {
  misread = lines_from("", words_of_time).filter(words => {
    reading("redo {words}") != match reading("repeat {words}") {
      :understood(:repeat(chosen, end, account)) => :understood(:redo(chosen, end, [], account))
      else => :refused(:which_redo)
    }
  })

  expect misread == []
}

test "QUIETLY may stand anywhere in a replay, and the rest is read as if it weren't there" {
  verb = each("repeat", "replay", "r", "redo", "repeat loop", "redo without", "redo without 3:04")
  lines = lines_from(verb, "quietly until up to last loop 2 four 3:20 without and")
  misread = lines.filter(line => line.contains("quietly")).filter(line => {
    reading(line) != match reading(line.replace(" quietly", "")) {
      :understood(:repeat(chosen, end, :full)) => :understood(:repeat(chosen, end, :quiet))
      :understood(:redo(chosen, end, times, :full)) =>
        :understood(:redo(chosen, end, times, :quiet))
      :understood(_) => return true
      :refused(confusion) => :refused(confusion)
    }
  })

  expect misread == []
}

// A plain model of a list that has just the times 3:04 and 3:06.
fn listed_times(list: Str) -> List<Minute>? {
  var times = List<Minute>()
  for part in list.split_text("and") {
    if part.is_blank() { return none }
    for word in part.words() {
      times.push(match word {
        "3:04" => 4
        "3:06," => 6
        else => return none
      })
    }
  }

  times
}

test "every time after WITHOUT belongs to it, on either side of the time to stop" {
  stop = each("until 3:20", "till 3:20", "to 3:20", "up until 3:20")
  for list in lines_from("", "3:04 3:06, and without four 4 pip") {
    for (line, end) in [
      ("redo 2 {stop} without {list}", Minute.of(20)),
      ("redo 2 without {list} {stop}", Minute.of(20)),
      ("redo 2 without {list}", none),
    ] {
      if listed_times(list) is some(times) {
        expect parse(line) == :redo(2, end, times, :full)
      } else {
        expect parse(line) fails :which_redo
      }
    }
  }
}

// In "the last 4", the number is a count.
fn names_loop(line: Str, chosen: Int?) -> Bool {
  if line.words().has("4") { chosen == 4 and not line.contains("last") } else { chosen is none }
}

test "recall and repeat agree on which loop some words name, and on which name none" {
  for words in lines_from("", "the last first loop hour 1 2 one -1 99999999999999999999") {
    repeated: Command? = parse("repeat {words}") catch _ { none }
    if repeated is some(:repeat(chosen, _, _)) {
      expect parse("recall {words}") == :recall(chosen)
    } else {
      expect parse("recall {words}") fails _
    }
  }
}

const nouns = "sausage sausages towel ice bucket ring; dog admiral lead odile aunt (teddy) floor"

fn says(line: Str, names: Str) -> Bool { names.words().any(name => line.words().has(name)) }

// A plain model of a line of those nouns. Returns the action, or else the words of the refusal.
fn handling(line: Str) -> Text {
  var things = List<Item>(), guests = List<Guest>()
  if says(line, "sausage sausages") { things.push(:sausage) }
  if says(line, "towel mop wipe") { things.push(:towel) }
  if says(line, "ice bucket chill") { things.push(:ice) }
  if says(line, "ring;") { things.push(:ring) }
  if says(line, "odile aunt") { guests.push(:odile) }
  if says(line, "(teddy)") { guests.push(:teddy) }
  if says(line, "feed") and things.is_empty() { things.push(:sausage) }
  if says(line, "dog admiral lead") {
    if things.is_empty() { things.push(:dog) } else { guests.push(:admiral) }
  }

  is_take = says(line, "take get pick grab catch move")
  if is_take { guests.clear() }
  action: Action = match (things, guests) {
    ([_, _, ..], _) | (_, [_, _, ..]) => return "One thing at a time."
    ([thing], [guest]) => :give(thing, guest)
    _ if says(line, "give show return") => return Confusion.which_gift.message
    _ if says(line, "feed") => return Confusion.whom.message
    ([thing], _) => if is_take { :get(thing) } else { :use(thing) }
    else => return Confusion.what.message
  }

  "{action}"
}

test "a line that takes, uses or gives is read by the things and the guests that it names" {
  verbs = "take get pick grab catch move use put tie mop wipe ice chill give show return feed"
  misread = lines_from(each(verbs.words().list()), nouns).filter(line => {
    handling(line) != match reading(line) {
      :understood(:act(action)) => "{action}"
      :understood(_) => "another command"
      :refused(confusion) => Text(confusion.message)
    }
  })

  expect misread == []
}

const verbs_with_names = """
  go walk run enter follow f look l examine x search take get pick grab catch move open use put tie
  mop wipe ice chill feed give show return talk ask speak pet tell warn knight close shut draw wake
  """

// Each ~ stands for the punctuation before a name, and each ^ for the punctuation after it.
fn is_misled_by_punctuation(line: Str) -> Bool {
  plain = reading(line.replace("~", "").replace("^", ""))
  [("", ":"), ("[(", ")];"), ("“", "”…"), ("« ", " »"), (", ", " ... —")].any(((before, after)) => {
    reading(line.replace("~", before).replace("^", after)) != plain
  })
}

test "punctuation around a name never changes how a line is read" {
  verb = each(verbs_with_names.words().list())
  lines = lines_from(verb, "~odile^ colonel ~ring^ ~garden^ ~n^ ~curtains^")
  expect lines.filter(line => is_misled_by_punctuation(line)) == []
}

test "nor does it beside a time, or where the name is the line's first word" {
  opening = each("follow", "follow ~the best man^", "~terrace^", "~e^")
  lines = lines_from(opening, "~pip^ for until 5 (5) 3:20 four")
  expect lines.filter(line => is_misled_by_punctuation(line)) == []
}

test "a time or a number keeps the punctuation that a name would lose" {
  time =
    each("(5)", "-5", ".5", "5:", "5 !", "( 5 )", "until [3:20]", "until ; 3:20", "until (four)")
  expect parse("{each("wait", "follow pip", "follow (pip)")} {time}") fails _
}

test "a TELL is of the first secret named, and LOVE names one only if nothing else does" {
  misread = lines_from("tell ines", "love knight ring letter rainbow the").filter(line => {
    secrets = line.words().filter_map(word => Secret.from_name(word))
    reading(line) != match secrets {
      [first, ..] => :understood(:act(:tell(:ines, first)))
      [] if line.contains("love") => :understood(:act(:tell(:ines, :letter)))
      [] => :refused(:which_secret)
    }
  })

  expect misread == []
}
