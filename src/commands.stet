// Reads a typed line. The first word is the verb, and its nouns are picked out from the rest, so
// "give the dog a sausage" means the same as "give sausage dog".
import unicode
import ./actions { Action }
import ./hour { Guest, Item, Secret }
import ./house { Direction, Room }
import ./minutes { Minute, parse_time }
import ./nouns { direction_named, guest_named, item_named, room_named, secret_named }

pub type Command =
  | act(Action)
  | walk(Room)
  | head(Direction)
  | wait(Span)
  | follow(Guest, Span)
  | repeat(loop_number: Int?, end: Minute?, account: Account)
  | redo(loop_number: Int?, end: Minute?, without: List<Minute>, account: Account)
  | reset
  | look
  | examine(List<Text>)
  | inventory
  | map
  | notes
  | timeline
  | recall(loop_number: Int?)
  | hint
  | help
  | quit

// How long to keep at something.
pub type Span = until_news | minutes(Minute) | until(Minute)

// How much of a replay is told.
pub type Account = full | quiet

pub table Confusion | message: Str {
  unknown_verb      | "That isn't something you know how to do. Type HELP for what is."
  where             | "Go where? Name a room or a direction."
  whom              | "Whom? Name Pip, Odile, the Colonel, Ines, Teddy or Admiral."
  what              | "Name something that you could carry in an apron or lead by the collar."
  which_gift        | "Name both, as in GIVE SAUSAGE TO DOG."
  one_at_a_time     | "One thing at a time."
  not_yours         | "A caterer who confiscates things doesn't work again. You'll have to be subtler."
  immovable         | "It took four people to put the tower there. You'll have to work on the guests."
  sabotage          | "The afternoon needs no help from you in going wrong."
  which_secret      | "That's no secret that you know. Your NOTES list the ones that you do."
  when              | "Give a time from 3:00 to 4:00, such as 3:20, or from 1 to 60 minutes."
  which_hour        | "Try REPEAT, REPEAT UNTIL 3:20, or REPEAT LOOP 2 UNTIL 3:20."
  which_redo        | "Try REDO, REDO UNTIL 3:20, or REDO LOOP 2 WITHOUT 3:04."
  which_loop        | "Try RECALL, or RECALL LOOP 2."
  waking_a_guest    | "It's a rule of the trade that a caterer never wakes a guest."
  maybe_reset       | "If you mean to give up this hour, type RESET by itself."
  maybe_quit        | "If you mean to leave the game, type QUIT by itself."
}

// Fails with a Confusion.
pub fn parse(line: Str) -> Command {
  // Just these lines ask to give up the game or the hour, whatever their punctuation.
  claim (succeeds and result is :quit) == (unpunctuated(words_of(line)) is ["quit" | "q"])
  claim (succeeds and result is :reset)
    == (unpunctuated(words_of(line)) is ["reset" | "sleep" | "wake"] | ["wake", "up"])

  // What's taken, used or given is the thing that the line names, and goes to the guest it names.
  claim if succeeds and result is :act(chosen) {
    typed = words_of(line)
    typed.size > 0 and keeps_to_names(chosen, typed[0], unpunctuated(typed[1..]))
  }

  words = words_of(line)
  bare_words = unpunctuated(words)
  if giving_up(bare_words) is some(command) { return command }
  if line.trim() == "?" { return :help }

  // Punctuation means nothing around a name, but it can be part of a time or a number.
  verb = words.first() else fail Confusion.unknown_verb
  rest = words[1..]
  match verb {
    "go" | "walk" | "run" | "enter" => destination(unpunctuated(rest)) else fail Confusion.where
    "wait" | "z" | "follow" | "f" if has_bare_four(words) => fail Confusion.when
    "wait" | "z" => :wait(span(rest))
    "follow" | "f" => :follow(guest(unpunctuated(rest)), span(without_guests(rest)))
    "repeat" | "replay" | "r" => repeat(words)
    "redo" => redo(words)
    "look" | "l" | "examine" | "x" | "search" => if rest.all(word => word == "around") {
      :look
    } else {
      :examine(unpunctuated(rest))
    }
    "inventory" | "i" => :inventory
    "map" => :map
    "notes" | "secrets" => :notes
    "timeline" => :timeline
    "recall" => recall(rest)
    "hint" | "think" => :hint
    "help" => :help
    _ if action(verb, unpunctuated(rest)) is some(chosen) => :act(chosen)
    else => destination(bare_words.first_items(1)) else fail Confusion.unknown_verb
  }
}

spec fn keeps_to_names(chosen: Action, verb: Str, words: [Text]) -> Bool {
  :get(item) | :use(item) | :give(item, _) = chosen else return true
  is_the_thing = match verb {
    "mop" | "wipe" => item is :towel
    "ice" | "chill" => item is :ice
    "feed" if item is :sausage | :dog => item is :sausage
    else => any word in words { item_named(word) == item }
  }

  // Any name but the thing's own is a guest's. TAKE ignores guests, and the rest have just one.
  is_the_thing
    and (every word in words {
      if item_named(word) != item {
        item_named(word) is none | some(:dog)
          and (chosen is :get(_) or whom(word) is none or whom(word) == receiver(chosen))
      }
    })
    and (receiver(chosen) is none or any word in words { whom(word) == receiver(chosen) })
}

spec fn whom(word: Str) -> Guest? {
  if word == "lead" { :admiral } else { guest_named(word) }
}

spec fn receiver(chosen: Action) -> Guest? {
  if chosen is :give(_, guest) { guest } else { none }
}

const punctuation = ascii_set(".,!?\"'")

fn words_of(line: Str) -> List<Text> {
  line.lower_ascii().words().map(word => {
    is_fraction = word.bytes is ['.', '0'..='9', ..]
    Text(if is_fraction { word } else { word.trim_chars(punctuation) })
  })
}

// A word that's all punctuation is dropped, so that "quit ..." has nothing after its verb.
fn unpunctuated(words: [Text]) -> List<Text> {
  words.filter_map(word => {
    trimmed = bare(word)
    if trimmed.is_empty() { none } else { Text(trimmed) }
  })
}

fn bare(word: Str) -> Str {
  unicode.trim_where(word, c => unicode.category(c).label.starts_with("P"))
}

// Returns none unless the verb is one for giving up the hour or the game. Neither can be undone, so
// no word after the verb is ignored.
fn giving_up(words: [Text]) -> Command? {
  match words {
    ["quit" | "q"] => :quit
    ["quit" | "q", ..] => fail Confusion.maybe_quit
    ["reset" | "sleep" | "wake"] | ["wake", "up"] => :reset
    ["wake", ..] if named(words, guest_named) is not none => fail Confusion.waking_a_guest
    ["reset" | "sleep" | "wake", ..] => fail Confusion.maybe_reset
    else => none
  }
}

// Returns none if the verb isn't one that takes a minute.
fn action(verb: Str, words: [Text]) -> Action? {
  match verb {
    "take" | "get" | "pick" | "grab" | "catch" | "move" => :get(portable(words))
    "untie" | "free" | "push" | "kick" | "break" | "smash" => fail Confusion.sabotage
    "open" if words.has("curtains") => fail Confusion.sabotage
    "use" | "put" | "tie" => use(words)
    "mop" | "wipe" => use(words + ["towel"])
    "ice" | "chill" => use(words + ["ice"])
    "feed" => feed(words)
    "give" | "show" | "return" => gift(words)
    "talk" | "ask" | "speak" | "pet" => :talk(guest(words))
    "tell" | "warn" => :tell(guest(words), secret(words))
    "knight" => :tell(guest(words), :knight)
    "close" | "shut" | "draw" if words.any(word => word is "curtain" | "curtains") =>
      :close_curtains
    else => none
  }
}

fn portable(words: [Text]) -> Item {
  thing(words) else fail (named(words, why_not_taken) else Confusion.what)
}

table why_not_taken(word: Str) -> Confusion? {
  "magnum" or "champagne" or "bottle" or "saber" or "sword" or "brandy" or "camera" => :not_yours
  "tower" or "table" or "cake" => :immovable
  else                         => none
}

// Using a thing on a guest is giving it to them.
fn use(words: [Text]) -> Action {
  item = thing(words)
  target = recipient(words, item)
  used = item else fail Confusion.what
  if target is some(who) { :give(used, who) } else { :use(used) }
}

fn feed(words: [Text]) -> Action {
  food: Item = if thing(words) is some(item) and item is not :dog { item } else { :sausage }
  :give(food, recipient(words, food) else fail Confusion.whom)
}

fn gift(words: [Text]) -> Action {
  item = thing(words)
  (some(given), some(who)) = (item, recipient(words, item)) else fail Confusion.which_gift
  :give(given, who)
}

// Admiral can be given as well as given to, so he's the thing only if nothing else is.
fn thing(words: [Text]) -> Item? {
  claim if succeeds {
    (result is none or any word in words { item_named(word) == result }) and every word in words {
      item_named(word) is none
        or item_named(word) == result
        or (item_named(word) is some(:dog) and result is not none)
    }
  }

  items = words.filter_map(word => item_named(word))
  sole(items.filter(item => item is not :dog)) else items.first()
}

// Unless Admiral is the item, he's a guest by any of his names.
fn recipient(words: [Text], item: Item?) -> Guest? {
  claim if succeeds {
    (result is none or any word in words { whom(word) == result }) and every word in words {
      whom(word) is none
        or whom(word) == result
        or (item is some(:dog) and item_named(word) == item)
    }
  }

  sole(words.filter_map(word => match (item_named(word), item) {
    (some(:dog), some(:dog)) => none
    (some(:dog), _) => Guest.admiral
    else => guest_named(word)
  }))
}

// Fails if the names are for more than one thing, or guest.
fn sole<T: Copy + Equal>(meanings: [T]) -> T? {
  first = try meanings.first()
  if meanings.any(other => other != first) { fail Confusion.one_at_a_time }
  first
}

fn destination(words: [Text]) -> Command? {
  if named(words, room_named) is some(room) { return :walk(room) }
  :head(try named(words, direction_named))
}

fn guest(words: [Text]) -> Guest { named(words, guest_named) else fail Confusion.whom }

// "love" is too common a word to count if a secret is named outright.
fn secret(words: [Text]) -> Secret {
  if named(words, secret_named) is some(first) { return first }
  if words.has("love") { :letter } else { fail Confusion.which_secret }
}

// Drops the guests' names, along with any punctuation that stands beside them.
fn without_guests(words: [Text]) -> List<Text> {
  words
    .chunks_by(word => bare(word).is_empty() or names_guest(bare(word)))
    .filter(run => not run.any(word => names_guest(bare(word))))
    .flat_map(run => copy run)
}

fn names_guest(word: Str) -> Bool {
  word is "the" | "best" | "flower" or guest_named(word) is not none
}

fn named<T: Copy>(words: [Text], meaning: fn(Str) -> T?) -> T? {
  for word in words {
    if meaning(word) is some(found) { return found }
  }

  none
}

// "four" is four o'clock only straight after "until", "till" or "to". Anywhere else it may well
// mean four minutes, or loop 4.
fn has_bare_four(words: [Text]) -> Bool {
  for at in 1..words.size {
    if words[at] == "four" and words[at - 1] is not "until" | "till" | "to" { return true }
  }

  false
}

// Unlike a noun, a time has to be all that's there, since a misread one would waste the loop.
fn span(words: [Text]) -> Span {
  if words.is_empty() { return :until_news }
  rest = if words[0] == "for" { words[1..] } else { words }
  match rest {
    [word] | [word, "minute" | "minutes"]
      if word.parse_digits(10) is some(count) and 1 <= count <= 60 => :minutes(Int(count))
    else => :until(end_time(rest) else fail Confusion.when)
  }
}

fn end_time(words: [Text]) -> Minute? {
  match words {
    [time] | ["until" | "till" | "to", time] | ["up", "until" | "till" | "to", time] =>
      parse_time(time)
    else => none
  }
}

// `line` begins with the verb, here and in `redo`.
fn repeat(take line: List<Text>) -> Command {
  (account, words) = split_quietly(line)
  if has_bare_four(words) { fail Confusion.which_hour }
  (loop_number, rest) = split_loop(words[1..])
  if rest.is_empty() { return :repeat(loop_number, none, account) }
  :repeat(loop_number, end_time(rest) else fail Confusion.which_hour, account)
}

fn redo(take line: List<Text>) -> Command {
  (account, words) = split_quietly(line)
  if has_bare_four(words) { fail Confusion.which_redo }
  (loop_number, rest) = split_loop(words[1..])
  (without, ending) = split_without(rest) else fail Confusion.which_redo
  if ending.is_empty() { return :redo(loop_number, none, without, account) }
  :redo(loop_number, end_time(ending) else fail Confusion.which_redo, without, account)
}

// Reads any "quietly", wherever it stands. Returns the account that's asked for, and the other
// words.
fn split_quietly(take words: List<Text>) -> (Account, List<Text>) {
  account: Account = if words.has("quietly") { :quiet } else { :full }
  words.retain(word => word != "quietly")
  (account, words)
}

// Reads any "without 3:00 and 3:04". Returns its times, and the words before or after it. Returns
// none if it can't be read, or has words on both sides.
fn split_without(words: [Text]) -> (List<Minute>, [Text])? {
  at = words.find("without") else return ([], words)
  after = words[at + 1..]
  stop = after.find_where(word => word is "up" | "until" | "till" | "to")
    else return (try time_list(after), words[..at])
  if at == 0 { (try time_list(after[..stop]), after[stop..]) } else { none }
}

// Reads one or more times. An "and" has to stand between two of them.
fn time_list(words: [Text]) -> List<Minute>? {
  var times = List<Minute>(), is_after_time = false
  for word in words {
    if not (is_after_time and word == "and") { times.push(try parse_time(word)) }
    is_after_time = word != "and"
  }

  if is_after_time { times } else { none }
}

fn recall(words: [Text]) -> Command {
  (loop_number, rest) = split_loop(words)
  if rest.is_empty() { :recall(loop_number) } else { fail Confusion.which_loop }
}

// Reads an opening such as "loop 2" or "the last hour". Returns its number, if it has one, and the
// words after it.
fn split_loop(words: [Text]) -> (Int?, [Text]) {
  at = words.find_where(word => word is not "the" | "last" | "loop" | "hour") else words.size
  if at < words.size and words[at].to_int() is some(number) and not words[..at].has("last") {
    return (number, words[at + 1..])
  }

  (none, words[at..])
}
