// Reads a typed line. The first word is the verb, and its nouns are picked out from the rest, so
// "give the dog a sausage" means the same as "give sausage dog".
import ./actions { Action }
import ./hour { Guest, Item }
import ./house { Direction, Room }
import ./minutes { Minute }
import ./nouns { direction_named, guest_named, room_named }
import ./parsing/confusion { Confusion }
import ./parsing/loops { Account, recalled_loop, replay_request }
import ./parsing/names {
  guest, has_name, keeps_to_names, named, recipient, secret, thing, without_guests,
}
import ./parsing/times { Span, has_bare_four, span }
import ./parsing/words { Word, names_of, words_of }

pub type Command =
  | act(Action)
  | walk(Room)
  | head(Direction)
  | wait(Span)
  | follow(Guest, Span)
  | repeat(loop_number: Int?, end: Minute?, account: Account)
  | redo(loop_number: Int?, end: Minute?, without: List<Minute>, account: Account)
  | reset
  | look
  | examine(List<Text>)
  | inventory
  | map
  | notes
  | timeline
  | recall(loop_number: Int?)
  | hint
  | help
  | quit

// Fails with a Confusion.
pub fn parse(line: Str) -> Command {
  // Just these lines ask to give up the game or the hour, whatever their punctuation.
  claim (succeeds and result is :quit) == (names_of(words_of(line.lower_ascii())) is ["quit" | "q"])
  claim (succeeds and result is :reset)
    == (names_of(words_of(line.lower_ascii())) is ["reset" | "sleep" | "wake"] | ["wake", "up"])

  // What's taken, used or given is the thing that the line names, and goes to the guest it names.
  claim if succeeds and result is :act(chosen) {
    typed = words_of(line.lower_ascii())
    typed.size > 0 and keeps_to_names(chosen, typed[0].text, typed[1..])
  }

  lowered = line.lower_ascii()
  words = words_of(lowered)
  if giving_up(words) is some(command) { return command }
  if line.trim() == "?" { return :help }

  verb = words.first()?.text else fail Confusion.unknown_verb
  rest = words[1..]
  match verb {
    "go" | "walk" | "run" | "enter" => destination(rest) else fail Confusion.where
    "wait" | "z" => :wait(span(rest))
    "follow" | "f" => follow(rest)
    "repeat" | "replay" | "r" => repeat(rest)
    "redo" => redo(rest)
    "look" | "l" | "examine" | "x" | "search" => look(rest)
    "inventory" | "i" => :inventory
    "map" => :map
    "notes" | "secrets" => :notes
    "timeline" => :timeline
    "recall" => :recall(recalled_loop(rest))
    "hint" | "think" => :hint
    "help" => :help
    _ if action(verb, rest) is some(chosen) => :act(chosen)
    else => opening_destination(words) else fail Confusion.unknown_verb
  }
}

// Returns none unless the verb is one for giving up the hour or the game. Neither can be undone, so
// no word after the verb is ignored.
fn giving_up(words: [Word]) -> Command? {
  match names_of(words) {
    ["quit" | "q"] => :quit
    ["quit" | "q", ..] => fail Confusion.maybe_quit
    ["reset" | "sleep" | "wake"] | ["wake", "up"] => :reset
    ["wake", ..] if named(words, guest_named) is not none => fail Confusion.waking_a_guest
    ["reset" | "sleep" | "wake", ..] => fail Confusion.maybe_reset
    else => none
  }
}

fn look(words: [Word]) -> Command {
  if words.all(word => word.text == "around") { return :look }
  :examine(names_of(words).map(name => Text(name)))
}

fn follow(words: [Word]) -> Command {
  // This has to come first, since dropping the name could bring "until" and "four" together.
  if has_bare_four(words) { fail Confusion.when }
  :follow(guest(words), span(without_guests(words)))
}

fn repeat(words: [Word]) -> Command {
  asked = replay_request(words) else fail Confusion.which_hour
  if not asked.without.is_empty() { fail Confusion.which_hour }
  :repeat(asked.loop_number, asked.end, asked.account)
}

fn redo(words: [Word]) -> Command {
  asked = replay_request(words) else fail Confusion.which_redo
  :redo(asked.loop_number, asked.end, asked.without, asked.account)
}

// Returns none if the verb isn't one that takes a minute.
fn action(verb: Str, words: [Word]) -> Action? {
  match verb {
    "take" | "get" | "pick" | "grab" | "catch" | "move" => :get(portable(words))
    "untie" | "free" | "push" | "kick" | "break" | "smash" => fail Confusion.sabotage
    "open" if has_name(words, "curtains") => fail Confusion.sabotage
    "use" | "put" | "tie" => use(words)
    "mop" | "wipe" => use(words + [Word { text: verb, name: "towel" }])
    "ice" | "chill" => use(words + [Word { text: verb, name: "ice" }])
    "feed" => feed(words)
    "give" | "show" | "return" => gift(words)
    "talk" | "ask" | "speak" | "pet" => :talk(guest(words))
    "tell" | "warn" => :tell(guest(words), secret(words))
    "knight" => :tell(guest(words), :knight)
    "close" | "shut" | "draw" if words.any(word => word.name is "curtain" | "curtains") =>
      :close_curtains
    else => none
  }
}

fn portable(words: [Word]) -> Item {
  thing(words) else fail (named(words, why_not_taken) else Confusion.what)
}

table why_not_taken(word: Str) -> Confusion? {
  "magnum" or "champagne" or "bottle" or "saber" or "sword" or "brandy" or "camera" => :not_yours
  "tower" or "table" or "cake" => :immovable
  else                         => none
}

// Using a thing on a guest is giving it to them.
fn use(words: [Word]) -> Action {
  item = thing(words)
  target = recipient(words, item)
  used = item else fail Confusion.what
  if target is some(who) { :give(used, who) } else { :use(used) }
}

fn feed(words: [Word]) -> Action {
  food: Item = if thing(words) is some(item) and item is not :dog { item } else { :sausage }
  :give(food, recipient(words, food) else fail Confusion.whom)
}

fn gift(words: [Word]) -> Action {
  item = thing(words)
  (some(given), some(who)) = (item, recipient(words, item)) else fail Confusion.which_gift
  :give(given, who)
}

fn destination(words: [Word]) -> Command? {
  if named(words, room_named) is some(room) { return :walk(room) }
  :head(try named(words, direction_named))
}

// A line may begin with a room or a direction, in place of a verb.
fn opening_destination(words: [Word]) -> Command? {
  destination([try words.first_where(word => not word.name.is_empty())])
}
