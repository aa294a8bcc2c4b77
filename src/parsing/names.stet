// Picks the things, guests and secrets out of a line's words.
import ../actions { Action }
import ../hour { Guest, Item, Secret }
import ../nouns { guest_named, item_named, secret_named }
import ./confusion { Confusion }
import ./words { Word }

pub spec fn keeps_to_names(chosen: Action, verb: Str, words: [Word]) -> Bool {
  :get(item) | :use(item) | :give(item, _) = chosen else return true
  is_the_thing = match verb {
    "mop" | "wipe" => item is :towel
    "ice" | "chill" => item is :ice
    "feed" if item is :sausage | :dog => item is :sausage
    else => any word in words { item_named(word.name) == item }
  }

  // Any name but the thing's own is a guest's. TAKE ignores guests, and the rest have just one.
  is_the_thing
    and (every word in words {
      if item_named(word.name) != item {
        item_named(word.name) is none | some(:dog)
          and (chosen is :get(_) or whom(word.name) is none or whom(word.name) == receiver(chosen))
      }
    })
    and (receiver(chosen) is none or any word in words { whom(word.name) == receiver(chosen) })
}

spec fn whom(word: Str) -> Guest? {
  if word == "lead" { :admiral } else { guest_named(word) }
}

spec fn receiver(chosen: Action) -> Guest? {
  if chosen is :give(_, guest) { guest } else { none }
}

// Admiral can be given as well as given to, so he's the thing only if nothing else is.
pub fn thing(words: [Word]) -> Item? {
  claim if succeeds {
    (result is none or any word in words { item_named(word.name) == result })
      and every word in words {
        item_named(word.name) is none
          or item_named(word.name) == result
          or (item_named(word.name) is some(:dog) and result is not none)
      }
  }

  items = words.filter_map(word => item_named(word.name))
  sole(items.filter(item => item is not :dog)) else items.first()
}

// Unless Admiral is the item, he's a guest by any of his names.
pub fn recipient(words: [Word], item: Item?) -> Guest? {
  claim if succeeds {
    (result is none or any word in words { whom(word.name) == result }) and every word in words {
      whom(word.name) is none
        or whom(word.name) == result
        or (item is some(:dog) and item_named(word.name) == item)
    }
  }

  sole(words.filter_map(word => match (item_named(word.name), item) {
    (some(:dog), some(:dog)) => none
    (some(:dog), _) => Guest.admiral
    else => guest_named(word.name)
  }))
}

// Fails if the names are for more than one thing, or guest.
fn sole<T: Copy + Equal>(meanings: [T]) -> T? {
  first = try meanings.first()
  if meanings.any(other => other != first) { fail Confusion.one_at_a_time }
  first
}

pub fn guest(words: [Word]) -> Guest { named(words, guest_named) else fail Confusion.whom }

// "love" is too common a word to count if a secret is named outright.
pub fn secret(words: [Word]) -> Secret {
  if named(words, secret_named) is some(first) { return first }
  if has_name(words, "love") { :letter } else { fail Confusion.which_secret }
}

// Drops each guest's name, such as "the best man", with any punctuation that stands beside it.
pub fn without_guests(words: [Word]) -> List<Word> {
  words
    .chunks_by(word => word.name.is_empty() or is_part_of_guest_name(word))
    .filter(run => not run.any(word => is_part_of_guest_name(word)))
    .flat_map(run => copy run)
}

fn is_part_of_guest_name(word: Word) -> Bool {
  word.name is "the" | "best" | "flower" or guest_named(word.name) is not none
}

pub fn has_name(words: [Word], name: Str) -> Bool { words.any(word => word.name == name) }

pub fn named<T: Copy>(words: [Word], meaning: fn(Str) -> T?) -> T? {
  for word in words {
    if meaning(word.name) is some(found) { return found }
  }

  none
}
