// The names that a player may use for things.
import ./hour { Guest, Item, Secret }
import ./house { Direction, Room }

pub table guest_named(word: Str) -> Guest? {
  "pip" or "girl"               => :pip
  "odile" or "aunt"             => :odile
  "colonel" or "aubrey"         => :colonel
  "ines" or "photographer"      => :ines
  "teddy" or "man"              => :teddy
  "admiral" or "dog" or "hound" => :admiral
  else                          => none
}

pub table item_named(word: Str) -> Item? {
  "sausage" or "sausages"                 => :sausage
  "towel" or "towels"                     => :towel
  "ice" or "bucket"                       => :ice
  "coffee" or "cup"                       => :coffee
  "ring"                                  => :ring
  "admiral" or "dog" or "hound" or "lead" => :dog
  else                                    => none
}

pub table secret_named(word: Str) -> Secret? {
  "knight" or "quest" => :knight
  "ring"              => :ring
  "letter"            => :letter
  "rainbow"           => :rainbow
  else                => none
}

pub table direction_named(word: Str) -> Direction? {
  "n"  => :north
  "s"  => :south
  "e"  => :east
  "w"  => :west
  else => Direction.from_name(word)
}

pub fn room_named(word: Str) -> Room? { Room.from_name(word) }
