// Everything that a reset puts back. What the caterer knows is kept apart, in the narrator's
// memory, so that it can't affect what happens.
import ./house { Room }
import ./minutes { Minute, four_o_clock }

// Guests move in this order, so Admiral comes after Odile, whom he may be following.
pub table Guest | title: Str {
  pip           | "Pip"
  odile         | "Odile"
  colonel       | "the Colonel"
  ines          | "Ines"
  teddy         | "Teddy"
  admiral       | "Admiral"
}

pub type Secret = knight | ring | letter | rainbow

// `supply` is the room that never runs out of the item.
pub table Item | title: Str        | supply: Room? = none {
  sausage      | "a sausage"       | :kitchen
  towel        | "a tea towel"     | :kitchen
  ice          | "a bucket of ice" | :cellar
  coffee       | "a cup of coffee" | :library
  ring         | "the wedding ring"
  dog          | "Admiral"
}

pub type Dog = with_odile | tied | loose | under_table | at_your_heels | in_disgrace
pub type Magnum = in_cellar | in_sun | on_ice | smashed | burst | fetched_warm | fetched_cold
pub type Ring = in_hand | lost | with_you | safe
pub type Courtship = unspoken | hinted | engaged

// The defaults are how things stand at three o'clock.
pub data Hour {
  minute: Minute = 0,
  room: Room = :kitchen,  // where the caterer is
  places: [Room; 6] = [:kitchen, :terrace, :cellar, :ballroom, :garden, :terrace],  // by Guest
  carried: [Bool; 6] = [false; 6],  // by Item
  dog: Dog = :with_odile,
  magnum: Magnum = :in_cellar,
  ring: Ring = :in_hand,
  courtship: Courtship = :unspoken,
  is_pip_knighted: Bool = false,
  is_teddy_drunk: Bool = false,
  is_ines_after_rainbow: Bool = false,
  are_curtains_open: Bool = false,
  is_caramel_soft: Bool = false,
  is_floor_wet: Bool = false,
}

pub fn Hour.is_teddy_ringless(self) -> Bool { @ring is :lost | :with_you }
pub fn Hour.is_over(self) -> Bool { @minute == four_o_clock }
pub fn Hour.place_of(self, guest: Guest) -> Room { @places[Int(guest)] }
pub fn Hour.is_here(self, guest: Guest) -> Bool { @place_of(guest) == @room }

pub fn Hour.is_carrying(self, item: Item) -> Bool {
  match item {
    :ring => @ring is :with_you
    :dog => @dog is :at_your_heels
    else => @carried[Int(item)]
  }
}

pub fn Hour.pick_up(edit self, item: Item) { @carried[Int(item)] = true }
pub fn Hour.part_with(edit self, item: Item) { @carried[Int(item)] = false }
