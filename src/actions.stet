// What the caterer can spend a minute on, and what comes of it.
import ./hour { Guest, Hour, Item, Secret }
import ./house { Room }

pub type Action =
  | wait
  | go(Room)
  | get(Item)
  | use(Item)
  | give(Item, Guest)
  | talk(Guest)
  | tell(Guest, Secret)
  | close_curtains

// Actions count as the same if this makes them equal, as it does `use sausage` and `give sausage to
// dog`. They then share a last time, and either one does an errand for the other.
pub fn Action.canonical(self) -> Action {
  if self is :give(item, _) { :use(item) } else { self }
}

// An action, and the room that it was begun in. A loop has one for each minute.
pub data Step { room: Room, action: Action }

// Why an action is impossible.
pub type Refusal =
  | hour_is_over
  | unknown_secret
  | no_door(Room)
  | guest_absent(Guest)
  | item_absent(Item)
  | not_carried(Item)
  | already_carried(Item)
  | no_use_here(Item)
  | unwanted(Item, Guest)
  | no_news(Guest)
  | no_open_curtains

// How an action turns out. One action can lead to different deeds, depending on the hour.
pub type Deed =
  | take_sausage
  | take_towel
  | take_ice
  | take_coffee
  | fish_out_ring
  | tug_at_dog
  | ice_magnum
  | mop_floor
  | fumble_knot
  | close_curtains
  | lose_curtain_war
  | feed_dog
  | lure_dog
  | return_dog
  | return_dog_to_couple
  | return_ring
  | return_ring_late
  | sober_teddy
  | waste_coffee
  | knight_pip
  | warn_teddy
  | point_out_ring
  | fail_to_convince_teddy
  | tell_odile
  | tell_odile_late
  | urge_colonel
  | tell_ines
  | tell_ines_late
  | pip_is_guarded
  | pip_is_sorry
  | pip_reports
  | odile_is_dry
  | odile_is_thinking
  | couple_is_busy
  | colonel_explains_salute
  | colonel_is_undaunted
  | ines_wants_light
  | ines_is_busy
  | teddy_is_fine
  | teddy_is_frantic
  | teddy_is_drunk
  | teddy_is_grateful
  | dog_listens

// Knowledge decides whether an action can be tried, and never how it turns out.
pub fn Action.needed_secret(self) -> Secret? {
  match self {
    :tell(_, secret) => secret
    :get(:ring) => :ring
    else => none
  }
}

// The thing that a deed handles, and the guest who gets it.
spec fn handled(deed: Deed) -> (Item, Guest?)? {
  match deed {
    :take_sausage => (:sausage, none)
    :take_towel | :mop_floor => (:towel, none)
    :take_ice | :ice_magnum => (:ice, none)
    :take_coffee => (:coffee, none)
    :fish_out_ring => (:ring, none)
    :tug_at_dog | :fumble_knot => (:dog, none)
    :feed_dog | :lure_dog => (:sausage, :admiral)
    :return_dog | :return_dog_to_couple => (:dog, :odile)
    :return_ring | :return_ring_late => (:ring, :teddy)
    :sober_teddy | :waste_coffee => (:coffee, :teddy)
    else => none
  }
}

// Fails with a Refusal if the action is impossible. Waiting and walking aren't deeds.
pub fn attempt(hour: Hour, action: Action) -> Deed? {
  claim if hour.is_over() { fails }

  // Until four, the caterer can always wait, go next door, and talk to whoever is in the room.
  claim if hour.minute < 60 {
    match action {
      :wait => succeeds
      :go(room) => succeeds == (hour.room.distance(room) == 1)
      :talk(guest) => succeeds == (hour.place_of(guest) == hour.room)
      else => true
    }
  }

  // Nothing is done to a guest who's elsewhere, or with an item that isn't carried.
  claim if succeeds and action is :give(_, guest) | :tell(guest, _) {
    hour.place_of(guest) == hour.room
  }

  claim if succeeds and action is :give(item, _) | :use(item) { hour.is_carrying(item) }

  // A thing is taken, iced, mopped or closed only in the room where it is.
  claim if succeeds and result is some(deed) {
    match deed {
      :take_sausage | :take_towel => hour.room is :kitchen
      :take_ice => hour.room is :cellar
      :take_coffee => hour.room is :library
      :fish_out_ring | :point_out_ring => hour.room is :garden and hour.ring is :lost
      :tug_at_dog => hour.place_of(:admiral) == hour.room
      :ice_magnum => hour.room is :terrace and hour.magnum is :in_sun
      :mop_floor => hour.room is :ballroom and hour.is_floor_wet
      :close_curtains | :lose_curtain_war => hour.room is :ballroom and hour.are_curtains_open
      else => true
    }
  }

  // What comes of taking, using or giving a thing is about that thing, and a gift's guest gets it.
  claim if succeeds and action is :get(item) | :use(item) | :give(item, _) {
    result is some(deed)
      and handled(deed) is some((thing, receiver))
      and thing == item
      and (action is not :give(_, _) or (receiver is some(guest) and action == :give(item, guest)))
  }

  // Every action but a wait or a walk has an outcome for the narrator to tell.
  claim if succeeds { (result is none) == (action is :wait | :go(_)) }

  if hour.is_over() { fail Refusal.hour_is_over }
  if action is :give(_, guest) | :talk(guest) | :tell(guest, _) and not hour.is_here(guest) {
    fail Refusal.guest_absent(guest)
  }

  if action is :give(item, _) | :use(item) and not hour.is_carrying(item) {
    fail Refusal.not_carried(item)
  }

  match action {
    :wait => none
    :go(room) => if hour.room.distance(room) == 1 { none } else { fail Refusal.no_door(room) }
    :get(item) => get(hour, item)
    :use(item) => use(hour, item)
    :give(item, guest) => gift(hour, item, guest) else fail Refusal.unwanted(item, guest)
    :talk(guest) => talk(hour, guest)
    :tell(guest, secret) => tell(hour, guest, secret)
    :close_curtains => close_curtains(hour)
  }
}

fn get(hour: Hour, item: Item) -> Deed {
  if hour.is_carrying(item) { fail Refusal.already_carried(item) }
  is_in_reach = match item {
    :ring => hour.room is :garden and hour.ring is :lost
    :dog => hour.is_here(:admiral)
    else => item.supply == hour.room
  }

  if not is_in_reach { fail Refusal.item_absent(item) }
  match item {
    :sausage => :take_sausage
    :towel => :take_towel
    :ice => :take_ice
    :coffee => :take_coffee
    :ring => :fish_out_ring
    :dog => :tug_at_dog
  }
}

fn use(hour: Hour, item: Item) -> Deed {
  for guest in Guest.all {
    if hour.is_here(guest) and gift(hour, item, guest) is some(deed) { return deed }
  }

  match (item, hour.room) {
    (:ice, :terrace) if hour.magnum is :in_sun => :ice_magnum
    (:towel, :ballroom) if hour.is_floor_wet => :mop_floor
    (:dog, _) => :fumble_knot
    else => fail Refusal.no_use_here(item)
  }
}

// Returns none if the guest doesn't want the item.
fn gift(hour: Hour, item: Item, guest: Guest) -> Deed? {
  match (item, guest) {
    (:sausage, :admiral) => if hour.dog is :loose | :under_table { :lure_dog } else { :feed_dog }
    (:dog, :odile) => if hour.courtship is :engaged { :return_dog_to_couple } else { :return_dog }
    (:ring, :teddy) => if hour.is_teddy_drunk { :return_ring_late } else { :return_ring }
    (:coffee, :teddy) if hour.is_teddy_drunk => if hour.ring is :safe {
      :sober_teddy
    } else {
      :waste_coffee
    }
    else => none
  }
}

fn talk(hour: Hour, guest: Guest) -> Deed {
  match guest {
    :pip if hour.is_pip_knighted => :pip_reports
    :pip => if hour.dog is :with_odile | :tied { :pip_is_guarded } else { :pip_is_sorry }
    :odile if hour.is_carrying(:dog) => use(hour, :dog)
    :odile | :colonel if hour.courtship is :engaged => :couple_is_busy
    :odile => if hour.courtship is :hinted { :odile_is_thinking } else { :odile_is_dry }
    :colonel if hour.magnum is :smashed and hour.minute >= 51 => :colonel_is_undaunted
    :colonel => :colonel_explains_salute
    :ines => if hour.is_ines_after_rainbow { :ines_is_busy } else { :ines_wants_light }
    :teddy if hour.is_teddy_drunk => :teddy_is_drunk
    :teddy => match hour.ring {
      :in_hand => :teddy_is_fine
      :lost | :with_you => :teddy_is_frantic
      :safe => :teddy_is_grateful
    }
    :admiral => :dog_listens
  }
}

// The deadlines leave Odile and Ines time to reach their scenes from anywhere in the house.
fn tell(hour: Hour, guest: Guest, secret: Secret) -> Deed {
  match (guest, secret) {
    (:pip, :knight) if not hour.is_pip_knighted => :knight_pip
    (:teddy, :ring) if hour.ring is :in_hand => :warn_teddy
    (:teddy, :ring) if hour.is_carrying(:ring) => use(hour, :ring)
    (:teddy, :ring) if hour.ring is :lost => if hour.room is :garden {
      :point_out_ring
    } else {
      :fail_to_convince_teddy
    }
    (:odile, :letter) if hour.courtship is :unspoken => if hour.minute < 30 {
      :tell_odile
    } else {
      :tell_odile_late
    }
    (:colonel, :letter) if hour.courtship is not :engaged => :urge_colonel
    (:ines, :rainbow) if not hour.is_ines_after_rainbow => if hour.minute < 45 {
      :tell_ines
    } else {
      :tell_ines_late
    }
    else => fail Refusal.no_news(guest)
  }
}

fn close_curtains(hour: Hour) -> Deed {
  if hour.room is not :ballroom or not hour.are_curtains_open { fail Refusal.no_open_curtains }
  if hour.is_here(:ines) { :lose_curtain_war } else { :close_curtains }
}

pub fn Deed.apply(self, edit hour: Hour) {
  match self {
    :take_sausage => hour.pick_up(:sausage)
    :take_towel => hour.pick_up(:towel)
    :take_ice => hour.pick_up(:ice)
    :take_coffee => hour.pick_up(:coffee)
    :fish_out_ring => hour.ring = :with_you
    :ice_magnum => {
      hour.part_with(:ice)
      hour.magnum = :on_ice
    }
    :mop_floor => {
      hour.part_with(:towel)
      hour.is_floor_wet = false
    }
    :close_curtains => hour.are_curtains_open = false
    :feed_dog => hour.part_with(:sausage)
    :lure_dog => {
      hour.part_with(:sausage)
      hour.dog = :at_your_heels
    }
    :return_dog | :return_dog_to_couple => hour.dog = :in_disgrace
    :return_ring | :return_ring_late | :warn_teddy | :point_out_ring => hour.ring = :safe
    :sober_teddy => {
      hour.part_with(:coffee)
      hour.is_teddy_drunk = false
    }
    :waste_coffee => hour.part_with(:coffee)
    :knight_pip => hour.is_pip_knighted = true
    :tell_odile => hour.courtship = :hinted
    :tell_ines => hour.is_ines_after_rainbow = true
    else => {}
  }
}
