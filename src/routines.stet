// Where each guest wants to be. They walk there a room a minute, as the caterer does.
import ./hour { Guest, Hour }
import ./house { Room }

// Early enough to reach the ballroom from anywhere before four.
const gathering_minute = 57

pub fn move_guests(edit hour: Hour) {
  for guest in Guest.all {
    hour.places[Int(guest)] = hour.place_of(guest).toward(destination(hour, guest))
  }
}

fn destination(hour: Hour, guest: Guest) -> Room {
  match guest {
    :admiral => admiral_destination(hour)
    _ if hour.minute >= gathering_minute => :ballroom
    :pip => pip_destination(hour)
    :odile => odile_destination(hour)
    :colonel => colonel_destination(hour)
    :ines => ines_destination(hour)
    :teddy => teddy_destination(hour)
  }
}

fn pip_destination(hour: Hour) -> Room {
  if hour.is_pip_knighted { return :ballroom }
  match hour.minute {
    0..=4 => :kitchen
    5..=10 => :ballroom
    11..=16 => :garden
    17..=21 => :terrace
    22..=30 => :garden
    else => :library
  }
}

fn odile_destination(hour: Hour) -> Room {
  if hour.courtship is :engaged { return :garden }
  if hour.courtship is :hinted and hour.minute >= 30 { return :library }
  if hour.dog is :in_disgrace or hour.minute < 15 { :terrace } else { :ballroom }
}

fn colonel_destination(hour: Hour) -> Room {
  if hour.courtship is :engaged { return :garden }
  match hour.minute {
    0..=5 => :cellar
    6..=11 => :terrace
    12..=48 => :library
    49..=52 => :terrace
    else => :ballroom
  }
}

fn ines_destination(hour: Hour) -> Room {
  if hour.is_ines_after_rainbow { return :garden }
  match hour.minute {
    12..=21 => :library
    22..=32 => :kitchen
    else => :ballroom
  }
}

fn teddy_destination(hour: Hour) -> Room {
  if hour.is_teddy_drunk or (hour.is_teddy_ringless() and hour.minute > 30) { return :cellar }
  if hour.minute < 38 { :garden } else { :kitchen }
}

fn admiral_destination(hour: Hour) -> Room {
  match hour.dog {
    :with_odile | :in_disgrace => hour.place_of(:odile)
    :at_your_heels => hour.room
    :tied => :terrace
    :under_table => :ballroom
    :loose => match hour.minute {
      0..=29 => :garden
      30..=42 => :kitchen
      else => :ballroom
    }
  }
}
