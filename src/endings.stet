// What happens in the ballroom when the gong sounds at four.
import ./hour { Hour }

pub type Fall = dog_bolts | dog_leaps | cork | saber | teddy | puddle | sun

// Returns none if the tower stands. Several accidents may be waiting, and the quickest hides the
// rest.
pub fn fall(hour: Hour) -> Fall? {
  if hour.dog is :under_table { return :dog_bolts }
  if hour.dog is :at_your_heels { return :dog_leaps }
  if hour.magnum is :fetched_warm { return :cork }
  if hour.magnum is :smashed and hour.courtship is not :engaged { return :saber }
  if hour.is_teddy_drunk { return :teddy }
  if hour.is_floor_wet { return :puddle }
  if hour.is_caramel_soft { return :sun }
  none
}

// What becomes of the guests once there's an afternoon beyond four o'clock.
pub table Fate   | is_happy: Bool {
  pip_honored    | true
  pip_overlooked | false
  couple_dances  | true
  couple_parts   | false
  ines_triumphs  | true
  ines_makes_do  | false
}

pub fn fates(hour: Hour) -> [Fate; 3] {
  [
    if hour.is_pip_knighted { :pip_honored } else { :pip_overlooked },
    if hour.courtship is :engaged { :couple_dances } else { :couple_parts },
    if hour.is_ines_after_rainbow { :ines_triumphs } else { :ines_makes_do },
  ]
}
