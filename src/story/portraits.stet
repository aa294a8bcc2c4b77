// What a close look shows. None of it can change, since the narrator doesn't compare it.
import ../hour { Guest }

pub table portrait(guest: Guest) -> Str {
  :pip     => """
    The flower girl, who is seven, and was not consulted about it.
    """

  :odile   => """
    The groom's great-aunt, in gray silk. She has outlived two doctors and looks forward to the
    third.
    """

  :colonel => """
    The bride's grandfather, who has eleven medals and is afraid of only one person.
    """

  :ines    => """
    The photographer. She would sell the bride for a good window.
    """

  :teddy   => """
    The best man, in the sense that the groom has only one friend who owns a waistcoat.
    """

  :admiral => """
    Odile's basset hound: sixty pounds of appetite in a suit made for eighty.
    """
}

pub table scenery(word: Str) -> Str? {
  "tower" or "puffs" or "cake"  => "Your masterpiece. It fears heat, damp, and being breathed on."
  "table"                       => "You asked for a sturdy one. This one is an antique."
  "curtains"                    => "Heavy velvet, on the sunny side of the ballroom. You shut them yourself at noon."
  "fountain" or "frog"          => "It throws a fine spray. You could lose anything in all that weed."
  "magnum" or "champagne"       => "Two bottles' worth of pressure behind one bottle's worth of cork."
  "saber" or "sabre" or "sword" => "Ceremonial, but nobody has told the edge."
  "brandy"                      => "Somebody's uncle made it. The label is just a drawing of a plum lying down."
  "sausage" or "sausages"       => "Pork and sage. You could TAKE one."
  "towel" or "towels"           => "Linen, and very thirsty. You could TAKE one."
  "ice" or "bucket" or "chest"  => "There's plenty in the cellar. You could TAKE some."
  "coffee" or "urn"             => "Black as a boot. You could TAKE a cup."
  else                          => none
}
