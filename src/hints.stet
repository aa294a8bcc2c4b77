// A nudge for a stuck player, which depends on how four o'clock last went and on what they know.
import ./endings { Fall, Fate }
import ./hour { Secret }
import ./minutes { four_o_clock }
import ./narrator { Memory, Spot }

pub fn hint(memory: Memory) -> Text {
  finale = memory.views.get(Spot { minute: four_o_clock, room: :ballroom })
    else return "Nothing has gone wrong yet. FOLLOW somebody, or WAIT UNTIL 4:00."

  for sight in finale {
    if sight is :fall(fall) { return remedy(memory, fall) }
    if sight is :fate(fate) and kinder_way(fate) is some(secret) { return lead(memory, secret) }
  }

  "There's nothing left to mend. Your NOTES say if there's anything left to break."
}

table remedy(memory: Memory, fall: Fall) -> Text {
  _ | :dog_bolts => "Who lets the dog loose, and why? {lead(memory, :knight)}"
  _ | :dog_leaps => "He's a good dog, but he isn't your dog. GIVE him back to Odile."
  _ | :cork      => "The magnum stands on the terrace from 3:10, and there's ice in the cellar."
  _ | :saber     => "Why must he show off at all? {lead(memory, :letter)}"
  _ | :teddy     => "Teddy only drinks if he has no ring by 3:35. {lead(memory, :ring)}"
  _ | :puddle    => "Be in the ballroom at 3:54, with a tea towel to USE."
  _ | :sun       => "Ines would leave the curtains alone for a better light. {lead(memory, :rainbow)}"
}

table kinder_way(fate: Fate) -> Secret? {
  :pip_overlooked                                  => :knight
  :couple_parts                                    => :letter
  :ines_makes_do                                   => :rainbow
  :pip_honored or :couple_dances or :ines_triumphs => none
}

fn lead(memory: Memory, secret: Secret) -> Text { next_step(secret, memory.knows(secret)) }

table next_step(secret: Secret, is_known: Bool) -> Str {
  :knight  | false => "FOLLOW PIP UNTIL 3:20."
  :knight  | true  => "TELL PIP KNIGHT, before she finds a quest of her own."
  :ring    | false => "Be in the garden at 3:06."
  :ring    | true  => "TELL TEDDY RING, while he's still in the garden."
  :letter  | false => "Be in the library at 3:42, when the Colonel thinks that he's alone."
  :letter  | true  => "The Colonel will never say it, so TELL ODILE LETTER before 3:30."
  :rainbow | false => "Be in the garden at 3:47."
  :rainbow | true  => "TELL INES RAINBOW before 3:36."
}
