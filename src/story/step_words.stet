import ../actions { Action }
import ../game { Obstacle, Step }
import ./refusal_words { refusal_words }

// What the caterer did, to follow "you".
pub table action_words(action: Action) -> Text {
  :wait                => "waited"
  :go(room)            => "went to the {room.name}"
  :get(item)           => "took hold of {item.title}"
  :use(item)           => "used {item.title}"
  :give(item, guest)   => "gave {item.title} to {guest.title}"
  :talk(guest)         => "talked to {guest.title}"
  :tell(guest, secret) => "told {guest.title} about the {secret.name}"
  :close_curtains      => "closed the curtains"
}

pub table obstacle_words(obstacle: Obstacle, step: Step) -> Text {
  :wrong_room       | _ => "you were {step.room.as_place()}, and now you aren't."
  :refused(refusal) | _ => "you {action_words(step.action)}. {refusal_words(refusal)}"
}
