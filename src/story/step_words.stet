import ../actions { Action, Step }
import ../game { Obstacle }
import ../minutes { Minute, clock_time }
import ./refusal_words { refusal_words }

// What the caterer did, to follow "you".
pub table action_words(action: Action) -> Text {
  :wait                => "waited"
  :go(room)            => "went to the {room.name}"
  :get(item)           => "took hold of {item.title}"
  :use(item)           => "used {item.title}"
  :give(item, guest)   => "gave {item.title} to {guest.title}"
  :talk(guest)         => "talked to {guest.title}"
  :tell(guest, secret) => "told {guest.title} about the {secret.name}"
  :close_curtains      => "closed the curtains"
}

table obstacle_words(obstacle: Obstacle, step: Step) -> Text {
  :wrong_room       | _ => "you were {step.room.as_place()}, and now you aren't."
  :refused(refusal) | _ => "you {action_words(step.action)}. {refusal_words(refusal)}"
}

// `minute` is when the step was taken in the earlier loop.
pub fn stop_words(loop_number: Int, minute: Minute, step: Step, obstacle: Obstacle) -> Text {
  reason = obstacle_words(obstacle, step)
  "The replay stops. At {clock_time(minute)} in loop {loop_number} {reason}"
}

pub fn given_up_words(loop_number: Int, minute: Minute) -> Text {
  "You gave up on loop {loop_number} at {clock_time(minute)}."
}

pub fn ran_out_words(loop_number: Int, minute: Minute) -> Text {
  "That's all there is. {given_up_words(loop_number, minute)}"
}

pub fn undone_words(loop_number: Int, times: [Minute]) -> Text {
  "Left undone from loop {loop_number}: {times.map(time => clock_time(time)).join(", ")}."
}

pub fn no_errand_words(loop_number: Int, minute: Minute) -> Text {
  "You ran no errand at {clock_time(minute)} in loop {loop_number}. "
    + "RECALL {loop_number} lists what you did."
}
