import ../actions { Action, Step }
import ../game { ReplayEnd }
import ../minutes { Minute, clock_time }
import ./refusal_words { refusal_words }

// What the caterer did, to follow "you".
pub table action_words(action: Action) -> Text {
  :wait                => "waited"
  :go(room)            => "went to the {room.name}"
  :get(item)           => "took hold of {item.title}"
  :use(item)           => "used {item.title}"
  :give(item, guest)   => "gave {item.title} to {guest.title}"
  :talk(guest)         => "talked to {guest.title}"
  :tell(guest, secret) => "told {guest.title} about the {secret.name}"
  :close_curtains      => "closed the curtains"
}

pub fn retracing_words(loop_number: Int) -> Text { "You retrace loop {loop_number}." }

// Why a replay of these steps ended before its time. Returns none if it didn't.
pub fn early_end_words(loop_number: Int, steps: [Step], end: ReplayEnd) -> Text? {
  match end {
    :out_of_time => none
    :nothing_left => "That's all there is. {given_up_words(loop_number, steps.size)}"
    :wrong_room(time) =>
      stop_words(loop_number, time, "were {steps[time].room.as_place()}, and now you aren't.")
    :refused(time, refusal) =>
      stop_words(loop_number, time, "{action_words(steps[time].action)}. {refusal_words(refusal)}")
  }
}

fn stop_words(loop_number: Int, minute: Minute, reason: Str) -> Text {
  "The replay stops. At {clock_time(minute)} in loop {loop_number} you {reason}"
}

pub fn given_up_words(loop_number: Int, minute: Minute) -> Text {
  "You gave up on loop {loop_number} at {clock_time(minute)}."
}

pub fn undone_words(loop_number: Int, times: [Minute]) -> Text {
  "Left undone from loop {loop_number}: {times.map(time => clock_time(time)).join(", ")}."
}
