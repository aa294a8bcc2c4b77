import ../minutes { clock_time }
import ../objections { Objection }
import ./step_words { given_up_words }

pub fn objection_words(objection: Objection) -> Text {
  match objection {
    :no_way(direction) => "There's no way {direction}."
    :already_there(room) => "You're {room.as_place()} already."
    :already_three => "It's as three o'clock as it gets."
    :too_late(now) => "It's {clock_time(now)} already. The only way back is to RESET."
    :no_such_loop => "That isn't an hour that you've lived and left behind."
    :loop_given_up(loop_number, time) => given_up_words(loop_number, time)
    :no_errand(loop_number, time) =>
      "You ran no errand at {clock_time(time)} in loop {loop_number}. "
        + "RECALL {loop_number} lists what you did."
  }
}
