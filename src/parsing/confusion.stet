// Why a line wasn't understood.
pub table Confusion | message: Str {
  unknown_verb      | "That isn't something you know how to do. Type HELP for what is."
  where             | "Go where? Name a room or a direction."
  whom              | "Whom? Name Pip, Odile, the Colonel, Ines, Teddy or Admiral."
  what              | "Name something that you could carry in an apron or lead by the collar."
  which_gift        | "Name both, as in GIVE SAUSAGE TO DOG."
  one_at_a_time     | "One thing at a time."
  not_yours         | "A caterer who confiscates things doesn't work again. You'll have to be subtler."
  immovable         | "It took four people to put the tower there. You'll have to work on the guests."
  sabotage          | "The afternoon needs no help from you in going wrong."
  which_secret      | "That's no secret that you know. Your NOTES list the ones that you do."
  when              | "Give a time from 3:00 to 4:00, such as 3:20, or from 1 to 60 minutes."
  which_hour        | "Try REPEAT, REPEAT UNTIL 3:20, or REPEAT LOOP 2 UNTIL 3:20."
  which_redo        | "Try REDO, REDO UNTIL 3:20, or REDO LOOP 2 WITHOUT 3:04."
  which_loop        | "Try RECALL, or RECALL LOOP 2."
  waking_a_guest    | "It's a rule of the trade that a caterer never wakes a guest."
  maybe_reset       | "If you mean to give up this hour, type RESET by itself."
  maybe_quit        | "If you mean to leave the game, type QUIT by itself."
}
