import ../actions { Refusal }
import ./words { capitalized }

pub table refusal_words(refusal: Refusal) -> Text {
  :hour_is_over          => "The hour is over. You can RESET or QUIT."
  :unknown_secret        => "You haven't learned enough for that yet."
  :no_door(room)         => "No door leads from here to the {room.name}."
  :guest_absent(guest)   => "{capitalized(guest.title)} isn't here."
  :item_absent(item)     => "You can't get {item.title} here."
  :not_carried(item)     => "You don't have {item.title}."
  :already_carried(item) => "You already have {item.title}."
  :no_use_here(item)     => "Nothing here calls for {item.title}."
  :unwanted(item, guest) => "{capitalized(guest.title)} has no use for {item.title}."
  :no_news(guest)        => "Telling {guest.title} that would do no good."
  :no_open_curtains      => "There are no open curtains here."
}
