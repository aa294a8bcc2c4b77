import ../hour { Secret }

// The word in capitals is the one to use with `tell`.
pub table secret_words(secret: Secret) -> Str {
  :knight  => "Pip is a KNIGHT in need of a quest."
  :ring    => "Teddy drops the RING in the fountain at 3:06."
  :letter  => "The Colonel's LETTER says that he loves Odile."
  :rainbow => "There's a RAINBOW in the garden at 3:47."
}
