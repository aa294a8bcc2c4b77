// The time of day, which never leaves the hour from three to four.

pub const four_o_clock = 60

// A plain `wait` or `follow` gives up after this many minutes, so that a quiet room or a familiar
// guest doesn't swallow the loop.
pub const patience = 10

// Minutes past three.
pub type Minute = Int where 0 <= it <= four_o_clock

pub fn clock_time(minute: Minute) -> Text {
  if minute == four_o_clock { "4:00" } else { "3:{minute.zero_pad(2)}" }
}

pub fn parse_time(word: Str) -> Minute? {
  if word is "4:00" | "4.00" { return four_o_clock }
  digits = try (word.strip_prefix("3:") else word.strip_prefix("3."))
  minute = try digits.parse_digits(10)
  if digits.size == 2 and minute < four_o_clock { Minute.of(minute) } else { none }
}

test "every time reads back as it's printed" {
  minute = each(0..=four_o_clock)
  expect parse_time(clock_time(minute)) == minute
}

test "a time outside the hour isn't read" {
  expect parse_time(each("2:59", "3:60", "4:01", "3:5", "3:-1", "3:005", "3:", "")) is none
}
