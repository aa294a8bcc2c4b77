// The two ways to tell something. The phrase has to read well after "Again," and "Last time:".
// Line breaks in the full telling mean nothing, since it's wrapped again for the screen.
pub data Words { phrase: Text, full: Text }

pub fn Words.new(phrase: Str, full: Str) -> Words { Words { phrase, full } }
