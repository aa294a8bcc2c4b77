// Plays scripts, which are typed lines with semicolons between them, each in a new game.
import ../page { Page }
import ../session { Session }

// Returns the session and its last reply.
fn play(script: Str) -> (Session, Page) {
  var session = Session()
  var page = session.begin()
  for line in script.split(';') { page = session.respond(line) }
  (session, page)
}

pub fn session_after(script: Str) -> Session { play(script).0 }

// The last reply, on one line.
pub fn reply(script: Str) -> Text { play(script).1.lines.join(" ").words().list().join(" ") }

// What LOOK prints after the script, without the closing line.
pub fn view_after(script: Str) -> Text { reply("{script}; look").cut_text(" -- ").0 }

// Each of these begins at three, and ends in the next loop.
pub const terrace_hour = "go terrace; wait until 4:00"

pub const two_sausages =
  "take sausage; go terrace; give sausage to dog; go kitchen; take sausage; reset"

pub const learn_everything =
  "garden; wait 3:06; terrace; wait 3:20; library; wait 3:42; garden; wait 4:00"

// These need the secrets, and end before four.
pub const three_errands =
  "garden; tell teddy ring; terrace; tell odile letter; ballroom; tell ines rainbow"

pub const catch_the_dog = "take sausage; {three_errands}; terrace; wait 3:20; feed dog; "
  + "tell pip knight; ballroom; give dog to odile"

// These need the secrets too, and end at four with the tower standing.
pub const perfect_hour = "tell pip knight; {three_errands}; wait 4:00"
pub const hour_with_dog = "{catch_the_dog}; cellar; wait 4:00"

// Ends at three in loop 3, with the perfect hour there to replay.
pub const woken_after_a_win = "{learn_everything}; {perfect_hour}; reset"
