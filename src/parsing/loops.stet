// Reads which earlier loop is meant, and how to replay it.
import ../minutes { Minute, parse_time }
import ./confusion { Confusion }
import ./times { end_time, means_until }
import ./words { Word, texts_of }

// How much of a replay is told.
pub type Account = full | quiet

// What follows REPEAT or REDO.
pub data ReplayRequest { loop_number: Int?, end: Minute?, without: List<Minute>, account: Account }

// Returns none if the words can't be read.
pub fn replay_request(words: [Word]) -> ReplayRequest? {
  (account, others) = split_quietly(texts_of(words))
  (loop_number, rest) = split_loop(others)
  (without, ending) = try split_without(rest)
  end: Minute? = if ending.is_empty() { none } else { try end_time(ending) }
  ReplayRequest { loop_number, end, without, account }
}

// Reads what follows RECALL. Returns none if that gives no number, which means the last loop.
pub fn recalled_loop(words: [Word]) -> Int? {
  texts = texts_of(words)
  (loop_number, rest) = split_loop(texts)
  if rest.is_empty() { loop_number } else { fail Confusion.which_loop }
}

// Reads any "quietly", wherever it stands. Returns the account that's asked for, and the other
// words.
fn split_quietly(take words: List<Str>) -> (Account, List<Str>) {
  account: Account = if words.has("quietly") { :quiet } else { :full }
  words.retain(word => word != "quietly")
  (account, words)
}

// Reads any "without 3:00 and 3:04". Returns its times, and the words before or after it. Returns
// none if it can't be read, or has words on both sides.
fn split_without(words: [Str]) -> (List<Minute>, [Str])? {
  at = words.find("without") else return ([], words)
  after = words[at + 1..]
  stop = after.find_where(word => word == "up" or means_until(word))
    else return (try time_list(after), words[..at])
  if at == 0 { (try time_list(after[..stop]), after[stop..]) } else { none }
}

// Reads one or more times. An "and" has to stand between two of them.
fn time_list(words: [Str]) -> List<Minute>? {
  var times = List<Minute>(), is_after_time = false
  for word in words {
    if not (is_after_time and word == "and") { times.push(try parse_time(word)) }
    is_after_time = word != "and"
  }

  if is_after_time { times } else { none }
}

// Reads an opening such as "loop 2" or "the last hour". Returns its number, if it has one, and the
// words after it.
fn split_loop(words: [Str]) -> (Int?, [Str]) {
  at = words.find_where(word => word is not "the" | "last" | "loop" | "hour") else words.size
  if at < words.size and words[at].to_int() is some(number) and not words[..at].has("last") {
    return (number, words[at + 1..])
  }

  (none, words[at..])
}
