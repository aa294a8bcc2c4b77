// Types commands at random, and holds each whole reply against a plain model of the game. The model
// shares the rules of a single minute with the game, and none of its loops, memory or commands.
import random
import ./actions { Action, Refusal, Step }
import ./commands { Command }
import ./endings { Fate }
import ./hour { Guest, Hour }
import ./house { Direction, Room }
import ./looking { look_around }
import ./minutes { Minute, clock_time, parse_time }
import ./page { Page }
import ./parsing/loops { Account }
import ./parsing/times { Span }
import ./session { Session }
import ./story/frame
import ./story/refusal_words { refusal_words }
import ./story/room_words { prop_words }
import ./story/step_words { action_words }
import ./testing/diary {
  Entry, check_abridged_minute, check_minute, check_room_name, flattened, has_learned, has_seen,
  has_nothing_to_tell, is_same_action, next_entry, waking,
}
import ./testing/inputs { pick }
import ./testing/scripts { hour_with_dog, learn_everything, perfect_hour }
import ./testing/search { every_action }
import ./turns { Prop, Turn, take_turn }

data Model {
  hour: Hour = Hour {},
  steps: List<Step> = [],
  loops: List<List<Step>> = [],
  left_out: List<(Int, Int)> = [],  // each is a loop's number and a minute
  diary: List<Entry> = [],
  abridged: Set<Int> = Set(),  // the entries of the diary that a quiet replay wrote
  remarks: List<Text> = [],    // what the present reply should say, besides the story
}

fn Model.refusal(self, action: Action) -> Refusal? {
  if action is :tell(_, secret) and not has_learned(@diary, secret) { return :unknown_secret }
  if action is :get(:ring) and not has_learned(@diary, :ring) { return :unknown_secret }
  _ = take_turn(@hour, action) catch refusal { return refusal }
  none
}

fn Model.live(edit self, action: Action, turn: Turn) {
  @hour = turn.hour
  @diary.push(next_entry(@diary, action, turn))
}

// Returns false if the action is refused.
fn Model.act(edit self, action: Action) -> Bool {
  if @refusal(action) is some(refusal) {
    @remarks.push(refusal_words(refusal))
    return false
  }

  @steps.push(Step { room: @hour.room, action })
  @live(action, take_turn(@hour, action))
  true
}

fn Model.now(self) -> Entry { @diary[@diary.size - 1] }
fn Model.past(self) -> [Entry] { @diary[..@diary.size - 1] }

fn Model.walk(edit self, goal: Room) {
  if @hour.room == goal { @remarks.push("You're {goal.as_place()} already.") }
  while @hour.room != goal and @act(:go(@hour.room.toward(goal))) and @hour.minute < 60 {}
}

// Returns none if the span has no minutes left in it.
fn Model.end_of(edit self, span: Span) -> Int? {
  end = match span {
    :untimed => @hour.minute + 10
    :minutes(count) => @hour.minute + count
    :until(minute) => minute
  }

  if @hour.minute == 60 {
    @remarks.push("The hour is over. You can RESET or QUIT.")
  } else if end <= @hour.minute {
    @remarks.push("It's {clock_time(@hour.minute)} already. The only way back is to RESET.")
  } else {
    return min(end, 60)
  }

  none
}

fn Model.wait(edit self, span: Span) {
  end = @end_of(span) else return
  var has_news = false
  while @hour.minute < end and not (has_news and span is :untimed) {
    expect @act(:wait)
    if not has_nothing_to_tell(@past(), @now()) { has_news = true }
  }

  if not has_news { @remarks.push("Time passes, and nothing else does.") }
}

fn Model.follow(edit self, guest: Guest, span: Span) {
  end = @end_of(span) else return
  has_just_left = Room.all.any(room => @now().sights.has(:leaving(guest, room)))
  if not @hour.is_here(guest) and not has_just_left {
    @remarks.push(refusal_words(:guest_absent(guest)))
    return
  }

  @remarks.push("You keep close to {guest.title}.")
  while @hour.minute < end {
    gap = @hour.room.distance(@hour.place_of(guest))
    goal = take_turn(@hour, :wait).hour.place_of(guest)
    expect @act(@make_for(goal))

    // The guest never gets further ahead, unless the gong calls the caterer away.
    expect @hour.minute == 60 or @hour.room.distance(@hour.place_of(guest)) <= gap
    is_new = @now().sights.any(sight => sight is :scene(_) and not has_seen(@past(), sight))
    if span is :untimed and is_new { return }
  }

  if span is :untimed and @hour.minute < 60 { @remarks.push("Ten minutes have gone by.") }
}

fn Model.repeat(edit self, chosen: Int?, chosen_end: Minute?) {
  number = chosen else @loops.size
  script = @loops.get(number - 1) else {
    @remarks.push("That isn't an hour that you've lived and left behind.")
    return
  }

  end = @end_of(:until(chosen_end else 60)) else return
  start = @hour.minute
  while @hour.minute < end {
    step = script.get(@hour.minute) else {
      if @hour.minute > start { @remarks.push("That's all there is.") }
      @remarks.push("You gave up on loop {number} at {clock_time(script.size)}.")
      return
    }

    stop = "The replay stops. At {clock_time(@hour.minute)} in loop {number} you"
    if step.room != @hour.room {
      @remarks.push("{stop} were {step.room.as_place()}, and now you aren't.")
      return
    }

    if @refusal(step.action) is some(refusal) {
      @remarks.push("{stop} {action_words(step.action)}. {refusal_words(refusal)}")
      return
    }

    if @hour.minute == start { @remarks.push("You retrace loop {number}.") }
    expect @act(step.action)
  }
}

fn errand_times(script: [Step]) -> List<Int> {
  List
    .filled_by(script.size, time => time)
    .filter(time => script[time].action is not :wait | :go(_))
}

// Each step of this loop crosses off the first errand like it.
fn Model.errands_left(self, number: Int) -> List<Int> {
  script = @loops[number - 1]
  var left = errand_times(script).filter(time => not @left_out.has((number, time)))
  for step in @steps {
    if left.find_where(time => is_same_action(script[time].action, step.action)) is some(at) {
      _ = left.remove(at)
    }
  }

  left
}

fn Model.make_for(self, goal: Room) -> Action {
  if goal == @hour.room { :wait } else { :go(@hour.room.toward(goal)) }
}

fn Model.redo(edit self, chosen: Int?, chosen_end: Minute?, without: [Minute]) {
  number = chosen else @loops.size
  script = @loops.get(number - 1) else {
    @remarks.push("That isn't an hour that you've lived and left behind.")
    return
  }

  end = @end_of(:until(chosen_end else 60)) else return
  if without.first_where(time => not errand_times(script).has(time)) is some(idle) {
    @remarks.push("You ran no errand at {clock_time(idle)} in loop {number}.")
    @remarks.push("RECALL {number} lists what you did.")
    return
  }

  for time in without { @left_out.push((number, time)) }
  start = @hour.minute
  for now in start..end {
    action = if @errands_left(number).first() is some(due) and due <= now {
      errand = script[due]
      if errand.room == @hour.room and @refusal(errand.action) is some(refusal) {
        @remarks.push("The replay stops. At {clock_time(due)} in loop {number} you")
        @remarks.push("{action_words(errand.action)}. {refusal_words(refusal)}")
        return
      }

      if errand.room == @hour.room { errand.action } else { @make_for(errand.room) }
    } else if script.get(now) is some(step) {
      @make_for(if step.action is :go(room) { room } else { step.room })
    } else {
      @remarks.push("That's all there is.")
      @remarks.push("You gave up on loop {number} at {clock_time(script.size)}.")
      return
    }

    if now == start { @remarks.push("You retrace loop {number}.") }
    expect @act(action)
  }

  late = @errands_left(number).filter(time => time < end).map(time => clock_time(time))
  if not late.is_empty() {
    @remarks.push("Left undone from loop {number}: {late.join(", ")}.")
  }
}

// A quiet replay has written the diary from `first` on. Its view follows "You retrace".
fn Model.abridge(edit self, first: Int) {
  for index in first..@diary.size { @abridged.add(index) }
  if @diary.size == first or @hour.minute == 60 { return }
  var view = Page {}
  look_around(edit view, @hour)
  @remarks.insert(1, view.lines.join(" "))
}

fn Model.reset(edit self) {
  if @hour.minute == 0 {
    @remarks.push("It's as three o'clock as it gets.")
    return
  }

  if @hour.minute < 60 { @remarks.push(frame.giving_up) }
  @wake()
}

fn Model.wake(edit self) {
  @loops.push(replace(edit @steps, []))
  @left_out.clear()
  @remarks.push(frame.waking(@loops.size + 1))
  @live(:wait, waking())
}

fn is_typed_quietly(command: Command) -> Bool {
  command is :repeat(_, _, :quiet) | :redo(_, _, _, :quiet)
}

fn Model.obey(edit self, command: Command) {
  start = @hour.minute
  first_entry = @diary.size
  match command {
    :act(action) => _ = @act(action)
    :walk(goal) => @walk(goal)
    :head(way) => if @hour.room.neighbor(way) is some(room) {
      _ = @act(:go(room))
    } else {
      @remarks.push("There's no way {way}.")
    }
    :wait(span) => @wait(span)
    :follow(guest, span) => @follow(guest, span)
    :repeat(chosen, end, _) => @repeat(chosen, end)
    :redo(chosen, end, without, _) => @redo(chosen, end, without)
    :reset => @reset()
    else => panic("the model has only the commands that take time")
  }

  if is_typed_quietly(command) { @abridge(first_entry) }
  if start == 60 or @hour.minute < 60 { return }
  finale = @now().sights
  if not finale.has(:tower_stands) {
    @wake()
  } else if [Fate.pip_honored, :couple_dances, :ines_triumphs].all(
    fate => finale.has(:fate(fate))
  ) {
    @remarks.extend([frame.perfect_ending, frame.the_end])
  } else {
    @remarks.push(frame.good_ending)
  }
}

// What's printed beside one time in the margin.
data Passage { minute: Minute, text: Text }

// Parts the story from the remarks around it, which have no margin.
fn sorted_out(page: Page) -> (List<Passage>, Text) {
  var story = List<Passage>(), remarks = ""
  for line in page.lines {
    has_margin = line.size > 7 and line[4..7] is "   " | " * "
    if not has_margin {
      remarks.add(" {line}")
    } else if parse_time(line[..4]) is some(minute) {
      story.push(Passage { minute, text: line })
    } else {
      story[story.size - 1].text.add(" {line}")
    }
  }

  (story, flattened(remarks))
}

// The page has to tell each minute of the diary from `start` on, in order, and no other.
fn Model.check_page(edit self, page: Page, start: Int) {
  (story, remarks) = sorted_out(page)
  expect page.lines.all(line => line.size <= 78)
  @remarks.push("-- {clock_time(@hour.minute)} {@hour.room.as_place()}, loop {@loops.size + 1} --")
  expect remarks == flattened(replace(edit @remarks, []).join(" "))

  // Each reply ends by saying where the caterer is.
  var told = 0, supposed_room = @diary[..start].last()?.spot.room
  for index in start..@diary.size {
    entry = @diary[index]
    var text = ""
    if story.get(told) is some(passage) and passage.minute == entry.spot.minute {
      text = flattened(passage.text)
      told += 1
      check_room_name(@diary[..index], entry, text, supposed_room)
      supposed_room = entry.spot.room
    }

    if @abridged.has(index) {
      check_abridged_minute(@diary[..index], entry, text)
    } else {
      check_minute(@diary[..index], entry, text)
    }
  }

  expect told == story.size
}

fn Model.check_look(self, page: Page) {
  text = flattened(page.lines.join(" "))
  for guest in Guest.all {
    is_hidden = guest is :admiral and @hour.dog is :under_table
    expect text.contains(flattened("{guest.title} is here."))
      == (@hour.is_here(guest) and not is_hidden)
  }

  // The others are always there at four, so only he could be seen and never told.
  expect text.contains("admiral is here.") == @now().sights.has(:guest(:admiral))

  for prop in Prop.all {
    expect text.contains(flattened(prop_words(prop).full)) == @now().sights.has(:prop(prop))
  }
}

type Sitting { session: Session = Session(), model: Model = Model {} }

fn Sitting.new() -> Sitting {
  var sitting = Sitting {}
  sitting.model.remarks = [frame.title, frame.opening, frame.first_advice]
  sitting.model.live(:wait, waking())
  sitting.model.check_page(sitting.session.begin(), 0)
  sitting
}

fn Sitting.enter(edit self, command: Command) { _ = @reply(command) }

fn Sitting.play(edit self, script: Str) {
  for line in script.split(';') { @enter(commands.parse(line)) }
}

fn Sitting.reply(edit self, command: Command) -> Page {
  start = @model.diary.size
  @model.obey(command)
  line = typed(command) + if is_typed_quietly(command) { " quietly" } else { "" }
  page = @session.respond(line)
  @model.check_page(page, start)
  @model.check_look(@session.respond("look"))
  page
}

// The line for a command, less any QUIETLY.
table typed(command: Command) -> Text {
  :act(:get(item))             => "take {item}"
  :act(:use(item))             => "use {item}"
  :act(:give(item, guest))     => "give {item} to {guest}"
  :act(:talk(guest))           => "talk to {guest}"
  :act(:tell(guest, secret))   => "tell {guest} {secret}"
  :act(:close_curtains)        => "close curtains"
  :walk(room)                  => "go {room}"
  :head(way)                   => "{way}"
  :wait(span)                  => "wait {typed_span(span)}"
  :follow(guest, span)         => "follow {guest} {typed_span(span)}"
  :repeat(chosen, end, _)      => "repeat {typed_replay(chosen, end)}"
  :redo(chosen, end, times, _) => "redo {typed_replay(chosen, end)} {typed_without(times)}"
  :reset                       => "reset"
  else                         => panic("the model has only the commands that take time")
}

fn typed_replay(chosen: Int?, end: Minute?) -> Text {
  "{chosen.map(number => "{number}") else ""} {end.map(at => typed_span(:until(at))) else ""}"
}

fn typed_without(times: [Minute]) -> Text {
  if times.is_empty() { "" } else { "without {times.map(time => clock_time(time)).join(", ")}" }
}

table typed_span(span: Span) -> Text {
  :untimed        => ""
  :minutes(count) => "{count}"
  :until(end)     => "until {clock_time(end)}"
}

// Mostly a little way ahead, but sometimes past, or four o'clock.
fn any_minute(now: Minute, edit rng: random.Rng) -> Minute {
  (now + rng.below(25) - 2).clamp(0, 60)
}

fn any_span(now: Minute, edit rng: random.Rng) -> Span {
  match rng.below(4) {
    0 => :minutes(1 + rng.below(12))
    1 => :until(any_minute(now, edit rng))
    else => :untimed
  }
}

// Waiting and walking are typed as other commands, and Admiral can't be given to himself in words.
const deeds = every_action().filter(action => action is not :wait | :go(_) | :give(:dog, :admiral))

// It mostly leaves out nothing, or real errands.
fn any_redo(model: Model, edit rng: random.Rng) -> Command {
  chosen: Int? = if rng.below(2) == 0 { none } else { rng.below(model.loops.size + 2) }
  script = model.loops.get((chosen else model.loops.size) - 1) else []
  times = errand_times(script) + [rng.below(61)]
  var without = List<Minute>()
  while rng.below(3) == 0 { without.push(pick(times, edit rng)) }
  end: Minute? = if rng.below(4) == 0 { none } else { any_minute(model.hour.minute, edit rng) }
  :redo(chosen, end, without, :full)
}

fn any_command(model: Model, edit rng: random.Rng) -> Command {
  now = model.hour.minute
  possible = deeds.filter(action => model.refusal(action) is none)
  match rng.below(24) {
    0..=4 if not possible.is_empty() => :act(pick(possible, edit rng))
    0..=5 => :act(pick(deeds, edit rng))
    6..=7 => :walk(pick(Room.all, edit rng))
    8 => :head(pick(Direction.all, edit rng))
    9..=11 => :wait(any_span(now, edit rng))
    12..=14 => :follow(pick(Guest.all, edit rng), any_span(now, edit rng))
    15..=18 => {
      chosen: Int? = if rng.below(2) == 0 { none } else { rng.below(model.loops.size + 2) }
      :repeat(chosen, if rng.below(4) == 0 { none } else { any_minute(now, edit rng) }, :full)
    }
    19..=22 => any_redo(model, edit rng)
    else => :reset
  }
}

// Random play seldom stays in one room, learns every secret or saves the tower, so some sittings
// begin with these.
const openings: List<Text> = [
  "wait 1",
  "wait 4:00",
  learn_everything,
  "{learn_everything}; {perfect_hour}",
  "{learn_everything}; {hour_with_dog}; reset; {perfect_hour}",
  "{learn_everything}; tell pip knight; take towel; e; tell teddy ring; cellar; take ice; terrace; "
    + "wait 3:14; use ice; ballroom; wait 3:54; use towel; wait 4:00",
]

// "Last time" for 3:01 is loop 3, and for 3:02 it's loop 2, and Pip left in both.
test "an event that's missing in two minutes running is recalled in both" {
  var sitting = Sitting()
  script =
    "terrace; wait 3:20; reset; wait 1; tell pip knight; reset; tell pip knight; reset; wait 2"
  sitting.play(script)
  last_two = sitting.model.diary.last_items(2)
  expect last_two.all(entry => entry.differences.has(:leaving(:pip, :ballroom)))
}

test "every reply is what a plain model of the game expects" (seed: u64) {
  var rng = random.new(seed), sitting = Sitting()
  sitting.play(pick(openings, edit rng))
  for _ in 0..120 { sitting.enter(any_command(sitting.model, edit rng)) }
}

fn with_account(command: Command, account: Account) -> Command {
  match command {
    :repeat(chosen, end, _) => :repeat(chosen, end, account)
    :redo(chosen, end, without, _) => :redo(chosen, end, without, account)
    else => command
  }
}

test "a quiet replay prints what the model expects, and changes no later answer" (seed: u64) {
  var rng = random.new(seed), sitting = Sitting()
  sitting.play(pick(openings, edit rng))

  // This one never hears the word.
  var twin = copy sitting.session
  for _ in 0..120 {
    command = with_account(any_command(sitting.model, edit rng), pick(Account.all, edit rng))
    entries_before = sitting.model.diary.size
    page = sitting.reply(command)
    full_page = twin.respond(typed(command))
    expect twin == sitting.session
    if not is_typed_quietly(command) or sitting.model.diary.size == entries_before {
      expect page == full_page
    }
  }
}

// Random commands seldom replay an hour that roams, with a change that shows in several rooms.
test "an hour that's changed and redone quietly prints what the model expects" (seed: u64) {
  var rng = random.new(seed), sitting = Sitting()
  sitting.play(learn_everything)
  while sitting.model.hour.minute < 50 {
    sitting.meddle(edit rng)
    sitting.enter(:walk(pick(Room.all, edit rng)))
    sitting.enter(:wait(:minutes(1 + rng.below(5))))
  }

  for _ in 0..4 {
    sitting.enter(:reset)
    for _ in 0..rng.below(3) { sitting.meddle(edit rng) }
    sitting.enter(with_account(any_redo(sitting.model, edit rng), :quiet))
    sitting.enter(:redo(2, none, [], :quiet))
  }
}

fn Sitting.meddle(edit self, edit rng: random.Rng) {
  possible = deeds.filter(action => @model.refusal(action) is none)
  if not possible.is_empty() { @enter(:act(pick(possible, edit rng))) }
}

test "from three o'clock, REDO prints the very lines that REPEAT does" (seed: u64) {
  var rng = random.new(seed), sitting = Sitting()
  sitting.play(pick(openings, edit rng))
  for _ in 0..30 { sitting.enter(any_command(sitting.model, edit rng)) }
  sitting.enter(:reset)

  for index, script in sitting.model.loops {
    for end in [none, Minute.of(script.size), Minute.of(rng.below(61))] {
      for ending in ["", "quietly"] {
        var redone = copy sitting.session, repeated = copy sitting.session
        words = "{typed_replay(index + 1, end)} {ending}"
        expect redone.respond("redo {words}") == repeated.respond("repeat {words}")
        expect redone == repeated
      }
    }
  }
}
