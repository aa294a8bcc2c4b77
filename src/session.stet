// A sitting at the game: a typed line goes in, and a page comes out.
import ./actions { Action, Refusal }
import ./commands { Command }
import ./endings { fall, fates }
import ./errands { has_errand_at, keeps_to_plan, undone_before }
import ./game { ErrandId, Game, hour_after }
import ./hints { hint }
import ./hour { Guest, Hour }
import ./house { Room }
import ./looking
import ./minutes { Minute, four_o_clock, patience }
import ./narrator { Report }
import ./notebook
import ./objections { Objection }
import ./page { Page }
import ./parsing/confusion { Confusion }
import ./parsing/loops { Account }
import ./parsing/times { Span }
import ./prose { narrate }
import ./quiet { quiet_account }
import ./story/frame
import ./story/objection_words { objection_words }
import ./story/refusal_words { refusal_words }
import ./story/step_words { early_end_words, retracing_words, undone_words }
import ./turns { step_after }

pub type Session {
  pub readonly game: Game,
  page: Page = Page {},
  pub readonly has_quit: Bool = false,
}

pub fn Session.new() -> Session { Session { game: Game() } }

pub fn Session.begin(edit self) -> Page {
  for paragraph in [frame.title, frame.opening, frame.first_advice] {
    @page.say(paragraph)
    @page.blank()
  }

  narrate(edit @page, @game.wake())
  @finish_page()
}

pub fn Session.respond(edit self, line: Str) -> Page {
  // A line that isn't understood or is refused costs nothing, and any other only what it asks for.
  claim if commands.parse(line) returns command {
    (old @has_quit or not @has_quit or command is :quit)
      and (identical(@game, old @game) or costs_what_it_asks(command, old @game, @game))
  } else {
    identical(@game, old @game) and @has_quit == old @has_quit
  }

  if line.is_blank() { return Page {} }
  @page.blank()
  @obey(commands.parse(line)) catch problem {
    match problem {
      Confusion(confusion) => @page.say(confusion.message)
      Refusal(refusal) => @page.say(refusal_words(refusal))
      Objection(objection) => @page.say(objection_words(objection))
    }
  }

  @finish_page()
}

// The last line stands in for a prompt, since only whole lines are printed.
fn Session.finish_page(edit self) -> Page {
  if not @has_quit {
    @page.blank()
    @page.say(frame.status(@game.hour, @game.loop_number()))
  }

  replace(edit @page, Page {})
}

// The furthest into the hour that a command asks to go.
spec fn furthest_minute(command: Command, hour: Hour) -> Int {
  match command {
    :act(_) | :head(_) => hour.minute + 1
    :walk(goal) => hour.minute + hour.room.distance(goal)
    :wait(span) | :follow(_, span) => asked_end(span, hour.minute)
    :repeat(_, end, _) | :redo(_, end, _, _) => end else 60
    else => hour.minute
  }
}

// The minute that a span asks for. One with no time asks for ten minutes, and may end sooner.
spec fn asked_end(span: Span, now: Minute) -> Int {
  match span {
    :untimed => min(now + 10, 60)
    :minutes(count) => min(now + count, 60)
    :until(end) => end
  }
}

// Whether a command has cost no more of the hour than it asked for.
spec fn costs_what_it_asks(command: Command, before: Game, after: Game) -> Bool {
  if command is :reset {
    return after.hour == Hour {} and after.earlier_loops == before.earlier_loops + [before.steps]
  }

  if command is not :act(_)
      | :head(_)
      | :walk(_)
      | :wait(_)
      | :follow(_, _)
      | :repeat(_, _, _)
      | :redo(_, _, _, _) {
    return identical(after, before)
  }

  furthest = furthest_minute(command, before.hour)
  if after.earlier_loops == before.earlier_loops {
    return before.steps.is_prefix_of(after.steps)
      and after.hour.minute <= furthest
      and (after.hour.minute < 60 or fall(after.hour) is none)
  }

  // An hour that isn't given up is lost only by running to four, and the tower falling.
  furthest >= 60
    and after.earlier_loops.last() is some(ended)
    and after.earlier_loops == before.earlier_loops + [ended]
    and hour_after(ended) is some(ending)
    and ending.minute == 60
    and fall(ending) is not none
}

fn Session.obey(edit self, command: Command) {
  claim @has_quit == (old @has_quit or command is :quit)
  claim if fails {
    identical(@game, old @game)
  } else {
    costs_what_it_asks(command, old @game, @game)
  }

  was_over = @game.hour.is_over()
  match command {
    :act(action) => _ = @act(action)
    :walk(room) => @walk(room)
    :head(direction) =>
      @walk(@game.hour.room.neighbor(direction) else fail Objection.no_way(direction))
    :wait(span) => @wait(span)
    :follow(guest, span) => @follow(guest, span)
    :repeat(chosen, end, account) => @repeat(@earlier_loop(chosen), end, account)
    :redo(chosen, end, without, account) => @redo(@earlier_loop(chosen), end, without, account)
    :reset => @reset()
    :look => looking.look_around(edit @page, @game.hour)
    :examine(words) => looking.examine(edit @page, words)
    :inventory => looking.list_carried(edit @page, @game.hour)
    :map => looking.draw_map(edit @page)
    :notes => notebook.show_notes(edit @page, @game.narrator.memory)
    :timeline => notebook.show_timeline(edit @page, @game.narrator.memory)
    :recall(chosen) => {
      loop_number = @earlier_loop(chosen)
      notebook.show_steps(edit @page, loop_number, @game.earlier_loops[loop_number - 1])
    }
    :hint => @page.say(hint(@game.narrator.memory))
    :help => for entry in frame.Help.all { @page.hang(entry.usage.pad_end(20), entry.meaning) }
    :quit => {
      @page.say(frame.farewell)
      @has_quit = true
    }
  }

  if @game.hour.is_over() and not was_over { @end_loop() }
}

fn Session.act(edit self, action: Action) -> Report {
  report = @game.act(action)
  narrate(edit @page, report)
  report
}

fn Session.walk(edit self, goal: Room) {
  // A walk takes a minute for each room, and only the gong cuts it short.
  claim fails == (old @game.hour.room == goal or old @game.hour.minute == 60)
  claim if fails { identical(@game, old @game) }
  claim if succeeds {
    @game.hour.minute == min(old @game.hour.minute + (old @game.hour.room).distance(goal), 60)
      and (@game.hour.room == goal or @game.hour.minute == 60)
  }

  if @game.hour.room == goal { fail Objection.already_there(goal) }
  while @game.hour.room != goal {
    invariant @game.hour.minute + @game.hour.room.distance(goal)
      == old @game.hour.minute + (old @game.hour.room).distance(goal)
    invariant if old @game.hour.minute == 60 {
      identical(@game, old @game)
    } else {
      @game.hour.minute < 60
    }

    _ = @act(:go(@game.hour.room.toward(goal)))
    if @game.hour.is_over() { return }
  }
}

// These two differ on purpose. Someone who waits is watching the room, so anything at all stops
// them. Someone who follows is told of every room and guest on the way, so it takes an event that
// they've never seen. A familiar one doesn't stop them, even if it differs from last time.
fn stops_plain_wait(report: Report) -> Bool { report.has_anything_to_tell() }
fn stops_plain_follow(report: Report) -> Bool { report.has_new_story() }

fn Session.wait(edit self, span: Span) {
  claim fails
    == (old @game.hour.minute == 60 or (span is :until(end) and end <= old @game.hour.minute))
  claim if fails { identical(@game, old @game) }
  claim if succeeds {
    asked = asked_end(span, old @game.hour.minute)
    @game.hour.minute == asked
      or (span is :untimed and old @game.hour.minute < @game.hour.minute < asked)
  }

  end = @end_of(span)
  var has_told = false
  while @game.hour.minute < end {
    report = @act(:wait)
    if span is :untimed and stops_plain_wait(report) { return }
    if report.has_anything_to_tell() { has_told = true }
  }

  if not has_told { @page.say(frame.nothing_happens) }
}

fn Session.follow(edit self, guest: Guest, span: Span) {
  // Once it has begun, it's never refused, wherever the guest leads.
  claim if old @game.hour.minute == 60 { fails }
  claim if fails { identical(@game, old @game) }
  claim if succeeds {
    asked = asked_end(span, old @game.hour.minute)
    @game.hour.minute == asked
      or (span is :untimed and old @game.hour.minute < @game.hour.minute < asked)
  }

  end = @end_of(span)
  has_just_left =
    @game.narrator.stay.sights.any(sight => sight is :leaving(who, _) and who == guest)
  if not (@game.hour.is_here(guest) or has_just_left) { fail Refusal.guest_absent(guest) }

  @page.say(frame.following(guest))
  while @game.hour.minute < end {
    report = @act(step_after(@game.hour, guest))
    if span is :untimed and stops_plain_follow(report) { return }
  }

  if span is :untimed and not @game.hour.is_over() { @page.say(frame.out_of_patience) }
}

fn Session.end_of(self, span: Span) -> Minute {
  now = @game.hour.minute
  if @game.hour.is_over() { fail Refusal.hour_is_over }
  match span {
    :untimed => min(now + patience, four_o_clock)
    :minutes(count) => min(now + count, four_o_clock)
    :until(end) if end > now => end
    :until(_) => fail Objection.too_late(now)
  }
}

// The number of the loop that the player means, which is the last one unless they chose.
fn Session.earlier_loop(self, chosen: Int?) -> Int {
  loop_number = chosen else @game.earlier_loops.size
  if not 1 <= loop_number <= @game.earlier_loops.size { fail Objection.no_such_loop }
  loop_number
}

fn Session.repeat(edit self, loop_number: Int, chosen_end: Minute?, account: Account) {
  require 1 <= loop_number <= @game.earlier_loops.size

  // It takes the chosen loop's steps until the chosen moment, or the end of that loop, or a step
  // that's impossible.
  claim if fails { identical(@game, old @game) }
  claim fails
    == (min(chosen_end else 60, (old @game.earlier_loops)[loop_number - 1].size)
      <= old @game.hour.minute)
  claim if succeeds {
    chosen = (old @game.earlier_loops)[loop_number - 1]
    asked = min(chosen_end else 60, chosen.size)
    reached = @game.hour.minute
    old @game.hour.minute <= reached <= asked
      and @game.steps == old @game.steps + chosen[old @game.hour.minute..reached]
      and (reached == asked
        or chosen[reached].room != @game.hour.room
        or @game.refusal(chosen[reached].action) is not none)
  }

  // Whatever the account, it leaves the very same game, down to what the narrator remembers.
  claim if succeeds {
    identical(@game, after_repeat(old @game, loop_number, chosen_end))
  }

  script = @game.earlier_loops[loop_number - 1]
  end = @end_of(:until(chosen_end else four_o_clock))
  if script.size <= @game.hour.minute { fail Objection.loop_given_up(loop_number, script.size) }

  start = @game.hour.room
  replay = @game.repeat(script, end)
  @tell_retraced(loop_number, start, replay.reports, account)
  if early_end_words(loop_number, script, replay.end) is some(reason) { @page.say(reason) }
}

fn Session.redo(
  edit self,
  loop_number: Int,
  chosen_end: Minute?,
  without: [Minute],
  account: Account,
) {
  require 1 <= loop_number <= @game.earlier_loops.size

  // A line that's refused leaves nothing out.
  claim if fails { identical(@game, old @game) }
  claim fails
    == ((chosen_end else 60) <= old @game.hour.minute or any time in without {
      (old @game.earlier_loops)[loop_number - 1].get(time)?.action is none | some(:wait | :go(_))
    })

  claim if succeeds {
    every minute in without { @game.left_out.has(ErrandId { loop_number, minute }) }
  }

  // It keeps to the chosen loop, less all that's left out of it.
  claim @game.earlier_loops == old @game.earlier_loops
  claim (old @game.steps).is_prefix_of(@game.steps)
  claim if succeeds { @game.hour.minute <= (chosen_end else 60) }
  claim every minute in old @game.hour.minute..@game.hour.minute {
    keeps_to_plan(@game.plan(loop_number), @game.steps[..minute], @game.steps[minute])
  }

  claim if succeeds and old @game.hour.minute == 0 and @game.left_out.is_empty() {
    chosen = @game.earlier_loops[loop_number - 1]
    @game.steps == chosen[..min(chosen_end else 60, chosen.size)]
  }

  // Whatever the account, it leaves the very same game, down to what the narrator remembers.
  claim if succeeds {
    identical(@game, after_redo(old @game, loop_number, chosen_end, without))
  }

  end = @end_of(:until(chosen_end else four_o_clock))
  for time in without {
    if not has_errand_at(@game.earlier_loops[loop_number - 1], time) {
      fail Objection.no_errand(loop_number, time)
    }
  }

  @game.leave_out(loop_number, without)
  plan = @game.plan(loop_number)
  start = @game.hour.room
  replay = @game.redo(plan, end)
  @tell_retraced(loop_number, start, replay.reports, account)
  if early_end_words(loop_number, plan, replay.end) is some(reason) {
    @page.say(reason)
  } else {
    undone = undone_before(plan, @game.steps, end)
    if not undone.is_empty() { @page.say(undone_words(loop_number, undone)) }
  }
}

// These two are for claims, which can't edit a game themselves. Neither is told the account.
fn after_repeat(game: Game, loop_number: Int, chosen_end: Minute?) -> Game {
  var after = copy game
  _ = after.repeat(game.earlier_loops[loop_number - 1], chosen_end else 60) catch _ { return game }
  after
}

fn after_redo(game: Game, loop_number: Int, chosen_end: Minute?, without: [Minute]) -> Game {
  var after = copy game
  after.leave_out(loop_number, without)
  _ = after.redo(after.plan(loop_number), chosen_end else 60) catch _ { return game }
  after
}

fn Session.tell_retraced(
  edit self,
  loop_number: Int,
  start: Room,
  reports: [Report],
  account: Account,
) {
  if reports.is_empty() { return }
  @page.say(retracing_words(loop_number))
  match account {
    :full => for report in reports { narrate(edit @page, report) }
    :quiet => {
      for told in quiet_account(reports, start) {
        narrate(edit @page, told.report, told.has_moved_untold)
      }

      @page.blank()
      if not @game.hour.is_over() { looking.look_around(edit @page, @game.hour) }
    }
  }

  @page.blank()
}

fn Session.reset(edit self) {
  if @game.hour.minute == 0 { fail Objection.already_three }
  if not @game.hour.is_over() {
    @page.say(frame.giving_up)
    @page.blank()
  }

  @wake()
}

fn Session.end_loop(edit self) {
  require @game.hour.is_over()

  // A fall resets the hour by itself. If the tower stands, the game waits.
  claim if fall(old @game.hour) is none {
    identical(@game, old @game)
  } else {
    @game.hour == Hour {} and @game.earlier_loops == old @game.earlier_loops + [old @game.steps]
  }

  @page.blank()
  if fall(@game.hour) is not none {
    @wake()
  } else if fates(@game.hour).all(fate => fate.is_happy) {
    @page.say(frame.perfect_ending)
    @page.blank()
    @page.say(frame.the_end)
  } else {
    @page.say(frame.good_ending)
  }
}

fn Session.wake(edit self) {
  report = @game.wake()
  @page.say(frame.waking(@game.loop_number()))
  @page.blank()
  narrate(edit @page, report)
}
