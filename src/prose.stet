// Puts the narrator's report on a minute into words.
import ./minutes { clock_time, four_o_clock }
import ./narrator { DeedReport, Report }
import ./page { Page }
import ./story/deed_words { deed_words }
import ./story/room_words { room_description }
import ./story/secret_words { secret_words }
import ./story/sight_words { sight_words }
import ./story/words { capitalized, listed }
import ./turns { Sight, left_by_deed, left_by_scene }

// Only a change from last time is marked in the margin.
table Mark | symbol: Str {
  plain    | " "
  changed  | "*"
}

data Paragraph { mark: Mark, text: Text }

// How a minute says where it is.
type Heading =
  | unsaid
  | reminder(Text)  // has a line of its own, ahead of any action
  | arrival(Text)   // begins the account of what's in view

// `has_moved_untold` says that a quiet replay skipped the walk to this room.
pub fn narrate(edit page: Page, report: Report, has_moved_untold: Bool = false) {
  is_set_apart = report.has_new_story()
  if is_set_apart { page.blank() }
  for index, paragraph in paragraphs(report, heading(report, has_moved_untold)) {
    time = if index == 0 { clock_time(report.spot.minute) } else { "" }
    page.hang("{time.pad_end(4)} {paragraph.mark.symbol} ", paragraph.text)
  }

  if is_set_apart { page.blank() }
}

fn paragraphs(report: Report, place: Heading) -> List<Paragraph> {
  var told = List<Paragraph>()
  if place is :reminder(text) { told.push(Paragraph { mark: :plain, text }) }
  if report.deed is some(deed) { told.append(deed_paragraphs(deed)) }

  unchanged = report.appeared.filter(sight => {
    not report.changes.gained.has(sight)
      and (report.has_entered or not is_left_by_event(report, sight))
  })

  told.append(describe(report, unchanged, :plain, opening(report, place)))
  told.append(change_paragraphs(report))
  for secret in report.learned {
    told.push(Paragraph { mark: :plain, text: "[A secret: {secret_words(secret)}]" })
  }

  told
}

// Whether the sight is a prop that one of this minute's events has put there, and so tells of.
fn is_left_by_event(report: Report, sight: Sight) -> Bool {
  :prop(prop) = sight else return false
  if report.deed is some(done) and left_by_deed(done.deed) == prop { return true }
  report.sights.any(event => event is :scene(scene) and left_by_scene(scene) == prop)
}

fn deed_paragraphs(report: DeedReport) -> List<Paragraph> {
  words = deed_words(report.deed)
  mark: Mark = if report.last_time is none { :plain } else { :changed }
  text = if report.is_new { words.full } else { in_brief([words.phrase], mark) }
  var told: List<Paragraph> = [Paragraph { mark, text }]
  if report.last_time is some(last) { told.push(last_time(deed_words(last).phrase)) }
  told
}

// At four, the gong stands for the room's name.
fn heading(report: Report, has_moved_untold: Bool) -> Heading {
  if report.spot.minute == four_o_clock {
    return :arrival(
      if report.has_entered { "The gong. You run for the ballroom." } else { "The gong." }
    )
  }

  if not report.has_entered and not has_moved_untold { return :unsaid }
  name = "The {report.spot.room.name}."
  if report.has_entered { :arrival(name) } else { :reminder(name) }
}

// What comes before the guests, events and props.
fn opening(report: Report, place: Heading) -> Text {
  arrival: Str = if place is :arrival(text) { text } else { "" }
  if report.is_new_room { "{arrival} {room_description(report.spot.room)}" } else { arrival }
}

fn change_paragraphs(report: Report) -> List<Paragraph> {
  if report.changes.is_empty() { return [] }
  gained = report.changes.gained
  missing = report.changes.missing
  if gained.is_empty() {
    absent = listed(missing.map(sight => sight_words(sight).phrase), "or")
    return [Paragraph { mark: :changed, text: "No sign this time of {absent}." }]
  }

  var told = describe(report, gained, :changed, "")
  if not missing.is_empty() {
    told.push(last_time(missing.map(sight => recollection(sight)).join("; ")))
  } else if gained.any(sight => sight.is_story()) {
    told.push(last_time("nothing of the kind"))
  } else {
    told[told.size - 1].text.add(" Not so last time.")
  }

  told
}

fn recollection(sight: Sight) -> Text {
  if sight is :guest(guest) { "{guest.title} was here" } else { sight_words(sight).phrase }
}

// Each new story gets a paragraph, and everything else shares one with its neighbors.
fn describe(report: Report, sights: [Sight], mark: Mark, first: Str) -> List<Paragraph> {
  stories = sights.filter(sight => sight.is_story())
  familiar = stories.filter(story => not report.new.has(story))
  var sentences = comings_and_goings(report, sights)
  sentences.insert(0, first)
  if not familiar.is_empty() {
    sentences.push(in_brief(familiar.map(story => sight_words(story).phrase), mark))
  }

  var texts: List<Text> = [sentences.join(" ")]
  for story in stories {
    if report.new.has(story) { texts.push(sight_words(story).full) }
  }

  for sight in sights {
    if sight is :prop(_) { texts[texts.size - 1].add(" {sight_words(sight).full}") }
  }

  texts.filter(text => not text.is_blank()).map(text => Paragraph { mark, text })
}

// What a guest is seen to do, with a form for one guest and a form for several.
data Verb { singular: Text, plural: Text }

// Guests who do the same thing share a sentence.
fn comings_and_goings(report: Report, sights: [Sight]) -> List<Text> {
  var subjects = Map<Verb, List<Text>>()
  for sight in sights {
    (guest, verb) = match sight {
      :leaving(who, room) =>
        (who, Verb { singular: "leaves for the {room.name}", plural: "leave for the {room.name}" })
      :guest(who) => (who, presence(report, sight))
      else => continue
    }

    subjects.get_or_insert(verb, []).push(guest.title)
  }

  subjects.map((verb, names) => {
    "{capitalized(listed(names))} {if names.size == 1 { verb.singular } else { verb.plural }}."
  })
}

fn presence(report: Report, guest: Sight) -> Verb {
  if report.has_entered { return Verb { singular: "is here", plural: "are here" } }
  if report.appeared.has(guest) { return Verb { singular: "turns up", plural: "turn up" } }
  Verb { singular: "is still here", plural: "are still here" }
}

fn in_brief(phrases: [Text], mark: Mark) -> Text {
  "{if mark is :changed { "This time" } else { "Again" }}, {listed(phrases)}."
}

fn last_time(phrase: Str) -> Paragraph {
  Paragraph { mark: :plain, text: "(Last time: {phrase}.)" }
}
