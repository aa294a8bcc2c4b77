// The commands that consult the caterer's memory, which take no time.
import ./actions { Step }
import ./hour { Secret }
import ./minutes { clock_time }
import ./endings { Fall }
import ./narrator { Memory }
import ./page { Page }
import ./scenes { Scene }
import ./story/ending_words { fall_words }
import ./story/scene_words { scene_words }
import ./story/secret_words { secret_words }
import ./story/step_words { action_words }
import ./story/words { capitalized }

pub fn show_notes(edit page: Page, memory: Memory) {
  secrets = Secret.all.filter(secret => memory.knows(secret))
  page.say("Secrets you know: {secrets.size} of {Secret.all.size}.")
  for secret in secrets { page.hang("  ", secret_words(secret)) }

  falls = Fall.all.filter(fall => memory.seen.has(:fall(fall)))
  page.say("Ways you've seen the tower fall: {falls.size} of {Fall.all.size}.")
  for fall in falls { page.hang("  ", "{capitalized(fall_words(fall).phrase)}.") }
}

pub fn show_timeline(edit page: Page, memory: Memory) {
  scenes = Scene.all.filter(scene => memory.seen.has(:scene(scene)))
  page.say("Events you've seen, in one loop or another: {scenes.size} of {Scene.all.size}.")
  for scene in scenes {
    margin = "  {clock_time(scene.minute)}  {scene.room.name.pad_end(10)}"
    page.hang(margin, scene_words(scene).phrase)
  }
}

// Lists a loop's steps by the minute at which each began, to help choose where a replay ends.
pub fn show_steps(edit page: Page, loop_number: Int, steps: [Step]) {
  page.say("In loop {loop_number} you:")
  for minute, step in steps {
    is_wait = step.action is :wait
    if is_wait and minute > 0 and steps[minute - 1].action is :wait { continue }
    place = if is_wait { step.room.as_place() } else { "" }
    page.hang("  {clock_time(minute)}  ", "{action_words(step.action)} {place}")
  }

  page.say("It ended at {clock_time(steps.size)}.")
}
