# The Tower Falls at Four

This is a text game for the terminal, about a wedding and a time loop. You are the caterer. At four o'clock your tower of cream puffs collapses, and you wake at three again, keeping only what you've learned.

Five guests and a basset hound follow their routines through six rooms, and each accident that you prevent was hiding another. There are four secrets, seven ways for the tower to fall, several ways to save it, and one ending that leaves everybody happy.

## Building it

The game is written in Stet. Build it and start it from this folder:

    stet build
    tmp/main

Type one command on each line. `help` lists the commands, and `quit` leaves the game. Nothing is saved.

## An example

This spoils the first puzzle. Start a new game, and type these four lines:

    go terrace
    wait until 4:00
    tell pip knight
    redo until 3:20

You spend the first loop on the terrace. There Pip, the flower girl, confides that she's really a knight and frees Admiral the dog, who goes on to topple the tower. In the second loop you give her a quest, and live the same hour again. The last line gets this reply:

    You retrace loop 1.
    3:02   The garden. Teddy is here.
    3:03   The terrace. Odile and Admiral are here.
    3:04   Again, Odile tying up Admiral.
    3:08   The Colonel turns up.
    3:10   Again, the Colonel managing only the weather.
    3:11 * No sign this time of Pip.
    3:12   The Colonel leaves for the ballroom.
         * No sign this time of Pip leaving for the garden.
    3:15   Odile leaves for the ballroom.
    3:17 * No sign this time of Pip.

    3:20 * Nobody rescues Admiral. He walks to the end of his lead, finds that it
           is still there, and pours himself onto the flagstones for a nap.
           Admiral is tied to the railing. The magnum stands in the sun.
           (Last time: Pip freeing Admiral; his lead smashing the magnum; the
           broken glass.)

    -- 3:20 on the terrace, loop 2 --

The narrator tells an event in full once, and after that in a phrase. A `*` marks what differs from last time.

## Playing

| Type | To |
|-|-|
| `go terrace`, `north`, `follow pip` | get about |
| `wait`, `wait 5`, `wait until 3:20` | watch a room |
| `talk to pip`, `tell GUEST SECRET` | hear someone out, or use what you've learned |
| `take sausage`, `use sausage`, `give sausage to dog` | meddle |
| `repeat until 3:20`, `repeat 2` | do what you did last loop, or in loop 2, from this minute on |
| `redo until 3:20`, `redo 2 without 3:04` | live that loop again with something changed |
| `reset` | wake at three without waiting for four |
| `look`, `map`, `notes`, `timeline`, `recall`, `hint` | stop and think, which takes no time |

The game picks out the names that it knows and ignores the words around them, but a time has to be exact. NOTES.md has the fine print.

**Letting time pass.** A plain `wait`, with no time given, stops as soon as there's anything to tell, even a familiar event or a guest who comes or goes. A plain `follow` stops only at an event that you've never seen in any loop, so it runs on past a familiar one, even if that's marked with `*`. Neither lasts more than ten minutes.

**Living an hour again.** There are two kinds of *replay*.
- `repeat` takes an earlier loop's very steps at their very minutes, and stops as soon as you're out of step.
- `redo` is for when you've done something extra, or want to leave something out. It runs that loop's *errands*, which are all its steps but waits and walks, and catches up if you're behind. It skips those that you've already done, and stops if one is impossible. `without 3:04` leaves out the errand that `recall` lists at 3:04.

Add `quietly` to either, as in `redo until 3:50 quietly`, to skip what you've read before. You're still told whatever is new or different.

## What's proved, and what's only tested

The compiler proves some of the game's rules for every input, and tests try the rest. `stet prove` checks the proofs, and `stet test --scripts` runs the tests.

The proofs don't rule out a crash. An index, a sum or a `require` line that the compiler couldn't prove safe is checked as the game runs.

### The hour

These rules are proved:
- The state of the hour depends on this loop's actions and on nothing else, such as what you know.
- A reset puts the whole hour back, and teaches you no secret. It keeps every secret, event, outcome and room that you know, what you last saw in each room at each minute, and how each action last turned out.
- You can't tell a secret, or take the ring, until you've seen a scene that gives it away, even in a replay. Nothing else that you know affects what you may do.
- Until four, you can always wait, go next door or talk to whoever is in the room.
- You can't `talk`, `tell` or `give` to a guest who's elsewhere, or `use` or `give` what you aren't carrying. You can take a thing, ice the magnum, mop the floor or close the curtains only in the room where it is.
- When you take, use or give a thing, the outcome is about that thing, and a gift goes to the guest you gave it to.

The other conditions on actions are only tested, as are what each outcome changes and the guests' routines. It's also only tested that no first loop can save the tower, that every scene and ending can be reached, and that the hints lead to the best ending.

### Replays

An errand counts as *done* once you've spent a minute on the same action, whatever came of it, and each try counts for one errand. Using a thing is the same action as giving it. So the proofs don't say that a `redo` achieves what the old loop did.

These rules are proved:
- A `repeat` takes the earlier loop's steps in order, and none that the game would refuse. It runs to your chosen moment or the end of that loop. It stops short only at a step that's refused or was taken in another room, and never if it began at 3:00.
- Each minute, a `redo` runs the earliest errand that's due and is neither done nor left out, or walks toward its room. If there's none, it only walks or waits.
- Running an errand makes that one done, and no other. A walk or a wait makes none done.
- A `redo` ends early only if its next errand is refused in that errand's room, or if the old loop has run out and no errand is left.
- The list of errands left undone at a given time has just the earlier ones that are neither done nor left out, in order.
- `without` leaves out the errands that it names, and is refused if a time has none. Waking brings them all back.
- From 3:00, with nothing left out, a `redo` takes the same steps as a `repeat`.
- With or without `quietly`, a replay is refused in the same cases, and its steps leave the very same hour, loops and memory.

These things are only tested:
- Which loop a replay picks, where a `redo` goes when no errand is due, and that nothing but waking brings back an errand that's left out.
- What a replay prints, including its reason for stopping and its list of errands, and that from 3:00 both kinds print the same words.
- How `quietly` is read, and that every later line gets the same answer without it.

### The narrator

The narrator makes a *report* on each minute, which is then put into words. The proofs end at the report.

These rules are proved:
- Each minute that you play yields its report. A replay yields one for each step, in order, just as if you'd typed them.
- From 3:01 to 3:59, you see just the guests, scenes and props in your room, and any guest who has just left it. You don't see Admiral while he's under the table.
- At four, you see the tower fall or stand. If it stands, you also see Admiral and the props, just when they're in view in the ballroom.
- A report has exactly what differs from your last view of that room at that minute. A lasting difference, such as an absent guest, is reported only once while you stay in the room, unless it ends and begins again. A win and a fall aren't compared on Admiral or the props.
- A report has all that has just come into view, and any secret that you've just learned. It counts an event as new exactly once.
- A report has the outcome of any action but a wait or a walk, and counts an outcome as new exactly once. It gives the same action's last outcome too, just when the two differ. That's the last one in that room at that minute, or if there's none, the last one anywhere.
- A report that's shortened for `quietly` keeps every difference, all that's seen, done or learned for the first time, and what becomes of the tower. Where you've never stood in that room at that minute, it keeps everything. Elsewhere it drops the other actions and sights, which are familiar.
- The shortened reports keep their order, and each is flagged if it's in another room than the one before.

These things are only tested:
- Which scenes play, where each prop is, what you see on waking, and which actions the narrator counts as the same.
- What fells the tower, how each guest's story ends, and that the five guests, who aren't reported at four, are there.
- That a report reaches the page, in full or as a phrase and beside last time, and that repeating the loop just lived marks nothing with `*`.
- That without `quietly`, whatever comes into view is told in that minute, by its own sentence or by the event that put it there.
- What a quiet replay prints and skips, that it names the room, and the view that it ends with.
- That a passage is true in every hour that tells it.

### Commands

These two rules about how a line is read are proved:
- `quit` or `q` alone is always read as quitting, and `reset`, `sleep`, `wake` or `wake up` alone as giving up the hour. No other line is.
- A line that takes, uses or gives is read with the one thing that it names, or a sausage if it's a `feed` that names none. Unless it's a `take`, any guest that it names is the one who's offered the thing. Only a `use` that names no guest leaves the choice to the game. This covers just the names that the game knows, so `cream puff` and `odile's` name nothing.

So are these limits on what a line can cost, once it has been read:
- No command but `quit` leaves the game. No command but a reset ends a loop, unless it runs to four and the tower falls.
- No command goes further into the hour than it asks to. One that isn't understood or is refused, or that only looks or thinks, changes nothing in the game. A `redo` that says "The replay stops." isn't refused, so its `without` still holds.
- A walk ends in its room or at the gong. A `wait` or a `follow` that's given a time ends just then, or at four. A plain one lasts from one to ten minutes.

Beyond that, it's only tested that a line is read rightly, is refused only when it should be, and does what it asks. That includes:
- How a line is split into words, which names the game knows, and that punctuation around a name changes nothing.
- Which secret a `tell` means, that nothing is mistaken for four o'clock, and that a `wait` or a `follow` with no time is read as a plain one.
- What stops a plain `wait` or `follow` early, the way that `follow` takes, and when it says that its ten minutes are up.
- What each command prints, such as a walk, a `reset`, `look` and the notebook.

### How the tests work

- Random playthroughs check the narrator's words against a plain diary of what was seen (src/playthroughs.tests).
- Random sittings, with loops that are given up early, check each whole reply against a plain model (src/sittings.tests). They also compare a game that uses `quietly` with one that never hears the word. The model shares the rules of a single minute and the story's text with the game.
- Each verb is followed with up to three words from a short list (src/phrasings.tests).
- A search visits every way that the hour can go (src/fairness.tests). It also tries each minute's words against everything that could have been there last time (src/prose.tests).
- The same search finds doubtful sentences that name a guest, the curtains, the magnum, the bucket or the ring, and src/passages.tests lists those that were read and kept. That file also checks each scene, outcome and phrase that has a guest asleep, staying put, in the dark about a secret or wanting light, going by a short list of words for each.

## The code

A typed line is read by src/commands.stet, with help from src/parsing/, and obeyed by src/session.stet. src/game.stet keeps the loops and runs the replays, and src/errands.stet picks each move of a `redo`. src/turns.stet plays one minute, and src/narrator.stet compares it with memory. src/quiet.stet shortens that report for `quietly`, and src/prose.stet puts it into words. The story's text is in src/story/.

The tests of whole replies are in src/playing/, by subject, and the helpers that tests share are in src/testing/.
