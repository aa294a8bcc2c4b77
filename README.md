# The Tower Falls at Four

You are the caterer. At four o'clock the wedding's tower of cream puffs collapses, and you wake at three again. Five guests and a basset hound follow their routines through six rooms, and each accident that you prevent was hiding another. Only what you've learned survives the reset.

    stet build
    tmp/main

It reads and prints whole lines. Nothing is saved when you quit.

## Playing

| Type | To |
|-|-|
| `go terrace`, `north`, `follow pip` | get about |
| `wait`, `wait 5`, `wait until 3:20` | watch a room |
| `talk to pip`, `tell GUEST SECRET` | hear someone out, or use what you've learned |
| `take sausage`, `use sausage`, `give sausage to dog` | meddle |
| `repeat until 3:20`, `repeat 2` | do what you did last loop, or in loop 2, from this minute on |
| `redo until 3:20`, `redo 2 without 3:04` | live that loop again with something changed |
| `repeat until 3:50 quietly`, `redo quietly` | do either, and skip what you've read before |
| `reset`, `sleep`, `wake` or `wake up`, alone on the line | wake at three without waiting for four |
| `look`, `map`, `notes`, `timeline`, `recall`, `hint`, `help` | stop and think, which takes no time |
| `quit` or `q`, alone on the line | leave the game |

A `wait` or a `follow` that's given no time stops at news, and lasts ten minutes at most. The word `four` is a time only straight after `until`, `till` or `to`, so `wait four` is refused.

The game picks the names out of a line, and doesn't guess at its grammar. A name may have any punctuation around it, but needs a space to part it from the next word. For `take`, `use`, `give`, `feed` and the verbs that mean the same:
- The thing is the one that you name: a sausage, the towel, the ice, the coffee, the ring or Admiral. `mop` and `wipe` name the towel, and `ice` and `chill` the ice. `feed` means a sausage if you name no thing.
- Admiral is the thing only if you name no other, and never after `feed`. Otherwise he's a guest.
- Two different things get "One thing at a time." So do two different guests, except after `take`, which ignores guests. Two names for the same one count once.
- A `use` that names a guest is a `give`, so `use sausage on odile` offers it to her.
- Every other word is ignored, even `not`, `magnum` or `odile's`.

`talk` and `tell` go to the first guest that you name, so you can `ask odile about the colonel`. A `tell` passes on just one secret, the first that you name, whether or not you know it. `love` means the letter only if the line names no other secret, so you can `tell ines she'll love the rainbow`.

Choose `repeat` to take an earlier loop's very steps at their very minutes. It stops as soon as you're out of step. Choose `redo` when you've done something extra, or want to leave something out:
- An *errand* is any step of that loop but a wait or a walk. `redo` runs the errands in order, at the times that `recall` lists or as soon after as it can walk to their rooms. In between, it makes for wherever the old loop was going.
- It skips the errands that you've already done in this loop, by any command. Taking one sausage does only the first errand that took one, and using a thing counts as giving it.
- `without 3:04 and 3:06`, before or after the time to stop, leaves those errands out of every `redo` of that loop until you next wake. Every time after `without` belongs to it, up to any `until`, `till` or `to`.
- At your chosen time, or at four, it lists any earlier errands that are left undone. It stops sooner if the game refuses an errand, since it doesn't search or wait for a guest, or if you'd given up the old loop by then and no errand is left.

Add `quietly` anywhere after `repeat` or `redo` to skip the minute-by-minute account, for that line alone. You get what `look` would print where it ends, or the gong and the tower at four, and then whatever usually follows. The skipped minutes are still lived, so you can `recall`, `repeat` or `redo` them. Anything that differs from last time, or that you've never seen, is still told. Where you've never stood in that room at that minute, you get the plain account. Before four, a minute that's told names its room if you've moved since the last one.

The narrator tells an event in full once, and after that in a phrase. A `*` marks what differs from last time. Here is the first puzzle, spoiled. Type `go terrace` and `wait until 4:00`. Then, in the second loop, `tell pip knight` and `redo until 3:20`:

    You retrace loop 1.
    3:02   The garden. Teddy is here.
    3:03   The terrace. Odile and Admiral are here.
    3:04   Again, Odile tying up Admiral.
    3:08   The Colonel turns up.
    3:10   Again, the Colonel managing only the weather.
    3:11 * No sign this time of Pip.
    3:12   The Colonel leaves for the ballroom.
         * No sign this time of Pip leaving for the garden.
    3:15   Odile leaves for the ballroom.
    3:17 * No sign this time of Pip.

    3:20 * Nobody rescues Admiral. He walks to the end of his lead, finds that it
           is still there, and pours himself onto the flagstones for a nap.
           Admiral is tied to the railing. The magnum stands in the sun.
           (Last time: Pip freeing Admiral; his lead smashing the magnum; the
           broken glass.)

There are four secrets, seven ways for the tower to fall, several ways to save it, and one ending that leaves everybody happy.

## What's proved

**The hour**
- The state of the hour depends on this loop's actions and on nothing else, such as what you know.
- A reset puts the whole hour back. It keeps every secret, event, deed and room that you know, what you last saw in each room at each minute, and how each action last turned out. It teaches you no secret.
- You can't tell a secret, or take the ring, until you've seen a scene that gives it away, even in a replay. Nothing else that you know affects what you may do.
- Until four you can always wait, go next door or talk to whoever is in the room. You can't `talk`, `tell` or `give` to a guest who's elsewhere, or `use` or `give` what you aren't carrying. You can take a thing, ice the magnum, mop the floor or close the curtains only in the room where it is. The other conditions on actions are only tested.
- When you take, use or give a thing, the outcome is about that thing, and a gift goes to the guest you gave it to. What each outcome changes is only tested.

**Replays.** An errand counts as *done* once you've spent a minute on the same action, whatever came of it, and each try counts for one errand. Using a thing is the same action as giving it. So these proofs don't say that a `redo` achieves what the old loop did.
- A `repeat` takes the earlier loop's steps in order, and takes none that the game would refuse. It runs to your chosen moment or the end of that loop, and stops short only at a step that's refused, or that was taken in another room.
- A `repeat` that begins at 3:00 never stops short.
- Each minute, a `redo` runs the earliest errand that's due and is neither done nor left out, or walks toward its room. If there's none, it only walks or waits, and where it goes is only tested.
- Running an errand makes that one done, and no other. A walk or a wait makes none done.
- A `redo` ends early only if its next errand is refused in that errand's room, or if the old loop has run out and no errand is left. Printing the reason is only tested.
- The list of errands left undone at a given time has just the earlier ones that are neither done nor left out, in order. That a `redo` ends with that list is only tested.
- `without` leaves out the errands that it names, and is refused if a time has none. Waking brings them all back. That nothing else does is only tested.
- From 3:00, with nothing left out, a `redo` takes the same steps as a `repeat`. That it prints the same words is only tested.
- With or without `quietly`, a `repeat` or a `redo` is refused in the same cases, and its steps leave the very same hour, loops and memory. Reading the word, and that every later line gets the same answer, is only tested.

**The narrator.** These proofs end at the narrator's report on a minute. Putting that into words and printing it is only tested.
- Each minute that you play yields the report on that minute, and a `repeat` or a `redo` yields one for each step, in order, just as if you'd typed them.
- From 3:01 to 3:59, you see just the guests, scenes and props in your room, and any guest who has just left it. You don't see Admiral while he's under the table. Which scenes play, where each prop is, and what you see on waking are only tested.
- At four, you see the tower fall or stand. If it stands, you also see Admiral and the props, just when they're in view in the ballroom. What fells it, and how each guest's story ends, are only tested. So is the presence of the five guests, who aren't reported.
- The report has exactly what differs from your last view of that room at that minute. A lasting difference, such as an absent guest, is reported only once while you stay in the room, unless it ends and begins again. A win and a fall aren't compared on Admiral or the props.
- It has all that has just come into view, and any secret that you've just learned. It counts an event as new exactly once.
- It has the outcome of any action but a wait or a walk. An outcome counts as new exactly once, and is set beside the same action's last outcome just when the two differ. That's its last outcome in that room at that minute, or if it has none, its last anywhere. Which actions count as the same is only tested.
- A report that's shortened for `quietly` keeps every difference, all that's seen, done or learned for the first time, and what becomes of the tower. Where you've never stood in that room at that minute, it keeps everything. Elsewhere it drops the other actions and sights, which are familiar.
- The shortened reports keep their order, and each says so if it's in another room than the one before. That a quiet replay prints them, and names that room, is only tested.

**Commands.** The first two rules are about how a line is read. The rest only limit what it can cost, once it has been read. Beyond that, it's only tested that a line is read rightly, is refused only when it should be, and does what it asks.
- `quit` or `q` alone is always read as quitting, and `reset`, `sleep`, `wake` or `wake up` alone as giving up the hour. No other line is. Splitting a line into words, and dropping its punctuation, is only tested.
- A line that takes, uses or gives is read with the one thing that it names, or a sausage if it's a `feed` that names none. Unless it's a `take`, any guest that it names is the one who's offered the thing. Only a `use` that names no guest leaves the choice to the game. This covers just the names that the game knows, which are only tested: `cream puff` and `odile's` name nothing.
- No command but `quit` leaves the game. No command but a reset ends a loop, unless it runs to four and the tower falls.
- No command goes further into the hour than it asks to. One that isn't understood or is refused, or that only looks or thinks, changes nothing in the game. A `redo` that says "The replay stops." isn't refused, so its `without` still holds.
- A walk ends in its room or at the gong. A `wait` or a `follow` that's given a time ends just then, or at four. A plain `wait` or `follow` lasts from one to ten minutes.

## What's only tested

- That the report reaches the printed page, in full or as a phrase and beside last time, for events and for your own actions. Random playthroughs check the words against a plain diary, and that repeating the loop just lived marks nothing with `*`.
- What `repeat`, `redo`, `follow`, `wait`, `reset` and walks print, which loop `repeat` or `redo` picks, the way that `follow` takes, the news at which a plain `wait` or `follow` stops, and when `follow` says that its ten minutes are up. Random sittings, with loops that are given up early, check each whole reply against a plain model. The model shares the rules of a single minute and the story's text with the game.
- What `quietly` tells and skips, and the view that it ends with. Random sittings check those against the model, and every later reply against a game that never hears the word.
- That without `quietly`, whatever comes into view is told in that minute, by its own sentence or by the event that put it there. A test tries every minute that can be played, against everything that could have been there last time.
- How the rest of a line is read, including which secret a `tell` means, that punctuation around a name changes nothing, that nothing is mistaken for four o'clock, and that a `wait` or a `follow` with no time is read as a plain one. Tests follow each verb with up to three words from a short list.
- That no first loop can save the tower, and that every scene and ending can be reached. A test searches every way that the hour can go.
- That a passage is true in every hour that tells it, where it names a guest, the curtains, the magnum, the bucket or the ring. The same search finds the doubtful sentences, and src/passages.tests lists those that were read and kept. It also checks each scene, outcome and phrase that has a guest asleep, staying put, in the dark about a secret or wanting light, going by a short list of words for each.
- The guests' routines, what each action changes, what `look` and the notebook print, and that the hints lead to the best ending.

Indexes, arithmetic and `require` lines that the compiler couldn't prove safe are checked at run time. The proofs don't rule out a crash at one of those.

## The code

src/turns.stet plays one minute, from the rules in actions, routines, scenes and endings. src/narrator.stet compares it with memory, and src/prose.stet words the result. src/game.stet has the loops and replays, src/errands.stet picks each move of a `redo`, and src/session.stet obeys commands. The story's text is in src/story/. The diary is in src/playthroughs.tests, and the model in src/sittings.tests.
