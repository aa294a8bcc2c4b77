# Reviews

## 2027-01-08, at b12312f

Two small bugs. I found no crash, no lost hour, and nothing that breaks the two "must hold" rules of `quietly`.

### What I tried
- The ticket's eight cases. All print what it asks for.
- 2,000 random sittings of about 150 lines, each played with and without `quietly`. All 19,086 quiet replays that took a step stopped at the same minute and kept every `*`, secret and first telling. Every other reply was the same, and no passage was told in full twice.
- 300 random sittings with a `look` after every line. Before four, each time that `look` began to differ from the last visit to that room and minute, the narrator had printed a `*` (31,228 times).
- CRLF, no last newline, 3 MB of random bytes, huge numbers, unreadable input, a full disk, and the game piped into itself. A 10 MB `redo` line took 0.2 s, and 100,000 quiet redos 3.8 s.
- The gaps that README.md and NOTES.md name, which are under "For the owner to decide".

Each input below begins a new game.
- LEARN is `garden`, `wait 3:06`, `terrace`, `wait 3:20`, `library`, `wait 3:42`, `garden`, `wait 4:00`.
- WIN is `tell pip knight`, `garden`, `tell teddy ring`, `terrace`, `tell odile letter`, `ballroom`, `tell ines rainbow`, `wait 4:00`.
- DOG is `take sausage`, `garden`, `tell teddy ring`, `terrace`, `tell odile letter`, `ballroom`, `tell ines rainbow`, `terrace`, `wait 3:20`, `feed dog`, `tell pip knight`, `ballroom`, `give dog to odile`.

### Bugs, worst first
1. **A `tell` with the right guest and a known secret is refused, for a false reason.**
   - Input: `garden`, `wait 4:00`, `ballroom`, `tell ines she'll love the rainbow`.
   - Right: Ines is told, as she is by `tell ines she'll like the rainbow`, or else the game says that it can't tell what's meant. The line names her and the rainbow, which `notes` lists as known.
   - Seen: "You haven't learned enough for that yet." After LEARN and `ballroom`, `tell ines she will love the rainbow` gets "Telling Ines that would do no good." Neither costs time, but both turn the player away from a step that the best ending needs.
2. **At four, a difference in who's in the ballroom isn't narrated.**
   - Input: LEARN, WIN, `look`, `reset`, DOG, `cellar`, `wait 4:00`, `look`.
   - Right: the second win marks Admiral with a `*`. Both looks are in the ballroom at 4:00, and only the second says "Admiral is here." SPEC.md says that any difference you witness is narrated, and NOTES.md's rules 4 and 8 make no exception for four o'clock.
   - Seen: "4:00 The gong. You run for the ballroom. Again, the tower standing, Sir Pip getting her due, the old couple dancing and Ines treasuring her rainbow.", with no `*` and no word of Admiral.

### For the owner to decide
Each of these follows README.md or NOTES.md, but could hurt a player.
1. **A quiet replay can tell a difference under another room's name.** `go terrace`, `wait until 4:00`, `wait 1`, `ballroom`, `garden`, `wait 3:12`, `cellar`, `reset`, `tell pip knight`, `repeat quietly` prints the lines below, and then the cellar. They read as if Pip had left the ballroom. She's still there, and 3:12 is in the garden, which is never named. Should a told minute name its room whenever that isn't the last room named?

       3:02   The ballroom.
            * Pip is here. Not so last time.
       3:12 * No sign this time of Pip.

2. **A failed try counts as an errand done, so `redo` can lose a winning hour.** LEARN, DOG, `wait 4:00`, `reset`, `repeat until 3:22`, `tie dog`, `redo quietly`. Admiral slips the knot, yet that counts as giving him to Odile. The redo skips the gift, lists nothing as undone, and he topples the tower.
3. **An errand that's really done may not count.** LEARN, DOG, `wait 4:00`, `reset`, `repeat until 3:23`, `talk to odile`, `redo`. The talk hands Admiral back, yet the redo stops at "you gave Admiral to Odile. Odile isn't here."
4. **`without` can drop an errand that wasn't named.** `take sausage`, `go terrace`, `give sausage to dog`, `go kitchen`, `take sausage`, `reset`, `take sausage`, `redo without 3:00` never takes the sausage of 3:06, and doesn't say so.
5. **An ignored word can spend the sausage.** After `take sausage` and `terrace`, either `feed the dog a cream puff` or `use sausage on odile's plate` gives it to Admiral. A player would expect rule 10 to forbid both.
6. **The narrator recalls a sighting that `quietly` skipped,** which is NOTES.md's second open question. `go terrace`, `wait until 4:00`, `garden`, `talk teddy`, `kitchen`, `take towel`, `reset`, `wait 3:11`, `redo quietly`, `reset`, `tell pip knight`, `garden`, `wait 3:12` ends with "No sign this time of Pip.", though she was never shown in the garden.
7. **A secret isn't known by the words that `notes` uses for it.** After LEARN and `terrace`, `tell odile the colonel loves her` gets "That's no secret that you know." The note reads "The Colonel's LETTER says that he loves Odile."

## 2027-01-08, at ec69c2e

Two more small bugs, in places that the review above didn't look. I found no crash and no lost hour. The code hasn't changed since that review, so its findings stand too.

### What I tried
- Eight kinds of punctuation around a name, after `take`, `talk`, `tell`, `follow` and `go`, and the story's own words as commands.
- Reading each passage and hint against the routines and scenes, and playing the doubtful passages.
- 71,667 random minutes of `follow`. None lost its guest.
- 2,000 random loops, typed back in from what `recall` lists. Each told the same story as `repeat`, and left the same `look`, `inventory`, `notes`, `timeline` and `hint`.
- A real terminal, with Ctrl-D, Ctrl-C, and a stop and resume. A pipe fed half a line at a time, a byte order mark, and no-break spaces. Fourteen 10 MB lines with other verbs, each answered within half a second.

Each input begins a new game, and LEARN is as above.

### Bugs, worst first
1. **A colon after a guest's name sends a `tell` or a `talk` to another guest.**
   - Input: LEARN, `terrace`, `wait 3:10`, `tell odile: the colonel wrote you a letter`.
   - Right: Odile is told, as she is with a comma for the colon. README.md says that `talk` and `tell` go to the first guest that you name.
   - Seen: the minute is spent on the Colonel ("I have been shelled"), and Odile is never told. At the same spot, `ask odile: what about the colonel?` also goes to him.
   - Other lines are refused as if the name weren't there. After LEARN, `tell pip: knight` gets "Whom?", and `tell odile “letter”` gets "That's no secret that you know." Semicolons, brackets and `…` hide a name too, and after `follow` and `go` as well. `take` reads them all.
2. **Three passages contradict what the player has just read.** Each should be true in the hour that tells it.
   - LEARN, `ballroom`, `wait 3:31`, `tell odile letter`, `talk to odile`. A minute after she's nearly moved to tears by the Colonel's letter, Odile says of his visits to the library, "I often wonder what he does in there."
   - LEARN, `tell pip knight`, `terrace`, `tell odile letter`, `ballroom`, `wait 3:36`, `tell ines rainbow`, `garden`, `wait 3:48`, `ballroom`, `wait 3:58`, `close curtains`. Ines has her rainbow, and "has forgotten that the house has curtains". Yet she fights you for them, and says "Find me better light".
   - `terrace`, `wait 3:20`, `take dog`. The one minute says both "Admiral stays where he is" and "Admiral leaves for the garden."

### For the owner to decide
Each of these follows README.md, NOTES.md or HELP, but could hurt a player.
1. **An action is compared with its last try, and not with the same minute of the last loop, so its `*` can mislead both ways.**
   - A difference goes unmarked. `garden`, `wait 3:07`, `talk teddy`, `tell teddy ring`, `talk teddy`, `reset`, `garden`, `tell teddy ring`, `redo until 3:08` prints "3:08 Again, Teddy swearing off flourishes." At 3:08 in loop 1 he was frantic.
   - An identical hour is marked. After `garden`, `talk teddy`, `wait 3:06`, `talk teddy`, `wait 4:00`, a `repeat` prints "* This time" for both talks, and so does the next, even with `quietly`.
2. **The narrator and `without` give one errand different times.** `take sausage` is told at 3:01, but `recall` lists it at 3:00. So `take sausage`, `take towel`, `garden`, `reset`, `redo without 3:01 until 3:04` keeps the sausage and drops the towel. Should `redo` say what it's leaving out?
3. **A plain `follow` runs on past a `*`, where a plain `wait` stops.** `terrace`, `wait 3:20`, `reset`, `tell pip knight`, `terrace`, `wait 3:20`, `reset`, `terrace`, `wait 3:17`, `follow pip` marks Pip freeing Admiral at 3:20, and carries on to 3:25. HELP says "something new", but README.md and NOTES.md say that both stop at "news".
4. **The story's words for the puddle can't be used to mop it.** At 3:54 "a sheet of ice water" spills, and `mop up the ice water` gets "One thing at a time." A bare `mop` works.
5. **`talk to odile about the letter` doesn't tell her.** After LEARN and `terrace`, it spends the minute on small talk, with no pointer to `tell`.
6. **`q` ends the game at once, and nothing is saved.** It's the key next to `w`, for west.
