# Reviews

## 2027-01-08, at b12312f

Two small bugs. I found no crash, no lost hour, and nothing that breaks the two "must hold" rules of `quietly`.

### What I tried
- The ticket's eight cases. All print what it asks for.
- 2,000 random sittings of about 150 lines, each played with and without `quietly`. All 19,086 quiet replays that took a step stopped at the same minute and kept every `*`, secret and first telling. Every other reply was the same, and no passage was told in full twice.
- 300 random sittings with a `look` after every line. Before four, each time that `look` began to differ from the last visit to that room and minute, the narrator had printed a `*` (31,228 times).
- CRLF, no last newline, 3 MB of random bytes, huge numbers, unreadable input, a full disk, and the game piped into itself. A 10 MB `redo` line took 0.2 s, and 100,000 quiet redos 3.8 s.
- The gaps that README.md and NOTES.md name, which are under "For the owner to decide".

Each input below begins a new game.
- LEARN is `garden`, `wait 3:06`, `terrace`, `wait 3:20`, `library`, `wait 3:42`, `garden`, `wait 4:00`.
- WIN is `tell pip knight`, `garden`, `tell teddy ring`, `terrace`, `tell odile letter`, `ballroom`, `tell ines rainbow`, `wait 4:00`.
- DOG is `take sausage`, `garden`, `tell teddy ring`, `terrace`, `tell odile letter`, `ballroom`, `tell ines rainbow`, `terrace`, `wait 3:20`, `feed dog`, `tell pip knight`, `ballroom`, `give dog to odile`.

### Bugs, worst first
1. **A `tell` with the right guest and a known secret is refused, for a false reason.**
   - Input: `garden`, `wait 4:00`, `ballroom`, `tell ines she'll love the rainbow`.
   - Right: Ines is told, as she is by `tell ines she'll like the rainbow`, or else the game says that it can't tell what's meant. The line names her and the rainbow, which `notes` lists as known.
   - Seen: "You haven't learned enough for that yet." After LEARN and `ballroom`, `tell ines she will love the rainbow` gets "Telling Ines that would do no good." Neither costs time, but both turn the player away from a step that the best ending needs.
2. **At four, a difference in who's in the ballroom isn't narrated.**
   - Input: LEARN, WIN, `look`, `reset`, DOG, `cellar`, `wait 4:00`, `look`.
   - Right: the second win marks Admiral with a `*`. Both looks are in the ballroom at 4:00, and only the second says "Admiral is here." SPEC.md says that any difference you witness is narrated, and NOTES.md's rules 4 and 8 make no exception for four o'clock.
   - Seen: "4:00 The gong. You run for the ballroom. Again, the tower standing, Sir Pip getting her due, the old couple dancing and Ines treasuring her rainbow.", with no `*` and no word of Admiral.

### For the owner to decide
Each of these follows README.md or NOTES.md, but could hurt a player.
1. **A quiet replay can tell a difference under another room's name.** `go terrace`, `wait until 4:00`, `wait 1`, `ballroom`, `garden`, `wait 3:12`, `cellar`, `reset`, `tell pip knight`, `repeat quietly` prints the lines below, and then the cellar. They read as if Pip had left the ballroom. She's still there, and 3:12 is in the garden, which is never named. Should a told minute name its room whenever that isn't the last room named?

       3:02   The ballroom.
            * Pip is here. Not so last time.
       3:12 * No sign this time of Pip.

2. **A failed try counts as an errand done, so `redo` can lose a winning hour.** LEARN, DOG, `wait 4:00`, `reset`, `repeat until 3:22`, `tie dog`, `redo quietly`. Admiral slips the knot, yet that counts as giving him to Odile. The redo skips the gift, lists nothing as undone, and he topples the tower.
3. **An errand that's really done may not count.** LEARN, DOG, `wait 4:00`, `reset`, `repeat until 3:23`, `talk to odile`, `redo`. The talk hands Admiral back, yet the redo stops at "you gave Admiral to Odile. Odile isn't here."
4. **`without` can drop an errand that wasn't named.** `take sausage`, `go terrace`, `give sausage to dog`, `go kitchen`, `take sausage`, `reset`, `take sausage`, `redo without 3:00` never takes the sausage of 3:06, and doesn't say so.
5. **An ignored word can spend the sausage.** After `take sausage` and `terrace`, either `feed the dog a cream puff` or `use sausage on odile's plate` gives it to Admiral. A player would expect rule 10 to forbid both.
6. **The narrator recalls a sighting that `quietly` skipped,** which is NOTES.md's second open question. `go terrace`, `wait until 4:00`, `garden`, `talk teddy`, `kitchen`, `take towel`, `reset`, `wait 3:11`, `redo quietly`, `reset`, `tell pip knight`, `garden`, `wait 3:12` ends with "No sign this time of Pip.", though she was never shown in the garden.
7. **A secret isn't known by the words that `notes` uses for it.** After LEARN and `terrace`, `tell odile the colonel loves her` gets "That's no secret that you know." The note reads "The Colonel's LETTER says that he loves Odile."
