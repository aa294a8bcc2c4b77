# Notes

## Rules that must always hold
1. If I do the same things, I get the same hour, whatever I know and whichever loop it is.
2. When I wake at three, everything is back where it was, and I've forgotten nothing.
3. The tower can be saved, but only with something that I learned in an earlier loop.
4. I'm told of whatever comes into view, in that minute, by a sentence of its own or by the event that put it there. I'm told of whatever differs from last time, even my own action or something that fails to happen. Repeating from 3:00 the loop that I've just lived marks nothing as different, and the narrator never recalls something that I've never been told of.
5. I read an event in full the first time, beside what happened last time, and only a phrase after that.
6. `quietly` changes only what its own line tells. It skips only what I've read before and isn't different from last time, where I've stood at that minute before, and that's the one exception to rules 4 and 5. The replay takes the same steps and stops at the same minute, and every later line gets the same answer, as if I'd left the word out.
7. No minute is told under another room's name. At four, the gong stands for the ballroom's.
8. No line costs me more than it asks for. I never lose the hour or the game to a command that didn't ask for that, or more than ten minutes to a `wait` or a `follow` that's given no time. A refused line costs no time and changes nothing.
9. A line that takes, uses or gives a thing never handles a different one from the one that I named, and never hands it to a different guest.
10. Punctuation around a name never changes what a line does.
11. A `repeat` does just what I did before, and stops at my chosen moment or at the first step that I can't take, and nowhere else.
12. A `redo` does only the old loop's errands, in order, never early, and never one that's done or left out. It drops no other that's due without telling me. From 3:00, with nothing left out, it takes the same steps and prints the same words as `repeat`.

## Other rules that a player would notice

### The hour
- An action takes one minute, and so does each room of a walk. No wait, follow, walk or replay carries on past four.
- You can follow a guest who is in the room or has just left it.
- A plain `follow` ends with "Ten minutes have gone by." if that alone stopped it before four, so not if its tenth minute brings a new event. One that's given a time never says so.
- The gong brings you to the ballroom at four, wherever you are. If several accidents are waiting, only the quickest is seen.
- A fall resets the hour by itself. If the tower stands, the game waits at four for `reset` or `quit`.

### The narrator
- "Last time" is the latest loop in which you stood in that room at that minute. An event is familiar if you've seen it in any loop.
- A lasting difference, such as an absent guest, is told when it begins and whenever you walk in on it, and not every minute.
- When your own action is compared with last time, one at 3:59 belongs to the room where you took it, wherever the gong then brings you. Leaving an action undone isn't narrated, but its consequences are.
- The narrator, like `redo`, counts using a thing and giving it as one action. A `talk` or a `tell` is its own, even when it hands something over.
- If the tower stands, Admiral and anything else that `look` lists come into view, but for the five guests. They're compared with the last time that you reached four only if it stood then too, and a difference that you've heard of in this stay isn't told again. A fall shows nothing but itself.

### Reading a line
- Capitals and sentence punctuation don't matter to `reset`, `quit` and their other spellings. Neither asks whether you're sure, so `q` quits at once. The end of input leaves the game too.
- A longer line that begins with one of those words is refused. `wake` and a guest is declined, whether or not they're here or asleep, and the rest are told to type RESET or QUIT.
- Unknown words are ignored where names are read, even `not`, `magnum` or `odile's`. So `feed the dog a cream puff` gives him a sausage.
- `take`, `use`, `give`, `feed` and the verbs that mean the same know six things: a sausage, the towel, the ice, the coffee, the ring and Admiral. `ice` names the ice anywhere. `mop` and `wipe` name the towel, and `chill` the ice, only as the line's verb.
- After those verbs, Admiral is the thing only if you name no other, and never after `feed`. Otherwise he's a guest. Either way, `lead` is one of his names.
- Two different things get "One thing at a time." So do two different guests, except after `take`, which ignores guests. Two names for the same one count once. This comes before any other refusal, such as who's here or what you carry.
- A `use` that names a guest has the refusals and the outcome of that `give`, and is a gift in `recall` and in a replay. One that names no guest goes to whoever or whatever in the room calls for the thing.
- `talk` and `tell` go to the first guest that you name, so you can `ask odile about the colonel`.
- Only `tell`, `warn` and `knight` pass on a secret, so `talk to odile about the letter` is small talk.
- A `tell` passes on just the first secret that you name, whether or not you know it. `love` means the letter only if the line names no other secret, so you can `tell ines she'll love the rainbow`.
- A name may have any punctuation around it, but needs a space to part it from the next word.
- Rooms, directions, secrets and scenery are names too, even a room or a direction with no verb, as in `[terrace]`. Punctuation that stands apart counts as the name's if it's next to one, so `follow pip - 5` is five minutes, while `follow pip -5` and `follow pip (5)` are refused. Symbols such as `<` and `+` aren't punctuation.
- `four` means four o'clock only straight after `until`, `till` or `to`. A `wait`, `follow`, `repeat` or `redo` with `four` anywhere else is refused with its advice on times, even `follow pip until the four`. `4:00` needs no `until`.
- A length of time has to be a whole number in digits, and so does a loop's number, so `recall loop one` is refused. So is a count, as in `repeat the last 4`.

### `repeat`
- Every step, even a wait, has to begin in the room where it began before. A step that's still possible but turns out differently is narrated, and the replay goes on.

### `redo`
- An errand has the room where it began, and the time that `recall` gives it, which is a minute before the narrator tells it. `without` takes those times too.
- A `redo` doesn't search or wait for a guest. With no errand due, it makes for the room where the old loop's step for this minute led, ignoring the gong, or waits there.
- If you've taken an action twice in this loop, by any command, the first two errands with that action that aren't left out are done. So leaving out an errand that you've already done drops the next one like it.
- A try counts even if it fails, and only for its own action. So failing to tie Admiral up does the errand that gave him to Odile, and a `talk` that hands him over doesn't.
- `without` lasts until you next wake, for that loop alone, even if its `redo` takes no step.
- A `redo` has one `without` and one time to stop at most, in either order. Every time after `without` belongs to it, up to any `until`, `till` or `to`. An `and` has to stand between two times, and a comma straight after one, with a space to follow.
- A `redo` is refused for the first of these: a line that can't be read, its loop, its time to stop, and then the first time typed after `without` that has no errand.
- A `redo` lists the errands left undone only if it reaches its time, or four. At four, the list comes after the tower falls or stands, and before the waking or the closing words.

### `quietly`
- It may stand anywhere after `repeat`, `replay`, `r` or `redo`, even twice, or between `until` and `four`. The rest of the line is read as if it weren't there. The minutes that it skips are still lived, so you can `recall`, `repeat` or `redo` them.
- A quiet replay tells a difference, or a room, guest, prop, departure, event or outcome that you've never seen, at its own time and in the usual words. It leaves out the rest of that minute, unless you've never stood in that room at that minute. Then it tells just what a plain replay would, which may be nothing.
- So a quiet `redo` skips a familiar action that it takes late, where you've stood at that minute before. That still becomes last time for the minute, and a later loop may recall an outcome that you read only at another minute.
- Before four, a minute that a quiet replay tells begins with its room's name, even ahead of an action, if you've just walked in or the last minute told was in another room. The first is compared with the room where the replay began.
- No room is named at four. An action at 3:59 that's told comes ahead of the gong with no room's name, even if the last minute told was elsewhere.
- A quiet replay that takes a step and ends before four prints what `look` would, before any reason for stopping or list of errands. One that reaches four tells the gong, the tower and whatever comes into view instead.
