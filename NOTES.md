# Notes

## Open questions about the spec
- Should a quiet replay name the room of an action that it tells at 4:00? Rooms are named only before four, as the owner asked. So an action at 3:59 that turns out differently is told ahead of the gong with no room, even if the last minute told was elsewhere.
- Should a quiet `redo` tell a familiar action that it takes late, where you've stood at that minute but never taken it? Today it doesn't, since it's neither new nor different. It still becomes last time for that minute, so a later loop may recall an outcome that you read only at another minute.

## Rules that must always hold
1. If I do the same things, I get the same hour, whatever I know and whichever loop it is.
2. When I wake at three, everything is back where it was, and I've forgotten nothing.
3. A `repeat` does just what I did before, and stops at my chosen moment or at the first step that I can't take, and nowhere else.
4. If something in front of me differs from last time, I'm told, even if it's my own action or something that fails to happen.
5. I read an event in full the first time, beside what happened last time, and only a phrase after that, unless I've asked to skip it with `quietly`.
6. The tower can be saved, but only with something that I learned in an earlier loop.
7. I never lose the hour, or the game, to a command that didn't ask for that.
8. Whatever comes into view is told in that minute, by a sentence of its own or by the event that put it there. Only `quietly` skips any of it, and only what I've read before and isn't different from last time, where I've stood at that minute before. So the narrator never recalls something that I've never been told of.
9. A `wait` or a `follow` that's given no time never costs me more than ten minutes.
10. A line that takes, uses or gives a thing never handles a different one from the one that I named, and never hands it to a different guest.
11. A refused line costs no time and changes nothing.
12. A `redo` does only the old loop's errands, in order, never early, and never one that's done or left out. It drops no other that's due without telling me.
13. From 3:00, with nothing left out, `redo` takes the same steps and prints the same words as `repeat`.
14. A quiet `repeat` or `redo` takes the same steps, and stops at the same minute, as that line without `quietly`. Every later line gets the same answer as if I'd left the word out.
15. Repeating from 3:00 the loop that I've just lived marks nothing with `*`.
16. No minute is told under another room's name. At four, the gong stands for the ballroom's.
17. Punctuation around a name never changes what a line does.

## Other rules that a player would notice
- An action takes one minute, and so does each room of a walk.
- A secret has to be witnessed before it can be told, even if the player has guessed it. The same goes for taking the ring from the fountain.
- The gong brings you to the ballroom at four, wherever you are. If several accidents are waiting, only the quickest is seen.
- If the tower stands, Admiral and anything else that `look` lists come into view as in any other minute, but for the five guests. They're compared with the last time that you reached four only if it stood then too, and a difference that you've heard of in this stay isn't told again. A fall shows nothing but itself.
- The hour is given up only by `reset`, `sleep`, `wake` or `wake up` alone on the line, and the game is left only by `quit` or `q` alone, or by the end of input. Capitals and sentence punctuation don't matter.
- Any other line that begins with one of those words takes no time and changes nothing. `wake` and a guest is declined, whether or not they're here or asleep, and the rest are told to type RESET or QUIT.
- A fall resets the hour by itself. If the tower stands, the game waits at four for `reset` or `quit`.
- Nothing is saved between runs.
- A `repeat` starts at the present minute, and takes the steps that the earlier loop took from that minute on. One that starts at 3:00 is never stopped.
- Every step of a `repeat`, even a wait, has to begin in the room where it began before. A step that's still possible but turns out differently is narrated, and the replay goes on.
- A `repeat` of a loop that was given up early ends where that loop did.
- An errand is any step but a wait or a walk. It has the room where it began, and the time that `recall` gives it.
- Each minute, `redo` does the earliest errand that's due and is neither done nor left out, or walks a room toward it. With none due, it makes for the room where the old loop's step for this minute led, ignoring the gong, or waits there.
- If you've taken an action twice in this loop, by any command and with any outcome, the first two errands with that action that aren't left out are done. So leaving out an errand that you've already done makes the next one like it count as done.
- `without` lasts until you next wake, for that loop alone, even if its `redo` takes no step. A `redo` that stops at once isn't a refused line.
- A `redo` is refused for the first of these: a line that can't be read, its loop, its time to stop, and then the first time typed after `without` that has no errand.
- A `redo` has one `without` and one time to stop at most. An `and` has to stand between two times, and a comma straight after one, with a space to follow.
- A `redo` that reaches its time, or four, lists the errands from before that minute that are neither done nor left out. At four, the list comes after the tower falls or stands, and before the waking or the closing words.
- A `redo` ends sooner, with no list, only if an errand that's due is refused in its own room, or if the old loop was given up by this minute and no errand is left.
- `quietly` may stand anywhere after `repeat`, `replay`, `r` or `redo`, even twice, or between `until` and `four`. The rest of the line is read as if it weren't there.
- A quiet replay tells a difference, or a room, guest, prop, departure, event or outcome that you've never seen, at its own time and in the usual words. It leaves out the rest of that minute, unless you've never stood in that room at that minute. Then it tells just what a plain replay would, which may be nothing.
- Before four, a minute that a quiet replay tells begins with its room's name, even ahead of an action, if you've just walked in or the last minute told was in another room. The first is compared with the room where the replay began.
- A quiet replay that takes a step and ends before four prints what `look` would, before any reason for stopping or list of errands. One that reaches four tells the gong, the tower and whatever comes into view in its place, and skips a familiar action at 3:59 like any other.
- "Last time" is the latest loop in which you stood in that room at that minute. An event is familiar if you've seen it in any loop.
- A lasting difference, such as an absent guest, is told when it begins and whenever you walk in on it, and not every minute.
- Your own action is compared with the latest loop in which you took it in that room at that minute, or if there's none, with your last try at any minute of any loop. One at 3:59 belongs to the room where you took it, wherever the gong then brings you. Using a thing and giving it are one action, but a `talk` or a `tell` is its own, even when it hands something over. Leaving an action undone isn't narrated, but its consequences are.
- A plain `wait` or `follow` stops at news, or after ten minutes, so it may reach the gong from 3:50 on. No wait, follow, walk or replay carries on past four.
- A plain `follow` ends with "Ten minutes have gone by." if that alone stopped it before four, so not if its tenth minute brings something new. One that's given a time never says so.
- `four` means four o'clock only straight after `until`, `till` or `to`. A `wait`, `follow`, `repeat` or `redo` with `four` anywhere else is refused with its advice on times, even `follow pip until the four`. `4:00` needs no `until`.
- A length of time has to be a whole number in digits, and so does a loop's number, so `recall loop one` is refused. So is a count, as in `repeat the last 4`.
- You can follow a guest who is in the room or has just left it.
- "One thing at a time." comes before any other refusal of a `take`, `use`, `give` or `feed`, such as who's here or what you carry.
- A `use` that names a guest has the refusals and the outcome of that `give`, and is a gift in `recall` and in a replay. One that names no guest goes to whoever or whatever in the room calls for the thing.
- In a `take`, `use`, `give` or `feed`, `lead` is one of Admiral's names, as a thing or as a guest. `mop`, `wipe` and `chill` name a thing only as the line's verb.
- Rooms, directions, secrets and scenery are names too, even a room or a direction with no verb, as in `[terrace]`. Punctuation that stands apart counts as the name's if it's next to one, so `follow pip - 5` is five minutes, while `follow pip -5` and `follow pip (5)` are refused. Symbols such as `<` and `+` aren't punctuation.
