# The Tower Falls at Four

You are the caterer. At four o'clock the wedding's tower of cream puffs collapses, and you wake at three again. Five guests and a basset hound follow their routines through six rooms, and each accident that you prevent was hiding another. Only what you've learned survives the reset.

    stet build
    tmp/main

It reads and prints whole lines. Nothing is saved when you quit.

## Playing

| Type | To |
|-|-|
| `go terrace`, `north`, `follow pip` | get about |
| `wait`, `wait 5`, `wait until 3:20` | watch a room |
| `talk to pip`, `tell GUEST SECRET` | hear someone out, or use what you've learned |
| `take sausage`, `use sausage`, `give sausage to dog` | meddle |
| `repeat until 3:20`, `repeat 2` | do what you did last loop, or in loop 2, from this minute on |
| `reset`, `sleep`, `wake` or `wake up`, alone on the line | wake at three without waiting for four |
| `look`, `map`, `notes`, `timeline`, `recall`, `hint`, `help` | stop and think, which takes no time |
| `quit` or `q`, alone on the line | leave the game |

The narrator tells an event in full once, and after that in a phrase. A `*` marks what differs from last time. Here is the first puzzle, spoiled. Type `wait 1`, `go terrace` and `wait until 4:00`. Then, in the second loop, `tell pip knight` and `repeat until 3:20`:

    You retrace loop 1.
    3:02   The garden. Teddy is here.
    3:03   The terrace. Odile and Admiral are here.
    3:04   Again, Odile tying up Admiral.
    3:08   The Colonel turns up.
    3:10   Again, the Colonel managing only the weather.
    3:11 * No sign this time of Pip.
    3:12   The Colonel leaves for the ballroom.
         * No sign this time of Pip leaving for the garden.
    3:15   Odile leaves for the ballroom.
    3:17 * No sign this time of Pip.

    3:20 * Nobody rescues Admiral. He walks to the end of his lead, finds that it
           is still there, and pours himself onto the flagstones for a nap.
           Admiral is tied to the railing. The magnum stands in the sun.
           (Last time: Pip freeing Admiral; his lead smashing the magnum; the
           broken glass.)

There are four secrets, seven ways for the tower to fall, several ways to save it, and one ending that leaves everybody happy.

## What's proved

- The state of the hour depends on this loop's actions and on nothing else, such as what you know.
- A reset puts the whole hour back, and keeps every secret and every event that you've seen.
- A replay takes the earlier loop's steps in order, and takes none that the game would refuse. It stops short only at a step that's refused, or that was taken in another room.
- The narrator's report on a minute has exactly what differs from your last view of that room at that minute, leaving out only a lasting difference that it has already reported during your stay. It counts an event as new exactly once.

## What's only tested

- That the report reaches the printed page, in full or as a phrase and beside last time. Random playthroughs check the words against a plain diary. The same tests cover the telling of your own actions.
- That whatever comes into view is told in that minute, by its own sentence or by the event that put it there. A test tries every minute that can be played, against everything that could have been there last time.
- That the hour and the game are lost only to a line that asks for that. Tests follow each verb with up to three words from a short list.
- That no first loop can save the tower, and that every scene and ending can be reached. A test searches every way that the hour can go.
- Which actions are possible, what can be seen from a room, how commands are read, and that the hints lead to the best ending.

Indexes and arithmetic that the compiler couldn't prove safe are checked at run time.

## The code

src/turns.stet plays one minute, from the rules in actions, routines, scenes and endings. src/narrator.stet compares it with memory, and src/prose.stet words the result. src/game.stet has the loops and replays, and src/session.stet obeys commands. The story's text is in src/story/.
