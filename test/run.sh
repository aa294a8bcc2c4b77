#!/bin/sh
# Plays the built program, $PROGRAM. It runs in an empty folder.
set -e

printf 'go terrace\nwait until 4:00\n\377\ntell pip knight\nwait until 4:00\nquit\n' | "$PROGRAM" > out
grep -qF 'A secret: Pip is a KNIGHT' out
grep -qF "That isn't something you know how to do." out
grep -qF '(Last time: Admiral bolting with the table.)' out
