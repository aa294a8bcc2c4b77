#!/bin/sh
# Plays the built program for 30,000 loops, gives it three 10 MB lines, and then wins.
set -e

{
  printf '%s\n' garden 'wait 3:06' terrace 'wait 3:20' library 'wait 3:42' garden 'wait 4:00'
  yes repeat | head -n 9999
  yes redo | head -n 9998
  yes 'repeat quietly' | head -n 5000
  yes 'redo quietly' | head -n 4999
  printf 'repeat '
  yes quietly | head -n 1250000 | tr '\n' ' '
  printf '\n%s' 'take towel' reset
  printf '\nredo without '
  yes '3:00' | head -n 2000000 | tr '\n' ' '
  printf '\nreset\n'
  yes 'look' | head -n 2000000 | tr '\n' ' '
  printf '\n%s' 'tell pip knight' e 'tell teddy ring' n 'tell odile letter' w 'tell ines rainbow'
  printf '\nwait until 4:00\n'
} > in

"$PROGRAM" < in > out
grep -qF "That's all there is. You gave up on loop 29999 at 3:01." out
grep -q '^THE END' out
test "$(tail -n 1 out)" = '-- 4:00 in the ballroom, loop 30001 --'
