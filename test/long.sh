#!/bin/sh
# Plays the built program for 10,000 loops, gives it a 10 MB line, and then wins.
set -e

{
  printf '%s\n' garden 'wait 3:06' terrace 'wait 3:20' library 'wait 3:42' garden 'wait 4:00'
  yes repeat | head -n 9999
  yes 'look' | head -n 2000000 | tr '\n' ' '
  printf '\n%s' 'tell pip knight' e 'tell teddy ring' n 'tell odile letter' w 'tell ines rainbow'
  printf '\nwait until 4:00\n'
} > in

"$PROGRAM" < in > out
grep -q '^THE END' out
test "$(tail -n 1 out)" = '-- 4:00 in the ballroom, loop 10001 --'
