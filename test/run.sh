#!/bin/sh
# Tries the ways to start and feed the built program, $PROGRAM: --help, the largest seed, input
# that's garbled, huge or unreadable, and practice on a tree that's really picked at random.
set -eu

"$PROGRAM" --help | grep -q usage
"$PROGRAM" --help | grep -q -e '--from BRANCH  *practice'

printf '\377\376\r\nundo' | "$PROGRAM" 18446744073709551615 > out
grep -qF "That isn't a command." out
grep -qF "There's no move to undo." out

head -c 10000000 /dev/zero | tr '\0' x | "$PROGRAM" 0 > out
grep -qF "That isn't a command." out

# A folder can be opened as standard input, but not read.
status=0
"$PROGRAM" 0 < . > out 2> errors || status=$?
test "$status" = 2
grep -q '^sloth: ' errors

# With no seed, even the rarest branch that has to start does, and its seed gives the same game.
"$PROGRAM" --from J < /dev/null > out 2> errors
test ! -s errors
seed=$(sed -n '1s/.*(tree \(.*\))$/\1/p' out)
"$PROGRAM" "$seed" --from j < /dev/null | cmp - out
