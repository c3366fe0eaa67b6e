#!/bin/sh
# Tries the built program, $PROGRAM, on a large diary, with real locks and real folders.
set -eu

# 1,000 other trees, which would take many minutes to grow.
moves=$(yes ' rh c2' | head -n 25 | tr -d '\n')
for seed in $(seq 1000 1999); do
  echo "$seed best unaided 400 400$moves"
  echo "$seed climb hinted 300 400$moves"
done > others
cp others diary

# Four games save 41 changes each, all at once.
games=
for seed in 24 28 58 59; do
  { yes 'hint restart' | head -n 20 | tr ' ' '\n'; echo hint; } |
    timeout 120 "$PROGRAM" "$seed" --diary diary > /dev/null &
  games="$games $!"
done
for game in $games; do wait "$game"; done
head -n 2000 diary | cmp - others
test "$(tail -n +2001 diary | cut -d ' ' -f 1 | sort | tr '\n' ' ')" = '24 28 58 59 '

# A missing folder can be made during play, and the next change is then saved.
: > errors
{
  echo hint
  timeout 60 sh -c 'until [ -s errors ]; do sleep 0.1; done'
  mkdir later
  echo rh a5
} | "$PROGRAM" 58 --diary later/diary > /dev/null 2> errors
test "$(cat later/diary)" = '58 climb hinted 16 394 rh a5'
