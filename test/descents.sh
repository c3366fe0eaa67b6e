#!/bin/sh
# Plays many trees in the built program, $PROGRAM, by answering each hint through a pipe, and checks
# the rules on all that it prints.
set -eu

follow_hints() {
  echo hint
  while IFS= read -r line; do
    printf '%s\n' "$line" >&3
    case $line in
      "Try "*)
        move=${line#Try }
        echo "${move%.}"
        ;;
      "No: "* | "There's no "*) echo quit ;;
      "Your "*" closes on "*) has_moved=yes ;;
      "Next grip?"* | "No limb can move."*)
        if [ "${has_moved-}" ]; then echo hint; fi
        has_moved=
        ;;
    esac
  done
}

check_transcript() {
  awk -v seed="$1" '
    function reject(why) { print "tree " seed ": " why ": " $0; failed = 1 }
    length > 80 { reject("too wide") }
    /^[lr][hf] / {
      sub(",", "", $6)
      carried += $6
      split($8, stretch, "/")
      if (stretch[1] + 0 > stretch[2] + 0) reject("overstretched")
    }
    /^Effort / { if (carried != 6000) reject("the limbs carry " carried); carried = 0 }
    /No sloth could have done less/ { is_down_at_par = 1 }
    END { if (!is_down_at_par) reject("not down at par"); exit failed }
  ' transcript
}

mkfifo typed
for seed in $(seq 0 "${LAST_SEED:-19}"); do
  "$PROGRAM" "$seed" < typed | follow_hints > typed 3> transcript
  check_transcript "$seed"
done

# Practice from each lower branch of four trees that grow quickly. It gets down at par, unless the
# branch is a dead end, which is refused.
practice() {
  for branch in $2; do
    "$PROGRAM" "$1" --from "$branch" < typed | follow_hints > typed 3> transcript
    check_transcript "$1, branch $branch"
  done

  for branch in $3; do
    status=0
    "$PROGRAM" "$1" --from "$branch" < /dev/null > transcript 2> errors || status=$?
    test "$status" = 2
    test ! -s transcript
    grep -q 'no way down' errors
  done
}

practice 24 'c e f h' 'b d g i'
practice 28 'b c h i j' 'd e f g'
practice 58 'd e f g i' 'b c h'
practice 59 'b c e f g' 'd h i'
