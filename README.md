# The Sloth Goes Down

This is a climbing puzzle for the terminal. Once a week a sloth has to get to the ground, and you
pick every grip, one limb at a time. Branches sag under your weight, which brings lower holds within
reach, and they spring away when you leave them. Every move costs effort, and the aim is to get down
with as little as you can.

## How to play

Build the game with `stet build`, and start it with `tmp/main`, in a window of at least 80 columns
and 45 rows. It grows a random tree, unless you give it a number, called a seed, which always grows
the same one. This plays tree 7, moves the right hand to hold 2 of branch c, and quits:

    stet build
    printf 'rh c2\nquit\n' | tmp/main 7

The game prints this, apart from the two cuts that are marked in square brackets:

    THE SLOTH GOES DOWN (tree 7)
    It's that day of the week. Get a claw to a root, r or s, one limb at a time.
    You weigh 6,000 g, and branches bend: === is stiff, --- springy, ~~~ whippy.
    [37 lines cut: the tree and the limbs before the move]
                                        &&&&&&&
                                      &&&&\|/&&&&
                                          |#|
                                          |#|LH~~LF~~RF~a4~~~~5 a
                                          |#|  \  |  /
                                          |#|   (-.-)
                                          |#|     |
                 b 7~~6~~~5~~~4~~3~~~2~~1~|#|   ~RH~~~c3~c4~~~~5~~6 c
                                          |#|c1~
    [20 lines cut: branches d to i]
                                          |#|
    _________________r 3_____2_____1_____/###\_____1_____2_____3 s_________________
    lh left hand  on a1  1,546 g  57/80 cm  -> a4 c1 c3 c4
    rh right hand on c2    800 g  48/80 cm  -> a4 c1 c3
    lf left foot  on a2  2,081 g  48/70 cm  -> c1 c3
    rf right foot on a3  1,573 g  57/70 cm  -> c1
    Effort 14 after 1 move. Par is 455.
    Your right hand closes on c2, for 14 effort.
    The tip of branch a springs up 3 cm.
    The tip of branch c sinks 1 cm.
    Next grip? Type one like "lh a4", or hint, undo, help or quit.
    It can wait another day.

The sloth's face is `(-.-)`, and its claws are LH, RH, LF and RF. Each branch has a letter and
numbered holds. `===` is stiff wood, `---` is springy and `~~~` is whippy. Below the tree, each
limb's line gives its hold, the weight on it, how far it's stretched out of how far it can reach,
and the holds that it may move to. You're down when any claw grips a root, r or s. Par is the least
effort that gets you there.

| Type | To |
|-|-|
| `rh c2` | move a limb (`lh`, `rh`, `lf` or `rf`) to hold 2 on branch c |
| `rh` | see the tree as it would be if that limb let go, and what each grip would cost |
| `hint` | get the best next grip, or how many moves to undo from a dead end |
| `undo`, `restart` | take back one move, or all of them, with the effort |
| `diary` | list your best descents and unfinished climbs |
| `look`, `help`, `quit` | draw the tree again, list the commands, or stop |

## Keeping a diary

The game saves nothing unless you give it a diary, as in `tmp/main 7 --diary diary.txt`. It then
saves each change before it replies, and a tree with an unfinished climb opens where you left it.
With no seed, it resumes the diary's last unfinished climb if there is one. `restart` erases the
saved climb without asking, and `undo` can't bring it back.

The diary also keeps your best descent of each tree. An unaided descent beats a hinted one, and then
less effort wins. Any hint marks a climb as hinted until you restart, even if you undo.

The diary is a text file, in which each tree has at most one `climb` line and one `best` line. A
line that's added or changed goes last. It gives the seed, the kind of line, `unaided` or `hinted`,
the effort, par and the moves:

    7 climb unaided 14 455 rh c2

The game won't start, and ends with code 2, if the diary can't be read, has a malformed or repeated
line, or has a line for this tree that the rules don't bear out.

If a save fails, the game says so, plays on and tries again at the next change, or else once more at
`quit` or the end of input. It ends with code 1 if the last save failed. If the save on the ground
fails, its last line is "This descent couldn't be saved.", and it says nothing about a best.

Games that run at once may share a diary. A game replaces or removes its tree's climb line only if
that's the line that it opened with, last saved, or is now saving. If the file has a different one,
the save fails, and the game says that this tree's climb was changed elsewhere. On the ground, the
descent is still compared with the best and kept if it's better. The other climb then stays, and the
save has worked. A game that's suspended in the middle of a save holds up the others' saves until it
goes on or ends.

## Practicing from a branch

`tmp/main 7 --from f` starts the sloth on holds 1 to 4 of branch f, hanging as it does at the top.
The letter may be a capital. Effort starts at 0, par is the least effort from there, and restart and
undo go back no further.

Practice stays out of the diary, even with `--from a`: nothing is resumed, saved or compared with a
best, and a hint doesn't mark your real climb. The diary is still checked for damage, chooses the
tree if there's no seed, and can be listed.

The game says why and ends with code 2 if it's given a root, a letter that the tree doesn't have, or
anything but one letter. It does the same if there's no way down from those four holds, as with
branch c of tree 7. About three branches in ten are like that.

A tree that's chosen by a seed or by the diary is never swapped. With a random tree and a letter
from a to j, the game keeps picking until it has a tree that can be started from that branch, which
may take a few seconds. For any other letter it tries just one tree.

## What's proved, and what's only tested

A proof covers every tree and every move, while a test covers only the cases that it tries. The
three rules of SPEC.md are proved:
- The limbs that are holding on always carry exactly the sloth's whole weight.
- A move is refused if it would stretch any limb past its reach, with the bending that it causes. A
  move to a free hold is refused for no other reason.
- Every tree has a way down from where you start. The game also plays it through as a check.

These are proved too:
- Nobody gets down for less than par. A hint gives the first move of an easiest way down, or from a
  dead end the fewest moves to undo.
- Undo puts back the grips and the effort from before the last move, and a refused move changes
  nothing.
- Making a saved climb's moves again gives exactly the climb that you left. A diary's line for the
  tree that you start is accepted only if its moves are allowed, and its effort and par are right.
- Adding a climb to the diary in memory never loses or worsens a best, or changes another tree's
  lines.
- Practice never writes to a file.

These are only tested:
- The game understands what you type, and prints the right words, numbers and pictures.
- It opens on the right tree, branch or saved climb, stops when it should, and ends with the right
  code.
- The diary's file is read and written correctly, and games that share it leave each other's climbs
  alone. The tests include kills, power cuts, a failing disk and damage during play.
- Picking a tree, growing it and finding its way down all finish soon, and without a crash.
- A tree has the right shape, with only its roots on the ground, and each wood is as stiff as it
  should be.
- A seed keeps its tree, its start and its par from one release to the next.

`stet prove` checks the proofs, and with `--list-claims` it lists all that they cover.
`stet test --scripts` runs the tests.
