# The Sloth Goes Down

A climbing puzzle for the terminal. Once a week a sloth has to get to the ground, and you pick every
grip. Branches sag under your weight, which brings lower holds within reach, and spring away when
you leave them.

    stet build
    tmp/main 7    # plays tree 7. Leave out the seed for a random tree
    tmp/main --diary diary.txt    # keeps a diary, and resumes its last unfinished climb
    tmp/main 7 --from f    # practices from branch f

It's best in a window of 80 columns and 45 rows. Here's the top of tree 7, after `rh c2`:

                               &&&&&&&
                             &&&&\|/&&&&
                                 |#|
                                 |#|LH~~LF~~RF~a4~~~~5 a
                                 |#|  \  |  /
                                 |#|   (-.-)
                                 |#|     |
        b 7~~6~~~5~~~4~~3~~~2~~1~|#|   ~RH~~~c3~c4~~~~5~~6 c
                                 |#|c1~

    lh left hand  on a1  1,546 g  57/80 cm  -> a4 c1 c3 c4
    rh right hand on c2    800 g  48/80 cm  -> a4 c1 c3
    lf left foot  on a2  2,081 g  48/70 cm  -> c1 c3
    rf right foot on a3  1,573 g  57/70 cm  -> c1
    Effort 14 after 1 move. Par is 455.

Each limb's line has its hold, its load, its stretch and reach, and where it may go next. `===` is
stiff wood, `---` is springy and `~~~` is whippy. Get any claw to a root, r or s. Par is the least
effort that does it.

| Type | To |
|-|-|
| `rh c2` | move a limb (`lh`, `rh`, `lf` or `rf`) to hold 2 on branch c |
| `rh` | see the tree as it would be if that limb let go, and what each grip would cost |
| `hint` | get the best next grip, or how many moves to undo from a dead end |
| `undo`, `restart` | take back one move, or all of them, with the effort |
| `diary` | list your best descents and unfinished climbs |
| `look`, `help`, `quit` | draw the tree again, list the commands, or stop |

## The diary

With `--diary FILE`, each change is saved before its reply is printed, and a tree with an unfinished
climb opens where you left it. Without it nothing is saved. Each tree has at most one `climb` line
and one `best` line:

    7 climb unaided 14 455 rh c2

That's the seed, the kind, `unaided` or `hinted`, the effort, par and the moves. A hint marks a climb
until you restart. An unaided descent beats a hinted one, and then less effort wins. `restart` erases
the saved climb without asking, and `undo` can't bring it back.

Games that run at once may share a diary. A game replaces or removes its tree's climb line only if
that's the line that it opened with, last saved, or is now saving. If the file has a different one,
the save fails, and the game says that this tree's climb was changed elsewhere. On the ground, the
descent is still compared with the best and kept if it's better. The other climb then stays, and the
save has worked. A game that's suspended in the middle of a save holds up the others' saves until it
goes on or ends.

If a save fails, the game says so, plays on and tries again at the next change, or else once more at
`quit` or the end of input. It ends with 1 if the last save failed. If the save on the ground fails,
the last line is "This descent couldn't be saved.", and there's none about a best.

The game won't start, and ends with 2, if the diary can't be read, has a malformed or repeated line,
or has a line for this tree that the rules don't bear out.

## Practice

`--from d` starts the sloth on holds 1 to 4 of branch d, hanging as it does at the top. The letter
may be a capital. Effort starts at 0, par is the least effort from there, and restart and undo go
back no further.

Practice stays out of the diary, even with `--from a`: nothing is resumed, saved or compared with a
best. The diary is still checked for damage, chooses the tree if there's no seed, and can be listed.
A hint in practice doesn't mark your real climb of that tree.

The game says why and ends with 2 if it's given a root, a letter that the tree doesn't have, or
anything but one letter. It does the same if there's no way down from those four holds, as with
branch c of tree 7. About three branches in ten are like that.

A tree that's chosen by a seed or by the diary is never swapped. With a random tree and a letter
from a to j, the game keeps picking until it has a tree that can be started from that branch, which
may take a few seconds. For any other letter it tries just one tree.

## What's proved, and what isn't

Proved of the climb:
- The limbs that are holding on carry exactly the sloth's weight. Each has some of it, and a limb
  that has let go has none.
- Measured on the unbent tree, a claw that's no lower than another, and no further from the sloth's
  middle, carries at least as much, give or take 3 g of rounding.
- The loads, the sag of a branch, the place of the body and the cost of a move follow their
  formulas, on both sides of the trunk. A branch only bends down, and not at all while no claw holds
  it.
- A move is made just when its hold is free and no limb would be past its reach: after letting go,
  while reaching, or after gripping. The grips on offer are exactly those moves.
- Even at the start, the sloth rests on four different holds of its tree, and is never
  overstretched. It's down just when a claw has a hold at ground level.
- A refusal's reason is true: the limb that has the hold, or one that would be overstretched, with
  when and by how much.
- A grip moves the limb that it names to the hold that it names. A refused move, a preview and
  `diary` leave the climb as it was, and a hint only marks it as hinted.
- Undo restores the pose and the effort from before the last move. Restart goes back to the start
  with no effort spent, and nothing else clears the hint mark.
- No command changes the tree, and only quit or a grip on the ground ends the game.
- Every game has a way down from its start by allowed moves, and par is the least effort of any.
  Nobody gets down for less. The game also plays that descent through before it shows the tree.
- From the top, every tree would have no way down if it didn't bend, and the descent that sets its
  par crosses the trunk and bends two branches by 25 cm or more.
- A hint names a move just when there's still a way down, and that move begins an easiest one. So
  hinted moves are never refused, never meet a dead end and can't go on for ever. From a dead end, a
  hint gives the fewest moves to undo.
- No two labels in the picture are given overlapping places.

Proved of the diary:
- Replaying a climb's saved moves gives back exactly that climb: its grips, its effort, its hint
  mark and all that undo returns to.
- The lines of the tree that you start are accepted just when the rules bear them out: each move is
  allowed, the effort and par are right, and only a best reaches the ground. Other trees' lines are
  checked only for form, as are edits made during play, so `diary` can list a best that's false.
- Entering a climb never loses or worsens a best, and leaves other trees' entries as they were, in
  the same order. A descent becomes the best just when there's none or it's better.
- Entering a climb never replaces or removes a climb line that isn't the game's own. It fails, and
  changes nothing, just when such a line is in the way of an unfinished climb. With none in the way,
  a climb is kept just when it's unfinished and has a move or a hint. Keeping track of which lines
  are the game's own is only tested.
- The game only gives a line about a best if its latest write to the diary worked. That this write
  had the descent in it is only tested.

Proved of practice:
- A game that's started with `--from` never writes or creates a file, so it never changes a diary.
- A start on a branch is on its holds 1 to 4, on the same tree, and off the ground.
- If a branch has holds 1 to 4 in order from the trunk, the limbs take them from the left as left
  hand, left foot, right foot and right hand. Such a branch is only turned down if it's a root, or
  the sloth can't hang there or get down.
- With a random tree, a branch from a to j is never turned down. That the picking comes to an end is
  only tested. If a seed or the diary chooses a tree, no other is grown.

Where the proofs stop. All of this is only tested:
- What you type and see: reading a line as a command, the wording, the numbers and names as they're
  printed, and that each claw, hold and branch, and the face, is drawn.
- Running the game: that it opens on the right tree, branch or saved climb, hands each line to the
  rules, stops when they say so or its input ends, and gives the right exit code. With no seed, it
  resumes the diary's last climb. Practice checks and lists the diary, resumes nothing, and gives
  the right reason if it can't start.
- The diary's file, since its rules are proved of a diary in memory. That means reading and writing
  its lines, putting a changed line last, saving the right diary at the right time, and trying again
  when you stop. The tests include kills, power cuts and a second game in the middle of a save,
  three games on one tree with a failing disk, and damage during play.
- That growing a tree and searching it come to an end, soon and without a crash.
- That a seed keeps its tree, its start and its par. test/seeds.stet pins 14 seeds.
- The shape of a grown tree: only the roots are at ground level, no branch sags to it, and each
  branch has holds 1 to 4 in order from the trunk.
- The stiffness of each wood. The proofs take those three numbers as given.

test/dead_ends.stet also compares par and the printed hints with a plain search, on grown trees and
from real dead ends. The longer proofs are in src/proofs/.
