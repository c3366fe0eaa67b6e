# The Sloth Goes Down

A climbing puzzle for the terminal. Once a week a sloth has to get to the ground, and you pick every
grip. Branches sag under your weight, which brings lower holds within reach, and spring away when
you leave them.

    stet build
    tmp/main 7    # plays tree 7. Leave out the seed for a random tree

It's best in a window of 80 columns and 45 rows. Here's the top of tree 7, after `rh c2`:

                               &&&&&&&
                             &&&&\|/&&&&
                                 |#|
                                 |#|LH~~LF~~RF~a4~~~~5 a
                                 |#|  \  |  /
                                 |#|   (-.-)
                                 |#|     |
        b 7~~6~~~5~~~4~~3~~~2~~1~|#|   ~RH~~~c3~c4~~~~5~~6 c
                                 |#|c1~

    lh left hand  on a1  1,546 g  57/80 cm  -> a4 c1 c3 c4
    rh right hand on c2    800 g  48/80 cm  -> a4 c1 c3
    lf left foot  on a2  2,081 g  48/70 cm  -> c1 c3
    rf right foot on a3  1,573 g  57/70 cm  -> c1
    Effort 14 after 1 move. Par is 455.

Each limb's line has its hold, its load, its stretch and reach, and where it may go next. `===` is
stiff wood, `---` is springy and `~~~` is whippy. Get any claw to a root, r or s. Par is the least
effort that does it.

| Type | To |
|-|-|
| `rh c2` | move a limb (`lh`, `rh`, `lf` or `rf`) to hold 2 on branch c |
| `rh` | see the tree as it would be if that limb let go, and what each grip would cost |
| `hint` | get the best next grip, or how many moves to undo from a dead end |
| `undo`, `restart` | take back one move, or all of them, with the effort |
| `look`, `help`, `quit` | draw the tree again, list the commands, or stop |

## What's proved, and what isn't

Proved:
- The limbs that are holding on carry exactly the sloth's weight. Each has some of it, and a limb
  that has let go has none.
- A move is made just when its hold is free and no limb would be past its reach: after letting go,
  while reaching, or after gripping. The sloth never rests overstretched, even at the start. The
  formulas for how far branches sag and where the body hangs are only tested.
- A refused move changes nothing. Undo restores the pose and the effort from before the last move.
- A branch only bends down, and not at all while no claw holds it.

Checked on every run: before a tree is shown, its descent is played through by the player's rules.
It's proved that no tree can skip that check.

Only tested: that a seed soon grows a tree that's fit to play, that par is the least effort, that
hints lead down, what a move costs, the lists of grips, the picture, and the reading and printing of
lines.
