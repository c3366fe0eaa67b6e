# Notes

## Rules that must always hold
1. The limbs that are holding on carry exactly my whole weight, and a limb that has let go carries
   none of it.
2. No move stretches a limb past its reach, and a move that's refused changes nothing.
3. Every tree that I'm given has a way down from where I start, which the program has checked.
4. Weight only bends a branch down, and a branch that I've left springs all the way back.
5. Undo puts me back exactly where I was, with the effort that I'd spent then.
6. If I follow the hints, I get to the ground.
7. A resumed climb is exactly the one that I left: the same grips, effort and hint mark, and each
   undo does what it would have done had I never stopped.
8. Playing never loses or worsens a best, alters another tree's lines, or replaces or removes a
   climb that the game didn't open with or make itself, even if a game is killed or two run at once.
9. No diary, however it's edited, puts the sloth anywhere that allowed moves wouldn't, or for less
   effort than they cost.
10. A malformed diary is never written over, even if it became so during play.
11. Practice never changes my diary.
12. A seed keeps its tree, its start and its par in every release, and my old diaries still open.
13. If the game says "New best", that descent was saved in my diary.

## Other rules
### The climb
- The sloth starts on holds 1 to 4 of a branch. From the left, they have its left hand, left foot,
  right foot and right hand.
- A move is checked on three claws, once one has let go, and again on four. A refusal names the limb
  that has the hold, or one that would be overstretched, with when and how far.
- The sloth weighs 6,000 g. A claw carries more the higher it is, and the nearer the middle, both
  measured on the unbent tree. Up to 3 g left over from rounding go to the hardest-working claw, so
  claws that are placed alike may differ by that much.
- The body hangs midway between the outermost claws, and at least 25 cm below the highest.
- A hold takes one claw. Limbs may cross, and the trunk and other branches never block them.
- A move costs 1 for each 10 cm that the claw travels, and 1 for each kilogram on the
  hardest-working claw meanwhile, both rounded up. Hints, previews and refused moves are free.
- A tree is only offered if, from the top, it would have no way down without bending, and its
  easiest descent crosses the trunk and bends two branches by 25 cm or more.
- A tree may have dead ends, since a branch can spring out of reach. The sloth may even be stuck
  after two moves, as with `rh b1` and `rf b2` on tree 15, and the game then says to undo.
- Nothing in the picture hides a claw, a hold, a branch's letter or the face. Where there's no room,
  the face, or the lower branch's label, moves to a nearby row or up to two columns aside.

### Starting and stopping
- A seed is a whole number from 0 to 2^64 - 1. Commands ignore case.
- The game ends with code 0 on the ground, at `quit` or when its input ends, with 2 for a bad seed
  or input that can't be read, and with 141 if its reader goes away. If its output can't be written,
  it plays on, and ends with 101.
- Of a damaged diary, the game names the first line with a fault of form, or else the first of this
  tree's that the rules don't bear out.
- Practice checks this tree's lines against the descent from the top, before it looks for the
  branch. Its `diary` lists the file as it was at the start.

### The diary
- A line has to be spelled as the game writes it, so that saving can't alter it. A blank line, a
  capital, a leading zero, a CR LF ending or a byte-order mark is malformed. A hold is a letter and
  a number, so `c0` and `c10` are well formed, and `c02` isn't. The last line needn't end in a
  newline.
- A hand-written line for an unaided climb with no moves isn't damage. It resumes at the top, and
  the next change replaces it.
- Only the lines of the tree that a game starts on are checked against the rules, and only at that
  start. The rest are checked for form alone, even those of a random tree that's passed over, and so
  are edits during play. So a false best is listed, and taken at its word, until its tree next
  starts. A climb that's edited during play counts as changed elsewhere.
- A descent is compared with the best that's in the file on arrival, which another game may have
  set. A tie keeps the old one.
- The line that a game opened with stays its own after it has saved others. So if a second window
  undoes back to that very line, the first window's next save replaces it.
- Only a change to the moves or the hint mark is saved. So a second hint or a refused move neither
  moves a line to the end nor retries a failed save.
- A failed save isn't tried again on the ground, or when a signal, unreadable input or a reader
  that has gone away ends the game.
- A save can fail after its file is in place. If the game can read back a line that this added,
  that's the line that it last saved, though the save still counts as failed.
