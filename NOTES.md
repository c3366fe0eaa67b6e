# Notes

## Open questions about the spec
- When is the sloth down? Taken to be when any claw grips one of the roots on the ground.
- Does "the bending it causes" include the moment when a claw has let go and holds nothing? Taken
  as yes, so a move is checked on three claws and again on four.
- Is "a next grip" a prompt or a hint? Both are offered: each turn lists the grips that are allowed,
  and `hint` names the best one.
- May the sloth be stuck almost at once? It may: after `rh b1` and `rf b2` on tree 15, no limb can
  move, and the game says to undo. Turning such trees down would change what their seeds grow.
- Should claws that are placed alike carry just the same? They may differ by up to 3 g, so that
  whole grams add up to the weight. Spreading those grams out could change a seed's tree or par.

## Rules that must always hold
1. The limbs that are holding on carry exactly my whole weight, and a limb that has let go carries
   none of it.
2. No move stretches a limb past its reach, and a move that's refused changes nothing.
3. Every tree that I'm given has a way down, which the program has checked.
4. Weight only bends a branch down, and a branch that I've left springs all the way back.
5. Undo puts me back exactly where I was, with the effort that I'd spent then.
6. If I follow the hints, I get to the ground.

## Other rules
- The sloth weighs 6,000 g. A claw carries more the higher it is, and the nearer the middle, both
  measured on the unbent tree. Up to 3 g left over from rounding go to the hardest-working claw.
- The body hangs midway between the outermost claws, and at least 25 cm below the highest.
- A hold takes one claw. Limbs may cross, and the trunk and other branches never block them.
- A move costs 1 for each 10 cm that the claw travels, and 1 for each kilogram on the
  hardest-working claw meanwhile, both rounded up. Hints, previews and refused moves are free.
- A tree is only offered if it would have no way down without bending, and its easiest descent
  crosses the trunk and bends two branches by 25 cm or more.
- A tree may have dead ends, since a branch can spring out of reach.
- Nothing in the picture hides a claw, a hold, a branch's letter or the face. Where there's no room,
  the face, or the lower branch's label, moves to a nearby row or up to two columns aside.
- A seed is a whole number from 0 to 2^64 - 1, and always grows the same tree.
- Commands ignore case. The game ends with code 0 on the ground, at `quit` or when its input ends,
  with 2 for a bad seed or input that can't be read, and with 141 if its reader goes away. If its
  output can't be written, it plays on, and ends with 101. Nothing is saved.
