# Notes

## Open questions about the spec
- When is the sloth down? Taken to be when any claw grips one of the roots on the ground.
- Does "the bending it causes" include the moment when a claw has let go and holds nothing? Taken
  as yes, so a move is checked on three claws and again on four.
- Is "a next grip" a prompt or a hint? Both are offered: each turn lists the grips that are allowed,
  and `hint` names the best one.

## Rules that must always hold
1. The limbs that are holding on carry exactly my whole weight, and a limb that has let go carries
   none of it.
2. No move stretches a limb past its reach, and a move that's refused changes nothing.
3. Every tree that I'm given has a way down, which the program has checked.
4. Weight only bends a branch down, and a branch that I've left springs all the way back.
5. Undo puts me back exactly where I was, with the effort that I'd spent then.
6. If I follow the hints, I get to the ground.
