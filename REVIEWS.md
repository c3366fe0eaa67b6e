# Reviews

## 2027-01-07, at 71c2eb1

No bug was found.

### What was tried
- Random play on trees 0 to 199, from the top and from three branches each, against a second model
  of the rules: 67,353 scenes, 17,948 previews, 8,592 hints, 347 arrivals and 174 kills with a
  resume. Loads, stretches, grips, costs, the picture's holds and claws, and the diary after each
  command all agreed, and practice never changed the diary. On trees 0 to 39, par and each refused
  branch also agreed with a plain search.
- Starting 1,300 random seeds, 100 of them from the whole 64-bit range. None panicked. Half took
  under 0.5 s, and the slowest, 707217, took 3.9 s with four running at once.
- A diary that was cut at each byte, badly spelled, reached by a link, a dangling link or a pipe,
  or removed or damaged during play. Twelve games at once on one diary, some through a link, and
  100 kills among saves. Diaries of 100,000 trees and of 200,000 moves answered in under 0.5 s.
- Odd seeds, branches and typed lines, closed and full outputs, and the game piped into itself.

### For the owner to decide
Each of these follows a ticket or NOTES.md, so none is counted as a bug, but each could hurt a player.

1. **A second window can wipe out a long climb.** Open `58 --diary d` twice. Make 24 moves in one,
   quit, and type `hint` in the other. The diary is now `58 climb hinted 0 394`, with no warning.
2. **`restart` erases the saved climb for good.** After those 24 moves it empties the diary without
   asking, and `undo` says that there's no move to undo.
3. **"New best" is said of a descent that wasn't kept.** Get down with `58 --diary missing/d`, or
   after adding a blank line to the diary during play. The last line is "New best: 394, unaided."
   Only standard error and code 1 say that it's lost, and the game has ended, so it can't try again.
4. **`quit` doesn't retry a failed save.** Make five moves with `58 --diary later/d`, create the
   folder and quit. The game ends with 1, and the climb is lost, though it could have been saved.
5. **Practice is often refused,** for want of a way down: 185 of the 600 branches tried, and c, g and
   h of tree 7. The message doesn't say which branches would do.
6. **A false best is believed until its tree is next started.** With `7 best unaided 1 455` in the
   file, `diary` on tree 58 lists "Tree 7: best 1". If `58 best unaided 1 394` is put in during play
   on tree 58, a real descent at par is thrown away with "Your best is still 1", and the next start
   refuses the diary.
7. **Practice gives hints that leave no mark.** With `58 --from a` in a second window, a player can
   copy each hint into a real climb, which is kept as unaided.
