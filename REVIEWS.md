# Reviews

## 2027-01-07, at 71c2eb1

No bug was found.

### What was tried
- Random play on trees 0 to 199, from the top and from three branches each, against a second model
  of the rules: 67,353 scenes, 17,948 previews, 8,592 hints, 347 arrivals and 174 kills with a
  resume. Loads, stretches, grips, costs, the picture's holds and claws, and the diary after each
  command all agreed, and practice never changed the diary. On trees 0 to 39, par and each refused
  branch also agreed with a plain search.
- Starting 1,300 random seeds, 100 of them from the whole 64-bit range. None panicked. Half took
  under 0.5 s, and the slowest, 707217, took 3.9 s with four running at once.
- A diary that was cut at each byte, badly spelled, reached by a link, a dangling link or a pipe,
  or removed or damaged during play. Twelve games at once on one diary, some through a link, and
  100 kills among saves. Diaries of 100,000 trees and of 200,000 moves answered in under 0.5 s.
- Odd seeds, branches and typed lines, closed and full outputs, and the game piped into itself.

### For the owner to decide
Each of these follows a ticket or NOTES.md, so none is counted as a bug, but each could hurt a player.

1. **A second window can wipe out a long climb.** Open `58 --diary d` twice. Make 24 moves in one,
   quit, and type `hint` in the other. The diary is now `58 climb hinted 0 394`, with no warning.
2. **`restart` erases the saved climb for good.** After those 24 moves it empties the diary without
   asking, and `undo` says that there's no move to undo.
3. **"New best" is said of a descent that wasn't kept.** Get down with `58 --diary missing/d`, or
   after adding a blank line to the diary during play. The last line is "New best: 394, unaided."
   Only standard error and code 1 say that it's lost, and the game has ended, so it can't try again.
4. **`quit` doesn't retry a failed save.** Make five moves with `58 --diary later/d`, create the
   folder and quit. The game ends with 1, and the climb is lost, though it could have been saved.
5. **Practice is often refused,** for want of a way down: 185 of the 600 branches tried, and c, g and
   h of tree 7. The message doesn't say which branches would do.
6. **A false best is believed until its tree is next started.** With `7 best unaided 1 455` in the
   file, `diary` on tree 58 lists "Tree 7: best 1". If `58 best unaided 1 394` is put in during play
   on tree 58, a real descent at par is thrown away with "Your best is still 1", and the next start
   refuses the diary.
7. **Practice gives hints that leave no mark.** With `58 --from a` in a second window, a player can
   copy each hint into a real climb, which is kept as unaided.

## 2027-01-07, at f834560

One small bug was found, which loses no data. This review looked where the one above didn't.

### Bug: a leading zero in a hold isn't treated as malformed

    echo '7 climb unaided 14 455 rh c02' > d
    printf 'diary\nrh a5\n' | tmp/main 58 --diary d

- **The right answer** is code 2, no standard output, "line 1" on standard error and the file left
  alone, which is what `014` in place of `14` gets. NOTES.md says that a line has to be spelled as
  the game writes it, that a leading zero is malformed, and in rule 10 that a malformed diary is
  never written over.
- **The program** starts, lists "Tree 7: 14 so far, par 455, unaided.", saves tree 58's climb in
  the file and ends with 0. It also saves if the line is added during play. The line itself is kept
  as it was, and only starting tree 7 refuses it, as a hold that the tree doesn't have.

### What was tried
- Rule 12, against the builds from before practice (10fa67a) and before the diary (5421ea9). On 400
  seeds, 150 of them from the whole 64-bit range, the opening, a hint and two previews were the same
  to the byte. 58 diaries written by 10fa67a resumed, undid and finished the same in both builds.
- Drawing every stance that can be reached on trees 0 to 1,999, from the top or in practice, and its
  previews, counting left and right as alike. That was 62 million pictures, from a scratch caller.
  None panicked, and only the face ever had to move, by at most two rows and two columns.
- Wandering up to 3,000 moves on each of 100 trees, and then asking for a hint. The slowest took
  0.25 s. In all 92 dead ends, the moves to undo were enough, and one fewer wasn't. All 167,792
  refusals for stretch gave a length past the reach, and each reply fitted 80 columns and 45 rows.
- A real terminal: Ctrl-C, Ctrl-D in the middle of a line, a hang-up, a stop and a continue, a
  resize, arrow keys, a long paste and non-blocking input. The diary had every move each time.
- The diary's path and file: odd bytes, 255 and 256 characters, `..` through a link, a link to
  itself, a limit on file size, and the game's output appended to it. A save keeps the file's mode,
  but parts it from a hard link. A diary that the user may not write wasn't tried, as this ran as
  root.

### For the owner to decide
The seven cases above still stand. These three aren't counted as bugs either.

8. **A diary that an editor has saved is refused for a reason that can't be seen.** Put
   `7 climb unaided 14 455 rh c2` in it with a CR LF ending or a byte-order mark. The game says that
   line 1 `isn't in the form "7 climb unaided 14 455 rh c2"`, which looks the same. No tree will
   start with that diary until it's mended, even in practice.
9. **The example in help, `--from d`, fails by chance.** With no seed, 22 of 100 starts ended with
   2, since the game picked a random tree with no way down from branch d.
10. **A game that's suspended in a save freezes the others.** Stop one with SIGSTOP while it saves,
    and type `hint` in a game on another tree with the same diary. That one gives no reply until the
    first lets go, though after 10 s standard error says what it's waiting for. Nothing was lost.
