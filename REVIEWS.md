# Reviews

## 2027-01-09, after mirror images were added
**No bug found.**

### What I tried
All of it was through the built program, in a terminal or with `--card`.
- 40 sessions of random keys, with random target files or none, against a separate model of the hair
  and the rules. The hold, verdicts, suggestion and saved file agreed at all 800 checks, of which 135
  had a mirror image. The keys included undo, a new head, the help, the card, and reopening after
  Ctrl-C. The pictures I checked only by eye.
- Files with odd numbers, line ends, encodings and names, a repeated step, two files joined, a file
  cut short, and a card given as a target.
- A lesson reached through a link, replaced while open, open on two boards, used as its own target,
  and in a folder that's missing. Ctrl-C straight after a cut, and a closed terminal.
- Shrinking the terminal on the card and on the question before a new head, pasted keys, and piping
  the card.
- A lesson of 2,230 steps. Marking it against itself takes 0.7 s, and following it doesn't lag.

### For the owner to decide
NOTES.md or README.md allows each of these, but each could hurt a user. The worst is first.
1. **Should a board overwrite a lesson that has changed since it was opened?** Open `--lesson two.txt`
   on two boards. Make three cuts on one and quit, then make one cut on the other and quit. Both exit
   with 0, and the file has only that one cut, with no warning. A trainer's edits to the file are
   lost in the same way if her board is still open.
2. **Should Ctrl-C say when it loses steps?** With `--lesson later/m.txt` and no folder `later`, cut
   and press Ctrl-C. "NOT SAVED" goes with the board, and there's no card or message. README.md says
   that with `--lesson` "Ctrl-C loses nothing", which holds only while saves succeed.
3. **Should a step say when it misses hair that grows beyond the line?** "Fringe, side view: lift 0°,
   line at 3.0 cm, tilt 0°" leaves the fringe's lowest row uncut, at 10 cm. The picture shows it, but
   there's no warning and the card says only "Cut at 3.0 cm". A trainer could hand that out as a style.
4. **Should the last line of a file need its `°` or line end?** A copy that's cut short inside
   `tilt -55°` ends in `tilt -5`, and is accepted as that other cut. The board's own saves are whole.

### Smaller things
- A good step followed by ` (mirror)` or a no-break space is rejected with "this tilt can't be held",
  though its tilt is right. So is a file of steps whose lines end in a carriage return alone.
- At 80 columns, a long path pushes the reason off the "NOT SAVED" row.
- NOTES.md says that a strand that grows beyond the line is missed. It's cut if it then curves across
  the line, as in "Crown, side view: lift 0°, line at 2.0 cm, tilt -30°". That's what rule 2 asks for.

## 2027-01-09, a second look at the same code
**No bug found.** The four questions above are still open.

### What I tried
I looked where the first review didn't. All but the last item was through the built program.
- The pictures, read back and compared with a separate model, for random lessons and targets. On 100
  boards of five sizes, the line was within 3° of its angle, and every × was within a column of its
  place. On 200 cards, so were the crosses, and each "Don't copy this" had the right amount.
- Files and folders that may not be read or written. Each is reported, and a read-only lesson is left
  as it was, even by a new head.
- Names that are very long, not UTF-8, or have control characters. Dangling, looping and hard links,
  pipes as files, a limit on file size, a folder moved during a lesson, and a full or closed output.
- Stray, modified and pasted keys on the board, the card, the help and the question before a new
  head. Four signals, and terminals from 0 by 0 to 1,000 by 300.
- Scrolling a card of 704 steps, which doesn't lag, and undoing them, which takes 0.05 s each.
- README.md's gap that a strand can cross the line and come back within a millimeter. In a separate
  exact calculation, that happens for none of the 233,696 cuts that the board allows.

### For the owner to decide
The notes allow both, but each could hurt a user. The worse is first.
1. **Should undo have a way back, now that it changes the file?** README.md says that `u` "goes back
   through" a reopened lesson, which can be read as browsing. Open a style of eight steps with
   `--lesson`, press `u` eight times, and quit. The file is empty, with no question and no card. Enter
   remakes only the step that was undone last. `n` asks before it does the same harm.
2. **Should a lesson remember its target?** Finish `--style crop --lesson ana.txt`, with eight ✓, and
   reopen it with just `--lesson ana.txt`. All eight sections are OVERCUT, and the card marks every
   step "Don't copy this". The only clue is the title, "Blunt bob". She might start again, and so
   empty a correct lesson.

### Smaller things
- With `--lesson m.txt >> m.txt`, a cut and `q` keep the steps, but the card is lost and it exits with 0.
- A save parts a lesson from its hard links, which keep the old steps.
