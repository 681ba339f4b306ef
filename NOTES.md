# Notes

## Open questions
None.

## Rules that must always hold
1. A cut never makes hair longer.
2. A cut touches only the section that I'm holding. Unless it's refused, it ends each strand where
   my line crosses it.
3. A strand is just as long lifted as hanging, and it goes around the skull, never through it.
4. A section with any hair shorter than the target is marked as overcut, and no other is.
5. I'm never told to cut an overcut section, and a suggested cut never overcuts anything.
6. My card lists the cuts that I made, in order, and repeating them gives the same haircut.
7. Every step on a card is true as worded: the line has the stated angle to the way that the hair is
   combed, even where it's lying on the scalp, and crosses the measured strand first at the stated
   length.
8. A refused cut changes neither my hair nor my card.
9. The board never suggests a cut that it would refuse.
10. Reopening a lesson gives exactly the steps and hair that were last saved. However the program
    stops, the file holds one whole save.
11. No file brings in a cut that I couldn't make by the keys, and a rejected file is left untouched.
12. From a new head, following the suggestions matches any target, and never overcuts.
13. If two sections were even, a cut in one and its mirror image in the other leave them even, strand
    for strand.
14. A suggestion changes neither my hair nor my steps until I press Enter.
15. A save never replaces a change that something else made to the file before that save began.
16. The board removes no step that a lesson was opened with until I answer `y`.
17. When `q` or Ctrl-C leaves my lesson unsaved, I'm told why, and get the card of any steps that I
    have.

## Other rules
- An area is one of the eight sections, and it's overcut as soon as one strand is a millimeter short.
- Lift is measured from natural fall, and not from the scalp.
- The skull is a sphere 18 cm across, on a stand. Hair has no thickness, and the ears, face and neck
  don't hold it up.
- A new head has level hair to below the chin, and a fringe to the nose.
- A held section is combed in one direction, away from its own side of the head.
- The line has no ends, and cuts the held section at every depth. A strand is cut where it first
  crosses the line, to the nearest millimeter, even on the scalp. One that grows beyond the line is
  still cut if it curves across it, and otherwise it's missed.
- The line's place is measured along one strand near the middle of the section, from 0.5 to 32 cm.
  It tilts up to 75° either way.
- The side view shows the right side while a section on the right is held, and otherwise the left.
  The fringe can't be held in the back view, so choosing it turns the head to the side.
- Hanging hair is drawn only for the near half of the head, even where the far half would show below
  it. So an overcut section may have no × in one view. The list of sections always marks it.
- The green dots show only while the held section is too long and isn't overcut.
- Choosing another section keeps the lift and the line. Changing the target keeps the hair.
- The board warns of a cut that would overcut, but allows it. The card marks that step.
- There's one warning at a time: "Cut no more here" first, then the unseen lift, then the steep line,
  then "Careful", then "The line misses some hair". Enter's notice gives the reason for a refusal
  even in an overcut section.
- The keys reach every hold, and the board never turns the head or moves the line to avoid a refusal.
  No picture shows hair coming off for a refused cut.
- A notice that a key did nothing shows below any warning, until the next key.
- The card judges every step against the target in its title, which is the one that's chosen when
  it's shown or printed.
- The mirror image of my last step is suggested first, however that step came to be last. Other
  suggestions are the trainer's own steps, in the trainer's order.
- Undo isn't a cut: it brings the hair back, and takes the step off the card.
- After `y` to a new head, `u` has nothing left to ask about. At either question, Esc or `n` keeps
  the steps, Ctrl-C quits, and other keys do nothing.
- No card is printed if nothing was cut, or after Ctrl-C unless my lesson is unsaved. So `--card`
  prints nothing for an empty lesson, and exits with 0.
- Without `--lesson`, my steps are lost after Ctrl-C, a closed terminal, or a card that can't be
  written.
- A file is UTF-8, and may have a byte-order mark and spaces around a step. Otherwise the wording is
  exact, so `nape` and `6 cm` are rejected. Blank lines count in a line's number.
- A tilt with a fraction, such as `15.0°` or `15,5°`, can't be held. It isn't a good tilt with more
  after it.
- A mistake in the options is reported first, then one in the target's file, then the lesson's.
- A save rewrites the whole file in the board's wording, without blank lines. It holds only steps,
  and not the target.
- A file has been changed if its bytes aren't those that this board last read or wrote, even if
  they're the same steps, or just what the board was about to write. A save that failed but did
  replace the file counts as written. A pipe or a device isn't checked.
- A save that failed is tried again at the next change of steps, or at `q` or Ctrl-C. After a signal
  or a closed terminal it isn't, and nothing is printed. "NOT SAVED" and the reason have the bottom
  row, on the card and the help too.
- With no target, nothing counts as overcut, only mirror images are suggested, and `s` is listed
  even when there's none. The third picture doesn't show the held cut.
- Partings run midway between the roots of two sections, on the near half of the head. The hairline
  isn't drawn, and cards have no partings.
- Ctrl-C quits even while the help is showing. Any other key, including `q`, only closes it.
