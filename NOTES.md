# Notes

## Open questions
None.

## Rules that must always hold
1. A cut never makes hair longer, and touches only the section that I'm holding. It ends each strand
   where my line crosses it, unless it's refused, and then it changes neither my hair nor my card.
2. A strand is just as long lifted as hanging, and it goes around the skull, never through it.
3. A section with any hair shorter than the target, even by a millimeter, is marked as overcut, and
   no other is.
4. A suggested cut is never refused, is never in an overcut section, and never overcuts. It changes
   neither my hair nor my steps until I press Enter. From a new head, following the suggestions
   matches any target.
5. If two sections were even, a cut in one and its mirror image in the other leave them even, strand
   for strand.
6. My card lists the cuts that I made, in order, and repeating them gives the same haircut. Each is
   true as worded: the line has the stated angle to the way that the hair is combed, even where it's
   lying on the scalp, and crosses the measured strand first at the stated length.
7. No file brings in a cut that I couldn't make by the keys, and a rejected file is left untouched.
8. Reopening a lesson gives exactly the steps and hair that were last saved. However the program
   stops, the file holds one whole save.
9. The board removes no step that a lesson was opened with until I answer `y`.
10. A save never replaces a change that something else made to the file before that save began.
11. When `q` or Ctrl-C leaves my lesson unsaved, I'm told why, and get the card of any steps that I
    have.

## Other rules
**The head and the line**
- The skull is a sphere 18 cm across, on a stand. Hair has no thickness, and the ears, face and neck
  don't hold it up. A new head has level hair to below the chin, and a fringe to the nose.
- A held section is combed in one direction, away from its own side of the head. Its lift is
  measured from natural fall, and not from the scalp.
- The line can be from 0.5 to 32 cm along the measured strand, and tilts up to 75° either way. It has
  no ends, and cuts the held section at every depth, even on the scalp. So a strand that grows beyond
  it is still cut if it curves across it.

**The board**
- Choosing another section keeps the lift and the line. The fringe can't be held in the back view, so
  choosing it turns the head to the side. The side view shows the right side while a section on the
  right is held, and otherwise the left.
- Hanging hair and partings are drawn only for the near half of the head, even where the far half
  would show below it. So an overcut section may have no × in one view. Partings run midway between
  the roots of two sections. The hairline isn't drawn, and cards have no partings.
- The green dots show only while the held section is too long and isn't overcut.
- The keys can hold a cut that's refused, and no picture shows hair coming off for it. With no
  target, the third picture doesn't show the held cut.
- There's one warning at a time: "Cut no more here" first, then the unseen lift, then the steep line,
  then "Careful", then "The line misses some hair". A notice that a key did nothing shows below it,
  until the next key. So Enter gives the reason for a refusal even in an overcut section.
- `s` is listed even when there's no suggestion, and then does nothing.
- At the question before an undo or a new head, Esc or `n` keeps the steps, and keys other than `y`
  do nothing. Any key closes the help, and does no more, even `q`. Ctrl-C quits from all of these.

**The card**
- It judges every step against the target in its title, which is the one that's chosen when it's
  shown or printed.
- None is printed if there are no steps. So `--card` prints nothing for an empty lesson, and exits
  with 0.

**Files**
- A mistake in the options is reported first, then one in the target's file, then the lesson's.
- A file is UTF-8, and may have a byte-order mark and spaces around a step. Otherwise the wording is
  exact, so `nape` and `6 cm` are rejected. `15.0°` or `15,5°` is reported as a tilt that can't be
  held, and not as a good one with more after it. Blank lines count in a line's number.
- A save rewrites the whole file in the board's wording, without blank lines. It follows a symbolic
  link, and keeps the file's permissions.
- A save fails if the file's bytes aren't those that this board last read or wrote, even if they're
  the same steps, or just what it was about to write. A save that failed but did replace the file
  counts as written, and a pipe or a device isn't checked. Whatever made a save fail, the reason has
  the bottom row, on the card and the help too, and the next change of steps tries again. A signal or
  a closed terminal doesn't, and prints nothing.
