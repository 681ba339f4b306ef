# Notes

## Open questions
- **What is a tilt measured from where the hair is still lying on the scalp?** Here it's from the way
  that the section is combed, which is how the hair runs once it has left the scalp. So "Crown, side
  view, lift 0°, 2.0 cm, square to the hair" is a level line, though the strand there slopes by 43°.
  Rule 7 could be read to forbid that, but the owner's own case cuts at that spot, tilted -40°. It
  affects 7,795 of the 233,696 holds that are allowed, and none of the trainer's steps. The board
  could refuse them, or the card could word them differently.

## Rules that must always hold
1. A cut never makes hair longer.
2. A cut touches only the section that I'm holding. Unless it's refused, it ends each strand where
   my line crosses it.
3. A strand is just as long lifted as hanging, and it goes around the skull, never through it.
4. A section with any hair shorter than the target is marked as overcut, and no other is.
5. I'm never told to cut an overcut section, and a suggested cut never overcuts anything.
6. My card lists the cuts that I made, in order, and repeating them gives the same haircut.
7. Every step on a card is true as worded: the line has the stated angle to the hair itself, and
   crosses the measured strand first at the stated length.
8. A refused cut changes neither my hair nor my card.
9. The board never suggests a cut that it would refuse.

## Other rules
- An area is one of the eight sections, and it's overcut as soon as one strand is a millimeter short.
- Lift is measured from natural fall, and not from the scalp.
- The styles are built in, and there's no way to add one.
- The skull is a sphere 18 cm across, on a stand. Hair has no thickness, and the ears, face and neck
  don't hold it up.
- A new head has level hair to below the chin, and a fringe to the nose.
- A held section is combed in one direction, away from its own side of the head.
- The line has no ends, and cuts the held section at every depth. A strand is cut where it first
  crosses the line, to the nearest millimeter, even on the scalp. One that grows beyond the line is
  missed.
- The line's place is measured along one strand near the middle of the section, from 0.5 to 32 cm.
  It tilts up to 75° either way.
- The side view shows the right side while a section on the right is held, and otherwise the left.
  The fringe can't be held in the back view, so choosing it turns the head to the side.
- Hanging hair is drawn only for the near half of the head, even where the far half would show below
  it. So an overcut section may have no × in one view. The list of sections always marks it.
- The green dots show only while the held section is too long and isn't overcut.
- Choosing another section keeps the lift and the line. Changing the target keeps the hair.
- The board warns of a cut that would overcut, but allows it. The card marks that step.
- There's one warning at a time: "Cut no more here" first, then the unseen lift, then the steep line,
  then "Careful". Enter's notice gives the reason for a refusal even in an overcut section.
- The keys reach every hold, and the board never turns the head or moves the line to avoid a refusal.
  No picture shows hair coming off for a refused cut.
- A notice that a key did nothing shows below any warning, until the next key.
- The card judges every step against the target in its title, which is the one that's chosen when
  it's shown or printed.
- Suggestions are the trainer's own steps, in the trainer's order.
- Undo isn't a cut: it brings the hair back, and takes the step off the card.
- A lesson isn't saved, so it's lost after Ctrl-C, a closed terminal, or a card that can't be written.
  No card is printed after Ctrl-C, or if nothing was cut.
