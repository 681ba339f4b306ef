# Haircut diagram board

This is a terminal program for practicing haircuts on a drawn head. You pull a section of hair out,
place a cutting line, and see the shape that the hair makes when it falls. The board compares your
work with a target style, marks what's too short, and suggests the next cut. When you quit, it prints
your steps as a teaching card that someone else can follow with real scissors.

It needs a terminal of at least 80 by 24 whose font has braille dots. In a smaller one it waits to
be enlarged, and a larger one draws finer diagrams.

## A first lesson
This lesson cuts the back of a stacked bob. Build the program, and open the board with that style as
the target.

    stet release -o out/haircut
    out/haircut --style stacked

1. Press `2` to hold the section that's called Back.
2. Press ↑ three times to lift it to 45°.
3. Press ← seven times to move the line toward the roots. The row below the list of sections now
   reads `Holding:   Back, side view: lift 45°, line at 6.5 cm, tilt 0°`.
4. Press Enter to cut. Back gets a ✓, because it matches the target.
5. Press `q` to quit.

The card is printed with a diagram beside the step, and three pictures of the result. These are its
words.

    TEACHING CARD: Stacked bob, 1 step
    Lift is from natural fall: 0° hangs, 90° is level and 180° is straight up.
    Lengths are from the root, along a strand near the middle of the section.

    STEP 1: Back
    Look from the left side.
    Lift it to 45°.
    Cut at 6.5 cm,
    square to the hair.

    RESULT
    From the left side        From the back             From the right side
    Nape        too long by 11.3 cm
    Back        matches
    Crown       too long by 12.8 cm
    Fringe      too long by 4.8 cm
    Left side   too long by 8.1 cm
    Left top    too long by 8.3 cm
    Right side  too long by 8.1 cm
    Right top   too long by 8.3 cm

To see the whole style done, open the board again, and press `s` and Enter until every section has
a ✓.

## Using the board
| Key | What it does |
|-|-|
| `1` to `8`, Tab | Hold a section |
| `v` | Turn between the side and back views |
| ↑ ↓ | Lift or lower it by 15°. 0° hangs, 90° is level and 180° is straight up |
| ← → | Move the line 5 mm toward the roots or the ends. With Shift, or by PgUp and PgDn, 3 cm |
| `,` `.` | Tilt the line 5° counterclockwise (+) or clockwise (-), from square to the way that the hair is combed |
| Enter | Cut |
| `s` | Hold the suggested cut, without making it |
| `u`, `n` | Undo a cut, which brings the hair back, or start on a new head. Both change a lesson's file |
| `t` | Change the target |
| `c` | Show the card |
| `?` | Show what each color and mark means |
| `q` | Quit, and print the card |

The pictures are the held section, your hair as it falls, and the target. The magenta line is the
scissors, and the dim lines on the head are the partings between sections. Cyan hair is being cut,
and gray would come off. Green dots are where the target's strands end. The line's place is measured
from the root of one strand near the middle of the section, which is called the *measured strand*.

Hair that's shorter than the target is *overcut*. Overcut strands are red, and end in × where they
hang. The board warns you before a cut that would overcut, but allows it, and the card marks that
step "Don't copy this". `+3.0 cm` beside a section is the most that any of its strands is too long
by.

The styles are `bob`, `a-line`, `stacked`, `long-layers` and `crop`. With `--style none` there's no
target.

    out/haircut                          # aims for the bob, and prints your card when you quit
    out/haircut --style crop > card.txt  # aims for another style, and saves the card
    out/haircut --style stacked --card   # prints the trainer's own card for a style
    out/haircut --lesson mine.txt        # keeps your steps in a file, and goes on from them
    out/haircut --target pixie.txt       # aims for the haircut that a file's steps make

## Cuts that the board refuses
Other people follow your card with real scissors, so the board won't make a cut that the card would
describe wrongly. It warns you, and Enter leaves your hair, your card and your hold as they are.

- **A lift that you can't see.** From 15° to 165°, cut Nape, Back, Crown and Fringe in the side view,
  and the other four sections in the back view. In the wrong view there's no line, so press `v`. At
  0° and 180°, any view that can hold the section will do.
- **A line that's too steep.** The line has to end the measured strand at the stated length, to the
  nearest millimeter. A steep line can meet it sooner, where it lies on the scalp, or only graze it.
  That's refused however long the hair is now. The line is still drawn, so tilt it less.

## A line that misses hair
A line that's close to the scalp can leave some of the section's roots on its far side, across it
from the measured strand's. If one of those strands would be left uncut on a new head, the board
says "The line misses some hair that grows beyond it.", unless it has another warning. The cut is
allowed, in files too, and its step on the card has the same sentence.

## Suggestions
The board suggests the trainer's steps in her order. But whenever your last step is in Left side,
Right side, Left top or Right top, even after an undo, it first suggests that step's mirror image,
marked `(mirror)`. That's the same view, lift and line on the other side, with the opposite tilt. It
needn't be one of the trainer's steps, so your card may differ from hers. Once it's cut, it's an
ordinary step.

A mirror image isn't suggested if it would take nothing off, if that section has a ✓ or is overcut,
or if it would overcut. You get the trainer's next step then, or an empty row if there's no
target.

## Keeping a lesson
Without a lesson, the card that `q` prints is the only record of your steps, and Ctrl-C leaves
without printing it.

With `--lesson FILE`, your steps are saved whenever they change. The first cut creates the file. The
next time, the board opens with those cuts made. A lesson doesn't keep its target, so name that each
time, with `--style` or `--target`.

Undo changes the file too: `u` takes the step out of it. To look back through a lesson, press `c`.
Before `u` takes out a step that the lesson was opened with, it asks. After one `y`, it doesn't ask
again until you reopen the lesson. A new head asks too, and empties the file.

If a save fails, "NOT SAVED" shows until one succeeds. `q` or Ctrl-C tries once more. If that fails
too, it prints your card and says why, and `q` exits with 1. Ctrl-C always exits with 130.

A save also fails, and leaves the file alone, if an editor or another board has changed what's in
it. Put it back as it was, or move it away, and the next save succeeds. A file that's been deleted
is made again. An editor's change can still be lost if it comes in the instant that a save is
finishing.

## Inventing a style, and handing it out
1. Cut it with no target. Nothing is judged, only mirror images are suggested, and the third picture
   shows your hair from the other view.

       out/haircut --style none --lesson "House pixie.txt"

2. Edit the file if you like. It has a step on each line, worded as on the Holding row. It may have
   blank lines and Windows line ends, and you can leave out `°` and `+`.

       Nape, side view: lift 45°, line at 3.5 cm, tilt +10°
       Back, side view: lift 90°, line at 6.0 cm, tilt 0°
       Left side, back view: lift 90°, line at 5.0 cm, tilt -15°

   Each step has to be one that the keys can hold, that isn't refused, and that takes hair off after
   those above it. Otherwise the board doesn't open, and says which line to correct. A file
   that's been cut short is accepted if what's left is good steps, even if `tilt -55°` has become
   `tilt -5`.
3. Print its card. The style has the file's name, without its folder or last extension.

       out/haircut --target "House pixie.txt" --card > card.txt

4. Give each trainee the file. She aims for it, and keeps her own steps in another. `t` goes around
   the built-in styles and back to yours.

       out/haircut --target "House pixie.txt" --lesson ana.txt

5. Mark her lesson. This prints her card, and changes neither file.

       out/haircut --target "House pixie.txt" --lesson ana.txt --card

It exits with 1 for a file that can't be used, and with 2 for a mistake in the options, such as
`--target` with `--style`.

## What's proved
The compiler proves these rules for every input. The proofs cover the calls that finish, so nothing
proves that the program can't crash. The next section has what they rely on or leave out.

**Cutting**
- A cut never lengthens a strand, and changes none outside the held section.
- Unless the cut is refused, each held strand that reaches the line ends where it first crosses it.
  Strands are checked at each millimeter, so one that crosses and comes back within that can be
  missed.
- A cut is refused exactly when its view doesn't show the lift, or its line wouldn't first cross the
  measured strand at the stated length.
- A cut that takes hair off leaves the measured strand at the stated length, unless it was shorter
  already.
- A refused cut changes neither your hair nor your steps, and stays held.
- A cut counts as missing hair exactly when it isn't refused, and would leave a strand that grows
  beyond the line uncut on a new head.

**Your steps**
- Only a cut, an undo or a new head changes your hair or your steps. The cut that's made is the one
  that you're holding.
- Each cut that takes hair off is added to your steps, and undo removes the last, unless it asks
  first. Repeating the steps on a new head gives the same hair.
- The steps that a lesson was opened with stay on the board until you press `y`. Until then, undo
  asks about exactly those.
- Every step, whether yours or a file's, is one that the keys can hold, that isn't refused, and that
  takes hair off after those above it.

**Judging**
- A strand is overcut exactly when it's shorter than the target's, and a section exactly when one of
  its strands is.
- A section matches exactly when no strand is too short, and none is more than 5 mm too long.
  Otherwise, the amount that it's off by is its worst strand's.
- The target is the hair that the chosen style's steps make, or the chosen file's.

**Suggestions**
- A suggestion is your last step's mirror image, or one of the trainer's steps. Holding it sets up
  exactly that cut.
- It's never refused or in an overcut section. It always takes hair off, and none that the target
  needs.
- There's one whenever a section is too long and isn't overcut. So if you follow them from a new
  head, nothing is overcut, and they run out only when every section matches.
- A mirror image is in the same section on the other side, with the same view, lift and line, and the
  opposite tilt. It's suggested exactly when it would take hair off. With a target, its section also
  has to be too long, and not end up overcut.

**Files**
- The program changes a file only by asking Stet's library to replace it whole, and never before it
  has accepted the target and the lesson.

## What's only tested
Nothing in this section is proved.

- **The geometry.** The proofs take as given where the strands and the line lie, the line's angle to
  the hair, that each section has a measured strand, and which strands grow beyond a line. At each
  of the 13 lifts, a test measures every strand to see that it keeps its length, is taut and stays
  outside the skull. The line, whether it's refused, and whether it misses hair are compared with a
  separate calculation for every hold that the keys can reach. At every lift and tilt, a step's angle
  is measured in three dimensions. For chosen and generated cuts, each held strand is followed to see
  that it ends at the line or never meets it. Each strand's section is tested too.
- **The suggestions and styles.** Tests check the order in which the trainer's steps are suggested,
  and each style's shape. For every hold that the keys can reach, they check that a cut and its
  mirror image leave a new head even, strand for strand.
- **The keys and options.** Tests check which key does what, that `y` is taken only at a question,
  and which target is chosen. They also cover the options, the handling of the terminal, and the
  first lesson above.
- **The pictures.** For chosen and generated haircuts, they're read back from their braille, and
  compared with the strands, the line, the partings and the marks to within one dot. A strand that's
  hidden behind others can't be checked that way.
- **All else that the board shows.** After set lessons and generated keys, its three pictures,
  verdicts, suggestion and warning are compared with the hair, also while a notice is showing. Other
  tests cover the help, a terminal that's too small, and that nothing is judged with no target.
- **The card.** Its words are read back and the cuts made on a new head, including through the
  built program for a card of over 300 steps. Its diagrams and warnings are compared with its
  steps, and its result pictures with the hair.
- **Reading a file.** Tests check that a file is read as it's written, with a good one accepted and a
  bad line reported, never skipped. Every hold that the keys can reach is written and read back.
- **Saving a lesson.** Only tests show what's saved and when, that a reopened lesson has your steps,
  that a save leaves someone else's change alone, and that you're told of an unsaved lesson.
  Generated lessons are reopened. On a simulated machine, saves meet signals, kills, power cuts, a
  failing disk and a second board. Two boards and an editor take generated turns at one file, and
  leave by `q` or Ctrl-C, and the file, the messages and the cards are compared with a model. A
  lesson of over 300 steps is saved, reopened and followed through the built program.

## What's checked at run time
The running program checks the ranges and indexes that the compiler couldn't prove safe, and that
none of a trainer's steps would be refused. It also checks a few assumptions of the geometry and the
drawing, such as that no hair is pulled straight into the skull.
