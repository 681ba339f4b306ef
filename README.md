# Haircut diagram board

Pull a section of hair out from a drawn head, place a cutting line, and see the shape that it makes
when it falls. The board compares your cut with a target style, marks what's overcut, suggests the
next cut, and prints your steps as a teaching card.

It needs a terminal of at least 80 by 24 whose font has braille dots. In a smaller one it waits to
be enlarged, and a larger one draws finer diagrams.

    stet release -o out/haircut          # builds it
    out/haircut                          # opens the board, and prints your card when you quit
    out/haircut --style crop > card.txt  # aims for another style, and saves the card
    out/haircut --style stacked --card   # prints the trainer's own card for a style
    out/haircut --lesson mine.txt        # keeps your steps in a file, and goes on from them
    out/haircut --target pixie.txt       # aims for the haircut that a file's steps make

The styles are `bob`, `a-line`, `stacked`, `long-layers` and `crop`. To see one done, press `s` and
Enter until every section has a ✓. With `--style none` there's no target.

| Key | What it does |
|-|-|
| `1` to `8`, Tab | Hold a section |
| `v` | Turn between the side and back views |
| ↑ ↓ | Lift or lower it by 15°. 0° hangs, 90° is level and 180° is straight up |
| ← → | Move the line 5 mm toward the roots or the ends. With Shift, or by PgUp and PgDn, 3 cm |
| `,` `.` | Tilt the line 5° counterclockwise (+) or clockwise (-), from square to the way that the hair is combed |
| Enter | Cut |
| `s` | Hold the suggested cut, without making it |
| `u`, `n` | Undo a cut, or start on a new head |
| `t` | Change the target |
| `c` | Show the card |
| `?` | Show what each color and mark means |
| `q` | Quit, and print the card |

The pictures are the held section, your hair as it falls, and the target. The magenta line is the
scissors, and the dim lines on the head are the partings between sections. Cyan hair is being cut,
and gray would come off. Green dots are where the target's strands end. Overcut strands are red, and
end in × where they hang. `+3.0 cm` beside a section is the most that any of its strands is too long
by.

## Matching the other side
When your last step is in Left side, Right side, Left top or Right top, the board suggests its mirror
image, marked `(mirror)`. That's the same view, lift and line on the other side, with the opposite
tilt. It needn't be one of the trainer's steps, so your card may differ from hers. Once it's cut,
it's an ordinary step.

It isn't suggested if it would take nothing off, if that section has a ✓ or is overcut, or if it
would overcut. You get the trainer's next step then, or an empty row if there's no target.

## Keeping a lesson
With `--lesson FILE`, your steps are saved whenever they change, so Ctrl-C loses nothing. The first
cut creates the file. The next time, the board opens with those cuts made, and `u` goes back through
them. A new head empties the file.

If a save fails, "NOT SAVED" shows until one succeeds. `q` tries once more, and if that fails too,
it prints your card, says why and exits with 1.

## Inventing a style, and handing it out
1. Cut it with no target. Nothing is judged, only mirror images are suggested, and the third picture
   shows your hair from the other view.

       out/haircut --style none --lesson "House pixie.txt"

2. Edit the file if you like. It has a step on each line, worded as on the Holding row. It may have
   blank lines and Windows line ends, and you can leave out `°` and `+`.

       Nape, side view: lift 45°, line at 3.5 cm, tilt +10°
       Back, side view: lift 90°, line at 6.0 cm, tilt 0°
       Left side, back view: lift 90°, line at 5.0 cm, tilt -15°

   Each step has to be one that the keys can hold, that isn't refused, and that takes hair off after
   those above it. Otherwise the board doesn't open, and says which line to correct.
3. Print its card. The style has the file's name, without its folder or last extension.

       out/haircut --target "House pixie.txt" --card > card.txt

4. Give each trainee the file. She aims for it, and keeps her own steps in another. `t` goes around
   the built-in styles and back to yours.

       out/haircut --target "House pixie.txt" --lesson ana.txt

5. Mark her lesson. This prints her card, and changes neither file.

       out/haircut --target "House pixie.txt" --lesson ana.txt --card

It exits with 1 for a file that can't be used, and with 2 for a mistake in the options, such as
`--target` with `--style`.

## Cuts that the board refuses
Other people follow your card with real scissors, so the board won't make a cut that the card would
describe wrongly. It warns you, and Enter leaves your hair, your card and your hold as they are.

- **A lift that you can't see.** From 15° to 165°, cut Nape, Back, Crown and Fringe in the side view,
  and the other four sections in the back view. In the wrong view there's no line, so press `v`. At
  0° and 180°, any view that can hold the section will do.
- **A line that's too steep.** The line's length is measured along one strand near the middle of the
  section, and it has to end that strand there, to the nearest millimeter. A steep line can meet it
  sooner, where it lies on the scalp, or only graze it. That's refused however long the hair is now.
  The line is still drawn, so tilt it less.

## What's proved
- A cut never lengthens a strand, and changes none outside the held section. Unless the cut is
  refused, a held strand is shortened to the first millimeter at which it's across the line, however
  far out that is, and is otherwise left alone. So a line that it crosses and recrosses within a
  millimeter can miss it. Where the line and the strand lie is only tested.
- A cut is refused exactly when its view doesn't show the lift, or the measured strand wouldn't first
  cross the line at the stated length. A cut that takes hair off leaves that strand at the stated
  length, unless it was shorter already. The line's angle to the hair is only tested.
- A refused cut changes neither the hair nor the steps, and stays held. No haircut has a refused
  step, though for a trainer's steps that's checked each time that a style is loaded. The warnings
  and notices are only tested.
- Of the board's actions, only a cut, an undo and a new head change the hair or its steps. A cut
  makes the one that's held. Which key does which is only tested.
- A section is judged overcut exactly when one of its strands is shorter than the target's. It
  matches exactly when none is shorter, and none is more than 5 mm longer. The amount in a verdict
  is that of the worst strand, and the target is always that of the chosen style or file.
- The strands that count as overcut are exactly those shorter than the target's, so a section has
  one just when it's judged overcut. Drawing the marks and showing the verdicts are only tested.
- A suggested cut is the last step's mirror image or one of the trainer's steps. It's never refused
  or in an overcut section, always takes something off, and takes no hair that the target needs.
  There's a suggestion whenever some section is too long and isn't overcut. Holding it sets up
  exactly that cut. The order of the trainer's steps and the wording are only tested.
- A mirror image has the same view, lift and line, the opposite tilt, and the same section on the
  other side. It's suggested exactly when it takes hair off and, if there's a target, its section is
  too long and wouldn't end up overcut. That it leaves the two sides even is only tested.
- A haircut's steps gain each cut that took hair off, and undo removes the last. Repeating them on a
  new head gives the same hair. Putting them on the card is only tested.
- Every step that's read from a file has a view, lift, line and tilt that the keys can hold, isn't
  refused, and takes hair off after those above it. The same is true of the board's own steps.
  Writing their words and reading them back is only tested, as is that a good file is accepted.
- For any target, a new head has nothing overcut, and a suggested cut keeps it so. The suggestions
  then run out only when every section matches.
- The program changes a file only by the library's call that replaces one whole, and not until it
  has accepted the target and the lesson. What's saved, and when, is only tested.

These cover the calls that finish. Nothing proves that the program can't panic.

## What's only tested
- **The geometry.** At each of the 13 lifts, every strand is measured to see that it keeps its
  length, is taut and stays outside the skull. The line, and whether it's refused, are compared with
  a separate calculation for every hold that the keys can reach. At every lift and tilt, a step's
  angle is measured in three dimensions, from the way that the hair is combed. For chosen and
  generated cuts, each held strand is followed to see that it ends at the line or never meets it.
  Each strand's section is tested too. For every hold that the keys can reach, a cut and its mirror
  image leave a new head even, strand for strand.
- **The pictures.** For chosen and generated haircuts, they're read back from their braille, and
  compared with the strands, the line, the partings and the marks to within one dot. A strand that's
  hidden behind others can't be checked that way.
- **The board.** After set lessons and generated keys, its three pictures, verdicts, suggestion and
  warning are compared with the hair, also while a notice is showing.
- **The card.** Its words are read back and the cuts made on a new head, including through the
  built program for a card of over 300 steps. Its diagrams and overcut marks are compared with its
  steps, and its result pictures with the hair.
- **Lessons.** Every hold that the keys can reach is written and read back, and generated lessons
  are reopened. On a simulated machine, saves meet signals, kills, power cuts, a failing disk and a
  second board. A lesson of over 300 steps is saved, reopened and followed through the built program.
- That nothing is judged when there's no target, the help, and a terminal that's too small.
- The styles' shapes, the keys, the options and the handling of the terminal.

## What's checked at run time
Ranges and indexes that the compiler couldn't prove safe, and a few assumptions of the geometry and
the drawing, such as that no hair is pulled straight into the skull. Also that none of a trainer's
steps would be refused.
