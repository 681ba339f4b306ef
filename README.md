# Haircut diagram board

Pull a section of hair out from a drawn head, place a cutting line, and see the shape that it makes
when it falls. The board compares your cut with a target style, marks what's overcut, suggests the
next cut, and prints your steps as a teaching card.

It needs a terminal of at least 80 by 24 whose font has braille dots. A larger one draws finer
diagrams.

    stet release -o out/haircut          # builds it
    out/haircut                          # opens the board, and prints your card when you quit
    out/haircut --style crop > card.txt  # aims for another style, and saves the card
    out/haircut --style stacked --card   # prints the trainer's own card for a style

The styles are `bob`, `a-line`, `stacked`, `long-layers` and `crop`. To see one done, press `s` and
Enter until every section has a ✓.

| Key | What it does |
|-|-|
| `1` to `8`, Tab | Hold a section |
| `v` | Turn between the side and back views |
| ↑ ↓ | Lift or lower it by 15°. 0° hangs, 90° is level and 180° is straight up |
| ← → | Move the line 5 mm toward the roots or the ends. With Shift, or by PgUp and PgDn, 3 cm |
| `,` `.` | Tilt the line 5° counterclockwise (+) or clockwise (-), from square to the way that the hair is combed |
| Enter | Cut |
| `s` | Hold the suggested cut, without making it |
| `u`, `n` | Undo a cut, or start on a new head |
| `t` | Change the target |
| `c` | Show the card |
| `q` | Quit, and print the card |

The pictures are the held section, your hair as it falls, and the target. The magenta line is the
scissors. Cyan hair is being cut, and gray would come off. Green dots are where the target's strands
end. Overcut strands are red, and end in × where they hang. `+3.0 cm` beside a section is the most
that any of its strands is too long by.

## Cuts that the board refuses
Other people follow your card with real scissors, so the board won't make a cut that the card would
describe wrongly. It warns you, and Enter leaves your hair, your card and your hold as they are.

- **A lift that you can't see.** From 15° to 165°, cut Nape, Back, Crown and Fringe in the side view,
  and the other four sections in the back view. In the wrong view there's no line, so press `v`. At
  0° and 180°, any view that can hold the section will do.
- **A line that's too steep.** The line's length is measured along one strand near the middle of the
  section, and it has to end that strand there, to the nearest millimeter. A steep line can meet it
  sooner, where it lies on the scalp, or only graze it. That's refused however long the hair is now.
  The line is still drawn, so tilt it less.

## What's proved
- A cut never lengthens a strand, and changes none outside the held section. Unless the cut is
  refused, a held strand is shortened to the first millimeter at which it's across the line, however
  far out that is, and is otherwise left alone. So a line that it crosses and recrosses within a
  millimeter can miss it. Where the line and the strand lie is only tested.
- A cut is refused exactly when its view doesn't show the lift, or the measured strand wouldn't first
  cross the line at the stated length. A cut that takes hair off leaves that strand at the stated
  length, unless it was shorter already. The line's angle to the hair is only tested.
- A refused cut changes neither the hair nor the steps, and stays held. No haircut has a refused
  step, though for a trainer's steps that's checked each time that a style is loaded. The warnings
  and notices are only tested.
- Of the board's actions, only a cut, an undo and a new head change the hair or its steps. A cut
  makes the one that's held. Which key does which is only tested.
- A section is judged overcut exactly when one of its strands is shorter than the target's. It
  matches exactly when none is shorter, and none is more than 5 mm longer. The amount in a verdict
  is that of the worst strand, and the target is always that of the chosen style.
- The strands that count as overcut are exactly those shorter than the target's, so a section has
  one just when it's judged overcut. Drawing the marks and showing the verdicts are only tested.
- A suggested cut is one of the trainer's steps. It's never refused or in an overcut section, always
  takes something off, and takes no hair that the target needs. There's a suggestion whenever some
  section is too long and isn't overcut. Holding it sets up exactly that cut. The order of the
  suggestions and their wording are only tested.
- A haircut's steps gain each cut that took hair off, and undo removes the last. Repeating them on a
  new head gives the same hair. Putting them on the card is only tested.

These cover the calls that finish. Nothing proves that the program can't panic.

## What's only tested
- **The geometry.** At each of the 13 lifts, every strand is measured to see that it keeps its
  length, is taut and stays outside the skull. The line, and whether it's refused, are compared with
  a separate calculation for every hold that the keys can reach. At every lift and tilt, a step's
  angle is measured in three dimensions, from the way that the hair is combed. For chosen and
  generated cuts, each held strand is followed to see that it ends at the line or never meets it.
  Each strand's section is tested too.
- **The pictures.** For chosen and generated haircuts, they're read back from their braille, and
  compared with the strands, the line and the marks to within one dot. A strand that's hidden
  behind others can't be checked that way.
- **The board.** After set lessons and generated keys, its three pictures, verdicts, suggestion and
  warning are compared with the hair, also while a notice is showing.
- **The card.** Its words are read back and the cuts made on a new head, including through the
  built program for a card of over 300 steps. Its diagrams and overcut marks are compared with its
  steps, and its result pictures with the hair.
- The styles' shapes, the keys, the options and the handling of the terminal.

## What's checked at run time
Ranges and indexes that the compiler couldn't prove safe, and a few assumptions of the geometry and
the drawing, such as that no hair is pulled straight into the skull. Also that none of a trainer's
steps would be refused.
