# Haircut diagram board

Pull a section of hair out from a drawn head, place a cutting line, and see the shape that it makes
when it falls. The board compares your cut with a target style, marks what's overcut, suggests the
next cut, and prints your steps as a teaching card.

It needs a terminal of at least 80 by 24 whose font has braille dots. A larger one draws finer
diagrams.

    stet release -o out/haircut          # builds it
    out/haircut                          # opens the board, and prints your card when you quit
    out/haircut --style crop > card.txt  # aims for another style, and saves the card
    out/haircut --style stacked --card   # prints the trainer's own card for a style

The styles are `bob`, `a-line`, `stacked`, `long-layers` and `crop`. To see one done, press `s` and
Enter until every section has a ✓.

| Key | What it does |
|-|-|
| `1` to `8`, Tab | Hold a section |
| `v` | Turn between the side and back views |
| ↑ ↓ | Lift or lower it by 15°. 0° hangs, 90° is level and 180° is straight up |
| ← → | Move the line 5 mm toward the roots or the ends. With Shift, or by PgUp and PgDn, 3 cm |
| `,` `.` | Tilt the line 5° counterclockwise (+) or clockwise (-) |
| Enter | Cut |
| `s` | Hold the suggested cut, without making it |
| `u`, `n` | Undo a cut, or start on a new head |
| `t` | Change the target |
| `c` | Show the card |
| `q` | Quit, and print the card |

The pictures are the held section, your hair as it falls, and the target. The magenta line is the
scissors. Cyan hair is being cut, and gray would come off. Green dots are where the target's strands
end. Overcut strands are red, and end in ×. `+3.0 cm` beside a section is the most that any of its
strands is too long by.

## What's proved
- A cut never lengthens a strand, and changes none outside the held section. A held strand is
  shortened to the point where the line was found to cross it. Finding that point is only tested.
- A section is judged overcut exactly when one of its strands is shorter than the target's. It
  matches exactly when none is shorter, and none is more than 5 mm longer.
- A suggested cut is never in an overcut section, always takes something off, and takes no hair that
  the target needs. There's a suggestion whenever some section is too long and isn't overcut.
- A haircut's steps gain each cut that took hair off, and undo removes the last. Repeating them on a
  new head gives the same hair.

## What's only tested
- The geometry. Every strand is measured at each of the 13 lifts, to see that it keeps its length and
  stays outside the skull. Which section a strand grows in is tested too.
- The styles' shapes, the keys, the pictures, the amounts shown, and the wording and printing of the
  card.

Ranges and indexes that the compiler couldn't prove safe are checked at run time.
