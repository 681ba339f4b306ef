// A line drawing in braille characters, each of which is a grid of dots, two across and four down.
// A terminal's cells are about twice as tall as they're wide, so the dots are evenly spaced.
import vectors { vec2 }
import extra/tui { Frame, Style }
import ./cut { Spot }

// A cell has only one color, which is that of its ink that's latest in this table. Inks on one
// layer keep each other's dots, and a higher layer erases those below it, so that its lines stay
// sharp.
pub table Ink | layer: Int | style: Style {
  parting     | -1         | Style { dim: true }
  head        | 0          | Style {}
  offcut      | 1          | Style { color: :numbered(242) }
  hair        | 2          | Style { color: :numbered(130) }
  hair_end    | 2          | Style { color: :numbered(214) }
  held        | 2          | Style { color: :cyan }
  held_end    | 2          | Style { color: :numbered(33) }
  overcut     | 2          | Style { color: :red }
  goal        | 3          | Style { color: :green, bold: true }
  scissors    | 4          | Style { color: :magenta, bold: true }
}

// The part of a drawing that has to be visible.
pub data Bounds { low: Spot, high: Spot }

type Cell = blank | dots(Ink, u8) | symbol(Ink, Char)

pub type Sketch {
  columns: Size,
  rows: Size,
  pub readonly center: Spot,
  pub readonly millimeters_per_dot: F64,
  cells: List<Cell>,
} where cells.size == columns * rows

const first_braille: u32 = 0x2800
const dot_bits: [[u8; 2]; 4] = [[0x01, 0x08], [0x02, 0x10], [0x04, 0x20], [0x40, 0x80]]

pub fn Bounds.include(edit self, spot: Spot) { (@low, @high) = (@low.min(spot), @high.max(spot)) }

// Draws as large as it can while still showing all of `bounds`.
pub fn Sketch.new(columns: Size, rows: Size, bounds: Bounds) -> Sketch {
  size = bounds.high - bounds.low
  Sketch {
    columns,
    rows,
    center: bounds.low.mix(bounds.high, 0.5),
    millimeters_per_dot: max(size.x / span(columns * 2), size.y / span(rows * 4)),
    cells: List.filled(columns * rows, Cell.blank),
  }
}

// The distance from the first of some dots to the last, which is never 0, so that it can divide.
fn span(dots: Int) -> F64 { F64(max(dots - 1, 1)) }

// The dot that's nearest to a spot, counted from the top left. There's none outside the sketch.
fn Sketch.dot_at(self, spot: Spot) -> (Int, Int)? {
  if @cells.is_empty() { return none }
  offset = (spot - @center) / @millimeters_per_dot
  across = try (F64(@columns) + offset.x).floor().to_int(0, @columns * 2 - 1)
  down = try (F64(@rows * 2) - offset.y).floor().to_int(0, @rows * 4 - 1)
  (across, down)
}

pub fn Sketch.plot(edit self, spot: Spot, ink: Ink) {
  (across, down) = @dot_at(spot) else return
  bit = dot_bits[down % 4][across % 2]
  edit cell = @cells[down / 4 * @columns + across / 2]
  match cell {
    :dots(other, bits) if other.layer == ink.layer => {
      cell = :dots(if Int(other) > Int(ink) { other } else { ink }, bits | bit)
    }
    :dots(other, _) if other.layer < ink.layer => cell = :dots(ink, bit)
    :blank => cell = :dots(ink, bit)
    :dots(_, _) | :symbol(_, _) => {}
  }
}

// Writes a character, which covers any dots.
pub fn Sketch.mark(edit self, spot: Spot, symbol: Char, ink: Ink) {
  (across, down) = @dot_at(spot) else return
  @cells[down / 4 * @columns + across / 2] = :symbol(ink, symbol)
}

// Joins the spots with straight lines.
pub fn Sketch.stroke(edit self, spots: [Spot], ink: Ink) {
  for at in 1..spots.size {
    (from, to) = (spots[at - 1], spots[at])
    dots = (to - from).max_abs_component() / @millimeters_per_dot
    steps = dots.ceil().to_int() else panic("a line has a length")
    for step in 0..steps { @plot(from.mix(to, F64(step) / F64(steps)), ink) }
    @plot(to, ink)
  }
}

// Part of an upright ellipse, between two angles that go counterclockwise from its right.
pub fn arc(center: Spot, radii: Spot, from_degrees: Int, to_degrees: Int) -> List<Spot> {
  var spots = List<Spot>()
  for degrees in from_degrees..=to_degrees by 15 {
    angle = F64(degrees).to_radians()
    spots.push(center + vec2(angle.cos(), angle.sin()) * radii)
  }

  spots
}

pub fn Sketch.frame(self) -> Frame {
  var frame = Frame.new((@columns, @rows))
  for at, cell in @cells {
    (ink, symbol) = match cell {
      :blank => continue
      :dots(ink, bits) =>
        (ink, Char.of(first_braille + bits) else panic("braille has every pattern"))
      :symbol(ink, symbol) => (ink, symbol)
    }

    frame.put(at % @columns, at / @columns, "{symbol}", ink.style)
  }

  frame
}
