// Reads a picture back from its characters, and compares it with what it should show.
import vectors { vec2 }
import extra/tui { Frame, Style }
import ./cut { Spot }
import ./sketch { Ink, Sketch }

pub data Glyph { char: Char, style: Style }

// Something that a picture should show.
pub type Feature =
  // Straight pieces through these spots, or a dot if there's only one.
  | line(Ink, List<Spot>)
  // Any part of this line may be drawn, or none.
  | leeway(Ink, List<Spot>)
  | symbol(Ink, Char, Spot)

// Across and down from the top left. A cell is two dots wide and four high.
type Dot = (Int, Int)

// The frame's rows, with a glyph for each column.
pub fn glyphs(frame: Frame) -> List<List<Glyph>> {
  frame.runs().map(runs => {
    var row =
      runs.flat_map(run => run.text.char_list().map(char => Glyph { char, style: run.style }))
    row.grow_to(frame.columns, Glyph { char: ' ', style: Style {} })
    row
  })
}

// Expects all of the features and nothing else, each to within one dot. `scale` says where the
// picture's millimeters are, and what's drawn on it is ignored.
pub fn expect_picture(frame: Frame, scale: Sketch, features: [Feature]) {
  picture = Picture {
    cells: glyphs(frame).map(row => row.map(glyph => read_cell(glyph))),
    columns: frame.columns,
    center: scale.center,
    dot_size: scale.millimeters_per_dot,
  }

  expect picture.first_missing(features) is none
  expect picture.first_stray(features) is none
}

type Cell = blank | braille(Ink, List<Dot>) | symbol(Ink, Char)
type Picture { cells: List<List<Cell>>, columns: Size, center: Spot, dot_size: F64 }

// Unicode numbers the dots of a braille cell in this order.
const braille_dots: List<Dot> = [(0, 0), (0, 1), (0, 2), (1, 0), (1, 1), (1, 2), (0, 3), (1, 3)]

const neighbors: List<Dot> = [
  (0, 0),
  (-1, 0),
  (1, 0),
  (0, -1),
  (0, 1),
  (-1, -1),
  (1, -1),
  (-1, 1),
  (1, 1),
]

fn read_cell(glyph: Glyph) -> Cell {
  if glyph.char == ' ' { return :blank }
  ink = Ink.all.first_where(ink => ink.style == glyph.style) else panic("no ink has this style")
  pattern = u8.of(Int(glyph.char) - 0x2800) else return :symbol(ink, glyph.char)
  var dots = List<Dot>()
  for bit, dot in braille_dots {
    if ((pattern >> bit) & 1) == 1 { dots.push(dot) }
  }

  :braille(ink, dots)
}

fn Picture.dot(self, spot: Spot) -> Dot {
  middle = vec2(F64(@columns), F64(@cells.size * 2))
  place = middle + (spot - @center) * vec2(1.0, -1.0) / @dot_size
  (place.x.floor().to_int() else panic("no place"), place.y.floor().to_int() else panic("no place"))
}

// The dots that a line passes through, which may be outside the picture.
fn Picture.dots_along(self, spots: [Spot]) -> List<Dot> {
  var dots: List<Dot> = [@dot(spots[0])]
  for at in 1..spots.size {
    (from, to) = (spots[at - 1], spots[at])
    halves = ((to - from).length() / @dot_size * 2.0).ceil().to_int() else panic("no length")
    for half in 1..=halves { dots.push(@dot(from.mix(to, F64(half) / F64(halves)))) }
  }

  dots.dedup()
  dots
}

// Whether `is_wanted` holds for this dot or one beside it. It's given a cell, and a dot of that.
fn Picture.has_near(self, dot: Dot, is_wanted: fn(Cell, Dot) -> Bool) -> Bool {
  neighbors.any(((right, down)) => {
    (across, below) = (dot.0 + right, dot.1 + down)
    0 <= across < @columns * 2
      and 0 <= below < @cells.size * 4
      and is_wanted(@cells[below / 4][across / 2], (across % 2, below % 4))
  })
}

// A dot counts if it's there, in its own color or a later one, or if something covers its cell.
fn shows(cell: Cell, dot: Dot, ink: Ink) -> Bool {
  match cell {
    :blank => false
    :braille(drawn, dots) => drawn.layer > ink.layer or Int(drawn) >= Int(ink) and dots.has(dot)
    :symbol(_, _) => true
  }
}

fn Picture.first_missing(self, features: [Feature]) -> (Ink, Dot)? {
  for feature in features {
    match feature {
      :line(ink, spots) => for dot in @dots_along(spots) {
        if not @has_near(dot, (cell, inner) => shows(cell, inner, ink)) { return (ink, dot) }
      }
      :leeway(_, _) => {}
      :symbol(ink, _, spot) => {
        if not @has_near(@dot(spot), (cell, _) => cell is :symbol(_, _)) {
          return (ink, @dot(spot))
        }
      }
    }
  }

  none
}

// Returns the column and row of a cell that has a dot, a color or a symbol for no reason.
fn Picture.first_stray(self, features: [Feature]) -> (Ink, Int, Int)? {
  var lines = Set<(Ink, Dot)>(), symbols = Set<(Ink, Char, Dot)>()
  for feature in features {
    match feature {
      :line(ink, spots) | :leeway(ink, spots) => for dot in @dots_along(spots) {
        lines.add((ink, dot))
      }
      :symbol(ink, char, spot) => symbols.add((ink, char, @dot(spot)))
    }
  }

  for row, cells in @cells {
    for column, cell in cells {
      match cell {
        :blank => {}
        :braille(ink, dots) => {
          same_layer = Ink.all.filter(other => other.layer == ink.layer)
          has_color = dots.any(dot => around(column, row, dot).any(near => lines.has((ink, near))))
          has_dots = dots.all(
            dot => around(column, row, dot)
              .any(near => same_layer.any(other => lines.has((other, near))))
          )
          if not (has_color and has_dots) { return (ink, column, row) }
        }
        :symbol(ink, char) => {
          nearby = braille_dots.flat_map(dot => around(column, row, dot))
          if not nearby.any(near => symbols.has((ink, char, near))) { return (ink, column, row) }
        }
      }
    }
  }

  none
}

// A dot of a cell and those beside it, counted from the top left of the picture.
fn around(column: Int, row: Int, dot: Dot) -> List<Dot> {
  neighbors.map(((right, down)) => (column * 2 + dot.0 + right, row * 4 + dot.1 + down))
}
