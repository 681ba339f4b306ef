// Someone who has only a printed card, and follows its words. She uses none of the code that wrote
// it.
import ./cut { Cut, View }
import ./head { Section }

// The cuts that a card tells her to make. She panics at anything that she can't follow.
pub fn cuts_on(card: Str) -> List<Cut> {
  rows = card.lines()
  var cuts = List<Cut>()
  for at, row in rows {
    (_, some(heading)) = row.cut_text("STEP ") else continue
    (number, title) = heading.cut_text(": ")
    expect number.to_int() == cuts.size + 1
    section =
      Section.all.first_where(section => title == section.title) else panic("no section in {row}")
    cuts.push(Cut {
      section,
      view: read_view(rows[at + 1], section),
      lift: read_lift(rows[at + 2]),
      length: read_length(rows[at + 3]),
      tilt: read_tilt(rows[at + 4]),
    })
  }

  cuts
}

fn between(row: Str, before: Str, after: Str) -> Str {
  (_, some(rest)) = row.cut_text(before) else panic("{before} isn't in {row}")
  (found, some(_)) = rest.cut_text(after) else panic("{after} isn't in {row}")
  found
}

fn number_between(row: Str, before: Str, after: Str) -> Int {
  between(row, before, after).to_int() else panic("no number in {row}")
}

fn read_view(row: Str, section: Section) -> View {
  place = between(row, "Look from the ", ".")
  if place == "back" { return :back }

  // From the other side, the same tilt would slope the other way.
  expect place == if section.title.starts_with("Right") { "right side" } else { "left side" }
  :side
}

fn read_lift(row: Str) -> Int {
  if row.ends_with("Comb it straight down.") { 0 } else { number_between(row, "Lift it to ", "°.") }
}

fn read_length(row: Str) -> Int {
  centimeters = between(row, "Cut at ", " cm,").to_float() else panic("no length in {row}")
  (centimeters * 10.0).round().to_int() else panic("no length in {row}")
}

fn read_tilt(row: Str) -> Int {
  if row.ends_with("square to the hair.") { return 0 }
  degrees = number_between(row, "tilted ", "°")
  match between(row, "° ", ".") {
    "counterclockwise" => degrees
    "clockwise" => -degrees
    else => panic("no direction in {row}")
  }
}
