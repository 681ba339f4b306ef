import ./drawing { glyphs }
import ./hairstyle { Hairstyle }
import ./plane
import ./practice { FewCuts, attempt, bob, view_of_lift }
import ./pupil
import ./ruler

fn card_for(steps: [Cut]) -> List<Text> { lines("Bob", Haircut.new(steps), bob) }

// What's written beside the diagrams of the steps.
fn written_steps(card: [Text]) -> List<Text> {
  end = card.find("RESULT") else panic("the card has no result")
  card[4..end].filter_map(line => {
    chars = line.char_list()
    if chars.size > 30 { chars[30..].map(char => "{char}").join("") } else { none }
  })
}

test "the card gives each step in order, and marks one that overcuts" {
  card = card_for([
    Cut { section: :nape, view: :back, length: 75 },
    Cut { section: :right_top, length: 260, tilt: -10 },
    Cut { section: :crown, lift: 15, length: 260, tilt: 5 },
  ])
  expect card[0] == "TEACHING CARD: Bob, 3 steps"
  expect written_steps(card) == [
    "STEP 1: Nape",
    "Look from the back.",
    "Comb it straight down.",
    "Cut at 7.5 cm,",
    "square to the hair.",
    "× Don't copy this: it overcuts by 0.5 cm.",
    "STEP 2: Right top",
    "Look from the right side.",
    "Comb it straight down.",
    "Cut at 26.0 cm,",
    "tilted 10° clockwise.",
    "STEP 3: Crown",
    "Look from the left side.",
    "Lift it to 15°.",
    "Cut at 26.0 cm,",
    "tilted 5° counterclockwise.",
  ]
}

test "the card ends with every section's verdict" {
  card = card_for([Cut { section: :nape, length: 75 }, Cut { section: :back, length: 135 }])
  expect card.last_items(8)[..3]
    == ["Nape        overcut by 0.5 cm", "Back        matches", "Crown       too long by 5.8 cm"]
}

test "a trainer's card fits the page, and has no mistakes" {
  steps = each(Hairstyle.all).steps()
  card = lines("Style", Haircut.new(steps), Target.new(steps))
  expect card.all(line => line.char_count() <= 78 and not line.contains("×"))
  expect not card.any(line => line.contains("misses"))
  expect card.count(line => line.contains("STEP")) == steps.size
  expect card.last_items(8).all(line => line.ends_with("matches"))
}

test "a card with no steps still shows the hair" {
  expect written_steps(card_for([])).is_empty()
  expect card_for([]).any(line => line.contains("From the back"))
}

// Whether a picture's top left corner is at this row and column of the card.
fn has_picture(card: [Text], top: Size, left: Size, picture: Frame) -> Bool {
  for row, expected in glyphs(picture) {
    printed = card[top + row].pad_end(left + picture.columns).char_list()
    if printed[left..left + picture.columns] != expected.map(glyph => glyph.char) { return false }
  }

  true
}

fn row_with(card: [Text], text: Str) -> Size {
  card.find_where(line => line.contains(text)) else panic("the card doesn't say {text}")
}

fn expect_true_card(steps: [Cut], target: Target) {
  work = Haircut.new(steps)
  card = lines("Style", work, target)
  for at, step in steps {
    top = row_with(card, "STEP {at + 1}:") - 1
    so_far = Haircut.new(steps[..at + 1]).hair
    expect has_picture(card, top, 0, diagram.step(so_far, step, step_columns, step_rows))

    // Whoever copies this step, it's marked if it would leave her with hair that's too short.
    errors = ruler.measure(Haircut.new([step]).hair, target.goal.hair, step.section)
    warnings = card[top..top + step_rows].filter(line => line.contains("Don't copy"))
    expect warnings.size == if errors.is_overcut() { 1 } else { 0 }
    expect warnings.all(line => line.ends_with("by {words.centimeters(-errors.least)}."))

    // It's also marked, below its tilt, if it would leave her with a strand that wasn't cut at all.
    expect card[top + 6].ends_with("The line misses some hair that grows beyond it.")
      == plane.leaves_hair_beyond(step)
  }

  top = row_with(card, "From the back")
  for at, camera in [Camera.left, :back, :right] {
    picture = diagram.fallen(work.hair, target, camera, result_columns, result_rows)
    expect has_picture(card, top + 1, at * result_columns, picture)
  }

  expect card[top].words().list().join(" ")
    == "From the left side From the back From the right side"
  for at, line in card.last_items(8) {
    section = Section.all[at]
    expect line.starts_with(section.title)
      and line.ends_with(words.verdict(target.judge(work.hair, section)))
    expect line.contains("overcut")
      == ruler.measure(work.hair, target.goal.hair, section).is_overcut()
  }
}

test "each step has its own diagram, and the result is her own hair" {
  // The last line misses some of the hair, which has to be drawn as the earlier steps left it.
  expect_true_card(attempt + [Cut { section: :back, length: 200, tilt: 60 }], bob)
}

test "any card has the right pictures and marks" (style: Hairstyle, steps: FewCuts) {
  expect_true_card(steps, Target.new(style.steps()))
}

// Some of these are refused.
type FewTries = List<Cut> where it.size <= 6

test "following a card's words on a new head gives the same haircut" (cuts: FewTries) {
  var work = Haircut.new([])
  for cut in cuts {
    work.add(cut) catch _ {}
  }

  told = pupil.cuts_on(lines("Bob", work, bob).join("\n"))
  var hair = Hair.uncut()
  for cut in told { hair = hair.after(cut) }

  expect told == work.steps and hair == work.hair
}

test "every lift, length and tilt that the keys can reach is read back from a long card" {
  steps = List.filled_by(128, at => Cut {
    section: Section.all[at % 8],
    view: view_of_lift(Section.all[at % 8]),
    lift: at % 13 * 15,
    length: at % 64 * 5 + 5,
    tilt: (at + 2) % 31 * 5 - 75,  // From this start, none is too steep.
  })

  card = card_for(steps)
  expect pupil.cuts_on(card.join("\n")) == steps
  expect card.all(line => line.char_count() <= 78)
}

test "with no target, the card has its steps and pictures, and judges nothing" {
  work = Haircut.new(attempt)
  card = lines("No target", work, none)
  expect card[0] == "TEACHING CARD: No target, 6 steps"
    and pupil.cuts_on(card.join("\n")) == attempt
  expect card.all(line => not line.contains("×") and not line.contains("Don't copy"))

  // It's the card of a style that she has matched, without the verdicts at the end.
  matched = lines("No target", work, Target.new(attempt))
  expect card == matched[..matched.size - 8]
}
