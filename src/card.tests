import ./hairstyle { Hairstyle }

const bob = Target.new(Hairstyle.bob.steps())

fn card_for(steps: [Cut]) -> List<Text> { lines("Bob", Haircut.new(steps), bob) }

// What's written beside the diagrams of the steps.
fn written_steps(card: [Text]) -> List<Text> {
  end = card.find("RESULT") else panic("the card has no result")
  card[4..end].filter_map(line => {
    chars = line.char_list()
    if chars.size > 30 { chars[30..].map(char => "{char}").join("") } else { none }
  })
}

test "the card gives each step in order, and marks one that overcuts" {
  card = card_for([
    Cut { section: :nape, view: :back, length: 75 },
    Cut { section: :right_top, lift: 15, length: 260, tilt: -10 },
    Cut { section: :left_side, length: 190, tilt: 5 },
  ])
  expect card[0] == "TEACHING CARD: Bob, 3 steps"
  expect written_steps(card) == [
    "STEP 1: Nape",
    "Look from the back.",
    "Comb it straight down.",
    "Cut at 7.5 cm,",
    "square to the hair.",
    "× Don't copy this: it overcuts by 0.5 cm.",
    "STEP 2: Right top",
    "Look from the right side.",
    "Lift it to 15°.",
    "Cut at 26.0 cm,",
    "tilted 10° clockwise.",
    "STEP 3: Left side",
    "Look from the left side.",
    "Comb it straight down.",
    "Cut at 19.0 cm,",
    "tilted 5° counterclockwise.",
  ]
}

test "the card ends with every section's verdict" {
  card = card_for([Cut { section: :nape, length: 75 }, Cut { section: :back, length: 135 }])
  expect card.last_items(8)[..3]
    == ["Nape        overcut by 0.5 cm", "Back        matches", "Crown       too long by 5.8 cm"]
}

test "a trainer's card fits the page, and has no mistakes" {
  steps = each(Hairstyle.all).steps()
  card = lines("Style", Haircut.new(steps), Target.new(steps))
  expect card.all(line => line.char_count() <= 78 and not line.contains("×"))
  expect card.count(line => line.contains("STEP")) == steps.size
  expect card.last_items(8).all(line => line.ends_with("matches"))
}

test "a card with no steps still shows the hair" {
  expect written_steps(card_for([])).is_empty()
  expect card_for([]).any(line => line.contains("From the back"))
}
