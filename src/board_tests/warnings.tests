// The warnings and refusals: an overcut, an unseen lift, a steep line and a line that misses hair.
import server/scenarios { run_command, write_file }
import ../aim { Aim }
import ../cut { Cut }
import ../hair { Hair }
import ../head { Section, roots }
import ../keyboard { keys_to_hold, left, page_up, right, steep_hold, up }
import ../lesson
import ../machine { on_empty_disk, open_board, press, screen }
import ../plane
import ../true_board { expect_true_boards, missed_warning, steep_warning, unseen_warning }
import ../typing { Move, app_after, screen_after, typed }

const unseen_notice = "Not cut: turn the head to see the lift."
const steep_notice = "Not cut: the line is too steep."
const missed_row = Cut { section: :fringe, length: 30 }

// An overcut

test "there's a warning before an overcut, and no suggestion there after it" {
  expect not screen_after(left.repeat(4)).contains("Careful")
  expect screen_after(left.repeat(5)).contains("this cut would leave hair 0.5 cm shorter")

  // This leaves one side of the nape too short, and the other too long.
  overcut = "v,,,,\r"
  expect screen_after(overcut).contains("Cut no more here.")
  expect screen_after(overcut).contains("Suggested: Back")
  expect screen_after(overcut + "s\r".repeat(7)).contains("Nothing more to cut")
}

test "the warning before an overcut stays up after a key that does nothing" {
  screen = screen_after("4{left}{left}v")
  expect screen.contains("The fringe can't be seen from the back.")
  expect screen.contains("this cut would leave hair 0.5 cm shorter")
}

// A lift that can't be seen

test "a lift that can't be seen asks for the other view, and Enter cuts nothing" {
  lift = up.repeat(each(15, 90, 165) / 15)
  expect screen_after("5{lift}").contains(unseen_warning)
  expect not screen_after("5v{lift}").contains(unseen_warning)
  expect app_after("5{lift}\r").work.hair == Hair.uncut()
}

test "hair that's held straight up can be cut in either view" {
  expect screen_after("5{up.repeat(12)}\r").contains("Left side is overcut by 9.1 cm.")
  expect app_after("5v{up.repeat(12)}\r").work.steps.size == 1
}

test "hair that's lifted toward the viewer isn't cut until the head is turned" {
  keys = "tt2v{up.repeat(3)}{left.repeat(7)}"
  (refused, screen) = typed(keys + "\r")
  expect refused.work.steps.is_empty() and screen.contains("2 Back +13.1 cm")
  expect screen.contains(unseen_notice) and screen_after(keys).contains(unseen_warning)
  expect refused.hold == Cut { section: :back, view: :back, lift: 45, length: 65 }
  expect refused.hold.line() is none

  (turned, turned_screen) = typed(keys + "\rv\r")
  expect turned_screen.contains("2 Back ✓") and turned.work.steps.size == 1
  expect turned.card().any(line => line.ends_with("Look from the left side."))
}

test "in an overcut section, the warning stays and Enter says that the lift can't be seen" {
  keys = "{page_up}\rv{up}\r"
  screen = screen_after(keys)
  expect screen.contains("Nape is overcut by 1.0 cm. Cut no more here.")
  expect screen.contains(unseen_notice) and not screen.contains(unseen_warning)

  undone = app_after(keys + "u")
  expect undone.work.hair == Hair.uncut() and undone.work.steps.is_empty()
  expect undone.hold == Cut { section: :nape, length: 70 }
}

// A line that's too steep

test "a line that would meet the measured strand too soon isn't cut" {
  (refused, screen) = typed(steep_hold + "\r")
  expect refused.work.steps.is_empty() and screen.contains("3 Crown  +5.8 cm")
  expect screen.contains(steep_notice) and screen_after(steep_hold).contains(steep_warning)
  expect refused.hold == Cut { section: :crown, length: 160, tilt: -75 }
  expect refused.hold.line() is not none

  // Half a centimeter further out, the line clears the top of the head.
  expect screen_after(steep_hold + right).contains("Careful")
  measured = roots.find_where(root => root.at == Section.crown.measured_from())
    else panic("no measured strand")
  expect app_after(steep_hold + right + "\r").work.hair.lengths[measured] == 165
}

test "a line that meets the measured strand early, or grazes it, is refused in either view" {
  cut = each(
    Cut { section: :crown, length: 20, tilt: -45 },
    Cut { section: :crown, length: 25, tilt: -50 },  // This only grazes it.
    Cut { section: :left_top, view: :back, length: 160, tilt: 75 },
    Cut { section: :right_top, view: :back, length: 160, tilt: -75 },
  )
  (app, screen) = typed(each("", "tttt") + keys_to_hold(cut) + "\r")
  expect screen.contains(steep_warning) and screen.contains(steep_notice)
  expect app.work.hair == Hair.uncut() and app.work.steps.is_empty() and app.hold == cut
}

test "a steep line that ends the measured strand at its length is cut" {
  (style_keys, cut, by) = each(
    ("tttt", Cut { section: :crown, length: 20, tilt: -40 }, "5.7 cm"),
    ("", Cut { section: :left_top, view: :back, length: 160, tilt: -75 }, "5.0 cm"),
    ("", Cut { section: :right_top, view: :back, length: 160, tilt: 75 }, "5.0 cm"),
  )
  (app, screen) = typed(style_keys + keys_to_hold(cut) + "\r")
  expect app.work.steps == [cut] and screen.contains("{cut.section.title} is overcut by {by}.")
}

test "a line is too steep however short the hair is now, and Enter says so where it's overcut" {
  // The first cut leaves the measured strand half a centimeter long. The second line would meet it
  // at about three times that.
  keys = keys_to_hold(Cut { section: :crown, length: 5 }) + "\r{right.repeat(3)}{".".repeat(9)}\r"
  (app, screen) = typed(keys)
  expect app.hold == Cut { section: :crown, length: 20, tilt: -45 } and app.work.steps.size == 1
  expect screen.contains("Cut no more here.") and not screen.contains(steep_warning)
  expect screen.contains(steep_notice)
}

test "with no target, cuts are still refused, and s does nothing on a new head" {
  (app, screen) = typed(steep_hold + "s\r", :no_target)
  expect screen.contains(steep_warning) and screen.contains(steep_notice)
  expect app.work.steps.is_empty()
  expect typed("v{up}", :no_target).1.contains(unseen_warning)
}

// A line that misses hair

test "the board warns of a line that misses a row, and still makes the cut" {
  (cut, is_warned) = each(
    (missed_row, true),
    (Cut { ..missed_row, length: 35 }, true),
    (Cut { ..missed_row, length: 40 }, false),
    (Cut { ..missed_row, lift: 90 }, false),
    (Cut { section: :nape, view: :back, length: 15 }, true),
    (Cut { section: :nape, view: :back, length: 20 }, false),
  )
  expect typed(keys_to_hold(cut), :no_target).1.contains(missed_warning) == is_warned
  expect typed(keys_to_hold(cut) + "\r", :no_target).0.work.steps == [cut]
}

test "any hold is warned of just if it misses hair, however short the hair is now" (
  cut: Cut,
  is_made: Bool,
) {
  (app, screen) = typed(keys_to_hold(cut) + if is_made { "\r" } else { "" }, :no_target)
  expect screen.contains(missed_warning) == plane.leaves_hair_beyond(app.hold)
}

test "the card has the whole warning directly below the step's tilt" {
  rows = typed(keys_to_hold(missed_row) + "\rc", :no_target).1.lines().map(row => "{row}")
  tilt = rows.find_where(row => row.contains("square to the hair.")) else panic("there's no tilt")
  expect rows[tilt + 1].contains(missed_warning)
}

test "an overcut comes before a missed row on the board, and after it on the card" {
  screen = screen_after(keys_to_hold(missed_row))
  expect screen.contains("Careful: this cut would leave hair 6.5 cm shorter than the target.")
  expect not screen.contains(missed_warning)

  card = app_after(keys_to_hold(missed_row) + "\r").card().join("\n")
  (_, some(below)) = card.cut_text(missed_warning) else panic("the card doesn't warn")
  expect below.contains("× Don't copy this: it overcuts by 6.5 cm.")
}

test "a file's step may miss a row, and its board and its card say so" with scenarios {
  on_empty_disk(() => {
    warning = "The line misses some hair that grows beyond it."
    write_file("short.txt", "Fringe, side view: lift 0°, line at 3.0 cm, tilt 0°\n")
    board = open_board("--target short.txt")
    expect not screen(board).contains(warning)
    press(board, "s", warning)

    card = run_command("--target short.txt --card")
    expect card.exit_code == 0 and card.stdout.contains(warning)
    expect not card.stdout.contains("Don't copy this")
  })
}

// The next move after a warning

test "the board is true after any move from each of its warnings" {
  warned = each(
    "4{left}{left}",     // This would overcut.
    "4{left}{left}\r",   // This has.
    "5" + up.repeat(6),  // This lift can't be seen.
    steep_hold,          // This line is too steep.
  )
  expect_true_boards(:built_in(:bob), (80, 24), [warned, each(Move.all).keys])
}

test "the board is true after any move from a line that misses a row" {
  short_fringe = Aim.from_file("Short", lesson.parse(lesson.text([missed_row])))
  expect_true_boards(short_fringe, (80, 24), ["s", each(Move.all).keys])
}
