// The keys that hold a section, place the line and cut.
import server/scenarios
import ../cut { Cut }
import ../hair { Hair }
import ../hairstyle { Hairstyle }
import ../keyboard {
  down, keys_to_hold, left, page_down, page_up, right, shift_left, shift_right, shift_tab, up,
}
import ../machine { exit_code_after, on_empty_disk, open_board, press }
import ../pupil
import ../typing { app_after, screen_after }

test "the keys choose a section, lift it and place the line" {
  hold = app_after("5v{up}{up}{up}{down}{left}{left}{right}{page_up},,,.").hold
  expect hold == Cut { section: :left_side, view: :back, lift: 30, length: 65, tilt: 10 }
}

test "Tab goes around the sections" {
  expect app_after("\t\t").hold.section == :crown
  expect app_after(shift_tab).hold.section == :right_top
  expect app_after("8\t").hold.section == :nape
}

test "choosing another section keeps the lift and the line" {
  expect app_after("v{up}{left},{each("3", "\t\t")}").hold
    == Cut { section: :crown, view: :back, lift: 15, length: 95, tilt: 5 }
}

test "v turns the head back again, and Shift moves the line further" {
  expect app_after("vv").hold.view == :side
  expect app_after(shift_right).hold.length == 130 and app_after(shift_left).hold.length == 70
}

test "the fringe is only cut from the side" {
  expect app_after("v4").hold.view == :side
  expect app_after("4v").hold.view == :side and screen_after("4v").contains("can't be seen")
}

test "the lift and the line stop at the ends of their ranges" {
  expect app_after(up.repeat(14) + page_down.repeat(9) + ",".repeat(17)).hold
    == Cut { section: :nape, lift: 180, length: 320, tilt: 75 }
  expect app_after(down + page_up.repeat(5) + ".".repeat(17)).hold
    == Cut { section: :nape, lift: 0, length: 5, tilt: -75 }
}

test "each of a trainer's steps can be set by hand" {
  for step in each(Hairstyle.all).steps() { expect app_after(keys_to_hold(step)).hold == step }
}

test "only Enter changes the hair" {
  keys = "2{up.repeat(6)}{page_up}"
  expect app_after(keys + down.repeat(6) + "v3,").work.hair == Hair.uncut()
  expect app_after(keys + "\r").work.hair
    == Hair.uncut().after(Cut { section: :back, lift: 90, length: 70 })
}

test "a cut that misses says so until the next key" {
  expect not screen_after("\r").contains("missed")
  expect screen_after("\r\r").contains("The scissors missed")
  expect not screen_after("\r\r{up}").contains("missed")
}

test "README.md's first lesson runs as shown" with scenarios {
  on_empty_disk(() => {
    board = open_board("--style stacked")
    holding = "Holding:   Back, side view: lift 45°, line at 6.5 cm, tilt 0°"
    press(board, "2{up.repeat(3)}{left.repeat(7)}", holding)
    press(board, "\r", "Back ✓")
    expect exit_code_after(board, "q") == 0

    card = board.stdout()
    expect card.starts_with("TEACHING CARD: Stacked bob, 1 step\n")
    expect pupil.cuts_on(card) == [Cut { section: :back, lift: 45, length: 65 }]
    expect card.lines().last_items(8) == [
      "Nape        too long by 11.3 cm",
      "Back        matches",
      "Crown       too long by 12.8 cm",
      "Fringe      too long by 4.8 cm",
      "Left side   too long by 8.1 cm",
      "Left top    too long by 8.3 cm",
      "Right side  too long by 8.1 cm",
      "Right top   too long by 8.3 cm",
    ]
  })
}
