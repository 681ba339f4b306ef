// These tests run the real main on a fake terminal. Time is simulated, so waiting takes no time.
// Those that need a disk are in board_tests/.
import sockets { FakeSignals }
import system { FakeEnv, FakeLog, FakeStdin, FakeStdout }
import unix { FakeTerminal }
import ./cut { Cut }
import ./haircut { Haircut }
import ./hairstyle { Hairstyle }
import ./keyboard { ctrl_c, left, steep_hold, up }
import ./pupil
import ./target { Target }

with Env = FakeEnv.new(),
  Log = FakeLog.new(),
  Signals = FakeSignals.new(),
  Stdin = FakeStdin { input: [], stays_open: true },
  Stdout, Console = FakeStdout.new(),
  Terminal = FakeTerminal.new()

test "q quits, and the terminal is put back" {
  // If the q were lost, the program would rightly keep running.
  run_as_written()
  Stdin.after(1s, "2")
  Stdin.after(2s, "q")
  expect main() == 0 and Terminal.mode is :normal
  expect Stdout.out.contains("Back, side view") and not Stdout.out.contains("TEACHING CARD")
}

test "quitting prints the card, even into a pipe" {
  run_as_written()
  Terminal.has_piped_output = each(false, true)
  Stdin.after(1s, "s\r")
  Stdin.after(2s, each("q", "cq"))
  expect main() == 0 and Stdout.out.contains("TEACHING CARD: Blunt bob, 1 step\n")
  expect Stdout.out.ends_with("Right top   too long by 5.8 cm\n")
}

test "a refused cut puts nothing on the card" {
  run_as_written()
  unseen_lift = "v{up}"
  Stdin.after(1s, "{each(unseen_lift, steep_hold)}\r")
  Stdin.after(2s, "q")
  expect main() == 0 and not Stdout.out.contains("TEACHING CARD")
  expect Stdout.out.contains("cut:")  // The notice is drawn a word at a time.
}

test "Ctrl-C isn't a success, and prints no card" {
  run_as_written()
  Stdin.after(1s, "s\r{each("", "?")}{ctrl_c}")
  expect main() == 130 and not Stdout.out.contains("TEACHING CARD")
}

test "the terminal is put back after SIGTERM" {
  run_as_written()  // If the signal were lost, the program would rightly keep running.
  Signals.after(1s, :term)
  _ = main()
  expect Terminal.mode is :normal and Signals.exit_signal == :term
}

test "it says so if there's no terminal" {
  Terminal.attached = false
  expect main() == 1 and Log.lines.any(line => line.contains("can't use the terminal"))
}

test "--style chooses the first target" {
  run_as_written()
  Env.arguments = ["--style", "crop"]
  Stdin.after(1s, "q")
  expect main() == 0 and Stdout.out.contains("Layered crop")
}

test "--card prints the trainer's card, with no terminal" {
  run_as_written()
  Terminal.attached = false
  Env.arguments = ["--style", each("a-line", "a_line"), "--card"]
  expect main() == 0 and Stdout.out.starts_with("TEACHING CARD: A-line bob, 8 steps\n")
}

test "an unknown style is refused" {
  run_as_written()
  Env.arguments = ["--style", "mullet"]
  expect main() == 2 and Stdout.out.is_empty()
}

test "it says so if the card can't be printed" {
  run_as_written()
  Env.arguments = ["--card"]
  Stdout.lost = true
  expect main() == 1 and Log.lines.any(line => line.contains("can't print the card"))
}

test "the card that's printed has the cuts that she made and kept, and no others" {
  run_as_written()
  keys = [
    "2{up.repeat(6)}\r",
    "\r",  // This misses.
    "7v..{left}\r",
    "3v{up}\ru",  // This is undone.
    "4{up.repeat(5)},,,,,\r",
    "t",
  ]
  Stdin.after(1s, keys.join("") + "q")
  expect main() == 0

  made = [
    Cut { section: :back, lift: 90, length: 100 },
    Cut { section: :right_side, view: :back, lift: 90, length: 95, tilt: -10 },
    Cut { section: :fringe, lift: 180, length: 95, tilt: 15 },
  ]
  printed = Stdout.out.utf8_lossy()
  expect pupil.cuts_on(printed) == made

  expected = card.lines("A-line bob", Haircut.new(made), Target.new(Hairstyle.a_line.steps()))
  expect printed.ends_with(expected.join("\n") + "\n")
}

test "following a trainer's printed card gives her style" {
  run_as_written()
  style = each(Hairstyle.all)
  Env.arguments = ["--card", "--style", style.name.replace("_", "-")]
  expect main() == 0 and pupil.cuts_on(Stdout.out.utf8_lossy()) == style.steps()
}

test "--style none has no card of its own" {
  run_as_written()
  Env.arguments = ["--style", "none", "--card"]
  expect main() == 2 and Stdout.out.is_empty()
}

test "--style none opens the board with no target" {
  run_as_written()
  Env.arguments = ["--style", "none"]
  Stdin.after(1s, "\rq")
  expect main() == 0 and Stdout.out.contains("TEACHING CARD: No target, 1 step\n")
}

test "a trainer's card keeps her order, though the suggestions go from side to side" {
  run_as_written()
  Env.arguments = ["--style", "a-line", "--card"]
  expect main() == 0
  expect pupil.cuts_on(Stdout.out.utf8_lossy()).map(step => step.section)
    == [:nape, :back, :crown, :left_side, :left_top, :right_side, :right_top, :fringe]
}
