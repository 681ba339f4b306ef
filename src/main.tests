// These tests run the real main on a fake terminal. Time is simulated, so waiting takes no time.
import sockets { FakeSignals }
import system { FakeEnv, FakeLog, FakeStdin, FakeStdout }
import unix { FakeTerminal }

with Env = FakeEnv.new(),
  Log = FakeLog.new(),
  Signals = FakeSignals.new(),
  Stdin = FakeStdin { input: [], stays_open: true },
  Stdout, Console = FakeStdout.new(),
  Terminal = FakeTerminal.new()

test "q quits, and the terminal is put back" {
  // If the q were lost, the program would rightly keep running.
  run_as_written()
  Stdin.after(1s, "2")
  Stdin.after(2s, "q")
  expect main() == 0 and Terminal.mode is :normal
  expect Stdout.out.contains("Back, side view") and not Stdout.out.contains("TEACHING CARD")
}

test "quitting prints the card, even into a pipe" {
  run_as_written()
  Terminal.has_piped_output = each(false, true)
  Stdin.after(1s, "s\r")
  Stdin.after(2s, each("q", "cq"))
  expect main() == 0 and Stdout.out.contains("TEACHING CARD: Blunt bob, 1 step\n")
  expect Stdout.out.ends_with("Right top   too long by 5.8 cm\n")
}

test "Ctrl-C isn't a success, and prints no card" {
  run_as_written()
  Stdin.after(1s, "s\r\x03")
  expect main() == 130 and not Stdout.out.contains("TEACHING CARD")
}

test "the terminal is put back after SIGTERM" {
  run_as_written()  // If the signal were lost, the program would rightly keep running.
  Signals.after(1s, :term)
  _ = main()
  expect Terminal.mode is :normal and Signals.exit_signal == :term
}

test "it says so if there's no terminal" {
  Terminal.attached = false
  expect main() == 1 and Log.lines.any(line => line.contains("can't use the terminal"))
}

test "--style chooses the first target" {
  run_as_written()
  Env.arguments = ["--style", "crop"]
  Stdin.after(1s, "q")
  expect main() == 0 and Stdout.out.contains("Layered crop")
}

test "--card prints the trainer's card, with no terminal" {
  run_as_written()
  Terminal.attached = false
  Env.arguments = ["--style", "a-line", "--card"]
  expect main() == 0 and Stdout.out.starts_with("TEACHING CARD: A-line bob, 8 steps\n")
}

test "an unknown style is refused" {
  run_as_written()
  Env.arguments = ["--style", "mullet"]
  expect main() == 2 and Stdout.out.is_empty()
}

test "it says so if the card can't be printed" {
  run_as_written()
  Env.arguments = ["--card"]
  Stdout.lost = true
  expect main() == 1 and Log.lines.any(line => line.contains("can't print the card"))
}
