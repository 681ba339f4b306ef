// These tests run the real main on a simulated machine, with a disk and a terminal.
import extra/tui
import server/scenarios {
  CommandResult, HostProcess, becomes_true, read_file, run_command, start_command, write_file,
}
import ./main
import ./practice { edited_pixie_text, pixie, pixie_text }
import ./pupil

with scenarios

const pixie_file = "styles/House pixie.txt"

fn with_pixie(scene: fn()) {
  scenarios.run(main.main, autostart: false, files: [(pixie_file, pixie_text)], scene)
}

fn screen(board: HostProcess) -> Text {
  var pane = tui.Pane.new(80, 24, 0)
  _ = pane.push(board.terminal_output().bytes)
  pane.frame(0).text()
}

// Types the keys, and waits for the screen to show the text.
fn press(board: HostProcess, keys: Str, expected: Str) {
  board.type_text(keys)
  expect becomes_true(1s, () => screen(board).contains(expected))
}

fn open_board(arguments: Str) -> HostProcess {
  board = start_command(arguments, has_piped_output: true, has_terminal: true)
  press(board, "", "Holding:")
  board
}

fn exit_code_after(board: HostProcess, keys: Str) -> Int? {
  board.type_text(keys)
  board.wait_for_exit(1s)
}

test "following a file's target gives the trainer's card, even if it was edited by hand" {
  with_pixie(() => {
    trainers = run_command("--target '{pixie_file}' --card")
    expect trainers.exit_code == 0 and pupil.cuts_on(trainers.stdout) == pixie
    expect trainers.stdout.starts_with("TEACHING CARD: House pixie, 3 steps\n")

    write_file(pixie_file, each(pixie_text, edited_pixie_text))
    expect run_command("--target '{pixie_file}' --card") == trainers
    board = open_board("--target '{pixie_file}'")
    press(board, "s\r".repeat(3), "Every section matches")
    expect exit_code_after(board, "q") == 0 and board.stdout() == trainers.stdout
  })
}

test "a bad line is reported with what to correct, and its file is left as it was" {
  with_pixie(() => {
    option = each("--target", "--lesson")
    for (line, reason) in [
      ("Crown, side view: lift 0°, line at 16.0 cm, tilt -75°", "this line is too steep"),
      ("Crown, back view: lift 45°, line at 6.5 cm, tilt 0°", "this lift can't be seen"),
      ("Fringe, back view: lift 0°, line at 9.5 cm, tilt 0°", "the fringe can't be held"),
      ("Crown, side view: lift 50°, line at 6.5 cm, tilt 0°", "this lift can't be held"),
      ("Crown, side view: lift 45°, line at 6.3 cm, tilt 0°", "this line can't be held"),
      ("Back, side view: lift 90°, line at 8.0 cm, tilt 0°", "this step takes nothing off"),
      ("Temple, side view", "this isn't a step"),
    ] {
      contents = "{pixie_text}\n{line}\n"
      write_file(pixie_file, contents)
      ended = run_command("{option} '{pixie_file}'", has_terminal: true)
      expect ended.exit_code == 1 and read_file(pixie_file) == contents
      expect (ended.stdout + ended.stderr).starts_with("haircut: {pixie_file}, line 5: {reason}")
    }
  })
}

fn failure(exit_code: Int, message: Str) -> CommandResult {
  CommandResult { exit_code, stderr: "haircut: {message}\n" }
}

test "a target needs a file with steps, and no --style" {
  with_pixie(() => {
    write_file("blank.txt", "\r\n")
    expect run_command("--target blank.txt")
      == failure(1, "blank.txt: a target needs at least one step")
    expect run_command("--target gone.txt") == failure(1, "gone.txt: no such file or folder")
    expect run_command("--target styles --card").exit_code == 1
    expect run_command("--target '{pixie_file}' --style {each("bob", "none")}").exit_code == 2
  })
}

test "a lesson opens with its cuts made and the last one held, and u goes back through them" {
  with_pixie(() => {
    board = open_board("--lesson '{pixie_file}' --style crop")
    lines = pixie_text.lines()
    press(board, "", "Holding:   {lines[2]}")
    press(board, "", "Nape +1.2 cm")
    press(board, "uu", "Holding:   {lines[1]}")
    press(board, "u", "Holding:   {lines[0]}")
    press(board, "u", "There's no cut to undo.")
  })
}

test "--card marks a lesson as q would, and leaves its file as it was" {
  with_pixie(() => {
    marked = run_command("--lesson '{pixie_file}' --card")
    expect marked.exit_code == 0
      and marked.stdout.starts_with("TEACHING CARD: Blunt bob, 3 steps\n")
    amounts = marked.stdout.lines().filter_map(line => line.cut_text("it overcuts by ").1)
    expect amounts == ["5.8 cm.", "10.0 cm.", "12.0 cm."]

    board = open_board("--lesson '{pixie_file}'")
    expect exit_code_after(board, "q") == 0 and board.stdout() == marked.stdout

    as_crop = run_command("--lesson '{pixie_file}' --card --style crop").stdout
    expect not as_crop.contains("Don't copy") and as_crop.contains("Nape        too long by 1.2 cm")
    unjudged = run_command("--lesson '{pixie_file}' --card --style none").stdout
    expect unjudged.starts_with("TEACHING CARD: No target, 3 steps\n")
    expect read_file(pixie_file) == pixie_text
  })
}

test "a lesson has to be readable, and for --card it has to be there" {
  with_pixie(() => {
    expect run_command("--lesson styles") == failure(1, "styles: it's a folder")
    expect run_command("--lesson gone.txt --card") == failure(1, "gone.txt: no such file or folder")
    write_file("empty.txt", "")
    expect run_command("--lesson empty.txt --card") == CommandResult { exit_code: 0 }
  })
}
