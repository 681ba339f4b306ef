// Runs the real main on a simulated machine, with a disk and a terminal.
import extra/tui
import server/scenarios { CommandResult, HostProcess, becomes_true, start_command }
import ./main
import ./practice { pixie_text }

pub const pixie_file = "styles/House pixie.txt"

// The bob's first three steps, which `s` and Enter make, as a file has them.
pub const nape_line = "Nape, back view: lift 0°, line at 8.0 cm, tilt 0°\n"
pub const back_line = "Back, back view: lift 0°, line at 13.5 cm, tilt 0°\n"
pub const crown_line = "Crown, back view: lift 0°, line at 21.0 cm, tilt 0°\n"

pub const changed_reason = "the file was changed by something else"
pub const undo_question = "Take this step out of the file?"

pub fn on_empty_disk(scene: fn()) { scenarios.run(main.main, autostart: false, scene) }

// The disk has only the pixie's file.
pub fn with_pixie(scene: fn()) {
  scenarios.run(main.main, autostart: false, files: [(pixie_file, pixie_text)], scene)
}

pub fn open_board(arguments: Str) -> HostProcess {
  board = start_command(arguments, has_piped_output: true, has_terminal: true)
  press(board, "", "Holding:")
  board
}

pub fn screen(board: HostProcess) -> Text {
  var pane = tui.Pane.new(80, 24, 0)
  _ = pane.push(board.terminal_output().bytes)
  pane.frame(0).text()
}

pub fn bottom_row(board: HostProcess) -> Text { screen(board).lines()[23].trim_end() }

// Types the keys, and waits for the screen to show the text.
pub fn press(board: HostProcess, keys: Str, expected: Str) {
  board.type_text(keys)
  expect becomes_true(1s, () => screen(board).contains(expected))
}

pub fn exit_code_after(board: HostProcess, keys: Str) -> Int? {
  board.type_text(keys)
  board.wait_for_exit(1s)
}

pub fn failure(exit_code: Int, message: Str) -> CommandResult {
  CommandResult { exit_code, stderr: "haircut: {message}\n" }
}
