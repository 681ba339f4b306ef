// Which files the board accepts, and what it says of the others.
import server/scenarios { CommandResult, read_file, run_command, write_file }
import ../machine { failure, nape_line, on_empty_disk, pixie_file, with_pixie }
import ../practice { pixie_text }

with scenarios

test "a mistake in the options is reported first, then the target's, and then the lesson's" {
  on_empty_disk(() => {
    write_file("bad.txt", "Temple\n")
    write_file("mine.txt", "\nnape, side view: lift 0°, line at 8.0 cm, tilt 0°\n")
    options = run_command("--lesson mine.txt --target bad.txt --card --style bob")
    expect options.exit_code == 2 and options.stdout == "" and not options.stderr.contains(".txt")
    expect options.stderr.contains("--style and --target can't be used together")

    wording = "Word it like \"Nape, side view: lift 45°, line at 3.5 cm, tilt +10°\"."
    expect run_command("--lesson mine.txt --target bad.txt --card")
      == failure(1, "bad.txt, line 1: this isn't a step. {wording}")

    sections = "Nape, Back, Crown, Fringe, Left side, Left top, Right side or Right top"
    expect run_command("--lesson mine.txt --card")
      == failure(1, "mine.txt, line 2: this isn't a step. Its section has to be {sections}.")
  })
}

test "a target needs a file with steps, and no --style" {
  with_pixie(() => {
    write_file("blank.txt", "\r\n")
    expect run_command("--target blank.txt")
      == failure(1, "blank.txt: a target needs at least one step")
    expect run_command("--target gone.txt") == failure(1, "gone.txt: no such file or folder")
    expect run_command("--target styles --card").exit_code == 1
    expect run_command("--target '{pixie_file}' --style {each("bob", "none")}").exit_code == 2
  })
}

test "a lesson has to be readable, and for --card it has to be there" {
  with_pixie(() => {
    expect run_command("--lesson styles") == failure(1, "styles: it's a folder")
    expect run_command("--lesson gone.txt --card") == failure(1, "gone.txt: no such file or folder")
    write_file("empty.txt", "")
    expect run_command("--lesson empty.txt --card") == CommandResult { exit_code: 0 }
  })
}

test "a bad line is reported with what to correct, and its file is left as it was" {
  with_pixie(() => {
    option = each("--target", "--lesson")
    for (line, reason) in [
      ("Crown, side view: lift 0°, line at 16.0 cm, tilt -75°", "this line is too steep"),
      ("Crown, back view: lift 45°, line at 6.5 cm, tilt 0°", "this lift can't be seen"),
      ("Fringe, back view: lift 0°, line at 9.5 cm, tilt 0°", "the fringe can't be held"),
      ("Crown, side view: lift 50°, line at 6.5 cm, tilt 0°", "this lift can't be held"),
      ("Crown, side view: lift 45°, line at 6.3 cm, tilt 0°", "this line can't be held"),
      ("Back, side view: lift 90°, line at 8.0 cm, tilt 0°", "this step takes nothing off"),
      ("Temple, side view", "this isn't a step"),
    ] {
      contents = "{pixie_text}\n{line}\n"
      write_file(pixie_file, contents)
      ended = run_command("{option} '{pixie_file}'", has_terminal: true)
      expect ended.exit_code == 1 and read_file(pixie_file) == contents
      expect (ended.stdout + ended.stderr).starts_with("haircut: {pixie_file}, line 5: {reason}")
    }
  })
}

test "text after a good tilt is reported as that, and a bad tilt still is too" {
  on_empty_disk(() => {
    more = "there's more after the tilt, which may be invisible. End the line there."
    bad_tilt = "this tilt can't be held. Use -75° to +75°, in steps of 5°."
    start = "Right side, back view: lift 90°, line at 5.0 cm, tilt "
    for (ending, reason) in [
      ("+15° (mirror)", more),
      ("15 (mirror)", more),
      ("+15°\u{a0}", more),
      ("+15°\r{nape_line.trim()}", more),
      ("+80°", bad_tilt),
      ("+15.5°", bad_tilt),
    ] {
      write_file("own.txt", "{start}{ending}\n")
      expect run_command("--target own.txt --card") == failure(1, "own.txt, line 1: {reason}")
    }

    write_file("own.txt", "{start}+15°  \n")
    expect run_command("--target own.txt --card").exit_code == 0
  })
}

test "a file that's cut short is accepted if what's left is a good step" {
  on_empty_disk(() => {
    start = "Nape, back view: lift 0°, line at 8.0 cm, tilt -"
    write_file("own.txt", "{start}5")
    card = run_command("--target own.txt --card")
    expect card.exit_code == 0 and card.stdout.contains("tilted 5° clockwise.")

    write_file("own.txt", start)
    expect run_command("--target own.txt --card")
      == failure(1, "own.txt, line 1: this tilt can't be held. Use -75° to +75°, in steps of 5°.")
  })
}
