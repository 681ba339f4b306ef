// The teaching card: each step with its diagram, and then how the result compares with any target.
// It's plain text, so that it can be printed.
import extra/tui { Frame }
import ./cut { Camera, Cut }
import ./diagram
import ./hair { Hair, misses_hair }
import ./haircut { Haircut }
import ./head { Section }
import ./target { Target }
import ./words

const width = 78
const step_columns = 28
const step_rows = 10
const result_columns = width / 3
const result_rows = 16

pub fn lines(title: Str, work: Haircut, target: Target?) -> List<Text> {
  var card: List<Text> = [
    "TEACHING CARD: {title}, {work.steps.size.with_noun("step", "steps")}",
    "=".repeat(width),
    "Lift is from natural fall: 0° hangs, 90° is level and 180° is straight up.",
    "Lengths are from the root, along a strand near the middle of the section.",
  ]

  var hair = Hair.uncut()
  for at, step in work.steps {
    hair = hair.after(step)
    picture = diagram.step(hair, step, step_columns, step_rows)
    card.push("")
    card.append(beside(rows(picture), step_columns + 2, instructions(at + 1, step, target)))
  }

  card.extend(["", "RESULT", "-".repeat(width)])
  card.append(result_pictures(work.hair, target))
  for section in Section.all {
    verdict = target?.judge(work.hair, section) else continue
    card.push("{section.title.pad_end(12)}{words.verdict(verdict)}")
  }

  card
}

fn instructions(number: Int, step: Cut, target: Target?) -> List<Text> {
  var told: List<Text> = [
    "",
    "STEP {number}: {step.section.title}",
    "Look from the {viewpoint(step.camera())}.",
    if step.lift == 0 { "Comb it straight down." } else { "Lift it to {step.lift}°." },
    "Cut at {words.centimeters(step.length)},",
    words.tilt(step.tilt) + ".",
  ]

  // Someone else may follow this card, so it mustn't pass on a mistake unmarked.
  if misses_hair(step) { told.push(words.missed_hair) }
  if target?.judge(Hair.uncut().after(step), step.section) is some(:overcut(by)) {
    told.extend(["", "× Don't copy this: it overcuts by {words.centimeters(by)}."])
  }

  told
}

table viewpoint(camera: Camera) -> Str {
  :left  => "left side"
  :back  => "back"
  :right => "right side"
}

fn result_pictures(hair: Hair, target: Target?) -> List<Text> {
  var joined = List<Text>()
  for at, camera in Camera.all {
    picture = diagram.fallen(hair, target, camera, result_columns, result_rows)
    joined = beside(joined, at * result_columns, ["  From the {viewpoint(camera)}"] + rows(picture))
  }

  joined
}

fn rows(picture: Frame) -> List<Text> {
  picture.runs().map(runs => runs.map(run => run.text).join(""))
}

// Puts `right` at a column, next to `left`. Either may have more lines than the other.
fn beside(left: [Text], column: Size, right: [Text]) -> List<Text> {
  List.filled_by(max(left.size, right.size), row => {
    line = (left.get(row) else "").pad_end(column) + (right.get(row) else "")
    "{line.trim_end()}"
  })
}
