// The state of the board, including which screen is showing, and what the trainee can do to it.
// view.stet draws it, and says which key does what.
import ./aim { Aim }
import ./card
import ./cut { Cut, length_step, lift_step, max_length, max_tilt, tilt_step }
import ./hair { Hair }
import ./haircut { Haircut, NotCut }
import ./head { Section }
import ./lesson { Lesson }
import ./suggestion { Suggestion }
import ./target { Target, Verdict }

const first_hold = Cut { section: :nape, length: 100 }

// What the board asks before it gives up steps.
pub type Question = undo(Cut) | new_head

pub type Screen = board | asking(Question) | card(List<Text>) | help

pub type App {
  pub readonly aim: Aim,
  // What the board opened with, which changing the target comes back around to.
  first_aim: Aim,
  pub readonly target: Target?,
  pub readonly work: Haircut,
  // The cut that the scissors would make now.
  pub readonly hold: Cut,
  // Why the last key did nothing. The next key clears it.
  pub notice: Text = "",
  pub screen: Screen = :board,
  // The steps that the lesson was opened with, until the trainee agrees to lose any of them.
  pub readonly protected_steps: List<Cut>,
}
  // The board's own steps meet the rules for a file's, so none that's saved is rejected for its
  // cut.
  claim @hold.can_be_held() and @work.could_be_made_by_keys()

  // The hair is judged against the style that's named.
  claim @target?.goal.steps == @aim.steps()

  // No step that the lesson was opened with is removed until she says yes.
  claim @work.steps.starts_with(@protected_steps)
  claim every method except [confirm_undo, start_over] { @protected_steps == old @protected_steps }

  // Lifting hair, dropping it or changing the target leaves the haircut as it is.
  claim every method except [snip, undo, confirm_undo, start_over] {
    @work.hair == old @work.hair and @work.steps == old @work.steps
  }

// The board opens with the lesson's cuts made, and the last one held.
pub fn App.new(aim: Aim, so_far: Lesson = Lesson.empty()) -> App {
  claim result.aim == aim and result.work == so_far.haircut
  claim result.protected_steps == so_far.haircut.steps

  work = so_far.haircut
  App {
    aim,
    first_aim: aim,
    target: aim.target(),
    work,
    hold: work.steps.last() else first_hold,
    protected_steps: work.steps,
  }
}

pub fn App.verdict(self, section: Section) -> Verdict? { @target?.judge(@work.hair, section) }

pub fn App.suggestion(self) -> Suggestion? { suggestion.next(@work, @target) }

// The hair stays as it is, to be judged against the new target.
pub fn App.next_style(edit self) {
  @aim = @aim.next(@first_aim)
  @target = @aim.target()
}

// The lift and the line stay as they are, since neighboring sections are often cut alike.
pub fn App.choose(edit self, section: Section) {
  view = if @hold.view.can_hold(section) { @hold.view } else { @hold.view.other() }
  @hold = Cut { ..@hold, section, view }
}

// This only sets the cut up. The trainee looks at it, and makes it herself.
pub fn App.hold_suggestion(edit self) {
  // Turning the head would make it a different cut, which might overcut.
  claim @hold == (suggestion.next(@work, @target)?.step else old @hold)

  if @suggestion() is some(suggested) { @hold = suggested.step }
}

pub fn App.choose_next(edit self, steps: Int) {
  @choose(Section.all[(Int(@hold.section) + steps).floor_mod(Section.all.size)])
}

pub fn App.turn_head(edit self) {
  turned = @hold.view.other()
  if turned.can_hold(@hold.section) {
    @hold.view = turned
  } else {
    @notice.add("The fringe can't be seen from the back.")
  }
}

// These three stop at the ends of their ranges.
pub fn App.lift(edit self, steps: Int) {
  @hold.lift = (@hold.lift + steps * lift_step).clamp(0, 180)
}

pub fn App.slide_line(edit self, steps: Int) {
  @hold.length = (@hold.length + steps * length_step).clamp(length_step, max_length)
}

pub fn App.tilt_line(edit self, steps: Int) {
  @hold.tilt = (@hold.tilt + steps * tilt_step).clamp(-max_tilt, max_tilt)
}

pub fn App.snip(edit self) {
  claim @work.hair == (old @work.hair).after(old @hold)
  claim @work.steps == old @work.steps + if @work.hair == old @work.hair { [] } else { [old @hold] }

  // A refused cut changes neither the hair nor the card, and stays held so that it can be
  // corrected.
  claim if (old @hold).refusal() is not none {
    @work.hair == old @work.hair and @work.steps == old @work.steps
  }

  claim @hold == old @hold

  @work.add(@hold) catch reason { @notice = notice_for(reason) }
}

table notice_for(reason: NotCut) -> Str {
  :refused(:unseen_lift) => "Not cut: turn the head to see the lift."
  :refused(:too_steep)   => "Not cut: the line is too steep."
  :nothing_came_off      => "The scissors missed: no hair crosses the line."
}

// The cut that's taken back is held again, so that it can be corrected.
pub fn App.undo(edit self) {
  // It asks about a protected step, and never about one that she has made since.
  claim if (old @work.steps).last() is some(last) and old @work.steps == @protected_steps {
    @screen == :asking(:undo(last)) and @work.steps == old @work.steps
  } else {
    @screen == old @screen and @work.steps == (old @work.steps)[..max(old @work.steps.size - 1, 0)]
  }

  if @work.steps.size == @protected_steps.size and @work.steps.last() is some(last) {
    @screen = :asking(:undo(last))
  } else if @work.undo() is some(step) {
    @hold = step
  } else {
    @notice = "There's no cut to undo."
  }
}

// One yes covers all of the lesson's steps.
pub fn App.confirm_undo(edit self) {
  claim @work.steps == (old @work.steps)[..max(old @work.steps.size - 1, 0)]
  claim @protected_steps.is_empty()

  @protected_steps = []
  @screen = :board
  @undo()
}

pub fn App.start_over(edit self) {
  claim @work.hair == Hair.uncut() and @work.steps.is_empty() and @aim == old @aim

  @work = Haircut.new([])
  @protected_steps = []
  @hold = first_hold
  @screen = :board
}

pub fn App.card(self) -> List<Text> { card.lines(@aim.title(), @work, @target) }
