type Action = cut(Cut) | undo
type Actions = List<Action> where it.size <= 12

test "a haircut agrees with a stack of the heads that it has been" (actions: Actions) {
  var haircut = Haircut.new([]), heads: List<Hair> = [Hair.uncut()]
  for action in actions {
    match action {
      :cut(cut) => {
        haircut.add(cut)
        heads.push(heads[heads.size - 1].after(cut))
      } catch _ {}
      :undo => if haircut.undo() is not none { _ = heads.pop() }
    }

    expect heads.last() == haircut.hair and haircut.steps.size == heads.size - 1
  }
}

test "a cut that misses or is refused isn't a step, and says which" {
  var haircut = Haircut.new([])
  expect haircut.add(Cut { section: :nape, length: 300 }) fails :nothing_came_off
  expect haircut.add(Cut { section: :crown, length: 160, tilt: -75 }) fails :refused(:too_steep)
  expect haircut.add(Cut { section: :left_side, lift: 90, length: 50 }) fails :refused(:unseen_lift)
  expect haircut.undo() is none
}
