type Action = cut(Cut) | undo
type Actions = List<Action> where it.size <= 12

test "a haircut agrees with a stack of the heads that it has been" (actions: Actions) {
  var haircut = Haircut.new([]), heads: List<Hair> = [Hair.uncut()]
  for action in actions {
    match action {
      :cut(cut) => if haircut.add(cut) { heads.push(heads[heads.size - 1].after(cut)) }
      :undo => if haircut.undo() is not none { _ = heads.pop() }
    }

    expect heads.last() == haircut.hair and haircut.steps.size == heads.size - 1
  }
}

test "a cut that misses isn't a step" {
  var haircut = Haircut.new([])
  expect not haircut.add(Cut { section: :nape, length: 300 })
  expect haircut.undo() is none
}
