// Four cells by two, with a dot at each whole millimeter from 0 to 7.
fn small_sketch() -> Sketch {
  Sketch.new(4, 2, Bounds { low: vec2(0.0, 0.0), high: vec2(7.0, 7.0) })
}

fn rows(sketch: Sketch) -> List<Text> { sketch.frame().text().lines().map(line => "{line}") }

test "a stroke reaches the corners of its bounds" {
  var sketch = small_sketch()
  sketch.stroke(
    [vec2(0.0, 0.0), vec2(7.0, 0.0), vec2(7.0, 7.0), vec2(0.0, 7.0), vec2(0.0, 0.0)],
    :head,
  )
  expect rows(sketch) == ["⡏⠉⠉⢹", "⣇⣀⣀⣸"]
}

test "a higher layer covers a lower one, whichever is drawn first" {
  var sketch = small_sketch()
  sketch.plot(vec2(0.0, 7.0), :hair)
  sketch.plot(vec2(1.0, 7.0), :scissors)
  sketch.plot(vec2(0.0, 6.0), :hair)
  sketch.mark(vec2(2.0, 7.0), '1', :head)
  sketch.plot(vec2(2.0, 7.0), :scissors)
  expect rows(sketch)[0] == "⠈1"
}

test "inks on one layer share a cell, in the later one's color" {
  var sketch = small_sketch()
  sketch.plot(vec2(0.0, 7.0), :hair)
  sketch.plot(vec2(1.0, 7.0), :hair_end)
  sketch.plot(vec2(0.0, 6.0), :hair)
  expect rows(sketch)[0] == "⠋" and sketch.frame().runs()[0][0].style == Ink.hair_end.style
}

test "what's outside the sketch is left out" {
  var sketch = small_sketch()
  sketch.stroke([vec2(-1.0, -20.0), vec2(-1.0, 8.0), vec2(8.0, 8.0), vec2(8.0, -1.0)], :head)
  expect sketch.frame().text().is_blank()
}

test "a sketch can have no room" {
  var sketch =
    Sketch.new(each(0, 1), each(0, 1), Bounds { low: vec2(-9.0, -9.0), high: vec2(9.0, 9.0) })
  sketch.stroke(arc(vec2(0.0, 0.0), vec2(9.0, 9.0), 0, 360), :head)
  expect sketch.frame().text().is_blank() == sketch.cells.is_empty()
}

test "the colors are the ones that README.md explains" {
  expect Ink.overcut.style.color == :red and Ink.goal.style.color == :green
  expect Ink.scissors.style.color == :magenta and Ink.held.style.color == :cyan
}
