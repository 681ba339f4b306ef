// Types keys on the board with no terminal and no files, and reads its screen. Unless a test says
// otherwise, it starts from a new head, with the blunt bob as its target.
import extra/term_ui as ui
import extra/tui
import ./aim { Aim }
import ./app { App }
import ./drawing { Glyph, glyphs }
import ./keyboard { down, left, page_down, up }
import ./lesson
import ./lesson_file { FileStatus }
import ./view

pub fn draw(edit session: ui.Session, edit app: App, file: FileStatus? = none) -> tui.Frame {
  session.render((edit provider) => with ui.View = edit provider { view.show(edit app, file) })
}

pub fn render(edit session: ui.Session, edit app: App, file: FileStatus? = none) -> Text {
  draw(edit session, edit app, file).text()
}

// The state and the screen after these keys are typed on a standard terminal.
pub fn typed(keys: Str, aim: Aim = :built_in(:bob)) -> (App, Text) {
  var app = App.new(aim), session = ui.Session.new((80, 24))
  session.send_keys(keys)
  screen = render(edit session, edit app)
  (app, screen)
}

pub fn app_after(keys: Str) -> App { typed(keys).0 }

pub fn screen_after(keys: Str) -> Text { typed(keys).1 }

// The row below the one that says what's held.
pub fn suggested_row(screen: Str) -> Text {
  rows = screen.lines()
  holding = rows.find_where(row => row.starts_with("Holding:")) else panic("nothing is held")
  rows[holding + 1].trim_end()
}

// What's inside each of the boxes along the top of the screen.
pub fn panels(frame: tui.Frame) -> List<List<List<Glyph>>> {
  screen = glyphs(frame)
  bottom = screen.find_where(row => row[0].char is '╰' | '└') else panic("there are no boxes")
  var found = List<List<List<Glyph>>>(), start = 0
  for column, glyph in screen[bottom] {
    if glyph.char is '╰' | '└' { start = column + 1 }
    if glyph.char is '╯' | '┘' {
      found.push(screen[1..bottom].map(row => copy row[start..column]))
    }
  }

  found
}

// Some of these are several keys, so that a short list of them gets somewhere.
pub table Move | keys: Text {
  cut          | "\r"
  follow       | "s\r"
  suggested    | "s"
  next_section | "\t"
  fringe       | "4"
  right_side   | "7"
  left_top     | "6"
  turn         | "v"
  raise        | up.repeat(3)
  lower        | down
  shorter      | left
  longer       | page_down
  tilt         | ",,,"
  tilt_back    | "."
  undo         | "u"
  next_style   | "t"
  new_head     | "ny"
}

pub type Moves = List<Move> where it.size <= 24

// Wherever this leaves the hair, it's a style that a trainer could have saved.
pub fn invented(moves: Moves) -> Aim {
  steps = app_after(moves.map(move => move.keys + "\r").join("")).work.steps
  :from_file("Invented", lesson.parse(lesson.text(steps)))
}
