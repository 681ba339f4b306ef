// Reads a target's file or a lesson's, and says what's wrong with one that can't be used.
import cli
import io
import ./aim { Aim }
import ./lesson { Lesson }

// Why a file can't be used. The message begins with its name.
pub data BadFile { message: Text }

// Returns none for a file that may be missing, and is.
pub fn contents(file: cli.File, may_be_missing: Bool) -> List<u8>? {
  io.read(file.path()) catch e {
    if e.reason is :missing and may_be_missing { return none }
    fail BadFile { message: e.unquoted() }
  }
}

// A missing file has no steps.
pub fn steps_in(file: cli.File, found: [u8]?) -> Lesson {
  lesson.parse(found else []) catch bad {
    fail BadFile { message: "{file.text()}, line {bad.number}: {bad.problem.reason}" }
  }
}

pub fn target(file: cli.File) -> Aim {
  taught = steps_in(file, contents(file, may_be_missing: false))
  if taught.haircut.steps.is_empty() {
    fail BadFile { message: "{file.text()}: a target needs at least one step" }
  }

  :from_file(aim.title_of(file.setting().path_text()), taught)
}
