// The file that keeps the trainee's steps, which is saved whenever they change. `replace_own_file`
// says when a save may replace it.
import cli
import file_changes { Snapshot }
import io
import ./cut { Cut }
import ./lesson { Lesson }
import ./reading

pub type LessonFile {
  // Without --lesson there's none, and nothing is saved.
  file: cli.File? = none,
  pub readonly opened_with: Lesson = Lesson.empty(),
  // The steps that were read from the file, or that the last save tried to write.
  last_steps: List<Cut> = [],
  // The bytes that this board last read or wrote there.
  own_contents: List<u8>? = none,
  // What it began to write, until it knows whether that reached the file.
  in_doubt: List<u8>? = none,
  // Why the last save failed. Only one that succeeds clears it.
  save_failure: Text? = none,
}

// What the board shows of the file.
pub data FileStatus { name: Text, save_failure: Text? = none }

// This is kept outside the App, which is put back after a panic in the view. The App's steps then
// differ from `last_steps`, so the file is put back too.
pub shared port OpenLesson = LessonFile {
  status,
  is_last_tried,
  begin_save,
  end_save,
  is_own,
  begin_write,
  is_in_doubt,
  end_write,
}

pub fn open(given: cli.File?, may_be_missing: Bool) -> LessonFile {
  file = given else return LessonFile {}
  own_contents = reading.contents(file, may_be_missing)
  opened_with = reading.steps_in(file, own_contents)
  LessonFile { file, opened_with, last_steps: opened_with.haircut.steps, own_contents }
}

// A save that fails isn't repeated until the steps change again.
pub fn save_if_changed(steps: [Cut]) {
  if not OpenLesson.is_last_tried(steps) { save(steps) }
}

// Tries a failed save once more, and returns the reason if it fails again.
pub fn retry_failed_save(steps: [Cut]) -> Text? {
  if OpenLesson.status()?.save_failure is not none { save(steps) }
  OpenLesson.status()?.save_failure
}

// This finishes even if a signal is stopping the program.
fn save(steps: [Cut]) {
  file = OpenLesson.begin_save(steps) else return
  as_cleanup(() => replace_own_file(file.path(), lesson.text(steps))) catch e {
    return OpenLesson.end_save(failure: reason_for(e))
  }

  OpenLesson.end_save(failure: none)
}

fn reason_for(error: io.Error) -> Text {
  if error.reason is :changed { "the file was changed by something else" } else { error.unquoted() }
}

// The file is replaced all at once, and only if it's missing or holds what this board last read or
// wrote there. Otherwise this fails with `changed`.
fn replace_own_file(path: Path, contents: [u8]) {
  claim never uses files except [files.read, io.save, Snapshot.replace_if_unchanged]

  // A pipe or a device has no contents to lose, and reading one again could wait forever.
  if io.stat(path)?.kind is some(:pipe | :char_device) { return io.save(path, contents) }

  found = read_again(path)
  if found.bytes is some(had) and not OpenLesson.is_own(had) { fail io.error(path, :changed) }

  OpenLesson.begin_write(contents)
  found.replace_if_unchanged(path, contents) catch e {
    review_failed_write(path, e)
    fail e
  }

  OpenLesson.end_write(has_reached_file: true)
}

// A disk can fail after the file has been replaced, so only reading it shows whose it is.
fn review_failed_write(path: Path, error: io.Error) {
  // Another board got there first, though it may have written the very same bytes.
  if error.reason is :changed { return OpenLesson.end_write(has_reached_file: false) }

  _ = read_again(path) catch _ {}  // The write stays in doubt until the next save reads the file.
}

// A write that's in doubt reached the file if that's what the file is next found to hold.
fn read_again(path: Path) -> Snapshot {
  found = file_changes.snapshot(path)
  OpenLesson.end_write(has_reached_file: OpenLesson.is_in_doubt(found.bytes))
  found
}

// The rest are the port's operations, which only keep the record.
fn LessonFile.status(self) -> FileStatus? {
  FileStatus { name: (try @file).text(), save_failure: @save_failure }
}

fn LessonFile.is_last_tried(self, steps: [Cut]) -> Bool { steps == @last_steps }

// Returns the file to write them to.
fn LessonFile.begin_save(edit self, steps: [Cut]) -> cli.File? {
  @last_steps = steps
  @file
}

fn LessonFile.end_save(edit self, failure: Text?) { @save_failure = failure }

fn LessonFile.is_own(self, found: [u8]) -> Bool { @own_contents == found }

fn LessonFile.begin_write(edit self, contents: [u8]) { @in_doubt = contents }

fn LessonFile.is_in_doubt(self, found: [u8]?) -> Bool { @in_doubt == found }

fn LessonFile.end_write(edit self, has_reached_file: Bool) {
  if @in_doubt.take() is some(written) and has_reached_file { @own_contents = written }
}
