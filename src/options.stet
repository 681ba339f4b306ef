// The command line. The comments on `Options` are the words of --help.
import cli
import ./hairstyle { Hairstyle }

// What --style takes, which is a built-in style or "none".
pub data StyleName { style: Hairstyle? }

pub StyleName is Shown {
  fn text(self) -> Text { (@style?.name else "none").replace("_", "-") }
}

pub StyleName is FromText {
  misfit = "has to be one of bob, a-line, stacked, long-layers, crop, none"

  fn read(text: Str) -> StyleName? {
    names = Hairstyle.all.map(style => StyleName { style }) + [StyleName { style: none }]
    names.first_where(name => name.text() == text.replace("_", "-"))
  }
}

// Lift sections of hair from a drawn head, cut them, and see how they fall.
pub data Options {
  // the first target: bob (the default), a-line, stacked, long-layers, crop or none
  style: StyleName?,
  target: cli.File?,  // aim for the haircut that this file's steps make
  lesson: cli.File?,  // keep your steps in this file, and go on from any that it has
  card: Bool,         // print the lesson's card, or else the trainer's, with no board
}
  where style is none or target is none, "--style and --target can't be used together",
    not (card and lesson is none and style is some(name) and name.style is none),
    "--card needs --lesson if there's no target"

pub Options is cli.Cli {
  style as "--style NAME", target as "--target FILE", lesson as "--lesson FILE"
}
