// What the trainee is aiming for.
import printf
import ./cut { Cut }
import ./hairstyle { Hairstyle }
import ./lesson { Lesson }
import ./target { Target }

pub type Aim = built_in(Hairstyle) | from_file(title: Text, Lesson) | no_target

pub fn Aim.title(self) -> Text {
  match self {
    :built_in(style) => style.title
    :from_file(title, _) => title
    :no_target => "No target"
  }
}

pub fn Aim.steps(self) -> List<Cut>? {
  match self {
    :built_in(style) => style.steps()
    :from_file(_, taught) => taught.haircut.steps
    :no_target => none
  }
}

pub fn Aim.target(self) -> Target? { Target.new(try @steps()) }

// Goes around the built-in styles. If `opened_with` isn't one of them, it comes after the last.
pub fn Aim.next(self, opened_with: Aim) -> Aim {
  first_style = Aim.built_in(Hairstyle.all[0])
  :built_in(style) = self else return first_style
  if style.next() is some(following) { return :built_in(following) }
  if opened_with is :built_in(_) { first_style } else { opened_with }
}

// A file's name, without its folder or its last extension.
pub fn title_of(path: Str) -> Text {
  name = path.cut_last('/').1 else path
  (stem, _) = name.cut_last('.')
  printf.replace_control_chars(if stem.is_empty() { name } else { stem })
}

test title_of {
  "styles/House pixie.txt" => "House pixie"
  "/v1.2/pixie"            => "pixie"
  "pixie.v2.txt"           => "pixie.v2"
  "../.pixie"              => ".pixie"
  "two\nlines.txt"         => "two\u{fffd}lines"
}
