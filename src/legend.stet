// What each color and mark on the board means. The colors are named too, for a screen with none.
import extra/tui { Run, Style }
import ./sketch { Ink }
import ./target { Verdict, allowance }
import ./words

pub data Entry { sample: Run, meaning: Text }

table meaning(ink: Ink) -> Str {
  :parting  => "Dim: a parting, where one section ends and the next begins"
  :head     => "Plain: the outline of the head"
  :offcut   => "Gray: hair that this cut would take off"
  :hair     => "Brown: hair as it hangs"
  :hair_end => "Orange: where a hanging strand ends"
  :held     => "Cyan: the hair that's held, and being cut"
  :held_end => "Blue: where a strand would hang to after this cut"
  :overcut  => "Red: an overcut strand, which is shorter than the target's"
  :goal     => "Green dots: where the target's strands end"
  :scissors => "Magenta: the line of the scissors"
}

pub table verdict_style(verdict: Verdict) -> Style {
  :overcut(_)  => Style { color: :red, bold: true }
  :too_long(_) => Style { dim: true }
  :matches     => Style { color: :green, bold: true }
}

fn entry(text: Str, style: Style, meaning: Str) -> Entry {
  Entry { sample: Run { text, style }, meaning }
}

fn verdict_entry(verdict: Verdict, meaning: Str) -> Entry {
  entry(words.brief_verdict(verdict), verdict_style(verdict), meaning)
}

pub fn in_pictures() -> List<Entry> {
  Ink.all.map(ink => entry("⠶⠶⠶⠶", ink.style, meaning(ink))) + [
    entry("×", Ink.overcut.style, "The end of an overcut strand, as it hangs"),
    entry("1 to 8", Ink.head.style, "Another section, and the key that holds it"),
  ]
}

pub fn in_sections() -> List<Entry> {
  [
    entry("1 Nape", Style { reverse: true }, "The section that's held"),
    verdict_entry(:too_long(30), "The most that any of its strands is too long by"),
    verdict_entry(:matches, "It matches: no strand is short, or over {allowance} mm too long"),
    verdict_entry(:overcut(1), "Some of its hair is shorter than the target"),
  ]
}
