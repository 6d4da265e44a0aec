type Letter = Int where 0 <= it < 36
type Gap = Int where 0 <= it < gaps.size
data Keystroke { letter: Letter, is_lower: Bool, gap: Gap }

const letters = "ABCDEFGHIJKLMNOPQRSTUVWXYZ0123456789"

// What a keyboard, a mail, a word processor or a spreadsheet may put between them.
const gaps: [Str] = [
  "",
  " ",
  "-",
  " - ",
  "\t",
  "\u{a0}",
  "\u{2009}",
  "\u{202f}",
  "\u{200b}",
  "\u{ad}",
  "\u{2010}",
  "\u{2011}",
  "\u{2013}",
  "\u{2212}",
]

test "a serial number reads as it's engraved, however it's typed" (keystrokes: List<Keystroke>) {
  var engraved = "", typed = ""
  for Keystroke { letter, is_lower, gap } in keystrokes {
    capital = letters[letter..letter + 1]
    engraved.add(capital)
    typed.add(gaps[gap])
    typed.add(if is_lower { capital.lower_ascii() } else { capital })
  }

  if 6 <= engraved.size <= 16 { expect read(typed) == engraved } else { expect read(typed) fails _ }
}

test "a serial number that's pasted from a mail may have spaces and hyphens that don't break" {
  expect read(each("AB12\u{a0}CD\u{a0}", "AB12\u{2011}CD")) == "AB12CD"
}
