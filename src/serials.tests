import text_search
import extra/data_table { Query }
import server/scenarios
import ./desk
import ./helpers { ask_for, joined, signed_in, try_ring }
import ./main { play }
import ./people

type Letter = Int where 0 <= it < 36
type Gap = Int where 0 <= it < gaps.size
data Keystroke { letter: Letter, is_lower: Bool, gap: Gap }

const letters = "ABCDEFGHIJKLMNOPQRSTUVWXYZ0123456789"

// What a keyboard, a mail, a word processor or a spreadsheet may put between them.
const gaps: [Str] = [
  "",
  " ",
  "-",
  " - ",
  "\t",
  "\u{a0}",
  "\u{2009}",
  "\u{202f}",
  "\u{200b}",
  "\u{ad}",
  "\u{2010}",
  "\u{2011}",
  "\u{2013}",
  "\u{2212}",
]

// Gives what's engraved, and what's typed.
fn spellings(keystrokes: [Keystroke]) -> (Text, Text) {
  var engraved = "", typed = ""
  for Keystroke { letter, is_lower, gap } in keystrokes {
    capital = letters[letter..letter + 1]
    engraved.add(capital)
    typed.add(gaps[gap])
    typed.add(if is_lower { capital.lower_ascii() } else { capital })
  }

  (engraved, typed)
}

test "a serial number reads as it's engraved, however it's typed" (keystrokes: List<Keystroke>) {
  (engraved, typed) = spellings(keystrokes)
  if 6 <= engraved.size <= 16 { expect read(typed) == engraved } else { expect read(typed) fails _ }
}

test "a serial number that's pasted from a mail may have spaces and hyphens that don't break" {
  expect read(each("AB12\u{a0}CD\u{a0}", "AB12\u{2011}CD")) == "AB12CD"
}

type Part = List<Keystroke> where 1 <= it.size <= 10

test "every search finds any part of a serial number, however it's typed" (
  part: Part,
  is_at_start: Bool,
) with scenarios {
  set_time_limit(5m)
  (engraved, typed) = spellings(part)
  serial: Text = if is_at_start { "{engraved}00000" } else { "000{engraved}00" }
  query = Query { search: typed }
  play(() => {
    (ann, _, admin) = (joined("ann"), joined("bo-2"), signed_in("admin"))
    try_ring(ann, serial, 8, :tight)
    ask_for(ann, serial, :exchange(11))
    expect admin.send(Server.desk.cases(:to_answer, query)).rows.map(it => it.customer) == ["ann"]

    // The others have no ring, so they're found only by just what was typed.
    emails: List<Text> = ["admin@example.com", "ann@example.com", "bo-2@example.com"]
    expect admin.send(Server.people.list(query)).rows.map(it => it.email)
      == emails.filter(email => {
        email == "ann@example.com"
          or query.search_words().all(word => text_search.contains(email, word))
      })
  })
}
