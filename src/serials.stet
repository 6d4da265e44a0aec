// The serial number that's engraved inside each ring. It's what tells one ring from another, so
// each is saved in just one spelling.
import calls
import unicode

pub type Serial = Text
  where 6 <= it.size <= 16 and it.bytes.all(byte => byte is 'A'..='Z' | '0'..='9')

// It may be typed in either case, and with any spaces or hyphens.
pub fn parse(typed: Str) -> Serial? { Serial.of(without_gaps(typed).upper_ascii()) }

pub fn without_gaps(typed: Str) -> Text {
  var kept = ""
  for char in typed.chars {
    if not is_gap(char) { kept.push_char(char) }
  }

  kept
}

// What's pasted from a mail or a spreadsheet may have ones that aren't on a keyboard, or don't
// show.
fn is_gap(char: Char) -> Bool {
  char.is_space()
    or unicode.is_default_ignorable(char)
    or char is '-' | '\u{2010}'..='\u{2015}' | '\u{2212}'
}

// Reads what someone typed into the field "serial".
pub fn read(typed: Str) -> Serial {
  parse(typed)
    else fail calls.invalid("A serial number has 6 to 16 letters and digits.", field: "serial")
}

// `again` is what they typed into the field "serial_again".
pub fn check_same(typed: Str, again: Str) {
  if parse(again) != read(typed) {
    fail calls.invalid(
      "The two serial numbers don't match. Check both against the ring.",
      field: "serial_again",
    )
  }
}

expect read(each("AB12CD", " ab12-cd\n", "Ab 12 cD")) == "AB12CD"
expect read(each("", "AB12C", "AB-12-C", "AB12CÄ", "AB12/CD", "A2345678901234567")) fails _
