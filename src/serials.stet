// The serial number that's engraved inside each ring. It's what tells one ring from another, so
// each is saved in just one spelling.
import calls

pub type Serial = Text
  where 6 <= it.size <= 16 and it.bytes.all(byte => byte is 'A'..='Z' | '0'..='9')

// It may be typed in either case, and with any spaces or hyphens.
pub fn parse(typed: Str) -> Serial? {
  Serial.of(typed.trim().replace(" ", "").replace("-", "").upper_ascii())
}

// Reads what someone typed into the field "serial".
pub fn read(typed: Str) -> Serial {
  parse(typed)
    else fail calls.invalid("A serial number has 6 to 16 letters and digits.", field: "serial")
}

expect read(each("AB12CD", " ab12-cd\n", "Ab 12 cD")) == "AB12CD"
expect read(each("", "AB12C", "AB-12-C", "AB12CÄ", "AB12/CD", "A2345678901234567")) fails _
