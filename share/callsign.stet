// A station's callsign, such as W1AW or EA8/G4XYZ.

// A callsign as it's saved and compared.
pub type Callsign = Text where is_callsign(it)

// A callsign as someone typed it, in either case.
pub type TypedCall = Text where is_callsign(tidy(it)), "Enter a callsign, such as W1AW."

pub fn tidy(typed: Str) -> Text { typed.trim().upper_ascii() }

pub fn from_typed(typed: TypedCall) -> Callsign {
  Callsign.of(tidy(typed)) else panic("TypedCall has tested it")
}

pub fn as_typed(call: Callsign) -> TypedCall {
  TypedCall.of(Text(call)) else panic("a callsign is already tidy")
}

pub fn is_callsign(text: Str) -> Bool {
  3 <= text.size <= 12
    and text.bytes.all(c => c is 'A'..='Z' | '0'..='9' | '/')
    and text.bytes.any(c => c is 'A'..='Z')
    and text.bytes.any(c => c is '0'..='9')
}

expect from_typed(" ea8/g4xyz ") == "EA8/G4XYZ"
expect is_callsign(each("K1A", "2E0ABC", "VP2E/W1AW/MM"))
expect not is_callsign(each("", "K1", "ANN", "599", "w1aw", "W1 AW", "WØAB", "VP2E/W1AW/QRP"))
