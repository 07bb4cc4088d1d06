// A station's name, as AX.25 has it: one to six letters or digits, and an SSID from 0 to 15.
import server/store

const max_base_size = 6
const max_ssid = 15

// A server holds millions of these, so each is packed into a number: six characters padded with
// zeros, and then the SSID. The numbers sort as the names do.
pub data Callsign { packed: Int } where 0 <= packed < 1 << 56

pub Callsign is Ordered, store.Row

// Letters may be in either case, and "-0" is the same as no SSID.
pub fn parse(word: Str) -> Callsign? {
  (base, suffix) = word.cut('-')
  ssid = if suffix is some(digits) { try digits.parse_digits(10) } else { 0 }
  if not (1 <= base.size <= max_base_size and 0 <= ssid <= max_ssid) { return none }
  if not base.bytes.all(c => c is 'A'..='Z' | 'a'..='z' | '0'..='9') { return none }

  var packed = 0
  for c in base.upper_ascii().pad_end(max_base_size, '\0').bytes { packed = packed * 256 + c }
  Callsign { packed: packed * 256 + ssid }
}

pub Callsign is Shown {
  fn text(self) -> Text {
    bytes = u64(@packed).be_bytes()
    base = bytes[1..7].filter(c => c != 0).utf8_lossy()
    if bytes[7] == 0 { base } else { "{base}-{bytes[7]}" }
  }
}
