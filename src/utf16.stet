// Reads the UTF-16 that some Windows tools save.

// Returns none unless the file begins with a byte-order mark, which stays in the text. Whatever
// isn't a whole character becomes U+FFFD.
pub fn decode(contents: [u8]) -> Text? {
  is_big_endian = contents.be16(0) == 0xfeff
  if not is_big_endian and contents.le16(0) != 0xfeff { return none }
  Text.from_utf16(contents.chunks(2).map(unit => {
    (if is_big_endian { unit.be16(0) } else { unit.le16(0) }) else 0xfffd
  }))
}

test decode {
  [0xff, 0xfe, 'A', 0]       => "\u{feff}A"
  [0xfe, 0xff, 0, 'A']       => "\u{feff}A"
  [0xff, 0xfe, 'A', 0, '\n'] => "\u{feff}A\u{fffd}"
  ['A', 0]                   => none
  [0xff]                     => none
}
