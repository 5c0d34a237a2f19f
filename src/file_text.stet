// Reads the text in a student's file, whose encoding has to be worked out from its bytes.
import unicode

type FileText = utf8(Str) | utf16(Text) | unknown

// Whether the file has nothing to see. Bytes in an unknown encoding count as visible, and aren't
// tried as Latin-1. That would only be a guess, and no option overrides the refusal of a blank
// file.
pub fn is_blank(contents: [u8]) -> Bool {
  match decode(contents) {
    :utf8(text) => is_invisible(text)
    :utf16(text) => is_invisible(text)
    :unknown => false
  }
}

// A byte-order mark is invisible too. Some editors begin even an empty file with one.
fn is_invisible(text: Str) -> Bool {
  text.chars.all(c => c == '\u{0}' or c.is_space() or unicode.is_default_ignorable(c))
}

// Whether `is_found` holds for any way to read the file. The first is its own bytes, as UTF-8 that
// may be broken in places. Latin-1 is worth a guess here, since a missed name gives its author away
// and a false alarm only costs them --anyway.
pub fn any_reading(contents: [u8], is_found: fn([u8]) -> Bool) -> Bool {
  if is_found(contents) { return true }
  match decode(contents) {
    :utf8(_) => false
    :utf16(text) => is_found(text)
    :unknown => is_found(Text.from_latin1(contents))
  }
}

fn decode(contents: [u8]) -> FileText {
  if decode_utf16(contents) is some(text) { return :utf16(text) }
  if contents.utf8() is some(text) { :utf8(text) } else { :unknown }
}

// Some Windows tools save UTF-16. Returns none unless the file begins with a byte-order mark, which
// stays in the text. Whatever isn't a whole character becomes U+FFFD.
fn decode_utf16(contents: [u8]) -> Text? {
  is_big_endian = contents.be16(0) == 0xfeff
  if not is_big_endian and contents.le16(0) != 0xfeff { return none }
  Text.from_utf16(contents.chunks(2).map(unit => {
    (if is_big_endian { unit.be16(0) } else { unit.le16(0) }) else 0xfffd
  }))
}

test decode_utf16 {
  [0xff, 0xfe, 'A', 0]       => "\u{feff}A"
  [0xfe, 0xff, 0, 'A']       => "\u{feff}A"
  [0xff, 0xfe, 'A', 0, '\n'] => "\u{feff}A\u{fffd}"
  ['A', 0]                   => none
  [0xff]                     => none
}
