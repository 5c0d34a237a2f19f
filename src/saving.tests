// The ways in which a student's editor may save a text, for the tests of other modules.

pub type Encoding = utf8 | utf16_le | utf16_be | latin1

// UTF-16 begins with its byte-order mark. Latin-1 only holds the first 256 characters.
pub fn Encoding.save(self, text: Str) -> List<u8> {
  if self is :utf8 { return copy text.bytes }
  if self is :latin1 { return text.char_list().map(c => u8(Int(c))) }
  var units: List<u16> = [0xfeff], saved = List<u8>()
  units.extend_utf16(text)
  for unit in units {
    if self is :utf16_le { saved.put_le16(unit) } else { saved.put_be16(unit) }
  }

  saved
}
