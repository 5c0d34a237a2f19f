import ./saving { Encoding }

// What may stand next to a name, and whether a word can begin after it, or end before it.
table Neighbor  | text: Str  | may_begin: Bool | may_end: Bool {
  nothing       | ""         | true            | true
  space         | " "        | true            | true
  line_end      | "\r\n"     | true            | true
  digit         | "7"        | true            | true
  letter        | "x"        | false           | false
  bare_n        | "n"        | false           | false
  backslash     | `\`        | true            | true
  escaped_n     | `x\n`      | true            | false
  escaped_r     | `\r`       | true            | true
  escaped_t     | `\t`       | true            | true
  escaped_twice | `\\n`      | true            | true
  other_escape  | `\f`       | false           | true
  capital       | `\T`       | false           | true
  past_escape   | `\nx`      | false           | true
  cyrillic      | "ж"        | false           | false
  chinese       | "是"       | true            | true
  japanese      | "ユーザー" | true            | true
  korean        | "은"       | true            | true
  thai          | "ที่"        | true            | true
}

// A name with no spaces around it may still be a word, if its own letters are of certain scripts.
table Signer | name_text: Str | needs_no_gap: Bool {
  ascii      | "Ann"          | false
  like_t     | "tom"          | false  // After a backslash, it begins with an escape.
  accented   | "Émile"        | false
  cyrillic   | "Иван"         | false
  chinese    | "李明"         | true
  rare       | "𠮷田"         | true  // UTF-16 needs two units for its first letter.
  japanese   | "ルビー"       | true
  korean     | "민수"         | true
  thai       | "สมศักดิ์"        | true
}

test "a name is noticed exactly when it's a word, whatever is next to it and however it's saved" {
  (signer, encoding) = (each(Signer.all), each(Encoding.all))
  var misjudged = List<Text>()
  for left in Neighbor.all {
    for right in Neighbor.all {
      text = "x = 1\n# {left.text}{signer.name_text}{right.text}"
      if encoding is :latin1 and text.chars.any(c => Int(c) > 0xff) { continue }
      is_word = signer.needs_no_gap or (left.may_begin and right.may_end)
      if mentions(encoding.save(text), signer.name_text) != is_word { misjudged.push(text) }
    }
  }

  expect misjudged == []
}

// The code points that have a property, as a regular expression's \p would match them.
fn having(property: Str) -> Set<Int> {
  ranges = unicode.property_ranges(property) else panic("Unicode has that property")
  var codes = Set<Int>()
  for range in ranges.chunks(2) {
    for code in range[0]..=range[1] { _ = codes.add(code) }
  }

  codes
}

test "the letters that a name may touch are just those of Chinese, Japanese, Korean and Thai" {
  var unspaced = Set<Int>()
  for script in ["Han", "Bopomofo", "Hiragana", "Katakana", "Hangul", "Thai"] {
    unspaced.add_all(having("scx={script}"))
  }

  // A few tone marks and apostrophes are shared with Latin.
  unspaced = unspaced.difference(having("scx=Latin"))
  var misjudged = List<Char>()
  for code in having("L") {
    letter = Char.of(u32(code)) else panic("a letter is a character")
    if mentions("{letter}Ann{letter}", "Ann") != unspaced.has(code) { misjudged.push(letter) }
  }

  expect misjudged == []
}

test "no other bytes in a file hide a line that's signed in UTF-8" (noise: List<u8>) {
  start = each(Encoding.all).save("")
  name = each(Signer.all).name_text
  expect mentions(concat([start, noise, "\n# by {name}\n", noise]), name)
}

test "no broken character hides a name in UTF-16" (noise: List<u16>) {
  encoding = each(Encoding.utf16_le, :utf16_be)
  var saved = encoding.save("")
  for unit in noise + [0xd800] { saved.put_be16(unit) }
  saved.extend(encoding.save("\n# by José\n")[2..])
  expect mentions(saved, "José") and mentions(concat([saved, "\n"]), "José")
}

test "no other encoding is guessed" {
  expect not mentions(each(Encoding.utf16_le, :utf16_be).save("# by Ann\n")[2..], "Ann")
  expect not mentions(concat([Encoding.utf16_le.save(""), Encoding.latin1.save(" José ")]), "José")

  // In Latin-1, the bytes of this é would be Ã©.
  expect not mentions("# Noé", "Noã")
}
