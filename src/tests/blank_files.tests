// Works and reviews that have nothing in them to see.
import server/scenarios { write_file }
import ../saving { Encoding }
import ./classes { with_two_works }
import ./helpers { expect_refusal, ok }
import ./messages

test "an empty file with a byte-order mark doesn't replace a review" with scenarios {
  with_two_works(() => {
    _ = ok("draw Ann")
    _ = ok("hand-back Ann 1 review.txt")
    write_file("unsaved.txt", "\u{feff}\r\n")
    expect_refusal("hand-back Ann 1 unsaved.txt", messages.empty_file)
    expect ok("feedback Bob") == "Review 1 of your work:\n    Nice loop.\n"
  })
}

test "a UTF-16 line break, or eight zero bytes, is no work and no review" with scenarios {
  command = each("hand-in Cy file", "hand-back Ann 1 file")
  contents = each(Encoding.utf16_le.save("\r\n"), List.filled(8, u8(0)))
  with_two_works(() => {
    _ = ok("draw Ann")
    write_file("file", contents)
    expect_refusal("{command} {each("", "--anyway --replace")}", messages.empty_file)
  })
}

table Blank  | text: Str {
  space      | " \t"
  line_end   | "\r\n"
  no_break   | "\u{a0}"
  wide       | "\u{3000}"
  zero_width | "\u{200b}"
  order_mark | "\u{feff}"
  zero       | "\u{0}"
}

test "a work or a review is refused as blank exactly when it has nothing to see" (
  blanks: [Blank; 3],
) with scenarios {
  command = each("hand-in Cy file", "hand-back Ann 1 file")
  encoding = each(Encoding.utf8, :utf16_le, :utf16_be)
  padding = blanks.map(blank => blank.text).join("")
  with_two_works(() => {
    _ = ok("draw Ann")
    for text in ["", padding] {
      write_file("file", encoding.save(text))
      expect_refusal(command, messages.empty_file)
    }

    // In UTF-16, each byte of † or of ਠ is a space or a line break.
    for sign in ["?", "†", "ਠ"] {
      write_file("file", encoding.save("{padding}{sign}{padding}"))
      if command.starts_with("hand-back") and encoding is not :utf8 {
        expect_refusal(command, messages.not_text)
      } else {
        _ = ok("{command} --replace")
      }
    }
  })
}

test "bytes that are no character in UTF-8 or UTF-16 don't make a work blank" with scenarios {
  contents: List<u8> = each([0, 0xff, 0], [0xff, 0xfe, 0, 0xd8], [0xff, 0xfe, ' ', 0, 'x'])
  with_two_works(() => {
    write_file("file", contents)
    _ = ok("hand-in Cy file")
  })
}
