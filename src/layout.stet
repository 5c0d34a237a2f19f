// Formats text for a terminal.
import printf

// Indents a review under its heading. Classmates write these, so one mustn't be able to move the
// cursor or pass for another heading.
pub fn review(heading: Str, contents: [u8]) -> Text {
  var shown = "{heading}\n"
  for line in contents.utf8_lossy().trim_prefix("\u{feff}").trim_end().lines() {
    shown += "    {printf.replace_control_chars(line.replace("\t", "    "))}".trim_end()
    shown += "\n"
  }

  shown
}

test "a review is indented, and can't control the terminal" {
  expect review("One:", "Good.\r\n\r\n\tx\n\n") == "One:\n    Good.\n\n        x\n"
  expect not review("One:", "\u{1b}[2Ja\rb").bytes.any(b => b == 0x1b or b == '\r')
}
