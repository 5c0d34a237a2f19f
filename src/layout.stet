// Formats text for a terminal.
import printf

// What a command prints, and how many reviews it had to leave out of that.
pub data Report { text: Text = "", damaged: Size = 0 }

// A damaged review has no contents, but keeps its heading.
pub fn Report.add_review(edit self, heading: Str, contents: [u8]?) {
  if not @text.is_empty() { @text += "\n" }
  if contents is some(intact) {
    @text += review(heading, intact)
  } else {
    @text += "{heading}\n(This review is damaged, and has to be handed back again.)\n"
    @damaged += 1
  }
}

// Indents a review under its heading. Classmates write these, so one mustn't be able to move the
// cursor or pass for another heading.
fn review(heading: Str, contents: [u8]) -> Text {
  var shown = "{heading}\n"
  for line in contents.utf8_lossy().trim_prefix("\u{feff}").trim_end().lines() {
    shown += "    {printf.replace_control_chars(line.replace("\t", "    "))}".trim_end()
    shown += "\n"
  }

  shown
}

test "a review is indented, and can't control the terminal" {
  expect review("One:", "Good.\r\n\r\n\tx\n\n") == "One:\n    Good.\n\n        x\n"
  expect not review("One:", "\u{1b}[2Ja\rb").bytes.any(b => b == 0x1b or b == '\r')
}
