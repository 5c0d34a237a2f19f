// Works and reviews that have their sender's name in them.
import server/scenarios { read_file, run_command, write_file }
import ../saving { Encoding }
import ./classes { with_class, with_two_works }
import ./helpers { expect_refusal, ok, ok_all }
import ./messages

test "a student who signs with an ID, or in Devanagari, is stopped too" with scenarios {
  name = each("s1042", "20271042", "राम")
  with_class("{name}\nBob\nCy", () => {
    write_file("signed.py", "# by {name}\n")
    expect_refusal("hand-in {name} signed.py", messages.signed)
  })
}

test "a name is noticed in UTF-16, in Latin-1, in a notebook and in a Chinese sentence"
    with scenarios {
  (name, encoding, text): (Str, Encoding, Str) = each(
    ("Ann Lee", :utf16_le, "# by Ann Lee\r\n"),
    ("Ann Lee", :utf16_be, "# by Ann Lee\r\n"),
    ("José", :latin1, "# by José\n"),
    ("Ann", :utf8, `{"cells": [{"cell_type": "code", "source": ["# Author:\tAnn\n"]}]}`),
    ("李明", :utf8, "# 作者是李明\nprint(1)\n"),
  )

  with_class("{name}\nBob\nCy", () => {
    write_file("signed", encoding.save(text))
    expect_refusal("hand-in '{name}' signed", messages.signed)
    expect ok("hand-in --anyway '{name}' signed") == messages.handed_in
  })
}

test "a longer word after an escape isn't taken for a name" with scenarios {
  with_class("Ann\nBob\nCy", () => {
    write_file("c.py", `print("Sorter\nCycle\tfancy")`)
    expect ok("hand-in Cy c.py") == messages.handed_in
  })
}

test "a signed work can't be drawn before its author takes the name out" with scenarios {
  with_class("Ann\nBob\nCy", () => {
    _ = ok("hand-in Bob Bob.py")
    write_file("signed.py", "# by Ann\nprint(0)\n")
    signed = run_command("hand-in Ann signed.py")
    expect run_command("draw Bob").exit_code == 3
    expect (signed.exit_code, signed.stdout) == (1, "")

    expect ok("hand-in Ann Ann.py") == messages.handed_in
    _ = ok("draw Bob")
    expect read_file("copy-1.py") == "print(0)\n"
  })
}

test "a signed review can't be read before its writer takes the name out" with scenarios {
  with_two_works(() => {
    _ = ok("draw Ann")
    write_file("signed.txt", each("Nice loop.\n-- Ann\n", `Nice loop.\nAnn`, "很好，我是Ann"))
    signed = run_command("hand-back Ann 1 signed.txt")
    expect ok("feedback Bob") == messages.no_feedback
    expect (signed.exit_code, signed.stdout) == (1, "")
  })
}

test "a name that's an ordinary word is let through by --anyway, each time" with scenarios {
  (command, answer) =
    each(("hand-in Cy file", messages.handed_in), ("hand-back Ann 1 file", messages.handed_back))

  with_two_works(() => {
    _ = ok("draw Ann")
    write_file("file", "(cx, cy) = ann.center()\n")
    for _ in 0..2 {
      expect_refusal(command, messages.signed)
      expect ok("{command} --anyway") == answer
    }
  })
}

test "a dropped student's signed review still takes --anyway" with scenarios {
  with_two_works(() => {
    write_file("signed.txt", "Nice loop.\n-- Ann\n")
    ok_all(["draw Ann", "hand-back --anyway Ann 1 signed.txt", "drop Ann"])

    expect_refusal("hand-back Ann 1 signed.txt", messages.signed)
    _ = ok("hand-back --anyway Ann 1 signed.txt")
  })
}
