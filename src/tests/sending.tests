// `hand-in` and `hand-back`: what they accept, and the options for a slip.
import server/scenarios { read_file, run_command, write_file }
import ../box
import ./classes { with_class, with_two_works }
import ./helpers { expect_refusal, expect_stop, ok, ok_all, stored_at }
import ./messages

test "work is handed in under a roster name, in any case" with scenarios {
  with_class("Ann\nBob\nCy", () => {
    expect ok("hand-in ann Ann.py") == messages.handed_in
    expect read_file(stored_at("print(0)\n")) == "print(0)\n"

    write_file("signed.py", "# by Ann\n")
    expect_refusal("hand-in Ann signed.py", "{messages.signed}. Also, {messages.work_is_there}")

    write_file("blank.py", " \n")
    expect_refusal("hand-in Ann blank.py", messages.empty_file)
    expect_refusal("hand-in Zed Bob.py", messages.unknown_name)
    expect read_file(stored_at("print(1)\n")) is none
    expect_stop("hand-in Ann lost.py", 2, `"lost.py": no such file or folder`)
    expect_stop("--box . hand-in Ann Ann.py", 2, "no round has been opened in this box")
    expect read_file("lock") is none
  })
}

test "a review has to be text, and for one's own copy" with scenarios {
  with_two_works(() => {
    _ = ok("draw Ann")
    expect_refusal("hand-back Bob 1 review.txt", messages.not_your_copy)
    expect run_command("hand-back Ann 0 review.txt").exit_code == 2
    write_file("review.doc", [0xd0, 0xcf])
    expect_refusal("hand-back Ann 1 review.doc", messages.not_text)
  })
}

test "last time's copy number doesn't replace last time's review" with scenarios {
  with_two_works(() => {
    _ = ok("draw Ann")
    _ = ok("hand-back Ann 1 review.txt")
    _ = ok("hand-in Cy Cy.py")
    _ = ok("draw Ann")
    write_file("review.txt", "Nice recursion.\n")
    slip = run_command("hand-back Ann 1 review.txt")
    expect ok("feedback Bob") == "Review 1 of your work:\n    Nice loop.\n"
    expect (slip.exit_code, slip.stdout) == (1, "")
  })
}

test "a hand-in under a classmate's name doesn't replace their work" with scenarios {
  with_two_works(() => {
    slip = run_command("hand-in Bob Cy.py")
    _ = ok("draw Ann")
    expect read_file("copy-1.py") == "print(1)\n"
    expect (slip.exit_code, slip.stdout) == (1, "")
  })
}

test "each slip needs its own option, and a refusal keeps nothing" with scenarios {
  (command, done, is_there) = each(
    ("hand-in Cy", "Your work is handed in", messages.work_is_there),
    ("hand-back Ann 1", "Your review of copy 1 is handed back", messages.review_is_there),
  )

  text = each("Fine.\n", "by Ann and Cy\n")
  earlier: Str? = each(none, "Fine.\n", "by Ann and Cy\n")
  options = each("", "--anyway", "--replace", "--replace --anyway")
  with_two_works(() => {
    _ = ok("draw Ann")
    if earlier is some(accepted) {
      write_file("file", accepted)
      _ = ok("{command} file --anyway")
    }

    write_file("file", text)
    differs = earlier is not none and earlier != text
    var objections = List<Text>()
    if text.starts_with("by") and not options.contains("--anyway") {
      objections.push(messages.signed)
    }

    if differs and not options.contains("--replace") { objections.push(is_there) }

    if objections.is_empty() {
      ending = if differs { ", in place of the earlier one" } else { "" }
      expect ok("{command} file {options}") == "{done}{ending}.\n"
      expect (read_file("box/round.json") else "").contains(box.digest_of(text))
    } else {
      expect_refusal("{command} file {options}", objections.join(". Also, "))
    }
  })
}

test "the same bytes under another extension need no --replace" with scenarios {
  with_two_works(() => {
    write_file("Bob.txt", "print(1)\n")
    expect ok("hand-in Bob Bob.txt {each("", "--replace")}") == messages.handed_in
    expect ok("draw Ann").contains("copy-1.txt")
  })
}

test "any other refusal comes first, and no option overrides it" with scenarios {
  options = each("", "--anyway", "--replace", "--replace --anyway")
  with_class("Ann\nBob\nCy\nDee", () => {
    write_file("signed", "by Ann, Bob, Cy and Zed\n")
    write_file("binary", concat(["by Ann ", [0xff]]))
    write_file("blank", "\n")
    ok_all([
      "hand-in Ann Ann.py",
      "hand-in Bob Bob.py",
      "draw Ann",
      "hand-back Ann 1 Ann.py",
      "hand-in Cy Cy.py",
      "draw Ann",
      "drop Cy",
    ])

    for (command, message) in [
      ("hand-in Zed signed", messages.unknown_name),
      ("hand-in Cy signed", messages.dropped),
      ("hand-in Bob signed", "your work has already been drawn, so it can't be replaced"),
      ("hand-in Ann signed", "you've drawn a classmate's work, so yours can't be replaced"),
      ("hand-back Bob 1 signed", messages.not_your_copy),
      ("hand-back Ann 2 signed", messages.canceled),
      ("hand-back Ann 1 binary", messages.not_text),
      ("hand-back Ann 1 blank", messages.empty_file),
    ] {
      expect_refusal("{command} {options}", message)
    }
  })
}
