// A plain `draw`: the copy, its name, and the command that's suggested next.
import shlex
import server/scenarios { read_file, remove_file, write_file }
import ../main { with_machine }
import ../privacy
import ./classes { with_class, with_two_works }
import ./helpers { expect_refusal, expect_stop, ok }
import ./messages

test "a draw gives an anonymous copy, and the same one until it's reviewed" with scenarios {
  with_two_works(() => {
    expect_refusal("draw Cy", messages.hand_in_first)
    first = ok("draw Ann")
    expect first
      == "You're reviewing copy 1, which is in copy-1.py.\n"
        + "When you've written your review: swapbox hand-back Ann 1 FILE\n"
    expect read_file("copy-1.py") == "print(1)\n"

    _ = ok("hand-in Cy Cy.py")
    expect ok("draw Ann") == first
    remove_file("copy-1.py")
    expect ok("draw Ann") == first
    expect read_file("copy-1.py") == "print(1)\n"

    expect ok("hand-back Ann 1 review.txt") == messages.handed_back
    _ = ok("draw Ann")
    expect read_file("copy-2.py") == "print(2)\n"
  })
}

test "a student who has to wait gets an exit code of its own" with scenarios {
  with_two_works(() => {
    _ = ok("draw Ann")
    _ = ok("hand-back Ann 1 review.txt")
    expect_stop("draw Ann", 3, messages.not_yet)
  })
}

test "notes in a copy aren't overwritten" with scenarios {
  with_two_works(() => {
    _ = ok("draw Ann")
    write_file("copy-1.py", "print(1)  # why?\n")
    expect_refusal(
      "draw Ann",
      "your draw stands, but a different copy-1.py is already there. Move it, and draw again",
    )
    expect read_file("copy-1.py") == "print(1)  # why?\n"
  })
}

// The arguments of the command that a draw says to run next.
fn suggested_by(draw_output: Str, review_file: Str) -> Text {
  (_, some(command)) = draw_output.cut_text(": swapbox ") else panic("a draw suggests a command")
  "{command.trim_suffix("FILE\n")}{review_file}"
}

test "following a draw's advice doesn't replace a review in last week's box" with scenarios {
  with_two_works(() => {
    _ = ok("draw Ann")
    _ = ok("hand-back Ann 1 review.txt")

    for command in ["open roster", "hand-in Ann Ann.py", "hand-in Bob Bob.py"] {
      _ = ok("--box week2 {command}")
    }

    write_file("second.txt", "Nice recursion.\n")
    _ = ok(suggested_by(ok("--box week2 draw Ann"), "second.txt"))
    expect ok("feedback Bob") == "Review 1 of your work:\n    Nice loop.\n"
    expect ok("--box week2 feedback Bob") == "Review 1 of your work:\n    Nice recursion.\n"
  })
}

test "the command that a draw suggests hands back that copy, whatever the box and the name"
    with scenarios {
  name = each("Ann", "Pat O'Brien", "-Ann", "--help", "$HOME *")
  folder: Str? = each(none, "other", "Period 3, Ann's", "-x")
  option = if folder is some(named) { shlex.join(["--box={named}"]) } else { "" }
  with_machine(() => {
    write_file("roster", "{name}\nBob\nCy\n")
    write_file("work.py", "pass\n")
    write_file("review.txt", "Nice loop.\n")
    _ = ok("{option} open roster")
    for author in [name, "Bob"] { _ = ok("{option} hand-in -- {shlex.join([author])} work.py") }

    _ = ok(suggested_by(ok("{option} draw -- {shlex.join([name])}"), "review.txt"))
    expect ok("{option} reviews") == "Copy 1: {name}'s review of Bob's work\n    Nice loop.\n"
  })
}

// Hands in a file under that name, and checks the name of the copy that a classmate draws.
fn expect_copy_name(author: Str, file_name: Str, copy_name: Str) {
  with_class("{author}\nBob\nCy", () => {
    write_file(file_name, "print(0)\n")
    _ = ok(shlex.join(["hand-in", author, file_name]))
    _ = ok("hand-in Bob Bob.py")
    expect ok("draw Bob").starts_with("You're reviewing copy 1, which is in {copy_name}.\n")
    expect read_file(copy_name) == "print(0)\n"
  })
}

test "a name in place of an extension isn't passed on" with scenarios {
  expect_copy_name("Ann Lee", "homework.AnnLee", "copy-1")
}

test "words of the author's own aren't passed on as an extension" with scenarios {
  expect_copy_name("Ann Lee", each("hw.alee", "hw.AnnLeeHW1", ".annsort"), "copy-1")
}

test "a missing extension doesn't single out its author" with scenarios {
  expect_copy_name("Min Go", "sort.go", "copy-1.go")
}

test "every known extension is kept, whatever its author is called" with scenarios {
  extension = each(privacy.known_extensions)
  expect_copy_name(
    "Min {extension.replace(".", " ").trim()}",
    "sort{extension}",
    "copy-1{extension}",
  )
}

test "a very long extension doesn't keep the reviewer from their copy" with scenarios {
  expect_copy_name("Ann Lee", "a.{"x".repeat(250)}", "copy-1")
}
