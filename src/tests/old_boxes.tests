// Boxes that earlier versions saved, before there were excuses. Each round.json in old_boxes/ is
// written out in that form, so don't bring them up to date when a type changes.
import server/scenarios { read_file, remove_file, run_command, write_file }
import ../main { with_machine }
import ./classes { with_two_works }
import ./helpers { expect_refusal, expect_stop, listing_of, ok, stored_at }
import ./messages

// Bob and Dee have reviewed Cy's work, and Bob is on copy 3. Only Ann hasn't handed in.
const before_options: [u8] = embed "old_boxes/before_options.json"

// Eve and Fay have dropped out, and the file of Eve's review is lost. Bob is on copy 10, of Dee's
// work, and everyone else has finished.
const with_dropouts: [u8] = embed "old_boxes/with_dropouts.json"

// Ann is on copy 1, of Dee's work, and Bob has reviewed Cy's.
const class_of_four: [u8] = embed "old_boxes/class_of_four.json"

fn with_old_box(round_json: [u8], scene: fn()) {
  with_machine(() => {
    write_file("box/round.json", round_json)
    works = List.filled_by(6, number => "print({number})\n")
    for text in works + ["Clear names.\n", "Needs tests.\n"] { write_file(stored_at(text), text) }
    write_file("review.txt", "Name the loop variable.\n")
    scene()
  })
}

test "slips are stopped in an older box, and the options let them through" with scenarios {
  with_old_box(before_options, () => {
    write_file("signed.py", "# by Ann\nprint(1)\n")
    write_file("clean.py", "print(1)\n")
    write_file("new.txt", "The loop is off by one.\n")
    expect_stop("hand-in Ann signed.py", 1, messages.signed)
    expect ok("hand-in Ann clean.py") == messages.handed_in
    expect_stop("hand-in Eve clean.py", 1, messages.work_is_there)
    expect ok("hand-in --replace --anyway Ann signed.py")
      == "Your work is handed in, in place of the earlier one.\n"
    expect_stop("hand-back Bob 1 new.txt", 1, messages.review_is_there)
    expect ok("hand-back --replace Bob 1 new.txt")
      == "Your review of copy 1 is handed back, in place of the earlier one.\n"
  })
}

test "an older box shows the reviews that are left" with scenarios {
  with_old_box(before_options, () => {
    remove_file(stored_at("Clear names.\n"))
    expect run_command("feedback Cy")
      == listing_of([("Review 1 of your work:", none), ("Review 2 of your work:", "Needs tests.")])

    write_file(stored_at("Clear names.\n"), "Clear names.\n")
    write_file(stored_at("Needs tests.\n"), "Perfect.\n")
    expect run_command("reviews") == listing_of([
      ("Copy 1: Bob's review of Cy's work", "Clear names."),
      ("Copy 2: Dee's review of Cy's work", none),
    ])
  })
}

test "the teacher can assign a work in an older box" with scenarios {
  with_old_box(before_options, () => {
    expect_stop("assign Eve Cy", 1, "Cy's work has been drawn twice already")
    expect ok("assign Eve Dee") == "Copy 4 is assigned: Eve's review of Dee's work.\n"
    _ = ok("draw Eve")
    expect read_file("copy-4.py") == "print(4)\n"
  })
}

test "an older box keeps its dropouts, and carries on with excuses and make-ups" with scenarios {
  with_old_box(with_dropouts, () => {
    status = ok("status")
    expect status.contains("Eve      5     dropped out")
      and status.contains("Fay      6     dropped out")
    expect status.contains("9     Eve       Ann     canceled\n") and not status.contains("excused")
    expect_stop("draw --extra Ann", 1, messages.no_make_up)

    expect ok("excuse Bob").contains("\nCopy 10 is taken back: Bob's review of Dee's work.\n")
    expect ok("draw --extra Ann").starts_with("You're reviewing copy 11,")
    expect read_file("copy-11.py") == "print(3)\n"

    expect ok("hand-back Eve 8 review.txt") == "Your review of copy 8 is handed back.\n"
    expect ok("feedback Bob").contains("Name the loop variable.")
  })
}

test "in an older box, a dropout does what what-if said, and the reviewer draws again"
    with scenarios {
  with_old_box(class_of_four, () => {
    expect ok("what-if") == """
      Dropping out  Completable  Copies canceled  Too few written  Too few received
      Ann           yes          1                0                0
      Bob           no           0                1                0
      Cy            no           0                0                1
      Dee           yes          1                0                0

      """

    effects = "Copy 1 is canceled: Ann's review of Dee's work.\n"
      + "The round can be completed. Reviews under way: 0. Still to draw: 5.\n"
    expect ok("what-if dee") == "If Dee drops out:\n{effects}"
    expect ok("drop Dee") == "Dee has dropped out.\n{effects}"
    expect_refusal("hand-back Ann 1 review.txt", messages.canceled)
    expect ok("--box box draw Ann") == """
      Copy 1 was canceled, since its author dropped out.
      You're reviewing copy 3, which is in copy-3.py.
      When you've written your review: swapbox --box=box hand-back Ann 3 FILE

      """

    expect read_file("copy-3.py") == "print(1)\n"
  })
}

test "an unknown extension that's already in the box isn't passed on" with scenarios {
  with_two_works(() => {
    write_file("box/round.json", (read_file("box/round.json") else "").replace(".py", ".alee"))
    expect ok("draw Bob").starts_with("You're reviewing copy 1, which is in copy-1.\n")
  })
}
