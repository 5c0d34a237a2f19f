// `assign`.
import server/scenarios { CommandResult, read_file }
import ../round { Student, Work }
import ./classes {
  hand_in, reviewed, with_class, with_draws, with_one_review_back, with_stalled_reviewer,
}
import ./helpers { expect_no_change, expect_refusal, observe, ok, ok_all }
import ./messages

test "the teacher assigns a work, and the student collects it" with scenarios {
  with_one_review_back(() => {
    line = "Copy 2 is assigned: Ann's review of Cy's work.\n"
    expect observe("assign ann CY") == (CommandResult { exit_code: 0, stdout: line }, [])

    expect_no_change(() => { expect ok("assign Ann Cy") == line })
    expect_refusal("assign Ann Dee", "Ann is still reviewing copy 2")
    expect_refusal("assign Dee Cy", "Cy's work has been drawn twice already")
    expect_refusal("assign Bob Ann", "Bob and Ann are teammates")
    expect_refusal("assign Dee Fay", "Fay hasn't handed in yet")
    expect ok("status") == """
      Student  Team  Work        Reviews written  Reviews received
      Ann      1     handed in   0                0
      Bob      1     handed in   1                0
      Cy       2     handed in   0                1
      Dee      3     handed in   0                0
      Eve      4     handed in   0                0
      Fay      5     not in yet  0                0

      Copy  Reviewer  Author  Review
      1     Bob       Cy      handed back
      2     Ann       Cy      under way

      The round can be completed. Reviews under way: 1. Still to draw: 10.

      """

    expect ok("--box box draw Ann {each("", "--extra")}")
      == "You're reviewing copy 2, which is in copy-2.py.\n"
        + "When you've written your review: swapbox --box=box hand-back Ann 2 FILE\n"
    expect read_file("copy-2.py") == "print(2)\n"
  })
}

test "the teacher is told why a pairing is refused, and nothing changes" with scenarios {
  (setup, pairing, message): (List<Text>, Str, Str) = each(
    ([], "Zed Cy", messages.unknown_name),
    ([], "Cy Zed", messages.unknown_name),
    (["drop Dee"], "dee Cy", "Dee has been dropped from this round"),
    (["drop Dee"], "Cy dee", "Dee has been dropped from this round"),
    ([], "Fay Dee", "Fay hasn't handed in yet"),
    (["excuse Dee"], "Dee Cy", "Dee is excused from reviewing"),
    ([], "Cy cy", "nobody reviews their own work"),
    ([], "Bob Cy", "Bob has drawn Cy's work before"),
    (
      ["assign Bob Dee", "hand-back Bob 2 review.txt"],
      "Bob Eve",
      "Bob has drawn two works already",
    ),
  )

  with_one_review_back(() => {
    ok_all(setup)
    expect_refusal("assign {pairing}", message)
  })
}

test "a pairing that would leave a classmate without a work is refused" with scenarios {
  with_class("Ann, Bob\nCy\nDee", () => {
    hand_in(["Cy", "Dee"])
    expect_refusal(
      "assign Cy Dee",
      "that pairing would make the round impossible to complete. Choose another reviewer or work",
    )
  })
}

test "a pairing that would cost a classmate a review in a short round is refused" with scenarios {
  with_draws(["Ann", "Bob", "Cy", "Dee"], reviewed([(1, 3), (1, 0), (3, 1)]), () => {
    _ = ok("drop Bob")
    expect ok("status").contains("Reviews under way: 0. Still to draw: 4.")
    expect_refusal(
      "assign Dee Ann",
      "that pairing would leave the round shorter. Choose another reviewer or work",
    )

    for _ in 0..2 {
      expect ok("assign Dee Cy") == "Copy 4 is assigned: Dee's review of Cy's work.\n"
    }

    expect ok("status").contains("Reviews under way: 1. Still to draw: 3.")
  })
}

test "an assigned draw is canceled or taken back like any other, and then stops counting"
    with scenarios {
  with_one_review_back(() => {
    _ = ok("assign Ann Cy")
    expect ok("excuse Ann").contains("\nCopy 2 is taken back: Ann's review of Cy's work.\n")
    expect ok("assign Bob Dee") == "Copy 3 is assigned: Bob's review of Dee's work.\n"
    expect ok("drop Dee").contains("\nCopy 3 is canceled: Bob's review of Dee's work.\n")
    expect ok("assign Eve Cy") == "Copy 4 is assigned: Eve's review of Cy's work.\n"
    expect ok("assign Bob Eve") == "Copy 5 is assigned: Bob's review of Eve's work.\n"
  })
}

test "assigning never starts a make-up, but prints the line of one that's open" with scenarios {
  with_stalled_reviewer(() => {
    _ = ok("excuse Bob")
    expect_refusal("assign Ann Dee", "Ann has drawn two works already")
    expect_refusal("assign Bob Dee", "Bob is excused from reviewing")
    _ = ok("draw --extra Bob")
    expect_no_change(() => {
      expect ok("assign Bob Dee") == "Copy 10 is assigned: Bob's review of Dee's work.\n"
    })
  })
}
