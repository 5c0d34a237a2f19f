// `feedback`, `reviews`, `status` and `what-if`.
import server/scenarios { read_file, write_file }
import ../round { Student, Work }
import ./classes { with_draws_under_way, with_two_works }
import ./helpers { ok }
import ./messages

test "an author reads reviews without names, and the teacher with them" with scenarios {
  with_two_works(() => {
    _ = ok("draw Ann")
    expect ok("feedback Bob") == messages.no_feedback
    expect ok("reviews") == "No review has come back yet.\n"

    _ = ok("hand-back Ann 1 review.txt")
    expect ok("feedback Bob") == "Review 1 of your work:\n    Nice loop.\n"
    expect ok("feedback Ann") == messages.no_feedback

    write_file("review.txt", "Second thoughts.")
    _ = ok("hand-back --replace Ann 1 review.txt")
    expect ok("reviews") == "Copy 1: Ann's review of Bob's work\n    Second thoughts.\n"
  })
}

test "the teacher sees who has done what" with scenarios {
  with_two_works(() => {
    _ = ok("draw Ann")
    _ = ok("draw Bob")
    _ = ok("hand-back Ann 1 review.txt")
    expect ok("status") == """
      Student  Team  Work        Reviews written  Reviews received
      Ann      1     handed in   1                0
      Bob      2     handed in   0                1
      Cy       3     not in yet  0                0

      Copy  Reviewer  Author  Review
      1     Ann       Bob     handed back
      2     Bob       Ann     under way

      The round can be completed. Reviews under way: 1. Still to draw: 4.

      """

    _ = ok("hand-in Cy Cy.py")
    _ = ok("hand-back Bob 2 review.txt")
    for at, name in ["Ann", "Bob", "Cy", "Cy"] {
      _ = ok("draw {name}")
      expect not ok("status").contains("The round is complete")
      _ = ok("hand-back {name} {at + 3} review.txt")
    }

    expect ok("status").ends_with(messages.complete)
  })
}

test "what-if shows the effects of a dropout, and changes nothing" with scenarios {
  with_draws_under_way(() => {
    saved = read_file("box/round.json")
    expect ok("what-if") == """
      Dropping out  Completable  Copies canceled  Too few written  Too few received
      Ann           no           1                1                0
      Bob           no           1                0                1
      Cy            yes          0                0                0
      Dee           yes          0                0                0
      Eve           yes          0                0                0

      """

    preview = ok("what-if bob").lines().map(line => copy line)
    expect preview[..3] == [
      "If Bob drops out:",
      "Copy 2 is canceled: Bob's review of Ann's work.",
      "The round can't be completed in full. Reviews under way: 0. Still to draw: 7.",
    ]

    expect read_file("box/round.json") == saved
    expect ok("drop bob") == "Bob has dropped out.\n{preview[1..].join("\n")}\n"
    expect not ok("what-if").contains("Bob")
  })
}
