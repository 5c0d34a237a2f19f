// `draw --extra`, and `make-ups`.
import server/scenarios { read_file, run_command }
import ../box
import ../round { Draw, Student, Work }
import ./classes { reviewed, with_draws, with_stalled_reviewer, with_two_left_over, with_two_works }
import ./helpers { expect_refusal, ok, ok_all }
import ./messages

test "a student with no work left makes up a review, which counts as one of their two"
    with scenarios {
  with_two_left_over(() => {
    expect_refusal("draw Dee", "{messages.nothing_left}. {messages.try_extra}")

    answer = "You're reviewing copy 9, which is in copy-9.py.\n"
      + "When you've written your review: swapbox --box=box hand-back Dee 9 FILE\n"
    for option in ["--extra", "--extra", ""] { expect ok("--box box draw {option} Dee") == answer }

    // The third review of that work leaves Dee and Eve as short as they were.
    _ = ok("hand-back Dee 9 review.txt")
    expect ok("status").ends_with("""
      It ends like this:
        Dee gets 1 review too few
        Eve writes 1 review too few
        Eve gets 1 review too few

      """)

    _ = ok("draw --extra Eve")
    expect read_file("copy-10.py") != read_file("copy-9.py")
  })
}

test "volunteers complete a round whose stalled reviewer is excused" with scenarios {
  with_stalled_reviewer(() => {
    expect_refusal("draw --extra Ann", messages.no_make_up)
    expect ok("excuse Bob") == """
      Bob is excused from reviewing.
      Copy 3 is taken back: Bob's review of Cy's work.
      The round can't be completed in full. Reviews under way: 0. Still to draw: 0.
      It ends like this:
        Cy gets 1 review too few
        Dee gets 1 review too few

      """

    expect ok("--box box draw --extra Ann")
      == "You're reviewing copy 10, which is in copy-10.py.\n"
        + "When you've written your review: swapbox --box=box hand-back Ann 10 FILE\n"
    expect ok("status") == """
      Student  Team  Work                Reviews written  Reviews received
      Ann      1     handed in           2                2
      Bob      2     handed in, excused  0                2
      Cy       3     handed in           2                1
      Dee      4     handed in           2                1
      Eve      5     handed in           2                2

      Copy  Reviewer  Author  Review
      1     Ann       Bob     handed back
      2     Ann       Cy      handed back
      3     Bob       Cy      taken back
      4     Cy        Dee     handed back
      5     Cy        Eve     handed back
      6     Dee       Eve     handed back
      7     Dee       Ann     handed back
      8     Eve       Ann     handed back
      9     Eve       Bob     handed back
      10    Ann       Dee     under way

      The round can't be completed in full. Reviews under way: 1. Still to draw: 0.
      It ends like this:
        Cy gets 1 review too few

      """

    // Only Cy's work is short now, and Bob never gets that again.
    expect_refusal("draw --extra Bob", messages.no_make_up)
    expect ok("what-if Cy").ends_with("can be completed. Reviews under way: 1. Still to draw: 0.\n")
    _ = ok("draw --extra Eve")
    for copy_of in ["Ann 10", "Eve 11"] { _ = ok("hand-back {copy_of} review.txt") }
    expect ok("status").ends_with(messages.complete)
  })
}

test "an excused volunteer hears of the copy that was taken back, and can lose another"
    with scenarios {
  with_stalled_reviewer(() => {
    _ = ok("excuse Bob")
    answer = ok("draw --extra Bob")
    expect answer.starts_with("Copy 3 was taken back.\nYou're reviewing copy 10,")
    expect ok("draw Bob") == answer
    expect ok("excuse Bob").contains("\nCopy 10 is taken back: Bob's review of Dee's work.\n")
    expect_refusal("draw --extra Bob", messages.no_make_up)
  })
}

test "a volunteer who has finished hears that their make-up was canceled" with scenarios {
  with_stalled_reviewer(() => {
    ok_all(["excuse Bob", "draw --extra Ann", "drop Dee"])
    expect_refusal("draw Ann", "{messages.all_done}. {messages.canceled_note(10)}")
  })
}

test "a volunteer waits for a work that isn't in yet" with scenarios {
  with_two_works(() => {
    ok_all(["draw Ann", "hand-back Ann 1 review.txt", "excuse Ann", "excuse Cy"])

    expect_refusal("draw --extra Cy", messages.hand_in_first)
    expect run_command("draw --extra Ann").exit_code == 3
    expect_refusal("draw Ann", messages.excused)
    _ = ok("hand-in Cy Cy.py")
    expect ok("draw --extra Ann").starts_with("You're reviewing copy 2,")
  })
}

test "a volunteer doesn't take the work that a classmate needs, and a dropout mends a review"
    with scenarios {
  draws = reviewed([(0, 1), (0, 2), (1, 0), (2, 3), (2, 4), (3, 4), (3, 2)]) + [
    Draw {
      reviewer: 4,
      author: 1,
      progress: :returned(box.digest_of("Name the loop variable.\n")),
    },
    Draw { reviewer: 4, author: 0 },
  ]

  with_draws(["Ann", "Bob", "Cy", "Dee", "Eve"], draws, () => {
    _ = ok("drop Eve")

    // Dee's work is the only one that's left for Bob.
    expect_refusal("draw --extra Ann", messages.no_make_up)
    expect ok("hand-back Eve 8 review.txt") == "Your review of copy 8 is handed back.\n"
    expect ok("feedback Bob").contains("Name the loop variable.")
  })
}

test "the teacher sees who can draw a make-up, and a refusal tells just those students"
    with scenarios {
  with_stalled_reviewer(() => {
    expect ok("make-ups") == "Nobody can draw a make-up now.\n"
    expect_refusal("draw Ann", messages.all_done)

    _ = ok("excuse Bob")
    expect ok("make-ups") == """
      Ann can volunteer a review.
      Bob can volunteer a review.
      Dee can volunteer a review.
      Eve can volunteer a review.

      """

    expect_refusal("draw Ann", "{messages.all_done}. {messages.try_extra}")
    expect_refusal("draw Bob", "{messages.excused}. {messages.try_extra}")
    expect_refusal("draw Cy", messages.all_done)
  })
}

test "both kinds of make-up are listed, in roster order" with scenarios {
  with_two_left_over(() => {
    _ = ok("draw --extra Bob")
    expect ok("make-ups") == """
      Ann can volunteer a review.
      Cy can volunteer a review.
      Dee can make up a missing review.
      Eve can make up a missing review.

      """
  })
}
