// `open`, and the roster.
import server/scenarios { read_file, remove_file, run_command, write_file }
import ../main { with_machine }
import ./classes { with_class }
import ./helpers { expect_no_change, expect_refusal, ok, ok_all, saved_round }
import ./messages

test "a round is opened once, and opening it again changes nothing" with scenarios {
  with_machine(() => {
    write_file("roster", "Ann, Bob\nCy\nDee\n")
    expect ok("open roster") == "The round is open, for 4 students in 3 teams.\n"
    saved = read_file("box/round.json")
    _ = ok("open roster")

    write_file("other", "Ann\nBob\nCy\nDee\n")
    expect_refusal("open other", messages.other_round)
    expect read_file("box/round.json") == saved
    _ = ok("--box second open other")
  })
}

test "last week's round doesn't pass for a new one" with scenarios {
  (steps, works): (List<Text>, Int) = each(
    ([], 0),
    (["hand-in Ann Ann.py", "drop Dee"], 1),
    (["hand-in Ann Ann.py", "hand-in Bob Ann.py", "hand-in Cy Cy.py", "draw Ann", "drop Cy"], 3),
  )

  with_class("Ann, Bob\nCy\nDee", () => {
    ok_all(steps)
    expect_no_change(() => {
      expect ok("open roster")
        == "This round was already open, for 4 students in 3 teams. Works handed in: {works}.\n"
          + "For a new round, use a new folder.\n"
    })
  })
}

test "a roster may have comments, blank lines and spaces around its names" with scenarios {
  with_machine(() => {
    write_file("roster", "# Period 3\r\nAnn Lee , Bob\r\n\r\nCy  # new\r\nDee\r\n")
    expect ok("open roster") == "The round is open, for 4 students in 3 teams.\n"
    write_file("other", "Ann Lee\nBob\nCy\nDee\n")
    expect_refusal("open other", messages.other_round)
  })
}

test "a roster that could never be completed is refused" with scenarios {
  with_machine(() => {
    write_file("roster", each("Ann\nBob", "Ann, Bob, Cy\nDee\nEve"))
    result = run_command("open roster")
    expect result.exit_code == 1 and result.stderr.contains("no team of over half the class")
    expect read_file("box/round.json") is none
  })
}

test "a damaged round is reported, and isn't replaced" with scenarios {
  with_machine(() => {
    write_file("roster", "Ann\nBob\nCy\n")
    write_file("box/round.json", "\{")
    result = run_command("open roster")
    expect result.exit_code == 2 and result.stderr.contains("the box is damaged")
    expect read_file("box/round.json") == "\{"
  })
}

// With a seed that was known, a student could work out from the roster whose work they drew.
test "each round has a seed of its own" with scenarios {
  with_class("Ann\nBob\nCy", () => {
    first = saved_round().seed
    remove_file("box/round.json")
    _ = ok("open roster")
    expect saved_round().seed != first
  })
}
