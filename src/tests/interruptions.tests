// Commands that are cut short, and then run again.
import server/scenarios { check_all_or_nothing, start_command, write_file }
import ../main { with_machine }
import ./classes {
  with_draws_under_way, with_one_review_back, with_stalled_reviewer, with_two_works,
}
import ./helpers { Harm, harm_review, ok }

test "after a kill, a power cut or a failing disk, running it again finishes the job"
    with scenarios {
  set_time_limit(120s)
  command =
    each("hand-in Dee Dee.py", "draw Ann", "hand-back Bob 2 review.txt", "drop Ann", "excuse Bob")
  with_draws_under_way(() => {
    _ = ok("hand-in Cy Cy.py")
    check_all_or_nothing(command, reads: ["status", "reviews"])
  })
}

test "opening a round is all or nothing" with scenarios {
  with_machine(() => {
    write_file("roster", "Ann\nBob\nCy\n")
    check_all_or_nothing("open roster", reads: ["status"], ignored_files: ["box/round.json"])
  })
}

test "an interrupted replacement is finished by the same command" with scenarios {
  set_time_limit(120s)
  command = each("hand-in Cy", "hand-back Ann 1")
  with_draws_under_way(() => {
    _ = ok("hand-in Cy Cy.py")
    write_file("signed", "by Ann and Cy\n")
    check_all_or_nothing("{command} signed --replace --anyway", reads: ["status", "reviews"])
  })
}

test "an interrupted mend is finished by the same command" with scenarios {
  set_time_limit(120s)
  harm = each(Harm.altered, :folder_instead)
  with_draws_under_way(() => {
    harm_review("Nice loop.\n", harm)
    check_all_or_nothing("hand-back Ann 1 review.txt", reads: ["reviews"])
  })
}

test "an interrupted make-up is finished by the same command" with scenarios {
  set_time_limit(120s)
  with_stalled_reviewer(() => {
    _ = ok("excuse Bob")
    check_all_or_nothing("draw --extra Eve", reads: ["status"])
  })
}

test "an interrupted assignment is finished by the same command" with scenarios {
  set_time_limit(120s)
  with_one_review_back(() => check_all_or_nothing("assign Ann Cy", reads: ["status"]))
}

test "a draw whose answer was lost isn't used up" with scenarios {
  with_two_works(() => {
    process = start_command("draw Ann")
    process.close_output()
    expect process.wait_for_exit(1m) == 2
    expect ok("draw Ann").starts_with("You're reviewing copy 1,")
    expect ok("status").contains("Reviews under way: 1. Still to draw: 5.")
  })
}
