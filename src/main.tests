// These tests run the real main on a simulated machine.
import server/scenarios {
  CommandResult, check_all_or_nothing, check_concurrent, main_host, read_file, start_command, wait,
  write_file,
}
import ./tests/classes {
  hand_in, reviewed, with_class, with_draws, with_draws_under_way, with_one_review_back,
  with_stalled_reviewer, with_two_works,
}
import ./tests/helpers {
  Harm, every_file, expect_no_change, expect_refusal, expect_stop, harm_review, observe, ok, ok_all,
  save_round, saved_round,
}
import ./tests/messages

pub fn with_machine(scene: fn()) {
  scenarios.run(main, autostart: false, settings: ["SWAPBOX=box"], scene: scene)
}

test "of two teachers who open a round at once, just one is told that it's new" with scenarios {
  with_machine(() => {
    write_file("roster", "Ann\nBob\nCy\n")
    runs = [start_command("open roster"), start_command("open roster")]
    for run in runs { expect run.wait_for_exit(1m) == 0 }
    expect runs.count(run => run.stdout().starts_with("The round is open")) == 1
  })
}

test "the box has to be named" with scenarios {
  scenarios.run(main, autostart: false, scene: () => {
    expect_stop("open roster", 2, "name the shared folder with --box, or set SWAPBOX")
  })
}

// Commands that all succeed after `with_draws_under_way`, and that can get in each other's way.
table Racer  | arguments: Str {
  hand_in    | "hand-in Dee Dee.py"
  replace    | "hand-in --replace Cy Eve.py"
  draw       | "draw Ann"
  other_draw | "draw Cy"
  redraw     | "draw Bob"
  hand_back  | "hand-back Bob 2 review.txt"
  drop       | "drop Ann"
  excuse     | "excuse Bob"
  reopen     | "open roster"
  read       | "reviews"
}

test "two commands at once act as if one ran after the other" with scenarios {
  set_time_limit(120s)
  (first, second) = (each(Racer.all), each(Racer.all))
  with_draws_under_way(() => {
    _ = ok("hand-in Cy Cy.py")
    check_concurrent(first.arguments, second.arguments, reads: ["status", "reviews"])
  })
}

test "after a kill, a power cut or a failing disk, running it again finishes the job"
    with scenarios {
  set_time_limit(120s)
  command =
    each("hand-in Dee Dee.py", "draw Ann", "hand-back Bob 2 review.txt", "drop Ann", "excuse Bob")
  with_draws_under_way(() => {
    _ = ok("hand-in Cy Cy.py")
    check_all_or_nothing(command, reads: ["status", "reviews"])
  })
}

test "of two different files that are sent at once, the second is refused" with scenarios {
  command = each("hand-in Cy", "hand-back Bob 2")
  with_draws_under_way(() => { check_concurrent("{command} Cy.py", "{command} Dee.py") })
}

test "an interrupted replacement is finished by the same command" with scenarios {
  set_time_limit(120s)
  command = each("hand-in Cy", "hand-back Ann 1")
  with_draws_under_way(() => {
    _ = ok("hand-in Cy Cy.py")
    write_file("signed", "by Ann and Cy\n")
    check_all_or_nothing("{command} signed --replace --anyway", reads: ["status", "reviews"])
  })
}

test "an interrupted mend is finished by the same command" with scenarios {
  set_time_limit(120s)
  harm = each(Harm.altered, :folder_instead)
  with_draws_under_way(() => {
    harm_review("Nice loop.\n", harm)
    check_all_or_nothing("hand-back Ann 1 review.txt", reads: ["reviews"])
  })
}

test "opening a round is all or nothing" with scenarios {
  with_machine(() => {
    write_file("roster", "Ann\nBob\nCy\n")
    check_all_or_nothing("open roster", reads: ["status"], ignored_files: ["box/round.json"])
  })
}

test "a draw whose answer was lost isn't used up" with scenarios {
  with_two_works(() => {
    process = start_command("draw Ann")
    process.close_output()
    expect process.wait_for_exit(1m) == 2
    expect ok("draw Ann").starts_with("You're reviewing copy 1,")
    expect ok("status").contains("Reviews under way: 1. Still to draw: 5.")
  })
}

// Holds the box's lock, as a run that has been suspended would.
fn with_lock_held(scene: fn()) {
  main_host().run_function(() => {
    _lock = io.lock("box/lock")
    scene()
  })
}

test "a change gives up after 30 seconds without the lock, and leaves the box alone"
    with scenarios {
  command = each(
    "hand-in Dee Dee.py",
    "draw Ann",
    "hand-back Bob 2 review.txt",
    "drop Ann",
    "excuse Bob",
    "assign Ann Cy",
    "open roster",
  )

  with_draws_under_way(() => {
    _ = ok("hand-in Cy Cy.py")
    expect_no_change(() => with_lock_held(() => {
      process = start_command(command)
      wait(29s)
      expect process.exit_code() is none
      expect process.wait_for_exit(2s) == 3
      expect process.stdout() == ""
      expect process.stderr() == "swapbox: another run has kept the box locked for 30s. Try again\n"
    }))

    _ = ok(command)
  })
}

test "a change goes ahead if the lock is released in time" with scenarios {
  with_two_works(() => {
    var waiting = List<scenarios.HostProcess>()
    with_lock_held(() => {
      waiting.push(start_command("draw Ann"))
      wait(29s)
      expect read_file("copy-1.py") is none
    })

    expect waiting[0].wait_for_exit(1s) == 0
    expect read_file("copy-1.py") == "print(1)\n"
  })
}

test "a command that only reads doesn't wait for the lock, and writes nothing" with scenarios {
  command = each("feedback Bob", "status", "reviews", "what-if", "what-if Ann", "make-ups")
  with_draws_under_way(() => {
    output = ok(command)
    expect_no_change(() => with_lock_held(() => {
      process = start_command(command)
      expect process.wait_for_exit(1s) == 0
      expect process.stdout() == output
    }))
  })
}

// Rewrites the round so that what each classmate did was done by the one who's `shift` places on.
// So every work that the student drew has another author, and every review another reviewer.
fn recast_classmates(student: Size, shift: Size) {
  real = saved_round()
  classmates = List.filled_by(real.students.size, at => Size(at)).filter(at => at != student)
  var actor_for = List.filled(real.students.size, student)
  for at, classmate in classmates {
    actor_for[classmate] = classmates[(at + shift) % classmates.size]
  }

  var recast = copy real
  for at, role in real.students {
    recast.students[actor_for[at]] = round.Student {
      ..role,
      name: real.students[actor_for[at]].name,
    }
  }

  for edit draw in recast.draws {
    (draw.reviewer, draw.author) = (actor_for[draw.reviewer], actor_for[draw.author])
  }

  save_round(recast)
}

// Runs a student's command with the classmates recast, and then for real. They mustn't be able to
// tell which was which.
fn run_both_ways(student: Size, shift: Size, arguments: Str) -> CommandResult {
  real = saved_round()
  recast_classmates(student, shift)
  (recast_result, recast_copies) = observe(arguments)
  save_round(real)
  (result, copies) = observe(arguments)

  expect result == recast_result
  if saved_round().draws.size == real.draws.size {
    expect copies == recast_copies
  } else {
    // A new draw picks at random, so it may be of another work.
    expect copies.map(made => made.0) == recast_copies.map(made => made.0)
  }

  result
}

// A round that meets every answer that depends on the draws. Each line has a command, and part of
// its answer.
const anonymous_round: List<(Text, Text)> = [
  ("draw Ann", "hand in your own work"),
  ("hand-in Ann other.py", "is handed in"),
  ("hand-in Ann Ann.py", "a different work is already there"),
  ("hand-in Ann Ann.py --replace", "is handed in, in place of"),
  ("draw Ann", "nothing that you can draw yet"),
  ("hand-in Bob Bob.py", "is handed in"),
  ("draw Ann", "reviewing copy 1,"),
  ("hand-in Bob other.py", "has already been drawn"),
  ("hand-in Ann other.py", "you've drawn a classmate's work"),
  ("hand-in Cy Cy.py", "is handed in"),
  ("draw Ann", "reviewing copy 1,"),
  ("hand-back Bob 1 Bob.py", "you haven't drawn a copy with that number"),
  ("hand-back Cy 1 Cy.py", "you haven't drawn a copy with that number"),
  ("hand-back Cy 2 Cy.py", "you haven't drawn a copy with that number"),
  ("feedback Bob", "No review"),
  ("hand-back Ann 1 other.py", "is handed back"),
  ("hand-back Ann 1 Ann.py", "a different review is already there"),
  ("hand-back Ann 1 Ann.py --replace", "is handed back, in place of"),
  ("feedback Bob", "Review 1 of"),
  ("draw Ann", "reviewing copy 2,"),
  ("hand-back Ann 2 other.py", "is handed back"),
  ("draw Ann", "you've handed back both"),
  ("draw Cy", "reviewing copy 3,"),
  ("drop Ann", "Copy 3 is canceled"),
  ("draw Ann", "you've been dropped"),
  ("feedback Ann", "No review"),
  ("hand-back Cy 3 Cy.py", "that copy was canceled"),
  ("draw Cy", "Copy 3 was canceled"),
  ("draw Cy", "reviewing copy 4,"),
  ("hand-back Cy 4 Cy.py", "is handed back"),
  ("feedback Bob", "Review 2 of"),
  ("drop Dee", "has dropped out"),
  ("draw Cy", "no work is left"),
]

// The same for the answers that follow from an excuse or a make-up.
const anonymous_make_ups: List<(Text, Text)> = [
  ("hand-in Ann Ann.py", "is handed in"),
  ("hand-in Bob Bob.py", "is handed in"),
  ("draw Ann --extra", "reviewing copy 1,"),
  ("excuse Ann", "Copy 1 is taken back"),
  ("hand-back Ann 1 other.py", "that copy was taken back"),
  ("draw Ann", "you've been excused"),
  ("draw Ann --extra", "nothing that you can draw yet"),
  ("hand-in Cy Cy.py", "is handed in"),
  ("draw Ann", "with --extra"),
  ("draw Ann --extra", "Copy 1 was taken back"),
  ("draw Ann", "reviewing copy 2,"),
  ("hand-back Ann 2 other.py", "is handed back"),
  ("feedback Cy", "Review 1 of"),
  ("drop Dee", "has dropped out"),
  ("draw Ann --extra", "no make-up"),
]

// And for a copy that's canceled when there's no other.
const anonymous_cancellation: List<(Text, Text)> = [
  ("hand-in Ann Ann.py", "is handed in"),
  ("hand-in Bob Bob.py", "is handed in"),
  ("draw Ann", "reviewing copy 1,"),
  ("drop Bob", "Copy 1 is canceled"),
  ("draw Ann", "copy 1 was canceled"),
  ("draw Ann --extra", "copy 1 was canceled"),
]

test "what a student sees doesn't depend on who wrote or reviewed a work" with scenarios {
  script = each(anonymous_round, anonymous_make_ups, anonymous_cancellation)
  (names, shift) = (["Ann", "Bob", "Cy", "Dee"], each(1, 2))
  with_class(names.join("\n"), () => {
    write_file("other.py", "pass\n")
    for (command, answer) in script {
      if command.starts_with("drop") or command.starts_with("excuse") {
        expect ok(command).contains(answer)
        continue
      }

      student = names.find_where(name => command.words().get(1) == name) else panic("no such name")
      result = run_both_ways(student, shift, command)
      seen = result.stdout + result.stderr
      expect seen.contains(answer)
      expect not names.any(name => name != names[student] and seen.contains(name))
    }
  })
}

test "make-ups that are drawn at once act as if they took turns" with scenarios {
  other = each("draw --extra Ann", "draw --extra Bob", "excuse Ann", "drop Dee")
  with_stalled_reviewer(() => {
    _ = ok("excuse Bob")
    check_concurrent("draw --extra Ann", other, reads: ["status"])
  })
}

test "an interrupted make-up is finished by the same command" with scenarios {
  set_time_limit(120s)
  with_stalled_reviewer(() => {
    _ = ok("excuse Bob")
    check_all_or_nothing("draw --extra Eve", reads: ["status"])
  })
}

test "the teacher assigns a work, and the student collects it" with scenarios {
  with_one_review_back(() => {
    line = "Copy 2 is assigned: Ann's review of Cy's work.\n"
    expect observe("assign ann CY") == (CommandResult { exit_code: 0, stdout: line }, [])

    expect_no_change(() => { expect ok("assign Ann Cy") == line })
    expect_refusal("assign Ann Dee", "Ann is still reviewing copy 2")
    expect_refusal("assign Dee Cy", "Cy's work has been drawn twice already")
    expect_refusal("assign Bob Ann", "Bob and Ann are teammates")
    expect_refusal("assign Dee Fay", "Fay hasn't handed in yet")
    expect ok("status") == """
      Student  Team  Work        Reviews written  Reviews received
      Ann      1     handed in   0                0
      Bob      1     handed in   1                0
      Cy       2     handed in   0                1
      Dee      3     handed in   0                0
      Eve      4     handed in   0                0
      Fay      5     not in yet  0                0

      Copy  Reviewer  Author  Review
      1     Bob       Cy      handed back
      2     Ann       Cy      under way

      The round can be completed. Reviews under way: 1. Still to draw: 10.

      """

    expect ok("--box box draw Ann {each("", "--extra")}")
      == "You're reviewing copy 2, which is in copy-2.py.\n"
        + "When you've written your review: swapbox --box=box hand-back Ann 2 FILE\n"
    expect read_file("copy-2.py") == "print(2)\n"
  })
}

test "the teacher is told why a pairing is refused, and nothing changes" with scenarios {
  (setup, pairing, message): (List<Text>, Str, Str) = each(
    ([], "Zed Cy", messages.unknown_name),
    ([], "Cy Zed", messages.unknown_name),
    (["drop Dee"], "dee Cy", "Dee has been dropped from this round"),
    (["drop Dee"], "Cy dee", "Dee has been dropped from this round"),
    ([], "Fay Dee", "Fay hasn't handed in yet"),
    (["excuse Dee"], "Dee Cy", "Dee is excused from reviewing"),
    ([], "Cy cy", "nobody reviews their own work"),
    ([], "Bob Cy", "Bob has drawn Cy's work before"),
    (
      ["assign Bob Dee", "hand-back Bob 2 review.txt"],
      "Bob Eve",
      "Bob has drawn two works already",
    ),
  )

  with_one_review_back(() => {
    ok_all(setup)
    expect_refusal("assign {pairing}", message)
  })
}

test "a pairing that would leave a classmate without a work is refused" with scenarios {
  with_class("Ann, Bob\nCy\nDee", () => {
    hand_in(["Cy", "Dee"])
    expect_refusal(
      "assign Cy Dee",
      "that pairing would make the round impossible to complete. Choose another reviewer or work",
    )
  })
}

test "a pairing that would cost a classmate a review in a short round is refused" with scenarios {
  with_draws(["Ann", "Bob", "Cy", "Dee"], reviewed([(1, 3), (1, 0), (3, 1)]), () => {
    _ = ok("drop Bob")
    expect ok("status").contains("Reviews under way: 0. Still to draw: 4.")
    expect_refusal(
      "assign Dee Ann",
      "that pairing would leave the round shorter. Choose another reviewer or work",
    )

    for _ in 0..2 {
      expect ok("assign Dee Cy") == "Copy 4 is assigned: Dee's review of Cy's work.\n"
    }

    expect ok("status").contains("Reviews under way: 1. Still to draw: 3.")
  })
}

test "an assigned draw is canceled or taken back like any other, and then stops counting"
    with scenarios {
  with_one_review_back(() => {
    _ = ok("assign Ann Cy")
    expect ok("excuse Ann").contains("\nCopy 2 is taken back: Ann's review of Cy's work.\n")
    expect ok("assign Bob Dee") == "Copy 3 is assigned: Bob's review of Dee's work.\n"
    expect ok("drop Dee").contains("\nCopy 3 is canceled: Bob's review of Dee's work.\n")
    expect ok("assign Eve Cy") == "Copy 4 is assigned: Eve's review of Cy's work.\n"
    expect ok("assign Bob Eve") == "Copy 5 is assigned: Bob's review of Eve's work.\n"
  })
}

test "assigning never starts a make-up, but prints the line of one that's open" with scenarios {
  with_stalled_reviewer(() => {
    _ = ok("excuse Bob")
    expect_refusal("assign Ann Dee", "Ann has drawn two works already")
    expect_refusal("assign Bob Dee", "Bob is excused from reviewing")
    _ = ok("draw --extra Bob")
    expect_no_change(() => {
      expect ok("assign Bob Dee") == "Copy 10 is assigned: Bob's review of Dee's work.\n"
    })
  })
}

test "a student can't tell an assigned copy from one that they drew" with scenarios {
  (option, has_lost_one) = (each("", "--extra"), each(false, true))
  with_one_review_back(() => {
    if has_lost_one { ok_all(["assign Ann Dee", "drop Dee"]) }

    before = saved_round()
    drawn = observe("draw Ann {option}")
    expect drawn.0.exit_code == 0 and drawn.0.stdout.contains("was canceled") == has_lost_one
    files = every_file()
    author = saved_round().draws[before.draws.size].author

    save_round(before)
    _ = ok("assign Ann {before.students[author].name}")
    expect every_file() == files
    expect observe("draw Ann {option}") == drawn
  })
}

test "an assignment and another command at once act as if they took turns" with scenarios {
  other = each(
    "assign Ann Cy",
    "assign Ann Dee",
    "assign Dee Cy",
    "assign Dee Eve",
    "draw Ann",
    "draw Dee",
    "hand-in --replace Ann Fay.py",
    "excuse Ann",
    "drop Cy",
  )

  with_one_review_back(() => check_concurrent("assign Ann Cy", other, reads: ["status"]))
}

test "an interrupted assignment is finished by the same command" with scenarios {
  set_time_limit(120s)
  with_one_review_back(() => check_all_or_nothing("assign Ann Cy", reads: ["status"]))
}

test "the help has assign" with scenarios {
  with_machine(() => { expect ok("--help").contains("\n  assign REVIEWER AUTHOR ") })
}
