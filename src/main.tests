// These tests run the real main on a simulated machine.
import shlex
import server/scenarios {
  CommandResult, check_all_or_nothing, check_concurrent, main_host, read_file, remove_file,
  run_command, start_command, wait, write_file,
}
import ./privacy
import ./tests/classes {
  hand_in, reviewed, with_class, with_draws, with_draws_under_way, with_one_review_back,
  with_stalled_reviewer, with_three_reviews, with_two_left_over, with_two_works,
}
import ./tests/helpers {
  Harm, every_file, expect_no_change, expect_refusal, expect_stop, harm_review, listing_of, observe,
  ok, ok_all, save_round, saved_round, stored_at,
}
import ./tests/messages

pub fn with_machine(scene: fn()) {
  scenarios.run(main, autostart: false, settings: ["SWAPBOX=box"], scene: scene)
}

test "of two teachers who open a round at once, just one is told that it's new" with scenarios {
  with_machine(() => {
    write_file("roster", "Ann\nBob\nCy\n")
    runs = [start_command("open roster"), start_command("open roster")]
    for run in runs { expect run.wait_for_exit(1m) == 0 }
    expect runs.count(run => run.stdout().starts_with("The round is open")) == 1
  })
}

test "the box has to be named" with scenarios {
  scenarios.run(main, autostart: false, scene: () => {
    expect_stop("open roster", 2, "name the shared folder with --box, or set SWAPBOX")
  })
}

test "a draw gives an anonymous copy, and the same one until it's reviewed" with scenarios {
  with_two_works(() => {
    expect_refusal("draw Cy", messages.hand_in_first)
    first = ok("draw Ann")
    expect first
      == "You're reviewing copy 1, which is in copy-1.py.\n"
        + "When you've written your review: swapbox hand-back Ann 1 FILE\n"
    expect read_file("copy-1.py") == "print(1)\n"

    _ = ok("hand-in Cy Cy.py")
    expect ok("draw Ann") == first
    remove_file("copy-1.py")
    expect ok("draw Ann") == first
    expect read_file("copy-1.py") == "print(1)\n"

    expect ok("hand-back Ann 1 review.txt") == messages.handed_back
    _ = ok("draw Ann")
    expect read_file("copy-2.py") == "print(2)\n"
  })
}

// The arguments of the command that a draw says to run next.
fn suggested_by(draw_output: Str, review_file: Str) -> Text {
  (_, some(command)) = draw_output.cut_text(": swapbox ") else panic("a draw suggests a command")
  "{command.trim_suffix("FILE\n")}{review_file}"
}

test "following a draw's advice doesn't replace a review in last week's box" with scenarios {
  with_two_works(() => {
    _ = ok("draw Ann")
    _ = ok("hand-back Ann 1 review.txt")

    for command in ["open roster", "hand-in Ann Ann.py", "hand-in Bob Bob.py"] {
      _ = ok("--box week2 {command}")
    }

    write_file("second.txt", "Nice recursion.\n")
    _ = ok(suggested_by(ok("--box week2 draw Ann"), "second.txt"))
    expect ok("feedback Bob") == "Review 1 of your work:\n    Nice loop.\n"
    expect ok("--box week2 feedback Bob") == "Review 1 of your work:\n    Nice recursion.\n"
  })
}

test "the command that a draw suggests hands back that copy, whatever the box and the name"
    with scenarios {
  name = each("Ann", "Pat O'Brien", "-Ann", "--help", "$HOME *")
  folder: Str? = each(none, "other", "Period 3, Ann's", "-x")
  option = if folder is some(named) { shlex.join(["--box={named}"]) } else { "" }
  with_machine(() => {
    write_file("roster", "{name}\nBob\nCy\n")
    write_file("work.py", "pass\n")
    write_file("review.txt", "Nice loop.\n")
    _ = ok("{option} open roster")
    for author in [name, "Bob"] { _ = ok("{option} hand-in -- {shlex.join([author])} work.py") }

    _ = ok(suggested_by(ok("{option} draw -- {shlex.join([name])}"), "review.txt"))
    expect ok("{option} reviews") == "Copy 1: {name}'s review of Bob's work\n    Nice loop.\n"
  })
}

// Hands in a file under that name, and checks the name of the copy that a classmate draws.
fn expect_copy_name(author: Str, file_name: Str, copy_name: Str) {
  with_class("{author}\nBob\nCy", () => {
    write_file(file_name, "print(0)\n")
    _ = ok(shlex.join(["hand-in", author, file_name]))
    _ = ok("hand-in Bob Bob.py")
    expect ok("draw Bob").starts_with("You're reviewing copy 1, which is in {copy_name}.\n")
    expect read_file(copy_name) == "print(0)\n"
  })
}

test "a name in place of an extension isn't passed on" with scenarios {
  expect_copy_name("Ann Lee", "homework.AnnLee", "copy-1")
}

test "words of the author's own aren't passed on as an extension" with scenarios {
  expect_copy_name("Ann Lee", each("hw.alee", "hw.AnnLeeHW1", ".annsort"), "copy-1")
}

test "a missing extension doesn't single out its author" with scenarios {
  expect_copy_name("Min Go", "sort.go", "copy-1.go")
}

test "every known extension is kept, whatever its author is called" with scenarios {
  extension = each(privacy.known_extensions)
  expect_copy_name(
    "Min {extension.replace(".", " ").trim()}",
    "sort{extension}",
    "copy-1{extension}",
  )
}

test "a very long extension doesn't keep the reviewer from their copy" with scenarios {
  expect_copy_name("Ann Lee", "a.{"x".repeat(250)}", "copy-1")
}

test "a student who has to wait gets an exit code of its own" with scenarios {
  with_two_works(() => {
    _ = ok("draw Ann")
    _ = ok("hand-back Ann 1 review.txt")
    expect_stop("draw Ann", 3, messages.not_yet)
  })
}

test "notes in a copy aren't overwritten" with scenarios {
  with_two_works(() => {
    _ = ok("draw Ann")
    write_file("copy-1.py", "print(1)  # why?\n")
    expect_refusal(
      "draw Ann",
      "your draw stands, but a different copy-1.py is already there. Move it, and draw again",
    )
    expect read_file("copy-1.py") == "print(1)  # why?\n"
  })
}

test "an altered work isn't given out, and handing it in again mends it" with scenarios {
  with_two_works(() => {
    stored = stored_at("print(1)\n")
    write_file(stored, "print(7)\n")
    expect_stop("draw Ann", 2, "the box is damaged: {stored.trim_prefix("box/")} has been altered")
    _ = ok("hand-in Bob Bob.py")
    expect ok("draw Ann").contains("copy 1,")
  })
}

test "an author reads reviews without names, and the teacher with them" with scenarios {
  with_two_works(() => {
    _ = ok("draw Ann")
    expect ok("feedback Bob") == messages.no_feedback
    expect ok("reviews") == "No review has come back yet.\n"

    _ = ok("hand-back Ann 1 review.txt")
    expect ok("feedback Bob") == "Review 1 of your work:\n    Nice loop.\n"
    expect ok("feedback Ann") == messages.no_feedback

    write_file("review.txt", "Second thoughts.")
    _ = ok("hand-back --replace Ann 1 review.txt")
    expect ok("reviews") == "Copy 1: Ann's review of Bob's work\n    Second thoughts.\n"
  })
}

test "one lost review doesn't hide the others" with scenarios {
  with_three_reviews(["Clear names.", "Nice loop.", "Needs tests."], () => {
    remove_file(stored_at("Clear names."))
    expect run_command("feedback Ann")
      == listing_of([("Review 1 of your work:", none), ("Review 2 of your work:", "Needs tests.")])
    expect run_command("reviews").stdout.contains("    Nice loop.\n")
  })
}

test "whichever reviews are damaged, and however, the rest are shown" (harms: [Harm?; 3])
    with scenarios {
  texts: List<Text> = ["Clear names.", "Nice loop.", "Needs tests."]
  left: List<Text?> = List.filled_by(3, at => if harms[at] is none { texts[at] } else { none })
  with_three_reviews(texts, () => {
    for at, harm in harms {
      if harm is some(done) { harm_review(texts[at], done) }
    }

    expect run_command("feedback Ann")
      == listing_of([("Review 1 of your work:", left[0]), ("Review 2 of your work:", left[2])])
    expect run_command("feedback Cy") == listing_of([("Review 1 of your work:", left[1])])
    expect run_command("reviews") == listing_of([
      ("Copy 1: Cy's review of Ann's work", left[0]),
      ("Copy 2: Ann's review of Cy's work", left[1]),
      ("Copy 3: Dee's review of Ann's work", left[2]),
    ])
  })
}

test "two reviews that share a lost file both count as damaged" with scenarios {
  with_three_reviews(["Fine.", "Nice loop.", "Fine."], () => {
    remove_file(stored_at("Fine."))
    expect run_command("feedback Ann")
      == listing_of([("Review 1 of your work:", none), ("Review 2 of your work:", none)])
  })
}

test "handing back the original bytes mends any damage, and other bytes take --replace"
    with scenarios {
  harm = each(Harm.all)
  with_three_reviews(["Clear names.", "Nice loop.", "Needs tests."], () => {
    whole = ok("reviews")
    harm_review("Clear names.", harm)
    expect run_command("reviews").exit_code == 2
    expect_refusal("hand-back Cy 1 Dee.txt", messages.review_is_there)
    expect ok("hand-back Cy 1 Cy.txt") == messages.handed_back
    expect ok("reviews") == whole
  })
}

test "a dropped student can mend a review with its very bytes, and that changes nothing else"
    with scenarios {
  harm = each(Harm.all)
  with_three_reviews(["Clear names.", "Nice loop.", "Needs tests."], () => {
    _ = ok("drop Cy")
    (whole, saved) = (ok("reviews"), read_file("box/round.json"))
    harm_review("Clear names.", harm)
    for options in ["", "--replace"] {
      expect_refusal("hand-back Cy 1 Dee.txt {options}", messages.dropped)
    }

    expect_refusal("hand-back Cy 3 Dee.txt", messages.not_your_copy)
    expect ok("hand-back Cy 1 Cy.txt") == messages.handed_back
    expect ok("reviews") == whole and read_file("box/round.json") == saved
  })
}

test "reviews can be handed back again after their whole folder is lost" with scenarios {
  with_three_reviews(["Clear names.", "Nice loop.", "Needs tests."], () => {
    whole = ok("reviews")
    main_host().run_function(() => io.remove_tree("box/files"))
    expect run_command("reviews").stderr == "swapbox: 3 reviews are damaged\n"
    for at, name in ["Cy", "Ann", "Dee"] { _ = ok("hand-back {name} {at + 1} {name}.txt") }
    expect ok("reviews") == whole
  })
}

test "the teacher sees who has done what" with scenarios {
  with_two_works(() => {
    _ = ok("draw Ann")
    _ = ok("draw Bob")
    _ = ok("hand-back Ann 1 review.txt")
    expect ok("status") == """
      Student  Team  Work        Reviews written  Reviews received
      Ann      1     handed in   1                0
      Bob      2     handed in   0                1
      Cy       3     not in yet  0                0

      Copy  Reviewer  Author  Review
      1     Ann       Bob     handed back
      2     Bob       Ann     under way

      The round can be completed. Reviews under way: 1. Still to draw: 4.

      """

    _ = ok("hand-in Cy Cy.py")
    _ = ok("hand-back Bob 2 review.txt")
    for at, name in ["Ann", "Bob", "Cy", "Cy"] {
      _ = ok("draw {name}")
      expect not ok("status").contains("The round is complete")
      _ = ok("hand-back {name} {at + 3} review.txt")
    }

    expect ok("status").ends_with(messages.complete)
  })
}

test "what-if shows the effects of a dropout, and changes nothing" with scenarios {
  with_draws_under_way(() => {
    saved = read_file("box/round.json")
    expect ok("what-if") == """
      Dropping out  Completable  Copies canceled  Too few written  Too few received
      Ann           no           1                1                0
      Bob           no           1                0                1
      Cy            yes          0                0                0
      Dee           yes          0                0                0
      Eve           yes          0                0                0

      """

    preview = ok("what-if bob").lines().map(line => copy line)
    expect preview[..3] == [
      "If Bob drops out:",
      "Copy 2 is canceled: Bob's review of Ann's work.",
      "The round can't be completed in full. Reviews under way: 0. Still to draw: 7.",
    ]

    expect read_file("box/round.json") == saved
    expect ok("drop bob") == "Bob has dropped out.\n{preview[1..].join("\n")}\n"
    expect not ok("what-if").contains("Bob")
  })
}

test "a dropout's reviews stand, and whoever held their work draws again" with scenarios {
  with_draws_under_way(() => {
    _ = ok("drop Ann")
    for command in ["hand-in Ann Ann.py", "draw Ann", "hand-back --replace Ann 1 Ann.py"] {
      expect_refusal(command, messages.dropped)
    }

    expect ok("feedback Bob").contains("Nice loop.")
    expect_refusal("hand-back Bob 2 review.txt", messages.canceled)

    _ = ok("hand-in Cy Cy.py")
    expect ok("draw Bob")
      .starts_with("Copy 2 was canceled, since its author dropped out.\nYou're reviewing copy 3,")
    expect ok("status").contains("2     Bob       Ann     canceled\n")
  })
}

test "a student who gets no new copy still hears that their last one was canceled" with scenarios {
  (steps, options, exit_code, reason): (List<Text>, Str, Int, Text) = each(
    ([], "", 3, messages.not_yet),
    ([], "--extra", 3, messages.not_yet),
    (["drop Cy", "drop Dee"], "", 1, messages.nothing_left),
    (["drop Cy", "drop Dee"], "--extra", 1, messages.no_make_up),
    (["excuse Ann"], "", 1, messages.excused),
    (["excuse Ann"], "--extra", 3, messages.not_yet),
    (["excuse Ann", "hand-in Cy Cy.py"], "", 1, "{messages.excused}. {messages.try_extra}"),
  )

  with_class("Ann\nBob\nCy\nDee", () => {
    hand_in(["Ann", "Bob"])
    ok_all(["draw Ann", "drop Bob"])

    ok_all(steps)
    expect_no_change(() => {
      for _ in 0..2 {
        expect_stop("draw Ann {options}", exit_code, "{reason}. {messages.canceled_note(1)}")
      }
    })

    _ = ok("drop Ann")
    expect_refusal("draw Ann {options}", messages.dropped)
  })
}

test "a round that a dropout leaves short goes as far as it can" with scenarios {
  with_two_works(() => {
    _ = ok("drop Cy")
    for at, name in ["Ann", "Bob"] {
      _ = ok("draw {name}")
      _ = ok("hand-back {name} {at + 1} review.txt")
    }

    expect_refusal("draw Ann", messages.nothing_left)
    expect ok("status").ends_with("""
      The round can't be completed in full. Reviews under way: 0. Still to draw: 0.
      It ends like this:
        Ann writes 1 review too few
        Ann gets 1 review too few
        Bob writes 1 review too few
        Bob gets 1 review too few

      """)
  })
}

test "excusing takes back the open draw, and leaves the student's work in" with scenarios {
  with_draws_under_way(() => {
    outlook = "The round can't be completed in full. Reviews under way: 0. Still to draw: 7.\n"
    expect ok("excuse bob").starts_with(
      "Bob is excused from reviewing.\nCopy 2 is taken back: Bob's review of Ann's work.\n{outlook}"
    )

    expect ok("excuse Bob").starts_with("Bob is excused from reviewing.\n{outlook}")
    expect_refusal(
      "hand-back Bob 2 review.txt",
      "that copy was taken back, since you've been excused from reviewing",
    )

    expect_refusal("draw Bob", messages.excused)
    expect ok("feedback Bob").contains("Nice loop.")
    expect ok("status").contains("Bob      2     handed in, excused  0                1\n")

    _ = ok("drop Bob")
    expect ok("status").contains("Bob      2     dropped out  0")
    expect ok("status").contains("2     Bob       Ann     taken back\n")
    expect_refusal("excuse Bob", "that student has dropped out, so they can't be excused")
    expect_refusal("excuse Zed", messages.unknown_name)
  })
}

test "an excused student can still hand in, be drawn, and replace or mend a review" with scenarios {
  with_draws_under_way(() => {
    for name in ["Ann", "Cy"] { _ = ok("excuse {name}") }
    expect ok("status").contains("Cy       3     not in yet, excused")
    _ = ok("hand-in Cy Cy.py")
    _ = ok("hand-back Bob 2 review.txt")
    _ = ok("draw Bob")
    expect read_file("copy-3.py") == "print(2)\n"

    harm_review("Nice loop.\n", :removed)
    _ = ok("hand-back Ann 1 review.txt")
    expect ok("feedback Bob").contains("Nice loop.")
    _ = ok("hand-back --replace Ann 1 Eve.py")
    expect ok("feedback Bob").contains("print(4)")
  })
}

// Commands that all succeed after `with_draws_under_way`, and that can get in each other's way.
table Racer  | arguments: Str {
  hand_in    | "hand-in Dee Dee.py"
  replace    | "hand-in --replace Cy Eve.py"
  draw       | "draw Ann"
  other_draw | "draw Cy"
  redraw     | "draw Bob"
  hand_back  | "hand-back Bob 2 review.txt"
  drop       | "drop Ann"
  excuse     | "excuse Bob"
  reopen     | "open roster"
  read       | "reviews"
}

test "two commands at once act as if one ran after the other" with scenarios {
  set_time_limit(120s)
  (first, second) = (each(Racer.all), each(Racer.all))
  with_draws_under_way(() => {
    _ = ok("hand-in Cy Cy.py")
    check_concurrent(first.arguments, second.arguments, reads: ["status", "reviews"])
  })
}

test "after a kill, a power cut or a failing disk, running it again finishes the job"
    with scenarios {
  set_time_limit(120s)
  command =
    each("hand-in Dee Dee.py", "draw Ann", "hand-back Bob 2 review.txt", "drop Ann", "excuse Bob")
  with_draws_under_way(() => {
    _ = ok("hand-in Cy Cy.py")
    check_all_or_nothing(command, reads: ["status", "reviews"])
  })
}

test "of two different files that are sent at once, the second is refused" with scenarios {
  command = each("hand-in Cy", "hand-back Bob 2")
  with_draws_under_way(() => { check_concurrent("{command} Cy.py", "{command} Dee.py") })
}

test "an interrupted replacement is finished by the same command" with scenarios {
  set_time_limit(120s)
  command = each("hand-in Cy", "hand-back Ann 1")
  with_draws_under_way(() => {
    _ = ok("hand-in Cy Cy.py")
    write_file("signed", "by Ann and Cy\n")
    check_all_or_nothing("{command} signed --replace --anyway", reads: ["status", "reviews"])
  })
}

test "an interrupted mend is finished by the same command" with scenarios {
  set_time_limit(120s)
  harm = each(Harm.altered, :folder_instead)
  with_draws_under_way(() => {
    harm_review("Nice loop.\n", harm)
    check_all_or_nothing("hand-back Ann 1 review.txt", reads: ["reviews"])
  })
}

test "opening a round is all or nothing" with scenarios {
  with_machine(() => {
    write_file("roster", "Ann\nBob\nCy\n")
    check_all_or_nothing("open roster", reads: ["status"], ignored_files: ["box/round.json"])
  })
}

test "a draw whose answer was lost isn't used up" with scenarios {
  with_two_works(() => {
    process = start_command("draw Ann")
    process.close_output()
    expect process.wait_for_exit(1m) == 2
    expect ok("draw Ann").starts_with("You're reviewing copy 1,")
    expect ok("status").contains("Reviews under way: 1. Still to draw: 5.")
  })
}

// Holds the box's lock, as a run that has been suspended would.
fn with_lock_held(scene: fn()) {
  main_host().run_function(() => {
    _lock = io.lock("box/lock")
    scene()
  })
}

test "a change gives up after 30 seconds without the lock, and leaves the box alone"
    with scenarios {
  command = each(
    "hand-in Dee Dee.py",
    "draw Ann",
    "hand-back Bob 2 review.txt",
    "drop Ann",
    "excuse Bob",
    "assign Ann Cy",
    "open roster",
  )

  with_draws_under_way(() => {
    _ = ok("hand-in Cy Cy.py")
    expect_no_change(() => with_lock_held(() => {
      process = start_command(command)
      wait(29s)
      expect process.exit_code() is none
      expect process.wait_for_exit(2s) == 3
      expect process.stdout() == ""
      expect process.stderr() == "swapbox: another run has kept the box locked for 30s. Try again\n"
    }))

    _ = ok(command)
  })
}

test "a change goes ahead if the lock is released in time" with scenarios {
  with_two_works(() => {
    var waiting = List<scenarios.HostProcess>()
    with_lock_held(() => {
      waiting.push(start_command("draw Ann"))
      wait(29s)
      expect read_file("copy-1.py") is none
    })

    expect waiting[0].wait_for_exit(1s) == 0
    expect read_file("copy-1.py") == "print(1)\n"
  })
}

test "a command that only reads doesn't wait for the lock, and writes nothing" with scenarios {
  command = each("feedback Bob", "status", "reviews", "what-if", "what-if Ann", "make-ups")
  with_draws_under_way(() => {
    output = ok(command)
    expect_no_change(() => with_lock_held(() => {
      process = start_command(command)
      expect process.wait_for_exit(1s) == 0
      expect process.stdout() == output
    }))
  })
}

// Rewrites the round so that what each classmate did was done by the one who's `shift` places on.
// So every work that the student drew has another author, and every review another reviewer.
fn recast_classmates(student: Size, shift: Size) {
  real = saved_round()
  classmates = List.filled_by(real.students.size, at => Size(at)).filter(at => at != student)
  var actor_for = List.filled(real.students.size, student)
  for at, classmate in classmates {
    actor_for[classmate] = classmates[(at + shift) % classmates.size]
  }

  var recast = copy real
  for at, role in real.students {
    recast.students[actor_for[at]] = round.Student {
      ..role,
      name: real.students[actor_for[at]].name,
    }
  }

  for edit draw in recast.draws {
    (draw.reviewer, draw.author) = (actor_for[draw.reviewer], actor_for[draw.author])
  }

  save_round(recast)
}

// Runs a student's command with the classmates recast, and then for real. They mustn't be able to
// tell which was which.
fn run_both_ways(student: Size, shift: Size, arguments: Str) -> CommandResult {
  real = saved_round()
  recast_classmates(student, shift)
  (recast_result, recast_copies) = observe(arguments)
  save_round(real)
  (result, copies) = observe(arguments)

  expect result == recast_result
  if saved_round().draws.size == real.draws.size {
    expect copies == recast_copies
  } else {
    // A new draw picks at random, so it may be of another work.
    expect copies.map(made => made.0) == recast_copies.map(made => made.0)
  }

  result
}

// A round that meets every answer that depends on the draws. Each line has a command, and part of
// its answer.
const anonymous_round: List<(Text, Text)> = [
  ("draw Ann", "hand in your own work"),
  ("hand-in Ann other.py", "is handed in"),
  ("hand-in Ann Ann.py", "a different work is already there"),
  ("hand-in Ann Ann.py --replace", "is handed in, in place of"),
  ("draw Ann", "nothing that you can draw yet"),
  ("hand-in Bob Bob.py", "is handed in"),
  ("draw Ann", "reviewing copy 1,"),
  ("hand-in Bob other.py", "has already been drawn"),
  ("hand-in Ann other.py", "you've drawn a classmate's work"),
  ("hand-in Cy Cy.py", "is handed in"),
  ("draw Ann", "reviewing copy 1,"),
  ("hand-back Bob 1 Bob.py", "you haven't drawn a copy with that number"),
  ("hand-back Cy 1 Cy.py", "you haven't drawn a copy with that number"),
  ("hand-back Cy 2 Cy.py", "you haven't drawn a copy with that number"),
  ("feedback Bob", "No review"),
  ("hand-back Ann 1 other.py", "is handed back"),
  ("hand-back Ann 1 Ann.py", "a different review is already there"),
  ("hand-back Ann 1 Ann.py --replace", "is handed back, in place of"),
  ("feedback Bob", "Review 1 of"),
  ("draw Ann", "reviewing copy 2,"),
  ("hand-back Ann 2 other.py", "is handed back"),
  ("draw Ann", "you've handed back both"),
  ("draw Cy", "reviewing copy 3,"),
  ("drop Ann", "Copy 3 is canceled"),
  ("draw Ann", "you've been dropped"),
  ("feedback Ann", "No review"),
  ("hand-back Cy 3 Cy.py", "that copy was canceled"),
  ("draw Cy", "Copy 3 was canceled"),
  ("draw Cy", "reviewing copy 4,"),
  ("hand-back Cy 4 Cy.py", "is handed back"),
  ("feedback Bob", "Review 2 of"),
  ("drop Dee", "has dropped out"),
  ("draw Cy", "no work is left"),
]

// The same for the answers that follow from an excuse or a make-up.
const anonymous_make_ups: List<(Text, Text)> = [
  ("hand-in Ann Ann.py", "is handed in"),
  ("hand-in Bob Bob.py", "is handed in"),
  ("draw Ann --extra", "reviewing copy 1,"),
  ("excuse Ann", "Copy 1 is taken back"),
  ("hand-back Ann 1 other.py", "that copy was taken back"),
  ("draw Ann", "you've been excused"),
  ("draw Ann --extra", "nothing that you can draw yet"),
  ("hand-in Cy Cy.py", "is handed in"),
  ("draw Ann", "with --extra"),
  ("draw Ann --extra", "Copy 1 was taken back"),
  ("draw Ann", "reviewing copy 2,"),
  ("hand-back Ann 2 other.py", "is handed back"),
  ("feedback Cy", "Review 1 of"),
  ("drop Dee", "has dropped out"),
  ("draw Ann --extra", "no make-up"),
]

// And for a copy that's canceled when there's no other.
const anonymous_cancellation: List<(Text, Text)> = [
  ("hand-in Ann Ann.py", "is handed in"),
  ("hand-in Bob Bob.py", "is handed in"),
  ("draw Ann", "reviewing copy 1,"),
  ("drop Bob", "Copy 1 is canceled"),
  ("draw Ann", "copy 1 was canceled"),
  ("draw Ann --extra", "copy 1 was canceled"),
]

test "what a student sees doesn't depend on who wrote or reviewed a work" with scenarios {
  script = each(anonymous_round, anonymous_make_ups, anonymous_cancellation)
  (names, shift) = (["Ann", "Bob", "Cy", "Dee"], each(1, 2))
  with_class(names.join("\n"), () => {
    write_file("other.py", "pass\n")
    for (command, answer) in script {
      if command.starts_with("drop") or command.starts_with("excuse") {
        expect ok(command).contains(answer)
        continue
      }

      student = names.find_where(name => command.words().get(1) == name) else panic("no such name")
      result = run_both_ways(student, shift, command)
      seen = result.stdout + result.stderr
      expect seen.contains(answer)
      expect not names.any(name => name != names[student] and seen.contains(name))
    }
  })
}

// Asks for a draw, and checks that a canceled copy is told of, and is all that's added. To the
// rules, a copy that's taken back is just like a canceled one, and no refusal tells of that.
fn check_news_of_canceled(student: Size, arguments: Str) {
  real = saved_round()
  var twin = copy real
  for edit draw in twin.draws {
    if draw.progress is :canceled { draw.progress = :taken_back }
  }

  save_round(twin)
  plain = observe(arguments).0
  expect not plain.stderr.contains("canceled")
  save_round(real)
  result = observe(arguments).0
  save_round(real)

  latest = real.draws.find_last_where(draw => draw.reviewer == student)
  if plain.exit_code == 0 {
    expect (result.exit_code, result.stderr) == (0, "")
  } else if latest is some(at)
      and real.draws[at].progress is :canceled
      and not real.students[student].has_dropped {
    expect result == CommandResult {
      ..plain,
      stderr: "{plain.stderr.trim()}. {messages.canceled_note(at + 1)}\n",
    }
  } else {
    expect result == plain
  }
}

// What happens once a student has handed in and asked for a copy.
type Sequel = holds_it | reviews_it | author_drops | is_excused | drops_out
type Pupil = Int where 0 <= it <= 4

test "whatever has happened, a refusal tells of a copy exactly when the latest one was canceled" (
  turns: [(Pupil, Sequel); 9],
) with scenarios {
  set_time_limit(120s)
  names = ["Ann", "Bob", "Cy", "Dee", "Eve"]
  with_class(names.join("\n"), () => {
    hand_in(names[..2])
    for (student, sequel) in turns {
      name = names[student]
      _ = run_command("hand-in {name} {name}.py")
      _ = run_command("draw --extra {name}")
      draws = saved_round().draws
      held = draws.find_where(draw => draw.reviewer == student and draw.progress is :open)
      match (sequel, held) {
        (:reviews_it, some(at)) => _ = ok("hand-back {name} {at + 1} {name}.py")
        (:author_drops, some(at)) => _ = ok("drop {names[draws[at].author]}")
        (:is_excused, _) => _ = run_command("excuse {name}")
        (:drops_out, _) => _ = ok("drop {name}")
        else => {}
      }

      for option in ["", "--extra"] { check_news_of_canceled(student, "draw {name} {option}") }
    }
  })
}

type Damage = own_work | teammate | same_work_twice | fourth_draw | no_such_student | not_handed_in

test "a saved round that breaks a rule is refused, without saying whose draw it is" with scenarios {
  damage = each(Damage.all)
  with_draws_under_way(() => {
    hand_in(["Cy", "Dee", "Eve"])
    var saved = saved_round()
    first = saved.draws[0]  // by Ann, of Bob's work
    match damage {
      :own_work => saved.draws[0].author = 0
      :teammate => saved.students[1].team = saved.students[0].team
      :same_work_twice => saved.draws.push(first)
      :fourth_draw => for author in [2, 3, 4] { saved.draws.push(round.Draw { ..first, author }) }
      :no_such_student => saved.draws[0].author = 5
      :not_handed_in => saved.students[1].work = none
    }

    save_round(saved)
    expect_no_change(() => {
      for command in ["draw Cy", "hand-back Bob 2 review.txt", "feedback Bob", "open roster"] {
        result = run_command(command)
        expect (result.exit_code, result.stdout) == (2, "")
        expect result.stderr.starts_with("swapbox: the box is damaged: round.json: breaks a rule")
        expect not saved.students.any(student => result.stderr.contains(student.name))
      }
    })
  })
}

test "a student with no work left makes up a review, which counts as one of their two"
    with scenarios {
  with_two_left_over(() => {
    expect_refusal("draw Dee", "{messages.nothing_left}. {messages.try_extra}")

    answer = "You're reviewing copy 9, which is in copy-9.py.\n"
      + "When you've written your review: swapbox --box=box hand-back Dee 9 FILE\n"
    for option in ["--extra", "--extra", ""] { expect ok("--box box draw {option} Dee") == answer }

    // The third review of that work leaves Dee and Eve as short as they were.
    _ = ok("hand-back Dee 9 review.txt")
    expect ok("status").ends_with("""
      It ends like this:
        Dee gets 1 review too few
        Eve writes 1 review too few
        Eve gets 1 review too few

      """)

    _ = ok("draw --extra Eve")
    expect read_file("copy-10.py") != read_file("copy-9.py")
  })
}

test "volunteers complete a round whose stalled reviewer is excused" with scenarios {
  with_stalled_reviewer(() => {
    expect_refusal("draw --extra Ann", messages.no_make_up)
    expect ok("excuse Bob") == """
      Bob is excused from reviewing.
      Copy 3 is taken back: Bob's review of Cy's work.
      The round can't be completed in full. Reviews under way: 0. Still to draw: 0.
      It ends like this:
        Cy gets 1 review too few
        Dee gets 1 review too few

      """

    expect ok("--box box draw --extra Ann")
      == "You're reviewing copy 10, which is in copy-10.py.\n"
        + "When you've written your review: swapbox --box=box hand-back Ann 10 FILE\n"
    expect ok("status") == """
      Student  Team  Work                Reviews written  Reviews received
      Ann      1     handed in           2                2
      Bob      2     handed in, excused  0                2
      Cy       3     handed in           2                1
      Dee      4     handed in           2                1
      Eve      5     handed in           2                2

      Copy  Reviewer  Author  Review
      1     Ann       Bob     handed back
      2     Ann       Cy      handed back
      3     Bob       Cy      taken back
      4     Cy        Dee     handed back
      5     Cy        Eve     handed back
      6     Dee       Eve     handed back
      7     Dee       Ann     handed back
      8     Eve       Ann     handed back
      9     Eve       Bob     handed back
      10    Ann       Dee     under way

      The round can't be completed in full. Reviews under way: 1. Still to draw: 0.
      It ends like this:
        Cy gets 1 review too few

      """

    // Only Cy's work is short now, and Bob never gets that again.
    expect_refusal("draw --extra Bob", messages.no_make_up)
    expect ok("what-if Cy").ends_with("can be completed. Reviews under way: 1. Still to draw: 0.\n")
    _ = ok("draw --extra Eve")
    for copy_of in ["Ann 10", "Eve 11"] { _ = ok("hand-back {copy_of} review.txt") }
    expect ok("status").ends_with(messages.complete)
  })
}

test "an excused volunteer hears of the copy that was taken back, and can lose another"
    with scenarios {
  with_stalled_reviewer(() => {
    _ = ok("excuse Bob")
    answer = ok("draw --extra Bob")
    expect answer.starts_with("Copy 3 was taken back.\nYou're reviewing copy 10,")
    expect ok("draw Bob") == answer
    expect ok("excuse Bob").contains("\nCopy 10 is taken back: Bob's review of Dee's work.\n")
    expect_refusal("draw --extra Bob", messages.no_make_up)
  })
}

test "a volunteer who has finished hears that their make-up was canceled" with scenarios {
  with_stalled_reviewer(() => {
    ok_all(["excuse Bob", "draw --extra Ann", "drop Dee"])
    expect_refusal("draw Ann", "{messages.all_done}. {messages.canceled_note(10)}")
  })
}

test "a volunteer waits for a work that isn't in yet" with scenarios {
  with_two_works(() => {
    ok_all(["draw Ann", "hand-back Ann 1 review.txt", "excuse Ann", "excuse Cy"])

    expect_refusal("draw --extra Cy", messages.hand_in_first)
    expect run_command("draw --extra Ann").exit_code == 3
    expect_refusal("draw Ann", messages.excused)
    _ = ok("hand-in Cy Cy.py")
    expect ok("draw --extra Ann").starts_with("You're reviewing copy 2,")
  })
}

test "a volunteer doesn't take the work that a classmate needs, and a dropout mends a review"
    with scenarios {
  draws = reviewed([(0, 1), (0, 2), (1, 0), (2, 3), (2, 4), (3, 4), (3, 2)]) + [
    round.Draw {
      reviewer: 4,
      author: 1,
      progress: :returned(box.digest_of("Name the loop variable.\n")),
    },
    round.Draw { reviewer: 4, author: 0 },
  ]

  with_draws(["Ann", "Bob", "Cy", "Dee", "Eve"], draws, () => {
    _ = ok("drop Eve")

    // Dee's work is the only one that's left for Bob.
    expect_refusal("draw --extra Ann", messages.no_make_up)
    expect ok("hand-back Eve 8 review.txt") == "Your review of copy 8 is handed back.\n"
    expect ok("feedback Bob").contains("Name the loop variable.")
  })
}

test "the teacher sees who can draw a make-up, and a refusal tells just those students"
    with scenarios {
  with_stalled_reviewer(() => {
    expect ok("make-ups") == "Nobody can draw a make-up now.\n"
    expect_refusal("draw Ann", messages.all_done)

    _ = ok("excuse Bob")
    expect ok("make-ups") == """
      Ann can volunteer a review.
      Bob can volunteer a review.
      Dee can volunteer a review.
      Eve can volunteer a review.

      """

    expect_refusal("draw Ann", "{messages.all_done}. {messages.try_extra}")
    expect_refusal("draw Bob", "{messages.excused}. {messages.try_extra}")
    expect_refusal("draw Cy", messages.all_done)
  })
}

test "both kinds of make-up are listed, in roster order" with scenarios {
  with_two_left_over(() => {
    _ = ok("draw --extra Bob")
    expect ok("make-ups") == """
      Ann can volunteer a review.
      Cy can volunteer a review.
      Dee can make up a missing review.
      Eve can make up a missing review.

      """
  })
}

test "make-ups that are drawn at once act as if they took turns" with scenarios {
  other = each("draw --extra Ann", "draw --extra Bob", "excuse Ann", "drop Dee")
  with_stalled_reviewer(() => {
    _ = ok("excuse Bob")
    check_concurrent("draw --extra Ann", other, reads: ["status"])
  })
}

test "an interrupted make-up is finished by the same command" with scenarios {
  set_time_limit(120s)
  with_stalled_reviewer(() => {
    _ = ok("excuse Bob")
    check_all_or_nothing("draw --extra Eve", reads: ["status"])
  })
}

test "the teacher assigns a work, and the student collects it" with scenarios {
  with_one_review_back(() => {
    line = "Copy 2 is assigned: Ann's review of Cy's work.\n"
    expect observe("assign ann CY") == (CommandResult { exit_code: 0, stdout: line }, [])

    expect_no_change(() => { expect ok("assign Ann Cy") == line })
    expect_refusal("assign Ann Dee", "Ann is still reviewing copy 2")
    expect_refusal("assign Dee Cy", "Cy's work has been drawn twice already")
    expect_refusal("assign Bob Ann", "Bob and Ann are teammates")
    expect_refusal("assign Dee Fay", "Fay hasn't handed in yet")
    expect ok("status") == """
      Student  Team  Work        Reviews written  Reviews received
      Ann      1     handed in   0                0
      Bob      1     handed in   1                0
      Cy       2     handed in   0                1
      Dee      3     handed in   0                0
      Eve      4     handed in   0                0
      Fay      5     not in yet  0                0

      Copy  Reviewer  Author  Review
      1     Bob       Cy      handed back
      2     Ann       Cy      under way

      The round can be completed. Reviews under way: 1. Still to draw: 10.

      """

    expect ok("--box box draw Ann {each("", "--extra")}")
      == "You're reviewing copy 2, which is in copy-2.py.\n"
        + "When you've written your review: swapbox --box=box hand-back Ann 2 FILE\n"
    expect read_file("copy-2.py") == "print(2)\n"
  })
}

test "the teacher is told why a pairing is refused, and nothing changes" with scenarios {
  (setup, pairing, message): (List<Text>, Str, Str) = each(
    ([], "Zed Cy", messages.unknown_name),
    ([], "Cy Zed", messages.unknown_name),
    (["drop Dee"], "dee Cy", "Dee has been dropped from this round"),
    (["drop Dee"], "Cy dee", "Dee has been dropped from this round"),
    ([], "Fay Dee", "Fay hasn't handed in yet"),
    (["excuse Dee"], "Dee Cy", "Dee is excused from reviewing"),
    ([], "Cy cy", "nobody reviews their own work"),
    ([], "Bob Cy", "Bob has drawn Cy's work before"),
    (
      ["assign Bob Dee", "hand-back Bob 2 review.txt"],
      "Bob Eve",
      "Bob has drawn two works already",
    ),
  )

  with_one_review_back(() => {
    ok_all(setup)
    expect_refusal("assign {pairing}", message)
  })
}

test "a pairing that would leave a classmate without a work is refused" with scenarios {
  with_class("Ann, Bob\nCy\nDee", () => {
    hand_in(["Cy", "Dee"])
    expect_refusal(
      "assign Cy Dee",
      "that pairing would make the round impossible to complete. Choose another reviewer or work",
    )
  })
}

test "a pairing that would cost a classmate a review in a short round is refused" with scenarios {
  with_draws(["Ann", "Bob", "Cy", "Dee"], reviewed([(1, 3), (1, 0), (3, 1)]), () => {
    _ = ok("drop Bob")
    expect ok("status").contains("Reviews under way: 0. Still to draw: 4.")
    expect_refusal(
      "assign Dee Ann",
      "that pairing would leave the round shorter. Choose another reviewer or work",
    )

    for _ in 0..2 {
      expect ok("assign Dee Cy") == "Copy 4 is assigned: Dee's review of Cy's work.\n"
    }

    expect ok("status").contains("Reviews under way: 1. Still to draw: 3.")
  })
}

test "a student with no work left isn't told of a dropout that never happened" with scenarios {
  // An earlier version let the teacher pair them like this, once Eve was excused.
  draws = reviewed([(0, 1), (0, 2), (1, 0), (1, 2), (2, 0), (2, 1), (3, 4)])
  with_draws(["Ann", "Bob", "Cy", "Dee", "Eve"], draws, () => {
    _ = ok("excuse Eve")
    expect_refusal("draw Dee", "{messages.nothing_left}. {messages.try_extra}")
  })
}

test "an assigned draw is canceled or taken back like any other, and then stops counting"
    with scenarios {
  with_one_review_back(() => {
    _ = ok("assign Ann Cy")
    expect ok("excuse Ann").contains("\nCopy 2 is taken back: Ann's review of Cy's work.\n")
    expect ok("assign Bob Dee") == "Copy 3 is assigned: Bob's review of Dee's work.\n"
    expect ok("drop Dee").contains("\nCopy 3 is canceled: Bob's review of Dee's work.\n")
    expect ok("assign Eve Cy") == "Copy 4 is assigned: Eve's review of Cy's work.\n"
    expect ok("assign Bob Eve") == "Copy 5 is assigned: Bob's review of Eve's work.\n"
  })
}

test "assigning never starts a make-up, but prints the line of one that's open" with scenarios {
  with_stalled_reviewer(() => {
    _ = ok("excuse Bob")
    expect_refusal("assign Ann Dee", "Ann has drawn two works already")
    expect_refusal("assign Bob Dee", "Bob is excused from reviewing")
    _ = ok("draw --extra Bob")
    expect_no_change(() => {
      expect ok("assign Bob Dee") == "Copy 10 is assigned: Bob's review of Dee's work.\n"
    })
  })
}

test "a student can't tell an assigned copy from one that they drew" with scenarios {
  (option, has_lost_one) = (each("", "--extra"), each(false, true))
  with_one_review_back(() => {
    if has_lost_one { ok_all(["assign Ann Dee", "drop Dee"]) }

    before = saved_round()
    drawn = observe("draw Ann {option}")
    expect drawn.0.exit_code == 0 and drawn.0.stdout.contains("was canceled") == has_lost_one
    files = every_file()
    author = saved_round().draws[before.draws.size].author

    save_round(before)
    _ = ok("assign Ann {before.students[author].name}")
    expect every_file() == files
    expect observe("draw Ann {option}") == drawn
  })
}

test "an assignment and another command at once act as if they took turns" with scenarios {
  other = each(
    "assign Ann Cy",
    "assign Ann Dee",
    "assign Dee Cy",
    "assign Dee Eve",
    "draw Ann",
    "draw Dee",
    "hand-in --replace Ann Fay.py",
    "excuse Ann",
    "drop Cy",
  )

  with_one_review_back(() => check_concurrent("assign Ann Cy", other, reads: ["status"]))
}

test "an interrupted assignment is finished by the same command" with scenarios {
  set_time_limit(120s)
  with_one_review_back(() => check_all_or_nothing("assign Ann Cy", reads: ["status"]))
}

test "the help has assign" with scenarios {
  with_machine(() => { expect ok("--help").contains("\n  assign REVIEWER AUTHOR ") })
}
