// `drop` and `excuse`, and the news of the copies that they cost.
import server/scenarios { CommandResult, read_file, run_command }
import ./classes { hand_in, reviewed, with_class, with_draws, with_draws_under_way, with_two_works }
import ./helpers {
  expect_no_change, expect_refusal, expect_stop, harm_review, observe, ok, ok_all, save_round,
  saved_round,
}
import ./messages

test "a dropout's reviews stand, and whoever held their work draws again" with scenarios {
  with_draws_under_way(() => {
    _ = ok("drop Ann")
    for command in ["hand-in Ann Ann.py", "draw Ann", "hand-back --replace Ann 1 Ann.py"] {
      expect_refusal(command, messages.dropped)
    }

    expect ok("feedback Bob").contains("Nice loop.")
    expect_refusal("hand-back Bob 2 review.txt", messages.canceled)

    _ = ok("hand-in Cy Cy.py")
    expect ok("draw Bob")
      .starts_with("Copy 2 was canceled, since its author dropped out.\nYou're reviewing copy 3,")
    expect ok("status").contains("2     Bob       Ann     canceled\n")
  })
}

test "a round that a dropout leaves short goes as far as it can" with scenarios {
  with_two_works(() => {
    _ = ok("drop Cy")
    for at, name in ["Ann", "Bob"] {
      _ = ok("draw {name}")
      _ = ok("hand-back {name} {at + 1} review.txt")
    }

    expect_refusal("draw Ann", messages.nothing_left)
    expect ok("status").ends_with("""
      The round can't be completed in full. Reviews under way: 0. Still to draw: 0.
      It ends like this:
        Ann writes 1 review too few
        Ann gets 1 review too few
        Bob writes 1 review too few
        Bob gets 1 review too few

      """)
  })
}

test "excusing takes back the open draw, and leaves the student's work in" with scenarios {
  with_draws_under_way(() => {
    outlook = "The round can't be completed in full. Reviews under way: 0. Still to draw: 7.\n"
    expect ok("excuse bob").starts_with(
      "Bob is excused from reviewing.\nCopy 2 is taken back: Bob's review of Ann's work.\n{outlook}"
    )

    expect ok("excuse Bob").starts_with("Bob is excused from reviewing.\n{outlook}")
    expect_refusal(
      "hand-back Bob 2 review.txt",
      "that copy was taken back, since you've been excused from reviewing",
    )

    expect_refusal("draw Bob", messages.excused)
    expect ok("feedback Bob").contains("Nice loop.")
    expect ok("status").contains("Bob      2     handed in, excused  0                1\n")

    _ = ok("drop Bob")
    expect ok("status").contains("Bob      2     dropped out  0")
    expect ok("status").contains("2     Bob       Ann     taken back\n")
    expect_refusal("excuse Bob", "that student has dropped out, so they can't be excused")
    expect_refusal("excuse Zed", messages.unknown_name)
  })
}

test "an excused student can still hand in, be drawn, and replace or mend a review" with scenarios {
  with_draws_under_way(() => {
    for name in ["Ann", "Cy"] { _ = ok("excuse {name}") }
    expect ok("status").contains("Cy       3     not in yet, excused")
    _ = ok("hand-in Cy Cy.py")
    _ = ok("hand-back Bob 2 review.txt")
    _ = ok("draw Bob")
    expect read_file("copy-3.py") == "print(2)\n"

    harm_review("Nice loop.\n", :removed)
    _ = ok("hand-back Ann 1 review.txt")
    expect ok("feedback Bob").contains("Nice loop.")
    _ = ok("hand-back --replace Ann 1 Eve.py")
    expect ok("feedback Bob").contains("print(4)")
  })
}

test "a student with no work left isn't told of a dropout that never happened" with scenarios {
  // An earlier version let the teacher pair them like this, once Eve was excused.
  draws = reviewed([(0, 1), (0, 2), (1, 0), (1, 2), (2, 0), (2, 1), (3, 4)])
  with_draws(["Ann", "Bob", "Cy", "Dee", "Eve"], draws, () => {
    _ = ok("excuse Eve")
    expect_refusal("draw Dee", "{messages.nothing_left}. {messages.try_extra}")
  })
}

test "a student who gets no new copy still hears that their last one was canceled" with scenarios {
  (steps, options, exit_code, reason): (List<Text>, Str, Int, Text) = each(
    ([], "", 3, messages.not_yet),
    ([], "--extra", 3, messages.not_yet),
    (["drop Cy", "drop Dee"], "", 1, messages.nothing_left),
    (["drop Cy", "drop Dee"], "--extra", 1, messages.no_make_up),
    (["excuse Ann"], "", 1, messages.excused),
    (["excuse Ann"], "--extra", 3, messages.not_yet),
    (["excuse Ann", "hand-in Cy Cy.py"], "", 1, "{messages.excused}. {messages.try_extra}"),
  )

  with_class("Ann\nBob\nCy\nDee", () => {
    hand_in(["Ann", "Bob"])
    ok_all(["draw Ann", "drop Bob"])

    ok_all(steps)
    expect_no_change(() => {
      for _ in 0..2 {
        expect_stop("draw Ann {options}", exit_code, "{reason}. {messages.canceled_note(1)}")
      }
    })

    _ = ok("drop Ann")
    expect_refusal("draw Ann {options}", messages.dropped)
  })
}

// Asks for a draw, and checks that a canceled copy is told of, and is all that's added. To the
// rules, a copy that's taken back is just like a canceled one, and no refusal tells of that.
fn check_news_of_canceled(student: Size, arguments: Str) {
  real = saved_round()
  var twin = copy real
  for edit draw in twin.draws {
    if draw.progress is :canceled { draw.progress = :taken_back }
  }

  save_round(twin)
  plain = observe(arguments).0
  expect not plain.stderr.contains("canceled")
  save_round(real)
  result = observe(arguments).0
  save_round(real)

  latest = real.draws.find_last_where(draw => draw.reviewer == student)
  if plain.exit_code == 0 {
    expect (result.exit_code, result.stderr) == (0, "")
  } else if latest is some(at)
      and real.draws[at].progress is :canceled
      and not real.students[student].has_dropped {
    expect result == CommandResult {
      ..plain,
      stderr: "{plain.stderr.trim()}. {messages.canceled_note(at + 1)}\n",
    }
  } else {
    expect result == plain
  }
}

// What happens once a student has handed in and asked for a copy.
type Sequel = holds_it | reviews_it | author_drops | is_excused | drops_out

type Pupil = Int where 0 <= it <= 4

test "whatever has happened, a refusal tells of a copy exactly when the latest one was canceled" (
  turns: [(Pupil, Sequel); 9],
) with scenarios {
  set_time_limit(120s)
  names = ["Ann", "Bob", "Cy", "Dee", "Eve"]
  with_class(names.join("\n"), () => {
    hand_in(names[..2])
    for (student, sequel) in turns {
      name = names[student]
      _ = run_command("hand-in {name} {name}.py")
      _ = run_command("draw --extra {name}")
      draws = saved_round().draws
      held = draws.find_where(draw => draw.reviewer == student and draw.progress is :open)
      match (sequel, held) {
        (:reviews_it, some(at)) => _ = ok("hand-back {name} {at + 1} {name}.py")
        (:author_drops, some(at)) => _ = ok("drop {names[draws[at].author]}")
        (:is_excused, _) => _ = run_command("excuse {name}")
        (:drops_out, _) => _ = ok("drop {name}")
        else => {}
      }

      for option in ["", "--extra"] { check_news_of_canceled(student, "draw {name} {option}") }
    }
  })
}
