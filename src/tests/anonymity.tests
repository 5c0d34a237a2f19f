// What a student sees mustn't tell them who is on the other side of a draw, or who chose it.
import server/scenarios { CommandResult, write_file }
import ../round { Student }
import ./classes { with_class, with_one_review_back }
import ./helpers { every_file, observe, ok, ok_all, save_round, saved_round }

// Rewrites the round so that what each classmate did was done by the one who's `shift` places on.
// So every work that the student drew has another author, and every review another reviewer.
fn recast_classmates(student: Size, shift: Size) {
  real = saved_round()
  classmates = List.filled_by(real.students.size, at => Size(at)).filter(at => at != student)
  var actor_for = List.filled(real.students.size, student)
  for at, classmate in classmates {
    actor_for[classmate] = classmates[(at + shift) % classmates.size]
  }

  var recast = copy real
  for at, role in real.students {
    recast.students[actor_for[at]] = Student { ..role, name: real.students[actor_for[at]].name }
  }

  for edit draw in recast.draws {
    (draw.reviewer, draw.author) = (actor_for[draw.reviewer], actor_for[draw.author])
  }

  save_round(recast)
}

// Runs a student's command with the classmates recast, and then for real. They mustn't be able to
// tell which was which.
fn run_both_ways(student: Size, shift: Size, arguments: Str) -> CommandResult {
  real = saved_round()
  recast_classmates(student, shift)
  (recast_result, recast_copies) = observe(arguments)
  save_round(real)
  (result, copies) = observe(arguments)

  expect result == recast_result
  if saved_round().draws.size == real.draws.size {
    expect copies == recast_copies
  } else {
    // A new draw picks at random, so it may be of another work.
    expect copies.map(made => made.0) == recast_copies.map(made => made.0)
  }

  result
}

// A round that meets every answer that depends on the draws. Each line has a command, and part of
// its answer.
const anonymous_round: List<(Text, Text)> = [
  ("draw Ann", "hand in your own work"),
  ("hand-in Ann other.py", "is handed in"),
  ("hand-in Ann Ann.py", "a different work is already there"),
  ("hand-in Ann Ann.py --replace", "is handed in, in place of"),
  ("draw Ann", "nothing that you can draw yet"),
  ("hand-in Bob Bob.py", "is handed in"),
  ("draw Ann", "reviewing copy 1,"),
  ("hand-in Bob other.py", "has already been drawn"),
  ("hand-in Ann other.py", "you've drawn a classmate's work"),
  ("hand-in Cy Cy.py", "is handed in"),
  ("draw Ann", "reviewing copy 1,"),
  ("hand-back Bob 1 Bob.py", "you haven't drawn a copy with that number"),
  ("hand-back Cy 1 Cy.py", "you haven't drawn a copy with that number"),
  ("hand-back Cy 2 Cy.py", "you haven't drawn a copy with that number"),
  ("feedback Bob", "No review"),
  ("hand-back Ann 1 other.py", "is handed back"),
  ("hand-back Ann 1 Ann.py", "a different review is already there"),
  ("hand-back Ann 1 Ann.py --replace", "is handed back, in place of"),
  ("feedback Bob", "Review 1 of"),
  ("draw Ann", "reviewing copy 2,"),
  ("hand-back Ann 2 other.py", "is handed back"),
  ("draw Ann", "you've handed back both"),
  ("draw Cy", "reviewing copy 3,"),
  ("drop Ann", "Copy 3 is canceled"),
  ("draw Ann", "you've been dropped"),
  ("feedback Ann", "No review"),
  ("hand-back Cy 3 Cy.py", "that copy was canceled"),
  ("draw Cy", "Copy 3 was canceled"),
  ("draw Cy", "reviewing copy 4,"),
  ("hand-back Cy 4 Cy.py", "is handed back"),
  ("feedback Bob", "Review 2 of"),
  ("drop Dee", "has dropped out"),
  ("draw Cy", "no work is left"),
]

// The same for the answers that follow from an excuse or a make-up.
const anonymous_make_ups: List<(Text, Text)> = [
  ("hand-in Ann Ann.py", "is handed in"),
  ("hand-in Bob Bob.py", "is handed in"),
  ("draw Ann --extra", "reviewing copy 1,"),
  ("excuse Ann", "Copy 1 is taken back"),
  ("hand-back Ann 1 other.py", "that copy was taken back"),
  ("draw Ann", "you've been excused"),
  ("draw Ann --extra", "nothing that you can draw yet"),
  ("hand-in Cy Cy.py", "is handed in"),
  ("draw Ann", "with --extra"),
  ("draw Ann --extra", "Copy 1 was taken back"),
  ("draw Ann", "reviewing copy 2,"),
  ("hand-back Ann 2 other.py", "is handed back"),
  ("feedback Cy", "Review 1 of"),
  ("drop Dee", "has dropped out"),
  ("draw Ann --extra", "no make-up"),
]

// And for a copy that's canceled when there's no other.
const anonymous_cancellation: List<(Text, Text)> = [
  ("hand-in Ann Ann.py", "is handed in"),
  ("hand-in Bob Bob.py", "is handed in"),
  ("draw Ann", "reviewing copy 1,"),
  ("drop Bob", "Copy 1 is canceled"),
  ("draw Ann", "copy 1 was canceled"),
  ("draw Ann --extra", "copy 1 was canceled"),
]

test "what a student sees doesn't depend on who wrote or reviewed a work" with scenarios {
  script = each(anonymous_round, anonymous_make_ups, anonymous_cancellation)
  (names, shift) = (["Ann", "Bob", "Cy", "Dee"], each(1, 2))
  with_class(names.join("\n"), () => {
    write_file("other.py", "pass\n")
    for (command, answer) in script {
      if command.starts_with("drop") or command.starts_with("excuse") {
        expect ok(command).contains(answer)
        continue
      }

      student = names.find_where(name => command.words().get(1) == name) else panic("no such name")
      result = run_both_ways(student, shift, command)
      seen = result.stdout + result.stderr
      expect seen.contains(answer)
      expect not names.any(name => name != names[student] and seen.contains(name))
    }
  })
}

test "a student can't tell an assigned copy from one that they drew" with scenarios {
  (option, has_lost_one) = (each("", "--extra"), each(false, true))
  with_one_review_back(() => {
    if has_lost_one { ok_all(["assign Ann Dee", "drop Dee"]) }

    before = saved_round()
    drawn = observe("draw Ann {option}")
    expect drawn.0.exit_code == 0 and drawn.0.stdout.contains("was canceled") == has_lost_one
    files = every_file()
    author = saved_round().draws[before.draws.size].author

    save_round(before)
    _ = ok("assign Ann {before.students[author].name}")
    expect every_file() == files
    expect observe("draw Ann {option}") == drawn
  })
}
