// Commands that run at once, and the lock that makes them take turns.
import io
import server/scenarios { check_concurrent, main_host, read_file, start_command, wait, write_file }
import ../main { with_machine }
import ./classes {
  with_draws_under_way, with_one_review_back, with_stalled_reviewer, with_two_works,
}
import ./helpers { expect_no_change, ok }

// Commands that all succeed after `with_draws_under_way`, and that can get in each other's way.
table Racer  | arguments: Str {
  hand_in    | "hand-in Dee Dee.py"
  replace    | "hand-in --replace Cy Eve.py"
  draw       | "draw Ann"
  other_draw | "draw Cy"
  redraw     | "draw Bob"
  hand_back  | "hand-back Bob 2 review.txt"
  drop       | "drop Ann"
  excuse     | "excuse Bob"
  reopen     | "open roster"
  read       | "reviews"
}

test "two commands at once act as if one ran after the other" with scenarios {
  set_time_limit(120s)
  (first, second) = (each(Racer.all), each(Racer.all))
  with_draws_under_way(() => {
    _ = ok("hand-in Cy Cy.py")
    check_concurrent(first.arguments, second.arguments, reads: ["status", "reviews"])
  })
}

test "of two teachers who open a round at once, just one is told that it's new" with scenarios {
  with_machine(() => {
    write_file("roster", "Ann\nBob\nCy\n")
    runs = [start_command("open roster"), start_command("open roster")]
    for run in runs { expect run.wait_for_exit(1m) == 0 }
    expect runs.count(run => run.stdout().starts_with("The round is open")) == 1
  })
}

test "of two different files that are sent at once, the second is refused" with scenarios {
  command = each("hand-in Cy", "hand-back Bob 2")
  with_draws_under_way(() => { check_concurrent("{command} Cy.py", "{command} Dee.py") })
}

test "make-ups that are drawn at once act as if they took turns" with scenarios {
  other = each("draw --extra Ann", "draw --extra Bob", "excuse Ann", "drop Dee")
  with_stalled_reviewer(() => {
    _ = ok("excuse Bob")
    check_concurrent("draw --extra Ann", other, reads: ["status"])
  })
}

test "an assignment and another command at once act as if they took turns" with scenarios {
  other = each(
    "assign Ann Cy",
    "assign Ann Dee",
    "assign Dee Cy",
    "assign Dee Eve",
    "draw Ann",
    "draw Dee",
    "hand-in --replace Ann Fay.py",
    "excuse Ann",
    "drop Cy",
  )

  with_one_review_back(() => check_concurrent("assign Ann Cy", other, reads: ["status"]))
}

// Holds the box's lock, as a run that has been suspended would.
fn with_lock_held(scene: fn()) {
  main_host().run_function(() => {
    _lock = io.lock("box/lock")
    scene()
  })
}

test "a change gives up after 30 seconds without the lock, and leaves the box alone"
    with scenarios {
  command = each(
    "hand-in Dee Dee.py",
    "draw Ann",
    "hand-back Bob 2 review.txt",
    "drop Ann",
    "excuse Bob",
    "assign Ann Cy",
    "open roster",
  )

  with_draws_under_way(() => {
    _ = ok("hand-in Cy Cy.py")
    expect_no_change(() => with_lock_held(() => {
      process = start_command(command)
      wait(29s)
      expect process.exit_code() is none
      expect process.wait_for_exit(2s) == 3
      expect process.stdout() == ""
      expect process.stderr() == "swapbox: another run has kept the box locked for 30s. Try again\n"
    }))

    _ = ok(command)
  })
}

test "a change goes ahead if the lock is released in time" with scenarios {
  with_two_works(() => {
    var waiting = List<scenarios.HostProcess>()
    with_lock_held(() => {
      waiting.push(start_command("draw Ann"))
      wait(29s)
      expect read_file("copy-1.py") is none
    })

    expect waiting[0].wait_for_exit(1s) == 0
    expect read_file("copy-1.py") == "print(1)\n"
  })
}

test "a command that only reads doesn't wait for the lock, and writes nothing" with scenarios {
  command = each("feedback Bob", "status", "reviews", "what-if", "what-if Ann", "make-ups")
  with_draws_under_way(() => {
    output = ok(command)
    expect_no_change(() => with_lock_held(() => {
      process = start_command(command)
      expect process.wait_for_exit(1s) == 0
      expect process.stdout() == output
    }))
  })
}
