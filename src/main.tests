// These tests, and those in tests/, run the real main on a simulated machine. That folder has a
// file for each subject, and what they share is in its helpers, classes and messages.
import server/scenarios
import ./tests/helpers { expect_stop, ok }

pub fn with_machine(scene: fn()) {
  scenarios.run(main, autostart: false, settings: ["SWAPBOX=box"], scene: scene)
}

test "the box has to be named" with scenarios {
  scenarios.run(main, autostart: false, scene: () => {
    expect_stop("open roster", 2, "name the shared folder with --box, or set SWAPBOX")
  })
}

test "the help has assign" with scenarios {
  with_machine(() => { expect ok("--help").contains("\n  assign REVIEWER AUTHOR ") })
}
