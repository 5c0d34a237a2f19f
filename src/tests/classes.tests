// The classes that tests start from, each part of the way through a round.
import server/scenarios { remove_file, write_file }
import ../box
import ../main { with_machine }
import ../roster
import ../round { Draw, Progress }
import ./helpers { SavedRound, ok, ok_all, save_round, saved_round, stored_at }

// Opens a round, and gives each student a file of work, such as Ann.py.
pub fn with_class(roster_text: Str, scene: fn()) {
  with_machine(() => {
    write_file("roster", roster_text)
    _ = ok("open roster")
    for at, entry in roster.parse(roster_text) { write_file("{entry.name}.py", "print({at})\n") }
    scene()
  })
}

// Each of these students hands in the file that `with_class` gave them.
pub fn hand_in(names: [Str]) { ok_all(names.map(name => "hand-in {name} {name}.py")) }

// Ann and Bob have handed in, so each can only draw the other's work. Cy hasn't.
pub fn with_two_works(scene: fn()) {
  with_class("Ann\nBob\nCy", () => {
    hand_in(["Ann", "Bob"])
    write_file("review.txt", "Nice loop.\n")
    scene()
  })
}

// Ann and Bob have drawn each other's work, and Ann has handed back her review.
pub fn with_draws_under_way(scene: fn()) {
  with_class("Ann\nBob\nCy\nDee\nEve", () => {
    write_file("review.txt", "Nice loop.\n")
    hand_in(["Ann", "Bob"])
    ok_all(["draw Ann", "draw Bob", "hand-back Ann 1 review.txt"])
    scene()
  })
}

// Ann and Bob are a team, Bob has reviewed Cy's work, and only Fay hasn't handed in.
pub fn with_one_review_back(scene: fn()) {
  with_class("Ann, Bob\nCy\nDee\nEve\nFay", () => {
    write_file("review.txt", "Short and clear.\n")
    hand_in(["Bob", "Cy"])
    ok_all(["draw Bob", "hand-back Bob 1 review.txt"])
    remove_file("copy-1.py")
    hand_in(["Ann", "Dee", "Eve"])
    scene()
  })
}

// Ann's work is reviewed in copies 1 and 3, by Cy and Dee. Copy 2 is her review of Cy's.
pub fn with_three_reviews(texts: [Text], scene: fn()) {
  with_class("Ann, Bob\nCy\nDee", () => {
    hand_in(["Ann", "Cy"])
    for at, reviewer in ["Cy", "Ann", "Dee"] {
      hand_in([reviewer])
      _ = ok("draw {reviewer}")
      write_file("{reviewer}.txt", texts[at])
      _ = ok("hand-back {reviewer} {at + 1} {reviewer}.txt")
    }

    scene()
  })
}

// A draw for each reviewer and author, whose review has been handed back.
pub fn reviewed(pairs: [(Size, Size)]) -> List<Draw> {
  progress: Progress = :returned(box.digest_of("Fine.\n"))
  pairs.map(((reviewer, author)) => Draw { reviewer, author, progress })
}

// Rewrites the round as if these had been its draws, since no command may lead to just those. It
// fixes the seed too, so that the next draws are the same in every run.
pub fn set_draws(draws: [Draw]) {
  write_file(stored_at("Fine.\n"), "Fine.\n")
  write_file("review.txt", "Name the loop variable.\n")
  save_round(SavedRound { ..saved_round(), draws, seed: 1 })
}

// Each student is on a team of their own and has handed in, and these are the draws so far.
pub fn with_draws(names: [Str], draws: [Draw], scene: fn()) {
  with_class(names.join("\n"), () => {
    hand_in(names)
    set_draws(draws)
    scene()
  })
}

// Fay has dropped out. Dee and Eve have reviewed each other, and every other work has two reviews.
pub fn with_two_left_over(scene: fn()) {
  with_class("Ann\nBob\nCy\nDee\nEve\nFay", () => {
    hand_in(["Ann", "Bob", "Cy", "Dee", "Eve"])
    set_draws(reviewed([(0, 1), (0, 2), (1, 0), (1, 2), (2, 0), (2, 1), (3, 4), (4, 3)]))
    _ = ok("drop Fay")
    scene()
  })
}

// Bob has stalled on copy 3, of Cy's work, and everyone else has finished.
pub fn with_stalled_reviewer(scene: fn()) {
  var draws = reviewed([(0, 1), (0, 2), (2, 3), (2, 4), (3, 4), (3, 0), (4, 0), (4, 1)])
  draws.insert(2, Draw { reviewer: 1, author: 2 })
  with_draws(["Ann", "Bob", "Cy", "Dee", "Eve"], draws, scene)
}
