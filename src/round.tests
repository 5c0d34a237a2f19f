fn digest(digit: Int) -> Digest { "{digit}".repeat(64) }

fn work(version: Int) -> Work { Work { digest: digest(version), extension: "" } }

fn round_of(teams: [Size], seed: u64 = 0) -> Round {
  Round.new(List.filled_by(teams.size, at => roster.Entry { name: "s{at}", team: teams[at] }), seed)
}

fn Round.hand_in_all(edit self) {
  for author in 0..@students.size { @hand_in(author, work(0)) }
}

fn Round.review(edit self, reviewer: Size) {
  at = @draw(reviewer)
  @hand_back(reviewer, at + 1, digest(9))
}

test "asking again gives the same draw, until its review is handed back" {
  var round = round_of([0, 1, 2])
  expect round.draw(0) fails :hand_in_first
  round.hand_in_all()
  expect round.draw(0) == 0
  expect round.draw(1) == 1
  expect round.draw(0) == 0 and round.draws.size == 2

  expect round.hand_back(0, each(2, 3), digest(9)) fails :not_your_copy
  round.hand_back(0, 1, digest(9))
  expect round.draw(0) == 2
  round.hand_back(0, 3, digest(9))
  expect round.draw(0) fails :all_done
}

test "a student waits when the only work in the box is needed by others" {
  // Students 0 and 1 are a team, so they need both of the other works for themselves.
  var round = round_of([0, 0, 1, 2])
  round.hand_in(2, work(0))
  round.hand_in(3, work(0))
  expect round.draw(2) fails :not_yet

  round.hand_in(0, work(0))
  expect round.draw(2) == 0 and round.draws[0].author == 0
}

test "work can be replaced until it's drawn, or its author has drawn" {
  var round = round_of([0, 1, 2])
  round.hand_in(0, work(1))
  round.hand_in(0, work(2))
  round.hand_in(1, work(3))
  _ = round.draw(1)
  expect round.hand_in(0, work(4)) fails :work_was_drawn
  expect round.hand_in(1, work(4)) fails :has_seen_others

  round.hand_in(0, work(2))
  expect round.students[0].work == work(2)
}

test "the roster's order doesn't say whose work is drawn" {
  var authors = Set<Size>()
  for seed in 0..50 {
    var round = round_of([0, 1, 2, 3, 4], u64(seed))
    round.hand_in_all()
    round.review(0)
    _ = authors.add(round.draws[0].author)
  }

  expect authors.keys().sorted() == [1, 2, 3, 4]
}

test "every work is drawn once before any is drawn twice, where that's safe" (seed: u64) {
  var round = round_of([0, 1, 2, 3, 4, 5, 6, 7], seed)
  round.hand_in_all()
  for reviewer in 0..6 { round.review(reviewer) }
  expect Set.of(round.draws.map(draw => draw.author)).size == 6
}
