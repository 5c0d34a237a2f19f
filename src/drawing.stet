// Chooses a work for a student, such that the rest of the reviews can still be shared out.
import ./matching { Pair, Seat, best_plan, may_review }

pub fn is_available(seats: [Seat], pair: Pair) -> Bool {
  may_review(seats, pair.reviewer, pair.author)
    and seats[pair.reviewer].owes > 0
    and seats[pair.author].needs > 0
}

// Returns the first of `authors` whose work the reviewer can safely draw.
pub fn first_safe(seats: [Seat], reviewer: Size, authors: [Size]) -> Size? {
  plan = best_plan(seats)
  for author in authors {
    pair = Pair { reviewer, author }
    if is_available(seats, pair) and is_safe(seats, plan, pair) { return author }
  }

  none
}

// A draw is safe if it costs the best plan only the one review that it takes care of. That keeps a
// completable round completable, and keeps one that a dropout has left short from getting worse.
fn is_safe(seats: [Seat], best: [Pair], pair: Pair) -> Bool {
  best_plan(after_draw(seats, pair), hint: best).size + 1 >= best.size
}

fn after_draw(seats: [Seat], pair: Pair) -> List<Seat> {
  require is_available(seats, pair)

  var after = copy seats
  after[pair.reviewer].owes -= 1
  after[pair.reviewer].drawn.push(pair.author)
  after[pair.author].needs -= 1
  after
}

test "the last student isn't left with her own work" {
  // Student 0 has drawn 1. If 1 drew 0, then 2 would be left with 2.
  seats = [
    Seat { team: 0, owes: 0, needs: 1, drawn: [1] },
    Seat { team: 1, owes: 1, needs: 0 },
    Seat { team: 2, owes: 1, needs: 1 },
  ]

  expect first_safe(seats, 1, [0, 1, 2]) == 2
  expect first_safe(seats, 1, [0, 1]) is none
  expect first_safe(seats, 0, [0, 1, 2]) is none
}
