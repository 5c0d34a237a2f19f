// Asks the matching which draws are safe, and which works are spare.
import ./matching {
  Pair, Seat, best_plan, is_best_plan, is_plan, may_review, received_by, written_by,
}

part proofs/safety

// The pair and `rest` together share out as many reviews as any plan does.
pub spec fn loses_nothing(seats: [Seat], pair: Pair, rest: [Pair]) -> Bool {
  is_plan(seats, rest + [pair]) and every other: List<Pair> {
    if is_plan(seats, other) { other.size <= rest.size + 1 }
  }
}

// This is `rules.is_safe_draw`, in terms of seats.
pub spec fn is_safe(seats: [Seat], pair: Pair) -> Bool {
  any rest: List<Pair> { loses_nothing(seats, pair, rest) }
}

// This is `rules.is_spare_work`, in terms of seats.
pub spec fn is_spare(seats: [Seat], author: Int) -> Bool {
  any plan: List<Pair> {
    is_best_plan(seats, plan) and received_by(plan, author) < seats[author].needs
  }
}

pub fn is_available(seats: [Seat], pair: Pair) -> Bool {
  may_review(seats, pair.reviewer, pair.author)
    and seats[pair.reviewer].owes > 0
    and seats[pair.author].needs > 0
}

// Whether the rules allow the reviewer any work at all, even one that isn't in yet.
pub fn has_work_left(seats: [Seat], reviewer: Size) -> Bool {
  any author in 0..seats.size { is_available(seats, Pair { reviewer, author }) }
}

// Returns the first of `authors` whose work the reviewer can safely draw.
pub fn first_safe(seats: [Seat], reviewer: Size, authors: [Size]) -> Size? {
  claim if result is some(author) {
    authors.has(author)
      and is_available(seats, Pair { reviewer, author })
      and is_safe(seats, Pair { reviewer, author })
  }

  // No safe work is passed over for a later one, or for none.
  claim every at, author in authors {
    if is_safe(seats, Pair { reviewer, author }) {
      any chosen in 0..=at { result == authors[chosen] }
    }
  }

  // If the rules allow the reviewer any work at all, in `authors` or not, then some work is safe.
  claim if any author in 0..seats.size { is_available(seats, Pair { reviewer, author }) } {
    any author in 0..seats.size { is_safe(seats, Pair { reviewer, author }) }
  }

  plan = best_plan(seats)
  prove every author in 0..seats.size {
    if is_available(seats, Pair { reviewer, author }) {
      any other in 0..seats.size { is_safe(seats, Pair { reviewer, author: other }) }
    }
  } by {
    some_work_is_safe(seats, plan, Pair { reviewer, author })
  }

  for author in authors {
    pair = Pair { reviewer, author }
    prove every rest: List<Pair> {
      if is_plan(seats, rest + [pair]) { is_available(seats, pair) }
    }

    if is_available(seats, pair) and is_safe_by_matching(seats, plan, pair) { return author }
  }

  none
}

// A draw is safe if it costs the best plan only the one review that it takes care of. That keeps a
// completable round completable, and keeps one that's short from getting worse.
fn is_safe_by_matching(seats: [Seat], best: [Pair], pair: Pair) -> Bool {
  proved require is_best_plan(seats, best), is_available(seats, pair)
  claim result == is_safe(seats, pair)

  after = after_draw(seats, pair)
  rest = best_plan(after, hint: best)
  prove every other: List<Pair> { is_plan(after, other) == is_plan(seats, other + [pair]) } by {
    plans_correspond(seats, after, pair, other)
  }

  rest.size + 1 >= best.size
}

fn after_draw(seats: [Seat], pair: Pair) -> List<Seat> {
  require is_available(seats, pair)
  claim follows(seats, result, pair)

  var after = copy seats
  after[pair.reviewer].owes -= 1
  after[pair.reviewer].drawn.push(pair.author)
  after[pair.author].needs -= 1
  after
}

// For each work, whether a volunteer could take one of the draws that it needs, and leave as many
// to share out among the rest.
pub fn spare_works(seats: [Seat]) -> List<Bool> {
  claim result.size == seats.size
  claim every author in 0..seats.size { result[author] == is_spare(seats, author) }

  best = best_plan(seats)

  // Most rounds leave no work short, which saves a search for each work.
  if best.size == seats.sum(seat => seat.needs) {
    prove every plan: List<Pair> {
      if is_best_plan(seats, plan) {
        every author in 0..seats.size { received_by(plan, author) == seats[author].needs }
      }
    } by {
      needs_are_met(seats, plan, seats.size)
    }

    return List.filled(seats.size, false)
  }

  List.filled_by(seats.size, author => is_spare_by_matching(seats, best, author))
}

fn is_spare_by_matching(seats: [Seat], best: [Pair], author: Size) -> Bool {
  require author < seats.size
  proved require is_best_plan(seats, best)
  claim result == is_spare(seats, author)

  if seats[author].needs == 0 { return false }
  var after = copy seats
  after[author].needs -= 1

  // The plans that are left are those that do without one of the draws that this work needs.
  prove every plan: List<Pair> {
    is_plan(after, plan)
      == (is_plan(seats, plan) and received_by(plan, author) < seats[author].needs)
  }

  best_plan(after, hint: best).size == best.size
}

test "a work is spare unless a classmate needs it" {
  // Student 0 can only draw 1, and student 1 can draw either 2 or 3.
  seats = [
    Seat { team: 0, owes: 1, needs: 0, drawn: [2, 3] },
    Seat { team: 1, owes: 1, needs: 1 },
    Seat { team: 2, owes: 0, needs: 1 },
    Seat { team: 3, owes: 0, needs: 1 },
  ]

  expect spare_works(seats) == [false, false, true, true]
}

test "the last student isn't left with her own work" {
  // Student 0 has drawn 1. If 1 drew 0, then 2 would be left with 2.
  seats = [
    Seat { team: 0, owes: 0, needs: 1, drawn: [1] },
    Seat { team: 1, owes: 1, needs: 0 },
    Seat { team: 2, owes: 1, needs: 1 },
  ]

  expect first_safe(seats, 1, [0, 1, 2]) == 2
  expect first_safe(seats, 1, [0, 1]) is none
  expect first_safe(seats, 0, [0, 1, 2]) is none
}
