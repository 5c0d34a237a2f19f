part of round

spec fn are_openings(openings: [MakeUp?], students: [Student], draws: [Draw]) -> Bool {
  openings.size == students.size and every at in 0..students.size {
    (openings[at] == :volunteer) == is_spare_work(students, draws, at)
      and (openings[at] == :missing)
        == (drawn_from(draws, at) == 2 and not students[at].has_dropped)
  }
}

proof fn seats_agree_on_spare(students: [Student], draws: [Draw], seats: [Seat], author: Int) {
  require describes(seats, students, draws), 0 <= author < seats.size
  claim safety.is_spare(seats, author) == is_spare_work(students, draws, author)

  prove every rest: List<Pair> {
    matching.is_plan(seats, rest) == can_follow(students, draws, rest)
  }
}

// Someone who's free to make up a review has no part in any way to go on.
proof fn is_left_out(students: [Student], draws: [Draw], reviewer: Size, rest: [Pair]) {
  require may_make_up(students, draws, reviewer), can_follow(students, draws, rest)
  claim matching.written_by(rest, reviewer) == 0

  prove every author in 0..students.size { not rest.has(Pair { reviewer, author }) }

  prove every pair in rest { pair.reviewer != reviewer } by {
    prove not rest.has(Pair { reviewer, author: pair.author })
  }
}

proof fn only_short_rounds_have_make_ups(
  students: [Student],
  draws: [Draw],
  seats: [Seat],
  pair: Pair,
) {
  require describes(seats, students, draws), is_make_up(students, draws, pair)
  claim not is_completable(students, draws)

  if owed_by(students, draws, pair.reviewer) > 0 {
    prove every full: List<Pair> {
      if can_follow(students, draws, full) { not completes(students, draws, full) }
    } by {
      is_left_out(students, draws, pair.reviewer, full)
    }
  } else {
    prove every full: List<Pair> {
      every best: List<Pair> {
        if completes(students, draws, full) and is_best_way(students, draws, best) {
          fills(seats, best)
        }
      }
    } by {
      full_plans_are_the_largest(seats, full, best)
    }
  }
}

// A make-up takes one from what its reviewer owes or from what its work is due, and not from both.
proof fn quotas_after_make_up(students: [Student], draws: [Draw], draw: Draw) {
  require draw.progress is :open, is_make_up(students, draws, pair_of(draw))

  spec is_owed = owed_by(students, draws, draw.reviewer) > 0
  claim every at in 0..students.size {
    owed_by(students, draws + [draw], at)
        == owed_by(students, draws, at) - Int(is_owed and at == draw.reviewer)
      and due_to(students, draws + [draw], at)
        == due_to(students, draws, at) - Int(not is_owed and at == draw.author)
  }
}

proof fn ways_after_make_up(students: [Student], draws: [Draw], draw: Draw, rest: [Pair]) {
  require draw.progress is :open, is_make_up(students, draws, pair_of(draw))
  claim can_follow(students, draws + [draw], rest)
    == (can_follow(students, draws, rest)
      and (owed_by(students, draws, draw.reviewer) > 0
        or matching.received_by(rest, draw.author) < due_to(students, draws, draw.author)))

  quotas_after_make_up(students, draws, draw)
  if can_follow(students, draws, rest) { is_left_out(students, draws, draw.reviewer, rest) }
}

// Whatever way could follow before, one as long still can.
proof fn make_up_loses_nothing(students: [Student], draws: [Draw], draw: Draw) {
  require draw.progress is :open, is_make_up(students, draws, pair_of(draw))
  claim every total: Int {
    if can_reach(students, draws, total) { can_reach(students, draws + [draw], total) }
  }

  prove every rest: List<Pair> {
    if can_follow(students, draws, rest)
        and (owed_by(students, draws, draw.reviewer) > 0
          or matching.received_by(rest, draw.author) < due_to(students, draws, draw.author)) {
      can_follow(students, draws + [draw], rest)
    }
  } by {
    ways_after_make_up(students, draws, draw, rest)
  }
}

// The best way to go on is as long as it was, and the quotas are one less in all.
proof fn make_up_fills_one_gap(students: [Student], draws: [Draw], draw: Draw) {
  require draw.progress is :open, is_make_up(students, draws, pair_of(draw))
  claim fills_one_gap(students, draws, draws + [draw])

  prove every before: List<Pair> {
    every after: List<Pair> {
      if is_best_way(students, draws, before) and is_best_way(students, draws + [draw], after) {
        after.size == before.size
      }
    }
  } by {
    best_way_is_as_long(students, draws, draw, before, after)
  }

  everyone = range_list(0, students.size)
  sum_differs_at(
    everyone,
    draw.reviewer,
    at => owed_by(students, draws, at),
    at => owed_by(students, draws + [draw], at),
  )
  sum_differs_at(
    everyone,
    draw.author,
    at => due_to(students, draws, at),
    at => due_to(students, draws + [draw], at),
  )
}

proof fn best_way_is_as_long(
  students: [Student],
  draws: [Draw],
  draw: Draw,
  before: [Pair],
  after: [Pair],
) {
  require draw.progress is :open, is_make_up(students, draws, pair_of(draw))
  require is_best_way(students, draws, before), is_best_way(students, draws + [draw], after)
  require before.size <= Size.max_items(), after.size <= Size.max_items()
  claim after.size == before.size

  ways_after_make_up(students, draws, draw, before)
  ways_after_make_up(students, draws, draw, after)
  prove every rest: List<Pair> {
    if is_best_way(students, draws, rest)
        and matching.received_by(rest, draw.author) < due_to(students, draws, draw.author) {
      before.size <= after.size
    }
  } by {
    ways_after_make_up(students, draws, draw, rest)
  }
}
