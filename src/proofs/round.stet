part of round

// The seats say exactly what's left of the round.
spec fn describes(seats: [Seat], students: [Student], draws: [Draw]) -> Bool {
  seats.size == students.size and every at in 0..seats.size {
    seats[at].team == students[at].team
      and seats[at].owes == owed_by(students, draws, at)
      and seats[at].needs == due_to(students, draws, at)
      and every author: Size { seats[at].drawn.has(author) == has_drawn(draws, at, author) }
  }
}

// The plan uses up every quota.
spec fn fills(seats: [Seat], plan: [Pair]) -> Bool {
  matching.is_plan(seats, plan) and every at in 0..seats.size {
    matching.written_by(plan, at) == seats[at].owes
      and matching.received_by(plan, at) == seats[at].needs
  }
}

spec fn written_below(plan: [Pair], count: Int) -> Int { plan.count(pair => pair.reviewer < count) }
spec fn received_below(plan: [Pair], count: Int) -> Int { plan.count(pair => pair.author < count) }

proof fn counts_of_one_more(plan: [Pair], at: Int) {
  claim written_below(plan, at + 1) == written_below(plan, at) + matching.written_by(plan, at)
  claim received_below(plan, at + 1) == received_below(plan, at) + matching.received_by(plan, at)

  if plan.size > 0 { counts_of_one_more(plan[..plan.size - 1], at) }
}

// No student has more in `plan` than in `full`, so the totals are only equal if each student's are.
proof fn compare_below(seats: [Seat], full: [Pair], plan: [Pair], count: Int) {
  require fills(seats, full), matching.is_plan(seats, plan), 0 <= count <= seats.size
  claim written_below(plan, count) <= written_below(full, count)
  claim received_below(plan, count) <= received_below(full, count)
  claim if written_below(plan, count) == written_below(full, count) {
    every at in 0..count { matching.written_by(plan, at) == seats[at].owes }
  }

  claim if received_below(plan, count) == received_below(full, count) {
    every at in 0..count { matching.received_by(plan, at) == seats[at].needs }
  }

  if count > 0 {
    compare_below(seats, full, plan, count - 1)

    // Each total grows by the last student's share.
    counts_of_one_more(full, count - 1)
    counts_of_one_more(plan, count - 1)
  }
}

proof fn full_plans_are_the_largest(seats: [Seat], full: [Pair], plan: [Pair]) {
  require fills(seats, full), matching.is_plan(seats, plan)
  claim plan.size <= full.size
  claim if plan.size == full.size { fills(seats, plan) }

  compare_below(seats, full, plan, seats.size)
  prove written_below(plan, seats.size) == plan.size
    and received_below(plan, seats.size) == plan.size
}

spec fn pair_of(draw: Draw) -> Pair { Pair { reviewer: draw.reviewer, author: draw.author } }

proof fn the_rest_still_completes(students: [Student], draws: [Draw], draw: Draw, rest: [Pair]) {
  require draw.progress is :open, completes(students, draws, rest + [pair_of(draw)])
  claim completes(students, draws + [draw], rest)
}

proof fn safe_draw_keeps_completable(
  students: [Student],
  draws: [Draw],
  seats: [Seat],
  draw: Draw,
) {
  require describes(seats, students, draws), draw.progress is :open
  require safety.is_safe(seats, pair_of(draw))
  claim if is_completable(students, draws) { is_completable(students, draws + [draw]) }

  prove every full: List<Pair> {
    every rest: List<Pair> {
      if completes(students, draws, full) and safety.loses_nothing(seats, pair_of(draw), rest) {
        completes(students, draws + [draw], rest)
      }
    }
  } by {
    full_plans_are_the_largest(seats, full, rest + [pair_of(draw)])
    the_rest_still_completes(students, draws, draw, rest)
  }
}

proof fn plans_can_follow(students: [Student], draws: [Draw], seats: [Seat], rest: [Pair]) {
  require describes(seats, students, draws)
  claim matching.is_plan(seats, rest) == can_follow(students, draws, rest)
}

proof fn seats_agree_on_safe(students: [Student], draws: [Draw], seats: [Seat], pair: Pair) {
  require describes(seats, students, draws)
  claim is_safe_draw(students, draws, pair) == safety.is_safe(seats, pair)

  prove every other: List<Pair> {
    matching.is_plan(seats, other) == can_follow(students, draws, other)
  } by {
    plans_can_follow(students, draws, seats, other)
  }
}

proof fn safe_draw_loses_nothing(students: [Student], draws: [Draw], draw: Draw) {
  require draw.progress is :open, is_safe_draw(students, draws, pair_of(draw))
  claim every total: Int {
    if can_reach(students, draws, total) { can_reach(students, draws + [draw], total) }
  }

  prove every rest: List<Pair> {
    if is_best_way(students, draws, rest + [pair_of(draw)]) {
      can_follow(students, draws + [draw], rest)
    }
  }
}

proof fn best_plan_decides(students: [Student], draws: [Draw], seats: [Seat], best: [Pair]) {
  require describes(seats, students, draws)
  require matching.is_best_plan(seats, best), best.size <= Size.max_items()
  claim is_best_way(students, draws, best)
  claim fills(seats, best) == completes(students, draws, best)
  claim fills(seats, best) == is_completable(students, draws)

  prove every full: List<Pair> {
    if completes(students, draws, full) { fills(seats, best) }
  } by {
    full_plans_are_the_largest(seats, full, best)
  }
}

proof fn shortfalls_add_up(students: [Student], draws: [Draw], outlook: Outlook, count: Int) {
  require 0 <= count <= students.size
  require outlook.unwritten.size == students.size, outlook.unreceived.size == students.size
  require every at in 0..students.size {
    outlook.unwritten[at] == owed_by(students, draws, at) - matching.written_by(outlook.plan, at)
      and outlook.unreceived[at]
        == due_to(students, draws, at) - matching.received_by(outlook.plan, at)
  }

  claim outlook.unwritten[..count].sum() + written_below(outlook.plan, count)
    == range_list(0, count).sum(at => owed_by(students, draws, at))
  claim outlook.unreceived[..count].sum() + received_below(outlook.plan, count)
    == range_list(0, count).sum(at => due_to(students, draws, at))

  if count > 0 {
    shortfalls_add_up(students, draws, outlook, count - 1)
    counts_of_one_more(outlook.plan, count - 1)
  }
}
