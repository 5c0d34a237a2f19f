part of safety

// `after` is what's left of `seats` once the pair has been drawn.
spec fn follows(seats: [Seat], after: [Seat], pair: Pair) -> Bool {
  after.size == seats.size and every at in 0..seats.size {
    after[at].team == seats[at].team
      and after[at].owes == seats[at].owes - Int(at == pair.reviewer)
      and after[at].needs == seats[at].needs - Int(at == pair.author)
      and after[at].drawn
        == if at == pair.reviewer { seats[at].drawn + [pair.author] } else { seats[at].drawn }
  }
}

spec fn is_allowed(seats: [Seat], pair: Pair) -> Bool {
  pair.reviewer < seats.size
    and pair.author < seats.size
    and seats[pair.reviewer].team != seats[pair.author].team
    and not seats[pair.reviewer].drawn.has(pair.author)
}

proof fn plans_correspond(seats: [Seat], after: [Seat], pair: Pair, rest: [Pair]) {
  require follows(seats, after, pair), is_allowed(seats, pair)
  claim is_plan(after, rest) == is_plan(seats, rest + [pair])
}

// If a best plan has no work for this reviewer, the pair can take another's place in it.
proof fn some_work_is_safe(seats: [Seat], best: [Pair], pair: Pair) {
  require is_best_plan(seats, best), best.size <= Size.max_items(), is_allowed(seats, pair)
  require seats[pair.reviewer].owes > 0, seats[pair.author].needs > 0
  claim any author in 0..seats.size { is_safe(seats, Pair { reviewer: pair.reviewer, author }) }

  // So the best plan isn't empty.
  prove is_plan(seats, [pair])

  if best.find_where(other => other.reviewer == pair.reviewer) is some(at) {
    swap_is_safe(seats, best, at, best[at])
  } else {
    // It takes the work from someone who has it. If nobody does, any place will do.
    swap_is_safe(seats, best, best.find_where(other => other.author == pair.author) else 0, pair)
  }
}

proof fn swap_is_safe(seats: [Seat], best: [Pair], at: Int, pair: Pair) {
  require is_best_plan(seats, best), 0 <= at < best.size <= Size.max_items()
  require is_allowed(seats, pair), seats[pair.reviewer].owes > 0, seats[pair.author].needs > 0
  require pair == best[at] or written_by(best, pair.reviewer) == 0
  require pair.author == best[at].author or received_by(best, pair.author) == 0
  claim is_safe(seats, pair)

  prove is_plan(seats, best.without(at) + [pair])
}

// No work gets more than it needs, so the totals are only equal if each work's are.
proof fn needs_are_met(seats: [Seat], plan: [Pair], count: Int) {
  require is_plan(seats, plan), 0 <= count <= seats.size
  claim plan.count(pair => pair.author < count) <= seats[..count].sum(seat => seat.needs)
  claim if plan.count(pair => pair.author < count) == seats[..count].sum(seat => seat.needs) {
    every author in 0..count { received_by(plan, author) == seats[author].needs }
  }

  if count > 0 { needs_are_met(seats, plan, count - 1) }
}
