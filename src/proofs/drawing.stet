part of drawing

// `after` is what's left of `seats` once the pair has been drawn.
spec fn follows(seats: [Seat], after: [Seat], pair: Pair) -> Bool {
  after.size == seats.size and every at in 0..seats.size {
    after[at].team == seats[at].team
      and after[at].owes == seats[at].owes - Int(at == pair.reviewer)
      and after[at].needs == seats[at].needs - Int(at == pair.author)
      and after[at].drawn
        == if at == pair.reviewer { seats[at].drawn + [pair.author] } else { seats[at].drawn }
  }
}

spec fn is_allowed(seats: [Seat], pair: Pair) -> Bool {
  pair.reviewer < seats.size
    and pair.author < seats.size
    and seats[pair.reviewer].team != seats[pair.author].team
    and not seats[pair.reviewer].drawn.has(pair.author)
}

proof fn last_pair_is_available(seats: [Seat], pair: Pair, rest: [Pair]) {
  require is_plan(seats, rest + [pair])
  claim is_allowed(seats, pair) and seats[pair.reviewer].owes > 0 and seats[pair.author].needs > 0
}

proof fn plans_correspond(seats: [Seat], after: [Seat], pair: Pair, rest: [Pair]) {
  require follows(seats, after, pair), is_allowed(seats, pair)
  claim is_plan(after, rest) == is_plan(seats, rest + [pair])
}
