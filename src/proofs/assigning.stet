part of round

// In a completable round, the matching's verdict on a draw is just whether it spoils the round.
proof fn only_unsafe_draws_spoil(students: [Student], draws: [Draw], seats: [Seat], draw: Draw) {
  require describes(seats, students, draws), draw.progress is :open
  require may_assign(students, draws, pair_of(draw))
  claim spoils(students, draws, draw)
    == (is_completable(students, draws) and not safety.is_safe(seats, pair_of(draw)))

  if safety.is_safe(seats, pair_of(draw)) {
    safe_draw_keeps_completable(students, draws, seats, draw)
  }

  prove every rest: List<Pair> {
    if completes(students, draws + [draw], rest) {
      safety.loses_nothing(seats, pair_of(draw), rest)
    }
  } by {
    prove completes(students, draws, rest + [pair_of(draw)])
    completing_draw_is_safe(students, draws, seats, pair_of(draw), rest)
  }
}
