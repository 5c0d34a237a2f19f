// Draws whose work the teacher chooses.
part of round

// Returns the reviewer's open draw of that author's work, and starts it if there's none.
pub fn Round.assign(edit self, reviewer: Size, author: Size) -> Size {
  require reviewer < @students.size, author < @students.size
  spec wanted = Draw { reviewer, author, progress: :open }
  spec is_new = not (old @draws).has(wanted)

  // Assigning adds that one draw, and changes nothing else. Doing it again changes nothing at all,
  // and nor does a refusal.
  claim if succeeds { result < @draws.size and @draws[result] == wanted }
  claim if succeeds and is_new {
    @draws == old @draws + [wanted] and result == old @draws.size
  }

  claim @students == old @students and @seed == old @seed
  claim if not is_new { succeeds and identical(self, old self) }
  claim if fails { identical(self, old self) }

  // A new draw is granted exactly when the two students allow it, and it's safe.
  spec is_allowed = may_assign(old @students, old @draws, Pair { reviewer, author })
  claim if is_new {
    succeeds == (is_allowed and is_safe_draw(@students, old @draws, Pair { reviewer, author }))
  }

  // It never starts a make-up.
  claim adds_no_third(old self, self)

  if @open_draw(reviewer) is some(at) and @draws[at].author == author { return at }
  seats = @seats()
  @check_pairing(seats, reviewer, author)

  proof seats_agree_on_safe(@students, @draws, seats, Pair { reviewer, author })
  if safety.first_safe(seats, reviewer, [author]) is none {
    fail if @outlook().is_completable() { Objection.spoils_round } else { Objection.shortens_round }
  }

  proof safe_draw_keeps_completable(@students, @draws, seats, wanted)
  proof safe_draw_loses_nothing(@students, @draws, wanted)
  @draws.push(Draw { reviewer, author })
  @draws.size - 1
}

// Fails if something about these two students rules out a new draw.
fn Round.check_pairing(self, seats: [Seat], reviewer: Size, author: Size) {
  require reviewer < @students.size, author < @students.size
  proved require describes(seats, @students, @draws)
  claim succeeds == may_assign(@students, @draws, Pair { reviewer, author })

  @check_takes_part(reviewer)
  @check_takes_part(author)
  (name, author_name) = (@students[reviewer].name, @students[author].name)
  if @students[reviewer].is_excused { fail Objection.excused(name) }
  if @open_draw(reviewer) is some(at) { fail Objection.holds_another(name, at + 1) }
  if reviewer == author { fail Objection.own_work }
  if seats[reviewer].team == seats[author].team { fail Objection.teammates(name, author_name) }
  if seats[reviewer].drawn.has(author) { fail Objection.drawn_before(name, author_name) }
  if seats[reviewer].owes == 0 { fail Objection.reviewer_has_two(name) }
  if seats[author].needs == 0 { fail Objection.work_has_two(author_name) }
}

fn Round.check_takes_part(self, student: Size) {
  require student < @students.size

  if @students[student].has_dropped { fail Objection.dropped(@students[student].name) }
  if @students[student].work is none { fail Objection.not_handed_in(@students[student].name) }
}
