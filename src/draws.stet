// The command `draw`, from the top down. It tries a plain draw, and falls back on a make-up, whose
// rules are in make_ups.stet. Whether a work is safe to give out is decided in safety.stet.
part of round

// Returns the draw that the reviewer is to work on. With `extra`, a student who has no plain draw
// left may get a make-up.
pub fn Round.draw(edit self, reviewer: Size, extra: Bool) -> Size {
  require reviewer < @students.size
  spec is_new = not has_open_draw(old @draws, reviewer)

  // Asking again gives the same draw, with or without `extra`, and uses up nothing. Nor does a
  // refusal.
  claim if succeeds {
    result < @draws.size
      and @draws[result].reviewer == reviewer
      and @draws[result].progress is :open
  }

  claim if not is_new { succeeds and identical(self, old self) }
  claim if fails { identical(self, old self) }

  // Otherwise it adds that one draw. It's a safe one within the quotas, or else a make-up that was
  // asked for.
  claim @students == old @students
  claim if succeeds and is_new {
    pair = Pair { reviewer, author: @draws[result].author }
    @draws == old @draws + [@draws[result]]
      and result == old @draws.size
      and if extra and may_make_up(@students, old @draws, reviewer) {
        is_make_up(@students, old @draws, pair) and fills_one_gap(@students, old @draws, @draws)
      } else {
        is_safe_draw(@students, old @draws, pair) and not @students[reviewer].is_excused
      }
  }

  claim if not extra { adds_no_third(old self, self) }

  // A student who has handed in is only refused if no work in the box is safe for them.
  claim if fails and @students[reviewer].work is not none {
    every author in 0..@students.size {
      if is_safe_draw(@students, @draws, Pair { reviewer, author }) {
        @students[author].work is none
      }
    }
  }

  // A make-up is granted whenever one is in the box, and a refusal mentions `extra` exactly then.
  spec has_make_up = has_make_up_in_box(old @students, old @draws, reviewer)
  claim if extra and has_make_up { succeeds }
  claim (fails Refusal.needs_extra(_)) == (has_make_up and not extra)

  // Someone who asks for a make-up is told to wait exactly when only a work that isn't in yet would
  // do.
  claim if extra and fails and may_make_up(@students, @draws, reviewer) {
    (fails Refusal.not_yet) == any author in 0..@students.size {
      is_make_up(@students, @draws, Pair { reviewer, author })
    }
  }

  // Anyone else who's due a draw is told to wait exactly when a work that isn't in yet would be
  // safe.
  claim if fails Refusal.not_yet and not (extra and may_make_up(@students, @draws, reviewer)) {
    any author in 0..@students.size { is_safe_draw(@students, @draws, Pair { reviewer, author }) }
  }

  claim if fails and not (fails Refusal.not_yet) and @students[reviewer].work is not none {
    every author in 0..@students.size {
      not can_follow(@students, @draws, [Pair { reviewer, author }])
    }
  }

  @draw_plain(reviewer) catch refusal {
    if refusal is not :all_done | :excused | :nothing_left { fail refusal }
    if extra { return @draw_make_up(reviewer) }
    fail if @make_ups()[reviewer] is none { refusal } else { Refusal.needs_extra(refusal) }
  }
}

// Returns the reviewer's open draw. If there's none, it starts one of the two that they owe.
pub fn Round.draw_plain(edit self, reviewer: Size) -> Size {
  require reviewer < @students.size

  // Asking again gives the same draw, and uses up nothing. Nor does a refusal.
  claim if succeeds {
    result < @draws.size
      and @draws[result].reviewer == reviewer
      and @draws[result].progress is :open
  }

  claim if has_open_draw(old @draws, reviewer) { succeeds and identical(self, old self) }
  claim if fails { identical(self, old self) }

  // Otherwise it adds that one draw, and changes nothing else.
  claim @students == old @students
  claim if succeeds and not has_open_draw(old @draws, reviewer) {
    @draws == old @draws + [@draws[result]] and result == old @draws.size
  }

  // That draw is a safe one, so it never gives a student or a work a third review.
  claim adds_no_third(old self, self)
  claim if succeeds and not has_open_draw(old @draws, reviewer) {
    is_safe_draw(@students, old @draws, Pair { reviewer, author: @draws[result].author })
  }

  // It has no work for a student who may ask for a make-up, now or later.
  claim if may_make_up(@students, old @draws, reviewer) {
    fails Refusal.all_done or fails Refusal.excused or fails Refusal.nothing_left
  }

  // Some refusals follow from the student's own standing. The others are up to the matching.
  claim if @students[reviewer].has_dropped {
    fails Refusal.dropped
  } else if @students[reviewer].work is none {
    fails Refusal.hand_in_first
  } else if @students[reviewer].is_excused and not has_open_draw(old @draws, reviewer) {
    fails Refusal.excused
  } else if drawn_by(old @draws, reviewer) >= 2 and not has_open_draw(old @draws, reviewer) {
    fails Refusal.all_done
  } else {
    succeeds or fails Refusal.not_yet or fails Refusal.nothing_left
  }

  // A student who has handed in is only refused if no work in the box is safe for them.
  claim if fails and @students[reviewer].work is not none {
    every author in 0..@students.size {
      if is_safe_draw(@students, @draws, Pair { reviewer, author }) {
        @students[author].work is none
      }
    }
  }

  // They're only told to wait if a work that isn't in yet would be safe, and only told that
  // nothing is left if no work ever will be.
  claim if fails Refusal.not_yet {
    any author in 0..@students.size { is_safe_draw(@students, @draws, Pair { reviewer, author }) }
  }

  claim if fails Refusal.nothing_left or fails Refusal.all_done or fails Refusal.excused {
    every author in 0..@students.size {
      not can_follow(@students, @draws, [Pair { reviewer, author }])
    }
  }

  // Teammates may hand in the same file. Nobody is given one again while another is safe for them.
  claim if succeeds and not has_open_draw(old @draws, reviewer) {
    every author in 0..@students.size {
      other = Pair { reviewer, author }
      if @students[author].work is not none
          and is_safe_draw(@students, old @draws, other)
          and not is_repeat(@students, old @draws, other) {
        not is_repeat(@students, old @draws, Pair { reviewer, author: @draws[result].author })
      }
    }
  }

  seats = @seats()
  prove every author in 0..@students.size {
    is_safe_draw(@students, @draws, Pair { reviewer, author })
      == safety.is_safe(seats, Pair { reviewer, author })
  } by {
    seats_agree_on_safe(@students, @draws, seats, Pair { reviewer, author })
  }

  prove every author in 0..@students.size {
    can_follow(@students, @draws, [Pair { reviewer, author }])
      == safety.is_available(seats, Pair { reviewer, author })
  }

  if @students[reviewer].has_dropped { fail Refusal.dropped }
  if @open_draw(reviewer) is some(at) { return at }
  if @students[reviewer].work is none { fail Refusal.hand_in_first }
  if @students[reviewer].is_excused { fail Refusal.excused }
  if seats[reviewer].owes == 0 { fail Refusal.all_done }

  author = safety.first_safe(seats, reviewer, @works_by_preference(seats, reviewer)) else {
    fail if safety.has_work_left(seats, reviewer) { Refusal.not_yet } else { Refusal.nothing_left }
  }

  proof safe_draw_keeps_completable(@students, @draws, seats, Draw { reviewer, author })
  proof safe_draw_loses_nothing(@students, @draws, Draw { reviewer, author })
  @draws.push(Draw { reviewer, author })
  @draws.size - 1
}

// The authors who have handed in, in the order that both kinds of draw try them. A file that's new
// to the reviewer comes first, and then the work that has been drawn least. Ties are shuffled, or a
// student could work out an author from the roster's order.
fn Round.works_by_preference(self, seats: [Seat], reviewer: Size) -> List<Size> {
  require reviewer < @students.size
  proved require describes(seats, @students, @draws)
  claim every author in result {
    author < @students.size and @students[author].work is not none
  }

  claim every author in 0..@students.size { @students[author].work is none or result.has(author) }
  claim every at, author in result {
    if is_repeat(@students, @draws, Pair { reviewer, author }) {
      every later in at..result.size {
        is_repeat(@students, @draws, Pair { reviewer, author: result[later] })
      }
    }
  }

  var authors = List<Size>()
  for author, student in @students {
    if student.work is not none { authors.push(author) }
  }

  salt = splitmix.mix(@seed +% u64(@draws.size))
  authors.sorted_by(author => {
    shuffle = splitmix.mix(salt +% u64(author))
    (@has_had_file(seats, reviewer, author), -seats[author].needs, shuffle)
  })
}

fn Round.has_had_file(self, seats: [Seat], reviewer: Size, author: Size) -> Bool {
  require reviewer < @students.size, author < @students.size
  proved require describes(seats, @students, @draws)
  claim result == is_repeat(@students, @draws, Pair { reviewer, author })

  seats[reviewer].drawn.any(had => @students[had].work?.digest == @students[author].work?.digest)
}

// What a reviewer is given. It leaves out the author.
pub data DrawnCopy { number: CopyNumber, work: Work }

pub fn Round.drawn_copy(self, at: Size) -> DrawnCopy {
  require at < @draws.size

  // The copy is of the drawn author's work, and has the number that `hand_back` will ask for.
  claim @students[@draws[at].author].work == result.work
  claim result.number == at + 1

  work = @students[@draws[at].author].work else panic("only work that's handed in is drawn")
  DrawnCopy { number: at + 1, work }
}

// The reviewer's latest copy, apart from one that they hold now, if it was lost. So a new draw
// doesn't change the answer. A student who has dropped out themselves has none.
pub fn Round.lost_copy(self, reviewer: Size) -> LostCopy? {
  require reviewer < @students.size
  claim if result is some(lost) { lost.number <= @draws.size }
  claim every at, draw in @draws {
    is_due = is_latest_closed_draw(@draws, reviewer, at) and not @students[reviewer].has_dropped
    (result == LostCopy { number: at + 1, loss: :canceled })
        == (is_due and draw.progress is :canceled)
      and (result == LostCopy { number: at + 1, loss: :taken_back })
        == (is_due and draw.progress is :taken_back)
  }

  if @students[reviewer].has_dropped { return none }
  at = try @draws.find_last_where(draw => draw.reviewer == reviewer and draw.progress is not :open)
  LostCopy { number: at + 1, loss: try @draws[at].loss() }
}
