// Make-ups, which fill a short round with draws that `Round.draw_plain` never grants.
part of round

// Make-ups included, nobody writes more reviews than this, and no work gets more.
const most_reviews = 3

pub type MakeUp =
  | missing    // a student who has no work left to draw gives a work its third review
  | volunteer  // one who has finished, or is excused, takes a spare work

// For each student, the new make-up that they'd be granted if they asked next.
pub fn Round.make_ups(self) -> List<MakeUp?> {
  claim result.size == @students.size
  claim every reviewer in 0..@students.size {
    (result[reviewer] is not none) == has_make_up_in_box(@students, @draws, reviewer)
      and (if result[reviewer] is some(kind) {
        (kind is :missing) == (owed_by(@students, @draws, reviewer) > 0)
      })
  }

  seats = @seats()
  openings = @openings(seats)
  List.filled_by(seats.size, reviewer => {
    if @has_make_up(seats, openings, reviewer) { make_up_for(seats[reviewer]) } else { none }
  })
}

fn Round.has_make_up(self, seats: [Seat], openings: [MakeUp?], reviewer: Size) -> Bool {
  require reviewer < @students.size
  proved require describes(seats, @students, @draws), are_openings(openings, @students, @draws)
  claim result == has_make_up_in_box(@students, @draws, reviewer)

  @make_up_authors(seats, openings, reviewer).any(author => @students[author].work is not none)
}

fn Round.draw_make_up(edit self, reviewer: Size) -> Size {
  require reviewer < @students.size
  claim succeeds == has_make_up_in_box(old @students, old @draws, reviewer)
  claim if fails { identical(self, old self) }
  claim @students == old @students
  claim if succeeds {
    result == old @draws.size
      and @draws.size == result + 1
      and @draws == old @draws + [Draw { reviewer, author: @draws[result].author }]
      and is_make_up(@students, old @draws, Pair { reviewer, author: @draws[result].author })
      and fills_one_gap(@students, old @draws, @draws)
  }

  claim if fails {
    if any author in 0..@students.size {
      is_make_up(@students, @draws, Pair { reviewer, author })
    } {
      fails Refusal.not_yet
    } else {
      fails Refusal.no_make_up
    }
  }

  // Nobody is given a file again while another would do.
  claim if succeeds {
    every author in 0..@students.size {
      other = Pair { reviewer, author }
      if @students[author].work is not none
          and is_make_up(@students, old @draws, other)
          and not is_repeat(@students, old @draws, other) {
        not is_repeat(@students, old @draws, Pair { reviewer, author: @draws[result].author })
      }
    }
  }

  seats = @seats()
  authors = @make_up_authors(seats, @openings(seats), reviewer)
  author = @works_by_preference(seats, reviewer).first_where(other => authors.has(other))
    else fail if authors.is_empty() { Refusal.no_make_up } else { Refusal.not_yet }

  proof make_up_fills_one_gap(@students, @draws, Draw { reviewer, author })
  proof make_up_loses_nothing(@students, @draws, Draw { reviewer, author })
  proof only_short_rounds_have_make_ups(@students, @draws, seats, Pair { reviewer, author })
  @draws.push(Draw { reviewer, author })
  @draws.size - 1
}

// The authors whose work would do for the reviewer's make-up, whether or not it's in yet.
fn Round.make_up_authors(self, seats: [Seat], openings: [MakeUp?], reviewer: Size) -> List<Size> {
  require reviewer < @students.size
  proved require describes(seats, @students, @draws), are_openings(openings, @students, @draws)
  claim every author in result { is_make_up(@students, @draws, Pair { reviewer, author }) }
  claim every author in 0..@students.size {
    if is_make_up(@students, @draws, Pair { reviewer, author }) { result.has(author) }
  }

  var authors = List<Size>()
  if not @is_free_to_make_up(seats, reviewer) { return authors }
  for author, opening in openings {
    if opening == make_up_for(seats[reviewer]) and matching.may_review(seats, reviewer, author) {
      authors.push(author)
    }
  }

  authors
}

fn make_up_for(seat: Seat) -> MakeUp {
  if seat.owes > 0 { :missing } else { :volunteer }
}

fn Round.is_free_to_make_up(self, seats: [Seat], reviewer: Size) -> Bool {
  require reviewer < @students.size
  proved require describes(seats, @students, @draws)
  claim result == may_make_up(@students, @draws, reviewer)

  prove every author in 0..@students.size {
    can_follow(@students, @draws, [Pair { reviewer, author }])
      == safety.is_available(seats, Pair { reviewer, author })
  }

  not @students[reviewer].has_dropped
    and @students[reviewer].work is not none
    and @open_draw(reviewer) is none
    and @draws.count(draw => draw.reviewer == reviewer and draw.counts()) < most_reviews
    and not safety.has_work_left(seats, reviewer)
}

// The kind of make-up that each student's work could take.
fn Round.openings(self, seats: [Seat]) -> List<MakeUp?> {
  proved require describes(seats, @students, @draws)
  claim are_openings(result, @students, @draws)

  is_spare = safety.spare_works(seats)
  prove every author in 0..seats.size {
    safety.is_spare(seats, author) == is_spare_work(@students, @draws, author)
  } by {
    seats_agree_on_spare(@students, @draws, seats, author)
  }

  List.filled_by(seats.size, author => {
    received = @draws.count(draw => draw.author == author and draw.counts())
    if is_spare[author] { return :volunteer }
    if received == reviews_each and not @students[author].has_dropped { :missing } else { none }
  })
}
