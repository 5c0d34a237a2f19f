// Make-ups, which fill a short round with draws that `Round.draw` never grants.
part of round

// Make-ups included, nobody writes more reviews than this, and no work gets more.
const most_reviews = 3

// A student who has no work left to draw makes up a review that they owe.
pub type MakeUp = missing

// Answers the command `draw`. With `extra`, a student who has nothing to draw may get a make-up.
pub fn Round.ask(edit self, reviewer: Size, extra: Bool) -> Size {
  require reviewer < @students.size

  @draw(reviewer) catch refusal {
    if extra and refusal is :nothing_left { return @draw_make_up(reviewer) }
    fail refusal
  }
}

fn Round.draw_make_up(edit self, reviewer: Size) -> Size {
  require reviewer < @students.size

  seats = @seats()
  kind = @make_up_by(seats, reviewer) else fail Refusal.no_make_up
  openings = @openings()
  offered = @works_on_offer(seats).filter(author => {
    openings[author] == kind and matching.may_review(seats, reviewer, author)
  })

  author = offered.first_where(other => not @has_had_file(reviewer, other))
    else offered.first()
    else fail Refusal.no_make_up

  @draws.push(Draw { reviewer, author })
  @draws.size - 1
}

// The kind of make-up that the student could take on, if there's a work for it.
fn Round.make_up_by(self, seats: [Seat], reviewer: Size) -> MakeUp? {
  require seats.size == @students.size, reviewer < @students.size

  student = @students[reviewer]
  if student.has_dropped or student.work is none or @open_draw(reviewer) is not none { return none }
  if seats[reviewer].owes > 0 and not drawing.has_work_left(seats, reviewer) {
    :missing
  } else {
    none
  }
}

// The kind of make-up that each student's work could take, whether or not it's in yet.
fn Round.openings(self) -> List<MakeUp?> {
  List.filled_by(@students.size, author => {
    received = @draws.count(draw => draw.author == author and draw.counts())
    if not @students[author].has_dropped and reviews_each <= received < most_reviews {
      :missing
    } else {
      none
    }
  })
}
