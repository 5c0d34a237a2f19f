// Make-ups, which fill a short round with draws that `Round.draw` never grants.
part of round

// Make-ups included, nobody writes more reviews than this, and no work gets more.
const most_reviews = 3

pub type MakeUp =
  | missing    // a student who has no work left to draw gives a work its third review
  | volunteer  // one who has finished, or is excused, takes a work that would be left short

// Answers the command `draw`. With `extra`, a student who has nothing to draw may get a make-up.
pub fn Round.ask(edit self, reviewer: Size, extra: Bool) -> Size {
  require reviewer < @students.size

  @draw(reviewer) catch refusal {
    if refusal is not :all_done | :excused | :nothing_left { fail refusal }
    if extra { return @draw_make_up(reviewer) }
    fail if @make_ups()[reviewer] is none { refusal } else { Refusal.needs_extra(refusal) }
  }
}

// For each student, the new make-up that they'd be granted if they asked next.
pub fn Round.make_ups(self) -> List<MakeUp?> {
  seats = @seats()
  openings = @openings(seats)
  List.filled_by(seats.size, reviewer => {
    kind = try @make_up_by(seats, reviewer)
    authors = make_up_authors(seats, openings, reviewer, kind)
    if authors.any(author => @students[author].work is not none) { kind } else { none }
  })
}

fn Round.draw_make_up(edit self, reviewer: Size) -> Size {
  require reviewer < @students.size

  seats = @seats()
  kind = @make_up_by(seats, reviewer) else fail Refusal.no_make_up
  authors = make_up_authors(seats, @openings(seats), reviewer, kind)
  offered = @works_on_offer(seats).filter(author => authors.has(author))
  author = offered.first_where(other => not @has_had_file(reviewer, other))
    else offered.first()
    else fail if authors.is_empty() { Refusal.no_make_up } else { Refusal.not_yet }

  @draws.push(Draw { reviewer, author })
  @draws.size - 1
}

// The kind of make-up that the student could take on, if there's a work for it.
fn Round.make_up_by(self, seats: [Seat], reviewer: Size) -> MakeUp? {
  require seats.size == @students.size, reviewer < @students.size

  student = @students[reviewer]
  if student.has_dropped or student.work is none or @open_draw(reviewer) is not none { return none }
  if @draws.count(draw => draw.reviewer == reviewer and draw.counts()) >= most_reviews {
    return none
  }

  if seats[reviewer].owes == 0 { return :volunteer }
  if drawing.has_work_left(seats, reviewer) { none } else { :missing }
}

// The kind of make-up that each student's work could take, whether or not it's in yet.
fn Round.openings(self, seats: [Seat]) -> List<MakeUp?> {
  require seats.size == @students.size

  is_spare = drawing.spare_works(seats)
  List.filled_by(seats.size, author => {
    received = @draws.count(draw => draw.author == author and draw.counts())
    if is_spare[author] { return :volunteer }
    if received == reviews_each and not @students[author].has_dropped { :missing } else { none }
  })
}

fn make_up_authors(seats: [Seat], openings: [MakeUp?], reviewer: Size, kind: MakeUp) -> List<Size> {
  var authors = List<Size>()
  for author, opening in openings {
    if opening == kind and matching.may_review(seats, reviewer, author) { authors.push(author) }
  }

  authors
}
