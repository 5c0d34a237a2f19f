// One round of peer review, and the rules for changing it. Nothing here touches a file.
import json { Json }
import splitmix
import unicode
import ./drawing
import ./matching { Pair, Seat, reviews_each }
import ./privacy
import ./refusal { Refusal }
import ./roster
import ./rules { completes, drawn_by, drawn_from, has_drawn, has_open_draw, is_completable }

part proofs/round

// Names a file that the box keeps, by its contents.
pub type Digest = Text where it.size == 64 and it.bytes.all(b => b is '0'..='9' | 'a'..='f')

pub data Work { digest: Digest, extension: privacy.Extension }
pub data Student { name: Text, team: Size, work: Work? = none, has_dropped: Bool = false }

pub type Progress = open | returned(review: Digest) | canceled
pub data Draw { reviewer: Size, author: Size, progress: Progress = :open }

// People know a draw by the number of its copy, which is its position plus 1.
pub type CopyNumber = Int where it >= 1

// A student is known by their position in `students`, and a draw by its position in `draws`.
pub type Round {
  pub readonly students: List<Student>,
  pub readonly draws: List<Draw> = [],
  seed: u64,  // decides which work is drawn, where several would do
}
  claim every draw in @draws {
    draw.reviewer < @students.size
      and draw.author < @students.size
      and @students[draw.author].work is not none
  }

  // Nobody draws their own work, a teammate's, or the same work twice.
  claim every draw in @draws {
    draw.reviewer != draw.author and @students[draw.reviewer].team != @students[draw.author].team
  }

  // allow(slow-guard): a round is one class, with about two draws for each student
  claim every later in 0..@draws.size {
    every at in 0..later {
      @draws[at].reviewer != @draws[later].reviewer or @draws[at].author != @draws[later].author
    }
  }

  // Nobody is asked for more than two reviews, and no work gets more than two.
  // allow(slow-guard): a round is one class, with about two draws for each student
  claim every at in 0..@students.size { drawn_by(@draws, at) <= 2 and drawn_from(@draws, at) <= 2 }

  // Only a student's latest draw can be open, and only while both students are in the round.
  // allow(slow-guard): a round is one class, with about two draws for each student
  claim every later in 0..@draws.size {
    every at in 0..later {
      @draws[at].reviewer != @draws[later].reviewer or @draws[at].progress is not :open
    }
  }

  claim every draw in @draws {
    if draw.progress is :open {
      not @students[draw.reviewer].has_dropped and not @students[draw.author].has_dropped
    }
  }

  // A draw is never removed, given to someone else or pointed at another file, and one whose review
  // is back stays that way.
  claim every method {
    @draws.size >= old @draws.size
      and @students.size == old @students.size
      and every at, was in old @draws {
        @draws[at].reviewer == was.reviewer
          and @draws[at].author == was.author
          and @students[was.author].work == (old @students)[was.author].work
          and (was.progress is not :returned(_) or @draws[at].progress is :returned(_))
      }
  }

pub Round is Json { is_saved = true }

pub fn Round.new(entries: [roster.Entry], seed: u64) -> Round {
  Round { students: entries.map(entry => Student { name: entry.name, team: entry.team }), seed }
}

pub fn Round.has_same_roster(self, other: Round) -> Bool {
  @students.map(student => (student.name, student.team))
    == other.students.map(student => (student.name, student.team))
}

pub fn Round.find(self, name: Str) -> Size {
  key = unicode.name_key(name)
  @students.find_where(student => unicode.name_key(student.name) == key)
    else fail Refusal.unknown_name(name)
}

pub fn Round.hand_in(edit self, author: Size, work: Work) {
  require author < @students.size

  if @students[author].has_dropped { fail Refusal.dropped }
  if @students[author].work == work { return }
  if @draws.any(draw => draw.author == author) { fail Refusal.work_was_drawn }
  if @draws.any(draw => draw.reviewer == author) { fail Refusal.has_seen_others }
  @students[author].work = work
}

// Returns the draw that the reviewer is working on, and makes a new one only if there's none.
pub fn Round.draw(edit self, reviewer: Size) -> Size {
  require reviewer < @students.size

  // Asking again gives the same draw, and uses up nothing. Nor does a refusal.
  claim if succeeds {
    result < @draws.size
      and @draws[result].reviewer == reviewer
      and @draws[result].progress is :open
  }

  claim if has_open_draw(old @draws, reviewer) { succeeds and identical(self, old self) }
  claim if fails { identical(self, old self) }

  // A completable round stays completable.
  claim if is_completable(old @students, old @draws) { is_completable(@students, @draws) }

  // A student who has handed in is only refused if no way to complete the round gives them a work
  // that's in the box.
  claim if fails and @students[reviewer].work is not none {
    every author in 0..@students.size {
      every rest: List<Pair> {
        if completes(@students, @draws, rest + [Pair { reviewer, author }]) {
          @students[author].work is none
        }
      }
    }
  }

  seats = @seats()
  prove every author in 0..@students.size {
    every rest: List<Pair> {
      if completes(@students, @draws, rest + [Pair { reviewer, author }]) {
        seats[reviewer].owes > 0 and drawing.is_harmless(seats, Pair { reviewer, author })
      }
    }
  } by {
    completing_draw_is_harmless(@students, @draws, seats, Pair { reviewer, author }, rest)
  }

  if @students[reviewer].has_dropped { fail Refusal.dropped }
  if @open_draw(reviewer) is some(at) { return at }
  if @students[reviewer].work is none { fail Refusal.hand_in_first }
  if seats[reviewer].owes == 0 { fail Refusal.all_done }

  author = drawing.first_safe(seats, reviewer, @works_on_offer(seats)) else {
    has_hope = any author in 0..seats.size {
      drawing.is_available(seats, Pair { reviewer, author })
    }

    fail if has_hope { Refusal.not_yet } else { Refusal.nothing_left }
  }

  proof harmless_draw_keeps_completable(@students, @draws, seats, Draw { reviewer, author })
  @draws.push(Draw { reviewer, author })
  @draws.size - 1
}

fn Round.open_draw(self, reviewer: Size) -> Size? {
  @draws.find_where(draw => draw.reviewer == reviewer and draw.progress is :open)
}

// The authors who have handed in, with the least reviewed first. Ties are shuffled, or a student
// could work out an author from the roster's order.
fn Round.works_on_offer(self, seats: [Seat]) -> List<Size> {
  require seats.size == @students.size
  claim every author in result {
    author < @students.size and @students[author].work is not none
  }

  claim every author in 0..@students.size { @students[author].work is none or result.has(author) }

  var authors = List<Size>()
  for author, student in @students {
    if student.work is not none { authors.push(author) }
  }

  salt = splitmix.mix(@seed +% u64(@draws.size))
  authors.sorted_by(author => (-seats[author].needs, splitmix.mix(salt +% u64(author))))
}

// What a reviewer is given. It leaves out the author.
pub data Assignment {
  copy_number: CopyNumber,
  work: Work,
  replaces: CopyNumber?,  // the reviewer's previous draw, if that was canceled
}

pub fn Round.assignment(self, at: Size) -> Assignment {
  require at < @draws.size

  work = @students[@draws[at].author].work else panic("only work that's handed in is drawn")
  previous = @draws[..at].find_last_where(draw => draw.reviewer == @draws[at].reviewer)
  var replaces: CopyNumber? = none
  if previous is some(earlier) and @draws[earlier].progress is :canceled { replaces = earlier + 1 }
  Assignment { copy_number: at + 1, work, replaces }
}

// Records a review, or replaces the one that was handed back for that draw.
pub fn Round.hand_back(edit self, reviewer: Size, copy_number: CopyNumber, review: Digest) {
  at = copy_number - 1
  if at >= @draws.size or @draws[at].reviewer != reviewer { fail Refusal.not_your_copy }
  if @students[reviewer].has_dropped { fail Refusal.dropped }
  if @draws[at].progress is :canceled { fail Refusal.canceled }
  @draws[at].progress = :returned(review)
}

// Takes a student out of the round. Reviews that have been handed back still count.
pub fn Round.drop_out(edit self, student: Size) {
  require student < @students.size

  @draws = @draws.map(draw => {
    if draw.depends_on(student) { Draw { ..draw, progress: :canceled } } else { draw }
  })

  @students[student].has_dropped = true
}

// Whether the draw would be canceled if this student dropped out.
pub fn Draw.depends_on(self, student: Size) -> Bool {
  @progress is :open and (@reviewer == student or @author == student)
}

// The reviews of an author's work, without their reviewers.
pub fn Round.feedback(self, author: Size) -> List<Digest> {
  @draws.filter_map(draw => {
    if draw.author == author and draw.progress is :returned(review) { review } else { none }
  })
}

// What's left to share out.
pub fn Round.seats(self) -> List<Seat> {
  claim describes(result, @students, @draws)

  var seats = @students.map(student => {
    quota = if student.has_dropped { 0 } else { reviews_each }
    Seat { team: student.team, owes: quota, needs: quota }
  })

  for at, draw in @draws {
    invariant describes(seats, @students, @draws[..at])

    seats[draw.reviewer].drawn.push(draw.author)
    if draw.progress is :canceled { continue }
    if not @students[draw.reviewer].has_dropped { seats[draw.reviewer].owes -= 1 }
    if not @students[draw.author].has_dropped { seats[draw.author].needs -= 1 }
  }

  seats
}
