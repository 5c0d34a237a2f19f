// One round of peer review, and the rules for changing it. Nothing here touches a file.
import json { Json }
import splitmix
import unicode
import ./drawing
import ./matching { Pair, Seat, reviews_each }
import ./privacy
import ./refusal { Refusal }
import ./roster

// Names a file that the box keeps, by its contents.
pub type Digest = Text where it.size == 64 and it.bytes.all(b => b is '0'..='9' | 'a'..='f')

pub data Work { digest: Digest, extension: privacy.Extension }
pub data Student { name: Text, team: Size, work: Work? = none, has_dropped: Bool = false }

pub type Progress = open | returned(review: Digest) | canceled
pub data Draw { reviewer: Size, author: Size, progress: Progress = :open }

// People know a draw by the number of its copy, which is its position plus 1.
pub type CopyNumber = Int where it >= 1

// A student is known by their position in `students`, and a draw by its position in `draws`.
pub type Round {
  pub readonly students: List<Student>,
  pub readonly draws: List<Draw> = [],
  seed: u64,  // decides which work is drawn, where several would do
}

pub Round is Json { is_saved = true }

pub fn Round.new(entries: [roster.Entry], seed: u64) -> Round {
  Round { students: entries.map(entry => Student { name: entry.name, team: entry.team }), seed }
}

pub fn Round.has_same_roster(self, other: Round) -> Bool {
  @students.map(student => (student.name, student.team))
    == other.students.map(student => (student.name, student.team))
}

pub fn Round.find(self, name: Str) -> Size {
  key = unicode.name_key(name)
  @students.find_where(student => unicode.name_key(student.name) == key)
    else fail Refusal.unknown_name(name)
}

pub fn Round.hand_in(edit self, author: Size, work: Work) {
  require author < @students.size

  if @students[author].has_dropped { fail Refusal.dropped }
  if @students[author].work == work { return }
  if @draws.any(draw => draw.author == author) { fail Refusal.work_was_drawn }
  if @draws.any(draw => draw.reviewer == author) { fail Refusal.has_seen_others }
  @students[author].work = work
}

// Returns the draw that the reviewer is working on, and makes a new one only if there's none.
pub fn Round.draw(edit self, reviewer: Size) -> Size {
  require reviewer < @students.size

  if @students[reviewer].has_dropped { fail Refusal.dropped }
  if @open_draw(reviewer) is some(at) { return at }
  if @students[reviewer].work is none { fail Refusal.hand_in_first }
  seats = @seats()
  if seats[reviewer].owes == 0 { fail Refusal.all_done }

  author = drawing.first_safe(seats, reviewer, @works_on_offer(seats)) else {
    has_hope = any author in 0..seats.size {
      drawing.is_available(seats, Pair { reviewer, author })
    }

    fail if has_hope { Refusal.not_yet } else { Refusal.nothing_left }
  }

  @draws.push(Draw { reviewer, author })
  @draws.size - 1
}

fn Round.open_draw(self, reviewer: Size) -> Size? {
  @draws.find_where(draw => draw.reviewer == reviewer and draw.progress is :open)
}

// The authors who have handed in, with the least reviewed first. Ties are shuffled, or a student
// could work out an author from the roster's order.
fn Round.works_on_offer(self, seats: [Seat]) -> List<Size> {
  require seats.size == @students.size

  var authors = List<Size>()
  for author, student in @students {
    if student.work is not none { authors.push(author) }
  }

  salt = splitmix.mix(@seed +% u64(@draws.size))
  authors.sorted_by(author => (-seats[author].needs, splitmix.mix(salt +% u64(author))))
}

// What a reviewer is given. It leaves out the author.
pub data Assignment {
  copy_number: CopyNumber,
  work: Work,
  replaces: CopyNumber?,  // the reviewer's previous draw, if that was canceled
}

pub fn Round.assignment(self, at: Size) -> Assignment {
  require at < @draws.size

  work = @students[@draws[at].author].work else panic("only work that's handed in is drawn")
  previous = @draws[..at].find_last_where(draw => draw.reviewer == @draws[at].reviewer)
  var replaces: CopyNumber? = none
  if previous is some(earlier) and @draws[earlier].progress is :canceled { replaces = earlier + 1 }
  Assignment { copy_number: at + 1, work, replaces }
}

// Records a review, or replaces the one that was handed back for that draw.
pub fn Round.hand_back(edit self, reviewer: Size, copy_number: CopyNumber, review: Digest) {
  at = copy_number - 1
  if at >= @draws.size or @draws[at].reviewer != reviewer { fail Refusal.not_your_copy }
  if @students[reviewer].has_dropped { fail Refusal.dropped }
  if @draws[at].progress is :canceled { fail Refusal.canceled }
  @draws[at].progress = :returned(review)
}

// Takes a student out of the round. Reviews that have been handed back still count.
pub fn Round.drop_out(edit self, student: Size) {
  require student < @students.size

  @draws = @draws.map(draw => {
    if draw.depends_on(student) { Draw { ..draw, progress: :canceled } } else { draw }
  })

  @students[student].has_dropped = true
}

// Whether the draw would be canceled if this student dropped out.
pub fn Draw.depends_on(self, student: Size) -> Bool {
  @progress is :open and (@reviewer == student or @author == student)
}

// The reviews of an author's work, without their reviewers.
pub fn Round.feedback(self, author: Size) -> List<Digest> {
  @draws.filter_map(draw => {
    if draw.author == author and draw.progress is :returned(review) { review } else { none }
  })
}

// What's left to share out.
pub fn Round.seats(self) -> List<Seat> {
  var seats = @students.map(student => {
    quota = if student.has_dropped { 0 } else { reviews_each }
    Seat { team: student.team, owes: quota, needs: quota }
  })

  for draw in @draws {
    seats[draw.reviewer].drawn.push(draw.author)
    if draw.progress is :canceled { continue }
    if not @students[draw.reviewer].has_dropped { seats[draw.reviewer].owes -= 1 }
    if not @students[draw.author].has_dropped { seats[draw.author].needs -= 1 }
  }

  seats
}
