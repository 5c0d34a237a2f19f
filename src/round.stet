// One round of peer review, and the rules for changing it. Nothing here touches a file.
import json { Json }
import splitmix
import unicode
import ./drawing
import ./matching { Pair, Seat, reviews_each }
import ./outlook { Outlook }
import ./privacy
import ./refusal { Refusal }
import ./roster
import ./rules {
  adds_no_third, can_follow, can_reach, completes, drawn_by, drawn_from, due_to, fills_one_gap,
  has_drawn, has_make_up_in_box, has_open_draw, is_best_way, is_completable, is_latest_draw,
  is_left_short, is_make_up, is_previous_draw, is_repeat, is_safe_draw, keeps_draws, keeps_students,
  may_assign, may_make_up, owed_by, spoils, too_few_received, too_few_written,
}

part absences, assigning, make_ups, submissions
part proofs/assigning, proofs/make_ups, proofs/round

// Names a file that the box keeps, by its contents.
pub type Digest = Text where it.size == 64 and it.bytes.all(b => b is '0'..='9' | 'a'..='f')

pub data Work { digest: Digest, extension: privacy.Extension }

pub data Student {
  name: Text,
  team: Size,
  work: Work? = none,
  has_dropped: Bool = false,
  is_excused: Bool = false,  // from reviewing. Their work is still due its reviews
}

// A dropout cancels a draw, and excusing its reviewer takes it back. Either way it stops counting.
pub type Progress = open | returned(review: Digest) | canceled | taken_back
pub data Draw { reviewer: Size, author: Size, progress: Progress = :open }

fn Draw.counts(self) -> Bool { @progress is :open | :returned(_) }

// People know a draw by the number of its copy, which is its position plus 1.
pub type CopyNumber = Int where it >= 1

// A student is known by their position in `students`, and a draw by its position in `draws`.
pub type Round {
  pub readonly students: List<Student>,
  pub readonly draws: List<Draw> = [],
  seed: u64,  // decides which work is drawn, where several would do
}
  claim every draw in @draws {
    draw.reviewer < @students.size
      and draw.author < @students.size
      and @students[draw.author].work is not none
      and @students[draw.reviewer].work is not none
  }

  // Nobody draws their own work, a teammate's, or the same work twice.
  claim every draw in @draws {
    draw.reviewer != draw.author and @students[draw.reviewer].team != @students[draw.author].team
  }

  // allow(slow-guard): a round is one class, with about two draws for each student
  claim every later in 0..@draws.size {
    every at in 0..later {
      @draws[at].reviewer != @draws[later].reviewer or @draws[at].author != @draws[later].author
    }
  }

  // Nobody writes more than three reviews, and no work gets more than three.
  // allow(slow-guard): a round is one class, with about two draws for each student
  claim every at in 0..@students.size { drawn_by(@draws, at) <= 3 and drawn_from(@draws, at) <= 3 }

  // Only a student's latest draw can be open, and only while both students are in the round.
  // allow(slow-guard): a round is one class, with about two draws for each student
  claim every later in 0..@draws.size {
    every at in 0..later {
      @draws[at].reviewer != @draws[later].reviewer or @draws[at].progress is not :open
    }
  }

  claim every draw in @draws {
    if draw.progress is :open {
      not @students[draw.reviewer].has_dropped and not @students[draw.author].has_dropped
    }
  }

  // No change undoes what has happened.
  claim every method {
    keeps_draws(old self, self) and keeps_students(old self, self)
  }

  // Only dropping or excusing a student can make a completable round impossible to complete.
  claim every method except [drop_out, excuse] {
    if is_completable(old @students, old @draws) { is_completable(@students, @draws) }
  }

  // Nor can anything else lower the number of reviews that a round can end with, short or not.
  claim every method except [drop_out, excuse] {
    every total: Int {
      if can_reach(old @students, old @draws, total) { can_reach(@students, @draws, total) }
    }
  }

pub Round is Json { is_saved = true }

pub fn Round.new(entries: [roster.Entry], seed: u64) -> Round {
  claim result.draws.is_empty() and result.students.size == entries.size
  claim every at, entry in entries {
    result.students[at] == Student {
      name: entry.name,
      team: entry.team,
      work: none,
      has_dropped: false,
      is_excused: false,
    }
  }

  Round { students: entries.map(entry => Student { name: entry.name, team: entry.team }), seed }
}

pub fn Round.has_same_roster(self, other: Round) -> Bool {
  claim result
    == (@students.size == other.students.size and every at, student in @students {
      student.name == other.students[at].name and student.team == other.students[at].team
    })

  @students.map(student => (student.name, student.team))
    == other.students.map(student => (student.name, student.team))
}

pub fn Round.find(self, name: Str) -> Size {
  claim succeeds
    == any student in @students { unicode.name_key(student.name) == unicode.name_key(name) }

  claim if succeeds {
    result < @students.size and unicode.name_key(@students[result].name) == unicode.name_key(name)
  }

  key = unicode.name_key(name)
  @students.find_where(student => unicode.name_key(student.name) == key)
    else fail Refusal.unknown_name(name)
}

// Returns the draw that the reviewer is working on, and makes a new one only if there's none.
pub fn Round.draw(edit self, reviewer: Size) -> Size {
  require reviewer < @students.size

  // Asking again gives the same draw, and uses up nothing. Nor does a refusal.
  claim if succeeds {
    result < @draws.size
      and @draws[result].reviewer == reviewer
      and @draws[result].progress is :open
  }

  claim if has_open_draw(old @draws, reviewer) { succeeds and identical(self, old self) }
  claim if fails { identical(self, old self) }

  // Otherwise it adds that one draw, and changes nothing else.
  claim @students == old @students
  claim if succeeds and not has_open_draw(old @draws, reviewer) {
    @draws == old @draws + [@draws[result]] and result == old @draws.size
  }

  // That draw is a safe one, so it never gives a student or a work a third review.
  claim adds_no_third(old self, self)
  claim if succeeds and not has_open_draw(old @draws, reviewer) {
    is_safe_draw(@students, old @draws, Pair { reviewer, author: @draws[result].author })
  }

  // It has no work for a student who may ask for a make-up, now or later.
  claim if may_make_up(@students, old @draws, reviewer) {
    fails Refusal.all_done or fails Refusal.excused or fails Refusal.nothing_left
  }

  // Some refusals follow from the student's own standing. The others are up to the matching.
  claim if @students[reviewer].has_dropped {
    fails Refusal.dropped
  } else if @students[reviewer].work is none {
    fails Refusal.hand_in_first
  } else if @students[reviewer].is_excused and not has_open_draw(old @draws, reviewer) {
    fails Refusal.excused
  } else if drawn_by(old @draws, reviewer) >= 2 and not has_open_draw(old @draws, reviewer) {
    fails Refusal.all_done
  } else {
    succeeds or fails Refusal.not_yet or fails Refusal.nothing_left
  }

  // A student who has handed in is only refused if no way to complete the round gives them a work
  // that's in the box.
  claim if fails and @students[reviewer].work is not none {
    every author in 0..@students.size {
      every rest: List<Pair> {
        if completes(@students, @draws, rest + [Pair { reviewer, author }]) {
          @students[author].work is none
        }
      }
    }
  }

  // In any round, short or not, they're only refused if no work in the box is safe for them.
  claim if fails and @students[reviewer].work is not none {
    every author in 0..@students.size {
      if is_safe_draw(@students, @draws, Pair { reviewer, author }) {
        @students[author].work is none
      }
    }
  }

  // They're only told to wait if a work that isn't in yet would be safe, and only told that
  // nothing is left if no work ever will be.
  claim if fails Refusal.not_yet {
    any author in 0..@students.size { is_safe_draw(@students, @draws, Pair { reviewer, author }) }
  }

  claim if fails Refusal.nothing_left or fails Refusal.all_done or fails Refusal.excused {
    every author in 0..@students.size {
      not can_follow(@students, @draws, [Pair { reviewer, author }])
    }
  }

  // Teammates may hand in the same file. Nobody is given one again while another is safe for them.
  claim if succeeds and not has_open_draw(old @draws, reviewer) {
    every author in 0..@students.size {
      other = Pair { reviewer, author }
      if @students[author].work is not none
          and is_safe_draw(@students, old @draws, other)
          and not is_repeat(@students, old @draws, other) {
        not is_repeat(@students, old @draws, Pair { reviewer, author: @draws[result].author })
      }
    }
  }

  seats = @seats()
  prove every author in 0..@students.size {
    is_safe_draw(@students, @draws, Pair { reviewer, author })
      == drawing.is_harmless(seats, Pair { reviewer, author })
  } by {
    safe_means_harmless(@students, @draws, seats, Pair { reviewer, author })
  }

  prove every author in 0..@students.size {
    every rest: List<Pair> {
      if completes(@students, @draws, rest + [Pair { reviewer, author }]) {
        seats[reviewer].owes > 0 and drawing.is_harmless(seats, Pair { reviewer, author })
      }
    }
  } by {
    completing_draw_is_harmless(@students, @draws, seats, Pair { reviewer, author }, rest)
  }

  prove every author in 0..@students.size {
    can_follow(@students, @draws, [Pair { reviewer, author }])
      == drawing.is_available(seats, Pair { reviewer, author })
  }

  if @students[reviewer].has_dropped { fail Refusal.dropped }
  if @open_draw(reviewer) is some(at) { return at }
  if @students[reviewer].work is none { fail Refusal.hand_in_first }
  if @students[reviewer].is_excused { fail Refusal.excused }
  if seats[reviewer].owes == 0 { fail Refusal.all_done }

  author = @choose(seats, reviewer) else {
    fail if drawing.has_work_left(seats, reviewer) { Refusal.not_yet } else { Refusal.nothing_left }
  }

  proof harmless_draw_keeps_completable(@students, @draws, seats, Draw { reviewer, author })
  proof safe_draw_loses_nothing(@students, @draws, Draw { reviewer, author })
  @draws.push(Draw { reviewer, author })
  @draws.size - 1
}

fn Round.open_draw(self, reviewer: Size) -> Size? {
  @draws.find_where(draw => draw.reviewer == reviewer and draw.progress is :open)
}

// Picks a safe work from those in the box. A file that the reviewer has had is the last resort.
fn Round.choose(self, seats: [Seat], reviewer: Size) -> Size? {
  require seats.size == @students.size

  offered = @works_on_offer(seats)
  fresh = offered.filter(author => not @has_had_file(reviewer, author))
  repeats = offered.filter(author => @has_had_file(reviewer, author))
  drawing.first_safe(seats, reviewer, fresh) else drawing.first_safe(seats, reviewer, repeats)
}

fn Round.has_had_file(self, reviewer: Size, author: Size) -> Bool {
  require author < @students.size

  @draws.any(draw => {
    draw.reviewer == reviewer
      and @students[draw.author].work?.digest == @students[author].work?.digest
  })
}

// The authors who have handed in, with the least reviewed first. Ties are shuffled, or a student
// could work out an author from the roster's order.
fn Round.works_on_offer(self, seats: [Seat]) -> List<Size> {
  require seats.size == @students.size
  claim every author in result {
    author < @students.size and @students[author].work is not none
  }

  claim every author in 0..@students.size { @students[author].work is none or result.has(author) }

  var authors = List<Size>()
  for author, student in @students {
    if student.work is not none { authors.push(author) }
  }

  salt = splitmix.mix(@seed +% u64(@draws.size))
  authors.sorted_by(author => (-seats[author].needs, splitmix.mix(salt +% u64(author))))
}

// What a reviewer is given. It leaves out the author.
pub data Assignment {
  copy_number: CopyNumber,
  work: Work,
  replaces: LostCopy?,  // the reviewer's previous draw, if that stopped counting
}

pub type LostCopy = canceled(CopyNumber) | taken_back(CopyNumber)

pub fn Round.assignment(self, at: Size) -> Assignment {
  require at < @draws.size

  // The copy is of the drawn author's work, and has the number that `hand_back` will ask for.
  claim @students[@draws[at].author].work == result.work
  claim result.copy_number == at + 1

  // The reviewer is told of a lost copy, and how it was lost, exactly when that was their previous
  // one.
  claim if result.replaces is some(:canceled(number) | :taken_back(number)) { number <= at }
  claim every earlier in 0..at {
    (result.replaces == :canceled(earlier + 1))
      == (is_previous_draw(@draws, earlier, at) and @draws[earlier].progress is :canceled)
  }

  claim every earlier in 0..at {
    (result.replaces == :taken_back(earlier + 1))
      == (is_previous_draw(@draws, earlier, at) and @draws[earlier].progress is :taken_back)
  }

  work = @students[@draws[at].author].work else panic("only work that's handed in is drawn")
  previous = @draws[..at].find_last_where(draw => draw.reviewer == @draws[at].reviewer)
  var replaces: LostCopy? = none
  if previous is some(earlier) {
    match @draws[earlier].progress {
      :canceled => replaces = :canceled(earlier + 1)
      :taken_back => replaces = :taken_back(earlier + 1)
      :open | :returned(_) => {}
    }
  }

  Assignment { copy_number: at + 1, work, replaces }
}

// The reviewer's latest copy, if its author's dropping out canceled it. A student who has dropped
// out themselves has none.
pub fn Round.canceled_copy(self, reviewer: Size) -> CopyNumber? {
  require reviewer < @students.size
  claim if result is some(number) { number <= @draws.size }
  claim every at, draw in @draws {
    (result == at + 1)
      == (is_latest_draw(@draws, reviewer, at)
        and draw.progress is :canceled
        and not @students[reviewer].has_dropped)
  }

  if @students[reviewer].has_dropped { return none }
  at = try @draws.find_last_where(draw => draw.reviewer == reviewer)
  if @draws[at].progress is :canceled { at + 1 } else { none }
}

// How the round will end, at best. `hint` only affects the speed and the choice among equals.
pub fn Round.outlook(self, hint: [Pair] = []) -> Outlook {
  claim result.is_completable() == is_completable(@students, @draws)

  // Its plan is a best way to go on, and the shortfalls are what that leaves each student short of.
  claim is_best_way(@students, @draws, result.plan)
  claim result.unwritten.size == @students.size and result.unreceived.size == @students.size
  claim every at in 0..@students.size {
    matching.written_by(result.plan, at) + result.unwritten[at] == owed_by(@students, @draws, at)
      and matching.received_by(result.plan, at) + result.unreceived[at]
        == due_to(@students, @draws, at)
  }

  // Their totals are the two sides of the shortfall that a make-up has to lower.
  claim result.unwritten.sum() == too_few_written(@students, @draws, result.plan)
  claim result.unreceived.sum() == too_few_received(@students, @draws, result.plan)

  seats = @seats()
  best = Outlook.of(seats, hint)
  proof shortfalls_add_up(@students, @draws, best, @students.size)
  prove written_below(best.plan, @students.size) == best.plan.size
    and received_below(best.plan, @students.size) == best.plan.size

  proof best_plan_decides(@students, @draws, seats, best.plan)
  best
}

// What's left to share out.
fn Round.seats(self) -> List<Seat> {
  claim describes(result, @students, @draws)

  var seats = @students.map(student => {
    quota = if student.has_dropped { 0 } else { reviews_each }
    Seat { team: student.team, owes: if student.is_excused { 0 } else { quota }, needs: quota }
  })

  for at, draw in @draws {
    invariant describes(seats, @students, @draws[..at])

    seats[draw.reviewer].drawn.push(draw.author)
    if not draw.counts() { continue }

    // A make-up may be beyond a quota, and a student who's out has none.
    if seats[draw.reviewer].owes > 0 { seats[draw.reviewer].owes -= 1 }
    if seats[draw.author].needs > 0 { seats[draw.author].needs -= 1 }
  }

  seats
}
