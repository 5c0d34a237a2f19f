// One round of peer review, and the rules for changing it. Nothing here touches a file.
// This file has the record and what it always keeps to. The changes to it are in the parts.
import json { Json }
import splitmix
import unicode
import ./lost_copy { Loss, LostCopy }
import ./matching { Pair, Seat, reviews_each }
import ./objection { Objection }
import ./outlook { Outlook }
import ./privacy
import ./refusal { Refusal }
import ./roster
import ./rules {
  adds_no_third, can_follow, can_reach, completes, drawn_by, drawn_from, due_to, fills_one_gap,
  has_drawn, has_make_up_in_box, has_open_draw, is_best_way, is_completable, is_latest_closed_draw,
  is_make_up, is_repeat, is_safe_draw, is_spare_work, keeps_draws, keeps_students, may_assign,
  may_make_up, owed_by, too_few_received, too_few_written,
}
import ./safety

part absences, assigning, draws, make_ups, submissions, proofs/make_ups, proofs/round

// Names a file that the box keeps, by its contents.
pub type Digest = Text where it.size == 64 and it.bytes.all(b => b is '0'..='9' | 'a'..='f')

pub data Work { digest: Digest, extension: privacy.Extension }

pub data Student {
  name: Text,
  team: Size,
  work: Work? = none,
  has_dropped: Bool = false,
  is_excused: Bool = false,  // from reviewing. Their work is still due its reviews
}

// A dropout cancels a draw, and excusing its reviewer takes it back. Either way it stops counting.
pub type Progress = open | returned(review: Digest) | canceled | taken_back
pub data Draw { reviewer: Size, author: Size, progress: Progress = :open }

fn Draw.counts(self) -> Bool { @progress is :open | :returned(_) }

fn Draw.loss(self) -> Loss? {
  match @progress {
    :canceled => :canceled
    :taken_back => :taken_back
    :open | :returned(_) => none
  }
}

// People know a draw by the number of its copy, which is its position plus 1.
pub type CopyNumber = Int where it >= 1

// A student is known by their position in `students`, and a draw by its position in `draws`.
pub type Round {
  pub readonly students: List<Student>,
  pub readonly draws: List<Draw> = [],
  seed: u64,  // decides which work is drawn, where several would do
}
  claim every draw in @draws {
    draw.reviewer < @students.size
      and draw.author < @students.size
      and @students[draw.author].work is not none
      and @students[draw.reviewer].work is not none
  }

  // Nobody draws their own work, a teammate's, or the same work twice.
  claim every draw in @draws {
    draw.reviewer != draw.author and @students[draw.reviewer].team != @students[draw.author].team
  }

  // allow(slow-guard): a round is one class, with about two draws for each student
  claim every later in 0..@draws.size {
    every at in 0..later {
      @draws[at].reviewer != @draws[later].reviewer or @draws[at].author != @draws[later].author
    }
  }

  // Nobody writes more than three reviews, and no work gets more than three.
  // allow(slow-guard): a round is one class, with about two draws for each student
  claim every at in 0..@students.size { drawn_by(@draws, at) <= 3 and drawn_from(@draws, at) <= 3 }

  // Only a student's latest draw can be open, and only while both students are in the round.
  // allow(slow-guard): a round is one class, with about two draws for each student
  claim every later in 0..@draws.size {
    every at in 0..later {
      @draws[at].reviewer != @draws[later].reviewer or @draws[at].progress is not :open
    }
  }

  claim every draw in @draws {
    if draw.progress is :open {
      not @students[draw.reviewer].has_dropped and not @students[draw.author].has_dropped
    }
  }

  // No change undoes what has happened.
  claim every method {
    keeps_draws(old self, self) and keeps_students(old self, self)
  }

  // Only dropping or excusing a student can make a completable round impossible to complete.
  claim every method except [drop_out, excuse] {
    if is_completable(old @students, old @draws) { is_completable(@students, @draws) }
  }

  // Nor can anything else lower the number of reviews that a round can end with, short or not.
  claim every method except [drop_out, excuse] {
    every total: Int {
      if can_reach(old @students, old @draws, total) { can_reach(@students, @draws, total) }
    }
  }

pub Round is Json { is_saved = true }

pub fn Round.new(entries: [roster.Entry], seed: u64) -> Round {
  claim result.draws.is_empty() and result.students.size == entries.size
  claim every at, entry in entries {
    result.students[at] == Student {
      name: entry.name,
      team: entry.team,
      work: none,
      has_dropped: false,
      is_excused: false,
    }
  }

  Round { students: entries.map(entry => Student { name: entry.name, team: entry.team }), seed }
}

pub fn Round.has_same_roster(self, other: Round) -> Bool {
  claim result
    == (@students.size == other.students.size and every at, student in @students {
      student.name == other.students[at].name and student.team == other.students[at].team
    })

  @students.map(student => (student.name, student.team))
    == other.students.map(student => (student.name, student.team))
}

pub fn Round.find(self, name: Str) -> Size {
  claim succeeds
    == any student in @students { unicode.name_key(student.name) == unicode.name_key(name) }

  claim if succeeds {
    result < @students.size and unicode.name_key(@students[result].name) == unicode.name_key(name)
  }

  key = unicode.name_key(name)
  @students.find_where(student => unicode.name_key(student.name) == key)
    else fail Refusal.unknown_name(name)
}

fn Round.open_draw(self, reviewer: Size) -> Size? {
  @draws.find_where(draw => draw.reviewer == reviewer and draw.progress is :open)
}

// How the round will end, at best. `hint` only affects the speed and the choice among equals.
pub fn Round.outlook(self, hint: [Pair] = []) -> Outlook {
  claim result.is_completable() == is_completable(@students, @draws)

  // Its plan is a best way to go on, and the shortfalls are what that leaves each student short of.
  claim is_best_way(@students, @draws, result.plan)
  claim result.unwritten.size == @students.size and result.unreceived.size == @students.size
  claim every at in 0..@students.size {
    matching.written_by(result.plan, at) + result.unwritten[at] == owed_by(@students, @draws, at)
      and matching.received_by(result.plan, at) + result.unreceived[at]
        == due_to(@students, @draws, at)
  }

  // Their totals are the two sides of the shortfall that a make-up has to lower.
  claim result.unwritten.sum() == too_few_written(@students, @draws, result.plan)
  claim result.unreceived.sum() == too_few_received(@students, @draws, result.plan)

  seats = @seats()
  best = Outlook.of(seats, hint)
  proof shortfalls_add_up(@students, @draws, best, @students.size)
  prove written_below(best.plan, @students.size) == best.plan.size
    and received_below(best.plan, @students.size) == best.plan.size

  proof best_plan_decides(@students, @draws, seats, best.plan)
  best
}

// What's left to share out.
fn Round.seats(self) -> List<Seat> {
  claim describes(result, @students, @draws)

  var seats = @students.map(student => {
    quota = if student.has_dropped { 0 } else { reviews_each }
    Seat { team: student.team, owes: if student.is_excused { 0 } else { quota }, needs: quota }
  })

  for at, draw in @draws {
    invariant describes(seats, @students, @draws[..at])

    seats[draw.reviewer].drawn.push(draw.author)
    if not draw.counts() { continue }

    // A make-up may be beyond a quota, and a student who's out has none.
    if seats[draw.reviewer].owes > 0 { seats[draw.reviewer].owes -= 1 }
    if seats[draw.author].needs > 0 { seats[draw.author].needs -= 1 }
  }

  seats
}
