// One round of peer review, and the rules for changing it. Nothing here touches a file.
import json { Json }
import ./matching { Seat, reviews_each }
import ./roster

pub data Student { name: Text, team: Size }

// A student is known by their position in `students`.
pub type Round {
  pub readonly students: List<Student>,
  seed: u64,  // decides which work is drawn, where several would do
}

pub Round is Json { is_saved = true }

pub fn Round.new(entries: [roster.Entry], seed: u64) -> Round {
  Round { students: entries.map(entry => Student { name: entry.name, team: entry.team }), seed }
}

pub fn Round.has_same_roster(self, other: Round) -> Bool {
  @students.map(student => (student.name, student.team))
    == other.students.map(student => (student.name, student.team))
}

// What's left to share out.
pub fn Round.seats(self) -> List<Seat> {
  @students.map(student => Seat { team: student.team, owes: reviews_each, needs: reviews_each })
}

pub fn Round.can_be_completed(self) -> Bool {
  seats = @seats()
  size = matching.best_plan(seats).size
  size == seats.sum(seat => seat.owes) and size == seats.sum(seat => seat.needs)
}
