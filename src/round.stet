// One round of peer review, and the rules for changing it. Nothing here touches a file.
import json { Json }
import unicode
import ./matching { Seat, reviews_each }
import ./privacy
import ./roster

// Names a file that the box keeps, by its contents.
pub type Digest = Text where it.size == 64 and it.bytes.all(b => b is '0'..='9' | 'a'..='f')

pub data Work { digest: Digest, extension: privacy.Extension }
pub data Student { name: Text, team: Size, work: Work? = none }

pub type Refusal = unknown_name(Text) | empty_file

pub Refusal is Shown {
  fn text(self) -> Text {
    match self {
      :unknown_name(name) => "{name} isn't on the roster"
      :empty_file => "that file is empty"
    }
  }
}

// A student is known by their position in `students`.
pub type Round {
  pub readonly students: List<Student>,
  seed: u64,  // decides which work is drawn, where several would do
}

pub Round is Json { is_saved = true }

pub fn Round.new(entries: [roster.Entry], seed: u64) -> Round {
  Round { students: entries.map(entry => Student { name: entry.name, team: entry.team }), seed }
}

pub fn Round.has_same_roster(self, other: Round) -> Bool {
  @students.map(student => (student.name, student.team))
    == other.students.map(student => (student.name, student.team))
}

pub fn Round.find(self, name: Str) -> Size {
  key = unicode.name_key(name)
  @students.find_where(student => unicode.name_key(student.name) == key)
    else fail Refusal.unknown_name(name)
}

pub fn Round.hand_in(edit self, author: Size, work: Work) {
  require author < @students.size

  @students[author].work = work
}

// What's left to share out.
pub fn Round.seats(self) -> List<Seat> {
  @students.map(student => Seat { team: student.team, owes: reviews_each, needs: reviews_each })
}

pub fn Round.can_be_completed(self) -> Bool {
  seats = @seats()
  size = matching.best_plan(seats).size
  size == seats.sum(seat => seat.owes) and size == seats.sum(seat => seat.needs)
}
