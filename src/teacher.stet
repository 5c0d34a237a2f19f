// The teacher's commands. Each returns the text to print.
import io
import ./box
import ./roster
import ./round { Round }

pub data UnworkableRoster {}

pub UnworkableRoster is Shown {
  fn text(self) -> Text {
    "with this roster, not everyone can review two classmates and be reviewed by two. "
      + "It takes three students or more, and no team of over half the class"
  }
}

pub fn open(folder: Path, roster_file: Path) -> Text {
  entries = roster.parse(io.read_text(roster_file))
  fresh = Round.new(entries, Random.bytes(8).load_le64(0))
  if not fresh.can_be_completed() { fail UnworkableRoster {} }
  box.open(folder, fresh)

  teams = Set.of(entries.map(entry => entry.team))
  "The round is open, for {entries.size} students in {teams.size} teams.\n"
}
