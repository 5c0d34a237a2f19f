// The teacher's commands. Each returns the text to print.
import io
import unicode
import ./box
import ./layout
import ./outlook { Outlook }
import ./roster
import ./round { Round }

pub data UnworkableRoster {}

pub UnworkableRoster is Shown {
  fn text(self) -> Text {
    "with this roster, not everyone can review two classmates and be reviewed by two. "
      + "It takes three students or more, and no team of over half the class"
  }
}

pub fn open(folder: Path, roster_file: Path) -> Text {
  entries = roster.parse(io.read_text(roster_file))
  fresh = Round.new(entries, Random.bytes(8).load_le64(0))
  if not Outlook.of(fresh.seats()).is_completable() { fail UnworkableRoster {} }
  box.open(folder, fresh)

  teams = Set.of(entries.map(entry => entry.team))
  "The round is open, for {entries.size} students in {teams.size} teams.\n"
}

pub fn status(folder: Path) -> Text {
  round = box.load(folder)
  var sections: List<Text> = [student_table(round)]
  if not round.draws.is_empty() { sections.push(draw_table(round)) }
  sections.push(describe_outlook(round))
  sections.join("\n")
}

fn student_table(round: Round) -> Text {
  returned = round.draws.filter(draw => draw.progress is :returned(_))
  var rows: List<List<Text>> = [["Student", "Team", "Work", "Reviews written", "Reviews received"]]
  for at, student in round.students {
    rows.push([
      student.name,
      "{student.team + 1}",
      if student.work is none { "not in yet" } else { "handed in" },
      "{returned.count(draw => draw.reviewer == at)}",
      "{returned.count(draw => draw.author == at)}",
    ])
  }

  unicode.format_table(rows, [])
}

fn draw_table(round: Round) -> Text {
  var rows: List<List<Text>> = [["Copy", "Reviewer", "Author", "Review"]]
  for at, draw in round.draws {
    rows.push([
      "{at + 1}",
      round.students[draw.reviewer].name,
      round.students[draw.author].name,
      match draw.progress {
        :open => "under way"
        :returned(_) => "handed back"
      },
    ])
  }

  unicode.format_table(rows, [])
}

fn describe_outlook(round: Round) -> Text {
  to_draw = Outlook.of(round.seats()).plan.size
  open_count = round.draws.count(draw => draw.progress is :open)
  if to_draw == 0 and open_count == 0 { return "The round is complete.\n" }
  "The round can be completed. Reviews under way: {open_count}. Still to draw: {to_draw}.\n"
}

pub fn reviews(folder: Path) -> Text {
  round = box.load(folder)
  var sections = List<Text>()
  for at, draw in round.draws {
    :returned(review) = draw.progress else continue
    (reviewer, author) = (round.students[draw.reviewer].name, round.students[draw.author].name)
    heading = "Copy {at + 1}: {reviewer}'s review of {author}'s work"
    sections.push(layout.review(heading, box.read_attachment(folder, review)))
  }

  if sections.is_empty() { "No review has come back yet.\n" } else { sections.join("\n") }
}
