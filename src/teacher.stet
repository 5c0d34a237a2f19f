// The teacher's commands. Each returns what to print: a Report for `reviews`, and otherwise text.
import io
import unicode
import ./box
import ./layout { Report }
import ./matching { Pair }
import ./roster
import ./round { Draw, Round, Student }
import ./rules { is_completable, is_complete }

pub data UnworkableRoster {}

pub UnworkableRoster is Shown {
  fn text(self) -> Text {
    "with this roster, not everyone can review two classmates and be reviewed by two. "
      + "It takes three students or more, and no team of over half the class"
  }
}

pub fn open(folder: Path, roster_file: Path) -> Text {
  // The roster is refused if its round could never be completed, and otherwise goes to the box.
  claim before box.open(_, fresh) { is_completable(fresh.students, fresh.draws) }
  claim if succeeds { box.open returned _ }
  claim if fails UnworkableRoster(_) {
    any Round.new(_, _) returned fresh { not is_completable(fresh.students, fresh.draws) }
  }

  // The teacher is told that a round has been opened exactly when the box had none.
  claim if succeeds {
    if box.load failed box.Problem.no_round {
      "The round is open".bytes.is_prefix_of(result)
    } else {
      "This round was already open".bytes.is_prefix_of(result)
    }
  }

  entries = roster.parse(io.read_text(roster_file))
  fresh = Round.new(entries, Random.bytes(8).load_le64(0))
  if not fresh.outlook().is_completable() { fail UnworkableRoster {} }
  earlier = box.open(folder, fresh)

  teams = Set.of(entries.map(entry => entry.team))
  class = "{entries.size} students in {teams.size} teams"
  kept = earlier else return "The round is open, for {class}.\n"
  works = kept.students.count(student => student.work is not none)
  "This round was already open, for {class}. Works handed in: {works}.\n"
    + "For a new round, use a new folder.\n"
}

pub fn status(folder: Path) -> Text {
  claim if succeeds {
    any box.load(_) returned round { result.ends_with(describe_outlook(round)) }
  }

  round = box.load(folder)
  var sections: List<Text> = [student_table(round)]
  if not round.draws.is_empty() { sections.push(draw_table(round)) }
  sections.join("\n") + "\n" + describe_outlook(round)
}

fn student_table(round: Round) -> Text {
  returned = round.draws.filter(draw => draw.progress is :returned(_))
  var rows: List<List<Text>> = [["Student", "Team", "Work", "Reviews written", "Reviews received"]]
  for at, student in round.students {
    rows.push([
      student.name,
      "{student.team + 1}",
      describe_work(student),
      "{returned.count(draw => draw.reviewer == at)}",
      "{returned.count(draw => draw.author == at)}",
    ])
  }

  unicode.format_table(rows, [])
}

fn describe_work(student: Student) -> Text {
  if student.has_dropped { return "dropped out" }
  work = if student.work is none { "not in yet" } else { "handed in" }
  if student.is_excused { "{work}, excused" } else { work }
}

fn draw_table(round: Round) -> Text {
  var rows: List<List<Text>> = [["Copy", "Reviewer", "Author", "Review"]]
  for at, draw in round.draws {
    rows.push([
      "{at + 1}",
      round.students[draw.reviewer].name,
      round.students[draw.author].name,
      match draw.progress {
        :open => "under way"
        :returned(_) => "handed back"
        :canceled => "canceled"
        :taken_back => "taken back"
      },
    ])
  }

  unicode.format_table(rows, [])
}

// The text begins with the verdict that's true of the round.
spec fn tells_outlook(text: [u8], round: Round) -> Bool {
  if is_complete(round.students, round.draws) {
    text == "The round is complete.\n".bytes
  } else if is_completable(round.students, round.draws) {
    "The round can be completed. ".bytes.is_prefix_of(text)
  } else {
    "The round can't be completed in full. ".bytes.is_prefix_of(text)
  }
}

fn describe_outlook(round: Round) -> Text {
  claim tells_outlook(result, round)

  outlook = round.outlook()
  open_count = round.draws.count(draw => draw.progress is :open)
  remaining = "Reviews under way: {open_count}. Still to draw: {outlook.plan.size}.\n"
  if outlook.is_completable() {
    if outlook.plan.is_empty() and open_count == 0 { return "The round is complete.\n" }
    return "The round can be completed. {remaining}"
  }

  var text = "The round can't be completed in full. {remaining}"
  text += if outlook.plan.is_empty() {
    "It ends like this:\n"
  } else {
    "It can end like this at best, though later draws may change who is left short:\n"
  }

  for at, student in round.students {
    for (verb, missing) in [("writes", outlook.unwritten[at]), ("gets", outlook.unreceived[at])] {
      if missing == 0 { continue }
      text += "  {student.name} {verb} {missing.with_noun("review", "reviews")} too few\n"
    }
  }

  text
}

pub fn reviews(folder: Path) -> Report {
  round = box.load(folder)
  var report = Report {}
  for at, draw in round.draws {
    :returned(review) = draw.progress else continue
    heading = "Copy {at + 1}: {describe_draw(round, draw)}"
    report.add_review(heading, box.read_if_intact(folder, review))
  }

  if report.text.is_empty() { report.text = "No review has come back yet.\n" }
  report
}

pub fn make_ups(folder: Path) -> Text {
  claim never uses files except [files.read]

  round = box.load(folder)
  var text = ""
  for at, make_up in round.make_ups() {
    match make_up {
      some(:missing) => text += "{round.students[at].name} can make up a missing review.\n"
      some(:volunteer) => text += "{round.students[at].name} can volunteer a review.\n"
      none => {}
    }
  }

  if text.is_empty() { "Nobody can draw a make-up now.\n" } else { text }
}

// The reviewer collects the copy with `draw`, as if that had been interrupted.
pub fn assign(folder: Path, reviewer: Str, author: Str) -> Text {
  claim never uses files except [box.change]
  claim if succeeds {
    any Round.assign(round, _, _) returned _ { box.save(_, round) returned _ }
  }

  claim before Round.assign(_, by, of) {
    Round.find(_, reviewer) returned by and Round.find(_, author) returned of
  }

  box.change(folder, none, (edit round) => {
    at = round.assign(round.find(reviewer), round.find(author))
    "Copy {at + 1} is assigned: {describe_draw(round, round.draws[at])}.\n"
  })
}

pub fn excuse(folder: Path, name: Str) -> Text {
  claim if succeeds {
    any Round.excuse(round, _) returned _ { box.save(_, round) returned _ }
  }

  claim before Round.excuse(_, student) { Round.find(_, name) returned student }

  box.change(folder, none, (edit round) => {
    student = round.find(name)
    var text = "{round.students[student].name} is excused from reviewing.\n"
    if round.excuse(student) is some(at) {
      text += "Copy {at + 1} is taken back: {describe_draw(round, round.draws[at])}.\n"
    }

    text + describe_outlook(round)
  })
}

pub fn drop_out(folder: Path, name: Str) -> Text {
  claim if succeeds {
    any Round.drop_out(round, _) returned _ { box.save(_, round) returned _ }
  }

  claim before Round.drop_out(_, student) { Round.find(_, name) returned student }

  box.change(folder, none, (edit round) => {
    student = round.find(name)
    effects = drop_and_describe(edit round, student)
    "{round.students[student].name} has dropped out.\n{effects}"
  })
}

fn drop_and_describe(edit round: Round, student: Size) -> Text {
  require student < round.students.size
  claim round == after_dropout(old round, student)
  claim result.ends_with(describe_outlook(round))

  var text = ""
  for at, draw in round.draws {
    if draw.depends_on(student) {
      text += "Copy {at + 1} is canceled: {describe_draw(round, draw)}.\n"
    }
  }

  round.drop_out(student)
  text + describe_outlook(round)
}

fn after_dropout(round: Round, student: Size) -> Round {
  require student < round.students.size

  var after = copy round
  after.drop_out(student)
  after
}

fn describe_draw(round: Round, draw: Draw) -> Text {
  "{round.students[draw.reviewer].name}'s review of {round.students[draw.author].name}'s work"
}

// Shows what would happen if this student dropped out, and changes nothing.
pub fn what_if(folder: Path, name: Str) -> Text {
  claim never uses files except [files.read]
  claim if succeeds {
    any box.load(_) returned round {
      result.ends_with(describe_outlook(after_dropout(round, round.find(name))))
    }
  }

  var round = box.load(folder)
  student = round.find(name)
  effects = drop_and_describe(edit round, student)
  "If {round.students[student].name} drops out:\n{effects}"
}

// The same for each student in turn, in one line each.
pub fn what_if_anyone(folder: Path) -> Text {
  claim never uses files except [files.read]

  round = box.load(folder)
  plan = round.outlook().plan
  var rows: List<List<Text>> = [
    ["Dropping out", "Completable", "Copies canceled", "Too few written", "Too few received"],
  ]

  for at, student in round.students {
    if not student.has_dropped { rows.push(dropout_row(round, at, hint: plan)) }
  }

  unicode.format_table(rows, [])
}

fn dropout_row(round: Round, student: Size, hint: [Pair]) -> List<Text> {
  require student < round.students.size
  spec after = after_dropout(round, student)
  claim result.size == 5 and result[0] == round.students[student].name
  claim result[1] == if is_completable(after.students, after.draws) { "yes" } else { "no" }

  outlook = after_dropout(round, student).outlook(hint)
  [
    round.students[student].name,
    if outlook.is_completable() { "yes" } else { "no" },
    "{round.draws.count(draw => draw.depends_on(student))}",
    "{outlook.unwritten.sum()}",
    "{outlook.unreceived.sum()}",
  ]
}
