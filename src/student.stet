// The students' commands. Each returns what to print: a Report for `feedback`, and otherwise text.
import cli
import io
import shlex
import ./box
import ./file_text
import ./layout { Report }
import ./privacy
import ./refusal { NoCopy, Refusal, Submission }
import ./round { CopyNumber, Round, Work }

// What a student has to ask for, since it's usually a slip.
pub data Consent {
  anyway: Bool,   // send the file even though your name is in it
  replace: Bool,  // put the file in place of a different one that's already there
}

pub Consent is cli.Cli

// This comes last in a change, so that nobody is told to add an option that wouldn't help. If it
// fails, nothing is saved.
fn Consent.check(self, submission: Submission, is_signed: Bool, replaces: Bool) {
  claim succeeds == ((@anyway or not is_signed) and (@replace or not replaces))

  match (is_signed and not @anyway, replaces and not @replace) {
    (false, false) => {}
    (true, false) => fail Refusal.signed
    (false, true) => fail Refusal.already_there(submission)
    (true, true) => fail Refusal.signed_and_already_there(submission)
  }
}

// The name that was typed has been looked up, and is this student's.
spec fn is_named(student: Size, name: Str) -> Bool { Round.find(_, name) returned student }

spec fn is_saved(round: Round) -> Bool { box.save(_, round) returned _ }

spec fn is_submitted(attachment: [u8]?, file: Path) -> Bool {
  any io.read(from, _) returned contents { from == file and attachment == contents }
}

pub fn hand_in(folder: Path, name: Str, file: Path, consent: Consent) -> Text {
  // The file's bytes are what's kept, and what's recorded as the named student's work.
  claim if succeeds {
    any Round.hand_in(round, _, _) returned _ { is_saved(round) }
  }

  claim before box.change(_, attachment, _) { is_submitted(attachment, file) }
  claim before Round.hand_in(_, author, work) {
    is_named(author, name) and any io.read(from, _) returned contents {
      from == file and work.digest == box.digest_of(contents)
    }
  }

  submit(folder, name, :work, file, consent)
}

pub fn hand_back(
  folder: Path,
  name: Str,
  number: CopyNumber,
  file: Path,
  consent: Consent,
) -> Text {
  // The file's bytes are what's kept, and what's recorded as the named student's review of that
  // copy.
  claim if succeeds {
    any Round.hand_back(round, _, _, _) returned _ { is_saved(round) }
  }

  claim before box.change(_, attachment, _) { is_submitted(attachment, file) }
  claim before Round.hand_back(_, reviewer, copy_number, review) {
    is_named(reviewer, name) and copy_number == number and any io.read(from, _) returned contents {
      from == file and review == box.digest_of(contents)
    }
  }

  submit(folder, name, :review(number), file, consent)
}

// Takes a student's file into the box, and returns their receipt.
fn submit(folder: Path, name: Str, submission: Submission, file: Path, consent: Consent) -> Text {
  // This comes before the lock is taken, since the file may be large, or a slow pipe.
  contents = io.read(file)
  if file_text.is_blank(contents) { fail Refusal.empty_file }
  if submission is :review(_) and contents.utf8() is none { fail Refusal.not_text }
  digest = box.digest_of(contents)
  is_signed = privacy.mentions(contents, name)

  has_replaced = box.change(folder, contents, (edit round) => {
    student = round.find(name)
    replaces = match submission {
      :work =>
        round.hand_in(student, Work { digest, extension: privacy.known_extension(file.display()) })
      :review(number) => round.hand_back(student, number, digest)
    }

    consent.check(submission, is_signed, replaces)
    replaces
  })

  done = match submission {
    :work => "Your work is handed in"
    :review(number) => "Your review of copy {number} is handed back"
  }

  if has_replaced { "{done}, in place of the earlier one.\n" } else { "{done}.\n" }
}

// The draw is saved before the copy is written. So nobody sees a work that they haven't drawn, and
// whatever interrupts this, the next run finishes the same draw.
// `box_option` is what the student typed after --box, if anything.
pub fn draw(folder: Path, name: Str, extra: Bool, box_option: Str?) -> Text {
  claim before write_copy(_, _) { box.change returned _ }
  claim if succeeds { write_copy returned _ }

  // The copy has the checksum of the work that the named student drew.
  claim before write_copy(_, contents) {
    any Round.draw(round, reviewer, _) returned at {
      is_named(reviewer, name)
        and is_saved(round)
        and round.students[round.draws[at].author].work?.digest == box.digest_of(contents)
    }
  }

  // Its name is made of its number and a known extension, so the author had no other say in it.
  claim before write_copy(file_name, _) {
    any Round.draw(_, _, _) returned at {
      file_name == "copy-{at + 1}"
        or any known in privacy.known_extensions { file_name == "copy-{at + 1}{known}" }
    }
  }

  (drawn, lost) = box.change(folder, none, (edit round) => {
    student = round.find(name)
    lost = round.lost_copy(student)
    at = round.draw(student, extra) catch reason { fail NoCopy { reason, lost } }
    (round.drawn_copy(at), lost)
  })

  // A box that an earlier version filled may hold any extension.
  file_name = "copy-{drawn.number}{privacy.known_extension(drawn.work.extension)}"
  write_copy(file_name, box.read_attachment(folder, drawn.work.digest))

  news = if lost is some(earlier) { "Copy {earlier.number} {earlier.loss.news}.\n" } else { "" }
  news
    + "You're reviewing copy {drawn.number}, which is in {file_name}.\n"
    + "When you've written your review: {hand_back_command(name, drawn.number, box_option)}\n"
}

// It has to reach the box that was drawn from, since another may have a copy with the same number.
fn hand_back_command(name: Str, number: CopyNumber, box_option: Str?) -> Text {
  option = if box_option is some(folder) { " --box={shlex.quote(folder)}" } else { "" }
  end_of_options = if name.starts_with("-") { " --" } else { "" }
  "swapbox{option} hand-back{end_of_options} {shlex.quote(name)} {number} FILE"
}

// The copy is a new file, so it has none of the original's times or attributes. One that's already
// there may have the student's notes in it, so it's never replaced.
fn write_copy(file_name: Str, contents: [u8]) {
  path: Path = "./{file_name}"
  io.save_new(path, contents) catch io.Error { reason: :exists, .. } {
    if io.read(path) != contents { fail Refusal.copy_is_in_the_way(file_name) }
    io.sync_parent(path)  // The run that wrote it may have been killed before its sync.
  }
}

pub fn feedback(folder: Path, name: Str) -> Report {
  // It opens no file of the box's but the round, and the reviews of the named student's work.
  claim never uses files except [box.load, box.read_attachment]
  claim before box.read_attachment(_, review) {
    any box.load(_) returned round {
      any draw in round.draws {
        is_named(draw.author, name) and draw.progress == :returned(review)
      }
    }
  }

  round = box.load(folder)
  var report = Report {}
  for at, review in round.feedback(round.find(name)) {
    report.add_review("Review {at + 1} of your work:", box.read_if_intact(folder, review))
  }

  if report.text.is_empty() { report.text = "No review of your work has come back yet.\n" }
  report
}
