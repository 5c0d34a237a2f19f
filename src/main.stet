// swapbox: reads the command line, runs one command, and reports how it went.
import cli
import io
import settings
import system
import ./anonymity
import ./box
import ./layout { Report }
import ./objection { Objection }
import ./privacy
import ./refusal { NoCopy, Refusal }
import ./roster
import ./round { CopyNumber }
import ./rules { adds_no_third, keeps_files }
import ./student { Consent }
import ./teacher

// The box's claims cover every command, since there's no other way to write to it.
claim never uses files except [files.read, box.open, box.change, student.write_copy]

// Swaps classmates' work for peer review, through a shared folder.
data Options {
  box: cli.File?,  // the shared folder, if it isn't the one that SWAPBOX names
  command: Command,
}

type Command =
  | hand_in(name: Text, file: cli.File, Consent)  // student: hand in your work
  | draw(name: Text, DrawOptions)  // student: copy a classmate's work into the current folder
  // student: return your review of a copy
  | hand_back(name: Text, number: CopyNumber, file: cli.File, Consent)
  | feedback(name: Text)    // student: read the reviews of your work
  | open(roster: cli.File)  // teacher: start a round. The roster has a line for each team
  | status                  // teacher: see the students, the assignments and the outlook
  | reviews                 // teacher: read every review
  | what_if(name: Text?)    // teacher: see what a dropout would do, for one student or for each
  | make_ups                // teacher: see who could draw a make-up now
  | excuse(name: Text)      // teacher: stop counting on a student's reviews, but keep their work in
  | drop(name: Text)        // teacher: take a student out of the round, for good
  // teacher: choose the work that a student reviews next
  | assign(reviewer: Text, author: Text)

data DrawOptions {
  extra: Bool,  // ask for a make-up, if you have nothing else to draw
}

Options is cli.Cli { box as "--box FOLDER", command as "COMMAND" }
DrawOptions is cli.Cli

table Exit  | code: u8 {
  refused   | 1
  trouble   | 2
  try_later | 3
}

// Only a hand-in or a hand-back adds a file, and one that has the sender's name takes --anyway.
spec fn may_keep(command: Command, contents: [u8]) -> Bool {
  match command {
    :hand_in(name, _, consent) | :hand_back(name, _, _, consent) =>
      consent.anyway or not privacy.mentions(contents, name)
    else => false
  }
}

spec fn may_replace(command: Command) -> Bool {
  match command {
    :hand_in(_, _, consent) | :hand_back(_, _, _, consent) => consent.replace
    else => false
  }
}

fn run(folder: Path, options: Options) -> Report {
  claim before box.save_attachment(_, contents) { may_keep(options.command, contents) }

  // Without --replace, no command saves a round that has lost a work or a review.
  claim before box.save(_, now) {
    may_replace(options.command)
      or box.load failed box.Problem.no_round
      or (last box.load(_) returned was and keeps_files(was, now))
  }

  // Without --extra, no command saves a round in which a student or a work has gained a third draw.
  claim before box.save(_, now) {
    options.command is :draw(_, DrawOptions { extra: true })
      or box.load failed box.Problem.no_round
      or (last box.load(_) returned was and adds_no_third(was, now))
  }

  text = match options.command {
    :hand_in(name, file, consent) => student.hand_in(folder, name, file.path(), consent)
    :draw(name, draw) => student.draw(folder, name, draw.extra, options.box?.text())
    :hand_back(name, number, file, consent) =>
      student.hand_back(folder, name, number, file.path(), consent)
    :feedback(name) => return student.feedback(folder, name)
    :open(roster_file) => teacher.open(folder, roster_file.path())
    :status => teacher.status(folder)
    :reviews => return teacher.reviews(folder)
    :what_if(some(name)) => teacher.what_if(folder, name)
    :what_if(none) => teacher.what_if_anyone(folder)
    :make_ups => teacher.make_ups(folder)
    :excuse(name) => teacher.excuse(folder, name)
    :drop(name) => teacher.drop_out(folder, name)
    :assign(reviewer, author) => teacher.assign(folder, reviewer, author)
  }

  Report { text }
}

fn stop(exit: Exit, message: Str) -> u8 {
  io.report(exit.code, "swapbox: {system.unquoted_line(message)}")
}

fn main() -> u8 {
  options = cli.read<Options>("swapbox") catch e { return cli.report(e) }
  folder = options.box?.path()
    else settings.path("SWAPBOX")
    else return stop(:trouble, "name the shared folder with --box, or set SWAPBOX")

  system.private_file_modes()

  // Printing comes after the lock is released, so a stalled terminal holds nobody else up.
  report = run(folder, options) catch e {
    return match e {
      box.Problem(:busy) => stop(:try_later, "{e}")
      NoCopy(answer) if answer.is_worth_asking_later() => stop(:try_later, "{e}")
      box.Problem(:other_round) | roster.Problem(_) | teacher.UnworkableRoster(_) =>
        stop(:refused, "{e}")
      Refusal(_) | NoCopy(_) | Objection(_) => stop(:refused, "{e}")
      box.Problem(_) | io.Error(_) => stop(:trouble, "{e}")
    }
  }

  io.write_stdout(report.text) catch e {
    return stop(:trouble, "the command ran, but its output was lost: {e}")
  }

  if report.damaged == 0 { return 0 }
  stop(:trouble, "{report.damaged.with_noun("review is", "reviews are")} damaged")
}
