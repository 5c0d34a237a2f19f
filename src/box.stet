// The shared folder. It holds:
//   round.json  the round, which is only ever replaced whole, so a reader needs no lock
//   lock        an empty file, locked by whoever is changing the round
import io
import json
import ./round { Round }

// A run that has been suspended keeps its lock, so the others don't wait for ever.
const lock_wait = 30s

pub type Problem = no_round | other_round | busy | damaged(Text)

pub Problem is Shown {
  fn text(self) -> Text {
    match self {
      :no_round => "no round has been opened in this box"
      :other_round => "this box already has a round with another roster. Use a new folder"
      :busy => "another run has kept the box locked for {lock_wait}. Try again"
      :damaged(what) => "the box is damaged: {what}"
    }
  }
}

// Puts a new round in the box. If it has one with the same roster, that's kept, so that this can be
// run again after an interruption.
pub fn open(folder: Path, fresh: Round) {
  io.make_folders(folder)
  _lock = lock(folder)
  kept = load(folder) catch Problem.no_round { copy fresh }
  if not kept.has_same_roster(fresh) { fail Problem.other_round }
  save(folder, kept)
}

pub fn load(folder: Path) -> Round {
  saved = io.read("{folder}/round.json") catch io.Error { reason: :missing, .. } {
    fail Problem.no_round
  }

  json.decode_saved<Round>(saved) catch e { fail Problem.damaged("round.json: {e}") }
}

fn save(folder: Path, round: Round) { io.save("{folder}/round.json", json.encode(round)) }

// This locks a file, since a lock on a folder may not reach the other machines that share it.
fn lock(folder: Path) -> io.Lock {
  io.lock("{folder}/lock", lock_wait) catch io.Error { reason: :busy, .. } { fail Problem.busy }
}
