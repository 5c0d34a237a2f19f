// The shared folder. It holds:
//   round.json  the round, which is only ever replaced whole, so a reader needs no lock
//   lock        an empty file, locked by whoever is changing the round
//   files/      each work and review, named by its SHA-256, so a name never changes its meaning
import codec
import file_details
import io
import json
import sha256
import ./round { Digest, Round }
import ./rules { keeps_draws, keeps_students }

// A run that has been suspended keeps its lock, so the others don't wait for ever.
const lock_wait = 30s

pub type Problem = no_round | other_round | busy | damaged(Text)

pub Problem is Shown {
  fn text(self) -> Text {
    match self {
      :no_round => "no round has been opened in this box"
      :other_round => "this box already has a round with another roster. Use a new folder"
      :busy => "another run has kept the box locked for {lock_wait}. Try again"
      :damaged(what) => "the box is damaged: {what}"
    }
  }
}

// Puts a new round in the box. If it has one with the same roster, that's kept, so that this can be
// run again after an interruption. Returns the round that was already there, if any.
pub fn open(folder: Path, fresh: Round) -> Round? {
  claim before load(_) { io.lock returned _ }
  claim if succeeds { save returned _ }
  claim before save(_, now) { now.has_same_roster(fresh) }

  // A round that's there is never replaced, even if it's damaged.
  claim before save(_, now) {
    (last load(folder) returned was and identical(now, was))
      or (load(folder) failed Problem.no_round and identical(now, fresh))
  }

  io.make_folders("{folder}/files")
  _lock = lock(folder)
  earlier: Round? = load(folder) catch Problem.no_round { none }
  kept = earlier else fresh
  if not kept.has_same_roster(fresh) { fail Problem.other_round }
  save(folder, kept)
  earlier
}

// Changes the round while other runs wait, and returns once the change is on the disk. If the
// change will refer to a file, pass its contents as the `attachment`.
pub fn change<T: Owned, E>(
  folder: Path,
  attachment: [u8]?,
  apply: fn(edit Round) -> T fails E,
) -> T {
  claim before load(_) { io.lock returned _ }
  claim if succeeds { save returned _ }

  // Whatever the command is, it can't undo what the box has accepted.
  claim before save(_, now) {
    last load(folder) returned was and keeps_draws(was, now) and keeps_students(was, now)
  }

  // The file goes first, so that the round never names one that isn't there.
  claim before save(_, _) {
    if attachment is some(contents) { save_attachment(folder, contents) returned _ }
  }

  // A mistyped folder shouldn't be left with a lock file.
  if not io.exists("{folder}/round.json") { fail Problem.no_round }
  _lock = lock(folder)
  var round = load(folder)
  answer = apply(edit round)
  if attachment is some(contents) { save_attachment(folder, contents) }

  // This saves even if nothing changed, since the last run may have been killed before its sync.
  save(folder, round)
  answer
}

pub fn digest_of(contents: [u8]) -> Digest { codec.hex(sha256.sha256(contents)) }

// Saving the same bytes again mends a damaged file, whatever has become of it.
fn save_attachment(folder: Path, contents: [u8]) {
  claim if succeeds {
    (any io.save(_, saved, durable) returned _ { saved == contents and durable })
      or any io.save_private(_, saved) returned _ { saved == contents }
  }

  // Another work or review may share the file, so that's only ever replaced, in one step.
  claim before io.remove_tree(removed, _) {
    last file_details.metadata(removed, false) returned some(found) and found.kind is not :file
  }

  io.make_folders("{folder}/files")
  path: Path = "{folder}/files/{digest_of(contents)}"
  found = file_details.metadata(path, follow: false) else return io.save(path, contents)
  if found.kind is not :file { io.remove_tree(path) }
  io.save_private(path, contents)  // A plain save would keep the old file's permissions.
}

pub fn read_attachment(folder: Path, digest: Digest) -> List<u8> {
  claim if succeeds { digest_of(result) == digest }

  contents = io.read("{folder}/files/{digest}")
  if digest_of(contents) != digest { fail Problem.damaged("files/{digest} has been altered") }
  contents
}

// Returns none if the file is missing, unreadable or altered.
pub fn read_if_intact(folder: Path, digest: Digest) -> List<u8>? {
  claim if result is some(contents) { digest_of(contents) == digest }

  read_attachment(folder, digest) catch _ { return none }
}

pub fn load(folder: Path) -> Round {
  // A round that can't be read mustn't pass for a missing one, or `open` would replace it.
  claim if fails Problem.no_round { io.read failed io.Error { reason: :missing, .. } }

  saved = io.read("{folder}/round.json") catch io.Error { reason: :missing, .. } {
    fail Problem.no_round
  }

  json.decode_saved<Round>(saved) catch e { fail Problem.damaged("round.json: {e}") }
}

fn save(folder: Path, round: Round) {
  claim if succeeds {
    any io.save(_, saved, durable) returned _ { saved == json.encode(round).bytes and durable }
  }

  io.save("{folder}/round.json", json.encode(round))
}

// This locks a file, since a lock on a folder may not reach the other machines that share it.
fn lock(folder: Path) -> io.Lock {
  io.lock("{folder}/lock", lock_wait) catch io.Error { reason: :busy, .. } { fail Problem.busy }
}
