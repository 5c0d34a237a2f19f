// What the tests in this folder use to run commands, and to look at the box or damage it.
import file_details
import io
import json { Json }
import system
import server/scenarios {
  CommandResult, main_host, read_file, remove_file, run_command, write_file,
}
import ../box
import ../round { Draw, Student }

// Runs a command that has to succeed, and returns what it printed.
pub fn ok(arguments: Str) -> Text {
  result = run_command(arguments)
  expect (result.exit_code, result.stderr) == (0, "")
  result.stdout
}

pub fn ok_all(commands: [Text]) {
  for command in commands { _ = ok(command) }
}

pub fn expect_stop(arguments: Str, exit_code: Int, message: Str) {
  expect run_command(arguments) == CommandResult { exit_code, stderr: "swapbox: {message}\n" }
}

// Runs a command that has to be refused, and leave every file as it was.
pub fn expect_refusal(arguments: Str, message: Str) {
  expect_no_change(() => expect_stop(arguments, 1, message))
}

pub fn expect_no_change(scene: fn()) {
  files = every_file()
  scene()
  expect every_file() == files
}

pub fn every_file() -> Map<Text, List<u8>> { main_host().edit_disk(disk => copy disk.files) }

// Runs a command, and removes any copy that it makes. Returns all that a student sees of it.
pub fn observe(arguments: Str) -> (CommandResult, List<(Text, List<u8>)>) {
  before = every_file()
  result = run_command(arguments)
  copies = every_file().filter_map((path, contents) => {
    if before.has(path) or path.starts_with("box/") { none } else { (path, contents) }
  })

  for (path, _) in copies { remove_file(path) }
  (result, copies)
}

// Where the box keeps a work or a review.
pub fn stored_at(text: Str) -> Text { "box/files/{box.digest_of(text)}" }

// round.json, in a form that a test can edit.
pub data SavedRound is Json { students: List<Student>, draws: List<Draw>, seed: u64 }

pub fn saved_round() -> SavedRound { json.decode<SavedRound>(read_file("box/round.json") else "") }

pub fn save_round(saved: SavedRound) { write_file("box/round.json", json.encode(saved)) }

pub type Harm = removed | altered | emptied | no_permission | folder_instead | broken_link

pub fn harm_review(text: Str, harm: Harm) {
  path = system.any_path(stored_at(text))
  main_host().run_function(() => {
    if harm is :removed | :folder_instead | :broken_link { io.remove(path) }
    match harm {
      :removed => {}
      :altered => io.save(path, "Perfect.")
      :emptied => io.save(path, "")
      :no_permission => file_details.chmod(path, 0)
      :folder_instead => io.make_folders("{path}/stray")
      :broken_link => file_details.make_symlink("nowhere", path)
    }
  })
}

const damaged_line = "(This review is damaged, and has to be handed back again.)\n"

// What a command should answer, given each review's heading, and its text if it's intact.
pub fn listing_of(reviews: [(Text, Text?)]) -> CommandResult {
  stdout = reviews
    .map(((heading, text)) => {
      if text is some(intact) { "{heading}\n    {intact}\n" } else { "{heading}\n{damaged_line}" }
    })
    .join("\n")

  match reviews.count(review => review.1 is none) {
    0 => CommandResult { exit_code: 0, stdout }
    1 => CommandResult { exit_code: 2, stdout, stderr: "swapbox: 1 review is damaged\n" }
    count => CommandResult {
      exit_code: 2,
      stdout,
      stderr: "swapbox: {count} reviews are damaged\n",
    }
  }
}
