// The students' commands. Each returns the text to print.
import io
import ./box
import ./privacy
import ./refusal { Refusal }
import ./round { Work }

pub fn hand_in(folder: Path, name: Str, file: Path) -> Text {
  contents = read_submission(file)
  work = Work {
    digest: box.digest_of(contents),
    extension: privacy.safe_extension(file.display(), name),
  }

  box.change(folder, contents, (edit round) => round.hand_in(round.find(name), work))
  "Your work is handed in.\n" + name_warning(contents, name)
}

// This comes before the lock is taken, since the file may be a slow pipe.
fn read_submission(file: Path) -> List<u8> {
  contents = io.read(file)
  if contents.trim().is_empty() { fail Refusal.empty_file }
  contents
}

fn name_warning(contents: [u8], name: Str) -> Text {
  if not privacy.mentions(contents, name) { return "" }
  "Careful: your name is in the file, which is passed on as it is. Take it out, and run this again.\n"
}
