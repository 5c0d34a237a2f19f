// Keeps a student's name away from the classmates who get their files.
import unicode
import ./file_text
import ./roster

// All that's kept of a file's name, so that a copy opens in the right editor. It may be empty.
pub type Extension = Text where it.bytes.all(b => b == '.' or b.is_letter() or b.is_digit())

// All that a copy's name may end in. It's the same for every class, so it has nobody's own words.
// One that ends in another, as .tar.gz does, comes before it.
pub const known_extensions: List<Extension> = [
  // Archives
  ".tar.gz", ".tar.bz2", ".tar.xz", ".tar.zst", ".tar", ".tgz", ".gz", ".bz2", ".xz", ".zst",
  ".zip", ".7z", ".rar", ".jar",
  // Programs
  ".ada", ".adb", ".asm", ".bas", ".bash", ".bat", ".c", ".cc", ".clj", ".cpp", ".cs", ".cu",
  ".cxx", ".d", ".dart", ".elm", ".erl", ".ex", ".exs", ".f", ".f90", ".fs", ".gd", ".go", ".h",
  ".hpp", ".hs", ".ino", ".java", ".jl", ".js", ".jsx", ".kt", ".lean", ".lisp", ".lua", ".m",
  ".mjs", ".ml", ".nim", ".pas", ".pde", ".php", ".pl", ".ps1", ".py", ".pyw", ".r", ".rb", ".rkt",
  ".rs", ".s", ".sb3", ".scala", ".scm", ".sh", ".sml", ".sql", ".stet", ".sv", ".swift", ".ts",
  ".tsx", ".v", ".vb", ".vhd", ".vue", ".zig",
  // Documents and data
  ".css", ".csv", ".doc", ".docx", ".htm", ".html", ".ipynb", ".jpeg", ".jpg", ".json", ".md",
  ".ods", ".odt", ".pdf", ".png", ".pptx", ".qmd", ".rmd", ".rtf", ".svg", ".tex", ".toml", ".txt",
  ".xlsx", ".xml", ".yaml", ".yml",
]

// Returns the known extension that the name ends with, in any case, or else "".
pub fn known_extension(file_name: Str) -> Extension {
  claim result == "" or known_extensions.has(result)

  lowered = file_name.lower_ascii()
  known_extensions.first_where(known => lowered.ends_with(known)) else ""
}

// Whether the name, or any part of it, appears as a word.
pub fn mentions(contents: [u8], student_name: Str) -> Bool {
  signatures = signatures_of(student_name)
  file_text.any_reading(contents, reading => is_signed(reading, signatures))
}

fn is_signed(contents: [u8], signatures: Set<Text>) -> Bool {
  for bytes in contents.split('\n') {
    line = bytes.utf8_lossy()
    if has_signature(line, signatures) { return true }

    // A word may begin after an escape. That takes a second search, as \tom may be Tom's folder.
    if line.has('\\') {
      broken = line.replace(`\n`, "\n").replace(`\r`, "\n").replace(`\t`, "\n")
      if broken.size < line.size and has_signature(broken, signatures) { return true }
    }
  }

  false
}

fn has_signature(text: Str, signatures: Set<Text>) -> Bool {
  key = unicode.name_key(text)
  signatures.any(signature => has_word(key, signature))
}

// What a student might sign with. Initials and short numbers are too common in code to count.
fn signatures_of(student_name: Str) -> Set<Text> {
  name = unicode.name_key(student_name)
  words = unicode.split_where(name, c => kind_of(c) != :letter)
  ids = unicode
    .split_where(name, c => kind_of(c) == :other)
    .filter(id => id.size > 3 or id.parse_digits(10) is none)
  Set.of(([name[..]] + words + ids).map(part => copy part)).filter(part => part.char_count() > 1)
}

type CharKind = letter | digit | other

// Many scripts write their vowels as marks, so a visible mark is part of its word.
fn kind_of(c: Char) -> CharKind {
  is_mark = unicode.category(c) is :nonspacing_mark | :spacing_mark
  if unicode.is_letter(c) or (is_mark and not unicode.is_default_ignorable(c)) { return :letter }
  if unicode.is_digit(c) { :digit } else { :other }
}

fn has_word(text: Str, word: Str) -> Bool {
  var from = 0
  while text.bytes[from..].find_bytes(word) is some(offset) {
    (start, end) = (from + offset, from + offset + word.size)
    if not runs_on(text[..start], word) and not runs_on(word, text[end..]) { return true }
    from = start + 1
  }

  false
}

// Whether joining the two would put a letter next to a letter, or a digit next to a digit, in
// scripts that leave a gap between words.
fn runs_on(left: Str, right: Str) -> Bool {
  last = left.last_bytes(4).chars.last() else return false
  first = right.chars.first() else return false
  kind = kind_of(first)
  kind != :other and kind_of(last) == kind and not needs_no_gap(last) and not needs_no_gap(first)
}

// Whether it's a Chinese, Japanese, Korean or Thai letter.
fn needs_no_gap(c: Char) -> Bool {
  match unicode.script(c) {
    :han | :bopomofo | :hiragana | :katakana | :hangul | :thai => kind_of(c) == :letter
    // Some, such as the ー of both kana, have no one script. They're in these blocks.
    :common | :inherited => c is '\u{3000}'..='\u{30ff}' | '\u{ff65}'..='\u{ff9f}'
    else => false
  }
}

test "only a known extension is kept" {
  expect known_extension("home/ann/ann_sort.py") == ".py"
  expect known_extension(each("ann.tar.gz", "ANN.TAR.GZ")) == ".tar.gz"
  expect known_extension(each("Makefile", "sort.", "v1.0/sort", "a.py/b", "a.b c", "happy")) == ""
}

test "an extension that spells a student's name isn't kept" {
  expect known_extension(each("sort.LEE", "hw.AnnLee", "hw.leeann2", "hw.AnnCLee")) == ""
  expect known_extension(each("hw.tar.AnnLee", "hw.S1042", "hw.20271042", "hw.OBrien")) == ""
}

test "a name is noticed as a whole word, in any case" {
  expect mentions("x = 1\n# by ANN_2027", "Ann Lee")
  expect mentions("// zoë", "Zoë")
  expect not mentions("channel = sleep(c)", "Ann C. Lee")
  expect not mentions([0xff, 0], "Ann")
  expect mentions("❤\u{fe0f}Ann", "Ann")
  expect not mentions("x = 12", "Ann 12")
}

test "any name that a roster accepts is noticed when it's signed in full" (line: Text) {
  entries = roster.parse(line) catch _ { return }
  for entry in entries {
    is_initial = unicode.name_key(entry.name).char_count() == 1
    expect mentions("x = 1\n# by {entry.name}, period 3\n", entry.name) == not is_initial
  }
}

test "each part of a name is noticed alone, but not inside a longer word" {
  part = each("Lee", "Zoë", "Иван", "李明", "राम", "s1042", "20271042", "๒๕๗๐")
  expect mentions("# by {part}", "Ann {part}")

  // Chinese doesn't show where a word ends.
  chars = part.char_list()
  longer = each("{chars[0]}{part}", "{part}{chars[chars.size - 1]}")
  expect mentions(longer, "Ann {part}") == (part == "李明")
}
