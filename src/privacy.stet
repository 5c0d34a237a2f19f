// Keeps a student's name away from the classmates who get their files.
import unicode

// All that's kept of a file's name, so that a copy opens in the right editor. It may be empty.
pub type Extension = Text where it.bytes.all(b => b == '.' or b.is_letter() or b.is_digit())

// All that a copy's name may end in. It's the same for every class, so it has nobody's own words.
// One that ends in another, as .tar.gz does, comes before it.
pub const known_extensions: List<Extension> = [
  // Archives
  ".tar.gz", ".tar.bz2", ".tar.xz", ".tar.zst", ".tar", ".tgz", ".gz", ".bz2", ".xz", ".zst",
  ".zip", ".7z", ".rar", ".jar",
  // Programs
  ".ada", ".adb", ".asm", ".bas", ".bash", ".bat", ".c", ".cc", ".clj", ".cpp", ".cs", ".cu",
  ".cxx", ".d", ".dart", ".elm", ".erl", ".ex", ".exs", ".f", ".f90", ".fs", ".gd", ".go", ".h",
  ".hpp", ".hs", ".ino", ".java", ".jl", ".js", ".jsx", ".kt", ".lean", ".lisp", ".lua", ".m",
  ".mjs", ".ml", ".nim", ".pas", ".pde", ".php", ".pl", ".ps1", ".py", ".pyw", ".r", ".rb", ".rkt",
  ".rs", ".s", ".sb3", ".scala", ".scm", ".sh", ".sml", ".sql", ".stet", ".sv", ".swift", ".ts",
  ".tsx", ".v", ".vb", ".vhd", ".vue", ".zig",
  // Documents and data
  ".css", ".csv", ".doc", ".docx", ".htm", ".html", ".ipynb", ".jpeg", ".jpg", ".json", ".md",
  ".ods", ".odt", ".pdf", ".png", ".pptx", ".qmd", ".rmd", ".rtf", ".svg", ".tex", ".toml", ".txt",
  ".xlsx", ".xml", ".yaml", ".yml",
]

// Returns the extension with its dot, unless it's unusual or gives the student away.
pub fn safe_extension(path: Str, student_name: Str) -> Extension {
  (stem, some(ending)) = path.cut_last('.') else return ""
  extension = if stem.ends_with(".tar") { ".tar.{ending}" } else { ".{ending}" }
  if ending.is_empty() or mentions(extension, student_name) or spells(ending, student_name) {
    return ""
  }

  Extension.of(extension) else ""
}

// Whether the word is just parts of the name run together, as AnnLee and s1042 can be. A part
// that's inside a longer word doesn't count, or Ava's would be the only copies without their .java.
fn spells(word: Str, student_name: Str) -> Bool {
  parts = runs_of(student_name, c => unicode.is_letter(c) or c.is_digit())
  var rest = unicode.name_key(word), has_long_part = false
  for part in parts.sorted_by(part => -part.size) {
    (before, some(after)) = rest.cut_text(part) else continue
    rest = "{before}{after}"
    has_long_part = has_long_part or part.char_count() > 1
  }

  has_long_part and rest.bytes.all(b => b.is_digit())
}

// Whether any part of the name appears as a word. Initials are too common in code to count.
pub fn mentions(contents: [u8], student_name: Str) -> Bool {
  parts = words_of(student_name).filter(part => part.char_count() > 1)
  for line in contents.split('\n') {
    if words_of(line.utf8_lossy()).any(word => parts.has(word)) { return true }
  }

  false
}

fn words_of(text: Str) -> List<Text> { runs_of(text, c => unicode.is_letter(c)) }

fn runs_of(text: Str, belongs: fn(Char) -> Bool) -> List<Text> {
  letters = unicode.name_key(text).char_list()
  letters.split_where(c => not belongs(c)).map(word => {
    var spelled = ""
    for c in word { spelled.push_char(c) }
    spelled
  })
}

test "only a plain extension is kept" {
  expect safe_extension("home/ann/ann_sort.py", "Ann Lee") == ".py"
  expect safe_extension("ann.tar.gz", "Ann Lee") == ".tar.gz"
  expect safe_extension(each("Makefile", "sort.", "v1.0/sort", "a.b c", "sort.LEE"), "Ann Lee")
    == ""
  expect safe_extension("sort.c", "Ann C. Lee") == ".c"
}

test "an extension that spells the student's name isn't kept" {
  expect safe_extension(
    each("hw.AnnLee", "hw.leeann2", "hw.AnnCLee", "hw.tar.AnnLee"),
    "Ann C. Lee",
  ) == ""
  expect safe_extension("hw.S1042", "s1042") == ""
  expect safe_extension("hw.20271042", "20271042") == ""
  expect safe_extension("hw.OBrien", "Pat O'Brien") == ""

  expect safe_extension("Sort.java", "Ava Lee") == ".java"
  expect safe_extension("hw.7z", "Z 7") == ".7z"
  expect safe_extension("sort.s", "s1042") == ".s"
}

test "a name is noticed as a whole word, in any case" {
  expect mentions("x = 1\n# by ANN_2027", "Ann Lee")
  expect mentions("// zoë", "Zoë")
  expect not mentions("channel = sleep(c)", "Ann C. Lee")
  expect not mentions([0xff, 0], "Ann")
}
