// Keeps a student's name away from the classmates who get their files.
import unicode
import ./roster

// All that's kept of a file's name, so that a copy opens in the right editor. It may be empty.
pub type Extension = Text where it.bytes.all(b => b == '.' or b.is_letter() or b.is_digit())

// All that a copy's name may end in. It's the same for every class, so it has nobody's own words.
// One that ends in another, as .tar.gz does, comes before it.
pub const known_extensions: List<Extension> = [
  // Archives
  ".tar.gz", ".tar.bz2", ".tar.xz", ".tar.zst", ".tar", ".tgz", ".gz", ".bz2", ".xz", ".zst",
  ".zip", ".7z", ".rar", ".jar",
  // Programs
  ".ada", ".adb", ".asm", ".bas", ".bash", ".bat", ".c", ".cc", ".clj", ".cpp", ".cs", ".cu",
  ".cxx", ".d", ".dart", ".elm", ".erl", ".ex", ".exs", ".f", ".f90", ".fs", ".gd", ".go", ".h",
  ".hpp", ".hs", ".ino", ".java", ".jl", ".js", ".jsx", ".kt", ".lean", ".lisp", ".lua", ".m",
  ".mjs", ".ml", ".nim", ".pas", ".pde", ".php", ".pl", ".ps1", ".py", ".pyw", ".r", ".rb", ".rkt",
  ".rs", ".s", ".sb3", ".scala", ".scm", ".sh", ".sml", ".sql", ".stet", ".sv", ".swift", ".ts",
  ".tsx", ".v", ".vb", ".vhd", ".vue", ".zig",
  // Documents and data
  ".css", ".csv", ".doc", ".docx", ".htm", ".html", ".ipynb", ".jpeg", ".jpg", ".json", ".md",
  ".ods", ".odt", ".pdf", ".png", ".pptx", ".qmd", ".rmd", ".rtf", ".svg", ".tex", ".toml", ".txt",
  ".xlsx", ".xml", ".yaml", ".yml",
]

// Returns the known extension that the name ends with, in any case, or else "".
pub fn known_extension(file_name: Str) -> Extension {
  claim result == "" or known_extensions.has(result)

  lowered = file_name.lower_ascii()
  known_extensions.first_where(known => lowered.ends_with(known)) else ""
}

// Whether any part of the name appears as a word. Initials are too common in code to count.
pub fn mentions(contents: [u8], student_name: Str) -> Bool {
  parts = words_of(student_name).filter(part => part.char_count() > 1)
  for line in contents.split('\n') {
    if words_of(line.utf8_lossy()).any(word => parts.has(word)) { return true }
  }

  false
}

fn words_of(text: Str) -> List<Text> { runs_of(text, c => unicode.is_letter(c)) }

fn runs_of(text: Str, belongs: fn(Char) -> Bool) -> List<Text> {
  letters = unicode.name_key(text).char_list()
  letters.split_where(c => not belongs(c)).map(word => {
    var spelled = ""
    for c in word { spelled.push_char(c) }
    spelled
  })
}

test "only a known extension is kept" {
  expect known_extension("home/ann/ann_sort.py") == ".py"
  expect known_extension(each("ann.tar.gz", "ANN.TAR.GZ")) == ".tar.gz"
  expect known_extension(each("Makefile", "sort.", "v1.0/sort", "a.py/b", "a.b c", "happy")) == ""
}

test "an extension that spells a student's name isn't kept" {
  expect known_extension(each("sort.LEE", "hw.AnnLee", "hw.leeann2", "hw.AnnCLee")) == ""
  expect known_extension(each("hw.tar.AnnLee", "hw.S1042", "hw.20271042", "hw.OBrien")) == ""
}

test "a name is noticed as a whole word, in any case" {
  expect mentions("x = 1\n# by ANN_2027", "Ann Lee")
  expect mentions("// zoë", "Zoë")
  expect not mentions("channel = sleep(c)", "Ann C. Lee")
  expect not mentions([0xff, 0], "Ann")
}

test "any name that a roster accepts is noticed when it's signed in full" (line: Text) {
  entries = roster.parse(line) catch _ { return }
  for entry in entries {
    is_initial = unicode.name_key(entry.name).char_count() == 1
    expect mentions("x = 1\n# by {entry.name}, period 3\n", entry.name) == not is_initial
  }
}

test "each part of a name is noticed alone, but not inside a longer word" {
  part = each("Lee", "Zoë", "Иван", "李明", "राम", "s1042", "20271042")
  expect mentions("# by {part}", "Ann {part}")
  expect not mentions("{part}{part}", "Ann {part}")
}
