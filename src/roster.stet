// Reads the teacher's roster, which has a line for each team, with commas between the names.
import unicode

pub data Entry { name: Text, team: Size }

pub type Problem = no_students | bad_name(line: Int) | repeated(line: Int, name: Text)

pub Problem is Shown {
  fn text(self) -> Text {
    match self {
      :no_students => "the roster has no students"
      :bad_name(line) => "line {line} of the roster has an empty or unprintable name"
      :repeated(line, name) => "line {line} of the roster repeats the name {name}"
    }
  }
}

pub fn parse(text: Str) -> List<Entry> {
  var entries = List<Entry>(), keys = Set<Text>(), team: Size = 0
  for index, line in text.trim_prefix("\u{feff}").lines() {
    content = unicode.trim(line.cut('#').0)
    if content.is_empty() { continue }

    for field in content.split(',') {
      name = unicode.trim(field)
      if name.is_empty() or name.chars.any(c => c.is_unsafe_to_print()) {
        fail Problem.bad_name(index + 1)
      }

      if not keys.add(unicode.name_key(name)) { fail Problem.repeated(index + 1, name) }
      entries.push(Entry { name, team })
    }

    team += 1
  }

  if entries.is_empty() { fail Problem.no_students }
  entries
}

test "each line is a team, and comments and blank lines are skipped" {
  expect parse("\u{feff}# Period 3\r\nAnn Lee , Bob\r\n\r\nZoë  # new\r\n") == [
    Entry { name: "Ann Lee", team: 0 },
    Entry { name: "Bob", team: 0 },
    Entry { name: "Zoë", team: 1 },
  ]
}

test "a roster that can't be trusted is refused" {
  expect parse("# nobody\n") fails :no_students
  expect parse("Ann\nBob,,Cy") fails :bad_name(2)
  expect parse("Ann\tBob") fails :bad_name(1)
  expect parse("Ann\nBob, ANN") fails :repeated(2, "ANN")
}

// What a test puts between two names.
table Gap | text: Str         | ends_team: Bool {
  comma   | ","               | false
  spaced  | " ,\t"            | false
  newline | "\n"              | true
  windows | "\r\n"            | true
  blank   | "\n \n"           | true
  comment | " # Zed, Yu\n#\n" | true
}

test "two students are teammates exactly when they share a line" (gaps: List<Gap>) {
  var text = "Student 0", expected: List<Entry> = [Entry { name: "Student 0", team: 0 }]
  for at, gap in gaps {
    text += "{gap.text}Student {at + 1}"
    team = expected[at].team + Int(gap.ends_team)
    expected.push(Entry { name: "Student {at + 1}", team })
  }

  expect parse(text) == expected
}
