fn row(line: Int, student: Str, section: Str) -> Row {
  Row { line, student: StudentId(student), section: SectionId(section) }
}

test "each row has a student, a section and its line" {
  expect parse("student_id,section_id\nann,alg-1\n007,alg-2\n")
    == [row(2, "ann", "alg-1"), row(3, "007", "alg-2")]
}

test "a spreadsheet's habits are accepted" {
  text = "\u{feff}Name, Section_ID ,Student_ID\r\n,,\r\n\"Lee, Ann\", alg-1 ,ann\r\n"
  expect parse(text) == [row(3, "ann", "alg-1")]
}

test "a name that isn't UTF-8 doesn't matter" {
  contents = concat(["student_id,section_id,name\nzoe,alg-1,Zo", [u8(0xeb)], "\n"])
  expect parse(contents) == [row(2, "zoe", "alg-1")]
}

test "other columns may share a name" {
  expect parse("student_id,name,section_id,name\nann,Ann Lee,alg-1,Algebra 1\n")
    == [row(2, "ann", "alg-1")]
}

test "a dash mentions a section without a student" {
  expect parse("student_id,section_id\n-,alg-1\n")
    == [Row { line: 2, student: none, section: SectionId("alg-1") }]
}

test "a damaged export is refused" {
  expect parse("student_id,section_id\n") fails Problem.no_rows
  expect parse("student_id,class\nann,alg-1\n") fails Problem.missing_column("section_id")
  expect parse("student_id,section_id\n,alg-1\n") fails Problem.blank_cell(2)
  expect parse("student_id,section_id\nann, \n") fails Problem.blank_cell(2)
  expect parse("student_id,section_id\nann,alg-1\nbo") fails csv.ParseError { line: 3, .. }
}

fn quoted(cell: Str) -> Text { `"` + cell.replace(`"`, `""`) + `"` }

// A row that went missing would look like a dropped course.
test "no row is lost or changed, whatever its cells hold" (
  cells: List<(Text, Text, Text)>,
  uses_crlf: Bool,
) {
  var lines: List<Text> = ["section_id,name,student_id", "alg-1,Ann,ann"]
  var expected: List<(StudentId?, SectionId)> = [(StudentId("ann"), SectionId("alg-1"))]
  for (student, section, name) in cells {
    lines.push([quoted("c{section}."), quoted(name), quoted("s{student}.")].join(","))
    expected.push((StudentId("s{student}."), SectionId("c{section}.")))
  }

  rows = parse(lines.join(if uses_crlf { "\r\n" } else { "\n" }))
  expect rows.map(found => (found.student, found.section)) == expected
}

// Each drawn column is there twice, on either side of an id.
test "other columns make no difference, whatever they're called" (others: List<(Text, Text)>) {
  kept = others.filter(((name, _)) => name.trim().lower_ascii() is not "student_id" | "section_id")
  names = kept.map(((name, _)) => quoted(name) + ",").join("")
  cells = kept.map(((_, cell)) => quoted(cell) + ",").join("")
  rows = parse("{names}student_id,{names}section_id\n{cells}ann,{cells}alg-1\n")
  expect rows.map(found => (found.student, found.section))
    == [(some(StudentId("ann")), SectionId("alg-1"))]
}

test "an export is refused if there's any doubt which cell holds an id" {
  twice = each("student_id", "section_id", " Section_ID")
  expect parse("student_id,section_id,{twice}\nann,alg-1,bo\n") fails csv.ParseError {
    kind: :duplicate_column,
    ..,
  }

  uneven = each("Lee, Ann,ann,alg-1", "ann,alg-1")
  expect parse("name,student_id,section_id\n{uneven}\n") fails csv.ParseError {
    line: 2,
    kind: :wrong_cell_count,
  }
}

test "a quote that's never closed doesn't swallow the rows after it" {
  expect parse("student_id,section_id,name\nann,alg-1,\"Ann\nbo,alg-1,Bo\n") fails csv.ParseError {
    ..,
  }
}

test "nothing makes it panic" (rest: List<u8>) {
  _ = parse(concat(["student_id,section_id\n", rest])) catch _ { return }
}
