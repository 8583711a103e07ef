fn row(line: Int, student: Str, section: Str) -> Row {
  Row { line, student: StudentId(student), section: SectionId(section) }
}

test "each row has a student, a section and its line" {
  expect parse("student_id,section_id\nann,alg-1\n007,alg-2\n")
    == [row(2, "ann", "alg-1"), row(3, "007", "alg-2")]
}

test "a spreadsheet's habits are accepted" {
  text = "\u{feff}Name, Section_ID ,Student_ID\r\n,,\r\n\"Lee, Ann\", alg-1 ,ann\r\n"
  expect parse(text) == [row(3, "ann", "alg-1")]
}

test "a name that isn't UTF-8 doesn't matter" {
  contents = concat(["student_id,section_id,name\nzoe,alg-1,Zo", [u8(0xeb)], "\n"])
  expect parse(contents) == [row(2, "zoe", "alg-1")]
}

test "a dash mentions a section without a student" {
  expect parse("student_id,section_id\n-,alg-1\n")
    == [Row { line: 2, student: none, section: SectionId("alg-1") }]
}

test "a damaged export is refused" {
  expect parse("student_id,section_id\n") fails Problem.no_rows
  expect parse("student_id,class\nann,alg-1\n") fails Problem.missing_column("section_id")
  expect parse("student_id,section_id\n,alg-1\n") fails Problem.blank_cell(2)
  expect parse("student_id,section_id\nann, \n") fails Problem.blank_cell(2)
  expect parse("student_id,section_id\nann,alg-1\nbo") fails csv.ParseError { line: 3, .. }
}

test "nothing makes it panic" (rest: List<u8>) {
  _ = parse(concat(["student_id,section_id\n", rest])) catch _ { return }
}
