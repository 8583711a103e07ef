// Reads the district office's export, which says which students belong in which sections.
import csv
import ./school { SectionId, StudentId }

// A row with no student only mentions its section, which is how an export says that one is empty.
pub data Row { line: Int, student: StudentId?, section: SectionId }

// That's spelled out, so that an id that's missing by accident doesn't drop its student.
const nobody = "-"

pub type Problem = no_rows | blank_cell(line: Int) | missing_column(Text)

pub Problem is Shown {
  fn text(self) -> LogLine {
    match self {
      :no_rows => "it has no rows"
      :blank_cell(line) => "line {line} needs both a student_id and a section_id"
      :missing_column(name) => "it has no column named {name}"
    }
  }
}

pub fn parse(contents: [u8]) -> List<Row> {
  // A spreadsheet may save names in another encoding, but only the ids are read. One that's garbled
  // is unknown to the service, so its row is refused or skipped later.
  text = contents.utf8_lossy()

  // csv.named_reader would refuse any name that's repeated, even in columns that aren't read.
  var reader = csv.reader(text, ',')
  if not reader.next() { fail Problem.no_rows }
  names = reader.row.map(name => name.trim().lower_ascii())
  student_column = column(names, "student_id", reader.line)
  section_column = column(names, "section_id", reader.line)

  var rows = List<Row>()
  while reader.next() {
    if reader.row.size != names.size {
      fail csv.ParseError { line: reader.line, kind: :wrong_cell_count }
    }

    if reader.row.all(cell => cell.is_blank()) { continue }
    student = reader.row[student_column].trim()
    section = reader.row[section_column].trim()
    if student.is_empty() or section.is_empty() { fail Problem.blank_cell(reader.line) }

    rows.push(Row {
      line: reader.line,
      student: if student == nobody { none } else { StudentId(student) },
      section: SectionId(section),
    })
  }

  if rows.is_empty() { fail Problem.no_rows }
  rows
}

fn column(names: [Text], name: Str, line: Size) -> Size {
  if names.count(each_name => each_name == name) > 1 {
    fail csv.ParseError { line, kind: :duplicate_column }
  }

  names.find_where(each_name => each_name == name) else fail Problem.missing_column(name)
}
