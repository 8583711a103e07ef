// Compares the export with the classrooms, and decides what has to change.
import ./export { Row }
import ./school { District, Section, SectionId, Student, StudentId }

pub type Action = join(Section) | switch(from: Section, to: Section) | drop(Section)

pub data Change { student: Student, action: Action }

// A student who is leaving a section, and is listed in several others of the same course.
pub data Unclear { student: Student, course: Text }

pub data Plan {
  changes: List<Change> = [],
  unclear: List<Unclear> = [],
  // Sections that keep students only because the export doesn't mention them.
  unmentioned: Set<SectionId> = Set(),
}

// The export has ids that the service doesn't know. Skipping their rows wouldn't be safe, because a
// mistyped id would then look like a dropped course.
pub data UnknownIds { complaints: List<Text> }

// One student's sections of one course: in the export, and in the service.
data Placement { listed: List<Section> = [], enrolled: List<Section> = [] }

pub fn make(rows: [Row], district: District) -> Plan {
  check_ids(rows, district)
  mentioned = Set.of(rows.map(row => row.section))

  var plan = Plan {}
  for (student_id, course), placement in placements(rows, district) {
    student = district.students.get(student_id) else panic("every student is known")
    actions = decide(placement.listed, placement.enrolled) else {
      plan.unclear.push(Unclear { student, course })
      continue
    }

    for action in actions {
      if action is :drop(section) and not mentioned.has(section.id) {
        plan.unmentioned.add(section.id)
      } else {
        plan.changes.push(Change { student, action })
      }
    }
  }

  plan
}

fn check_ids(rows: [Row], district: District) {
  var complaints = List<Text>()
  for row in rows {
    if row.student is some(student) and not district.students.has(student) {
      complaints.push("line {row.line}: the service has no student {student}")
    }

    if not district.sections.has(row.section) {
      complaints.push("line {row.line}: the service has no section {row.section}")
    }
  }

  if not complaints.is_empty() { fail UnknownIds { complaints } }
}

// Groups both sides by student and course.
fn placements(rows: [Row], district: District) -> Map<(StudentId, Text), Placement> {
  var groups = Map<(StudentId, Text), Placement>()
  for row in rows {
    student = row.student else continue
    section = district.sections.get(row.section) else panic("the ids were checked")
    groups.get_or_insert((student, section.course), Placement {}).listed.push_unique(section)
  }

  for seat in district.seats {
    section = district.sections.get(seat.section) else panic("every seat's section is known")
    groups.get_or_insert((seat.student, section.course), Placement {}).enrolled.push(section)
  }

  groups
}

// Decides for one student and one course. Returns none if there's no telling where the marks should
// go. A student who is in both the old section and the new is still switching, which is how a run
// finishes what an earlier one began.
fn decide(listed: [Section], enrolled: [Section]) -> List<Action>? {
  claim (result is none)
    == (listed.size > 1 and any section in enrolled { not listed.has(section) })

  // Nobody leaves a section that they're listed in, or drops a course that they still take.
  claim if result is some(actions) {
    every action in actions {
      match action {
        :join(to) => listed.has(to) and not enrolled.has(to)
        :switch(from, to) => enrolled.has(from) and not listed.has(from) and listed == [to]
        :drop(from) => enrolled.has(from) and listed.is_empty()
      }
    }
  }

  leaving = enrolled.filter(section => not listed.has(section))
  if leaving.is_empty() {
    return listed.filter(section => not enrolled.has(section)).map(section => Action.join(section))
  }

  match listed {
    [] => leaving.map(section => Action.drop(section))
    [to] => leaving.map(from => Action.switch(from, to))
    else => none
  }
}

pub fn Change.description(self) -> Text {
  match @action {
    :join(to) => "{@student.label()} joins {to.label()}"
    :switch(from, to) => "{@student.label()} switches from {from.label()} to {to.label()}"
    :drop(from) => "{@student.label()} drops {from.label()}"
  }
}
