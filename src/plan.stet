// Compares the export with the classrooms, and decides what has to change.
import ./export { Row }
import ./school { District, Seat, Section, SectionId, Student, StudentId }

pub type Action = join(Section) | switch(from: Section, to: Section) | drop(Section)

pub data Change { student: Student, action: Action }

// A student who is leaving a section, and is listed in several others of the same course.
pub data Unclear { student: Student, course: Text }

pub data Plan {
  changes: List<Change> = [],
  unclear: List<Unclear> = [],
  // Sections that keep students only because the export doesn't mention them.
  unmentioned: Set<SectionId> = Set(),
  skipped: List<Row> = [],
  // Drops that are put off, because the student may be switching to the section of a skipped row.
  put_off: Set<Seat> = Set(),
}

// The export has ids that the service doesn't know. Their rows are only skipped on request, because
// a mistyped id can then look like a dropped course.
pub data UnknownIds { complaints: List<Text> }

// One student's sections of one course: in the export, and in the service.
data Placement { listed: List<Section> = [], enrolled: List<Section> = [] }

// A section whose course is blank is a course of its own.
pub type Course = named(Text) | alone(SectionId)

pub fn course_of(section: Section) -> Course {
  if section.course.is_blank() { :alone(section.id) } else { :named(section.course) }
}

type Placements = Map<(StudentId, Course), Placement>

pub fn make(rows: [Row], district: District, may_skip: Bool) -> Plan {
  proved require district.is_filed_by_id()

  // An export is refused exactly when it has an id that the service doesn't know, unless such rows
  // may be skipped and some other row is left.
  claim succeeds
    == (every row in rows { is_known(row, district) }
      or may_skip and any row in rows { is_known(row, district) })

  // Just those rows are skipped, and they're in the file's order.
  claim if succeeds {
    result.skipped == rows.filter(row => not is_known(row, district))
  }

  // Nobody leaves a section that the export puts them in, or drops a course that they may still
  // take. They only switch between sections that name the same course. No change is for a student
  // or a section that the service doesn't list.
  claim if succeeds {
    every change in result.changes { is_called_for(change, rows, district) }
  }

  // Every difference leads to a change, or to an exception that has good reason.
  claim if succeeds {
    every row in rows { is_row_handled(row, result, district) }
      and every seat in district.seats { is_seat_handled(seat, result, rows, district) }
      and has_true_exceptions(result, rows, district)
  }

  var plan = Plan { skipped: rows_to_skip(rows, district, may_skip) }
  mentioned = mentioned_sections(rows, district)
  unplaced = unplaced_students(rows, district)

  groups = placements(rows, district)
  for (student_id, _course), placement in groups {
    invariant every change in plan.changes { is_called_for(change, rows, district) }
    invariant has_true_exceptions(plan, rows, district)
    invariant every key, done in groups { _rest.has(key) or plan.settles(key.0, key.1, done) }

    student = district.students.get(student_id) else panic("every student is known")
    actions = decide(placement.listed, placement.enrolled) else {
      prove placement.listed[0].id != placement.listed[1].id
      plan.unclear.push(Unclear { student, course: placement.listed[0].course })
      continue
    }

    prove student.id == student_id
    prove every action in actions { is_among_known(Change { student, action }, district) }

    spec earlier = plan
    for at, action in actions {
      invariant every change in plan.changes { is_called_for(change, rows, district) }
      invariant plan.extends(earlier) and has_true_exceptions(plan, rows, district)
      invariant every done in actions[..at] {
        plan.changes.has(Change { student, action: done })
          or done is :drop(from) and plan.keeps(student_id, from.id)
      }

      if action is :drop(section) and not mentioned.has(section.id) {
        plan.unmentioned.add(section.id)
      } else if action is :drop(section)
          and unplaced.has(student_id)
          and course_of(section) is :named(_) {
        plan.put_off.add(Seat { student: student_id, section: section.id })
      } else {
        prove if action is :drop(from) {
          not may_be_in_course(rows, district, student_id, from.course)
        }

        prove is_called_for(Change { student, action }, rows, district)
        plan.changes.push(Change { student, action })
      }
    }

    prove every key, done in groups {
      if earlier.settles(key.0, key.1, done) { plan.settles(key.0, key.1, done) }
    }

    prove plan.settles(student_id, _course, placement)
  }

  plan
}

fn rows_to_skip(rows: [Row], district: District, may_skip: Bool) -> List<Row> {
  claim succeeds
    == (every row in rows { is_known(row, district) }
      or may_skip and any row in rows { is_known(row, district) })

  claim if succeeds { result == rows.filter(row => not is_known(row, district)) }

  unknown = rows.filter(row => not has_known_ids(row, district))
  if unknown.is_empty() or may_skip and unknown.size < rows.size { return unknown }
  fail UnknownIds { complaints: unknown.flat_map(row => complaints(row, district)) }
}

fn mentioned_sections(rows: [Row], district: District) -> Set<SectionId> {
  claim every section: SectionId { result.has(section) == is_mentioned(rows, district, section) }

  Set.of(rows.filter_map(row => if has_known_ids(row, district) { row.section } else { none }))
}

// The students who are listed in an unknown section. Only the service can say what its course is.
fn unplaced_students(rows: [Row], district: District) -> Set<StudentId> {
  claim every student: StudentId { result.has(student) == is_unplaced(rows, district, student) }

  Set.of(rows.filter_map(row => if district.sections.has(row.section) {
    none
  } else {
    row.student
  }))
}

// Names each of the row's ids that the service doesn't know, with the student first.
fn unknown_ids(row: Row, district: District) -> List<Text> {
  var unknown = List<Text>()
  if row.student is some(student) and not district.students.has(student) {
    unknown.push("student {student}")
  }

  if not district.sections.has(row.section) { unknown.push("section {row.section}") }
  unknown
}

fn has_known_ids(row: Row, district: District) -> Bool {
  claim result == is_known(row, district)

  unknown_ids(row, district).is_empty()
}

fn complaints(row: Row, district: District) -> List<Text> {
  unknown_ids(row, district).map(id => "line {row.line}: the service has no {id}")
}

pub fn skip_warning(skipped: Row, district: District) -> Text {
  id = unknown_ids(skipped, district).first() else panic("a skipped row has an unknown id")
  "line {skipped.line} is skipped: the service has no {id}"
}

// Groups both sides by student and course, without the rows that are skipped.
fn placements(rows: [Row], district: District) -> Placements {
  proved require district.is_filed_by_id()
  claim has_true_placements(result, rows, district)
  claim every row in rows { is_row_placed(row, result, district) }
  claim every seat in district.seats { is_seat_placed(seat, result, district) }

  var groups = Placements()
  for at, row in rows {
    invariant has_true_placements(groups, rows, district)
    invariant every done in rows[..at] { is_row_placed(done, groups, district) }

    if not has_known_ids(row, district) { continue }
    student = row.student else continue
    section = district.sections.get(row.section) else panic("the ids were checked")
    groups.get_or_insert((student, course_of(section)), Placement {}).listed.push_unique(section)
  }

  for seat in district.seats {
    invariant has_true_placements(groups, rows, district)
    invariant every row in rows { is_row_placed(row, groups, district) }
    invariant every done in district.seats {
      _rest.has(done) or is_seat_placed(done, groups, district)
    }

    section = district.sections.get(seat.section) else panic("every seat's section is known")
    groups.get_or_insert((seat.student, course_of(section)), Placement {}).enrolled.push(section)
  }

  groups
}

// Decides for one student and one course. Returns none if there's no telling where the marks should
// go. A student who is in both the old section and the new is still switching, which is how a run
// finishes what an earlier one began.
fn decide(listed: [Section], enrolled: [Section]) -> List<Action>? {
  claim (result is none)
    == (listed.size > 1 and any section in enrolled { not listed.has(section) })

  // Nobody leaves a section that they're listed in, or drops a course that they still take.
  claim if result is some(actions) {
    every action in actions {
      match action {
        :join(to) => listed.has(to) and not enrolled.has(to)
        :switch(from, to) => enrolled.has(from) and not listed.has(from) and listed == [to]
        :drop(from) => enrolled.has(from) and listed.is_empty()
      }
    }
  }

  // Every difference has an action.
  claim if result is some(actions) {
    every to in listed {
      enrolled.has(to) or any action in actions { action.enters(to.id) }
    }
      and every from in enrolled {
        listed.has(from) or any action in actions { action.leaves(from.id) }
      }
  }

  leaving = enrolled.filter(section => not listed.has(section))
  if leaving.is_empty() {
    return listed.filter(section => not enrolled.has(section)).map(section => Action.join(section))
  }

  match listed {
    [] => leaving.map(section => Action.drop(section))
    [to] => leaving.map(from => Action.switch(from, to))
    else => none
  }
}

// Whether its changes are all that the export asks for.
pub fn Plan.is_complete(self) -> Bool { @unclear.is_empty() and @skipped.is_empty() }

pub fn Change.description(self) -> Text {
  match @action {
    :join(to) => "{@student.label()} joins {to.label()}"
    :switch(from, to) => "{@student.label()} switches from {from.label()} to {to.label()}"
    :drop(from) => "{@student.label()} drops {from.label()}"
  }
}

// ## Terms for the claims

pub spec fn is_listed(rows: [Row], student: StudentId, section: SectionId) -> Bool {
  any row in rows { row.student == student and row.section == section }
}

spec fn is_mentioned(rows: [Row], district: District, section: SectionId) -> Bool {
  any row in rows { row.section == section and is_known(row, district) }
}

// A blank isn't the name of a course, so it doesn't tie sections together.
spec fn is_in_course(row: Row, district: District, student: StudentId, course: Str) -> Bool {
  row.student == student
    and district.sections.get(row.section)?.course == course
    and not course.is_blank()
}

pub spec fn is_known(row: Row, district: District) -> Bool {
  district.sections.has(row.section) and if row.student is some(id) { district.students.has(id) }
}

// A section that the service doesn't know could turn out to belong to any course that has a name.
spec fn may_be_in_course(rows: [Row], district: District, student: StudentId, course: Str) -> Bool {
  is_unplaced(rows, district, student) and not course.is_blank()
}

spec fn is_unplaced(rows: [Row], district: District, student: StudentId) -> Bool {
  any row in rows {
    row.student == student and not district.sections.has(row.section)
  }
}

pub spec fn is_among_known(change: Change, district: District) -> Bool {
  district.students.has(change.student.id) and match change.action {
    :join(section) | :drop(section) => district.sections.has(section.id)
    :switch(from, to) => district.sections.has(from.id) and district.sections.has(to.id)
  }
}

spec fn is_seated(district: District, student: StudentId, section: Section) -> Bool {
  district.sections.get(section.id) == section
    and district.seats.has(Seat { student, section: section.id })
}

spec fn is_called_for(change: Change, rows: [Row], district: District) -> Bool {
  student = change.student.id
  is_among_known(change, district) and match change.action {
    :join(to) => is_listed(rows, student, to.id)
    :switch(from, to) => is_seated(district, student, from)
      and not is_listed(rows, student, from.id)
      and is_listed(rows, student, to.id)
      and to.course == from.course
      and not from.course.is_blank()
    :drop(from) => is_seated(district, student, from)
      and not is_listed(rows, student, from.id)
      and is_mentioned(rows, district, from.id)
      and every row in rows { not is_in_course(row, district, student, from.course) }
      and not may_be_in_course(rows, district, student, from.course)
  }
}

spec fn is_row_handled(row: Row, plan: Plan, district: District) -> Bool {
  if is_known(row, district) and row.student is some(student) {
    district.seats.has(Seat { student, section: row.section })
      or plan.adds(student, row.section)
      or district.sections.get(row.section) is some(section)
        and plan.is_unclear(student, section.course)
  }
}

spec fn is_seat_handled(seat: Seat, plan: Plan, rows: [Row], district: District) -> Bool {
  is_listed(rows, seat.student, seat.section)
    or plan.removes(seat.student, seat.section)
    or plan.keeps(seat.student, seat.section)
    or district.sections.get(seat.section) is some(section)
      and plan.is_unclear(seat.student, section.course)
}

spec fn has_true_exceptions(plan: Plan, rows: [Row], district: District) -> Bool {
  every section in plan.unmentioned { not is_mentioned(rows, district, section) }
    and every unclear in plan.unclear {
      is_listed_twice(rows, district, unclear.student.id, unclear.course)
    }
    and every seat in plan.put_off {
      district.sections.get(seat.section) is some(section)
        and may_be_in_course(rows, district, seat.student, section.course)
    }
}

spec fn is_listed_twice(rows: [Row], district: District, student: StudentId, course: Str) -> Bool {
  any a in rows {
    any b in rows {
      a.section != b.section
        and is_in_course(a, district, student, course)
        and is_in_course(b, district, student, course)
    }
  }
}

spec fn Plan.adds(self, student: StudentId, section: SectionId) -> Bool {
  any change in @changes {
    change.student.id == student and change.action.enters(section)
  }
}

spec fn Plan.removes(self, student: StudentId, section: SectionId) -> Bool {
  any change in @changes {
    change.student.id == student and change.action.leaves(section)
  }
}

spec fn Plan.keeps(self, student: StudentId, section: SectionId) -> Bool {
  @unmentioned.has(section) or @put_off.has(Seat { student, section })
}

spec fn Plan.is_unclear(self, student: StudentId, course: Str) -> Bool {
  any unclear in @unclear { unclear.student.id == student and unclear.course == course }
}

pub spec fn Change.enters(self, seat: Seat) -> Bool {
  @student.id == seat.student and @action.enters(seat.section)
}

pub spec fn Change.leaves(self, seat: Seat) -> Bool {
  @student.id == seat.student and @action.leaves(seat.section)
}

spec fn Action.enters(self, section: SectionId) -> Bool {
  self is :join(to) | :switch(_, to) and to.id == section
}

spec fn Action.leaves(self, section: SectionId) -> Bool {
  self is :drop(from) | :switch(from, _) and from.id == section
}

// ## Terms for the proofs

spec fn has_true_placements(groups: Placements, rows: [Row], district: District) -> Bool {
  every (student, course), placement in groups {
    placement.listed.all_distinct(section => section.id)
      and every section in placement.listed {
        course_of(section) == course
          and district.sections.get(section.id) == section
          and is_listed(rows, student, section.id)
      }
      and every section in placement.enrolled {
        course_of(section) == course and is_seated(district, student, section)
      }
  }
}

spec fn is_row_placed(row: Row, groups: Placements, district: District) -> Bool {
  if row.student is some(student)
      and district.students.has(student)
      and district.sections.get(row.section) is some(section) {
    groups.get((student, course_of(section))) is some(placement) and placement.listed.has(section)
  }
}

spec fn is_seat_placed(seat: Seat, groups: Placements, district: District) -> Bool {
  district.sections.get(seat.section) is some(section)
    and groups.get((seat.student, course_of(section))) is some(placement)
    and placement.enrolled.has(section)
}

spec fn Plan.settles(self, student: StudentId, course: Course, placement: Placement) -> Bool {
  course is :named(name) and @is_unclear(student, name)
    or every to in placement.listed { placement.enrolled.has(to) or @adds(student, to.id) }
      and every from in placement.enrolled {
        placement.listed.has(from) or @keeps(student, from.id) or @removes(student, from.id)
      }
}

spec fn Plan.extends(self, earlier: Plan) -> Bool {
  every change in earlier.changes { @changes.has(change) }
    and @unclear == earlier.unclear
    and every section in earlier.unmentioned { @unmentioned.has(section) }
    and every seat in earlier.put_off { @put_off.has(seat) }
}
