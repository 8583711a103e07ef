// The people and classes of a district, as the classroom service knows them.
import json { Json }

pub type StudentId = distinct Text
pub type SectionId = distinct Text

pub data Student is Json { id: StudentId, name: Text }
pub data Teacher is Json { id: Text, name: Text }

// One class of a course. Sections of the same course have the same `course`.
pub data Section is Json { id: SectionId, course: Text, name: Text, teacher: Teacher }

pub fn Student.label(self) -> Text { "{@name} ({@id})" }
pub fn Section.label(self) -> Text { "{@name} ({@id})" }

// A student's place in a section.
pub data Seat { student: StudentId, section: SectionId }

// Claims spell a seat out instead, so that a slip here couldn't change them too.
pub fn Student.seat_in(self, section: Section) -> Seat {
  Seat { student: @id, section: section.id }
}

// Who is where. Every seat's student and section are in the maps.
pub data District {
  students: Map<StudentId, Student>,
  sections: Map<SectionId, Section>,
  seats: Set<Seat>,
}

// Each student and section is filed under its own id.
pub spec fn District.is_filed_by_id(self) -> Bool {
  every id, student in @students { student.id == id }
    and every id, section in @sections { section.id == id }
}

pub type AssignmentId = distinct Text
pub type Points = Decimal(2)

// `points` is what the assignment is marked out of.
pub data Assignment is Json { id: AssignmentId, title: Text, points: Points }

// The score is text, such as "17.5", "B+" or "excused", and is passed on exactly as it came.
pub data Mark is Json { assignment: AssignmentId, score: Text, comment: Text = "" }

// A student's marks in a section. `version` is none if they're only foreseen, and so will be new.
pub data Gradebook { marks: List<Mark>, version: Text? }

// What the service does with a copy that it takes.
pub fn enter_if_unmarked(edit marks: List<Mark>, mark: Mark) {
  if mark_for(mark.assignment, marks) is none { marks.push(mark) }
}

pub fn mark_for(assignment: AssignmentId, marks: [Mark]) -> Mark? {
  marks.first_where(mark => mark.assignment == assignment)
}
