// The people and classes of a district, as the classroom service knows them.
import json { Json }

pub type StudentId = distinct Text
pub type SectionId = distinct Text

pub data Student is Json { id: StudentId, name: Text }
pub data Teacher is Json { id: Text, name: Text }

// One class of a course. Sections of the same course have the same `course`.
pub data Section is Json { id: SectionId, course: Text, name: Text, teacher: Teacher }

pub fn Student.label(self) -> Text { "{@name} ({@id})" }
pub fn Section.label(self) -> Text { "{@name} ({@id})" }

// A student's place in a section.
pub data Seat { student: StudentId, section: SectionId }

// Who is where. Every seat's student and section are in the maps.
pub data District {
  students: Map<StudentId, Student>,
  sections: Map<SectionId, Section>,
  seats: Set<Seat>,
}
