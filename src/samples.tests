// A small district for the tests.
import ./school {
  Assignment, AssignmentId, District, Points, Section, SectionId, Student, StudentId, Teacher,
}

pub fn student(id: Str) -> Student { Student { id: StudentId(id), name: id.upper_ascii() } }

// The section "alg-1" is a class of the course "alg", and its teacher is "t-alg-1". One
// with no dash in its id, such as "chess", has a blank course.
pub fn section(id: Str) -> Section {
  Section {
    id: SectionId(id),
    course: if id.has('-') { id.cut('-').0 } else { "" },
    name: id.upper_ascii(),
    teacher: Teacher { id: "t-{id}", name: "Teacher of {id}" },
  }
}

// This goes by the ids alone.
pub fn are_one_course(a: Str, b: Str) -> Bool {
  a == b or a.has('-') and b.has('-') and a.cut('-').0 == b.cut('-').0
}

pub const student_ids: List<Text> = ["ann", "bo"]

pub const section_ids: List<Text> = [
  "alg-1", "alg-2", "alg-3", "bio-1", "bio-2", "chess", "homeroom",
]

pub fn assignment(id: Str, title: Str, points: Points = 10) -> Assignment {
  Assignment { id: AssignmentId(id), title, points }
}

// Nobody is in any class yet.
pub fn sample_district() -> District {
  District {
    students: Map.of(student_ids, id => (StudentId(id), student(id))),
    sections: Map.of(section_ids, id => (SectionId(id), section(id))),
    seats: Set(),
  }
}
