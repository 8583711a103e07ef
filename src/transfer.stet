// Makes the planned changes. Each can stop at any point, and be finished by a later run.
import error
import ./classroom { Service }
import ./plan { Change }
import ./report { Arrival, Departure, Report, SavedMark }
import ./school { Assignment, Mark, Seat, Section, Student }

// Saves who is about to arrive. Once a student has joined a class, no later plan mentions them, so
// saving this afterward could leave their teacher untold.
pub fn announce(changes: [Change], edit saved: Report) {
  arrivals = changes.filter_map(change => match change.action {
    :join(section) => some(Arrival { student: change.student, section, from: none })
    :switch(from, section) => some(Arrival { student: change.student, section, from })
    :drop(_) => none
  })

  if not arrivals.is_empty() { saved.save(:arrivals(arrivals)) }
}

pub fn make(change: Change, service: Service, edit saved: Report) {
  match change.action {
    :join(to) => service.enroll(Seat { student: change.student.id, section: to.id })
    :switch(_, _) => fail error.other("switches can't be made yet")
    :drop(from) => drop_course(change.student, from, service, edit saved)
  }
}

fn drop_course(student: Student, from: Section, service: Service, edit saved: Report) {
  leaving = service.enrollment(Seat { student: student.id, section: from.id }) else return
  assignments = service.assignments(from.id)
  marks = leaving.marks.map(mark => {
    SavedMark { mark, assignment: assignment_of(mark, assignments), outcome: :dropped }
  })

  saved.save(:departure(Departure { student, from, to: none, marks }))
  service.remove(leaving)
}

fn assignment_of(mark: Mark, assignments: [Assignment]) -> Assignment? {
  assignments.first_where(assignment => assignment.id == mark.assignment)
}
