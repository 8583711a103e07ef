// Makes the planned changes. Each can stop at any point, and be finished by a later run.
import ./classroom { Enrollment, Service }
import ./copying { Candidate }
import ./matching
import ./plan { Change }
import ./removal
import ./report { Arrival, Departure, Event, Outcome, Outdated, Record, Report, SavedMark }
import ./school { Assignment, AssignmentId, Mark, Seat, Section, Student }

// Saves who is about to arrive. Once a student has joined a class, no later plan mentions them, so
// saving this afterward could leave their teacher untold.
pub fn announce(changes: [Change], edit saved: Report) {
  claim if succeeds {
    every change in changes { was_announced(change) }
  }

  claim report.keeps_records(old saved.records, saved.records)

  arrivals = changes.filter_map(change => match change.action {
    :join(section) => some(Arrival { student: change.student, section, from: none })
    :switch(from, section) => some(Arrival { student: change.student, section, from })
    :drop(_) => none
  })

  if not arrivals.is_empty() { saved.save(:arrivals(arrivals)) }
}

// Keeps `seats` up to date, even if it only gets partway.
pub fn make(change: Change, service: Service, edit saved: Report, edit seats: Set<Seat>) {
  // Every mark that a removal destroys has been read and saved.
  claim before Service.remove(_, seen) {
    has_been_saved(seen) and any Service.enrollment returned some(found) { found == seen }
  }

  // Only the planned student is removed, from the planned section. In a switch, the service has
  // first shown them in the new one.
  claim before Service.remove(_, seen) {
    seen.seat.student == change.student.id and match change.action {
      :join(_) => false
      :switch(from, to) => seen.seat.section == from.id and was_seen_in(change.student, to)
      :drop(from) => seen.seat.section == from.id
    }
  }

  // A mark is only entered in the student's new class, as a true copy of one in the old class, and
  // for the one assignment that matches.
  claim before Service.offer_mark(_, seat, offered) {
    change.action is :switch(from, to)
      and seat == Seat { student: change.student.id, section: to.id }
      and copies_a_mark_of(change.student, from, to, offered)
  }

  // The record says who left which class for which, and is true to what was last read of the new
  // one. So no mark is left off a teacher's list as copied unless it's there.
  claim before Report.save(_, event) {
    is_of_a_412(event)
      or event is :departure(departure)
        and departure.student == change.student
        and match change.action {
          :join(_) => false
          :switch(from, to) =>
            departure.from == from and departure.to == to and was_read_back(departure, to)
          :drop(from) => departure.from == from
            and departure.to is none
            and every kept in departure.marks { kept.outcome is :dropped }
        }
  }

  // A removal that got 412 is recorded with all its marks, unless the disk fails, or an earlier try
  // may have worked and the student is then out.
  claim after Service.remove(_, seen) returned :outdated(may_have_worked) {
    Report.save(event: :outdated(Outdated { seat: seen.seat, marks: seen.marks })) called
      or may_have_worked and Service.enrollment(seat: seen.seat) returned none
  }

  // It only succeeds if the service has said that each part is done.
  claim if succeeds {
    match change.action {
      :join(to) => was_enrolled(change.student, to)
      :switch(from, to) => was_enrolled(change.student, to) and is_gone(change.student, from)
      :drop(from) => is_gone(change.student, from)
    }
  }

  // What the teachers' lists are made from stays complete, even if it only gets partway.
  claim report.keeps_records(old saved.records, saved.records)
  claim every seat in old seats { seats.has(seat) or succeeds and change.leaves(seat) }
  claim every Service.enroll(_, seat) returned _ {
    change.enters(seat) and (seats.has(seat) or change.leaves(seat))
  }

  student = change.student
  match change.action {
    :join(to) => enroll(student.seat_in(to), service, edit seats)
    :switch(from, to) => {
      enroll(student.seat_in(to), service, edit seats)
      leave_for(student, from, to, service, edit saved)
      _ = seats.swap_remove(student.seat_in(from))
    }
    :drop(from) => {
      drop_course(student, from, service, edit saved)
      _ = seats.swap_remove(student.seat_in(from))
    }
  }
}

fn enroll(seat: Seat, service: Service, edit seats: Set<Seat>) {
  service.enroll(seat)
  seats.add(seat)
}

fn drop_course(student: Student, from: Section, service: Service, edit saved: Report) {
  leaving = service.enrollment(student.seat_in(from)) else return
  assignments = service.assignments(from.id)
  marks = leaving.marks.map(mark => {
    SavedMark { mark, assignment: assignment_of(mark, assignments), outcome: :dropped }
  })

  departure = Departure { student, from, to: none, marks, version: leaving.version }
  removal.save_and_remove(departure, leaving, service, edit saved)
}

fn leave_for(student: Student, from: Section, to: Section, service: Service, edit saved: Report) {
  leaving = service.enrollment(student.seat_in(from)) else return
  candidates = match_marks(leaving.marks, from, to, service)

  // Any failure ends the switch here, and the student stays in both classes.
  seat = student.seat_in(to)
  present = copying.read_class(seat, service, "the new class")
  copying.send(copying.missing_copies(candidates, present.marks), seat, service)
  arrived = copying.read_class(seat, service, "the new class")

  marks = judge(candidates, arrived.marks)
  departure = Departure { student, from, to, marks, version: leaving.version }
  removal.save_and_remove(departure, leaving, service, edit saved)
}

// Returns what a switch would record if the service took every copy, and adds those to `new_marks`.
pub fn foresee_switch(
  student: Student,
  from: Section,
  to: Section,
  service: Service,
  edit new_marks: List<Mark>,
) -> Departure? {
  claim if succeeds and result is some(departure) { has_true_outcomes(departure, to, new_marks) }

  leaving = try service.enrollment(student.seat_in(from))
  candidates = match_marks(leaving.marks, from, to, service)
  copying.foresee(candidates, edit new_marks)
  Departure { student, from, to, marks: judge(candidates, new_marks), version: leaving.version }
}

fn match_marks(marks: [Mark], from: Section, to: Section, service: Service) -> List<Candidate> {
  old_class = service.assignments(from.id)
  new_class = service.assignments(to.id)
  marks.map(mark => match_mark(mark, from, old_class, new_class))
}

fn match_mark(
  mark: Mark,
  from: Section,
  old_class: [Assignment],
  new_class: [Assignment],
) -> Candidate {
  assignment = assignment_of(mark, old_class)
  source = assignment else return Candidate { from, mark, assignment, target: :nothing }
  Candidate { from, mark, assignment, target: matching.find(source, old_class, new_class) }
}

fn judge(candidates: [Candidate], marks: [Mark]) -> List<SavedMark> {
  candidates.map(candidate => candidate.judge(marks, if_there: :copied, if_missing: :not_accepted))
}

fn assignment_of(mark: Mark, assignments: [Assignment]) -> Assignment? {
  assignments.first_where(assignment => assignment.id == mark.assignment)
}

// ## Terms for the claims

spec fn has_been_saved(seen: Enrollment) -> Bool {
  any Report.save(_, event) returned _ {
    event is :departure(departure)
      and departure.student.id == seen.seat.student
      and departure.from.id == seen.seat.section
      and departure.marks.map(kept => kept.mark) == seen.marks
      and departure.version == seen.version
  }
}

spec fn is_of_a_412(event: Event) -> Bool {
  any Service.remove(_, seen) returned :outdated(_) {
    event == :outdated(Outdated { seat: seen.seat, marks: seen.marks })
  }
}

// A saved record has the change's arrival, if there is one.
spec fn was_announced(change: Change) -> Bool {
  match change.action {
    :join(to) | :switch(_, to) => any Report.save(_, event) returned _ {
      event is :arrivals(arrivals)
        and any arrival in arrivals { arrival.student == change.student and arrival.section == to }
    }
    :drop(_) => true
  }
}

spec fn was_enrolled(student: Student, section: Section) -> Bool {
  Service.enroll(seat: Seat { student: student.id, section: section.id }) returned _
}

spec fn is_gone(student: Student, section: Section) -> Bool {
  seat = Seat { student: student.id, section: section.id }
  Service.enrollment(seat: seat) returned none
    or any Service.remove(_, seen) returned :done { seen.seat == seat }
}

spec fn was_seen_in(student: Student, section: Section) -> Bool {
  any Service.enrollment(_, seat) returned some(_) {
    seat == Seat { student: student.id, section: section.id }
  }
}

// This goes by the marks and assignments that the service gave.
spec fn copies_a_mark_of(student: Student, from: Section, to: Section, offered: Mark) -> Bool {
  any Service.enrollment(_, seat) returned some(leaving) {
    any Service.assignments(_, old_id) returned old_class {
      any Service.assignments(_, new_id) returned new_class {
        seat == Seat { student: student.id, section: from.id }
          and old_id == from.id
          and new_id == to.id
          and any mark in leaving.marks { is_copy(offered, mark, old_class, new_class) }
      }
    }
  }
}

spec fn was_read_back(departure: Departure, to: Section) -> Bool {
  last Service.enrollment(_, seat) returned some(arrived)
    and seat == Seat { student: departure.student.id, section: to.id }
    and has_true_outcomes(departure, to, arrived.marks)
}

spec fn has_true_outcomes(departure: Departure, to: Section, new_marks: [Mark]) -> Bool {
  any Service.assignments(_, old_id) returned old_class {
    any Service.assignments(_, new_id) returned new_class {
      old_id == departure.from.id and new_id == to.id and every kept in departure.marks {
        is_true_outcome(kept.outcome, kept.mark, old_class, new_class, new_marks)
      }
    }
  }
}

spec fn is_true_outcome(
  outcome: Outcome,
  mark: Mark,
  old_class: [Assignment],
  new_class: [Assignment],
  new_marks: [Mark],
) -> Bool {
  match outcome {
    :copied => any found in new_marks { is_copy(found, mark, old_class, new_class) }
    :dropped | :restored | :failed => false
    :already_marked(theirs) => new_marks.has(theirs)
      and (theirs.score != mark.score or theirs.comment != mark.comment)
      and is_match(mark.assignment, theirs.assignment, old_class, new_class)
    :not_accepted => any target in new_class {
      is_match(mark.assignment, target.id, old_class, new_class)
        and every found in new_marks { found.assignment != target.id }
    }
    :no_match => (every source in old_class { source.id != mark.assignment })
      or any source in old_class {
        source.id == mark.assignment and matching.count_like(source, new_class) == 0
      }
    :several_matches => any source in old_class {
      source.id == mark.assignment
        and (matching.count_like(source, old_class) > 1
          or matching.count_like(source, new_class) > 1)
    }
  }
}

spec fn is_copy(
  offered: Mark,
  mark: Mark,
  old_class: [Assignment],
  new_class: [Assignment],
) -> Bool {
  offered.score == mark.score
    and offered.comment == mark.comment
    and is_match(mark.assignment, offered.assignment, old_class, new_class)
}

spec fn is_match(
  old_id: AssignmentId,
  new_id: AssignmentId,
  old_class: [Assignment],
  new_class: [Assignment],
) -> Bool {
  any source in old_class {
    source.id == old_id
      and matching.count_like(source, old_class) == 1
      and matching.count_like(source, new_class) == 1
      and any target in new_class { target.id == new_id and matching.are_alike(source, target) }
  }
}
