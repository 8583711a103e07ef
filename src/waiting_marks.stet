// Works out from the records which saved marks are waiting, and which class each is waiting for.
import ./export { Row }
import ./plan { Course, course_of }
import ./report { Departure, MarkId, Offer, Outcome, Record, SavedMark }
import ./returns { Absence, OpenAbsences }
import ./school { District, Mark, Seat, Section, SectionId, Student, StudentId }

// A departure that counts, and those of its marks that haven't stopped waiting.
pub data Batch { departure: Departure, absence: Absence, marks: List<SavedMark> }

// What to offer to a student's present class, with the batch that was saved last first. If one is
// from this very section, only the service can say whether its removal has happened.
pub data Delivery {
  student: Student,
  section: Section,
  open_absence: Absence?,  // from this section, whether or not any of its marks are waiting
  batches: List<Batch> = [],
}

pub fn Delivery.seat(self) -> Seat { @student.seat_in(@section) }

// `district` says who is in each class after the run's changes.
pub fn find(records: [Record], rows: [Row], district: District) -> List<Delivery> {
  proved require district.is_filed_by_id()

  // Marks only go to their own student in their own course, in a class that the student is in and
  // is listed in. None comes from a section that's no longer listed, or has stopped waiting.
  claim every delivery in result { is_in_order(delivery, records, rows, district) }

  absences = returns.absences(records)
  found = batches(records, absences)
  students = Set.of(found.map(batch => batch.departure.student.id))
  classes = present_classes(students, rows, district)
  open = OpenAbsences(absences.values())

  var deliveries = Map<Seat, Delivery>()
  for batch in take found {
    invariant every _, delivery in deliveries { is_in_order(delivery, records, rows, district) }
    invariant every seat, delivery in deliveries { delivery.seat() == seat }

    // A section that the service no longer lists in this course may be last term's.
    course = course_of(batch.departure.from)
    from = district.sections.get(batch.departure.from.id) else continue
    if course_of(from) != course { continue }

    student = district.students.get(batch.departure.student.id) else continue
    section = classes.get((student.id, course)) else continue
    seat = student.seat_in(section)
    empty = Delivery { student, section, open_absence: open.get(seat) }
    deliveries.get_or_insert(seat, empty).batches.push(batch)
  }

  deliveries.values().reversed()
}

// Those to look into before a change, which are only the ones that have left marks waiting.
pub fn open_absences(records: [Record]) -> OpenAbsences {
  OpenAbsences(batches(records, returns.absences(records)).map(batch => batch.absence))
}

table is_waiting(outcome: Outcome) -> Bool {
  :dropped or :no_match or :several_matches or :not_accepted or :failed => true
  :copied or :restored or :already_marked(_)                            => false
}

// The one that was saved last comes first.
fn batches(records: [Record], absences: Map<Int, Absence>) -> List<Batch> {
  claim every batch in result { is_still_waiting(batch, records) }

  var found = List<Batch>(), stopped = Set<MarkId>()
  for at, record in reverse records {
    // Going backward, every mark that a later record has stopped is known by now.
    invariant every done in records[at..] { are_stops_in(done, stopped) }

    match record.event {
      :arrivals(_) | :came_back(_) => {}
      :offer(offer) => for next, offered in offer.marks {
        invariant every done in records[at + 1..] { are_stops_in(done, stopped) }
        invariant every done in offer.marks[..next] {
          if has_stopped(done.saved.outcome) { stopped.has(offer.id_of(done)) }
        }

        if not is_waiting(offered.saved.outcome) { stopped.add(offer.id_of(offered)) }
      }
      :outdated(outdated) => stopped.extend(outdated.marks.map(mark => outdated.id_of(mark)))
      :departure(departure) => {
        absence = absences.get(at) else panic("every departure has an absence")
        if absence.is_superseded { continue }
        marks = departure.marks.filter(saved => {
          is_waiting(saved.outcome) and not stopped.has(departure.id_of(saved))
        })

        if marks.is_empty() { continue }
        found.push(Batch { departure, absence, marks })
      }
    }
  }

  found
}

// For each of these students, the only section of a course that they're in, if the export lists
// them there.
fn present_classes(
  students: Set<StudentId>,
  rows: [Row],
  district: District,
) -> Map<(StudentId, Course), Section> {
  proved require district.is_filed_by_id()
  claim every (student, course), section in result {
    course_of(section) == course and is_in_and_listed(student, section, rows, district)
  }

  var counts = Map<(StudentId, Course), Int>()
  for seat in district.seats {
    if not students.has(seat.student) { continue }
    section = district.sections.get(seat.section) else panic("every seat's section is known")
    counts.increment((seat.student, course_of(section)))
  }

  var classes = Map<(StudentId, Course), Section>()
  for row in rows {
    student = row.student else continue
    if not students.has(student) or not district.seats.has(Seat { student, section: row.section }) {
      continue
    }

    section = district.sections.get(row.section) else panic("every seat's section is known")
    key = (student, course_of(section))
    if counts.get(key) == 1 { classes[key] = section }
  }

  classes
}

// The last thing that the records tell a teacher of each mark that wasn't copied.
pub type Notices { latest: Map<MarkId, Notice> }

data Notice { teacher: Text, section: SectionId, outcome: Outcome }

fn notice(class: Section, outcome: Outcome) -> Notice {
  Notice { teacher: class.teacher.id, section: class.id, outcome }
}

pub fn Notices.new(records: [Record]) -> Notices {
  var latest = Map<MarkId, Notice>()
  for record in records {
    match record.event {
      :arrivals(_) | :came_back(_) | :outdated(_) => {}
      :departure(departure) => for saved in departure.marks {
        if saved.outcome is :copied {
          _ = latest.swap_remove(departure.id_of(saved))
        } else {
          latest[departure.id_of(saved)] = notice(departure.to else departure.from, saved.outcome)
        }
      }
      :offer(offer) => for offered in offer.marks {
        latest[offer.id_of(offered)] = notice(offer.to, offered.saved.outcome)
      }
    }
  }

  Notices { latest }
}

// Leaves out the marks that keep waiting for a reason that this teacher has been told already.
pub fn Notices.news_in(self, offer: Offer) -> Offer {
  marks = offer.marks.filter(offered => {
    outcome = offered.saved.outcome
    not is_waiting(outcome) or @latest.get(offer.id_of(offered)) != notice(offer.to, outcome)
  })

  Offer { ..offer, marks }
}

// ## Terms for the claims

spec fn is_in_order(
  delivery: Delivery,
  records: [Record],
  rows: [Row],
  district: District,
) -> Bool {
  district.students.has(delivery.student.id)
    and is_in_and_listed(delivery.student.id, delivery.section, rows, district)
    and every batch in delivery.batches {
      batch.departure.student.id == delivery.student.id
        and are_one_course(batch.departure.from, delivery.section)
        and district.sections.has(batch.departure.from.id)
        and is_still_waiting(batch, records)
    }
}

spec fn is_in_and_listed(
  student: StudentId,
  section: Section,
  rows: [Row],
  district: District,
) -> Bool {
  district.sections.get(section.id) == section
    and district.seats.has(Seat { student, section: section.id })
    and plan.is_listed(rows, student, section.id)
}

spec fn are_one_course(a: Section, b: Section) -> Bool {
  a.id == b.id or a.course == b.course and not a.course.is_blank()
}

// A record has these marks, and neither it nor a later one says that any has stopped waiting. Nor
// does a later one say that a removal got 412 with any of them.
spec fn is_still_waiting(batch: Batch, records: [Record]) -> Bool {
  any at, record in records {
    record.event == :departure(batch.departure) and every saved in batch.marks {
      batch.departure.marks.has(saved)
        and not has_stopped(saved.outcome)
        and every later in records[at + 1..] {
          not says_stopped(later, batch.departure, saved.mark)
            and not says_412(later, batch.departure, saved.mark)
        }
    }
  }
}

spec fn has_stopped(outcome: Outcome) -> Bool {
  outcome is :copied | :restored | :already_marked(_)
}

spec fn says_stopped(record: Record, departure: Departure, mark: Mark) -> Bool {
  record.event is :offer(offer)
    and offer.student.id == departure.student.id
    and any offered in offer.marks {
      offered.from.id == departure.from.id
        and offered.saved.mark == mark
        and has_stopped(offered.saved.outcome)
    }
}

spec fn says_412(record: Record, departure: Departure, mark: Mark) -> Bool {
  record.event is :outdated(outdated)
    and outdated.seat == Seat { student: departure.student.id, section: departure.from.id }
    and outdated.marks.has(mark)
}

// ## Terms for the proofs

spec fn are_stops_in(record: Record, stopped: Set<MarkId>) -> Bool {
  match record.event {
    :offer(offer) => every offered in offer.marks {
      if has_stopped(offered.saved.outcome) { stopped.has(offer.id_of(offered)) }
    }
    :outdated(outdated) => every mark in outdated.marks { stopped.has(outdated.id_of(mark)) }
    else => true
  }
}
