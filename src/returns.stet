// Has a student left a class, and come back? A departure is recorded before its removal, which may
// then fail. So a student who is in the class may have been enrolled again, or may never have left.
//
// The answer says whether an export has to wait for the removal, whether the departure's marks can
// go back to that class, and whether there's a return by hand to record.
import ./classroom { Service }
import ./plan { Change }
import ./report { Event, Record, Report }
import ./school { Gradebook, Seat, Section, Student }

// A departure, and what the later records say of that student and section.
pub data Absence {
  student: Student,
  section: Section,
  at: Moment,
  version: Text?,
  has_later_arrival: Bool,
  is_superseded: Bool,  // there's a later departure, with no arrival in between
}

pub fn Absence.seat(self) -> Seat { @student.seat_in(@section) }

// `present` is what the student has in the class now.
pub fn Absence.has_come_back(self, present: Gradebook) -> Bool {
  if @version is not none and @version == present.version { return false }

  // A new version may only mean a new mark. But someone who is enrolled by hand starts with none.
  @has_later_arrival or @version is not none and present.marks.is_empty()
}

// Returns one for each departure, latest first, by the position of its record.
pub fn absences(records: [Record]) -> Map<Int, Absence> { absences_among(records, _ => true) }

// The same, as if there were only the records whose time `counts`.
pub fn absences_among(records: [Record], counts: pure fn(Moment) -> Bool) -> Map<Int, Absence> {
  claim every position, record in records {
    if counts(record.at) { stands_for(result.get(position), record) }
  }

  var found = Map<Int, Absence>(), later_arrivals = Set<Seat>(), later_departures = Set<Seat>()
  for position, record in reverse records {
    if not counts(record.at) { continue }

    for seat in seats_entered(record.event) {
      _ = later_departures.swap_remove(seat)
      later_arrivals.add(seat)
    }

    :departure(departure) = record.event else continue
    seat = departure.seat()
    found[position] = Absence {
      student: departure.student,
      section: departure.from,
      at: record.at,
      version: departure.version,
      has_later_arrival: later_arrivals.has(seat),
      is_superseded: not later_departures.add(seat),
    }
  }

  found
}

// A recorded return by hand counts as an arrival.
fn seats_entered(event: Event) -> List<Seat> {
  match event {
    :arrivals(arrivals) => arrivals.map(arrival => arrival.student.seat_in(arrival.section))
    :came_back(seat) => [seat]
    :departure(_) | :offer(_) | :outdated(_) => []
  }
}

// ## Returns by hand
// Only an empty gradebook shows a return by hand, so a run has to record one before it does either
// of the two things that would hide it:
// - Removing the student again. The new departure would pass for another try at the last one, whose
//   marks would then no longer wait. Looking costs a request, so a run only looks if marks are
//   waiting from that class.
// - Entering saved marks, from any class. The student would then pass for one who never left, and
//   cause a wait. The class has just been read, so a run always looks.

// For each seat, the latest absence that a return by hand could have ended.
pub type OpenAbsences { by_seat: Map<Seat, Absence> }
  claim every seat, absence in @by_seat { absence.seat() == seat }

pub fn OpenAbsences.new(take latest_first: List<Absence>) -> OpenAbsences {
  var by_seat = Map<Seat, Absence>()
  for absence in take latest_first {
    // With no version, there's no telling a return by hand.
    if absence.has_later_arrival or absence.version is none { continue }
    seat = absence.seat()
    if not by_seat.has(seat) { by_seat[seat] = absence }
  }

  OpenAbsences { by_seat }
}

pub fn OpenAbsences.get(self, seat: Seat) -> Absence? { @by_seat.get(seat) }

// Reads the class that the change takes the student out of, if they have an open absence from it.
pub fn OpenAbsences.look_before(self, change: Change, service: Service) -> (Absence, Gradebook)? {
  :switch(from, _) | :drop(from) = change.action else return none
  absence = try @get(change.student.seat_in(from))
  present = try service.enrollment(absence.seat())
  (absence, present.gradebook())
}

pub fn record_before(change: Change, open: OpenAbsences, service: Service, edit saved: Report) {
  // It records nothing about any mark, and only a seat that the service has shown the student in.
  claim before Report.save(_, event) {
    event is :came_back(seat)
      and change.leaves(seat)
      and Service.enrollment(seat: seat) returned some(_)
  }

  claim report.keeps_records(old saved.records, saved.records)

  (absence, present) = open.look_before(change, service) else return
  record_if_back(absence, present, edit saved)
}

// `absence` has to be an open one, or a return would be recorded twice.
pub fn record_if_back(absence: Absence, present: Gradebook, edit saved: Report) {
  if absence.has_come_back(present) { saved.save(:came_back(absence.seat())) }
}

// ## Terms for the claims

pub spec fn stands_for(found: Absence?, record: Record) -> Bool {
  if record.event is :departure(departure) {
    found is some(absence)
      and absence.student == departure.student
      and absence.section == departure.from
      and absence.at == record.at
      and absence.version == departure.version
  }
}
