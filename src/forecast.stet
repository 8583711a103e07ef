// Works out, only by reading, who would get saved marks if a plan were applied and the service took
// every copy.
import ./classroom { Service }
import ./copying
import ./export { Row }
import ./plan { Change }
import ./report { Arrival, Record }
import ./restore
import ./returns { OpenAbsences }
import ./school { District, Gradebook, Seat, Section, Student }
import ./transfer
import ./waiting_marks

// How things would stand after the changes so far. `changed` has the seats that they would make or
// copy marks to.
data Future { records: List<Record>, district: District, changed: Map<Seat, Gradebook> = Map() }

// Returns the lines that `apply` would print.
pub fn saved_marks(
  take records: List<Record>,
  rows: [Row],
  take district: District,
  changes: [Change],
  service: Service,
) -> List<Text> {
  proved require district.is_filed_by_id()

  // What a change saves has no match in that run, so only those who left a class earlier matter.
  students = Set.of(records.filter_map(record => {
    if record.event is :departure(departure) { departure.student.id } else { none }
  }))

  absences = waiting_marks.open_absences(records)
  var future = Future { records, district }
  for change in changes {
    if students.has(change.student.id) { future.make(change, absences, service) }
  }

  waiting_marks.find(future.records, rows, future.district).filter_map(delivery => {
    restored = restore.foresee(delivery, future.gradebook(delivery.seat(), service), service)
    if restored > 0 { restore.description(delivery, restored) } else { none }
  })
}

fn Future.gradebook(self, seat: Seat, service: Service) -> Gradebook {
  @changed.get(seat) else copying.read_class(seat, service).gradebook()
}

fn Future.make(edit self, change: Change, absences: OpenAbsences, service: Service) {
  student = change.student
  match change.action {
    :join(to) => @arrive(Arrival { student, section: to, from: none })
    :switch(from, to) => {
      if absences.look_before(change, service) is some((absence, present))
          and absence.has_come_back(present) {
        @records.push(Record { at: Clock.now(), event: :came_back(absence.seat()) })
      }

      @arrive(Arrival { student, section: to, from })
      @leave_for(student, from, to, service)
      _ = @district.seats.swap_remove(student.seat_in(from))
    }
    // The export has them nowhere in that course, so they'll have no present class.
    :drop(_) => {}
  }
}

fn Future.arrive(edit self, arrival: Arrival) {
  seat = arrival.student.seat_in(arrival.section)
  if @district.seats.add(seat) { @changed[seat] = Gradebook { marks: [], version: none } }
  @records.push(Record { at: Clock.now(), event: :arrivals([arrival]) })
}

fn Future.leave_for(edit self, student: Student, from: Section, to: Section, service: Service) {
  seat = student.seat_in(to)
  earlier = @gradebook(seat, service)
  var marks = copy earlier.marks
  departure = transfer.foresee_switch(student, from, to, service, edit marks) else return
  if marks != earlier.marks { @changed[seat] = Gradebook { marks, version: none } }
  @records.push(Record { at: Clock.now(), event: :departure(departure) })
}
