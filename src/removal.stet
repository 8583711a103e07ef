// Removes a student from a class once their marks are saved, and works out whether that happened.
import error
import tasks
import ./classroom { Enrollment, Service }
import ./late_removals
import ./report { Departure, Outdated, Report }
import ./school { Seat }

// Succeeds only if the student is out of the class.
pub fn save_and_remove(
  departure: Departure,
  leaving: Enrollment,
  service: Service,
  edit saved: Report,
) {
  // A later run only waits so long after the record's time, so no try is sent after the deadline.
  deadline = Clock.now() + late_removals.time_to_send
  saved.save(:departure(departure))
  time_left = deadline - Clock.now()
  if time_left <= 0s { fail error.other("saving the marks took too long") }

  match tasks.limit_waits(time_left, () => service.remove(leaving)) {
    :done => return
    :failed(e) => {
      // It may have worked, and lost its reply.
      present = read_by(deadline, leaving.seat, service) else return
      if present.version == leaving.version { fail e }
    }
    :outdated(may_have_worked) => {
      if may_have_worked and is_seen_out_by(deadline, leaving.seat, service) { return }

      // This is saved at once, since nothing that the class shows later can tell it from a removal
      // that happened. The student may still be out, if they were removed by hand.
      saved.save(:outdated(Outdated { seat: leaving.seat, marks: leaving.marks }))
      if service.enrollment(leaving.seat) is none { return }
    }
  }

  fail error.other("a mark changed just before the removal")
}

fn read_by(deadline: Moment, seat: Seat, service: Service) -> Enrollment? {
  tasks.limit_waits(max(deadline - Clock.now(), 0s), () => service.enrollment(seat))
}

// A read that fails mustn't keep a 412 from being recorded.
fn is_seen_out_by(deadline: Moment, seat: Seat, service: Service) -> Bool {
  (read_by(deadline, seat, service) catch _ { return false }) is none
}
