// `roster-transfer apply`, which makes the changes, offers the saved marks and saves the lists.
import error
import io
import ./classroom { Service }
import ./export { Row }
import ./late_removals
import ./lists
import ./messages { exit_unfinished, say, too_many_drops, warn }
import ./options { DropLimit }
import ./plan { Change, Plan }
import ./report { Record, Report }
import ./restore
import ./returns
import ./school { District, Seat }
import ./startup { CannotStart, compare, is_the_export, start, unreadable }
import ./transfer
import ./waiting_marks { Delivery, Notices }

pub fn apply(export_file: Path, folder: Path, max_drops: DropLimit, may_skip: Bool) -> u8 {
  // Unless it gives up before any change, it makes the lists last, whatever else has failed.
  claim if succeeds {
    lists.make called
  } else {
    transfer.make never called and restore.deliver never called
  }

  claim before transfer.make(_, _, _, _) { not lists.make called }
  claim before restore.deliver(_, _, _, _) { not lists.make called }

  // It only exits with 0 if it has made every change, offered the saved marks and saved every list.
  claim if succeeds and result == 0 {
    has_saved_every_list() and has_made_every_delivery() and any plan.make returned made_plan {
      made_plan.unclear.is_empty() and were_all_made(made_plan.changes)
    }
  }

  // It only accepts an export that no earlier removal can go against. It makes sure of that before
  // it reads the rosters, and before it changes or saves anything.
  claim if succeeds { has_nothing_to_wait_for() }
  claim before Service.district(_) { late_removals.find returned _ }
  claim before transfer.make(_, _, _, _) { has_nothing_to_wait_for() }
  claim before restore.deliver(_, _, _, _) { has_nothing_to_wait_for() }
  claim before Report.save(_, _) { has_nothing_to_wait_for() }

  // This comes first, so that no other run on this folder can make the plan stale.
  var saved = report.open(folder) catch e {
    fail CannotStart { message: "can't use the report folder: {e}" }
  }

  (service, rows, first_read, planned) = accept(export_file, saved.records, max_drops, may_skip)
  transfer.announce(planned.changes, edit saved) catch e {
    fail CannotStart { message: "can't write to the report folder: {e}" }
  }

  var district = first_read
  Progress { made, is_service_up } =
    make_changes(planned.changes, service, edit saved, edit district.seats)
  are_marks_offered = is_service_up
    and offer_saved_marks(waiting_marks.find(saved.records, rows, district), service, edit saved)

  say("Made {made} of {planned.changes.size.with_noun("change", "changes")}.")
  are_lists_saved = save_lists(saved, district.seats)
  are_changes_made = made == planned.changes.size and planned.is_complete()
  if are_changes_made and are_marks_offered and are_lists_saved { 0 } else { exit_unfinished }
}

// Returns the plan if it's safe to make, and otherwise gives every reason why it isn't.
fn accept(
  export_file: Path,
  records: [Record],
  max_drops: DropLimit,
  may_skip: Bool,
) -> (Service, List<Row>, District, Plan) {
  claim if succeeds {
    result.2.is_filed_by_id() and never_undo_each_other(result.3.changes)
  }

  (service, rows) = start(export_file)
  pending = late_removals.find(records, rows, service, Clock.now()) catch e { fail unreadable(e) }
  (district, planned) = compare(service, rows, may_skip)

  var reasons = pending.map(wait => wait.description())
  if too_many_drops(planned, max_drops) is some(message) { reasons.push(message) }
  if reasons.is_empty() { return (service, rows, district, planned) }

  for reason in reasons { warn(reason) }
  fail CannotStart { message: "the export was refused" }
}

data Progress { made: Int, is_service_up: Bool }

// Keeps `seats` up to date.
fn make_changes(
  changes: [Change],
  service: Service,
  edit saved: Report,
  edit seats: Set<Seat>,
) -> Progress {
  proved require never_undo_each_other(changes)
  claim if result.made == changes.size { were_all_made(changes) }
  claim report.keeps_records(old saved.records, saved.records)
  claim every seat in old seats { seats.has(seat) or was_taken_out(seat) }
  claim every Service.enroll(_, seat) returned _ { seats.has(seat) }

  absences = waiting_marks.open_absences(saved.records)
  var made = 0
  for at, change in changes {
    invariant made <= at and if made == at { were_all_made(changes[..at]) }
    invariant report.keeps_records(old saved.records, saved.records)
    invariant every seat in old seats { seats.has(seat) or was_taken_out(seat) }
    invariant every Service.enroll(_, seat) returned _ {
      seats.has(seat) and any other in changes { other.enters(seat) }
    }

    description = change.description()
    ending = attempt(:changes, description, service, () => {
      returns.record_before(change, absences, service, edit saved)
      transfer.make(change, service, edit saved, edit seats)
    })

    match ending {
      :done => {
        say(description)
        made += 1
      }
      :failed => {}
      :service_down => return Progress { made, is_service_up: false }
    }
  }

  Progress { made, is_service_up: true }
}

// Returns whether every one was offered, and what became of it was saved.
fn offer_saved_marks(deliveries: [Delivery], service: Service, edit saved: Report) -> Bool {
  claim if result { were_all_delivered(deliveries) }
  claim report.keeps_records(old saved.records, saved.records)

  notices = Notices(saved.records)
  var are_all_offered = true
  for delivery in deliveries {
    whose = "{delivery.student.label()} in {delivery.section.label()}"
    ending = attempt(:saved_marks, "the saved marks of {whose}", service, () => {
      delivered = restore.deliver(delivery, notices, service, edit saved)
      if delivered.restored > 0 { say(restore.description(delivery, delivered.restored)) }
      if delivered.failure is some(e) { fail e }
    })

    match ending {
      :done => {}
      :failed => are_all_offered = false
      :service_down => return false
    }
  }

  are_all_offered
}

table Stage   | noun: Str     | disk_trouble: Str {
  changes     | "changes"     | "can't save the marks"
  saved_marks | "saved marks" | "can't write to the report folder"
}

type Ending = done | failed | service_down

// Does one student's part of a stage. If that fails, it says why, and finds out whether the others
// are worth trying.
fn attempt(
  stage: Stage,
  what: Str,
  service: Service,
  work: fn() fails error.Error | io.Error,
) -> Ending {
  work() catch e {
    reason = match e {
      error.Error(from_service) => from_service.operator_message()
      io.Error(from_disk) => "{stage.disk_trouble}: {from_disk}"
    }

    warn("not finished: {what}: {reason}")
    if service.is_available() { return :failed }
    warn("the service isn't available, so the other {stage.noun} are left for the next run")
    return :service_down
  }

  :done
}

// Returns whether every teacher's list was saved.
fn save_lists(saved: Report, seats: Set<Seat>) -> Bool {
  claim if result { has_saved_every_list() }

  var are_all_saved = true
  made = lists.make(saved.records, seats)
  for at, list in made {
    invariant if are_all_saved {
      every done in made[..at] { was_saved(done) }
    }

    saved.save_list(list.file_name, list.text) catch e {
      warn("can't save a teacher's list: {e}")
      are_all_saved = false
    }
  }

  are_all_saved
}

// ## Terms for the claims

spec fn has_nothing_to_wait_for() -> Bool {
  any late_removals.find(records, rows, _, now) returned found {
    found.is_empty()
      and is_the_export(rows)
      and Clock.now returned now
      and any report.open returned opened { opened.records == records }
  }
}

spec fn never_undo_each_other(changes: [Change]) -> Bool {
  every first in changes {
    every second in changes {
      every seat: Seat { not (first.enters(seat) and second.leaves(seat)) }
    }
  }
}

spec fn were_all_made(changes: [Change]) -> Bool {
  every change in changes { transfer.make(change) returned _ }
}

spec fn has_made_every_delivery() -> Bool {
  any waiting_marks.find returned deliveries { were_all_delivered(deliveries) }
}

spec fn were_all_delivered(deliveries: [Delivery]) -> Bool {
  every delivery in deliveries {
    any restore.deliver(made, _, _, _) returned delivered {
      made == delivery and delivered.failure is none
    }
  }
}

pub spec fn was_taken_out(seat: Seat) -> Bool {
  any transfer.make(change, _, _, _) returned _ { change.leaves(seat) }
}

spec fn has_saved_every_list() -> Bool {
  any lists.make returned made {
    every list in made { was_saved(list) }
  }
}

spec fn was_saved(list: lists.TeacherList) -> Bool {
  any Report.save_list(_, file_name, text) returned _ {
    file_name == list.file_name and text == list.text
  }
}
