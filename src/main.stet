// roster-transfer plan EXPORT [--report FOLDER] [--skip-unknown]
// roster-transfer apply EXPORT --report FOLDER [--max-drops N] [--skip-unknown]
//
// CLASSROOM_URL says where the classroom service is, and CLASSROOM_TOKEN is its token.
import cli
import error
import io
import web
import ./classroom { Service }
import ./export { Row }
import ./forecast
import ./lists
import ./messages {
  exit_cannot_start, exit_unfinished, say, too_many_drops, warn, warn_of_exceptions, was_reported,
}
import ./options { Command, DropLimit, Options, usual_max_drops }
import ./plan { Change, Plan }
import ./report { Record, Report }
import ./restore
import ./returns
import ./school { District, Seat }
import ./transfer
import ./waiting_marks { Delivery, Notices }
import ./late_removals

// The run ended before it changed anything.
type CannotStart { message: Text }

// Only transfer.make and restore.deliver change the classrooms, so their claims cover the whole
// program.
claim never uses Service.enroll except [transfer.make]
claim never uses Service.remove except [transfer.make]
claim never uses Service.offer_mark except [transfer.make, restore.deliver]

// Every change that's made is in the plan, and the plan is for the export that was read.
claim before transfer.make(change, _, _, _) {
  any plan.make(rows, district, _) returned planned {
    planned.changes.has(change)
      and is_the_export(rows)
      and any Service.district returned read_district { identical(read_district, district) }
  }
}

// Saved marks are only offered as waiting_marks.find says, from all the folder's records and this
// export.
claim before restore.deliver(delivery, _, _, _) {
  any waiting_marks.find(records, rows, _) returned deliveries {
    deliveries.has(delivery)
      and is_the_export(rows)
      and any report.open returned opened { opened.records.is_prefix_of(records) }
  }
}

// Nobody is removed from a section that the export puts them in.
claim before Service.remove(_, seen) {
  any export.parse returned rows {
    is_the_export(rows) and not plan.is_listed(rows, seen.seat.student, seen.seat.section)
  }
}

// A run never drops more than its limit. Above that, it changes no class and saves no record.
claim before transfer.make(_, _, _, _) { is_within_drop_limit() }
claim before restore.deliver(_, _, _, _) { is_within_drop_limit() }
claim before Report.save(_, _) { is_within_drop_limit() }

// Unless the command line says to skip them, unknown ids change no class and save no record.
claim before transfer.make(_, _, _, _) { has_only_skipped_on_request() }
claim before restore.deliver(_, _, _, _) { has_only_skipped_on_request() }
claim before Report.save(_, _) { has_only_skipped_on_request() }

// No change is sent for a student or a section that the service doesn't list. Marks only go to
// the seat of a change or a delivery, as those two functions claim.
claim before transfer.make(change, _, _, _) {
  any Service.district returned district { plan.is_among_known(change, district) }
}

claim before restore.deliver(delivery, _, _, _) { is_known_to_service(delivery.seat()) }
claim before Service.enroll(_, seat) { is_known_to_service(seat) }
claim before Service.remove(_, seen) { is_known_to_service(seen.seat) }

// Nobody is enrolled until their arrival has been saved, so any later run can tell their teacher.
claim before Service.enroll(_, seat) {
  any Report.save(_, event) returned _ {
    event is :arrivals(arrivals) and any arrival in arrivals {
      arrival.student.id == seat.student and arrival.section.id == seat.section
    }
  }
}

// The lists are made from the records of this run and all earlier ones. They count as present
// everyone who was enrolled, now or earlier, unless a change has taken them out.
claim before lists.make(records, seats) {
  has_every_record(records)
    and every Service.enroll(_, seat) returned _ { seats.has(seat) }
    and any Service.district returned district {
      every seat in district.seats { seats.has(seat) or was_taken_out(seat) }
    }
}

// Nothing is written or changed unless the command line says `apply`.
claim never uses network except [web.Client.get_json, apply]
claim never uses files except [files.read, apply]

claim before apply(_, _, _, _) {
  any cli.read<Options>(_, _, _, _, _) returned options { options.command is :apply(_, _) }
}

claim never uses network except [
  web.Client.get,
  web.Client.get_json,
  Service.enroll,
  Service.offer_mark,
  Service.remove,
]

// No file is removed, and none is replaced but a teacher's list.
claim never uses files except [
  files.read,
  io.make_private_folders,
  io.lock,
  io.save_new,
  Report.save_list,
]

fn start(export_file: Path) -> (Service, List<Row>) {
  claim before export.parse(contents) {
    any io.read(path, _) returned bytes {
      path.display() == export_file.display() and bytes == contents
    }
  }

  service = classroom.connect() catch e { fail CannotStart { message: "{e}" } }
  rows = export.parse(io.read(export_file)) catch e {
    fail CannotStart { message: "can't read the export: {e}" }
  }

  (service, rows)
}

fn unreadable(e: error.Error) -> CannotStart {
  CannotStart { message: "can't read the classrooms: {e.operator_message()}" }
}

fn compare(service: Service, rows: [Row], may_skip: Bool) -> (District, Plan) {
  district = service.district() catch e { fail unreadable(e) }
  planned = plan.make(rows, district, may_skip) catch unknown {
    for complaint in unknown.complaints { warn(complaint) }
    advice = if may_skip { "" } else { ". To skip those rows, use --skip-unknown" }
    fail CannotStart { message: "the export has ids that the service doesn't know{advice}" }
  }

  warn_of_exceptions(planned, district)
  (district, planned)
}

fn preview(export_file: Path, folder: Path?, may_skip: Bool) -> u8 {
  // A preview only reads.
  claim never uses network except [web.Client.get_json]
  claim never uses files except [files.read]

  records = if folder is some(path) { read_report(path) } else { [] }
  (service, rows) = start(export_file)
  (district, planned) = compare(service, rows, may_skip)
  restorations = forecast.saved_marks(records, rows, district, planned.changes, service) catch e {
    fail unreadable(e)
  }

  for change in planned.changes { say(change.description()) }
  for line in restorations { say(line) }
  say("{planned.changes.size.with_noun("change", "changes")} to make.")
  if too_many_drops(planned, usual_max_drops) is some(message) { warn(message) }
  if planned.is_complete() { 0 } else { exit_unfinished }
}

fn read_report(folder: Path) -> List<Record> {
  report.read_only(folder) catch e {
    fail CannotStart { message: "can't read the report folder {folder.display()}: {e}" }
  }
}

// Returns the plan if it's safe to make, and otherwise gives every reason why it isn't.
fn accept(
  export_file: Path,
  records: [Record],
  max_drops: DropLimit,
  may_skip: Bool,
) -> (Service, List<Row>, District, Plan) {
  (service, rows) = start(export_file)
  pending = late_removals.find(records, rows, service, Clock.now()) catch e { fail unreadable(e) }
  (district, planned) = compare(service, rows, may_skip)

  var reasons = pending.map(wait => wait.description())
  if too_many_drops(planned, max_drops) is some(message) { reasons.push(message) }
  if reasons.is_empty() { return (service, rows, district, planned) }

  for reason in reasons { warn(reason) }
  fail CannotStart { message: "the export was refused" }
}

fn apply(export_file: Path, folder: Path, max_drops: DropLimit, may_skip: Bool) -> u8 {
  // Unless it gives up before any change, it makes the lists last, whatever else has failed.
  claim if succeeds {
    lists.make called
  } else {
    transfer.make never called and restore.deliver never called
  }

  claim before transfer.make(_, _, _, _) { not lists.make called }
  claim before restore.deliver(_, _, _, _) { not lists.make called }

  // It only exits with 0 if it has made every change, offered the saved marks and saved every list.
  claim if succeeds and result == 0 {
    has_saved_every_list() and has_made_every_delivery() and any plan.make returned made_plan {
      made_plan.unclear.is_empty() and were_all_made(made_plan.changes)
    }
  }

  // It only accepts an export that no earlier removal can go against. It makes sure of that before
  // it reads the rosters, and before it changes or saves anything.
  claim if succeeds { has_nothing_to_wait_for() }
  claim before Service.district(_) { late_removals.find returned _ }
  claim before transfer.make(_, _, _, _) { has_nothing_to_wait_for() }
  claim before restore.deliver(_, _, _, _) { has_nothing_to_wait_for() }
  claim before Report.save(_, _) { has_nothing_to_wait_for() }

  // This comes first, so that no other run on this folder can make the plan stale.
  var saved = report.open(folder) catch e {
    fail CannotStart { message: "can't use the report folder: {e}" }
  }

  (service, rows, first_read, planned) = accept(export_file, saved.records, max_drops, may_skip)
  transfer.announce(planned.changes, edit saved) catch e {
    fail CannotStart { message: "can't write to the report folder: {e}" }
  }

  var district = first_read
  Progress { made, is_service_up } =
    make_changes(planned.changes, service, edit saved, edit district.seats)
  are_marks_offered = is_service_up
    and offer_saved_marks(waiting_marks.find(saved.records, rows, district), service, edit saved)

  say("Made {made} of {planned.changes.size.with_noun("change", "changes")}.")
  are_lists_saved = save_lists(saved, district.seats)
  are_changes_made = made == planned.changes.size and planned.is_complete()
  if are_changes_made and are_marks_offered and are_lists_saved { 0 } else { exit_unfinished }
}

data Progress { made: Int, is_service_up: Bool }

// Keeps `seats` up to date.
fn make_changes(
  changes: [Change],
  service: Service,
  edit saved: Report,
  edit seats: Set<Seat>,
) -> Progress {
  claim if result.made == changes.size { were_all_made(changes) }
  claim transfer.keeps_records(old saved.records, saved.records)
  claim every seat in old seats { seats.has(seat) or was_taken_out(seat) }
  claim every Service.enroll(_, seat) returned _ { seats.has(seat) }

  absences = waiting_marks.open_absences(saved.records)
  var made = 0
  for at, change in changes {
    invariant made <= at and if made == at { were_all_made(changes[..at]) }
    invariant transfer.keeps_records(old saved.records, saved.records)
    invariant every seat in old seats { seats.has(seat) or was_taken_out(seat) }
    invariant every Service.enroll(_, seat) returned _ {
      seats.has(seat) and any other in changes { other.enters(seat) }
    }

    description = change.description()
    ending = attempt(:changes, description, service, () => {
      returns.record_before(change, absences, service, edit saved)
      transfer.make(change, service, edit saved, edit seats)
    })

    match ending {
      :done => {
        say(description)
        made += 1
      }
      :failed => {}
      :service_down => return Progress { made, is_service_up: false }
    }
  }

  Progress { made, is_service_up: true }
}

// Returns whether every one was offered, and what became of it was saved.
fn offer_saved_marks(deliveries: [Delivery], service: Service, edit saved: Report) -> Bool {
  claim if result { were_all_delivered(deliveries) }
  claim transfer.keeps_records(old saved.records, saved.records)

  notices = Notices(saved.records)
  var are_all_offered = true
  for delivery in deliveries {
    whose = "{delivery.student.label()} in {delivery.section.label()}"
    ending = attempt(:saved_marks, "the saved marks of {whose}", service, () => {
      delivered = restore.deliver(delivery, notices, service, edit saved)
      if delivered.restored > 0 { say(restore.description(delivery, delivered.restored)) }
      if delivered.failure is some(e) { fail e }
    })

    match ending {
      :done => {}
      :failed => are_all_offered = false
      :service_down => return false
    }
  }

  are_all_offered
}

table Stage   | noun: Str     | disk_trouble: Str {
  changes     | "changes"     | "can't save the marks"
  saved_marks | "saved marks" | "can't write to the report folder"
}

type Ending = done | failed | service_down

// Does one student's part of a stage. If that fails, it says why, and finds out whether the others
// are worth trying.
fn attempt(
  stage: Stage,
  what: Str,
  service: Service,
  work: fn() fails error.Error | io.Error,
) -> Ending {
  work() catch e {
    reason = match e {
      error.Error(from_service) => from_service.operator_message()
      io.Error(from_disk) => "{stage.disk_trouble}: {from_disk}"
    }

    warn("not finished: {what}: {reason}")
    if service.is_available() { return :failed }
    warn("the service isn't available, so the other {stage.noun} are left for the next run")
    return :service_down
  }

  :done
}

// Returns whether every teacher's list was saved.
fn save_lists(saved: Report, seats: Set<Seat>) -> Bool {
  claim if result { has_saved_every_list() }

  var are_all_saved = true
  made = lists.make(saved.records, seats)
  for at, list in made {
    invariant if are_all_saved {
      every done in made[..at] { was_saved(done) }
    }

    saved.save_list(list.file_name, list.text) catch e {
      warn("can't save a teacher's list: {e}")
      are_all_saved = false
    }
  }

  are_all_saved
}

fn main() -> u8 {
  // The exit code is only 0 if `apply` says so.
  claim if apply called and result == 0 { apply returned 0 }

  // Every skipped row is reported, and a run that skipped one never exits with 0.
  claim after plan.make(_, _, _) returned planned {
    every row in planned.skipped { was_reported(row) }
  }

  claim if result == 0 {
    every plan.make returned planned { planned.skipped.is_empty() }
  }

  options = cli.read<Options>("roster-transfer") catch e { return cli.report(e) }
  run(options.command) catch e {
    warn(e.message)
    warn("nothing was changed")
    exit_cannot_start
  }
}

fn run(command: Command) -> u8 {
  match command {
    :plan(export_file, options) =>
      preview(export_file.path(), options.report?.path(), options.skip_unknown)
    :apply(export_file, options) =>
      apply(export_file.path(), options.report.path(), options.max_drops, options.skip_unknown)
  }
}

// ## Terms for the claims

// The run has read one export, and these are all of its rows.
spec fn is_the_export(rows: [Row]) -> Bool {
  export.parse.calls.size == 1 and any export.parse returned parsed { parsed == rows }
}

// The run has made one plan, and it has no more drops than the command line allows.
spec fn is_within_drop_limit() -> Bool {
  plan.make.calls.size == 1 and any plan.make returned planned {
    any cli.read<Options>(_, _, _, _, _) returned options {
      options.command is :apply(_, given)
        and planned.changes.count(change => change.action is :drop(_)) <= given.max_drops
    }
  }
}

spec fn has_only_skipped_on_request() -> Bool {
  any plan.make(rows, district, _) returned _ {
    is_the_export(rows)
      and any Service.district returned read_district { identical(read_district, district) }
      and (every row in rows { plan.is_known(row, district) }
        or any cli.read<Options>(_, _, _, _, _) returned options {
          options.command is :apply(_, given) and given.skip_unknown
        })
  }
}

spec fn is_known_to_service(seat: Seat) -> Bool {
  any Service.district returned district {
    district.students.has(seat.student) and district.sections.has(seat.section)
  }
}

spec fn has_nothing_to_wait_for() -> Bool {
  any late_removals.find(records, rows, _, now) returned found {
    found.is_empty()
      and is_the_export(rows)
      and Clock.now returned now
      and any report.open returned opened { opened.records == records }
  }
}

spec fn were_all_made(changes: [Change]) -> Bool {
  every change in changes { transfer.make(change) returned _ }
}

spec fn has_made_every_delivery() -> Bool {
  any waiting_marks.find returned deliveries { were_all_delivered(deliveries) }
}

spec fn were_all_delivered(deliveries: [Delivery]) -> Bool {
  every delivery in deliveries {
    any restore.deliver(made, _, _, _) returned delivered {
      made == delivery and delivered.failure is none
    }
  }
}

spec fn has_every_record(records: [Record]) -> Bool {
  any report.open returned opened { transfer.keeps_records(opened.records, records) }
}

spec fn was_taken_out(seat: Seat) -> Bool {
  any transfer.make(change, _, _, _) returned _ { change.leaves(seat) }
}

spec fn has_saved_every_list() -> Bool {
  any lists.make returned made {
    every list in made { was_saved(list) }
  }
}

spec fn was_saved(list: lists.TeacherList) -> Bool {
  any Report.save_list(_, file_name, text) returned _ {
    file_name == list.file_name and text == list.text
  }
}
