// roster-transfer plan EXPORT [--report FOLDER] [--skip-unknown]
// roster-transfer apply EXPORT --report FOLDER [--max-drops N] [--skip-unknown]
//
// CLASSROOM_URL says where the classroom service is, and CLASSROOM_TOKEN is its token.
import cli
import io
import web
import ./apply { apply }
import ./classroom { Service }
import ./export { Row }
import ./lists
import ./messages { exit_cannot_start, warn, was_reported }
import ./options { Command, Options }
import ./plan
import ./preview { preview }
import ./report { Record, Report }
import ./restore
import ./school { Seat }
import ./startup { is_the_export }
import ./transfer
import ./waiting_marks

fn main() -> u8 {
  // The exit code is only 0 if `apply` says so.
  claim if apply called and result == 0 { apply returned 0 }

  // Every skipped row is reported, and a run that skipped one never exits with 0.
  claim after plan.make(_, _, _) returned planned {
    every row in planned.skipped { was_reported(row) }
  }

  claim if result == 0 {
    every plan.make returned planned { planned.skipped.is_empty() }
  }

  options = cli.read<Options>("roster-transfer") catch e { return cli.report(e) }
  run(options.command) catch e {
    warn(e.message)
    warn("nothing was changed")
    exit_cannot_start
  }
}

fn run(command: Command) -> u8 {
  match command {
    :plan(export_file, options) =>
      preview(export_file.path(), options.report?.path(), options.skip_unknown)
    :apply(export_file, options) =>
      apply(export_file.path(), options.report.path(), options.max_drops, options.skip_unknown)
  }
}

// ## The whole program's claims
// These hold whichever code makes the call. Stet requires them to be in this file.

// Only transfer.make and restore.deliver change the classrooms, so their claims cover the whole
// program.
claim never uses Service.enroll except [transfer.make]
claim never uses Service.remove except [transfer.make]
claim never uses Service.offer_mark except [transfer.make, restore.deliver]

// Every change that's made is in the plan, and the plan is for the export that was read.
claim before transfer.make(change, _, _, _) {
  any plan.make(rows, district, _) returned planned {
    planned.changes.has(change)
      and is_the_export(rows)
      and any Service.district returned read_district { identical(read_district, district) }
  }
}

// Saved marks are only offered as waiting_marks.find says, from all the folder's records and this
// export.
claim before restore.deliver(delivery, _, _, _) {
  any waiting_marks.find(records, rows, _) returned deliveries {
    deliveries.has(delivery)
      and is_the_export(rows)
      and any report.open returned opened { opened.records.is_prefix_of(records) }
  }
}

// Nobody is removed from a section that the export puts them in.
claim before Service.remove(_, seen) {
  any export.parse returned rows {
    is_the_export(rows) and not plan.is_listed(rows, seen.seat.student, seen.seat.section)
  }
}

// A run never drops more than its limit. Above that, it changes no class and saves no record.
claim before transfer.make(_, _, _, _) { is_within_drop_limit() }
claim before restore.deliver(_, _, _, _) { is_within_drop_limit() }
claim before Report.save(_, _) { is_within_drop_limit() }

// Unless the command line says to skip them, unknown ids change no class and save no record.
claim before transfer.make(_, _, _, _) { has_only_skipped_on_request() }
claim before restore.deliver(_, _, _, _) { has_only_skipped_on_request() }
claim before Report.save(_, _) { has_only_skipped_on_request() }

// No change is sent for a student or a section that the service doesn't list. Marks only go to
// the seat of a change or a delivery, as those two functions claim.
claim before transfer.make(change, _, _, _) {
  any Service.district returned district { plan.is_among_known(change, district) }
}

claim before restore.deliver(delivery, _, _, _) { is_known_to_service(delivery.seat()) }
claim before Service.enroll(_, seat) { is_known_to_service(seat) }
claim before Service.remove(_, seen) { is_known_to_service(seen.seat) }

// Nobody is enrolled until their arrival has been saved, so any later run can tell their teacher.
claim before Service.enroll(_, seat) {
  any Report.save(_, event) returned _ {
    event is :arrivals(arrivals) and any arrival in arrivals {
      arrival.student.id == seat.student and arrival.section.id == seat.section
    }
  }
}

// The lists are made from the records of this run and all earlier ones. They count as present
// everyone who was enrolled, now or earlier, unless a change has taken them out.
claim before lists.make(records, seats) {
  has_every_record(records)
    and every Service.enroll(_, seat) returned _ { seats.has(seat) }
    and any Service.district returned district {
      every seat in district.seats { seats.has(seat) or apply.was_taken_out(seat) }
    }
}

// Nothing is written or changed unless the command line says `apply`.
claim never uses network except [web.Client.get_json, apply]
claim never uses files except [files.read, apply]

claim before apply(_, _, _, _) {
  any cli.read<Options>(_, _, _, _, _) returned options { options.command is :apply(_, _) }
}

claim never uses network except [
  web.Client.get,
  web.Client.get_json,
  Service.enroll,
  Service.offer_mark,
  Service.remove,
]

// No file is removed, and none is replaced but a teacher's list.
claim never uses files except [
  files.read,
  io.make_private_folders,
  io.lock,
  io.save_new,
  Report.save_list,
]

// ## Terms for the claims

// The run has made one plan, and it has no more drops than the command line allows.
spec fn is_within_drop_limit() -> Bool {
  plan.make.calls.size == 1 and any plan.make returned planned {
    any cli.read<Options>(_, _, _, _, _) returned options {
      options.command is :apply(_, given)
        and planned.changes.count(change => change.action is :drop(_)) <= given.max_drops
    }
  }
}

spec fn has_only_skipped_on_request() -> Bool {
  any plan.make(rows, district, _) returned _ {
    is_the_export(rows)
      and any Service.district returned read_district { identical(read_district, district) }
      and (every row in rows { plan.is_known(row, district) }
        or any cli.read<Options>(_, _, _, _, _) returned options {
          options.command is :apply(_, given) and given.skip_unknown
        })
  }
}

spec fn is_known_to_service(seat: Seat) -> Bool {
  any Service.district returned district {
    district.students.has(seat.student) and district.sections.has(seat.section)
  }
}

spec fn has_every_record(records: [Record]) -> Bool {
  any report.open returned opened { report.keeps_records(opened.records, records) }
}
