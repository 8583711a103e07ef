// `roster-transfer plan`, which shows what would change, and changes nothing.
import web
import ./forecast
import ./messages { exit_unfinished, say, too_many_drops, warn }
import ./options { usual_max_drops }
import ./report { Record }
import ./startup { CannotStart, compare, start, unreadable }

pub fn preview(export_file: Path, folder: Path?, may_skip: Bool) -> u8 {
  // A preview only reads.
  claim never uses network except [web.Client.get_json]
  claim never uses files except [files.read]

  records = if folder is some(path) { read_report(path) } else { [] }
  (service, rows) = start(export_file)
  (district, planned) = compare(service, rows, may_skip)
  restorations = forecast.saved_marks(records, rows, district, planned.changes, service) catch e {
    fail unreadable(e)
  }

  for change in planned.changes { say(change.description()) }
  for line in restorations { say(line) }
  say("{planned.changes.size.with_noun("change", "changes")} to make.")
  if too_many_drops(planned, usual_max_drops) is some(message) { warn(message) }
  if planned.is_complete() { 0 } else { exit_unfinished }
}

fn read_report(folder: Path) -> List<Record> {
  report.read_only(folder) catch e {
    fail CannotStart { message: "can't read the report folder {folder.display()}: {e}" }
  }
}
