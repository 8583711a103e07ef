// The steps that `plan` and `apply` both begin with. None of them changes anything.
import error
import io
import ./classroom { Service }
import ./export { Row }
import ./messages { warn, warn_of_exceptions }
import ./plan { Plan }
import ./school { District }

// The run ended before it changed anything.
pub data CannotStart { message: Text }

pub fn start(export_file: Path) -> (Service, List<Row>) {
  claim before export.parse(contents) {
    any io.read(path, _) returned bytes {
      path.display() == export_file.display() and bytes == contents
    }
  }

  service = classroom.connect() catch e { fail CannotStart { message: "{e}" } }
  rows = export.parse(io.read(export_file)) catch e {
    fail CannotStart { message: "can't read the export: {e}" }
  }

  (service, rows)
}

pub fn unreadable(e: error.Error) -> CannotStart {
  CannotStart { message: "can't read the classrooms: {e.operator_message()}" }
}

pub fn compare(service: Service, rows: [Row], may_skip: Bool) -> (District, Plan) {
  district = service.district() catch e { fail unreadable(e) }
  planned = plan.make(rows, district, may_skip) catch unknown {
    for complaint in unknown.complaints { warn(complaint) }
    advice = if may_skip { "" } else { ". To skip those rows, use --skip-unknown" }
    fail CannotStart { message: "the export has ids that the service doesn't know{advice}" }
  }

  warn_of_exceptions(planned, district)
  (district, planned)
}

// ## Terms for the claims

// The run has read one export, and these are all of its rows.
pub spec fn is_the_export(rows: [Row]) -> Bool {
  export.parse.calls.size == 1 and any export.parse returned parsed { parsed == rows }
}
