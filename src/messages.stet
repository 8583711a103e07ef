// What a run tells its user: the exit code, its lines and its warnings.
import io
import printf
import ./export { Row }
import ./options { DropLimit }
import ./plan { Plan }
import ./school { District }

pub const exit_unfinished: u8 = 1
pub const exit_cannot_start: u8 = 2

// Names and ids are other people's text, so they mustn't control the terminal.
pub fn say(line: Str) { Console.print(printf.replace_control_chars(line)) }

pub fn warn(line: Str) {
  claim io.print_error called

  io.print_error("roster-transfer: {printf.replace_control_chars(line)}")
}

pub fn warn_of_exceptions(planned: Plan, district: District) {
  claim every row in planned.skipped { was_reported(row) }

  for row in planned.skipped { warn(plan.skip_warning(row, district)) }

  for seat in planned.put_off {
    warn(
      "{district.students[seat.student].label()} stays in {district.sections[seat.section].label()} "
        + "for now: they may be switching to a section that the service doesn't know"
    )
  }

  for section in planned.unmentioned {
    warn("section {section} isn't in the export, so nobody is dropped from it")
  }

  for unclear in planned.unclear {
    warn(
      "{unclear.student.label()} can't be moved: the export has them in more than one section of "
        + unclear.course
    )
  }
}

// Returns none if the plan is within the limit, and otherwise what to tell the user.
pub fn too_many_drops(planned: Plan, limit: DropLimit) -> Text? {
  drops = planned.changes.count(change => change.action is :drop(_))
  if drops <= limit { return none }
  noun = if drops == 1 { "drop" } else { "drops" }
  "the export calls for {drops} {noun}, and the limit is {limit}. "
    + "If it's complete, apply it with --max-drops {drops}"
}

// ## Terms for the claims

pub spec fn was_reported(row: Row) -> Bool {
  any plan.skip_warning(skipped, _) returned warning { skipped == row and warn(warning) called }
}
