// No run can call back a removal that an earlier one sent. So an export that puts the student back
// has to wait until that removal has happened, or is too old to.
import ./classroom { Service }
import ./export { Row }
import ./plan
import ./report { Record }
import ./returns
import ./school { Seat, Section, Student }

// A removal is sent this soon after its record, or not at all.
pub const time_to_send = 5m
const time_to_act = 5m  // API.md's limit
const length = time_to_send + time_to_act

pub data Wait { student: Student, section: Section, time_left: Duration }

// Call this before reading the rosters, or a removal could land in between and go unnoticed.
pub fn find(records: [Record], rows: [Row], service: Service, now: Moment) -> List<Wait> {
  // If there's no wait, no removal that's on its way can go against the export.
  claim if succeeds and result.is_empty() {
    every record in records { is_harmless(record, rows, now) }
  }

  listed = Set.of(rows.filter_map(row => Seat { student: try row.student, section: row.section }))

  // Older records are of no use here, and a term's arrivals are many.
  recent = returns.absences_among(records, at => at + length > now)
  var waits = Map<Seat, Wait>()
  for _, absence in recent {
    // Until a wait is found, every departure that has been looked at is harmless.
    invariant if waits.is_empty() {
      every position, record in records {
        if recent.has(position) and not _rest.has(position) { is_harmless(record, rows, now) }
      }
    }

    seat = absence.seat()
    if not listed.has(seat) or waits.has(seat) { continue }
    present = service.enrollment(seat) else continue
    if absence.has_come_back(present.gradebook()) { continue }

    time_left = absence.at + length - now
    waits[seat] = Wait { student: absence.student, section: absence.section, time_left }
  }

  waits.values().reversed()
}

pub fn Wait.description(self) -> Text {
  minutes = @time_left.round_up(1m) / 1m
  "an earlier run may still remove {@student.label()} from {@section.label()}, "
    + "so wait {minutes.with_noun("minute", "minutes")}"
}

// ## Terms for the claims

// A removal is on condition of a version, which the service never uses again once it has changed.
pub spec fn is_harmless(record: Record, rows: [Row], now: Moment) -> Bool {
  if record.event is :departure(departure) {
    seat = Seat { student: departure.student.id, section: departure.from.id }
    not plan.is_listed(rows, seat.student, seat.section)
      or now >= record.at + 10m
      or Service.enrollment(seat: seat) returned none
      or any Service.enrollment returned some(found) {
        found.seat == seat and departure.version != found.version
      }
  }
}
