// No run can call back a removal that an earlier one sent. So an export that puts the student back
// has to wait until that removal has happened, or is too old to.
import ./classroom { Service }
import ./export { Row }
import ./plan
import ./report { Record }
import ./school { Gradebook, Seat, Section, Student }

// A removal is sent this soon after its record, or not at all.
pub const time_to_send = 5m
const time_to_act = 5m  // API.md's limit
const length = time_to_send + time_to_act

pub data Wait { student: Student, section: Section, time_left: Duration }

// Call this before reading the rosters, or a removal could land in between and go unnoticed.
pub fn find(records: [Record], rows: [Row], service: Service, now: Moment) -> List<Wait> {
  // If there's no wait, no removal that's on its way can go against the export.
  claim if succeeds and result.is_empty() {
    every record in records { is_harmless(record, rows, now) }
  }

  listed = Set.of(rows.filter_map(row => Seat { student: try row.student, section: row.section }))
  var waits = Map<Seat, Wait>(), later_arrivals = Set<Seat>()
  for at, record in reverse records {
    // Until a wait is found, every record that has been looked at is harmless.
    invariant if waits.is_empty() {
      every done in records[at..] { is_harmless(done, rows, now) }
    }

    time_left = record.at + length - now
    if time_left <= 0s { continue }

    match record.event {
      :arrivals(_) | :came_back(_) => later_arrivals.extend(record.event.seats_entered())
      :departure(departure) => {
        seat = departure.seat()
        if not listed.has(seat) or waits.has(seat) { continue }
        current = service.enrollment(seat) else continue
        if has_come_back(departure.version, current.gradebook(), later_arrivals.has(seat)) {
          continue
        }

        waits[seat] = Wait { student: departure.student, section: departure.from, time_left }
      }
      :offer(_) | :outdated(_) => {}
    }
  }

  waits.values().reversed()
}

// Tells a student who was removed, and is in the class again, from one who never left. `version`
// is the one in the record of their departure.
pub fn has_come_back(version: Text?, current: Gradebook, has_later_arrival: Bool) -> Bool {
  if version is not none and version == current.version { return false }

  // A new version may only mean a new mark. But someone who is enrolled by hand starts with none.
  has_later_arrival or version is not none and current.marks.is_empty()
}

pub fn Wait.description(self) -> Text {
  minutes = @time_left.round_up(1m) / 1m
  "an earlier run may still remove {@student.label()} from {@section.label()}, "
    + "so wait {minutes.with_noun("minute", "minutes")}"
}

// ## Terms for the claims

// A removal is on condition of a version, which the service never uses again once it has changed.
pub spec fn is_harmless(record: Record, rows: [Row], now: Moment) -> Bool {
  if record.event is :departure(departure) {
    seat = Seat { student: departure.student.id, section: departure.from.id }
    not plan.is_listed(rows, seat.student, seat.section)
      or now >= record.at + 10m
      or Service.enrollment(seat: seat) returned none
      or any Service.enrollment returned some(found) {
        found.seat == seat and departure.version != found.version
      }
  }
}
