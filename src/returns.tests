import ./fake_service { mark }
import ./report { Departure }
import ./sample_events { arrives, leaves }
import ./samples { section }

// Ann leaves alg-1, on condition of this version.
fn leaves_at(version: Text?) -> Event {
  :departure(departure) = leaves("alg-1", []) else panic("it's a departure")
  :departure(Departure { ..departure, version })
}

fn absences_in(events: [Event]) -> List<Absence> {
  absences(events.map(event => Record { at: Moment.epoch(), event })).values()
}

test "a departure is superseded by the next, unless the student arrived there in between" {
  found = absences_in([
    leaves_at("1"),
    arrives("bo", section("alg-1")),
    arrives("ann", section("alg-2")),
    leaves_at("2"),
    arrives("ann", section("alg-1")),
    leaves_at("3"),
  ])
  expect found.map(absence => (absence.has_later_arrival, absence.is_superseded))
    == [(false, false), (true, false), (true, true)]
}

test "an arrival that's dated too early doesn't count, even if it was saved later" {
  records = [
    Record { at: Moment.epoch() + 1h, event: leaves_at("1") },
    Record { at: Moment.epoch(), event: arrives("ann", section("alg-1")) },
  ]
  expect absences(records)[0].has_later_arrival
  expect not absences_among(records, at => at > Moment.epoch())[0].has_later_arrival
}

test "the open absence is the latest with a version, until the student is known to be back" {
  events: List<Event> = [leaves_at("1"), leaves_at("2"), leaves_at(none)]
  seat = absences_in(events)[0].seat()
  expect OpenAbsences(absences_in(events)).get(seat) is some(open) and open.version == "2"

  back = each(arrives("ann", section("alg-1")), Event.came_back(seat))
  expect OpenAbsences(absences_in(events + [back])).get(seat) is none
}

test "with no later arrival, only a new version and no marks show a return" {
  absence = absences_in([leaves_at("1")])[0]
  expect absence.has_come_back(Gradebook { marks: [], version: "2" })
  expect not absence.has_come_back(Gradebook { marks: [], version: "1" })
  expect not absence.has_come_back(Gradebook { marks: [mark("a1", "7")], version: "2" })
  expect not absences_in([leaves_at(none)])[0].has_come_back(Gradebook { marks: [], version: "2" })
}
