import ./report { Event }
import ./sample_events { arrives, leaves, offered_in, quiz }
import ./samples { sample_district, section }

// What waits for Ann, as "SCORE for CLASS", when she's in some classes and listed in some.
fn waiting_for(
  events: [Event],
  enrolled: Str = "alg-3",
  listed: Str = "alg-3",
  district: District = sample_district(),
) -> List<Text> {
  ann = StudentId("ann")
  records = events.map(event => Record { at: Moment.epoch(), event })
  rows = listed.words().map(class => Row { line: 2, student: ann, section: SectionId(class) })
  seats = Set.of(enrolled.words().map(class => Seat { student: ann, section: SectionId(class) }))
  find(records, rows, District { ..district, seats }).flat_map(delivery => {
    marks = delivery.batches.flat_map(batch => batch.marks)
    marks.map(saved => "{saved.mark.score} for {delivery.section.id}")
  })
}

test "a mark waits until it's in a class, or is passed over for the class's own" (
  outcome: Outcome,
) {
  has_stopped = outcome is :copied | :restored | :already_marked(_)
  expected: List<Text> = if has_stopped { [] } else { ["7 for alg-3"] }
  expect waiting_for([leaves("alg-1", [quiz("7")], outcome)]) == expected
  expect waiting_for([leaves("alg-1", [quiz("7")]), offered_in("alg-2", [quiz("7")], outcome)])
    == expected
}

test "a restored mark waits again if it's saved again" {
  drop = leaves("alg-1", [quiz("7")])
  expect waiting_for([
    drop,
    arrives("ann", section("alg-1")),
    offered_in("alg-2", [quiz("7")], :restored),
    drop,
  ]) == ["7 for alg-3"]
}

test "only the last departure counts, unless the student arrived there in between" {
  first = leaves("alg-1", [quiz("7")])
  last = leaves("alg-1", [quiz("9")])
  expect waiting_for([
    first,
    arrives("bo", section("alg-1")),
    arrives("ann", section("alg-2")),
    last,
  ]) == ["9 for alg-3"]
  expect waiting_for([first, leaves("alg-1", [quiz("9")], :copied)]) == []
  expect waiting_for([first, arrives("ann", section("alg-1")), last])
    == ["9 for alg-3", "7 for alg-3"]
  expect waiting_for([first, leaves("alg-2", [quiz("9")])]) == ["9 for alg-3", "7 for alg-3"]
}

test "the present class is the student's only one in the course, and is in the export" {
  events = [leaves("alg-1", [quiz("7")])]
  expect waiting_for(events, "alg-2 bio-1", "alg-2 alg-2 alg-3") == ["7 for alg-2"]
  expect waiting_for(events, "bio-1", "bio-1") == []
  expect waiting_for(events, "alg-2 alg-3", each("alg-2", "alg-2 alg-3")) == []
  expect waiting_for(events, "alg-2", each("alg-3", "")) == []
}

test "a mark from a section with a blank course only goes back there" {
  events = [leaves("chess", [quiz("3")])]
  expect waiting_for(events, "homeroom", "homeroom") == []
  expect waiting_for(events, "homeroom chess", "homeroom chess") == ["3 for chess"]
}

test "nothing follows from a section that's no longer listed in its course" {
  var district = sample_district()
  _ = district.sections.swap_remove(SectionId("alg-1"))
  if each(false, true) {
    district.sections[SectionId("alg-1")] = Section { ..section("alg-1"), course: "bio" }
  }

  expect waiting_for([leaves("alg-1", [quiz("7")])], "alg-3 bio-1", "alg-3 bio-1", district) == []
}
