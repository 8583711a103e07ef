import ./report { Arrival, Event, Offer, OfferedMark }
import ./samples { assignment, section, section_ids, student, student_ids }
import ./school { AssignmentId, Mark, SectionId }

fn quiz(score: Str, outcome: Outcome) -> SavedMark {
  mark = Mark { assignment: AssignmentId("q"), score }
  SavedMark { mark, assignment: assignment("q", "Quiz"), outcome }
}

fn leaves(class: Str, score: Str, outcome: Outcome = :dropped) -> Event {
  marks: List<SavedMark> = [quiz(score, outcome)]
  :departure(Departure { student: student("ann"), from: section(class), to: none, marks })
}

fn arrives(who: Str, class: Str) -> Event {
  :arrivals([Arrival { student: student(who), section: section(class), from: none }])
}

fn is_offered(score: Str, outcome: Outcome) -> Event {
  marks: List<OfferedMark> = [OfferedMark { from: section("alg-1"), saved: quiz(score, outcome) }]
  :offer(Offer { student: student("ann"), to: section("alg-2"), marks })
}

fn sample_district() -> District {
  District {
    students: Map.of(student_ids, id => (StudentId(id), student(id))),
    sections: Map.of(section_ids, id => (SectionId(id), section(id))),
    seats: Set(),
  }
}

// What waits for Ann, as "SCORE for CLASS", when she's in some classes and listed in some.
fn waiting_for(
  events: [Event],
  enrolled: Str = "alg-3",
  listed: Str = "alg-3",
  district: District = sample_district(),
) -> List<Text> {
  ann = StudentId("ann")
  records = events.map(event => Record { at: Moment.epoch(), event })
  rows = listed.words().map(class => Row { line: 2, student: ann, section: SectionId(class) })
  seats = Set.of(enrolled.words().map(class => Seat { student: ann, section: SectionId(class) }))
  find(records, rows, District { ..district, seats }).flat_map(delivery => {
    marks = delivery.batches.flat_map(batch => batch.marks)
    marks.map(saved => "{saved.mark.score} for {delivery.section.id}")
  })
}

test "a mark waits until it's in a class, or is passed over for the class's own" (
  outcome: Outcome,
) {
  has_stopped = outcome is :copied | :restored | :already_marked(_)
  expected: List<Text> = if has_stopped { [] } else { ["7 for alg-3"] }
  expect waiting_for([leaves("alg-1", "7", outcome)]) == expected
  expect waiting_for([leaves("alg-1", "7"), is_offered("7", outcome)]) == expected
}

test "a restored mark waits again if it's saved again" {
  drop = leaves("alg-1", "7")
  expect waiting_for([drop, arrives("ann", "alg-1"), is_offered("7", :restored), drop])
    == ["7 for alg-3"]
}

test "only the last departure counts, unless the student arrived there in between" {
  first = leaves("alg-1", "7")
  last = leaves("alg-1", "9")
  expect waiting_for([first, arrives("bo", "alg-1"), arrives("ann", "alg-2"), last])
    == ["9 for alg-3"]
  expect waiting_for([first, leaves("alg-1", "9", :copied)]) == []
  expect waiting_for([first, arrives("ann", "alg-1"), last]) == ["9 for alg-3", "7 for alg-3"]
  expect waiting_for([first, leaves("alg-2", "9")]) == ["9 for alg-3", "7 for alg-3"]
}

test "the present class is the student's only one in the course, and is in the export" {
  events = [leaves("alg-1", "7")]
  expect waiting_for(events, "alg-2 bio-1", "alg-2 alg-2 alg-3") == ["7 for alg-2"]
  expect waiting_for(events, "bio-1", "bio-1") == []
  expect waiting_for(events, "alg-2 alg-3", each("alg-2", "alg-2 alg-3")) == []
  expect waiting_for(events, "alg-2", each("alg-3", "")) == []
}

test "a mark from a section with a blank course only goes back there" {
  events = [leaves("chess", "3")]
  expect waiting_for(events, "homeroom", "homeroom") == []
  expect waiting_for(events, "homeroom chess", "homeroom chess") == ["3 for chess"]
}

test "nothing follows from a section that's no longer listed in its course" {
  var district = sample_district()
  _ = district.sections.swap_remove(SectionId("alg-1"))
  if each(false, true) {
    district.sections[SectionId("alg-1")] = Section { ..section("alg-1"), course: "bio" }
  }

  expect waiting_for([leaves("alg-1", "7")], "alg-3 bio-1", "alg-3 bio-1", district) == []
}
