// What records can say of the students and sections in samples.tests. Every mark is for a quiz.
import ./fake_service { mark }
import ./report { Arrival, Departure, Event, Offer, OfferedMark, Outcome, SavedMark }
import ./samples { assignment, section, student }
import ./school { Mark, Section }

pub fn quiz(score: Str, comment: Str = "") -> Mark { mark("a1", score, comment) }

pub fn arrives(who: Str, class: Section) -> Event {
  :arrivals([Arrival { student: student(who), section: class, from: none }])
}

// Unless the marks are dropped, it's a switch to alg-2.
pub fn leaves(class: Str, marks: [Mark], outcome: Outcome = :dropped, who: Str = "ann") -> Event {
  :departure(Departure {
    student: student(who),
    from: section(class),
    to: if outcome is :dropped { none } else { section("alg-2") },
    marks: marks.map(given => saved(given, outcome)),
  })
}

// The marks are from alg-1.
pub fn offered_in(class: Str, marks: [Mark], outcome: Outcome, who: Str = "ann") -> Event {
  from = section("alg-1")
  offered = marks.map(given => OfferedMark { from, saved: saved(given, outcome) })
  :offer(Offer { student: student(who), to: section(class), marks: offered })
}

fn saved(given: Mark, outcome: Outcome) -> SavedMark {
  SavedMark { mark: given, assignment: assignment("a1", "Quiz"), outcome }
}
