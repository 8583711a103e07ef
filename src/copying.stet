// Copies marks to a class, for a switch (transfer.stet) and for saved marks (restore.stet). Those
// two differ in how they match a mark, in what they do after a failure, and in what they call a
// mark that arrived.
import error
import ./classroom { Enrollment, Service }
import ./matching { Match }
import ./report { Outcome, SavedMark }
import ./school { Assignment, Mark, Seat, Section, enter_if_unmarked, mark_for }

// A mark with its old class and assignment, and the assignment that it has in the class it goes to.
pub data Candidate { from: Section, mark: Mark, assignment: Assignment?, target: Match }

// `class` is what the failure calls it.
pub fn read_class(seat: Seat, service: Service, class: LogLine = "the class") -> Enrollment {
  service.enrollment(seat) else fail error.other("{class} doesn't have the student")
}

// If two are for one assignment, the service refuses the second unless it has refused the first.
pub fn missing_copies(candidates: [Candidate], marks: [Mark]) -> List<Mark> {
  claim every mark in result {
    any candidate in candidates {
      candidate.target == :one(mark.assignment)
        and mark.score == candidate.mark.score
        and mark.comment == candidate.mark.comment
    }
  }

  candidates.filter_map(candidate => {
    :one(target) = candidate.target else return none
    if mark_for(target, marks) is not none { return none }
    Mark { ..candidate.mark, assignment: target }
  })
}

// Stops at the first failure, so that no mark goes ahead of its turn. Whatever the service says
// about a copy, it only counts once it has been read back.
pub fn send(copies: [Mark], seat: Seat, service: Service) {
  for mark in copies { service.offer_mark(seat, mark) }
}

// Adds what the class would get if the service took every copy.
pub fn foresee(candidates: [Candidate], edit marks: List<Mark>) {
  for mark in missing_copies(candidates, marks) { enter_if_unmarked(edit marks, mark) }
}

// Says what became of the mark, going by the `marks` that the class has now.
pub fn Candidate.judge(self, marks: [Mark], if_there: Outcome, if_missing: Outcome) -> SavedMark {
  outcome: Outcome = match @target {
    :nothing => :no_match
    :several => :several_matches
    :one(target) => match mark_for(target, marks) {
      none => if_missing
      some(found) if found == Mark { ..@mark, assignment: target } => if_there
      some(found) => :already_marked(found)
    }
  }

  SavedMark { mark: @mark, assignment: @assignment, outcome }
}
