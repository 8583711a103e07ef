// Offers waiting marks to a student's present class, and records what becomes of them. It can stop
// at any point, and be finished by a later run.
import error
import ./classroom { Service }
import ./matching { Match }
import ./report { MarkId, Offer, OfferedMark, Outcome, Report, SavedMark }
import ./school { Assignment, Gradebook, Mark, Seat, Section, enter_if_unmarked, mark_for }
import ./waiting { Batch, Delivery, Notices }
import ./waits

// A waiting mark, and the assignment that it has in the present class.
data Candidate { from: Section, saved: SavedMark, target: Match }

// Sets `restored` to the number of marks that it has recorded as restored, even if it then fails.
pub fn deliver(
  delivery: Delivery,
  notices: Notices,
  service: Service,
  edit saved: Report,
  edit restored: Int,
) {
  seat = delivery.seat()
  present = read_gradebook(seat, service)

  // Once they have a mark, nothing else would tell them from a student who never left.
  if waits.has_come_back(delivery.left_at_version, present, has_later_arrival: false) {
    saved.save(:came_back(seat))
  }

  candidates = match_marks(delivery, present, service)
  copies = missing_copies(candidates, present.marks)
  failure = send(copies, seat, service)

  // Only what's read back counts, whatever the service said about each copy. That's recorded even
  // after a failure, or one that kept happening would leave the teacher untold.
  if_missing: Outcome = if failure is none { :not_accepted } else { :failed }
  seen = if copies.is_empty() { present } else { read_gradebook(seat, service) }
  marks = candidates.map(candidate => OfferedMark {
    from: candidate.from,
    saved: SavedMark { ..candidate.saved, outcome: candidate.outcome(seen.marks, if_missing) },
  })

  news = notices.news_in(Offer { student: delivery.student, to: delivery.section, marks })
  if not news.marks.is_empty() { saved.save(:offer(news)) }
  restored = news.marks.count(offered => offered.saved.outcome is :restored)
  if failure is some(e) { fail e }
}

// Stops at the first failure and returns it, so that no mark goes ahead of its turn.
fn send(copies: [Mark], seat: Seat, service: Service) -> error.Error? {
  for mark in copies {
    service.offer_mark(seat, mark) catch e { return e }
  }

  none
}

// Returns how many marks `deliver` would restore, if the service took every copy.
pub fn foresee(delivery: Delivery, present: Gradebook, service: Service) -> Int {
  candidates = match_marks(delivery, present, service)
  var marks = copy present.marks
  for mark in missing_copies(candidates, present.marks) { enter_if_unmarked(edit marks, mark) }
  candidates.count(candidate => candidate.outcome(marks, if_missing: :not_accepted) is :restored)
}

pub fn read_gradebook(seat: Seat, service: Service) -> Gradebook {
  found = service.enrollment(seat) else fail error.other("the class doesn't have the student")
  found.gradebook()
}

// They're in the order in which to offer them.
fn match_marks(delivery: Delivery, present: Gradebook, service: Service) -> List<Candidate> {
  batches = delivery.batches.filter(batch => {
    batch.departure.from.id != delivery.section.id
      or waits.has_come_back(batch.departure.version, present, batch.has_later_arrival)
  })

  if batches.is_empty() { return [] }

  new_class = service.assignments(delivery.section.id)
  var candidates = List<Candidate>(), taken = Set<MarkId>()
  for batch in batches {
    for candidate in match_batch(batch, delivery.section, new_class, service) {
      if taken.add(batch.departure.id_of(candidate.saved)) { candidates.push(candidate) }
    }
  }

  candidates
}

fn match_batch(
  batch: Batch,
  to: Section,
  new_class: [Assignment],
  service: Service,
) -> List<Candidate> {
  from = batch.departure.from
  is_same_class = from.id == to.id
  old_class = if is_same_class { copy new_class } else { service.assignments(from.id) }
  saved_with = batch.departure.marks.filter_map(saved => saved.assignment)
  candidates = batch.marks.map(saved => {
    source = saved.assignment else return Candidate { from, saved, target: :nothing }
    target = matching.find_for_saved(source, saved_with, old_class, new_class, is_same_class)
    Candidate { from, saved, target }
  })

  // An assignment's own mark goes before one that only has its title.
  candidates.sorted_by(it => is_same_class and it.target != :one(it.saved.mark.assignment))
}

// If two are for one assignment, the service refuses the second unless it has refused the first.
fn missing_copies(candidates: [Candidate], marks: [Mark]) -> List<Mark> {
  candidates.filter_map(candidate => {
    :one(target) = candidate.target else return none
    if mark_for(target, marks) is not none { return none }
    Mark { ..candidate.saved.mark, assignment: target }
  })
}

fn Candidate.outcome(self, marks: [Mark], if_missing: Outcome) -> Outcome {
  match @target {
    :nothing => :no_match
    :several => :several_matches
    :one(target) => {
      found = mark_for(target, marks) else return if_missing
      is_the_same = found == Mark { ..@saved.mark, assignment: target }
      if is_the_same { :restored } else { :already_marked(found) }
    }
  }
}

pub fn description(delivery: Delivery, restored: Int) -> Text {
  "{delivery.student.label()} gets {restored.with_noun("saved mark", "saved marks")} "
    + "in {delivery.section.label()}"
}
