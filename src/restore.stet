// Offers waiting marks to a student's present class, and records what becomes of them. It can stop
// at any point, and be finished by a later run.
import error
import ./classroom { Service }
import ./copying { Candidate }
import ./matching
import ./report { Departure, MarkId, Offer, OfferedMark, Outcome, Report, SavedMark }
import ./returns
import ./school { Assignment, AssignmentId, Gradebook, Mark, Seat, Section }
import ./waiting_marks { Batch, Delivery, Notices }

// How many marks were recorded as restored, and the failure of the service that cut that short.
pub data Delivered { restored: Int, failure: error.Error? }

// What became of each mark, and the failure of the service that cut that short.
data Attempt { marks: List<OfferedMark>, failure: error.Error? }

// It only fails if the report folder does.
pub fn deliver(
  delivery: Delivery,
  notices: Notices,
  service: Service,
  edit saved: Report,
) -> Delivered {
  // A mark is only entered for this student in this class, as a true copy of one of the delivery's,
  // and for the one assignment that it has there.
  claim before Service.offer_mark(_, seat, offered) {
    seat == Seat { student: delivery.student.id, section: delivery.section.id }
      and copies_a_mark_of(delivery, offered)
  }

  // A record only says that a mark has stopped waiting if the last read of the class showed why.
  claim before Report.save(_, event) {
    event is :came_back(_)
      or event is :offer(offer)
        and offer.student == delivery.student
        and offer.to == delivery.section
        and (are_all_failed(offer.marks) or were_read_back(offer.marks, delivery))
  }

  claim report.keeps_records(old saved.records, saved.records)

  Attempt { marks, failure } = attempt(delivery, service, edit saved)

  // This is recorded even after a failure, or one that kept happening would leave the teacher
  // untold.
  news = notices.news_in(Offer { student: delivery.student, to: delivery.section, marks })
  if not news.marks.is_empty() { saved.save(:offer(news)) }
  Delivered { restored: news.marks.count(offered => offered.saved.outcome is :restored), failure }
}

fn attempt(delivery: Delivery, service: Service, edit saved: Report) -> Attempt {
  seat = delivery.seat()
  present = copying.read_class(seat, service).gradebook() catch e {
    return all_failed(due_batches(delivery, none), e)
  }

  if delivery.open_absence is some(absence) { returns.record_if_back(absence, present, edit saved) }

  batches = due_batches(delivery, present)
  candidates = match_marks(batches, delivery.section, service) catch e {
    return all_failed(batches, e)
  }

  var failure: error.Error? = none
  copies = copying.missing_copies(candidates, present.marks)
  if copies.is_empty() {
    return Attempt { marks: judge(candidates, present.marks), failure }
  }

  // The class is read back even after a failure, since a mark that arrived has to stop waiting.
  copying.send(copies, seat, service) catch e { failure = e }
  seen = copying.read_class(seat, service) catch e { return all_failed(batches, e) }
  Attempt { marks: judge(candidates, seen.marks, has_failed: failure is not none), failure }
}

fn all_failed(batches: [Batch], take failure: error.Error) -> Attempt {
  claim are_all_failed(result.marks)

  marks = batches.flat_map(batch => batch.marks.map(saved => {
    OfferedMark { from: batch.departure.from, saved: SavedMark { ..saved, outcome: :failed } }
  }))

  Attempt { marks, failure }
}

// Returns how many marks `deliver` would restore, if the service took every copy.
pub fn foresee(delivery: Delivery, present: Gradebook, service: Service) -> Int {
  candidates = match_marks(due_batches(delivery, present), delivery.section, service)
  var marks = copy present.marks
  copying.foresee(candidates, edit marks)
  judge(candidates, marks).count(offered => offered.saved.outcome is :restored)
}

// Those whose removal is known to have happened, each without the marks that an earlier one has.
// `present` is none if the class couldn't be read.
fn due_batches(delivery: Delivery, present: Gradebook?) -> List<Batch> {
  claim are_parts_of(result, delivery)

  var due = List<Batch>(), taken = Set<MarkId>()
  for batch in delivery.batches {
    is_due = batch.departure.from.id != delivery.section.id
      or present is some(gradebook) and batch.absence.has_come_back(gradebook)
    if not is_due { continue }

    due.push(Batch { ..batch, marks: marks_not_taken(batch, edit taken) })
  }

  due
}

fn marks_not_taken(batch: Batch, edit taken: Set<MarkId>) -> List<SavedMark> {
  claim every kept in result { batch.marks.has(kept) }

  var marks = List<SavedMark>()
  for saved in batch.marks {
    if taken.add(batch.departure.id_of(saved)) { marks.push(saved) }
  }

  marks
}

// They're in the order in which to offer them.
fn match_marks(batches: [Batch], to: Section, service: Service) -> List<Candidate> {
  claim if succeeds {
    every candidate in result { is_from(candidate, batches, to) }
  }

  if batches.is_empty() { return [] }

  new_class = service.assignments(to.id)
  var candidates = List<Candidate>()
  for batch in batches {
    from = batch.departure.from.id
    is_same_class = from == to.id
    old_class = if is_same_class { copy new_class } else { service.assignments(from) }
    candidates.append(match_batch(batch, old_class, new_class, is_same_class))
  }

  candidates
}

fn match_batch(
  batch: Batch,
  old_class: [Assignment],
  new_class: [Assignment],
  is_same_class: Bool,
) -> List<Candidate> {
  claim every candidate in result {
    candidate.from == batch.departure.from and any kept in batch.marks {
      kept.mark == candidate.mark
        and if candidate.target is :one(id) {
          fits(id, kept, batch.departure, old_class, new_class, is_same_class)
        }
    }
  }

  from = batch.departure.from
  saved_with = batch.departure.marks.filter_map(saved => saved.assignment)
  batch.marks.map(saved => {
    SavedMark { mark, assignment, .. } = saved
    source = assignment else return Candidate { from, mark, assignment, target: :nothing }
    target = matching.find_for_saved(source, saved_with, old_class, new_class, is_same_class)
    Candidate { from, mark, assignment, target }
  })
}

fn judge(candidates: [Candidate], marks: [Mark], has_failed: Bool = false) -> List<OfferedMark> {
  claim every offered in result { is_true_to(offered, marks, candidates) }

  if_missing: Outcome = if has_failed { :failed } else { :not_accepted }
  candidates.map(candidate => OfferedMark {
    from: candidate.from,
    saved: candidate.judge(marks, if_there: :restored, if_missing: if_missing),
  })
}

pub fn description(delivery: Delivery, restored: Int) -> Text {
  "{delivery.student.label()} gets {restored.with_noun("saved mark", "saved marks")} "
    + "in {delivery.section.label()}"
}

// ## Terms for the claims

// This goes by the assignments that the service gave.
spec fn is_target(id: AssignmentId, kept: SavedMark, departure: Departure, to: Section) -> Bool {
  any Service.assignments(_, old_id) returned old_class {
    any Service.assignments(_, new_id) returned new_class {
      old_id == departure.from.id
        and new_id == to.id
        and fits(id, kept, departure, old_class, new_class, old_id == new_id)
    }
  }
}

spec fn fits(
  id: AssignmentId,
  kept: SavedMark,
  departure: Departure,
  old_class: [Assignment],
  new_class: [Assignment],
  is_same_class: Bool,
) -> Bool {
  saved_with = departure.marks.filter_map(other => other.assignment)
  kept.assignment is some(source) and any target in new_class {
    target.id == id
      and matching.is_for_saved(target, source, saved_with, old_class, new_class, is_same_class)
  }
}

spec fn copies_a_mark_of(delivery: Delivery, offered: Mark) -> Bool {
  any batch in delivery.batches {
    any kept in batch.marks {
      offered.score == kept.mark.score
        and offered.comment == kept.mark.comment
        and is_target(offered.assignment, kept, batch.departure, delivery.section)
    }
  }
}

spec fn are_all_failed(marks: [OfferedMark]) -> Bool {
  every offered in marks { offered.saved.outcome is :failed }
}

spec fn were_read_back(marks: [OfferedMark], delivery: Delivery) -> Bool {
  last Service.enrollment(_, seat) returned some(seen)
    and seat == Seat { student: delivery.student.id, section: delivery.section.id }
    and any match_marks(batches, to, _) returned candidates {
      are_parts_of(batches, delivery)
        and to == delivery.section
        and every offered in marks { is_true_to(offered, seen.marks, candidates) }
    }
}

// Each has a departure of the delivery's, and only marks that the delivery has for it.
spec fn are_parts_of(batches: [Batch], delivery: Delivery) -> Bool {
  every batch in batches {
    any whole in delivery.batches {
      whole.departure == batch.departure and every kept in batch.marks { whole.marks.has(kept) }
    }
  }
}

spec fn is_true_to(offered: OfferedMark, marks: [Mark], candidates: [Candidate]) -> Bool {
  own = offered.saved.mark
  any candidate in candidates {
    candidate.from == offered.from and candidate.mark == own and match offered.saved.outcome {
      :restored => any found in marks {
        candidate.target == :one(found.assignment)
          and found.score == own.score
          and found.comment == own.comment
      }
      :already_marked(theirs) => marks.has(theirs)
        and candidate.target == :one(theirs.assignment)
        and (theirs.score != own.score or theirs.comment != own.comment)
      :copied | :dropped => false
      :no_match | :several_matches | :not_accepted | :failed => true
    }
  }
}

// If it has a target, a batch has this mark, and that's its assignment in the present class.
spec fn is_from(candidate: Candidate, batches: [Batch], to: Section) -> Bool {
  if candidate.target is :one(id) {
    any batch in batches {
      batch.departure.from == candidate.from and any kept in batch.marks {
        kept.mark == candidate.mark and is_target(id, kept, batch.departure, to)
      }
    }
  }
}
