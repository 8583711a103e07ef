// Finds the assignment in a student's new class that stands for one in the old class.
import unicode
import ./school { Assignment, AssignmentId }

pub type Match = one(AssignmentId) | nothing | several

// A score means something else out of a different total, so the points have to agree too.
fn are_equivalent(a: Assignment, b: Assignment) -> Bool {
  a.points == b.points and unicode.name_key(a.title) == unicode.name_key(b.title)
}

// The claims' own statement of the rule, kept apart from the code's.
pub spec fn are_alike(a: Assignment, b: Assignment) -> Bool {
  unicode.name_key(a.title) == unicode.name_key(b.title) and a.points == b.points
}

pub spec fn count_like(source: Assignment, class: [Assignment]) -> Int {
  class.count(other => are_alike(source, other))
}

pub fn find(source: Assignment, old_class: [Assignment], new_class: [Assignment]) -> Match {
  // There's a match exactly when each class has one assignment like this, and it's that one.
  claim (result is :one(_))
    == (count_like(source, old_class) == 1 and count_like(source, new_class) == 1)
  claim if result is :one(id) {
    any target in new_class { target.id == id and are_alike(source, target) }
  }

  claim (result is :nothing) == (count_like(source, new_class) == 0)

  candidates = new_class.filter(other => are_equivalent(source, other))
  if candidates.is_empty() { return :nothing }

  // If the old class has two called "Quiz", the new class's only "Quiz" could be either of them.
  look_alikes = old_class.count(other => are_equivalent(source, other))
  if candidates.size == 1 and look_alikes == 1 { :one(candidates[0].id) } else { :several }
}

// Finds the assignment for a saved mark. `saved_with` has those of all the marks that were saved
// with it, and `old_class` is as it is today, so it may no longer have `source`.
pub fn find_for_saved(
  source: Assignment,
  saved_with: [Assignment],
  old_class: [Assignment],
  new_class: [Assignment],
  is_same_class: Bool,
) -> Match {
  claim (result is :one(_)) == any target in new_class {
    is_for_saved(target, source, saved_with, old_class, new_class, is_same_class)
  }

  claim if result is :one(id) {
    any target in new_class {
      target.id == id
        and is_for_saved(target, source, saved_with, old_class, new_class, is_same_class)
    }
  }

  // A mark is never taken for that of another assignment in its old class.
  claim if result is :one(id) and not (is_same_class and id == source.id) {
    any target in new_class {
      target.id == id and every other in old_class {
        if are_alike(other, target) { other.id == source.id }
      }
    }
  }

  if is_same_class and new_class.any(own => own.id == source.id and own.points == source.points) {
    return :one(source.id)
  }

  candidates = new_class.filter(other => are_equivalent(source, other))
  if candidates.is_empty() { return :nothing }

  // The match may be that of a look-alike, even if `source` has since been renamed or deleted.
  // Comparing ids doesn't find an old class that lists `source` twice under one id. That has
  // several matches too, as it does in a switch.
  is_ambiguous = candidates.size > 1
    or old_class.any(other => other.id != source.id and are_equivalent(source, other))
    or has_two_like(source, old_class)
    or has_two_like(source, saved_with)
  if is_ambiguous { :several } else { :one(candidates[0].id) }
}

fn has_two_like(source: Assignment, class: [Assignment]) -> Bool {
  claim result == (count_like(source, class) > 1)

  class.count(other => are_equivalent(source, other)) > 1
}

// The claims' own statement of where a saved mark goes.
pub spec fn is_for_saved(
  target: Assignment,
  source: Assignment,
  saved_with: [Assignment],
  old_class: [Assignment],
  new_class: [Assignment],
  is_same_class: Bool,
) -> Bool {
  if is_same_class
      and any own in new_class { own.id == source.id and own.points == source.points } {
    target.id == source.id and target.points == source.points
  } else {
    are_alike(source, target)
      and count_like(source, new_class) == 1
      and count_like(source, old_class) <= 1
      and count_like(source, saved_with) <= 1
      and every other in old_class { other.id == source.id or not are_alike(source, other) }
  }
}
