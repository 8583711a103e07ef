// Finds the assignment in a student's new class that stands for one in the old class.
import unicode
import ./school { Assignment, AssignmentId }

pub type Match = one(AssignmentId) | nothing | several

// A score means something else out of a different total, so the points have to agree too.
pub fn are_equivalent(a: Assignment, b: Assignment) -> Bool {
  a.points == b.points and unicode.name_key(a.title) == unicode.name_key(b.title)
}

pub fn find(source: Assignment, old_class: [Assignment], new_class: [Assignment]) -> Match {
  candidates = new_class.filter(other => are_equivalent(source, other))
  if candidates.is_empty() { return :nothing }

  // If the old class has two called "Quiz", the new class's only "Quiz" could be either of them.
  look_alikes = old_class.count(other => are_equivalent(source, other))
  if candidates.size == 1 and look_alikes == 1 { :one(candidates[0].id) } else { :several }
}
