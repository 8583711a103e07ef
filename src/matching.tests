import ./samples { assignment }

fn match_for_quiz(new_class: [Assignment]) -> Match {
  quiz = assignment("old", "Café quiz")
  find(quiz, [quiz, assignment("other", "Essay")], new_class)
}

test "case, outer spaces and how an accent was typed don't matter" {
  title = each("Café quiz", "CAFÉ QUIZ", " Café quiz\u{a0}", "Cafe\u{301} quiz")
  expect match_for_quiz([assignment("a", "Essay"), assignment("b", title)])
    == :one(AssignmentId("b"))
}

test "another title or another total is another assignment" {
  expect match_for_quiz([]) == :nothing
  expect match_for_quiz([assignment("a", "Café quiz 2")]) == :nothing
  expect match_for_quiz([assignment("a", "Café quiz", 10.5)]) == :nothing
}

test "the total tells two of the same title apart" {
  expect match_for_quiz([assignment("a", "Café quiz", 20), assignment("b", "Café quiz")])
    == :one(AssignmentId("b"))
}

test "two alike in the new class are no match" {
  expect match_for_quiz([assignment("a", "Café quiz"), assignment("b", "café quiz")]) == :several
}

test "two alike in the old class are no match" {
  old_class = [assignment("a", "Quiz"), assignment("b", "Quiz")]
  expect find(old_class[each(0, 1)], old_class, [assignment("c", "Quiz")]) == :several
}

// ## Saved marks

fn essay() -> Assignment { assignment("own", "Essay") }

fn match_back_in(class: [Assignment]) -> Match {
  find_for_saved(essay(), [essay()], class, class, is_same_class: true)
}

test "back in its class, a saved mark goes to its own assignment, whatever the titles" {
  class = [assignment("other", "Essay"), assignment("own", each("Essay", "Paper"))]
  expect match_back_in(class) == :one(AssignmentId("own"))
}

test "if its own assignment is gone or has other points, no other in its class takes the mark" {
  rescaled = assignment("own", "Essay", 20)
  expect match_back_in([rescaled]) == :nothing
  expect match_back_in([rescaled, assignment("new", "essay")]) == :several
  expect match_back_in([assignment("a", "Essay"), assignment("b", "Essay")]) == :several
}

test "in another class, an id means nothing, and the old class needn't have the assignment" {
  new_class = [assignment("own", "Paper"), assignment("new", " ESSAY")]
  expect find_for_saved(essay(), [essay()], [], new_class, is_same_class: false)
    == :one(AssignmentId("new"))
}

test "two alike in the old class, or among the marks saved with it, are no match" {
  twins = [essay(), assignment("twin", "essay")]
  new_class = [assignment("new", "Essay")]
  expect find_for_saved(essay(), [essay()], twins, new_class, is_same_class: false) == :several
  expect find_for_saved(essay(), twins, [essay()], new_class, is_same_class: false) == :several
  expect find_for_saved(essay(), twins, twins, [], is_same_class: false) == :nothing
}
