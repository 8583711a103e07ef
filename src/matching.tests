import ./samples { assignment }

fn match_for_quiz(new_class: [Assignment]) -> Match {
  quiz = assignment("old", "Café quiz")
  find(quiz, [quiz, assignment("other", "Essay")], new_class)
}

test "case, outer spaces and how an accent was typed don't matter" {
  title = each("Café quiz", "CAFÉ QUIZ", " Café quiz\u{a0}", "Cafe\u{301} quiz")
  expect match_for_quiz([assignment("a", "Essay"), assignment("b", title)])
    == :one(AssignmentId("b"))
}

test "another title or another total is another assignment" {
  expect match_for_quiz([]) == :nothing
  expect match_for_quiz([assignment("a", "Café quiz 2")]) == :nothing
  expect match_for_quiz([assignment("a", "Café quiz", 10.5)]) == :nothing
}

test "the total tells two of the same title apart" {
  expect match_for_quiz([assignment("a", "Café quiz", 20), assignment("b", "Café quiz")])
    == :one(AssignmentId("b"))
}

test "two alike in the new class are no match" {
  expect match_for_quiz([assignment("a", "Café quiz"), assignment("b", "café quiz")]) == :several
}

test "two alike in the old class are no match" {
  old_class = [assignment("a", "Quiz"), assignment("b", "Quiz")]
  expect find(old_class[each(0, 1)], old_class, [assignment("c", "Quiz")]) == :several
}
