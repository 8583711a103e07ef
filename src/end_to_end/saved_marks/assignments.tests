// Which assignment a saved mark goes to, as teachers rename, delete and add them.
import server/scenarios { Peers, checkpoint }
import ../helpers/commands { expect_nothing_new, gets, preview_and_schedule, schedule }
import ../helpers/folder { list_for, not_copied_to, restored_in, several }
import ../helpers/scenes { anns_marks, lab, quiz, with_algebra, with_quiz }
import /src/fake_service { mark, new_service }

with scenarios
with Peers = new_service()

// Ann has also had marks for two assignments called Homework, and is dropped. alg-3 has one.
fn with_homework(scene: fn()) {
  with_algebra(() => {
    for (class, id) in [("alg-1", "a4"), ("alg-1", "a5"), ("alg-3", "c4")] {
      Peers.assign(class, id, "Homework", 5)
    }

    Peers.grade("ann", "alg-1", mark("a4", "3"))
    Peers.grade("ann", "alg-1", mark("a5", "4"))
    expect schedule([]) == []
    scene()
  })
}

test "back in her class, each mark returns to its own assignment" {
  with_homework(() => {
    Peers.rename("alg-1", "a2", "Paper")
    expect schedule(["ann,alg-1"]) == gets("5 saved marks", "alg-1")
    expect Peers.marks("ann", "alg-1") == anns_marks("a") + [mark("a4", "3"), mark("a5", "4")]
    expect restored_in("alg-1").size == 5 and list_for("alg-1").count("ANN") == 6
    expect_nothing_new()
  })
}

test "in another class, marks that were saved alike have several matches" {
  with_homework(() => {
    if each(false, true) { Peers.rename("alg-1", "a5", "Reading") }
    expect schedule(["ann,alg-3"]) == gets("3 saved marks", "alg-3")
    expect Peers.marks("ann", "alg-3") == anns_marks("c")
    expect not_copied_to("alg-3") == ["3", "4"].map(score => {
      "ANN (ann), Homework (out of 5): {score}, from ALG-1 (alg-1). "
        + "Several assignments have that title and total."
    })
  })
}

test "an assignment gets its own mark, and not that of a deleted one whose title it has taken" {
  with_algebra(() => {
    Peers.assign("alg-1", "a4", "Second lab")
    Peers.grade("ann", "alg-1", mark("a4", "6"))
    expect schedule([]) == []
    Peers.delete_assignment("alg-1", "a3")
    Peers.rename("alg-1", "a4", "Lab")

    expect schedule(["ann,alg-1"]) == gets("3 saved marks", "alg-1")
    expect not_copied_to("alg-1") == ["{lab}. {several}"]
  })
}

// Ann's only mark was 3, for a second Quiz 1, and she has switched to alg-2 or been dropped.
fn with_second_quiz(scene: fn()) {
  with_quiz(() => {
    Peers.assign("alg-1", "a2", "Quiz 1", 20)
    Peers.clear_mark("ann", "alg-1", "a1")
    Peers.grade("ann", "alg-1", mark("a2", "3"))
    expect schedule([each("ann,alg-2", "-,alg-2")]) == []
    scene()
  })
}

test "a mark isn't taken for its look-alike's once its own assignment is renamed or deleted" {
  with_second_quiz(() => {
    Peers.assign("alg-2", "b2", "Quiz 1 retake", 20)
    if each(true, false) {
      Peers.rename("alg-1", "a2", "Quiz 1 retake")
    } else {
      Peers.delete_assignment("alg-1", "a2")
    }

    expect preview_and_schedule(["ann,alg-2"]) == [] and Peers.marks("ann", "alg-2") == []
    expect not_copied_to("alg-2") == ["{quiz("3")}. {several}"]
  })
}

test "a mark follows once its look-alike is renamed" {
  with_second_quiz(() => {
    Peers.rename("alg-1", "a1", "Practice")
    expect preview_and_schedule(["ann,alg-2"]) == gets("1 saved mark", "alg-2")
    expect Peers.marks("ann", "alg-2") == [mark("b1", "3")]
  })
}

test "a mark with a look-alike goes back to its own assignment, whatever its title" {
  with_second_quiz(() => {
    Peers.rename("alg-1", "a2", each("Quiz 1", "Quiz 1 retake"))
    expect preview_and_schedule(["ann,alg-1"]) == gets("1 saved mark", "alg-1")
    expect Peers.marks("ann", "alg-1") == [mark("a2", "3")]
  })
}

test "a mark with no look-alike follows though its own assignment is renamed or deleted" {
  with_quiz(() => {
    expect schedule([]) == []
    if each(true, false) {
      Peers.rename("alg-1", "a1", "Quiz A")
    } else {
      Peers.delete_assignment("alg-1", "a1")
    }

    expect preview_and_schedule(["ann,alg-2"]) == gets("1 saved mark", "alg-2")
    expect Peers.marks("ann", "alg-2") == [mark("b1", "17")]
  })
}

test "an assignment that's deleted and made again is a look-alike" {
  with_quiz(() => {
    expect schedule([]) == []
    Peers.delete_assignment("alg-1", "a1")
    Peers.assign("alg-1", "a2", "Quiz 1", 20)

    class = each("alg-1", "alg-2")
    expect preview_and_schedule(["ann,{class}"]) == [] and Peers.marks("ann", class) == []
    expect not_copied_to(class) == ["{quiz("17")}. {several}"]
  })
}

test "an assignment that the old class lists twice, with one id, has several matches" {
  with_quiz(() => {
    expect schedule([]) == []
    Peers.assign("alg-1", "a1", "Quiz 1", 20)

    since = checkpoint()
    expect preview_and_schedule(["ann,alg-2"]) == []
    expect since.outgoing_calls("PUT /sections/alg-2/students/ann/marks").is_empty()
    expect not_copied_to("alg-2") == ["{quiz("17")}. {several}"]
  })
}
