// Students who join a class or drop a course.
import server/scenarios {
  Behavior, CommandResult, Peers, run_command, set_disk_fault, set_peer_behavior,
}
import ../fake_service { mark, new_service }
import ../report { Outcome }
import ./helpers/commands { lines, run_apply, with_export }
import ./helpers/folder { list_for, saved_marks }
import ./helpers/scenes { with_chess }

with scenarios
with Peers = new_service()

test "a student joins a class, and a second run has nothing to do" {
  with_export(["ann,alg-1"], () => {
    expect run_apply()
      == CommandResult { stdout: lines(["ANN (ann) joins ALG-1 (alg-1)", "Made 1 of 1 change."]) }
    expect Peers.marks("ann", "alg-1") == []
    expect run_apply() == CommandResult { stdout: "Made 0 of 0 changes.\n" }
  })
}

test "a dropped course's marks are saved, and not copied to another course" {
  Peers.assign("alg-1", "a1", "Quiz")
  Peers.assign("bio-1", "b1", "Quiz")
  Peers.grade("ann", "alg-1", mark("a1", "7", "Well done"))
  with_export(["ann,bio-1", "-,alg-1"], () => {
    expect run_apply().exit_code == 0
    expect Peers.marks("ann", "alg-1") is none and Peers.marks("ann", "bio-1") == []
    expect saved_marks() == [(mark("a1", "7", "Well done"), Outcome.dropped)]
  })
}

test "a student stays if their marks can't be saved" {
  Peers.grade("ann", "alg-1", mark("a1", "7"))
  with_export(["-,alg-1"], () => {
    // This makes the folder.
    expect run_command("apply missing.csv --report report").exit_code == 2
    set_disk_fault(:full)
    expect run_apply().exit_code == 1
    expect Peers.marks("ann", "alg-1") == [mark("a1", "7")]
  })
}

test "a student stays if the service's reply leaves out their marks" {
  Peers.grade("ann", "alg-1", mark("a1", "7"))
  with_export(["-,alg-1"], () => {
    path = "/sections/alg-1/students/ann"
    set_peer_behavior("classroom", Behavior { path, body: `{"version": "2"}` })
    expect run_apply().exit_code == 1 and Peers.destroyed.is_empty()
  })
}

test "a mark that's entered at the last moment stops the removal, and the next run saves it" {
  Peers.enroll("ann", "alg-1")
  Peers.grade_before("DELETE ann", "ann", "alg-1", mark("a1", "9"))
  with_export(["-,alg-1", "bo,bio-1"], () => {
    run = run_apply()
    expect run.exit_code == 1 and run.stdout.ends_with("Made 1 of 2 changes.\n")
    expect run.stderr.contains("drops ALG-1 (alg-1): a mark changed just before the removal")
    expect Peers.marks("ann", "alg-1") == [mark("a1", "9")]

    expect run_apply().exit_code == 0 and Peers.marks("ann", "alg-1") is none
    expect saved_marks() == [(mark("a1", "9"), Outcome.dropped)]
  })
}

// ## Sections with a blank course

test "a student who joins homeroom stays in chess, though both have a blank course" {
  with_chess(["ann,homeroom"], () => {
    expect run_apply() == CommandResult {
      stdout: lines(["ANN (ann) joins HOMEROOM (homeroom)", "Made 1 of 1 change."]),
      stderr: "roster-transfer: section chess isn't in the export, so nobody is dropped from it\n",
    }

    expect Peers.marks("ann", "homeroom") == [] and Peers.marks("ann", "chess") == [mark("c1", "3")]
  })
}

test "leaving chess for homeroom is a drop and a join, and no mark is copied" {
  with_chess(["ann,homeroom", "-,chess"], () => {
    expect run_apply() == CommandResult {
      stdout: lines([
        "ANN (ann) joins HOMEROOM (homeroom)",
        "ANN (ann) drops CHESS (chess)",
        "Made 2 of 2 changes.",
      ]),
    }

    expect Peers.marks("ann", "homeroom") == [] and Peers.marks("ann", "chess") is none
    expect list_for("chess").ends_with(lines([
      "Marks of students who dropped the course",
      "  2027-03-01  ANN (ann), Week 1 (out of 10): 3",
    ]))
  })
}
