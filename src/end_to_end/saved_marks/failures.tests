// Saved marks that can't be offered, and the later runs that offer them.
import tasks
import server/scenarios { Behavior, Peers, power_loss, set_peer_behavior, wait }
import ../helpers/commands {
  expect_no_change, expect_nothing_new, gets, is_refused, preview_and_schedule, run_apply,
  run_plan_with_report, schedule, warnings, write_schedule,
}
import ../helpers/folder {
  all_lists, failed, list_for, listed_under, no_match, not_copied_to, restored_in, saved_records,
}
import ../helpers/scenes {
  anns_marks, essay, expect_17_left_behind, expect_restored_in_alg_3, lab, quiz, with_algebra,
  with_quiz,
}
import ../helpers/unfinished_runs { Cut, Ending, expect_refused_drop, run_until }
import /src/fake_service { mark, new_service }

with scenarios
with Peers = new_service()

// Ann and Bo have been dropped from alg-1, and the export puts them in alg-3.
fn with_two_returns(scene: fn()) {
  with_algebra(() => {
    Peers.grade("bo", "alg-1", mark("a1", "12"))
    expect schedule([]) == []
    write_schedule(["ann,alg-3", "bo,alg-3"])
    scene()
  })
}

test "trouble with one student's saved marks doesn't hold up the others" {
  with_two_returns(() => {
    path = "/sections/alg-3/students/ann/marks"
    set_peer_behavior("classroom", Behavior { path, response: :status(500) })
    run = run_apply()
    expect run.exit_code == 1 and run.stderr.contains("saved marks of ANN (ann) in ALG-3 (alg-3)")
    expect run.stdout.ends_with(
      "BO (bo) gets 1 saved mark in ALG-3 (alg-3)\nMade 2 of 2 changes.\n"
    )
    expect not run.stdout.contains("(ann) gets") and not_copied_to("alg-3").has("{lab}. {failed}")

    set_peer_behavior("classroom", Behavior {})
    expect schedule(["ann,alg-3", "bo,alg-3"]) == gets("3 saved marks", "alg-3")
    expect Peers.marks("ann", "alg-3") == anns_marks("c") and not_copied_to("alg-3") == []
  })
}

test "a mark that arrived before a failure is restored, and stays cleared while that goes on" {
  with_two_returns(() => {
    Peers.ignore_marks("c2", each(403, 404, 500))
    run = run_apply()
    expect run.exit_code == 1 and run.stdout.contains("ANN (ann) gets 1 saved mark in")
    expect not_copied_to("alg-3") == ["{essay}. {failed}", "{lab}. {failed}"]

    Peers.clear_mark("ann", "alg-3", "c1")
    records = saved_records()
    expect run_apply().exit_code == 1 and saved_records() == records
    expect Peers.marks("ann", "alg-3") == []
  })
}

test "an outage leaves the other saved marks for the next run" {
  with_two_returns(() => {
    Peers.fail_at_write(each(1, 2), false)
    run = run_apply()
    expect run.exit_code == 1 and run.stderr.count("not finished") == 1
    expect run.stderr.contains("left for the next run")

    Peers.recover()
    expect schedule(["ann,alg-3", "bo,alg-3"]).size == 2
  })
}

test "a restoring run that's killed at any write and repeated ends the same" {
  with_algebra(() => {
    expect schedule([]) == []
    write_schedule(["ann,alg-3"])
    ending = each(Ending.all)
    run_until(Cut { writes: each(0..4), does_last_write: each(false, true), ending })
    expect schedule(["ann,alg-3"]) == gets("3 saved marks", "alg-3")
    expect_restored_in_alg_3()
  })
}

test "whatever fails while marks are restored, another run ends the same" {
  set_time_limit(300s)
  with_algebra(() => {
    expect schedule([]) == []
    write_schedule(["ann,alg-3"])
    _ = simulate(() => run_apply())
    power_loss()

    expect run_apply().exit_code == 0
    wait(5m)
    expect Set.of(Peers.marks("ann", "alg-3") else []) == Set.of(anns_marks("c"))
    expect restored_in("alg-3").size == 3 and list_for("alg-3").count("ANN") == 4
    expect not list_for("alg-1").contains("ANN")
    expect_nothing_new()
  })
}

test "two people can restore marks at once, and each is announced once" {
  set_time_limit(300s)
  with_two_returns(() => {
    runs = simulate(only: [], () => tasks.map_index(2, _ => run_apply()))
    expect runs.sum(run => run.stdout.count(" gets ")) == 2
    expect Peers.marks("ann", "alg-3") == anns_marks("c") and restored_in("alg-3").size == 4
  })
}

// ## Reads that fail

test "no saved mark is sent if a class's assignments can't be read" {
  with_two_returns(() => {
    path = "/sections/{each("alg-1", "alg-3")}/assignments"
    set_peer_behavior("classroom", Behavior { path, response: :status(each(404, 500)) })
    expect run_apply().exit_code == 1 and Peers.marks("ann", "alg-3") == []
  })
}

test "plan prints nothing if it can't read what the saved marks need" {
  with_two_returns(() => {
    path = "/sections/alg-3/assignments"
    set_peer_behavior("classroom", Behavior { path, response: :status(500) })
    expect is_refused(run_plan_with_report(), "can't read the classrooms")
  })
}

test "the present teacher is told of a waiting mark while assignments can't be read" {
  with_quiz(() => {
    expect schedule([]) == []
    path = "/sections/{each("alg-1", "alg-2")}/assignments"
    set_peer_behavior("classroom", Behavior { path, response: :status(each(403, 500)) })
    write_schedule(["ann,alg-2"])
    expect run_apply().exit_code == 1 and listed_under("Arrivals", "alg-2") == ["ANN (ann)"]
    expect not_copied_to("alg-2") == ["{quiz("17")}. {failed}"]
    expect_no_change(() => { expect run_apply().exit_code == 1 })

    set_peer_behavior("classroom", Behavior {})
    expect preview_and_schedule(["ann,alg-2"]) == gets("1 saved mark", "alg-2")
    expect restored_in("alg-2") == [quiz("17")] and all_lists().join("").count(": 17") == 1
  })
}

test "a saved mark is listed as having failed if her enrollment is acknowledged and not made" {
  with_quiz(() => {
    expect schedule([]) == []
    Peers.is_ignoring_enrollments = true
    write_schedule(["ann,alg-2"])
    run = run_apply()
    expect run.exit_code == 1
    expect run.stderr == warnings([
      "not finished: the saved marks of ANN (ann) in ALG-2 (alg-2): the class doesn't have the student",
    ])

    expect not_copied_to("alg-2") == ["{quiz("17")}. {failed}"]
  })
}

test "back in her class, a mark is only listed as having failed if she's known to have left" {
  with_quiz(() => {
    has_left = each(true, false)
    if has_left { expect schedule([]) == [] } else { expect_refused_drop() }
    wait(10m)
    write_schedule(["ann,alg-1"])
    if has_left { Peers.enroll("ann", "alg-1") }

    earlier = each(0, 1)  // Her marks are read first, and then the assignments.
    Peers.refuse_request(earlier)
    expect run_apply().exit_code == if has_left or earlier == 0 { 1 } else { 0 }
    if has_left and earlier == 1 {
      expect not_copied_to("alg-1") == ["{quiz("17")}. {failed}"]
    } else {
      expect_17_left_behind()
    }
  })
}

test "whichever request is refused, the present teacher hears of every saved mark" {
  set_time_limit(300s)
  with_algebra(() => {
    // Marks wait from two classes, and one of them has no match.
    Peers.rename("alg-3", "c3", "Trip")
    expect schedule(["ann,alg-2"]) == [] and schedule([]) == []
    Peers.enroll("ann", "alg-3")
    write_schedule(["ann,alg-3"])

    // The run makes nine such requests.
    earlier = each(0..=9)
    Peers.refuse_request(earlier)
    expect run_apply().exit_code == if earlier < 9 { 1 } else { 0 }

    told = restored_in("alg-3") + not_copied_to("alg-3")
    for about in ["Quiz 1 (out of 20): 17", "Essay (out of 50): 41", "Lab (out of 10): 9"] {
      expect told.count(line => line.contains(about)) == 1
    }

    Peers.recover()
    _ = schedule(["ann,alg-3"])
    expect Peers.marks("ann", "alg-3") == anns_marks("c")[..2] and restored_in("alg-3").size == 2
    expect not_copied_to("alg-3") == ["{lab}. {no_match}"]
  })
}
