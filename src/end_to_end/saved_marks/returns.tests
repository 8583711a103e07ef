// Telling a student who left a class and came back from one who never left.
import server/scenarios { CommandResult, Peers, power_loss, wait }
import ../helpers/commands {
  anns_switch, expect_nothing_new, gets, lines, preview_and_schedule, run_apply,
  run_plan_with_report, saved_mark_lines, schedule, write_schedule,
}
import ../helpers/folder { listed_under, restored_in }
import ../helpers/scenes { anns_marks, essay, lab, quiz, with_algebra, with_quiz }
import ../helpers/unfinished_runs { Cut, run_until, run_with }
import /src/fake_service { mark, new_service }

with scenarios
with Peers = new_service()

test "no mark waits for a student who never left" {
  with_algebra(() => {
    write_schedule([])
    expect run_with(:timed_out) == 1
    wait(10m)
    expect schedule(["ann,alg-1"]) == []
    Peers.clear_mark("ann", "alg-1", "a3")
    expect_nothing_new()
    expect Peers.marks("ann", "alg-1") == anns_marks("a")[..2]
  })
}

// README.md gives this limit.
test "a failed switch that was undone passes for a return once a mark changes, but only once" {
  with_algebra(() => {
    write_schedule(["ann,alg-2"])
    expect run_with(:timed_out) == 1
    wait(10m)
    expect schedule(["ann,alg-1"]) == []

    Peers.clear_mark("ann", "alg-1", "a3")
    expect schedule(["ann,alg-1"]) == gets("2 saved marks", "alg-1")
    expect restored_in("alg-1") == [essay, lab]

    Peers.clear_mark("ann", "alg-1", "a3")
    expect_nothing_new()
    expect Peers.marks("ann", "alg-1") == anns_marks("a")[..2]
  })
}

// ## Returning by hand

// Ann is dropped, and put back in alg-1 by hand. The export then keeps her there.
fn drop_and_return_by_hand() {
  expect schedule([]) == []
  Peers.enroll("ann", "alg-1")
  write_schedule(["ann,alg-1"])
}

test "after a return by hand, the first marks to be restored don't hold up the rest" {
  with_algebra(() => {
    drop_and_return_by_hand()
    Peers.ignore_marks("a3", 409)
    expect schedule(["ann,alg-1"]) == gets("2 saved marks", "alg-1")
    expect_nothing_new()

    Peers.accept_marks()
    class = each("alg-1", "alg-3")
    expect schedule(["ann,{class}"]) == gets("1 saved mark", class)
    expect listed_under("Arrivals", "alg-1") == []
  })
}

test "after a return by hand, a run that's killed at any write can be repeated" {
  with_algebra(() => {
    drop_and_return_by_hand()
    run_until(Cut { writes: each(0..3), does_last_write: each(false, true), ending: :kill })
    expect schedule(["ann,alg-1"]) == gets("3 saved marks", "alg-1")
    expect Peers.marks("ann", "alg-1") == anns_marks("a")
  })
}

test "after a return by hand, marks from another class cause no wait" {
  with_algebra(() => {
    expect schedule(["ann,alg-3"]) == [] and schedule([]) == []
    Peers.enroll("ann", "alg-1")
    expect schedule(["ann,alg-1"]) == gets("3 saved marks", "alg-1")
    expect_nothing_new()
  })
}

test "a student who returned by hand and was given a mark looks like one who never left" {
  with_algebra(() => {
    drop_and_return_by_hand()
    Peers.grade("ann", "alg-1", mark("a1", "18"))
    wait(10m)
    expect schedule(["ann,alg-1"]) == [] and Peers.marks("ann", "alg-1") == [mark("a1", "18")]
  })
}

test "plan counts a return by hand, and a copy that the service has been refusing" {
  with_algebra(() => {
    drop_and_return_by_hand()
    Peers.ignore_marks("a3", 409)
    expect saved_mark_lines(run_plan_with_report()) == gets("3 saved marks", "alg-1")
    expect saved_mark_lines(run_apply()) == gets("2 saved marks", "alg-1")
    expect saved_mark_lines(run_plan_with_report()) == gets("1 saved mark", "alg-1")
  })
}

// ## Returning by hand, and leaving again

test "saved marks follow a student who returns by hand and is dropped again" {
  with_quiz(() => {
    drop_and_return_by_hand()
    expect preview_and_schedule([]) == []
    expect preview_and_schedule(["ann,alg-1"]) == gets("1 saved mark", "alg-1")
    expect Peers.marks("ann", "alg-1") == [mark("a1", "17")]
  })
}

test "saved marks follow a student who returns by hand and is switched" {
  with_quiz(() => {
    drop_and_return_by_hand()
    write_schedule(["ann,alg-2"])
    printed = lines([anns_switch, "ANN (ann) gets 1 saved mark in ALG-2 (alg-2)"])
    expect run_plan_with_report() == CommandResult { stdout: "{printed}1 change to make.\n" }
    expect run_apply() == CommandResult { stdout: "{printed}Made 1 of 1 change.\n" }
    expect Peers.marks("ann", "alg-2") == [mark("b1", "17")]
    expect restored_in("alg-2") == [quiz("17")] and listed_under("Arrivals", "alg-1") == []
    expect_nothing_new()
  })
}

test "a mark keeps waiting for a student who returns by hand and is switched again" {
  with_quiz(() => {
    Peers.ignore_marks("b1", 409)
    expect schedule(["ann,alg-2"]) == []
    Peers.enroll("ann", "alg-1")
    expect schedule(["ann,alg-2"]) == [] and Peers.marks("ann", "alg-1") is none

    Peers.accept_marks()
    expect preview_and_schedule(["ann,alg-2"]) == gets("1 saved mark", "alg-2")
    expect Peers.marks("ann", "alg-2") == [mark("b1", "17")]
  })
}

test "whatever fails as a student who returns by hand leaves again, her saved marks follow" {
  set_time_limit(300s)
  with_quiz(() => {
    drop_and_return_by_hand()
    row = each("ann,alg-2", "-,alg-2")
    write_schedule([row])
    _ = simulate(() => run_apply())
    power_loss()
    _ = schedule([row])
    wait(5m)

    _ = schedule(["ann,alg-2"])
    expect Peers.marks("ann", "alg-1") is none and Peers.marks("ann", "alg-2") == [mark("b1", "17")]
    expect restored_in("alg-2") == [quiz("17")]
  })
}

test "a student who returns by hand and is given a mark only takes that one along" {
  with_quiz(() => {
    drop_and_return_by_hand()
    Peers.assign("alg-1", "a2", "Essay")
    Peers.grade("ann", "alg-1", mark("a2", "9"))
    expect preview_and_schedule([each("ann,alg-2", "-,alg-2")]) == []
    expect preview_and_schedule(["ann,alg-2"]) == [] and Peers.marks("ann", "alg-2") == []
  })
}
