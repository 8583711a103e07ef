// The wait for a removal that an earlier run sent, and that may still land.
import server/scenarios {
  Behavior, CommandResult, Peers, move_clock, set_disk_fault, set_peer_behavior, start_command,
  wait,
}
import ../fake_service { mark, new_service }
import ../report { Outcome }
import ./helpers/commands {
  apply_skipping, expect_no_change, expect_wait, is_refused, lines, run_apply, run_apply_with_limit,
  run_plan, with_export, write_export,
}
import ./helpers/folder { saved_marks, saved_records }
import ./helpers/scenes { with_26_drops, with_switch }
import ./helpers/unfinished_runs { Cut, run_until, run_with }

with scenarios
with Peers = new_service()

fn wait_until(time: Moment) { wait(time - Clock.now()) }

// Ann's removal from alg-1 has timed out, and the export now keeps her there. The scene is given
// the time of her departure's record.
fn with_late_switch(scene: fn(Moment)) {
  with_switch(() => {
    expect run_with(:timed_out) == 1
    write_export(["ann,alg-1"])
    scene(saved_records()[1].at)
  })
}

fn expect_ann_back() {
  expect run_apply().exit_code == 0
  expect Peers.marks("ann", "alg-1") == [mark("a1", "7.50", "Good")]
  expect Peers.marks("ann", "alg-2") is none
}

test "a switch can't be undone while its removal may land, and can as soon as it has" {
  with_late_switch(recorded => {
    wait_until(recorded + 210s)
    expect_wait("may still remove ANN (ann) from ALG-1 (alg-1), so wait 7 minutes")

    wait_until(recorded + 4m)
    Peers.deliver_removals(Clock.now())
    expect Peers.marks("ann", "alg-1") is none
    expect_ann_back()
  })
}

test "a removal that never lands holds up the export for ten minutes" {
  with_late_switch(recorded => {
    wait_until(recorded + 599s)
    expect_wait("so wait 1 minute\n")
    wait_until(recorded + 10m)
    expect_ann_back()
  })
}

test "a drop that was killed holds up an export with no changes, a day after the last record" {
  with_export(["bo,bio-1"], () => {
    expect run_apply().exit_code == 0
    wait(24h)
    write_export(["-,bio-1"])
    _ = run_with(:killed)

    wait(1m)
    write_export(["bo,bio-1"])
    expect run_plan() == CommandResult { stdout: "0 changes to make.\n" }
    expect_wait("may still remove BO (bo) from BIO-1 (bio-1), so wait 9 minutes")
  })
}

test "an export that doesn't put the student back runs at once" {
  with_late_switch(_ => {
    write_export(["bo,alg-1", each("ann,alg-2", "ann,bio-1")])
    expect run_apply().exit_code == 0
  })
}

test "a switch that was made can be undone at once, and that export applied again" {
  with_switch(() => {
    expect run_apply().exit_code == 0
    write_export(["ann,alg-1"])
    expect_ann_back()
    expect_ann_back()
  })
}

test "a student who was removed and then enrolled by hand causes no wait" {
  with_late_switch(_ => {
    Peers.deliver_removals(Clock.now())
    Peers.enroll("ann", "alg-1")
    expect_ann_back()
  })
}

test "a new mark doesn't pass for a removal" {
  with_late_switch(_ => {
    Peers.grade("ann", "alg-1", mark(each("a1", "a2"), "9"))
    expect_wait("so wait 10 minutes")
  })
}

test "a removal that's sent again starts the wait again, and is named once" {
  with_late_switch(_ => {
    wait(6m)
    write_export(["ann,alg-2"])
    expect run_with(:timed_out) == 1

    wait(2m)
    write_export(["ann,alg-1"])
    expect_wait("so wait 8 minutes")
    expect run_apply().stderr.count("so wait") == 1
  })
}

test "a removal that lands while the rosters are read isn't missed" {
  with_late_switch(recorded => {
    wait_until(recorded + 290s)
    set_peer_behavior("classroom", Behavior { path: "/sections/bio-1", delay: 25s })
    process = start_command("apply export.csv --report report")
    wait(5s)
    Peers.deliver_removals(Clock.now())
    expect process.wait_for_exit(1m) == 2
  })
}

test "setting the clock back doesn't lift the wait" {
  with_late_switch(_ => {
    move_clock(-1h)
    expect_wait("so wait 70 minutes")
  })
}

test "an export isn't accepted if the service can't say whether the removal has happened" {
  with_late_switch(_ => {
    path = "/sections/alg-1/students/ann"
    set_peer_behavior("classroom", Behavior { path, response: :status(500) })
    expect_wait("can't read the classrooms")
  })
}

test "a removal is waited for when a row is skipped, even if it's that row" {
  with_late_switch(_ => {
    if each(false, true) { Peers.unlisted.add("alg-1") }
    write_export(["ann,alg-1", "zed,alg-2", "-,bio-1"])
    expect_no_change(() => { expect is_refused(apply_skipping(), "so wait 10 minutes") })
  })
}

test "a refusal gives each student's wait, and the limit on drops too" {
  with_26_drops(() => {
    Peers.refuse_removals(403)
    expect run_apply_with_limit("26").exit_code == 1

    write_export(["ann,alg-1", "s0,alg-1", "s1,bio-1"])
    run = run_apply_with_limit("23")
    expect run.exit_code == 2
      and run.stderr == lines([
        "roster-transfer: an earlier run may still remove S0 (s0) from ALG-1 (alg-1), so wait 10 minutes",
        "roster-transfer: an earlier run may still remove S1 (s1) from BIO-1 (bio-1), so wait 10 minutes",
        "roster-transfer: the export calls for 24 drops, and the limit is 23. If it's complete, apply it with --max-drops 24",
        "roster-transfer: the export was refused",
        "roster-transfer: nothing was changed",
      ])
  })
}

test "however slow the disk, no removal is sent so late that it could outlast the wait" {
  Peers.enroll("bo", "bio-1")
  with_export(["bo,bio-1"], () => {
    expect run_apply().exit_code == 0  // This makes the folder.
    write_export(["-,bio-1"])
    sync_time = each(1s, 140s, 4m)
    set_disk_fault(:slow(sync_time))
    set_peer_behavior("classroom", Behavior { delay: each(0s, 10s) })
    expect run_with(:timed_out) == 1

    recorded = saved_records()[0].at
    expect Peers.held_removals.all(request => request.at <= recorded + 5m)
    expect Peers.held_removals.is_empty() == (sync_time == 4m)
  })
}

test "whatever fails, and however late, an export that's accepted isn't undone" {
  set_time_limit(300s)
  with_switch(() => {
    write_export([each("ann,alg-2", "-,alg-1")])
    _ = simulate(() => run_apply())

    write_export(["ann,alg-1"])
    var run = run_apply()
    if is_refused(run, "so wait") {
      wait(10m)
      run = run_apply()
    }

    wait(5m)
    expect run.exit_code == 0 and Peers.marks("ann", "alg-1") is not none
  })
}

test "a removal that's later than API.md allows loses no mark, and the next run re-enrolls" {
  with_switch(() => {
    run_until(Cut { writes: 2, does_last_write: false, ending: :kill })
    write_export(["ann,alg-1"])
    expect run_apply().exit_code == 0
    Peers.deliver_held_write()
    expect Peers.marks("ann", "alg-1") is none and Peers.marks("ann", "alg-2") is none

    expect run_apply().exit_code == 0 and Peers.marks("ann", "alg-1") == []
    expect saved_marks().has((mark("a1", "7.50", "Good"), Outcome.copied))
  })
}
