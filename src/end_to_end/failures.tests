// Changes that can't be finished, and the later runs that finish them.
import tasks
import server/scenarios {
  Behavior, Peers, checkpoint, power_loss, run_command, set_peer, set_peer_behavior, wait,
  write_file,
}
import ../fake_service { mark, new_service }
import ./helpers/commands { run_apply, with_export, write_export }
import ./helpers/folder { list_for, saved_marks }
import ./helpers/scenes { with_switch }

with scenarios
with Peers = new_service()

test "trouble with one student doesn't hold up the others" {
  with_export(["ann,alg-1", "bo,alg-1"], () => {
    path = "/sections/alg-1/students/ann"
    set_peer_behavior("classroom", Behavior { path, response: :status(500) })
    run = run_apply()
    expect run.exit_code == 1 and Peers.marks("bo", "alg-1") == []
    expect run.stderr
      == "roster-transfer: not finished: ANN (ann) joins ALG-1 (alg-1): an earlier try may have done it: 500\n"
  })
}

test "a removal that the service won't do is reported, and a later run makes it" {
  with_switch(() => {
    Peers.enroll("ann", "alg-2")
    Peers.refuse_removals(each(403, 404, 500))
    run = run_apply()
    expect run.exit_code == 1 and run.stdout == "Made 0 of 1 change.\n"
    expect not run.stderr.contains("a mark changed")

    Peers.refuse_removals(none)
    expect run_apply().exit_code == 0 and Peers.marks("ann", "alg-1") is none
  })
}

test "an outage ends the run, and teachers still hear of what was done" {
  Peers.fail_after("PUT")
  with_export(["ann,alg-1", "bo,alg-1", "bo,bio-1"], () => {
    since = checkpoint()
    run = run_apply()
    expect run.exit_code == 1 and run.stderr.contains("left for the next run")
    expect since.outgoing_calls("PUT /sections/bio-1").is_empty()
    expect list_for("alg-1").contains("ANN") and not list_for("alg-1").contains("BO")
  })
}

// Ann switches with three marks: one to copy, one with no match, and one that the new teacher
// marks at the last moment. Bo drops one course and joins another.
fn with_busy_day(scene: fn()) {
  with_switch(() => {
    Peers.assign("alg-1", "a2", "Project")
    Peers.assign("alg-1", "a3", "Essay")
    Peers.assign("alg-2", "b3", "Essay")
    Peers.grade("ann", "alg-1", mark("a2", "8"))
    Peers.grade("ann", "alg-1", mark("a3", "9"))
    Peers.grade_before("PUT b3", "ann", "alg-2", mark("b3", "4"))
    Peers.grade("bo", "bio-1", mark("c1", "6"))
    write_export(["ann,alg-2", "bo,alg-3", "-,bio-1"])
    scene()
  })
}

fn expect_nothing_lost() {
  saved = saved_marks().map(((kept, _)) => kept)
  for seat in copy Peers.destroyed {
    expect seat.marks.all(destroyed => saved.has(destroyed))
    if seat.student == "ann" { expect Peers.marks("ann", "alg-2") is not none }
  }
}

fn expect_busy_day_done() {
  expect_nothing_lost()
  expect Peers.marks("ann", "alg-1") is none and Peers.marks("bo", "bio-1") is none
  expect Peers.marks("bo", "alg-3") == []
  expect Set.of(Peers.marks("ann", "alg-2") else [])
    == Set.of([mark("b1", "7.50", "Good"), mark("b3", "4")])

  list = list_for("alg-2")
  expect list.count("ANN (ann), from") == 1 and list.count("Project (out of 10): 8") == 1
  expect list.count("This class already has 4.") == 1 and list.count("ANN") == 3
  expect list_for("alg-3").count("BO (bo)") == 1
  expect list_for("bio-1").count("BO (bo), assignment c1: 6") == 1
}

test "whatever fails, no mark is lost, and another run finishes the work" {
  set_time_limit(300s)
  with_busy_day(() => {
    _ = simulate(() => run_apply())
    power_loss()
    expect_nothing_lost()

    expect run_apply().exit_code == 0
    wait(5m)  // Requests that were held up arrive in this time.
    expect_busy_day_done()
  })
}

test "two people can apply at once, with a service that keeps failing" {
  set_time_limit(300s)
  with_busy_day(() => {
    set_peer("classroom", :flaky(20))
    _ = simulate(only: [], () => tasks.map_index(2, _ => run_apply()))
    expect_nothing_lost()

    set_peer("classroom", :ok)
    expect run_apply().exit_code == 0
    wait(5m)
    expect_busy_day_done()
  })
}

test "two runs with opposite exports and their own folders lose no mark" {
  set_time_limit(300s)
  with_switch(() => {
    Peers.grade("ann", "alg-2", mark("b2", "5"))
    write_file("opposite.csv", "student_id,section_id\nann,alg-1\n")
    _ = simulate(only: [], () => {
      tasks.all(() => run_apply(), () => run_command("apply opposite.csv --report other"))
    })

    saved = (saved_marks() + saved_marks("other")).map(((kept, _)) => kept)
    expect not Peers.destroyed.is_empty()
    expect Peers.destroyed.all(seat => seat.marks.all(destroyed => saved.has(destroyed)))
  })
}
