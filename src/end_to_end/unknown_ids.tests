// Rows whose student or section the service doesn't know, and --skip-unknown.
import server/scenarios { CommandResult, Peers, checkpoint, power_loss, run_command, wait }
import ../fake_service { mark, new_service }
import ./helpers/commands {
  anns_switch, apply_skipping, expect_no_change, gets, is_refused, lines, run_apply, run_plan,
  saved_mark_lines, schedule, warnings, with_export, write_schedule,
}
import ./helpers/folder { all_lists, list_for }
import ./helpers/scenes { expect_restored_in_alg_3, with_algebra }

with scenarios
with Peers = new_service()

// Ann is in alg-1 with a mark, Bo is in bio-1, and Cy is in no class. The service doesn't know zed
// or art-9.
fn with_unknowns(rows: [Text], scene: fn()) {
  Peers.new_students.push("cy")
  Peers.assign("alg-1", "a1", "Quiz 1", 20)
  Peers.assign("alg-2", "b1", "Quiz 1", 20)
  Peers.grade("ann", "alg-1", mark("a1", "17"))
  Peers.enroll("bo", "bio-1")
  with_export(rows, scene)
}

fn plan_skipping() -> CommandResult { run_command("plan export.csv --skip-unknown") }

test "an unknown student is only skipped on request, and joins once the service has them" {
  with_unknowns(["ann,alg-2", "bo,bio-1", "-,alg-1", "zed,alg-2"], () => {
    stderr = warnings(["line 5 is skipped: the service has no student zed"])
    expect_no_change(() => {
      for run in [run_plan(), run_apply()] {
        expect is_refused(run, "no student zed") and is_refused(run, "--skip-unknown")
      }

      expect plan_skipping()
        == CommandResult { exit_code: 1, stdout: lines([anns_switch, "1 change to make."]), stderr }
    })

    expect apply_skipping()
      == CommandResult { exit_code: 1, stdout: lines([anns_switch, "Made 1 of 1 change."]), stderr }
    expect Peers.marks("ann", "alg-2") == [mark("b1", "17")] and Peers.marks("zed", "alg-2") is none
    expect list_for("alg-2").ends_with("Arrivals\n  2027-03-01  ANN (ann), from ALG-1 (alg-1)\n")
    expect apply_skipping()
      == CommandResult { exit_code: 1, stdout: "Made 0 of 0 changes.\n", stderr }

    Peers.new_students.push("zed")
    expect apply_skipping()
      == CommandResult { stdout: lines(["ZED (zed) joins ALG-2 (alg-2)", "Made 1 of 1 change."]) }
  })
}

test "each skipped row has one warning, in order, which names the student if both are unknown" {
  with_unknowns(["ann,alg-1", "bo,bio-1", "cy,art-9", "cy,alg-2", "-,art-9", "zed,art-9"], () => {
    since = checkpoint()
    expect apply_skipping() == CommandResult {
      exit_code: 1,
      stdout: lines(["CY (cy) joins ALG-2 (alg-2)", "Made 1 of 1 change."]),
      stderr: warnings([
        "line 4 is skipped: the service has no section art-9",
        "line 6 is skipped: the service has no section art-9",
        "line 7 is skipped: the service has no student zed",
      ]),
    }

    expect Peers.marks("cy", "alg-2") == [] and since.outgoing_calls("PUT").size == 1
  })
}

test "the limit on drops stands when a row is skipped" {
  with_unknowns(["ann,alg-1", "-,bio-1", "zed,alg-2"], () => {
    expect_no_change(() => {
      run = apply_skipping("--max-drops 0")
      expect is_refused(run, "1 drop, and the limit is 0") and is_refused(run, "line 4 is skipped")
    })

    expect apply_skipping().exit_code == 1 and Peers.marks("bo", "bio-1") is none
  })
}

test "an export whose every row would be skipped is refused" {
  with_unknowns(["zed,alg-2", "-,art-9"], () => {
    stderr = warnings([
      "line 2: the service has no student zed",
      "line 3: the service has no section art-9",
      "the export has ids that the service doesn't know",
      "nothing was changed",
    ])

    expect_no_change(() => {
      for run in [plan_skipping(), apply_skipping()] {
        expect run == CommandResult { exit_code: 2, stderr }
      }
    })
  })
}

test "skipping changes nothing for an export whose ids are all known" {
  with_unknowns(["ann,alg-2", "bo,bio-1", "-,alg-1"], () => {
    option = each("", "--skip-unknown")
    expect run_command("plan export.csv {option}")
      == CommandResult { stdout: lines([anns_switch, "1 change to make."]) }
    expect run_command("apply export.csv --report report {option}")
      == CommandResult { stdout: lines([anns_switch, "Made 1 of 1 change."]) }
    expect Peers.seats.map(seat => "{seat.student},{seat.section}") == ["bo,bio-1", "ann,alg-2"]
    expect Peers.marks("ann", "alg-2") == [mark("b1", "17")]
    expect all_lists().join("") == lines([
      "ALG-2 (alg-2), Teacher of alg-2",
      "",
      "Arrivals",
      "  2027-03-01  ANN (ann), from ALG-1 (alg-1)",
    ])
  })
}

test "a switch to a section that the service doesn't have yet isn't taken for a drop" {
  Peers.unlisted.add("alg-2")
  with_unknowns(["ann,alg-2", "bo,bio-1", "-,alg-1"], () => {
    stderr = warnings([
      "line 2 is skipped: the service has no section alg-2",
      "ANN (ann) stays in ALG-1 (alg-1) for now: they may be switching to a section that the service doesn't know",
    ])

    expect_no_change(() => {
      expect plan_skipping()
        == CommandResult { exit_code: 1, stdout: "0 changes to make.\n", stderr }
      expect apply_skipping(each("", "--max-drops 0"))
        == CommandResult { exit_code: 1, stdout: "Made 0 of 0 changes.\n", stderr }
    })

    Peers.unlisted.clear()
    expect apply_skipping() == CommandResult { stdout: lines([anns_switch, "Made 1 of 1 change."]) }
    expect Peers.marks("ann", "alg-2") == [mark("b1", "17")]
  })
}

test "nobody is dropped from a section that only a skipped row mentions" {
  with_unknowns(["ann,alg-1", "zed,bio-1"], () => {
    expect apply_skipping().stderr == warnings([
      "line 3 is skipped: the service has no student zed",
      "section bio-1 isn't in the export, so nobody is dropped from it",
    ])

    expect Peers.marks("bo", "bio-1") == []
  })
}

test "a damaged row isn't skipped" {
  with_unknowns(["ann,alg-2", "zed,alg-2", each(",alg-1", "zed,", "zed", "zed,alg-1,x")], () => {
    expect_no_change(() => { expect is_refused(apply_skipping(), "can't read the export") })
  })
}

test "saved marks follow when a row is skipped, but not to that row's section" {
  with_algebra(() => {
    expect schedule([]) == []
    Peers.unlisted.add("alg-2")
    write_schedule(["ann,alg-2"])
    expect_no_change(() => { expect apply_skipping().exit_code == 1 })

    write_schedule(["zed,alg-3", "ann,art-9", "ann,alg-3"])
    for run in [run_command("plan export.csv --skip-unknown --report report"), apply_skipping()] {
      expect run.exit_code == 1 and saved_mark_lines(run) == gets("3 saved marks", "alg-3")
    }

    expect_restored_in_alg_3()
  })
}

test "whatever fails, a skipped row changes nothing, and the same export finishes the work" {
  set_time_limit(300s)
  Peers.unlisted.add("bio-2")
  with_unknowns(["ann,alg-2", "zed,alg-2", "bo,bio-2", "-,bio-1"], () => {
    expect simulate(() => apply_skipping()).exit_code != 0
    power_loss()
    wait(10m)
    expect Peers.marks("zed", "alg-2") is none
    expect Peers.marks("bo", "bio-1") == [] and Peers.marks("bo", "bio-2") is none

    Peers.new_students.push("zed")
    Peers.unlisted.clear()
    run = apply_skipping("--max-drops 0")
    expect run.exit_code == 0 and run.stderr == ""
    expect Set.of(Peers.seats.map(seat => "{seat.student},{seat.section}"))
      == Set.of(["ann,alg-2", "zed,alg-2", "bo,bio-2"].map(row => "{row}"))
    expect Peers.marks("ann", "alg-2") == [mark("b1", "17")]
    expect list_for("bio-2").contains("BO (bo), from BIO-1 (bio-1)")
  })
}
