// The limit on drops, which guards against an export that was cut short.
import server/scenarios { Peers }
import ../fake_service { mark, new_service }
import ./helpers/commands {
  expect_no_change, is_refused, lines, run_apply, run_apply_with_limit, run_plan, with_export,
  write_export,
}
import ./helpers/folder { saved_records }
import ./helpers/scenes { with_26_drops, with_switch }

with scenarios
with Peers = new_service()

test "an export that was cut short is refused, and empties no class" {
  var rows = List<Text>()
  for number in 0..30 {
    for class in ["alg-1", "bio-1"] {
      Peers.grade("s{number}", class, mark("a1", "7"))
      rows.push("s{number},{class}")
    }
  }

  with_export(rows[..30], () => {
    expect is_refused(run_apply(), "30 drops, and the limit is 25")
    expect Peers.destroyed.is_empty() and saved_records().is_empty()
  })
}

test "25 drops are made, however many switches and joins there are" {
  var rows: List<Text> = ["-,bio-1"]
  for number in 0..40 {
    if number < 25 { Peers.enroll("d{number}", "bio-1") }
    Peers.enroll("s{number}", "alg-1")
    rows.extend(["s{number},alg-2", "s{number},bio-2"])
  }

  with_export(rows, () => {
    expect run_plan().stderr == ""
    run = run_apply()
    expect run.exit_code == 0 and run.stdout.ends_with("Made 105 of 105 changes.\n")
  })
}

test "plan warns of 26 drops, and gives the option that they need" {
  with_26_drops(() => {
    run = run_plan()
    expect run.exit_code == 0 and run.stdout.lines().size == 28
    expect run.stdout.ends_with("27 changes to make.\n")
    expect run.stderr == lines([
      "roster-transfer: the export calls for 26 drops, and the limit is 25. If it's complete, apply it with --max-drops 26",
    ])
  })
}

test "26 drops are refused, until the limit is raised for that run" {
  with_26_drops(() => {
    expect_no_change(() => {
      for run in [run_apply(), run_apply_with_limit("25")] {
        expect is_refused(run, "26 drops, and the limit is 25")
          and is_refused(run, "--max-drops 26")
      }
    })

    run = run_apply_with_limit("26")
    expect run.exit_code == 0 and run.stdout.ends_with("Made 27 of 27 changes.\n")
  })
}

test "a limit of 0 refuses one drop, but not a switch or a section that isn't mentioned" {
  with_switch(() => {
    Peers.enroll("bo", "bio-1")
    write_export(["ann,alg-1", "ann,bio-1"])
    expect is_refused(run_apply_with_limit("0"), "1 drop, and the limit is 0")

    write_export(["ann,alg-2"])
    expect run_apply_with_limit("0").exit_code == 0 and Peers.marks("ann", "alg-1") is none
  })
}
