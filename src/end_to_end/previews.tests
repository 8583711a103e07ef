// What `plan` prints, and when it refuses an export.
import server/scenarios { Behavior, CommandResult, Peers, run_command, set_peer, set_peer_behavior }
import ../fake_service { new_service }
import ./helpers/commands {
  expect_no_change, is_refused, lines, run_plan, with_export, write_export,
}

with scenarios
with Peers = new_service()

test "plan lists the changes, and only reads" {
  Peers.enroll("ann", "alg-1")
  Peers.enroll("ann", "bio-1")
  with_export(["ann,alg-2", "bo,bio-1"], () => {
    expect_no_change(() => {
      expect run_plan() == CommandResult {
        stdout: lines([
          "ANN (ann) switches from ALG-1 (alg-1) to ALG-2 (alg-2)",
          "BO (bo) joins BIO-1 (bio-1)",
          "ANN (ann) drops BIO-1 (bio-1)",
          "3 changes to make.",
        ]),
      }
    })
  })
}

test "plan reads every page, and knows a student who is only on a roster" {
  for who in ["ann", "bo", "gone"] { Peers.enroll(who, "bio-2") }
  with_export(["ann,bio-2", "bo,bio-2"], () => {
    expect run_plan().stdout == lines(["GONE (gone) drops BIO-2 (bio-2)", "1 change to make."])
  })
}

test "plan says what it leaves alone" {
  Peers.enroll("ann", "alg-1")
  Peers.enroll("bo", "bio-1")
  with_export(["ann,alg-2", "ann,alg-3"], () => {
    expect run_plan() == CommandResult {
      exit_code: 1,
      stdout: "0 changes to make.\n",
      stderr: lines([
        "roster-transfer: section bio-1 isn't in the export, so nobody is dropped from it",
        "roster-transfer: ANN (ann) can't be moved: the export has them in more than one section of alg",
      ]),
    }
  })
}

test "a bad export is refused, with the reason" {
  with_export(["ann,alg-9"], () => {
    expect is_refused(run_plan(), "line 2: the service has no section alg-9")
    write_export([",alg-1"])
    expect is_refused(run_plan(), "can't read the export: line 2 needs both")
    expect is_refused(run_command("plan other.csv"), "no such file")
  })
}

test "a service that can't be read stops the run" {
  with_export(["ann,alg-1"], () => {
    expect is_refused(run_command("CLASSROOM_TOKEN=wrong plan export.csv"), "401")

    set_peer("classroom", :status(503))
    expect is_refused(run_plan(), "503")

    set_peer_behavior("classroom", Behavior { body: "\{\}" })
    expect is_refused(run_plan(), "items")

    set_peer_behavior("classroom", Behavior { body: `{"items": [], "next": "0"}` })
    expect is_refused(run_plan(), "circle")
  })
}
