// The command line. The other tests that run main are in end_to_end/, by subject.
import server/scenarios { CommandResult, Peers, run_command }
import ./end_to_end/helpers/commands { is_refused, lines, run_apply_with_limit, with_export }
import ./fake_service { new_service }

with scenarios
with Peers = new_service()

test "apply's help gives each of its options" {
  with_export([], () => {
    expect run_command("apply --help") == CommandResult {
      stdout: lines([
        "usage: roster-transfer apply [options] EXPORT",
        "make the changes",
        "  --report FOLDER  for saved marks and teachers' lists; use the same folder all term (required)",
        "  --max-drops N    refuse a plan with more drops than this (25 by default)",
        "  --skip-unknown   skip rows whose student or section the service doesn't know",
        "  -h, --help",
      ]),
    }
  })
}

test "the limit is a whole number from 0 up, and only apply takes one" {
  with_export(["ann,alg-1"], () => {
    for limit in ["many", "-1", "2.5", "1e3", "''", "", "9223372036854775808"] {
      expect is_refused(run_apply_with_limit(limit), "--max-drops")
    }

    expect is_refused(run_command("plan export.csv --max-drops 5"), "--max-drops")
    for limit in ["0", "900"] {
      run = run_command("CLASSROOM_URL= apply export.csv --report report --max-drops {limit}")
      expect is_refused(run, "CLASSROOM_URL")
    }
  })
}

test "--skip-unknown takes no value, goes anywhere, and lifts no other check of the command line" {
  with_export(["ann,alg-2", "zed,alg-2"], () => {
    for (command, reason) in [
      ("plan export.csv --skip-unknown", "CLASSROOM_URL"),
      ("apply export.csv --report report --skip-unknown", "CLASSROOM_URL"),
      ("apply --skip-unknown export.csv --max-drops 3 --report report", "CLASSROOM_URL"),
      ("apply export.csv --skip-unknown", "--report"),
      ("plan export.csv --skip-unknown --report last-term", "last-term"),
      ("plan export.csv --skip-unknown --max-drops 5", "--max-drops"),
      ("plan export.csv --skip-unknown=yes", "--skip-unknown"),
    ] {
      expect is_refused(run_command("CLASSROOM_URL= {command}"), reason)
    }
  })
}
