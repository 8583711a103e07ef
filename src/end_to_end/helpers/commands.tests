// Runs the real main against a fake service, on a simulated disk, network and clock.
import server/scenarios {
  CommandResult, Peers, checkpoint, peer_address, run_command, set_peer_deadline, write_file,
}
import /src/fake_service { new_service }
import /src/main
import /src/samples { section, section_ids }
import ./folder { all_lists, saved_records }

with scenarios
with Peers = new_service()

// ## Exports

// Each of `rows` is a line of the export, such as "ann,alg-1".
pub fn with_export(rows: [Text], scene: fn()) {
  variables: [Str] = ["CLASSROOM_URL={peer_address("classroom")}", "CLASSROOM_TOKEN=test-token"]
  set_peer_deadline("classroom", 5m)
  scenarios.run(main.main, autostart: false, settings: variables, () => {
    write_export(rows)
    scene()
  })
}

pub fn write_export(rows: [Text]) {
  write_file("export.csv", "student_id,section_id\n" + lines(rows))
}

// The export has these rows, and mentions every section.
pub fn write_schedule(rows: [Text]) {
  listed = section_ids.filter(class => not Peers.unlisted.has(class))
  write_export(rows + listed.map(class => "-,{class}"))
}

// ## Commands

pub fn run_plan() -> CommandResult { run_command("plan export.csv") }
pub fn run_plan_with_report() -> CommandResult { run_command("plan export.csv --report report") }
pub fn run_apply() -> CommandResult { run_command("apply export.csv --report report") }

pub fn run_apply_with_limit(limit: Str) -> CommandResult {
  run_command("apply export.csv --report report --max-drops {limit}")
}

pub fn apply_skipping(options: Str = "") -> CommandResult {
  run_command("apply export.csv --report report --skip-unknown {options}")
}

// Expects the run to finish, and returns its lines about saved marks.
pub fn schedule(rows: [Text]) -> List<Text> {
  write_schedule(rows)
  run = run_apply()
  expect run.exit_code == 0 and run.stderr == ""
  saved_mark_lines(run)
}

// Applies the export, and returns the lines about saved marks, which plan has to foresee.
pub fn preview_and_schedule(rows: [Text]) -> List<Text> {
  write_schedule(rows)
  preview = run_plan_with_report()
  expect preview.exit_code == 0
  printed = schedule(rows)
  expect saved_mark_lines(preview) == printed
  printed
}

// ## What a run prints

pub fn lines(parts: [Text]) -> Text { parts.map(part => "{part}\n").join("") }

pub fn warnings(parts: [Str]) -> Text { parts.map(part => "roster-transfer: {part}\n").join("") }

pub fn is_refused(run: CommandResult, reason: Str) -> Bool {
  run.exit_code == 2 and run.stdout == "" and run.stderr.contains(reason)
}

pub fn saved_mark_lines(run: CommandResult) -> List<Text> {
  run.stdout.lines().filter(line => line.contains(" gets ")).map(line => "{line}")
}

pub fn gets(marks: Str, class: Str) -> List<Text> {
  ["ANN (ann) gets {marks} in {section(class).label()}"]
}

pub const anns_switch = "ANN (ann) switches from ALG-1 (alg-1) to ALG-2 (alg-2)"

// ## Runs that change nothing

// Expects the scene to send only GET requests, and to save no record.
pub fn expect_no_change(scene: fn()) {
  (since, records) = (checkpoint(), saved_records())
  scene()
  expect since.outgoing_calls("").size == since.outgoing_calls("GET").size
  expect saved_records() == records
}

pub fn expect_nothing_new() {
  (records, earlier_lists) = (saved_records(), all_lists())
  expect run_apply() == CommandResult { stdout: "Made 0 of 0 changes.\n" }
  expect saved_records() == records and all_lists() == earlier_lists
}

// Expects a refusal that says this, and that changes no class and saves no record.
pub fn expect_wait(reason: Str) {
  expect_no_change(() => {
    expect is_refused(run_apply(), reason) and is_refused(run_apply_with_limit("900"), reason)
  })
}
