// Runs that are cut short, or whose removals aren't made.
import server/scenarios { Peers, power_loss, start_command, wait }
import /src/fake_service { new_service }
import ./commands { run_apply, write_schedule }

with scenarios
with Peers = new_service()

pub type Ending = outage | kill | power_cut
type WriteCount = Int where 0 <= it <= 9
pub data Cut { writes: WriteCount, does_last_write: Bool, ending: Ending }

pub fn run_until(cut: Cut) {
  Peers.fail_at_write(cut.writes, cut.does_last_write)
  process = start_command("apply export.csv --report report")
  while process.exit_code() is none and (cut.ending is :outage or not Peers.is_down) { wait(100ms) }
  if process.exit_code() is none { process.signal(:kill) }
  if cut.ending is :power_cut { power_loss() }
  Peers.recover()
  wait(10m)  // After this, any export is accepted.
}

pub type Removals = answered | timed_out | killed

// Returns the exit code. Unless its removals are answered, the service is left holding them.
pub fn run_with(removals: Removals) -> Int? {
  held_earlier = Peers.held_removals.size
  Peers.hold_removals(removals is not :answered)
  process = start_command("apply export.csv --report report")
  while process.exit_code() is none {
    if removals is :killed and Peers.held_removals.size > held_earlier { process.signal(:kill) }
    wait(100ms)
  }

  Peers.hold_removals(false)
  process.exit_code()
}

// A teacher has to have been set to change a mark just before the removal.
pub fn expect_412(rows: [Text]) {
  write_schedule(rows)
  run = run_apply()
  expect run.exit_code == 1 and run.stderr.contains("a mark changed just before the removal")
}

pub fn expect_refused_drop() {
  write_schedule([])
  Peers.refuse_removals(403)
  expect run_apply().exit_code == 1
  Peers.refuse_removals(none)
}
