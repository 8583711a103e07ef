import system { FakeDisk }
import ./sample_events { arrives, leaves }
import ./samples { section }

with Fs, Disk, FileInfo, FileControl = FakeDisk.new()

fn arrival(who: Str) -> Event { arrives(who, section("alg-1")) }

fn save_in_new_run(event: Event) {
  var report = open("report")
  report.save(event)
}

fn saved_events() -> List<Event> { open("report").records.map(record => record.event) }

test "later runs add to what earlier ones saved" {
  save_in_new_run(arrival("ann"))
  save_in_new_run(arrival("bo"))
  expect saved_events() == [arrival("ann"), arrival("bo")]
}

test "any mark reads back as it was saved" (mark: Mark, outcome: Outcome) {
  event = leaves("alg-1", [mark], outcome)
  save_in_new_run(event)
  expect saved_events() == [event]
}

test "records stay in order when their numbers grow a digit, and other files are ignored" {
  save_in_new_run(arrival("ann"))
  io.rename("report/records/000001.json", "report/records/999999.json")
  io.save("report/records/notes.txt", "hello")
  save_in_new_run(arrival("bo"))
  expect saved_events() == [arrival("ann"), arrival("bo")]
}

test "a record is read again, however large the number that it follows" {
  save_in_new_run(arrival("ann"))
  io.rename("report/records/000001.json", "report/records/{each(4294967295, 20270107120000)}.json")
  save_in_new_run(arrival("bo"))
  expect saved_events() == [arrival("ann"), arrival("bo")]
}

test "a save fails if there's no number left for it" {
  save_in_new_run(arrival("ann"))
  io.rename("report/records/000001.json", "report/records/{Int.max_value()}.json")
  expect save_in_new_run(arrival("bo")) fails io.Error { reason: :full, .. }
  expect saved_events() == [arrival("ann")]
}

test "a damaged record is reported" {
  save_in_new_run(arrival("ann"))
  io.save("report/records/000001.json", "\{")
  expect saved_events() fails Problem.damaged("000001.json")
}

test "one run at a time has the folder" {
  first = open("report")
  expect saved_events() fails Problem.in_use
  _ = take first
  expect saved_events() == []
}
