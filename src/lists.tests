import io
import system { FakeDisk }
import ./report { Event }
import ./sample_events { arrives, leaves, offered_in, quiz }
import ./samples { section }
import ./school { Teacher }

fn on_day(day: Int, event: Event) -> Record {
  Record { at: Moment.epoch() + 24h * (day - 1), event }
}

fn in_alg_2(names: [Str]) -> Set<Seat> {
  Set.of(names.map(who => Seat { student: StudentId(who), section: SectionId("alg-2") }))
}

// The dated lines of all the lists.
fn entries(records: [Record], seats: Set<Seat> = Set()) -> List<Text> {
  text = make(records, seats).map(list => list.text).join("")
  text.lines().filter_map(line => line.strip_prefix("  ")).map(line => "{line}")
}

test "an arrival is listed once, newest first, and only if the student is in the class" {
  alg_2 = section("alg-2")
  records = [
    on_day(1, arrives("ann", alg_2)),
    on_day(2, arrives("ann", alg_2)),
    on_day(3, arrives("bo", alg_2)),
  ]
  expect entries(records, in_alg_2(["ann", "bo"]))
    == ["1970-01-03  BO (bo)", "1970-01-02  ANN (ann)"]
  expect entries(records, in_alg_2(["ann"])) == ["1970-01-02  ANN (ann)"]
  expect make(records, Set())[0].text == "ALG-2 (alg-2), Teacher of alg-2\n\nNothing to report.\n"
}

test "each mark that wasn't copied is listed for the right teacher" (outcome: Outcome) {
  records = [on_day(1, leaves("alg-1", [quiz("7")], outcome))]
  expect entries(records).size == if outcome is :copied { 0 } else { 1 }
  expect make(records, Set()).map(list => list.file_name)
    == [if outcome is :dropped { "t-alg-1.txt" } else { "t-alg-2.txt" }]
}

test "a repeated run doesn't list a mark twice, or one that it went on to copy" {
  first = on_day(1, leaves("alg-1", [quiz("7")], :no_match))
  expect entries([first, on_day(2, leaves("alg-1", [quiz("7")], :no_match))]).size == 1
  expect entries([first, on_day(2, leaves("alg-1", [quiz("7")], :copied))]).is_empty()
}

test "a later score doesn't hide an earlier one" {
  expect entries([
    on_day(1, leaves("alg-1", [quiz("7")], :dropped)),
    on_day(2, leaves("alg-1", [quiz("9")], :dropped)),
  ]) == ["1970-01-02  ANN (ann), Quiz (out of 10): 9", "1970-01-01  ANN (ann), Quiz (out of 10): 7"]
}

test "a day's lines are in the order that they happened" {
  later = Record { at: Moment.epoch() + 1h, event: leaves("alg-1", [quiz("9")], :dropped) }
  expect entries([on_day(1, leaves("alg-1", [quiz("7")], :dropped)), later])
    == ["1970-01-01  ANN (ann), Quiz (out of 10): 7", "1970-01-01  ANN (ann), Quiz (out of 10): 9"]
}

fn on_one_day(events: [Event]) -> List<Record> { events.map(event => on_day(1, event)) }

test "restored marks come after arrivals, and before those that weren't copied" {
  records = on_one_day([
    offered_in("alg-2", [quiz("6")], :no_match),
    offered_in("alg-2", [quiz("7", "Good")], :restored),
    arrives("ann", section("alg-2")),
  ])
  expect make(records, in_alg_2(["ann"]))[0].text == """
    ALG-2 (alg-2), Teacher of alg-2

    Arrivals
      1970-01-01  ANN (ann)

    Marks restored from an earlier class
      1970-01-01  ANN (ann), Quiz (out of 10): 7 "Good", from ALG-1 (alg-1)

    Marks that weren't copied
      1970-01-01  ANN (ann), Quiz (out of 10): 6, from ALG-1 (alg-1). No assignment here has that title and total.

    """
}

test "a restored mark leaves every other heading, on every list" {
  records = on_one_day([
    leaves("alg-1", [quiz("7")], each(Outcome.dropped, :no_match)),
    offered_in(each("alg-1", "alg-2", "alg-3"), [quiz("7")], :not_accepted),
    offered_in("alg-3", [quiz("7")], :restored),
  ])
  expect entries(records) == ["1970-01-01  ANN (ann), Quiz (out of 10): 7, from ALG-1 (alg-1)"]
}

test "a mark that's offered again is listed once, with the latest reason" {
  records = [
    on_day(1, leaves("alg-1", [quiz("7")], :no_match)),
    on_day(2, offered_in("alg-2", [quiz("7")], :not_accepted)),
    on_day(3, offered_in("alg-2", [quiz("7")], :already_marked(quiz("5")))),
  ]
  expect entries(records)
    == ["1970-01-03  ANN (ann), Quiz (out of 10): 7, from ALG-1 (alg-1). This class already has 5."]
}

test "a mark that was restored and then saved again is listed for both" {
  drop = leaves("alg-1", [quiz("7")], :dropped)
  expect entries(on_one_day([drop, offered_in("alg-1", [quiz("7")], :restored), drop])) == [
    "1970-01-01  ANN (ann), Quiz (out of 10): 7, from ALG-1 (alg-1)",
    "1970-01-01  ANN (ann), Quiz (out of 10): 7",
  ]
}

test "a comment stays on its line" {
  expect entries([on_day(1, leaves("alg-1", [quiz("7", "Good\r\n  work\u{1b}")], :dropped))])
    == ["1970-01-01  ANN (ann), Quiz (out of 10): 7 \"Good work\u{fffd}\""]
}

test "a teacher's sections share a file, whose name is safe" {
  teacher = Teacher { id: "../x", name: "X" }
  made = make(
    ["alg-1", "bio-1"].map(id => on_day(1, arrives("ann", Section { ..section(id), teacher }))),
    Set(),
  )
  expect made.map(list => list.file_name) == ["..%2Fx.txt"]
  expect made[0].text.contains("ALG-1") and made[0].text.contains("BIO-1")
}

type Ids = List<Text> where it.size <= 4

// Each id comes with others that a disk could mistake for it.
fn with_look_alikes(ids: [Text]) -> List<Text> {
  long = "x".repeat(300)
  alike = ids.flat_map(id => ["t{id}", "T{id}", "t{id}+2", "{long}{id}", "{long}{id}é"])
  Set.of(alike).keys()
}

test "whatever their ids, each teacher has a file of their own, and keeps it all term" (ids: Ids)
    with Fs, Disk, FileInfo, FileControl = FakeDisk.new() {
  Fs.ignores_case = true
  saved = report.open("report")
  var records = List<Record>(), names = List<Text>()
  for id in with_look_alikes(ids) {
    teacher = Teacher { id, name: "Teacher {records.size}" }
    records.push(on_day(1, arrives("ann", Section { ..section("alg-1"), teacher })))

    earlier_names = take names
    names = make(records, Set()).map(list => list.file_name)
    expect names[..names.size - 1] == earlier_names
  }

  for list in make(records, Set()) { saved.save_list(list.file_name, list.text) }
  for at, name in names {
    expect io.read_text("report/teachers/{name}").starts_with("ALG-1 (alg-1), Teacher {at}\n")
  }
}

// ## Long lists

// Something that a record can say of a student's marks from alg-1.
type Fate = dropped | not_copied | copied | still_waiting | restored

fn Fate.event(self, who: Str, marks: [Mark]) -> Event {
  outcome: Outcome = match self {
    :dropped => :dropped
    :not_copied | :still_waiting => :no_match
    :copied => :copied
    :restored => :restored
  }

  if self is :still_waiting | :restored {
    offered_in("alg-2", marks, outcome, who)
  } else {
    leaves("alg-1", marks, outcome, who)
  }
}

// The time limit is the check. Work that grows with the square of a page takes minutes.
test "a very large section's lists are made in seconds, whatever became of its marks" {
  set_time_limit(30s)
  fates = [each(Fate.all), each(Fate.all)]
  marks = List.filled_by(30, number => quiz("{number}"))
  records_for = fates.map(fate => List.filled_by(2000, n => on_day(1, fate.event("s{n}", marks))))
  for_one = entries(fates.map(fate => on_day(1, fate.event("ann", marks))))
  expect entries(records_for[0] + records_for[1]).size == 2000 * for_one.size
}

type Score = Int where 1 <= it <= 5

test "a line keeps its place until its mark is copied, and goes last if it's listed again" (
  tries: List<(Score, Bool)>,
) {
  var expected = List<Text>()
  for (score, is_copied) in tries {
    if is_copied {
      expected.retain(other => other != "{score}")
    } else {
      expected.push_unique("{score}")
    }
  }

  events = tries.map(((score, is_copied)) => {
    leaves("alg-1", [quiz("{score}")], if is_copied { :copied } else { :no_match })
  })

  reason = "from ALG-1 (alg-1). No assignment here has that title and total."
  expect entries(on_one_day(events))
    == expected.map(score => "1970-01-01  ANN (ann), Quiz (out of 10): {score}, {reason}")
}
