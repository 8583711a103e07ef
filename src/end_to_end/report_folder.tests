// Report folders that are missing or damaged, or that an earlier release wrote.
import server/scenarios { CommandResult, Peers, run_command, write_file }
import ../fake_service { new_service }
import ./helpers/commands {
  expect_wait, gets, is_refused, preview_and_schedule, run_apply, schedule, with_export,
}
import ./helpers/folder { restored_in }
import ./helpers/scenes { lab, with_algebra, with_quiz, with_switch }

with scenarios
with Peers = new_service()

test "a damaged record stops apply before any change" {
  with_switch(() => {
    write_file("report/records/000001.json", "\{")
    expect is_refused(run_apply(), "the record 000001.json is damaged")
    expect Peers.marks("ann", "alg-2") is none
  })
}

test "plan reads the folder first, and names one that's missing or a record that's damaged" {
  with_algebra(() => {
    expect schedule([]) == []
    expect is_refused(
      run_command("CLASSROOM_URL= plan export.csv --report report"),
      "CLASSROOM_URL",
    )
    for export in ["export.csv", "missing.csv", "export.csv"] {
      expect is_refused(run_command("CLASSROOM_URL= plan {export} --report last-term"), "last-term")
    }

    expect is_refused(run_command("plan export.csv --report"), "--report")
    write_file("report/records/000002.json", "\{\n")
    expect is_refused(run_command("CLASSROOM_URL= plan export.csv --report report"), "000002.json")
    expect is_refused(run_command("CLASSROOM_URL= plan export.csv"), "CLASSROOM_URL")

    write_file("new/notes.txt", "")
    expect run_command("plan export.csv --report new").exit_code == 0
  })
}

// ## Records from earlier releases

test "a departure that an earlier release recorded, with no version, waits until it has happened" {
  Peers.enroll("bo", "bio-1")
  with_export(["bo,bio-1"], () => {
    departure = `
      {"student": {"id": "bo", "name": "BO"}, "marks": [],
       "from": {"id": "bio-1", "course": "bio", "name": "B", "teacher": {"id": "t", "name": "T"}}}
      `
    record = `{"at": "` + "{Clock.now()}" + `", "event": {"departure": ` + departure + "\}\}"
    write_file("report/records/000001.json", record)
    expect_wait("so wait 10 minutes")

    Peers.seats.clear()
    expect run_apply().stdout.ends_with("Made 1 of 1 change.\n")
    expect run_apply() == CommandResult { stdout: "Made 0 of 0 changes.\n" }
  })
}

test "a mark follows from a record that an earlier release saved" {
  with_algebra(() => {
    Peers.seats.clear()
    write_file(
      "report/records/000001.json",
      `
        {"at": "2027-01-07T14:26:04.832158Z", "event": {"departure": {
          "student": {"id": "ann", "name": "ANN"},
          "from": {"id": "alg-1", "course": "alg", "name": "ALG-1", "teacher": {"id": "t", "name": "T"}},
          "marks": [{"mark": {"assignment": "a3", "score": "9", "comment": ""},
                     "assignment": {"id": "a3", "title": "Lab", "points": 10.00}, "outcome": "dropped"}]}}}
        `,
    )
    class = each("alg-1", "alg-3")
    expect schedule(["ann,{class}"]) == gets("1 saved mark", class) and restored_in(class) == [lab]
  })
}

// Saves an event as earlier releases wrote it. Names in capitals stand for the parts that repeat.
fn write_old_record(number: Int, event: Str) {
  var text = `{"at": "2027-01-07T18:38:38.257440Z", "event": ` + event + "\}"
  for (name, part) in [
    ("ANN", `{"id": "ann", "name": "Ann"}`),
    (
      "FIRST",
      `{"id": "alg-1", "course": "alg", "name": "A", "teacher": {"id": "t1", "name": "T"}}`,
    ),
    (
      "SECOND",
      `{"id": "alg-2", "course": "alg", "name": "B", "teacher": {"id": "t2", "name": "T"}}`,
    ),
    (
      "QUIZ",
      `"mark": {"assignment": "a1", "score": "17", "comment": ""}, `
        + `"assignment": {"id": "a1", "title": "Quiz 1", "points": 20.00}`,
    ),
  ] {
    text = text.replace(name, part)
  }

  write_file("report/records/{number.zero_pad(6)}.json", text)
}

test "records that earlier releases wrote still open, and their marks wait as they did" {
  drop = `{"departure": {"student": ANN, "from": FIRST, "version": "4", `
    + `"marks": [{QUIZ, "outcome": "dropped"}]}}`
  folders: List<(List<Str>, Bool)> = [
    (
      [
        `{"arrivals": [{"student": ANN, "section": SECOND, "from": FIRST}]}`,
        `{"departure": {"student": ANN, "from": FIRST, "to": SECOND, "version": "2", `
          + `"marks": [{QUIZ, "outcome": "several_matches"}]}}`,
      ],
      true,
    ),
    ([drop, `{"departure": {"student": ANN, "from": FIRST, "marks": [], "version": "5"}}`], false),
    (
      [
        drop,
        `{"came_back": {"student": "ann", "section": "alg-1"}}`,
        `{"offer": {"student": ANN, "to": FIRST, `
          + `"marks": [{"from": FIRST, "saved": {QUIZ, "outcome": "restored"}}]}}`,
      ],
      false,
    ),
    (
      [
        drop,
        `{"arrivals": [{"student": ANN, "section": SECOND}]}`,
        `{"offer": {"student": ANN, "to": SECOND, `
          + `"marks": [{"from": FIRST, "saved": {QUIZ, "outcome": "failed"}}]}}`,
      ],
      true,
    ),
  ]

  (events, does_follow) = folders[each(0..4)]
  with_quiz(() => {
    Peers.remove_by_hand("ann", "alg-1")
    for at, event in events { write_old_record(at + 1, event) }
    command = "CLASSROOM_URL= plan export.csv --report report"
    expect is_refused(run_command(command), "CLASSROOM_URL")
    expect preview_and_schedule(["ann,alg-2"])
      == if does_follow { gets("1 saved mark", "alg-2") } else { [] }

    write_file("report/records/000003.json", "\{\n")
    expect is_refused(run_command(command), "000003.json")
  })
}

test "a folder with a record of a 412 still opens, and that removal's mark doesn't follow" {
  with_quiz(() => {
    Peers.remove_by_hand("ann", "alg-1")
    write_old_record(
      1,
      `{"departure": {"student": ANN, "from": FIRST, "marks": [{QUIZ, "outcome": "dropped"}], `
        + `"version": "5"}}`,
    )
    write_old_record(
      2,
      `{"outdated": {"seat": {"student": "ann", "section": "alg-1"}, `
        + `"marks": [{"assignment": "a1", "score": "17", "comment": ""}]}}`,
    )
    write_file("report/records/notes.txt", "\{\n")
    expect preview_and_schedule(["ann,alg-2"]) == [] and Peers.marks("ann", "alg-2") == []
  })
}
