// These tests run the real main against a fake service, on a simulated disk, network and clock.
import tasks
import server/scenarios {
  Behavior, CommandResult, Peers, power_loss, run_command, set_peer_behavior, wait,
}
import ./end_to_end/helpers/commands {
  expect_no_change, expect_nothing_new, gets, is_refused, lines, preview_and_schedule, run_apply,
  run_apply_with_limit, run_plan_with_report, schedule, warnings, with_export, write_schedule,
}
import ./end_to_end/helpers/folder {
  all_lists, failed, list_for, listed_under, no_match, not_copied_to, restored_in, saved_records,
}
import ./end_to_end/helpers/scenes {
  anns_marks, essay, expect_17_left_behind, expect_restored_in_alg_3, lab, quiz, with_algebra,
  with_quiz,
}
import ./end_to_end/helpers/unfinished_runs {
  Cut, Ending, expect_412, expect_refused_drop, run_until,
}
import ./fake_service { mark, new_service }
import ./follow_model { Course, Pupil }
import ./term_model { Position, assignment_id }

with scenarios
with Peers = new_service()

// ## The command line

test "apply's help gives each of its options" {
  with_export([], () => {
    expect run_command("apply --help") == CommandResult {
      stdout: lines([
        "usage: roster-transfer apply [options] EXPORT",
        "make the changes",
        "  --report FOLDER  for saved marks and teachers' lists; use the same folder all term (required)",
        "  --max-drops N    refuse a plan with more drops than this (25 by default)",
        "  --skip-unknown   skip rows whose student or section the service doesn't know",
        "  -h, --help",
      ]),
    }
  })
}

test "the limit is a whole number from 0 up, and only apply takes one" {
  with_export(["ann,alg-1"], () => {
    for limit in ["many", "-1", "2.5", "1e3", "''", "", "9223372036854775808"] {
      expect is_refused(run_apply_with_limit(limit), "--max-drops")
    }

    expect is_refused(run_command("plan export.csv --max-drops 5"), "--max-drops")
    for limit in ["0", "900"] {
      run = run_command("CLASSROOM_URL= apply export.csv --report report --max-drops {limit}")
      expect is_refused(run, "CLASSROOM_URL")
    }
  })
}

test "--skip-unknown takes no value, goes anywhere, and lifts no other check of the command line" {
  with_export(["ann,alg-2", "zed,alg-2"], () => {
    for (command, reason) in [
      ("plan export.csv --skip-unknown", "CLASSROOM_URL"),
      ("apply export.csv --report report --skip-unknown", "CLASSROOM_URL"),
      ("apply --skip-unknown export.csv --max-drops 3 --report report", "CLASSROOM_URL"),
      ("apply export.csv --skip-unknown", "--report"),
      ("plan export.csv --skip-unknown --report last-term", "last-term"),
      ("plan export.csv --skip-unknown --max-drops 5", "--max-drops"),
      ("plan export.csv --skip-unknown=yes", "--skip-unknown"),
    ] {
      expect is_refused(run_command("CLASSROOM_URL= {command}"), reason)
    }
  })
}

// ## Failures with saved marks

// Ann and Bo have been dropped from alg-1, and the export puts them in alg-3.
fn with_two_returns(scene: fn()) {
  with_algebra(() => {
    Peers.grade("bo", "alg-1", mark("a1", "12"))
    expect schedule([]) == []
    write_schedule(["ann,alg-3", "bo,alg-3"])
    scene()
  })
}

test "trouble with one student's saved marks doesn't hold up the others" {
  with_two_returns(() => {
    path = "/sections/alg-3/students/ann/marks"
    set_peer_behavior("classroom", Behavior { path, response: :status(500) })
    run = run_apply()
    expect run.exit_code == 1 and run.stderr.contains("saved marks of ANN (ann) in ALG-3 (alg-3)")
    expect run.stdout.ends_with(
      "BO (bo) gets 1 saved mark in ALG-3 (alg-3)\nMade 2 of 2 changes.\n"
    )
    expect not run.stdout.contains("(ann) gets") and not_copied_to("alg-3").has("{lab}. {failed}")

    set_peer_behavior("classroom", Behavior {})
    expect schedule(["ann,alg-3", "bo,alg-3"]) == gets("3 saved marks", "alg-3")
    expect Peers.marks("ann", "alg-3") == anns_marks("c") and not_copied_to("alg-3") == []
  })
}

test "a mark that arrived before a failure is restored, and stays cleared while that goes on" {
  with_two_returns(() => {
    Peers.ignore_marks("c2", each(403, 404, 500))
    run = run_apply()
    expect run.exit_code == 1 and run.stdout.contains("ANN (ann) gets 1 saved mark in")
    expect not_copied_to("alg-3") == ["{essay}. {failed}", "{lab}. {failed}"]

    Peers.clear_mark("ann", "alg-3", "c1")
    records = saved_records()
    expect run_apply().exit_code == 1 and saved_records() == records
    expect Peers.marks("ann", "alg-3") == []
  })
}

test "no saved mark is sent if a class's assignments can't be read" {
  with_two_returns(() => {
    path = "/sections/{each("alg-1", "alg-3")}/assignments"
    set_peer_behavior("classroom", Behavior { path, response: :status(each(404, 500)) })
    expect run_apply().exit_code == 1 and Peers.marks("ann", "alg-3") == []
  })
}

test "an outage leaves the other saved marks for the next run" {
  with_two_returns(() => {
    Peers.fail_at_write(each(1, 2), false)
    run = run_apply()
    expect run.exit_code == 1 and run.stderr.count("not finished") == 1
    expect run.stderr.contains("left for the next run")

    Peers.recover()
    expect schedule(["ann,alg-3", "bo,alg-3"]).size == 2
  })
}

test "a restoring run that's killed at any write and repeated ends the same" {
  with_algebra(() => {
    expect schedule([]) == []
    write_schedule(["ann,alg-3"])
    ending = each(Ending.all)
    run_until(Cut { writes: each(0..4), does_last_write: each(false, true), ending })
    expect schedule(["ann,alg-3"]) == gets("3 saved marks", "alg-3")
    expect_restored_in_alg_3()
  })
}

test "whatever fails while marks are restored, another run ends the same" {
  set_time_limit(300s)
  with_algebra(() => {
    expect schedule([]) == []
    write_schedule(["ann,alg-3"])
    _ = simulate(() => run_apply())
    power_loss()

    expect run_apply().exit_code == 0
    wait(5m)
    expect Set.of(Peers.marks("ann", "alg-3") else []) == Set.of(anns_marks("c"))
    expect restored_in("alg-3").size == 3 and list_for("alg-3").count("ANN") == 4
    expect not list_for("alg-1").contains("ANN")
    expect_nothing_new()
  })
}

test "two people can restore marks at once, and each is announced once" {
  set_time_limit(300s)
  with_two_returns(() => {
    runs = simulate(only: [], () => tasks.map_index(2, _ => run_apply()))
    expect runs.sum(run => run.stdout.count(" gets ")) == 2
    expect Peers.marks("ann", "alg-3") == anns_marks("c") and restored_in("alg-3").size == 4
  })
}

// ## Previewing saved marks

test "plan prints nothing if it can't read what the saved marks need" {
  with_two_returns(() => {
    path = "/sections/alg-3/assignments"
    set_peer_behavior("classroom", Behavior { path, response: :status(500) })
    expect is_refused(run_plan_with_report(), "can't read the classrooms")
  })
}

// ## Reads that fail

test "the present teacher is told of a waiting mark while assignments can't be read" {
  with_quiz(() => {
    expect schedule([]) == []
    path = "/sections/{each("alg-1", "alg-2")}/assignments"
    set_peer_behavior("classroom", Behavior { path, response: :status(each(403, 500)) })
    write_schedule(["ann,alg-2"])
    expect run_apply().exit_code == 1 and listed_under("Arrivals", "alg-2") == ["ANN (ann)"]
    expect not_copied_to("alg-2") == ["{quiz("17")}. {failed}"]
    expect_no_change(() => { expect run_apply().exit_code == 1 })

    set_peer_behavior("classroom", Behavior {})
    expect preview_and_schedule(["ann,alg-2"]) == gets("1 saved mark", "alg-2")
    expect restored_in("alg-2") == [quiz("17")] and all_lists().join("").count(": 17") == 1
  })
}

test "a saved mark is listed as having failed if her enrollment is acknowledged and not made" {
  with_quiz(() => {
    expect schedule([]) == []
    Peers.is_ignoring_enrollments = true
    write_schedule(["ann,alg-2"])
    run = run_apply()
    expect run.exit_code == 1
    expect run.stderr == warnings([
      "not finished: the saved marks of ANN (ann) in ALG-2 (alg-2): the class doesn't have the student",
    ])

    expect not_copied_to("alg-2") == ["{quiz("17")}. {failed}"]
  })
}

test "back in her class, a mark is only listed as having failed if she's known to have left" {
  with_quiz(() => {
    has_left = each(true, false)
    if has_left { expect schedule([]) == [] } else { expect_refused_drop() }
    wait(10m)
    write_schedule(["ann,alg-1"])
    if has_left { Peers.enroll("ann", "alg-1") }

    earlier = each(0, 1)  // Her marks are read first, and then the assignments.
    Peers.refuse_request(earlier)
    expect run_apply().exit_code == if has_left or earlier == 0 { 1 } else { 0 }
    if has_left and earlier == 1 {
      expect not_copied_to("alg-1") == ["{quiz("17")}. {failed}"]
    } else {
      expect_17_left_behind()
    }
  })
}

test "whichever request is refused, the present teacher hears of every saved mark" {
  set_time_limit(300s)
  with_algebra(() => {
    // Marks wait from two classes, and one of them has no match.
    Peers.rename("alg-3", "c3", "Trip")
    expect schedule(["ann,alg-2"]) == [] and schedule([]) == []
    Peers.enroll("ann", "alg-3")
    write_schedule(["ann,alg-3"])

    // The run makes nine such requests.
    earlier = each(0..=9)
    Peers.refuse_request(earlier)
    expect run_apply().exit_code == if earlier < 9 { 1 } else { 0 }

    told = restored_in("alg-3") + not_copied_to("alg-3")
    for about in ["Quiz 1 (out of 20): 17", "Essay (out of 50): 41", "Lab (out of 10): 9"] {
      expect told.count(line => line.contains(about)) == 1
    }

    Peers.recover()
    _ = schedule(["ann,alg-3"])
    expect Peers.marks("ann", "alg-3") == anns_marks("c")[..2] and restored_in("alg-3").size == 2
    expect not_copied_to("alg-3") == ["{lab}. {no_match}"]
  })
}

// ## Saved marks over a term

table Class | id: Str {
  first     | "alg-1"
  second    | "alg-2"
  third     | "alg-3"
}

type Title = quiz | essay | lab
type Score = Int where 1 <= it <= 3

// What teachers may do before an export is applied. A mark with no score is cleared.
data Turn {
  marking: (Position, Score?)? = none,
  is_marked_during_drop: Bool = false,  // so that the drop gets 412
  is_removed_by_hand: Bool = false,
  renaming: (Class, Position, Title)? = none,
  locked: (Class, Position)? = none,
  enrolled_by_hand: Class? = none,
  class: Class?,
}

type Turns = List<Turn> where it.size <= 8

fn take_teachers_turn(turn: Turn, edit course: Course, edit ann: Pupil) {
  if turn.marking is some((at, score)) and copy ann.class is some(class) {
    _ = ann.scores.swap_remove(at)
    if turn.is_marked_during_drop {
      // The model isn't told of the drop, since it hasn't happened.
      Peers.clear_before("DELETE ann", "ann", class, assignment_id(class, at))
      expect_412([])
    } else {
      Peers.clear_mark("ann", class, assignment_id(class, at))
    }

    if score is some(given) {
      ann.scores[at] = "{given}"
      Peers.grade("ann", class, mark(assignment_id(class, at), "{given}"))
    }
  }

  if turn.is_removed_by_hand and ann.class.take() is some(class) {
    ann.scores.clear()
    Peers.remove_by_hand("ann", class)
  }

  if turn.renaming is some((class, at, title)) {
    course.titles[class.id][at] = title.name
    Peers.rename(class.id, assignment_id(class.id, at), title.name)
  }

  course.locked.clear()
  Peers.accept_marks()
  if turn.locked is some((class, at)) {
    course.locked.add(("{class.id}", at))
    Peers.ignore_marks(assignment_id(class.id, at), 409)
  }

  // The model isn't told, since this mustn't change where any mark ends up.
  if turn.enrolled_by_hand is some(class) { Peers.enroll("ann", class.id) }
}

fn expect_term_as_modeled(turns: [Turn]) {
  var course = Course {
    titles: Map.of_pairs([
      ("alg-1", ["quiz", "essay", "lab"]),
      ("alg-2", ["essay", "trip", "game"]),
      ("alg-3", ["lab", "quiz", "quiz"]),
    ]),
  }

  var ann = Pupil { class: "alg-1", scores: Map.of_pairs([(0, "1"), (1, "2"), (2, "3")]) }
  for class, listed in course.titles {
    for at, title in listed { Peers.assign(class, assignment_id(class, at), title) }
  }

  for at, score in ann.scores {
    Peers.grade("ann", "alg-1", mark(assignment_id("alg-1", at), score))
  }

  with_export([], () => {
    expect schedule(["ann,alg-1"]) == []  // This makes the folder.
    for turn in turns {
      take_teachers_turn(turn, edit course, edit ann)
      wait(10m)
      told = ann.move(course, turn.class.map(class => "{class.id}"))
      class = copy ann.class else {
        expect preview_and_schedule([]) == []
        continue
      }

      row = "ann,{class}"
      printed = if turn.locked is none { preview_and_schedule([row]) } else { schedule([row]) }
      count = told.restored.size.with_noun("saved mark", "saved marks")
      expect printed == if told.restored.is_empty() { [] } else { gets(count, class) }
      expect Set.of(Peers.marks("ann", class) else [])
        == Set.of(ann.scores.map((at, score) => mark(assignment_id(class, at), score)))
      expect told.restored.all(line => restored_in(class).has(line))
      expect told.not_copied.all(line => not_copied_to(class).any(other => other.starts_with(line)))
      expect_nothing_new()
    }
  })
}

test "over a term, saved marks go where a model says, and plan foresees it" (turns: Turns) {
  set_time_limit(300s)
  expect_term_as_modeled(turns)
}

fn each_class_or_none() -> Class? { each(none, some(Class.first), some(:second), some(:third)) }

test "wherever a student is enrolled by hand, and whatever the exports, the model holds" {
  set_time_limit(300s)
  expect_term_as_modeled([
    Turn { class: each_class_or_none() },
    Turn { enrolled_by_hand: each(Class.all), class: each_class_or_none() },
    Turn { class: :first },
  ])
}

test "whatever follows a drop that got 412, the model holds" {
  set_time_limit(300s)
  expect_term_as_modeled([
    Turn {
      marking: (0, each(none, some(Score(3)))),
      is_marked_during_drop: true,
      is_removed_by_hand: each(false, true),
      enrolled_by_hand: each(none, some(Class.first)),
      class: each_class_or_none(),
    },
    Turn { class: :first },
  ])
}
