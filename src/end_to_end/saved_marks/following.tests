// Which saved marks follow a student, and what becomes of them in her present class.
import server/scenarios { CommandResult, Peers, wait }
import ../helpers/commands {
  expect_no_change, expect_nothing_new, gets, lines, preview_and_schedule, run_apply, run_plan,
  run_plan_with_report, schedule, write_schedule,
}
import ../helpers/folder { all_lists, list_for, no_match, not_copied_to, restored_in }
import ../helpers/scenes { essay, expect_restored_in_alg_3, lab, with_algebra, with_chess }
import ../helpers/unfinished_runs { run_with }
import /src/fake_service { mark, new_service }

with scenarios
with Peers = new_service()

test "a dropped student's marks follow her, and one that's then cleared stays cleared" {
  with_algebra(() => {
    expect schedule([]) == []
    write_schedule(["ann,alg-3"])
    expect run_apply() == CommandResult {
      stdout: lines([
        "ANN (ann) joins ALG-3 (alg-3)",
        "ANN (ann) gets 3 saved marks in ALG-3 (alg-3)",
        "Made 1 of 1 change.",
      ]),
    }

    expect_restored_in_alg_3()
    expect_no_change(expect_nothing_new)

    Peers.clear_mark("ann", "alg-3", "c2")
    expect_nothing_new()
    expect schedule(["ann,alg-1"]) == []
    expect Peers.marks("ann", "alg-1") == [mark("a1", "17", "Good"), mark("a3", "9")]
  })
}

test "marks that a switch left behind follow at the next switch" {
  with_algebra(() => {
    expect schedule(["ann,alg-2"]) == []
    expect_nothing_new()
    Peers.grade("ann", "alg-2", mark("b1", "18"))

    expect schedule(["ann,alg-3"]) == gets("2 saved marks", "alg-3")
    expect Peers.marks("ann", "alg-3") == [mark("c1", "18"), mark("c2", "41"), mark("c3", "9")]
    expect restored_in("alg-3") == [essay, lab] and not_copied_to("alg-2") == []
  })
}

test "a mark with no match in either class is on both lists, and a new teacher's too" {
  with_algebra(() => {
    Peers.rename("alg-3", "c3", "Trip")
    expect schedule(["ann,alg-2"]) == []
    expect schedule(["ann,alg-3"]) == gets("1 saved mark", "alg-3")
    for class in ["alg-2", "alg-3"] { expect not_copied_to(class) == ["{lab}. {no_match}"] }
    expect_nothing_new()

    Peers.set_teacher("alg-3", "t-substitute")
    expect schedule(["ann,alg-3"]) == [] and not_copied_to("substitute") == ["{lab}. {no_match}"]
    expect_nothing_new()
  })
}

test "a copy that's refused or not kept is tried again by every run" {
  with_algebra(() => {
    expect schedule(["ann,alg-2"]) == []
    Peers.assign("alg-2", "b3", "lab")
    Peers.ignore_marks("b3", each(409, 422, 201))
    expect schedule(["ann,alg-2"]) == []
    expect not_copied_to("alg-2")
      == ["{essay}. {no_match}", "{lab}. The classroom service didn't accept it."]
    expect_nothing_new()

    Peers.accept_marks()
    expect run_apply() == CommandResult {
      stdout: lines(["ANN (ann) gets 1 saved mark in ALG-2 (alg-2)", "Made 0 of 0 changes."]),
    }

    expect restored_in("alg-2") == [lab] and not_copied_to("alg-2") == ["{essay}. {no_match}"]
  })
}

test "the present teacher's mark stands, and the saved one isn't entered once that's cleared" {
  with_algebra(() => {
    expect schedule(["ann,alg-2"]) == []
    Peers.assign("alg-2", "b3", "lab")
    if each(true, false) {
      Peers.grade("ann", "alg-2", mark("b3", "7"))
    } else {
      Peers.grade_before("PUT b3", "ann", "alg-2", mark("b3", "7"))
    }

    expect schedule(["ann,alg-2"]) == []
    expect Peers.marks("ann", "alg-2") == [mark("b1", "17", "Good"), mark("b3", "7")]
    expect not_copied_to("alg-2") == ["{essay}. {no_match}", "{lab}. This class already has 7."]

    Peers.clear_mark("ann", "alg-2", "b3")
    expect_nothing_new()
    expect Peers.marks("ann", "alg-2") == [mark("b1", "17", "Good")]
  })
}

test "a mark that the teacher has typed in again is restored" {
  with_algebra(() => {
    expect schedule(["ann,alg-2"]) == []
    Peers.assign("alg-2", "b3", "lab")
    Peers.grade("ann", "alg-2", mark("b3", "9"))
    expect schedule(["ann,alg-2"]) == gets("1 saved mark", "alg-2")
    expect restored_in("alg-2") == [lab]
  })
}

test "back in her class, a mark that isn't restored is listed once, as not copied" {
  with_algebra(() => {
    expect schedule([]) == []
    Peers.grade_before("PUT a3", "ann", "alg-1", mark("a3", "7"))
    expect schedule(["ann,alg-1"]) == gets("2 saved marks", "alg-1")
    expect not_copied_to("alg-1") == ["{lab}. This class already has 7."]
    expect list_for("alg-1").count("Lab") == 1
  })
}

test "of two marks for one assignment, the one that was saved last goes first" {
  with_algebra(() => {
    expect schedule(["ann,alg-2"]) == []
    Peers.assign("alg-2", "b3", "Lab")
    Peers.grade("ann", "alg-2", mark("b3", "6"))
    expect schedule([]) == []

    expect schedule(["ann,alg-3"]) == gets("3 saved marks", "alg-3")
    expect Peers.marks("ann", "alg-3")
      == [mark("c1", "17", "Good"), mark("c3", "6"), mark("c2", "41")]
    expect restored_in("alg-3") == [
      `ANN (ann), Quiz 1 (out of 20): 17 "Good", from ALG-2 (alg-2)`,
      "ANN (ann), Lab (out of 10): 6, from ALG-2 (alg-2)",
      essay,
    ]
    expect not_copied_to("alg-3") == ["{lab}. This class already has 6."]
  })
}

test "a mark that two departures saved is restored once" {
  with_algebra(() => {
    write_schedule(["ann,alg-2"])
    expect run_with(:timed_out) == 1
    wait(10m)
    expect schedule(["ann,alg-1"]) == [] and schedule(["ann,alg-2"]) == []
    expect not_copied_to("alg-2").size == 2

    expect schedule(["ann,alg-3"]) == gets("2 saved marks", "alg-3")
    expect restored_in("alg-3") == [essay, lab]
  })
}

// ## Marks that don't follow

test "a score that was corrected or withdrawn before the removal doesn't follow" {
  with_algebra(() => {
    write_schedule([])
    expect run_with(:timed_out) == 1
    Peers.grade("ann", "alg-1", mark("a1", "19"))
    Peers.clear_mark("ann", "alg-1", "a3")
    Peers.deliver_removals(Clock.now())  // It gets 412.

    expect schedule([]) == []
    expect schedule(["ann,alg-3"]) == gets("2 saved marks", "alg-3")
    expect Peers.marks("ann", "alg-3") == [mark("c2", "41"), mark("c1", "19")]
  })
}

test "no mark goes to another course or student, to one of two classes, or from last term" {
  with_algebra(() => {
    Peers.assign("bio-1", "d1", "Quiz 1", 20)
    expect schedule([]) == []
    expect schedule(["ann,bio-1", "bo,alg-3"]) == []
    expect schedule(["ann,alg-2", "ann,alg-3"]) == []
    expect schedule([]) == []
    Peers.unlisted.add("alg-1")
    expect schedule(["ann,alg-3"]) == []
    expect (Peers.seats + Peers.destroyed[1..]).all(seat => seat.marks.is_empty())
  })
}

test "a mark from chess waits for chess, though homeroom's course is blank too" {
  with_chess([], () => {
    expect schedule([]) == []
    expect schedule(["ann,homeroom"]) == [] and Peers.marks("ann", "homeroom") == []
    expect schedule(["ann,homeroom", "ann,chess"]) == gets("1 saved mark", "chess")
    expect Peers.marks("ann", "chess") == [mark("c1", "3")]
  })
}

// ## Previews

test "plan says who would get saved marks if it's given the folder, and changes nothing" {
  with_algebra(() => {
    expect schedule([]) == []
    write_schedule(["ann,alg-3"])
    earlier_lists = all_lists()
    expect_no_change(() => {
      joins = "ANN (ann) joins ALG-3 (alg-3)"
      expect run_plan() == CommandResult { stdout: lines([joins, "1 change to make."]) }
      expect run_plan_with_report() == CommandResult {
        stdout: lines([
          joins,
          "ANN (ann) gets 3 saved marks in ALG-3 (alg-3)",
          "1 change to make.",
        ]),
      }
    })

    expect all_lists() == earlier_lists
  })
}

test "plan allows for the marks that a switch will copy first" {
  with_algebra(() => {
    expect schedule(["ann,alg-2"]) == []
    Peers.assign("alg-2", "b3", "Lab")
    score = each("6", "9")
    Peers.grade("ann", "alg-2", mark("b3", score))
    class = each("alg-1", "alg-3")
    expect preview_and_schedule(["ann,{class}"])
      == gets(if score == "9" { "2 saved marks" } else { "1 saved mark" }, class)
  })
}

test "plan doesn't count the marks of a departure that will be made again" {
  with_algebra(() => {
    write_schedule([each("ann,alg-2", "ann,bio-1")])
    expect run_with(:timed_out) == 1
    wait(10m)
    expect preview_and_schedule(["ann,{each("alg-1", "alg-3")}"]) == []
  })
}
