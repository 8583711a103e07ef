// Marks that were saved for a removal that got 412, because one of them had just changed.
import server/scenarios { Peers, wait }
import ../helpers/commands {
  expect_no_change, expect_wait, gets, preview_and_schedule, run_apply, schedule, write_schedule,
}
import ../helpers/folder { dropped_from, list_for, not_dropped_from }
import ../helpers/scenes { expect_17_left_behind, with_algebra, with_quiz }
import ../helpers/unfinished_runs { expect_412, expect_refused_drop, run_with }
import /src/fake_service { RemovalAnswer, mark, new_service }

with scenarios
with Peers = new_service()

test "after a 412, a cleared mark doesn't come back for a student who is kept" {
  with_quiz(() => {
    Peers.clear_before("DELETE ann", "ann", "alg-1", "a1")
    expect_412([])
    wait(10m)
    expect_no_change(() => { expect preview_and_schedule(["ann,alg-1"]) == [] })
    expect_17_left_behind()
  })
}

test "after a 412, a cleared mark doesn't follow a student who is dropped again or switched" {
  with_quiz(() => {
    if each(false, true) { expect_refused_drop() }
    Peers.clear_before("DELETE ann", "ann", "alg-1", "a1")
    expect_412([])
    if each(true, false) { expect schedule([]) == [] }

    expect preview_and_schedule(["ann,alg-2"]) == [] and Peers.marks("ann", "alg-2") == []
    expect_17_left_behind()
  })
}

test "after a 412, a corrected mark doesn't follow a student who is removed by hand" {
  with_quiz(() => {
    if each(false, true) { expect_refused_drop() }
    Peers.grade_before("DELETE ann", "ann", "alg-1", mark("a1", "19"))
    expect_412([])
    Peers.remove_by_hand("ann", "alg-1")

    expect preview_and_schedule(["ann,alg-2"]) == [] and Peers.marks("ann", "alg-2") == []
    expect_17_left_behind()
  })
}

test "after a 412, just the marks that are saved again follow" {
  with_algebra(() => {
    Peers.grade_before("DELETE ann", "ann", "alg-1", mark("a1", "19"))
    Peers.clear_before("DELETE ann", "ann", "alg-1", "a3")
    expect_412([])
    expect schedule([]) == []

    outdated: List<Text> = [
      `ANN (ann), Quiz 1 (out of 20): 17 "Good"`,
      "ANN (ann), Lab (out of 10): 9",
    ]
    expect not_dropped_from("alg-1") == outdated
    expect dropped_from("alg-1")
      == ["ANN (ann), Essay (out of 50): 41", "ANN (ann), Quiz 1 (out of 20): 19"]

    expect preview_and_schedule(["ann,alg-3"]) == gets("2 saved marks", "alg-3")
    expect Peers.marks("ann", "alg-3") == [mark("c2", "41"), mark("c1", "19")]
    expect not_dropped_from("alg-1") == outdated and list_for("alg-1").count("ANN") == 2
  })
}

test "after a 412 in a switch, no mark follows, even if an undone switch had saved it too" {
  with_algebra(() => {
    if each(false, true) {
      write_schedule(["ann,alg-2"])
      expect run_with(:timed_out) == 1
      wait(10m)
      expect schedule(["ann,alg-1"]) == []
    }

    Peers.clear_before("DELETE ann", "ann", "alg-1", "a3")
    expect_412(["ann,alg-2"])
    Peers.remove_by_hand("ann", "alg-1")

    expect preview_and_schedule(["ann,alg-3"]) == []
    expect Peers.marks("ann", "alg-3") == [mark("c1", "17", "Good")]
  })
}

test "a 412 counts even if the student is removed by hand at that moment" {
  with_quiz(() => {
    Peers.answer_removal(RemovalAnswer { code: 412, is_gone_after: true })
    expect schedule([]) == [] and preview_and_schedule(["ann,alg-2"]) == []
    expect_17_left_behind()
  })
}

test "a 412 counts even if an earlier try failed, or the class can't be read afterward" {
  with_quiz(() => {
    if each(false, true) { Peers.answer_removal(RemovalAnswer { code: 504 }) }
    Peers.answer_removal(RemovalAnswer { code: 412, is_down_after: each(false, true) })
    write_schedule([])
    expect run_apply().exit_code == 1

    Peers.recover()
    Peers.remove_by_hand("ann", "alg-1")
    expect preview_and_schedule(["ann,alg-2"]) == []
    expect_17_left_behind()
  })
}

test "a 412 doesn't count if it's for a repeat of a try that worked" {
  with_quiz(() => {
    Peers.answer_removal(RemovalAnswer { code: 504, is_gone_after: true })
    Peers.answer_removal(RemovalAnswer { code: 412 })
    expect schedule([]) == [] and dropped_from("alg-1").size == 1
    expect preview_and_schedule(["ann,alg-2"]) == gets("1 saved mark", "alg-2")
  })
}

test "after a 412, a mark that's saved again follows, even with the same version" {
  with_quiz(() => {
    Peers.answer_removal(RemovalAnswer { code: 412 })
    expect_412([])
    expect schedule([]) == [] and dropped_from("alg-1").size == 1
    expect preview_and_schedule(["ann,alg-2"]) == gets("1 saved mark", "alg-2")
  })
}

test "a 412 leaves the wait as it is" {
  with_quiz(() => {
    Peers.grade_before("DELETE ann", "ann", "alg-1", mark("a1", "19"))
    expect_412([])
    write_schedule(["ann,alg-1"])
    expect_wait("so wait 10 minutes")

    Peers.clear_mark("ann", "alg-1", "a1")
    expect run_apply().exit_code == 0
  })
}
