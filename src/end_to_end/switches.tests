// Students who switch sections, and the marks that are copied for them.
import server/scenarios { Behavior, CommandResult, Peers, checkpoint, set_peer_behavior }
import ../fake_service { mark, new_service }
import ../report { Outcome }
import ./helpers/commands {
  anns_switch, lines, run_apply, warnings, with_export, write_export, write_schedule,
}
import ./helpers/folder { list_for, saved_marks, saved_records }
import ./helpers/scenes { with_quiz, with_switch }

with scenarios
with Peers = new_service()

test "a switch enrolls, copies and then removes" {
  with_switch(() => {
    expect run_apply() == CommandResult {
      stdout: lines([
        "ANN (ann) switches from ALG-1 (alg-1) to ALG-2 (alg-2)",
        "Made 1 of 1 change.",
      ]),
    }

    expect Peers.marks("ann", "alg-2") == [mark("b1", "7.50", "Good")]
    expect Peers.marks("ann", "alg-1") is none
    expect saved_marks() == [(mark("a1", "7.50", "Good"), Outcome.copied)]
  })
}

test "ids that mean something in a URL reach the right student and assignment" {
  with_switch(() => {
    odd = each("ann?x", "ann#x", "ann/marks/b1", "%61nn", "ann é+")
    Peers.assign("alg-1", "a2", "Essay")
    Peers.assign("alg-2", odd, "Essay")
    Peers.grade(odd, "alg-1", mark("a2", "9", `"Good" \ work`))
    write_export(["ann,alg-1", "{odd},alg-2"])

    expect run_apply().exit_code == 0
    expect Peers.marks(odd, "alg-1") is none
    expect Peers.marks(odd, "alg-2") == [mark(odd, "9", `"Good" \ work`)]
    expect Peers.marks("ann", "alg-1") == [mark("a1", "7.50", "Good")]
  })
}

test "an id that would name the whole class is never sent" {
  Peers.enroll(each("", ".", ".."), "alg-1")
  with_export(["-,alg-1"], () => {
    since = checkpoint()
    expect run_apply().exit_code == 1 and since.outgoing_calls("DELETE").is_empty()
  })
}

test "a mark without exactly one match is saved, and not copied" {
  with_switch(() => {
    Peers.assign("alg-2", "b2", "Essay")
    Peers.assign("alg-2", "b3", "Quiz")  // This one is on the second page.
    Peers.assign("alg-1", "a2", "Project")
    Peers.grade("ann", "alg-1", mark("a2", "8"))
    Peers.grade("ann", "alg-1", mark("deleted", "9"))

    expect run_apply().exit_code == 0 and Peers.marks("ann", "alg-2") == []
    expect saved_marks() == [
      (mark("a1", "7.50", "Good"), Outcome.several_matches),
      (mark("a2", "8"), Outcome.no_match),
      (mark("deleted", "9"), Outcome.no_match),
    ]
  })
}

test "the new teacher's mark stands, even if it's entered while the copy is on its way" {
  with_switch(() => {
    theirs = mark("b1", each("3", "7.50"))
    if each(true, false) {
      Peers.grade("ann", "alg-2", theirs)
    } else {
      Peers.grade_before("PUT b1", "ann", "alg-2", theirs)
    }

    expect run_apply().exit_code == 0 and Peers.marks("ann", "alg-2") == [theirs]
    expect saved_marks() == [(mark("a1", "7.50", "Good"), Outcome.already_marked(theirs))]
  })
}

test "a copy that's refused, or acknowledged and not kept, isn't taken as confirmed" {
  with_switch(() => {
    Peers.ignore_marks("b1", each(409, 422, 201))
    expect run_apply().exit_code == 0
    expect saved_marks() == [(mark("a1", "7.50", "Good"), Outcome.not_accepted)]
  })
}

test "a student stays in the old class if a copy fails" {
  with_switch(() => {
    Peers.ignore_marks("b1", each(403, 404, 500))
    expect run_apply().exit_code == 1 and Peers.destroyed.is_empty()
  })
}

test "a copy that fails stops the switch, with no more marks sent and no departure recorded" {
  with_quiz(() => {
    Peers.assign("alg-1", "a2", "Essay", 50)
    Peers.assign("alg-2", "b2", "Essay", 50)
    Peers.grade("ann", "alg-1", mark("a2", "41"))
    Peers.ignore_marks("b1", 403)
    write_schedule(["ann,alg-2"])

    since = checkpoint()
    expect run_apply().exit_code == 1
    expect since.outgoing_calls("PUT /sections/alg-2/students/ann/marks").size == 1
    expect Peers.marks("ann", "alg-1") == [mark("a1", "17"), mark("a2", "41")]
    expect Peers.marks("ann", "alg-2") == []
    expect saved_records() is [only] and only.event is :arrivals(_)
    expect list_for("alg-2") == lines([
      "ALG-2 (alg-2), Teacher of alg-2",
      "",
      "Arrivals",
      "  2027-03-01  ANN (ann), from ALG-1 (alg-1)",
    ])
  })
}

test "a student stays in the old class if her enrollment is acknowledged and not made" {
  with_quiz(() => {
    Peers.is_ignoring_enrollments = true
    write_schedule(["ann,alg-2"])
    run = run_apply()
    expect run.exit_code == 1
    expect run.stderr
      == warnings(["not finished: {anns_switch}: the new class doesn't have the student"])
    expect Peers.marks("ann", "alg-1") == [mark("a1", "17")]
  })
}

test "a student stays in the old class if the new one won't have them" {
  with_switch(() => {
    path = "/sections/alg-2/students/ann"
    set_peer_behavior("classroom", Behavior { path, response: :status(each(404, 409, 503)) })
    expect run_apply().exit_code == 1 and Peers.destroyed.is_empty()
  })
}

test "a mark that the old teacher enters during a switch follows the student at the next run" {
  with_switch(() => {
    Peers.assign("alg-1", "a2", "Essay")
    Peers.assign("alg-2", "b2", "Essay")
    Peers.grade_before("PUT b1", "ann", "alg-1", mark("a2", "9"))
    expect run_apply().exit_code == 1 and Peers.destroyed.is_empty()

    expect run_apply().exit_code == 0 and Peers.marks("ann", "alg-1") is none
    expect Peers.marks("ann", "alg-2") == [mark("b1", "7.50", "Good"), mark("b2", "9")]
  })
}
