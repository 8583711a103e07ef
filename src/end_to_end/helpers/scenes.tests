// The classes that tests of several subjects start from.
import server/scenarios { Peers }
import /src/fake_service { mark, new_service }
import /src/school { Mark }
import ./commands { lines, schedule, with_export }
import ./folder { all_lists, list_for, not_dropped_from }

with scenarios
with Peers = new_service()

// Ann is in alg-1 with a mark for its quiz, and the export puts her in alg-2, which has one too.
pub fn with_switch(scene: fn()) {
  Peers.assign("alg-1", "a1", "Quiz")
  Peers.assign("alg-2", "b1", "quiz")
  Peers.grade("ann", "alg-1", mark("a1", "7.50", "Good"))
  with_export(["ann,alg-2"], scene)
}

// Ann is in chess with a mark, and homeroom has an assignment that's just like that one.
pub fn with_chess(rows: [Text], scene: fn()) {
  Peers.assign("chess", "c1", "Week 1")
  Peers.assign("homeroom", "h1", "Week 1")
  Peers.grade("ann", "chess", mark("c1", "3"))
  with_export(rows, scene)
}

// Thirteen students drop two courses each, and Ann joins a class.
pub fn with_26_drops(scene: fn()) {
  for number in 0..13 {
    for class in ["alg-1", "bio-1"] { Peers.enroll("s{number}", class) }
  }

  with_export(["ann,alg-1", "-,bio-1"], scene)
}

// ## Ann with one mark

// Ann is in alg-1 with 17 for Quiz 1, which alg-2 and alg-3 have too. The folder has no records.
pub fn with_quiz(scene: fn()) {
  for (class, id) in [("alg-1", "a1"), ("alg-2", "b1"), ("alg-3", "c1")] {
    Peers.assign(class, id, "Quiz 1", 20)
  }

  Peers.grade("ann", "alg-1", mark("a1", "17"))
  with_export([], () => {
    expect schedule(["ann,alg-1"]) == []
    scene()
  })
}

pub fn quiz(score: Str) -> Text { "ANN (ann), Quiz 1 (out of 20): {score}, from ALG-1 (alg-1)" }

pub fn expect_17_left_behind() {
  expect not_dropped_from("alg-1") == ["ANN (ann), Quiz 1 (out of 20): 17"]
  expect all_lists().join("").count(": 17") == 1
}

// ## Ann with three marks

// Ann is in alg-1 with three marks. alg-3 has the same assignments, and alg-2 only the same quiz.
pub fn with_algebra(scene: fn()) {
  for (class, prefix) in [("alg-1", "a"), ("alg-3", "c")] {
    Peers.assign(class, "{prefix}1", "Quiz 1", 20)
    Peers.assign(class, "{prefix}2", "Essay", 50)
    Peers.assign(class, "{prefix}3", "Lab", 10)
  }

  Peers.assign("alg-2", "b1", "Quiz 1", 20)
  Peers.assign("alg-2", "b2", "Essay", 100)
  for entered in anns_marks("a") { Peers.grade("ann", "alg-1", entered) }
  with_export([], scene)
}

pub fn anns_marks(prefix: Str) -> List<Mark> {
  [mark("{prefix}1", "17", "Good"), mark("{prefix}2", "41"), mark("{prefix}3", "9")]
}

pub const essay = "ANN (ann), Essay (out of 50): 41, from ALG-1 (alg-1)"
pub const lab = "ANN (ann), Lab (out of 10): 9, from ALG-1 (alg-1)"

pub fn expect_restored_in_alg_3() {
  expect Peers.marks("ann", "alg-3") == anns_marks("c")
  expect list_for("alg-1") == "ALG-1 (alg-1), Teacher of alg-1\n\nNothing to report.\n"
  expect list_for("alg-3") == lines([
    "ALG-3 (alg-3), Teacher of alg-3",
    "",
    "Arrivals",
    "  2027-03-01  ANN (ann)",
    "",
    "Marks restored from an earlier class",
    `  2027-03-01  ANN (ann), Quiz 1 (out of 20): 17 "Good", from ALG-1 (alg-1)`,
    "  2027-03-01  ANN (ann), Essay (out of 50): 41, from ALG-1 (alg-1)",
    "  2027-03-01  ANN (ann), Lab (out of 10): 9, from ALG-1 (alg-1)",
  ])
}
