// Whole terms, in which follow_model.tests says where each saved mark has to go.
import server/scenarios { Peers, wait }
import ../helpers/commands { expect_nothing_new, gets, preview_and_schedule, schedule, with_export }
import ../helpers/folder { not_copied_to, restored_in }
import ../helpers/unfinished_runs { expect_412 }
import /src/fake_service { mark, new_service }
import /src/follow_model { Course, Pupil }
import /src/term_model { Position, assignment_id }

with scenarios
with Peers = new_service()

table Class | id: Str {
  first     | "alg-1"
  second    | "alg-2"
  third     | "alg-3"
}

type Title = quiz | essay | lab
type Score = Int where 1 <= it <= 3

// What teachers may do before an export is applied. A mark with no score is cleared.
data Turn {
  marking: (Position, Score?)? = none,
  is_marked_during_drop: Bool = false,  // so that the drop gets 412
  is_removed_by_hand: Bool = false,
  renaming: (Class, Position, Title)? = none,
  locked: (Class, Position)? = none,
  enrolled_by_hand: Class? = none,
  class: Class?,
}

type Turns = List<Turn> where it.size <= 8

fn take_teachers_turn(turn: Turn, edit course: Course, edit ann: Pupil) {
  if turn.marking is some((at, score)) and copy ann.class is some(class) {
    _ = ann.scores.swap_remove(at)
    if turn.is_marked_during_drop {
      // The model isn't told of the drop, since it hasn't happened.
      Peers.clear_before("DELETE ann", "ann", class, assignment_id(class, at))
      expect_412([])
    } else {
      Peers.clear_mark("ann", class, assignment_id(class, at))
    }

    if score is some(given) {
      ann.scores[at] = "{given}"
      Peers.grade("ann", class, mark(assignment_id(class, at), "{given}"))
    }
  }

  if turn.is_removed_by_hand and ann.class.take() is some(class) {
    ann.scores.clear()
    Peers.remove_by_hand("ann", class)
  }

  if turn.renaming is some((class, at, title)) {
    course.titles[class.id][at] = title.name
    Peers.rename(class.id, assignment_id(class.id, at), title.name)
  }

  course.locked.clear()
  Peers.accept_marks()
  if turn.locked is some((class, at)) {
    course.locked.add(("{class.id}", at))
    Peers.ignore_marks(assignment_id(class.id, at), 409)
  }

  // The model isn't told, since this mustn't change where any mark ends up.
  if turn.enrolled_by_hand is some(class) { Peers.enroll("ann", class.id) }
}

fn expect_term_as_modeled(turns: [Turn]) {
  var course = Course {
    titles: Map.of_pairs([
      ("alg-1", ["quiz", "essay", "lab"]),
      ("alg-2", ["essay", "trip", "game"]),
      ("alg-3", ["lab", "quiz", "quiz"]),
    ]),
  }

  var ann = Pupil { class: "alg-1", scores: Map.of_pairs([(0, "1"), (1, "2"), (2, "3")]) }
  for class, listed in course.titles {
    for at, title in listed { Peers.assign(class, assignment_id(class, at), title) }
  }

  for at, score in ann.scores {
    Peers.grade("ann", "alg-1", mark(assignment_id("alg-1", at), score))
  }

  with_export([], () => {
    expect schedule(["ann,alg-1"]) == []  // This makes the folder.
    for turn in turns {
      take_teachers_turn(turn, edit course, edit ann)
      wait(10m)
      told = ann.move(course, turn.class.map(class => "{class.id}"))
      class = copy ann.class else {
        expect preview_and_schedule([]) == []
        continue
      }

      row = "ann,{class}"
      printed = if turn.locked is none { preview_and_schedule([row]) } else { schedule([row]) }
      count = told.restored.size.with_noun("saved mark", "saved marks")
      expect printed == if told.restored.is_empty() { [] } else { gets(count, class) }
      expect Set.of(Peers.marks("ann", class) else [])
        == Set.of(ann.scores.map((at, score) => mark(assignment_id(class, at), score)))
      expect told.restored.all(line => restored_in(class).has(line))
      expect told.not_copied.all(line => not_copied_to(class).any(other => other.starts_with(line)))
      expect_nothing_new()
    }
  })
}

test "over a term, saved marks go where a model says, and plan foresees it" (turns: Turns) {
  set_time_limit(300s)
  expect_term_as_modeled(turns)
}

fn each_class_or_none() -> Class? { each(none, some(Class.first), some(:second), some(:third)) }

test "wherever a student is enrolled by hand, and whatever the exports, the model holds" {
  set_time_limit(300s)
  expect_term_as_modeled([
    Turn { class: each_class_or_none() },
    Turn { enrolled_by_hand: each(Class.all), class: each_class_or_none() },
    Turn { class: :first },
  ])
}

test "whatever follows a drop that got 412, the model holds" {
  set_time_limit(300s)
  expect_term_as_modeled([
    Turn {
      marking: (0, each(none, some(Score(3)))),
      is_marked_during_drop: true,
      is_removed_by_hand: each(false, true),
      enrolled_by_hand: each(none, some(Class.first)),
      class: each_class_or_none(),
    },
    Turn { class: :first },
  ])
}
