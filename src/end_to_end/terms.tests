// Whole terms, in which the export changes between runs. term_model.tests says what teachers are
// owed.
import server/scenarios { Peers, power_loss, wait }
import ../fake_service { mark, new_service }
import ../term_model { Place, Position, Term, assignment_id, is_followed, titles }
import ./helpers/commands { expect_wait, run_apply, with_export, write_schedule }
import ./helpers/folder { list_for, saved_marks }
import ./helpers/unfinished_runs { Cut, Removals, run_until, run_with }

with scenarios
with Peers = new_service()

type Who = ann | bo

// One student's rows of an export. `alg-3` has two quizzes, so it matches differently.
table Schedule | classes: Str {
  first        | "alg-1"
  second       | "alg-2"
  third        | "alg-3"
  other_course | "bio-1"
  both_courses | "alg-2 bio-1"
  two_sections | "alg-1 alg-2"
  with_chess   | "alg-1 chess"
  homeroom     | "homeroom"
}

fn export_for(ann: Schedule, bo: Schedule) -> List<Place> {
  ann.classes.words().map(class => Place { student: "ann", class })
    + bo.classes.words().map(class => Place { student: "bo", class })
}

// Ann starts in alg-1 and Bo in alg-2, each with a mark for every assignment.
fn with_term(scene: fn()) {
  for class, listed in titles {
    for at, title in listed { Peers.assign(class, assignment_id(class, at), title) }
  }

  for at in 0..3 {
    Peers.grade("ann", "alg-1", mark(assignment_id("alg-1", at), "A{at}"))
    Peers.grade("bo", "alg-2", mark(assignment_id("alg-2", at), "B{at}"))
  }

  with_export([], scene)
}

// Has the model watch while `run` applies this export.
fn watch_run(edit term: Term, export: [Place], run: fn()) {
  write_schedule(export.map(place => place.row()))
  before = copy Peers.seats
  removed_earlier = Peers.destroyed.size
  run()
  destroyed = copy Peers.destroyed
  term.watch(export, before, copy Peers.seats, destroyed[removed_earlier..])

  saved = saved_marks().map(((kept, _)) => kept)
  expect destroyed.all(seat => seat.marks.all(lost => saved.has(lost)))
}

fn expect_run_to_finish(edit term: Term, export: [Place]) {
  watch_run(edit term, export, () => {
    run = run_apply()
    is_anyone_stuck =
      Peers.seats.any(seat => not export.has(Place { student: seat.student, class: seat.section }))
    expect run.exit_code == if is_anyone_stuck { 1 } else { 0 }
  })

  seats = copy Peers.seats
  expect is_followed(export, seats)
  term.expect_told(Map.of(titles.keys(), class => (class, list_for(class))), export, seats)
}

test "a switch that's killed at any write, and then changed, leaves no teacher untold" {
  set_time_limit(300s)
  with_term(() => {
    var term = Term()
    cut = Cut { writes: each(0..4), does_last_write: each(false, true), ending: :kill }
    watch_run(edit term, export_for(:second, :second), () => run_until(cut))
    expect Peers.marks("ann", "alg-1") is not none or cut.writes == 3 and cut.does_last_write
    expect list_for("alg-2") == ""

    expect_run_to_finish(edit term, export_for(each(Schedule.all), :second))
  })
}

test "a drop that's killed at any write, and then changed, is only called one if it stands" {
  set_time_limit(300s)
  with_term(() => {
    var term = Term()
    cut = Cut { writes: each(0..2), does_last_write: each(false, true), ending: :kill }
    watch_run(edit term, export_for(:other_course, :second), () => run_until(cut))
    expect_run_to_finish(edit term, export_for(each(Schedule.all), :second))
    expect_run_to_finish(edit term, export_for(each(Schedule.second, :other_course), :second))
  })
}

test "whatever fails, a run with another export tells teachers of both" {
  set_time_limit(300s)
  with_term(() => {
    var term = Term()
    watch_run(edit term, export_for(:second, :second), () => {
      _ = simulate(() => run_apply())
      power_loss()
      wait(10m)
    })

    expect_run_to_finish(edit term, export_for(each(Schedule.first, :third, :other_course), :first))
  })
}

// A teacher may mark an assignment in each of a student's classes, and then an export is applied.
data Day { marking: (Who, Position)?, ann: Schedule, bo: Schedule, cut: Cut? }
type Days = List<Day> where it.size <= 5

test "over a term of runs that are cut short, teachers hear of everything" (days: Days) {
  set_time_limit(300s)
  with_term(() => {
    var term = Term()
    for number, day in days {
      if day.marking is some((who, at)) {
        for seat in Peers.seats.filter(seat => seat.student == who.name) {
          score = "{number}{seat.section}"
          Peers.grade(who.name, seat.section, mark(assignment_id(seat.section, at), score))
        }
      }

      export = export_for(day.ann, day.bo)
      if day.cut is some(cut) {
        watch_run(edit term, export, () => run_until(cut))
      } else {
        expect_run_to_finish(edit term, export)
      }

      wait(24h)
    }

    expect_run_to_finish(edit term, export_for(:second, :third))
  })
}

// ## Removals that land late

// No sum of these is just under ten minutes, where the runs' own seconds would matter.
table Pause | length: Duration {
  no_time   | 0s
  short     | 4m
  long      | 10m
}

// After a pause, the held removals may land and Ann may get a mark. Then an export is applied.
data Attempt {
  pause: Pause,
  do_removals_land: Bool,
  is_marked: Bool,
  ann: Schedule,
  removals: Removals,
}

type Attempts = List<Attempt> where it.size <= 5

// Returns the places that students have been removed from while `scene` ran.
fn removed_during(scene: fn()) -> List<Place> {
  earlier = Peers.destroyed.size
  scene()
  Peers.destroyed[earlier..].map(seat => Place { student: seat.student, class: seat.section })
}

test "an export waits just when it has to, and no late removal goes against it" (
  attempts: Attempts,
) {
  set_time_limit(300s)
  with_term(() => {
    var accepted = List<Place>(), unmade = Map<Place, Moment>()
    for number, attempt in attempts {
      wait(attempt.pause.length)
      if attempt.do_removals_land {
        for place in removed_during(() => Peers.deliver_removals(Clock.now())) {
          expect not accepted.has(place)
          _ = unmade.swap_remove(place)
        }
      }

      for seat in Peers.seats.filter(seat => attempt.is_marked and seat.student == "ann") {
        Peers.grade("ann", seat.section, mark(assignment_id(seat.section, 0), "{number}"))
      }

      export = export_for(attempt.ann, :second)
      write_schedule(export.map(place => place.row()))
      if unmade.any((place, sent) => export.has(place) and Clock.now() < sent + 10m) {
        expect_wait("so wait")
        continue
      }

      accepted = export
      held_earlier = Peers.held_removals.size
      for place in removed_during(() => { expect run_with(attempt.removals) != 2 }) {
        _ = unmade.swap_remove(place)
      }

      for request in copy Peers.held_removals[held_earlier..] {
        unmade[Place { student: request.route[4], class: request.route[2] }] = request.at
      }
    }

    landed = removed_during(() => Peers.deliver_removals(Clock.now()))
    expect not landed.any(place => accepted.has(place))
  })
}
