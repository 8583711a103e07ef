// Works out what teachers are owed over a term, just by watching the service between runs. It
// shares no code with the program.
import ./fake_service { FakeSeat }
import ./samples { are_one_course, section }

// The titles of each class's assignments. An assignment's id is its class and its position here.
pub const titles: Map<Text, List<Text>> = Map.of_pairs([
  ("alg-1", ["Quiz", "Essay", "Project"]),
  ("alg-2", ["Essay", "Quiz", "Lab"]),
  ("alg-3", ["Quiz", "Essay", "Quiz"]),
  ("bio-1", ["Quiz", "Essay", "Lab"]),
  ("chess", ["Quiz", "Essay", "Game"]),
  ("homeroom", ["Quiz", "Essay", "Trip"]),
])

pub type Position = Int where 0 <= it <= 2

pub fn assignment_id(class: Str, at: Int) -> Text { "{class}/{at}" }

// A row of the export.
pub data Place { student: Text, class: Text }

pub fn Place.row(self) -> Text { "{@student},{@class}" }

// A line that the teacher of `place` has to get, unless the mark is restored. Every score that a
// teacher gives is different.
data OwedMark {
  place: Place,
  score: Text,
  text: Text,
  origin: Text,                 // how any class that it's offered to describes it
  seen_in: Set<Text> = Set(),   // the student's classes that have had it since
  has_been_back: Bool = false,  // the student has since been in the class of `place`
}

pub type Term {
  arrivals: Set<Place> = Set(),
  marks: List<OwedMark> = [],
  destroyed: List<FakeSeat> = [],
  dropped: Set<Place> = Set(),  // the student last left this class for no other of its course
}

pub fn Term.new() -> Term { Term {} }

fn place_of(seat: FakeSeat) -> Place { Place { student: seat.student, class: seat.section } }

fn is_in(seats: [FakeSeat], place: Place) -> Bool { seats.any(seat => place_of(seat) == place) }

fn has_score(seats: [FakeSeat], place: Place, score: Str) -> Bool {
  seats.any(seat => place_of(seat) == place and seat.marks.any(mark => mark.score == score))
}

// Where the export puts the student in this class's course.
fn places_in_course(export: [Place], place: Place) -> List<Place> {
  export.filter(row => row.student == place.student and are_one_course(row.class, place.class))
}

fn title_of(class: Str, id: Str) -> Text {
  listed = titles.get(class) else panic("every class has titles")
  listed[id.cut('/').1?.to_int() else panic("an id ends with a position")]
}

fn is_only_one(class: Str, title: Str) -> Bool {
  titles.get(class) is some(listed) and listed.count(other => other == title) == 1
}

// Takes in one run, whether or not it finished, and checks what must hold even so.
pub fn Term.watch(
  edit self,
  export: [Place],
  before: [FakeSeat],
  after: [FakeSeat],
  removed: [FakeSeat],
) {
  @destroyed.extend(removed)
  for seat in after {
    if not is_in(before, place_of(seat)) {
      expect export.has(place_of(seat))
      @arrivals.add(place_of(seat))
    }

    expect_true_copies(seat, before, @destroyed)
  }

  for seat in removed { @watch_removal(seat, export, after) }

  for edit owed in @marks {
    if is_in(after, owed.place) { owed.has_been_back = true }
    for seat in after.filter(seat => seat.student == owed.place.student) {
      if has_score(after, place_of(seat), owed.score) { owed.seen_in.add(seat.section) }
    }
  }
}

// Earlier marks stand. Each new one is back in its own assignment, or comes from the one that
// matches in a class that the student is in or was removed from.
fn expect_true_copies(seat: FakeSeat, before: [FakeSeat], destroyed: [FakeSeat]) {
  earlier = before.filter(other => place_of(other) == place_of(seat)).flat_map(other => other.marks)
  expect earlier.all(mark => seat.marks.has(mark))

  for entered in seat.marks.filter(mark => not earlier.has(mark)) {
    if destroyed.any(own => place_of(own) == place_of(seat) and own.marks.has(entered)) { continue }

    title = title_of(seat.section, "{entered.assignment}")
    expect is_only_one(seat.section, title) and (before + destroyed).any(source => {
      source.student == seat.student
        and are_one_course(source.section, seat.section)
        and is_only_one(source.section, title)
        and source.marks.any(mark => {
          mark.score == entered.score and title_of(source.section, "{mark.assignment}") == title
        })
    })
  }
}

fn Term.watch_removal(edit self, seat: FakeSeat, export: [Place], after: [FakeSeat]) {
  from = place_of(seat)
  targets = places_in_course(export, from)
  expect not targets.has(from) and targets.size <= 1 and targets.all(to => is_in(after, to))
  if targets.is_empty() { @dropped.add(from) } else { _ = @dropped.swap_remove(from) }

  for mark in seat.marks {
    title = title_of(from.class, "{mark.assignment}")
    about = "({from.student}), {title} (out of 10): {mark.score}"
    origin = "{about}, from {section(from.class).label()}"
    [to] = targets else {
      @marks.push(OwedMark { place: from, score: mark.score, text: "{about}\n", origin })
      continue
    }

    has_match = is_only_one(from.class, title) and is_only_one(to.class, title)
    if has_match {
      // The new class has a mark for it, either this one or its own.
      expect after.any(
        other => place_of(other) == to
          and other.marks.any(found => { title_of(to.class, "{found.assignment}") == title })
      )
    }

    if has_match and has_score(after, to, mark.score) {
      @marks.retain(owed => owed.place != to or owed.score != mark.score)
    } else {
      @marks.push(OwedMark { place: to, score: mark.score, text: "{origin}.", origin })
    }
  }
}

// Checks each class's list, after a run that wasn't cut short.
pub fn Term.expect_told(self, lists: Map<Text, Text>, export: [Place], seats: [FakeSeat]) {
  for class, list in lists { @expect_true_roster(class, list, seats) }

  for owed in @marks {
    if owed.seen_in.any(class => lists[class].contains("{owed.origin}\n")) { continue }

    // Back in the class that was dropped, its line moves to the marks that weren't copied.
    list = lists[owed.place.class]
    expect list.contains(owed.text) or owed.has_been_back and list.contains("{owed.origin}.")

    // Unless another mark stands in its place, it's waiting, and the present teacher is told.
    if lists.any((_, text) => text.contains("{owed.origin}. This class already has")) { continue }
    [present] = places_in_course(seats.map(seat => place_of(seat)), owed.place) else continue
    if export.has(present) { expect lists[present.class].contains("{owed.origin}.") }
  }
}

fn Term.expect_true_roster(self, class: Str, list: Str, seats: [FakeSeat]) {
  arrived = list.cut_text("Marks ").0
  for student in ["ann", "bo"] {
    place = Place { student, class }
    if not is_in(seats, place) {
      expect arrived.count("({student})") == 0
    } else if @arrivals.has(place) {
      expect arrived.count("({student})") == 1
    }

    has_dropped = @dropped.has(place) and not is_in(seats, place)
    untrue_heading = if has_dropped { "undone or isn't finished" } else { "who dropped the course" }
    expect not lines_under(untrue_heading, list).contains("({student})")
  }
}

fn lines_under(heading_end: Str, list: Str) -> Str {
  (list.cut_text("{heading_end}\n").1 else "").cut_text("\n\n").0
}

// Whether everyone is where the export says, but for those whose marks have several places to go.
pub fn is_followed(export: [Place], seats: [FakeSeat]) -> Bool {
  unlisted = seats.map(seat => place_of(seat)).filter(place => not export.has(place))
  unlisted.all(place => places_in_course(export, place).size > 1) and export.all(row => {
    is_in(seats, row) or unlisted.any(place => places_in_course(export, place).has(row))
  })
}
