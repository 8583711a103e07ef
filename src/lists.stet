// Makes each teacher's list from all of the report's records, so it has what earlier runs did too.
import printf
import time
import ./report { Arrival, Departure, Outcome, Record, SavedMark }
import ./school { Mark, Seat, Section, SectionId, StudentId }

pub data TeacherList { file_name: Text, text: Text }

table Heading | title: Str {
  arrivals    | "Arrivals"
  not_copied  | "Marks that weren't copied"
  dropped     | "Marks of students who dropped the course"
}

// What a line is about. A repeated run records the same things again, and its lines replace the
// earlier ones. A mark's score is part of the topic, so one score never hides another.
type Topic = arrival(StudentId) | mark(student: StudentId, from: SectionId, mark: Mark)

data Line { heading: Heading, at: Moment, text: Text }

// What a teacher is told about one section.
data Page { section: Section, lines: Map<Topic, Line> = Map() }

// Each teacher's pages, by the teacher's id.
type Pages { by_teacher: Map<Text, Map<SectionId, Page>> = Map() }

// `seats` says who is in each class now.
pub fn make(records: [Record], seats: Set<Seat>) -> List<TeacherList> {
  var pages = Pages {}
  for record in records {
    match record.event {
      :arrivals(arrivals) => for arrival in arrivals {
        pages.add_arrival(arrival, record.at, seats)
      }
      :departure(departure) => pages.add_departure(departure, record.at)
    }
  }

  pages.by_teacher.map((teacher, sections) => TeacherList {
    file_name: "{teacher.percent_encode()}.txt",
    text: sections.values().map(page => page.text()).join("\n"),
  })
}

fn Pages.page(edit self, section: Section) -> edit Page {
  @by_teacher.get_or_insert(section.teacher.id, Map()).get_or_insert(section.id, Page { section })
}

fn Pages.add_arrival(edit self, arrival: Arrival, at: Moment, seats: Set<Seat>) {
  // The page is made regardless, so that a list that once had this arrival is rewritten without it.
  edit page = @page(arrival.section)
  if not seats.has(Seat { student: arrival.student.id, section: arrival.section.id }) { return }

  origin = if arrival.from is some(from) { ", from {from.label()}" } else { "" }
  text = arrival.student.label() + origin
  page.lines[:arrival(arrival.student.id)] = Line { heading: :arrivals, at, text }
}

fn Pages.add_departure(edit self, departure: Departure, at: Moment) {
  edit page = @page(departure.to else departure.from)
  for saved in departure.marks {
    topic = Topic.mark(departure.student.id, departure.from.id, saved.mark)
    about = "{departure.student.label()}, {describe(saved)}"
    if why_not_copied(saved.outcome) is some(reason) {
      text = "{about}, from {departure.from.label()}. {reason}"
      page.lines[topic] = Line { heading: :not_copied, at, text }
    } else if saved.outcome is :dropped {
      page.lines[topic] = Line { heading: :dropped, at, text: about }
    } else if page.lines.has(topic) {
      page.lines.retain((other, _) => other != topic)  // It has been copied after all.
    }
  }
}

fn describe(saved: SavedMark) -> Text {
  assignment = saved.assignment
    else return "assignment {saved.mark.assignment}: {score_and_comment(saved.mark)}"
  points = assignment.points.text().without_trailing_zeros()
  "{assignment.title} (out of {points}): {score_and_comment(saved.mark)}"
}

fn score_and_comment(mark: Mark) -> Text {
  if mark.comment.is_empty() { return mark.score }
  "{mark.score} \"{mark.comment.words().list().join(" ")}\""
}

// Returns none unless the new teacher has to deal with the mark.
fn why_not_copied(outcome: Outcome) -> Text? {
  match outcome {
    :copied | :dropped => none
    :no_match => "No assignment here has that title and total."
    :several_matches => "Several assignments have that title and total."
    :already_marked(theirs) => "This class already has {score_and_comment(theirs)}."
    :not_accepted => "The classroom service didn't accept it."
  }
}

fn Page.text(self) -> Text {
  var text = printf.replace_control_chars("{@section.label()}, {@section.teacher.name}") + "\n"
  if @lines.is_empty() { text.add("\nNothing to report.\n") }

  for heading in Heading.all {
    lines = @lines.values().filter(line => line.heading == heading)
    if not lines.is_empty() { text.add("\n{heading.title}\n") }

    // The latest day comes first, and a day's lines stay in the order that they happened.
    for line in lines.sorted_by(line => -time.date(line.at).start_of_day().ms()) {
      text.add("  {time.date(line.at)}  {printf.replace_control_chars(line.text)}\n")
    }
  }

  text
}
