// Makes each teacher's list from all of the report's records, so it has what earlier runs did too.
import printf
import time
import ./report { Arrival, Departure, MarkId, Offer, OfferedMark, Outcome, Record, SavedMark }
import ./school { Mark, Seat, Section, SectionId, Student, StudentId }

pub data TeacherList { file_name: Text, text: Text }

const max_name_bytes = 255

table Heading | title: Str {
  arrivals    | "Arrivals"
  restored    | "Marks restored from an earlier class"
  not_copied  | "Marks that weren't copied"
  dropped     | "Marks of students who dropped the course"
  not_dropped | "Marks saved for a drop that was undone or isn't finished"
}

// What a line is about. A repeated run records the same things again, and its lines replace the
// earlier ones.
type Topic = arrival(StudentId) | mark(MarkId) | restored(MarkId)

data Line { heading: Heading, at: Moment, text: Text, place: Int }

// What one record says of one mark. With no heading, the mark has been copied and needs no line.
data Mention { student: read Student, from: read Section, saved: read SavedMark, heading: Heading? }

fn Mention.topic(self) -> Topic {
  id = MarkId { student: @student.id, from: @from.id, mark: @saved.mark }
  if @heading is some(:restored) { :restored(id) } else { :mark(id) }
}

// What a teacher is told about one section. The lines' order is in their places and not in the map,
// so that one can be removed without moving all the others.
data Page { section: Section, lines: Map<Topic, Line> = Map(), last_place: Int = 0 }

// Each teacher's pages, by the teacher's id.
type Pages { by_teacher: Map<Text, Map<SectionId, Page>> = Map() }

// `seats` says who is in each class now.
pub fn make(records: [Record], seats: Set<Seat>) -> List<TeacherList> {
  // Teachers hear of every arrival who is in their class, and of every mark that was restored. They
  // hear of every mark that wasn't copied, unless it has been copied or restored since.
  claim every at, record in records {
    match record.event {
      :arrivals(arrivals) => every arrival in arrivals {
        if has_arrived(arrival, seats) { is_told(result, arrival_spot(arrival), records) }
      }
      :departure(departure) => every saved in departure.marks {
        is_told(result, mark_spot(departure, saved), records)
          or is_settled_since(records, at, mark_spot(departure, saved))
      }
      :offer(offer) => every offered in offer.marks {
        is_told(result, offer_spot(offer, offered), records)
          or is_settled_since(records, at, offer_spot(offer, offered))
      }
      :came_back(_) | :outdated(_) => true
    }
  }

  // Each list can be saved, and none over another, even on a disk that ignores case.
  claim have_own_files(result)

  gather(records, seats, last_restorations(records)).lists()
}

fn gather(records: [Record], seats: Set<Seat>, restorations: Restorations) -> Pages {
  claim result.covers(records, seats, restorations)
  claim result.comes_from(records)

  var pages = Pages {}
  drops = standing_drops(records, seats)
  for done, record in records {
    // A later record may replace a line, but only takes one away if its mark has been copied.
    invariant pages.covers(records[..done], seats, restorations)
    invariant pages.comes_from(records)

    match record.event {
      :arrivals(arrivals) => for at, arrival in arrivals {
        invariant pages.covers(records[..done], seats, restorations)
        invariant pages.comes_from(records)
        invariant every added in arrivals[..at] { pages.covers_arrival(added, seats) }

        pages.add_arrival(arrival, record.at, seats)
      }
      :departure(departure) => {
        mentions = departure_mentions(departure, heading_for(departure, drops.has(done)))
        pages.add_marks(departure.to else departure.from, mentions, record.at, done, restorations)
      }
      :offer(offer) =>
        pages.add_marks(offer.to, offer_mentions(offer), record.at, done, restorations)
      :came_back(_) | :outdated(_) => {}
    }
  }

  pages
}

// For each mark that was restored, the position of the last record that says so.
type Restorations = Map<MarkId, Int>

fn last_restorations(records: [Record]) -> Restorations {
  claim every id, position in result { is_restored_at(records, position, id) }

  var restorations = Restorations()
  for position, record in records {
    :offer(offer) = record.event else continue
    for offered in offer.marks {
      if offered.saved.outcome is :restored { restorations[offer.id_of(offered)] = position }
    }
  }

  restorations
}

fn is_restored_after(position: Int, id: MarkId, restorations: Restorations) -> Bool {
  restorations.get(id) is some(last) and last > position
}

// Returns the positions of their records. A drop is recorded before the removal, which may then
// fail, and the student may come back. So it only stands if it didn't get 412, and they're out of
// the class, and haven't since left it by a switch.
fn standing_drops(records: [Record], seats: Set<Seat>) -> Set<Int> {
  var drops = Map<Int, Seat>(), last_left_by_drop = Set<Seat>()
  for position, record in records {
    match record.event {
      :departure(departure) => if departure.to is none {
        drops[position] = departure.seat()
        last_left_by_drop.add(departure.seat())
      } else {
        _ = last_left_by_drop.swap_remove(departure.seat())
      }
      // Its departure is the record before, unless that has been moved out of the folder.
      :outdated(outdated) => if drops.get(position - 1) == outdated.seat {
        _ = drops.swap_remove(position - 1)
      }
      :arrivals(_) | :came_back(_) | :offer(_) => {}
    }
  }

  drops.retain((_, seat) => last_left_by_drop.has(seat) and not seats.has(seat))
  Set.of(drops.keys())
}

fn heading_for(departure: Departure, is_standing_drop: Bool) -> Heading {
  if departure.to is not none { return :not_copied }
  if is_standing_drop { :dropped } else { :not_dropped }
}

fn departure_mentions(departure: Departure, heading: Heading) -> List<Mention> {
  departure.marks.map(saved => Mention {
    student: departure.student,
    from: departure.from,
    saved,
    heading: if saved.outcome is :copied { none } else { heading },
  })
}

fn offer_mentions(offer: Offer) -> List<Mention> {
  offer.marks.map(offered => Mention {
    student: offer.student,
    from: offered.from,
    saved: offered.saved,
    heading: if offered.saved.outcome is :restored { :restored } else { :not_copied },
  })
}

fn Pages.lists(self) -> List<TeacherList> {
  claim every spot: Spot {
    if @line_at(spot) is some(line) { shows(result, spot.teacher, line.text) }
  }

  claim have_own_files(result)

  // Teachers are in the order of their first records, so each has the same name in every run.
  var made = List<TeacherList>(), taken = Set<Text>()
  for teacher, sections in @by_teacher {
    invariant every list in made { taken.has(list.file_name.lower_ascii()) }
    invariant every spot: Spot {
      if @line_at(spot) is some(line) {
        _rest.has(spot.teacher) or shows(made, spot.teacher, line.text)
      }
    }

    file_name = free_file_name(teacher, taken)
    taken.add(file_name.lower_ascii())
    made.push(TeacherList { file_name, text: text_of(sections) })
  }

  made
}

// `taken` is in lower case, since a disk may ignore case.
fn free_file_name(teacher: Str, taken: Set<Text>) -> Text {
  claim is_named_for(result, teacher)
    and suits_any_disk(result)
    and not taken.has(result.lower_ascii())

  var number = 1
  loop {
    name = file_name_for(teacher, number)
    if not taken.has(name.lower_ascii()) { return name }
    number += 1
  }
}

// An encoded id has no +, so a numbered name is never another teacher's plain one.
fn file_name_for(teacher: Str, number: Int) -> Text {
  claim is_named_for(result, teacher) and suits_any_disk(result)

  ending = if number == 1 { ".txt" } else { "+{number}.txt" }
  "{teacher.percent_encode().first_bytes(max_name_bytes - ending.size)}{ending}"
}

fn text_of(sections: Map<SectionId, Page>) -> Text {
  claim every _, page in sections {
    every _, line in page.lines { has_line(result, line.text) }
  }

  sections.values().map(page => page.text()).join("\n")
}

fn Pages.page(edit self, section: Section) -> edit Page {
  @by_teacher.get_or_insert(section.teacher.id, Map()).get_or_insert(section.id, Page { section })
}

// A line that replaces another takes its place, and any other goes last.
fn Page.put(edit self, topic: Topic, heading: Heading, at: Moment, take text: Text) {
  @last_place += 1
  place = @lines.get(topic)?.place else @last_place
  @lines[topic] = Line { heading, at, text, place }
}

fn Pages.add_arrival(edit self, arrival: Arrival, at: Moment, seats: Set<Seat>) {
  claim @covers_arrival(arrival, seats)
  claim every spot: Spot {
    @line_at(spot) == (old self).line_at(spot)
      or spot == arrival_spot(arrival)
        and @line_at(spot) is some(line)
        and line.text == arrival_text(arrival)
  }

  // The page is made regardless, so that a list that once had this arrival is rewritten without it.
  edit page = @page(arrival.section)
  if not seats.has(arrival.student.seat_in(arrival.section)) { return }

  text = arrival_text(arrival)
  page.put(:arrival(arrival.student.id), :arrivals, at, text)
}

// `position` is that of the record that has the mentions.
fn Pages.add_marks(
  edit self,
  class: Section,
  mentions: [Mention],
  at: Moment,
  position: Int,
  restorations: Restorations,
) {
  claim @has_added(old self, class, mentions, position, restorations)

  _ = @page(class)  // It's made even if it gets no line, so that its list is rewritten.
  for done, mention in mentions {
    invariant @has_added(old self, class, mentions[..done], position, restorations)

    topic = mention.topic()
    if topic is :mark(id) and is_restored_after(position, id, restorations) { continue }
    @add_mark(class, topic, mention, at)
  }
}

fn Pages.add_mark(edit self, class: Section, topic: Topic, mention: Mention, at: Moment) {
  spec own = Spot { teacher: class.teacher.id, section: class.id, topic }
  claim is_line_for(@line_at(own), mention)
  claim every spot: Spot { spot == own or @line_at(spot) == (old self).line_at(spot) }

  edit page = @page(class)
  if mention.heading is some(heading) {
    page.put(topic, heading, at, mark_text(mention.student, mention.from, mention.saved))
  } else {
    page.lines.swap_remove(topic)  // It may have been listed before it was copied.
  }
}

fn arrival_text(arrival: Arrival) -> Text {
  origin = if arrival.from is some(from) { ", from {from.label()}" } else { "" }
  arrival.student.label() + origin
}

fn mark_text(student: Student, from: Section, saved: SavedMark) -> Text {
  var text = "{student.label()}, {describe(saved)}"

  // A dropped mark is on the page of the class that it's from.
  if saved.outcome is not :dropped { text.add(", from {from.label()}") }
  if why_not_copied(saved.outcome) is some(reason) { text.add(". {reason}") }
  text
}

fn describe(saved: SavedMark) -> Text {
  assignment = saved.assignment
    else return "assignment {saved.mark.assignment}: {score_and_comment(saved.mark)}"
  points = assignment.points.text().without_trailing_zeros()
  "{assignment.title} (out of {points}): {score_and_comment(saved.mark)}"
}

fn score_and_comment(mark: Mark) -> Text {
  if mark.comment.is_empty() { return mark.score }
  "{mark.score} \"{mark.comment.words().list().join(" ")}\""
}

// Returns none unless the new teacher has to deal with the mark.
fn why_not_copied(outcome: Outcome) -> Text? {
  match outcome {
    :copied | :dropped | :restored => none
    :no_match => "No assignment here has that title and total."
    :several_matches => "Several assignments have that title and total."
    :already_marked(theirs) => "This class already has {score_and_comment(theirs)}."
    :not_accepted => "The classroom service didn't accept it."
    :failed => "The classroom service failed, and the next run will try again."
  }
}

fn Page.text(self) -> Text {
  claim every _, line in @lines { has_line(result, line.text) }

  var text = printf.replace_control_chars("{@section.label()}, {@section.teacher.name}") + "\n"
  if @lines.is_empty() { text.add("\nNothing to report.\n") }

  for done, heading in Heading.all {
    lines = @lines.values().filter(line => line.heading == heading)
    if not lines.is_empty() { text.add("\n{heading.title}\n") }

    // The latest day comes first, and a day's lines stay in the order that they happened.
    in_order = lines.sorted_by(line => (-time.date(line.at).start_of_day().ms(), line.place))
    for at, line in in_order {
      invariant every _, other in @lines {
        if Int(other.heading) < done { has_line(text, other.text) }
      }

      invariant every added in in_order[..at] { has_line(text, added.text) }

      text.add(line.dated())
    }
  }

  text
}

fn Line.dated(self) -> Text {
  claim has_line(result, @text)

  "  {time.date(@at)}  {printf.replace_control_chars(@text)}\n"
}

// ## Terms for the claims

// Where a line belongs.
data Spot { teacher: Text, section: SectionId, topic: Topic }

spec fn arrival_spot(arrival: Arrival) -> Spot {
  Spot {
    teacher: arrival.section.teacher.id,
    section: arrival.section.id,
    topic: :arrival(arrival.student.id),
  }
}

spec fn mark_spot(departure: Departure, saved: SavedMark) -> Spot {
  class = departure.to else departure.from
  Spot {
    teacher: class.teacher.id,
    section: class.id,
    topic: :mark(MarkId {
      student: departure.student.id,
      from: departure.from.id,
      mark: saved.mark,
    }),
  }
}

spec fn offer_spot(offer: Offer, offered: OfferedMark) -> Spot {
  id = MarkId { student: offer.student.id, from: offered.from.id, mark: offered.saved.mark }
  Spot {
    teacher: offer.to.teacher.id,
    section: offer.to.id,
    topic: if offered.saved.outcome is :restored { :restored(id) } else { :mark(id) },
  }
}

spec fn has_arrived(arrival: Arrival, seats: Set<Seat>) -> Bool {
  seats.has(Seat { student: arrival.student.id, section: arrival.section.id })
}

spec fn says_copied(departure: Departure, marks: [SavedMark], spot: Spot) -> Bool {
  any saved in marks {
    saved.outcome is :copied and mark_spot(departure, saved) == spot
  }
}

spec fn is_copied_since(records: [Record], start: Int, spot: Spot) -> Bool {
  any at, record in records {
    at >= start
      and record.event is :departure(departure)
      and says_copied(departure, departure.marks, spot)
  }
}

spec fn is_restored_at(records: [Record], at: Int, id: MarkId) -> Bool {
  records.get(at) is some(record)
    and record.event is :offer(offer)
    and any offered in offer.marks { offer_spot(offer, offered).topic == :restored(id) }
}

spec fn is_restored_since(records: [Record], start: Int, spot: Spot) -> Bool {
  spot.topic is :mark(id) and any at: Int { at > start and is_restored_at(records, at, id) }
}

spec fn is_settled_since(records: [Record], start: Int, spot: Spot) -> Bool {
  is_copied_since(records, start, spot) or is_restored_since(records, start, spot)
}

spec fn is_recorded(records: [Record], spot: Spot, text: Str) -> Bool {
  any record in records {
    match record.event {
      :arrivals(arrivals) => any arrival in arrivals {
        arrival_spot(arrival) == spot and text == arrival_text(arrival)
      }
      :departure(departure) => says_not_copied(departure, departure.marks, spot, text)
      :offer(offer) => says_offered(offer, offer.marks, spot, text)
      :came_back(_) | :outdated(_) => false
    }
  }
}

spec fn says_not_copied(departure: Departure, marks: [SavedMark], spot: Spot, text: Str) -> Bool {
  any saved in marks {
    saved.outcome is not :copied
      and mark_spot(departure, saved) == spot
      and text == mark_text(departure.student, departure.from, saved)
  }
}

spec fn says_offered(offer: Offer, marks: [OfferedMark], spot: Spot, text: Str) -> Bool {
  any offered in marks {
    offer_spot(offer, offered) == spot
      and text == mark_text(offer.student, offered.from, offered.saved)
  }
}

// The teacher's list has a line about this topic, in the words of one of the records that has it.
spec fn is_told(lists: [TeacherList], spot: Spot, records: [Record]) -> Bool {
  any text: Text {
    is_recorded(records, spot, text) and shows(lists, spot.teacher, text)
  }
}

spec fn shows(lists: [TeacherList], teacher: Str, line: Str) -> Bool {
  any list in lists {
    is_named_for(list.file_name, teacher) and has_line(list.text, line)
  }
}

// The name has the teacher's whole id, or at least 200 bytes of it.
spec fn is_named_for(file_name: Str, teacher: Str) -> Bool {
  id = teacher.percent_encode()
  if id.size > 200 {
    file_name.starts_with(id.first_bytes(200))
  } else {
    file_name == "{id}.txt" or file_name.starts_with("{id}+")
  }
}

spec fn have_own_files(lists: [TeacherList]) -> Bool {
  every list in lists { suits_any_disk(list.file_name) }
    and lists.all_distinct(list => list.file_name.lower_ascii())
}

// Disks differ on which other characters are the same, and on whether a name may be longer.
spec fn suits_any_disk(file_name: Str) -> Bool { file_name.is_ascii() and file_name.size <= 255 }

spec fn has_line(text: [u8], line: Str) -> Bool {
  text.contains(printf.replace_control_chars(line))
}

// ## Terms for the proofs

spec fn Pages.line_at(self, spot: Spot) -> Line? {
  sections = try @by_teacher.get(spot.teacher)
  page = try sections.get(spot.section)
  page.lines.get(spot.topic)
}

spec fn Pages.covers_arrival(self, arrival: Arrival, seats: Set<Seat>) -> Bool {
  if has_arrived(arrival, seats) { @line_at(arrival_spot(arrival)) is not none }
}

spec fn is_left_out(spot: Spot, position: Int, restorations: Restorations) -> Bool {
  spot.topic is :mark(id) and is_restored_after(position, id, restorations)
}

spec fn Pages.covers(
  self,
  records: [Record],
  seats: Set<Seat>,
  restorations: Restorations,
) -> Bool {
  every at, record in records {
    match record.event {
      :arrivals(arrivals) => every arrival in arrivals { @covers_arrival(arrival, seats) }
      :departure(departure) => every saved in departure.marks {
        @line_at(mark_spot(departure, saved)) is not none
          or is_copied_since(records, at, mark_spot(departure, saved))
          or is_left_out(mark_spot(departure, saved), at, restorations)
      }
      :offer(offer) => every offered in offer.marks {
        @line_at(offer_spot(offer, offered)) is not none
          or is_copied_since(records, at, offer_spot(offer, offered))
          or is_left_out(offer_spot(offer, offered), at, restorations)
      }
      :came_back(_) | :outdated(_) => true
    }
  }
}

spec fn Pages.comes_from(self, records: [Record]) -> Bool {
  every spot: Spot {
    if @line_at(spot) is some(line) { is_recorded(records, spot, line.text) }
  }
}

spec fn mention_spot(class: Section, mention: Mention) -> Spot {
  Spot { teacher: class.teacher.id, section: class.id, topic: mention.topic() }
}

spec fn is_line_for(found: Line?, mention: Mention) -> Bool {
  if mention.heading is none {
    found is none
  } else {
    found is some(line) and line.text == mark_text(mention.student, mention.from, mention.saved)
  }
}

spec fn Pages.has_added(
  self,
  earlier: Pages,
  class: Section,
  mentions: [Mention],
  position: Int,
  restorations: Restorations,
) -> Bool {
  every mention in mentions {
    is_left_out(mention_spot(class, mention), position, restorations)
      or @shows_one_of(mentions, class, mention_spot(class, mention))
  }
    and every spot: Spot {
      @line_at(spot) == earlier.line_at(spot) or @shows_one_of(mentions, class, spot)
    }
}

spec fn Pages.shows_one_of(self, mentions: [Mention], class: Section, spot: Spot) -> Bool {
  any mention in mentions {
    mention_spot(class, mention) == spot and is_line_for(@line_at(spot), mention)
  }
}
