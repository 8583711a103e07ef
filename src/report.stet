// The report folder. Each record is a file of its own in records/, which is never changed or
// removed, so no later run can lose what an earlier one saved.
import io
import json { Json }
import ./school { Assignment, Mark, Seat, Section, SectionId, Student, StudentId }

// It's saved before the student is enrolled, so it's only an intention until they're in the class.
pub data Arrival { student: Student, section: Section, from: Section? }

// What became of a mark.
pub type Outcome =
  | copied   // read back from the new class
  | dropped  // there is no new class
  | no_match
  | several_matches
  | already_marked(Mark)  // the new class has this other mark, which stands
  | not_accepted          // the service wouldn't keep the copy
  | restored              // read back from the student's present class, after waiting
  | failed                // the service failed before the waiting mark was in that class

// `assignment` is none if the old class no longer lists it.
pub data SavedMark { mark: Mark, assignment: Assignment?, outcome: Outcome }

// It's saved before the student is removed, with all their marks, even those that were copied.
pub data Departure {
  student: Student,
  from: Section,
  to: Section?,
  marks: List<SavedMark>,
  version: Text? = none,  // what the removal is on condition of, which older records lack
}

pub fn Departure.seat(self) -> Seat { @student.seat_in(@from) }

// It's saved straight after a departure whose removal got 412, and has that departure's marks.
pub data Outdated { seat: Seat, marks: List<Mark> }

// What became of waiting marks in the student's present class. It's saved after they're read back.
pub data Offer { student: Student, to: Section, marks: List<OfferedMark> }
pub data OfferedMark { from: Section, saved: SavedMark }

// Tells one saved mark from another, whichever records have it. The score is part of it, so one
// score never hides another.
pub data MarkId { student: StudentId, from: SectionId, mark: Mark }

pub fn Departure.id_of(self, saved: SavedMark) -> MarkId {
  MarkId { student: @student.id, from: @from.id, mark: saved.mark }
}

pub fn Offer.id_of(self, offered: OfferedMark) -> MarkId {
  MarkId { student: @student.id, from: offered.from.id, mark: offered.saved.mark }
}

pub fn Outdated.id_of(self, mark: Mark) -> MarkId {
  MarkId { student: @seat.student, from: @seat.section, mark }
}

pub type Event =
  | arrivals(List<Arrival>)
  | departure(Departure)
  | offer(Offer)
  | came_back(Seat)  // the student was removed, and has been enrolled again by hand
  | outdated(Outdated)

pub data Record { at: Moment, event: Event }
pub Record is Json { is_saved = true }

// Any record reads back as it was saved.
claim every record: Record {
  json.decode_saved<Record>(json.pretty(json.encode(record))) == record
}

pub type Report {
  pub readonly folder: Path,
  pub readonly records: List<Record>,  // oldest first
  last_number: Int,
  lock: io.Lock,
}
  claim @last_number >= 0

pub type Problem = in_use | damaged(name: Text)

pub Problem is Shown {
  fn text(self) -> LogLine {
    match self {
      :in_use => "another run is using it"
      :damaged(name) => "the record {name} is damaged"
    }
  }
}

// Makes the folder if need be, and keeps other runs out of it until the Report is dropped.
pub fn open(folder: Path) -> Report {
  // It has read every record in the folder, and none has a number after `last_number`.
  claim if succeeds {
    identical(result.folder, folder) and has_read_all(folder, result.records, result.last_number)
  }

  io.make_private_folders(folder)
  lock = io.lock("{folder}/", 0s) catch io.Error { reason: :busy, .. } { fail Problem.in_use }
  io.make_private_folders("{folder}/records")
  io.make_private_folders("{folder}/teachers")

  (records, last_number) = read_records(folder)
  Report { folder, records, last_number, lock }
}

// For a preview, which doesn't make the folder or keep other runs out of it.
pub fn read_only(folder: Path) -> List<Record> {
  if io.list_names(folder).has("records") { read_records(folder).0 } else { [] }
}

// Returns the records, oldest first, and the last one's number.
fn read_records(folder: Path) -> (List<Record>, Int) {
  claim if succeeds { result.1 >= 0 and has_read_all(folder, result.0, result.1) }

  var records = List<Record>(), last_number = 0
  names = io.list_names("{folder}/records").sorted_by(name => record_number(name) else 0)
  for at, name in names {
    // The names are sorted, so the last number is the highest.
    invariant every later in names[at..] { (record_number(later) else 0) >= last_number }
    invariant every done in names[..at] {
      if record_number(done) is some(number) {
        number <= last_number and has_been_read(folder, done, records)
      }
    }

    last_number = record_number(name) else continue
    contents = io.read("{folder}/records/{name}")
    records.push(json.decode_saved<Record>(contents) catch _ { fail Problem.damaged(name) })
  }

  (records, last_number)
}

fn record_name(number: Int) -> Text {
  claim if number >= 0 { record_number(result) == number }

  "{number.zero_pad(6)}.json"
}

// Returns none for any other file, such as the temporary one of a save that was cut short.
fn record_number(name: Str) -> Int? {
  digits = try name.strip_suffix(".json")
  digits.parse_digits(10)
}

// When this succeeds, the record would survive a power cut.
pub fn Report.save(edit self, event: Event) {
  // It's saved where `open` reads, with a number after those of all earlier records.
  claim if succeeds {
    any io.save_new(path, contents) returned _ {
      @records.last() is some(record)
        and @records == old @records + [record]
        and record.event == event
        and contents == json.pretty(json.encode(record)).bytes
        and identical(path, record_path(@folder, record_name(@last_number)))
        and @last_number > old @last_number
    }
  }

  // Its time is the clock's, which the wait for a late removal rests on.
  claim if succeeds {
    @records.last() is some(record) and Clock.now returned record.at
  }

  claim if fails {
    @records == old @records and @last_number >= old @last_number
  }

  claim identical(@folder, old @folder)

  record = Record { at: Clock.now(), event }

  // Even a save that fails may have used its name.
  @last_number = @last_number.checked_add(1) else fail io.error("{@folder}/records", :full)
  io.save_new("{@folder}/records/{record_name(@last_number)}", json.pretty(json.encode(record)))
  @records.push(record)
}

pub fn Report.save_list(self, file_name: Str, text: Str) {
  // It can't replace a record.
  claim never uses files except [io.save]
  claim before io.save(path, _, _) { identical(path, list_path(@folder, file_name)) }
  claim if succeeds {
    any io.save(_, contents, _) returned _ { contents == text.bytes }
  }

  io.save("{@folder}/teachers/{file_name}", text)
}

// ## Terms for the claims

// The folder's layout, kept apart from the code's. They're ordinary functions because a claim can't
// write out a Path.
fn records_path(folder: Path) -> Path { "{folder}/records" }
fn record_path(folder: Path, name: Str) -> Path { "{folder}/records/{name}" }
fn list_path(folder: Path, name: Str) -> Path { "{folder}/teachers/{name}" }

spec fn has_read_all(folder: Path, records: [Record], last_number: Int) -> Bool {
  any io.list_names(listed) returned all_names {
    identical(listed, records_path(folder)) and every name in all_names {
      if record_number(name) is some(number) {
        number <= last_number and has_been_read(folder, name, records)
      }
    }
  }
}

spec fn has_been_read(folder: Path, name: Str, records: [Record]) -> Bool {
  any io.read(path, _) returned contents {
    identical(path, record_path(folder, name))
      and json.decode_saved<Record>(contents) returns record
      and records.has(record)
  }
}

// `records` has the earlier ones, and every one that has been saved since.
pub spec fn keeps_records(earlier: [Record], records: [Record]) -> Bool {
  earlier.is_prefix_of(records)
    and every Report.save(_, event) returned _ {
      any record in records { record.event == event }
    }
}
