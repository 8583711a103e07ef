// The report folder. Each record is a file of its own in records/, which is never changed or
// removed, so no later run can lose what an earlier one saved.
import io
import json { Json }
import ./school { Assignment, Mark, Section, Student }

// It's saved before the student is enrolled, so it's only an intention until they're in the class.
pub data Arrival { student: Student, section: Section, from: Section? }

// What became of a mark.
pub type Outcome =
  | copied   // read back from the new class
  | dropped  // there is no new class
  | no_match
  | several_matches
  | already_marked(Mark)  // the new class has this other mark, which stands
  | not_accepted          // the service wouldn't keep the copy

// `assignment` is none if the old class no longer lists it.
pub data SavedMark { mark: Mark, assignment: Assignment?, outcome: Outcome }

// It's saved before the student is removed, with all their marks, even those that were copied.
pub data Departure { student: Student, from: Section, to: Section?, marks: List<SavedMark> }

pub type Event = arrivals(List<Arrival>) | departure(Departure)

pub data Record { at: Moment, event: Event }
pub Record is Json { is_saved = true }

pub type Report {
  pub readonly folder: Path,
  pub readonly records: List<Record>,  // oldest first
  last_number: Int,
  lock: io.Lock,
}

pub type Problem = in_use | damaged(name: Text)

pub Problem is Shown {
  fn text(self) -> LogLine {
    match self {
      :in_use => "another run is using it"
      :damaged(name) => "the record {name} is damaged"
    }
  }
}

// Makes the folder if need be, and keeps other runs out of it until the Report is dropped.
pub fn open(folder: Path) -> Report {
  io.make_private_folders(folder)
  lock = io.lock("{folder}/", 0s) catch io.Error { reason: :busy, .. } { fail Problem.in_use }
  io.make_private_folders("{folder}/records")
  io.make_private_folders("{folder}/teachers")

  var records = List<Record>(), last_number = 0
  for name in io.list_names("{folder}/records").sorted_by(name => record_number(name) else 0) {
    last_number = record_number(name) else continue
    contents = io.read("{folder}/records/{name}")
    records.push(json.decode_saved<Record>(contents) catch _ { fail Problem.damaged(name) })
  }

  Report { folder, records, last_number, lock }
}

// Returns none for any other file, such as the temporary one of a save that was cut short.
fn record_number(name: Str) -> Int? {
  digits = try name.strip_suffix(".json")
  Int(try u32.of(try digits.parse_digits(10)))
}

// When this succeeds, the record would survive a power cut.
pub fn Report.save(edit self, event: Event) {
  claim if succeeds {
    any Clock.now() returned at {
      any io.save_new(_, contents) returned _ {
        contents == json.pretty(json.encode(Record { at, event })).bytes
      }
    }
  }

  record = Record { at: Clock.now(), event }
  @last_number += 1  // Even a save that fails may have used its name.
  name = "{@last_number.zero_pad(6)}.json"
  io.save_new("{@folder}/records/{name}", json.pretty(json.encode(record)))
  @records.push(record)
}

pub fn Report.save_list(self, file_name: Str, text: Str) {
  io.save("{@folder}/teachers/{file_name}", text)
}
