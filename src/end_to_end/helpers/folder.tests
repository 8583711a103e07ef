// Reads what the runs have left in the report folder.
import json
import server/scenarios { read_file }
import /src/report { Outcome, Record }
import /src/samples { section_ids }
import /src/school { Mark }

// ## Records

pub fn saved_records(folder: Str = "report") -> List<Record> {
  var records = List<Record>()
  for number in 1..=99 {
    text = read_file("{folder}/records/{number.zero_pad(6)}.json") else continue
    records.push(json.try_decode<Record>(text) else panic("a record is damaged"))
  }

  records
}

// Every mark in the report's records, oldest first, with what became of it.
pub fn saved_marks(folder: Str = "report") -> List<(Mark, Outcome)> {
  var marks = List<(Mark, Outcome)>()
  for record in saved_records(folder) {
    if record.event is :departure(departure) {
      marks.append(departure.marks.map(saved => (saved.mark, saved.outcome)))
    }
  }

  marks
}

// ## Teachers' lists

pub fn list_for(class: Str) -> Text { read_file("report/teachers/t-{class}.txt") else "" }

pub fn all_lists() -> List<Text> { section_ids.map(class => list_for(class)) }

// The lines under one heading of a class's list, without their dates.
pub fn listed_under(heading: Str, class: Str) -> List<Text> {
  part = (list_for(class).cut_text("\n{heading}\n").1 else "").cut_text("\n\n").0
  part.lines().map(line => "{line["  2027-03-01  ".size..]}")
}

pub fn restored_in(class: Str) -> List<Text> {
  listed_under("Marks restored from an earlier class", class)
}

pub fn not_copied_to(class: Str) -> List<Text> { listed_under("Marks that weren't copied", class) }

pub fn dropped_from(class: Str) -> List<Text> {
  listed_under("Marks of students who dropped the course", class)
}

pub fn not_dropped_from(class: Str) -> List<Text> {
  listed_under("Marks saved for a drop that was undone or isn't finished", class)
}

pub const no_match = "No assignment here has that title and total."
pub const several = "Several assignments have that title and total."
pub const failed = "The classroom service failed, and the next run will try again."
