import ./samples { are_one_course, sample_district, section, section_ids, student, student_ids }

// Each pair is written "ann alg-1".
fn seat(pair: Str) -> Seat {
  (student_id, some(section_id)) = pair.cut(' ') else panic("a pair has a space")
  Seat { student: StudentId(student_id), section: SectionId(section_id) }
}

// `blank` is what the service gives for a section with no course.
fn plan_for(listed: [Text], enrolled: [Text], blank: Str = "", may_skip: Bool = false) -> Plan {
  var district = District { ..sample_district(), seats: Set.of(enrolled.map(pair => seat(pair))) }
  for _, edit known in district.sections {
    if known.course.is_empty() { known.course = blank }
  }

  var rows = List<Row>()
  for at, pair in listed {
    wanted = seat(pair)
    who = if pair.starts_with("- ") { none } else { some(wanted.student) }
    rows.push(Row { line: at + 2, student: who, section: wanted.section })
  }

  make(rows, district, may_skip)
}

fn only(who: Str, action: Action) -> Plan {
  Plan { changes: [Change { student: student(who), action }] }
}

test "a student who is in the right place is left alone, even if listed twice" {
  expect plan_for(["ann alg-1", "ann alg-1"], ["ann alg-1"]) == Plan {}
}

test "another section of the same course is a switch, even if the old one isn't mentioned" {
  expect plan_for(["ann alg-2"], ["ann alg-1"])
    == only("ann", :switch(section("alg-1"), section("alg-2")))
}

test "a switch that was begun is finished" {
  expect plan_for(["ann alg-2"], ["ann alg-1", "ann alg-2"])
    == only("ann", :switch(section("alg-1"), section("alg-2")))
}

test "a section of another course is a join and a drop" {
  expect plan_for(["ann bio-1", "- alg-1"], ["ann alg-1"]).changes.map(change => change.action)
    == [Action.join(section("bio-1")), Action.drop(section("alg-1"))]
}

test "nobody is dropped from a section that the export doesn't mention" {
  expect plan_for(["bo alg-2"], ["ann alg-1", "bo alg-2"])
    == Plan { unmentioned: Set.of([SectionId("alg-1")]) }
}

test "two sections of a course are fine, unless marks would have to go to one of them" {
  expect plan_for(["ann alg-1", "ann alg-2"], ["ann alg-1"]) == only("ann", :join(section("alg-2")))
  expect plan_for(["ann alg-2", "ann alg-3"], ["ann alg-1"])
    == Plan { unclear: [Unclear { student: student("ann"), course: "alg" }] }
}

test "every unknown id is reported" {
  expect plan_for(["ann alg-9", "cy alg-1"], []) fails UnknownIds {
    complaints: [
      "line 2: the service has no section alg-9",
      "line 3: the service has no student cy",
    ],
  }
}

fn skipped_lines(plan: Plan) -> List<Int> { plan.skipped.map(row => row.line) }

test "on request, rows with unknown ids are skipped and the rest are planned" {
  plan = plan_for(["cy alg-1", "ann art-9", "ann alg-2", "- art-9", "cy art-9"], [], may_skip: true)
  expect skipped_lines(plan) == [2, 3, 5, 6]
  expect plan.changes == only("ann", :join(section("alg-2"))).changes
}

test "a skipped row doesn't mention its section" {
  plan = plan_for(["cy alg-1", "- bio-1"], ["ann alg-1"], may_skip: true)
  expect plan.changes.is_empty() and plan.unmentioned == Set.of([SectionId("alg-1")])
}

test "an export with no row left is refused, with every unknown id" {
  expect plan_for(["cy alg-9", "- art-9"], [], may_skip: each(false, true)) fails UnknownIds {
    complaints: [
      "line 2: the service has no student cy",
      "line 2: the service has no section alg-9",
      "line 3: the service has no section art-9",
    ],
  }
}

test "a drop is put off if a skipped row could make it a switch" {
  plan = plan_for(["ann new-1", "- alg-1"], ["ann alg-1", "bo alg-1"], may_skip: true)
  expect plan.put_off == Set.of([seat("ann alg-1")])
  expect plan.changes == only("bo", :drop(section("alg-1"))).changes
}

test "a skipped row doesn't put off a switch, or a drop from a blank course" {
  plan = plan_for(["ann new-1", "ann alg-2", "- chess"], ["ann alg-1", "ann chess"], may_skip: true)
  expect plan.put_off.is_empty()
  expect plan.changes.map(change => change.action)
    == [Action.switch(section("alg-1"), section("alg-2")), Action.drop(section("chess"))]
}

type StudentNumber = Int where 0 <= it <= 1
type SectionNumber = Int where 0 <= it <= 6

fn pairs(numbers: [(StudentNumber, SectionNumber)]) -> List<Text> {
  numbers.map(((who, at)) => "{student_ids[who]} {section_ids[at]}")
}

// The pairs that put this student in this class's course.
fn in_course(all: [Text], who: Str, class: Str) -> List<Text> {
  all.filter(pair => pair.strip_prefix("{who} ") is some(other) and are_one_course(other, class))
}

test "following the plan puts each student where the export says" (
  in_export: List<(StudentNumber, SectionNumber)>,
  in_service: List<(StudentNumber, SectionNumber)>,
) {
  listed = pairs(in_export)
  enrolled = pairs(in_service)
  plan = plan_for(listed, enrolled, each("", " ", "   "))

  var seats = Set.of(enrolled)
  for change in plan.changes {
    who = change.student.id
    match change.action {
      :join(to) => { expect seats.add("{who} {to.id}") }
      :switch(from, to) => {
        expect are_one_course("{from.id}", "{to.id}")
        seats.add("{who} {to.id}")
        expect seats.swap_remove("{who} {from.id}")
      }
      :drop(from) => {
        expect in_course(listed, "{who}", "{from.id}").is_empty()
        expect seats.swap_remove("{who} {from.id}")
      }
    }
  }

  for who in student_ids {
    for id in section_ids {
      pair = "{who} {id}"
      wanted = Set.of(in_course(listed, who, id))
      is_leaving = in_course(enrolled, who, id).any(other => not listed.has(other))
      is_unclear = is_leaving and wanted.size > 1
      is_ignored = wanted.is_empty() and not listed.any(other => other.ends_with(id))

      expect plan.unclear.has(Unclear { student: student(who), course: section(id).course })
        == is_unclear
      expect seats.has(pair)
        == if is_unclear or is_ignored { enrolled.has(pair) } else { listed.has(pair) }
    }
  }
}

// Ann has a row for a new section, which turns out to be any of the others that she isn't in.
test "skipping makes no drop that the whole export wouldn't, and puts off no other change" (
  in_export: List<(StudentNumber, SectionNumber)>,
  in_service: List<(StudentNumber, SectionNumber)>,
) {
  listed = pairs(in_export) + ["- alg-1"]
  enrolled = pairs(in_service)
  skipping = plan_for(["cy bio-1", "ann new-1"] + listed + ["- new-2"], enrolled, may_skip: true)
  expect skipped_lines(skipping) == [2, 3, listed.size + 4]

  for id in section_ids.filter(id => not enrolled.has("ann {id}")) {
    whole = plan_for(listed + ["ann {id}"], enrolled)
    expect skipping.changes.all(
      change => change.action is not :drop(_) or whole.changes.has(change)
    )
  }

  without = plan_for(listed, enrolled)
  expect skipping.unclear == without.unclear and skipping.unmentioned == without.unmentioned
  expect skipping.changes == without.changes.filter(change => {
    :drop(from) = change.action else return true
    change.student != student("ann") or from.course.is_empty()
  })
}
