// The classroom service, whose API is in API.md.
import error
import json { Json }
import tasks
import web
import ./school { Assignment, District, Gradebook, Mark, Seat, Section, SectionId, Student }

pub type Service { api: web.Client }

const rosters_at_once = 8

pub fn connect() -> Service {
  api = web.from_env(url: "CLASSROOM_URL", bearer: "CLASSROOM_TOKEN")
  retry = web.Retry { first_delay: 500ms, statuses: [429, 500, 502, 503, 504] }
  Service { api: web.Client { ..api, timeout: 30s, retry } }
}

data Page<T> { items: List<T>, next: Text? }
Page<T: Json> is Json

// Fails unless it has read every page, since part of a list would lead to wrong decisions.
fn Service.list<T: Json + Owned + Copy>(self, path: Url) -> List<T> {
  // It starts at the first page, and follows each page's cursor.
  claim before web.Client.get_json(_, asked) {
    if web.Client.get_json called {
      last web.Client.get_json<Page<T>> returned page
        and page.next is some(cursor)
        and asked == api_page_path(path, cursor)
    } else {
      asked == path
    }
  }

  claim if succeeds {
    has_all_pages(result) and last web.Client.get_json<Page<T>> returned page and page.next is none
  }

  var items = List<T>(), cursors = Set<Text>()
  var page = @api.get_json<Page<T>>(path)
  loop {
    invariant last web.Client.get_json<Page<T>> returned latest and identical(latest, page)

    Page { items: more, next } = take page
    items.append(more)
    cursor = next else return items
    if not cursors.add(cursor) { fail error.other("the service's pages go round in a circle") }
    page = @api.get_json<Page<T>>("{path}?page={cursor}")
  }
}

pub fn Service.district(self) -> District {
  claim if succeeds { result.is_filed_by_id() }

  sections = @list<Section>("/sections")
  var students = Map.of(@list<Student>("/students"), student => (student.id, student))
  rosters = tasks.map(sections, max_tasks: rosters_at_once, section => {
    @list<Student>("/sections/{section.id}/students")
  })

  var seats = Set<Seat>()
  for at, roster in rosters {
    for student in roster {
      // Someone who has left the district may still be on a roster.
      if not students.has(student.id) { students[student.id] = student }
      seats.add(Seat { student: student.id, section: sections[at].id })
    }
  }

  District { students, sections: Map.of(sections, section => (section.id, section)), seats }
}

// Tells an outage from trouble with one student or section.
pub fn Service.is_available(self) -> Bool {
  _ = @api.get("/sections") catch _ { return false }
  true
}

pub fn Service.assignments(self, section: SectionId) -> List<Assignment> {
  claim if succeeds {
    any Service.list<Assignment>(_, path) returned listed {
      path == api_assignments_path(section) and result == listed
    }
  }

  @list<Assignment>("/sections/{section}/assignments")
}

fn seat_path(seat: Seat) -> Url { "/sections/{seat.section}/students/{seat.student}" }

pub fn Service.enroll(self, seat: Seat) {
  claim before web.Client.request(_, path, call) {
    path == api_seat_path(seat) and call.method == "PUT" and call.body is :empty
  }

  claim if succeeds { web.Client.request returned _ }
  claim never uses network except [web.Client.request]

  _ = @api.request(seat_path(seat), web.Request { method: "PUT" })
}

// All of a student's marks in a section, as the service gave them. No other module can make or
// change one.
pub type Enrollment {
  pub readonly seat: Seat,
  pub readonly marks: List<Mark>,
  pub readonly version: Text,
}

pub fn Enrollment.gradebook(self) -> Gradebook { Gradebook { marks: @marks, version: @version } }

data EnrollmentBody is Json { version: Text, marks: List<Mark> }

// Returns none if the student isn't in the section.
pub fn Service.enrollment(self, seat: Seat) -> Enrollment? {
  // It has all the marks of one reply about this seat, and that reply's version.
  claim if succeeds and result is some(found) {
    found.seat == seat and any web.Client.get_json<EnrollmentBody>(_, path) returned body {
      path == api_seat_path(seat) and found.marks == body.marks and found.version == body.version
    }
  }

  claim if succeeds and result is none {
    any web.Client.get_json<EnrollmentBody>(_, path) failed e {
      path == api_seat_path(seat) and e.cause is :missing
    }
  }

  body = @api.get_json<EnrollmentBody>(seat_path(seat)) catch error.Error { cause: :missing, .. } {
    return none
  }

  Enrollment { seat, marks: body.marks, version: body.version }
}

// What the service said to a removal.
pub type Removal =
  | done
  // a 412, which may be for a repeat of a try that lost its reply
  | outdated(may_have_worked: Bool)
  | failed(error.Error)

// Removes the student and destroys their marks, unless the marks have changed since `seen` was
// read. The service checks that, so it holds even for a request that's delayed or repeated.
pub fn Service.remove(self, seen: Enrollment) -> Removal {
  claim never uses network except [web.Client.request]
  claim before web.Client.request(_, path, call) {
    call.method == "DELETE"
      and path == api_seat_path(seen.seat)
      and call.headers == [("if-match", "\"{seen.version}\"")]
  }

  claim if result is :done { web.Client.request returned _ }

  call = web.Request { method: "DELETE", headers: [("if-match", "\"{seen.version}\"")] }
  _ = @api.request(seat_path(seen.seat), call) catch e {
    return if e.code == "412" { :outdated(not e.had_no_effect()) } else { :failed(e) }
  }

  :done
}

// Enters a mark unless there's one already. The service checks that, so it holds even if a teacher
// enters one at the same moment. Success doesn't mean that it was kept: read it back to find out.
pub fn Service.offer_mark(self, seat: Seat, mark: Mark) {
  claim never uses network except [web.Client.request]
  claim before web.Client.request(_, path, call) {
    call.method == "PUT"
      and path == api_mark_path(seat, mark)
      and call.headers == [("if-none-match", "*")]
      and call.body is :json(body)
      and json.spells(body.bytes, mark)
  }

  body = json.encode(mark)
  call = web.Request { method: "PUT", headers: [("if-none-match", "*")], body: :json(body) }
  _ = @api.request("{seat_path(seat)}/marks/{mark.assignment}", call) catch e {
    if e.code is not "409" | "412" | "422" { fail e }
  }
}

// ## Terms for the claims

// API.md's paths, kept apart from the code's. They're ordinary functions because a claim can't
// write out a Url.
fn api_seat_path(seat: Seat) -> Url { "/sections/{seat.section}/students/{seat.student}" }

fn api_mark_path(seat: Seat, mark: Mark) -> Url { "{api_seat_path(seat)}/marks/{mark.assignment}" }

fn api_assignments_path(section: SectionId) -> Url { "/sections/{section}/assignments" }
fn api_page_path(list: Url, cursor: Str) -> Url { "{list}?page={cursor}" }

spec fn has_all_pages<T: Json + Owned>(items: [T]) -> Bool {
  every web.Client.get_json<Page<T>> returned page {
    every item in page.items {
      any kept in items { identical(kept, item) }
    }
  }
}
