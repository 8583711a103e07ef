// A classroom service that follows API.md. It knows the students and sections in samples.tests.
import json
import server/scenarios { FakeResponse, PeerRequest, Peers }
import ./samples { assignment, section, section_ids, student, student_ids }
import ./school { Assignment, AssignmentId, Mark, Points, Section }

pub data FakeSeat { student: Text, section: Text, version: Int, marks: List<Mark> = [] }

// A mark that a teacher enters or clears just before the service handles a request, which is named
// by its method and the last part of its path, as in "DELETE ann".
data LateMark { trigger: Text, student: Text, section: Text, mark: Mark, is_cleared: Bool = false }

// The service goes down at a request that writes, once `writes_left` others have been handled.
data Outage { writes_left: Int, does_the_write: Bool }

pub data RemovalAnswer { code: Int, is_gone_after: Bool = false, is_down_after: Bool = false }

pub shared type FakeService {
  pub seats: List<FakeSeat> = [],
  assignments: Map<Text, List<Assignment>> = Map(),
  teacher_ids: Map<Text, Text> = Map(),  // by section, in place of the sample's
  pub unlisted: Set<Text> = Set(),       // sections of an earlier term
  pub new_students: List<Text> = [],     // listed after the samples
  last_version: Int = 0,
  last_working_method: Text? = none,
  outage: Outage? = none,
  requests_before_refusal: Int? = none,
  pub is_down: Bool = false,
  held_write: PeerRequest? = none,
  ignored: Map<Text, Int> = Map(),
  pub is_ignoring_enrollments: Bool = false,  // they're acknowledged, and not made
  removal_status: Int? = none,
  removal_answers: List<RemovalAnswer> = [],
  is_holding_removals: Bool = false,
  pub held_removals: List<PeerRequest> = [],
  late_marks: List<LateMark> = [],
  pub destroyed: List<FakeSeat> = [],  // each seat as it was when it was removed
}

pub fn new_service() -> FakeService { FakeService {} }

pub FakeService is Peers {
  fn respond(edit self, request: PeerRequest) -> FakeResponse {
    if request.header("authorization") != "Bearer test-token" { return status(401) }
    if @is_down { return status(503) }
    @is_down = @last_working_method == request.route[0]

    if is_for_a_class(request) and @requests_before_refusal.take() is some(left) {
      if left == 0 { return status(403) }
      @requests_before_refusal = left - 1
    }

    if request.route[0] != "GET" and @outage.take() is some(outage) {
      if outage.writes_left == 0 {
        if outage.does_the_write { _ = @handle(request) } else { @held_write = request }
        @is_down = true
        return status(503)
      }

      @outage = Outage { ..outage, writes_left: outage.writes_left - 1 }
    }

    if request.route[0] == "DELETE" and not @removal_answers.is_empty() {
      answer = @removal_answers.remove(0)
      if answer.is_gone_after { @remove_by_hand(request.route[4], request.route[2]) }
      @is_down = answer.is_down_after
      return status(answer.code)
    }

    if request.route[0] == "DELETE" and @is_holding_removals {
      @held_removals.push(request)
      return status(504)
    }

    @handle(request)
  }
}

fn FakeService.handle(edit self, request: PeerRequest) -> FakeResponse {
  trigger = "{request.route[0]} {request.route[request.route.size - 1]}"
  for late in replace(edit @late_marks, []) {
    if late.trigger != trigger {
      @late_marks.push(late)
    } else if late.is_cleared {
      @clear_mark(late.student, late.section, "{late.mark.assignment}")
    } else {
      @set_mark(late.student, late.section, late.mark)
    }
  }

  match request.route {
    ["GET", "students"] =>
      page(request, (student_ids + @new_students).map(id => json.encode(student(id))))
    ["GET", "sections"] => {
      listed = section_ids.filter(id => not @unlisted.has(id))
      page(request, listed.map(id => json.encode(@section_named(id))))
    }
    ["GET", "sections", class, "students"] => {
      roster = @seats.filter(seat => seat.section == class)
      page(request, roster.map(seat => json.encode(student(seat.student))))
    }
    ["GET", "sections", class, "assignments"] => {
      listed = @assignments.get(class) else return page(request, [])
      page(request, listed.map(item => json.encode(item)))
    }
    ["PUT", "sections", class, "students", who] => {
      if not @is_ignoring_enrollments { @enroll(who, class) }
      status(204)
    }
    ["GET", "sections", class, "students", who] => {
      seat = @seats[@find(who, class) else return status(404)]
      FakeResponse {
        body: json.object().put("version", "{seat.version}").put("marks", seat.marks).finish(),
      }
    }
    ["DELETE", "sections", class, "students", who] => {
      at = @find(who, class) else return status(404)
      if request.header("if-match") is some(tag) and tag != "\"{@seats[at].version}\"" {
        return status(412)
      }

      if @removal_status is some(code) { return status(code) }
      @destroyed.push(@seats.remove(at))
      status(204)
    }
    ["PUT", "sections", class, "students", who, "marks", id] => {
      seat = @seats[@find(who, class) else return status(404)]
      is_marked = seat.marks.any(other => other.assignment == AssignmentId(id))
      if is_marked and request.header("if-none-match") == "*" { return status(412) }
      if @ignored.get(id) is some(code) { return status(code) }

      @set_mark(who, class, mark(id, request.text_at("score"), request.text_at("comment")))
      status(201)
    }
    else => status(404)
  }
}

// It isn't for the district's lists or a roster.
fn is_for_a_class(request: PeerRequest) -> Bool {
  request.route is ["GET", "sections", _, "assignments"] or request.route.size > 4
}

fn status(code: Int) -> FakeResponse { FakeResponse { status: code } }

// Pages are tiny, so that most lists need several.
fn page(request: PeerRequest, items: [Text]) -> FakeResponse {
  start = (request.query.get("page") else "0").to_int() else return status(400)
  end = min(start + 2, items.size)
  next = if end < items.size { `,"next":` + json.quote("{end}") } else { "" }
  FakeResponse { body: `{"items":[` + items[min(start, end)..end].join(",") + "]{next}\}" }
}

fn FakeService.section_named(self, class: Str) -> Section {
  var found = section(class)
  if @teacher_ids.get(class) is some(id) { found.teacher.id = id }
  found
}

fn FakeService.find(self, who: Str, class: Str) -> Size? {
  @seats.find_where(seat => seat.student == who and seat.section == class)
}

fn FakeService.set_mark(edit self, who: Str, class: Str, entered: Mark) {
  @enroll(who, class)
  @last_version += 1
  edit seat = @seats[@find(who, class) else panic("they were just enrolled")]
  seat.version = @last_version
  seat.marks.retain(other => other.assignment != entered.assignment)
  seat.marks.push(entered)
}

// ## What tests can do

pub fn mark(id: Str, score: Str, comment: Str = "") -> Mark {
  Mark { assignment: AssignmentId(id), score, comment }
}

pub fn FakeService.enroll(edit self, who: Str, class: Str) {
  if @find(who, class) is not none { return }
  @last_version += 1
  @seats.push(FakeSeat { student: who, section: class, version: @last_version })
}

pub fn FakeService.assign(edit self, class: Str, id: Str, title: Str, points: Points = 10) {
  @assignments.get_or_insert(class, []).push(assignment(id, title, points))
}

pub fn FakeService.rename(edit self, class: Str, id: Str, title: Str) {
  for edit item in @assignments[class] {
    if item.id == AssignmentId(id) { item.title = title }
  }
}

pub fn FakeService.delete_assignment(edit self, class: Str, id: Str) {
  @assignments[class].retain(item => item.id != AssignmentId(id))
}

pub fn FakeService.set_teacher(edit self, class: Str, id: Str) { @teacher_ids[class] = id }

// A mark that's sent for this assignment gets this status, and isn't kept.
pub fn FakeService.ignore_marks(edit self, id: Str, code: Int) { @ignored[id] = code }

pub fn FakeService.accept_marks(edit self) { @ignored.clear() }

// A removal gets this status, and isn't made.
pub fn FakeService.refuse_removals(edit self, code: Int?) { @removal_status = code }

// One more try at a removal gets this answer, whatever its version.
pub fn FakeService.answer_removal(edit self, answer: RemovalAnswer) {
  @removal_answers.push(answer)
}

// A removal gets a 504, and is only made if it's delivered later.
pub fn FakeService.hold_removals(edit self, is_holding: Bool) { @is_holding_removals = is_holding }

// The held removals take effect, but for those that are over five minutes old.
pub fn FakeService.deliver_removals(edit self, now: Moment) {
  for request in replace(edit @held_removals, []) {
    if now - request.at <= 5m { _ = @handle(request) }
  }
}

// The service goes down once it has handled a request with this method.
pub fn FakeService.fail_after(edit self, method: Str) { @last_working_method = method }

// The service handles this many more writes, and goes down at the next, before or after doing it.
pub fn FakeService.fail_at_write(edit self, writes_left: Int, does_the_write: Bool) {
  @outage = Outage { writes_left, does_the_write }
}

// Of the requests for a class's assignments or a student's place, one gets 403, after this many.
pub fn FakeService.refuse_request(edit self, earlier: Int) { @requests_before_refusal = earlier }

// The write that it went down before doing takes effect after all.
pub fn FakeService.deliver_held_write(edit self) {
  _ = @handle(@held_write.take() else panic("no write was held"))
}

pub fn FakeService.recover(edit self) {
  @outage = none
  @requests_before_refusal = none
  @is_down = false
}

// This enrolls the student too.
pub fn FakeService.grade(edit self, who: Str, class: Str, entered: Mark) {
  @set_mark(who, class, entered)
}

pub fn FakeService.clear_mark(edit self, who: Str, class: Str, id: Str) {
  @last_version += 1
  edit seat = @seats[@find(who, class) else panic("they aren't in the class")]
  seat.version = @last_version
  seat.marks.retain(other => other.assignment != AssignmentId(id))
}

pub fn FakeService.grade_before(edit self, trigger: Str, who: Str, class: Str, entered: Mark) {
  @late_marks.push(LateMark { trigger, student: who, section: class, mark: entered })
}

pub fn FakeService.clear_before(edit self, trigger: Str, who: Str, class: Str, id: Str) {
  cleared = mark(id, "")
  @late_marks.push(LateMark {
    trigger,
    student: who,
    section: class,
    mark: cleared,
    is_cleared: true,
  })
}

pub fn FakeService.remove_by_hand(edit self, who: Str, class: Str) {
  _ = @seats.remove(@find(who, class) else panic("they aren't in the class"))
}

// Returns none if the student isn't in the section.
pub fn FakeService.marks(self, who: Str, class: Str) -> List<Mark>? {
  @seats[try @find(who, class)].marks
}
