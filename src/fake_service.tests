// A classroom service that follows API.md. It knows the students and sections in samples.tests.
import json
import server/scenarios { FakeResponse, PeerRequest, Peers }
import ./samples { section, section_ids, student, student_ids }

pub data FakeSeat { student: Text, section: Text }

pub shared type FakeService { seats: List<FakeSeat> = [] }

pub fn new_service() -> FakeService { FakeService {} }

pub FakeService is Peers {
  fn respond(edit self, request: PeerRequest) -> FakeResponse {
    if request.header("authorization") != "Bearer test-token" { return status(401) }

    match request.route {
      ["GET", "students"] => page(request, student_ids.map(id => json.encode(student(id))))
      ["GET", "sections"] => page(request, section_ids.map(id => json.encode(section(id))))
      ["GET", "sections", id, "students"] => {
        roster = @seats.filter(seat => seat.section == id)
        page(request, roster.map(seat => json.encode(student(seat.student))))
      }
      else => status(404)
    }
  }
}

fn status(code: Int) -> FakeResponse { FakeResponse { status: code } }

// Pages are tiny, so that most lists need several.
fn page(request: PeerRequest, items: [Text]) -> FakeResponse {
  start = (request.query.get("page") else "0").to_int() else return status(400)
  end = min(start + 2, items.size)
  next = if end < items.size { `,"next":` + json.quote("{end}") } else { "" }
  FakeResponse { body: `{"items":[` + items[min(start, end)..end].join(",") + "]{next}\}" }
}

pub fn FakeService.enroll(edit self, who: Str, class: Str) {
  @seats.push(FakeSeat { student: who, section: class })
}
