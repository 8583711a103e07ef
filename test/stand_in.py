# A classroom service that follows API.md, on this machine, for running the built program.
import http.server
import itertools
import json
import threading
import urllib.parse

token = "test-token"
page_size = 100


class Service:
    # `assignments` is a function from a section's id to its assignments.
    def __init__(self, students, sections, assignments):
        self.students = {student["id"]: student for student in students}
        self.sections = sections
        self.assignments = assignments
        self.rosters = {section["id"]: {} for section in sections}
        self.versions = itertools.count()
        self.is_refusing_removals = False
        self.after_removal = lambda: None

    # `first_marks` is only called when the marks are needed, so that a large district fits in memory.
    def enroll(self, student, section, first_marks=lambda student, section: []):
        self.rosters[section][student] = {"version": str(next(self.versions)), "first_marks": first_marks}

    def marks(self, student, section):
        seat = self.rosters[section][student]
        if "marks" not in seat:
            seat["marks"] = seat["first_marks"](student, section)
        return seat["marks"]

    def seats(self):
        return {(student, section) for section, roster in self.rosters.items() for student in roster}

    # Returns the status and the body.
    def respond(self, method, path, query, headers, body):
        if headers["Authorization"] != f"Bearer {token}":
            return 401, {}
        match [method, *path]:
            case ["GET", "students"]:
                return page(list(self.students.values()), query)
            case ["GET", "sections"]:
                return page(self.sections, query)
            case [_, "sections", section, *_] if section not in self.rosters:
                return 404, {}
            case ["GET", "sections", section, "students"]:
                return page([self.students[id] for id in self.rosters[section]], query)
            case ["GET", "sections", section, "assignments"]:
                return page(self.assignments(section), query)
            case ["PUT", "sections", section, "students", student]:
                if student not in self.rosters[section]:
                    self.enroll(student, section)
                return 200, {}
            case [_, "sections", section, "students", student, *_] if student not in self.rosters[section]:
                return 404, {}
            case ["GET", "sections", section, "students", student]:
                return 200, {"version": self.rosters[section][student]["version"], "marks": self.marks(student, section)}
            case ["DELETE", "sections", section, "students", student]:
                if headers["If-Match"] != f'"{self.rosters[section][student]["version"]}"':
                    return 412, {}
                if self.is_refusing_removals:
                    return 403, {}
                del self.rosters[section][student]
                self.after_removal()
                return 200, {}
            case ["PUT", "sections", section, "students", student, "marks", assignment]:
                assert headers["If-None-Match"] == "*"
                marks = self.marks(student, section)
                if any(mark["assignment"] == assignment for mark in marks):
                    return 412, {}
                marks.append(json.loads(body))
                self.rosters[section][student]["version"] = str(next(self.versions))
                return 201, {}
        return 404, {}

    # Serves until Python exits. Returns the environment variables that the program needs.
    def start(self, port):
        server = Server(("127.0.0.1", port), Handler)
        server.service, server.lock = self, threading.Lock()
        threading.Thread(target=server.serve_forever, daemon=True).start()
        return {"CLASSROOM_URL": f"http://127.0.0.1:{server.server_port}/api", "CLASSROOM_TOKEN": token}


def page(items, query):
    start = int(query.get("page", ["0"])[0])
    end = start + page_size
    return 200, {"items": items[start:end]} | ({"next": str(end)} if end < len(items) else {})


class Server(http.server.ThreadingHTTPServer):
    request_queue_size = 64


class Handler(http.server.BaseHTTPRequestHandler):
    protocol_version = "HTTP/1.1"
    disable_nagle_algorithm = True

    def handle_any(self):
        url = urllib.parse.urlsplit(self.path)
        path = [urllib.parse.unquote(part) for part in url.path.split("/")[2:]]
        body = self.rfile.read(int(self.headers["Content-Length"] or 0))
        with self.server.lock:
            status, value = self.server.service.respond(
                self.command, path, urllib.parse.parse_qs(url.query), self.headers, body)
            reply = json.dumps(value).encode()
        self.send_response(status)
        self.send_header("Content-Length", str(len(reply)))
        self.end_headers()
        self.wfile.write(reply)

    do_GET = do_PUT = do_DELETE = handle_any

    def log_message(self, *args):
        pass
