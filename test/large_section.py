#!/usr/bin/env python3
# Runs the built program on one very large section, whose switch is only finished on a second try.
# At first the new section has no assignments, and every removal gets 403.
# Set STUDENTS to try a larger section.
import http.server
import json
import os
import pathlib
import subprocess
import threading
import time

student_count, mark_count = int(os.environ.get("STUDENTS", 1000)), 30
students = {f"s{n}": {"id": f"s{n}", "name": f"Student {n}"} for n in range(student_count)}
sections = [{"id": id, "course": "c", "name": id, "teacher": {"id": id, "name": id}} for id in ["old", "new"]]
rosters = {"old": dict(students), "new": {}}
is_ready = False


def numbers(section):
    return range(mark_count if is_ready or section == "old" else 0)


# To keep this quick, the new section has each copy as soon as it has the assignment.
def respond(method, path):
    match [method, *path]:
        case ["GET", "students"]:
            return 200, {"items": list(students.values())}
        case ["GET", "sections"]:
            return 200, {"items": sections}
        case ["GET", "sections", section, "students"]:
            return 200, {"items": list(rosters[section].values())}
        case ["GET", "sections", section, "assignments"]:
            return 200, {"items": [{"id": f"a{n}", "title": f"Quiz {n}", "points": 20} for n in numbers(section)]}
        case ["PUT", "sections", section, "students", student]:
            rosters[section][student] = students[student]
            return 200, {}
        case ["GET", "sections", section, "students", student] if student in rosters[section]:
            return 200, {"version": "1", "marks": [{"assignment": f"a{n}", "score": "17"} for n in numbers(section)]}
        case ["DELETE", "sections", section, "students", student]:
            if not is_ready:
                return 403, {}
            del rosters[section][student]
            return 200, {}
    return 404, {}


class Handler(http.server.BaseHTTPRequestHandler):
    protocol_version = "HTTP/1.1"
    disable_nagle_algorithm = True

    def handle_any(self):
        status, value = respond(self.command, self.path.split("/")[1:])
        reply = json.dumps(value).encode()
        self.send_response(status)
        self.send_header("Content-Length", str(len(reply)))
        self.end_headers()
        self.wfile.write(reply)

    do_GET = do_PUT = do_DELETE = handle_any

    def log_message(self, *args):
        pass


server = http.server.ThreadingHTTPServer(("127.0.0.1", int(os.environ["PORT"])), Handler)
threading.Thread(target=server.serve_forever, daemon=True).start()
env = {**os.environ, "CLASSROOM_URL": f"http://127.0.0.1:{server.server_port}", "CLASSROOM_TOKEN": "test-token"}
pathlib.Path("export.csv").write_text("student_id,section_id\n" + "".join(f"{id},new\n" for id in students))


# Returns the exit code, the seconds of processor time that it took, and the new teacher's list.
def apply():
    start, used = time.monotonic(), os.times().children_user
    run = subprocess.run([os.environ["PROGRAM"], "apply", "export.csv", "--report", "report"], env=env, capture_output=True)
    print(f"apply took {time.monotonic() - start:.1f} s")
    return run.returncode, os.times().children_user - used, pathlib.Path("report/teachers/new.txt").read_text()


code, _, text = apply()
assert code == 1 and text.count("No assignment here") == student_count * mark_count

is_ready = True
code, _, finished = apply()
assert code == 0 and not rosters["old"]
assert finished.count(", from old") == student_count and "weren't copied" not in finished

code, seconds, text = apply()
assert code == 0 and text == finished
assert seconds < 5, f"a run with nothing to do took {seconds:.0f} s"
