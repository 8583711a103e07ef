#!/usr/bin/env python3
# Runs the built program on one very large section, whose switch is only finished on a second try.
# At first the new section has no assignments, and every removal gets 403.
# Set STUDENTS to try a larger section.
import os
import pathlib
import subprocess
import time

import stand_in

student_count, mark_count = int(os.environ.get("STUDENTS", 1000)), 30
students = [{"id": f"s{n}", "name": f"Student {n}"} for n in range(student_count)]
sections = [{"id": id, "course": "c", "name": id, "teacher": {"id": id, "name": id}} for id in ["old", "new"]]
quizzes = [{"id": f"a{n}", "title": f"Quiz {n}", "points": 20} for n in range(mark_count)]
marks = [{"assignment": quiz["id"], "score": "17"} for quiz in quizzes]
assignments = {"old": quizzes, "new": []}

service = stand_in.Service(students, sections, assignments.get)
for student in service.students:
    service.enroll(student, "old", lambda *_: marks)
service.is_refusing_removals = True
env = os.environ | service.start(int(os.environ["PORT"]))
pathlib.Path("export.csv").write_text("student_id,section_id\n" + "".join(f"{id},new\n" for id in service.students))


# Returns the exit code, the seconds of processor time that it took, and the new teacher's list.
def apply():
    start, used = time.monotonic(), os.times().children_user
    run = subprocess.run([os.environ["PROGRAM"], "apply", "export.csv", "--report", "report"], env=env, capture_output=True)
    print(f"apply took {time.monotonic() - start:.1f} s")
    return run.returncode, os.times().children_user - used, pathlib.Path("report/teachers/new.txt").read_text()


code, _, text = apply()
assert code == 1 and text.count("No assignment here") == student_count * mark_count

# To keep this quick, the new section has each copy as soon as it has the assignment.
assignments["new"] = quizzes
for student in service.students:
    service.marks(student, "new").extend(marks)
service.is_refusing_removals = False
code, _, finished = apply()
assert code == 0 and not service.rosters["old"]
assert finished.count(", from old") == student_count and "weren't copied" not in finished

code, seconds, text = apply()
assert code == 0 and text == finished
assert seconds < 5, f"a run with nothing to do took {seconds:.0f} s"
