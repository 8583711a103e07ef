#!/usr/bin/env python3
# Runs the built program over a real socket, on a district in which one student in eleven switches a
# section and another swaps a course. The first run is killed partway, and a second finishes.
# Then it's all undone, and the saved marks come back. Last, unknown rows are skipped.
# Set STUDENTS to try a larger district.
import itertools
import os
import pathlib
import subprocess
import threading
import time

import stand_in

student_count = int(os.environ.get("STUDENTS", 3000))
courses, class_size, mark_count = 7, 25, 30
classes_per_course = student_count // class_size

students = [{"id": f"s{n}", "name": f"Student {n}"} for n in range(student_count)]
sections = [
    {"id": f"c{c}-{k}", "course": f"c{c}", "name": f"Course {c}, class {k}",
     "teacher": {"id": f"t{c}-{k // 5}", "name": f"Teacher {c}-{k // 5}"}}
    for c in range(courses + 1) for k in range(classes_per_course)
]


# Every class of a course has the same homework, and a project of its own.
def assignments(section):
    titles = [f"Homework {n}" for n in range(mark_count - 1)] + [f"Project of {section}"]
    return [{"id": f"{section}.{n}", "title": title, "points": 20} for n, title in enumerate(titles)]


def marks(student, section):
    return [{"assignment": f"{section}.{n}", "score": f"{student}.{n}", "comment": "Good"} for n in range(mark_count)]


service = stand_in.Service(students, sections, assignments)
wanted, switches, drops = set(), [], []
for n, student in enumerate(s["id"] for s in students):
    for c in range(courses):
        old = new = f"c{c}-{n % classes_per_course}"
        service.enroll(student, old, marks)
        if c == 0 and n % 11 == 0:
            new = f"c0-{(n + 1) % classes_per_course}"
            switches.append((student, old, new))
        if c == 1 and n % 11 == 1:
            new = f"c{courses}-{n % classes_per_course}"
            drops.append((student, old))
        wanted.add((student, new))

at_first = service.seats()
removals = itertools.count(1)
halfway = threading.Event()


def count_removal():
    if next(removals) == len(switches):
        halfway.set()


service.after_removal = count_removal
env = os.environ | service.start(int(os.environ["PORT"]))


def write_export(rows):
    pathlib.Path("export.csv").write_text("student_id,section_id\n" + "".join(f"{a},{b}\n" for a, b in sorted(rows)))


def lines_of(command):
    start = time.monotonic()
    output = subprocess.run(command, env=env, check=True, stdout=subprocess.PIPE, text=True).stdout
    print(f"{command[1]} took {time.monotonic() - start:.1f} s")
    return output.splitlines()


def last_line_of(command):
    return lines_of(command)[-1]


write_export(wanted)
plan = [os.environ["PROGRAM"], "plan", "export.csv"]
apply = [os.environ["PROGRAM"], "apply", "export.csv", "--report", "report", "--max-drops", str(len(drops))]
assert last_line_of(plan).replace(",", "") == f"{len(switches) + 2 * len(drops)} changes to make."

# Half of the export is refused.
rows = pathlib.Path("export.csv").read_text().splitlines(keepends=True)
pathlib.Path("half.csv").write_text("".join(rows[:len(rows) // 2]))
refused = subprocess.run(
    [os.environ["PROGRAM"], "apply", "half.csv", "--report", "report"], env=env, capture_output=True, text=True)
assert refused.returncode == 2 and "the limit is 25" in refused.stderr
assert not any(pathlib.Path("report/records").iterdir())

first = subprocess.Popen(apply, env=env, stdout=subprocess.DEVNULL)
while first.poll() is None and not halfway.wait(0.1):
    pass
first.kill()
assert first.wait() == -9, "the first run ended by itself"

last_line_of(apply)
assert last_line_of(plan) == "0 changes to make."
assert service.seats() == wanted

teachers = {section["id"]: section["teacher"]["id"] for section in sections}
lists = {file.stem: file.read_text() for file in pathlib.Path("report/teachers").iterdir()}
for student, old, new in switches:
    assert service.marks(student, new) == marks(student, new)[:-1]
    text = lists[teachers[new]]
    assert text.count(f"({student}), from ") == 1 and text.count(f"({student})") == 2
    assert f"({student}), Project of {old} (out of 20): {student}.{mark_count - 1} " in text
for student, old in drops:
    assert lists[teachers[old]].count(f"({student}), ") == mark_count
assert pathlib.Path("report").stat().st_mode & 0o077 == 0

# Everyone goes back. A switch gets its project back, and a drop every mark.
write_export(at_first | {("-", section) for section in service.rosters})
foreseen = lines_of(plan + ["--report", "report"])
printed = lines_of(apply)
assert printed[:-1] == foreseen[:-1]
assert sum(" gets 1 saved mark in " in line for line in printed) == len(switches)
assert sum(f" gets {mark_count} saved marks in " in line for line in printed) == len(drops)
for student, old, *_ in switches + drops:
    assert service.marks(student, old) == marks(student, old)

lists = {file.stem: file.read_text() for file in pathlib.Path("report/teachers").iterdir()}
assert not any("weren't copied" in text or "drop" in text for text in lists.values())
for student, old in drops:
    assert lists[teachers[old]].count(f"({student}), ") == mark_count

records = sorted(pathlib.Path("report/records").iterdir())
assert lines_of(apply) == ["Made 0 of 0 changes."]
assert sorted(pathlib.Path("report/records").iterdir()) == records

# Every student has a row for a new section in place of their first course, and there are as many
# new students. Only the one other change is made.
kept = {(student, section) for student, section in at_first if not section.startswith("c0-")}
unknown = {(s["id"], "new") for s in students} | {(f"new{n}", "c0-0") for n in range(student_count)}
join = ("s0", f"c{courses}-0")
write_export(kept | unknown | {join} | {("-", section) for section in service.rosters})
skipped = [line for line, row in enumerate(pathlib.Path("export.csv").read_text().splitlines(), 1) if "new" in row]
for command, total in [(plan, "1 change to make."), (apply, "Made 1 of 1 change.")]:
    start = time.monotonic()
    run = subprocess.run(command + ["--skip-unknown"], env=env, capture_output=True, text=True)
    print(f"{command[1]} --skip-unknown took {time.monotonic() - start:.1f} s")
    assert run.returncode == 1 and run.stdout.splitlines()[-1] == total
    assert [int(line.split()[2]) for line in run.stderr.splitlines() if " is skipped: " in line] == skipped
    assert run.stderr.count(" stays in ") == student_count
assert service.seats() == at_first | {join}

# A preview doesn't make a folder that's missing.
missing = subprocess.run(plan + ["--report", "last-term"], env=env, capture_output=True, text=True)
assert missing.returncode == 2 and "last-term" in missing.stderr and not pathlib.Path("last-term").exists()
