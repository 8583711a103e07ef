# python3 example/service.py PORT
#
# Serves the small school in README.md's example, in the background, until it's stopped or an hour
# is up. It prints its process id once it's ready.
import os
import pathlib
import sys
import time

sys.path.append(str(pathlib.Path(__file__).resolve().parent.parent / "test"))
import stand_in

students = [{"id": "ann", "name": "Ann Lee"}, {"id": "bo", "name": "Bo Chen"}, {"id": "cy", "name": "Cy Park"}]
sections = [
    {"id": "alg-1", "course": "ALG", "name": "Algebra 1", "teacher": {"id": "diaz", "name": "Ms. Diaz"}},
    {"id": "alg-2", "course": "ALG", "name": "Algebra 2", "teacher": {"id": "okoro", "name": "Mr. Okoro"}},
    {"id": "bio-1", "course": "BIO", "name": "Biology 1", "teacher": {"id": "shah", "name": "Dr. Shah"}},
]
assignments = {
    "alg-1": [{"id": "a1", "title": "Quiz 1", "points": 20}, {"id": "a2", "title": "Essay", "points": 50}],
    "alg-2": [{"id": "b1", "title": "Quiz 1", "points": 20}],
    "bio-1": [{"id": "c1", "title": "Lab", "points": 10}],
}
marks = {
    ("ann", "alg-1"): [{"assignment": "a1", "score": "17"}, {"assignment": "a2", "score": "41", "comment": "Good work"}],
    ("bo", "alg-1"): [{"assignment": "a1", "score": "15"}],
    ("bo", "bio-1"): [{"assignment": "c1", "score": "9"}],
}

service = stand_in.Service(students, sections, assignments.get)
for student, section in marks:
    service.enroll(student, section, lambda *seat: marks[seat])

if os.fork():
    sys.exit()
service.start(int(sys.argv[1]))
print(os.getpid(), flush=True)
os.close(1)  # A shell that's reading the id waits for this.
time.sleep(3600)
