# The classroom service's API
This is what the command expects of the service. Only src/classroom.stet knows it.

Every request has `Authorization: Bearer TOKEN`. Bodies are JSON with no nulls, ids are strings, and fields that aren't listed here are ignored.

The service acts on a request within five minutes of its being sent, or never. That includes one that got an error or no reply.

## Lists
A list comes in pages, as `{"items": […], "next": "CURSOR"}`. The following page is at `?page=CURSOR`, and the last one has no `next`.

| `GET` | An item |
|-|-|
| `/students` | `{"id": "ann", "name": "Ann Lee"}` |
| `/sections`, for the current term only | `{"id": "alg-1", "course": "ALG", "name": "Algebra 1", "teacher": {"id": "diaz", "name": "Ms. Diaz"}}` |
| `/sections/SECTION/students` | as for `/students` |
| `/sections/SECTION/assignments` | `{"id": "a7", "title": "Quiz 1", "points": 20}`, where points has at most two decimal places |

## A student's place in a section
`PUT /sections/SECTION/students/STUDENT` enrolls the student. If they're enrolled already, it succeeds and changes nothing.

`GET` of that path gives all their marks in the section, or 404 if they aren't in it:

    {"version": "41", "marks": [{"assignment": "a7", "score": "17.5", "comment": "Good work"}]}

A score is any text, and the comment may be left out. The version changes whenever these marks do, and is never used again for this student and section, even after a removal.

`DELETE` of that path, with `If-Match: "41"`, removes the student and destroys their marks. It responds with 412, and does nothing, if that's no longer the version.

## A mark
`PUT /sections/SECTION/students/STUDENT/marks/ASSIGNMENT`, with `If-None-Match: *`, enters a mark:

    {"assignment": "b2", "score": "17.5", "comment": "Good work"}

It responds with 412, and does nothing, if the student has one for that assignment already. It responds with 409 or 422 if it won't take the mark, as when the assignment is locked.
