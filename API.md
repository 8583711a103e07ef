# The classroom service's API
This is what the command expects of the service. Only src/classroom.stet knows it.

Every request has `Authorization: Bearer TOKEN`. Bodies are JSON, ids are strings, and fields that aren't listed here are ignored.

## Lists
A list comes in pages, as `{"items": […], "next": "CURSOR"}`. The following page is at `?page=CURSOR`, and the last one has no `next`.

| `GET` | An item |
|-|-|
| `/students` | `{"id": "ann", "name": "Ann Lee"}` |
| `/sections`, for the current term only | `{"id": "alg-1", "course": "ALG", "name": "Algebra 1", "teacher": {"id": "diaz", "name": "Ms. Diaz"}}` |
| `/sections/SECTION/students` | as for `/students` |
