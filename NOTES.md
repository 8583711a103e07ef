# Notes

## Open questions
- **Which classroom service?** The spec names none, so API.md defines a small one. Rules 1 and 3 need its two conditional requests to hold against a teacher who is marking during a run. Does the real service have them?
- **What makes two assignments equivalent?** For now, the same title and the same points possible. Scores are never rescaled.
- **Is the export always the whole district?** It isn't assumed to be. Nobody is dropped from a section that the export doesn't mention.
- **How do teachers get their lists?** For now each list is a file, which the office passes on. Nothing is mailed.

## Rules that must always hold
1. No student is removed from a class until every mark they have there is confirmed in the new class or saved in the report.
2. A mark is copied only when exactly one assignment matches.
3. A mark that the new teacher entered is never overwritten.
4. A student who switches sections is in the new class before they leave the old one.
5. Nobody is removed from a section that the export puts them in, and a switch is never taken for a dropped course.
6. Teachers hear of every arrival and every mark that wasn't copied, even if a run was cut short and had to be repeated.
7. A preview changes nothing.
