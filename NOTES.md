# Notes

## Open questions
None.

## Rules that must always hold
1. No student is removed from a class until every mark they have there is confirmed in the new class or saved in the report.
2. A mark is copied only when exactly one assignment matches, and a saved mark is never taken for that of another assignment in its old section.
3. A mark only goes to its own student in its own course, unaltered, and never replaces a mark, such as one that the new teacher entered.
4. A student who switches sections is in the new class before they leave the old one.
5. Nobody is removed from a section that the export puts them in, and a switch is never taken for a dropped course.
6. Teachers hear of every arrival and every mark that wasn't copied, and the present teacher of every mark that's restored or still waiting, even if a run was cut short and repeated.
7. A preview changes nothing.
8. A run is refused if it has more drops than its limit, or an unknown id without `--skip-unknown`. A refused run changes no class and saves no record.
9. With a service that keeps to API.md, no removal from an earlier run on the folder takes a student out of a section after a later run has accepted an export that puts them in it.
10. Once the folder shows that a saved mark has stopped waiting, it's never entered again, so a mark that a teacher clears stays cleared.
11. Once the folder shows that a removal got 412, its marks don't follow unless they're saved again.
12. Every skipped row is reported, and a run that skipped one never exits with 0.
13. No change is sent for a student or section that the service doesn't list.

## Other rules
These are the rules that neither SPEC.md nor README.md gives.

### The export and the plan
- An export with no rows, an id column that's there twice, a row of the wrong length or a blank id is refused whole, since a typo would look like a dropped course.
- A `--max-drops` above 2^63 - 1 is refused as out of range.
- A section that keeps students only because the export doesn't mention it gets a warning, and the exit code is still 0.
- A course counts as blank if it has only white space of any kind.
- A student may be listed in several sections of a course. But if they're also leaving one, nothing changes for them in that course, and the exit code is 1.

### Skipped rows
- The service knows a student who is in its list of students or on a roster.
- Each skipped row gets one warning, in the file's order, even if the export is then refused for its drops or a wait. It names the student if both ids are unknown.
- If every row would be skipped, the refusal has no advice to use `--skip-unknown`.
- A drop that's put off isn't in any total. The student's joins and switches are made as if the skipped row weren't there.
- The wait for a removal goes by every row, even one that's skipped.

### Copying marks in a switch
- Titles match regardless of case, spaces at either end, and how an accent was typed. If the old class has two assignments alike, neither's mark is copied.
- A mark that's already in the new class stands, even if an earlier run copied it. If the old class's mark differs, it's listed. So when a student leaves two sections of a course for one, the first section's mark stands.
- A copy that the service refuses with 409 or 422, or acknowledges and doesn't keep, is listed, and the student is still removed. After any other failure they stay in both classes until a later run.

### Removals
- If the old teacher changes a mark during a student's move, the student stays until a later run.
- A 412 for a repeat of a try that got no clear answer doesn't count as a 412, if the student is then found to be out. The first try is taken to have worked.
- For a record with no version, from an earlier release, the removal has only happened if the student is out of the section or has a later arrival.
- No removal is sent over five minutes after its record's time, so if the disk is that slow, the student stays until a later run.
- The wait goes by the latest departure, even one that got 412, and by this machine's clock, so setting the clock back makes it longer. `plan` knows nothing of it.

### Saved marks
- A mark that a switch passed over for the new class's own mark doesn't wait. The last of several departures hides the earlier ones even if it got 412.
- The same score and comment, saved twice for the same assignment, are one waiting mark.
- A mark has several matches if another mark was saved with its title and points. One that was saved with no title or points has no match. Back in its own section, one whose assignment is gone or has other points is matched as it would be in another.
- If several fit one assignment, the one saved last goes first, and the next has its turn if the service refuses that.
- A mark that has no match or several, or whose copy is refused or not kept, leaves the exit code at 0.
- After any other failure, no more of that student's marks are sent to that class in that run, and the exit code is 1. After a copy fails, those that are read back are restored, and the others that have a match are listed as having failed. After a read fails, of either section's assignments or of the student's marks, all are listed as having failed. But marks from that same class are left as they were if the student's marks couldn't be read at all, since their removal may not have happened.
- A return by hand is only recorded for a student with waiting marks. It counts as an arrival for the wait too, but isn't on the teacher's list.
- A run that finds nothing new saves no record.
- `plan --report` supposes that the service will take every copy. It doesn't lock the folder, and takes one with no records/ for a new one.

### Teachers' lists
- A list covers all runs on the folder, latest day first, with dates in UTC. It has only arrivals who are still in the class, and goes to whoever taught the section at the time.
- A mark that wasn't copied stays on that teacher's list until it's copied to that same class, or is restored in any. A copy to another section leaves it there. If the old teacher corrects a mark that has no match, both scores are listed.
- A restored mark is listed for the present teacher, under its saved title, and leaves every other heading. The line stays if the student moves on. The other saved marks are listed there as not copied, once each, with the latest reason, and again for a new teacher.
- A student is only listed as having dropped while they're out of the class, and haven't since left it by a switch. Otherwise the marks that were saved for the drop have the same heading as those of a drop that got 412. A mark leaves that heading if a later drop that stands saves it again.
- A list's file is named for the teacher's id, percent-encoded and cut to fit 255 bytes. If that differs only in case from an earlier teacher's, or not at all, it gets a number, as in `diaz+2.txt`.

### Failures and the report folder
- A request is tried up to four times, for 30 s each.
- One student's failure doesn't stop the others. If the service then can't list its sections either, the run ends.
- A new report folder is private to the user. A second run on the same folder is refused while the first is going.
- A damaged record stops `apply` until it's restored or moved out of records/. If it's moved out, the next run rewrites the lists of the teachers in the other records without its lines, doesn't wait for its removal, and forgets what it said of saved marks, so one that had stopped waiting may be entered again. A teacher who is in no other record keeps their list as it was.
