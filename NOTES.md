# Notes

## Open questions
None.

## Rules that must always hold
1. No student is removed from a class until every mark they have there is confirmed in the new class or saved in the report.
2. A mark is copied only when exactly one assignment matches.
3. A mark that the new teacher entered is never overwritten.
4. A student who switches sections is in the new class before they leave the old one.
5. Nobody is removed from a section that the export puts them in, and a switch is never taken for a dropped course.
6. Teachers hear of every arrival and every mark that wasn't copied, even if a run was cut short and had to be repeated.
7. A preview changes nothing.
8. A run never drops more than its limit, and a refused run changes no class and saves no record.
9. With a service that keeps to API.md, no removal from an earlier run on the folder takes a student out of a section after a later run has accepted an export that puts them in it.
10. A saved mark only goes to its own student in its own course, unaltered, and never replaces a mark.
11. Once the folder shows that a saved mark has stopped waiting, it's never entered again, so a mark that a teacher clears stays cleared.
12. The present teacher hears of every mark that's restored or still waiting, even if a run was cut short and repeated.
13. Every skipped row is reported, and a run that skipped one never exits with 0.
14. No change is sent for a student or section that the service doesn't list.
15. Without `--skip-unknown`, an export with an unknown id changes no class and saves no record.
16. A saved mark is never taken for that of another assignment in its old section.
17. Once the folder shows that a removal got 412, its marks don't follow unless they're saved again.

## Other rules
- API.md is the service, and it sends no nulls.
- Equivalent assignments have the same title and points.
- A mark is a score and a comment.
- One export covers the whole district.
- Sections of a course are alternatives, so a lab needs a course of its own.
- A copy stays even if the old teacher then takes the mark back. If they correct a mark that has no match, both scores are listed.
- Teachers' lists are files.
- An export with no rows, an id column that's there twice, a row of the wrong length or a blank id is refused whole, since a typo would look like a dropped course. So is one with an id that the service doesn't know, unless `--skip-unknown` is given.
- A `--max-drops` above 2^63 - 1 is refused as out of range.
- A student switches out of a section even if the export doesn't mention it. Anyone who would be dropped from such a section stays, with a warning, and the exit code is still 0.
- A course counts as blank if it has only white space of any kind.
- A student may be listed in several sections of a course. But if they're also leaving one, nothing changes for them in that course, and the exit code is 1.
- A student who leaves two sections of a course for one has marks copied from each in turn. Where they differ, the first stands and the second is listed.
- Titles match regardless of case, spaces at either end, and how an accent was typed.
- If the old class has two assignments alike, neither's mark is copied.
- A mark that's already in the new class is never replaced, even if an earlier run copied it. If the old class's mark differs, it's listed.
- A copy that the service refuses with 409 or 422, or acknowledges and doesn't keep, is listed, and the student is still removed. After any other failure they stay in both classes until a later run.
- If the old teacher changes a mark during a student's move, the student stays until a later run.
- A removal counts as having happened if the student is out of the section, or is in it with a new version and either a later arrival in the records or no marks. So the wait stands for someone who was enrolled again by hand and given a mark, since they look like someone who never left. For a record with no version, from an earlier release, they have to be out or have a later arrival.
- A removal that got 412 hasn't happened, whatever the class looks like later, though the wait still goes by the line above. The one exception is a 412 for a repeat of a try that got no clear answer, if the student is then found to be out: the first try is taken to have worked.
- The wait goes by the latest departure and this machine's clock, so setting the clock back makes it longer. `plan` knows nothing of it.
- One student's failure doesn't stop the others. If the service then can't list its sections either, the run ends.
- A request is tried up to four times, for 30 s each. No removal is sent over five minutes after its record's time, so if the disk is that slow, the student stays until a later run.
- A mark that wasn't copied stays on that teacher's list until it's copied to that same class, or is restored in any. A copy to another section leaves it there.
- A teacher's list covers all runs on the folder, latest day first, with dates in UTC. It has only arrivals who are still in the class, and goes to whoever taught the section at the time.
- A student is only listed as having dropped while they're out of the class, and haven't since left it by a switch. Otherwise the marks that were saved for the drop have a heading of their own. So do those of a drop that got 412, unless a later drop saved the same mark.
- A list's file is named for the teacher's id, percent-encoded and cut to fit 255 bytes. If that differs only in case from an earlier teacher's, or not at all, it gets a number, as in `diaz+2.txt`.
- A new report folder is private to the user. A second run on the same folder is refused while the first is going.
- A damaged record stops `apply` until it's restored or moved out of records/. If it's moved out, the next run rewrites the lists of the teachers in the other records without its lines, doesn't wait for its removal, and forgets what it said of saved marks, so one that had stopped waiting may be entered again. A teacher who is in no other record keeps their list as it was.

### Skipped rows
- The service knows a student who is in its list of students or on a roster.
- With `--skip-unknown`, a row with an unknown student or section is skipped, and doesn't mention its section. Each gets one warning, in the file's order, even if the export is then refused for its drops or a wait. It names the student if both ids are unknown.
- If every row would be skipped, the export is refused as it is without the option, but with no advice to use it.
- A student with a skipped row isn't dropped from any course, unless that's blank, since nobody switches out of one of those. A drop that's put off has a warning, isn't in any total, and doesn't count toward the limit. Their joins and switches are made as if the row weren't there.
- A skipped row still has to wait for a removal from its section.

### Saved marks
- A saved mark waits if its removal has happened, and it was neither copied nor passed over for the new class's own mark. Of several departures from a section with no arrival there between them, only the last counts, even if it got 412. No mark follows from a section that the service no longer lists, or now lists under another course.
- After its changes, `apply` offers each waiting mark to the student's present class: the only section of its course that they're in, provided the export lists them there.
- Back in its own section, a mark goes to its own assignment, if that still has the saved points. Otherwise it goes by the saved title and points, which the present class must have exactly once. It has several matches if any other assignment in the old section has them, or another mark was saved with them. A mark that was saved with no title or points has no match.
- If several fit one assignment, the one saved last goes first, and the next has its turn if the service refuses that.
- A mark stops waiting once the present class is seen to have it, which restores it, or to have a different one there. With no match, several matches or a copy that's refused or not kept, it keeps waiting, and the exit code is 0.
- After any other failure, no more of that student's marks are sent to that class in that run, and the exit code is 1. After a copy fails, those that are read back are restored, and the others that have a match are listed as having failed. After a read fails, of either section's assignments or of the student's marks, all are listed as having failed. But marks from that same class are left as they were if the student's marks couldn't be read at all, since their removal may not have happened.
- The same score and comment, saved twice for the same assignment, are one waiting mark.
- If `apply` finds that a student with waiting marks was enrolled again by hand, it records that, whether the export keeps, drops or switches them. It counts as an arrival for the wait and for saved marks, but isn't on the teacher's list.
- A restored mark is listed for the present teacher, under its saved title, and leaves every other heading. The line stays if the student moves on. The rest are listed there as not copied, once each, with the latest reason, and again for a new teacher. A run that finds nothing new saves no record.
- `plan --report` prints who would get saved marks if the service took every copy. It doesn't lock the folder, and takes one with no records/ for a new one.
