# Reviews

## 2027-01-07, at 96da5b5
I ran the built program against a stand-in for the service, and found two bugs. Neither is in `--skip-unknown`, and neither destroys a mark.

Below, Ann starts in alg-1 with 17 for Quiz 1, and alg-2 is an empty section of the same course with the same quiz. An export is given as its rows, and every `apply` uses the same report folder.

### Bugs
**1. Saved marks never follow a student who is enrolled again by hand and then removed again.**

1. Apply `-,alg-1`. Ann is dropped, and her 17 is saved.
2. Enroll her in alg-1 by hand, with no marks, as a teacher might who thinks that the drop was a mistake.
3. Apply `-,alg-1` again, as the next run would before the export is mended. She's dropped again.
4. Apply `ann,alg-1`.

She should get her 17 back. In step 3 she's in the class with a new version and no marks, so by README.md the first removal has happened. NOTES.md says that when `apply` finds a student with waiting marks enrolled again by hand, it records that, and it counts as an arrival. So the first departure still counts. Without step 2, or without step 3, the 17 does follow.

The program prints her join and "Made 1 of 1 change.", and exits with 0 and no warning. She has no marks, and a further run enters none. No record has the return by hand. The 17 is only listed under "Marks saved for a drop that was undone or isn't finished".

The same happens in two other ways:
- If step 3 applies `ann,alg-2`, she arrives there with no marks, and alg-2's teacher is told nothing of the 17, against rule 12.
- Lock alg-2's quiz and apply `ann,alg-2`, so that the 17 waits. Enroll her in alg-1 by hand, and apply that again. Unlock the quiz, and apply it once more. The 17 isn't entered, though README.md says that every later run tries again.

For whoever fixes it: a teacher who clears all of a student's marks after a failed removal looks the same. README.md already counts that as a return.

**2. (Minor) A list keeps the lines of a record that was moved out, if it was that teacher's only one.**

Apply `-,alg-1`, and cut records/000001.json short, so that `apply` refuses it as damaged. Take it out of records/, and apply the export again. NOTES.md says that "the next run rewrites the lists without its lines". The run exits with 0, and the list of alg-1's teacher is as before, with Ann's 17. That list is now the only copy of the mark, so the sentence may be the thing to change.

### For the owner to decide
These follow README.md or NOTES.md, but could hurt someone. I saw each one.

A wrong mark gets into a class:
- **A rename can send a saved mark to the wrong assignment.** alg-1 has two assignments called Quiz 1, and Ann's only mark is 3, for the second. She switches, and it isn't copied, since several match. Her old teacher renames the second "Quiz 1 retake", and alg-2 gets one of that name too. The next run enters the 3 for alg-2's Quiz 1, and lists it as restored.
- **A mark that's withdrawn during a switch stays in the new class, and nobody is told.** If the switch is undone, it's copied back to the teacher who withdrew it. If it's corrected to 19 instead, the new class keeps 17, and the 19 is listed.
- **A drop that got 412 can still bring the old score back.** If the teacher had cleared Ann's only mark and the next export keeps her, the 17 is entered again. If they had corrected it to 19 and she's then removed by hand, 17 follows her to alg-2.
- A restored mark that the teacher clears comes back, if the run that entered it was killed before recording that.

A student is moved wrongly, or not at all:
- **With `--skip-unknown`, one `-` row gets a file of wrong ids accepted.** `ANN,alg-1` and `-,alg-1` drop Ann, though no student in the file is known. Only the limit on drops stands in the way. A non-breaking space after `ann` does the same, and then the warning seems to name a student who exists.
- With `--skip-unknown`, a real drop waits for an unrelated unknown section, though the ticket says that the rest is carried out. That's the open question in NOTES.md.
- With `--skip-unknown`, `ann,alg-2` and an unknown `ann,alg-9` switch Ann to alg-2 with her marks. If alg-9 is of the same course, she then joins it with none. Had it been known, she'd have been left alone, with a warning.
- A file cut short inside its last id can switch a student, as `cy,alg-12` becomes `cy,alg-1`. The limit on drops doesn't see that. Lost rows within the limit drop their students, and so do rows between two stray quotes in another column.
- A student in two sections of a course, such as a lecture and its lab, who is listed in one, is switched out of the other.
- A removal that lands after the ten minutes leaves the student in no class. The next run brings them back with their marks.
- One section with a null teacher stops every run. A null comment leaves that student in both classes.

Saved marks don't follow, and the run exits with 0 and no warning:
- The student was enrolled again by hand, and given any mark before the next run.
- The old section has been closed, as may happen once everyone has been moved out of it.
- `--report` names another folder, by a typo or with one for each school. `apply` just starts a new one.

### What else I tried
- The ticket's cases A to D, and a drop that's put off and later becomes a switch.
- Exports with a byte-order mark, CRLF, bare CRs, UTF-16, cells of several lines, a second header, control characters, and one from a pipe.
- Ids with `/`, `?`, `#` and `%`, teachers' ids such as `..` and an empty one, odd scores and comments, and several spellings of the same points.
- Replies of 403, 404, 409, 410, 429, 500 and 504, a lost reply, a removal that hangs, and one failing student among good ones.
- SIGKILL and SIGINT at each request of a run that switches, restores and skips. A second run always ended with the same classes and lists.
- A report folder behind a link, one moved away in mid-run, two runs at once, and standard output on a full disk.
- Enrolling a whole district, 350,000 joins, which took 3 minutes and about 600 MB. The next run on that folder took 16 s. A switch with 2,000 marks took 11 s.

## 2027-01-07, second review, at fd94676
The code hasn't changed since the review above, so its two bugs are still open. I ran the built program against a stand-in, looking where that review didn't, and found three more. None destroys a mark or sends one to the wrong place.

The setting is as above, and alg-3 is another empty section with the same quiz.

### Bugs
**1. If a list of assignments can't be read, the present teacher is never told of the waiting marks.**

1. Apply `-,alg-1`. Ann is dropped, and her 17 is saved.
2. Have `GET /sections/alg-1/assignments` respond with 500 or 403, while all else works.
3. Apply `ann,alg-2`, once or several times.

alg-2's teacher should find the 17 under "Marks that weren't copied", as having failed. By rule 12 the present teacher hears of every mark that's still waiting. NOTES.md also says that after any other failure, if the class can still be read, the marks that didn't arrive are listed as having failed. They are, when it's the copy that gets the 500.

The program warns and exits with 1, but that teacher's list has only Ann's arrival, for as long as the failure lasts. The 17 is only on her old teacher's list, under "Marks of students who dropped the course". It's restored once the read works again.

**2. After a large section's switch is finished on a second try, every later run takes minutes.**

1. Put 3,000 students in one section, as in an online course, with 30 marks each. Add a section of the same course that has no assignments yet.
2. Apply an export that moves them all, while each DELETE gets 403.
3. Give the new section the 30 assignments, allow removals, and apply it again. All 3,000 changes are made.
4. Apply it once more, with nothing left to do.

Step 4 should take about a second. It takes 0.6 s if the removals in step 2 worked, which ends with the same marks in the same class.

The release build took 127 s to print "Made 0 of 0 changes.", and 134 s for step 3. Step 4 took 13 s with 1,000 students. With the ordinary build it took 110 s for 3,000, 1.2 s for 300 and no time to speak of for 30, so only a very large section is hurt.

**3. (Minor) A mark stays listed as not copied after it has been copied to another section.**

Take alg-2's quiz away, and apply `ann,alg-2` while the DELETE gets 403. Then allow removals, and apply `ann,alg-3`. Ann is now only in alg-3, with her 17.

The line should leave the list of alg-2's teacher, since NOTES.md says that it stays "until it's copied or restored". That list still has the 17 under "Marks that weren't copied", for a student who isn't in the class.

### For the owner to decide
These follow README.md or NOTES.md, or neither rules them out, but they could hurt someone. I saw each one.

A wrong mark gets into a class:
- **A report folder isn't tied to a term.** If it's kept for the next term and a section's id is used again, a student who dropped the course and now retakes it gets last term's 17 for the new Quiz 1.
- **Nor is it tied to a service.** After a rehearsal on a test copy of the service, a real run on the same folder entered a made-up score from the rehearsal, and exited with 0.
- While a switch's removal is unfinished, a copy that the new teacher clears is entered again by the next run. No list says so.
- If that teacher regrades the copy to 19 instead, and Ann is then moved to alg-3, she gets the older 17, and the 19 is listed. That goes by which old section comes first, and not by which mark is newer.

A mark doesn't come back, and the run exits with 0 and no warning:
- **A mark that was copied is never offered again.** Ann is switched to alg-2 by mistake, its teacher removes her by hand, and the mended export puts her back in alg-1. She has no marks, and the 17 is on no list, though it's in records/.
- Nor is one that was passed over. If her 17 is waiting and alg-2's teacher enters a 0, undoing the switch gives her the 0 in alg-1. Only alg-2's teacher has a line for the 17.
- A record that's missing from records/ isn't noticed, even with later numbers there. If it was the last one, as when a damaged record is moved out, its number is used again. So restoring it from a backup later would replace a newer record, which may be the only copy of another student's marks.

Other things:
- A service that limits requests, and sends 429 without Retry-After, can stop every run. At 100 requests in 10 s, three previews of 300 sections each gave up within 3 s. With Retry-After, a limit of 20 a second only slowed it down.
- One mark that always gets 400 keeps its student in both classes. None of their later marks is copied, and the new teacher's list has only the arrival.
- Each try at enrolling a whole district saves all 350,000 arrivals again, even if the token is refused at the first change. That adds 102 MB to the folder and about 140 MB to the next run's memory, which was over 1.1 GB on the fifth try.
- A student who is in both classes after a failed removal, and is dropped and then rejoins, "gets 2 saved marks" for one, and it's listed twice.

### What else I tried
- About 1,000 generated terms of 14 runs each. Between runs, teachers marked, cleared, renamed, locked and were replaced, and in half of the terms requests failed at random. No mark was lost or went to another student or course, and none that was cleared came back in a term without failures. After each run without failures, the present teacher had every waiting mark, a repeat changed nothing, and, with nothing locked, `plan --report` had foreseen what was printed.
- A run that was suspended for over five minutes between tries of a removal, and Retry-After from 45 s to an hour. No removal was sent late.
- Pages of one item, odd cursors, and a student or section that's on two pages. Redirects, and 200 with HTML or with no items.
- Odd versions and points, a comment of 3 MB, and half of a surrogate pair, which is copied as U+FFFD. Teachers' ids such as `con`, a hidden name and one of 400 bytes.
- Exports in Latin-1, with semicolons, or with a trailing Ctrl-Z or NULs. A URL with a trailing slash or a query, a token with a line break, and one report folder inside another.
