# Notes

## Open questions
There are none.

## Rules that must always hold
1. One subject never fills two requirements for the same course, even if I sat it twice, or under two names.
2. If there's any valid way to fit my subjects to a course, I'm told that I'm eligible.
3. My results are combined from no more sittings than the course allows.
4. A requirement is filled only by a grade that I really got, in a subject that it accepts, and that's good enough. A page that says "would be eligible" may also use planned grades, and shows them as from "Resit".
5. If I'm told that a retake opens a course, then getting that grade in a new sitting does open it.
6. A mistake in the requirements file is reported, and never quietly changes who's eligible.
7. I'm told that a course is one subject short exactly when a better grade in one subject would have been enough, and I'm told every such subject.
8. No retake that would open a course is left out, and no course is counted twice for one subject.
9. Removing a sitting never joins two of my other certificates into one.
10. A row or a page shows the answer for the course that it names, and I can tell which faculty's course that is.
11. Taking back grades that I've just typed leaves all my results exactly as they were before I typed them.
12. A page fills as many requirements as can be filled, and never uses more sittings than it needs for that, even for a closed course. Of the ways to do so, it shows one with the best total, counting A1 as 1 and F9 as 9.
13. If I get the planned grades, or better, at one new sitting, every course that the plan promises does open.
14. If any allowed resit would open all my picks, I'm given a plan, and none with fewer subjects would do.
15. A planned grade never counts as one that I got. Picks and ruled-out subjects change no mark, total or retake.
16. A grade opens the same courses whichever of its subject's names I type it under.
17. A page names each of my grades just as I typed it.
18. Spacing and invisible characters in the file never make one name into two.
19. I can always tell which certificate a page or a plan means.
20. A plan on the screen is always for my present results, picks and ruled-out subjects.

## Other rules

### Results
- Entering a grade moves the cursor down. The letters A to F do nothing there, so `B3` can be typed in full.
- A click on a grade puts the cursor on it, in that sitting.
- A run of grades, which Backspace can take back, ends when I move the cursor by key or mouse, clear a cell (even an empty one), add or remove a sitting, start a new applicant or change screen. Nothing else ends it: not the letters A to F, renaming a sitting, saying no to a question, or a key or a click that leaves the cursor where it was.
- One sitting may have grades under several of a subject's names. They're all kept, and a course can use any one of them. The tally under Results counts each, as the certificate would list them.
- Starting a new applicant asks first. So do `q` and removing a sitting, if grades would be lost. Ctrl-C quits at once, with exit code 130.

### Courses and their pages
- A course has one list of requirements. One that's listed twice, under two names, counts as two, in the totals and for a retake.
- Within a faculty, courses are listed by standing, and then in the file's order.
- A gap's reasons give one grade for a subject, which is its best. Of equal ones, that's the one in the earliest sitting, and then in the highest row. "Already used" gives the name of the grade that the page does use.

### Retakes
- A course that has no room for a retake's sitting is still marked one subject short. A retake opens a course that takes a single sitting only if that one subject is all that the course needs.
- A subject's count is the courses that its best grade would open. Subjects with equal counts are ranked by whether they've been sat, then by the lower grades needed over all their courses, and then in the file's order. One that was never sat is marked as new.

### Plans
- A fourth pick is refused, with a message that stays until the next key. Picks and ruled-out subjects survive changes to the results, and a new applicant starts with none.
- The resit counts toward each course's limit on sittings, and each course may pair it with different old ones. Grades already held in a ruled-out subject still count.
- Plans are chosen by the fewest subjects, then the fewest that were never sat, then the fewest steps to climb in all, then the earliest subjects in the university's order, and then the lower grade in the first subject where they differ. So no planned grade is better than it must be, and the order of picking makes no difference. Steps count from the best grade held, or from F9 in a subject that was never sat. A subject with only an F9 has been sat.
- Plan lists courses in the file's order. When `p` or `x` changes the plan, the cursor follows its course if that's still listed, and otherwise keeps its place in the list.
- Only a page that's opened from Plan can show a course as it would be after the resit. It follows the plan, so unpicking the course there can turn it back into today's. A pick that's eligible now keeps today's sittings and today's page, even if the resit would let it use fewer sittings.
- Within a second, Plan shows the plan or says that it's working, and while it says that, each key is answered within a second.
  - The screen first waits up to 0.4 s, so keys that are typed ahead act on a quick plan. It waits less just after a slow plan, and not at all for that same one again.
  - While it's working, Plan has no list, so the list's keys do nothing. A page from Plan says the same under its title, and can still be left, picked or unpicked.
  - Leaving Plan drops a plan that isn't done. The last one that was done is shown again at once, if nothing that it depends on has changed.
- If the search for a plan panics, Plan says "The plan couldn't be worked out.", and the grades are kept.

### Names on the screen
- A planned grade has the university's name for its subject. "Now", on Retakes and Plan, is the best grade under any of a subject's names, and steps count from that.
- On Plan and every page, including a gap's reasons, a sitting's typed name gets its number wherever it could be taken for another's. That's when another sitting has the name too, when it reads like another's with its number, as in "WAEC (Sitting 2) (Sitting 3)", and when it's "Resit" on Plan or one of its pages. Names are compared as the file's are. Results and its questions show the name alone.
- A name with nothing visible in it leaves its sitting unnamed. An unnamed sitting counts as having its usual name, such as "Sitting 2", and never gets a second number.
- Long names wrap. Only the university's name and a sitting's heading on the Results screen are cut to one line, where 80 columns have room for about 45 characters.

### The requirements file
- A requirement can't ask for F9, and a course has no default limit on sittings.
- The name of a subject or a group can't begin with a count, such as `2 of`, and neither can an other name.
- An `also:` line is split at its first `=`, as a `group:` line is. If a later subject or group repeats an other name, the mistake is on that later line.
- The characters that show nothing are those that Unicode calls default ignorable or format characters. They're dropped from the file's names, so a zero-width space alone doesn't part two words. A control character is shown as `?`, and counts.
- Lines end with LF or CR LF. Any other line break inside a line, even a comment, is a mistake.
- A file that can't be read or has a mistake gives exit code 1, and only the first mistake is reported.
