# Notes

## Open questions
There are none.

## Rules that must always hold
1. One subject never fills two requirements for the same course, even if I sat it twice.
2. If there's any valid way to fit my subjects to a course, I'm told that I'm eligible.
3. My results are combined from no more sittings than the course allows.
4. A requirement is filled only by a grade that I really got, in a subject that it accepts, and that's good enough.
5. If I'm told that a retake opens a course, then getting that grade in a new sitting does open it.
6. A mistake in the requirements file is reported, and never quietly changes who's eligible.
7. I'm told that a course is one subject short exactly when a better grade in one subject would have been enough, and I'm told every such subject.
8. No retake that would open a course is left out, and no course is counted twice for one subject.
9. Removing a sitting never joins two of my other certificates into one.
10. A row or a page shows the answer for the course that it names, and I can tell which faculty's course that is.
11. Taking back grades that I've just typed leaves all my results exactly as they were before I typed them.
12. A page never uses more sittings than it needs to fill as many requirements as it does.

## Other rules
- A retake is another sitting. So it can't open a course that takes a single sitting, or one for which the applicant already needs every sitting that it allows. Such a course is still marked one subject short.
- A subject that was never sat is ranked among the retakes, and marked as new.
- A course has one list of requirements. One that's listed twice, under two names, counts as two, in the totals and for a retake.
- UTME scores, cut-off marks and quotas don't count.
- A file needs no closing line, so one that's cut short loads if what's left is valid.
- A page shows an assignment with the fewest gaps, and among those, one from the fewest sittings, even for a closed course. Where that leaves a choice, it leans toward better grades. It doesn't promise the best total.
- Retakes that open equally many courses are ranked by whether the subject has been sat, then by the lower grades needed over all their courses, and then in the file's order. A subject's count is the courses that its best grade would open.
- Within a faculty, courses are listed by standing, and then in the file's order.
- Entering a grade moves the cursor down. The letters A to F do nothing there, so `B3` can be typed in full.
- A run of grades, which Backspace can take back, ends when I move the cursor by key or mouse, clear a cell (even an empty one), add or remove a sitting, start a new applicant or change screen. Nothing else ends it: not the letters A to F, renaming a sitting, saying no to a question, or a key or a click that leaves the cursor where it was.
- A click on a grade puts the cursor on it, in that sitting.
- Long names wrap. Only the university's name and a sitting's heading on the Results screen are cut to one line, where 80 columns have room for about 45 characters.
- Starting a new applicant asks first. So do `q` and removing a sitting, if grades would be lost. Ctrl-C quits at once, with exit code 130.
- A requirement can't ask for F9, and a course has no default limit on sittings.
- The name of a subject or a group can't begin with a count, such as `2 of`.
- Lines end with LF or CR LF. Any other line break inside a line, even a comment, is a mistake.
- A file that can't be read or has a mistake gives exit code 1, and only the first mistake is reported.
