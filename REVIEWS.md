# Reviews

## 2027-01-09, of 4f1990e
I found two small bugs. I found no wrong standing, retake or plan, no panic and no lost grade.

All of this was tried on the built program, through a terminal:
- 750 invented universities, with other names, overlapping requirements and up to four sittings. Standings, pages, the ranking of retakes and plans, with and without a subject ruled out, all matched a brute-force model written for this review.
- 60,000 random keys, clicks and pastes, with the window resized down to 1 by 1.
- About 50 odd files: mistakes in `also:` lines and counts, accents and control characters, a file that's empty, doubled, cut short or not UTF-8, a link, and a file emptied while in use.
- Keys and clicks behind a dialog, a fourth pick, Backspace on the last row, removing a sitting, and a new applicant.
- About 5,500 random sets of three picks, in a search for slow plans.

### Bugs
**1. On a page opened from Plan, a gap's reason calls a real sitting just "Resit".**

    university: U
    subjects: English, Mathematics
    faculty: F
    course: Law
    sittings: 1
    C6: English
    C6: Mathematics

- Input: type `3+`, Down, `4r`, `Resit` and Enter, so that a real second sitting has that name. Pick Law with Tab, `o`, Down, `p`. Press Tab twice for Plan, `x` to rule English out, and then Down and Enter for Law's page.
- Right answer: "C4 in Mathematics is from Resit (Sitting 2), which is a sitting too many." NOTES.md says that on Plan and its pages, a real sitting named "Resit" is shown with its number. The bare word means the planned sitting there.
- What it did: "C4 in Mathematics is from Resit, which is a sitting too many." So a grade that the applicant holds reads as one that's only planned. The page's Sitting column does add the number.

**2. Ctrl-C doesn't quit while a plan is being worked out.**
- Input: the sample's subjects, and one course with `sittings: 1` and nine requirements for `any subject`, at A1, B2, B3, C4, C5, C6, D7, E8 and E8. With no grades typed, pick it and go to Plan. Press Ctrl-C a second later.
- Right answer: it quits at once, with exit code 130, as NOTES.md says.
- What it did: it stayed frozen on Retakes for 43 s more, and only then exited with 130. That course is contrived, but the first item below has a long wait with a less odd one.

### For the owner to decide
README.md or NOTES.md names each of these gaps. I tried them, and they could hurt a user.

1. **A plan can freeze the screen for half a minute, with no sign that it's working.** Nothing is saved, so an adviser who closes the window loses the grades. Of my random sets of picks, 34 took over 3 s. Those courses had five to nine requirements, drawn from wide groups, and some asked for many different grades. The slowest took 26 s. It has the sample's subjects and groups, and these three picks:

       course: One
       sittings: 2
       C4: English Language
       B3: 2 of any subject
       B2: 2 of a science, a social science
       course: Two
       sittings: 1
       C6: English Language
       D7: Mathematics
       C5: 3 of a social science
       C4: a science, a social science
       B3: an arts subject
       E8: any subject
       B3: any subject
       course: Three
       sittings: 2
       E8: English Language
       D7: Mathematics
       C6: 3 of a social science
       E8: 2 of any subject
       C6: any subject

   The grades, with `v` for Down, are `43vv77v86vvvvvvvvv8vvvv43+86vvv9v5v78vvvvvvv57v8+38vv77vvvvvv7vvvv98v7vv4`. A page can be slow too, but that takes far more sittings than anyone has: 8 s with 20 of them.
2. **A file that's cut short can call an applicant eligible, with no warning.** Take the file in the ticket on other names, and drop its last line, `C4: a business subject`. A C6 in English alone then makes Marketing eligible. The owner has accepted this before.
3. **One sitting can hold a subject under several names, with no warning.** In that ticket's file, type `1111111`. The tally says "7 subjects, 7 credits", though the university has four subjects. An adviser who counts credits from it is misled. And a grade typed in the wrong name's row still counts after the right row is filled in.

## 2027-01-09, a second review, of 1f78117
The code is the same as above, so those two bugs are still open. I found two more small ones. I found no wrong plan, no panic and no lost grade.

I looked where the first review didn't, again on the built program, through a terminal:
- The sample university, with 400 random applicants and courses chosen by mouse. The totals, each chosen course's mark, and 489 plans of up to four subjects all matched a brute-force model. Up to three subjects were ruled out in turn.
- 24,000 keys, clicks, drags and turns of the wheel on Results, with wrapped names, scrolling and resizing. After each one, the cursor and every grade in sight matched a plain model.
- What other terminals send for keys and clicks, sequences that arrive in pieces, and floods of them while the program is busy.
- Signals, Ctrl-Z and `fg`, a closed terminal, pipes, and wrong arguments. The terminal's modes were put back after each signal, even one during a plan.
- Names that look alike, Yoruba tone marks, and sitting names that are repeated, pasted or very long.
- Speed with ordinary courses. Of 3,000 sets of three picks, with up to 76 subjects, no plan took over 0.2 s. With 21,000 courses and two sittings, a grade took 0.2 s.

### Bugs
**1. A subject that's listed twice isn't reported if the space inside its name differs, and the marks are then wrong.** Here `~` stands for a no-break space, as text pasted from a web page can have.

    university: U
    subjects: English, Further Mathematics
    subjects: Further~Mathematics
    faculty: F
    course: Statistics
    sittings: 1
    C6: English
    C6: Further~Mathematics

- Input: load that file, and type `31`.
- Right answer: a mistake on line 3, as there is with a plain space. NOTES.md says that a mistake in the file is reported, and never quietly changes who's eligible.
- What it did: Results has two rows that both read "Further Mathematics". With an A1 in the first, Statistics is one subject short, and its page says "There's no result for it." With a grade in both rows, that one subject fills `C6: 2 of any subject`.
- Two spaces, a tab or a zero-width space do the same. A zero-width space also lets a faculty have two courses that both read "Economics", with different marks.
- The program's own message leads there. Without line 3, it says "`Further Mathematics` isn't a subject or a group that's listed above", though it looks as if it is.

**2. Backspace does nothing on Results, on a terminal whose Backspace key sends Ctrl-H.**
- Input: the sample, on a terminal with `stty erase ^H`. Type `31`, Backspace (the byte 8) and `4`.
- Right answer: B3 in English Language and C4 in Mathematics. README.md says that Backspace takes back the grade that was just typed.
- What it did: the A1 stayed in Mathematics, and the C4 went to Physics. The same key does erase in the box that names a sitting.

### For the owner to decide
1. **Two sittings can have one name, and then nothing says which certificate to present.** In the sample, type `66777`, name that sitting "WAEC", add another with `66667`, and name it "WAEC" too. Pick Nursing. Plan says "presents WAEC and Resit", and the page says "WAEC" on four rows. Only the second certificate would do. Naming Sitting 2 "Sitting 1" is allowed too. No rule covers this, though "Resit" has one.
2. **A slow plan also holds up an adviser who isn't asking for it.** Plan lies between Retakes and Results, and is worked out afresh at each visit. With the first review's slowest picks, two Tabs from Retakes to Results took 19 s, just after that same plan had been shown.
3. **On a slow link, Delete can enter a grade.** If its first byte arrives 80 ms before the rest, the `3` in the rest is typed as B3. A gap of 40 ms does no harm.
4. **NOTES.md says that a retake can't open a course that takes a single sitting, but it can if the retake is all that the course needs.** With `sittings: 1`, just `C6: English`, and a D7 held, Retakes says "opens 1 with C6". That answer looks right, so it's the note that says too much.
