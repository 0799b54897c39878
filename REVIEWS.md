# Reviews

## 2027-01-09, of 4f1990e
I found two small bugs. I found no wrong standing, retake or plan, no panic and no lost grade.

All of this was tried on the built program, through a terminal:
- 750 invented universities, with other names, overlapping requirements and up to four sittings. Standings, pages, the ranking of retakes and plans, with and without a subject ruled out, all matched a brute-force model written for this review.
- 60,000 random keys, clicks and pastes, with the window resized down to 1 by 1.
- About 50 odd files: mistakes in `also:` lines and counts, accents and control characters, a file that's empty, doubled, cut short or not UTF-8, a link, and a file emptied while in use.
- Keys and clicks behind a dialog, a fourth pick, Backspace on the last row, removing a sitting, and a new applicant.
- About 5,500 random sets of three picks, in a search for slow plans.

### Bugs
**1. On a page opened from Plan, a gap's reason calls a real sitting just "Resit".**

    university: U
    subjects: English, Mathematics
    faculty: F
    course: Law
    sittings: 1
    C6: English
    C6: Mathematics

- Input: type `3+`, Down, `4r`, `Resit` and Enter, so that a real second sitting has that name. Pick Law with Tab, `o`, Down, `p`. Press Tab twice for Plan, `x` to rule English out, and then Down and Enter for Law's page.
- Right answer: "C4 in Mathematics is from Resit (Sitting 2), which is a sitting too many." NOTES.md says that on Plan and its pages, a real sitting named "Resit" is shown with its number. The bare word means the planned sitting there.
- What it did: "C4 in Mathematics is from Resit, which is a sitting too many." So a grade that the applicant holds reads as one that's only planned. The page's Sitting column does add the number.

**2. Ctrl-C doesn't quit while a plan is being worked out.**
- Input: the sample's subjects, and one course with `sittings: 1` and nine requirements for `any subject`, at A1, B2, B3, C4, C5, C6, D7, E8 and E8. With no grades typed, pick it and go to Plan. Press Ctrl-C a second later.
- Right answer: it quits at once, with exit code 130, as NOTES.md says.
- What it did: it stayed frozen on Retakes for 43 s more, and only then exited with 130. That course is contrived, but the first item below has a long wait with a less odd one.

### For the owner to decide
README.md or NOTES.md names each of these gaps. I tried them, and they could hurt a user.

1. **A plan can freeze the screen for half a minute, with no sign that it's working.** Nothing is saved, so an adviser who closes the window loses the grades. Of my random sets of picks, 34 took over 3 s. Those courses had five to nine requirements, drawn from wide groups, and some asked for many different grades. The slowest took 26 s. It has the sample's subjects and groups, and these three picks:

       course: One
       sittings: 2
       C4: English Language
       B3: 2 of any subject
       B2: 2 of a science, a social science
       course: Two
       sittings: 1
       C6: English Language
       D7: Mathematics
       C5: 3 of a social science
       C4: a science, a social science
       B3: an arts subject
       E8: any subject
       B3: any subject
       course: Three
       sittings: 2
       E8: English Language
       D7: Mathematics
       C6: 3 of a social science
       E8: 2 of any subject
       C6: any subject

   The grades, with `v` for Down, are `43vv77v86vvvvvvvvv8vvvv43+86vvv9v5v78vvvvvvv57v8+38vv77vvvvvv7vvvv98v7vv4`. A page can be slow too, but that takes far more sittings than anyone has: 8 s with 20 of them.
2. **A file that's cut short can call an applicant eligible, with no warning.** Take the file in the ticket on other names, and drop its last line, `C4: a business subject`. A C6 in English alone then makes Marketing eligible. The owner has accepted this before.
3. **One sitting can hold a subject under several names, with no warning.** In that ticket's file, type `1111111`. The tally says "7 subjects, 7 credits", though the university has four subjects. An adviser who counts credits from it is misled. And a grade typed in the wrong name's row still counts after the right row is filled in.
