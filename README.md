# Courses Your Results Open

A full-screen terminal program for an admissions adviser at a Nigerian university. Load the university's requirements and type one applicant's grades, from one or more sittings. It marks each course as eligible, one subject short or out of reach, shows which grade fills each requirement, from as few certificates as will do, and ranks the subjects worth retaking. For up to three courses that the applicant wants, it plans one resit that would open them all.

    stet build
    tmp/main examples/confluence.txt

That file is an invented university. To try it, type `31467`, which enters B3, A1, C4, C6 and D7 in the first five subjects. Then press Tab twice to see that a C6 in Biology would open 10 courses.

## Keys
Tab and Shift-Tab go between the four screens, Up and Down move, and `q` quits. Nothing is saved.

| Screen | Keys |
|-|-|
| Results | `1` to `9` enter A1 to F9, and `0` or Delete clears a grade. Backspace, or Ctrl-H, takes back the grades that you've just typed, one at a time, and clears the cell with the cursor if there are none. Left and Right choose a sitting. `+` adds one, `-` removes it and `r` renames it. `n` starts a new applicant. |
| Courses | Enter or Right opens a faculty or a course, and Left goes back. `o` opens or closes every faculty. `f` hides the courses that are out of reach, and then those that are one short. |
| Retakes | Enter or Right opens a subject into the courses that it would open, with the lowest grade that each needs. |
| Plan | Enter or Right opens a course, as it would be after the resit if that would open it. `x` rules a planned subject out, or allows one again. Those that are ruled out are listed last. |

`p` picks or unpicks a course, on its page or on its row in any list. A picked course is marked ★. If two sittings have one name, Plan and the pages add their numbers, as in "WAEC (Sitting 2)".

A course is *one subject short* if a better grade in one subject would have made the applicant eligible. A retake is another sitting, so it can't open a course that has no room for one. The course's page says when that's so.

A *plan* is up to nine subjects, each with a grade, that together at one new sitting would make every picked course eligible. Plan also gives the sittings to present for each pick, and the other courses that those grades would open. NOTES.md says how it chooses among plans. If one takes long, Plan says "Working out the plan…" until it appears. Meanwhile you can change screen, type grades or quit.

## The requirements file

    # A line that starts with # is a comment.
    university: Confluence University
    subjects: English Language, Mathematics, Physics, Chemistry
    subjects: Biology, Geography, Economics
    group: a science = Physics, Chemistry, Biology
    also: Mathematics = General Mathematics, Elementary Mathematics

    faculty: Science

    course: Computer Science
      sittings: 2
      C6: English Language
      B3: Mathematics
      C6: Physics, Chemistry
      C6: 2 of a science, Geography
      E8: any subject

A requirement gives the lowest grade that will do, and then the subjects or groups that it accepts. It asks for one of them, or for more with `2 of`. Each requirement takes a different subject, so this course needs six. `sittings` is the most that may be combined.

An `also:` line gives a subject the other names that certificates use for it. On the left is one subject that's listed above, and on the right are one or more new names. A subject may have several of these lines. Each name gets a row on Results, just below its subject, and a grade there is accepted wherever the subject is. A course's page shows each grade with the name that it was typed under. Retakes, Plan and a page's closing advice use the university's name, and so must the file's groups and requirements. An other name can't repeat a subject, a group or another such name.

Subjects and their other names go before the first faculty, and are shown in that order. A mistake, such as a misspelled subject or a course that nobody could qualify for, stops the program with its line number.

Case and indentation don't matter. Any run of tabs or spaces, of any kind, counts as one ordinary space and is shown as one. Characters that show nothing, such as a zero-width space or a soft hyphen, make no difference. But look-alike letters from different alphabets are different, so a name with a Cyrillic А isn't noticed as a repeat of one with a Latin A.

The file has no closing line, so one that's been cut short still loads if what's left is valid. Its later courses are then missing, and its last one may ask for too little.

## What's proved
These hold for any courses and any results. They're about the answers that the program works out (src/advice.stet and src/plan.stet). Reading the file, passing on each key, and putting the answers into words on the screen are only tested.

A course is *open* if the applicant is eligible, and otherwise *closed*. An *assignment* says which grade fills each of its requirements, and a *gap* is a requirement that's left unfilled.

Courses:
- One subject never fills two requirements for the same course, even if it was sat twice, or under two names.
- A requirement is filled only by a grade that the applicant got, that's good enough, and that's in a subject it accepts. The grade keeps the name that it was entered under.
- The grades that fill a course come from no more sittings than it allows. A sitting is counted as used only if one of them comes from it.
- A course is marked eligible exactly when some valid assignment, which is one that keeps those three rules, leaves no gap.
- A course gets the same mark whichever of a subject's names a grade is entered under.
- A closed course has as few gaps as any valid assignment would leave.
- A course's page uses no more sittings than it needs to fill as many requirements as it does, whether the course is open or closed.
- A closed course is one subject short exactly when one more result, at some grade and in some sitting, would open it. It's said to be short of every subject in which such a result would, and no other. Any other closed course is out of reach.

Retakes:
- Each course that's listed under a retake is closed now. The grade that's shown, or a better one, opens it from a new sitting, and no lower grade does.
- Every subject whose retake could open a course is listed once, and no other subject is. Under it, each course that it could open is listed once, with those that need the lowest grade first.
- The subjects that open more courses come first, and ties are broken as NOTES.md says.
- A course's page is given just the retakes that would open that course, each with its lowest grade.

Plans:
- A plan has at most nine of the university's subjects, and none that's ruled out. Its grades, at one new sitting, open every picked course.
- If any resit within those limits would open them all, there's a plan, and none within those limits has fewer subjects.
- A plan promises every closed course that its grades would open, and no other. Getting those grades or better ones, all at one sitting, does open each of them.
- The page of a course that it would open has no gap, and uses as few sittings as will do, within the course's limit. Any other course's page uses only the applicant's results.
- Picking a course, ruling out a subject and changing screen leave the results, the courses' marks and the retakes as they were (src/app.stet).
- A plan that the screens are given is for the present results, picks and ruled-out subjects, however late it arrives (src/app.stet). It's only tested that one does arrive.

Changing the results:
- A grade that's changed or cleared no longer counts, and the others are left alone, including those under its subject's other names. Which subject and name a row of Results stands for is only tested.
- Removing a sitting removes just its grades. The other sittings stay apart, with their names and grades unchanged, and no course opens because of it.
- Typing any grades and then taking as many back leaves the results and the cursor exactly as they were (src/proofs/editing.stet). Which keys end a run of grades is only tested.

The lists (src/course_list.stet and src/retake_list.stet):
- Courses lists every faculty with a course that passes the filter, and those courses under each faculty that's been opened. It lists nothing else.
- Retakes lists every subject that's worth retaking, and the courses under each subject that's been opened. It lists nothing else.

## What's only tested
The proofs start from the courses as they were read, and stop before anything is drawn. These tests cover both ends.
- **Reading the file.** Invented files, with groups within groups, other names, counts, `any subject`, limits, and mixed case and spacing, have to be read as the university that they were written from. That also goes for odd spaces and invisible characters anywhere in them, and a name that's repeated with those has to be reported. Slips such as a misspelled name or a lost colon are put in each line in turn, and have to be reported there. A slip that leaves a valid file can't be noticed, such as C5 for C6 or a requirement that's left out.
- **The screens.** An invented file is loaded and grades are typed in, under any of their subjects' names. Every row and total of the two lists, and their order, is then compared with a slow model that tries every assignment. So is every course's page, including its number of sittings, its total, the name that it gives each grade and its reasons for a gap, and each row has to open its own page. Courses are also picked and subjects ruled out, and every row and page of Plan is compared in the same way. These universities have five subjects, often with other names, and up to 12 courses. Other tests check that a page names every subject that its course is short of, and that long names aren't cut off at 80 columns or more.
- **The sittings' names.** Three sittings are given every mix of some awkward names. Plan and the pages have to number just those that NOTES.md says, and no two may look alike.
- **The keys.** Generated keys and clicks on the Results screen are compared with a plain list of certificates. So is Backspace, with every pair of those steps between it and a run of grades. Ctrl-H is compared with Backspace, after generated keys and clicks. The other keys, the dialogs, small screens, and starting and quitting are tested by examples.
- **Which assignment is shown,** where several have the fewest gaps and sittings. Its total is compared with the slow model's best.
- **Which plan is shown,** where several have the fewest subjects, and that no grade in it is better than it must be. Plans for invented courses are compared with the slow model's.
- **Slow plans.** The planner runs in simulated time, while the adviser changes picks and screens. test/slow_plan.stet times the built program's keys, singly and in bursts, during a plan that takes about a minute. To wait that plan out, run `stet build` and then, in an empty folder, `stet run` on slow/long_plan.stet with the built program's path in PROGRAM.
- **Panics and speed.** The proofs don't say that the program never panics, or how fast it is. With 150 courses and three sittings, a grade takes about 20 ms. test/large.py runs 2,000 courses and six sittings, where it takes about half a second. The fewest sittings and the best total are worked out only for the page that's open, and for the picks on Plan. That takes about a millisecond with six sittings, but can take seconds with 20, for a course that allows nine, and on that course's page each key then waits as long. A plan is worked out only while its screen is open, and beside it. With the sample university that takes a few milliseconds, and the slowest that a search found takes 0.1 s, which test/run.stet holds to a second. It takes about 40 ms in test/large.py, but can take a minute or more if the picks ask for many different grades in the same subjects. REVIEWS.md has examples.
