# Courses Your Results Open

This is a full-screen terminal program for an admissions adviser at a Nigerian university. You load the university's requirements and type one applicant's grades, from one or more sittings. The program marks each course as eligible, one subject short or out of reach. It shows which grade fills each requirement, from as few certificates as will do, and ranks the subjects worth retaking. For up to three courses that the applicant wants, it plans one resit that would open them all.

## Advising an applicant
Build the program in this folder, and give it a requirements file. The one here is for an invented university.

    stet build
    tmp/main examples/confluence.txt

1. It starts on Results. Type `31467`, which enters B3, A1, C4, C6 and D7 in the first five subjects.
2. Press Tab for Courses, which lists the faculties. No course is open to this applicant yet.
3. Press Tab again for Retakes. Below the heading, the screen begins like this:

       ✓ 0 eligible   ! 17 one subject short   ✗ 13 out of reach
       ──────────────────────────────────────────────────────────────────────────────
       A retake counts as another sitting.
       ▸ Biology                          now D7   opens 10 with C6
       ▸ Agricultural Science             new      opens 6 with C6

4. Press Enter to list Biology's courses, and then Down and Enter for the page of Agricultural Economics. It shows the grade that fills each requirement, and says "D7 in Biology is too low."
5. Press `p` to pick that course, and Tab for Plan, which says:

       Resit 1 subject at one new sitting.
           Biology                        now D7   needs C6
       Picked courses
         ★ Agricultural Economics (Agriculture)   presents Sitting 1 and Resit
       9 other courses would open

6. Press `q` and then `y` to quit.

## Keys
Tab and Shift-Tab go between the four screens, Up and Down move, and `q` quits.

| Screen | Keys |
|-|-|
| Results | `1` to `9` enter A1 to F9, and `0` or Delete clears a grade. Backspace, or Ctrl-H, takes back the grades that you've just typed, one at a time, and clears the cell with the cursor if there are none. Left and Right choose a sitting. `+` adds one, `-` removes it and `r` renames it. `n` starts a new applicant. |
| Courses | Enter or Right opens a faculty or a course, and Left goes back. `o` opens or closes every faculty. `f` hides the courses that are out of reach, and then those that are one short. |
| Retakes | Enter or Right opens a subject into the courses that it would open, with the lowest grade that each needs. |
| Plan | Enter or Right opens a course, as it would be after the resit if that would open it. `x` rules a planned subject out, or allows one again. Those that are ruled out are listed last. |

`p` picks or unpicks a course, on its page or on its row in any list. A picked course is marked ★. If two sittings have one name, Plan and the pages add their numbers, as in "WAEC (Sitting 2)".

A course is *one subject short* if a better grade in one subject would have made the applicant eligible. A retake is another sitting, so it can't open a course that has no room for one. The course's page says when that's so.

A *plan* is up to nine subjects, each with a grade, that together at one new sitting would make every picked course eligible. Plan also gives the sittings to present for each pick, and the other courses that those grades would open. NOTES.md says how it chooses among plans. If one takes long, Plan says "Working out the plan…" until it appears. Meanwhile you can change screen, type grades or quit.

## Limits
- Nothing is saved. The grades are lost when you quit or close the window.
- Only subject grades count. UTME scores, cut-off marks and quotas don't.
- You can pick up to three courses, and a plan has up to nine subjects.
- A plan can take a minute or more if the picks ask for many different grades in the same subjects, as those in test/odd_courses.stet do.
- While a plan is being worked out, a ruled-out subject can't be allowed again. Wait for the plan, or change the picks.
- With very many sittings, such as 20 for a course that allows nine, each key on that course's page can take seconds.
- A key that arrives in pieces, on a very slow link, can be misread. Delete can then enter B3, so clear a grade with `0`, which is safe.
- A slip that leaves a valid requirements file can't be noticed, such as C5 for C6 or a requirement that's left out.
- The file has no closing line, so one that's been cut short still loads if what's left is valid. Its later courses are then missing, and its last one may ask for too little.
- Look-alike letters from different alphabets are different, so a name with a Cyrillic А isn't noticed as a repeat of one with a Latin A.

## The requirements file
The requirements are a UTF-8 text file like this one.

    # A line that starts with # is a comment.
    university: Confluence University
    subjects: English Language, Mathematics, Physics, Chemistry
    subjects: Biology, Geography, Economics
    group: a science = Physics, Chemistry, Biology
    also: Mathematics = General Mathematics, Elementary Mathematics

    faculty: Science

    course: Computer Science
      sittings: 2
      C6: English Language
      B3: Mathematics
      C6: Physics, Chemistry
      C6: 2 of a science, Geography
      E8: any subject

A requirement gives the lowest grade that will do, and then the subjects or groups that it accepts. It asks for one of them, or for more with `2 of`. Each requirement takes a different subject, so this course needs six. `sittings` is the most that may be combined.

An `also:` line gives a subject the other names that certificates use for it. On the left is one subject that's listed above, and on the right are one or more new names. A subject may have several of these lines. Each name gets a row on Results, just below its subject, and a grade there is accepted wherever the subject is. A course's page shows each grade with the name that it was typed under. Retakes, Plan and a page's closing advice use the university's name, and so must the file's groups and requirements. An other name can't repeat a subject, a group or another such name.

Subjects and their other names go before the first faculty, and are shown in that order. A mistake, such as a misspelled subject or a course that nobody could qualify for, stops the program with its line number.

Case and indentation don't matter. Any run of tabs or spaces, of any kind, counts as one ordinary space and is shown as one. Characters that show nothing, such as a zero-width space or a soft hyphen, make no difference.

## What's proved
These hold for any courses and any results. They're about the answers that the program works out (src/advice.stet and src/plan.stet). Reading the file, passing on each key, and putting the answers into words on the screen are only tested.

A course is *open* if the applicant is eligible, and otherwise *closed*. An *assignment* says which grade fills each of its requirements, and a *gap* is a requirement that's left unfilled.

### Courses
- One subject never fills two requirements for the same course, even if it was sat twice, or under two names.
- A requirement is filled only by a grade that the applicant got, that's good enough, and that's in a subject it accepts. The grade keeps the name that it was entered under.
- The grades that fill a course come from no more sittings than it allows. A sitting is counted as used only if one of them comes from it.
- A course is marked eligible exactly when some valid assignment, which is one that keeps those three rules, leaves no gap.
- A course gets the same mark whichever of a subject's names a grade is entered under.
- A closed course has as few gaps as any valid assignment would leave.
- A course's page uses no more sittings than it needs to fill as many requirements as it does, whether the course is open or closed.
- A closed course is one subject short exactly when one more result, at some grade and in some sitting, would open it. It's said to be short of every subject in which such a result would, and no other. Any other closed course is out of reach.

### Retakes
- Each course that's listed under a retake is closed now. The grade that's shown, or a better one, opens it from a new sitting, and no lower grade does.
- Every subject whose retake could open a course is listed once, and no other subject is. Under it, each course that it could open is listed once, with those that need the lowest grade first.
- The subjects that open more courses come first, and ties are broken as NOTES.md says.
- A course's page is given just the retakes that would open that course, each with its lowest grade.

### Plans
- A plan has at most nine of the university's subjects, and none that's ruled out. Its grades, at one new sitting, open every picked course.
- If any resit within those limits would open them all, there's a plan, and none within those limits has fewer subjects.
- A plan promises every closed course that its grades would open, and no other. Getting those grades or better ones, all at one sitting, does open each of them.
- The page of a course that it would open has no gap, and uses as few sittings as will do, within the course's limit. Any other course's page uses only the applicant's results.
- Picking a course, ruling out a subject and changing screen leave the results, the courses' marks and the retakes as they were (src/app.stet).
- A plan that the screens are given is for the present results, picks and ruled-out subjects, however late it arrives (src/app.stet). It's only tested that one does arrive.

### Changing the results
- A grade that's changed or cleared no longer counts, and the others are left alone, including those under its subject's other names. Which subject and name a row of Results stands for is only tested.
- Removing a sitting removes just its grades. The other sittings stay apart, with their names and grades unchanged, and no course opens because of it (src/advice.stet and src/editing.stet).
- Typing any grades and then taking as many back leaves the results and the cursor exactly as they were (src/proofs/editing.stet). Which keys end a run of grades is only tested.

### The lists
- Courses lists every faculty with a course that passes the filter, and those courses under each faculty that's been opened. It lists nothing else (src/course_list.stet).
- Retakes lists every subject that's worth retaking, and the courses under each subject that's been opened. It lists nothing else (src/retake_list.stet).

## What's only tested
The proofs start from the courses as they were read, and stop before anything is drawn. These tests cover both ends.
- **Reading the file.** Invented files, with groups within groups, other names, counts, `any subject`, limits, and mixed case and spacing, have to be read as the university that they were written from. That also goes for odd spaces and invisible characters anywhere in them, and a name that's repeated with those has to be reported. Slips such as a misspelled name or a lost colon are put in each line in turn, and have to be reported there.
- **The screens.** An invented file is loaded and grades are typed in, under any of their subjects' names. Every row and total of the two lists, and their order, is then compared with a slow model that tries every assignment. So is every course's page, including its number of sittings, its total, the name that it gives each grade and its reasons for a gap, and each row has to open its own page. Courses are also picked and subjects ruled out, and every row and page of Plan is compared in the same way. These universities have five subjects, often with other names, and up to 12 courses. Other tests check that a page names every subject that its course is short of, and that long names aren't cut off at 80 columns or more.
- **The sittings' names.** Three sittings are given every mix of some awkward names. Plan and the pages have to number just those that NOTES.md says to, and no two may look alike.
- **The keys.** Generated keys and clicks on the Results screen are compared with a plain list of certificates. So is Backspace, with every pair of those steps between it and a run of grades. Ctrl-H is compared with Backspace, after generated keys and clicks. The other keys, the dialogs, small screens, and starting and quitting are tested by examples.
- **Which assignment is shown,** where several have the fewest gaps and sittings. Its total is compared with the slow model's best.
- **Which plan is shown,** where several have the fewest subjects, and that no grade in it is better than it must be. Plans for invented courses are compared with the slow model's.
- **Slow plans.** The planner runs in simulated time, while the adviser changes picks and screens. test/slow_plan.stet times the built program's keys, singly and in bursts, during a plan that takes about a minute. To wait that plan out, run `stet build` and then, in an empty folder, `stet run` on slow/long_plan.stet with the built program's path in PROGRAM.
- **Panics.** The proofs don't say that the program never panics. Generated keys and clicks are tried on every screen, and generated text on the file's reader.
- **Speed.** The proofs don't say how fast it is either. test/run.stet holds the sample's slowest known plan to a second, and test/large.py takes 2,000 courses through every screen.

## Speed
These times are rough, and depend on the machine. Limits, above, has the cases that are much slower.

| What's timed | How long it takes |
|-|-|
| Entering a grade, with 150 courses and three sittings | under 20 ms |
| Entering a grade, with 2,000 courses and six sittings | under half a second |
| Showing a course's page, with six sittings | about a millisecond |
| A usual plan for the sample university | a few milliseconds |
| The slowest known plan for the sample university | 0.1 s |
| A plan with 2,000 courses and six sittings | under 40 ms |

The fewest sittings and the best total are worked out only for the page that's open, and for the picks on Plan. A plan is worked out only while its screen is open, on another core.

## Changing the program
`stet prove --thorough` checks the proofs, and `stet test --thorough --scripts` runs the tests. NOTES.md has the rules that this page doesn't give, and AGENTS.md says where each part of the code is.
