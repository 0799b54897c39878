# Notes

## Open questions
- **Does a retake count as another sitting?** The spec doesn't say. Here it does, since the new grade comes on a new certificate. So one retake can't open a course that takes a single sitting, or one for which the applicant already needs every sitting that it allows. Such a course is still marked one subject short.
- **Should a subject that was never sat be ranked among the retakes?** Here it is, and it's marked as new.
- **Do UTME scores, cut-off marks and quotas count?** The spec speaks only of subject grades, so they don't.

## Rules that must always hold
1. One subject never fills two requirements for the same course, even if I sat it twice.
2. If there's any valid way to fit my subjects to a course, I'm told that I'm eligible.
3. My results are combined from no more sittings than the course allows.
4. A requirement is filled only by a grade that I really got, in a subject that it accepts, and that's good enough.
5. If I'm told that a retake opens a course, then getting that grade in a new sitting does open it.
6. A mistake in the requirements file is reported, and never quietly changes who's eligible.
