#!/usr/bin/env python3
"""Takes the built program, $PROGRAM, through every screen for a university of 2,000 courses.

It types six sittings, takes a run of grades back, and then checks the total of eligible courses, a
course's page, Retakes and Plan. It prints how long a grade and the plan take. For another size,
pass the number of courses, the number of sittings, and the most sittings that a course allows.
"""
import fcntl
import itertools
import os
import pty
import random
import re
import select
import struct
import subprocess
import sys
import termios
import time

COURSES, SITTINGS, LIMIT = map(int, sys.argv[1:]) if sys.argv[1:] else (2000, 6, 2)
FACULTY_SIZE = 50
SUBJECTS = range(60)
# The rows of Results. Every tenth subject has two other names.
ROWS = [(subject, name) for subject in SUBJECTS for name in range(1 if subject % 10 else 3)]
DOWN = "\x1b[B"
END = "\x1b[F"
SHIFT_TAB = "\x1b[Z"
BACKSPACE = "\x7f"
REDRAW = "\x0c"  # Ctrl-L draws the whole screen again, and not just what has changed.
rng = random.Random(1)


def any_course():
    """Returns a limit on sittings, and five requirements that a credit in some subject fills."""
    choices = [rng.sample(SUBJECTS[2:], size) for size in (2, 4, 12)]
    return rng.randint(1, LIMIT), [[0], [1]] + choices


def any_sitting():
    """Returns the number of the grade in each of nine subjects."""
    return {subject: rng.randint(1, 9) for subject in [0, 1] + rng.sample(SUBJECTS[2:], 7)}


def is_eligible(limit, requirements, sittings):
    for chosen in itertools.combinations(sittings, min(limit, len(sittings))):
        credits = {subject for grades in chosen for subject in grades if grades[subject] <= 6}
        options = [credits.intersection(subjects) for subjects in requirements]
        if any(len(set(picks)) == len(picks) for picks in itertools.product(*options)):
            return True
    return False


def fewest_sittings(limit, requirements, sittings):
    return next(size for size in range(1, limit + 1) if is_eligible(size, requirements, sittings))


def names(subjects):
    return ", ".join(f"Subject {subject}" for subject in subjects)


def write_requirements(path, courses):
    with open(path, "w") as file:
        print(f"university: Large\nsubjects: {names(SUBJECTS)}", file=file)
        for subject, name in ROWS:
            if name:
                print(f"also: Subject {subject} = Name {name} of {subject}", file=file)
        for number, (limit, requirements) in enumerate(courses):
            if number % FACULTY_SIZE == 0:
                print(f"faculty: Faculty {number}", file=file)
            print(f"course: Course {number}\nsittings: {limit}", file=file)
            for subjects in requirements:
                print(f"C6: {names(subjects)}", file=file)


class Adviser:
    """Runs the program on a terminal of its own."""

    def __init__(self, path):
        self.keyboard, terminal = pty.openpty()
        fcntl.ioctl(terminal, termios.TIOCSWINSZ, struct.pack("4H", 24, 80, 0, 0))
        command = [os.environ["PROGRAM"], path]
        self.program = subprocess.Popen(command, stdin=terminal, stdout=terminal)
        os.close(terminal)

    def press(self, keys):
        os.write(self.keyboard, keys.encode())

    def wait_for(self, text):
        """Reads until this text is drawn, whatever spaces and escapes it's sent with."""
        wanted, drawn = text.replace(" ", "").encode(), b""
        while wanted not in re.sub(rb"\x1b\[[0-9;?]*[a-zA-Z]| ", b"", drawn):
            assert select.select([self.keyboard], [], [], 120)[0], f"it didn't show {text}"
            drawn += os.read(self.keyboard, 1 << 16)

    def quit(self):
        self.press("qy")
        try:
            while os.read(self.keyboard, 1 << 16):
                pass
        except OSError:
            pass  # On Linux, this is how a read says that the program has closed the terminal.
        assert self.program.wait() == 0


def type_sittings(adviser, sittings):
    """Leaves the cursor in an empty sitting after the last."""
    adviser.wait_for("0 subjects")
    for number, grades in enumerate(sittings):
        started = time.monotonic()
        typed = [(subject, 0 if subject % 10 else number % 3) for subject in grades]
        keys = "".join(str(grades[row[0]]) if row in typed else DOWN for row in ROWS)
        adviser.press(keys + "+r")
        adviser.wait_for(f"Name sitting {number + 2}")
        adviser.press("\r")
        print(f"sitting {number + 1}: {(time.monotonic() - started) / len(grades):.3f} s a grade")


def type_and_take_back(adviser):
    """These grades would open every course, so the total shows if any is left."""
    adviser.press("1" * len(ROWS) + BACKSPACE * len(ROWS))


def check_total(adviser, courses, sittings):
    """Goes to Courses, and opens every faculty."""
    eligible = sum(is_eligible(*course, sittings) for course in courses)
    assert 0 < eligible < COURSES
    adviser.press(f"\to{REDRAW}")
    adviser.wait_for(f"✓ {eligible} eligible")


def check_page(adviser, courses, sittings):
    # The first course under the first faculty is its first eligible one, if it has any.
    faculty = courses[:FACULTY_SIZE]
    first = next((course for course in faculty if is_eligible(*course, sittings)), None)
    assert first, "the first faculty has no eligible course to open"
    adviser.press(f"{DOWN}\r{REDRAW}")
    adviser.wait_for(f"{first[0]} allowed, {fewest_sittings(*first, sittings)} used")


def check_retakes(adviser):
    adviser.press("\t\r")
    adviser.wait_for("needs C6")


def check_plan(adviser):
    # This picks the first faculty's last three courses, which are its furthest from open.
    adviser.press(f"{SHIFT_TAB}{DOWN * (FACULTY_SIZE - 3)}p{DOWN}p{DOWN}p\t{REDRAW}")
    adviser.wait_for("[Retakes]")
    started = time.monotonic()
    adviser.press("\t")
    adviser.wait_for("would open")
    print(f"plan: {time.monotonic() - started:.3f} s")
    adviser.press(f"{END}\r{REDRAW}")
    adviser.wait_for("would be eligible")


def main():
    courses = [any_course() for _ in range(COURSES)]
    sittings = [any_sitting() for _ in range(SITTINGS)]
    write_requirements("courses.txt", courses)
    adviser = Adviser("courses.txt")
    try:
        # Each step starts on the screen where the last one ended.
        type_sittings(adviser, sittings)
        type_and_take_back(adviser)
        check_total(adviser, courses, sittings)
        check_page(adviser, courses, sittings)
        check_retakes(adviser)
        check_plan(adviser)
        adviser.quit()
    finally:
        adviser.program.kill()


main()
