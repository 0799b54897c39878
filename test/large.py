#!/usr/bin/env python3
"""Types six sittings into the built program, $PROGRAM, for a university of 2,000 courses."""
import fcntl
import itertools
import os
import pty
import random
import re
import select
import struct
import subprocess
import sys
import termios
import time

COURSES, SITTINGS, LIMIT = map(int, sys.argv[1:]) if sys.argv[1:] else (2000, 6, 2)
SUBJECTS = range(60)
# The rows of Results. Every tenth subject has two other names.
ROWS = [(subject, name) for subject in SUBJECTS for name in range(1 if subject % 10 else 3)]
DOWN = "\x1b[B"
rng = random.Random(1)


def any_course():
    """Returns a limit on sittings, and five requirements that a credit in some subject fills."""
    choices = [rng.sample(SUBJECTS[2:], size) for size in (2, 4, 12)]
    return rng.randint(1, LIMIT), [[0], [1]] + choices


def is_eligible(limit, requirements, sittings):
    for chosen in itertools.combinations(sittings, min(limit, len(sittings))):
        credits = {subject for grades in chosen for subject in grades if grades[subject] <= 6}
        options = [credits.intersection(subjects) for subjects in requirements]
        if any(len(set(picks)) == len(picks) for picks in itertools.product(*options)):
            return True
    return False


def fewest_sittings(limit, requirements, sittings):
    return next(size for size in range(1, limit + 1) if is_eligible(size, requirements, sittings))


def names(subjects):
    return ", ".join(f"Subject {subject}" for subject in subjects)


def wait_for(text):
    """Reads until the program has drawn this text, whatever spaces and escapes it's sent with."""
    drawn = b""
    while text.replace(" ", "").encode() not in re.sub(rb"\x1b\[[0-9;?]*[a-zA-Z]| ", b"", drawn):
        assert select.select([keyboard], [], [], 120)[0], f"it didn't show {text}"
        drawn += os.read(keyboard, 1 << 16)


courses = [any_course() for _ in range(COURSES)]
sittings = [
    {subject: rng.randint(1, 9) for subject in [0, 1] + rng.sample(SUBJECTS[2:], 7)}
    for _ in range(SITTINGS)
]
with open("courses.txt", "w") as file:
    print(f"university: Large\nsubjects: {names(SUBJECTS)}", file=file)
    for subject, name in ROWS:
        if name:
            print(f"also: Subject {subject} = Name {name} of {subject}", file=file)
    for number, (limit, requirements) in enumerate(courses):
        if number % 50 == 0:
            print(f"faculty: Faculty {number}", file=file)
        print(f"course: Course {number}\nsittings: {limit}", file=file)
        for subjects in requirements:
            print(f"C6: {names(subjects)}", file=file)

keyboard, terminal = pty.openpty()
fcntl.ioctl(terminal, termios.TIOCSWINSZ, struct.pack("4H", 24, 80, 0, 0))
program = subprocess.Popen([os.environ["PROGRAM"], "courses.txt"], stdin=terminal, stdout=terminal)
os.close(terminal)
try:
    wait_for("0 subjects")
    for number, grades in enumerate(sittings):
        started = time.monotonic()
        typed = [(subject, 0 if subject % 10 else number % 3) for subject in grades]
        keys = "".join(str(grades[row[0]]) if row in typed else DOWN for row in ROWS)
        os.write(keyboard, (keys + "+r").encode())
        wait_for(f"Name sitting {number + 2}")
        os.write(keyboard, b"\r")
        print(f"sitting {number + 1}: {(time.monotonic() - started) / len(grades):.3f} s a grade")

    # These would open every course, but they're all taken back.
    os.write(keyboard, b"1" * len(ROWS) + b"\x7f" * len(ROWS))

    eligible = sum(is_eligible(*course, sittings) for course in courses)
    assert 0 < eligible < COURSES
    os.write(keyboard, b"\to\x0c")  # Ctrl-L draws the whole screen again.
    wait_for(f"✓ {eligible} eligible")

    # The first course under the first faculty is its first eligible one, if it has any.
    first = next((course for course in courses[:50] if is_eligible(*course, sittings)), None)
    assert first, "the first faculty has no eligible course to open"
    os.write(keyboard, f"{DOWN}\r\x0c".encode())
    wait_for(f"{first[0]} allowed, {fewest_sittings(*first, sittings)} used")
    os.write(keyboard, b"\t\r")
    wait_for("needs C6")

    # The faculty's last courses are its furthest from open.
    os.write(keyboard, f"\x1b[Z{DOWN * 47}p{DOWN}p{DOWN}p\t\x0c".encode())
    wait_for("[Retakes]")
    started = time.monotonic()
    os.write(keyboard, b"\t")
    wait_for("would open")
    print(f"plan: {time.monotonic() - started:.3f} s")
    os.write(keyboard, b"\x1b[F\r\x0c")
    wait_for("would be eligible")

    os.write(keyboard, b"qy")
    try:
        while os.read(keyboard, 1 << 16):
            pass
    except OSError:
        pass  # On Linux, this is how a read says that the program has closed the terminal.
    assert program.wait() == 0
finally:
    program.kill()
