#!/usr/bin/env python3
"""Runs README.md's commands as they stand, and checks the reports that it shows for them."""
import textwrap

from harness import *

PROJECT = os.path.dirname(os.path.dirname(os.path.abspath(__file__)))

with open(os.path.join(PROJECT, "README.md")) as readme:
    README = readme.read()

PLAIN, DROPPING, REJECTING = (row for row in README.split("\n") if row.startswith("    out/main "))

os.symlink(os.path.join(PROJECT, "samples"), "samples")
os.mkdir("out")
os.symlink(PROGRAM, "out/main")
os.symlink(FUSSY[0], "out/fussy")


def shell(row):
    return subprocess.run(
        row, shell=True, stdin=subprocess.DEVNULL, capture_output=True, text=True, timeout=100,
    )


def expect_as_shown(row, code, *messages):
    result = shell(row)
    expect(result, code, *messages)
    shown = README.split(row)[1].split("\n\n")[2]  # One paragraph comes between them.
    assert textwrap.dedent(shown) + "\n" == result.stderr, shown


def test_the_sample_is_typed_without_its_overlong_comment():
    expect_as_shown(PLAIN, 0, "done: 13 lines confirmed")
    assert shell(PLAIN + " -- --log ran").returncode == 0
    assert ran()[4] == "G1 Z-1.5 F150"


def test_a_dropped_key_halts_the_sample():
    expect_as_shown(DROPPING, 3, BAD_ECHO, "line 5 was not entered", "last confirmed line: 4")


def test_a_rejected_line_of_the_sample_is_reported():
    expect_as_shown(
        REJECTING, 5,
        "error at line 8: error:20", "finished with errors: 12 of 13 lines confirmed",
    )


run_all(globals())
