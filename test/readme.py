#!/usr/bin/env python3
"""Runs README.md's commands as they stand."""
from harness import *

PROJECT = os.path.dirname(os.path.dirname(os.path.abspath(__file__)))

with open(os.path.join(PROJECT, "README.md")) as readme:
    PLAIN, DROPPING, REJECTING = (row for row in readme if row.startswith("    out/main --max-line 80"))

os.symlink(os.path.join(PROJECT, "samples"), "samples")
os.mkdir("out")
os.symlink(PROGRAM, "out/main")
os.symlink(FUSSY[0], "out/fussy")


def shell(row):
    return subprocess.run(
        row, shell=True, stdin=subprocess.DEVNULL, capture_output=True, text=True, timeout=100,
    )


def test_the_sample_is_typed_without_its_overlong_comment():
    expect(shell(PLAIN), 0, "done: 13 lines confirmed")
    assert shell(PLAIN.rstrip() + " -- --log ran").returncode == 0
    assert ran()[4] == "G1 Z-1.5 F150"


def test_a_dropped_key_halts_the_sample():
    expect(shell(DROPPING), 3, BAD_ECHO, "line 5 was not entered", "last confirmed line: 4")


def test_a_rejected_line_of_the_sample_is_reported():
    expect(
        shell(REJECTING), 5,
        "error at line 8: error:20", "finished with errors: 12 of 13 lines confirmed",
    )


run_all(globals())
