#!/usr/bin/env python3
"""Pastes lines that fit only without their comments."""
from harness import *


def test_an_overlong_line_loses_its_comment_or_is_refused():
    note = " (" + "slowly " * 12 + ")"
    options = (*MILL_PROMPT, "--max-line", "80")
    expect_done(paste(["G0 X0", "G1 X1" + note], FUSSY, *options), ["G0 X0", "G1 X1"])
    expect(
        paste(["G0 X0", "X1 " * 30 + note], FUSSY, *options), 1,
        "line 2: it's 89 bytes long even without its comment, and the limit is 80",
        REFUSED,
    )
    assert ran() == []


def test_a_line_that_is_all_comment_never_arrives_blank():
    lines = [
        "G91 G1 X10", "(keep clear of the clamp on the left)", "  ; keep clear of the clamp (left)",
        "(keep clear) ; of the clamp", "(short)", "Y20 (keep clear of the clamp)",
    ]
    result = paste(lines, FUSSY, *MILL_PROMPT, "--max-line", "20")
    expect_done(result, ["G91 G1 X10", "()", ";", "()", "(short)", "Y20"])


def test_an_empty_comment_has_to_fit_too():
    options = (*MILL_PROMPT, "--max-line", "1")
    expect(
        paste(["(note)"], FUSSY, *options), 1,
        "line 1: it's 2 bytes long even without its comment, and the limit is 1",
        REFUSED,
    )
    assert ran() == []
    expect(paste(["; note"], FUSSY, *options), 0, "done: 1 line confirmed")
    assert ran() == [";"]


def test_a_second_block_is_not_cut_off_as_a_comment():
    blocks = ["G0 Z#<safe>", "G2 X5 Y5 CR=5", "M98 <PART>", "N 20 GOTO 5", "goto 100",
              "if [#1 gt 5] goto 9"]
    lines = [f"G1 X1 Y2;{block}" for block in blocks]
    options = (*MILL_PROMPT, "--max-line", "12")
    expect(
        paste(lines, FUSSY, *options), 1,
        *(f"line {number}: it's {len(line)} bytes long, the limit is 12, and cutting it might"
          " change its meaning" for number, line in enumerate(lines, 1)),
        REFUSED,
    )
    assert ran() == []
    expect_done(paste(lines, FUSSY, *options, "--comments", "semicolon"), ["G1 X1 Y2"] * 6)
    remarks = ["G1 X1 Y2 ; T2 is the 6 mm drill", "G1 X1 Y2; if it chatters, slow down"]
    expect_done(paste(remarks, FUSSY, *options), ["G1 X1 Y2"] * 2)


run_all(globals())
