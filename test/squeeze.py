#!/usr/bin/env python3
"""Pastes lines that fit only without their blanks."""
from harness import *

ECHOED_BY_TERMINAL = echoed_by_terminal(on_line="run(line); say(prompt)")

LONG = "N10 G1 X-120.125 Y-35.500 Z-1.250"
SHORT = "N10G1X-120.125Y-35.500Z-1.250"
PART = ["G21 G90", LONG, "M30"]


def squeeze(lines, simulator=FUSSY, *options, limit=30):
    return paste(lines, simulator, *MILL_PROMPT, "--squeeze", "--max-line", str(limit), *options)


def expect_one_line(result, line):
    expect(result, 0, "done: 1 line confirmed")
    assert ran() == [line], ran()


def test_a_line_is_squeezed_only_on_request():
    expect_done(squeeze(PART), ["G21 G90", SHORT, "M30"])
    expect(
        paste(PART, FUSSY, *MILL_PROMPT, "--max-line", "30"), 1,
        "line 2: it's 33 bytes long, and the limit is 30", REFUSED,
    )


def test_the_edges_of_the_limit():
    for limit, line in [(33, LONG), (32, SHORT), (29, SHORT)]:
        expect_done(squeeze(PART, limit=limit), ["G21 G90", line, "M30"])


def test_comments_go_first():
    lines = ["G1 X10 Y20 (keep clear of the clamp)", LONG + " (rough pass)", LONG + " ; finish pass"]
    expect_done(squeeze(lines), ["G1 X10 Y20", SHORT, SHORT])


def test_tabs_and_leading_blanks():
    for simulator in [FUSSY, ECHOED_BY_TERMINAL]:
        expect_one_line(squeeze(["  " + LONG.replace(" ", "\t")], simulator), SHORT)


def test_a_formula_is_squeezed():
    expect_one_line(squeeze(["G1 X[#1 + 2.5] Y[#2 - 10.25] F600"]), "G1X[#1+2.5]Y[#2-10.25]F600")


def test_no_key_is_sent_if_a_line_cannot_be_made_to_fit():
    logs_keys = python("""
tty.setraw(0); say("mill> ")
while key := os.read(0, 1): run(repr(key))
""")
    for simulator in [FUSSY, logs_keys]:
        expect(
            squeeze(["G21", LONG, SHORT], simulator, limit=28), 1,
            "line 2: it's 29 bytes long even when squeezed, and the limit is 28",
            "line 3: it's 29 bytes long, and the limit is 28", REFUSED,
        )
        assert ran() == []


def test_the_limit_of_the_terminal():
    line = "G1" + " " * 5000 + "X1"
    expect_one_line(paste([line], ECHOED_BY_TERMINAL, *MILL_PROMPT, "--squeeze"), "G1X1")


def test_an_error_at_a_squeezed_line():
    expect(
        squeeze(["G1 X1", LONG, "M30"], FUSSY + ["--reject", "G1X"], "--error", "error"), 5,
        "error at line 2: error:20", "halted: the simulator reported an error",
        "line 3 was not entered", "last confirmed line: 1",
    )
    assert ran() == ["G1 X1"]


def test_a_blank_that_may_mean_something():
    expect(
        squeeze(["G21", LONG + " 5", "M117 Check the clamps on the left"]), 1,
        "line 2: it's 35 bytes long, the limit is 30, and squeezing it might change its meaning",
        "line 3: it's 33 bytes long, the limit is 30, and squeezing it might change its meaning",
        REFUSED,
    )
    assert ran() == []


def test_a_signed_number_is_not_joined_to_the_one_before():
    for line in ["move -10 -20", "G1 X1 -2"]:
        limit = len(line) - 1
        expect(
            squeeze([line], limit=limit), 1,
            f"line 1: it's {len(line)} bytes long, the limit is {limit}, and squeezing it might"
            " change its meaning", REFUSED,
        )
        assert ran() == []
    line = "G1 X[#1 + 2.5] Y[#2 -10.25]"
    expect_one_line(squeeze([line], limit=len(line) - 1), "G1X[#1+2.5]Y[#2-10.25]")


def test_a_huge_line_is_checked_in_good_time():
    expect(
        squeeze(["X1 " * 1_000_000 + "0"], limit=2_000_001), 1,
        "line 1: it's 3000001 bytes long, the limit is 2000001, and squeezing it might change its"
        " meaning", REFUSED,
    )


run_all(globals())
