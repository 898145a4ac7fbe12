#!/usr/bin/env python3
"""Pastes into the stand-in simulator."""
from harness import *

# Counting keys from 1, this is the last digit of the X in line 3.
DIGIT = str(len(f"{MOVES[0]}\r{MOVES[1]}\rN3 G1 X33"))


def test_status_messages_after_every_few_keys():
    for every in ["1", "2", "7"]:
        expect_done(paste(MOVES, FUSSY + ["--status-every", every], *MILL_PROMPT), MOVES)


def test_prompt_is_found():
    expect_done(paste(MOVES, FUSSY, "--startup", "3s"), MOVES)


def test_a_prompt_that_is_given_in_part():
    for part in ["mill>", "mill", "> "]:
        expect_done(paste(MOVES, FUSSY, "--prompt", part, "--timeout", "3s"), MOVES)


def expect_halt(result, confirmed):
    expect(
        result, 3, BAD_ECHO,
        f"line {confirmed + 1} was not entered", f"last confirmed line: {confirmed}",
    )
    assert ran() == MOVES[:confirmed]


def test_a_dropped_garbled_or_frozen_key_halts_the_job():
    for fault in ["--drop-key", "--garble-key", "--freeze-at-key"]:
        simulator = FUSSY + [fault, DIGIT, "--status-every", "3"]
        expect_halt(paste(MOVES, simulator, *MILL_PROMPT, "--timeout", "3s"), 2)


WITH_BLANK = ["G21", "", "G1 X10"]


def test_a_blank_line_amid_messages():
    for every in ["5", "1"]:
        expect_done(paste(WITH_BLANK, FUSSY + ["--status-every", every], *MILL_PROMPT), WITH_BLANK)


def test_a_garbled_enter_on_a_blank_line():
    simulator = FUSSY + ["--garble-key", "5", "--status-every", "5"]
    expect(
        paste(WITH_BLANK, simulator, *MILL_PROMPT, "--timeout", "3s"), 3,
        "halted: the echo went wrong or stopped at the end of the line",
        "line 2 was entered, and may have run", "last confirmed line: 1",
    )
    assert ran() == ["G21"]


def test_a_limit_that_was_not_given_halts_the_job():
    expect_halt(paste(MOVES[:1] + ["X1 " * 30], FUSSY, *MILL_PROMPT, "--timeout", "3s"), 1)


def test_rejected_lines_amid_messages():
    lines = ["G21", "G12 X1", "ERROR_LIMIT=5", "G12 X3", "G1 X1 (error check)"]
    for every in ["1", "2", "7", "50"]:
        simulator = FUSSY + ["--reject", "G12", "--status-every", every]
        expect(
            paste(lines, simulator, *MILL_PROMPT, "--error", "error", "--on-error", "continue"), 5,
            "error at line 2: error:20", "error at line 4: error:20",
            "finished with errors: 3 of 5 lines confirmed",
        )
        assert ran() == lines[::2]


def test_a_long_program():
    lines = [f"N{n} G1 X{n % 997}.125 Y-{n % 89}.5 (pass {n // 100})" for n in range(3000)]
    expect_done(paste(lines, FUSSY, *MILL_PROMPT), lines)


run_all(globals())
