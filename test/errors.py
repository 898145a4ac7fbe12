#!/usr/bin/env python3
"""Pastes into simulators that report errors."""
from harness import *

PART = ["G21", "G12 X1", "G1 X2", "G12 X3", "M30"]
ERROR = ("--error", "error")
GO_ON = ("--on-error", "continue")
HALTED = "halted: the simulator reported an error"


def rejecting(prompt="mill> ", reject=r'say("error:20\r\n")', **quirks):
    """It does its own echoing, and runs `reject` for a line that has G12."""
    return echoes_for_itself(prompt, rf"""
        if "G12" in line: {reject}
        else: run(line); say("ok\r\n")
        say(prompt)
    """, **quirks)


def rejecting_in_color(prompt="mill> "):
    """It leaves the echo to its terminal."""
    return echoed_by_terminal(prompt, r"""
        if "G12" in line: say("\x1b[31merror:20\x1b[0m\n")
        else: run(line); say("ok\n")
        say(prompt)
    """)


def expect_both_errors(result):
    expect(
        result, 5, "error at line 2: error:20", "error at line 4: error:20",
        "finished with errors: 3 of 5 lines confirmed",
    )
    assert ran() == ["G21", "G1 X2", "M30"]


def test_an_error_halts_the_job_only_if_it_is_looked_for():
    expect(
        paste(PART, rejecting(), *ERROR, "--startup", "3s"), 5,
        "error at line 2: error:20", HALTED, "line 3 was not entered", "last confirmed line: 1",
    )
    assert ran() == ["G21"] and keys() == "G21\rG12 X1\r"
    expect(paste(PART, rejecting(), *MILL_PROMPT), 0, "done: 5 lines confirmed")


def test_continue_reports_every_error():
    for text in ["error", "ERROR"]:
        expect_both_errors(paste(PART, rejecting(), *MILL_PROMPT, "--error", text, *GO_ON))
        assert keys() == "\r".join(PART) + "\r\x04"
    expect_both_errors(paste(PART, rejecting_in_color(), *MILL_PROMPT, *ERROR, *GO_ON))


def test_a_reply_may_or_may_not_follow_an_error():
    late_ok = r'say("error:20\r\n"); move(0.1); say("ok\r\n")'
    for simulator in [rejecting(""), rejecting("", reject=late_ok)]:
        expect_both_errors(paste(PART, simulator, *REPLY, *ERROR, *GO_ON, "--timeout", "1s"))


def test_my_own_line_is_not_an_error():
    lines = ["ERROR_LIMIT=5", "G1 X1 (error check)"]
    status = r'if key == "(": echo += "<Idle|error:0>\r\n"'
    for simulator in [rejecting("", on_key=status), rejecting_in_color("")]:
        expect_done(paste(lines, simulator, *REPLY, *ERROR), lines)
    expect_done(paste(lines, ["tee", "ran"], "--no-prompt", *ERROR), lines, WARNING)


def test_the_longest_line_may_be_all_errors():
    lines = ["error " * 681 + "er", "M30"]
    for simulator in [rejecting(), rejecting_in_color()]:
        expect_done(paste(lines, simulator, *MILL_PROMPT, *ERROR, "--piece", "1"), lines)


def test_an_alarm_after_a_line():
    lines = ["G1 X1", "G1 X2"]
    options = (*MILL_PROMPT, *ERROR, "--error", "alarm", "--piece", "1")
    finished = "finished with errors: 2 of 2 lines confirmed"
    simulator = rejecting(on_key=r'if keys.tell() == 9: echo += "ALARM:1\r\n"')
    expect(
        paste(lines, simulator, *options), 5,
        "error after line 1: ALARM:1", HALTED, "line 2 was not entered", "last confirmed line: 1",
    )
    assert ran() == lines[:1] and keys() == "G1 X1\rG1 "
    expect(paste(lines, simulator, *options, *GO_ON), 5, "error after line 1: ALARM:1", finished)
    assert ran() == lines
    simulator = rejecting(at_end='say("ALARM:1")')
    expect(paste(lines, simulator, *options), 5, "error after line 2: ALARM:1", finished)


def test_an_alarm_and_a_lost_enter():
    simulator = rejecting(on_enter=r'say("\r\nALARM:1\r\nmill> " + line); continue')
    expect(
        paste(["G1 X10", "Y20"], simulator, *MILL_PROMPT, "--startup", "10s", "--error", "alarm", *GO_ON,
              "--timeout", "1s"),
        5, "error at line 1: ALARM:1",
        NO_CUE,
        "line 1 was entered, and may have run", "no line was confirmed",
    )
    assert ran() == [] and keys() == "G1 X10\r"


def test_an_error_that_is_the_last_word():
    simulator = rejecting(reject='say("error:20"); sys.exit(0)')
    expect(
        paste(PART[:2], simulator, *MILL_PROMPT, *ERROR), 5,
        "error at line 2: error:20", HALTED, "last confirmed line: 1",
    )


def test_with_no_prompt_an_error_is_after_its_line():
    expect(
        paste(PART[:2], rejecting_in_color(""), "--no-prompt", *ERROR), 5, WARNING,
        "error after line 2: error:20", "finished with errors: 2 of 2 lines confirmed",
    )


def test_three_errors_in_a_long_program():
    bad = [17, 1500, 3000]
    lines = [f"N{n} G{12 if n in bad else 1} X{n} (no error)" for n in range(1, 3001)]
    expect(
        paste(lines, rejecting_in_color(), *MILL_PROMPT, *ERROR, *GO_ON), 5,
        *(f"error at line {n}: error:20" for n in bad),
        "finished with errors: 2,997 of 3,000 lines confirmed",
    )


run_all(globals())
