#!/usr/bin/env python3
"""Pastes into simulators whose other output looks like an answer."""
from harness import *

FOUR = ["G1 X1", "G1 X2", "G1 X3", "G1 X4"]
GUESS = ("--startup", "2s")
NO_CUE = "halted: the simulator's prompt or reply didn't come (see --timeout and --prompt)"


def mill(on_line, prompt="mill> "):
    """It leaves the echo to its terminal. `move` throws away what was typed in that time."""
    return python(rf"""
def move(seconds):
    time.sleep(seconds)
    termios.tcflush(0, termios.TCIFLUSH)
say({prompt!r})
while line := os.read(0, 4096).decode().rstrip("\n"):
    run(line)
    {on_line}
""")


def test_the_middle_of_a_message_is_not_a_short_prompt():
    simulator = mill(r'say("[MSG: X0 -> "); move(0.1); say("X1]\nok\n> ")', "> ")
    for options in [GUESS, ("--prompt", "> ")]:
        expect_done(paste(FOUR, simulator, *options), FOUR)


def test_a_guessed_prompt_may_look_like_a_message():
    for prompt in ["[mill]$ ", "<mill> ", "status> "]:
        expect_done(paste(FOUR, mill(rf'say("ok\n{prompt}")', prompt), *GUESS), FOUR)


def test_a_question_is_not_a_guessed_prompt():
    question = "Change the tool and press Enter> "
    simulator = mill(rf'say({question!r} if "M6" in line else "ok\n> ")', "> ")
    result = paste(["G21", "T2 M6", "G43 H2", "G1 Z-1"], simulator, *GUESS, "--timeout", "2s")
    expect(result, 3, NO_CUE, "line 2 was entered, and may have run", "last confirmed line: 1")
    assert result.stdout.endswith(question + "\n")  # The terminal would have echoed any key.


run_all(globals())
