#!/usr/bin/env python3
"""Pastes into simulators whose other output looks like an answer."""
from harness import *

GUESS = ("--startup", "2s")
BOTH = (*MILL_PROMPT, "--reply", "ok")

PART = ["G21", "N10 G1 X-120.125 Y-35.500 Z-12.25", "G0 Z5", "M30"]


def answering(answer, prompt="mill> "):
    """It carries out each line, and then runs this Python."""
    return echoed_by_terminal(prompt, "run(line)\n" + answer)


def small_buffer(delay=0):
    """It takes 31 bytes at a time. With no delay, it writes a line's answers together."""
    return python(rf"""
say("mill> ")
while line := os.read(0, 4096).decode():
    parts = [line[at:at + 31] for at in range(0, len(line), 31)]
    for part in parts: run(part)
    if {delay}:
        for part in parts: time.sleep({delay}); say("ok\nmill> ")
    else: say("ok\nmill> " * len(parts))
""")


def answered_twice(number):
    return (
        f"halted: line {number} was answered twice and may have run in parts (see --max-line)",
        f"line {number} was entered, and may have run",
    )


def test_a_line_that_is_answered_twice():
    for options in [GUESS, REPLY, BOTH]:
        expect(
            paste(PART, small_buffer(), *options), 3,
            *answered_twice(2), "line 3 was not entered", "last confirmed line: 1",
        )
        assert ran() == ["G21", PART[1][:31], "25"]


def test_the_last_line_may_be_answered_again_after_the_end_of_input():
    for options in [MILL_PROMPT, BOTH]:
        expect(
            paste(PART[:2], small_buffer(0.2), *options), 3,
            *answered_twice(2), "last confirmed line: 1",
        )


def test_a_second_answer_amid_the_next_lines_keys():
    simulator = echoes_for_itself(
        on_key=r'if keys.tell() == len("G1 X1\rG1 X2\rG1"): echo += "\r\nok\r\nmill> "',
    )
    expect(
        paste(FOUR, simulator, *BOTH, "--piece", "1"), 3,
        *answered_twice(2), "line 3 was not entered",
        "the second answer may instead have been to the first keys of line 3",
        "last confirmed line: 1",
    )
    assert ran() == FOUR[:2]


def test_a_reply_in_the_middle_of_the_first_line():
    simulator = echoes_for_itself("", on_key=r'if key == "Z": echo += "\r\nok\r\n"')
    expect(
        paste(["G1 Z-5"], simulator, "--reply", "ok"), 3,
        "halted: the simulator replied early, so part of the line may have run",
        "line 1 was not entered", "no line was confirmed",
    )
    assert ran() == []


def test_a_readout_whose_numbers_change_holds_up_just_one_line():
    simulator = echoed_by_terminal(start="count, last_answer = 0, time.monotonic()", on_line=r"""
        count += 1
        run(line)
        if count > 1 and time.monotonic() - last_answer >= 1: run("that was held up")
        last_answer = time.monotonic()
        say(f"ok\nmill> STATUS: X{-9.5 * count} ")
    """)
    expect(paste(FOUR, simulator, *MILL_PROMPT), 0, "done: 4 lines confirmed")
    assert ran() == [*FOUR[:2], "that was held up", *FOUR[2:]], ran()


def test_a_message_and_a_prompt_are_not_a_second_answer():
    for message in ["[MSG: idle]", "Spindle at speed"]:
        for options in [GUESS, REPLY, BOTH]:
            simulator = answering(rf'say("ok\nmill> {message}\nmill> ")')
            expect_done(paste(PART, simulator, *options), PART)


def test_the_middle_of_a_message_is_not_a_short_prompt():
    simulator = answering(r'say("[MSG: X0 -> "); move(0.1); say("X1]\nok\n> ")', "> ")
    for options in [GUESS, ("--prompt", "> ")]:
        expect_done(paste(FOUR, simulator, *options), FOUR)


def test_a_guessed_prompt_may_look_like_a_message():
    for prompt in ["[mill]$ ", "<mill> ", "status> "]:
        expect_done(paste(FOUR, answering(rf'say("ok\n{prompt}")', prompt), *GUESS), FOUR)


def test_a_question_is_not_a_guessed_prompt():
    question = "Change the tool and press Enter> "
    simulator = answering(rf'say({question!r} if "M6" in line else "ok\n> ")', "> ")
    result = paste(["G21", "T2 M6", "G43 H2", "G1 Z-1"], simulator, *GUESS, "--timeout", "2s")
    expect(result, 3, NO_CUE, "line 2 was entered, and may have run", "last confirmed line: 1")
    assert result.stdout.endswith(question + "\n")  # The terminal would have echoed any key.


def test_the_end_of_a_message_is_not_the_echo():
    lines = ["G21", "G91 X5", "M30"]

    def dropping(count):
        return echoes_for_itself(
            start="drops = 0",
            on_key="if drops: drops -= 1; continue",
            on_line=rf"""
                run(line)
                if line != "G21": say("ok\r\nmill> ")
                else:
                    say("ok\r\nmill> STATUS: mode "); time.sleep(0.02); say("G91\r\n")
                    drops = {count}
            """,
        )

    expect(
        paste(lines, dropping(3), *MILL_PROMPT, "--timeout", "3s"), 3,
        BAD_ECHO, "line 2 was not entered", "last confirmed line: 1",
    )
    assert ran() == ["G21"]
    expect_done(paste(lines, dropping(0), *MILL_PROMPT), lines)


def test_the_end_of_a_message_is_not_the_reply():
    simulator = echoed_by_terminal("", r"""
        run(line); move(0.1)
        if line == "G1 X1": say("ok\nSTATUS: coolant "); time.sleep(0.02)
        say("ok\n")
    """)
    expect_done(paste(FOUR, simulator, *REPLY), FOUR)


def test_a_prompt_that_is_redrawn_during_a_move():
    busy = r'say("[MSG: busy]\nmill> "); move(0.2); '
    expect_done(paste(FOUR, answering(busy + r'say("ok\nmill> ")'), *BOTH), FOUR)
    rejects = answering(busy + r'say("error:20\nmill> " if "X1" in line else "ok\nmill> ")')
    expect(
        paste(FOUR, rejects, *BOTH, "--error", "error"), 5,
        "error at line 1: error:20", "halted: the simulator reported an error",
        "line 2 was not entered", "no line was confirmed",
    )
    assert ran() == FOUR[:1]


def test_a_prompt_that_comes_well_after_the_reply():
    simulator = echoes_for_itself(on_line=r'run(line); say("ok\r\n"); time.sleep(0.02); say(prompt)')
    expect_done(paste(FOUR, simulator, *BOTH), FOUR)


run_all(globals())
