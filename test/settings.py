#!/usr/bin/env python3
"""Checks what the tool believes about a terminal's settings against Linux itself."""
import itertools
import re
import select
import termios

from harness import *


def under(settings):
    return echoed_by_terminal("> ", "run(line); say(prompt)", start=f"os.system({'stty ' + settings!r})")


def arrives(settings, byte):
    """Whether a terminal passes this byte on as it is, in the middle of a line."""
    master, slave = os.openpty()
    subprocess.run(f"stty {settings}", shell=True, stdin=slave, check=True)
    line = bytes([ord("1"), byte, ord("2"), ord("\n")])
    os.write(master, line)
    has_line = select.select([slave], [], [], 10)[0]
    received = os.read(slave, 99) if has_line else None
    os.close(master)
    os.close(slave)
    return received == line


def test_just_the_printable_bytes_that_would_not_arrive_are_refused():
    printable = [*range(0x20, 0x7F), *range(0x80, 0xFF)]
    with open("bytes.nc", "wb") as file:
        file.write(b"".join(bytes([byte, ord("\n")]) for byte in printable))
    for settings in ["iuclc", "istrip", "erase '#' kill @ eof % eol '!' werase '~' lnext '&'"]:
        result = subprocess.run(
            [PROGRAM, *SHORT_PROMPT, "bytes.nc", "--", *under(settings)],
            stdin=subprocess.DEVNULL, capture_output=True, text=True, timeout=100,
        )
        refused = [printable[int(n) - 1] for n in re.findall(r"line (\d+):", result.stderr)]
        assert result.returncode == 1, result.stderr
        assert refused == [byte for byte in printable if not arrives(settings, byte)], settings


def test_an_enter_that_would_erase_or_reprint_the_line():
    for settings in ["kill ^J -echoke", "rprnt ^J"]:
        expect(
            paste(MOVES, under(settings), *SHORT_PROMPT), 3,
            "halted: the terminal's settings leave no key that ends a line",
            "line 1 was not entered", "no line was confirmed",
        )
        assert ran() == []


def test_a_reprint_key_that_would_enter_or_erase_the_line():
    for settings in ["rprnt ^M", "rprnt ^W"]:
        expect_done(paste(MOVES, under(settings), *SHORT_PROMPT), MOVES)


def test_an_end_of_input_that_would_enter_a_blank_line():
    expect(
        paste(MOVES, under("eof ^M"), *SHORT_PROMPT, "--timeout", "3s"), 0,
        "the simulator didn't exit, so it was stopped (see --timeout)", "done: 40 lines confirmed",
    )
    assert ran() == MOVES


def test_a_terminal_that_collects_lines_without_echoing_them():
    expect(
        paste(FOUR, echoed_by_terminal(start='os.system("stty -echo")'), *MILL_PROMPT), 3,
        "halted: the simulator has turned the echo off, so nothing can be checked",
        "line 1 was not entered", "no line was confirmed",
    )
    assert ran() == []


def test_the_terminals_limit_comes_into_force_during_the_job():
    lines = ["G21", "G1" + " " * 5000 + "X1"]
    simulator = echoes_for_itself(on_line=r"""
        run(line)
        os.system("stty sane")
        say("ok\nmill> ")
        for line in sys.stdin: run(line); say("ok\nmill> ")
        break
    """)
    expect(
        paste(lines, simulator, *MILL_PROMPT), 3, "halted: the terminal's settings have changed",
        "line 2: it's 5004 bytes long, and the limit is 4088", "last confirmed line: 1",
    )
    assert ran() == ["G21"]
    expect_done(paste(lines, simulator, *MILL_PROMPT, "--squeeze"), ["G21", "G1X1"])


def key_by_key(settings):
    return python(f"""
os.system({"stty -icanon " + settings!r})
say("> ")
line = ""
while (key := os.read(0, 1).decode()) != "\\x04":
    if key in "\\r\\n":
        run(line); line = ""; say("ok\\r\\n> ")
    else:
        line += key
""")


def test_an_enter_that_is_echoed_as_a_caret_and_a_letter():
    expect_done(paste(MOVES, key_by_key("raw"), *SHORT_PROMPT, "--timeout", "3s"), MOVES)


def test_every_way_that_a_terminal_passes_and_echoes_enter():
    lines = ["G21", "", "G1 X10 (^M)"]
    flags = ["icrnl", "inlcr", "igncr", "echoctl", "opost"]
    for settings in itertools.product(*([flag, f"-{flag}"] for flag in flags)):
        print(*settings, flush=True)
        expect_done(paste(lines, key_by_key(" ".join(settings)), *SHORT_PROMPT), lines)


run_all(globals())
