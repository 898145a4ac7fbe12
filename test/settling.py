#!/usr/bin/env python3
"""Times the wait before Enter, where the terminal can't reprint a line."""
import signal

from harness import *


def settling(on_zero="", on_enter="", start=""):
    """It does its own echoing, notes the time of its `last_key`, and runs `on_zero` for a 0."""
    on_key = "last_key = time.monotonic()"
    if on_zero:
        on_key += f"\nif key == '0': {on_zero}; continue"
    return echoes_for_itself(
        start=start, on_key=on_key, on_enter=on_enter, on_line="run(line); say(prompt)",
    )


def test_an_echo_that_goes_wrong_while_it_settles():
    doubled = 'line += "00"; say("0"); time.sleep(0.05); say("0")'
    dropped = 'say("0"); time.sleep(0.05); say(" errors\\r\\n")'
    options = (*MILL_PROMPT, "--settle", "500ms", "--timeout", "3s")
    for on_zero, status in [(doubled, ()), (dropped, ("--status", "0 errors"))]:
        expect(
            paste(["G1 X10"], settling(on_zero), *options, *status), 3,
            BAD_ECHO, "line 1 was not entered", "no line was confirmed",
        )
        assert ran() == []


def test_a_redraw_that_stalls_just_short_of_a_doubled_key():
    doubled = (
        r'line += "00"; say("0"); time.sleep(0.01); say("0"); time.sleep(0.02); '
        r'say("\r\n[MSG:hot]\r\nmill> G1 X10"); time.sleep(0.5); say("0")'
    )
    options = (*MILL_PROMPT, "--settle", "200ms", "--timeout", "3s")
    expect(
        paste(["G1 X10"], settling(doubled), *options), 3,
        BAD_ECHO, "line 1 was not entered", "no line was confirmed",
    )
    assert ran() == []


def test_a_line_settles_amid_endless_messages_for_longer_than_the_timeout():
    simulator = settling(
        start='chatter("<Idle>\\r\\n", 0.02)',
        on_enter='if time.monotonic() - last_key < 0.5: run("too soon")',
    )
    options = (*MILL_PROMPT, "--startup", "10s", "--settle", "500ms", "--timeout", "300ms")
    expect_done(paste(["G1 X10", "Y20"], simulator, *options), ["G1 X10", "Y20"])


def test_a_line_settles_for_5_ms_by_default():
    simulator = settling(on_enter='if time.monotonic() - last_key < 0.005: run("too soon")')
    expect_done(paste(MOVES, simulator, *MILL_PROMPT), MOVES)


def test_control_c_does_not_wait_for_a_line_to_settle():
    simulator = settling(
        start='chatter("<Idle>\\r\\n", 0.001)',
        on_zero='say("0"); time.sleep(0.2); os.kill(int(open("pid").read()), signal.SIGINT)',
    )
    tool = command(["G1 X10"], simulator, *MILL_PROMPT, "--settle", "1h")
    result = subprocess.run(
        ["sh", "-c", 'echo $$ > pid; exec "$@"', "sh", *tool],
        stdin=subprocess.DEVNULL, capture_output=True, text=True, timeout=20,
    )
    expect(
        result, -signal.SIGINT,
        "halted: interrupted", "line 1 was not entered", "no line was confirmed",
    )
    assert ran() == []


run_all(globals())
