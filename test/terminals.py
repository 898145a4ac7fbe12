#!/usr/bin/env python3
"""Pastes into simulators that use their terminals in different ways."""
import signal
import subprocess
import time

from harness import *

PLAIN = echoed_by_terminal("> ")


def test_replies_are_shown():
    result = paste(["G0 X0", "M30"], PLAIN, *SHORT_PROMPT)
    expect_done(result, ["G0 X0", "M30"])
    assert result.stdout == "> G0 X0\nok\n> M30\nok\n> \n", result.stdout


def test_a_silent_simulator_is_typed_into_with_a_warning():
    expect_done(paste(MOVES, ["sh", "-c", "cat > ran"], "--no-prompt"), MOVES, WARNING)


NO_PROMPT_FOUND = (
    "no prompt was found, so nothing was typed",
    "give --prompt or --reply, or a longer --startup if the simulator is slow to start",
    "if it's silent, --no-prompt accepts the risk that a lost line goes unseen",
)


def test_a_busy_simulator_with_no_prompt_needs_its_reply():
    simulator = echoed_by_terminal("", r'run(line); move(0.1); say("ok\n")')
    result = paste(FOUR, simulator)
    expect(result, 2, *NO_PROMPT_FOUND)
    assert ran() == [] and result.stdout == ""  # The terminal would have echoed any key.
    expect_done(paste(FOUR, simulator, "--reply", "ok"), FOUR)


def test_a_silent_simulator_needs_consent_but_bad_lines_are_refused_first():
    expect(paste(FOUR, ["cat"]), 2, *NO_PROMPT_FOUND)
    expect(paste(FOUR, ["cat"], "--no-prompt"), 0, WARNING, "done: 4 lines confirmed")
    assert paste(FOUR, ["cat"], "--no-prompt", "--reply", "ok").returncode == 2
    expect(
        paste(["G1 X1", "G1 X2\x03", "G1 X3", "G1 X4"], ["cat"]), 1,
        "line 2: ^C in column 6 would interrupt the simulator", REFUSED,
    )


def test_half_a_message_at_the_end_of_startup():
    simulator = echoes_for_itself(
        "", "run(line)",
        start=r'say("<Idle|"); select.select([0], [], []); time.sleep(0.2); say("X0>\r\n")',
    )
    lines = ["G1 X10", "Y20"]
    expect_done(paste(lines, simulator, "--startup", "3s", "--no-prompt"), lines, WARNING)


READLINE = python("""
import readline
try:
    while True: run(input("mill> "))
except EOFError: pass
""")


def test_readline_takes_tabs_and_long_lines():
    long_line = "G1" + " X1" * 200
    result = paste(["G0\tX0", long_line] + MOVES, READLINE, *MILL_PROMPT)
    expect_done(result, ["G0 X0", long_line] + MOVES)


def test_readline_echoes_only_whole_characters():
    simulator = ["env", "LC_ALL=C.UTF-8", *READLINE]
    lines = ["T1(Ø6 mill)", "G1 X5 (45°)"]
    expect_done(paste(lines, simulator, *MILL_PROMPT, "--timeout", "3s"), lines)


def test_prompt_is_found_and_awaited():
    # It throws away whatever is typed while it's busy.
    simulator = python("""
for count in range(1, 99):
    termios.tcflush(0, termios.TCIFLUSH)
    say(f"{count}> ")
    line = sys.stdin.readline()
    if not line: break
    run(line)
    time.sleep(0.01)
""")
    expect_done(paste(MOVES, simulator, "--startup", "3s"), MOVES)


def test_a_number_is_not_a_prompt_of_dots_or_dashes():
    for prompt in [".", "- "]:
        simulator = echoed_by_terminal(
            prompt, r'run(line); say("10 mm to go\n"); move(0.1); say(prompt)',
        )
        expect_done(paste(MOVES[:4], simulator, f"--prompt={prompt}"), MOVES[:4])


def test_messages_of_any_form_amid_the_terminals_echo():
    simulator = python("""
chatter("10 X1.00 F100 ", 0.0005)
chatter("N1 G1\\n", 0.0007)
say("started\\n")
for line in sys.stdin: run(line); say("\\nok\\n")
""")
    expect_done(paste(MOVES * 25, simulator, "--reply", "ok", "--piece", "1"), MOVES * 25)


def test_input_thrown_away_after_its_echo():
    # After the first line, it keeps emptying the terminal, which goes on echoing.
    simulator = python("""
say("> "); run(input())
if os.fork() == 0:
    while True: termios.tcflush(0, termios.TCIFLUSH)
time.sleep(0.5); say("> "); run(input())
""")
    expect(
        paste(["G0 X0", "X1" * 2000], simulator, *SHORT_PROMPT, "--piece", "1", "--timeout", "3s"), 3,
        BAD_ECHO, "line 2 was not entered", "last confirmed line: 1",
    )
    assert ran() == ["G0 X0"]


def test_a_simulators_own_conventions():
    # It has no prompt, does its own echoing, and its messages begin like a move.
    simulator = echoes_for_itself("", on_key=r'echo += "X-AXIS 10\r\n"')
    options = ("--startup", "3s", "--status", "X-AXIS", "--comments", "semicolon", "--max-line", "32")
    lines = MOVES + ["X=SIN(30) ; half of the way across"]
    result = paste(lines, simulator, "--no-prompt", *options)
    expect_done(result, MOVES + ["X=SIN(30)"], WARNING)


def test_the_simulators_own_keys_are_refused():
    simulator = echoed_by_terminal("> ", start="""os.system("stty erase '#' kill @ eof %")""")
    expect(
        paste(["%", "G0 X0", "G1 X#1", "G1 \x03"], simulator, *SHORT_PROMPT), 1,
        "line 1: % in column 1 would end the simulator's input",
        "line 3: # in column 5 would erase what was typed before it",
        "line 4: ^C in column 4 would interrupt the simulator",
        REFUSED,
    )
    assert ran() == []


def test_longest_line_that_the_terminal_holds():
    line = "X1" * 2044
    expect_done(paste([line, line + " (note)"], PLAIN, *SHORT_PROMPT), [line, line])
    expect(
        paste(["G0", line + "1"], PLAIN, *SHORT_PROMPT), 1,
        "line 2: it's 4089 bytes long, and the limit is 4088", REFUSED,
    )


def test_an_echo_from_the_terminal_alone_confirms_nothing():
    simulator = python('say("hello\\n"); run(input()); run(input()); time.sleep(60)')
    expect(
        paste(MOVES, simulator, "--no-prompt", "--timeout", "3s"), 3, WARNING,
        "halted: the simulator didn't read the line in time (see --timeout)",
        "line 3 was entered, and may have run", "last confirmed line: 2",
    )


def test_a_slow_reader_behind_the_terminals_echo():
    # It reads key by key but leaves the echo to the terminal, and has room for only 16 keys.
    simulator = python("""
os.system("stty -icanon")
say("> ")
line = ""
while (keys := os.read(0, 999).decode()[-16:]) != "\\x04":
    for key in keys:
        if key == "\\n":
            run(line); line = ""; say("> ")
        else:
            line += key
    time.sleep(0.02)
""")
    expect_done(paste(MOVES[:5], simulator, *SHORT_PROMPT), MOVES[:5])


def test_input_thrown_away_by_a_slow_start():
    simulator = python("select.select([0], [], []); tty.setraw(0); time.sleep(60)")
    expect(
        paste(MOVES, simulator, "--no-prompt"), 3,
        "halted: the terminal's settings changed during the line (see --startup)",
        "line 1 was entered, and may have run", "no line was confirmed",
    )


def test_half_a_line_never_runs():
    # It stops echoing in the second line, and would run what it has if its input ended.
    simulator = echoes_for_itself(
        "> ", "run(line); say(prompt)",
        start="for ignored in [signal.SIGHUP, signal.SIGTERM]: signal.signal(ignored, signal.SIG_IGN)",
        on_key='if (line + key).startswith("N2 G1"): open("stuck", "w").close(); echo = ""',
        at_end="run(line)",
    )
    tool = subprocess.Popen(
        command(MOVES, simulator, *SHORT_PROMPT, "--timeout", "60s"),
        stdin=subprocess.DEVNULL, stdout=subprocess.DEVNULL, stderr=subprocess.PIPE, text=True,
    )
    while not os.path.exists("stuck"):
        assert tool.poll() is None
        time.sleep(0.01)
    tool.send_signal(signal.SIGINT)
    errors = tool.communicate(timeout=20)[1]
    expect(
        subprocess.CompletedProcess([], tool.returncode, "", errors), -signal.SIGINT,
        "halted: interrupted", "line 2 was not entered", "last confirmed line: 1",
    )
    assert ran() == MOVES[:1]


def test_the_terminal_is_dumb_and_wider_than_the_longest_line():
    logs_terminal = """run(f"{os.environ['TERM']} {os.get_terminal_size(0).columns}")"""
    simulator = echoed_by_terminal("> ", start=logs_terminal)
    assert paste(["G0", "X1" * 100], simulator, *SHORT_PROMPT).returncode == 0
    assert ran()[0] == "dumb 280"


def test_replies_that_cannot_be_shown():
    reader, writer = os.pipe()
    os.close(reader)
    result = subprocess.run(
        command(MOVES, PLAIN, *SHORT_PROMPT),
        stdin=subprocess.DEVNULL, stdout=writer, stderr=subprocess.PIPE, text=True, timeout=100,
    )
    os.close(writer)
    result.stdout = ""
    expect(
        result, 3, "halted: the simulator's replies can't be shown",
        "line 1 was not entered", "no line was confirmed",
    )
    assert ran() == []


def test_a_screen_that_is_stopped_for_longer_than_the_timeout():
    simulator = python("""
say("> ")
for line in sys.stdin: run(line); say("<Run|X1.000 Y2.000>\\n" * 5000 + "> ")
""")
    tool = subprocess.Popen(
        command(MOVES[:3], simulator, *SHORT_PROMPT, "--timeout", "3s"),
        stdin=subprocess.DEVNULL, stdout=subprocess.PIPE, stderr=subprocess.PIPE, text=True,
    )
    time.sleep(5)  # Nobody reads the replies, as after Ctrl-S or in a pager.
    replies, errors = tool.communicate(timeout=60)
    expect_done(subprocess.CompletedProcess([], tool.returncode, replies, errors), MOVES[:3])


def test_an_empty_file_is_done():
    expect_done(paste([], echoed_by_terminal(), *MILL_PROMPT), [])


# README.md gives this limit.
def test_an_echo_that_lands_inside_a_color_code_halts_a_good_job():
    # However slow the machine is, it waits until the tool has shown the end of the first piece.
    simulator = python(r"""
say("mill> \x1b[3"); time.sleep(0.3)
while "1 X" not in open("screen").read(): time.sleep(0.01)
say("3m<Idle>\x1b[0m\n")
for line in sys.stdin: run(line); say("ok\nmill> ")
""")
    with open("screen", "w") as screen:
        result = subprocess.run(
            command(FOUR, simulator, *MILL_PROMPT, "--timeout", "3s"),
            stdin=subprocess.DEVNULL, stdout=screen, stderr=subprocess.PIPE, text=True, timeout=100,
        )
    result.stdout = open("screen").read()
    expect(result, 3, BAD_ECHO, "line 1 was not entered", "no line was confirmed")
    assert ran() == []


def test_a_simulator_that_is_killed_at_the_end_of_input():
    simulator = echoed_by_terminal(at_end="os.kill(os.getpid(), signal.SIGKILL)")
    expect(
        paste(FOUR, simulator, *MILL_PROMPT), 4,
        "the simulator was killed by signal 9", "done: 4 lines confirmed",
    )


def test_simulator_that_fails():
    expect(paste(MOVES, ["./missing"]), 2, "can't start ./missing: no such file or folder")
    for _ in range(50):  # It may or may not have gone by the time that its terminal is opened.
        expect(
            paste(MOVES, ["false"], *SHORT_PROMPT), 3, "the simulator exited with code 1",
            "halted: the simulator has exited", "line 1 was not entered", "no line was confirmed",
        )
    expect(
        paste(MOVES, echoed_by_terminal("> ", at_end="sys.exit(7)"), *SHORT_PROMPT), 4,
        "the simulator exited with code 7", "done: 40 lines confirmed",
    )


run_all(globals())
