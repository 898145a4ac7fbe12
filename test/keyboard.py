#!/usr/bin/env python3
"""Works the keys of the machinist's own terminal."""
import fcntl
import select
import signal
import termios
import time

from harness import *

# It takes each line only once the file ./go exists.
SIMULATOR = python("""
say("> ")
for line in sys.stdin:
    run(line)
    say("cutting\\n")
    while not os.path.exists("go"): time.sleep(0.01)
    say("> ")
""")

# It rejects G12, once the file ./pressed exists.
REJECTING = python("""
say("> ")
for line in sys.stdin:
    say("checking " + line)
    while "G12" in line and not os.path.exists("pressed"): time.sleep(0.01)
    time.sleep(0.3)
    if "G12" in line: say("error:20\\n> ")
    else: run(line); say("ok\\n> ")
""")


class Session:
    def __init__(self, *options, lines=MOVES, simulator=SIMULATOR):
        self.master, self.slave = os.openpty()
        self.modes = termios.tcgetattr(self.slave)
        self.unread = ""
        self.tool = subprocess.Popen(
            command(lines, simulator, *SHORT_PROMPT, *options),
            stdin=self.slave, stdout=self.slave, stderr=self.slave, start_new_session=True,
            preexec_fn=lambda: fcntl.ioctl(0, termios.TIOCSCTTY, 0),
        )

    def __enter__(self):
        return self

    def __exit__(self, *_):
        self.tool.kill()

    def press(self, keys):
        os.write(self.master, keys.encode())

    def see(self, text):
        while text not in self.unread:
            assert select.select([self.master], [], [], 30)[0], (text, self.unread)
            self.unread += os.read(self.master, 4096).decode()
        self.unread = self.unread.split(text, 1)[1]

    def expect_exit(self, code):
        assert self.tool.wait(30) == code
        assert termios.tcgetattr(self.slave) == self.modes


def test_pause_step_and_go_on():
    with Session() as session:
        session.see("cutting")
        session.press(" ")
        open("go", "w").close()
        session.see("paused before line 2")
        time.sleep(0.5)
        assert ran() == MOVES[:1]
        session.press("n")
        session.see("paused before line 3")
        assert ran() == MOVES[:2]
        session.press(" ")
        session.see("done: 40 lines confirmed")
        session.expect_exit(0)
        assert ran() == MOVES


def test_q_quits_after_the_lines_that_were_stepped():
    with Session("--paused") as session:
        session.see("paused before line 1")
        session.press("nnq")
        session.see("last confirmed line: 2")
        session.expect_exit(3)
        assert ran() == MOVES[:2]


def test_other_keys_reach_nobody_and_control_z_is_off():
    open("go", "w").close()
    with Session("--paused") as session:
        session.see("paused before line 1")
        assert termios.tcgetattr(session.slave)[6][termios.VSUSP] == b"\0"
        session.press("G0X9\r\x1anq")
        session.see("last confirmed line: 1")
        session.expect_exit(3)
        assert ran() == MOVES[:1]


def test_control_c_halts_a_paused_job():
    with Session("--paused") as session:
        session.see("paused before line 1")
        session.press("\x03")
        session.see("halted: interrupted")
        session.expect_exit(-signal.SIGINT)
        assert ran() == []


def test_a_pause_for_each_error():
    lines = ["G21", "G12 X1", "G1 X2", "G12 X3", "M30"]
    with Session("--error", "error", "--on-error", "pause", lines=lines, simulator=REJECTING) as session:
        session.see("checking G12 X1")
        session.press(" ")
        open("pressed", "w").close()
        session.see("error at line 2: error:20")
        session.see("paused before line 3")
        time.sleep(0.5)
        assert ran() == ["G21"]
        session.press("n")
        session.see("paused before line 4")
        session.press(" ")
        session.see("paused before line 5")
        session.press("q")
        for text in ["at line 2: error:20", "at line 4: error:20", ": quit", "last confirmed line: 3"]:
            session.see(text)
        session.expect_exit(5)
        assert ran() == ["G21", "G1 X2"]


def test_pausing_needs_a_keyboard():
    expect(
        paste(MOVES, SIMULATOR, "--error", "error", "--on-error", "pause"), 2,
        "--on-error pause needs a terminal to read keys from",
    )
    expect(paste(MOVES, SIMULATOR, "--paused"), 2, "--paused needs a terminal to read keys from")


run_all(globals())
