"""Simulators for the scripts to paste into. Each logs the lines that it carries out to ./ran."""
import os
import sys
import textwrap

FUSSY = [os.path.join(os.environ["BIN"], "fussy"), "--log", "ran"]

PRELUDE = """
import os, select, signal, sys, termios, threading, time, tty
log = open("ran", "a", buffering=1)
def say(text): os.write(1, text.encode())
def run(line): print(line.rstrip("\\n"), file=log)
def move(seconds):  # What's typed in this time is thrown away.
    time.sleep(seconds)
    termios.tcflush(0, termios.TCIFLUSH)
def chatter(text, interval):
    def loop():
        while True:
            time.sleep(interval)
            say(text)
    threading.Thread(target=loop, daemon=True).start()
"""


def python(source):
    return [sys.executable, "-c", PRELUDE + source]


def block(source, depth):
    """Indents a few lines of Python, so that they can go inside a simulator's own."""
    return textwrap.indent(textwrap.dedent(source), "    " * depth)


def echoed_by_terminal(
    prompt="mill> ", on_line=r'run(line); say("ok\n" + prompt)', start="", at_end="",
):
    """Its terminal collects and echoes each `line`. The last three arguments are Python."""
    return python(rf"""
prompt = {prompt!r}
{block(start, 0)}
say(prompt)
while line := sys.stdin.readline():
    line = line.rstrip("\n")
{block(on_line, 1)}
{block(at_end, 0)}
""")


def echoes_for_itself(
    prompt="mill> ", on_line=r'run(line); say("ok\r\n" + prompt)', start="", at_end="",
    on_key="", on_enter="",
):
    """It reads key by key, does its own echoing, and logs each key that it reads to ./keys.

    All but the first argument are Python. `on_key` sees each `key` of a line, and may change the
    `echo` that's about to be written. `on_enter` comes before Enter is echoed, and `on_line` after.
    The first two can lose their key with `continue`. `at_end` runs however the input ends.
    """
    return python(rf"""
prompt, line = {prompt!r}, ""
keys = open("keys", "wb", buffering=0)
tty.setraw(0)
say(prompt)
{block(start, 0)}
try:
    while key := os.read(0, 1).decode():
        keys.write(key.encode())
        if key == "\x04":
            break
        elif key == "\r":
{block(on_enter, 3)}
            say("\r\n")
{block(on_line, 3)}
            line = ""
        else:
            echo = key
{block(on_key, 3)}
            line += key
            say(echo)
finally:
{block(at_end or "pass", 1)}
""")
