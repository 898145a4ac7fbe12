#!/usr/bin/env python3
"""Checks what the tool believes about a terminal's settings against Linux itself."""
import re
import select
import termios

from harness import *


def under(settings):
    return ["sh", "-c", f"stty {settings}; printf 'ready\\n'; cat > ran"]


def arrives(settings, byte):
    """Whether a terminal passes this byte on as it is, in the middle of a line."""
    master, slave = os.openpty()
    subprocess.run(f"stty {settings}", shell=True, stdin=slave, check=True)
    line = bytes([ord("1"), byte, ord("2"), ord("\n")])
    os.write(master, line)
    has_line = select.select([slave], [], [], 10)[0]
    received = os.read(slave, 99) if has_line else None
    os.close(master)
    os.close(slave)
    return received == line


def test_just_the_printable_bytes_that_would_not_arrive_are_refused():
    printable = [*range(0x20, 0x7F), *range(0x80, 0xFF)]
    with open("bytes.nc", "wb") as file:
        file.write(b"".join(bytes([byte, ord("\n")]) for byte in printable))
    for settings in ["iuclc", "istrip", "erase '#' kill @ eof % eol '!' werase '~' lnext '&'"]:
        result = subprocess.run(
            [PROGRAM, "--startup", "3s", "bytes.nc", "--", *under(settings)],
            stdin=subprocess.DEVNULL, capture_output=True, text=True, timeout=100,
        )
        refused = [printable[int(n) - 1] for n in re.findall(r"line (\d+):", result.stderr)]
        assert result.returncode == 1, result.stderr
        assert refused == [byte for byte in printable if not arrives(settings, byte)], settings


run_all(globals())
