"""Helpers for the scripts that run the built program on real terminals."""
import os
import subprocess

from simulators import *

PROGRAM = os.environ["PROGRAM"]

MOVES = [f"N{n} G1 X{n * 11}.00 Y-{n}.5 F100" for n in range(1, 41)]
FOUR = ["G1 X1", "G1 X2", "G1 X3", "G1 X4"]

MILL_PROMPT = ("--prompt", "mill> ")
SHORT_PROMPT = ("--prompt", "> ")
REPLY = ("--reply", "ok", "--startup", "2s")

WARNING = "warning: with no prompt or reply, a lost line may have gone unseen"
BAD_ECHO = "halted: the echo went wrong or stopped"
NO_CUE = "halted: the simulator's prompt or reply didn't come (see --timeout and --prompt)"
REFUSED = "refused: nothing was typed"


def command(lines, simulator, *options):
    with open("part.nc", "w") as file:
        file.writelines(line + "\n" for line in lines)
    open("ran", "w").close()
    return [PROGRAM, *options, "part.nc", "--", *simulator]


def paste(lines, simulator, *options):
    return subprocess.run(
        command(lines, simulator, *options),
        stdin=subprocess.DEVNULL, capture_output=True, text=True, timeout=100,
    )


def ran():
    with open("ran") as file:
        return file.read().splitlines()


def keys():
    with open("keys", "rb") as file:
        return file.read().decode()


def expect(result, code, *messages):
    """Checks the exit code, and all that the tool said for itself."""
    wanted = "".join(f"patient-paste: {message}\n" for message in messages)
    assert (result.returncode, result.stderr) == (code, wanted), (
        result.returncode, result.stderr, result.stdout[-500:])


def expect_done(result, lines, *warnings):
    expect(result, 0, *warnings, f"done: {len(lines):,} lines confirmed")
    assert ran() == lines, ran()[:5]


def run_all(names):
    for name, test in list(names.items()):
        if name.startswith("test_"):
            print(name, flush=True)
            test()
