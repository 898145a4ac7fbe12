# Reviews
These say what was seen at the time. Bugs 2, 3, 6 and 7 have since been fixed, and giving both `--prompt` and `--reply` avoids 1 and 5. README.md gives what's left as limits.

## 2027-01-06, at db9f292
Tried the built program on real terminals:
- 1,560 random jobs into the stand-in, with messages, faults, rejected lines and `--squeeze`. All were right.
- Python, bash, dash, sqlite3, gdb, bc, ed, a simulator behind `script`, and the tool itself.
- Lines that look like prompts, messages and errors; odd encodings and line endings; the 4,088-byte edge; 20,000 lines; and a file that's empty, cut short, linked, piped or replaced during the job.
- Pausing, stepping, quitting and signals.
- Simulators that write slowly, write a message in two parts, or redraw their prompt. These found four of the five bugs.

### Bugs, worst first
Unless it says otherwise, each has `--prompt "mill> "`, and a simulator that shows `mill> ` and answers each line with `ok\nmill> `.

**1. A prompt that's redrawn after a message confirms a line too early, so a move is lost or the wrong line is named.** The file is `G1 X1`, `G1 X2`, `G1 X3`. The simulator leaves the echo to its terminal:

    import os, termios, time
    os.write(1, b"mill> ")
    while line := os.read(0, 4096):
        open("ran", "ab").write(line)
        if b"X1" in line: os.write(1, b"[MSG: busy]\nmill> ")
        time.sleep(0.2)
        termios.tcflush(0, termios.TCIFLUSH)  # drops what was typed during the move
        os.write(1, b"ok\nmill> ")

- Right: all three run, or the job halts (rules 4 to 6). README.md says that messages may have any form here, and that a line which is thrown away goes unseen only under `--no-prompt`.
- Seen: `G1 X2` never ran, with "done: 3 lines confirmed" and exit 0. A simulator that polls for input every 20 ms, and redraws only while it's idle, lost one line of eight in each of four runs.
- With no flush, `--error error`, and `error:20` as the answer to line 1, the report was "error at line 2: error:20" and "last confirmed line: 1". Line 1 was the one rejected, and nothing had run (rules 5 and 15).
- With `--reply ok` in place of `--prompt`, the answer shows as `mill> ok`, and the job halts because the reply "didn't come" (rule 8).
- Without the redrawn prompt, each of these is right.

**2. The end of a message that was under way when a line began passes for its echo, or its reply.** The file is `G21`, `G91 X5`, `M30`. The simulator does its own echoing. It answers line 1 with `\r\nok\r\nmill> STATUS: mode ` in one write, and `G91\r\n` 20 ms later. It then drops three keys.
- Right: a halt, with line 2 not entered (rules 3 and 6). The message is marked and ends its row.
- Seen: ` X5` ran, without its G91, with "done: 3 lines confirmed" and exit 0. `--settle 500ms` makes no difference. One dropped key is enough: after `STATUS: SPINDLE O` and `N\r\n`, `N20 G1 X5` ran as `20 G1 X5`.
- If no key is dropped, the job should finish (rule 8), but it halts with "the echo went wrong or stopped".
- Split as `STATUS: ` and `mode G91\r\n`, the same message gives the right result both times.
- For the reply, give `--reply ok` and `G1 X1` to `G1 X4`. The simulator has no prompt, leaves the echo to its terminal, and flushes its input after each 100 ms move. It answers line 1 with `ok\nSTATUS: coolant `, and `ok\n` 20 ms later. `G1 X3` never ran, with "done: 4 lines confirmed" and exit 0. If the message ends in `on\n`, all four run.

**3. A second block after `;` is cut off as a comment.** Give `--max-line 12`, the stand-in, and the line `G1 X1 Y2;G0 Z#<safe>`.
- Right: it's refused, as `G1 X1 Y2;G0 Z[#<safe>]` is. NOTES.md puts G-code words, GOTO and IF after a `;` in doubt.
- Seen: `G1 X1 Y2` ran without the retract, with "done: 1 line confirmed" and exit 0.
- These were lost in the same way: `;G2 X5 Y5 CR=5`, `;G1 X-SIN[30]`, `;G1 X=SIN(30)`, `;M98 <PART>`, `;N 20 GOTO 5`, and in a lower-case file, `;goto 100` and `;if [#1 gt 5] goto 9`.

**4. If `--prompt` gives the start of a prompt that arrives slowly, an alarm is missed.** Give `--prompt "mill>" --error alarm` and `G1 X1` to `G1 X4`. The simulator leaves the echo to its terminal, and writes a byte every 2 ms, as a serial line would. It answers line 4 with `ok\nmill> ALARM:1\nmill> `.
- Right: "error after line 4: ALARM:1" and exit 5 (rule 12), as with `--prompt "mill> "` or a fast simulator. README.md says that the prompt's start will do.
- Seen: "done: 4 lines confirmed" and exit 0.
- If such a simulator does its own echoing, `--prompt "mill>"` halts a faultless job at line 1, with "the echo went wrong or stopped".

**5. `--reply` halts a faultless job if a prompt follows the reply.** Give `--reply ok` in place of `--prompt`, and three lines. The simulator is Python with `import readline`, looping on `input("mill> ")` and `print("ok")`.
- Right: all three run. Every key was echoed, and there was no message or redraw. README.md recommends `--reply` for a simulator that has a prompt, to catch a lost Enter.
- Seen: "halted: the echo went wrong or stopped" at line 2 or 3, and exit 3, in each of seven runs. Nothing wrong ran.

### Known gaps, for the owner to decide
README.md or NOTES.md allows each of these. All were seen, and end with "done" and exit 0 unless it says otherwise.
- Behind `script`, the terminal's limit isn't seen. With no `--max-line`, a 4,505-byte line was echoed whole and ran as 4,095 bytes. Any other key that's dropped after its echo goes unseen too.
- `--squeeze` breaks a checksum: `N10 G1 X1 Y2*27` is typed as `N10G1X1Y2*27`, whose sum is 59. It also squeezes `M23 /a 1.g`, `M0 Tool: 5`, `M0117 Tool: 5` and `M 117 Tool: 5`.
- An overlong `L12(1,2,3,4,5,6)` runs as `L12`, and a comment takes a closing `~` with it.
- After a lost Enter, a redraw of just the prompt had `G1 X1G1 X2` run as one line. A last line never ran if its redraw took 100 ms, or if the simulator wrote a message and exited. A blank line was lost too.
- Two added bytes on a row of their own had `G1 X1` run as `G1 X001`. A last key that was doubled 50 ms late ran as `G1 X11`, and then the job halted.
- With `--prompt mill`, the reply `milling` passed for the prompt, and the next line was thrown away.
- A simulator that queues its moves is stopped `--timeout` after the last line. One of three had run. The report says that it was stopped.
- A simulator that was killed after reading line 2, and before running it, gave "last confirmed line: 2" and exit 3. Going on from line 3 would skip a move.
- A simulator that ran `G1` without waiting for the rest of its line gave "line 1 was not entered" and exit 3.
- Under `--reply` and `--on-error continue`, an alarm after a lost Enter had two lines run as one. The second was confirmed, and the exit was 5.
- Under `--no-prompt`, a line was thrown away, and two ran as one, each with just the usual warning.

## 2027-01-07, at 3e461dc
The code hasn't changed since the last review, so its bugs are still open, and the numbers here go on from them. Tried the built program on real terminals:
- 1,800 random jobs under `--error` and `--on-error continue`, into simulators with their own echo, or the terminal's by line or by key. They had whole messages, rejected lines, and alarms at random times. All were right.
- Closed and full streams, `nohup`, SIGSTOP, odd option values, pipelines, floods of messages, an editor that redraws at each key, and readline in two locales.
- Prompts of many shapes and ones that change, messages that contain the prompt, and simulators that have a small buffer, ask a question, or leave early. These found all but the last bug.

### Bugs, worst first
The simulator leaves the echo to its terminal, and there are no options, unless it says otherwise.

**6. A line that the simulator reads in two parts is confirmed, though there's a prompt.** The file is `G21`, `N10 G1 X-120.125 Y-35.500 Z-12.25`, `G0 Z5`, `M30`. The simulator is:

    char b[32];
    while (printf("mill> "), fflush(stdout), fgets(b, sizeof b, stdin)) { run(b); puts("ok"); }

- Right: a halt at line 2, which got two answers (rules 1 and 5). README.md advises `--max-line`, but says that "a long line that the simulator takes in two parts" goes unseen only under `--no-prompt`.
- Seen: `N10 G1 X-120.125 Y-35.500 Z-12.` ran, and then `25`, with "done: 4 lines confirmed" and exit 0. It's the same with `--reply ok`.
- If each line takes 100 ms and `25` is answered with `error:1`, then `--error error` gives "error at line 3: error:1" and "last confirmed line: 2". Line 2 was the broken one, and line 3 was sound and ran.

**7. The middle of a message passes for a short prompt, so moves are lost.** The file is `G1 X1` to `G1 X4`. The simulator is:

    import os, termios, time
    os.write(1, b"> ")
    while line := os.read(0, 4096):
        open("ran", "ab").write(line)
        os.write(1, b"[MSG: X0 -> ")
        time.sleep(0.1)
        termios.tcflush(0, termios.TCIFLUSH)  # drops what was typed during the move
        os.write(1, b"X1]\nok\n> ")

- Right: all four run, or the job halts (rules 4 to 6). The whole prompt was guessed, and the message is marked, ends its row and doesn't begin like the prompt. No prompt is redrawn, as it is in bug 1.
- Seen: only `G1 X1` and `G1 X3` ran, with "done: 4 lines confirmed" and exit 0. With `to` in place of `->`, all four run.
- It's the same if the whole message comes before the move at a byte every 2 ms, as on a serial line. At that speed, even `[MSG: moving]` passes for the prompt `: `.
- A question passes too. With `G21`, `T2 M6`, `G43 H2`, `G1 Z-1`, the simulator answers M6 with `Change the tool and press Enter> `. It took `G43 H2` as the answer, so the plunge ran without the tool's offset, with "done" and exit 0.

**8. A line that the simulator never read is confirmed when it exits.** Give `--reply ok` and `G1 X1`, `M2`, `G0 Z5`. The simulator answers each line with `ok\n`, and reads nothing after M2. It takes 200 ms to tidy up, restores its terminal with `tcsetattr(0, TCSAFLUSH, …)`, and exits with 0.
- Right: a halt, with "last confirmed line: 2" (rule 5), which is what happens without the `tcsetattr`. NOTES.md waives the reply only for a simulator that exits "after reading a line".
- Seen: `G0 Z5` never ran and had no reply, with "done: 3 lines confirmed" and exit 0. With a fourth line, the job halts with "last confirmed line: 3".
- It's the same with a prompt in place of `--reply`, and behind `script` with no `tcsetattr` at all.

**9. If `--prompt` gives part of the prompt, an alarm straight after the prompt can be missed at any speed.** Give `--prompt "> " --error alarm` and `G20`, `G1 X2`, `G1 X3`. The prompt is `mm> `, and becomes `inch> ` after G20. Line 2 is answered with `ok\ninch> ALARM:1\ninch> `, in one write.
- Right: "error after line 2: ALARM:1", line 3 not entered, and exit 5 (rules 12 and 13), which is what happens with G21. README.md says that the prompt's start or end will do.
- Seen: line 3 ran after the alarm, with "done: 3 lines confirmed" and exit 0.
- It's also missed with `--prompt mill`, if the prompt is always `mill [1]> `, or changes from `mill idle> ` to `mill run> `.

**10. A prompt isn't recognized, and a faultless job halts.** The file is `G1 X1` to `G1 X4`. Each of these ends with "the simulator's prompt or reply didn't come" and exit 3, and nothing wrong runs. All four lines should run.
- The prompt counts lines as `N%3d> `, and goes from 9 to 10. Or it shows a position as `X%+.3f> `, and goes from `+0.000` to `-1.000`. README.md says that numbers in it may change.
- The prompt is `[mill]$ ` with `--prompt "$ "`, or `<mill> ` with `--prompt "> "`. README.md says that its end will do.
- The prompt is `mill> `, and each answer is `ok\n<Idle|X1>mill> `. Or it's `ok\n\e7\e[1;60H[X1 Y0]\e8mill> `, which draws a readout in the screen's corner. README.md says that messages may have any form where the terminal echoes (rule 8).

**11. `--squeeze` refuses a line for a comment that it doesn't have.** Give `--squeeze --max-line 30`, the stand-in, and `IF [#101 GT 5000] THEN #3000 = 1`.
- Right: `IF[#101GT5000]THEN#3000=1` runs, as the ticket says. The line has no comment, and none of README.md's doubts about blanks. With `#2000` it's squeezed.
- Seen: "line 1: it's 32 bytes long, the limit is 30, and cutting it might change its meaning", and exit 1. `G1 X#30001 Y-35.500 Z-1.250 F600` is refused in the same way.

### Known gaps, for the owner to decide
All were seen.
- Under `--reply ok`, a simulator that answers each block of `G1 X1;G1 X2` puts the tool a line ahead. The rejected line 2 was "last confirmed", and its error was "at line 3".
- Stopping a relay, such as a telnet client, ends the input of the simulator beyond it. One that runs an unfinished last line ran `G1 Z-1.`, after "line 2 was not entered".
- Bytes above 0x7f are editing keys to readline under `LC_ALL=C`. The `£` in `G1 X1 (£5)` had `#G1 X1 (` entered, and the job halted with "line 1 was not entered".
- A helper that the simulator left running to save its work was killed, with "done", exit 0, and a warning in the runtime's words ("Exec: a child started with group: :tree exited").
- F2 quits the job, since a terminal sends it as `ESC O Q`.
