# Notes

## Open questions
None.

## Rules that must always hold
README.md says what counts as a prompt, a message and an error. "Within the limits" means within those that it lists.

1. What arrives means what my file says. Apart from tabs, a line is changed only if it's too long. It then loses only its comments, and its blanks if that isn't enough and I gave `--squeeze`. A line that isn't blank in my file never arrives blank.
2. No line that's typed is over the limit. If a line won't fit, or has a character that the terminal would act on, I'm told its number and nothing at all is typed.
3. Nothing is typed into a simulator that has no prompt or reply, unless I've said `--no-prompt`.
4. Within the limits, a line is entered only after all of it has been echoed correctly. Where the terminal can't reprint, its echo also has to stay right for the settling time.
5. No move is ever typed twice, skipped or typed out of order, even when the job goes on after an error. The limits say when the simulator may still lose one unseen.
6. When the echo goes wrong or stops, typing stops, and the line that I'm told was the last confirmed really was.
7. Within the limits, a line is confirmed only if it reached the simulator as a line of its own, and never by another line's reply. It's never confirmed if an error came between its Enter and its prompt or reply, or if it's answered twice before the next Enter.
8. Within the limits, no status message passes for the echo or makes the tool lose its place, and no part of a marked message passes for the prompt or the reply. An error never stands in for a prompt. With both `--prompt` and `--reply`, a redrawn prompt never confirms a line.
9. Status messages never stop a job in which every key arrived, apart from the halts that README.md gives.
10. If the simulator reported an error, I'm told a line number, and the job is never called done. Under `--on-error halt`, no key is pressed once an error has been heard. The limits say when one may be missed.
11. A pause falls between lines, whether I asked for it or an error did under `--on-error pause`, and nothing is typed until I go on.

## Other rules
- The keyboard is never handed over to the simulator, so that nobody can press Enter on half a line.
- A special key is refused even while the terminal's flag for it is off, since a simulator that edits its own lines may still obey it.
- A byte that the terminal would change is refused: any above 0x7f under `istrip`, and under `iuclc` any capital of Latin-1, which begins many a character of UTF-8.
- U+0080 to U+009F are refused only in UTF-8. A byte from 0x80 to 0x9f by itself is typed, since it's punctuation in Windows' encodings.
- Enter is CR, or else LF. If neither would just end the line, the job halts before the line is typed.
- The reprint and end-of-input keys aren't pressed if they're CR or LF, would be changed, or are another special key too.
- A comment is checked for unsafe characters even if it's about to be dropped.
- A CR with no LF after it is refused, even at the end of the file.
- An overlong line of only blanks is entered empty.
- With `--squeeze`:
  - A line whose only blanks are trailing ones has nothing to squeeze.
  - A line that wouldn't fit even when squeezed is refused for that, whether or not a blank is in doubt.
  - If the terminal's limit comes into force during the job, later lines are squeezed to fit it, where the job would otherwise halt.
- An unfinished row is half of a marked message, and so isn't guessed to be the prompt, if it opens with a single `[` or `<` that it doesn't close, or if it begins like `status` or a `--status` text and doesn't end in `>`. Such a prompt needs `--prompt`.
- Even an empty file needs a prompt, `--reply` or `--no-prompt`.
- The simulator gets `TERM=dumb`, and a terminal that's 80 columns wider than the longest line, so that it has no reason to redraw or wrap.
- Each line is checked again just before it's typed. If the simulator has changed its settings so that the line is now unsafe, the job halts there.
- A simulator that has its terminal collect lines, but turns the echo off, isn't typed into.
- Keys are read only if standard input is a terminal, and Ctrl-Z is off while the job runs.
- Escape sequences are removed from the simulator's replies before they're shown, and other control characters are shown as U+FFFD.
- If the replies can't be shown, as after `| head`, the job halts.
- Where the simulator does the echoing:
  - With a prompt, a row of one character ahead of a line's echo, or in place of a blank line's Enter, is a stray key and halts the job.
  - Without `--reply`, a prompt that comes with no line break since Enter, or after text ahead of that break, also waits 50 ms for a redraw. Further messages don't extend the 50 ms, and `--timeout` doesn't cut it short.
  - A message's own line break counts as seen wherever it comes in the job, even in the greeting or a pause.
  - Under `--no-prompt`, a row of one character after Enter and a message is taken for a stray key.
- With both `--prompt` and `--reply`, the prompt may end the reply's own row, as in `ok mill> `.
- A simulator that exits after reading a line confirms it without another prompt or reply, unless the last that it showed was a redraw of that line.
- An unfinished marked message, such as a readout after the prompt, holds up only the first line at which it's seen. It's known again whatever its numbers are. Under `--no-prompt`, a terminal that can reprint waits for no message.
- Where no prompt is waited for, an error or a second reply may still follow whatever prompt was showing after `--startup`.
- A second answer, or an error under `--on-error halt`, halts a paused job at once.
- A second answer:
  - For the last line, or one before a Q, it counts until the simulator exits or is stopped.
  - Without `--reply`, a line's answer is the last unmarked row ahead of its prompt.
  - If the simulator may have read keys of the next line, the report adds that it may have been answering those.
- A status message doesn't extend a timeout. A pause has none. If the screen is stopped for a second or more, as by Ctrl-S, that time isn't counted.
- With `--error`:
  - An unfinished row that is an error, or may become one, holds up the next key until it ends, the simulator is silent for a second, or `--timeout` runs out. The error's text is what has come by then.
  - A prompt that begins with an `--error` text is an error. A reply that's the start of one counts only once its row shows that it isn't.
  - A row that just repeats the last line entered, as `cat` does, is an echo.
  - Under `halt`, the end of input is a key too, so after an error the simulator is stopped without it.
  - Under `pause`, a Q counts even before the pause is shown. An error in a pause shows that pause again, unless the report wouldn't list it. Outside a pause, even one that wouldn't be listed pauses the job.
  - A simulator that exits after an error at the last line, or fails after the last line, has still "finished with errors".
  - The errors come after the `--no-prompt` warning, and before the rest of the report.
