import exec { TerminalModes }
import system { FakeStdout }
import ./controls { Machinist }
import ./fakes { FakeMachinist, FakeSimulator, Slip, SlowScreen, key_by_key }
import ./pasting { as_file, run_job }
import ./signs { Cue }

with Stdout = FakeStdout.new(), Machinist = FakeMachinist {}

fn run_file(
  file: Str,
  cue: Cue = :nothing,
  piece_size: typist.PieceSize = 4,
  starts_paused: Bool = false,
  needs_cue: Bool = false,
) -> Outcome {
  run_job(
    file,
    Signs { cue },
    dialect: Dialect { max_line: 12 },
    piece_size: piece_size,
    timeout: 1s,
    startup: 250ms,
    starts_paused: starts_paused,
    goes_without_cue: cue is :nothing and not needs_cue,
  ).outcome
}

test "every line is typed, and an overlong one loses its comment"
    with Simulator = FakeSimulator {} {
  expect run_file("G0 X0 (home)\n\nG1 X1 (first cut)\n") == Outcome { confirmed: 3, ending: :done }
  expect Simulator.entered == ["G0 X0 (home)", "", "G1 X1"]
}

test "nothing is typed if even the last line is bad" with Simulator = FakeSimulator {} {
  outcome = run_file("G0 X0\nG1 X1\n{each("G1 X1.5 Y2.25", "G1\u{4}")}")
  expect outcome.ending is :refused([BadLine { number: 3, .. }])
  expect Simulator.keystrokes.is_empty()
}

test "a line is checked again if the settings change" with Simulator = FakeSimulator {} {
  for _ in 0..3 { Simulator.modes.answer_next(key_by_key()) }
  Simulator.settings.set_character(:erase, '#')
  outcome = run_file("G0 X0\nG1 X#1\n")
  expect outcome.confirmed == 1 and outcome.ending is :unfit(BadLine { number: 2, .. })
  expect Simulator.keystrokes == "G0 X0\r".bytes
}

test "a prompt that's given has to be there first" with Simulator = FakeSimulator {} {
  expect run_file("G0\n", :prompt("> ".bytes))
    == halted(0, Halt { cause: :fault(:no_cue), was_entered: false })
  expect Simulator.keystrokes.is_empty()
}

test "half a message isn't a prompt" with Simulator = FakeSimulator { unheard: "<Idle|".bytes } {
  expect run_file("G1 X10\nY20\n", needs_cue: true).ending == :no_prompt_found
  expect Simulator.keystrokes.is_empty()
}

test "a pause lasts as long as it likes, and the replies are still shown"
    with Simulator = FakeSimulator { status: "[hot]\r\n", status_every: 99 } {
  Machinist.keys = ". {".".repeat(200)}q"
  expect run_file("G0\nG1\nG2\n") == Outcome { confirmed: 1, ending: :quit }
  expect Simulator.keystrokes == "G0\r".bytes
  expect Machinist.messages.size == 1 and Machinist.messages[0].starts_with("paused before line 2:")
  expect Stdout.out.utf8_lossy().count("[hot]") > 20  // That took twice the timeout.
}

test "each N types one line, and Space goes on" with Simulator = FakeSimulator {} {
  Machinist.keys = " .nN..x. ."
  expect run_file("G0\nG1\nG2\nG3\n") == Outcome { confirmed: 4, ending: :done }
  expect Machinist.messages.map(message => message.cut(':').0)
    == ["paused before line 1", "paused before line 3"]
  expect Simulator.entered == ["G0", "G1", "G2", "G3"]
}

test "a pause ends if the simulator does" with Simulator = FakeSimulator {} {
  Machinist.keys = ". "
  expect run_file("M30\n%\n") == halted(1, before_enter(:simulator_ended))
}

table Press | text: Str {
  nothing   | "."
  space     | " "
  step      | "n"
  big_step  | "N"
  other     | "x"
}

type Presses = List<Press> where it.size <= 20

test "whatever keys come before a Q, just the lines that they allow are typed" (
  presses: Presses,
  starts_paused: Bool,
) with Simulator = FakeSimulator {} {
  var is_paused = starts_paused, allowed: Size = 0
  for press in presses {
    if press == :space { is_paused = not is_paused }
    if (is_paused, press) is (false, :nothing) | (true, :step | :big_step) { allowed += 1 }
  }

  Machinist.keys = presses.map(press => press.text).join("") + "Q"
  expect run_file("G0\n".repeat(21), starts_paused: starts_paused)
    == Outcome { confirmed: allowed, ending: :quit }
  expect Simulator.keystrokes == "G0\r".repeat(allowed).bytes
}

table Line | text: Str {
  rapid    | "G0 X100"
  repeated | "X11 Y00"
  spindle  | "S1200"
  formula  | "#<a>=[1]"
  blank    | ""
  emptied  | ";"
}

table Chatter | text: Str {
  silent      | ""
  bracketed   | "[X100 S1]\r\n"
  own_row     | "\r\n<Run|X11>\r\n"
  worded      | "STATUS: 1200\r\n"
}

type Small = Int where 1 <= it <= 5
type Lines = List<Line> where it.size <= 6

data Bench {
  chatter: Chatter,
  every: Small,
  most_per_read: Small,
  has_prompt: Bool,
  collects_lines: Bool,
}

fn fake_for(bench: Bench, slip: (Int, Slip)?) -> FakeSimulator {
  prompt = if bench.has_prompt { "mill> " } else { "" }
  FakeSimulator {
    settings: if bench.collects_lines { TerminalModes {} } else { key_by_key() },
    unheard: concat(["Mill\r\n", prompt]),
    answer: "ok\r\n{prompt}",
    status: bench.chatter.text,
    status_every: bench.every,
    // A message is written all at once. Only the echo dribbles in.
    most_per_read: if bench.chatter == :silent { bench.most_per_read } else { 100 },
    slip,
  }
}

fn file_of(lines: Lines) -> Text { as_file(lines.map(line => copy line.text)) }

test "messages never make a job lose its place" (lines: Lines, bench: Bench, piece_size: Small) {
  with Simulator = fake_for(bench, none) {
    expect run_file(file_of(lines), piece_size: piece_size, needs_cue: bench.has_prompt)
      == Outcome { confirmed: lines.size, ending: :done }
    expect Simulator.entered == lines.map(line => copy line.text)
  }
}

test "a screen that's stopped never makes a job lose its place, whenever that is" (
  lines: Lines,
  bench: Bench,
  at: u8,
) {
  delays = List.filled(Int(at) % 30, 0) + [60_000]
  with Simulator = fake_for(bench, none), Stdout = SlowScreen { delays } {
    expect run_file(file_of(lines), needs_cue: bench.has_prompt)
      == Outcome { confirmed: lines.size, ending: :done }
  }
}

test "nothing is typed unasked where there's no prompt, whatever does the echoing" (
  lines: Lines,
  bench: Bench,
) with Simulator = fake_for(Bench { ..bench, has_prompt: false }, none) {
  expect run_file(file_of(lines), needs_cue: true)
    == Outcome { confirmed: 0, ending: :no_prompt_found }
  expect Simulator.keystrokes.is_empty()
}

test "whatever slips, only right lines are entered, once each, and the report is true" (
  lines: Lines,
  bench: Bench,
  piece_size: Small,
  at: u8,
  slip: Slip,
) {
  file = file_of(lines)
  if file.is_empty() { return }
  slipped = Int(at) % file.size

  // A doubled Enter only adds a blank line, and looks like a blank reply.
  if slip == :doubles and file[slipped] == '\n' { return }

  // Where Linux collects the line, it never loses an Enter or adds a key of its own.
  is_lost_enter = file[slipped] == '\n' and slip is not :freezes | :exits
  if bench.collects_lines and (is_lost_enter or slip == :doubles) { return }

  // Only a read-back can show that echoed text is gone.
  if slip == :flushes and (not bench.collects_lines) { return }
  with Simulator = fake_for(bench, (slipped, slip)) {
    outcome = run_file(file, piece_size: piece_size, needs_cue: bench.has_prompt)
    expect outcome.ending is :halted(_) and outcome.confirmed <= file[..slipped].count("\n")
    expect Simulator.entered == lines[..outcome.confirmed].map(line => copy line.text)
    expect file.replace("\n", "\r").bytes.starts_with(Simulator.keystrokes)
  }
}

test "the end of input is sent once, unless its key is off" with Simulator = FakeSimulator {} {
  key: u8 = each(0, 0x04, '%')
  Simulator.settings.set_character(:eof, key)
  var watcher = Watcher.new()
  see_off(1s, edit watcher)
  expect Simulator.press_end_of_input.calls.map(call => call.args.key)
    == [key].filter(sent => sent != 0)
}
