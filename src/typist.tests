import sim
import system { FakeStdout }
import ./fakes { FakeSimulator, ScriptedSimulator, Slip, SlowScreen, gap, key_by_key }
import ./signs { Cue }

with Stdout = FakeStdout.new()

fn send(line: [u8], cue: Cue = :nothing, piece_size: PieceSize = 4, settle: Duration = 5ms) {
  var typist = Typist.new(Pace { piece_size, timeout: 1s, settle }, Signs { cue })
  var watcher = Watcher.new()
  fate = typist.send(line, Simulator.modes() else panic("the fake has modes"), edit watcher)
  expect fate == :confirmed
}

test "a line is typed in pieces, and the replies are shown" with Simulator = FakeSimulator {} {
  send("G1 X10.5 Y2")
  expect Simulator.type_text.calls.map(call => call.args.text.utf8_lossy())
    == ["G1 X", "10.5", " Y2"]
  expect Simulator.entered == ["G1 X10.5 Y2"]
  expect Stdout.out.utf8_lossy() == "G1 X10.5 Y2\nok\n"
}

table Letter  | text: Str {
  one_byte    | "X"
  two_bytes   | "Ø"
  three_bytes | "⌀"
  four_bytes  | "𠮷"
}

test "a piece has whole characters, and is too big only if it has just one" (letters: List<Letter>)
    with Simulator = FakeSimulator {} {
  piece_size = each(1, 2, 3, 4, 5)
  send(letters.map(letter => letter.text).join(""), piece_size: piece_size)
  for call in Simulator.type_text.calls {
    expect call.args.text.utf8() is some(piece)
      and (piece.size <= piece_size or piece.char_count() == 1)
  }
}

test "text that isn't UTF-8 is typed by the byte" with Simulator = FakeSimulator {} {
  send([0xd8, '6', '4', '5', 0xb0, 0xb0, 0xc3], piece_size: 1)
  expect Simulator.type_text.calls.size == 7
}

test "typing stops at a bad echo, however much else the simulator says"
    with Simulator = FakeSimulator {
      status: "<X:10.5>\r\n",
      slip: (5, each(Slip.drops, :garbles, :doubles, :freezes)),
    } {
  expect send("G1 X10.5 Y2") fails Halt { cause: :fault(:bad_echo), was_entered: false }
  expect Simulator.keystrokes == "G1 X10.5".bytes
}

test "endless messages on a slow screen don't put off a halt"
    with Simulator = FakeSimulator {
      unheard: "[hot]\r\n".repeat(1000).into_bytes(),
      most_per_read: 7,
      is_frozen: true,
    },
      Stdout = SlowScreen { delays: List.filled(1000, 500) } {
  expect send("M5") fails Halt { cause: :fault(:bad_echo), was_entered: false }
  expect Simulator.listen.calls.size < 10
}

test "a dropped Enter isn't pressed again"
    with Simulator = FakeSimulator { status: "\r\n[hot]\r\n", slip: (2, :drops) } {
  expect send("M5") fails Halt { cause: :fault(:no_enter_echo), was_entered: true }
  expect Simulator.keystrokes == "M5\r".bytes
}

test "a line isn't confirmed until the prompt is back" with Simulator = FakeSimulator {} {
  expect send("M5", :prompt("> ".bytes)) fails Halt { cause: :fault(:no_cue), was_entered: true }
  Simulator.answer = "ok\r\n> "
  expect send("M5", :prompt("> ".bytes)) succeeds
}

test "a line isn't confirmed until it has been read"
    with Simulator = FakeSimulator { slip: (2, :freezes) } {
  expect send("M5") fails Halt { cause: :fault(:not_read), was_entered: true }
}

test "a piece that the terminal has echoed still has to be read" with Simulator = FakeSimulator {} {
  Simulator.settings.set([:echo], true)
  Simulator.is_frozen = true
  Simulator.unheard = "G1 X".bytes
  expect send("G1 X10") fails Halt { cause: :fault(:not_read), was_entered: false }
  expect Simulator.keystrokes == "G1 X".bytes
}

test "the simulator may leave after a line, without a prompt" with Simulator = FakeSimulator {} {
  expect send("M30", :prompt("> ".bytes)) succeeds
  expect send("%") fails Halt { cause: :trouble(:simulator_ended), was_entered: false }
}

test "a line isn't entered if the settings change under it" with Simulator = FakeSimulator {} {
  Simulator.modes.answer_next(key_by_key())
  Simulator.settings.set_character(:erase, '5')
  expect send("M5") fails Halt { cause: :fault(:settings_changed), was_entered: false }
}

test "nothing is typed where there can be no echo" with Simulator = FakeSimulator {} {
  Simulator.settings.set([:icanon], true)
  expect send("M5") fails Halt { cause: :fault(:echo_is_off), was_entered: false }
  expect Simulator.keystrokes.is_empty()
}

test "a terminal that collects lines is asked to read them back, out of sight"
    with Simulator = FakeSimulator { settings: TerminalModes {}, most_per_read: each(1, 100) } {
  Simulator.answer = "> "
  send("G1 X10", :prompt("> ".bytes))
  expect Simulator.press_reprint.calls.size == 1 and Simulator.entered == ["G1 X10"]
  expect Stdout.out.utf8_lossy() == "G1 X10\n> "
}

test "a read-back catches what a message has covered up"
    with Simulator = FakeSimulator {
      settings: TerminalModes {},
      status: "10 ",
      slip: (4, each(Slip.drops, :doubles, :flushes)),
    } {
  expect send("G1 X10") fails Halt { cause: :fault(:bad_echo), was_entered: false }
}

test "a last digit that's doubled just after its echo keeps the line from being entered"
    with Simulator = FakeSimulator { slip: (5, :doubles), most_per_read: 1 } {
  expect send("G1 X10") fails Halt { cause: :fault(:bad_echo), was_entered: false }
}

test "a doubled last digit whose second echo is 3 ms late keeps the line from being entered" {
  sim.set_max_delay(0ms)  // Waking late would hide an Enter that's too soon.
  responses: List<Text> = ["G", "1", " ", "X", "1", "0{gap(3)}0", "\r\nok\r\n"]
  with Simulator = ScriptedSimulator { responses } {
    expect send("G1 X10") fails Halt { cause: :fault(:bad_echo), was_entered: false }
    expect Simulator.keystrokes == "G1 X10".bytes
  }
}

// Returns how long a line takes to send, if this follows the echo of its last key.
fn time_to_send(after_echo: Str, settle: Duration) -> Duration {
  sim.set_max_delay(0ms)
  with Simulator = ScriptedSimulator { responses: ["M", "5{after_echo}", "\r\nok\r\n"] } {
    start = Clock.monotonic()
    send("M5", :reply("ok".bytes), settle: settle)
    Clock.monotonic() - start
  }
}

test "a line takes its settling time and one more look, even if the timeout is shorter" {
  settle = each(0s, 5ms, 3s)
  expect time_to_send("", settle) == settle + 1ms
}

test "messages don't extend the settling time" {
  expect 510ms <= time_to_send("{gap(20)}<Idle>\r\n".repeat(25), 510ms) <= 511ms
}

test "a message that's unfinished after the settling time has the timeout to end its row" {
  expect time_to_send("{gap(400)}<Id{gap(1050)}le>\r\n", 500ms) >= 1450ms
  expect time_to_send("{gap(400)}<Id{gap(1150)}le>\r\n", 500ms) fails Halt {
    cause: :fault(:bad_echo),
    was_entered: false,
  }
}

test "neither a blank line nor one that can be read back waits to settle"
    with Simulator = FakeSimulator {} {
  start = Clock.monotonic()
  send("", settle: 1m)
  Simulator.settings = TerminalModes {}
  send("M5", settle: 1m)
  expect Clock.monotonic() - start < 1m
}

test "an interruption doesn't wait for the line to settle" with Simulator = FakeSimulator {} {
  Simulator.listen.answer_next(:output("M5".bytes))
  Simulator.listen.answer_next(:canceled)
  expect send("M5", settle: 1m) fails Halt { cause: :trouble(:interrupted), was_entered: false }
  expect Simulator.listen.calls.size == 2
}

// README.md gives this limit. The rest of the message comes after the settling time.
test "a message that stops just where it looks like a dropped key doesn't confirm the line" {
  sim.set_max_delay(0ms)
  (line, last_key) = each(("M3 S", "S{gap(20)}TATUS\r\n"), ("X1 0", "\r\n0{gap(20)}% done\r\n"))
  responses: List<Text> = [line[..1], line[1..2], " ", last_key, "\r\nok\r\n"]
  with Simulator = ScriptedSimulator { responses } {
    expect send(line, each(:nothing, :reply("ok".bytes))) fails Halt {
      cause: :fault(:no_enter_echo),
      was_entered: true,
    }
  }
}

test "a reply in the middle of a line halts it, since the simulator has taken the first part" {
  responses: List<Text> = ["G", "1", " ", "Z\r\nok\r\n", "-", "5", "\r\nok\r\n"]
  with Simulator = ScriptedSimulator { responses } {
    expect send("G1 Z-5", :reply("ok".bytes)) fails Halt {
      cause: :fault(:answered_early),
      was_entered: false,
    }

    expect Simulator.keystrokes == "G1 Z".bytes
  }
}

test "nothing is typed where no key would end the line" with Simulator = FakeSimulator {} {
  Simulator.settings.set_character(:kill, '\n')
  Simulator.settings.set([:icrnl], true)
  expect send("M5") fails Halt { cause: :fault(:no_way_to_enter), was_entered: false }
  expect Simulator.keystrokes.is_empty()
}

const terminal_failed: Cause = :trouble(:terminal_failed)

test "a write that fails isn't tried again, since part of it may have gone"
    with Simulator = FakeSimulator {} {
  Simulator.type_text.answer_next(false)
  expect send("G1 X10") fails Halt { cause: terminal_failed, was_entered: false }
  expect Simulator.type_text.calls.size == 1 and Simulator.press_enter never called
}

test "a line isn't entered if it can't be read back"
    with Simulator = FakeSimulator { settings: TerminalModes {} } {
  Simulator.press_reprint.answer_next(false)
  expect send("M5") fails Halt { cause: terminal_failed, was_entered: false }
}

test "an Enter that couldn't be written may still have gone" with Simulator = FakeSimulator {} {
  Simulator.press_enter.answer_next(false)
  expect send("M5") fails Halt { cause: terminal_failed, was_entered: true }
}

test "an interruption or a broken terminal halts the line, before or after Enter"
    with Simulator = FakeSimulator {} {
  was_entered = each(false, true)
  if was_entered {
    Simulator.listen.answer_next(:output("M5".bytes))
    Simulator.listen.answer_next(:quiet)
  }

  is_interrupted = each(false, true)
  Simulator.listen.answer_next(if is_interrupted { :canceled } else { :malformed })
  cause: Cause = if is_interrupted { :trouble(:interrupted) } else { terminal_failed }
  expect send("M5", settle: 0s) fails Halt { cause, was_entered }
  expect Simulator.entered.size == if was_entered { 1 } else { 0 }
}
