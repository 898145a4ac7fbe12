// Whole jobs in which a line's echo goes wrong as it settles. typist.tests times that wait.
import sim
import system { FakeStdout }
import ./controls { Machinist }
import ./fakes { FakeMachinist, ScriptedSimulator, gap }
import ./signs { Signs }
import ./simulator { Simulator }
import ./turns as made_up { Delay, Given, Line, Message, Stray, Turns, lines_of, paste, prompt }
import ./typist { Halt }

with Stdout = FakeStdout.new(), Machinist = FakeMachinist {}

// How an echo that looked whole turns out to be wrong.
type Spoiler = added_key | key_before_message | key_after_message | key_in_redraw | was_a_message

fn Spoiler.text(self, line: Str) -> Text {
  match self {
    :added_key => "0"
    :key_before_message => "0<Idle>\r\n"
    :key_after_message => "\r\n<Idle>\r\n0\r\n<Idle>\r\n"
    :key_in_redraw => "\r\n<Idle>\r\n{prompt}{line}0"
    :was_a_message => " errors\r\n"
  }
}

test "a line whose echo goes wrong within the settling time is never entered" (
  turns: Turns,
  line: Line,
  spoiler: Spoiler,
  settle_ms: u8,
  lateness: u8,
  given: Given,
) {
  if line == :blank { return }
  sim.set_max_delay(0ms)
  earlier = turns.flat_map(turn => turn.taken(prompt))
  var echoes = line.text.char_list().map(key => "{key}")
  echoes[line.text.size - 1] += gap(Int(lateness) % (Int(settle_ms) + 1)) + spoiler.text(line.text)
  with Simulator = ScriptedSimulator { unheard: prompt.bytes, responses: earlier + echoes } {
    settle = Duration.from_ms(settle_ms)
    outcome = paste(lines_of(turns) + [copy line.text], given.signs(), settle: settle)
    expect outcome.confirmed == turns.size and Simulator.press_enter.calls.size == turns.size
    expect outcome.ending == :halted(Halt { cause: :fault(:bad_echo), was_entered: false })
  }
}

// Where the echo of a line's last key is, when another is added to it.
type LastRow = first_row | after_message | in_redraw

test "a key that was added in time is never excused, wherever a redraw then stalls" (
  line: Line,
  last_row: LastRow,
  added: Stray,
  lateness: Delay,
  messages: [Message; 2],
  stalls_at: u8,
  given: Given?,
) {
  if line == :blank or added == :dropped { return }
  sim.set_max_delay(0ms)
  shown = if given is none { "" } else { prompt }
  before = line.text[..line.text.size - 1]
  start = match last_row {
    :first_row => ""
    :after_message => "<Idle>\r\n"
    :in_redraw => "\r\n<Idle>\r\n{shown}{before}"
  }

  // With no prompt, a row that repeats the line is a message. README.md gives that limit.
  if given is none and last_row == :in_redraw { return }

  held = line.text + added.text
  end = messages.map(message => Message { ..message, redraws: false }.text("")).join("")
  redraw = held.first_bytes(held.size - Int(stalls_at) % 3)
  var echoes = line.text.char_list().map(key => "{key}")
  echoes[before.size] = start
    + echoes[before.size]
    + gap(lateness.ms)
    + added.text
    + "{end}{shown}{redraw}{gap(500)}{held[redraw.size..]}"
  with Simulator = ScriptedSimulator { unheard: shown.bytes, responses: echoes } {
    signs = given?.signs() else Signs { cue: :reply("ok".bytes) }
    outcome = paste([copy line.text], signs, settle: 60ms)
    expect outcome.ending == :halted(Halt { cause: :fault(:bad_echo), was_entered: false })
  }
}
