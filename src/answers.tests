// Whole jobs in which the simulator's other output looks like its echo or its answer.
import sim
import system { FakeStdout }
import ./controls { Machinist }
import ./fakes { BusySimulator, Echoer, FakeMachinist, ScriptedSimulator, gap, move_ends }
import ./job { Outcome }
import ./pasting { as_file, run_job }
import ./signs { Cue, Signs }
import ./simulator { Simulator }
import ./typist { Halt }

with Stdout = FakeStdout.new(), Machinist = FakeMachinist {}

// Two of these begin with letters that STATUS has too.
const moves: List<Text> = ["S1200", "T2 M6", "G1 X3"]

fn paste(cue: Cue, lines: [Text] = moves) -> Outcome {
  sim.set_max_delay(0ms)
  run_job(as_file(lines), Signs { cue, status_openers: ["POS"] }).outcome
}

const all_confirmed = Outcome { confirmed: 3, ending: :done }

fn answering(echoer: Echoer, greeting: Str, answer: Str) -> BusySimulator {
  BusySimulator { echoer, unheard: greeting.bytes, answers: List.filled(moves.size, copy answer) }
}

table Marker | start: Str | end: Str {
  bracketed  | "[MSG: "   | "]"
  angled     | "<Run|"    | ">"
  worded     | "STATUS: " | ""
  given      | "POS "     | ""
  tagged     | "[INFO] "  | ""
}

fn Marker.around(self, text: Str) -> Text { "{@start}{text}{@end}" }

// Returns the text with a stall somewhere after its first byte.
fn stalled(text: Str, place: u8) -> Text {
  at = 1 + Int(place) % text.size
  "{text[..at]}{gap(20)}{text[at..]}"
}

table Prompt | text: Str {
  angle      | "> "
  bare_angle | ">"
  colon      | ": "
  named      | "mill> "
}

test "no part of a marked message passes for the prompt, wherever it stalls" (
  echoer: Echoer,
  prompt: Prompt,
  is_given: Bool,
  marker: Marker,
  follows_text: Bool,
  place: u8,
) {
  // After other text, a message ends at its closing bracket. README.md gives that limit.
  start = if follows_text and (not is_given or marker is not :tagged | :angled) {
    "busy "
  } else {
    ""
  }

  message = stalled(marker.around("X0 -{prompt.text}X1"), place)
  answer = "{start}{message}\r\n{gap(80)}{move_ends}ok\r\n{prompt.text}"
  with Simulator = answering(echoer, prompt.text, answer) {
    expect paste(if is_given { :prompt(prompt.text.bytes) } else { :nothing }) == all_confirmed
    expect Simulator.entered == moves
  }
}

test "a guessed prompt counts only at the start of a row" (echoer: Echoer, prompt: Prompt) {
  with Simulator = answering(echoer, prompt.text, "{each("Press Enter", " ")}{prompt.text}") {
    outcome = paste(:nothing)
    expect outcome.confirmed == 0 and outcome.ending is :halted(halt) and halt.was_entered
    expect Simulator.line.is_empty() and Simulator.entered == moves[..1]
  }
}

test "a message that's marked by --status may begin like the prompt or reply" (
  echoer: Echoer,
  has_prompt: Bool,
  place: u8,
) {
  answer = "{stalled("POS 1", place)}\r\n{gap(80)}{move_ends}P> "
  with Simulator = answering(echoer, "P> ", if has_prompt { answer } else { "{answer}\r\n" }) {
    expect paste(if has_prompt { :prompt("P".bytes) } else { :reply("P".bytes) }) == all_confirmed
    expect Simulator.entered == moves
  }
}

// What a job is confirmed by, and what the simulator shows.
table Setup     | prompt: Str | sign: Str {
  guessed       | "mill> "    | "mill> "
  prompted      | "mill> "    | "mill> "
  replying      | ""          | "ok"
  despite_shown | "mill> "    | "ok"
  both          | "mill> "    | "ok"
}

fn Setup.cue(self) -> Cue {
  match self {
    :guessed => :nothing
    :prompted => :prompt(@prompt.bytes)
    :replying | :despite_shown => :reply("ok".bytes)
    :both => :both(@prompt.bytes, "ok".bytes)
  }
}

fn Setup.answer(self) -> Text { "{gap(80)}{move_ends}ok\r\n{@prompt}" }

test "the end of a message that's under way between lines never passes for the next one's answer" (
  echoer: Echoer,
  setup: Setup,
  marker: Marker,
  place: u8,
) {
  message = stalled(marker.around("coolant {setup.sign}"), place)
  with Simulator = answering(echoer, setup.prompt, "{setup.answer()}{message}\r\n") {
    expect paste(setup.cue()) == all_confirmed and Simulator.entered == moves
  }
}

test "a message that begins amid the terminal's echo never passes for the line's answer" (
  setup: Setup,
  marker: Marker,
  place: u8,
  write: u8,
) {
  // Each line has two pieces, a reprint and Enter.
  at = Int(write) % 8

  // At Enter itself, a message ends at its closing bracket. README.md gives that limit.
  if at % 4 == 3 and marker == :tagged { return }
  message = "{marker.start}coolant {gap(1 + Int(place) % 50)}{setup.sign}{marker.end}\r\n"
  with Simulator = answering(:terminal_by_line, setup.prompt, setup.answer()) {
    Simulator.remark = (at, message)
    expect paste(setup.cue()) == all_confirmed and Simulator.entered == moves
  }
}

test "the end of a message never stands in for keys that were dropped" (
  setup: Setup,
  marker: Marker,
  place: u8,
  dropped: u8,
) {
  line = "G91 X5"
  count = 1 + Int(dropped) % 4
  message = stalled(marker.around("mode {line[..count]}"), place)
  responses = ["M", "\r\nok\r\n{setup.prompt}{message}\r\n"].map(text => copy text)
    + List.filled(count, "")
    + line[count..].char_list().map(key => "{key}")
  with Simulator = ScriptedSimulator { unheard: setup.prompt.bytes, responses } {
    expect paste(setup.cue(), ["M", line]) == Outcome {
      confirmed: 1,
      ending: :halted(Halt { cause: :fault(:bad_echo), was_entered: false }),
    }
  }
}

// Returns how long the job takes, if this follows each answer.
fn time_with(echoer: Echoer, setup: Setup, after_answer: Str) -> Duration {
  with Simulator = answering(echoer, setup.prompt, "ok\r\n{setup.prompt}{after_answer}") {
    start = Clock.monotonic()
    expect paste(setup.cue()) == all_confirmed
    Clock.monotonic() - start
  }
}

test "a message may keep stalling for less than a second" (echoer: Echoer, setup: Setup) {
  message = "STATUS: {gap(900)}coolant {gap(900)}{setup.sign}\r\n"
  expect 3600ms < time_with(echoer, setup, message) < 3700ms
}

test "a readout that never ends its row holds up just one line" (echoer: Echoer, setup: Setup) {
  expect 1s < time_with(echoer, setup, each("STATUS: idle ", "[12] ")) < 1100ms
}

test "a readout that's closed holds up no line that can be read back" (setup: Setup) {
  expect time_with(:terminal_by_line, setup, "<Idle>") < 100ms
}

// What a busy simulator may write, with a redrawn prompt after it.
table Aside | text: Str {
  nothing   | ""
  marked    | "[MSG: ok]\r\n"
  unmarked  | "Spindle at speed\r\n"
  own_row   | "\r\n<Run>\r\n"
}

type Redraws = List<(Aside, u8)> where it.size <= 3

fn text_of(redraws: Redraws) -> Text {
  redraws.map(((aside, ms)) => "{aside.text}\r\nmill> {gap(ms)}").join("")
}

test "with a prompt and a reply, a line waits for both, whatever is redrawn" (
  echoer: Echoer,
  redraws: Redraws,
  has_own_row: Bool,
  after_reply: Aside,
  ms_to_prompt: u8,
) {
  reply = if has_own_row { "\r\nok" } else { "ok" }
  end = if after_reply == :nothing and ms_to_prompt > 127 { " " } else { "\r\n{after_reply.text}" }
  answer = "{text_of(redraws)}{reply}{end}{gap(ms_to_prompt)}{move_ends}mill> "
  with Simulator = answering(echoer, "Mill\r\nmill> ", answer) {
    expect paste(Setup.both.cue()) == all_confirmed and Simulator.entered == moves
  }
}

test "with a prompt and a reply, no redraw confirms a line whose reply doesn't come" (
  echoer: Echoer,
  redraws: Redraws,
) {
  with Simulator = answering(echoer, "mill> ", text_of(redraws)) {
    expect paste(Setup.both.cue()) == Outcome { confirmed: 0, ending: :halted(no_cue) }
  }
}

const no_cue = Halt { cause: :fault(:no_cue), was_entered: true }

test "a redraw of a line that begins like the reply doesn't confirm it" {
  with Simulator = answering(:itself, "mill> ", "<Idle>\r\nmill> okay\r\n<Idle>\r\nmill> ") {
    expect paste(Setup.both.cue(), ["okay"]) == Outcome { confirmed: 0, ending: :halted(no_cue) }
  }
}

test "redraws of a prompt that begins like the reply don't confirm a line" (echoer: Echoer) {
  with Simulator = answering(echoer, "ok> ", "<Idle>\r\nok> ".repeat(2)) {
    expect paste(:both("ok> ".bytes, "ok".bytes))
      == Outcome { confirmed: 0, ending: :halted(no_cue) }
  }
}

test "with a prompt and a reply, the first line waits for the prompt" (echoer: Echoer) {
  with Simulator = answering(echoer, "ok\r\n", Setup.both.answer()) {
    expect paste(Setup.both.cue()).ending == :halted(Halt { ..no_cue, was_entered: false })
    expect Simulator.write_count == 0
  }
}

// Whether line 2 is reported as entered and unconfirmed, and was the last to be entered.
fn is_halted_at_line_2(outcome: Outcome, entered: [Text]) -> Bool {
  outcome.confirmed == 1
    and outcome.sent() == 1
    and outcome.ending is :answered_twice(_)
    and entered == moves[..2]
}

test "a line that's answered twice before the next Enter is never confirmed" (
  echoer: Echoer,
  setup: Setup,
  is_last: Bool,
  ahead_of_prompt: Aside,
  between: Aside,
  write: u8?,
) {
  // Without a reply, an unmarked row here would be the answer itself.
  if ahead_of_prompt == :unmarked and setup is :guessed | :prompted { return }
  answer = "ok\r\n{ahead_of_prompt.text}{setup.prompt}"
  again = if between == :nothing { copy answer } else { "{between.text}{setup.prompt}{answer}" }
  with Simulator = answering(echoer, setup.prompt, answer) {
    // It comes with the first, or just ahead of a piece or the reprint of line 3.
    per_line = if echoer == :terminal_by_line { 4 } else { 3 }
    if write is some(count) and not is_last {
      Simulator.remark = (2 * per_line + Int(count) % (per_line - 1), again)
    } else {
      Simulator.answers[1] += again
    }

    outcome = paste(setup.cue(), moves[..if is_last { 2 } else { 3 }])
    expect is_halted_at_line_2(outcome, Simulator.entered)
  }
}

test "a line that's answered again in a pause is never confirmed" (echoer: Echoer, setup: Setup) {
  answer = "ok\r\n{setup.prompt}"
  Machinist.keys = ".. {".".repeat(500)}q"
  with Simulator = answering(echoer, setup.prompt, answer) {
    Simulator.answers[1] += "{gap(200)}{answer}"
    expect is_halted_at_line_2(paste(setup.cue()), Simulator.entered)
    expect Simulator.line.is_empty()
  }
}

test "a last line that's answered again at the end of input isn't confirmed" (
  echoer: Echoer,
  setup: Setup,
) {
  answer = "ok\r\n{setup.prompt}"
  with Simulator = answering(echoer, setup.prompt, answer) {
    Simulator.parting = answer
    expect is_halted_at_line_2(paste(setup.cue(), moves[..2]), Simulator.entered)
  }
}

test "messages and redrawn prompts don't pass for a second answer" (
  echoer: Echoer,
  setup: Setup,
  asides: [Aside; 4],
) {
  rest = asides.map(aside => "\r\n{aside.text}{setup.prompt}").join("")
  with Simulator = answering(echoer, setup.prompt, "ok\r\n{setup.prompt}{rest}") {
    expect paste(setup.cue()) == all_confirmed
  }
}

test "the echo of a line that's just like the answer isn't a second answer" (
  echoer: Echoer,
  setup: Setup,
) {
  lines: List<Text> = ["ok", "ok", "(ok)"]
  with Simulator = answering(echoer, setup.prompt, "ok\r\n{setup.prompt}") {
    expect paste(setup.cue(), lines) == all_confirmed
  }
}

test "the next line isn't a second answer, however often it's redrawn" (
  setup: Setup,
  has_reply: Bool,
) {
  if setup is :replying | :despite_shown { return }
  answer = "<Idle>\r\n{if has_reply or setup == :both { "ok\r\n" } else { "" }}mill> "
  responses: List<Text> = ["M", "\r\n{answer}", "G{"<Idle>\r\nmill> G".repeat(4)}", "\r\n{answer}"]
  with Simulator = ScriptedSimulator { unheard: "mill> ".bytes, responses } {
    expect paste(setup.cue(), ["M", "G"]) == Outcome { confirmed: 2, ending: :done }
  }
}

test "a stray key that's redrawn in place of a blank line isn't a second answer" {
  responses: List<Text> = ["7{"\r\n<Idle>\r\nmill> 7".repeat(4)}"]
  with Simulator = ScriptedSimulator { unheard: "mill> ".bytes, responses } {
    expect paste(Setup.prompted.cue(), [""]).ending
      == :halted(Halt { cause: :fault(:no_enter_echo), was_entered: true })
  }
}
