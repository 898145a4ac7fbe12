// Whole jobs in which status messages surround Enter, which may be lost.
import exec { TerminalModes }
import sim
import system { FakeStdout }
import ./controls { Machinist }
import ./fakes { FakeMachinist, ScriptedSimulator, gap, key_by_key }
import ./job { Outcome }
import ./signs { Signs }
import ./simulator { Simulator }
import ./turns as made_up {
  Given, Message, Stray, Turn, Turns, lines_of, paste, prompt, text_of, without_redraw,
}
import ./typist { Halt }

with Stdout = FakeStdout.new(), Machinist = FakeMachinist {}

fn paste_without_cue(lines: [Text], signs: Signs = Signs {}) -> Outcome {
  paste(lines, signs, goes_without_cue: true)
}

// The terminal echoes each key, and can't read a line back.
fn echoed_by_terminal() -> TerminalModes {
  var modes = key_by_key()
  modes.set([:echo], true)
  modes
}

fn keys_of(lines: [Text]) -> List<u8> { concat([lines.join("\r"), "\r"]) }

fn is_done(outcome: Outcome, lines: [Text]) -> Bool {
  outcome == Outcome { confirmed: lines.size, ending: :done }
}

// Whether the job halted with the line after `confirmed` reported as entered.
fn is_halted_at_enter(outcome: Outcome, confirmed: Size) -> Bool {
  outcome.confirmed == confirmed
    and outcome.ending is :halted(Halt { was_entered: true, .. }) | :answered_twice(_)
}

test "a stray key is noticed whether it's echoed, redrawn or both" {
  response = each("7\r\n<Idle>\r\nmill> ", "\r\n<Idle>\r\nmill> 7", "7\r\nhot\r\nmill> 7")
  with Simulator = ScriptedSimulator { unheard: prompt.bytes, responses: [response] } {
    expect is_halted_at_enter(paste(["", "Y20"]), 0)
  }
}

test "a short reply, or the end of a prompt that was given in part, isn't a stray key" {
  response = each("\r\n<Idle>\r\nmill>", "\r\n?\r\n<Idle>\r\nmill>", "<Idle>\r\n\r\n0\r\nmill>")
  given = each("mill>", "mill", ">")
  with Simulator = ScriptedSimulator { unheard: "mill>".bytes, responses: [response, response] } {
    expect is_done(paste(["", ""], Signs { cue: :prompt(given.bytes) }), ["", ""])
  }
}

// The responses to a line that's echoed plainly, and then to its Enter.
fn echo_then(line: Str, on_enter: Str) -> List<Text> {
  line.char_list().map(key => "{key}") + [copy on_enter]
}

test "a redraw that comes in parts confirms nothing" {
  responses = echo_then("G1 X10", "\r\n<Idle>\r\nmill> {gap(each(0, 20, 50))}G1 X10")
  with Simulator = ScriptedSimulator { unheard: prompt.bytes, responses } {
    expect is_halted_at_enter(paste(["G1 X10", "Y20"]), 0)
    expect Simulator.keystrokes == "G1 X10\r".bytes
  }
}

test "a prompt that follows a message confirms a line, even if the next is the same" {
  once = echo_then("G1 X10", "\r\n<Idle>\r\nmill> ")
  with Simulator = ScriptedSimulator { unheard: prompt.bytes, responses: once + once } {
    expect is_done(paste(["G1 X10", "G1 X10"]), ["G1 X10", "G1 X10"])
  }
}

test "a redraw confirms nothing, wherever messages cut into it" {
  response = each(
    "\r\n<Idle>\r\nmill> G1<Idle>\r\n X10",
    "\r\n<Idle>\r\nmill> <Idle>\r\n{gap(20)}G1 X10",
    "\r\n<Idle>\r\nmill> \r\n<Idle>\r\nmill> {gap(20)}G1 X10",
    "\r\n<Idle>\r\nmill> {gap(30)}G1 X10".repeat(100),
  )

  responses = echo_then("G1 X10", response)
  with Simulator = ScriptedSimulator { unheard: prompt.bytes, responses } {
    signs = Signs { cue: :prompt(each("mill> ", "mill>").bytes) }
    expect is_halted_at_enter(paste(["G1 X10", "Y20"], signs), 0)
  }
}

test "a redraw confirms nothing if its message came just before Enter" {
  responses: List<Text> = ["M", "5\r\n<Idle>\r\n", "mill> {gap(20)}M5"]
  with Simulator = ScriptedSimulator { unheard: prompt.bytes, responses } {
    expect is_halted_at_enter(paste(["M5", "Y20"]), 0)
  }
}

test "a redraw after the end of a prompt that was given in part confirms nothing" {
  responses = echo_then("M5", "\r\n<Idle>\r\nmill> {gap(20)}M5")
  with Simulator = ScriptedSimulator { unheard: prompt.bytes, responses } {
    expect is_halted_at_enter(paste(["M5", "Y20"], Signs { cue: :prompt("> ".bytes) }), 0)
  }
}

test "a reply catches a lost Enter that a redraw of only the prompt would hide" {
  responses = echo_then("M5", "\r\nok\r\nmill> ") + echo_then("G1 X10", "\r\n<Idle>\r\nmill> ")
  with Simulator = ScriptedSimulator { unheard: prompt.bytes, responses } {
    expect is_halted_at_enter(paste(["M5", "G1 X10", "Y20"], Signs { cue: :reply("ok".bytes) }), 1)
  }
}

// Returns how long a job of one line takes, once the simulator has started, with no settling time.
fn time_to_confirm(on_enter: Str, settings: TerminalModes = key_by_key()) -> Duration {
  sim.set_max_delay(0ms)
  responses = echo_then("M5", on_enter)
  with Simulator = ScriptedSimulator { settings, unheard: prompt.bytes, responses } {
    start = Clock.monotonic()
    expect is_done(paste(["M5"], Signs { cue: :prompt(prompt.bytes) }, settle: 0s), ["M5"])
    Clock.monotonic() - start
  }
}

test "only a message between Enter and the prompt slows a line" {
  expect time_to_confirm(
    each("\r\nok\r\nmill> ", "\r\nok [12]\r\nmill> ", "\r\nmill> \r\n<Idle>\r\nmill> ")
  ) < 5ms
  expect time_to_confirm("\r\n<Idle>\r\nmill> ", echoed_by_terminal()) < 5ms
}

test "the wait for a redraw takes 50 ms, whatever else the simulator says" {
  rest = each(
    "",
    "{gap(5)}\r\n<Idle>\r\nmill> ".repeat(300),
    "{gap(5)}<{gap(3)}Idle>\r\nmill> ".repeat(300),
    "{gap(5)}10% done\r\n",
    "\r\nM5 is done\r\n",
  )

  expect 50ms <= time_to_confirm("\r\n<Idle>\r\nmill> {rest}") < 60ms
}

test "a prompt that comes just in time isn't lost to the wait for a redraw" {
  expect time_to_confirm("\r\n<Idle>\r\n{gap(990)}mill> ") > 1s
}

// Line 1 is echoed with a message of each form.
const both_forms: List<Text> = ["G<Idle>\r\n", "1", " \r\n<Idle>\r\n", "X", "1", "0"]

test "with no prompt, a message's own line break isn't taken for a lost Enter" {
  responses = both_forms + ["\r\n<Idle>\r\n"] + echo_then("Y20", "\r\n")
  with Simulator = ScriptedSimulator { responses } {
    expect is_halted_at_enter(paste_without_cue(["G1 X10", "Y20"]), 0)
    expect Simulator.keystrokes == "G1 X10\r".bytes
  }
}

test "with no prompt, a line break alone is Enter, even if messages begin with one" {
  responses = both_forms + ["\r\n"] + echo_then("Y20", "\r\n")
  with Simulator = ScriptedSimulator { responses } {
    expect is_done(paste_without_cue(["G1 X10", "Y20"]), ["G1 X10", "Y20"])
  }
}

test "with no prompt, a line break before a message is Enter, if no message has begun with one" {
  answer = "\r\n<Idle>\r\n"
  var responses = echo_then("G1 X10", answer) + echo_then("Y20", answer)
  responses[0] += "<Idle>\r\n"
  with Simulator = ScriptedSimulator { responses } {
    expect is_done(paste_without_cue(["G1 X10", "Y20"]), ["G1 X10", "Y20"])
  }
}

test "a message's own line break is noticed in a pause, or if the message is unmarked" {
  (first_key, in_pause) = each(("M\r\n10% done\r\n", ""), ("M", "\r\n<Idle>\r\n"))
  responses: List<Text> = [
    first_key,
    "5<Idle>\r\n",
    "\r\n{gap(20)}{in_pause}",
    "G",
    "\r\n<Idle>\r\n",
  ]
  Machinist.keys = ". {".".repeat(50)} "
  with Simulator = ScriptedSimulator { responses } {
    expect is_halted_at_enter(paste_without_cue(["M5", "G", "Y20"]), 1)
  }
}

test "a message's own line break is noticed by a break too many, even after a blank line" {
  message = "\r\n<{gap(20)}Idle>\r\n"
  responses = echo_then("M5", "{message}\r\n") + echo_then("", "\r\n") + echo_then("G", message)
  with Simulator = ScriptedSimulator { responses } {
    expect is_halted_at_enter(paste_without_cue(["M5", "", "G", "Y20"]), 2)
  }
}

test "a message that has begun is waited for" {
  message = each("<Id{gap(20)}le>", "STA{gap(20)}TUS", "PO{gap(20)}S: 1", "<Idle>{gap(20)}")
  with Simulator = ScriptedSimulator { responses: both_forms + ["\r\n{message}\r\n"] } {
    expect is_halted_at_enter(
      paste_without_cue(["G1 X10", "Y20"], Signs { status_openers: ["POS:"] }),
      0,
    )
  }
}

test "a message's own line break changes nothing where the terminal does the echoing" {
  responses = both_forms + ["\r\n<Idle>\r\n"]
  with Simulator = ScriptedSimulator { settings: echoed_by_terminal(), responses } {
    expect is_done(paste_without_cue(["G1 X10"]), ["G1 X10"])
  }
}

test "a redraw may be under way as the next line is started" {
  responses =
    echo_then("M5", "\r\nmill> \r\n<Idle>\r\nmi{gap(20)}ll> ") + echo_then("Y20", "\r\nmill> ")
  with Simulator = ScriptedSimulator { unheard: prompt.bytes, responses } {
    expect is_done(paste(["M5", "Y20"]), ["M5", "Y20"])
  }
}

test "the end of a redrawn prompt that was given in part isn't a blank line's stray key" {
  responses = echo_then("M5", "\r\nmill> <Idle>\r\nmill>{gap(2)} ") + echo_then("", "\r\nmill> ")
  with Simulator = ScriptedSimulator { unheard: prompt.bytes, responses } {
    expect is_done(paste(["M5", ""], Signs { cue: :prompt("mill>".bytes) }), ["M5", ""])
  }
}

test "the end of a prompt that was given in part doesn't hide a message and a stray key" {
  (given, rest) = each(("mill>", " "), ("mill", "> "))
  responses = echo_then("M5", "\r\nmill> <Idle>\r\n{given}{gap(20)}{rest}")
    + echo_then("", "[hot]\r\nmill> <")
  with Simulator = ScriptedSimulator { unheard: prompt.bytes, responses } {
    expect is_halted_at_enter(paste(["M5", "", "Y20"], Signs { cue: :prompt(given.bytes) }), 1)
  }
}

test "a redraw that Enter ends isn't a stray key, even after a prompt of one character" {
  responses: List<Text> = ["[", "1", "]\r\n<Idle>\r\n>[1]", "\r\nok\r\n>"]
  with Simulator = ScriptedSimulator { unheard: ">".bytes, responses } {
    expect is_done(paste(["[1]"]), ["[1]"])
  }
}

test "a simulator that exits confirms a line, unless it has just redrawn it" {
  (ending, was_taken) = each(
    ("", true),
    ("M5\r\n", true),
    ("M5<Idle>\r\n\r\n", true),
    ("M5", false),
    ("M5<Idle>\r\n<Idle>\r\n", false),
  )

  responses: List<Text> = ["M<Idle>\r\n", "5", "\r\n<Idle>\r\nmill> {ending}"]
  with Simulator = ScriptedSimulator { unheard: prompt.bytes, responses, exits: true } {
    outcome = paste(["M5"])
    expect if was_taken { is_done(outcome, ["M5"]) } else { is_halted_at_enter(outcome, 0) }
  }
}

test "a redraw that comes all at once confirms nothing, even after an unmarked message" {
  response = each("\r\nhot\r\nmill> M5", "\r\nhot\r\nmill> \r\nhot\r\nmill> M5")
  responses = echo_then("M5", response)
  exits = each(false, true)
  with Simulator = ScriptedSimulator { unheard: prompt.bytes, responses, exits } {
    signs = Signs { cue: :prompt(each("mill> ", "mill>").bytes) }
    expect is_halted_at_enter(paste(["M5"], signs), 0)
  }
}

test "with a prompt, messages never stop a job in which every key arrived" (
  turns: Turns,
  given: Given,
) {
  responses = turns.flat_map(turn => turn.taken(prompt))
  with Simulator = ScriptedSimulator { unheard: prompt.bytes, responses } {
    expect is_done(paste(lines_of(turns), given.signs()), lines_of(turns))
  }
}

test "with a prompt, a line whose Enter was lost is never confirmed" (
  turns: Turns,
  unlucky: Turn,
  stray: Stray,
  given: Given,
) {
  // A blank line whose lost Enter leaves no trace in time is a limit that README.md gives. The
  // trace may be held up behind the answer to another blank line, which a redraw has confirmed.
  is_held_up = turns.any(turn => turn.line == :blank and turn.ms_to_answer() >= 50)
  if unlucky.line == :blank and (stray == :dropped or is_held_up) { return }

  sent = lines_of(turns + [unlucky])
  responses = turns.flat_map(turn => turn.taken(prompt)) + unlucky.lost(stray)
  with Simulator = ScriptedSimulator { unheard: prompt.bytes, responses } {
    expect is_halted_at_enter(paste(sent + ["Y20"], given.signs()), turns.size)
    expect Simulator.keystrokes == keys_of(sent)
  }
}

// With no prompt there's nothing to redraw.
fn Turn.without_redraws(self) -> Turn {
  Turn {
    ..self,
    after_first_key: without_redraw(@after_first_key),
    while_settling: without_redraw(@while_settling),
    before_enter: without_redraw(@before_enter),
    after_enter: without_redraw(@after_enter),
    after_answer: without_redraw(@after_answer),
  }
}

fn Turn.taken_without_prompt(self) -> List<Text> { @without_redraws().taken("") }

fn has_own_break(message: Message?) -> Bool { message?.has_own_break else false }

// These two say which forms of message have been written by the time that Enter is pressed.
fn Turn.shows_own_break(self) -> Bool {
  @line != :blank and [@after_first_key, @after_last_key()].any(has_own_break)
}

fn Turn.shows_joined(self) -> Bool {
  @line != :blank
    and [@after_first_key, @after_last_key()].any(message => message?.has_own_break == false)
}

fn Turn.has_own_break(self) -> Bool {
  @shows_own_break()
    or has_own_break(@before_enter)
    or has_own_break(@after_enter)
    or has_own_break(@after_answer)
}

// Whether Enter's line break is followed directly by a message, and by no answer.
fn Turn.looks_lost(self) -> Bool {
  not @is_answered and (@after_enter else @after_answer) is some(next) and not next.has_own_break
}

// How many of these turns are sure to be confirmed, when every key arrives.
fn count_clear(greeting: Message?, turns: [Turn]) -> Int {
  for at, turn in turns {
    so_far = turns[..at + 1]
    are_all_joined = so_far.any(each_turn => each_turn.shows_joined())
      and not has_own_break(greeting)
      and not so_far.any(each_turn => each_turn.has_own_break())
    if turn.looks_lost() and not are_all_joined { return at }
  }

  turns.size
}

fn greet(message: Message?) -> List<u8> {
  whole = message.map(first => Message { ..first, redraws: false, delay: :instant })
  concat(["Mill\r\n", text_of(whole, "")])
}

test "with no prompt, messages stop a job only where its Enter looks lost" (
  greeting: Message?,
  turns: Turns,
) {
  clear = turns[..count_clear(greeting, turns)]
  responses = clear.flat_map(turn => turn.taken_without_prompt())
  with Simulator = ScriptedSimulator { unheard: greet(greeting), responses } {
    expect is_done(paste_without_cue(lines_of(clear)), lines_of(clear))
  }
}

test "with no prompt, a line whose Enter was lost is never confirmed" (
  greeting: Message?,
  turns: Turns,
  unlucky: Turn,
  stray: Stray,
) {
  clear = turns[..count_clear(greeting, turns)]

  // A form that's first seen just as an Enter is lost is a limit that README.md gives. So is one
  // that has only been seen just before a blank line, whose Enter could explain its break.
  all = clear + [unlucky]
  var was_seen = has_own_break(greeting) or all.any(turn => turn.shows_own_break())
  for at, turn in clear {
    if turn.has_own_break() and all[at + 1].line != :blank { was_seen = true }
  }

  if not was_seen and all.any(turn => turn.has_own_break()) { return }

  sent = lines_of(clear + [unlucky])
  responses =
    clear.flat_map(turn => turn.taken_without_prompt()) + unlucky.without_redraws().lost(stray)
  with Simulator = ScriptedSimulator { unheard: greet(greeting), responses } {
    expect is_halted_at_enter(paste_without_cue(sent + ["Y20"]), clear.size)
    expect Simulator.keystrokes == keys_of(sent)
  }
}
