// Whole jobs in which the simulator reports errors.
import exec { TerminalModes }
import sim
import system { FakeStdout }
import ./controls { Machinist }
import ./fakes { FakeMachinist, FakeSimulator, ScriptedSimulator, gap }
import ./job { Outcome }
import ./pasting { Run, run_job }
import ./signs { Cue }
import ./simulator { Simulator }
import ./typist { Halt }

with Stdout = FakeStdout.new(), Machinist = FakeMachinist {}

const by_prompt: Cue = :prompt("mill> ".bytes)
const by_reply: Cue = :reply("ok".bytes)
const by_both: Cue = :both("mill> ".bytes, "ok".bytes)
const accepts = "\r\nok\r\nmill> "
const rejects = "\r\nerror:20\r\nmill> "

fn paste(file: Str, cue: Cue = by_prompt, on_error: OnError = :continue) -> Run {
  sim.set_max_delay(0ms)
  signs = Signs { cue, error_openers: ["error", "alarm"] }
  run_job(file, signs, piece_size: 1, on_error: on_error, goes_without_cue: cue is :nothing)
}

// A simulator for lines that are each just G, with these answers to their Enters.
fn answering(answers: [Text], greeting: Str = "mill> ", exits: Bool = false) -> ScriptedSimulator {
  var responses = List<Text>()
  for answer in answers { responses.extend(["G", answer]) }
  ScriptedSimulator { unheard: greeting.bytes, responses, exits }
}

test "only the first error at a line, and the first after it, are listed" {
  (cue, shown) = each((by_prompt, "mill> "), (by_reply, "ok\r\n"))
  with Simulator = answering(["\r\nerror:1\r\nerror:2\r\n{shown}ALARM:3\r\nALARM:4\r\n"]) {
    run = paste("G", cue)
    expect run.errors == ["error at line 1: error:1", "error after line 1: ALARM:3"]
    expect run.outcome == Outcome { confirmed: 0, rejected: [1], ending: :done }
  }
}

test "an error's text is shown as replies are" {
  with Simulator = answering(["\r\n\u{1b}[31mEr\u{1b}[1mror:\u{8}é\u{1b}[0m\r\nmill> "]) {
    expect paste("G").errors == ["error at line 1: Error:\u{fffd}é"]
  }
}

test "nothing in the greeting is an error" {
  with Simulator = answering([accepts], "error: no tool table\r\nmill> ALARM:1\r\nmill> ") {
    expect paste("G").errors == []
  }
}

test "an error may follow a prompt that isn't waited for" {
  with Simulator = answering(["{accepts}ALARM:1\r\n"]) {
    run = paste("G", each(by_reply, :nothing))
    expect run.errors == ["error after line 1: ALARM:1"] and run.outcome.confirmed == 1
  }
}

test "an error never stands in for a prompt" {
  with Simulator = answering(["\r\nALARM:1{each("", "\r\n", "\r\nmill> G")}"]) {
    run = paste("G\nG")
    expect run.errors == ["error at line 1: ALARM:1"]
    expect run.outcome.ending == :halted(Halt { cause: :fault(:no_cue), was_entered: true })
    expect Simulator.keystrokes == "G\r".bytes
  }
}

test "a redrawn prompt doesn't put an error after the line" {
  with Simulator = answering(["\r\n<Idle>\r\nmill> ALARM:1\r\nG{accepts}"]) {
    run = paste("G")
    expect run.errors == ["error at line 1: ALARM:1"] and run.outcome.confirmed == 0
  }
}

test "an error stands in for a reply only once the time is up" {
  (rest, time) = each(("", 3s), ("\r\n", 3s), ("\r\n{gap(2000)}ok\r\n", 2s))
  with Simulator = answering(["\r\nerror:20{rest}", "\r\nok\r\n"], greeting: "") {
    run = paste("G\nG", by_reply)
    expect run.errors == ["error at line 1: error:20"] and time <= run.time < time + 100ms
    expect run.outcome == Outcome { confirmed: 2, rejected: [1], ending: :done }
  }
}

test "a line with an error isn't confirmed by the simulator's exit" {
  with Simulator = answering([accepts, "\r\nerror:20{each("", "\r\n")}"], exits: true) {
    run = paste("G\nG", each(by_prompt, by_reply))
    expect run.errors == ["error at line 2: error:20"]
    expect run.outcome == Outcome { confirmed: 1, rejected: [2], ending: :done }
  }
}

test "with no prompt, an alarm doesn't pass for a lost Enter" {
  with Simulator = answering(["\r\nALARM:1\r\n"], greeting: "") {
    run = paste("G\nG", :nothing)
    expect run.errors == ["error after line 1: ALARM:1"]
    expect run.outcome.ending == :halted(Halt { cause: :fault(:no_enter_echo), was_entered: true })
  }
}

test "an error that has begun is heard out, and the next line's echo isn't part of it" {
  with Simulator = answering(["{accepts}AL{gap(900)}ARM{gap(900)}:1", accepts]) {
    run = paste(each("G", "G\nG"))
    expect run.errors == ["error after line 1: ALARM:1"] and run.outcome.ending == :done
  }
}

test "a line's reprint isn't an error"
    with Simulator = FakeSimulator {
      settings: TerminalModes {},
      status: each("", "<Idle|error:0>\r\n", "feed rate\r\n"),
      most_per_read: each(1, 100),
    } {
  run = paste("ERROR_LIMIT=5\nG1 X1 (error check)", by_reply)
  expect run.errors == [] and run.outcome == Outcome { confirmed: 2, ending: :done }
}

fn halted_by_error(confirmed: Size, was_entered: Bool = false) -> Outcome {
  Outcome { confirmed, ending: :halted(Halt { cause: :trouble(:error_reported), was_entered }) }
}

test "under halt, no key follows an error, wherever it comes" {
  var responses: List<Text> = ["G", "1", accepts, accepts, "M", "5", accepts]
  at = each(0..7)
  responses[at] += "ALARM{each(":1", ":1\r\n", "{gap(300)}:1\r\n")}"
  with Simulator = ScriptedSimulator { unheard: "mill> ".bytes, responses } {
    run = paste("G1\n\nM5", each(by_prompt, by_reply, :nothing), :halt)
    expect Simulator.keystrokes == "G1\r\rM5\r".bytes[..=at] and run.time < 2s
    entered = Simulator.press_enter.calls.size
    expect run.errors == ["error after line {entered}: ALARM:1"]
    expect run.outcome == halted_by_error(entered)
  }
}

test "under halt, neither the reprint key nor the Enter after it follows an error" {
  with Simulator = FakeSimulator { settings: TerminalModes {}, status: "ALARM:1\r\n" } {
    Simulator.status_every = each(2, 3)
    expect paste("M5", by_reply, :halt).outcome == halted_by_error(0)
    expect Simulator.press_reprint.calls.size == Simulator.status_every - 2
    expect Simulator.keystrokes == "M5".bytes
  }
}

test "halt waits for a prompt, but not for a reply" {
  with Simulator = answering(["\r\nerror{gap(20)}:20\r\n"]) {
    cue = each(by_prompt, by_reply)
    run = paste("G\nG", cue, :halt)
    expect run.errors == ["error at line 1: error:20"]
    if cue == by_reply {
      expect run.time < 100ms and run.outcome == halted_by_error(0, was_entered: true)
    } else {
      expect run.outcome.ending == :halted(Halt { cause: :fault(:no_cue), was_entered: true })
    }
  }
}

test "with a prompt and a reply, an error stands in for the reply once the time is up" {
  (rest, time) = each(("", 3s), ("{gap(2000)}ok\r\nmill> ", 2s))
  answer = "\r\n{each("", "[busy]\r\nmill> ")}error:20\r\nmill> {rest}"
  with Simulator = answering([answer, accepts]) {
    run = paste("G\nG", by_both)
    expect run.errors == ["error at line 1: error:20"] and time <= run.time < time + 100ms
    expect run.outcome == Outcome { confirmed: 2, rejected: [1], ending: :done }
  }
}

test "with a prompt and a reply, halt doesn't wait for the reply after an error"
    with Simulator = answering([rejects, accepts]) {
  run = paste("G\nG", by_both, :halt)
  expect run.errors == ["error at line 1: error:20"]
  expect run.time < 100ms and run.outcome == halted_by_error(0, was_entered: true)
}

test "with a prompt and a reply, the prompt has to follow an error, or any reply after it" {
  (answer, on_error) = each(
    ("error:20\r\n", each(OnError.halt, :continue)),
    ("[busy]\r\nmill> error:20\r\n", :continue),
    ("error:20\r\nmill> G", :continue),
    ("error:20\r\nmill> ok\r\n", :continue),
  )

  with Simulator = answering(["\r\n{answer}", accepts]) {
    run = paste("G\nG", by_both, on_error)
    expect run.errors == ["error at line 1: error:20"]
    expect run.outcome.ending == :halted(Halt { cause: :fault(:no_cue), was_entered: true })
  }
}

test "with a prompt and a reply, an error that follows the reply is after the line"
    with Simulator = answering(["\r\nok\r\nALARM:1\r\n{gap(50)}mill> "]) {
  run = paste("G", by_both, each(:halt, :continue))
  expect run.errors == ["error after line 1: ALARM:1"] and run.outcome.confirmed == 1
}

test "a second answer goes back to the last line that had no error, and keeps the errors" {
  twice = "\r\n{each("", "error:20\r\n")}ok\r\nmill> ok\r\nmill> "
  with Simulator = answering([accepts, "\r\nerror:1\r\nok\r\nmill> ", twice, accepts]) {
    run = paste("G\nG\nG\nG", each(by_prompt, by_reply, by_both))
    expect run.errors[0] == "error at line 2: error:1" and Simulator.keystrokes == "G\rG\rG\r".bytes
    expect run.outcome == Outcome {
      confirmed: 1,
      rejected: [2],
      ending: :answered_twice(job.SecondAnswer { may_be_to_later_keys: false }),
    }
  }
}

test "an error halts a paused job" with Simulator = answering(["{accepts}{gap(50)}ALARM:1\r\n"]) {
  Machinist.keys = ". "
  expect paste("G\nG", on_error: :halt).outcome == halted_by_error(1)
}

fn told() -> List<Text> { Machinist.messages.map(message => copy message.cut(':').0) }

test "a Space or N that's pressed before an error's pause doesn't count"
    with Simulator = answering([rejects, accepts]) {
  Machinist.keys = "{each(".", " .n")}{each("", " ", "  ", "n", " n n ")}.....q"
  expect paste("G\nG", on_error: :pause).outcome
    == Outcome { confirmed: 0, rejected: [1], ending: :quit }
  expect told().last_items(2) == ["error at line 1", "paused before line 2"]
}

test "a Q that's pressed before an error's pause still quits"
    with Simulator = answering([rejects, accepts]) {
  Machinist.keys = ". q"
  expect paste("G\nG", on_error: :pause).outcome.ending == :quit and told() == ["error at line 1"]
}

test "under pause, a line that's under way is finished, and no pause follows the last" {
  responses: List<Text> = ["G", "{accepts}ALARM:1\r\n", "GALARM:2\r\n", accepts, "G", rejects]
  with Simulator = ScriptedSimulator { unheard: "mill> ".bytes, responses } {
    Machinist.keys = ".. .. ."
    run = paste("G\nG\nG", on_error: :pause)
    expect run.outcome == Outcome { confirmed: 2, rejected: [3], ending: :done }
    expect run.errors == ["error after line 1: ALARM:1", "error at line 3: error:20"]
    expect told() == [
      "error after line 1",
      "paused before line 2",
      "error after line 1",
      "paused before line 3",
    ]
  }
}

test "errors neither end a pause nor keep the machinist from ending it"
    with Simulator = answering(["{accepts}{"{gap(2)}ALARM:1\r\n".repeat(200)}", accepts]) {
  Machinist.keys = ". {".".repeat(100)}nq"
  expect paste("G\nG\nG", on_error: :pause).outcome == Outcome { confirmed: 2, ending: :quit }
  expect told()[..3] == ["paused before line 2", "error after line 1", "paused before line 2"]
}

data Turn { is_bad: Bool, has_ok: Bool, has_status: Bool, delay_ms: u8, has_alarm: Bool }
type Turns = List<Turn> where it.size <= 4

fn Turn.answer(self, has_prompt: Bool) -> Text {
  var text = if @has_status { "\r\n<Idle|error:0>\r\n" } else { "\r\n" }
  if @is_bad { text += "error:20\r\n" }
  text += gap(@delay_ms)
  if @is_answered() { text += "ok\r\n" }
  if has_prompt { text += "mill> " }
  if @has_alarm { text += "ALARM:1\r\n" }
  text
}

fn Turn.is_answered(self) -> Bool { @has_ok or @has_alarm or not @is_bad }

test "going on after errors, each line is typed once, and each error gets its own line" (
  turns: Turns,
  has_prompt: Bool,
  pauses: Bool,
) {
  var expected = Outcome { confirmed: 0, ending: :done }, errors = List<Text>()
  for index, turn in turns {
    if turn.is_bad { expected.rejected.push(index + 1) } else { expected.confirmed = index + 1 }
    if turn.is_bad { errors.push("error at line {index + 1}: error:20") }
    if turn.has_alarm { errors.push("error after line {index + 1}: ALARM:1") }
    Machinist.keys += if pauses and (turn.is_bad or turn.has_alarm) { ".. " } else { "." }
  }

  (cue, greeting) = if has_prompt { (by_prompt, "mill> ") } else { (by_reply, "") }
  with Simulator = answering(turns.map(turn => turn.answer(has_prompt)), greeting) {
    run = paste("G\n".repeat(turns.size), cue, if pauses { :pause } else { :continue })
    expect run.outcome == expected and run.errors == errors
    expect Simulator.keystrokes == "G\r".repeat(turns.size).bytes
  }
}
