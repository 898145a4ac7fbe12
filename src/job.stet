// Types a whole program, line by line.
import ./comments
import ./controls { Controls }
import ./cue { CueWatch }
import ./errors { OnError }
import ./program { BadLine, Dialect }
import ./repeats { RepeatWatch }
import ./signs { Signs }
import ./simulator { Simulator }
import ./tty
import ./typist { Halt, Pace, Typist }
import ./watcher { Trouble, Watcher }

pub data Plan {
  dialect: Dialect,
  signs: Signs,
  pace: Pace,
  startup: Duration,
  starts_paused: Bool = false,
  on_error: OnError = :halt,
  goes_without_cue: Bool = false,  // The machinist accepts that a lost line may go unseen.
}

pub type Ending =
  | done  // Every line was sent, though there may have been errors.
  | quit
  | refused(List<BadLine>)  // Nothing was typed.
  | no_prompt_found         // Nor was anything here, though every line had passed its check.
  | unfit(BadLine)          // The settings changed, and the next line doesn't suit the new ones.
  | halted(Halt)
  | answered_twice(SecondAnswer)  // The next line was entered, and may have run in parts.

// The simulator may instead have been answering the first keys of the line after that one.
pub data SecondAnswer { may_be_to_later_keys: Bool }

// `confirmed` is the last line that was confirmed, and `rejected` has those that were sent but had
// an error. All the lines before one of those were echoed, entered and read.
pub data Outcome { confirmed: Size, ending: Ending, rejected: List<Size> = [] }

// How many lines were sent without a halt.
pub fn Outcome.sent(self) -> Size { max(@confirmed, @rejected.last() else 0) }

fn Outcome.entered(self) -> Size {
  if @ending is :halted(halt) and halt.was_entered { @sent() + 1 } else { @sent() }
}

// Types the program, sees the simulator off, and returns the outcome to report.
pub fn run(lines: [List<u8>], plan: Plan, edit watcher: Watcher) -> Outcome {
  claim never uses Typist.send except [type_program]
  claim never uses Simulator.press_end_of_input except [see_off]
  claim before type_program(given_lines, given_plan, _) {
    given_lines == lines and given_plan == plan and not type_program called
  }

  // The end of input would deliver half a line, so it never follows a halt.
  claim before see_off(_, _) {
    last type_program returned typed
      and typed.ending is :done | :quit
      and last RepeatWatch.is_answered_twice returned false
  }

  // Only a second answer changes the outcome, and it always does, however late it was heard.
  claim if watcher.repeats().is_answered_twice() {
    last take_back_last_line returned taken_back and result == taken_back
  } else {
    last type_program returned typed and result == typed
  }

  claim before take_back_last_line(outcome, _) {
    last type_program returned typed and outcome == typed
  }

  outcome = type_program(lines, plan, edit watcher)

  // The outcome has to be reported even if the last replies can't be shown.
  if outcome.ending is :done | :quit and not watcher.repeats().is_answered_twice() {
    see_off(plan.pace.timeout, edit watcher) catch _ {}
  }

  // A second answer may come long after its line was confirmed, even after the end of input.
  repeats = watcher.repeats()
  if not repeats.is_answered_twice() { return outcome }
  take_back_last_line(outcome, SecondAnswer { may_be_to_later_keys: repeats.may_have_read_keys() })
}

// Returns the outcome of a job whose last line to be entered was answered twice.
fn take_back_last_line(outcome: Outcome, answer: SecondAnswer) -> Outcome {
  // The job has ended at that line, so the last confirmed is an earlier one.
  claim result.ending is :answered_twice(_)
    and result.confirmed < outcome.entered()
    and (result.confirmed == 0 or not outcome.rejected.has(result.confirmed))
    and every later in result.confirmed + 1..outcome.entered() { outcome.rejected.has(later) }

  number = outcome.entered()
  rejected = Set.of(outcome.rejected)
  var confirmed: Size = number - 1
  while confirmed > 0 and rejected.has(confirmed) { confirmed -= 1 }
  Outcome {
    confirmed,
    ending: :answered_twice(answer),
    rejected: outcome.rejected.filter(earlier => earlier < number),
  }
}

// Whether this line was confirmed and no later one was, where 0 stands for none.
spec fn is_last_confirmed(number: Int) -> Bool {
  calls = Typist.send.calls
  0 <= number <= calls.size
    and (number == 0 or calls[number - 1].result is some(:confirmed))
    and every later in number..calls.size { calls[later].result is not some(:confirmed) }
}

// Returns how far the typing got.
fn type_program(lines: [List<u8>], plan: Plan, edit watcher: Watcher) -> Outcome {
  // Nothing is typed until the whole program has passed its check.
  claim before Typist.send(_, _, _, _) {
    last program.find_bad_lines(checked, _, _) returned bad and checked == lines and bad.is_empty()
  }

  claim before program.find_bad_lines(_, modes, dialect) {
    last Simulator.modes returned some(now) and now == modes and dialect == plan.dialect
  }

  // The echo is judged by the prompt, reply and status texts that the machinist gave.
  claim before Typist.send(sender, _, _, _) {
    sender.signs.status_openers == plan.signs.status_openers
      and (plan.signs.cue is :nothing or sender.signs.cue == plan.signs.cue)
  }

  claim before Typist.send(sender, _, _, _) { sender.pace == plan.pace }

  // Only a prompt or reply shows that a line was taken, so going without is the machinist's choice.
  claim before Typist.send(sender, _, _, _) {
    sender.signs.cue is not :nothing or plan.goes_without_cue
  }

  // A prompt that the machinist didn't give is known to be a guess.
  claim before Typist.send(sender, _, _, _) {
    sender.signs.cue == plan.signs.cue or sender.signs.is_prompt_guessed
  }

  // No prompt is guessed for a simulator that's said to have none.
  claim before Typist.send(sender, _, _, _) {
    not plan.goes_without_cue or sender.signs.cue == plan.signs.cue
  }

  // Lines go in order and once each, with their meaning, and none follows a halt.
  claim before Typist.send(_, text, _, _) {
    Typist.send.calls.size < lines.size
      and comments.code_of(text, plan.dialect.comments)
        == comments.code_of(lines[Typist.send.calls.size], plan.dialect.comments)
      and not Typist.send failed _
  }

  // A line that isn't blank in the file is never sent blank.
  claim before Typist.send(_, text, _, _) {
    lines.get(Typist.send.calls.size) is some(line)
      and comments.is_blank(text) == comments.is_blank(line)
  }

  claim before Typist.send(_, text, modes, _) {
    last program.prepare(_, checked, _) returned prepared and prepared == text and checked == modes
  }

  // What's prepared is that line, for the machinist's dialect and the settings as they are now.
  claim before Typist.send(_, _, modes, _) {
    last program.prepare(line, _, dialect) returned _
      and lines.get(Typist.send.calls.size) == line
      and dialect == plan.dialect
      and last Simulator.modes returned some(now)
      and now == modes
  }

  // The machinist is asked before every line.
  claim before Typist.send(_, _, _, _) {
    Controls.allow_line.calls.size == Typist.send.calls.size + 1
      and last Controls.allow_line returned true
  }

  // No line starts in a pause, unless an N asks for it, and none follows a Q.
  claim before Typist.send(_, _, _, _) {
    controls.may_go(plan.starts_paused) and not controls.has_quit()
  }

  // The counts are of the lines that were sent and rejected, and "done" means that all were sent.
  claim result.sent() == Typist.send.calls.size - if Typist.send failed _ { 1 } else { 0 }
  claim result.rejected.size == Typist.send.calls.count(call => call.result is some(:rejected))
  claim is_last_confirmed(result.confirmed)
  claim if result.ending is :done { result.sent() == lines.size }
  claim if result.ending is :refused(_) | :no_prompt_found { Typist.send never called }

  // A halt is passed on as it is, so it still says whether Enter was pressed.
  claim every Typist.send(_, _, _, _) failed halt {
    result.ending is :halted(reported) and reported == halt
  }

  // A refusal passes on all that the check found, and a line that's found unfit later is the next.
  claim if result.ending is :refused(reported) {
    last program.find_bad_lines(checked, _, dialect) returned found
      and checked == lines
      and dialect == plan.dialect
      and found == reported
      and not found.is_empty()
  }

  claim if result.ending is :unfit(bad) { bad.number == result.sent() + 1 }

  // A prompt is missed only if one had to be guessed, and bad lines are refused first.
  claim if result.ending is :no_prompt_found {
    plan.signs.cue is :nothing
      and not plan.goes_without_cue
      and last program.find_bad_lines returned found
      and found.is_empty()
  }

  // The simulator sets its terminal up as it starts, so the settings mean nothing until then.
  typist = await_start(plan, edit watcher) catch halt { return halted(0, halt) }
  modes = Simulator.modes() else return halted(0, before_enter(:terminal_failed))
  bad_lines = program.find_bad_lines(lines, modes, plan.dialect)
  if not bad_lines.is_empty() { return Outcome { confirmed: 0, ending: :refused(bad_lines) } }
  if typist.signs.cue is :nothing and not plan.goes_without_cue {
    return Outcome { confirmed: 0, ending: :no_prompt_found }
  }

  var outcome = Outcome { confirmed: 0, ending: :done }
  outcome.ending = type_lines(lines, plan, typist, edit outcome, edit watcher) catch halt {
    :halted(halt)
  }

  // The outcome has to be reported even if this fails.
  watcher.hear_out_error(plan.pace.timeout, _ => {}) catch _ {}
  if outcome.ending is :done | :quit and watcher.errors().forbids_keys() {
    outcome.ending = :halted(before_enter(:error_reported))
  }

  outcome
}

// Notes each line's fate in `outcome`.
fn type_lines(
  lines: [List<u8>],
  plan: Plan,
  take typist: Typist,
  edit outcome: Outcome,
  edit watcher: Watcher,
) -> Ending {
  proved require outcome.confirmed == 0 and outcome.rejected.is_empty()

  var pause_control = Controls.new(plan.starts_paused)
  for index, line in lines {
    invariant pause_control.is_paused == controls.is_left_paused(plan.starts_paused)
    invariant not controls.has_quit()
    invariant Typist.send.calls.size == index and not Typist.send failed _
    invariant Controls.allow_line.calls.size == index
    invariant outcome.sent() == index and is_last_confirmed(outcome.confirmed)
    invariant outcome.rejected.size
      == Typist.send.calls.count(call => call.result is some(:rejected))

    is_allowed = pause_control.allow_line(index + 1, plan.pace.timeout, edit watcher, text => {
      typist.overhear(text)
    }) catch trouble {
      fail before_enter(trouble)
    }

    if not is_allowed { return :quit }

    // The simulator may have changed its settings since the program was checked.
    modes = Simulator.modes() else fail before_enter(:terminal_failed)
    text = program.prepare(line, modes, plan.dialect) catch problem {
      return :unfit(BadLine { number: index + 1, problem })
    }

    match typist.send(text, modes, edit watcher) {
      :confirmed => outcome.confirmed = index + 1
      :rejected => outcome.rejected.push(index + 1)
    }
  }

  :done
}

// Returns a typist who has heard the simulator's greeting.
fn await_start(plan: Plan, edit watcher: Watcher) -> Typist {
  greeting = await_greeting(plan, edit watcher)
  signs = match plan.signs.cue {
    :prompt(_) | :both(_, _) => Signs {
      ..plan.signs,
      whole_prompt: plan.signs.find_whole_prompt(greeting),
    }
    :reply(_) => plan.signs
    :nothing if plan.goes_without_cue => plan.signs
    :nothing => Signs { ..plan.signs, cue: plan.signs.guess_cue(greeting), is_prompt_guessed: true }
  }

  watcher.begin(signs, plan.on_error, greeting)
  var typist = Typist.new(plan.pace, signs)
  typist.overhear(greeting)
  typist
}

fn await_greeting(plan: Plan, edit watcher: Watcher) -> List<u8> {
  var greeting = List<u8>()
  if plan.signs.prompt() is some(prompt) {
    signs = Signs { ..plan.signs, cue: :prompt(prompt) }  // No reply is due yet.
    var watch = CueWatch.new([])
    has_prompt = watcher.wait_until(max(plan.startup, plan.pace.timeout), (text, _) => {
      greeting.extend(text)
      watch.hear(text, signs)
      watch.has_seen_cue()
    }) catch trouble {
      fail before_enter(trouble)
    }

    if not has_prompt { fail Halt { cause: :fault(:no_cue), was_entered: false } }
    return greeting
  }

  _ = watcher.wait_until(plan.startup, (text, _) => {
    greeting.extend(text)
    false
  }) catch trouble {
    fail before_enter(trouble)
  }

  greeting
}

// Ends the simulator's input, and shows what it says until it exits or the time runs out. Call this
// only between lines, since the end of input would deliver half a line.
fn see_off(timeout: Duration, edit watcher: Watcher) {
  claim before Simulator.press_end_of_input(key) {
    last Simulator.modes returned some(modes)
      and tty.means_only(modes, key, :eof)
      and not Simulator.press_end_of_input called
  }

  modes = Simulator.modes() else fail Trouble.terminal_failed
  if tty.key_for(modes, :eof) is some(key) {
    watcher.halt_on_error()
    if not Simulator.press_end_of_input(key) { fail Trouble.terminal_failed }

    // It may be echoed, as ^D, and an error may follow that.
    watcher.errors().expect_text(tty.key_name(key))
  }

  watcher.wait_for_exit(timeout)
}

fn halted(confirmed: Size, take halt: Halt) -> Outcome {
  Outcome { confirmed, ending: :halted(halt) }
}

fn before_enter(trouble: Trouble) -> Halt { Halt { cause: :trouble(trouble), was_entered: false } }
