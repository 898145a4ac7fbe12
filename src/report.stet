// Tells the machinist how the job ended.
import exec
import ./errors as error_log { Error }
import ./job { Outcome, SecondAnswer }
import ./program { BadLine }
import ./typist { Cause, Fault, Halt }
import ./watcher { Trouble }

pub table Exit     | code: u8 {
  done             | 0
  refused          | 1
  cannot_start     | 2
  halted           | 3
  simulator_failed | 4
  had_errors       | 5
}

pub data Report { exit: Exit, lines: List<Text> }

const no_cue_warning = "warning: with no prompt or reply, a lost line may have gone unseen"

// `simulator_end` is how the simulator exited, if it did so by itself.
pub fn describe(
  outcome: Outcome,
  line_count: Size,
  simulator_end: exec.StopResult?,
  had_no_cue: Bool = false,
  errors: [Error] = [],
) -> Report {
  claim (result.exit is :done | :simulator_failed)
    == (outcome.ending is :done and errors.is_empty())
  claim (result.exit == :refused) == (outcome.ending is :refused(_))
  claim (result.exit == :cannot_start) == (outcome.ending is :no_prompt_found)
  claim (result.exit == :had_errors)
    == (not errors.is_empty() and outcome.ending is not :refused(_) | :no_prompt_found)

  claim every error in errors { result.lines.has(error.describe()) }

  // The numbers that the machinist reads are the job's own.
  claim if outcome.ending is :refused(bad_lines) {
    every bad in bad_lines {
      result.lines.any(line => line.starts_with("line {bad.number}: "))
    }
  }

  claim if outcome.ending is :quit | :unfit(_) | :halted(_) | :answered_twice(_)
      and not is_halted_after_end(outcome, line_count) {
    result.lines.last()
      == if outcome.confirmed == 0 {
        "no line was confirmed"
      } else {
        "last confirmed line: {outcome.confirmed}"
      }
  }

  claim if outcome.ending is :halted(halt) and halt.was_entered {
    result.lines.has("line {outcome.sent() + 1} was entered, and may have run")
      or (halt.cause == by_error and errors.any(error => error.place == :at(outcome.sent() + 1)))
  }

  claim if outcome.ending is :halted(halt) and not halt.was_entered {
    result.lines.has("line {outcome.sent() + 1} was not entered")
      or (halt.cause == by_error and outcome.sent() >= line_count)
  }

  claim if outcome.ending is :answered_twice(_) {
    result.lines.has("line {outcome.sent() + 1} was entered, and may have run")
  }

  claim if had_no_cue and outcome.confirmed > 0 { result.lines.has(no_cue_warning) }

  failure = describe_failure(simulator_end)
  var report = match outcome.ending {
    :done if not errors.is_empty() => finished_with_errors(outcome)
    :done => Report {
      exit: if failure is none { :done } else { :simulator_failed },
      lines: ["done: {outcome.confirmed.with_noun("line", "lines")} confirmed"],
    }
    :quit => Report { exit: :halted, lines: ["quit", last_confirmed(outcome.confirmed)] }
    :refused(bad_lines) => Report {
      exit: :refused,
      lines: bad_lines.map(describe_bad_line) + ["refused: nothing was typed"],
    }
    :no_prompt_found => Report {
      exit: :cannot_start,
      lines: [
        "no prompt was found, so nothing was typed",
        "give --prompt or --reply, or a longer --startup if the simulator is slow to start",
        "if it's silent, --no-prompt accepts the risk that a lost line goes unseen",
      ],
    }
    :unfit(bad_line) => Report {
      exit: :halted,
      lines: [
        "halted: the terminal's settings have changed",
        describe_bad_line(bad_line),
        last_confirmed(outcome.confirmed),
      ],
    }
    :halted(_) if is_halted_after_end(outcome, line_count) => finished_with_errors(outcome)
    :halted(halt) => Report {
      exit: :halted,
      lines: describe_halt(halt, outcome, line_count, errors),
    }
    :answered_twice(answer) => Report {
      exit: :halted,
      lines: describe_second_answer(answer, outcome, line_count),
    }
  }

  // It may have been in the middle of a long last move.
  if simulator_end is none and outcome.ending is :done | :quit {
    report.lines.insert(0, "the simulator didn't exit, so it was stopped (see --timeout)")
  }

  if failure is some(line) { report.lines.insert(0, line) }
  report.lines = errors.map(error => error.describe()) + report.lines
  if not errors.is_empty() and report.exit is :done | :halted | :simulator_failed {
    report.exit = :had_errors
  }

  if had_no_cue and outcome.confirmed > 0 { report.lines.insert(0, no_cue_warning) }
  report
}

const by_error: Cause = :trouble(:error_reported)

// Whether all that an error has prevented is the end of input, after the last line was confirmed.
fn is_halted_after_end(outcome: Outcome, line_count: Size) -> Bool {
  outcome.ending is :halted(halt)
    and halt.cause == by_error
    and not halt.was_entered
    and outcome.confirmed == line_count
}

fn finished_with_errors(outcome: Outcome) -> Report {
  count = (outcome.sent() - outcome.rejected.size).with_commas()
  total = outcome.sent().with_noun("line", "lines")
  Report { exit: :halted, lines: ["finished with errors: {count} of {total} confirmed"] }
}

fn describe_bad_line(bad_line: BadLine) -> Text {
  "line {bad_line.number}: {bad_line.problem.describe()}"
}

fn describe_halt(halt: Halt, outcome: Outcome, line_count: Size, errors: [Error]) -> List<Text> {
  cause = match halt.cause {
    :fault(fault) => fault_text(fault)
    :trouble(trouble) => trouble_text(trouble)
  }

  number = outcome.sent() + 1
  var lines: List<Text> = ["halted: {cause}"]
  if halt.cause != by_error {
    lines.push(if halt.was_entered { may_have_run(number) } else { not_entered(number) })
  } else {
    // An error at the line has already said what became of it.
    is_rejected = errors.any(error => error.place == :at(number))
    if halt.was_entered and not is_rejected { lines.push(may_have_run(number)) }
    first_unentered = if halt.was_entered { number + 1 } else { number }
    if first_unentered <= line_count { lines.push(not_entered(first_unentered)) }
  }

  lines.push(last_confirmed(outcome.confirmed))
  lines
}

fn describe_second_answer(answer: SecondAnswer, outcome: Outcome, line_count: Size) -> List<Text> {
  number = outcome.sent() + 1
  var lines: List<Text> = [
    "halted: line {number} was answered twice and may have run in parts (see --max-line)",
    may_have_run(number),
  ]

  if number < line_count { lines.push(not_entered(number + 1)) }
  if answer.may_be_to_later_keys {
    lines.push("the second answer may instead have been to the first keys of line {number + 1}")
  }

  lines.push(last_confirmed(outcome.confirmed))
  lines
}

fn may_have_run(number: Int) -> Text { "line {number} was entered, and may have run" }

fn not_entered(number: Int) -> Text { "line {number} was not entered" }

fn last_confirmed(confirmed: Size) -> Text {
  if confirmed == 0 { "no line was confirmed" } else { "last confirmed line: {confirmed}" }
}

table fault_text(fault: Fault) -> Str {
  :no_way_to_enter  => "the terminal's settings leave no key that ends a line"
  :echo_is_off      => "the simulator has turned the echo off, so nothing can be checked"
  :settings_changed => "the terminal's settings changed during the line (see --startup)"
  :bad_echo         => "the echo went wrong or stopped"
  :answered_early   => "the simulator replied early, so part of the line may have run"
  :not_read         => "the simulator didn't read the line in time (see --timeout)"
  :no_cue           => "the simulator's prompt or reply didn't come (see --timeout and --prompt)"
  :no_enter_echo    => "the echo went wrong or stopped at the end of the line"
}

// A job that a second answer has stopped gets an ending of its own, which says more than this.
table trouble_text(trouble: Trouble) -> Str {
  :simulator_ended => "the simulator has exited"
  :interrupted     => "interrupted"
  :terminal_failed => "the simulator's terminal stopped working"
  :screen_failed   => "the simulator's replies can't be shown"
  :error_reported  => "the simulator reported an error"
  :answered_twice  => "a line was answered twice"
}

fn describe_failure(end: exec.StopResult?) -> Text? {
  match try end {
    :exited(0) | :gone | :timed_out => none
    :exited(code) => "the simulator exited with code {code}"
    :killed(signal) => "the simulator was killed by signal {signal}"
  }
}
