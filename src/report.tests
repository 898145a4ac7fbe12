test "a halt says whether the next line may have run" {
  halt = Halt { cause: :fault(:bad_echo), was_entered: false }
  expect describe(Outcome { confirmed: 41, ending: :halted(halt) }, 50, none) == Report {
    exit: :halted,
    lines: [
      "halted: the echo went wrong or stopped",
      "line 42 was not entered",
      "last confirmed line: 41",
    ],
  }

  entered = Halt { ..halt, was_entered: true }
  expect describe(Outcome { confirmed: 0, ending: :halted(entered) }, 50, none).lines[1..]
    == ["line 1 was entered, and may have run", "no line was confirmed"]
}

test "a line that no longer suits the settings halts the job" {
  bad_line = BadLine { number: 3, problem: :unsafe_byte(0, '#', :erases) }
  report = describe(Outcome { confirmed: 2, ending: :unfit(bad_line) }, 50, none)
  expect report.exit == :halted
  expect report.lines[1..]
    == ["line 3: # in column 1 would erase what was typed before it", "last confirmed line: 2"]
}

test "a simulator that crashes after the last line isn't a success" {
  done = Outcome { confirmed: 1, ending: :done }
  expect describe(done, 1, each(none, :exited(0))).exit == :done
  expect describe(done, 1, each(:exited(1), :killed(11))).exit == :simulator_failed
}

test "the machinist is told if the simulator had to be stopped" {
  expect describe(Outcome { confirmed: 1, ending: :done }, 1, none).lines
    == ["the simulator didn't exit, so it was stopped (see --timeout)", "done: 1 line confirmed"]
}

test "with no prompt or reply, any confirmed line adds a warning, and changes nothing else" {
  ending: job.Ending = each(
    :done,
    :quit,
    :unfit(BadLine { number: 2, problem: :too_long(9, 8) }),
    :halted(Halt { cause: :fault(:bad_echo), was_entered: true }),
  )

  outcome = Outcome { confirmed: each(0, 1), ending }
  simulator_end: exec.StopResult? = each(none, :exited(0), :exited(1))
  var expected = describe(outcome, 2, simulator_end)
  expect not expected.lines.any(line => line.starts_with("warning"))
  if outcome.confirmed > 0 {
    expected.lines.insert(0, "warning: with no prompt or reply, a lost line may have gone unseen")
  }

  expect describe(outcome, 2, simulator_end, had_no_cue: true) == expected
}

test "errors come first, and a job with any is never done" {
  errors = [Error { place: :at(7), text: "error:20" }, Error { place: :after(7), text: "ALARM" }]
  outcome = Outcome { confirmed: 3000, rejected: [7], ending: :done }
  expect describe(outcome, 3000, :exited(1), errors: errors) == Report {
    exit: :had_errors,
    lines: [
      "error at line 7: error:20",
      "error after line 7: ALARM",
      "the simulator exited with code 1",
      "finished with errors: 2,999 of 3,000 lines confirmed",
    ],
  }
}

test "a halt for an error at a line names the next, if there is one" {
  // Under --reply, the line itself halts.
  was_entered = each(false, true)
  outcome = Outcome {
    confirmed: 1,
    rejected: if was_entered { [] } else { [2] },
    ending: :halted(Halt { cause: by_error, was_entered }),
  }

  errors = [Error { place: :at(2), text: "error" }]
  var lines: List<Text> = [
    "error at line 2: error",
    "halted: the simulator reported an error",
    "last confirmed line: 1",
  ]
  expect describe(outcome, 2, none, errors: errors) == Report { exit: :had_errors, lines }
  lines.insert(2, "line 3 was not entered")
  expect describe(outcome, 3, none, errors: errors) == Report { exit: :had_errors, lines }
}

test "an error after the last line isn't a halt" {
  outcome = Outcome { confirmed: 2, ending: :halted(Halt { cause: by_error, was_entered: false }) }
  expect describe(outcome, 2, none, errors: [Error { place: :after(2), text: "ALARM" }]).lines
    == ["error after line 2: ALARM", "finished with errors: 2 of 2 lines confirmed"]
}

test "a later halt counts the lines that were rejected" {
  halt = Halt { cause: :fault(:bad_echo), was_entered: false }
  outcome = Outcome { confirmed: 1, rejected: [2], ending: :halted(halt) }
  report = describe(outcome, 5, none, errors: [Error { place: :at(2), text: "error" }])
  expect report.exit == :had_errors
  expect report.lines[2..] == ["line 3 was not entered", "last confirmed line: 1"]
}

test "a second answer amid the next line's keys may have been to those keys" {
  answer = SecondAnswer { may_be_to_later_keys: true }
  outcome = Outcome { confirmed: 1, ending: :answered_twice(answer) }
  expect describe(outcome, 4, none).lines == [
    "halted: line 2 was answered twice and may have run in parts (see --max-line)",
    "line 2 was entered, and may have run",
    "line 3 was not entered",
    "the second answer may instead have been to the first keys of line 3",
    "last confirmed line: 1",
  ]
}
