test "a halt says whether the next line may have run" {
  halt = Halt { cause: :fault(:bad_echo), was_entered: false }
  expect describe(Outcome { confirmed: 41, ending: :halted(halt) }, none) == Report {
    exit: :halted,
    lines: [
      "halted: the echo went wrong or stopped",
      "line 42 was not entered",
      "last confirmed line: 41",
    ],
  }

  entered = Halt { ..halt, was_entered: true }
  expect describe(Outcome { confirmed: 0, ending: :halted(entered) }, none).lines[1..]
    == ["line 1 was entered, and may have run", "no line was confirmed"]
}

test "a line that no longer suits the settings halts the job" {
  bad_line = BadLine { number: 3, problem: :unsafe_byte(0, '#', :erases) }
  report = describe(Outcome { confirmed: 2, ending: :unfit(bad_line) }, none)
  expect report.exit == :halted
  expect report.lines[1..]
    == ["line 3: # in column 1 would erase what was typed before it", "last confirmed line: 2"]
}

test "a simulator that crashes after the last line isn't a success" {
  done = Outcome { confirmed: 1, ending: :done }
  expect describe(done, each(none, :exited(0))).exit == :done
  expect describe(done, each(:exited(1), :killed(11))).exit == :simulator_failed
}

test "the machinist is told if the simulator had to be stopped" {
  expect describe(Outcome { confirmed: 1, ending: :done }, none).lines
    == ["the simulator didn't exit, so it was stopped (see --timeout)", "done: 1 line confirmed"]
}

test "with no prompt or reply, any confirmed line adds a warning, and changes nothing else" {
  ending: job.Ending = each(
    :done,
    :quit,
    :unfit(BadLine { number: 2, problem: :too_long(9, 8) }),
    :halted(Halt { cause: :fault(:bad_echo), was_entered: true }),
  )

  outcome = Outcome { confirmed: each(0, 1), ending }
  simulator_end: exec.StopResult? = each(none, :exited(0), :exited(1))
  var expected = describe(outcome, simulator_end)
  expect not expected.lines.any(line => line.starts_with("warning"))
  if outcome.confirmed > 0 {
    expected.lines.insert(0, "warning: with no prompt or reply, a lost line may have gone unseen")
  }

  expect describe(outcome, simulator_end, had_no_cue: true) == expected
}
