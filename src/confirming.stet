// Waits for the simulator to take a line that has been entered, and says what became of it.
part of typist

// How the wait for a line's answer ended.
type WaitEnd = taken | unanswered | simulator_left

fn Typist.await_answer(edit self, line: [u8], modes: TerminalModes, edit watcher: Watcher) -> Fate {
  proved require @echo.typed == line and @echo.source == echo_source(modes)
  claim if succeeds { last Simulator.has_unread_input returned false }
  claim if succeeds {
    @echo.heard == heard() and @echo.typed == line and @echo.source == echo_source(modes)
  }

  claim if succeeds and @signs.cue is :nothing { @echo.shows_enter(@signs) }

  // If there's a prompt or reply, it came, or else the simulator echoed Enter and then exited.
  // An error can stand in for the reply or that echo, but then the line isn't confirmed.
  claim if succeeds and @signs.cue is not :nothing {
    shows_cue((old @echo).cut_off(@signs), heard(), @signs)
      or (Simulator.listen returned :ended and @echo.shows_enter(@signs))
      or (result == :rejected and (@signs.cue is :reply(_) or Simulator.listen returned :ended))
      or (result == :rejected and shows_prompt((old @echo).cut_off(@signs), heard(), @signs))
  }

  // A simulator that does its own echoing isn't left showing the line as one that it still holds.
  claim if succeeds and not modes.has(:echo) { not is_redraw_of(last_row(heard()), line, @signs) }

  // If a message came before its prompt, a redraw was given 50 ms and didn't come.
  claim if succeeds and not modes.has(:echo) and @signs.cue is :prompt(_) and not line.is_empty() {
    shows_prompt_first(heard(), @signs) or Simulator.listen returned :ended or has_awaited_redraw()
  }

  @echo.expect_enter()
  watcher.expect_enter()
  var watch = CueWatch.new(line, echo_source(modes), @echo.cut_off(@signs))
  end = @await_end(edit watch, edit watcher)

  // The watch has noticed any redraw that's showing now, or that the simulator left as it exited.
  proof watch.notices_redraw(@signs)
  prove watch.shows_redraw()
    or modes.has(:echo)
    or not is_redraw_of(last_row(heard()), line, @signs)

  match end {
    :taken => {
      fate = judge(watch, edit watcher)
      if @signs.cue is :nothing { halt_on_slow_start(modes) }
      fate
    }
    :unanswered => @judge_unanswered(watch, edit watcher)
    :simulator_left => @judge_exit(watch, edit watcher)
  }
}

fn Typist.await_end(edit self, edit watch: CueWatch, edit watcher: Watcher) -> WaitEnd {
  proved require @is_in_step(watch)

  is_taken = @await_taken(edit watch, edit watcher) catch :simulator_ended {
    return :simulator_left
  }

  if is_taken { :taken } else { :unanswered }
}

// A simulator that's slow to start may throw its input away as it sets up the terminal. With no
// prompt or reply, that looks just as if it had read it.
fn halt_on_slow_start(modes: TerminalModes) {
  if not modes.has(:icanon) { return }
  now = Simulator.modes() else fail Trouble.terminal_failed
  if not now.has(:icanon) { fail Fault.settings_changed }
}

// A simulator may leave at the end of the program, without another prompt or reply.
fn Typist.judge_exit(self, watch: CueWatch, edit watcher: Watcher) -> Fate {
  if watch.is_in_doubt() and @is_taken(watch, is_quiet: true) { return judge(watch, edit watcher) }
  if watch.shows_redraw() { fail Trouble.simulator_ended }

  has_cue = @signs.cue is not :nothing
  fate = judge(watch, edit watcher)
  has_arrived = @echo.has_echoed_enter(@signs, is_quiet: true) or (has_cue and fate == :rejected)
  if has_arrived and not Simulator.has_unread_input() { return fate }
  if not has_cue { watcher.halt_on_error() }
  fail Trouble.simulator_ended
}

fn Typist.judge_unanswered(self, watch: CueWatch, edit watcher: Watcher) -> Fate {
  if @lacks_only_reply(watch) { return @let_error_stand_in(watch, edit watcher) }
  _ = judge(watch, edit watcher)
  if @signs.cue is :nothing { watcher.halt_on_error() }
  fail @answer_fault()
}

// Why a wait for the answer has failed.
fn Typist.answer_fault(self) -> Fault {
  if Simulator.has_unread_input() { return :not_read }
  if @signs.cue is not :nothing and @echo.has_ended() { :no_cue } else { :no_enter_echo }
}

// Some simulators write an error in place of their reply. So an error may stand in for the reply,
// but never for a prompt, which still has to follow it.
fn Typist.lacks_only_reply(self, watch: CueWatch) -> Bool {
  match @signs.cue {
    :reply(_) => true
    :both(_, _) => watch.has_prompt_after_error()
    :prompt(_) | :nothing => false
  }
}

// Others write the reply after the error, and that mustn't pass for the next line's. So it's waited
// for until the time runs out, unless the job is to halt for the error anyway.
fn Typist.gives_up_on_reply(self, watch: CueWatch, errors: ErrorLog) -> Bool {
  errors.forbids_keys() and @lacks_only_reply(watch)
}

// Rejects a line whose reply didn't come, if it has an error and nothing else is wrong with it.
fn Typist.let_error_stand_in(self, watch: CueWatch, edit watcher: Watcher) -> Fate {
  // Unless a prompt has followed the error, its row may not have ended. The job then halts before
  // the line is judged, since that would cut the error's text short.
  if @signs.cue is :reply(_) { watcher.halt_on_error() }
  fate = judge(watch, edit watcher)
  if @signs.cue is :both(_, _) { watcher.halt_on_error() }

  fault = @answer_fault()
  if fate != :rejected or fault != :no_cue { fail fault }
  fate
}

// Call this once the wait for the prompt or reply is over.
fn judge(watch: CueWatch, edit watcher: Watcher) -> Fate {
  if watcher.errors().end_answer(watch.rows_before_cue()) { :rejected } else { :confirmed }
}

// Whether the echo and the watch have both followed all that has been heard since Enter.
spec fn Typist.is_in_step(self, watch: CueWatch) -> Bool {
  watch.heard == @echo.heard
    and @echo.accounts_for_enter(@echo.heard, @signs)
    and watch.accounts_for(watch.heard, @signs)
    and watch.is_wary(watch.heard, @signs)
    and watch.is_alert(@signs)
}

spec fn Typist.shows_taken(self, watch: CueWatch) -> Bool {
  if @signs.cue is :nothing {
    @echo.shows_enter(@signs)
  } else {
    shows_cue(watch.start, watch.heard, @signs)
  }
}

spec fn has_awaited_redraw() -> Bool {
  last Watcher.wait_until(_, timeout, _) returned false and timeout >= 50ms
}

// Waits for the simulator to take the line that has just been entered.
fn Typist.await_taken(edit self, edit watch: CueWatch, edit watcher: Watcher) -> Bool {
  proved require @is_in_step(watch)
  claim @is_in_step(watch)
  claim if fails :simulator_ended { Simulator.listen returned :ended }
  claim if succeeds or fails :simulator_ended { @echo.heard == old @echo.heard + heard() }
  claim if succeeds and result { @shows_taken(watch) }
  claim if succeeds and result and @signs.cue is not :nothing { watch.has_seen_cue() }
  claim if succeeds and result and watch.is_in_doubt() { has_awaited_redraw() }

  deadline = watcher.now() + @pace.timeout
  loop {
    invariant @is_in_step(watch)
    invariant @echo.heard == old @echo.heard + heard()

    is_taken = @await_sign(deadline - watcher.now(), edit watch, edit watcher)
    if not is_taken or not watch.is_in_doubt() { return is_taken }
    was_redrawn = @await_redraw(edit watch, edit watcher)
    if not was_redrawn and @is_taken(watch, is_quiet: false) { return true }
    if watcher.now() >= deadline { return false }
  }
}

// Waits until the line looks as if it has been taken.
fn Typist.await_sign(
  edit self,
  timeout: Duration,
  edit watch: CueWatch,
  edit watcher: Watcher,
) -> Bool {
  proved require @is_in_step(watch)
  claim @is_in_step(watch)
  claim if fails :simulator_ended { Simulator.listen returned :ended }
  claim if succeeds or fails :simulator_ended { @echo.heard == old @echo.heard + heard() }
  claim if succeeds and result { @shows_taken(watch) }
  claim if succeeds and result and @signs.cue is not :nothing { watch.has_seen_cue() }

  var is_taken = false
  _ = watcher.watch_errors_until(timeout, (text, is_quiet, errors) => {
    @echo.hear(text, @signs)
    watch.hear(text, @signs)
    is_taken = @is_taken(watch, is_quiet)
    is_taken or @gives_up_on_reply(watch, errors)
  })

  is_taken
}

// Further prompts don't extend this wait, since status messages may never stop.
fn Typist.await_redraw(edit self, edit watch: CueWatch, edit watcher: Watcher) -> Bool {
  proved require @is_in_step(watch)
  claim @is_in_step(watch)
  claim if fails :simulator_ended { Simulator.listen returned :ended }
  claim if succeeds or fails :simulator_ended { @echo.heard == old @echo.heard + heard() }
  claim if succeeds and not result { has_awaited_redraw() }

  earlier_redraws = watch.redraw_count
  watcher.wait_until(cue.redraw_time, (text, _) => {
    @echo.hear(text, @signs)
    watch.hear(text, @signs)
    watch.redraw_count > earlier_redraws
  })
}

fn Typist.is_taken(self, watch: CueWatch, is_quiet: Bool) -> Bool {
  claim if result and @is_in_step(watch) { @shows_taken(watch) }
  claim if result and @signs.cue is not :nothing { watch.has_seen_cue() }

  has_cue = @signs.cue is not :nothing
  has_shown_it = if has_cue {
    watch.has_seen_cue()
  } else {
    @echo.has_echoed_enter(@signs, is_quiet)
  }

  has_shown_it and @echo.has_ended() and not Simulator.has_unread_input()
}
