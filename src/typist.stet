// Types one line into the simulator, and enters it only if its echo is right.
import exec { TerminalModes }
import ./cue { CueWatch }
import ./echo { Echo, Source }
import ./errors { ErrorLog }
import ./repeats { RepeatWatch }
import ./signs { Signs }
import ./simulator { Simulator }
import ./transcript {
  is_redraw_of, is_right_echo, last_row, shows_cue, shows_prompt, shows_prompt_first,
}
import ./tty
import ./watcher { Trouble, Watcher, heard }

pub type PieceSize = Int where 1 <= it <= 256, "has to be from 1 to 256"

pub data Pace { piece_size: PieceSize, timeout: Duration, settle: Duration }

pub type Fault =
  | no_way_to_enter
  | echo_is_off
  | settings_changed
  | bad_echo
  | answered_early
  | not_read
  | no_cue
  | no_enter_echo

// Why a line wasn't confirmed. If Enter was pressed, the simulator may have carried the line out.
pub data Halt { cause: Cause, was_entered: Bool }
pub type Cause = fault(Fault) | trouble(Trouble)

// What became of a line that didn't halt. It's rejected if there was an error at it.
pub type Fate = confirmed | rejected

pub type Typist { pub readonly pace: Pace, pub readonly signs: Signs, echo: Echo }

pub fn Typist.new(pace: Pace, take signs: Signs) -> Typist {
  Typist { pace, signs, echo: Echo.new() }
}

// Takes in what the simulator writes while no line is being sent.
pub fn Typist.overhear(edit self, text: [u8]) { @echo.hear(text, @signs) }

// Whether all that has been heard is a right echo of all that has been typed. It needn't be if the
// line will be read back.
spec fn Typist.has_right_echo(self, modes: TerminalModes) -> Bool {
  typed = Simulator.type_text.calls.flat_map(call => call.args.text)
  tty.read_back(modes) is not none or is_right_echo(heard(), typed, @echo.unfinished_row(), @signs)
}

// Whether the simulator has read each piece, where it could have and the echo doesn't show that.
spec fn has_kept_up(modes: TerminalModes) -> Bool {
  modes.has(:icanon)
    or not modes.has(:echo)
    or after Simulator.type_text(_) returned _ { Simulator.has_unread_input returned false }
}

// Whether the errors have been found to allow a key, since the simulator was last listened to.
spec fn has_heeded_errors() -> Bool {
  last ErrorLog.forbids_keys returned false
    and after Simulator.listen(_) returned _ { ErrorLog.forbids_keys returned false }
}

// Returns once the line has been echoed, entered and read. `modes` are those that it was checked
// against.
pub fn Typist.send(edit self, line: [u8], modes: TerminalModes, edit watcher: Watcher) -> Fate {
  // Each piece is the next one in the line, so nothing is repeated or skipped.
  claim before Simulator.type_text(piece) {
    line.starts_with(Simulator.type_text.calls.flat_map(call => call.args.text) + piece)
  }

  // It's no bigger than was asked for, or than the widest character.
  claim before Simulator.type_text(piece) { piece.size <= max(old @pace.piece_size, 4) }

  // Nothing more is typed after a bad echo, or after Enter.
  claim before Simulator.type_text(_) {
    Typist.await_echo.calls.size == Simulator.type_text.calls.size
      and not Typist.await_echo returned false
      and not Simulator.press_enter called
  }

  // Enter comes once, after the whole line has been typed and checked.
  claim before Simulator.press_enter(_) {
    Simulator.type_text.calls.flat_map(call => call.args.text) == line
      and (line.is_empty() or last Typist.check_whole_line returned true)
      and not Typist.await_echo returned false
      and not Simulator.press_enter called
  }

  // Where the terminal can read the line back, it has.
  claim before Simulator.press_enter(_) {
    line.is_empty()
      or (last Typist.check_whole_line(_, checked, read_back, _) returned true
        and checked == line
        and read_back == tty.read_back(modes))
  }

  // Where it can't, each piece and then Enter follow a right echo of all that has been typed.
  claim before Simulator.type_text(_) { (old self).has_right_echo(modes) }
  claim before Simulator.press_enter(_) { (old self).has_right_echo(modes) }

  // There, and only there, a line is left to settle once all of it has been echoed.
  claim before Simulator.press_enter(_) {
    line.is_empty() or tty.read_back(modes) is not none or last Typist.await_settled returned true
  }

  claim before Typist.await_settled(waiter, _) {
    not line.is_empty()
      and tty.read_back(modes) is none
      and Simulator.type_text.calls.flat_map(call => call.args.text) == line
      and (old self).has_right_echo(modes)
      and waiter.pace == old @pace
  }

  // The terminal's own echo never lets the typing run ahead of a simulator that reads key by key.
  claim before Simulator.type_text(_) { has_kept_up(modes) }
  claim before Simulator.press_enter(_) { has_kept_up(modes) }

  // Under `halt`, no key follows an error.
  claim before Simulator.type_text(_) { has_heeded_errors() }
  claim before Simulator.press_reprint(_) { has_heeded_errors() }
  claim before Simulator.press_enter(_) { has_heeded_errors() }

  // Enter never follows a second answer to the line before, however late that was heard.
  claim before Simulator.press_enter(_) {
    last RepeatWatch.is_answered_twice returned false
      and after Simulator.listen(_) returned _ { RepeatWatch.is_answered_twice returned false }
  }

  // The key for Enter ends a line, under settings that have just been found unchanged.
  claim before Simulator.press_enter(key) {
    tty.is_enter(modes, key) and last Simulator.modes returned some(now) and now == modes
  }

  // A line is read back at most once, just before Enter, and by a key that does nothing else.
  claim before Simulator.press_reprint(key) {
    tty.means_only(modes, key, :rprnt)
      and modes.has(:icanon)
      and modes.has(:iexten)
      and modes.has(:echo)
      and Simulator.type_text.calls.flat_map(call => call.args.text) == line
      and not Simulator.press_reprint called
      and not Simulator.press_enter called
  }

  claim if succeeds {
    Simulator.press_enter returned true and last Simulator.has_unread_input returned false
  }

  // `await_answer` says what has been seen by then, and that's judged by the same signs throughout.
  claim if succeeds { last Typist.await_answer returned fate and fate == result }
  claim @signs == old @signs

  // "Not entered" can be trusted.
  claim if fails Halt { was_entered: false, .. } { Simulator.press_enter never called }

  enter = @type_line(line, modes, edit watcher) catch e {
    fail Halt {
      cause: match e {
        _ if watcher.errors().forbids_keys() => :trouble(:error_reported)
        Fault(fault) => :fault(fault)
        Trouble(trouble) => :trouble(trouble)
      },
      was_entered: false,
    }
  }

  @enter_line(line, enter, modes, edit watcher) catch e {
    fail Halt {
      cause: match e {
        Fault(fault) => :fault(fault)
        Trouble(trouble) => :trouble(trouble)
      },
      was_entered: true,
    }
  }
}

// Returns the key that will enter the line.
fn Typist.type_line(edit self, line: [u8], modes: TerminalModes, edit watcher: Watcher) -> u8 {
  enter = tty.enter_key(modes) else fail Fault.no_way_to_enter
  if not tty.can_echo(modes) { fail Fault.echo_is_off }
  read_back = tty.read_back(modes)
  @echo.start_line(echo_source(modes), line.size)
  watcher.start_line(echo_source(modes))
  var typed: Size = 0
  while typed < line.size {
    invariant Simulator.type_text.calls.flat_map(call => call.args.text) == line[..typed]
    invariant @echo.typed == line[..typed]
    invariant read_back is not none or @echo.heard == heard()
    invariant @echo.first_lead == (old @echo).unfinished_row()
    invariant has_kept_up(modes)
    invariant not Typist.await_echo returned false
    invariant read_back is not none or @echo.accounts_for(@echo.heard, @signs)
    invariant read_back is not none
      or is_right_echo(@echo.heard, @echo.typed, @echo.first_lead, @signs)

    end = piece_end(line, typed, @pace.piece_size)
    watcher.halt_on_second_answer()
    watcher.halt_on_error()
    if not Simulator.type_text(line[typed..end]) { fail Trouble.terminal_failed }
    @echo.expect_text(line[typed..end])
    watcher.expect_text(line[typed..end])
    typed = end
    if not @await_echo(edit watcher) { fail @echo_fault() }

    // Elsewhere, the wait for the echo has already let any error end its row.
    if read_back is not none {
      watcher.hear_out_error(@pace.timeout, text => @overhear(text))
    }
  }

  // A message is heard out before the read-back, so that this is still true at Enter.
  if read_back is not none {
    watcher.hear_out_message(@pace.timeout, _ => {})
  }

  if typed > 0 and not @check_whole_line(line, read_back, edit watcher) { fail @echo_fault() }
  watcher.halt_on_second_answer()
  watcher.halt_on_error()
  if Simulator.modes() != modes { fail Fault.settings_changed }
  prove Simulator.type_text.calls.flat_map(call => call.args.text) == line
  prove line.is_empty() or last Typist.check_whole_line returned true
  prove not Typist.await_echo returned false
  prove last ErrorLog.forbids_keys returned false
  prove has_heeded_errors()
  enter
}

// A piece has whole characters, since a line editor doesn't echo part of one.
fn piece_end(line: [u8], start: Size, piece_size: PieceSize) -> Size {
  require start < line.size
  claim start < result <= line.size and result - start <= max(piece_size, 4)

  var end = start
  while end < line.size {
    next = end + (line.decode_char(end).map(((_, size)) => size) else 1)
    if end > start and next - start > piece_size { break }
    end = next
  }

  end
}

// Why a wait for the echo has failed.
fn Typist.echo_fault(self) -> Fault {
  if @echo.was_answered_early { return :answered_early }
  if @is_ahead_of_simulator() { :not_read } else { :bad_echo }
}

fn echo_source(modes: TerminalModes) -> Source {
  if not modes.has(:echo) { return :simulator }
  if tty.read_back(modes) is none { :terminal } else { :terminal_with_read_back }
}

fn Typist.check_whole_line(
  edit self,
  line: [u8],
  read_back: tty.ReadBack?,
  edit watcher: Watcher,
) -> Bool {
  // A read-back shows the whole line at the start of a row, in what came after it was asked for.
  claim before Simulator.listen(_) { read_back is none or Simulator.press_reprint returned true }
  claim if succeeds and result and read_back is some(reprint) {
    heard().contains(reprint.heading.bytes + line)
  }

  // Otherwise the line settles, and its echo is still right.
  claim if succeeds and result { Typist.await_echo never returned false }
  claim if succeeds and result and read_back is none {
    last Typist.await_settled returned true and @echo.heard == old @echo.heard + heard()
  }

  claim if succeeds and result and read_back is none and (old @echo).is_following(@signs) {
    is_right_echo(@echo.heard, @echo.typed, @echo.first_lead, @signs)
  }

  some(reprint) = read_back else return @await_settled(edit watcher)

  watcher.halt_on_error()

  // This also shows whether the simulator has thrown away input that the terminal had echoed.
  if not Simulator.press_reprint(reprint.key) { fail Trouble.terminal_failed }
  has_come = watcher.wait_for_hidden(@pace.timeout, concat([reprint.heading, line]))
  watcher.hear_out_message(@pace.timeout, _ => {})
  has_come
}

// An echo that looks whole may yet get a doubled key, or turn out to end in half a message.
fn Typist.await_settled(edit self, edit watcher: Watcher) -> Bool {
  claim if succeeds { @echo.heard == old @echo.heard + heard() }
  claim if succeeds and (old @echo).is_following(@signs) { @echo.is_following(@signs) }
  claim if succeeds and result and (old @echo).is_following(@signs) {
    is_right_echo(@echo.heard, @echo.typed, @echo.first_lead, @signs)
  }

  claim if succeeds and result { Typist.await_echo never returned false }

  // The wait runs out, whatever is heard in it.
  claim if succeeds {
    any Watcher.wait_until(_, time, _) returned false { time == @pace.settle }
  }

  _ = watcher.wait_until(@pace.settle, (text, _) => {
    @echo.hear(text, @signs)
    false
  })

  prove @echo.heard == old @echo.heard + heard()

  // A message may still have to end its row.
  @echo.has_echoed(@signs) or @await_echo(edit watcher)
}

fn Typist.await_echo(edit self, edit watcher: Watcher) -> Bool {
  claim if succeeds { @echo.heard == old @echo.heard + heard() }
  claim if succeeds and (old @echo).is_following(@signs) { @echo.is_following(@signs) }
  claim if succeeds and result and (old @echo).is_following(@signs) {
    is_right_echo(@echo.heard, @echo.typed, @echo.first_lead, @signs)
  }

  claim if succeeds and result and @echo.source == :terminal {
    Simulator.has_unread_input returned false
  }

  watcher.wait_until(@pace.timeout, (text, _) => {
    @echo.hear(text, @signs)
    @echo.has_echoed(@signs) and not @is_ahead_of_simulator()
  })
}

// A terminal echoes a key at once, whether or not the simulator is ready for it.
fn Typist.is_ahead_of_simulator(self) -> Bool {
  @echo.source == :terminal and Simulator.has_unread_input()
}

fn Typist.enter_line(
  edit self,
  line: [u8],
  key: u8,
  modes: TerminalModes,
  edit watcher: Watcher,
) -> Fate {
  proved require @echo.typed == line and @echo.source == echo_source(modes)

  // Only what the simulator writes after Enter can confirm the line.
  claim before Simulator.listen(_) { Simulator.press_enter returned true }

  if not Simulator.press_enter(key) { fail Trouble.terminal_failed }
  @await_answer(line, modes, edit watcher)
}

fn Typist.await_answer(edit self, line: [u8], modes: TerminalModes, edit watcher: Watcher) -> Fate {
  proved require @echo.typed == line and @echo.source == echo_source(modes)
  claim if succeeds { last Simulator.has_unread_input returned false }
  claim if succeeds {
    @echo.heard == heard() and @echo.typed == line and @echo.source == echo_source(modes)
  }

  claim if succeeds and @signs.cue is :nothing { @echo.shows_enter(@signs) }

  // If there's a prompt or reply, it came, or else the simulator echoed Enter and then exited.
  // An error can stand in for the reply or that echo, but then the line isn't confirmed.
  claim if succeeds and @signs.cue is not :nothing {
    shows_cue((old @echo).cut_off(@signs), heard(), @signs)
      or (Simulator.listen returned :ended and @echo.shows_enter(@signs))
      or (result == :rejected and (@signs.cue is :reply(_) or Simulator.listen returned :ended))
      or (result == :rejected and shows_prompt((old @echo).cut_off(@signs), heard(), @signs))
  }

  // A simulator that does its own echoing isn't left showing the line as one that it still holds.
  claim if succeeds and not modes.has(:echo) { not is_redraw_of(last_row(heard()), line, @signs) }

  // If a message came before its prompt, a redraw was given 50 ms and didn't come.
  claim if succeeds and not modes.has(:echo) and @signs.cue is :prompt(_) and not line.is_empty() {
    shows_prompt_first(heard(), @signs) or Simulator.listen returned :ended or has_awaited_redraw()
  }

  @echo.expect_enter()
  watcher.expect_enter()
  var watch = CueWatch.new(line, echo_source(modes), @echo.cut_off(@signs))
  has_cue = @signs.cue is not :nothing
  is_taken = @await_taken(edit watch, edit watcher) catch :simulator_ended {
    // The watch has noticed any redraw that the simulator left as it exited.
    proof watch.notices_redraw(@signs)
    prove watch.shows_redraw()
      or modes.has(:echo)
      or not is_redraw_of(last_row(heard()), line, @signs)
    if watch.is_in_doubt() and @is_taken(watch, is_quiet: true) {
      return judge(watch, edit watcher)
    }

    if watch.shows_redraw() { fail Trouble.simulator_ended }

    // A simulator may leave at the end of the program, without another prompt.
    fate = judge(watch, edit watcher)
    has_arrived = @echo.has_echoed_enter(@signs, is_quiet: true) or (has_cue and fate == :rejected)
    if has_arrived and not Simulator.has_unread_input() { return fate }
    if not has_cue { watcher.halt_on_error() }
    fail Trouble.simulator_ended
  }

  // The watch has noticed any redraw that's showing now.
  proof watch.notices_redraw(@signs)
  prove watch.shows_redraw()
    or modes.has(:echo)
    or not is_redraw_of(last_row(heard()), line, @signs)
  fate = judge(watch, edit watcher)
  if not is_taken {
    if not has_cue or watch.has_prompt_after_error() { watcher.halt_on_error() }
    if Simulator.has_unread_input() { fail Fault.not_read }

    // Some simulators write an error in place of their reply.
    lacks_only_reply = match @signs.cue {
      :reply(_) => true
      :both(_, _) => watch.has_prompt_after_error()
      :prompt(_) | :nothing => false
    }

    if fate == :rejected and lacks_only_reply and @echo.has_ended() { return fate }
    fail if has_cue and @echo.has_ended() { Fault.no_cue } else { Fault.no_enter_echo }
  }

  // A simulator that's slow to start may throw its input away as it sets up the terminal, which
  // looks just as if it had read it.
  if not has_cue and modes.has(:icanon) {
    now = Simulator.modes() else fail Trouble.terminal_failed
    if not now.has(:icanon) { fail Fault.settings_changed }
  }

  fate
}

// Call this once the wait for the prompt or reply is over.
fn judge(watch: CueWatch, edit watcher: Watcher) -> Fate {
  if watcher.errors().end_answer(watch.rows_before_cue()) { :rejected } else { :confirmed }
}

// Whether the echo and the watch have both followed all that has been heard since Enter.
spec fn Typist.is_in_step(self, watch: CueWatch) -> Bool {
  watch.heard == @echo.heard
    and @echo.accounts_for_enter(@echo.heard, @signs)
    and watch.accounts_for(watch.heard, @signs)
    and watch.is_wary(watch.heard, @signs)
    and watch.is_alert(@signs)
}

spec fn Typist.shows_taken(self, watch: CueWatch) -> Bool {
  if @signs.cue is :nothing {
    @echo.shows_enter(@signs)
  } else {
    shows_cue(watch.start, watch.heard, @signs)
  }
}

spec fn has_awaited_redraw() -> Bool {
  last Watcher.wait_until(_, timeout, _) returned false and timeout >= 50ms
}

// Waits for the simulator to take the line that has just been entered.
fn Typist.await_taken(edit self, edit watch: CueWatch, edit watcher: Watcher) -> Bool {
  proved require @is_in_step(watch)
  claim @is_in_step(watch)
  claim if fails :simulator_ended { Simulator.listen returned :ended }
  claim if succeeds or fails :simulator_ended { @echo.heard == old @echo.heard + heard() }
  claim if succeeds and result { @shows_taken(watch) }
  claim if succeeds and result and @signs.cue is not :nothing { watch.has_seen_cue() }
  claim if succeeds and result and watch.is_in_doubt() { has_awaited_redraw() }

  deadline = watcher.now() + @pace.timeout
  loop {
    invariant @is_in_step(watch)
    invariant @echo.heard == old @echo.heard + heard()

    is_taken = @await_sign(deadline - watcher.now(), edit watch, edit watcher)
    if not is_taken or not watch.is_in_doubt() { return is_taken }
    was_redrawn = @await_redraw(edit watch, edit watcher)
    if not was_redrawn and @is_taken(watch, is_quiet: false) { return true }
    if watcher.now() >= deadline { return false }
  }
}

// Waits until the line looks as if it has been taken.
fn Typist.await_sign(
  edit self,
  timeout: Duration,
  edit watch: CueWatch,
  edit watcher: Watcher,
) -> Bool {
  proved require @is_in_step(watch)
  claim @is_in_step(watch)
  claim if fails :simulator_ended { Simulator.listen returned :ended }
  claim if succeeds or fails :simulator_ended { @echo.heard == old @echo.heard + heard() }
  claim if succeeds and result { @shows_taken(watch) }
  claim if succeeds and result and @signs.cue is not :nothing { watch.has_seen_cue() }

  var is_taken = false
  _ = watcher.watch_errors_until(timeout, (text, is_quiet, errors) => {
    @echo.hear(text, @signs)
    watch.hear(text, @signs)
    is_taken = @is_taken(watch, is_quiet)

    // A job that's to halt for an error doesn't wait for the reply.
    is_taken or (errors.forbids_keys() and watch.has_prompt_after_error())
  })

  is_taken
}

// Further prompts don't extend this wait, since status messages may never stop.
fn Typist.await_redraw(edit self, edit watch: CueWatch, edit watcher: Watcher) -> Bool {
  proved require @is_in_step(watch)
  claim @is_in_step(watch)
  claim if fails :simulator_ended { Simulator.listen returned :ended }
  claim if succeeds or fails :simulator_ended { @echo.heard == old @echo.heard + heard() }
  claim if succeeds and not result { has_awaited_redraw() }

  earlier_redraws = watch.redraw_count
  watcher.wait_until(cue.redraw_time, (text, _) => {
    @echo.hear(text, @signs)
    watch.hear(text, @signs)
    watch.redraw_count > earlier_redraws
  })
}

fn Typist.is_taken(self, watch: CueWatch, is_quiet: Bool) -> Bool {
  claim if result and @is_in_step(watch) { @shows_taken(watch) }
  claim if result and @signs.cue is not :nothing { watch.has_seen_cue() }

  has_cue = @signs.cue is not :nothing
  has_shown_it = if has_cue {
    watch.has_seen_cue()
  } else {
    @echo.has_echoed_enter(@signs, is_quiet)
  }

  has_shown_it and @echo.has_ended() and not Simulator.has_unread_input()
}
