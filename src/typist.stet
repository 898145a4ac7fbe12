// Types one line into the simulator, and enters it only if its echo is right.
part confirming

import exec { TerminalModes }
import ./cue { CueWatch }
import ./echo { Echo, Source }
import ./errors { ErrorLog }
import ./repeats { RepeatWatch }
import ./signs { Signs }
import ./simulator { Simulator }
import ./transcript {
  is_redraw_of, is_right_echo, last_row, shows_cue, shows_prompt, shows_prompt_first,
}
import ./tty
import ./watcher { Trouble, Watcher, heard }

pub type PieceSize = Int where 1 <= it <= 256, "has to be from 1 to 256"

pub data Pace { piece_size: PieceSize, timeout: Duration, settle: Duration }

pub type Fault =
  | no_way_to_enter
  | echo_is_off
  | settings_changed
  | bad_echo
  | answered_early
  | not_read
  | no_cue
  | no_enter_echo

// Why a line wasn't confirmed. If Enter was pressed, the simulator may have carried the line out.
pub data Halt { cause: Cause, was_entered: Bool }
pub type Cause = fault(Fault) | trouble(Trouble)

// What became of a line that didn't halt. It's rejected if there was an error at it.
pub type Fate = confirmed | rejected

pub type Typist { pub readonly pace: Pace, pub readonly signs: Signs, echo: Echo }

pub fn Typist.new(pace: Pace, take signs: Signs) -> Typist {
  Typist { pace, signs, echo: Echo.new() }
}

// Takes in what the simulator writes while no line is being sent.
pub fn Typist.overhear(edit self, text: [u8]) { @echo.hear(text, @signs) }

// Whether all that has been heard is a right echo of all that has been typed. It needn't be if the
// line will be read back.
spec fn Typist.has_right_echo(self, modes: TerminalModes) -> Bool {
  typed = Simulator.type_text.calls.flat_map(call => call.args.text)
  tty.read_back(modes) is not none or is_right_echo(heard(), typed, @echo.unfinished_row(), @signs)
}

// Whether the simulator has read each piece, where it could have and the echo doesn't show that.
spec fn has_kept_up(modes: TerminalModes) -> Bool {
  modes.has(:icanon)
    or not modes.has(:echo)
    or after Simulator.type_text(_) returned _ { Simulator.has_unread_input returned false }
}

// Whether the errors have been found to allow a key, since the simulator was last listened to.
spec fn has_heeded_errors() -> Bool {
  last ErrorLog.forbids_keys returned false
    and after Simulator.listen(_) returned _ { ErrorLog.forbids_keys returned false }
}

// Returns once the line has been echoed, entered and read. `modes` are those that it was checked
// against.
pub fn Typist.send(edit self, line: [u8], modes: TerminalModes, edit watcher: Watcher) -> Fate {
  // Each piece is the next one in the line, so nothing is repeated or skipped.
  claim before Simulator.type_text(piece) {
    line.starts_with(Simulator.type_text.calls.flat_map(call => call.args.text) + piece)
  }

  // It's no bigger than was asked for, or than the widest character.
  claim before Simulator.type_text(piece) { piece.size <= max(old @pace.piece_size, 4) }

  // Nothing more is typed after a bad echo, or after Enter.
  claim before Simulator.type_text(_) {
    Typist.await_echo.calls.size == Simulator.type_text.calls.size
      and not Typist.await_echo returned false
      and not Simulator.press_enter called
  }

  // Enter comes once, after the whole line has been typed and checked.
  claim before Simulator.press_enter(_) {
    Simulator.type_text.calls.flat_map(call => call.args.text) == line
      and (line.is_empty() or last Typist.check_whole_line returned true)
      and not Typist.await_echo returned false
      and not Simulator.press_enter called
  }

  // Where the terminal can read the line back, it has.
  claim before Simulator.press_enter(_) {
    line.is_empty()
      or (last Typist.check_whole_line(_, checked, read_back, _) returned true
        and checked == line
        and read_back == tty.read_back(modes))
  }

  // Where it can't, each piece and then Enter follow a right echo of all that has been typed.
  claim before Simulator.type_text(_) { (old self).has_right_echo(modes) }
  claim before Simulator.press_enter(_) { (old self).has_right_echo(modes) }

  // There, and only there, a line is left to settle once all of it has been echoed.
  claim before Simulator.press_enter(_) {
    line.is_empty() or tty.read_back(modes) is not none or last Typist.await_settled returned true
  }

  claim before Typist.await_settled(waiter, _) {
    not line.is_empty()
      and tty.read_back(modes) is none
      and Simulator.type_text.calls.flat_map(call => call.args.text) == line
      and (old self).has_right_echo(modes)
      and waiter.pace == old @pace
  }

  // The terminal's own echo never lets the typing run ahead of a simulator that reads key by key.
  claim before Simulator.type_text(_) { has_kept_up(modes) }
  claim before Simulator.press_enter(_) { has_kept_up(modes) }

  // Under `halt`, no key follows an error.
  claim before Simulator.type_text(_) { has_heeded_errors() }
  claim before Simulator.press_reprint(_) { has_heeded_errors() }
  claim before Simulator.press_enter(_) { has_heeded_errors() }

  // Enter never follows a second answer to the line before, however late that was heard.
  claim before Simulator.press_enter(_) {
    last RepeatWatch.is_answered_twice returned false
      and after Simulator.listen(_) returned _ { RepeatWatch.is_answered_twice returned false }
  }

  // The key for Enter ends a line, under settings that have just been found unchanged.
  claim before Simulator.press_enter(key) {
    tty.is_enter(modes, key) and last Simulator.modes returned some(now) and now == modes
  }

  // A line is read back at most once, just before Enter, and by a key that does nothing else.
  claim before Simulator.press_reprint(key) {
    tty.means_only(modes, key, :rprnt)
      and modes.has(:icanon)
      and modes.has(:iexten)
      and modes.has(:echo)
      and Simulator.type_text.calls.flat_map(call => call.args.text) == line
      and not Simulator.press_reprint called
      and not Simulator.press_enter called
  }

  claim if succeeds {
    Simulator.press_enter returned true and last Simulator.has_unread_input returned false
  }

  // `await_answer` says what has been seen by then, and that's judged by the same signs throughout.
  claim if succeeds { last Typist.await_answer returned fate and fate == result }
  claim @signs == old @signs

  // "Not entered" can be trusted.
  claim if fails Halt { was_entered: false, .. } { Simulator.press_enter never called }

  enter = @type_line(line, modes, edit watcher) catch e {
    fail Halt {
      cause: match e {
        _ if watcher.errors().forbids_keys() => :trouble(:error_reported)
        Fault(fault) => :fault(fault)
        Trouble(trouble) => :trouble(trouble)
      },
      was_entered: false,
    }
  }

  @enter_line(line, enter, modes, edit watcher) catch e {
    fail Halt {
      cause: match e {
        Fault(fault) => :fault(fault)
        Trouble(trouble) => :trouble(trouble)
      },
      was_entered: true,
    }
  }
}

// Returns the key that will enter the line.
fn Typist.type_line(edit self, line: [u8], modes: TerminalModes, edit watcher: Watcher) -> u8 {
  enter = tty.enter_key(modes) else fail Fault.no_way_to_enter
  if not tty.can_echo(modes) { fail Fault.echo_is_off }
  read_back = tty.read_back(modes)
  @echo.start_line(echo_source(modes), line.size)
  watcher.start_line(echo_source(modes))
  var typed: Size = 0
  while typed < line.size {
    invariant Simulator.type_text.calls.flat_map(call => call.args.text) == line[..typed]
    invariant @echo.typed == line[..typed]
    invariant read_back is not none or @echo.heard == heard()
    invariant @echo.first_lead == (old @echo).unfinished_row()
    invariant has_kept_up(modes)
    invariant not Typist.await_echo returned false
    invariant read_back is not none or @echo.accounts_for(@echo.heard, @signs)
    invariant read_back is not none
      or is_right_echo(@echo.heard, @echo.typed, @echo.first_lead, @signs)

    end = piece_end(line, typed, @pace.piece_size)
    watcher.halt_on_second_answer()
    watcher.halt_on_error()
    if not Simulator.type_text(line[typed..end]) { fail Trouble.terminal_failed }
    @echo.expect_text(line[typed..end])
    watcher.expect_text(line[typed..end])
    typed = end
    if not @await_echo(edit watcher) { fail @echo_fault() }

    // Elsewhere, the wait for the echo has already let any error end its row.
    if read_back is not none {
      watcher.hear_out_error(@pace.timeout, text => @overhear(text))
    }
  }

  // A message is heard out before the read-back, so that this is still true at Enter.
  if read_back is not none {
    watcher.hear_out_message(@pace.timeout, _ => {})
  }

  if typed > 0 and not @check_whole_line(line, read_back, edit watcher) { fail @echo_fault() }
  watcher.halt_on_second_answer()
  watcher.halt_on_error()
  if Simulator.modes() != modes { fail Fault.settings_changed }
  enter
}

// A piece has whole characters, since a line editor doesn't echo part of one.
fn piece_end(line: [u8], start: Size, piece_size: PieceSize) -> Size {
  require start < line.size
  claim start < result <= line.size and result - start <= max(piece_size, 4)

  var end = start
  while end < line.size {
    next = end + (line.decode_char(end).map(((_, size)) => size) else 1)
    if end > start and next - start > piece_size { break }
    end = next
  }

  end
}

// Why a wait for the echo has failed.
fn Typist.echo_fault(self) -> Fault {
  if @echo.was_answered_early { return :answered_early }
  if @is_ahead_of_simulator() { :not_read } else { :bad_echo }
}

fn echo_source(modes: TerminalModes) -> Source {
  if not modes.has(:echo) { return :simulator }
  if tty.read_back(modes) is none { :terminal } else { :terminal_with_read_back }
}

fn Typist.check_whole_line(
  edit self,
  line: [u8],
  read_back: tty.ReadBack?,
  edit watcher: Watcher,
) -> Bool {
  // A read-back shows the whole line at the start of a row, in what came after it was asked for.
  claim before Simulator.listen(_) { read_back is none or Simulator.press_reprint returned true }
  claim if succeeds and result and read_back is some(reprint) {
    heard().contains(reprint.heading.bytes + line)
  }

  // Otherwise the line settles, and its echo is still right.
  claim if succeeds and result { Typist.await_echo never returned false }
  claim if succeeds and result and read_back is none {
    last Typist.await_settled returned true and @echo.heard == old @echo.heard + heard()
  }

  claim if succeeds and result and read_back is none and (old @echo).is_following(@signs) {
    is_right_echo(@echo.heard, @echo.typed, @echo.first_lead, @signs)
  }

  some(reprint) = read_back else return @await_settled(edit watcher)

  watcher.halt_on_error()

  // This also shows whether the simulator has thrown away input that the terminal had echoed.
  if not Simulator.press_reprint(reprint.key) { fail Trouble.terminal_failed }
  has_come = watcher.wait_for_hidden(@pace.timeout, concat([reprint.heading, line]))
  watcher.hear_out_message(@pace.timeout, _ => {})
  has_come
}

// An echo that looks whole may yet get a doubled key, or turn out to end in half a message.
fn Typist.await_settled(edit self, edit watcher: Watcher) -> Bool {
  claim if succeeds { @echo.heard == old @echo.heard + heard() }
  claim if succeeds and (old @echo).is_following(@signs) { @echo.is_following(@signs) }
  claim if succeeds and result and (old @echo).is_following(@signs) {
    is_right_echo(@echo.heard, @echo.typed, @echo.first_lead, @signs)
  }

  claim if succeeds and result { Typist.await_echo never returned false }

  // The wait runs out, whatever is heard in it.
  claim if succeeds {
    any Watcher.wait_until(_, time, _) returned false { time == @pace.settle }
  }

  _ = watcher.wait_until(@pace.settle, (text, _) => {
    @echo.hear(text, @signs)
    false
  })

  prove @echo.heard == old @echo.heard + heard()

  // A message may still have to end its row.
  @echo.has_echoed(@signs) or @await_echo(edit watcher)
}

fn Typist.await_echo(edit self, edit watcher: Watcher) -> Bool {
  claim if succeeds { @echo.heard == old @echo.heard + heard() }
  claim if succeeds and (old @echo).is_following(@signs) { @echo.is_following(@signs) }
  claim if succeeds and result and (old @echo).is_following(@signs) {
    is_right_echo(@echo.heard, @echo.typed, @echo.first_lead, @signs)
  }

  claim if succeeds and result and @echo.source == :terminal {
    Simulator.has_unread_input returned false
  }

  watcher.wait_until(@pace.timeout, (text, _) => {
    @echo.hear(text, @signs)
    @echo.has_echoed(@signs) and not @is_ahead_of_simulator()
  })
}

// A terminal echoes a key at once, whether or not the simulator is ready for it.
fn Typist.is_ahead_of_simulator(self) -> Bool {
  @echo.source == :terminal and Simulator.has_unread_input()
}

fn Typist.enter_line(
  edit self,
  line: [u8],
  key: u8,
  modes: TerminalModes,
  edit watcher: Watcher,
) -> Fate {
  proved require @echo.typed == line and @echo.source == echo_source(modes)

  // Only what the simulator writes after Enter can confirm the line.
  claim before Simulator.listen(_) { Simulator.press_enter returned true }

  if not Simulator.press_enter(key) { fail Trouble.terminal_failed }
  @await_answer(line, modes, edit watcher)
}
