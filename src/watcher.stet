// Listens to the simulator, shows the machinist all that it says, and notes its errors, its
// unfinished messages and any second answer.
//
// Five followers read the same output, and each answers its own question. The typist has two, since
// they judge the line that's being sent:
//
//   Echo          Has all that was typed been echoed, and then Enter?
//   CueWatch      Has the prompt or reply come since Enter?
//
// The watcher has the others, which have to hear everything, even in a pause or after the last
// line:
//
//   ErrorLog      Which errors have there been, and at which lines? Its Spotter finds them.
//   MessageWatch  Is a marked message under way?
//   RepeatWatch   Has the last line that was entered been answered twice?
//
// The last two read an OwnRow, which leaves out the terminal's echo.
import io
import ./echo { Source }
import ./errors { ErrorLog, OnError }
import ./messages { MessageWatch }
import ./output
import ./own_row { OwnRow }
import ./repeats { RepeatWatch }
import ./signs { Signs }
import ./simulator { Simulator }

pub type Trouble =
  | simulator_ended
  | interrupted
  | terminal_failed
  | screen_failed
  | error_reported
  | answered_twice  // This is about the last line that was entered.

// Nothing wakes this program when the simulator reads its input, so it has to keep looking.
const shortest_wait = 1ms
const longest_wait = 32ms

// How long the simulator has to be silent before it's taken to have finished writing.
const quiet_time = 5ms

// A screen that takes this long over one write has been stopped, as by Ctrl-S or a pager. One
// that's only slow mustn't stop the clock, or endless status messages would put off every timeout.
const shortest_stop = 1s

// After this much silence in the middle of a message, the rest of its row isn't waited for.
const longest_stall = 1s

pub type Watcher { audience: Audience, cleaner: output.Cleaner, time_stopped: Duration = 0s }

// All that the simulator's output is passed on to.
type Audience {
  errors: ErrorLog = ErrorLog.new(),
  own_row: OwnRow = OwnRow.new(),
  messages: MessageWatch = MessageWatch.new(Signs {}, has_cue: false),
  repeats: RepeatWatch = RepeatWatch.new(Signs {}, has_cue: false),
  screen: Screen = Screen {},
}

type Screen { printer: output.Printer = output.Printer.new(), is_in_row: Bool = false }

pub fn Watcher.new() -> Watcher {
  Watcher { audience: Audience {}, cleaner: output.Cleaner.new() }
}

pub fn Watcher.errors(self) -> edit ErrorLog { @audience.errors }

pub fn Watcher.repeats(self) -> read RepeatWatch { @audience.repeats }

// Tells the followers what to look for, now that the simulator's greeting has settled that.
pub fn Watcher.begin(edit self, signs: Signs, on_error: OnError, greeting: [u8]) {
  edit audience = @audience
  audience.errors.look_for(signs, on_error, greeting)
  shown = signs.with_shown_prompt(greeting)
  has_cue = signs.cue is not :nothing
  audience.messages = MessageWatch.new(shown, has_cue)
  audience.repeats = RepeatWatch.new(shown, has_cue)
}

// These three tell the followers what's being typed, so that they can know its echo.
pub fn Watcher.start_line(edit self, source: Source) {
  @audience.errors.start_line(source)
  @audience.own_row.start_line(source)
  @audience.repeats.start_line(source)
}

pub fn Watcher.expect_text(edit self, piece: [u8]) {
  @audience.errors.expect_text(piece)
  @audience.own_row.expect_text(piece)
  @audience.repeats.expect_text(piece)
}

pub fn Watcher.expect_enter(edit self) {
  @audience.errors.expect_enter()
  @audience.own_row.expect_enter()
  @audience.repeats.expect_enter()
}

// The clock for timeouts. It stands still while the screen is stopped, since nobody is listening.
pub fn Watcher.now(self) -> MonotonicTime { Clock.monotonic() - @time_stopped }

// All that the simulator has written so far in this call, once it's cleaned.
pub spec fn heard() -> [u8] {
  output.Cleaner.clean.calls.flat_map(call => call.result else [])
}

// Passes the simulator's cleaned output to `is_done` until that returns true, and returns false if
// the time runs out first. Output doesn't extend the time, since status messages may never stop.
// The second argument of `is_done` says whether the simulator has gone quiet.
pub fn Watcher.wait_until(edit self, timeout: Duration, is_done: fn([u8], Bool) -> Bool) -> Bool {
  @watch_errors_until(timeout, (text, is_quiet, _) => is_done(text, is_quiet))
}

// The same, for a wait that depends on the errors so far.
pub fn Watcher.watch_errors_until(
  edit self,
  timeout: Duration,
  is_done: fn([u8], Bool, ErrorLog) -> Bool,
) -> Bool {
  listen_until(edit @cleaner, edit @time_stopped, timeout, (text, is_quiet) => {
    @audience.hear(text)
    if is_done(text, is_quiet, @audience.errors) { return true }
    if @audience.errors.ends_wait() { fail Trouble.error_reported }
    if @audience.repeats.is_answered_twice() { fail Trouble.answered_twice }
    false
  })
}

// Returns once the simulator has exited or the time has run out.
pub fn Watcher.wait_for_exit(edit self, timeout: Duration) {
  _ = listen_until(edit @cleaner, edit @time_stopped, timeout, (text, _) => {
    @audience.hear(text)
    false
  }) catch :simulator_ended {
    true
  }
}

// Call this before each key.
pub fn Watcher.halt_on_error(self) {
  if @errors().forbids_keys() { fail Trouble.error_reported }
}

// Call this before each piece and Enter.
pub fn Watcher.halt_on_second_answer(self) {
  if @repeats().is_answered_twice() { fail Trouble.answered_twice }
}

// If an error may be under way, waits for the rest of it, and gives `hear` what comes.
pub fn Watcher.hear_out_error(edit self, timeout: Duration, hear: fn([u8])) {
  @hear_out(timeout, hear, audience => audience.errors.may_be_in_error())
}

// The same, for any marked message.
pub fn Watcher.hear_out_message(edit self, timeout: Duration, hear: fn([u8])) {
  @hear_out(
    timeout,
    hear,
    audience => audience.errors.may_be_in_error() or audience.is_in_message(),
  )
  if @audience.is_in_message() { @audience.messages.abandon(@audience.own_row) }
}

fn Watcher.hear_out(
  edit self,
  timeout: Duration,
  hear: fn([u8]),
  is_under_way: fn(Audience) -> Bool,
) {
  if not is_under_way(@audience) { return }
  var last_heard = Clock.monotonic()
  _ = listen_until(edit @cleaner, edit @time_stopped, timeout, (text, _) => {
    @audience.hear(text)
    hear(text)
    if not text.is_empty() { last_heard = Clock.monotonic() }
    not is_under_way(@audience) or Clock.monotonic() - last_heard >= longest_stall
  }) catch :simulator_ended {
    true
  }

  if @errors().may_be_in_error() { @errors().cut_off() }
}

// Waits for exactly this text, and shows everything but that. Returns false if it doesn't come.
pub fn Watcher.wait_for_hidden(edit self, timeout: Duration, awaited: [u8]) -> Bool {
  claim if succeeds and result { heard().contains(awaited) }

  var held = List<u8>()
  spec var so_far: [u8] = []
  has_come = listen_until(edit @cleaner, edit @time_stopped, timeout, (text, _) => {
    invariant so_far.ends_with(held)

    spec so_far += text
    held.extend(text)
    if held.find_bytes(awaited) is some(at) {
      prove appears_at(so_far, awaited, so_far.size - held.size + at)
      held.remove_range(at, at + awaited.size)
      return true
    }

    ruled_out = max(held.size - awaited.size, 0)
    @audience.hear(held[..ruled_out])
    held.remove_range(0, ruled_out)
    false
  }) catch trouble {
    @audience.hear(held)
    fail trouble
  }

  prove so_far == heard()
  @audience.hear(held)
  has_come
}

// Moves to a new row, so that a message of the tool's own can follow.
pub fn Watcher.end_row(edit self) {
  if @audience.screen.is_in_row { @audience.screen.show("\n") }
}

fn listen_until(
  edit cleaner: output.Cleaner,
  edit time_stopped: Duration,
  timeout: Duration,
  is_done: fn([u8], Bool) -> Bool fails Trouble,
) -> Bool {
  // Nothing counts as heard unless the simulator wrote it, and none of that is missed.
  claim before output.Cleaner.clean(_, bytes) {
    last Simulator.listen returned :output(written) and written == bytes
  }

  claim output.Cleaner.clean.calls.size
    == Simulator.listen.calls.count(call => call.result is some(:output(_)))

  var deadline = Clock.monotonic() + timeout, silence = 0s
  loop {
    // Listen once more after the deadline, in case it was a slow screen that used up the time.
    time_left = deadline - Clock.monotonic()
    wait = min(min(shortest_wait + silence, longest_wait), max(time_left, shortest_wait))
    match Simulator.listen(wait) {
      :output(bytes) => {
        silence = 0s
        start = Clock.monotonic()
        is_over = is_done(cleaner.clean(bytes), false)
        time_taken = Clock.monotonic() - start
        if time_taken >= shortest_stop {
          time_stopped += time_taken
          deadline += time_taken
        }

        if is_over { return true }
      }
      :quiet => {
        silence += wait
        if is_done([], silence >= quiet_time) { return true }
      }
      :ended => fail Trouble.simulator_ended
      :canceled | :timed_out => fail Trouble.interrupted
      :malformed => fail Trouble.terminal_failed
    }

    if time_left <= 0s { return false }
  }
}

fn Audience.hear(edit self, text: [u8]) {
  @errors.hear(text)  // An error counts even if it can't be shown.
  @own_row.hear(text, (row, is_finished) => @repeats.read_row(row, is_finished))
  @screen.show(text)
}

fn Audience.is_in_message(self) -> Bool { @messages.is_in_message(@own_row) }

fn Screen.show(edit self, text: [u8]) {
  last = text.last() else return
  @is_in_row = last != '\n'
  io.write_stdout(@printer.printable(text)) catch e {
    fail if e.reason is :canceled { Trouble.interrupted } else { Trouble.screen_failed }
  }
}
