// Lets the machinist pause, step and quit between lines.
import ./watcher { Watcher }

pub port Machinist {
  // Returns the next key that has been pressed, without waiting.
  next_key() -> u8?
  tell(message: Str)
}

pub type Controls { pub readonly is_paused: Bool }

pub fn Controls.new(is_paused: Bool) -> Controls { Controls { is_paused } }

type Decision = go | quit

// Whether the keys that have been read leave the job paused. Each Space turns the pause on or off,
// and an error turns it on.
pub spec fn is_left_paused(was_paused: Bool) -> Bool {
  spaces = Machinist.next_key.calls.count(call => call.result is some(some(' ')))
  was_paused == ((spaces + Controls.force_pause.calls.size) % 2 == 0)
}

// Whether a line may start: no key is waiting, or in a pause, the last one was an N.
pub spec fn may_go(was_paused: Bool) -> Bool {
  if is_left_paused(was_paused) {
    last Machinist.next_key returned some('n' | 'N')
  } else {
    last Machinist.next_key returned none
  }
}

pub spec fn has_quit() -> Bool { Machinist.next_key returned some('q' | 'Q') }

// Returns whether to type this line, waiting for as long as the job is paused. `hear` is
// given what the simulator writes in that time.
pub fn Controls.allow_line(
  edit self,
  number: Int,
  timeout: Duration,
  edit watcher: Watcher,
  hear: fn([u8]),
) -> Bool {
  claim @is_paused == is_left_paused(old @is_paused)

  // Only this call's keys count, so one N can't allow two lines.
  claim if succeeds { result == (may_go(old @is_paused) and not has_quit()) }

  watcher.hear_out_message(timeout, hear)
  loop {
    invariant @is_paused == is_left_paused(old @is_paused) and not has_quit()

    watcher.halt_on_error()
    unshown = watcher.errors().take_unshown()
    for error in unshown {
      watcher.end_row()
      Machinist.tell(error.describe())
    }

    at_once = if unshown.is_empty() { @decide() } else { @hold() }
    if at_once is some(decision) { return decision == :go }
    watcher.end_row()
    Machinist.tell("paused before line {number}: Space goes on, N types one line, Q quits")

    // Only the first error after a line renews the pause, or an alarm that keeps repeating would
    // take every Space.
    was_warned = watcher.errors().has_pausing_error_after_line()
    decision = @await_decision(was_warned, edit watcher, hear)
    if decision == :quit { return false }
    watcher.hear_out_message(timeout, hear)
    if decision == :go and watcher.errors().has_pausing_error_after_line() == was_warned {
      _ = watcher.errors().take_unshown()
      return true
    }
  }
}

// Pauses for an error, and overrules any key that's waiting, other than a Q.
fn Controls.hold(edit self) -> Decision? {
  claim @is_paused == is_left_paused(old @is_paused)
  claim (result == :quit) == has_quit() and result != :go
  claim if result is none { @is_paused and last Machinist.next_key returned none }

  loop {
    invariant @is_paused == is_left_paused(old @is_paused) and not has_quit()

    if not @is_paused { @force_pause() }
    decision = @decide()
    if decision != :go { return decision }
  }
}

// `is_left_paused` counts these calls.
fn Controls.force_pause(edit self) { @is_paused = true }

// Returns none if a new error comes first.
fn Controls.await_decision(
  edit self,
  was_warned: Bool,
  edit watcher: Watcher,
  hear: fn([u8]),
) -> Decision? {
  proved require @is_paused
  claim @is_paused == is_left_paused(true)
  claim if succeeds { (result == :quit) == has_quit() }
  claim if succeeds { (result == :go) == (may_go(true) and not has_quit()) }

  var decision: Decision? = none
  _ = watcher.watch_errors_until(forever, (text, _, errors) => {
    hear(text)
    decision = @decide()
    decision is not none or errors.has_pausing_error_after_line() != was_warned
  })

  decision
}

// Returns none while the job is paused. Keys after an N are left for the next line.
fn Controls.decide(edit self) -> Decision? {
  claim @is_paused == is_left_paused(old @is_paused)
  claim (result == :quit) == has_quit()
  claim (result == :go) == (may_go(old @is_paused) and not has_quit())
  claim if result is none { @is_paused and last Machinist.next_key returned none }

  while Machinist.next_key() is some(key) {
    match key.lower_ascii() {
      ' ' => @is_paused = not @is_paused
      'n' if @is_paused => return :go
      'q' => return :quit
      else => {}
    }
  }

  if @is_paused { none } else { :go }
}
