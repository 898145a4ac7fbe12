// Listens to the simulator, and shows the machinist all that it says.
import io
import ./output
import ./simulator { Simulator }

pub type Trouble = simulator_ended | interrupted | terminal_failed | screen_failed

// Nothing wakes this program when the simulator reads its input, so it has to keep looking.
const shortest_wait = 1ms
const longest_wait = 32ms

// How long the simulator has to be silent before it's taken to have finished writing.
const settling_time = 5ms

pub type Watcher { cleaner: output.Cleaner, printer: output.Printer, is_in_row: Bool = false }

pub fn Watcher.new() -> Watcher {
  Watcher { cleaner: output.Cleaner.new(), printer: output.Printer.new() }
}

// Passes the simulator's cleaned output to `is_done` until that returns true, and returns false if
// the time runs out first. Output doesn't extend the time, since status messages may never stop.
// The second argument of `is_done` says whether the simulator has gone quiet.
pub fn Watcher.wait_until(edit self, timeout: Duration, is_done: fn([u8], Bool) -> Bool) -> Bool {
  deadline = Clock.monotonic() + timeout
  var silence = 0s
  loop {
    // Listen once more after the deadline, in case it was a slow screen that used up the time.
    is_late = Clock.monotonic() >= deadline
    wait = min(shortest_wait + silence, longest_wait)
    match Simulator.listen(wait) {
      :output(bytes) => {
        silence = 0s
        text = @cleaner.clean(bytes)
        @show(text)
        if is_done(text, false) { return true }
      }
      :quiet => {
        silence += wait
        if is_done([], silence >= settling_time) { return true }
      }
      :ended => fail Trouble.simulator_ended
      :canceled | :timed_out => fail Trouble.interrupted
      :malformed => fail Trouble.terminal_failed
    }

    if is_late { return false }
  }
}

fn Watcher.show(edit self, text: [u8]) {
  last = text.last() else return
  @is_in_row = last != '\n'
  io.write_stdout(@printer.printable(text)) catch e {
    fail if e.reason is :canceled { Trouble.interrupted } else { Trouble.screen_failed }
  }
}

// Moves to a new row, so that a message of the tool's own can follow.
pub fn Watcher.end_row(edit self) {
  if @is_in_row { @show("\n") }
}
