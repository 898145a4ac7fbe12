// Lets the machinist pause, step and quit between lines.
import ./watcher { Watcher }

pub port Machinist {
  // Returns the next key that has been pressed, without waiting.
  next_key() -> u8?
  tell(message: Str)
}

pub type Controls { is_paused: Bool }

pub fn Controls.new(is_paused: Bool) -> Controls { Controls { is_paused } }

type Decision = go | quit

// Returns whether to type this line, waiting for as long as the job is paused. `hear` is
// given what the simulator writes in that time.
pub fn Controls.allow_line(edit self, number: Int, edit watcher: Watcher, hear: fn([u8])) -> Bool {
  var decision = @decide()
  if decision is none {
    watcher.end_row()
    Machinist.tell("paused before line {number}: Space goes on, N types one line, Q quits")
    _ = watcher.wait_until(forever, (text, _) => {
      hear(text)
      decision = @decide()
      decision is not none
    })
  }

  decision == :go
}

// Returns none while the job is paused. Keys after an N are left for the next line.
fn Controls.decide(edit self) -> Decision? {
  while Machinist.next_key() is some(key) {
    match key.lower_ascii() {
      ' ' => @is_paused = not @is_paused
      'n' if @is_paused => return :go
      'q' => return :quit
      else => {}
    }
  }

  if @is_paused { none } else { :go }
}
