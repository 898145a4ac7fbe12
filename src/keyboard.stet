// The machinist's own terminal.
import exec { TerminalModes }
import io
import net
import unix { Terminal }
import ./controls { Machinist }

pub type Keyboard { terminal: (net.ConnId, TerminalModes)? }

// Has keys arrive as they're pressed, if standard input is a terminal. Ctrl-C still interrupts.
pub fn Keyboard.open() -> Keyboard { Keyboard { terminal: take_over_terminal() } }

fn take_over_terminal() -> (net.ConnId, TerminalModes)? {
  if not Terminal.is_terminal(:input) { return none }
  :ok(input) = Exec.standard_stream(:input) else return none
  :ok(original) = Exec.modes(input) else return none

  // After this call, the runtime puts the modes back even if the program panics.
  :done(_) = Terminal.set_input_mode(:no_echo) else return none

  // Ctrl-Z is turned off, since it would pause inside a line.
  var modes = copy original
  modes.set([:icanon, :echo], false)
  modes.set_character(:min, 1)
  modes.set_character(:susp, 0)
  :done = Exec.set_modes(input, modes) else return none
  (input, original)
}

pub fn Keyboard.has_keys(self) -> Bool { @terminal is not none }

// There's nothing to do if this fails, as it does once the terminal has hung up.
pub fn Keyboard.restore(self) {
  if @terminal is some((input, original)) { _ = Exec.set_modes(input, original) }
}

pub Keyboard is Machinist {
  fn next_key(self) -> u8? {
    (input, _) = try @terminal
    var keys = List<u8>()
    _ = Net.read_some(input, edit keys, 1)
    keys.first()
  }

  fn tell(self, message: Str) { io.print_error("patient-paste: {message}") }
}
