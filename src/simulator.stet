// The simulator, as seen from its terminal.
import exec { TerminalModes }

pub port Simulator {
  // Returns the terminal's settings as they are now, or none if they can't be read.
  modes() -> TerminalModes?

  // These return false if the terminal didn't take all of it. Some may have been taken.
  type_text(text: [u8]) -> Bool
  press_reprint(key: u8) -> Bool
  press_enter(key: u8) -> Bool
  press_end_of_input(key: u8) -> Bool

  // Whether the terminal holds input that the simulator could read and hasn't.
  has_unread_input() -> Bool

  // :ended comes only after all that the simulator wrote. The terminal's echo of Enter is a line
  // break here, even if it was spelled out.
  listen(wait: Duration) within forever -> output(List<u8>) | quiet | ended
}
