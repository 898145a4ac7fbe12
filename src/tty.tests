import exec { TerminalFlag }

fn with_flags(flags: [TerminalFlag], on: Bool) -> TerminalModes {
  var modes = TerminalModes {}
  modes.set(flags, on)
  modes
}

test "the usual keys are named for what they would do" {
  modes = TerminalModes {}
  expect hazard(modes, 0x7f) == :erases and hazard(modes, 0x15) == :erases
  expect hazard(modes, 0x03) == :interrupts and hazard(modes, 0x1a) == :interrupts
  expect hazard(modes, 0x04) == :ends_input
  expect hazard(modes, 0x13) == :controls_flow
  expect hazard(modes, 0x16) == :is_command
  expect hazard(modes, each(0, 1, 0x1b, '\r', 0xff)) == :is_stray
}

test "ordinary text is safe" {
  for byte in "N10 G1\tX-1.5 #1=[2*3] (Ø6 @ 45°)".bytes {
    expect hazard(TerminalModes {}, byte) is none
  }
}

test "a printable key is a hazard once the settings name it" {
  var modes = TerminalModes {}
  modes.set_character(:erase, '#')
  modes.set_character(:eof, '%')
  modes.set_character(:min, 'X')
  expect hazard(modes, '#') == :erases and hazard(modes, '%') == :ends_input
  expect hazard(modes, 'X') is none
}

test "a terminal may alter what's typed" {
  expect hazard(with_flags([:istrip], true), 0xc3) == :is_altered
  expect hazard(TerminalModes { input: iuclc }, each('G', 0xc3)) == :is_altered
  expect hazard(TerminalModes { input: iuclc }, each('g', 0xd7, 0xa9)) is none
}

test "Enter is whichever key ends a line" {
  expect enter_key(TerminalModes {}) == '\r'
  expect enter_key(with_flags([:icrnl, :icanon], false)) == '\r'
  expect enter_key(with_flags([:icrnl], false)) == '\n'
  expect enter_key(with_flags([:igncr], true)) == '\n'
  expect enter_key(with_flags([:igncr, :inlcr], true)) is none
}

test "Enter isn't a key that turns into an editing key" {
  var modes = TerminalModes {}
  modes.set_character(each(:erase, :kill, :werase, :lnext, :rprnt), '\n')
  expect enter_key(modes) is none

  var harmless = TerminalModes {}
  harmless.set_character(each(:eol, :eof, :intr), '\n')
  expect enter_key(harmless) == '\r'
}

test "a special key isn't used if it could also enter a line, or mean something else" {
  var modes = TerminalModes {}
  expect key_for(modes, :eof) == 0x04
  modes.set_character(:eof, each(0, '\r', '\n', modes.character(:intr)))
  expect key_for(modes, :eof) is none
}

test "only a line that's held back without an echo can't be checked" {
  expect can_echo(TerminalModes {}) and can_echo(with_flags([:echo, :icanon], false))
  expect not can_echo(with_flags([:echo], false))
}

test "a line can be read back only from a terminal that collects and echoes it" {
  expect read_back(TerminalModes {}) == ReadBack { key: 0x12, heading: "^R\n" }
  expect read_back(with_flags([:echoctl], false))?.heading == "\u{12}\n"
  expect read_back(with_flags([each(:icanon, :echo, :iexten)], false)) is none

  var modes = TerminalModes {}
  modes.set_character(:rprnt, each(0, modes.character(:kill), modes.character(:lnext)))
  expect read_back(modes) is none
  modes.set_character(:rprnt, each('\r', '\n', modes.character(:werase)))
  expect read_back(modes) is none
}

test "tabs are kept only where they come back as tabs" {
  expect keeps_tabs(TerminalModes {})
  expect not keeps_tabs(with_flags([:icanon], false))
  expect not keeps_tabs(TerminalModes { output: 0x1805 })
}

test key_name {
  3    => "^C"
  0x7f => "^?"
  '#'  => "#"
  0xc3 => "byte 0xc3"
}
