// What a terminal's settings mean for someone who types into it.
import exec { ControlCharacter, TerminalModes }

// Linux keeps 4,095 bytes of an unfinished line, and echoes any more without keeping them. Its echo
// buffer is no bigger, and has to hold the line and a few bytes more when the line is read back.
pub const longest_buffered_line = 4088

// Two flags of termios(3) that TerminalModes has no names for.
const iuclc: u32 = 0x200
const xtabs: u32 = 0x1800

// Why a byte wouldn't reach the simulator as it's written.
pub table Hazard | description: Str {
  erases         | "would erase what was typed before it"
  interrupts     | "would interrupt the simulator"
  ends_input     | "would end the simulator's input"
  ends_line      | "would end the line early"
  controls_flow  | "would stop or start the terminal's output"
  is_command     | "would be taken as a command to the terminal"
  is_altered     | "would be changed by the terminal"
  is_stray       | "is a stray control character"
}

table hazard_of_key(key: ControlCharacter) -> Hazard? {
  :erase or :kill or :werase             => :erases
  :intr or :quit or :susp                => :interrupts
  :eof                                   => :ends_input
  :eol or :eol2                          => :ends_line
  :start or :stop                        => :controls_flow
  :rprnt or :lnext or :discard or :swtch => :is_command
  :min or :time                          => none  // These two are numbers, and not keys.
}

// Linux takes its capitals from Latin-1, where they include the first byte of many in UTF-8.
spec fn is_capital(byte: u8) -> Bool { byte is 'A'..='Z' | 0xc0..=0xd6 | 0xd8..=0xde }

// Printable or a tab, none of the terminal's special keys, and not changed on its way in.
pub spec fn is_harmless(modes: TerminalModes, byte: u8) -> Bool {
  (byte is '\t' | ' '..='~' or (0x80 <= byte < 0xff and not modes.has(:istrip)))
    and not (is_capital(byte) and (modes.input & 0x200) != 0)
    and every key in ControlCharacter.all { key is :min | :time or modes.character(key) != byte }
}

// Returns what would go wrong if this byte were typed as part of a line.
//
// A special key counts even while its flag is off, because a simulator that edits its own lines
// usually takes its keys from these settings.
pub fn hazard(modes: TerminalModes, byte: u8) -> Hazard? {
  claim (result is none) == is_harmless(modes, byte)

  for key in ControlCharacter.all {
    // A key that's set to 0 is turned off.
    if byte != 0 and modes.character(key) == byte and hazard_of_key(key) is some(found) {
      return found
    }
  }

  if is_control(byte) { return :is_stray }
  if is_altered(modes, byte) { :is_altered } else { none }
}

fn is_altered(modes: TerminalModes, byte: u8) -> Bool {
  (byte >= 0x80 and modes.has(:istrip))
    or (byte is 'A'..='Z' | 0xc0..=0xde and byte != 0xd7 and (modes.input & iuclc) != 0)
}

// 0xff is a tape's rub-out, which the terminal also uses to mark errors.
fn is_control(byte: u8) -> Bool {
  (byte < ' ' and byte != '\t') or byte == 0x7f or byte == 0xff
}

// What the terminal turns a typed key into, or none if it drops it.
spec fn arrives_as(modes: TerminalModes, key: u8) -> u8? {
  if key >= 0x80 and modes.has(:istrip) { return key - 0x80 }
  if is_capital(key) and (modes.input & 0x200) != 0 { return key + 0x20 }
  match key {
    '\r' if modes.has(:igncr) => none
    '\r' if modes.has(:icrnl) => '\n'
    '\n' if modes.has(:inlcr) => '\r'
    else => key
  }
}

// Whether typing this key ends a line, and does nothing else to it.
pub spec fn is_enter(modes: TerminalModes, key: u8) -> Bool {
  arrived = arrives_as(modes, key) else return false
  key is '\r' | '\n'
    and (arrived == '\n' or not modes.has(:icanon))
    and every special in ControlCharacter.all {
      (special is :min | :time or modes.character(special) != key)
        and (special is not :erase | :kill | :werase | :lnext | :rprnt
          or modes.character(special) != arrived)
    }
}

// Whether typing this key has that one meaning, so that it can't enter or erase a line as well.
pub spec fn means_only(modes: TerminalModes, key: u8, meaning: ControlCharacter) -> Bool {
  key is not 0 | '\r' | '\n'
    and arrives_as(modes, key) == key
    and every special in ControlCharacter.all {
      special is :min | :time or (modes.character(special) == key) == (special == meaning)
    }
}

// Returns the byte to type for Enter, or none if the settings leave no way to end a line.
pub fn enter_key(modes: TerminalModes) -> u8? {
  claim if result is some(key) { is_enter(modes, key) }
  claim if result is none { not is_enter(modes, '\r') and not is_enter(modes, '\n') }

  if ends_line(modes, '\r') { '\r' } else if ends_line(modes, '\n') { '\n' } else { none }
}

// Returns how the terminal echoes this key for Enter, if it spells it out and doesn't end the row.
pub fn spelled_enter(modes: TerminalModes, key: u8) -> Text? {
  is_spelled = modes.has(:echo) and modes.has(:echoctl) and not modes.has(:icanon)
  if not is_spelled or (key == '\r' and modes.has(:icrnl)) { return none }
  key_name(if modes.has(:inlcr) { '\r' } else { key })
}

const editing_keys: List<ControlCharacter> = [:erase, :kill, :werase, :lnext, :rprnt]

// `key` is CR or LF. The terminal may swap those, and only then looks for its editing keys.
fn ends_line(modes: TerminalModes, key: u8) -> Bool {
  is_return = key == '\r'
  if (is_return and modes.has(:igncr)) or hazard(modes, key) != :is_stray { return false }
  becomes_return = if is_return { not modes.has(:icrnl) } else { modes.has(:inlcr) }
  if becomes_return and modes.has(:icanon) { return false }
  arrived: u8 = if becomes_return { '\r' } else { '\n' }
  editing_keys.all(editing => modes.character(editing) != arrived)
}

// Returns the key for this special character, or none if it's off or might do something else too.
pub fn key_for(modes: TerminalModes, meaning: ControlCharacter) -> u8? {
  require meaning is not :min | :time
  claim if result is some(key) { means_only(modes, key, meaning) }
  claim if result is none { not means_only(modes, modes.character(meaning), meaning) }

  key = modes.character(meaning)
  if key is 0 | '\r' | '\n' or is_altered(modes, key) { return none }
  for other in ControlCharacter.all {
    if other != meaning and other is not :min | :time and modes.character(other) == key {
      return none
    }
  }

  key
}

// Whether a line can be echoed before it's entered. It can't if the terminal holds it back from the
// simulator and doesn't echo it either.
pub fn can_echo(modes: TerminalModes) -> Bool { modes.has(:echo) or not modes.has(:icanon) }

// A key that has the terminal print the line that it's holding, and what it prints before the line.
pub data ReadBack { key: u8, heading: Text }

// Returns none unless the terminal itself collects and echoes lines, and has a key to reprint them.
pub fn read_back(modes: TerminalModes) -> ReadBack? {
  claim if result is some(reprint) {
    means_only(modes, reprint.key, :rprnt)
      and modes.has(:icanon)
      and modes.has(:iexten)
      and modes.has(:echo)
      and reprint.heading.bytes.last() == '\n'
  }

  // The weaker check of the echo alone isn't used where a control key can reprint the line.
  claim if modes.has(:icanon) and modes.has(:iexten) and modes.has(:echo) and result is none {
    modes.character(:rprnt) >= ' ' or not means_only(modes, modes.character(:rprnt), :rprnt)
  }

  key = try key_for(modes, :rprnt)
  is_on = modes.has(:icanon) and modes.has(:echo) and modes.has(:iexten)
  if not is_on or key >= ' ' { return none }
  ReadBack { key, heading: if modes.has(:echoctl) { "{key_name(key)}\n" } else { "{Char(key)}\n" } }
}

// Whether a tab arrives and is echoed as a tab. A simulator that reads key by key may take it for a
// command, such as to complete a word.
pub fn keeps_tabs(modes: TerminalModes) -> Bool {
  modes.has(:icanon) and (modes.output & xtabs) != xtabs
}

// Returns a byte as stty would write it, such as ^C or #.
pub fn key_name(byte: u8) -> Text {
  if byte >= 0x80 { return "byte 0x{byte.hex(2)}" }
  if is_control(byte) or byte == '\t' { "^{Char(byte ^ 0x40)}" } else { "{Char(byte)}" }
}
