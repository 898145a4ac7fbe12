// Turns what a simulator writes to its terminal into plain rows of text.

const escape = 0x1b
const bell = 0x07

type State =
  | row_start
  | in_row
  | after_return  // A CR has just ended a row, so an LF doesn't end another.

type Sequence = outside | after_escape | control | command

// Removes escape sequences, and ends each row with one LF. The output may be split anywhere.
pub type Cleaner { state: State = :row_start, sequence: Sequence = :outside }

pub fn Cleaner.new() -> Cleaner { Cleaner {} }

// The text without its line breaks, bells and padding.
spec fn visible(text: [u8]) -> [u8] { text.filter(byte => byte is not '\r' | '\n' | 0x07 | 0) }

spec fn break_count(text: [u8]) -> Int { text.count(byte => byte is '\r' | '\n') }

pub fn Cleaner.clean(edit self, output: [u8]) -> List<u8> {
  // Nothing is made up that could stand in for a dropped key, or a lost Enter.
  claim every key: u8 {
    key == '\n' or result.count(byte => byte == key) <= output.count(byte => byte == key)
  }

  claim break_count(result) <= break_count(output)

  // Only an escape sequence can hide a character, and it ends with its row.
  claim if old @sequence == :outside and not output.has(0x1b) {
    visible(result) == visible(output) and @sequence == :outside
  }

  claim if output.last() is some('\r' | '\n') { @sequence == :outside }

  var text = List<u8>()
  for byte in output {
    if @skips(byte) { continue }
    match (byte, @state) {
      ('\r', :in_row) => {
        text.push('\n')
        @state = :after_return
      }
      ('\r', _) => {}
      ('\n', :after_return) => @state = :row_start
      else => {
        text.push(byte)
        @state = if byte == '\n' { :row_start } else { :in_row }
      }
    }
  }

  text
}

// A line break ends any sequence, so that one which is never finished can't hide all that follows.
fn Cleaner.skips(edit self, byte: u8) -> Bool {
  was = @sequence
  @sequence = match (was, byte) {
    (_, '\r' | '\n') => :outside
    (_, 0x1b) => :after_escape
    (:after_escape, '[') | (:control, ' '..='?') => :control
    (:after_escape, ']') => :command
    (:after_escape, ' '..='/') => :after_escape
    (:command, _) if byte != bell => :command
    else => :outside
  }

  byte is not '\r' | '\n' and (was != :outside or byte == escape or byte == bell or byte == 0)
}

// Turns a terminal's echo of Enter into a line break, where it's spelled out as ^M or ^J.
pub type EnterEcho { awaited: Text?, held: List<u8> = [] }

pub fn EnterEcho.new(take awaited: Text?) -> EnterEcho { EnterEcho { awaited } }

pub fn EnterEcho.translate(edit self, output: [u8]) -> List<u8> {
  var bytes = replace(edit @held, []) + output
  awaited = @awaited else return bytes
  if bytes.cut_bytes(awaited) is (before, some(after)) {
    @awaited = none
    return concat([before, "\r\n", after])
  }

  if bytes.last() == '^' { @held = bytes.split_off(bytes.size - 1) }
  bytes
}

// Makes cleaned output safe to show, so that it can't control the machinist's own terminal.
pub type Printer { partial_char: List<u8> = [] }

pub fn Printer.new() -> Printer { Printer {} }

pub fn Printer.printable(edit self, cleaned: [u8]) -> Text {
  bytes = concat([@partial_char, cleaned])
  whole = bytes.trim_partial_char()
  @partial_char = bytes[whole.size..]
  var text = ""
  for char in whole.utf8_lossy().chars {
    is_safe = char is '\n' | '\t' or not char.is_unsafe_to_print()
    text.push_char(if is_safe { char } else { '\u{fffd}' })
  }

  text
}
