// Keeps the row that the simulator is writing, without the terminal's echo.
//
// That echo lands wherever the simulator has got to, and its line breaks would put the end of a
// message at the start of a row. A simulator's own echo is left in.
import ./echo { Source }

pub type OwnRow {
  pub readonly source: Source = :simulator,
  pub readonly text: List<u8> = [],
  unechoed: List<List<u8>> = [],  // pieces that the terminal has yet to echo
}

pub fn OwnRow.new() -> OwnRow { OwnRow {} }

pub fn OwnRow.start_line(edit self, source: Source) {
  @source = source
  @unechoed.clear()
}

pub fn OwnRow.expect_text(edit self, piece: [u8]) {
  if @source != :simulator { @unechoed.push(piece) }
}

pub fn OwnRow.expect_enter(edit self) {
  @text.clear()
  @unechoed.clear()
  if @source != :simulator { @unechoed.push(['\n']) }
}

// Gives `read_row` the row whenever it has grown, and once more, with true, as it ends.
pub fn OwnRow.hear(edit self, output: [u8], read_row: fn([u8], Bool)) {
  for byte in output {
    @text.push(byte)
    if @unechoed.first() is some(piece) and @text.ends_with(piece) {
      @text.truncate(@text.size - piece.size)
      @unechoed.remove(0)
    } else if byte == '\n' {
      _ = @text.pop()
      read_row(@text, true)
      @text.clear()
    }
  }

  if not output.is_empty() { read_row(@text, false) }
}
