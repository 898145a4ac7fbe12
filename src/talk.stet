// Follows what the simulator says by itself, from one line into the next.
//
// A terminal's echo lands wherever the simulator has got to, and its line breaks would put the end
// of a message at the start of a row. So that echo is left out here.
import ./echo { Source }
import ./repeats { RepeatWatch }
import ./signs { Signs }

pub type Talk {
  signs: Signs = Signs {},  // with the prompt that's shown, even if it isn't waited for
  has_cue: Bool = false,
  source: Source = :simulator,
  typed: List<u8> = [],           // since the last Enter
  unechoed: List<List<u8>> = [],  // pieces that the terminal has yet to echo
  row: List<u8> = [],
  // Rows that were left unfinished, less their numbers. Each may be a prompt or a readout, which
  // would otherwise hold up every line.
  abandoned: Set<List<u8>> = Set(),
  repeats: RepeatWatch = RepeatWatch.idle(),
}

pub fn Talk.new() -> Talk { Talk {} }

pub fn Talk.begin(edit self, signs: Signs, greeting: [u8]) {
  self = Talk { signs: signs.with_shown_prompt(greeting), has_cue: signs.cue is not :nothing }
  @hear(greeting)
}

pub fn Talk.start_line(edit self, source: Source) {
  @source = source
  @unechoed.clear()
}

pub fn Talk.expect_text(edit self, piece: [u8]) {
  @typed.extend(piece)
  if @source != :simulator { @unechoed.push(piece) }
}

pub fn Talk.expect_enter(edit self) {
  line = replace(edit @typed, [])
  if @has_cue {
    @repeats = RepeatWatch.new(if @source == :simulator { line } else { none })
  }

  @row.clear()
  @unechoed.clear()
  if @source != :simulator { @unechoed.push(['\n']) }
}

pub fn Talk.hear(edit self, text: [u8]) {
  for byte in text {
    @row.push(byte)
    if @unechoed.first() is some(piece) and @row.ends_with(piece) {
      @row.truncate(@row.size - piece.size)
      @unechoed.remove(0)
    } else if byte == '\n' {
      _ = @row.pop()
      @read_row(is_finished: true)
      @row.clear()
    }
  }

  if not text.is_empty() { @read_row(is_finished: false) }
}

fn Talk.read_row(edit self, is_finished: Bool) {
  keys: [u8] = if @source == :simulator { @typed } else { [] }
  @repeats.read_row(@row, is_finished, keys, @signs)
}

// Whether the last line that was entered has been answered twice.
pub fn Talk.is_answered_twice(self) -> Bool { @repeats.is_answered_twice() }

// Whether the simulator may have read part of a line that hasn't been entered.
pub fn Talk.may_have_read_keys(self) -> Bool {
  not @typed.is_empty() and @source != :terminal_with_read_back
}

// Whether a marked message may be under way, whose end could pass for an echo or an answer.
pub fn Talk.is_in_message(self) -> Bool {
  // A line that's read back needs no echo, and there a message needn't end its row.
  is_read_back = @source == :terminal_with_read_back
  if is_read_back and not @has_cue { return false }
  text = @signs.after_prompt(@row) else @row
  if @signs.is_error(text) { return false }  // The error log knows how long to wait for one.
  is_closed = is_read_back and text.last() is some(']' | '>')
  (@signs.has_open_message(text) or (@signs.may_begin_status(text) and not is_closed))
    and not @abandoned.has(without_numbers(@row))
}

// Stops waiting for the end of this message, or of any other that stops at the same place.
pub fn Talk.abandon_message(edit self) { @abandoned.add(without_numbers(@row)) }

fn without_numbers(row: [u8]) -> List<u8> { row.filter(byte => byte is not '0'..='9' | '.' | '-') }
