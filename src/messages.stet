// Tells whether a marked message is under way, so that its end can't pass for an echo or an answer.
import ./own_row { OwnRow }
import ./signs { Signs, strip_numbers }

pub type MessageWatch {
  signs: Signs,  // with the prompt that's shown, even if it isn't waited for
  has_cue: Bool,
  // Rows that were left unfinished, less their numbers. Each may be a prompt or a readout, which
  // would otherwise hold up every line.
  abandoned: Set<List<u8>> = Set(),
}

pub fn MessageWatch.new(take signs: Signs, has_cue: Bool) -> MessageWatch {
  MessageWatch { signs, has_cue }
}

pub fn MessageWatch.is_in_message(self, row: OwnRow) -> Bool {
  // A line that's read back needs no echo, and there a message needn't end its row.
  is_read_back = row.source == :terminal_with_read_back
  if is_read_back and not @has_cue { return false }
  text = @signs.after_prompt(row.text) else row.text
  if @signs.is_error(text) { return false }  // The error log knows how long to wait for one.
  is_closed = is_read_back and text.last() is some(']' | '>')
  (@signs.has_open_message(text) or (@signs.may_be_marked_message(text) and not is_closed))
    and not @abandoned.has(strip_numbers(row.text))
}

// Stops waiting for the end of this message, or of any other that stops at the same place.
pub fn MessageWatch.abandon(edit self, row: OwnRow) { @abandoned.add(strip_numbers(row.text)) }
