// Says what a simulator's cleaned output has to show. Only claims use this, and it's kept apart
// from the code that follows the output so that one slip can't change both.
import ./signs { Signs, has_exact_prompt }

// What follows the last line break.
pub spec fn last_row(output: [u8]) -> [u8] {
  last = output.last() else return []
  if last == '\n' { [] } else { last_row(output[..output.size - 1]) + [last] }
}

// The rows that a line break has ended, without it.
pub spec fn finished_rows(output: [u8]) -> [[u8]] {
  last = output.last() else return []
  before = output[..output.size - 1]
  if last == '\n' { finished_rows(before) + [last_row(before)] } else { finished_rows(before) }
}

// Whether the output is a right echo of this text: all of it, in order, with nothing after it on
// the last row. `lead` is what the first row had before the text was typed.
pub spec fn is_right_echo(output: [u8], text: [u8], lead: [u8], signs: Signs) -> Bool {
  rows = finished_rows(output)
  row = last_row(output)
  (text.ends_with(row) and rows_echo(rows, text[..text.size - row.size], lead, signs))
    or (row.ends_with(text) and is_prompt_after(rows, row[..row.size - text.size], lead, signs))
}

// Whether these rows echo the text. Each is a message, or has the next part of the text, or redraws
// the prompt and all the text so far.
pub spec fn rows_echo(rows: [[u8]], text: [u8], lead: [u8], signs: Signs) -> Bool {
  if text.is_empty() { return true }
  row = rows.last() else return false
  earlier = rows[..rows.size - 1]
  is_message = may_be_message(row, signs) and rows_echo(earlier, text, lead, signs)
  has_next_part = any at in 0..text.size {
    has_only(row, text[at..], signs) and rows_echo(earlier, text[..at], lead, signs)
  }

  is_redraw = any at in 0..=row.size {
    is_prompt_after(earlier, row[..at], lead, signs) and has_only(row[at..], text, signs)
  }

  is_message or has_next_part or is_redraw
}

// Whether the row has just this text, perhaps with a marked message after it.
pub spec fn has_only(row: [u8], text: [u8], signs: Signs) -> Bool {
  row.starts_with(text) and (row.size == text.size or signs.is_marked(row[text.size..]))
}

// In the middle of a line, a lone byte has been added to it, and a reply means that it was split.
pub spec fn may_be_message(row: [u8], signs: Signs) -> Bool {
  not is_lone_byte(row, signs) and not is_reply(row, signs)
}

pub spec fn is_reply(row: [u8], signs: Signs) -> Bool {
  signs.reply() is some(reply) and row.starts_with(reply) and not signs.begins_with_error(row)
}

pub spec fn is_lone_byte(row: [u8], signs: Signs) -> Bool {
  not row.is_empty() and not signs.is_marked(row) and has_only(row, row[..1], signs)
}

// Whether the row after these begins with the prompt. On the first, that may begin in the lead.
pub spec fn is_prompt_after(rows: [[u8]], start: [u8], lead: [u8], signs: Signs) -> Bool {
  signs.is_prompt(start) or (rows.is_empty() and signs.is_prompt(lead + start))
}

// Whether the output that followed Enter has a line break which can only be Enter's. It has to end
// the line's echo or an empty row, and be answered or else be the last. One that only messages
// follow counts if `has_joined_messages` says that they never begin with a break of their own.
pub spec fn shows_enter(output: [u8], line: [u8], signs: Signs, has_joined_messages: Bool) -> Bool {
  rows = finished_rows(output)
  has_answered_break(rows, line, signs)
    or (rows.last() is some(row) and line.ends_with(row))
    or (has_joined_messages and has_bare_break(rows, line))
}

pub spec fn has_bare_break(rows: [[u8]], line: [u8]) -> Bool {
  row = rows.last() else return false
  line.ends_with(row) or has_bare_break(rows[..rows.size - 1], line)
}

// An answer is a row that isn't a marked message. If messages came first, it has to be more than
// one byte, since it might be the next one's own break, or a stray key.
pub spec fn has_answered_break(rows: [[u8]], line: [u8], signs: Signs) -> Bool {
  row = rows.last() else return false
  earlier = rows[..rows.size - 1]
  is_next = earlier.last() is some(before) and line.ends_with(before)
  is_later = row.size > 1 and has_bare_break(earlier, line)
  ((is_next or is_later) and not signs.is_marked(row)) or has_answered_break(earlier, line, signs)
}

// The last row, if the first had `start` before this output came.
pub spec fn last_row_after(start: [u8], output: [u8]) -> [u8] {
  if finished_rows(output).is_empty() { start + last_row(output) } else { last_row(output) }
}

pub spec fn begins_with_prompt(row: [u8], signs: Signs) -> Bool {
  any at in 0..=row.size { signs.is_prompt(row[..at]) }
}

// Only a prompt that was given may follow other text, and never as part of a marked message.
pub spec fn ends_with_prompt(row: [u8], prompt: [u8], signs: Signs) -> Bool {
  row.ends_with(prompt)
    and not signs.is_prompt_guessed
    and not signs.is_marked(row)
    and not signs.leaves_message_open(row[..row.size - prompt.size])
}

pub spec fn is_prompt_row(row: [u8], signs: Signs) -> Bool {
  prompt = signs.prompt() else return false
  not signs.begins_with_error(row)
    and (begins_with_prompt(row, signs) or ends_with_prompt(row, prompt, signs))
}

// Whether the reply begins this row, or comes straight after its prompt.
pub spec fn has_reply(row: [u8], signs: Signs) -> Bool {
  is_reply(row, signs)
    or any at in 0..=row.size { signs.is_prompt(row[..at]) and is_reply(row[at..], signs) }
}

// Whether this row is enough by itself.
pub spec fn is_cue(row: [u8], signs: Signs) -> Bool {
  if signs.begins_with_error(row) { return false }
  match signs.cue {
    :prompt(_) => is_prompt_row(row, signs)
    :reply(reply) => row.starts_with(reply)
    :both(prompt, _) => has_reply(row, signs) and row.ends_with(prompt)
    :nothing => false
  }
}

// Whether the prompt or reply was showing at some point in this output. If both were given, the
// prompt has to follow the reply.
pub spec fn shows_cue(start: [u8], output: [u8], signs: Signs) -> Bool {
  row = last_row_after(start, output)
  is_cue(row, signs)
    or (shows_earlier_reply(start, output, signs) and is_prompt_row(row, signs))
    or (not output.is_empty() and shows_cue(start, output[..output.size - 1], signs))
}

pub spec fn shows_prompt(start: [u8], output: [u8], signs: Signs) -> Bool {
  is_prompt_row(last_row_after(start, output), signs)
    or (not output.is_empty() and shows_prompt(start, output[..output.size - 1], signs))
}

pub spec fn shows_reply(start: [u8], output: [u8], signs: Signs) -> Bool {
  has_reply(last_row_after(start, output), signs)
    or (not output.is_empty() and shows_reply(start, output[..output.size - 1], signs))
}

// The same, on a row that has ended.
pub spec fn shows_earlier_reply(start: [u8], output: [u8], signs: Signs) -> Bool {
  last = output.last() else return false
  before = output[..output.size - 1]
  if last == '\n' {
    shows_reply(start, before, signs)
  } else {
    shows_earlier_reply(start, before, signs)
  }
}

// Whether the prompt was showing on a new row, and before any row that's a marked message.
pub spec fn shows_prompt_first(output: [u8], signs: Signs) -> Bool {
  rows = finished_rows(output)
  (not rows.is_empty() and has_no_message(rows, signs) and is_cue(last_row(output), signs))
    or (not output.is_empty() and shows_prompt_first(output[..output.size - 1], signs))
}

pub spec fn has_no_message(rows: [[u8]], signs: Signs) -> Bool {
  row = rows.last() else return true
  (not signs.is_marked(row) or begins_with_prompt(row, signs))
    and has_no_message(rows[..rows.size - 1], signs)
}

// Whether this row has the whole prompt and then the line. That leaves out a prompt that ends in a
// number, which could run on into the line.
pub spec fn is_redraw_of(row: [u8], line: [u8], signs: Signs) -> Bool {
  given = signs.prompt() else return false
  prompt = signs.whole_prompt else given
  not line.is_empty() and has_exact_prompt(row, prompt) and row[prompt.size..].starts_with(line)
}

pub proof fn adds_part(rows: [[u8]], row: [u8], at: Int, text: [u8], lead: [u8], signs: Signs) {
  require 0 <= at <= text.size
  claim if rows_echo(rows, text[..at], lead, signs)
      and (if at < text.size {
        has_only(row, text[at..], signs)
      } else {
        may_be_message(row, signs)
      }) {
    rows_echo(rows + [row], text, lead, signs)
  }
}

pub proof fn adds_redraw(rows: [[u8]], row: [u8], at: Int, text: [u8], lead: [u8], signs: Signs) {
  require 0 <= at <= row.size
  claim if is_prompt_after(rows, row[..at], lead, signs) and has_only(row[at..], text, signs) {
    rows_echo(rows + [row], text, lead, signs)
  }
}

pub proof fn ends_row(start: [u8], output: [u8], signs: Signs) {
  spec ended = output + ['\n']
  claim if shows_reply(start, output, signs) or shows_earlier_reply(start, output, signs) {
    shows_earlier_reply(start, ended, signs)
  }
}

// Worked examples, which show that the definition refuses what it should.
pub proof fn a_wrong_echo_is_not_right() {
  claim is_right_echo("X1<0>\n0", "X10", "", Signs {})
  claim not is_right_echo("X1<0>\n", "X10", "", Signs {})
  claim not is_right_echo("X100", "X10", "", Signs {})
  claim not is_right_echo("X1<>\n7\n0", "X10", "", Signs {})
  claim not is_right_echo("X1\nok\n0", "X10", "", Signs { cue: :reply("ok".bytes) })
}
