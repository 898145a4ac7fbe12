// Looks for the cue in cleaned output, as that arrives.
import ./signs { Signs }

pub type CueWatch {
  line: List<u8>,
  may_be_redrawn: Bool,
  row: List<u8> = [],
  has_heard_status: Bool = false,
  pub readonly has_seen_cue: Bool = false,
}

// `line` is the one that has just been entered, if any. A simulator that does its own echoing may
// redraw that line.
pub fn CueWatch.new(line: [u8], may_be_redrawn: Bool = false) -> CueWatch {
  CueWatch { line, may_be_redrawn }
}

pub fn CueWatch.hear(edit self, text: [u8], signs: Signs) {
  for byte in text {
    if byte != '\n' {
      @row.push(byte)
      continue
    }

    @read_row(signs, is_finished: true)
    if has_status(signs, @row) { @has_heard_status = true }
    @row.clear()
  }

  @read_row(signs, is_finished: false)
}

fn CueWatch.read_row(edit self, signs: Signs, is_finished: Bool) {
  has_stray_key = @may_be_redrawn
    and @has_heard_status
    and signs.after_whole_prompt(@row) is some(rest)
    and signs.is_lone_key(rest)
  if shows_cue(signs, @row, @line, is_finished) and not has_stray_key { @has_seen_cue = true }
}

// Whether a finished row is a status message, or a prompt that one has cut off. A reply such as
// "ok [12]" is neither.
fn has_status(signs: Signs, row: [u8]) -> Bool {
  rest = signs.after_prompt(row) else return signs.is_status(row)
  signs.find_status(rest) < rest.size
}

// Whether this row shows the cue that follows `line`. A prompt with that line after it doesn't
// count, since that's how a simulator redraws a line that hasn't been entered.
fn shows_cue(signs: Signs, row: [u8], line: [u8], is_finished: Bool) -> Bool {
  match signs.cue {
    :prompt(_) if signs.after_prompt(row) is some(rest) => {
      overlap = min(rest.size, line.size)
      overlap == 0 or rest[..overlap] != line[..overlap]
    }
    :prompt(prompt) => not is_finished and not signs.is_status(row) and row.ends_with(prompt)
    :reply(reply) => row.starts_with(reply)
    :nothing => false
  }
}
