// Looks for the cue in cleaned output, as that arrives.
//
// A simulator that does its own echoing may follow a status message by redrawing its prompt and a
// line that it still holds. So a prompt there is in doubt, until the rest has had time to come.
import ./echo { Source }
import ./signs { Signs }
import ./transcript

pub const redraw_time = 50ms

type Sighting = unseen | in_doubt | certain

// How far the answer has come, where the prompt has to follow a reply.
type Stage = before_reply | after_error | prompted_after_error | on_reply_row | after_reply

pub type CueWatch {
  pub readonly line: List<u8>,
  pub readonly may_be_redrawn: Bool,
  row: List<u8>,
  is_first_row: Bool = true,
  // Whether the terminal's echo of Enter may be yet to come, or have fallen inside a message.
  awaits_terminal: Bool,
  row_count: Int = 0,
  rows_before_sighting: Int = 0,
  prompt_end: Size? = none,  // in the current row
  has_heard_message: Bool = false,
  sighting: Sighting = :unseen,
  stage: Stage = :before_reply,
  // Whether the current row looks like a redraw so far. It may yet turn out to be a message.
  is_redrawing: Bool = false,
  // Whether a message cut off the last redraw, and only messages have followed.
  was_left_redrawn: Bool = false,
  pub readonly redraw_count: Int = 0,
  // For proofs: the row that this began with, and all that has been heard since.
  pub readonly start: ProofOnly<List<u8>>,
  pub readonly heard: ProofOnly<List<u8>> = proof_only([]),
}

// Whether this output bears out what has been seen.
pub spec fn CueWatch.accounts_for(self, output: [u8], signs: Signs) -> Bool {
  opaque
  @row == transcript.last_row_after(@start, output)
    and (@sighting == :unseen or transcript.shows_cue(@start, output, signs))
    and match @stage {
      :before_reply | :after_error => true
      :prompted_after_error => transcript.shows_prompt(@start, output, signs)
      :on_reply_row => transcript.shows_reply(@start, output, signs)
      :after_reply => transcript.shows_earlier_reply(@start, output, signs)
    }
}

// Whether a redraw on the current row has been noticed.
pub spec fn CueWatch.is_alert(self, signs: Signs) -> Bool {
  opaque
  @is_redrawing or not @may_be_redrawn or not transcript.is_redraw_of(@row, @line, signs)
}

// Whether a prompt is certain only if no message came before it.
pub spec fn CueWatch.is_wary(self, output: [u8], signs: Signs) -> Bool {
  opaque
  rows = transcript.finished_rows(output)
  if not @may_be_redrawn or signs.cue is not :prompt(_) or not @start.is_empty() { return true }
  @row == transcript.last_row(output)
    and @is_first_row == rows.is_empty()
    and (@has_heard_message or transcript.has_no_message(rows, signs))
    and (@sighting != :certain or transcript.shows_prompt_first(output, signs))
}

pub proof fn CueWatch.notices_redraw(self, signs: Signs) {
  claim if @accounts_for(@heard, signs)
      and @is_alert(signs)
      and @may_be_redrawn
      and (@start.is_empty() or @line.is_empty())
      and (@has_seen_cue() or not @shows_redraw()) {
    not transcript.is_redraw_of(transcript.last_row(@heard), @line, signs)
  }
}

// `line` is the one that has just been entered, if any, `source` is what echoes its Enter, and
// `row` is what that cut off.
pub fn CueWatch.new(line: [u8], source: Source? = none, row: [u8] = []) -> CueWatch {
  CueWatch {
    line,
    may_be_redrawn: source == :simulator,
    awaits_terminal: source is some(:terminal | :terminal_with_read_back),
    row,
    start: proof_only(row),
  }
}

pub fn CueWatch.has_seen_cue(self) -> Bool { @sighting != :unseen and not @is_redrawing }

// Counts up to the reply, if a prompt has to follow one.
pub fn CueWatch.rows_before_cue(self) -> Int? {
  if @has_seen_cue() or @has_seen_reply() { @rows_before_sighting } else { none }
}

fn CueWatch.has_seen_reply(self) -> Bool { @stage is :on_reply_row | :after_reply }

// Whether an error and then the prompt have come, where a reply was due ahead of the prompt.
pub fn CueWatch.has_prompt_after_error(self) -> Bool {
  @stage == :prompted_after_error and not @shows_redraw()
}

pub fn CueWatch.is_in_doubt(self) -> Bool { @sighting == :in_doubt }

// Whether the simulator is showing a line that it still holds.
pub fn CueWatch.shows_redraw(self) -> Bool { @is_redrawing or @was_left_redrawn }

pub fn CueWatch.hear(edit self, text: [u8], signs: Signs) {
  claim @heard == old @heard + text
  claim if (old self).accounts_for(old @heard, signs) { @accounts_for(@heard, signs) }
  claim if (old self).is_wary(old @heard, signs) { @is_wary(@heard, signs) }
  claim @is_alert(signs)

  for byte in text {
    invariant if (old self).accounts_for(old @heard, signs) { @accounts_for(@heard, signs) }

    if byte == '\n' { @finish_row(signs) } else { @row.push(byte) }
    @heard = proof_only(@heard + [byte])
  }

  @read_row(signs, is_finished: false)
}

fn CueWatch.finish_row(edit self, signs: Signs) {
  claim if (old self).accounts_for(@heard, signs) { @accounts_for(@heard + ['\n'], signs) }
  claim if (old self).is_wary(@heard, signs) { @is_wary(@heard + ['\n'], signs) }

  @read_row(signs, is_finished: true)
  proof transcript.ends_row(@start, @heard, signs)
  if @is_redrawing {
    @sighting = :unseen
    @redraw_count += 1
  }

  @row_count += 1
  if @sighting == :unseen and not @has_seen_reply() { @rows_before_sighting = @row_count }
  if @stage == :on_reply_row { @stage = :after_reply }
  if @stage == :before_reply and signs.is_error(signs.after_prompt(@row) else @row) {
    @stage = :after_error
  }

  is_message = has_marked_message(signs, @row)

  // No reply comes before Enter's line break, so any text there may be a message.
  if is_message or (@is_first_row and not @row.is_empty()) { @has_heard_message = true }
  @was_left_redrawn = is_message and @shows_redraw()
  @awaits_terminal = @awaits_terminal and signs.has_open_message(@row)
  @row.clear()
  @is_first_row = false
  @prompt_end = none
  @is_redrawing = false
}

fn CueWatch.read_row(edit self, signs: Signs, is_finished: Bool) {
  claim if (old self).accounts_for(@heard, signs) { @accounts_for(@heard, signs) }
  claim if (old self).is_wary(@heard, signs) { @is_wary(@heard, signs) }
  claim @is_alert(signs)

  // A prompt with no line break before it follows a message that came just before Enter.
  follows_message = @has_heard_message or @is_first_row or @is_in_doubt()
  if @may_be_redrawn and signs.cue is :prompt(_) and follows_message and @sighting != :certain {
    @read_doubtful_row(signs, is_finished)
  } else if is_redraw(signs, @row, @line) {
    @is_redrawing = @may_be_redrawn
  } else {
    @is_redrawing = false

    // If Enter's echo broke into a message, this is the rest of it. If not, it's just that echo.
    if @awaits_terminal and not @is_first_row { return }
    has_cue = match signs.cue {
      :prompt(_) => is_prompt_row(signs, @row, is_finished)
      :reply(_) => signs.after_reply(@row, is_finished) is not none
      :both(prompt, _) => @read_for_both(prompt, signs, is_finished)
      :nothing => false
    }

    if has_cue { @sighting = :certain }
  }
}

// Returns whether this row has the prompt that follows the reply.
fn CueWatch.read_for_both(edit self, prompt: [u8], signs: Signs, is_finished: Bool) -> Bool {
  proved require signs.prompt() == prompt and signs.cue is :both(_, _)
  claim if (old self).accounts_for(@heard, signs) {
    @accounts_for(@heard, signs) and (not result or transcript.shows_cue(@start, @heard, signs))
  }

  if @stage == :after_reply { return is_prompt_row(signs, @row, is_finished) }
  if signs.after_reply(@row, is_finished) is some(rest) {
    @stage = :on_reply_row
    return not is_finished and rest.ends_with(prompt) and signs.is_bare_prompt(rest)
  }

  if @stage == :after_error and is_prompt_row(signs, @row, is_finished) {
    @stage = :prompted_after_error
  }

  false
}

fn CueWatch.read_doubtful_row(edit self, signs: Signs, is_finished: Bool) {
  if signs.after_prompt(@row) is some(rest) {
    @prompt_end = @row.size - rest.size
  } else if @prompt_end is none and not is_finished and signs.is_bare_prompt(@row) {
    @prompt_end = @row.size
  }

  // Another message may have pushed the rest of the redraw onto a row of its own.
  rest = @row[(@prompt_end else 0)..]
  has_prompt = @prompt_end is not none
  @is_redrawing = echo.echo_size(rest, @line, signs) > 0
    or signs.is_lone_key(rest, is_finished)
    or (has_prompt and not @line.is_empty() and rest.starts_with(@line))
  if is_prompt_row(signs, @row, is_finished) { @sighting = :in_doubt }
}

// Whether a finished row is a marked message, or a prompt that one has cut off. A reply such as
// "ok [12]" is neither.
fn has_marked_message(signs: Signs, row: [u8]) -> Bool {
  rest = signs.after_prompt(row) else return signs.is_marked_message(row)
  signs.find_marked_message(rest) < rest.size
}

// Whether this row has a prompt and then the line, or the start of it. That's how
// a simulator redraws a line that hasn't been entered.
pub fn is_redraw(signs: Signs, row: [u8], line: [u8]) -> Bool {
  rest = signs.after_prompt(row) else return false
  overlap = min(rest.size, line.size)
  overlap > 0 and rest[..overlap] == line[..overlap]
}

fn is_prompt_row(signs: Signs, row: [u8], is_finished: Bool) -> Bool {
  claim if result { transcript.is_prompt_row(row, signs) }

  given = signs.prompt() else return false
  prompt = signs.whole_prompt else given

  // Nothing more is due after a whole prompt, so it counts even if an error would begin like it.
  may_grow = not is_finished and row != prompt
  if signs.is_error(row) or (may_grow and signs.may_begin_error(row)) { return false }
  if signs.is_lookalike(row, prompt, may_grow) { return false }
  signs.after_prompt(row) is not none or (not is_finished and signs.is_bare_prompt(row))
}
