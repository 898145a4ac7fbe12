// Notices a second answer to the last line that was entered, which shows that it ran in parts.
//
// That's a second reply or, if there's none to look for, the same unmarked row and prompt again.
import ./cue
import ./echo { Source }
import ./signs { Signs }

type Stage =
  | silent
  | after_message        // A prompt here may be only a redraw.
  | after_row(List<u8>)  // This is the answer, if the prompt is next.
  | answered(List<u8>)   // by this row, which is left empty if it's the reply that counts
  | repeated(List<u8>)   // Only the prompt is missing.
  | answered_twice
  | unwatched  // No line was entered, or its answer had no row to repeat.

pub type RepeatWatch {
  signs: Signs,  // with the prompt that's shown, even if it isn't waited for
  has_cue: Bool,
  source: Source = :simulator,
  typed: List<u8> = [],    // since the last Enter
  held: List<u8>? = none,  // the last line entered, if the simulator could redraw it
  stage: Stage = :unwatched,
}

pub fn RepeatWatch.new(take signs: Signs, has_cue: Bool) -> RepeatWatch {
  RepeatWatch { signs, has_cue }
}

pub fn RepeatWatch.start_line(edit self, source: Source) { @source = source }

pub fn RepeatWatch.expect_text(edit self, piece: [u8]) { @typed.extend(piece) }

pub fn RepeatWatch.expect_enter(edit self) {
  line = replace(edit @typed, [])
  @held = if @source == :simulator { line } else { none }
  if @has_cue { @stage = :silent }
}

// Whether the last line that was entered has been answered twice.
pub fn RepeatWatch.is_answered_twice(self) -> Bool { @stage == :answered_twice }

// Whether the simulator may have read part of a line that hasn't been entered.
pub fn RepeatWatch.may_have_read_keys(self) -> Bool {
  not @typed.is_empty() and @source != :terminal_with_read_back
}

// Takes the simulator's own row whenever that has grown, and once more as it ends.
pub fn RepeatWatch.read_row(edit self, row: [u8], is_finished: Bool) {
  if @stage is :answered_twice | :unwatched { return }
  if @stage is not :answered(_) | :repeated(_) and @is_redraw(row) {
    if is_finished { @stage = :after_message }
  } else if @signs.reply() is some(reply) {
    text = from_sign(@signs.after_prompt(row) else row, reply, @echoed_keys()) else return
    if @signs.after_reply(text, is_finished) is not none { @count_reply(is_finished) }
  } else {
    rest = @signs.after_prompt(row)
    if rest is not none or (not is_finished and @signs.is_bare_prompt(row)) {
      @count_prompt(is_finished)
    }

    if is_finished { @count_text(rest else row) }
  }
}

// The keys of the next line that the simulator's own rows may have the echo of.
fn RepeatWatch.echoed_keys(self) -> [u8] {
  if @source == :simulator { @typed } else { [] }
}

// A blank line whose Enter was garbled is redrawn as that stray key.
fn RepeatWatch.is_redraw(self, row: [u8]) -> Bool {
  line = @held else return false
  if not line.is_empty() { return cue.is_redraw(@signs, row, line) }
  @signs.after_prompt(row) is some(rest) and @signs.is_lone_key(rest)
}

// The first reply counts only as its row ends, so that it isn't counted again as that grows.
fn RepeatWatch.count_reply(edit self, is_finished: Bool) {
  if @stage is :answered(_) {
    @stage = :answered_twice
  } else if is_finished {
    @stage = :answered([])
  }
}

// The first prompt does too, since it may yet turn out to be a redraw of the line.
fn RepeatWatch.count_prompt(edit self, is_finished: Bool) {
  @stage = match @stage {
    :repeated(_) => :answered_twice
    :after_row(row) if is_finished => :answered(row)
    :silent if is_finished => :unwatched
    else => return
  }
}

fn RepeatWatch.count_text(edit self, text: [u8]) {
  if text.trim().is_empty() { return }
  keys = @echoed_keys()
  @stage = match @stage {
    :answered(row) if from_sign(text, row, keys) == row => :repeated(row)
    _ if not keys.is_empty() => return  // The first answer is over, and this may be the next echo.
    :silent if @signs.is_marked_message(text) => :after_message
    :silent | :after_message | :after_row(_) if not @signs.is_marked_message(text) =>
      :after_row(text)
    else => return
  }
}

// Returns the text from `sign` on, if only an echo comes before that and it's no echo itself.
fn from_sign(text: [u8], sign: [u8], keys: [u8]) -> [u8]? {
  at = try text.find_bytes(sign)
  if not keys.contains(text[..at]) or keys.contains(text[..at + sign.size]) { return none }
  text[at..]
}
