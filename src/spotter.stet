// Spots errors in a simulator's cleaned output, a row at a time.
//
// An error begins its row, or comes straight after the prompt or the echo so far. The machinist's
// own line may have the same words in it, so this has to know what has been typed.
import ./echo { Source }
import ./signs { Signs }

// The terminal's echo is lost track of in unmarked messages, but it's only ever a few pieces
// behind.
const most_pieces_behind = 8

pub type Spotter {
  signs: Signs,
  row: Row = Row {},
  typing: Typing = Typing {},
  last_entered: List<u8> = [],
  has_begun: Bool = false,  // with line 1's first key
}

// The numbers are positions in the text.
type Row {
  text: List<u8> = [],
  prompt_end: Size = 0,
  typing_start: Size = 0,
  ruled_out: Size = 0,  // No new error begins before this.
  error_start: Size? = none,
}

// The numbers are positions in the keys.
type Typing {
  source: Source = :simulator,
  keys: List<u8> = [],
  piece_ends: List<Size> = [],
  last_piece: List<u8> = [],
  echoed: Size = 0,              // how much is known to have been echoed before the current row
  resumes_at: List<Size> = [0],  // where the echo on the current row may begin, or a redraw
  is_entered: Bool = false,
}

// A part of the row that's the same as some of the keys. It's taken for their echo as far as
// `echo_end`, and the rest may be a message that begins alike.
type Match { start: Int, echo_end: Int, end: Int }

pub fn Spotter.new(take signs: Signs) -> Spotter { Spotter { signs } }

pub fn Spotter.start_line(edit self, source: Source) {
  if not @has_begun { @row.ruled_out = @row.text.size }
  @has_begun = true
  @row.typing_start = @row.text.size
  @typing = Typing { source }
}

pub fn Spotter.expect_text(edit self, piece: [u8]) {
  @typing.keys.extend(piece)
  @typing.piece_ends.push(@typing.keys.size)
  @typing.last_piece = piece
}

pub fn Spotter.expect_enter(edit self) {
  @typing.is_entered = true
  @last_entered = @typing.keys
  if not @typing.keys.is_empty() { @row.ruled_out = @row.text.size }
}

// The simulator has taken the line, so it won't redraw it.
pub fn Spotter.end_line(edit self) { @typing = Typing {} }

// Takes more of the current row, without its line break.
pub fn Spotter.hear(edit self, text: [u8]) {
  if text.is_empty() { return }
  @row.text.extend(text)
  if @signs.after_prompt(@row.text) is some(rest) {
    @row.prompt_end = @row.text.size - rest.size
  } else if @row.prompt_end == 0 and @signs.is_bare_prompt(@row.text) {
    @row.prompt_end = @row.text.size
  }

  @look(is_finished: false)
}

// Returns the row's error.
pub fn Spotter.end_row(edit self) -> List<u8>? {
  error = @cut_off()
  @count_echo()
  @row = Row {}
  error
}

// Returns the row's error as it stands, without waiting for the row to end.
pub fn Spotter.cut_off(edit self) -> List<u8>? {
  @look(is_finished: true)
  start = try @row.error_start.take()
  @row.ruled_out = @row.text.size
  copy @row.text[start..]
}

pub fn Spotter.is_in_error(self) -> Bool { @row.error_start is not none }

// Whether the row ends in an error, or in what may become one and isn't the prompt or the echo.
pub fn Spotter.may_be_in_error(self) -> Bool {
  if @is_in_error() { return true }
  matches = @matches(is_finished: false)
  @has_begun
    and matches.all(found => found.end < @row.text.size)
    and @starts(matches).any(at => @signs.may_begin_error(@text_at(at, matches)))
}

fn Spotter.look(edit self, is_finished: Bool) {
  if not @has_begun or @is_in_error() { return }
  matches = @matches(is_finished)
  for at in @starts(matches) {
    if matches.any(found => @is_in_echo(at, found)) { continue }
    text = @text_at(at, matches)
    if @signs.is_error(text) and not @repeats_line(text, is_finished) {
      @row.text = concat([@row.text[..at], text])
      @row.error_start = at
      return
    }
  }
}

// Where an error could begin, going by its first byte.
fn Spotter.starts(self, matches: [Match]) -> List<Size> {
  var starts = List<Size>()
  for found in matches {
    for at in max(found.start, @row.ruled_out)..min(found.end + 1, @row.text.size) {
      if @signs.may_begin_error(@row.text[at..=at]) { starts.push(at) }
    }
  }

  starts.sorted()
}

// A simulator may garble its echo in the middle of a word, and that's still its echo.
fn Spotter.is_in_echo(self, at: Size, found: Match) -> Bool {
  end = if @typing.source != :simulator { found.echo_end } else { found.end }
  found.start <= at < found.echo_end and @signs.is_error(@row.text[at..end])
}

// Some simulators write each line back, even after the next has been started.
fn Spotter.repeats_line(self, text: [u8], is_finished: Bool) -> Bool {
  if is_finished { text == @last_entered } else { @last_entered.starts_with(text) }
}

// The rest of the row, less a piece that the terminal has echoed into the first word of an error.
fn Spotter.text_at(self, at: Size, matches: [Match]) -> List<u8> {
  text = @row.text[at..]
  if @typing.source == :simulator or @signs.may_begin_error(text) { return text }
  if matches.any(found => at < found.echo_end) { return text }
  for size in 1..text.size {
    if not @signs.may_begin_error(text[..size]) { break }
    rest = text[size..].strip_prefix(@typing.last_piece) else continue
    joined = concat([text[..size], rest])
    if @signs.may_begin_error(joined) { return joined }
  }

  text
}

fn Spotter.matches(self, is_finished: Bool) -> List<Match> {
  var matches = List<Match>()
  for start in [0, @row.prompt_end, @row.typing_start] {
    for first_key in @typing.resumes_at {
      found = @match_at(start, first_key, is_finished)

      // The typing may have started in the middle of a message.
      if found.end > start or start == 0 or start == @row.prompt_end { matches.push_unique(found) }
    }
  }

  matches
}

fn Spotter.match_at(self, start: Size, first_key: Size, is_finished: Bool) -> Match {
  text = @row.text[start..]
  size = echo.shared_size(text, @typing.keys[first_key..])
  redrawn = max(@typing.echoed - first_key, 0)
  follows_prompt = 0 < start == @row.prompt_end

  // Whole pieces are the echo, and so is a whole redraw of the prompt and the line.
  var echo_size = max(@typing.last_piece_end(first_key + size) - first_key, 0)
  if follows_prompt and size >= redrawn { echo_size = max(echo_size, redrawn) }

  // Any more has to run up to the row's end or a message. With no prompt, a redraw has to be whole.
  may_grow = size == text.size and not is_finished
  least = if follows_prompt or may_grow { 0 } else { redrawn }
  for end in reverse max(echo_size + 1, least)..=size {
    rest = text[end..]
    is_message = if is_finished {
      @signs.is_marked_message(rest)
    } else {
      @signs.may_be_marked_message(rest)
    }

    if rest.is_empty() or is_message {
      return Match { start, echo_end: start + end, end: start + size }
    }
  }

  // A message that begins like the line, or quotes it, isn't a redraw.
  is_lookalike = redrawn > 0 and echo_size == 0
  Match { start, echo_end: start + echo_size, end: if is_lookalike { start } else { start + size } }
}

// Where the last of this row's whole pieces ends in so many keys, or else 0. A simulator may still
// be in the middle of the latest one.
fn Typing.last_piece_end(self, key_count: Int) -> Size {
  is_latest_whole = @source != :simulator or @is_entered
  limit = if is_latest_whole { key_count } else { min(key_count, @keys.size - 1) }
  @piece_ends.last_where(end => @echoed < end <= limit) else 0
}

// Works out where the echo will resume, now that the row has ended.
fn Spotter.count_echo(edit self) {
  edit typing = @typing
  size = echo.echo_size(@row.text[@row.typing_start..], typing.keys[typing.echoed..], @signs)
  typing.echoed = if typing.is_entered {
    typing.keys.size
  } else if size == 0 and @row.prompt_end > 0 {
    echo.echo_size(@row.text[@row.prompt_end..], typing.keys, @signs)
  } else {
    typing.echoed + size
  }

  typing.resumes_at = [0, typing.echoed]
  if typing.source != :simulator {
    recent = typing.piece_ends.last_items(most_pieces_behind)
    typing.resumes_at.extend(recent.filter(end => end > typing.echoed))
  }
}
