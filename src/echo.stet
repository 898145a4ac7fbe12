// Follows the echo of one line through a simulator's cleaned output.
//
// A status message runs to the end of its row. So each row is some of the echo, a message, or some
// of the echo and then a message. Nothing inside a message is ever counted, however much it looks
// like the echo, or the 0 in "<X:10>" could stand in for one that was dropped.
//
// None of that is needed if the line will be read back from the terminal before it's entered. The
// echo then only sets the pace, and messages may have any form.
import ./forms { Forms, Row }
import ./signs { Signs }
import ./transcript { finished_rows, has_only, is_prompt_after, is_right_echo, last_row, rows_echo }

// What has been seen of Enter. It's echoed as a line break, but a message may begin with one too.
type Break =
  | unseen
  | seen_last       // Nothing has followed the break yet.
  | before_message  // A message followed it, and may be what it belongs to.
  | is_enter

// What does the echoing.
pub type Source = simulator | terminal | terminal_with_read_back

pub type Echo {
  pub readonly source: Source = :simulator,
  line_size: Size = 0,
  pub readonly typed: List<u8> = [],
  counted: Size = 0,  // how much of that has been echoed, before the current row
  row: List<u8> = [],
  lead: List<u8> = [],       // what the current row had before this line was started
  is_spoiled: Bool = false,  // by a row that's neither the echo nor a message
  pub readonly was_answered_early: Bool = false,
  line_break: Break? = none,  // none until Enter is pressed
  forms: Forms = Forms.new(),
  // For proofs: all that has been heard since the line was started or entered, and its first lead.
  pub readonly heard: ProofOnly<List<u8>> = proof_only([]),
  pub readonly first_lead: ProofOnly<List<u8>> = proof_only([]),
}
  claim @counted <= @typed.size

pub spec fn Echo.unfinished_row(self) -> [u8] { @lead + @row }

// Whether the line is still being typed, and this output bears out what has been counted.
pub spec fn Echo.accounts_for(self, output: [u8], signs: Signs) -> Bool {
  opaque
  rows = finished_rows(output)
  @source != :terminal_with_read_back
    and @line_break is none
    and @row == last_row(output)
    and @lead == (if rows.is_empty() { @first_lead } else { [] })
    and (@is_spoiled or rows_echo(rows, @typed[..@counted], @first_lead, signs))
}

pub spec fn Echo.is_following(self, signs: Signs) -> Bool {
  not @typed.is_empty() and @accounts_for(@heard, signs)
}

// Whether Enter has been pressed, and this output, which followed it, bears out what's been seen.
pub spec fn Echo.accounts_for_enter(self, output: [u8], signs: Signs) -> Bool {
  opaque
  rows = finished_rows(output)
  line_break = @line_break else return false
  if @source == :terminal_with_read_back {
    return line_break == :unseen or (line_break == :is_enter and not rows.is_empty())
  }

  has_its_row = if rows.is_empty() {
    @row.ends_with(last_row(output))
  } else {
    @row == last_row(output) and @lead.is_empty()
  }

  is_over = not @is_spoiled and @counted == @typed.size
  has_its_row and match line_break {
    :unseen => true
    :seen_last => is_over and rows.last() is some(row) and @typed.ends_with(row)
    :before_message => is_over and transcript.has_bare_break(rows, @typed)
    :is_enter => is_over and transcript.has_answered_break(rows, @typed, signs)
  }
}

// Whether what has been heard since Enter shows that it arrived. A terminal that reads lines back
// never loses it, so there any line break will do.
pub spec fn Echo.shows_enter(self, signs: Signs) -> Bool {
  if @source == :terminal_with_read_back { return not finished_rows(@heard).is_empty() }
  may_be_own_break = @source == :simulator and signs.cue is :nothing and @forms.has_own_break
  transcript.shows_enter(@heard, @typed, signs, @forms.has_joined and not may_be_own_break)
}

pub fn Echo.new() -> Echo { Echo {} }

pub fn Echo.start_line(edit self, source: Source, line_size: Size) {
  lead = @lead + @row
  self = Echo { source, line_size, lead, forms: @forms, first_lead: proof_only(lead) }
}

pub fn Echo.expect_text(edit self, text: [u8]) { @typed.extend(text) }

pub fn Echo.expect_enter(edit self) {
  @line_break = :unseen
  @heard = proof_only([])
}

pub fn Echo.hear(edit self, text: [u8], signs: Signs) {
  claim @heard == old @heard + text
  claim if (old self).is_following(signs) { @is_following(signs) }
  claim if (old self).accounts_for_enter(old @heard, signs) { @accounts_for_enter(@heard, signs) }

  for byte in text {
    if @source == :terminal_with_read_back {
      @pick_out(byte)
    } else if byte == '\n' {
      @finish_row(signs)
    } else {
      @row.push(byte)
    }

    @heard = proof_only(@heard + [byte])
  }
}

fn Echo.pick_out(edit self, byte: u8) {
  if @typed.get(@counted) == byte { @counted += 1 }
  if byte == '\n' and @line_break is not none { @line_break = :is_enter }
}

// Whether all that was typed has been echoed, with nothing unexplained after it.
pub fn Echo.has_echoed(self, signs: Signs) -> Bool {
  claim if result and @accounts_for(@heard, signs) {
    is_right_echo(@heard, @typed, @first_lead, signs)
  }

  not @is_spoiled
    and (@row == @typed[@counted..] or after_prompt_with_lead(@lead, @row, signs) == @typed)
}

// A blank line is entered at once, perhaps in the middle of a message or a redrawn prompt. Returns
// what had come of that, so that its end can't pass for Enter or hide a stray key.
pub fn Echo.cut_off(self, signs: Signs) -> [u8] {
  claim @lead.ends_with(result) and (result.is_empty() or @typed.is_empty())

  if @source != :simulator or not @typed.is_empty() { return [] }
  match signs.cue {
    :prompt(_) | :both(_, _) if signs.after_prompt(@lead) is some(rest) => {
      if signs.may_be_marked_message(rest) { rest } else { [] }
    }
    :prompt(_) | :both(_, _) if not signs.is_bare_prompt(@lead) => @lead
    :nothing if signs.may_be_marked_message(@lead) => @lead
    else => []
  }
}

// Whether the line's echo is over, and was still right when its row ended.
pub fn Echo.has_ended(self) -> Bool { not @is_spoiled and @counted == @typed.size }

// Whether Enter has been echoed. `is_quiet` says that the simulator has stopped writing for now.
pub fn Echo.has_echoed_enter(self, signs: Signs, is_quiet: Bool) -> Bool {
  claim if result and @accounts_for_enter(@heard, signs) { @shows_enter(signs) }

  may_be_own_break = @source == :simulator and signs.cue is :nothing and @forms.has_own_break
  match @line_break else :unseen {
    :unseen => false
    :seen_last if may_be_own_break => is_quiet and not signs.may_be_marked_message(@row)
    :seen_last => is_quiet or @forms.has_joined
    :before_message => @forms.has_joined and not may_be_own_break
    :is_enter => true
  }
}

fn Echo.finish_row(edit self, signs: Signs) {
  claim if (old self).is_following(signs) { @accounts_for(@heard + ['\n'], signs) }
  claim if (old self).accounts_for_enter(@heard, signs) and @source != :terminal_with_read_back {
    @accounts_for_enter(@heard + ['\n'], signs)
  }

  spec rows = finished_rows(@heard)
  cut_off = copy @cut_off(signs)
  row = cut_off + replace(edit @row, [])
  var lead = replace(edit @lead, [])
  if not cut_off.is_empty() { lead.clear() }
  size = echo_size(row, @typed[@counted..], signs)

  prove size == 0 or has_only(row, @typed[..@counted + size][@counted..], signs)
  @forms.note(@classify(lead, row, size, signs))
  if size == 0 and @is_stray_at_prompt(lead, row, signs) { @is_spoiled = true }
  if @is_overrun(lead, row, signs) { @is_spoiled = true }

  // A simulator may redraw its prompt and the line after a message. Once the line has been entered,
  // the prompt is for the next one.
  is_over = @line_break is not none and @has_ended()
  if size == 0 and not is_over and after_prompt_with_lead(lead, row, signs) is some(redrawn) {
    @counted = echo_size(redrawn, @typed, signs)
    proof transcript.adds_redraw(
      rows,
      row,
      row.size - redrawn.size,
      @typed[..@counted],
      @first_lead,
      signs,
    )
  } else {
    if size == 0 and @is_in_line() {
      if @line_break is none and signs.is_reply(row) { @was_answered_early = true }
      is_stray = is_lone_byte(row, signs) and after_prompt_with_lead(lead, row, signs) != @typed
      if is_stray or @was_answered_early { @is_spoiled = true }
    }

    // Otherwise the row is the next part of the echo, or a message.
    proof transcript.adds_part(rows, row, @counted, @typed[..@counted + size], @first_lead, signs)
    @counted += size
  }

  if @line_break is some(before) and @has_ended() {
    rest = row[size..]
    is_stray = if @source == :simulator {
      signs.is_lone_key(rest)
    } else {
      is_lone_byte(rest, signs)
    }

    @line_break = before.after_row(rest, is_stray, signs)
  }
}

fn Echo.is_in_line(self) -> Bool { @counted > 0 and @line_break is none | some(:unseen) }

// `size` is how much of the row is the echo.
fn Echo.classify(self, lead: [u8], row: [u8], size: Size, signs: Signs) -> Row {
  if 0 < size < row.size { return :joined_message }
  if size == row.size and @line_break == :unseen {
    return if size == 0 { :blank_enter } else { :before_enter }
  }

  if size > 0 or (row.is_empty() and lead.is_empty()) { return :bare }

  // No reply is due in the middle of a line, so a message there needn't be marked.
  if @is_in_line() or signs.is_marked_message(concat([lead, row])) { :message } else { :other }
}

// Whether a stray key was echoed ahead of the line, or where a blank line's Enter should have been.
// The end of a late reply or message could look the same, so it takes a prompt to tell.
fn Echo.is_stray_at_prompt(self, lead: [u8], row: [u8], signs: Signs) -> Bool {
  is_at_start = @counted == 0 and @line_break == if @typed.is_empty() { :unseen } else { none }
  if not is_at_start or @source != :simulator or signs.prompt() is none { return false }
  rest = after_prompt_with_lead(lead, row, signs)
    else return (lead.is_empty() or signs.is_bare_prompt(lead)) and signs.is_lone_key(row)

  signs.is_lone_key(rest) and echo_size(rest, @typed, signs) == 0
}

// Whether a row has the end of the line, and then keys that weren't typed. No redraw can put that
// right, since one that stalls just short of them would look like the line.
fn Echo.is_overrun(self, lead: [u8], row: [u8], signs: Signs) -> Bool {
  if @source != :simulator or @line_break is not none or @typed.size != @line_size { return false }
  redrawn = after_prompt_with_lead(lead, row, signs)
  text = redrawn else row
  awaited = if redrawn is none { @typed[@counted..] } else { @typed[..] }
  added = text.strip_prefix(awaited) else return false
  if awaited.is_empty() or added.is_empty() { return false }

  // A message may follow the line, or begin like its end, as [MSG] does after the X of X[.
  size = echo_size(text, awaited, signs)
  if signs.is_marked_message(text[size..]) and not signs.is_marked_message(awaited[size..]) {
    return false
  }

  // With no prompt, a longer text may be an unmarked message that has the row to itself.
  redrawn is not none or signs.is_lone_key(added)
}

// `rest` is what the row had besides the echo.
fn Break.after_row(self, rest: [u8], is_stray: Bool, signs: Signs) -> Break {
  match self {
    :unseen => if rest.is_empty() { :seen_last } else { :unseen }
    :seen_last | :before_message if signs.is_marked_message(rest) => :before_message
    :before_message if rest.is_empty() => :seen_last
    :before_message if is_stray => :unseen
    else => :is_enter
  }
}

// Returns what follows the prompt in this row. The prompt may have begun in the row's lead, but
// nothing in the lead counts as the echo.
fn after_prompt_with_lead(lead: [u8], row: [u8], signs: Signs) -> [u8]? {
  claim if result is some(rest) {
    row.ends_with(rest)
      and (signs.is_prompt(row[..row.size - rest.size])
        or signs.is_prompt(lead + row[..row.size - rest.size]))
  }

  if signs.after_prompt(row) is some(rest) { return rest }
  size = (try signs.after_prompt(concat([lead, row]))).size
  if size <= row.size { row[row.size - size..] } else { none }
}

// One byte between two messages is the echo of a key that wasn't typed. `Signs.is_lone_key` also
// knows keys whose echo is longer.
fn is_lone_byte(row: [u8], signs: Signs) -> Bool {
  claim result == transcript.is_lone_byte(row, signs)

  signs.find_marked_message(row) == 1
}

// Returns how many bytes at the start of a finished row are the start of `awaited`. They have to be
// the whole row, or be followed by a marked message. Any other row is a message in itself.
pub fn echo_size(row: [u8], awaited: [u8], signs: Signs) -> Size {
  claim result <= min(row.size, awaited.size) and row[..result] == awaited[..result]
  claim result == 0 or result == row.size or signs.is_marked_message(row[result..])

  matched = shared_size(row, awaited)
  if matched == row.size { return matched }

  // The message may begin like what's awaited, so it can start before the first difference.
  for size in reverse 1..=matched {
    // In "[status]", the message begins at the bracket, and not at the word.
    if signs.is_marked_message(row[size..]) and not signs.is_marked_message(row[size - 1..]) {
      return size
    }
  }

  0
}

// How many bytes these two begin with alike.
pub fn shared_size(first: [u8], second: [u8]) -> Size {
  var size: Size = 0
  while size < min(first.size, second.size) and first[size] == second[size] { size += 1 }
  size
}
