// Recognizes what a simulator says by itself: status messages, errors, prompts and replies.
import ./transcript

// How the simulator shows that it's ready for another line.
pub type Cue =
  | prompt(List<u8>)
  | reply(List<u8>)
  | both(prompt: List<u8>, reply: List<u8>)  // The reply comes first.
  | nothing

pub data Signs {
  status_openers: List<Text> = [],
  error_openers: List<Text> = [],
  cue: Cue = :nothing,
  whole_prompt: List<u8>? = none,  // as it was first shown, since --prompt may give just a part
  is_prompt_guessed: Bool = false,
}

pub fn Signs.prompt(self) -> [u8]? {
  if @cue is :prompt(prompt) | :both(prompt, _) { prompt } else { none }
}

pub fn Signs.reply(self) -> [u8]? {
  if @cue is :reply(reply) | :both(_, reply) { reply } else { none }
}

// What README.md calls a marked message: […], <…>, "status" in any case, a --status text, or an
// error.
pub spec fn Signs.is_marked(self, text: [u8]) -> Bool {
  is_doubled = text.get(1) is some('[' | '<')
  (text.first() == '[' and text.has(']') and not is_doubled)
    or (text.first() == '<' and text.has('>') and not is_doubled)
    or (text.size >= 6 and text[..6].equals_no_case_ascii("status"))
    or (any opener in @status_openers { text.starts_with(opener) })
    or @begins_with_error(text)
}

// Whether a marked message begins somewhere in this text, and no bracket has closed it.
pub spec fn Signs.leaves_message_open(self, text: [u8]) -> Bool {
  any at in 0..text.size { @is_open(text[at..]) }
}

spec fn Signs.is_open(self, text: [u8]) -> Bool {
  (text.first() == '[' and not text.has(']'))
    or (text.first() == '<' and not text.has('>'))
    or (text.size >= 6 and text[..6].equals_no_case_ascii("status"))
    or any opener in @status_openers { text.starts_with(opener) }
}

pub spec fn Signs.begins_with_error(self, text: [u8]) -> Bool {
  any opener in @error_openers {
    text.size >= opener.size and text[..opener.size].equals_no_case_ascii(opener)
  }
}

// Whether this text is the prompt, apart from any numbers.
pub spec fn Signs.is_prompt(self, text: [u8]) -> Bool {
  @prompt() is some(prompt) and (is_like(text, prompt) or is_like(text, @whole_prompt else prompt))
}

// Dots and dashes aren't a number by themselves, so only a text with digits may differ.
spec fn is_like(text: [u8], prompt: [u8]) -> Bool {
  text == prompt
    or (without_numbers(text) == without_numbers(prompt)
      and text.any(byte => byte.is_digit())
      and prompt.any(byte => byte.is_digit()))
}

// Whether the row begins with this very prompt, and that doesn't end in a number.
pub spec fn has_exact_prompt(row: [u8], prompt: [u8]) -> Bool {
  row.starts_with(prompt) and prompt.last() is not some('0'..='9' | '.' | '-')
}

spec fn without_numbers(text: [u8]) -> [u8] {
  text.filter(byte => byte is not '0'..='9' | '.' | '-')
}

// Whether this text, which runs to the end of its row, is a marked message. An error counts as one.
pub fn Signs.is_marked_message(self, text: [u8]) -> Bool {
  claim result == @is_marked(text)

  is_bracketed(text)
    or text.first_items(6).equals_no_case_ascii("status")
    or @status_openers.any(opener => text.starts_with(opener))
    or @is_error(text)
}

pub fn Signs.is_error(self, text: [u8]) -> Bool {
  claim result == @begins_with_error(text)

  @error_openers.any(opener => text.first_items(opener.size).equals_no_case_ascii(opener))
}

// Whether the end of an unfinished row is an error, or could turn out to be one.
pub fn Signs.may_begin_error(self, text: [u8]) -> Bool {
  if text.is_empty() { return false }
  @is_error(text)
    or @error_openers.any(opener => opener.bytes.first_items(text.size).equals_no_case_ascii(text))
}

// Whether an unfinished row could turn out to be a marked message.
pub fn Signs.may_be_marked_message(self, row: [u8]) -> Bool {
  first = row.first() else return false
  first is '[' | '<'
    or @is_marked_message(row)
    or "status".bytes.starts_with(row.lower_ascii())
    or @status_openers.any(opener => opener.bytes.starts_with(row))
    or @may_begin_error(row)
}

// Lines have brackets too, so one that's doubled or never closed doesn't begin a message.
fn is_bracketed(text: [u8]) -> Bool {
  match text {
    [_, '[' | '<', ..] => false
    ['[', ..] => text.has(']')
    ['<', ..] => text.has('>')
    else => false
  }
}

// Returns what follows the prompt, if the row begins with it.
pub fn Signs.after_prompt(self, row: [u8]) -> [u8]? {
  from row

  claim if result is some(rest) {
    row.ends_with(rest) and @is_prompt(row[..row.size - rest.size])
  }

  claim if @prompt() is some(given) and has_exact_prompt(row, @whole_prompt else given) {
    result == row[(@whole_prompt else given).size..]
  }

  given = try @prompt()
  if @whole_prompt is some(whole) and strip_prompt(row, whole) is some(rest) { return rest }
  strip_prompt(row, given)
}

// Numbers in a prompt may change, as a line count or a position does.
fn strip_prompt(row: [u8], prompt: [u8]) -> [u8]? {
  from row

  claim if result is some(rest) {
    row.ends_with(rest) and is_like(row[..row.size - rest.size], prompt)
  }

  claim if has_exact_prompt(row, prompt) { result == row[prompt.size..] }

  var in_prompt = 0, in_row = 0
  while in_prompt < prompt.size {
    invariant without_numbers(row[..in_row]) == without_numbers(prompt[..in_prompt])
    invariant is_like(row[..in_row], prompt[..in_prompt])
    invariant in_prompt == in_row or not has_exact_prompt(row, prompt)

    byte = try row.get(in_row)
    if has_number_at(row, in_row) and has_number_at(prompt, in_prompt) {
      proof skips_a_number(prompt, in_prompt, prompt.skip(in_prompt, number))
      proof skips_a_number(row, in_row, row.skip(in_row, number))
      in_prompt = prompt.skip(in_prompt, number)
      in_row = row.skip(in_row, number)
    } else if byte == prompt[in_prompt] {
      in_prompt += 1
      in_row += 1
    } else {
      return none
    }
  }

  row[in_row..]
}

const number = ascii_set("0123456789.-")

// Returns the text without any of the characters that numbers are written with.
pub fn strip_numbers(text: [u8]) -> List<u8> { text.filter(byte => not number.has(byte)) }

fn has_number_at(text: [u8], at: Int) -> Bool {
  text[at..text.skip(at, number)].any(byte => byte.is_digit())
}

proof fn skips_a_number(text: [u8], start: Int, end: Int) {
  require 0 <= start <= end <= text.size
  require every at in start..end { text[at] is '0'..='9' | '.' | '-' }
  claim without_numbers(text[..end]) == without_numbers(text[..start])
  decreases end - start

  if start < end { skips_a_number(text, start, end - 1) }
}

// Returns the last row of the greeting that begins or ends with the prompt, less any message.
pub fn Signs.find_whole_prompt(self, greeting: [u8]) -> List<u8>? {
  rows = greeting.split('\n').list()
  for row in reverse rows {
    if @after_prompt(row) is some(rest) {
      return copy row[..row.size - rest.size + @find_marked_message(rest)]
    }

    if @is_bare_prompt(row) { return copy row }
  }

  none
}

pub fn Signs.is_reply(self, row: [u8]) -> Bool {
  @reply() is some(reply) and row.starts_with(reply) and not @is_error(row)
}

// Returns what follows the reply, if that begins the row or comes straight after its prompt.
pub fn Signs.after_reply(self, row: [u8], is_finished: Bool) -> [u8]? {
  claim if result is some(rest) {
    row.ends_with(rest) and not @begins_with_error(row) and transcript.has_reply(row, self)
  }

  claim if result is not none and @cue is :reply(reply) { row.starts_with(reply) }

  reply = try @reply()
  if @is_error(row) { return none }

  // Either may begin like the other, and then the longer one counts.
  has_own_prompt = row.starts_with(reply) and @after_prompt(reply) is not none
  text = if has_own_prompt { row } else { @after_prompt(row) else row }
  if not @is_reply(text) or @is_lookalike(text, reply, may_grow: not is_finished) { return none }
  if not is_finished and @may_begin_error(text) { return none }
  text[reply.size..]
}

// Whether a --status text marks this row as a message, however much it begins like `sign`.
pub fn Signs.is_lookalike(self, row: [u8], sign: [u8], may_grow: Bool) -> Bool {
  @status_openers.any(opener => {
    not sign.starts_with(opener)
      and (row.starts_with(opener) or (may_grow and opener.bytes.starts_with(row)))
  })
}

// Whether an unfinished row has a prompt, and nothing after it.
pub fn Signs.is_bare_prompt(self, row: [u8]) -> Bool {
  prompt = @prompt() else return false
  if @after_prompt(row) is some(rest) { return rest.is_empty() }

  // The machinist may have given just the prompt's end. A guess is all of it.
  before = row.strip_suffix(prompt) else return false
  not @is_prompt_guessed and not @is_marked_message(row) and not @has_open_message(before)
}

// Whether this text ends inside a marked message, which may have followed other text.
pub fn Signs.has_open_message(self, text: [u8]) -> Bool {
  claim result == @leaves_message_open(text)

  for at in 0..text.size {
    if @opens_message(text[at..]) { return true }
  }

  false
}

fn Signs.opens_message(self, text: [u8]) -> Bool {
  claim result == @is_open(text)

  (text.first() == '[' and not text.has(']'))
    or (text.first() == '<' and not text.has('>'))
    or text.first_items(6).equals_no_case_ascii("status")
    or @status_openers.any(opener => text.starts_with(opener))
}

// Whether this is the echo of one key, alone or before a marked message. A control key may be
// echoed as two characters, such as ^L.
pub fn Signs.is_lone_key(self, text: [u8], is_finished: Bool = true) -> Bool {
  claim if text.size == 1 and not @is_marked(text) { result }

  size = match text {
    [] => return false
    ['^', '?'..='_', ..] => 2
    else => text.decode_char(0).map(((_, bytes)) => bytes) else 1
  }

  rest = text[size..]
  is_before_message = if is_finished {
    @is_marked_message(rest)
  } else {
    @may_be_marked_message(rest)
  }

  not @is_marked_message(text) and (rest.is_empty() or is_before_message)
}

// Guesses the prompt from all that a simulator wrote as it started. That's its last row if it left
// the row unfinished, or else the start of one that a marked message has finished for it.
pub fn Signs.guess_cue(self, greeting: [u8]) -> Cue {
  rows = greeting.split('\n').list()
  for index, row in reverse rows {
    if row.trim().is_empty() { continue }
    if index == rows.size - 1 {
      if @is_half_a_message(row) { continue }
      return :prompt(row)
    }

    head = row[..@find_marked_message(row)]
    if head.trim().ends_with(">") { return :prompt(head) }
    if not head.is_empty() { break }
  }

  :nothing
}

// An error, a message or a reply may follow a prompt that isn't waited for, so this guesses one if
// need be.
pub fn Signs.with_shown_prompt(self, greeting: [u8]) -> Signs {
  if @prompt() is not none { return self }
  :prompt(shown) = @guess_cue(greeting) else return self
  Signs { ..self, cue: if @reply() is some(reply) { :both(shown, reply) } else { :prompt(shown) } }
}

// Whether an unfinished row begins like a marked message, and isn't closed as a prompt would be.
fn Signs.is_half_a_message(self, row: [u8]) -> Bool {
  match row {
    ['[' | '<', '[' | '<', ..] => @is_marked_message(row)
    ['[', ..] => not row.has(']')
    ['<', ..] => not row.has('>')
    else => @may_be_marked_message(row) and not row.trim().ends_with(">")
  }
}

// Returns where a marked message begins in this row, or the row's size if it has none.
pub fn Signs.find_marked_message(self, row: [u8]) -> Int {
  claim 0 <= result <= row.size and (result == row.size or @is_marked(row[result..]))
  claim every at in 0..result { not @is_marked(row[at..]) }

  for at in 0..row.size {
    if @is_marked_message(row[at..]) { return at }
  }

  row.size
}
