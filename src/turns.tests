// Makes up jobs for a ScriptedSimulator, with status messages all around each line.
import ./fakes { gap }
import ./job { Outcome }
import ./pasting { as_file, run_job }
import ./signs { Signs }

pub const prompt = "mill> "

pub fn paste(
  lines: [Text],
  signs: Signs = Signs {},
  goes_without_cue: Bool = false,
  settle: Duration = 5ms,
) -> Outcome {
  run_job(
    as_file(lines),
    signs,
    timeout: 1s,
    settle: settle,
    startup: 100ms,
    goes_without_cue: goes_without_cue,
  ).outcome
}

pub table Line | text: Str {
  blank        | ""
  feed         | "G1 X10"
  spindle      | "S1200"
  formula      | "#<a>=[1]"
  emptied      | ";"
}

pub table Marker | text: Str {
  angled         | "<Idle>"
  bracketed      | "[G1 X10]"
  worded         | "STATUS: 1200"
}

// How an Enter that's lost is echoed.
pub table Stray | text: Str {
  dropped       | ""
  digit         | "7"
  form_feed     | "\u{c}"
  caret         | "^L"
  accented      | "é"
  space         | " "
  angle         | "<"
  letter        | "G"
}

pub table Delay | ms: Size {
  instant       | 0
  brief         | 2
  middling      | 20
  longest       | 50
}

pub data Message {
  marker: Marker,
  has_own_break: Bool,
  redraws: Bool,
  delay: Delay,
  delayed_at: u8,
}

// `held` is what the simulator has of the line so far.
pub fn Message.text(self, held: Str) -> Text {
  start = if @has_own_break { "\r\n" } else { "" }
  redraw = if @redraws { "{prompt}{held}" } else { "" }
  body = "{@marker.text}\r\n{redraw}"

  // The delay may come anywhere after the message has begun.
  first = body.first_bytes(1 + Int(@delayed_at) % body.size)
  "{start}{first}{gap(@delay.ms)}{body[first.size..]}"
}

pub fn text_of(message: Message?, held: Str) -> Text { message?.text(held) else "" }

pub fn without_redraw(message: Message?) -> Message? { Message { ..try message, redraws: false } }

// One line of a job, and the messages that come while it's sent.
pub data Turn {
  line: Line,
  after_first_key: Message?,
  while_settling: Message?,
  before_enter: Message?,  // as Enter is on its way
  after_enter: Message?,
  is_answered: Bool,  // with "ok"
  after_answer: Message?,
}

pub type Turns = List<Turn> where it.size <= 3

// In a line of one key, it would be held up behind the first message, perhaps until after Enter.
pub fn Turn.after_last_key(self) -> Message? {
  if @line.text.size > 1 { @while_settling } else { none }
}

// Returns what the simulator writes for each of the line's own keys.
fn Turn.echoes(self) -> List<Text> {
  var echoes = @line.text.char_list().map(key => "{key}")
  if edit echoes.get(0) is some(first) { first += text_of(@after_first_key, @line.text[..1]) }
  if @after_last_key() is some(message) {
    echoes[@line.text.size - 1] += gap(2) + message.text(@line.text)
  }

  echoes
}

pub fn Turn.taken(self, next_prompt: Str) -> List<Text> {
  // The simulator is busy, so it has no prompt to redraw.
  busy = without_redraw(@after_enter)
  answer = if @is_answered { "ok\r\n" } else { "" }
  @echoes() + [
    text_of(@before_enter, @line.text)
      + "\r\n{text_of(busy, "")}{answer}{next_prompt}"
      + text_of(@after_answer, ""),
  ]
}

pub fn Turn.ms_to_answer(self) -> Int {
  (@before_enter?.delay.ms else 0) + (@after_enter?.delay.ms else 0)
}

pub fn Turn.lost(self, stray: Stray) -> List<Text> {
  held = @line.text + stray.text
  @echoes() + [
    text_of(@before_enter, @line.text)
      + stray.text
      + text_of(@after_enter, held)
      + text_of(@after_answer, held),
  ]
}

pub fn lines_of(turns: [Turn]) -> List<Text> { turns.map(turn => copy turn.line.text) }

// What the machinist gave for --prompt.
pub table Given | text: Str {
  nothing       | ""
  whole         | "mill> "
  no_blank      | "mill>"
  start         | "mill"
  end           | "> "
}

pub fn Given.signs(self) -> Signs {
  Signs { cue: if self == :nothing { :nothing } else { :prompt(@text.bytes) } }
}
