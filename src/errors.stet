// Keeps the simulator's errors, each with the line that it belongs to.
import ./echo { Source }
import ./output
import ./signs { Signs }
import ./spotter { Spotter }

pub type OnError = halt | continue | pause

// An error is at a line if it comes between that line's Enter and its prompt or reply.
pub type Place = at(Size) | after(Size)

pub data Error { place: Place, text: Text }

pub fn Error.describe(self) -> Text {
  match @place {
    :at(number) => "error at line {number}: {@text}"
    :after(number) => "error after line {number}: {@text}"
  }
}

pub type ErrorLog {
  spotter: Spotter? = none,  // none without --error
  has_cue: Bool = false,
  pub readonly on_error: OnError = :halt,
  pub readonly lines_entered: Size = 0,
  answer: Answer? = none,                 // while one is awaited
  pub readonly listed: List<Error> = [],  // the first in each place
  unshown: List<Error> = [],              // the same, of those since the last pause
}

// A prompt may turn out to be a redraw, so these errors aren't placed until the wait is over.
type Answer { row_count: Int = 0, errors: List<Unplaced> = [] }
type Unplaced { rows_before: Int, text: List<u8> }

// This one finds no errors.
pub fn ErrorLog.new() -> ErrorLog { ErrorLog {} }

pub fn ErrorLog.look_for(edit self, signs: Signs, on_error: OnError, greeting: [u8]) {
  @has_cue = signs.cue is not :nothing
  @on_error = on_error
  if signs.error_openers.is_empty() { return }
  @spotter = Spotter.new(signs.with_shown_prompt(greeting))
  @hear(greeting)
}

pub fn ErrorLog.start_line(edit self, source: Source) {
  if edit @spotter is some(spotter) { spotter.start_line(source) }
}

pub fn ErrorLog.expect_text(edit self, text: [u8]) {
  if edit @spotter is some(spotter) { spotter.expect_text(text) }
}

pub fn ErrorLog.expect_enter(edit self) {
  if edit @spotter is some(spotter) { spotter.expect_enter() }
  @lines_entered += 1
  @answer = Answer {}
}

pub fn ErrorLog.hear(edit self, text: [u8]) {
  var is_first = true
  for row in text.split('\n') {
    if not is_first { @end_row() }
    is_first = false
    edit spotter = @spotter else return
    spotter.hear(row)
  }
}

fn ErrorLog.end_row(edit self) {
  edit spotter = @spotter else return
  if spotter.end_row() is some(text) { @add(text) }
  if edit @answer is some(answer) { answer.row_count += 1 }
}

// Stops waiting for the end of an error's row.
pub fn ErrorLog.cut_off(edit self) {
  edit spotter = @spotter else return
  if spotter.cut_off() is some(text) { @add(text) }
}

pub fn ErrorLog.may_be_in_error(self) -> Bool { @spotter?.may_be_in_error() else false }

// An error counts from its first word, though it isn't listed until its text and place are known.
fn ErrorLog.has_error(self) -> Bool {
  not @listed.is_empty()
    or (@answer is some(answer) and not answer.errors.is_empty())
    or (@spotter is some(spotter) and spotter.is_in_error())
}

pub fn ErrorLog.forbids_keys(self) -> Bool { @on_error == :halt and @has_error() }

// Even under `halt`, the typist decides how long to wait for a line that has been entered.
pub fn ErrorLog.ends_wait(self) -> Bool { @forbids_keys() and @answer is none }

// Whether there's an error to pause for after the last line that was entered, shown or not.
pub fn ErrorLog.has_pausing_error_after_line(self) -> Bool {
  @on_error == :pause
    and (@listed.last()?.place == :after(@lines_entered)
      or (@spotter is some(spotter) and spotter.is_in_error()))
}

// Returns the errors that the job has yet to pause for.
pub fn ErrorLog.take_unshown(edit self) -> List<Error> { replace(edit @unshown, []) }

// Ends the wait for a line's prompt or reply, and returns whether there was an error at the line.
// `rows_before_cue` counts from Enter, and is none if the cue didn't come.
pub fn ErrorLog.end_answer(edit self, rows_before_cue: Int?) -> Bool {
  if rows_before_cue is none and @has_cue { @cut_off() }
  if edit @spotter is some(spotter) { spotter.end_line() }
  answer = @answer.take() else return false
  var is_rejected = false
  for error in answer.errors {
    if not @has_cue or (rows_before_cue is some(rows) and error.rows_before >= rows) {
      @list(:after(@lines_entered), error.text)
    } else {
      @list(:at(@lines_entered), error.text)
      is_rejected = true
    }
  }

  is_rejected
}

// Returns the errors to report, once nothing more will be heard.
pub fn ErrorLog.finish(edit self) -> List<Error> {
  @cut_off()
  _ = @end_answer(none)
  @listed
}

fn ErrorLog.add(edit self, take text: List<u8>) {
  if edit @answer is some(answer) {
    answer.errors.push(Unplaced { rows_before: answer.row_count, text })
  } else {
    @list(:after(@lines_entered), text)
  }
}

fn ErrorLog.list(edit self, place: Place, row: [u8]) {
  // The line break brings out half a character, which the printer would hold back.
  var printer = output.Printer.new()
  error = Error { place, text: printer.printable(concat([row, "\n"])).trim_suffix("\n") }
  if @on_error == :pause and @unshown.last()?.place != place { @unshown.push(error) }
  if @listed.last()?.place != place { @listed.push(error) }
}
