// Works out what to type for each line of a machining program, or why it can't be typed.
import exec { TerminalModes }
import ./blanks
import ./comments
import ./tty

pub type LineLength = Int where it >= 1, "has to be at least 1"

// What the machinist has said about the simulator.
pub data Dialect {
  max_line: LineLength? = none,
  comments: comments.Style = :both,
  may_squeeze: Bool = false,  // It takes words with no blanks between them.
}

pub type Problem =
  | unsafe_byte(index: Int, byte: u8, hazard: tty.Hazard)
  | wide_control(index: Int, code: u8)
  | too_long(size: Int, limit: Int)
  | too_long_without_comments(size: Int, limit: Int)
  | too_long_with_doubtful_comment(size: Int, limit: Int)
  | too_long_when_squeezed(size: Int, limit: Int)
  | too_long_with_doubtful_blank(size: Int, limit: Int)

pub data BadLine { number: Int, problem: Problem }

// Whether this text is just these lines, in order, each followed by LF or CR LF.
spec fn is_ended_lines(text: [u8], lines: [List<u8>]) -> Bool {
  line = lines.last() else return text.is_empty()
  ending = if text.size >= 2 and text[text.size - 2] == '\r' { 2 } else { 1 }
  start = text.size - ending - line.size
  start >= 0
    and text.last() == '\n'
    and text[start..text.size - ending] == line
    and is_ended_lines(text[..start], lines[..lines.size - 1])
}

// The same, but the last line needs no ending unless it's blank.
spec fn is_lines(text: [u8], lines: [List<u8>]) -> Bool {
  if text.last() is none | some('\n') { return is_ended_lines(text, lines) }
  line = lines.last() else return false
  text.ends_with(line) and is_ended_lines(text[..text.size - line.size], lines[..lines.size - 1])
}

// Splits a file at LF or CR LF. A CR by itself stays in its line, where it will be refused.
pub fn split_lines(file: [u8]) -> List<List<u8>> {
  claim is_lines(file.strip_prefix("\u{feff}") else file, result)
  claim every line in result { not line.has('\n') }

  text = file.strip_prefix("\u{feff}") else file
  var lines = List<List<u8>>(), rest = text
  while not rest.is_empty() {
    invariant rest.size <= text.size and rest == text[text.size - rest.size..]

    // The lines so far are all of the text that has been passed.
    invariant is_ended_lines(text[..text.size - rest.size], lines)

    (line, some(after)) = rest.cut('\n') else {
      lines.push(rest)
      break
    }

    lines.push(line.strip_suffix("\r") else line)
    rest = after
  }

  lines
}

spec fn problem_with(line: [u8], modes: TerminalModes, dialect: Dialect) -> Problem? {
  _ = prepare(line, modes, dialect) catch problem { return problem }
  none
}

// Returns every line that can't be typed.
pub fn find_bad_lines(lines: [List<u8>], modes: TerminalModes, dialect: Dialect) -> List<BadLine> {
  claim if result.is_empty() { prepare never failed and prepare.calls.size == lines.size }
  claim before prepare(checked, _, _) { checked == lines[prepare.calls.size] }

  // Each number is that of a line with that problem, counting from 1, and none is left out.
  claim every bad in result {
    1 <= bad.number <= lines.size
      and problem_with(lines[bad.number - 1], modes, dialect) == bad.problem
  }

  claim every index, line in lines {
    problem_with(line, modes, dialect) is none or any bad in result { bad.number == index + 1 }
  }

  var bad_lines = List<BadLine>()
  for index, line in lines {
    _ = prepare(line, modes, dialect) catch problem {
      bad_lines.push(BadLine { number: index + 1, problem })
    }
  }

  bad_lines
}

// Linux drops what follows the first 4,095 bytes of a line, and reading one back needs a few more.
spec fn fits(size: Int, modes: TerminalModes, dialect: Dialect) -> Bool {
  size <= (dialect.max_line else size) and (size <= 4088 or not modes.has(:icanon))
}

// Whether the line has one of U+0080 to U+009F, in UTF-8.
spec fn has_wide_control(line: [u8]) -> Bool {
  any at in 1..line.size { line[at - 1] == 0xc2 and 0x80 <= line[at] <= 0x9f }
}

spec fn is_same_but_for_tabs(typed: [u8], line: [u8]) -> Bool {
  typed.size == line.size and every at in 0..line.size {
    typed[at] == line[at] or (typed[at] == ' ' and line[at] == '\t')
  }
}

proof fn tabs_mean_nothing(typed: [u8], line: [u8], style: comments.Style) {
  require is_same_but_for_tabs(typed, line)
  claim comments.open_comment(typed, style) == comments.open_comment(line, style)
  claim comments.first_mark(typed, style) == comments.first_mark(line, style)
  claim comments.is_blank(typed) == comments.is_blank(line)
  claim comments.code_of(typed, style) == comments.code_of(line, style)
  claim is_same_but_for_tabs(comments.uncommented(typed, style), comments.uncommented(line, style))

  if line.size > 0 {
    tabs_mean_nothing(typed[..line.size - 1], line[..line.size - 1], style)
  }
}

proof fn tabs_are_trimmed_alike(typed: [u8], line: [u8]) {
  require is_same_but_for_tabs(typed, line)
  claim is_same_but_for_tabs(
    comments.without_trailing_blanks(typed),
    comments.without_trailing_blanks(line),
  )

  if line.size > 0 {
    tabs_are_trimmed_alike(typed[..line.size - 1], line[..line.size - 1])
  }
}

proof fn only_code_is_left(line: [u8], style: comments.Style) {
  claim blanks.packed(comments.uncommented(line, style)) == comments.code_of(line, style)
  claim comments.open_comment(comments.code_of(line, style), style) is none
  claim comments.code_of(comments.code_of(line, style), style) == comments.code_of(line, style)

  if line.size > 0 { only_code_is_left(line[..line.size - 1], style) }
}

proof fn trailing_blanks_go_anyway(line: [u8]) {
  claim blanks.packed(comments.without_trailing_blanks(line)) == blanks.packed(line)

  if line.size > 0 { trailing_blanks_go_anyway(line[..line.size - 1]) }
}

// Whether the line is too long even without its comments.
spec fn needs_squeezing(line: [u8], modes: TerminalModes, dialect: Dialect) -> Bool {
  not fits(line.size, modes, dialect)
    and not fits(comments.shortened(line, dialect.comments).size, modes, dialect)
}

// Returns what to type for this line, not counting Enter.
pub fn prepare(line: [u8], modes: TerminalModes, dialect: Dialect) -> List<u8> {
  claim if succeeds {
    comments.code_of(result, dialect.comments) == comments.code_of(line, dialect.comments)
  }

  // A blank line means something too, since some simulators repeat their last command on one.
  claim if succeeds { comments.is_blank(result) == comments.is_blank(line) }

  claim if succeeds { fits(result.size, modes, dialect) }
  claim if succeeds {
    every byte in result { tty.is_harmless(modes, byte) }
  }

  claim if succeeds { not has_wide_control(line) }

  // A line that fits isn't changed, except that a tab may become a space.
  claim if succeeds and fits(line.size, modes, dialect) { is_same_but_for_tabs(result, line) }

  // Nor is it refused, if it's harmless.
  claim if fits(line.size, modes, dialect)
      and tty.is_harmless(modes, ' ')
      and line.all(byte => tty.is_harmless(modes, byte))
      and not has_wide_control(line) {
    succeeds
  }

  // One that doesn't fit loses its comments and trailing blanks, and keeps every other blank if it
  // then fits. If that's all it had, it keeps an empty comment.
  claim if succeeds
      and not fits(line.size, modes, dialect)
      and not needs_squeezing(line, modes, dialect) {
    is_same_but_for_tabs(result, comments.shortened(line, dialect.comments))
  }

  // If that's enough, only a doubt about a comment can have it refused. An ordinary line has none.
  claim if fits(comments.shortened(line, dialect.comments).size, modes, dialect)
      and tty.is_harmless(modes, ' ')
      and line.all(byte => tty.is_harmless(modes, byte))
      and not has_wide_control(line) {
    succeeds
      or (fails :too_long_with_doubtful_comment(_, _)
        and not comments.is_ordinary(line, dialect.comments))
  }

  // A line that's too long even so is squeezed, but only on request, and then to just its code.
  claim if succeeds and needs_squeezing(line, modes, dialect) {
    dialect.may_squeeze and result == comments.code_of(line, dialect.comments)
  }

  // That never makes one number out of two, or runs two letters together.
  claim if succeeds and needs_squeezing(line, modes, dialect) {
    not blanks.has_needed_gap(comments.shortened(line, dialect.comments))
  }

  // If squeezing is enough, only a doubt can have the line refused.
  claim if dialect.may_squeeze
      and not comments.code_of(line, dialect.comments).is_empty()
      and fits(comments.code_of(line, dialect.comments).size, modes, dialect)
      and tty.is_harmless(modes, ' ')
      and line.all(byte => tty.is_harmless(modes, byte))
      and not has_wide_control(line) {
    succeeds
      or fails :too_long_with_doubtful_comment(_, _)
      or fails :too_long_with_doubtful_blank(_, _)
  }

  claim if fails :too_long_when_squeezed(size, _) {
    size == comments.code_of(line, dialect.comments).size
  }

  // What becomes of any other line doesn't depend on whether it may be squeezed.
  claim if not needs_squeezing(line, modes, dialect) {
    whole = with_safe_tabs(line, modes)
    wanted = if fits(line.size, modes, dialect) {
      some(whole)
    } else {
      comments.remove(whole, dialect.comments)
    }

    is_safe = whole.all(byte => tty.is_harmless(modes, byte)) and not has_wide_control(line)
    if is_safe and wanted is not none { succeeds and result == wanted } else { fails }
  }

  // A character that's named in a refusal is at that place in the line, and is unsafe.
  claim if fails :unsafe_byte(index, byte, _) {
    0 <= index < line.size
      and is_same_but_for_tabs([byte], [line[index]])
      and not tty.is_harmless(modes, byte)
  }

  text = with_safe_tabs(line, modes)

  proof tabs_mean_nothing(text, line, dialect.comments)
  proof tabs_are_trimmed_alike(
    comments.uncommented(text, dialect.comments),
    comments.uncommented(line, dialect.comments),
  )

  // Comments are checked too, since a stray CR in one may hide the moves that follow it.
  for index, byte in text {
    if tty.hazard(modes, byte) is some(hazard) { fail Problem.unsafe_byte(index, byte, hazard) }
  }

  if find_wide_control(line) is some(at) { fail Problem.wide_control(at, line[at + 1]) }

  limit = line_limit(modes, dialect) else return text
  if text.size <= limit { return text }
  code = comments.remove(text, dialect.comments)
    else fail Problem.too_long_with_doubtful_comment(text.size, limit)
  if code.size <= limit { return code }

  if dialect.may_squeeze {
    proof only_code_is_left(text, dialect.comments)
    proof trailing_blanks_go_anyway(comments.uncommented(text, dialect.comments))

    squeezed = blanks.remove(code)
    if squeezed.size <= limit {
      if blanks.may_matter(code) { fail Problem.too_long_with_doubtful_blank(text.size, limit) }
      return squeezed
    }

    if squeezed.size < code.size { fail Problem.too_long_when_squeezed(squeezed.size, limit) }
  }

  if code.size == text.size { fail Problem.too_long(text.size, limit) }
  fail Problem.too_long_without_comments(code.size, limit)
}

// This is here only for its claim. As a lemma, it would have to show that `prepare` never runs out
// of memory.
pub fn squeezing_changes_no_accepted_line(
  line: [u8],
  modes: TerminalModes,
  dialect: Dialect,
) -> Bool {
  claim succeeds and result

  plain = prepare(line, modes, Dialect { ..dialect, may_squeeze: false }) catch _ { return true }
  prepare(line, modes, Dialect { ..dialect, may_squeeze: true }) == plain
}

fn find_wide_control(line: [u8]) -> Size? {
  claim (result is not none) == has_wide_control(line)

  for at in 1..line.size {
    if line[at - 1] == 0xc2 and line[at] is 0x80..=0x9f { return at - 1 }
  }

  none
}

fn with_safe_tabs(line: [u8], modes: TerminalModes) -> List<u8> {
  if tty.keeps_tabs(modes) { return line }
  line.map(byte => if byte == '\t' { ' ' } else { byte })
}

// A terminal has a limit of its own only if it collects whole lines.
fn line_limit(modes: TerminalModes, dialect: Dialect) -> Int? {
  if not modes.has(:icanon) { return dialect.max_line }
  min(dialect.max_line else tty.longest_buffered_line, tty.longest_buffered_line)
}

pub fn Problem.describe(self) -> Text {
  match self {
    :unsafe_byte(index, byte, hazard) =>
      "{tty.key_name(byte)} in column {index + 1} {hazard.description}"
    :wide_control(index, code) =>
      "U+{code.hex(4).upper_ascii()} in column {index + 1} {tty.Hazard.is_stray.description}"
    :too_long(size, limit) => "it's {size} bytes long, and the limit is {limit}"
    :too_long_without_comments(size, limit) =>
      "it's {size} bytes long even without its comment, and the limit is {limit}"
    :too_long_with_doubtful_comment(size, limit) =>
      "it's {size} bytes long, the limit is {limit}, and cutting it might change its meaning"
    :too_long_when_squeezed(size, limit) =>
      "it's {size} bytes long even when squeezed, and the limit is {limit}"
    :too_long_with_doubtful_blank(size, limit) =>
      "it's {size} bytes long, the limit is {limit}, and squeezing it might change its meaning"
  }
}
