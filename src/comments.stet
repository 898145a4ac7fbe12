// Takes the comments out of a line, unless that might change what the line means.

// What marks a comment.
pub table Style | has_parentheses: Bool | has_semicolon: Bool {
  both          | true                  | true
  parentheses   | true                  | false
  semicolon     | false                 | true
  neither       | false                 | false
}

type Place = in_code | in_parentheses | after_semicolon

// A comment that begins with one of these tells the control to do something.
const instructions: List<Text> = [
  "msg,", "debug,", "print,", "abort,", "axis,", "preview,", "py,", "log,", "logopen,",
  "logappend,", "logclose", "probeopen", "probeclose",
]

// What a line tells the machine: its bytes in order, less comments and blanks.
pub spec fn code_of(line: [u8], style: Style) -> [u8] {
  last = line.last() else return []
  before = line[..line.size - 1]
  is_comment = open_comment(before, style) is not none or open_comment(line, style) is not none
  if is_comment or last is ' ' | '\t' {
    code_of(before, style)
  } else {
    code_of(before, style) + [last]
  }
}

// The line's bytes that are outside comments, blanks and all.
pub spec fn uncommented(line: [u8], style: Style) -> [u8] {
  last = line.last() else return []
  before = line[..line.size - 1]
  is_comment = open_comment(before, style) is not none or open_comment(line, style) is not none
  if is_comment { uncommented(before, style) } else { uncommented(before, style) + [last] }
}

pub spec fn without_trailing_blanks(text: [u8]) -> [u8] {
  if text.last() is some(' ' | '\t') {
    without_trailing_blanks(text[..text.size - 1])
  } else {
    text
  }
}

pub spec fn is_blank(line: [u8]) -> Bool {
  every byte in line { byte is ' ' | '\t' }
}

// What an overlong line is cut down to.
pub spec fn shortened(line: [u8], style: Style) -> [u8] {
  code = without_trailing_blanks(uncommented(line, style))
  match first_mark(line, style) {
    some('(') if code.is_empty() => ['(', ')']
    some(';') if code.is_empty() => [';']
    else => code
  }
}

// The mark that begins the first comment in this text.
pub spec fn first_mark(text: [u8], style: Style) -> u8? {
  if text.is_empty() { return none }
  first_mark(text[..text.size - 1], style) else open_comment(text, style)
}

// The mark that began the comment which is still open at the end of this text.
pub spec fn open_comment(text: [u8], style: Style) -> u8? {
  last = text.last() else return none
  if open_comment(text[..text.size - 1], style) is some(mark) {
    return if mark == '(' and last == ')' { none } else { mark }
  }

  if last == '(' and style is :both | :parentheses { return last }
  if last == ';' and style is :both | :semicolon { last } else { none }
}

// Whether the byte at `at` is a sign that cutting the line's comments could change a move.
spec fn is_warning(line: [u8], at: Int, style: Style) -> Bool {
  if at < 0 or at >= line.size { return false }
  next = line.get(at + 1)
  match (open_comment(line[..at], style), line[at]) {
    (none, '"' | '\'') => true
    (none, 'A'..='Z' | 'a'..='z' | '=') => style.has_parentheses and next == '('  // as in SIN(30)
    (some('('), '(') => true
    (some('('), ')') => next is some('0'..='9' | '.')  // as in X1(note)0
    else => false
  }
}

// Whether the line is ordinary G-code, such as "G1 X-1.5 (rough cut)": letters that each have a
// number, and then at most one comment.
pub spec fn is_ordinary(line: [u8], style: Style) -> Bool {
  open_comment(line, style) != '('
    and not line.has('#')
    and not line.has('\t')
    and every at in 0..line.size { is_ordinary_at(line, at, style) }
}

spec fn is_ordinary_at(line: [u8], at: Int, style: Style) -> Bool {
  if at < 0 or at >= line.size { return true }
  rest = line[at + 1..]
  match (open_comment(line[..at], style), line[at]) {
    (none, ' ' | '0'..='9' | '.') => true
    (none, 'A'..='Z' | 'a'..='z' | '-') => rest.first() is some('0'..='9' | '.' | '-')
    (none, '(') => style.has_parentheses and is_remark(rest)
    (none, ';') => style.has_semicolon
      and is_remark(rest)
      and not begins_like_keyword(rest)
      and not may_be_statement(rest)
    (some(';'), ';') => not has_value(rest)
    (none, _) | (some('('), '(') => false
    (some('('), ')') => rest.is_empty()
    else => true
  }
}

// Whether a comment begins with a word, and can't be an instruction to the control.
spec fn is_remark(comment: [u8]) -> Bool {
  text = comment.strip_prefix(" ") else comment
  text is ['A'..='Z' | 'a'..='z', 'A'..='Z' | 'a'..='z', ..]
    and text is not ['L' | 'l', 'O' | 'o', 'G' | 'g', ..]
    and text is not ['P' | 'p', 'R' | 'r', 'O' | 'o', 'B' | 'b', 'E' | 'e', ..]
    and not text.has(',')
}

// Whether a comment begins like GOTO, IF, WHILE, DO or END.
spec fn begins_like_keyword(comment: [u8]) -> Bool {
  (comment.strip_prefix(" ") else comment) is ['G', 'O', ..]
    | ['I', 'F', ..]
    | ['W', 'H', ..]
    | ['D', 'O', ..]
    | ['E', 'N', ..]
}

// Whether a comment begins like GOTO, IF or WHILE in any case, and has a value for it.
spec fn may_be_statement(comment: [u8]) -> Bool {
  has_value(comment)
    and (comment.strip_prefix(" ") else comment) is ['G' | 'g', 'O' | 'o', ..]
      | ['I' | 'i', 'F' | 'f', ..]
      | ['W' | 'w', 'H' | 'h', ..]
}

spec fn has_value(text: [u8]) -> Bool {
  any byte in text { byte is '0'..='9' | '#' | '[' }
}

pub proof fn everyday_lines_are_ordinary() {
  claim is_ordinary("X-1.5 (cut)", :both)
  claim is_ordinary("G0 Z5 ; up", :both)
}

// Returns the line without its comments and trailing blanks, or none if something in it that looks
// like a comment may not be one. A line with no code keeps an empty comment, so that it isn't
// blank.
pub fn remove(line: [u8], style: Style) -> List<u8>? {
  claim if result is some(kept) { code_of(kept, style) == code_of(line, style) }
  claim if result is some(kept) { kept == shortened(line, style) }
  claim if result is some(kept) { is_blank(kept) == is_blank(line) }
  claim if result is some(kept) {
    every byte in kept { line.has(byte) }
  }

  // Nothing is cut where that could join two numbers, or take a value or a string for a comment.
  claim if result is not none {
    open_comment(line, style) != '('
      and every at in 0..line.size { not is_warning(line, at, style) }
  }

  claim if is_ordinary(line, style) { result is not none }

  if is_doubtful(line, style) { return none }
  var code = List<u8>(), place = Place.in_code, first_comment: u8? = none
  for at, byte in line {
    invariant (place == :in_code) == (open_comment(line[..at], style) is none)
    invariant (place == :in_parentheses) == (open_comment(line[..at], style) == '(')
    invariant open_comment(code, style) is none
    invariant code_of(code, style) == code_of(line[..at], style)
    invariant code == uncommented(line[..at], style)
    invariant first_comment == first_mark(line[..at], style)
    invariant if first_comment is none { code == line[..at] and place == :in_code }
    invariant if first_comment is some(mark) {
      mark is '(' | ';' and line.has(mark) and open_comment([mark], style) == mark
    }

    invariant if first_comment == '(' { place == :in_parentheses or line.has(')') }

    next = place.after(byte, style)
    if place == :in_code and next == :in_code { code.push(byte) }
    if first_comment is none and next != :in_code { first_comment = byte }
    place = next
  }

  while code.last() is some(' ' | '\t') {
    invariant without_trailing_blanks(code) == without_trailing_blanks(uncommented(line, style))
    invariant if first_comment is none { is_blank(code) == is_blank(line) }

    _ = code.pop()
  }

  match first_comment {
    some('(') if code.is_empty() => ['(', ')']
    some(';') if code.is_empty() => [';']
    else => code
  }
}

fn Place.after(self, byte: u8, style: Style) -> Place {
  match self {
    :in_code if byte == '(' and style.has_parentheses => :in_parentheses
    :in_code if byte == ';' and style.has_semicolon => :after_semicolon
    :in_parentheses if byte == ')' => :in_code
    else => self
  }
}

fn is_doubtful(line: [u8], style: Style) -> Bool {
  claim result or every at in 0..line.size { not is_warning(line, at, style) }
  claim result or open_comment(line, style) != '('
  claim if is_ordinary(line, style) { not result }

  if line.has('#') and has_alarm_variable(line) { return true }

  var place = Place.in_code, code = List<u8>()
  for at, byte in line {
    invariant (place == :in_code) == (open_comment(line[..at], style) is none)
    invariant (place == :in_parentheses) == (open_comment(line[..at], style) == '(')
    invariant (place == :after_semicolon) == (open_comment(line[..at], style) == ';')
    invariant every earlier in 0..at - 1 { not is_warning(line, earlier, style) }
    invariant if is_warning(line, at - 1, style) {
      place == :in_code
        and style.has_parentheses
        and line.get(at) == '('
        and code.last() is some('A'..='Z' | 'a'..='z' | '=')
    }

    invariant if is_ordinary(line, style) { has_single_letters(code) }
    invariant if is_ordinary(line, style) and code.last() is not none | some('0'..='9' | '.') {
      place == :in_code and line.get(at) is some('0'..='9' | '.' | '-')
    }

    next = place.after(byte, style)
    rest = line[at + 1..]
    is_in_doubt = match (place, next) {
      // A quoted string may hold a parenthesis or a semicolon.
      (:in_code, :in_code) => byte is '"' | '\'' or (byte == ')' and style.has_parentheses)
      (:in_code, :in_parentheses) => is_instruction(rest) or not ends_with_whole_word(code)
      (:in_code, :after_semicolon) => is_instruction(rest) or (style == :both and is_block(rest))
      (:after_semicolon, _) => byte == ';' and style == :both and begins_block(rest)
      (:in_parentheses, :in_parentheses) => byte == '('
      (:in_parentheses, :in_code) => not starts_new_word(rest)
      else => false
    }

    if is_in_doubt { return true }
    if place == :in_code and next == :in_code and not byte.is_space() { code.push(byte) }
    place = next
  }

  place == :in_parentheses
}

spec fn has_single_letters(code: [u8]) -> Bool {
  not code.has('_')
    and every at in 1..code.size { not (code[at - 1].is_letter() and code[at].is_letter()) }
}

// On a Fanuc control, #3000 and #3006 show the line's comment as an alarm or a message.
fn has_alarm_variable(line: [u8]) -> Bool {
  packed = line.filter(byte => not byte.is_space() and byte != '[')
  packed.split('#').list()[1..].any(variable => {
    variable[variable.skip(0, "0")..] is ['3', '0', '0', '0' | '6', ..]
  })
}

pub fn is_instruction(comment: [u8]) -> Bool {
  claim if is_remark(comment) { not result }

  (first, rest) = comment.trim_start().first_items(32).cut(',')
  start = concat([first.trim_end().lower_ascii(), if rest is none { "" } else { "," }])
  instructions.any(word => start.starts_with(word))
}

// Whether a parenthesis can't be continuing this code, which has no blanks. In some dialects it
// holds a value, as in X=(R1+2), or arguments, as in SIN(30) and CYCLE81(10,0,2).
fn ends_with_whole_word(code: [u8]) -> Bool {
  claim if has_single_letters(code) and code.last() is none | some('0'..='9' | '.') { result }

  last = code.last() else return true
  if last is ']' | '%' | '.' { return true }
  before_number = code[..(code.find_last_where(byte => not byte.is_digit()) else -1) + 1]
  last.is_digit() and not has_name(before_number.last_items(2))
}

// Whether this can follow a comment. In X1(finish)0, removing it would make 10 out of 1 and 0.
fn starts_new_word(rest: [u8]) -> Bool {
  first = rest.trim_start().first() else return true
  first.is_letter() or first is '(' | ';'
}

// Whether this reads as G-code. On some controls a semicolon ends a block, and another may follow.
// Some first words settle that, whatever the rest is. Any other block has to look like code, since
// remarks such as "T1 is a tap", "#1 drill" and "do 2 passes" begin in the same ways.
fn is_block(text: [u8]) -> Bool {
  claim if is_remark(text) and not begins_like_keyword(text) and not may_be_statement(text) {
    not result
  }

  blocks = from_first_word(text)
  (first_block, _) = blocks.cut(';')
  (code, _) = first_block.cut('(')
  begins_block(blocks) or is_words(code) or is_assignment(code) or is_loop_mark(code)
}

// Whether this begins with a G, M or N word, or with GOTO, IF or WHILE and a value, in any case and
// with any blanks.
fn begins_block(text: [u8]) -> Bool {
  claim if result { has_value(text) }
  claim if result and text.size >= 2 and text[0].is_letter() and text[1].is_letter() {
    may_be_statement(text)
  }

  var start = List<u8>()
  for at, byte in text {
    invariant if text.size >= 2 and text[0].is_letter() and text[1].is_letter() {
      (at < 1 or start.get(0) == text[0].lower_ascii())
        and (at < 2 or start.get(1) == text[1].lower_ascii())
        and start.size <= at
    }

    if start.size == "while[".size { break }
    if byte is not ' ' | '\t' { start.push(byte.lower_ascii()) }
  }

  start is ['g' | 'm' | 'n', '0'..='9', ..]
    | ['g', 'o', 't', 'o', '0'..='9' | '#' | '[', ..]
    | ['i', 'f', '0'..='9' | '#' | '[', ..]
    | ['w', 'h', 'i', 'l', 'e', '0'..='9' | '#' | '[']
}

// Passes over blanks, empty blocks, marks for block delete, and comments.
fn from_first_word(text: [u8]) -> [u8] {
  claim if is_remark(text) { result == (text.strip_prefix(" ") else text) }

  var rest = text
  loop {
    rest = match rest {
      ['/', '1'..='9', ..] => rest[2..]
      [' ' | '\t' | ';' | '/', ..] => rest[1..]
      ['(', ..] => rest.cut(')').1 else []
      else => return rest
    }
  }
}

// Whether this is letters with values, such as X10 Y5. A value in brackets may have names in it,
// such as SIN.
fn is_words(text: [u8]) -> Bool {
  claim if text.size >= 2 and text[0].is_letter() and text[1].is_letter() { not result }

  text.first() is some(first)
    and first.is_letter()
    and text.any(byte => byte.is_digit())
    and not has_name(text.cut('[').0)
}

// Whether this sets a macro's variable, as #100=5 does.
fn is_assignment(text: [u8]) -> Bool { text.first() == '#' and text.has('=') }

// Whether this starts or ends a macro's loop, as DO1 and END1 do. Only capitals count.
fn is_loop_mark(text: [u8]) -> Bool {
  claim if result { begins_like_keyword(text) }

  value = text.strip_prefix("DO") else text.strip_prefix("END")
  value?.trim_start() is some(['0'..='9' | '#' | '[', ..])
}

// G-code's own words have one letter each, so two in a row are a name, or English.
fn has_name(text: [u8]) -> Bool {
  for at in 1..text.size {
    if text[at - 1].is_letter() and text[at].is_letter() { return true }
  }

  text.has('_')
}
