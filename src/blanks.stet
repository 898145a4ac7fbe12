// Takes the blanks out of a line, and says when that might change what the line means.
import ./comments

// A macro's own words and operators, which need no blank before a value, as in IF[#1GT5]GOTO9.
const macro_words: List<Text> = [
  "goto", "do", "end", "eq", "ne", "gt", "ge", "lt", "le", "and", "or", "xor", "mod",
]

pub spec fn packed(line: [u8]) -> [u8] {
  last = line.last() else return []
  before = packed(line[..line.size - 1])
  if last is ' ' | '\t' { before } else { before + [last] }
}

// Whether only blanks keep two numbers apart, as in X1 0 or X1 -2, or two letters.
pub spec fn has_needed_gap(line: [u8]) -> Bool {
  any right in 0..line.size {
    any left in 0..right - 1 { is_needed_gap(line, left, right) }
  }
}

spec fn is_needed_gap(line: [u8], left: Int, right: Int) -> Bool {
  0 <= left < right - 1
    and right < line.size
    and (every at in left + 1..right { line[at] is ' ' | '\t' })
    and match (line[left], line[right]) {
      ('0'..='9' | '.', '0'..='9' | '.') | ('A'..='Z' | 'a'..='z', 'A'..='Z' | 'a'..='z') => true

      // In square brackets, the sign is an operator.
      ('0'..='9' | '.', '+' | '-') =>
        line.get(right + 1) is some('0'..='9' | '.') and open_brackets(line[..right]) == 0
      else => false
    }
}

spec fn open_brackets(text: [u8]) -> Int {
  last = text.last() else return 0
  before = open_brackets(text[..text.size - 1])
  if last == '[' { before + 1 } else if last == ']' and before > 0 { before - 1 } else { before }
}

pub fn remove(line: [u8]) -> List<u8> {
  claim result == packed(line)
  claim comments.is_blank(result) == comments.is_blank(line)
  claim every byte in result { line.has(byte) }

  line.filter(byte => byte is not ' ' | '\t')
}

// Whether a blank in this line may mean something. The line has already lost its comments.
pub fn may_matter(line: [u8]) -> Bool {
  claim if has_needed_gap(line) { result }

  brackets_end = line.find_last(']') else 0
  var word_end: Size = 0, depth: Size = 0
  for at, byte in line {
    invariant depth == open_brackets(line[..at])
    invariant word_end <= at and (word_end == 0 or line[word_end - 1] is not ' ' | '\t')
    invariant every between in word_end..at { line[between] is ' ' | '\t' }

    // No gap that has been passed is needed.
    invariant every right in 0..at {
      every left in 0..right - 1 { not is_needed_gap(line, left, right) }
    }

    if byte is ' ' | '\t' { continue }
    if begins_message(line[at..]) { return true }
    if word_end < at and would_join(line[..word_end], byte) { return true }
    is_in_brackets = depth > 0 and at < brackets_end
    if word_end < at and not is_in_brackets and would_join_signed(line[..word_end], line[at..]) {
      return true
    }

    if byte == '[' { depth += 1 } else if byte == ']' and depth > 0 { depth -= 1 }
    word_end = at + 1
  }

  false
}

// Whether text for a person follows with no quotes, or an instruction such as (MSG, …) that the
// dialect doesn't count as a comment.
fn begins_message(text: [u8]) -> Bool {
  match text {
    ['(' | ';', ..] => comments.is_instruction(text[1..])
    ['M' | 'm', '1', '1', '7' | '8', ..] => text.get(4) is not some('0'..='9')
    else => false
  }
}

// Whether `next` could be read as more of the number or the name that this code ends with.
fn would_join(code: [u8], next: u8) -> Bool {
  last = code.last() else return false
  match (kind_of(last), kind_of(next)) {
    (:mark, _) | (_, :mark) => false
    (:numeral, :numeral) | (:letter, :letter) => true
    else => ends_with_name(code)
  }
}

// Whether this code ends with a number, and the rest of the line begins with a signed one.
fn would_join_signed(code: [u8], rest: [u8]) -> Bool {
  code.last() is some('0'..='9' | '.') and rest is ['+' | '-', '0'..='9' | '.', ..]
}

// G-code's own words have one letter each, so more are a name, such as DEPTH or PART2.
fn ends_with_name(code: [u8]) -> Bool {
  stem = without_trailing(code, :numeral)
  letters = stem[without_trailing(stem, :letter).size..].lower_ascii()
  letters.size >= 2 and not macro_words.any(word => word.bytes == letters)
}

fn without_trailing(code: [u8], kind: Kind) -> [u8] {
  code[..(code.find_last_where(byte => kind_of(byte) != kind) else -1) + 1]
}

type Kind = numeral | letter | mark

table kind_of(byte: u8) -> Kind {
  '0'..='9' or '.'                             => :numeral
  'A'..='Z' or 'a'..='z' or '_' or 0x80..=0xff => :letter
  else                                         => :mark
}
