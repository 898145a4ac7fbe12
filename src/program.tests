import ./fakes { key_by_key }

fn lines_of(file: Str) -> List<Text> { split_lines(file).map(line => line.utf8_lossy()) }

fn typed(line: Str, max_line: LineLength? = none, modes: TerminalModes = TerminalModes {}) -> Text {
  prepare(line, modes, Dialect { max_line }).utf8_lossy()
}

test "lines are numbered as an editor shows them" {
  expect lines_of("").is_empty()
  expect lines_of("G0\n\nG1\n") == ["G0", "", "G1"]
  expect lines_of("\u{feff}G0\r\nG1") == ["G0", "G1"]
  expect lines_of("G0\rG1\n") == ["G0\rG1"]
}

test "a CR with no LF after it stays in its line, even at the end of the file" {
  expect lines_of("G0\r\r\nG1\r") == ["G0\r", "G1\r"]
  expect lines_of("\r") == ["\r"]
}

test "a line that fits is typed as it is" {
  expect typed("G1\tX10 (edge) ", 14) == "G1\tX10 (edge) "
}

test "an overlong line loses its comment" { expect typed("G1 X10 (edge)", each(6, 12)) == "G1 X10" }

test "an overlong line with no code keeps an empty comment of the kind that it began with" {
  expect typed(each("(note)", " \t(a) (b) ", "(a) ; b", "() "), 2) == "()"
  expect typed(each("; note", "\t ; (a)", "; "), 1) == ";"
  expect typed(each("(note)", "(a) ; b"), 1) fails :too_long_without_comments(2, 1)
  expect typed(each("(MSG, stop)", "; G1 X2"), 5) fails :too_long_with_doubtful_comment(_, 5)
  expect typed(" \t  ", 2) == ""
}

test "a line that won't fit without its comment is refused" {
  expect typed("G1 X10 (edge)", 5) fails :too_long_without_comments(6, 5)
  expect typed("G1 X10", 5) fails :too_long(6, 5)
  expect typed("M0 (MSG, stop)", 5) fails :too_long_with_doubtful_comment(14, 5)
}

test "the terminal has its own limit, if it collects lines" {
  expect typed("X".repeat(4088)).size == 4088
  expect typed("X".repeat(4089), each(none, 9000)) fails :too_long(4089, 4088)
  expect typed("X".repeat(4089), modes: key_by_key()).size == 4089
}

test "a control character is refused, even in a comment that would go" {
  expect typed("G1 X1 ; a\rG1 X2", 5) fails :unsafe_byte(9, '\r', :is_stray)
}

test "a control character beyond ASCII is refused" {
  lines = split_lines("G1 X1 ; a\u{85}G0 Z-50\n(Ø6 at 45°)\n(\u{9b}2J)\n")
  found = find_bad_lines(lines, TerminalModes {}, Dialect {})
  expect found.map(bad => "{bad.number}: {bad.problem.describe()}") == [
    "1: U+0085 in column 10 is a stray control character",
    "3: U+009B in column 2 is a stray control character",
  ]
}

test "a simulator that reads key by key gets spaces for tabs" {
  expect typed("G1\tX10", modes: key_by_key()) == "G1 X10"
}

test "every bad line is found, with its number" {
  lines = split_lines("G0 X0\nG1 X1\u{3}\nG1 X2 (fine)\nG1 X3 Y3 Z3\nG1 X4 Y4 Z4 (a)\nX=SIN(30)\n")
  found = find_bad_lines(lines, TerminalModes {}, Dialect { max_line: 8 })
  expect found.map(bad => "{bad.number}: {bad.problem.describe()}") == [
    "2: ^C in column 6 would interrupt the simulator",
    "4: it's 11 bytes long, and the limit is 8",
    "5: it's 11 bytes long even without its comment, and the limit is 8",
    "6: it's 9 bytes long, the limit is 8, and cutting it might change its meaning",
  ]
}

table Word | text: Str {
  move     | "G1"
  position | "X-1.5"
  feed     | "F200."
  formula  | "Z[#1 + 2]"
}

table Blank | text: Str {
  nothing   | ""
  space     | " "
  spaces    | "  "
  tab       | "\t"
}

table Remark | text: Str {
  nothing    | ""
  english    | "(to the edge)"
  listed     | "(rough, then finish; slowly)"
  old        | "(G0 Z5)"
  inches     | `(1/4" drill)`
}

test "an ordinary line is accepted at just the limit that its code needs" (
  words: List<(Blank, Word, Remark)>,
) {
  if words.is_empty() { return }
  code = words.map(((blank, word, _)) => "{blank.text}{word.text}").join("")
  line = words.map(((blank, word, remark)) => "{blank.text}{word.text}{remark.text}").join("")
  if code.size <= 4088 {
    expect typed("{line} ; all done", code.size) == code
  } else {
    expect typed("{line} ; all done", code.size) fails :too_long_without_comments(_, 4088)
  }

  expect typed("{line} ; all done", code.size - 1) fails :too_long_without_comments(_, _)
}

const long_move = "N10 G1 X-120.125 Y-35.500 Z-1.250"
const short_move = "N10G1X-120.125Y-35.500Z-1.250"

fn with_squeeze(line: Str, max_line: LineLength?, style: comments.Style = :both) -> Text {
  dialect = Dialect { max_line, comments: style, may_squeeze: true }
  prepare(line, TerminalModes {}, dialect).utf8_lossy()
}

test "a line is squeezed only if losing its comments isn't enough, and then wholly" {
  line = "{long_move}{each("", " (rough pass)", " ; finish pass")}"
  expect with_squeeze(line, 33) == long_move
  expect with_squeeze(line, each(29, 32)) == short_move
}

test "tabs and leading blanks are squeezed out too, whether or not tabs are kept" {
  line = "  {long_move.replace(" ", "\t")}"
  modes = each(TerminalModes {}, key_by_key())
  expect prepare(line, modes, Dialect { max_line: 30, may_squeeze: true }) == short_move.bytes
}

test "a line is squeezed to fit the terminal's own limit" {
  max_line: LineLength? = each(none, 9000)
  expect with_squeeze("G1{" ".repeat(5000)}X1", max_line) == "G1X1"
  expect with_squeeze("X1 ".repeat(2044), max_line).size == 4088
  expect with_squeeze("X1 ".repeat(2045), max_line) fails :too_long_when_squeezed(4090, 4088)
}

test "a refusal gives the squeezed length, unless there was nothing to squeeze" {
  expect with_squeeze("{long_move}{each("", " (a)")}", 28) fails :too_long_when_squeezed(29, 28)
  expect with_squeeze(short_move, 28) fails :too_long(29, 28)
  expect with_squeeze("{short_move} (a b)", 28) fails :too_long_without_comments(29, 28)
  expect with_squeeze(" (a b)", 1) fails :too_long_without_comments(2, 1)
}

test "a line isn't squeezed if that might change its meaning" {
  expect with_squeeze("G1 X1 0", 5) fails :too_long_with_doubtful_blank(7, 5)
  expect with_squeeze("G1 X1 0", 4) fails :too_long_when_squeezed(5, 4)
  expect with_squeeze("G1 X1 0 (a)", 7) == "G1 X1 0"
  expect with_squeeze("M0 (MSG, stop)", 13) fails :too_long_with_doubtful_comment(14, 13)
  expect with_squeeze(
    "M0 (MSG, stop)",
    13,
    each(:semicolon, :neither),
  ) fails :too_long_with_doubtful_blank(14, 13)
  expect with_squeeze(
    `T="D6 R1" M6`,
    11,
    each(comments.Style.all),
  ) fails :too_long_with_doubtful_comment(12, 11)
}

test "a line with a doubtful comment is squeezed once the style settles the doubt" {
  expect with_squeeze("G1 X=SIN(30) Y2", 14) fails :too_long_with_doubtful_comment(15, 14)
  expect with_squeeze("G1 X=SIN(30) Y2", 14, :semicolon) == "G1X=SIN(30)Y2"
}

test "an ordinary line is squeezed into just the limit that its words need" (
  words: List<(Blank, Word, Remark)>,
) {
  packed = "N1" + words.map(((_, word, _)) => word.text.replace(" ", "")).join("")
  rest = words.map(((blank, word, remark)) => "{blank.text}{word.text}{remark.text}").join("")
  line = " N1{rest} ; all done"
  if packed.size <= 4088 {
    expect with_squeeze(line, packed.size) == packed
  } else {
    expect with_squeeze(line, packed.size) fails :too_long_when_squeezed(_, 4088)
  }

  expect with_squeeze(line, packed.size - 1) fails :too_long_when_squeezed(_, _)
}
