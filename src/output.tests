fn cleaned(output: Str) -> Text {
  var cleaner = Cleaner.new()
  cleaner.clean(output).utf8_lossy()
}

test "each way to end a row gives one LF" {
  end = each("\n", "\r", "\r\n", "\r\r\n", "\n\r")
  expect cleaned("a{end}b{end}") == "a\nb\n"
}

test "a blank row is kept" { expect cleaned("a\r\n\r\nb") == "a\n\nb" }

test "colors, titles and bells are removed" {
  expect cleaned("\u{1b}[1;33mX1\u{1b}[0m\u{7}0\u{1b}]0;title\u{7}.\u{1b}(B5") == "X10.5"
  expect cleaned("\u{1b}]never finished\r\nok") == "\nok"
}

table Part        | written: Str           | seen: Str {
  digit           | "0"                    | "0"
  word            | "m3"                   | "m3"
  brackets        | "[1;2]"                | "[1;2]"
  backspace       | "\u{8}"                | "\u{8}"
  row_end         | "\r\n"                 | "\n"
  color           | "\u{1b}[38;5;10m"      | ""
  mode            | "\u{1b}[?2004h"        | ""
  cursor_shape    | "\u{1b}[2 q"           | ""
  saved_cursor    | "\u{1b}7"              | ""
  charset         | "\u{1b}(0"             | ""
  title_to_bell   | "\u{1b}]0;X10\u{7}"    | ""
  title_to_escape | "\u{1b}]0;X10\u{1b}\\" | ""
  bell            | "\u{7}"                | ""
  padding         | "\u{0}"                | ""
}

test "no digit of a sequence is seen, and none beside one is lost" (parts: List<Part>) {
  expect cleaned(parts.map(part => part.written).join("")) == parts.map(part => part.seen).join("")
}

test "output is cleaned alike wherever it's split" (output: List<u8>, cut: u8) {
  at = Int(cut) % (output.size + 1)
  var whole = Cleaner.new(), split = Cleaner.new()
  first = split.clean(output[..at])
  expect first + split.clean(output[at..]) == whole.clean(output)
}

test "only the first Enter that's spelled out is a line break, wherever the output is split" {
  output = "X^2^Mok ^M"
  at = each(0..output.size)
  var echo = EnterEcho.new("^M")
  first = echo.translate(output[..at])
  expect first + echo.translate(output[at..]) == "X^2\r\nok ^M".bytes
}

test "controls aren't shown, and a split character is" {
  var printer = Printer.new()
  expect printer.printable("a\u{8}\u{9b}\tb\n") == "a\u{fffd}\u{fffd}\tb\n"
  expect printer.printable([0xc3]) == ""
  expect printer.printable([0x98]) == "Ø"
}
