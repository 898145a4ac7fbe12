const plain = Signs {}

fn is_echoed(typed: Str, output: Str, signs: Signs = Signs {}) -> Bool {
  var echo = Echo.new()
  echo.expect_text(typed)
  echo.hear(output, signs)
  echo.has_echoed(signs)
}

// Whether Enter counts as echoed, given the output from before and after it was pressed.
fn is_entered(before: Str, after: Str, is_quiet: Bool = true) -> Bool {
  var echo = Echo.new()
  echo.expect_text("G1 X10")
  echo.hear(before, plain)
  echo.expect_enter()
  echo.hear(after, plain)
  echo.has_echoed_enter(plain, is_quiet)
}

test "an echo has to be exact" {
  expect is_echoed("G1 X10", "G1 X10")
  expect not is_echoed("G1 X10", each("", "G1 X1", "G1 X0", "G1 X19", "G1 X100", "G1 X110"))
}

test "messages may come anywhere in an echo" {
  output = each(
    "ok\nG1 X10",
    "G1 X1[MSG:hot]\n0",
    "G1 XSTATUS: X=10\n10",
    "G1 \nX10 is the goal\nsecond row\nX10",
    "G\n<Run>\n1\n<Run>\n X10<Idle>\n",
  )

  expect is_echoed("G1 X10", output)
}

test "a message can't stand in for what was dropped" {
  expect not is_echoed("G1 X10", each("G1 X1<X:10>\n", "G1 X1\n0 errors\n", "G1 X10 errors\n"))
  expect not is_echoed("M3 S", "M3 STATUS: on\n")
  expect not is_echoed("#1=[", each("#1=[MSG]\n", "#1=[status]\n"))
}

test "a message can't hide a wrong or an extra character" {
  expect not is_echoed("G1 X10", each("G1 X19[MSG]\n", "G1 X100[MSG]\n", "G1 X19[MSG]\n0"))
  expect not is_echoed("Y00", each("Y00[MSG]\n0[MSG]\n", "Y0\n[MSG]\n7\n[MSG]\n0"))
  expect not is_echoed("#1=[", each("#1=[[\n<Run>\n", "#1=[[[MSG]\n", "#1=[[STATUS\n"))
}

const at_prompt = Signs { cue: :prompt("> ".bytes) }

test "a message can't hide a key that's added at the prompt" {
  expect not is_echoed("G1 X10", "/[MSG]\nG1 X10", at_prompt)
}

test "a line may look like a message" {
  expect is_echoed("#<a>=[1+2]", "#<Idle>\n<a>=[[MSG]\n1+2][MSG]\n")
  expect is_echoed("(status) S1", "(status) SSTATUS\n1")
}

test "a line may be redrawn after its prompt" {
  signs = Signs { cue: :prompt("mill> ".bytes) }
  expect is_echoed("G1 X10", "G1 X\nhot\nmill> G1 X1[MSG]\nmill> G1 X10", signs)
  expect not is_echoed("G1 X10", "G1 X10\nhot\nmill> G1 X0", signs)
}

test "a prompt of one character isn't a stray key" {
  signs = Signs { cue: :prompt(">".bytes) }
  expect is_echoed("status 1", "stat\n[hot]\n>stat\n[hot]\n>status \n[hot]\n>status 1", signs)
}

test "Enter is echoed as a line break" {
  expect is_entered("G1 X10", each("\nok\n", "\n\n[MSG]\n", "\n[MSG]\nok\n"), is_quiet: false)
  expect is_entered("G1 X10", each("\n", "[MSG]\n\n", "\n[MSG]\n\n"))
  expect not is_entered("G1 X10", "\n", is_quiet: false)
}

test "a message's line break isn't Enter" {
  expect not is_entered("G1 X10", each("", "[MSG]\n", "\n[MSG]\n", "\n[MSG]\n\n[MSG]\n"))
  expect not is_entered("G1 X10", "\n[MSG]\n7\n[MSG]\n")

  // This simulator's messages don't begin with a line break, so that one can only be Enter.
  expect is_entered("G1 [MSG]\nX10", "\n[MSG]\n")
}

test "a character that's added at the last moment is noticed" {
  expect not is_entered("G1 X10", "0\nok\n\n")
}

table Message | text: Str {
  nothing     | ""
  bracketed   | "[X10 S1]\n"
  angled      | "<0|1|X>\n"
  worded      | "STATUS 10\n"
  own_row     | "\n10 X1 left\n"
}

table Key | text: Str {
  one     | "1"
  zero    | "0"
  x       | "X"
  s       | "S"
  bracket | "["
  space   | " "
}

test "whatever messages are mixed in, only the whole line counts" (
  keys: List<(Key, Message)>,
  dropped: u8,
) {
  var typed = "", whole = "", damaged = ""
  for at, (key, message) in keys {
    typed += key.text
    whole += "{key.text}{message.text}"
    damaged += "{if at == Int(dropped) % keys.size { "" } else { key.text }}{message.text}"
  }

  expect is_echoed(typed, whole)
  expect not is_echoed(typed, damaged) or keys.is_empty()
}

test "with a prompt, a key that's added anywhere is noticed, whatever messages are mixed in" (
  keys: List<(Key, Message)>,
  place: u8,
  after_added: Message,
) {
  var typed = "", output = ""
  for at, (key, message) in keys {
    if at == Int(place) % keys.size { output += "7{after_added.text}" }
    typed += key.text
    output += "{key.text}{message.text}"
  }

  expect not is_echoed(typed, output, at_prompt) or keys.is_empty()
}

test "a line is followed through any redraws, whatever the prompt" (keys: List<(Key, Bool)>) {
  prompt = each(">", "*", "> ", "[mill] ", "N1> ")
  start = each("", "[1]", "<a>", "status")
  var typed = copy start, output = copy start
  for (key, is_redrawn) in keys {
    typed += key.text
    output += key.text
    if is_redrawn { output += "\n<Run>\n{prompt}{typed}" }
  }

  expect is_echoed(typed, output, Signs { cue: :prompt(prompt.bytes) })
}

test "an error in the echo is a message, even if it begins like the reply" {
  signs = Signs { error_openers: ["alarm", "ok but"], cue: :reply("ok".bytes) }
  expect is_echoed("G1 A10", each("G1 ALARM:1\nA10", "G1 \nok but hot\nA10"), signs)
  expect not is_echoed("G1 A10", "G1 ALARM:1\n10", signs)
}
