import ./signs { Cue }

fn prompt(text: Str) -> Cue { :prompt(text.bytes) }

fn sees(cue: Cue, text: Str) -> Bool {
  var watch = CueWatch.new("G1 X10")
  watch.hear(text, Signs { cue })
  watch.has_seen_cue()
}

test "a prompt is seen, even if its numbers change or a message follows it" {
  expect sees(prompt("N1 X0.0> "), "\nok\nN12 X-3.25> ")
  expect sees(prompt("mill> "), each("\nmill> [hot]\n", "\nmill> 10% done\n"))
  expect sees(prompt("> "), "\nlathe> ")
}

test "dots and dashes aren't a number by themselves" {
  expect not sees(prompt(each(".", "- ", "... ")), "\n10 mm to go\n")
  expect not sees(prompt("1 "), "\n- moving\n")
  expect sees(prompt("X.5-> "), "\nX-10.25-> ")
}

test "a message or a redrawn line isn't a prompt" {
  expect not sees(prompt(">"), each("\n<Idle>", "\n<Idle>\n", "\nok\n"))
  expect not sees(prompt("mill> "), "\n[hot]\nmill> {each("G1", "G1 X10", "G1 X10[hot]\n")}")
}

test "a reply begins its row" {
  expect sees(:reply("ok".bytes), "\nok T:20\n")
  expect not sees(:reply("ok".bytes), "\n[coolant ok]\n")
}

// Whether the cue is ever seen, as this text comes a byte at a time.
fn sees_in_parts(signs: Signs, text: Str) -> Bool {
  var watch = CueWatch.new("G1 X10", each(:terminal, :simulator))
  for byte in text.bytes {
    watch.hear([byte], signs)
    if watch.has_seen_cue() { return true }
  }

  false
}

test "an error that begins like the reply or the prompt is neither" {
  signs = Signs {
    error_openers: ["mill error"],
    cue: each(:reply("mill".bytes), prompt("mill")),
    whole_prompt: "mill> ".bytes,
  }

  answer = "\n{each("", "<Idle>\n")}mill ERROR 20\n"
  expect not sees_in_parts(signs, answer)
  expect sees_in_parts(signs, "{answer}mill> ")
}

test "a whole prompt counts, even if an error would begin like it" {
  expect sees_in_parts(Signs { error_openers: ["*** "], cue: prompt("*") }, "\n*")
}
