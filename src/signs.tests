import ./cue { CueWatch }

fn prompt(text: Str) -> Cue { :prompt(text.bytes) }

fn sees(cue: Cue, text: Str) -> Bool {
  var watch = CueWatch.new("G1 X10")
  watch.hear(text, Signs { cue })
  watch.has_seen_cue()
}

test "a status message is known by how it begins" {
  signs = Signs { status_openers: ["POS:"] }
  expect signs.is_marked_message(each("[MSG:hot]", "<Idle>", "STATUS: on", "Status 3", "POS: 1 2"))
  expect not signs.is_marked_message(each("", "ok", "10% done", "pos: 1 2"))
}

test "the prompt is guessed from the greeting" {
  signs = Signs {}
  expect signs.guess_cue("Mill 1.0\nmill> ") == prompt("mill> ")
  expect signs.guess_cue("Mill 1.0\n[mill]$ ") == prompt("[mill]$ ")
  expect signs.guess_cue("mill> [warming up]\n<Idle>\n") == prompt("mill> ")
  expect signs.guess_cue("mill> \n[warming up]\n") == prompt("mill> ")
  expect signs.guess_cue(each("", "Mill [v1.0]\n", "Commands:\n<Idle>\n")) == :nothing
}

test "a message that's cut off at any point changes nothing about the guess" {
  signs = Signs { status_openers: ["POS:"] }
  greeting = each("", "Mill 1.0\n", "<Idle>\n", "mill> \n", "mill> [hot]\n")
  message = each("<Idle|X[0]>", "[MSG: a>b]", "Status: on", "POS: 1 2")
  for size in 0..message.size {
    expect signs.guess_cue("{greeting}{message[..size]}") == signs.guess_cue(greeting)
  }
}

test "a prompt may still begin like a message" {
  shown = each("<mill> ", "[mill]", "<<< ", "status> ")
  expect Signs {}.guess_cue(shown) == prompt(shown)
}

test "the rest of a prompt that's given in part is found in the greeting" {
  signs = Signs { cue: prompt(each("mill> ", "mill", "> ")) }
  expect signs.find_whole_prompt("Mill 1.0\nmill> ") == "mill> ".bytes
  expect Signs { cue: prompt("mill>") }.find_whole_prompt("mill> <Idle>\n") == "mill> ".bytes
}

test "a prompt is seen, even if its numbers change or a message follows it" {
  expect sees(prompt("N1 X0.0> "), "\nok\nN12 X-3.25> ")
  expect sees(prompt("mill> "), each("\nmill> [hot]\n", "\nmill> 10% done\n"))
  expect sees(prompt("> "), "\nlathe> ")
}

test "dots and dashes aren't a number by themselves" {
  expect not sees(prompt(each(".", "- ", "... ")), "\n10 mm to go\n")
  expect not sees(prompt("1 "), "\n- moving\n")
  expect sees(prompt("X.5-> "), "\nX-10.25-> ")
}

test "a message or a redrawn line isn't a prompt" {
  expect not sees(prompt(">"), each("\n<Idle>", "\n<Idle>\n", "\nok\n"))
  expect not sees(prompt("mill> "), "\n[hot]\nmill> {each("G1", "G1 X10", "G1 X10[hot]\n")}")
}

test "a reply begins its row" {
  expect sees(:reply("ok".bytes), "\nok T:20\n")
  expect not sees(:reply("ok".bytes), "\n[coolant ok]\n")
}

test "an error is a marked message, in any case" {
  signs = Signs { error_openers: ["error", "ALARM:"] }
  expect signs.is_marked_message(each("error:20", "Error", "alarm:1"))
  expect not signs.is_marked_message(each("", "err", "no error", "ALARMED"))
  expect signs.may_be_marked_message(each("E", "alarm"))
}

// Whether the cue is ever seen, as this text comes a byte at a time.
fn sees_in_parts(signs: Signs, text: Str) -> Bool {
  var watch = CueWatch.new("G1 X10", each(:terminal, :simulator))
  for byte in text.bytes {
    watch.hear([byte], signs)
    if watch.has_seen_cue() { return true }
  }

  false
}

test "an error that begins like the reply or the prompt is neither" {
  signs = Signs {
    error_openers: ["mill error"],
    cue: each(:reply("mill".bytes), prompt("mill")),
    whole_prompt: "mill> ".bytes,
  }

  answer = "\n{each("", "<Idle>\n")}mill ERROR 20\n"
  expect not sees_in_parts(signs, answer)
  expect sees_in_parts(signs, "{answer}mill> ")
}

test "a whole prompt counts, even if an error would begin like it" {
  expect sees_in_parts(Signs { error_openers: ["*** "], cue: prompt("*") }, "\n*")
}
