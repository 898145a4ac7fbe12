fn prompt(text: Str) -> Cue { :prompt(text.bytes) }

test "a status message is known by how it begins" {
  signs = Signs { status_openers: ["POS:"] }
  expect signs.is_marked_message(each("[MSG:hot]", "<Idle>", "STATUS: on", "Status 3", "POS: 1 2"))
  expect not signs.is_marked_message(each("", "ok", "10% done", "pos: 1 2"))
}

test "the prompt is guessed from the greeting" {
  signs = Signs {}
  expect signs.guess_cue("Mill 1.0\nmill> ") == prompt("mill> ")
  expect signs.guess_cue("Mill 1.0\n[mill]$ ") == prompt("[mill]$ ")
  expect signs.guess_cue("mill> [warming up]\n<Idle>\n") == prompt("mill> ")
  expect signs.guess_cue("mill> \n[warming up]\n") == prompt("mill> ")
  expect signs.guess_cue(each("", "Mill [v1.0]\n", "Commands:\n<Idle>\n")) == :nothing
}

test "a message that's cut off at any point doesn't change the guess at the prompt" {
  signs = Signs { status_openers: ["POS:"] }
  greeting = each("", "Mill 1.0\n", "<Idle>\n", "mill> \n", "mill> [hot]\n")
  message = each("<Idle|X[0]>", "[MSG: a>b]", "Status: on", "POS: 1 2")
  for size in 0..message.size {
    expect signs.guess_cue("{greeting}{message[..size]}") == signs.guess_cue(greeting)
  }
}

test "a prompt may still begin like a message" {
  shown = each("<mill> ", "[mill]", "<<< ", "status> ")
  expect Signs {}.guess_cue(shown) == prompt(shown)
}

test "the rest of a prompt that's given in part is found in the greeting" {
  signs = Signs { cue: prompt(each("mill> ", "mill", "> ")) }
  expect signs.find_whole_prompt("Mill 1.0\nmill> ") == "mill> ".bytes
  expect Signs { cue: prompt("mill>") }.find_whole_prompt("mill> <Idle>\n") == "mill> ".bytes
}

test "an error is a marked message, in any case" {
  signs = Signs { error_openers: ["error", "ALARM:"] }
  expect signs.is_marked_message(each("error:20", "Error", "alarm:1"))
  expect not signs.is_marked_message(each("", "err", "no error", "ALARMED"))
  expect signs.may_be_marked_message(each("E", "alarm"))
}
