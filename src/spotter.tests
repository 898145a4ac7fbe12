const mill = Signs { error_openers: ["error", "alarm"], cue: :prompt("mill> ".bytes) }

// The script is what's heard, with "`piece`" where a piece is typed, and "``" for Enter.
fn play(script: Str, by_terminal: Bool, most_per_read: Size) -> (Spotter, List<Text>) {
  var spotter = Spotter.new(mill), found = List<Text>(), is_in_line = false
  for index, part in script.split('`').list() {
    if index % 2 == 1 {
      if not is_in_line {
        spotter.start_line(if by_terminal { :terminal } else { :simulator })
      }

      is_in_line = not part.is_empty()
      if is_in_line { spotter.expect_text(part) } else { spotter.expect_enter() }
      continue
    }

    for count, row in part.split('\n').list() {
      if count > 0 and spotter.end_row() is some(error) { found.push(error.utf8_lossy()) }
      for chunk in row.bytes.chunks(most_per_read) { spotter.hear(chunk) }
    }
  }

  (spotter, found)
}

fn errors_in(script: Str, by_terminal: Bool) -> List<Text> {
  var (spotter, found) = play(script, by_terminal, each(1, 1000))
  if spotter.cut_off() is some(error) { found.push(error.utf8_lossy()) }
  found
}

fn either_way(script: Str) -> List<Text> { errors_in(script, each(false, true)) }

test "an error begins a row, or follows the prompt or the echo so far" {
  before = each(
    "mill> `G1`G1``\n",
    "mill> `G1`G1``",
    "mill> `G1`G1``\nmill> ",
    "mill> `G1 X`",
    "mill> `G1 A`G1 ",
    "mill> `G1 X`G1<Idle>\n X",
    "mill> `G1 X`G1 X\n[hot]\nmill> G1 X",
    "ready: `G1 X`G1 X",
    "``\n",
  )

  expect either_way("{before}Alarm: 1{each("", "\n")}") == ["Alarm: 1"]
}

test "an error's word in the middle of a message or a reply isn't an error" {
  script = each(
    "`G1`G1``\n<Idle|error:0>\nno error\n error\n",
    "`X10 `X10 \n0 errors\n",
    "`G1`G1``\n<Idle|`M5`error:0>\nM5",
    "`(a)`(a)``\n(error count 0)\n",
    "`G1 (error)`G1 (error)``\nG1 (error) is done\n",
  )

  expect either_way(script) == []
}

test "nothing that began before the first key is an error" {
  expect either_way("error: 1\nmill> {each("error: 2`G1`", "err`G1`or: 2")}\nG1") == []
  expect either_way("error: 1`G1`G1alarm\n") == ["alarm"]
}

const own_line = "mill> `ERRO`ERRO`R_LI`R_LI`MIT`MIT"

test "the line's echo or redraw isn't an error" {
  rest = each(
    "",
    "<Idle|error:0>\n",
    "\n[hot]\nmill> ERROR_LIMIT",
    "\n[hot]\nmill> ERROR_<Idle>\nLIMIT",
    "``\n[hot]\nmill> ERROR_LIMIT7",
    "`` ok\n",
    "``\nERROR_LIMIT\n",
    "``\n`G1`G1ERROR_LIMIT\n",
  )

  expect either_way(own_line + rest) == []
  expect either_way("`1 (e`1 (<Idle|error:0>\ne`rror`rror` x)` x)``\n") == []
}

test "an echo that goes wrong, or that an unmarked message follows, isn't an error" {
  expect errors_in("mill> `ERRO`ERRO`R_LI`RLI{each("", "<Idle>\n")}", by_terminal: false) == []
  expect errors_in("`ERROR_LIMIT`ERROR_LIMIT10% done\n", by_terminal: true) == []
  expect errors_in("`(`(hot\n`e`feed\n`r`er`r`r`o`o`r`rhot\n", by_terminal: true) == []
}

test "an error may begin just like the line" {
  error = each("ERROR", "ERROR:20", "ERROR[20]", "ERROR_LIMIT is unknown")
  expect either_way("{own_line}{each("", "``")}\n{error}{each("", "\n")}") == [error]
  expect either_way("`ERROR_LI`ERROR:9\nERROR_LI") == ["ERROR:9"]
  expect errors_in("`(error`(error:9\nerror", by_terminal: false) == ["error:9"]
  expect errors_in("`A`A`1`LARM\nA1", by_terminal: false) == ["ALARM"]
}

test "the terminal's echo may land inside an error, or follow an unmarked message" {
  expect errors_in("mill> `G1 X`ALG1 XARM:1\n", by_terminal: true) == ["ALARM:1"]
  expect errors_in("`G1 X`G1 Xat 1\n`1`1ALARM:1\n", by_terminal: true) == ["ALARM:1"]
}

test "the start of an error is worth waiting for, but the start of the line isn't" {
  (script, is_awaited) = each(
    ("`G1`G1``\nmill> AL", true),
    ("`G1`G1``\nerror:2", true),
    ("`G1 X`ALG1 X", true),
    ("AL", false),
    ("mill> `ERRO`ERRO", false),
    ("mill> `G1 A`G1 A", false),
    ("`G1`G1<Idle|e", false),
  )

  expect play(script, by_terminal: true, most_per_read: 9).0.may_be_in_error() == is_awaited
}

table Line | text: Str {
  plain    | "G1 X10 A5"
  limit    | "ERROR_LIMIT=5"
  remark   | "G1 X1 (error check)"
  repeated | "alarm alarm error"
}

table Message | text: Str {
  joined      | "<Idle|error:0>\n"
  own_row     | "\n[no alarm]\n"
  worded      | "STATUS: 0 errors\n"
  redrawing   | "\n<Idle>\nmill> "
}

type Small = Int where 1 <= it <= 8

test "amid any messages, just the error that was written is found" (
  line: Line,
  piece_size: Small,
  messages: List<Message?>,
  error_at: u8?,
  by_terminal: Bool,
) {
  keys = line.text
  var script = "mill> "
  for at in 0..keys.size {
    if at % piece_size == 0 { script += "`{keys[at..].first_bytes(piece_size)}`" }
    script += keys[at..=at]
    if messages.get(at) is some(some(message)) {
      script += message.text
      if message == :redrawing { script += keys[..=at] }
    }

    if error_at.map(key => Int(key) % keys.size) == at { script += "Alarm:1\n" }
  }

  found = errors_in("{script}``\nok\nmill> ", by_terminal)
  expect found == if error_at is none { [] } else { ["Alarm:1"] }
}
