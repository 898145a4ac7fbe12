// A stand-in simulator, with the faults that make pasting risky.

pub type Count = Int where it >= 1, "has to be at least 1"

// Keys are counted from 1, over the whole run.
pub data Quirks {
  buffer: Count = 16,
  max_line: Count = 80,
  status_every: Count = 50,
  drop_key: Count? = none,
  garble_key: Count? = none,
  freeze_at_key: Count? = none,
  reject: Text? = none,
}

pub const prompt = "mill> "

pub type Mill { quirks: Quirks, line: List<u8> = [], key_count: Int = 0, line_count: Int = 0 }

// `lines` are those that were carried out.
pub data Response { output: List<u8> = [], lines: List<List<u8>> = [], is_finished: Bool = false }

pub fn Mill.new(quirks: Quirks) -> Mill { Mill { quirks } }

// Takes keys that arrived together. Those that don't fit in its buffer are silently lost.
pub fn Mill.receive(edit self, keys: [u8]) -> Response {
  var response = Response {}
  for key in keys.first_items(@quirks.buffer) {
    @key_count += 1
    if @quirks.freeze_at_key is some(first) and @key_count >= first { continue }
    if @quirks.drop_key != @key_count {
      @press(if @quirks.garble_key == @key_count { key ^ 1 } else { key }, edit response)
    }

    if response.is_finished { break }
    if @key_count % @quirks.status_every == 0 { response.output.extend(@status()) }
  }

  response
}

// The messages are full of what G-code is made of, and come in each of the usual forms.
pub fn Mill.status(self) -> List<u8> {
  state = "N{@line_count} X10.500 Y0.000 F100"
  match @key_count / @quirks.status_every % 3 {
    0 => concat(["<Idle|{state}>\r\n"])
    1 => concat(["\r\n[MSG: {state}]\r\n{prompt}", @line])
    else => concat(["STATUS: {state}\r\n"])
  }
}

fn Mill.press(edit self, key: u8, edit response: Response) {
  match key {
    0x04 => response.is_finished = true
    0x7f => if @line.pop() is not none { response.output.extend("\u{8} \u{8}") }
    '\r' | '\n' if @quirks.reject is some(text) and @line.contains(text) => {
      @line.clear()
      response.output.extend("\r\nerror:20\r\n{prompt}")
    }
    '\r' | '\n' => {
      @line_count += 1
      response.output.extend("\r\nok {@line_count}\r\n{prompt}")
      response.lines.push(replace(edit @line, []))
    }
    _ if @line.size >= @quirks.max_line => response.output.push(0x07)
    else => {
      @line.push(key)
      response.output.push(key)
    }
  }
}
