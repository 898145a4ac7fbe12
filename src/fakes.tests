// A simulator for tests, along with its terminal. By default it reads key by key and does its own
// echoing.
import exec { TerminalModes }
import sim { Sim }
import ./controls { Machinist }
import ./simulator { Simulator }

// What goes wrong at one keystroke.
pub type Slip = drops | garbles | doubles | freezes | exits | flushes

pub fn key_by_key() -> TerminalModes {
  var modes = TerminalModes {}
  modes.set([:icanon, :echo], false)
  modes
}

pub shared type FakeSimulator {
  pub settings: TerminalModes = key_by_key(),
  pub answer: Text = "ok\r\n",  // what follows the echo of Enter
  pub status: Text = "",        // written after every `status_every` keys, and when idle
  pub status_every: Int = 3,
  pub slip: (Int, Slip)? = none,  // at this keystroke, counting from 0
  pub most_per_read: Size = 100,
  pub unheard: List<u8> = [],
  pub keystrokes: List<u8> = [],
  pub line: List<u8> = [],
  pub entered: List<Text> = [],
  pub is_frozen: Bool = false,
  pub has_ended: Bool = false,
  pub idle_time: Duration = 0s,
}

pub FakeSimulator is Simulator {
  fn modes(self) -> TerminalModes? { @settings }

  fn type_text(edit self, text: [u8]) -> Bool {
    for key in text { @receive(key) }
    true
  }

  fn press_reprint(edit self, _key: u8) -> Bool {
    @unheard.extend(concat(["^R\r\n", @line, @status]))
    true
  }

  fn press_enter(edit self, key: u8) -> Bool {
    @receive(key)
    true
  }

  fn press_end_of_input(edit self, _key: u8) -> Bool {
    @has_ended = true
    true
  }

  fn has_unread_input(self) -> Bool { @is_frozen or @has_ended and @slip is not none }

  fn listen(edit self, wait: Duration) -> Simulator.listen {
    bytes = @next_output()
    if not bytes.is_empty() { return :output(bytes) }
    if @has_ended { return :ended }
    Sim.delay(wait.ms())
    @idle(wait)
    :quiet
  }
}

fn FakeSimulator.next_output(edit self) -> List<u8> {
  rest = @unheard.split_off(min(@most_per_read, @unheard.size))
  replace(edit @unheard, rest)
}

fn FakeSimulator.idle(edit self, time: Duration) {
  @idle_time += time
  if @idle_time < 100ms { return }
  @idle_time = 0s
  @unheard.extend(@status)
}

fn FakeSimulator.receive(edit self, key: u8) {
  slip: Slip? = if @slip is some((at, kind)) and at == @keystrokes.size { kind } else { none }
  @keystrokes.push(key)
  if @is_frozen or @has_ended { return }
  match slip {
    none => @accept(key)
    some(:drops) => {}
    some(:garbles) => @accept('7')
    some(:doubles) => for _ in 0..2 { @accept(key) }
    some(:flushes) => {
      @accept(key)
      @line.clear()
    }
    some(:freezes) => @is_frozen = true
    some(:exits) => @has_ended = true
  }

  if @keystrokes.size % @status_every == 0 { @unheard.extend(@status) }
}

fn FakeSimulator.accept(edit self, key: u8) {
  if key != '\r' {
    @line.push(key)
    @unheard.push(key)
    return
  }

  line = replace(edit @line, []).utf8_lossy()
  @has_ended = line == "M30"
  @unheard.extend(if @has_ended { "\r\n" } else { "\r\n{@answer}" })
  @entered.push(line)
}

const tick: u8 = 1

// In a ScriptedSimulator's response, this is a time in which it writes nothing.
pub fn gap(ms: Size) -> Text { "{Char(tick)}".repeat(ms) }

// A simulator that writes its greeting, and then one of `responses` for each key that it's sent.
pub shared type ScriptedSimulator {
  pub settings: TerminalModes = key_by_key(),
  pub unheard: List<u8> = [],
  pub responses: List<Text> = [],
  pub exits: Bool = false,  // after the last response
  pub unwritten: List<(MonotonicTime, Text)> = [],
  pub busy_until: MonotonicTime = MonotonicTime.distant_past(),
  pub keystrokes: List<u8> = [],
}

pub ScriptedSimulator is Simulator {
  fn modes(self) -> TerminalModes? { @settings }

  fn type_text(edit self, text: [u8]) -> Bool {
    for key in text { @respond(key) }
    true
  }

  fn press_enter(edit self, key: u8) -> Bool {
    @respond(key)
    true
  }

  fn press_reprint(edit self, _key: u8) -> Bool { false }
  fn press_end_of_input(edit self, _key: u8) -> Bool { false }
  fn has_unread_input(self) -> Bool { false }

  fn listen(edit self, wait: Duration) -> Simulator.listen {
    for _ in 0..wait.ms() {
      if @next_output() is some(bytes) { return :output(bytes) }
      Sim.delay(1)
    }

    if @next_output() is some(bytes) { return :output(bytes) }
    is_finished = @keystrokes.size >= @responses.size and @unwritten.is_empty()
    if @exits and is_finished { :ended } else { :quiet }
  }
}

fn ScriptedSimulator.respond(edit self, key: u8) {
  var due = max(Clock.monotonic(), @busy_until)
  for part in (@responses.get(@keystrokes.size) else "").split(tick) {
    if not part.is_empty() { @unwritten.push((due, copy part)) }
    @busy_until = due
    due += 1ms
  }

  @keystrokes.push(key)
}

fn ScriptedSimulator.next_output(edit self) -> List<u8>? {
  while @unwritten.first() is some((due, part)) and due <= Clock.monotonic() {
    @unheard.extend(part)
    @unwritten.remove(0)
  }

  if @unheard.is_empty() { none } else { replace(edit @unheard, []) }
}

// What does the echoing for a BusySimulator.
pub type Echoer = itself | terminal_by_key | terminal_by_line

// In a BusySimulator's answer, this is when the move ends.
pub const move_ends = "\u{2}"

// A simulator that writes one of `answers` for each line, and loses any that's entered in a move.
pub shared type BusySimulator {
  pub echoer: Echoer,
  pub unheard: List<u8> = [],
  pub answers: List<Text> = [],
  pub remark: (Int, Text)? = none,  // begun just ahead of this piece, reprint or Enter, from 0
  pub parting: Text = "",           // all that it writes at the end of input, as it exits
  pub has_ended: Bool = false,
  pub write_count: Int = 0,
  pub unwritten: List<(MonotonicTime, u8)> = [],
  pub line: List<u8> = [],
  pub entered: List<Text> = [],
}

pub BusySimulator is Simulator {
  fn modes(self) -> TerminalModes? {
    var modes = TerminalModes {}
    modes.set([:icanon], @echoer == :terminal_by_line)
    modes.set([:echo], @echoer != :itself)
    modes
  }

  fn type_text(edit self, text: [u8]) -> Bool {
    @line.extend(text)
    @echo(text)
    true
  }

  fn press_reprint(edit self, _key: u8) -> Bool {
    @echo(concat(["^R\r\n", @line]))
    true
  }

  fn press_enter(edit self, _key: u8) -> Bool {
    @echo("\r\n")
    line = replace(edit @line, [])
    if @unwritten.any(((_, byte)) => byte == move_ends[0]) { return true }
    @write(copy (@answers.get(@entered.size) else ""))
    @entered.push(line.utf8_lossy())
    true
  }

  fn press_end_of_input(edit self, _key: u8) -> Bool {
    @unwritten.clear()
    @unheard.extend(@parting)
    @has_ended = true
    true
  }

  fn has_unread_input(self) -> Bool { false }

  fn listen(edit self, wait: Duration) -> Simulator.listen {
    if @has_ended and @unheard.is_empty() { return :ended }
    for _ in 0..wait.ms() {
      @catch_up()
      if not @unheard.is_empty() { break }
      Sim.delay(1)
    }

    @catch_up()
    if @unheard.is_empty() { :quiet } else { :output(replace(edit @unheard, [])) }
  }
}

// A terminal echoes at once, even in the middle of what the simulator is writing.
fn BusySimulator.echo(edit self, text: [u8]) {
  if @remark is some((at, remark)) and at == @write_count { @write(copy remark) }
  @write_count += 1
  @catch_up()
  if @echoer == :itself { @write(text) } else { @unheard.extend(text) }
}

fn BusySimulator.write(edit self, text: [u8]) {
  var due = max(Clock.monotonic(), @unwritten.last()?.0 else Clock.monotonic())
  for byte in text {
    if byte == tick { due += 1ms } else { @unwritten.push((due, byte)) }
  }
}

fn BusySimulator.catch_up(edit self) {
  while @unwritten.first() is some((due, byte)) and due <= Clock.monotonic() {
    if byte != move_ends[0] { @unheard.push(byte) }
    @unwritten.remove(0)
  }
}

// Each look at the keyboard takes one character of `keys`, where a dot means that there's no key.
pub shared type FakeMachinist {
  pub keys: Text = "",
  pub looks: Size = 0,
  pub messages: List<Text> = [],
}

pub FakeMachinist is Machinist {
  fn next_key(edit self) -> u8? {
    key = try @keys.get(@looks)
    @looks += 1
    if key == '.' { none } else { key }
  }

  fn tell(edit self, message: Str) { @messages.push(message) }
}

// A screen whose writes take these times, in milliseconds. Any more take none.
pub shared type SlowScreen { pub delays: List<Int> }

pub SlowScreen is Stdout {
  fn write(edit self, _data: [u8]) {}
  fn flush(edit self) -> Stdout.flush { :done }

  fn write_unbuffered(edit self, _data: [u8], _more_ms: Int) -> Stdout.write_unbuffered {
    if not @delays.is_empty() { Sim.delay(@delays.remove(0)) }
    :done
  }
}
