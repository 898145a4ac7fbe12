// Runs the simulator on a pseudo-terminal.
import error
import exec { TerminalModes }
import io
import net
import system
import tasks
import ./output { EnterEcho }
import ./simulator { Simulator }
import ./tty

const most_per_read = 65_536

// How long the simulator gets to exit once it's told to.
const grace = 1s

pub type Pty {
  child: exec.Child,
  master: net.ConnId,
  // The simulator's own side, which is only polled and never read. It's none if the simulator had
  // left before it could be opened.
  slave: net.Conn?,
  enter_echo: EnterEcho = EnterEcho.new(none),
}

// `longest_line` sets the terminal's width, so that a line editor has no reason to wrap or scroll.
pub fn Pty.start(program: Setting, arguments: [Text], longest_line: Size) -> Pty {
  options = exec.Start {
    input: :terminal,
    output: :terminal,
    error: :terminal,
    rows: 24,
    columns: min(80 + longest_line, Int(u16.max_value())),
    settings: [exec.EnvVar { name: "TERM", value: "dumb" }],
    group: :tree(0s),  // The simulator may be behind a script.
  }

  child = match exec.start(exec.any_program(program, arguments), options) {
    :started(started) => started
    :not_runnable => fail error.other("{program} isn't a program")
    :failed(cause) => fail error.other("can't start {program}: {cause}")
  }

  master = Exec.stream(child, :input) else panic("the input is a terminal")
  slave = open_slave(Exec.pid(child))
  Pty { child, master, slave }
}

// The name of a process's terminal is only to be had from its device number, in proc_pid_stat(5).
fn open_slave(pid: Int) -> net.Conn? {
  stat = io.read("/proc/{pid}/stat") catch e {
    // A process that goes in the middle of the read gives another error than :missing.
    if not io.exists("/proc/{pid}/stat") { return none }
    fail error.other("can't find the simulator's terminal: {e}")
  }

  name = system.any_setting("{try terminal_number(stat)}")
  match Exec.open_stream("/dev/pts/{name}", :reads) {
    :ok(slave) => slave
    :failed(cause) => fail error.other("can't open the simulator's terminal: {cause}")
  }
}

// Returns N for /dev/pts/N, or none if the process has no terminal.
fn terminal_number(stat: [u8]) -> Int? {
  (_, after_name) = stat.cut_last(')')
  device = try (try (try after_name).words().get(4)).to_int()
  if device == 0 { return none }
  (device & 0xff) | ((device >> 12) & 0xfff00)
}

pub Pty is Simulator {
  fn modes(self) -> TerminalModes? {
    :ok(modes) = Exec.modes(@master) else return none
    modes
  }

  fn type_text(self, text: [u8]) -> Bool { @write(text) }
  fn press_reprint(self, key: u8) -> Bool { @write([key]) }
  fn press_end_of_input(self, key: u8) -> Bool { @write([key]) }

  fn press_enter(edit self, key: u8) -> Bool {
    :ok(modes) = Exec.modes(@master) else return false
    @enter_echo = EnterEcho.new(tty.spelled_enter(modes, key))
    @write([key])
  }

  // If that can't be told, the input isn't known to have been read.
  fn has_unread_input(self) -> Bool { not (@slave is some(slave) and Net.peek(slave) is :quiet) }

  fn listen(edit self, wait: Duration) -> Simulator.listen {
    // The slave is held open here, so a read doesn't show that the simulator has gone.
    had_ended = Exec.has_ended(@child)
    var bytes = List<u8>()
    match tasks.limit_waits(wait, () => Net.read(@master, edit bytes, most_per_read)) {
      :ok(_) => :output(@enter_echo.translate(bytes))
      :closed if had_ended => :ended

      // It left before the slave was opened, and its exit code isn't in yet.
      :closed => if tasks.sleep(wait) is :woke { :quiet } else { :canceled }
      :timed_out | :canceled if tasks.is_canceled() => :canceled
      :timed_out | :canceled => if had_ended and Net.peek(@master) is not :has_input {
        :ended
      } else {
        :quiet
      }
      :malformed => :malformed
    }
  }
}

fn Pty.write(self, bytes: [u8]) -> Bool {
  Net.write_some(@master, bytes) is :sent(count) and count == bytes.size
}

// Returns how the simulator exited, or none if it had to be stopped. The terminal stays open until
// it has gone, since a simulator that saw its input end might carry out half a line.
pub fn Pty.shut_down(self) -> exec.StopResult? {
  had_ended = Exec.has_ended(@child)
  result = exec.stop(@child, :term, grace)
  if had_ended { result } else { none }
}
