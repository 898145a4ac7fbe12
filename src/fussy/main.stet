import cli
import error
import exec
import io
import tasks
import ./mill { Count, Mill, Quirks }

// Stands in for a terminal-only machining simulator that drops what it can't keep up with.
data Options {
  buffer: Count = 16,  // how many keys it can take at once
  max_line: Count = 80,  // it ignores any more keys on a line
  status_every: Count = 50,  // write a status after this many keys, and each idle second
  drop_key: Count?,  // lose the Nth key
  garble_key: Count?,  // misread the Nth key
  freeze_at_key: Count?,  // ignore the Nth key and all after it
  reject: Text?,  // answer a line that contains this with error:20, and don't carry it out
  move_time: Duration = 0s,  // how long each line takes
  log: cli.File?,  // add each line that's carried out to this file
}

Options is cli.Cli

fn main() {
  options = cli.read<Options>("fussy")
  :ok(terminal) = Exec.standard_stream(:input) else fail error.other("it has no input")
  :ok(original) = Exec.modes(terminal) else fail error.other("it only works on a terminal")
  var modes = copy original
  modes.set([:icanon, :echo, :isig, :opost], false)
  modes.set_character(:min, 1)
  :done = Exec.set_modes(terminal, modes) else fail error.other("it can't set up the terminal")
  serve(options) catch e {
    _ = Exec.set_modes(terminal, original)
    fail e
  }

  _ = Exec.set_modes(terminal, original)
}

fn serve(options: Options) {
  var machine = Mill.new(Quirks {
    buffer: options.buffer,
    max_line: options.max_line,
    status_every: options.status_every,
    drop_key: options.drop_key,
    garble_key: options.garble_key,
    freeze_at_key: options.freeze_at_key,
    reject: options.reject,
  })

  io.write_stdout("Fussy Mill (Ctrl-D leaves)\r\n{mill.prompt}")
  loop {
    keys = match tasks.limit_waits(1s, () => Stdin.read(4096)) {
      :ok(bytes) => bytes
      :timed_out => {
        io.write_stdout(machine.status())
        continue
      }
      else => return
    }

    response = machine.receive(keys)
    for line in response.lines {
      if options.log is some(log) { io.append_lines(log.path(), concat([line, "\n"])) }
      _ = tasks.sleep(options.move_time)
    }

    io.write_stdout(response.output)
    if response.is_finished { return }
  }
}
