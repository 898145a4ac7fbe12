import cli
import io
import sockets
import ./comments
import ./controls { Machinist }
import ./errors { OnError }
import ./job
import ./keyboard { Keyboard }
import ./program
import ./pty { Pty }
import ./report { Exit, Report }
import ./signs { Cue, Signs }
import ./simulator { Simulator }
import ./typist
import ./watcher { Watcher }

// All typing goes through the function whose claims say what may be typed.
claim never uses Simulator.type_text except [typist.Typist.send]
claim never uses Simulator.press_enter except [typist.Typist.send]
claim never uses Simulator.press_reprint except [typist.Typist.send]
claim never uses typist.Typist.send except [job.run]
claim never uses Simulator.press_end_of_input except [job.run]

type Timeout = Duration where it > 0s, "has to be more than 0"
type Marker = Text where not it.is_empty(), "can't be empty"

// Types a machining program into a simulator, at the pace of its echo.
data Options {
  max_line: program.LineLength?,  // the longest line that the simulator takes, in bytes
  comments: comments.Style = :both,  // what marks a comment
  squeeze: Bool,  // take the blanks out of a line that's too long even without its comments
  prompt: Marker?,  // wait for this before each line, in place of the one that's found
  // wait for a row that begins with this after each line, and then for any --prompt
  reply: Marker?,
  no_prompt: Bool,              // type with no prompt or reply, though a lost line may go unseen
  status: List<Marker>,         // a status message may begin with this
  error: List<Marker>,          // an error begins with this, in any case
  on_error: OnError?,           // what to do after an error (default: halt)
  piece: typist.PieceSize = 4,  // how many bytes to type before waiting for their echo
  timeout: Timeout = 10s,       // how long to wait for an echo, or for a line to be taken
  // how long to listen before Enter, if the terminal can't reprint the line
  settle: Duration = 5ms,
  startup: Timeout = 1s,  // how long the simulator takes to start
  paused: Bool,           // pause before the first line
  file: cli.File,
  simulator: cli.Setting,
  arguments: List<Text>,  // for the simulator. Put -- before it if any begins with a dash
}
  where not no_prompt or (prompt is none and reply is none),
    "--no-prompt can't go with --prompt or --reply",
    on_error is none or not error.is_empty(), "--on-error needs --error"

Options is cli.Cli {
  comments as "--comments",
  on_error as "--on-error",
  file as "FILE",
  simulator as "SIMULATOR",
  arguments as "ARGUMENT"
}

fn Options.plan(self) -> job.Plan {
  cue: Cue = match (@prompt, @reply) {
    (some(prompt), some(reply)) => :both(prompt.bytes, reply.bytes)
    (some(prompt), none) => :prompt(prompt.bytes)
    (none, some(reply)) => :reply(reply.bytes)
    (none, none) => :nothing
  }

  job.Plan {
    dialect: program.Dialect { max_line: @max_line, comments: @comments, may_squeeze: @squeeze },
    signs: Signs {
      status_openers: @status.map(opener => copy opener[..]),
      error_openers: @error.map(opener => copy opener[..]),
      cue,
    },
    pace: typist.Pace { piece_size: @piece, timeout: @timeout, settle: @settle },
    startup: @startup,
    starts_paused: @paused,
    on_error: @on_error else :halt,
    goes_without_cue: @no_prompt,
  }
}

fn paste(options: Options, keyboard: Keyboard) -> Report {
  // The job is the lines of the file that was read, with the options that were given.
  claim before program.split_lines(file) { last io.read returned contents and contents == file }
  claim before job.run(lines, plan, _) {
    last program.split_lines returned split
      and split == lines
      and plan.dialect.max_line == options.max_line
      and plan.dialect.comments == options.comments
      and plan.dialect.may_squeeze == options.squeeze
      and plan.starts_paused == options.paused
      and plan.goes_without_cue == options.no_prompt
      and plan.pace.settle == options.settle
      and plan.on_error == (options.on_error else :halt)
      and not job.run called
  }

  claim before job.run(_, plan, _) {
    (if options.prompt is some(given) { plan.signs.prompt() == given.bytes })
      and (if options.reply is some(given) { plan.signs.reply() == given.bytes })
  }

  // Once the job has run, nothing keeps its outcome from being reported.
  claim after job.run(_, _, _) returned _ { report.describe called }
  claim before report.describe(outcome, _, _, had_no_cue, _) {
    last job.run returned actual and actual == outcome and had_no_cue == options.no_prompt
  }

  claim before report.describe(_, _, _, _, reported) {
    last errors.ErrorLog.finish returned found and found == reported
  }

  claim if last report.describe returned description { succeeds and result == description }

  if options.paused and not keyboard.has_keys() {
    return Report { exit: :cannot_start, lines: ["--paused needs a terminal to read keys from"] }
  }

  if options.on_error == :pause and not keyboard.has_keys() {
    return Report {
      exit: :cannot_start,
      lines: ["--on-error pause needs a terminal to read keys from"],
    }
  }

  lines = program.split_lines(io.read(options.file.path()))
  longest_line = lines.map(line => line.size).max() else 0
  var terminal = Pty.start(options.simulator.setting(), options.arguments, longest_line)
  var watcher = Watcher.new()
  outcome = with Simulator = edit terminal, Machinist = keyboard {
    if keyboard.has_keys() {
      Machinist.tell("Space pauses, Q quits after the line, Ctrl-C halts at once")
    }

    job.run(lines, options.plan(), edit watcher)
  }

  simulator_end = terminal.shut_down()
  watcher.end_row() catch _ {}
  found = watcher.errors().finish()
  report.describe(outcome, lines.size, simulator_end, had_no_cue: options.no_prompt, errors: found)
}

fn main() -> u8 {
  options = cli.read<Options>("patient-paste") catch e { return cli.report(e) }
  (result, signal) = sockets.until_signal([:int, :term, :hup, :quit], 10s, () => {
    keyboard = Keyboard.open()
    ending = paste(options, keyboard) catch e { Report { exit: Exit.cannot_start, lines: ["{e}"] } }
    keyboard.restore()
    ending
  })

  for line in result.lines { io.print_error("patient-paste: {line}") }
  if signal is some(received) { Signals.exit_with_signal(received) }
  result.exit.code
}
