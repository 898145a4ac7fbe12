// Runs a whole job for a test, as main does.
import ./errors as error_log { OnError }
import ./job { Outcome, Plan }
import ./program { Dialect }
import ./signs { Signs }
import ./typist { Pace, PieceSize }
import ./watcher { Watcher }

// `errors` are as the report gives them.
pub data Run { outcome: Outcome, errors: List<Text>, time: Duration }

pub fn run_job(
  file: Str,
  signs: Signs,
  dialect: Dialect = Dialect {},
  piece_size: PieceSize = 4,
  timeout: Duration = 3s,
  settle: Duration = 5ms,
  startup: Duration = 10ms,
  starts_paused: Bool = false,
  on_error: OnError = :halt,
  goes_without_cue: Bool = false,
) -> Run {
  pace = Pace { piece_size, timeout, settle }
  plan = Plan { dialect, signs, pace, startup, starts_paused, on_error, goes_without_cue }
  var watcher = Watcher.new()
  start = Clock.monotonic()
  outcome = job.run(program.split_lines(file), plan, edit watcher)
  errors = watcher.errors().finish().map(error => error.describe())
  Run { outcome, errors, time: Clock.monotonic() - start }
}

pub fn as_file(lines: [Text]) -> Text { lines.map(line => "{line}\n").join("") }
