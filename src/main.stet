// tighten FOLDER [SCRIPT]
//
// Runs a script against the registry in a folder, a line at a time.
import cli
import error
import io
import system
import ./audits { BatchSize }
import ./script { Line }
import ./sessions { Reply, Sessions }
import ./store { Store }

const byte_order_mark = "\u{feff}"

// Runs a script of sessions and rules against a package registry that's kept in FOLDER.
data Options {
  folder: cli.File,  // where the registry is kept; it's created if it's missing
  script: cli.File?,  // the commands to run; without it, they're read from standard input
  auto_scan: BatchSize?,  // after each command, scan N more rows for each rule that's ready
  checkpoint_bytes: Size = 4194304,  // let the log grow by at least N bytes between checkpoints
}

Options is cli.Cli { folder as "FOLDER", script as "SCRIPT" }

// What stops a run. The registry in memory may then be ahead of the log, so nothing more is shown.
type Failure { exit_code: u8, message: Text }

fn script_failure(take message: Text) -> Failure { Failure { exit_code: 2, message } }

fn storage_failure(doing: Str, cause: error.Error) -> Failure {
  Failure { exit_code: 3, message: "{doing}: {cause.operator_message()}" }
}

fn deliver(edit store: Store, reply: Reply) {
  // No change is acknowledged before it's on disk.
  claim before io.write_stdout {
    if reply.change is some(change) { Store.save(_, change) returned _ }
  }

  claim if succeeds and reply.change is some(change) { Store.save(_, change) returned _ }

  if reply.change is some(change) {
    store.save(change) catch e {
      outcome = if e.had_no_effect() { "wasn't saved" } else { "may not have been saved" }
      fail storage_failure("the last command's change {outcome}", e)
    }
  }

  if reply.lines.is_empty() { return }
  io.write_stdout(reply.lines.join("\n") + "\n") catch e {
    fail Failure { exit_code: 3, message: "output was lost: {e.unquoted()}" }
  }
}

// Every reply so far has been delivered, and so its change has been saved.
spec fn is_caught_up() -> Bool {
  deliver never failed
    and deliver.calls.size == Sessions.step.calls.size + Sessions.advance_scan.calls.size
}

// Returns true if the command was refused.
fn run_line(edit sessions: Sessions, edit store: Store, line: Line, auto_scan: BatchSize?) -> Bool {
  claim Sessions.step(_, line) called

  // Each change is saved before the next is made, and before any checkpoint.
  claim before Sessions.step { is_caught_up() }
  claim before Sessions.advance_scan { is_caught_up() }
  claim before Store.compact_if_due { is_caught_up() }
  claim if succeeds { is_caught_up() }
  claim before deliver(_, reply) {
    if Sessions.advance_scan called {
      last Sessions.advance_scan returned scanned and identical(scanned, reply)
    } else {
      last Sessions.step returned answered and identical(answered, reply)
    }
  }

  var was_refused = false
  sessions.run(line, reply => {
    deliver(edit store, reply)
    if reply.is_refusal { was_refused = true }
  })

  if auto_scan is some(size) {
    sessions.advance_scans(size, reply => deliver(edit store, reply))
  }

  store.compact_if_due(sessions.database.registry)
  was_refused
}

// Returns the next line, and whether it ended with a newline, which the Reader's methods don't say.
fn read_line(edit input: io.Reader) -> (List<u8>, Bool)? {
  start = input.position()
  var text = try input.read_until('\n')
  has_newline = input.position() - start > text.size
  if start == 0 and text.starts_with(byte_order_mark) { text.remove_range(0, byte_order_mark.size) }
  (text, has_newline)
}

// Returns true if any command was refused.
fn run(options: Options) -> Bool {
  // Only what `parse_whole` has just accepted is run.
  claim before run_line(_, _, line, _) {
    last script.parse_whole returned accepted and accepted == line
  }

  var input = io.reader_or_stdin(options.script?.path())
  var (store, registry) = store.open(options.folder.path(), options.checkpoint_bytes) catch e {
    fail storage_failure("can't open the registry", e)
  }

  var sessions = Sessions(registry), line_number = 0, was_refused = false
  while read_line(edit input) is some((text, has_newline)) {
    line_number += 1
    parsed = script.parse_whole(text, has_newline) catch e {
      fail script_failure("line {line_number}: {e.message}")
    }

    line = parsed else continue
    if run_line(edit sessions, edit store, line, options.auto_scan) { was_refused = true }
  }

  deliver(edit store, sessions.close())
  was_refused
}

fn report(failure: Failure) -> u8 {
  io.report(failure.exit_code, "tighten: {system.unquoted_line(failure.message)}")
}

fn main() -> u8 {
  options = cli.read<Options>("tighten") catch e { return cli.report(e) }
  was_refused = run(options) catch e {
    return report(match e {
      Failure(failure) => failure
      io.Error(problem) => script_failure("can't read the script: {problem.unquoted()}")
    })
  }

  if was_refused { 1 } else { 0 }
}
