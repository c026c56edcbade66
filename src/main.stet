// tighten FOLDER [SCRIPT]
//
// Runs a script against the registry in a folder, a line at a time.
import cli
import error
import io
import system
import ./audits { BatchSize }
import ./script
import ./sessions { Reply, Sessions }
import ./store { Store }

// Runs a script of sessions and rules against a package registry that's kept in FOLDER.
data Options {
  folder: cli.File,  // where the registry is kept; it's created if it's missing
  script: cli.File?,  // the commands to run; without it, they're read from standard input
  auto_scan: BatchSize?,  // after each command, scan N more rows for each rule that's ready
  checkpoint_bytes: Size = 4194304,  // let the log grow by at least N bytes between checkpoints
}

Options is cli.Cli { folder as "FOLDER", script as "SCRIPT" }

// What stops a run. The registry in memory may then be ahead of the log, so nothing more is shown.
type Failure { exit_code: u8, message: Text }

fn script_failure(take message: Text) -> Failure { Failure { exit_code: 2, message } }

fn storage_failure(doing: Str, cause: error.Error) -> Failure {
  Failure { exit_code: 3, message: "{doing}: {cause.operator_message()}" }
}

fn deliver(edit store: Store, reply: Reply) {
  // No change is acknowledged before it's on disk.
  claim before io.write_stdout {
    if reply.change is some(change) { Store.save(_, change) returned _ }
  }

  claim if succeeds and reply.change is some(change) { Store.save(_, change) returned _ }

  if reply.change is some(change) {
    store.save(change) catch e {
      outcome = if e.had_no_effect() { "wasn't saved" } else { "may not have been saved" }
      fail storage_failure("the last command's change {outcome}", e)
    }
  }

  if reply.lines.is_empty() { return }
  io.write_stdout(reply.lines.join("\n") + "\n") catch e {
    fail Failure { exit_code: 3, message: "output was lost: {e.unquoted()}" }
  }
}

// Returns true if any command was refused.
fn run(options: Options) -> Bool {
  input = io.reader_or_stdin(options.script?.path())
  var (store, registry) = store.open(options.folder.path(), options.checkpoint_bytes) catch e {
    fail storage_failure("can't open the registry", e)
  }

  var sessions = Sessions(registry), line_number = 0, was_refused = false
  input.each_line(text => {
    line_number += 1
    parsed = script.parse(text) catch e { fail script_failure("line {line_number}: {e.message}") }
    line = parsed else return
    sessions.run(line, reply => {
      deliver(edit store, reply)
      if reply.is_refusal { was_refused = true }
    })

    if options.auto_scan is some(size) {
      sessions.advance_scans(size, reply => deliver(edit store, reply))
    }

    store.compact_if_due(sessions.database.registry)
  })

  deliver(edit store, sessions.close())
  was_refused
}

fn report(failure: Failure) -> u8 {
  io.report(failure.exit_code, "tighten: {system.unquoted_line(failure.message)}")
}

fn main() -> u8 {
  options = cli.read<Options>("tighten") catch e { return cli.report(e) }
  was_refused = run(options) catch e {
    return report(match e {
      Failure(failure) => failure
      io.Error(problem) => script_failure("can't read the script: {problem.unquoted()}")
    })
  }

  if was_refused { 1 } else { 0 }
}
