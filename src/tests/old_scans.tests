// The early checkpoint that clears a log of old scans.
import server/scenarios { CommandResult, power_loss, read_file_bytes, run_command }
import /src/main { eager, read_log, run_script, with_tool }

// Leaves db with a checkpoint, and then scans that are too short in the log to bring on another.
fn make_slow_folder() {
  puts = List.filled_by(20, i => "put package-{i} maintainers=ann\n").join("")
  _ = run_command(eager, input: "begin\n{puts}commit\n")
  _ = run_script("add-rule kept at-least 2 maintainers\nscan kept 1\n")
  _ = run_script("add-rule daily distinct-names\nfinish daily\ndrop-rule daily\n".repeat(3))
}

fn read_both_logs() -> List<u8> {
  read_log() + (read_file_bytes("db/registry.1") else panic("a log"))
}

test "a run that writes clears the log of old scans, and one that only reads leaves it alone"
    with scenarios {
  with_tool(() => {
    make_slow_folder()
    logs = read_both_logs()
    before = run_command(eager, input: "status\nlist\nviolations kept\n")
    expect read_both_logs() == logs and logs.contains("daily")

    expect run_command(eager, input: "set package-3 v=\n")
      == CommandResult { stdout: "wrote package-3\n" }
    expect not read_both_logs().contains("daily") and read_both_logs().size <= logs.size
    expect run_script("status\nlist\nviolations kept\n") == before
  })
}

test "whatever fails while old scans are cleared, all that was acknowledged is kept"
    with scenarios {
  set_time_limit(120s)
  with_tool(() => {
    make_slow_folder()
    result = simulate(() => run_command(eager, input: "delete package-1\ndelete package-2\n"))
    power_loss()

    acknowledged = result.stdout.lines().size
    expect [acknowledged, min(acknowledged + 1, 2)]
      .map(done => """
        {20 - done} packages, 1 rule
        rule kept (at-least 2 maintainers): scanned through package-0, 1 violation so far

        """)
      .has(run_script("status\n").stdout)
  })
}
