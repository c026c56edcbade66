// These tests run the real main on a simulated machine.
import server/scenarios { CommandResult, run_command, start_command, power_loss }

const created_notice = "journal: registry wasn't in db, so a new empty one was created there\n"

fn with_tool(scene: fn()) {
  scenarios.run(main, autostart: false, files: [("show", "status\nlist\n")], scene)
}

fn run_script(script: Str) -> CommandResult { run_command("db", input: script) }

test "rows, rules, a scan's place and its list last from one run to the next" with scenarios {
  with_tool(() => {
    first = run_script("""
      put a maintainers=ann
      put b maintainers=ann,bob
      put c
      s: begin
      s: put never-committed maintainers=ann,bob
      s: rollback
      add-rule two at-least 2 maintainers
      scan two 2
      """)
    expect first.exit_code == 0
    power_loss()

    expect run_script("violations two\nscan two 1\nput d") == CommandResult {
      exit_code: 1,
      stdout: """
        rule two: scanned through b, 1 violation so far
          a
        rule two: scan complete, 2 violations to fix
        refused: d would break rule two

        """,
    }
  })
}

test "a mistake stops the script, and keeps only what was committed" with scenarios {
  with_tool(() => {
    expect run_script("put a\nbegin\nput b\n\noops\ncommit") == CommandResult {
      exit_code: 2,
      stdout: "wrote a\nbegan\nwrote b\n",
      stderr: "{created_notice}tighten: line 5: unknown command oops\n",
    }

    expect run_command("db show") == CommandResult { stdout: "1 package, 0 rules\na\n" }
  })
}

test "the command line" with scenarios {
  with_tool(() => {
    expect run_command("db missing") == CommandResult {
      exit_code: 2,
      stderr: "tighten: can't read the script: missing: no such file or folder\n",
    }

    expect run_command("").exit_code == 2
    expect run_command("--help").stdout.contains("usage")
  })
}

test "a run stops when its output is lost" with scenarios {
  with_tool(() => {
    process = start_command("db show")
    process.close_output()
    expect process.wait_for_exit(1m) == 3
  })
}
