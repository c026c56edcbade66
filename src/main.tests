// These tests run the real main on a simulated machine. Those in tests/ use the same helpers for
// bad lines, crashes, damaged logs, old scans and old folders.
import server/scenarios {
  CommandResult, check_concurrent, power_loss, read_file_bytes, run_command, start_command,
}

pub const created_notice = "journal: registry wasn't in db, so a new empty one was created there\n"

// A command line under which checkpoints come as often as they can.
pub const eager = "db --checkpoint-bytes 1"

pub const log_path = "db/registry.0"

pub fn with_tool(scene: fn()) {
  scenarios.run(main, autostart: false, files: [("show", "status\nlist\n")], scene)
}

pub fn run_script(script: Str) -> CommandResult { run_command("db", input: script) }

pub fn read_log() -> List<u8> { read_file_bytes(log_path) else panic("the log") }

test "rows, rules, a scan's place and its list last from one run to the next" with scenarios {
  with_tool(() => {
    first = run_script("""
      put a maintainers=ann
      put b maintainers=ann,bob
      put c
      s: begin
      s: put never-committed maintainers=ann,bob
      s: rollback
      add-rule two at-least 2 maintainers
      scan two 2

      """)
    expect first.exit_code == 0
    power_loss()

    expect run_script("violations two\nscan two 1\nput d\n") == CommandResult {
      exit_code: 1,
      stdout: """
        rule two: scanned through b, 1 violation so far
          a
        rule two: scan complete, 2 violations to fix
        refused: d would break rule two

        """,
    }
  })
}

test "a scope lasts from one run to the next, and the list follows it during the scan"
    with scenarios {
  with_tool(() => {
    script = """
      put a license=GPL org=acme
      put b license=GPL
      put c license=GPL org=acme status=archived
      put d license=GPL org=acme
      put e license=SSPL org=acme status=beta
      add-rule lic only license MIT,BSD where org=acme unless status=waived,archived
      scan lic 3

      """
    expect run_script(script) == CommandResult {
      stdout: """
        wrote a
        wrote b
        wrote c
        wrote d
        wrote e
        rule lic: enforced, ready to scan
        rule lic: scanned through c, 1 violation so far

        """,
      stderr: created_notice,
    }

    power_loss()
    next_script = """
      status
      set c status=
      set a status=beta,waived
      set d org=
      violations lic
      finish lic
      check lic
      set e license=MIT

      """
    expect run_script(next_script) == CommandResult {
      exit_code: 1,
      stdout: """
        5 packages, 1 rule
        rule lic (only license BSD,MIT where org=acme unless status=archived,waived): scanned through c, 1 violation so far
        refused: c would break rule lic
        wrote a
        wrote d
        rule lic: scanned through c, 0 violations so far
        rule lic: scan complete, 1 violation to fix
        rule lic: a fresh check finds 1 violation and 1 covered package
          e
        wrote e
        rule lic: valid

        """,
    }
  })
}

test "older writes that are undone still excuse an entry into scope, among rules that come and go"
    with scenarios {
  with_tool(() => {
    script = """
      put p-0
      put p_0
      put p-1
      put p_1
      put q
      begin
      put p.0 t=x
      put p.1 t=x
      add-rule r distinct-names
      add-rule n distinct-names where t=x
      drop-rule r
      set p-0 t=x
      set p-1 t=x
      delete p.0
      delete p.1
      commit
      add-rule r distinct-names
      finish r
      drop-rule r
      scan n 3

      """
    expect run_script(script) == CommandResult {
      stdout: """
        wrote p-0
        wrote p_0
        wrote p-1
        wrote p_1
        wrote q
        began
        wrote p.0
        wrote p.1
        rule r: enforced, waiting for the unnamed session
        rule n: enforced, waiting for the unnamed session
        rule r: dropped
        wrote p-0
        wrote p-1
        deleted p.0
        deleted p.1
        committed
        rule r: enforced, ready to scan
        rule r: scan complete, 4 violations to fix
        rule r: dropped
        rule n: scanned through p_0, 3 violations so far

        """,
      stderr: created_notice,
    }

    expect run_script("status\nfinish n\nviolations n\n") == CommandResult {
      stdout: """
        5 packages, 1 rule
        rule n (distinct-names where t=x): scanned through p_0, 3 violations so far
        rule n: scan complete, 4 violations to fix
        rule n: scan complete, 4 violations to fix
          p-0
          p-1
          p_0
          p_1

        """,
    }
  })
}

test "a rename keeps the fields, frees the old name and lasts to the next run" with scenarios {
  with_tool(() => {
    script = """
      put left_pad maintainers=bob,ann license=MIT
      rename left_pad padder
      get left_pad
      get padder
      put left_pad maintainers=cy
      put bare
      eve: rename bare plain

      """
    expect run_script(script) == CommandResult {
      stdout: """
        wrote left_pad
        renamed left_pad to padder
        there's no package left_pad
        padder license=MIT maintainers=ann,bob
        wrote left_pad
        wrote bare
        eve: renamed bare to plain

        """,
      stderr: created_notice,
    }

    power_loss()
    next_script = "rename bare padder\nrename padder left_pad\nrename padder padder\nlist\n"
    expect run_script(next_script) == CommandResult {
      exit_code: 1,
      stdout: """
        refused: there's no package bare
        refused: there's already a package left_pad
        refused: there's already a package padder
        left_pad maintainers=cy
        padder license=MIT maintainers=ann,bob
        plain

        """,
    }
  })
}

test "with --auto-scan, the engine waits and scans by itself between commands" with scenarios {
  with_tool(() => {
    script = "put a\nput b\ns: begin\nadd-rule r distinct-names\nput c\ns: commit\nput d\n"
    expect run_command("db --auto-scan 1", input: script).stdout.ends_with("wrote d\n")
    expect run_command("db --auto-scan 1", input: "violations r\nget a\n") == CommandResult {
      stdout: "rule r: scanned through b, 0 violations so far\na\nrule r: valid\n",
    }

    expect run_command("db --auto-scan 0").exit_code == 2
  })
}

test "an automatic scan waits for an older transaction, and goes on after a checkpoint"
    with scenarios {
  with_tool(() => {
    script = """
      put a m=ann
      put b m=ann,bob
      put c m=cy
      s: begin
      s: put d m=di
      add-rule two at-least 2 m
      violations two
      s: commit
      violations two

      """
    expect run_command("{eager} --auto-scan 1", input: script) == CommandResult {
      stdout: """
        wrote a
        wrote b
        wrote c
        s: began
        s: wrote d
        rule two: enforced, waiting for s
        rule two: waiting for s
        s: committed
        rule two: scanned through a, 1 violation so far
          a

        """,
      stderr: created_notice,
    }

    next_script = "violations two\ndelete a\nset c m=cy,di\nset d m=cy,di\n"
    expect run_command("db --auto-scan 2", input: next_script) == CommandResult {
      stdout: """
        rule two: scanned through b, 1 violation so far
          a
        rule two: scan complete, 3 violations to fix
        deleted a
        wrote c
        wrote d
        rule two: valid

        """,
    }
  })
}

test "two runs on one folder act as if one came after the other" with scenarios {
  with_tool(() => {
    _ = run_script("put a\n")
    check_concurrent(
      "db",
      "db",
      reads: ["db show"],
      busy: ["another process"],
      first_input: "put a-b\nput a_b\n",
      second_input: "add-rule names distinct-names\nfinish names\n",
    )
  })
}

test "the command line" with scenarios {
  with_tool(() => {
    expect run_command("db missing") == CommandResult {
      exit_code: 2,
      stderr: "tighten: can't read the script: missing: no such file or folder\n",
    }

    expect run_command("").exit_code == 2
    expect run_command("--help").stdout.contains("usage")
  })
}

test "a run stops when its output is lost" with scenarios {
  with_tool(() => {
    process = start_command("db show")
    process.close_output()
    expect process.wait_for_exit(1m) == 3
  })
}
