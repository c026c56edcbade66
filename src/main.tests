// These tests run the real main on a simulated machine.
import codec
import server/scenarios {
  CommandResult, check_all_or_nothing, check_concurrent, power_loss, read_file_bytes, run_command,
  start_command, write_file,
}

const created_notice = "journal: registry wasn't in db, so a new empty one was created there\n"

fn with_tool(scene: fn()) {
  scenarios.run(main, autostart: false, files: [("show", "status\nlist\n")], scene)
}

fn run_script(script: Str) -> CommandResult { run_command("db", input: script) }

test "rows, rules, a scan's place and its list last from one run to the next" with scenarios {
  with_tool(() => {
    first = run_script("""
      put a maintainers=ann
      put b maintainers=ann,bob
      put c
      s: begin
      s: put never-committed maintainers=ann,bob
      s: rollback
      add-rule two at-least 2 maintainers
      scan two 2

      """)
    expect first.exit_code == 0
    power_loss()

    expect run_script("violations two\nscan two 1\nput d\n") == CommandResult {
      exit_code: 1,
      stdout: """
        rule two: scanned through b, 1 violation so far
          a
        rule two: scan complete, 2 violations to fix
        refused: d would break rule two

        """,
    }
  })
}

test "a scope lasts from one run to the next, and the list follows it during the scan"
    with scenarios {
  with_tool(() => {
    script = """
      put a license=GPL org=acme
      put b license=GPL
      put c license=GPL org=acme status=archived
      put d license=GPL org=acme
      put e license=SSPL org=acme status=beta
      add-rule lic only license MIT,BSD where org=acme unless status=waived,archived
      scan lic 3

      """
    expect run_script(script) == CommandResult {
      stdout: """
        wrote a
        wrote b
        wrote c
        wrote d
        wrote e
        rule lic: enforced, ready to scan
        rule lic: scanned through c, 1 violation so far

        """,
      stderr: created_notice,
    }

    power_loss()
    next_script = """
      status
      set c status=
      set a status=beta,waived
      set d org=
      violations lic
      finish lic
      check lic
      set e license=MIT

      """
    expect run_script(next_script) == CommandResult {
      exit_code: 1,
      stdout: """
        5 packages, 1 rule
        rule lic (only license BSD,MIT where org=acme unless status=archived,waived): scanned through c, 1 violation so far
        refused: c would break rule lic
        wrote a
        wrote d
        rule lic: scanned through c, 0 violations so far
        rule lic: scan complete, 1 violation to fix
        rule lic: a fresh check finds 1 violation and 1 covered package
          e
        wrote e
        rule lic: valid

        """,
    }
  })
}

test "older writes that are undone still excuse an entry into scope, among rules that come and go"
    with scenarios {
  with_tool(() => {
    script = """
      put p-0
      put p_0
      put p-1
      put p_1
      put q
      begin
      put p.0 t=x
      put p.1 t=x
      add-rule r distinct-names
      add-rule n distinct-names where t=x
      drop-rule r
      set p-0 t=x
      set p-1 t=x
      delete p.0
      delete p.1
      commit
      add-rule r distinct-names
      finish r
      drop-rule r
      scan n 3

      """
    expect run_script(script) == CommandResult {
      stdout: """
        wrote p-0
        wrote p_0
        wrote p-1
        wrote p_1
        wrote q
        began
        wrote p.0
        wrote p.1
        rule r: enforced, waiting for the unnamed session
        rule n: enforced, waiting for the unnamed session
        rule r: dropped
        wrote p-0
        wrote p-1
        deleted p.0
        deleted p.1
        committed
        rule r: enforced, ready to scan
        rule r: scan complete, 4 violations to fix
        rule r: dropped
        rule n: scanned through p_0, 3 violations so far

        """,
      stderr: created_notice,
    }

    expect run_script("status\nfinish n\nviolations n\n") == CommandResult {
      stdout: """
        5 packages, 1 rule
        rule n (distinct-names where t=x): scanned through p_0, 3 violations so far
        rule n: scan complete, 4 violations to fix
        rule n: scan complete, 4 violations to fix
          p-0
          p-1
          p_0
          p_1

        """,
    }
  })
}

test "a rename keeps the fields, frees the old name and lasts to the next run" with scenarios {
  with_tool(() => {
    script = """
      put left_pad maintainers=bob,ann license=MIT
      rename left_pad padder
      get left_pad
      get padder
      put left_pad maintainers=cy
      put bare
      eve: rename bare plain

      """
    expect run_script(script) == CommandResult {
      stdout: """
        wrote left_pad
        renamed left_pad to padder
        there's no package left_pad
        padder license=MIT maintainers=ann,bob
        wrote left_pad
        wrote bare
        eve: renamed bare to plain

        """,
      stderr: created_notice,
    }

    power_loss()
    next_script = "rename bare padder\nrename padder left_pad\nrename padder padder\nlist\n"
    expect run_script(next_script) == CommandResult {
      exit_code: 1,
      stdout: """
        refused: there's no package bare
        refused: there's already a package left_pad
        refused: there's already a package padder
        left_pad maintainers=cy
        padder license=MIT maintainers=ann,bob
        plain

        """,
    }
  })
}

test "only the old name of a rename may have an unseen character" with scenarios {
  with_tool(() => {
    script = "put chalk\nrename ch\u{ad}alk crayon\nrename chalk cray\u{ad}on\nlist\n"
    expect run_script(script) == CommandResult {
      exit_code: 2,
      stdout: "wrote chalk\nrefused: there's no package ch\u{ad}alk\n",
      stderr: "{created_notice}tighten: line 3: the line has U+00AD, a character that can't be seen\n",
    }
  })
}

test "a rename to what isn't a name stops the script" with scenarios {
  with_tool(() => {
    script = "put chalk\nrename chalk crayon\nrename crayon license=MIT\nlist\n"
    expect run_script(script) == CommandResult {
      exit_code: 2,
      stdout: "wrote chalk\nrenamed chalk to crayon\n",
      stderr: "{created_notice}tighten: line 3: expected a name, but found license=MIT\n",
    }
  })
}

test "with --auto-scan, the engine waits and scans by itself between commands" with scenarios {
  with_tool(() => {
    script = "put a\nput b\ns: begin\nadd-rule r distinct-names\nput c\ns: commit\nput d\n"
    expect run_command("db --auto-scan 1", input: script).stdout.ends_with("wrote d\n")
    expect run_command("db --auto-scan 1", input: "violations r\nget a\n") == CommandResult {
      stdout: "rule r: scanned through b, 0 violations so far\na\nrule r: valid\n",
    }

    expect run_command("db --auto-scan 0").exit_code == 2
  })
}

test "an automatic scan waits for an older transaction, and goes on after a checkpoint"
    with scenarios {
  with_tool(() => {
    script = """
      put a m=ann
      put b m=ann,bob
      put c m=cy
      s: begin
      s: put d m=di
      add-rule two at-least 2 m
      violations two
      s: commit
      violations two

      """
    expect run_command("{eager} --auto-scan 1", input: script) == CommandResult {
      stdout: """
        wrote a
        wrote b
        wrote c
        s: began
        s: wrote d
        rule two: enforced, waiting for s
        rule two: waiting for s
        s: committed
        rule two: scanned through a, 1 violation so far
          a

        """,
      stderr: created_notice,
    }

    next_script = "violations two\ndelete a\nset c m=cy,di\nset d m=cy,di\n"
    expect run_command("db --auto-scan 2", input: next_script) == CommandResult {
      stdout: """
        rule two: scanned through b, 1 violation so far
          a
        rule two: scan complete, 3 violations to fix
        deleted a
        wrote c
        wrote d
        rule two: valid

        """,
    }
  })
}

test "any other mistake in a line is reported before a comma that's typed for a space"
    with scenarios {
  with_tool(() => {
    lines = [
      "\u{feff}add-rule n distinct-names",
      "put left-pad m=ann,ann",
      "",
      "# a note",
      "put Left-Pad",
      "put left\u{2014}pad",
      "list",
      "put b m=x,y=z m=w",
      "list",
    ]
    expect run_script(lines.join("\r\n") + "\r\n") == CommandResult {
      exit_code: 2,
      stdout: """
        rule n: enforced, ready to scan
        wrote left-pad
        wrote Left-Pad
        refused: left\u{2014}pad would break rule n, as a twin of left-pad
        Left-Pad
        left-pad m=ann

        """,
      stderr: "{created_notice}tighten: line 8: m is given twice\n",
    }

    expect run_script("get left-pad\nput b m=x,y=z") == CommandResult {
      exit_code: 2,
      stdout: "left-pad m=ann\n",
      stderr: "tighten: line 2: the line has no newline, so it may have been cut short\n",
    }
  })
}

test "a mistake stops the script, and keeps only what was committed" with scenarios {
  with_tool(() => {
    expect run_script("put a\nbegin\nput b\n\noops\ncommit\n") == CommandResult {
      exit_code: 2,
      stdout: "wrote a\nbegan\nwrote b\n",
      stderr: "{created_notice}tighten: line 5: unknown command oops\n",
    }

    expect run_command("db show") == CommandResult { stdout: "1 package, 0 rules\na\n" }
  })
}

test "a bad clause stops the script, and a field can be called where" with scenarios {
  with_tool(() => {
    script = """
      add-rule names distinct-names unless legacy=yes
      add-rule odd only where a=b
      status
      add-rule two at-least 2 m where tier=
      status

      """
    expect run_script(script) == CommandResult {
      exit_code: 2,
      stdout: """
        rule names: enforced, ready to scan
        rule odd: enforced, ready to scan
        0 packages, 2 rules
        rule names (distinct-names unless legacy=yes): ready to scan
        rule odd (only where a=b): ready to scan

        """,
      stderr: "{created_notice}tighten: line 4: tier= has no values\n",
    }
  })
}

test "an unseen character stops the script" with scenarios {
  with_tool(() => {
    script =
      "put leftpad m=ann\nput left\u{2212}pad m=zo\u{eb}\nput left\u{ad}pad m=ann\u{200b}\nlist\n"
    expect run_script(script) == CommandResult {
      exit_code: 2,
      stdout: "wrote leftpad\nwrote left\u{2212}pad\n",
      stderr: "{created_notice}tighten: line 3: the line has U+00AD, a character that can't be seen\n",
    }

    next_script = "set leftpad m\u{200b}=\nget left\u{ad}pad\nset leftpad m=ann,\u{a0}\nlist\n"
    expect run_script(next_script) == CommandResult {
      exit_code: 2,
      stdout: "wrote leftpad\nthere's no package left\u{ad}pad\n",
      stderr: "tighten: line 3: the line has U+00A0, a character that can't be seen\n",
    }
  })
}

fn mistyped_list(line_number: Int, value: Str) -> Text {
  "tighten: line {line_number}: {value} has an =, so it can't be one of a list of values\n"
}

test "a comma that's typed for a space stops the script" with scenarios {
  with_tool(() => {
    script = """
      add-rule two at-least 2 maintainers
      add-rule free only license MIT
      put a maintainers=ann,bob url=https://x.org/?a=b
      put b maintainers=ann,license=GPL
      put c maintainers=cy,di

      """
    expect run_script(script) == CommandResult {
      exit_code: 2,
      stdout: "rule two: enforced, ready to scan\nrule free: enforced, ready to scan\nwrote a\n",
      stderr: created_notice + mistyped_list(4, "license=GPL"),
    }

    edits = """
      eve: begin
      eve: put d maintainers=di,eve
      eve: set a maintainers=owner=ann,bob
      eve: commit

      """
    expect run_script(edits) == CommandResult {
      exit_code: 2,
      stdout: "eve: began\neve: wrote d\n",
      stderr: mistyped_list(3, "owner=ann"),
    }

    for (rule, value) in [
      ("three at-least 3 maintainers where tier=critical,tier=high", "tier=high"),
      (
        "names distinct-names where tier=critical unless legacy=yes,status=archived",
        "status=archived",
      ),
      ("open only license MIT,BSD,tier=low", "tier=low"),
    ] {
      expect run_script("add-rule {rule}\nstatus\n")
        == CommandResult { exit_code: 2, stderr: mistyped_list(1, value) }
    }

    last_script = """
      list
      set a tier=high
      add-rule three at-least 3 maintainers where tier=critical,high unless mirror=site=eu
      finish three
      rename a z
      violations three
      status

      """
    expect run_script(last_script) == CommandResult {
      exit_code: 1,
      stdout: """
        a maintainers=ann,bob url=https://x.org/?a=b
        wrote a
        rule three: enforced, ready to scan
        rule three: scan complete, 1 violation to fix
        refused: z would break rule three
        rule three: scan complete, 1 violation to fix
          a
        1 package, 3 rules
        rule free (only license MIT): ready to scan
        rule three (at-least 3 maintainers where tier=critical,high unless mirror=site=eu): scan complete, 1 violation to fix
        rule two (at-least 2 maintainers): ready to scan

        """,
    }
  })
}

test "a last line with no newline isn't run, from standard input or from a file" with scenarios {
  with_tool(() => {
    message = "tighten: line 3: the line has no newline, so it may have been cut short\n"
    expect run_script("put left\nput left-pad\ndelete left") == CommandResult {
      exit_code: 2,
      stdout: "wrote left\nwrote left-pad\n",
      stderr: created_notice + message,
    }

    write_file("cut.txt", "s: begin\ns: delete left-pad\ns: commit")
    expect run_command("db cut.txt")
      == CommandResult { exit_code: 2, stdout: "s: began\ns: deleted left-pad\n", stderr: message }

    for last in ["# the end", " \t\r"] {
      expect run_script("list\n{last}") == CommandResult { stdout: "left\nleft-pad\n" }
    }

    expect run_script("dele").stderr == "tighten: line 1: unknown command dele\n"
  })
}

test "a script that's cut at any byte runs only its whole lines" with scenarios {
  script = "\u{feff}put left\r\nput left-pad m=zo\u{eb}\ndelete left-pad\r\n"
  replies = ["wrote left", "wrote left-pad", "deleted left-pad"]
  tables = ["", "left\n", "left\nleft-pad m=zo\u{eb}\n", "left\n"]
  cut = script.bytes[..each(0..=script.size)]
  with_tool(() => {
    whole_lines = cut.count(byte => byte == '\n')
    is_whole = cut.is_empty() or cut == "\u{feff}".bytes or cut.ends_with("\n")
    result = run_command("db", input: cut)
    expect result.exit_code == if is_whole { 0 } else { 2 }
    expect result.stdout.lines() == replies[..whole_lines]
    expect run_script("list\n").stdout == tables[whole_lines]
  })
}

test "a byte-order mark is only dropped at the start of the script" with scenarios {
  with_tool(() => {
    result = run_script("\u{feff}put a\n\u{feff}put b\n")
    expect result.exit_code == 2 and result.stdout == "wrote a\n"
  })
}

test "the command line" with scenarios {
  with_tool(() => {
    expect run_command("db missing") == CommandResult {
      exit_code: 2,
      stderr: "tighten: can't read the script: missing: no such file or folder\n",
    }

    expect run_command("").exit_code == 2
    expect run_command("--help").stdout.contains("usage")
  })
}

test "a run stops when its output is lost" with scenarios {
  with_tool(() => {
    process = start_command("db show")
    process.close_output()
    expect process.wait_for_exit(1m) == 3
  })
}

test "whatever fails, a transaction is saved whole or not at all" with scenarios {
  with_tool(() => {
    expect run_script("put a\nput b\nadd-rule two at-least 2 m\nfinish two\n").exit_code == 0
    check_all_or_nothing("db", input: "begin\nput a m=x,y\nput b m=x,y\ncommit\n", reads: [
      "db show",
    ])
  })
}

test "whatever fails, a package that's renamed has just one of its names" with scenarios {
  options = each("db", "db --checkpoint-bytes 1")
  with_tool(() => {
    expect run_script("put a_b m=ann\nadd-rule names distinct-names\n").exit_code == 0
    result = simulate(() => run_command(options, input: "rename a_b a-b\n"))
    power_loss()

    listed = run_script("list\n").stdout
    expect listed == "a-b m=ann\n" or (listed == "a_b m=ann\n" and result.stdout == "")
  })
}

// Each of these saves one change. Each is answered with one line, and the last with a second.
const tightening: List<Text> = [
  "add-rule names distinct-names\n",
  "scan names 1\n",
  "put c\n",
  "scan names 5\n",
  "delete a_b\n",
]

const twins = "put a-b\nput a_b\n"

fn state_of(folder: Str) -> CommandResult {
  result = run_command(folder, input: "status\nlist\nviolations names\n")
  CommandResult { ..result, stderr: "" }  // A recovery may be logged.
}

test "whatever fails, all that was acknowledged is kept, and the work can be resumed"
    with scenarios {
  set_time_limit(120s)
  options = each("db", "db --checkpoint-bytes 1")
  with_tool(() => {
    _ = run_command("reference", input: twins)
    var states: List<CommandResult> = [state_of("reference")]
    for line in tightening {
      _ = run_command("reference", input: line)
      states.push(state_of("reference"))
    }

    expect run_script(twins).exit_code == 0
    result = simulate(() => run_command(options, input: tightening.join("")))
    power_loss()

    // The change after the last acknowledged one may have been saved too.
    acknowledged = min(result.stdout.lines().size, tightening.size)
    done = states.find(state_of("db")) else panic("the state is one that the script went through")
    expect acknowledged <= done <= acknowledged + 1

    expect run_script(tightening[done..].join("")).exit_code == 0
    expect state_of("db").stdout.ends_with("rule names: valid\n")
  })
}

test "two runs on one folder act as if one came after the other" with scenarios {
  with_tool(() => {
    _ = run_script("put a\n")
    check_concurrent(
      "db",
      "db",
      reads: ["db show"],
      busy: ["another process"],
      first_input: "put a-b\nput a_b\n",
      second_input: "add-rule names distinct-names\nfinish names\n",
    )
  })
}

const log_path = "db/registry.0"

fn read_log() -> List<u8> { read_file_bytes(log_path) else panic("the log") }

// Each record is a line. Returns where the one that has this text starts, and where its newline is.
fn find_record(log: [u8], text: Str) -> (Int, Int) {
  at = log.find_bytes(text) else panic("the record")
  ((log[..at].find_last('\n') else panic("a line")) + 1, at + log[at..].find_or_end('\n'))
}

// Leaves db with a checkpoint, and then scans that are too short in the log to bring on another.
fn make_slow_folder() {
  puts = List.filled_by(20, i => "put package-{i} maintainers=ann\n").join("")
  _ = run_command(eager, input: "begin\n{puts}commit\n")
  _ = run_script("add-rule kept at-least 2 maintainers\nscan kept 1\n")
  _ = run_script("add-rule daily distinct-names\nfinish daily\ndrop-rule daily\n".repeat(3))
}

const eager = "db --checkpoint-bytes 1"

fn read_both_logs() -> List<u8> {
  read_log() + (read_file_bytes("db/registry.1") else panic("a log"))
}

test "a run that writes clears the log of old scans, and one that only reads leaves it alone"
    with scenarios {
  with_tool(() => {
    make_slow_folder()
    logs = read_both_logs()
    before = run_command(eager, input: "status\nlist\nviolations kept\n")
    expect read_both_logs() == logs and logs.contains("daily")

    expect run_command(eager, input: "set package-3 v=\n")
      == CommandResult { stdout: "wrote package-3\n" }
    expect not read_both_logs().contains("daily") and read_both_logs().size <= logs.size
    expect run_script("status\nlist\nviolations kept\n") == before
  })
}

test "whatever fails while old scans are cleared, all that was acknowledged is kept"
    with scenarios {
  set_time_limit(120s)
  with_tool(() => {
    make_slow_folder()
    result = simulate(() => run_command(eager, input: "delete package-1\ndelete package-2\n"))
    power_loss()

    acknowledged = result.stdout.lines().size
    expect [acknowledged, min(acknowledged + 1, 2)]
      .map(done => """
        {20 - done} packages, 1 rule
        rule kept (at-least 2 maintainers): scanned through package-0, 1 violation so far

        """)
      .has(run_script("status\n").stdout)
  })
}

const last_commit = "begin\ndelete first\nput last m=x\ncommit\n"
const earlier_records = "put first\nput second m=x\nadd-rule one at-least 1 m\nfinish one\n"

test "a damaged log is reported, and not read in part" with scenarios {
  options = each("db", "db --checkpoint-bytes 1")
  damaged = each("second", "last")
  with_tool(() => {
    _ = run_command(options, input: earlier_records + last_commit)
    var log = read_log()
    log[log.find_bytes(damaged) else panic("the record")] = 'X'
    write_file(log_path, log)

    result = run_command("db show")
    expect result.exit_code == 3 and result.stdout == "" and result.stderr.contains("damaged")
    expect read_log() == log
  })
}

test "a last record that a crash may have torn is dropped alone, with a notice" with scenarios {
  is_cut_short = each(true, false)
  quarter = each(0..=4)
  with_tool(() => {
    _ = run_script(earlier_records)
    before = run_script("status\nlist\nviolations one\n").stdout
    _ = run_script(last_commit)

    // A crash during the sync would have left out the mark that follows the record.
    var log = read_log()
    (start, end) = find_record(log, "last")
    at = start + (end - 1 - start) * quarter / 4
    log.truncate(if is_cut_short { at + 1 } else { end + 1 })
    if not is_cut_short { log[at] ^= 1 }
    write_file(log_path, log)

    result = run_script("status\nlist\nviolations one\n")
    expect result.exit_code == 0 and result.stdout == before
    expect result.stderr.contains("they're being removed. They were saved in registry.torn")
    expect read_file_bytes("db/registry.torn") is some(torn) and torn.contains(log[start..])

    // The notice comes once, and the log takes new records.
    expect run_script("delete first\n")
      == CommandResult { stdout: "deleted first\nrule one: valid\n" }
    expect run_script("list\n") == CommandResult { stdout: "second m=x\n" }
  })
}

test "a log that has lost its end opens as it was after its last whole record" with scenarios {
  with_tool(() => {
    _ = run_script(earlier_records)
    before = run_script("status\nlist\nviolations one\n").stdout
    _ = run_script("{last_commit}put later m=x\n")

    var log = read_log()
    (start, _) = find_record(log, "last")
    log.truncate(start - 1)
    write_file(log_path, log)

    expect run_script("status\nlist\nviolations one\n") == CommandResult { stdout: before }
  })
}

// The log's two files in base64, as a build saved them that refused neither worse violators nor
// unseen characters. The first has lost its padding of zeros. After the three rules come the writes
// `set a license=GPL,SSPL m=`, of `a license=GPL m=ann`, and then a second leftpad.
const earlier_log = """
  CjIxODQyMTM0OTYgMSAKCjE0MDY0OTU1MzYgMTUgwbZtYkFhgnVZEOGBrIyiAuUFlJFHbGljZW5zZUNHUExBbUNhbm5gCgox
  NzUzMDc3OTg5IDcwIMG2bWJHbGVmdHBhZIJ1WRDhgayMogLlBZSRQW1DYW5uQW1DYm9iYAoKMTQwNzkwNDQ0NiAxMjUgwrFv
  Q3R3b8GU7MIMywJBbQoKMzExNDcxMjU3OSAxNTggwrFvQ2xpY8GU7MJpFEdsaWNlbnNlYUNNSVQKCjIzNTI3OTUzMjcgMjAx
  IMKxb0VuYW1lc8A9EAoKMTY3OTgxMjk2IDIzMCDDE3dDdHdvwEi4YUFhCgozOTkxMzMyNDUzIDI1OSDDE3dDbGljwfU1QWFh
  QWEKCjIyODM0MjIzOTEgMjkxIMMTd0VuYW1lc8BIuGAKCjM4NTkwMzQ3NDQgMzIxIMG2bWJBYYJ1WRDhgayMogLlBZSRR2xp
  Y2Vuc2VDR1BMR2xpY2Vuc2VEU1NQTGAKCjE4OTczNTQ4NDIgMzg0IMG2bWJJbGVmdMKtcGFkgnVZEOGBrIyjAuUFlJFBbUNh
  bm5BbULCoER24oCLQTFgCgoyNjQ2ODI0NTY5ID00NDgK
  """
const earlier_spare_log = """
  Ci0tLS0tLS0tLS0tLS0tLS0tLS0tLS0tLS0tLS0tLS0tLS0tLS0tLS0tLS0tLS0tLS0tLS0tLS0tLS0tLS0tCg==
  """

// The same, from a build that allowed an = in any list. It has the packages `b m=ann,license=GPL`
// and `c m=cy,x=y tier=high`, and the rules r and o.
const log_with_mistyped_lists = """
  CjIxODQyMTM0OTYgMSAKCjMwNDc4Mjc4NDYgMTUgwbZtYkFignVZEOGBrIyiAuUFlJFBbUNhbm5BbUtsaWNlbnNlPUdQTGAK
  CjcxMDEyMTMxNiA3MiDBtm1iQWOCdVkQ4YGsjKMC5QWUkUFtQmN5QW1DeD15RHRpZXJEaGlnaGAKCjM4NTk0OTI2NTMgMTI5
  IMKxb0FygwAAUDvBTQLBlOzCDMsDQW2CQlZirOCC5QV8eER0aWVyYkhjcml0aWNhbEl0aWVyPWhpZ2gKCjgyMTA2OTQ4OSAy
  MDQgwrFvQW+DAABQO8FNAsGU7MJpFEF2YkExQ2s9MoJCVmKsguUFfHhBYWJBYkNjPWTgCgoyMjIwMjA2OTQyIDI2OCDDE3dB
  csBIuGAKCjMyMzg4NzY1ODkgPTI5NAo=
  """

fn restore_earlier_folder(log: Str = earlier_log) {
  for (path, saved) in [(log_path, log), ("db/registry.1", earlier_spare_log)] {
    write_file(path, codec.from_base64(saved.replace("\n", "")) else panic("it's base64"))
  }
}

test "a folder from an earlier build opens with the same packages, rules and lists" with scenarios {
  with_tool(() => {
    restore_earlier_folder()
    expect run_script("status\nlist\nviolations two\nviolations lic\n") == CommandResult {
      stdout: """
        3 packages, 3 rules
        rule lic (only license MIT): scanned through a, 1 violation so far
        rule names (distinct-names): valid
        rule two (at-least 2 m): scan complete, 1 violation to fix
        a license=GPL,SSPL
        leftpad m=ann,bob
        left\u{ad}pad m=ann,\u{a0} v\u{200b}=1
        rule two: scan complete, 1 violation to fix
          a
        rule lic: scanned through a, 1 violation so far
          a

        """,
    }
  })
}

test "saved unseen characters are judged as before, and can be cleaned up" with scenarios {
  with_tool(() => {
    restore_earlier_folder()
    name = "left\u{ad}pad"
    script = "set {name} v\u{200b}=\nset {name} m=ann\nget {name}\ndelete {name}\n"
    expect run_script(script) == CommandResult {
      exit_code: 1,
      stdout: """
        wrote {name}
        refused: {name} would break rule two
        {name} m=ann,\u{a0}
        deleted {name}

        """,
    }
  })
}

test "a rename cleans up a saved name, and keeps the unseen characters in its fields"
    with scenarios {
  with_tool(() => {
    restore_earlier_folder()
    name = "left\u{ad}pad"
    expect run_script("rename {name} left-pad\nrename {name} padder\n") == CommandResult {
      exit_code: 1,
      stdout: """
        refused: left-pad would break rule names, as a twin of leftpad
        renamed {name} to padder

        """,
    }

    expect run_script("list\n").stdout
      == "a license=GPL,SSPL\nleftpad m=ann,bob\npadder m=ann,\u{a0} v\u{200b}=1\n"
  })
}

test "saved lists that have an = stay, and their packages can be edited, renamed and deleted"
    with scenarios {
  with_tool(() => {
    restore_earlier_folder(log_with_mistyped_lists)
    expect run_script("set b v=1\nrename b d\ndelete c\n")
      == CommandResult { stdout: "wrote b\nrenamed b to d\ndeleted c\n" }
    expect run_command("db show") == CommandResult {
      stdout: """
        1 package, 2 rules
        rule o (only v 1,k=2 unless a=b,c=d): ready to scan
        rule r (at-least 3 m where tier=critical,tier=high): valid
        d m=ann,license=GPL v=1

        """,
    }
  })
}
