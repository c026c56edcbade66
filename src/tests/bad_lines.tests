// A bad line stops the script, and so does one that may have been cut short.
import server/scenarios { CommandResult, run_command, write_file }
import /src/main { created_notice, run_script, with_tool }

test "a mistake stops the script, and keeps only what was committed" with scenarios {
  with_tool(() => {
    expect run_script("put a\nbegin\nput b\n\noops\ncommit\n") == CommandResult {
      exit_code: 2,
      stdout: "wrote a\nbegan\nwrote b\n",
      stderr: "{created_notice}tighten: line 5: unknown command oops\n",
    }

    expect run_command("db show") == CommandResult { stdout: "1 package, 0 rules\na\n" }
  })
}

test "a rename to what isn't a name stops the script" with scenarios {
  with_tool(() => {
    script = "put chalk\nrename chalk crayon\nrename crayon license=MIT\nlist\n"
    expect run_script(script) == CommandResult {
      exit_code: 2,
      stdout: "wrote chalk\nrenamed chalk to crayon\n",
      stderr: "{created_notice}tighten: line 3: expected a name, but found license=MIT\n",
    }
  })
}

test "a bad clause stops the script, and a field can be called where" with scenarios {
  with_tool(() => {
    script = """
      add-rule names distinct-names unless legacy=yes
      add-rule odd only where a=b
      status
      add-rule two at-least 2 m where tier=
      status

      """
    expect run_script(script) == CommandResult {
      exit_code: 2,
      stdout: """
        rule names: enforced, ready to scan
        rule odd: enforced, ready to scan
        0 packages, 2 rules
        rule names (distinct-names unless legacy=yes): ready to scan
        rule odd (only where a=b): ready to scan

        """,
      stderr: "{created_notice}tighten: line 4: tier= has no values\n",
    }
  })
}

test "an unseen character stops the script" with scenarios {
  with_tool(() => {
    script =
      "put leftpad m=ann\nput left\u{2212}pad m=zo\u{eb}\nput left\u{ad}pad m=ann\u{200b}\nlist\n"
    expect run_script(script) == CommandResult {
      exit_code: 2,
      stdout: "wrote leftpad\nwrote left\u{2212}pad\n",
      stderr: "{created_notice}tighten: line 3: the line has U+00AD, a character that can't be seen\n",
    }

    next_script = "set leftpad m\u{200b}=\nget left\u{ad}pad\nset leftpad m=ann,\u{a0}\nlist\n"
    expect run_script(next_script) == CommandResult {
      exit_code: 2,
      stdout: "wrote leftpad\nthere's no package left\u{ad}pad\n",
      stderr: "tighten: line 3: the line has U+00A0, a character that can't be seen\n",
    }
  })
}

test "only the old name of a rename may have an unseen character" with scenarios {
  with_tool(() => {
    script = "put chalk\nrename ch\u{ad}alk crayon\nrename chalk cray\u{ad}on\nlist\n"
    expect run_script(script) == CommandResult {
      exit_code: 2,
      stdout: "wrote chalk\nrefused: there's no package ch\u{ad}alk\n",
      stderr: "{created_notice}tighten: line 3: the line has U+00AD, a character that can't be seen\n",
    }
  })
}

fn mistyped_list(line_number: Int, value: Str) -> Text {
  "tighten: line {line_number}: {value} has an =, so it can't be one of a list of values\n"
}

test "a comma that's typed for a space stops the script" with scenarios {
  with_tool(() => {
    script = """
      add-rule two at-least 2 maintainers
      add-rule free only license MIT
      put a maintainers=ann,bob url=https://x.org/?a=b
      put b maintainers=ann,license=GPL
      put c maintainers=cy,di

      """
    expect run_script(script) == CommandResult {
      exit_code: 2,
      stdout: "rule two: enforced, ready to scan\nrule free: enforced, ready to scan\nwrote a\n",
      stderr: created_notice + mistyped_list(4, "license=GPL"),
    }

    edits = """
      eve: begin
      eve: put d maintainers=di,eve
      eve: set a maintainers=owner=ann,bob
      eve: commit

      """
    expect run_script(edits) == CommandResult {
      exit_code: 2,
      stdout: "eve: began\neve: wrote d\n",
      stderr: mistyped_list(3, "owner=ann"),
    }

    for (rule, value) in [
      ("three at-least 3 maintainers where tier=critical,tier=high", "tier=high"),
      (
        "names distinct-names where tier=critical unless legacy=yes,status=archived",
        "status=archived",
      ),
      ("open only license MIT,BSD,tier=low", "tier=low"),
    ] {
      expect run_script("add-rule {rule}\nstatus\n")
        == CommandResult { exit_code: 2, stderr: mistyped_list(1, value) }
    }

    last_script = """
      list
      set a tier=high
      add-rule three at-least 3 maintainers where tier=critical,high unless mirror=site=eu
      finish three
      rename a z
      violations three
      status

      """
    expect run_script(last_script) == CommandResult {
      exit_code: 1,
      stdout: """
        a maintainers=ann,bob url=https://x.org/?a=b
        wrote a
        rule three: enforced, ready to scan
        rule three: scan complete, 1 violation to fix
        refused: z would break rule three
        rule three: scan complete, 1 violation to fix
          a
        1 package, 3 rules
        rule free (only license MIT): ready to scan
        rule three (at-least 3 maintainers where tier=critical,high unless mirror=site=eu): scan complete, 1 violation to fix
        rule two (at-least 2 maintainers): ready to scan

        """,
    }
  })
}

test "any other mistake in a line is reported before a comma that's typed for a space"
    with scenarios {
  with_tool(() => {
    lines = [
      "\u{feff}add-rule n distinct-names",
      "put left-pad m=ann,ann",
      "",
      "# a note",
      "put Left-Pad",
      "put left\u{2014}pad",
      "list",
      "put b m=x,y=z m=w",
      "list",
    ]
    expect run_script(lines.join("\r\n") + "\r\n") == CommandResult {
      exit_code: 2,
      stdout: """
        rule n: enforced, ready to scan
        wrote left-pad
        wrote Left-Pad
        refused: left\u{2014}pad would break rule n, as a twin of left-pad
        Left-Pad
        left-pad m=ann

        """,
      stderr: "{created_notice}tighten: line 8: m is given twice\n",
    }

    expect run_script("get left-pad\nput b m=x,y=z") == CommandResult {
      exit_code: 2,
      stdout: "left-pad m=ann\n",
      stderr: "tighten: line 2: the line has no newline, so it may have been cut short\n",
    }
  })
}

test "a last line with no newline isn't run, from standard input or from a file" with scenarios {
  with_tool(() => {
    message = "tighten: line 3: the line has no newline, so it may have been cut short\n"
    expect run_script("put left\nput left-pad\ndelete left") == CommandResult {
      exit_code: 2,
      stdout: "wrote left\nwrote left-pad\n",
      stderr: created_notice + message,
    }

    write_file("cut.txt", "s: begin\ns: delete left-pad\ns: commit")
    expect run_command("db cut.txt")
      == CommandResult { exit_code: 2, stdout: "s: began\ns: deleted left-pad\n", stderr: message }

    for last in ["# the end", " \t\r"] {
      expect run_script("list\n{last}") == CommandResult { stdout: "left\nleft-pad\n" }
    }

    expect run_script("dele").stderr == "tighten: line 1: unknown command dele\n"
  })
}

test "a script that's cut at any byte runs only its whole lines" with scenarios {
  script = "\u{feff}put left\r\nput left-pad m=zo\u{eb}\ndelete left-pad\r\n"
  replies = ["wrote left", "wrote left-pad", "deleted left-pad"]
  tables = ["", "left\n", "left\nleft-pad m=zo\u{eb}\n", "left\n"]
  cut = script.bytes[..each(0..=script.size)]
  with_tool(() => {
    whole_lines = cut.count(byte => byte == '\n')
    is_whole = cut.is_empty() or cut == "\u{feff}".bytes or cut.ends_with("\n")
    result = run_command("db", input: cut)
    expect result.exit_code == if is_whole { 0 } else { 2 }
    expect result.stdout.lines() == replies[..whole_lines]
    expect run_script("list\n").stdout == tables[whole_lines]
  })
}

test "a byte-order mark is only dropped at the start of the script" with scenarios {
  with_tool(() => {
    result = run_script("\u{feff}put a\n\u{feff}put b\n")
    expect result.exit_code == 2 and result.stdout == "wrote a\n"
  })
}
