// Folders that earlier builds saved.
import codec
import server/scenarios { CommandResult, run_command, write_file }
import /src/main { log_path, run_script, with_tool }

// A registry.0 in base64, without its padding of zeros, from a build that refused neither worse
// violators nor unseen characters. After the three rules come the writes
// `set a license=GPL,SSPL m=`, of `a license=GPL m=ann`, and then a second leftpad.
const log_with_unseen_characters = """
  CjIxODQyMTM0OTYgMSAKCjE0MDY0OTU1MzYgMTUgwbZtYkFhgnVZEOGBrIyiAuUFlJFHbGljZW5zZUNHUExBbUNhbm5gCgox
  NzUzMDc3OTg5IDcwIMG2bWJHbGVmdHBhZIJ1WRDhgayMogLlBZSRQW1DYW5uQW1DYm9iYAoKMTQwNzkwNDQ0NiAxMjUgwrFv
  Q3R3b8GU7MIMywJBbQoKMzExNDcxMjU3OSAxNTggwrFvQ2xpY8GU7MJpFEdsaWNlbnNlYUNNSVQKCjIzNTI3OTUzMjcgMjAx
  IMKxb0VuYW1lc8A9EAoKMTY3OTgxMjk2IDIzMCDDE3dDdHdvwEi4YUFhCgozOTkxMzMyNDUzIDI1OSDDE3dDbGljwfU1QWFh
  QWEKCjIyODM0MjIzOTEgMjkxIMMTd0VuYW1lc8BIuGAKCjM4NTkwMzQ3NDQgMzIxIMG2bWJBYYJ1WRDhgayMogLlBZSRR2xp
  Y2Vuc2VDR1BMR2xpY2Vuc2VEU1NQTGAKCjE4OTczNTQ4NDIgMzg0IMG2bWJJbGVmdMKtcGFkgnVZEOGBrIyjAuUFlJFBbUNh
  bm5BbULCoER24oCLQTFgCgoyNjQ2ODI0NTY5ID00NDgK
  """

// The same, from a build that allowed an = in any list. It has the packages `b m=ann,license=GPL`
// and `c m=cy,x=y tier=high`, and the rules r and o.
const log_with_mistyped_lists = """
  CjIxODQyMTM0OTYgMSAKCjMwNDc4Mjc4NDYgMTUgwbZtYkFignVZEOGBrIyiAuUFlJFBbUNhbm5BbUtsaWNlbnNlPUdQTGAK
  CjcxMDEyMTMxNiA3MiDBtm1iQWOCdVkQ4YGsjKMC5QWUkUFtQmN5QW1DeD15RHRpZXJEaGlnaGAKCjM4NTk0OTI2NTMgMTI5
  IMKxb0FygwAAUDvBTQLBlOzCDMsDQW2CQlZirOCC5QV8eER0aWVyYkhjcml0aWNhbEl0aWVyPWhpZ2gKCjgyMTA2OTQ4OSAy
  MDQgwrFvQW+DAABQO8FNAsGU7MJpFEF2YkExQ2s9MoJCVmKsguUFfHhBYWJBYkNjPWTgCgoyMjIwMjA2OTQyIDI2OCDDE3dB
  csBIuGAKCjMyMzg4NzY1ODkgPTI5NAo=
  """

// The registry.1 that goes with either.
const spare_log = """
  Ci0tLS0tLS0tLS0tLS0tLS0tLS0tLS0tLS0tLS0tLS0tLS0tLS0tLS0tLS0tLS0tLS0tLS0tLS0tLS0tLS0tCg==
  """

fn restore_old_folder(log: Str) {
  for (path, saved) in [(log_path, log), ("db/registry.1", spare_log)] {
    write_file(path, codec.from_base64(saved.replace("\n", "")) else panic("it's base64"))
  }
}

test "a folder from an earlier build opens with the same packages, rules and lists" with scenarios {
  with_tool(() => {
    restore_old_folder(log_with_unseen_characters)
    expect run_script("status\nlist\nviolations two\nviolations lic\n") == CommandResult {
      stdout: """
        3 packages, 3 rules
        rule lic (only license MIT): scanned through a, 1 violation so far
        rule names (distinct-names): valid
        rule two (at-least 2 m): scan complete, 1 violation to fix
        a license=GPL,SSPL
        leftpad m=ann,bob
        left\u{ad}pad m=ann,\u{a0} v\u{200b}=1
        rule two: scan complete, 1 violation to fix
          a
        rule lic: scanned through a, 1 violation so far
          a

        """,
    }
  })
}

test "saved unseen characters are judged as before, and can be cleaned up" with scenarios {
  with_tool(() => {
    restore_old_folder(log_with_unseen_characters)
    name = "left\u{ad}pad"
    script = "set {name} v\u{200b}=\nset {name} m=ann\nget {name}\ndelete {name}\n"
    expect run_script(script) == CommandResult {
      exit_code: 1,
      stdout: """
        wrote {name}
        refused: {name} would break rule two
        {name} m=ann,\u{a0}
        deleted {name}

        """,
    }
  })
}

test "a rename cleans up a saved name, and keeps the unseen characters in its fields"
    with scenarios {
  with_tool(() => {
    restore_old_folder(log_with_unseen_characters)
    name = "left\u{ad}pad"
    expect run_script("rename {name} left-pad\nrename {name} padder\n") == CommandResult {
      exit_code: 1,
      stdout: """
        refused: left-pad would break rule names, as a twin of leftpad
        renamed {name} to padder

        """,
    }

    expect run_script("list\n").stdout
      == "a license=GPL,SSPL\nleftpad m=ann,bob\npadder m=ann,\u{a0} v\u{200b}=1\n"
  })
}

test "saved lists that have an = stay, and their packages can be edited, renamed and deleted"
    with scenarios {
  with_tool(() => {
    restore_old_folder(log_with_mistyped_lists)
    expect run_script("set b v=1\nrename b d\ndelete c\n")
      == CommandResult { stdout: "wrote b\nrenamed b to d\ndeleted c\n" }
    expect run_command("db show") == CommandResult {
      stdout: """
        1 package, 2 rules
        rule o (only v 1,k=2 unless a=b,c=d): ready to scan
        rule r (at-least 3 m where tier=critical,tier=high): valid
        d m=ann,license=GPL v=1

        """,
    }
  })
}
