// Opening a folder whose log has been damaged or cut short.
import server/scenarios { CommandResult, read_file_bytes, run_command, write_file }
import /src/main { eager, log_path, read_log, run_script, with_tool }

const opening_lines = "put first\nput second m=x\nadd-rule one at-least 1 m\nfinish one\n"
const last_commit = "begin\ndelete first\nput last m=x\ncommit\n"

// Each record is a line. Returns where the one that has this text starts, and where its newline is.
fn find_record(log: [u8], text: Str) -> (Int, Int) {
  at = log.find_bytes(text) else panic("the record")
  ((log[..at].find_last('\n') else panic("a line")) + 1, at + log[at..].find_or_end('\n'))
}

test "a damaged log is reported, and not read in part" with scenarios {
  options = each("db", eager)
  damaged = each("second", "last")
  with_tool(() => {
    _ = run_command(options, input: opening_lines + last_commit)
    var log = read_log()
    log[log.find_bytes(damaged) else panic("the record")] = 'X'
    write_file(log_path, log)

    result = run_command("db show")
    expect result.exit_code == 3 and result.stdout == "" and result.stderr.contains("damaged")
    expect read_log() == log
  })
}

test "a last record that a crash may have torn is dropped alone, with a notice" with scenarios {
  is_cut_short = each(true, false)
  quarter = each(0..=4)
  with_tool(() => {
    _ = run_script(opening_lines)
    before = run_script("status\nlist\nviolations one\n").stdout
    _ = run_script(last_commit)

    // A crash during the sync would have left out the mark that follows the record.
    var log = read_log()
    (start, end) = find_record(log, "last")
    at = start + (end - 1 - start) * quarter / 4
    log.truncate(if is_cut_short { at + 1 } else { end + 1 })
    if not is_cut_short { log[at] ^= 1 }
    write_file(log_path, log)

    result = run_script("status\nlist\nviolations one\n")
    expect result.exit_code == 0 and result.stdout == before
    expect result.stderr.contains("they're being removed. They were saved in registry.torn")
    expect read_file_bytes("db/registry.torn") is some(torn) and torn.contains(log[start..])

    // The notice comes once, and the log takes new records.
    expect run_script("delete first\n")
      == CommandResult { stdout: "deleted first\nrule one: valid\n" }
    expect run_script("list\n") == CommandResult { stdout: "second m=x\n" }
  })
}

test "a log that has lost its end opens as it was after its last whole record" with scenarios {
  with_tool(() => {
    _ = run_script(opening_lines)
    before = run_script("status\nlist\nviolations one\n").stdout
    _ = run_script("{last_commit}put later m=x\n")

    var log = read_log()
    (start, _) = find_record(log, "last")
    log.truncate(start - 1)
    write_file(log_path, log)

    expect run_script("status\nlist\nviolations one\n") == CommandResult { stdout: before }
  })
}
