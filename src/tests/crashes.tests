// What survives kills, power cuts and disk faults.
import server/scenarios { CommandResult, check_all_or_nothing, power_loss, run_command }
import /src/main { eager, run_script, with_tool }

test "whatever fails, a transaction is saved whole or not at all" with scenarios {
  with_tool(() => {
    expect run_script("put a\nput b\nadd-rule two at-least 2 m\nfinish two\n").exit_code == 0
    check_all_or_nothing("db", input: "begin\nput a m=x,y\nput b m=x,y\ncommit\n", reads: [
      "db show",
    ])
  })
}

test "whatever fails, a package that's renamed has just one of its names" with scenarios {
  options = each("db", eager)
  with_tool(() => {
    expect run_script("put a_b m=ann\nadd-rule names distinct-names\n").exit_code == 0
    result = simulate(() => run_command(options, input: "rename a_b a-b\n"))
    power_loss()

    listed = run_script("list\n").stdout
    expect listed == "a-b m=ann\n" or (listed == "a_b m=ann\n" and result.stdout == "")
  })
}

// Each of these saves one change. Each is answered with one line, and the last with a second.
const tightening: List<Text> = [
  "add-rule names distinct-names\n",
  "scan names 1\n",
  "put c\n",
  "scan names 5\n",
  "delete a_b\n",
]

const twins = "put a-b\nput a_b\n"

fn state_of(folder: Str) -> CommandResult {
  result = run_command(folder, input: "status\nlist\nviolations names\n")
  CommandResult { ..result, stderr: "" }  // A recovery may be logged.
}

test "whatever fails, all that was acknowledged is kept, and the work can be resumed"
    with scenarios {
  set_time_limit(120s)
  options = each("db", eager)
  with_tool(() => {
    _ = run_command("reference", input: twins)
    var states: List<CommandResult> = [state_of("reference")]
    for line in tightening {
      _ = run_command("reference", input: line)
      states.push(state_of("reference"))
    }

    expect run_script(twins).exit_code == 0
    result = simulate(() => run_command(options, input: tightening.join("")))
    power_loss()

    // The change after the last acknowledged one may have been saved too.
    acknowledged = min(result.stdout.lines().size, tightening.size)
    done = states.find(state_of("db")) else panic("the state is one that the script went through")
    expect acknowledged <= done <= acknowledged + 1

    expect run_script(tightening[done..].join("")).exit_code == 0
    expect state_of("db").stdout.ends_with("rule names: valid\n")
  })
}
