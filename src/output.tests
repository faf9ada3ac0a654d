// Runs the real main on a simulated terminal, to see what goes to the pager.
import exec { Script }
import server/scenarios { CommandResult, run_command }
import ./helpers { refused, with_files }

// The simulated terminal has 80 columns and 24 rows.
fn run_on_terminal(arguments: Str) -> CommandResult {
  run_command("PAGER=my-pager {arguments}", has_terminal: true)
}

test "output that fits on the screen isn't paged" with scenarios {
  with_files([("a", "x\n".repeat(22))], () => {
    expect run_on_terminal("-p x -w 0 a").stdout.lines().size == 23
    expect Exec.calls.is_empty()
  })
}

test "longer output goes to the user's pager, all of it" with scenarios {
  count = each(23, 6000)
  with_files([("a", "x\n".repeat(count))], () => {
    plain = run_command("PAGER=my-pager -p x -w 0 a")
    expect plain.stdout.lines().size == count + 1 and Exec.calls.is_empty()

    Exec.register("sh", Script { steps: [:read_to_end] })
    expect run_on_terminal("-p x -w 0 a") == CommandResult {}
    expect Exec.calls.size == 1 and Exec.calls[0][2].ends_with("exec my-pager")
    expect Exec.stdin_of(0) == plain.stdout
  })
}

test "a tally counts toward the length" with scenarios {
  with_files([("a", "x\n".repeat(22))], () => {
    Exec.register("sh", Script { steps: [:read_to_end] })
    expect run_on_terminal("--tally -p x -w 0 a") == CommandResult {}
    expect Exec.stdin_of(0) == run_command("--tally -p x -w 0 a").stdout
  })
}

test "lines that wrap count toward the length" with scenarios {
  with_files([("a", "{"-".repeat(50)}x{"-".repeat(50)}\n".repeat(12))], () => {
    Exec.register("sh", Script { steps: [:read_to_end] })
    expect run_on_terminal("-p x -w 50 a") == CommandResult {}
    expect Exec.calls.size == 1
  })
}

test "a wide character that won't fit at the end of a row starts the next" with scenarios {
  with_files([("a", "{"善".repeat(37)}-x{"-".repeat(75)}\n".repeat(9))], () => {
    // Each of the 9 lines has 160 columns, but a 善 falls on the 80th, so it takes 3 rows.
    Exec.register("sh", Script { steps: [:read_to_end] })
    expect run_on_terminal("-p x -w 75 a") == CommandResult {}
    expect Exec.calls.size == 1
  })
}

test "quitting the pager early is fine, but a pager that fails is reported" with scenarios {
  code = each(0, 127)
  with_files([("a", "x\n".repeat(6000))], () => {
    Exec.register("sh", Script { code })
    expect run_on_terminal("-p x -w 0 a")
      == if code == 0 { CommandResult {} } else { refused(["the pager exited with 127"]) }
  })
}
