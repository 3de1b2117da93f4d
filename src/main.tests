// These tests run the real main on a simulated machine.
import server/scenarios { CommandResult, run_command, start_command, write_file }

const bakery: Str = embed "../examples/bakery.json"
const bakery_statement: Str = embed "../examples/bakery.txt"

fn with_tool(scene: fn()) {
  scenarios.run(main, autostart: false, files: [("bakery.json", bakery)], scene)
}

test "the example is settled" with scenarios {
  with_tool(() => {
    expect run_command("bakery.json") == CommandResult { stdout: bakery_statement }
  })
}

test "a mistake in the file exits with 1, and prints no settlement" with scenarios {
  with_tool(() => {
    write_file("bad.json", bakery.replace("3150.40", "-3150.40"))
    expect run_command("bad.json") == CommandResult {
      exit_code: 1,
      stderr: "allocate: bad.json: \"items[0].replacement_cost\": can't be negative\n",
    }
  })
}

test "a missing file or a wrong command line exits with 2" with scenarios {
  with_tool(() => {
    expect run_command("x")
      == CommandResult { exit_code: 2, stderr: "allocate: \"x\": no such file or folder\n" }
    expect run_command("").exit_code == 2
    expect run_command("--help").stdout.contains("usage")
  })
}

test "a name can't forge a line of the statement, or control the terminal" with scenarios {
  with_tool(() => {
    write_file(
      "odd.json",
      bakery.replace(each("Flood", "Flour", "Harbor", "stock"), `x\n\u001b[2J`),
    )
    printed = run_command("odd.json").stdout
    expect printed.lines().size == bakery_statement.lines().size and not printed.contains("\u{1b}")
  })
}

test "a reader that goes away ends the tool with 141" with scenarios {
  with_tool(() => {
    process = start_command("bakery.json")
    process.close_output()
    expect process.wait_for_exit(1m) == 141
  })
}
