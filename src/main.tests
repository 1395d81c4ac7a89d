// These tests run the real main on a simulated machine.
import server/scenarios { CommandResult, run_command, write_file }

const fish_base: [u8] = embed "../patterns/fish-base.txt"
const mistakes: [u8] = embed "../patterns/mistakes.txt"
const square = "sheet 0,0 1,0 1,1 0,1\n"
const warning = "The whole sheet is unproven: distant layers might still collide.\n"

fn with_tool(scene: fn()) { scenarios.run(main, autostart: false, scene) }

test "a pass always says that the whole sheet is unproven" with scenarios {
  with_tool(() => {
    write_file("fish", fish_base)
    expect run_command("fish")
      == CommandResult { stdout: "Locally foldable (2 interior vertices, none failing). {warning}" }
    expect run_command("", input: square)
      == CommandResult { stdout: "Locally foldable (0 interior vertices, none failing). {warning}" }
  })
}

test "a failure names each vertex and its reason" with scenarios {
  with_tool(() => {
    write_file("mistakes", mistakes)
    result = run_command("mistakes")
    expect result.exit_code == 1 and result.stderr == ""
    expect result.stdout.lines() == [
      "vertex (2, 2) on lines 3, 6: the number of creases is odd (3)",
      "vertex (6, 2) on lines 3, 9, 10: alternate angles sum to 225 and 135 degrees, not 180",
      "vertex (11, 2) on lines 3, 13: mountains (2) and valleys (2) don't differ by two",
      "vertex (16, 2) on lines 3, 16, 17, 18, 19: no wedge can be folded away with 4 creases left: "
        + "the narrowest (26.565051 degrees) lies between two mountains",
      "Cannot fold flat (4 interior vertices, 4 failing).",
    ]

    expect run_command("-", input: "{square}valley 0,0 0.25,0.5").stdout.lines() == [
      "vertex (0.25, 0.5) on line 2: the number of creases is odd (1)",
      "Cannot fold flat (1 interior vertex, 1 failing).",
    ]
  })
}

test "the tolerance can be changed, within its range" with scenarios {
  with_tool(() => {
    write_file("bent", "{square}valley 0,0.5 0.5,0.5\nvalley 0.5,0.5 1,0.501")
    expect run_command("bent").exit_code == 1
    expect run_command("bent --tolerance 0.2").exit_code == 0
    for tolerance in ["0", "-1", "1.5", "wide"] {
      result = run_command("bent --tolerance {tolerance}")
      expect result.exit_code == 2 and result.stdout == "" and result.stderr.contains("--tolerance")
    }
  })
}

test "input that isn't a pattern gets no verdict" with scenarios {
  with_tool(() => {
    expect run_command("x")
      == CommandResult { exit_code: 2, stderr: "flatfold: \"x\": no such file or folder\n" }
    expect run_command("", input: "")
      == CommandResult { exit_code: 2, stderr: "flatfold: the pattern has no sheet\n" }
    expect run_command("", input: "{square}valley 0,0 2,2") == CommandResult {
      exit_code: 2,
      stderr: "flatfold: line 2: the crease goes outside the sheet\n",
    }
  })
}
