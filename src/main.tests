// These tests run the real main on a simulated machine. They cover the plan, the options and the
// exit codes, and scenes/ has a file for each other subject.
import server/scenarios { CommandResult, run_command, start_command }
import ./scenes/helpers { saying }

with scenarios

const small_plan = `
  {
    "settings": {"phone": ["a", "b"], "size": ["small", "big"], "sign_in": ["pin", "face"]},
    "forbidden": [{"phone": ["a"], "sign_in": ["face"]}, {"size": ["big"], "sign_in": ["pin"]}]
  }
  `

pub fn with_tool(scene: fn()) {
  files = [("plan.json", small_plan.bytes), ("bad.json", `{"settings": {}}`.bytes)]
  scenarios.run(main, autostart: false, files: files, scene)
}

test "plan shows the runs, and why each forbidden pair is" {
  stdout = """
    Runs
      1. phone=a, size=small, sign_in=pin
      2. phone=b, size=small, sign_in=face
      3. phone=b, size=big, sign_in=face
      4. phone=b, size=small, sign_in=pin

    Forbidden pairs
      phone=a, size=big (no allowed combination has both)
      phone=a, sign_in=face (restriction 1)
      size=big, sign_in=pin (restriction 2)

    12 pairs: 3 forbidden, 9 to cover in 4 runs

    """
  with_tool(() => {
    expect run_command("plan plan.json") == CommandResult { stdout }
  })
}

test "a plan that's missing or invalid is refused" {
  with_tool(() => {
    expect run_command("plan x")
      == CommandResult { exit_code: 2, stderr: "pairs: x: no such file or folder\n" }
    expect run_command("plan bad.json") == CommandResult {
      exit_code: 2,
      stderr: "pairs: bad.json: there has to be a setting named \"phone\", and at least one other\n",
    }
  })
}

test "a report that can't be written isn't taken for success" {
  with_tool(() => {
    process = start_command("plan plan.json")
    process.close_output()
    expect process.wait_for_exit(1m) == 2
  })
}

test "a farm on which all passes covers every allowed pair" {
  with_tool(() => {
    Exec.register("farm", saying("passed"))
    result = run_command("run plan.json --farm farm")
    expect result.exit_code == 0
    expect result.stdout.ends_with("12 pairs: 9 covered, 0 failing, 0 untested, 3 forbidden\n")
  })
}

test "a failed run decides the exit code" {
  with_tool(() => {
    Exec.register("farm", saying("failed"))
    result = run_command("run plan.json --farm farm")
    expect result.exit_code == 1
    expect result.stdout.contains("  no choice in particular, since no run has passed\n")
    expect result.stdout.ends_with("12 pairs: 0 covered, 9 failing, 0 untested, 3 forbidden\n")
  })
}

test "a campaign in which all passed is no success if its report can't be written" {
  with_tool(() => {
    Exec.register("farm", saying("passed"))
    process = start_command("run plan.json --farm farm")
    process.close_output()
    expect process.wait_for_exit(1h) == 2
  })
}

test "options that make no sense are refused" {
  options = each("", "--farm farm --timeout 0s", "--farm farm --max-losses 0")
  with_tool(() => { expect run_command("run plan.json {options}").exit_code == 2 })
}
