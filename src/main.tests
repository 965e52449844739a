// These tests run the real main on a simulated machine.
import server/scenarios { CommandResult, run_command, start_command }

const small_plan = `
  {
    "settings": {"phone": ["a", "b"], "size": ["small", "big"], "sign_in": ["pin", "face"]},
    "forbidden": [{"phone": ["a"], "sign_in": ["face"]}, {"size": ["big"], "sign_in": ["pin"]}]
  }
  `

fn with_tool(scene: fn()) {
  files = [("plan.json", small_plan.bytes), ("bad.json", `{"settings": {}}`.bytes)]
  scenarios.run(main, autostart: false, files: files, scene)
}

test "plan shows the runs, and why each forbidden pair is" with scenarios {
  stdout = """
    Runs
      1. phone=a, size=small, sign_in=pin
      2. phone=b, size=small, sign_in=face
      3. phone=b, size=big, sign_in=face
      4. phone=b, size=small, sign_in=pin

    Forbidden pairs
      phone=a, size=big (no allowed combination has both)
      phone=a, sign_in=face (restriction 1)
      size=big, sign_in=pin (restriction 2)

    12 pairs: 3 forbidden, 9 to cover in 4 runs

    """
  with_tool(() => {
    expect run_command("plan plan.json") == CommandResult { stdout }
  })
}

test "a plan that's missing or invalid is refused" with scenarios {
  with_tool(() => {
    expect run_command("plan x")
      == CommandResult { exit_code: 2, stderr: "pairs: x: no such file or folder\n" }
    expect run_command("plan bad.json") == CommandResult {
      exit_code: 2,
      stderr: "pairs: bad.json: there has to be a setting named \"phone\", and at least one other\n",
    }
  })
}

test "a report that can't be written isn't taken for success" with scenarios {
  with_tool(() => {
    process = start_command("plan plan.json")
    process.close_output()
    expect process.wait_for_exit(1m) == 2
  })
}
