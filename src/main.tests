// These tests run the real main on a simulated machine.
import server/scenarios { CommandResult, read_file, run_command, start_command, write_file }
import ./scenes/helpers { expect_report, one_phone_plan, saying }

const small_plan = `
  {
    "settings": {"phone": ["a", "b"], "size": ["small", "big"], "sign_in": ["pin", "face"]},
    "forbidden": [{"phone": ["a"], "sign_in": ["face"]}, {"size": ["big"], "sign_in": ["pin"]}]
  }
  `

pub fn with_tool(scene: fn()) {
  files = [("plan.json", small_plan.bytes), ("bad.json", `{"settings": {}}`.bytes)]
  scenarios.run(main, autostart: false, files: files, scene)
}

test "plan shows the runs, and why each forbidden pair is" with scenarios {
  stdout = """
    Runs
      1. phone=a, size=small, sign_in=pin
      2. phone=b, size=small, sign_in=face
      3. phone=b, size=big, sign_in=face
      4. phone=b, size=small, sign_in=pin

    Forbidden pairs
      phone=a, size=big (no allowed combination has both)
      phone=a, sign_in=face (restriction 1)
      size=big, sign_in=pin (restriction 2)

    12 pairs: 3 forbidden, 9 to cover in 4 runs

    """
  with_tool(() => {
    expect run_command("plan plan.json") == CommandResult { stdout }
  })
}

test "a plan that's missing or invalid is refused" with scenarios {
  with_tool(() => {
    expect run_command("plan x")
      == CommandResult { exit_code: 2, stderr: "pairs: x: no such file or folder\n" }
    expect run_command("plan bad.json") == CommandResult {
      exit_code: 2,
      stderr: "pairs: bad.json: there has to be a setting named \"phone\", and at least one other\n",
    }
  })
}

test "a report that can't be written isn't taken for success" with scenarios {
  with_tool(() => {
    process = start_command("plan plan.json")
    process.close_output()
    expect process.wait_for_exit(1m) == 2
  })
}

test "a farm on which all passes covers every allowed pair" with scenarios {
  with_tool(() => {
    Exec.register("farm", saying("passed"))
    result = run_command("run plan.json --farm farm")
    expect result.exit_code == 0
    expect result.stdout.ends_with("12 pairs: 9 covered, 0 failing, 0 untested, 3 forbidden\n")
  })
}

test "a failed run decides the exit code" with scenarios {
  with_tool(() => {
    Exec.register("farm", saying("failed"))
    result = run_command("run plan.json --farm farm")
    expect result.exit_code == 1
    expect result.stdout.contains("  no choice in particular, since no run has passed\n")
    expect result.stdout.ends_with("12 pairs: 0 covered, 9 failing, 0 untested, 3 forbidden\n")
  })
}

test "a campaign in which all passed is no success if its report can't be written" with scenarios {
  with_tool(() => {
    Exec.register("farm", saying("passed"))
    process = start_command("run plan.json --farm farm")
    process.close_output()
    expect process.wait_for_exit(1h) == 2
  })
}

test "options that make no sense are refused" with scenarios {
  options = each("", "--farm farm --timeout 0s", "--farm farm --max-losses 0")
  with_tool(() => { expect run_command("run plan.json {options}").exit_code == 2 })
}

test "an outage that has ended leaves no choice blamed" with scenarios {
  with_tool(() => {
    write_file(
      "plan.json",
      `{"settings": {"phone": ["a"], "lang": ["en", "de", "ar"], "size": ["s", "m", "xl"], "sign": ["pw", "face"]}}`,
    )
    for _ in 0..16 { Exec.register_once("farm", saying("failed: no server")) }
    Exec.register("farm", saying("passed"))
    result = run_command("run plan.json --farm farm")
    expect result.exit_code == 1 and not result.stdout.contains("Likely causes")
    expect result.stdout.ends_with("29 pairs: 29 covered, 0 failing, 0 untested, 0 forbidden\n")
  })
}

// A finished campaign, saved before causes in doubt were probed. Its first seven runs failed.
const outage_record: [u8] = embed "outage-record.txt"

fn write_outage() {
  write_file("plan.json", one_phone_plan)
  write_file("runs.txt", outage_record)
}

test "a saved cause that's in doubt is reported with its warning" with scenarios {
  with_tool(() => {
    write_outage()
    expect_report("report plan.json --build 1", 1, """
      Runs
        1. failed: phone=a, lang=en, size=s (no server)
        2. failed: phone=a, lang=en, size=s (no server)
        3. failed: phone=a, lang=ar, size=s (no server)
        4. failed: phone=a, lang=ar, size=l (no server)
        5. failed: phone=a, lang=ar, size=l (no server)
        6. failed: phone=a, lang=en, size=l (no server)
        7. failed: phone=a, lang=en, size=s (no server)
        8. passed: phone=a, lang=ar, size=l
        9. passed: phone=a, lang=ar, size=s
        10. passed: phone=a, lang=en, size=l

      Covered pairs
        phone=a, lang=en (run 10)
        phone=a, lang=ar (run 8)
        phone=a, size=s (run 9)
        phone=a, size=l (run 8)
        lang=en, size=l (run 10)
        lang=ar, size=s (run 9)
        lang=ar, size=l (run 8)

      Failing pairs
        lang=en, size=s (run 1)

      Likely causes of failure
        lang=en, size=s (failed in runs 1, 2, 7; may have been an outage)

      Failed runs with no likely cause
        3. phone=a, lang=ar, size=s (flaky: it has also passed)
        4. phone=a, lang=ar, size=l (flaky: it has also passed)
        5. phone=a, lang=ar, size=l (flaky: it has also passed)
        6. phone=a, lang=en, size=l (flaky: it has also passed)

      Build 1: 10 earlier runs counted, 0 set aside
      10 runs: 3 passed, 7 failed, 0 lost
      8 pairs: 7 covered, 1 failing, 0 untested, 0 forbidden

      """)
  })
}

test "a finished campaign repeats a failure whose cause is in doubt, and a pass clears it"
    with scenarios {
  with_tool(() => {
    write_outage()
    Exec.register("farm", saying("passed"))
    result = run_command("run plan.json --farm farm --record runs.txt --build 1")
    expect result.exit_code == 1 and result.stderr == "11. passed: phone=a, lang=en, size=s\n"
    expect not result.stdout.contains("Likely causes")
    expect result.stdout.count("(flaky: it has also passed)\n") == 7
    expect result.stdout.ends_with("8 pairs: 8 covered, 0 failing, 0 untested, 0 forbidden\n")
  })
}

test "a cause is no longer in doubt once its probe has failed" with scenarios {
  with_tool(() => {
    write_outage()
    Exec.register("farm", saying("failed: crash"))
    for stderr in ["11. failed: phone=a, lang=en, size=s (crash)\n", ""] {
      result = run_command("run plan.json --farm farm --record runs.txt --build 1")
      expect result.exit_code == 1 and result.stderr == stderr
      expect result.stdout.contains("\n  lang=en, size=s (failed in runs 1, 2, 7, 11)\n")
      expect result.stdout.ends_with("8 pairs: 7 covered, 1 failing, 0 untested, 0 forbidden\n")
    }

    expect (read_file("runs.txt") else "").contains(`"note":"crash","probe_of":1`)
  })
}

test "a cause stays in doubt if its probe is lost twice, and the next run tries again"
    with scenarios {
  with_tool(() => {
    write_outage()
    Exec.register("farm", saying("lost"))
    for calls in [2, 4] {
      result = run_command("run plan.json --farm farm --record runs.txt --build 1")
      expect result.exit_code == 1 and Exec.calls.size == calls
      expect result.stdout.contains("(failed in runs 1, 2, 7; may have been an outage)\n")
    }
  })
}
