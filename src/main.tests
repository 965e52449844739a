// These tests run the real main on a simulated machine.
import server/scenarios { CommandResult, read_file, run_command, start_command, write_file }
import ./model { listed }
import ./scenes/helpers {
  expect_report, one_phone_plan, recorded_run, refusal, saved_report, saying,
  write_failure_in_arabic, write_record,
}

const small_plan = `
  {
    "settings": {"phone": ["a", "b"], "size": ["small", "big"], "sign_in": ["pin", "face"]},
    "forbidden": [{"phone": ["a"], "sign_in": ["face"]}, {"size": ["big"], "sign_in": ["pin"]}]
  }
  `

pub fn with_tool(scene: fn()) {
  files = [("plan.json", small_plan.bytes), ("bad.json", `{"settings": {}}`.bytes)]
  scenarios.run(main, autostart: false, files: files, scene)
}

test "plan shows the runs, and why each forbidden pair is" with scenarios {
  stdout = """
    Runs
      1. phone=a, size=small, sign_in=pin
      2. phone=b, size=small, sign_in=face
      3. phone=b, size=big, sign_in=face
      4. phone=b, size=small, sign_in=pin

    Forbidden pairs
      phone=a, size=big (no allowed combination has both)
      phone=a, sign_in=face (restriction 1)
      size=big, sign_in=pin (restriction 2)

    12 pairs: 3 forbidden, 9 to cover in 4 runs

    """
  with_tool(() => {
    expect run_command("plan plan.json") == CommandResult { stdout }
  })
}

test "a plan that's missing or invalid is refused" with scenarios {
  with_tool(() => {
    expect run_command("plan x")
      == CommandResult { exit_code: 2, stderr: "pairs: x: no such file or folder\n" }
    expect run_command("plan bad.json") == CommandResult {
      exit_code: 2,
      stderr: "pairs: bad.json: there has to be a setting named \"phone\", and at least one other\n",
    }
  })
}

test "a report that can't be written isn't taken for success" with scenarios {
  with_tool(() => {
    process = start_command("plan plan.json")
    process.close_output()
    expect process.wait_for_exit(1m) == 2
  })
}

test "a farm on which all passes covers every allowed pair" with scenarios {
  with_tool(() => {
    Exec.register("farm", saying("passed"))
    result = run_command("run plan.json --farm farm")
    expect result.exit_code == 0
    expect result.stdout.ends_with("12 pairs: 9 covered, 0 failing, 0 untested, 3 forbidden\n")
  })
}

test "a failed run decides the exit code" with scenarios {
  with_tool(() => {
    Exec.register("farm", saying("failed"))
    result = run_command("run plan.json --farm farm")
    expect result.exit_code == 1
    expect result.stdout.contains("  no choice in particular, since no run has passed\n")
    expect result.stdout.ends_with("12 pairs: 0 covered, 9 failing, 0 untested, 3 forbidden\n")
  })
}

test "a campaign in which all passed is no success if its report can't be written" with scenarios {
  with_tool(() => {
    Exec.register("farm", saying("passed"))
    process = start_command("run plan.json --farm farm")
    process.close_output()
    expect process.wait_for_exit(1h) == 2
  })
}

test "options that make no sense are refused" with scenarios {
  options = each("", "--farm farm --timeout 0s", "--farm farm --max-losses 0")
  with_tool(() => { expect run_command("run plan.json {options}").exit_code == 2 })
}

test "an earlier build's failures are run first, once for each build, and reported" with scenarios {
  with_tool(() => {
    write_file("plan.json", `{"settings": {"phone": ["a"], "lang": ["en", "ar", "fr"]}}`)
    write_record([
      ("4.1", :failed, "phone=a, lang=en"),
      ("4.2", :lost, "phone=a, lang=en"),
      ("4.2", :failed, "phone=a, lang=fr"),
      ("4.2", :failed, "phone=a, lang=ar"),
      ("4.2", :failed, "phone=a, lang=fr"),
      ("4.2", :passed, "phone=a, lang=ar"),
      ("4.2", :passed, "phone=a, lang=en"),
    ])

    for line in ["passed", "passed", "passed", "passed", "gone: taken back"] {
      Exec.register_once("farm", saying(line))
    }

    expect_report("run plan.json --farm farm --rest 0s --build 4.3 --retest 4.2", 0, """
      Runs
        1. passed: phone=a, lang=fr
        2. passed: phone=a, lang=ar
        3. passed: phone=a, lang=en

      Covered pairs
        phone=a, lang=en (run 3)
        phone=a, lang=ar (run 2)
        phone=a, lang=fr (run 1)

      Retests of build 4.2
        phone=a, lang=fr (passed in run 1)
        phone=a, lang=ar (passed in run 2)

      Build 4.3: 0 earlier runs counted, 0 set aside
      3 runs: 3 passed, 0 failed, 0 lost
      3 pairs: 3 covered, 0 failing, 0 untested, 0 forbidden

      """)

    expect_report("run plan.json --farm farm --rest 0s --build 4.3 --retest 4.2", 0, """
      Runs
        1. passed: phone=a, lang=fr
        2. passed: phone=a, lang=ar
        3. passed: phone=a, lang=en

      Covered pairs
        phone=a, lang=en (run 3)
        phone=a, lang=ar (run 2)
        phone=a, lang=fr (run 1)

      Retests of build 4.2
        phone=a, lang=fr (passed in run 1)
        phone=a, lang=ar (passed in run 2)

      Build 4.3: 3 earlier runs counted, 0 set aside
      3 runs: 3 passed, 0 failed, 0 lost
      3 pairs: 3 covered, 0 failing, 0 untested, 0 forbidden

      """)

    expect_report("run plan.json --farm farm --rest 0s --build 4.4 --retest 4.2", 3, """
      Runs
        1. passed: phone=a, lang=fr
        2. lost: phone=a, lang=ar (taken back)

      Covered pairs
        phone=a, lang=fr (run 1)

      Untested pairs
        phone=a, lang=en (unreachable: no phone that can run it is left)
        phone=a, lang=ar (unreachable: no phone that can run it is left; lost in run 2)

      Phones that have gone
        a: taken back (run 2)

      Retests of build 4.2
        phone=a, lang=fr (passed in run 1)
        phone=a, lang=ar (not retested)

      Build 4.4: 0 earlier runs counted, 0 set aside
      2 runs: 1 passed, 0 failed, 1 lost
      3 pairs: 1 covered, 0 failing, 2 untested, 0 forbidden

      """)

    expect_report("report plan.json --build 4.4 --retest 4.2", 3, """
      Runs
        1. passed: phone=a, lang=fr
        2. lost: phone=a, lang=ar (taken back)

      Covered pairs
        phone=a, lang=fr (run 1)

      Untested pairs
        phone=a, lang=en (stopped early)
        phone=a, lang=ar (stopped early; lost in run 2)

      Retests of build 4.2
        phone=a, lang=fr (passed in run 1)
        phone=a, lang=ar (not retested)

      Build 4.4: 2 earlier runs counted, 0 set aside
      2 runs: 1 passed, 0 failed, 1 lost
      3 pairs: 1 covered, 0 failing, 2 untested, 0 forbidden

      """)

    // The option isn't remembered, and a build that had no failure gives no section.
    for option in ["", "--retest 4.3"] {
      result = run_command("report plan.json --record runs.txt --build 4.4 {option}")
      expect result.exit_code == 3 and not result.stdout.contains("Retests")
    }

    expect Exec.calls.size == 5
  })
}

test "a retest that fails is looked into" with scenarios {
  with_tool(() => {
    write_failure_in_arabic()
    Exec.register("farm", saying("failed: crash"), ["lang=ar"])
    Exec.register("farm", saying("passed"))
    expect_report("run plan.json --farm farm --rest 0s --build 4.3 --retest 4.2", 1, """
      Runs
        1. failed: phone=a, lang=ar (crash)
        2. failed: phone=a, lang=ar (crash)
        3. passed: phone=a, lang=en
        4. failed: phone=a, lang=ar (crash)

      Covered pairs
        phone=a, lang=en (run 3)

      Failing pairs
        phone=a, lang=ar (run 1)

      Likely causes of failure
        lang=ar (failed in runs 1, 2, 4)

      Retests of build 4.2
        phone=a, lang=ar (failed in run 1)

      Build 4.3: 0 earlier runs counted, 0 set aside
      4 runs: 1 passed, 3 failed, 0 lost
      2 pairs: 1 covered, 1 failing, 0 untested, 0 forbidden

      """)
  })
}

test "a retest that's lost is tried again after another run" with scenarios {
  with_tool(() => {
    write_failure_in_arabic()
    Exec.register_once("farm", saying("lost: no signal"))
    Exec.register("farm", saying("passed"))
    expect_report("run plan.json --farm farm --rest 0s --build 4.3 --retest 4.2", 0, """
      Runs
        1. lost: phone=a, lang=ar (no signal)
        2. passed: phone=a, lang=en
        3. passed: phone=a, lang=ar

      Covered pairs
        phone=a, lang=en (run 2)
        phone=a, lang=ar (run 3)

      Retests of build 4.2
        phone=a, lang=ar (passed in run 3)

      Build 4.3: 0 earlier runs counted, 0 set aside
      3 runs: 2 passed, 0 failed, 1 lost
      2 pairs: 2 covered, 0 failing, 0 untested, 0 forbidden

      """)
  })
}

test "a build that has covered every pair makes just the retests that it hasn't passed"
    with scenarios {
  with_tool(() => {
    write_file(
      "plan.json",
      `
        {"settings": {"phone": ["a"], "lang": ["en", "ar"], "size": ["s", "l"], "theme": ["day", "night"]}}
        `,
    )
    write_record([
      ("4.2", :failed, "phone=a, lang=ar, size=l, theme=night"),
      ("4.2", :failed, "phone=a, lang=ar, size=l, theme=day"),
      ("4.3", :passed, "phone=a, lang=en, size=s, theme=day"),
      ("4.3", :passed, "phone=a, lang=ar, size=l, theme=day"),
      ("4.3", :passed, "phone=a, lang=en, size=l, theme=night"),
      ("4.3", :passed, "phone=a, lang=ar, size=s, theme=night"),
    ])

    Exec.register("farm", saying("passed"))
    expect run_command("run plan.json --farm farm --record runs.txt --build 4.3").exit_code == 0
    expect Exec.calls.is_empty()
    expect_report("run plan.json --farm farm --rest 0s --build 4.3 --retest 4.2", 0, """
      Runs
        1. passed: phone=a, lang=en, size=s, theme=day
        2. passed: phone=a, lang=ar, size=l, theme=day
        3. passed: phone=a, lang=en, size=l, theme=night
        4. passed: phone=a, lang=ar, size=s, theme=night
        5. passed: phone=a, lang=ar, size=l, theme=night

      Covered pairs
        phone=a, lang=en (run 1)
        phone=a, lang=ar (run 2)
        phone=a, size=s (run 1)
        phone=a, size=l (run 2)
        lang=en, size=s (run 1)
        lang=en, size=l (run 3)
        lang=ar, size=s (run 4)
        lang=ar, size=l (run 2)
        phone=a, theme=day (run 1)
        phone=a, theme=night (run 3)
        lang=en, theme=day (run 1)
        lang=en, theme=night (run 3)
        lang=ar, theme=day (run 2)
        lang=ar, theme=night (run 4)
        size=s, theme=day (run 1)
        size=s, theme=night (run 4)
        size=l, theme=day (run 2)
        size=l, theme=night (run 3)

      Retests of build 4.2
        phone=a, lang=ar, size=l, theme=night (passed in run 5)
        phone=a, lang=ar, size=l, theme=day (passed in run 2)

      Build 4.3: 4 earlier runs counted, 0 set aside
      5 runs: 5 passed, 0 failed, 0 lost
      18 pairs: 18 covered, 0 failing, 0 untested, 0 forbidden

      """)
  })
}

test "--retest needs a record, and a build that isn't the one it names" with scenarios {
  options = each(
    "--retest 4.2",
    "--retest 4.2 --record runs.txt",
    "--retest 4.2 --build 4.3",
    "--retest 4.2 --record runs.txt --build 4.2",
    "--retest= --record runs.txt --build 4.2",
  )
  command = each("run plan.json --farm farm", "report plan.json")
  has_record = each(true, false)
  with_tool(() => {
    if has_record { write_failure_in_arabic() }
    before = read_file("runs.txt")
    Exec.register("farm", saying("passed"))
    result = run_command("{command} {options}")
    expect result.exit_code == 2 and result.stdout == ""
    expect read_file("runs.txt") == before and Exec.calls.is_empty()
  })
}

test "a build to retest that has no run is refused, and even a torn file is left as it was"
    with scenarios {
  with_tool(() => {
    Exec.register("farm", saying("passed"))
    command = "{recorded_run} --retest 4.0"
    expect run_command(command) == refusal("it has no run of build 4.0")
    expect read_file("runs.txt") is none

    write_failure_in_arabic()
    whole = read_file("runs.txt") else ""
    expect run_command("{saved_report} --retest 4.0") == refusal("it has no run of build 4.0")
    for size in [0, 5, whole.size - 20, whole.size] {
      write_file("runs.txt", whole.first_bytes(size))
      expect run_command(command) == refusal("it has no run of build 4.0")
      expect read_file("runs.txt") == whole.first_bytes(size)
    }

    expect Exec.calls.is_empty()
  })
}

test "whatever fails, the retests are all made once the command is given again" with scenarios {
  with_tool(() => {
    write_file("plan.json", `{"settings": {"phone": ["a", "b"], "lang": ["en", "ar"]}}`)
    write_record([("4.1", :failed, "phone=b, lang=ar"), ("4.1", :failed, "phone=a, lang=ar")])
    before = read_file("runs.txt") else ""
    Exec.register("farm", saying("passed"))
    _ = simulate(() => run_command("{recorded_run} --retest 4.1"))

    result = run_command("{recorded_run} --retest 4.1")
    expect result.exit_code == 0 and (read_file("runs.txt") else "").starts_with(before)
    expect listed(result.stdout, "Retests of build 4.1") == ["phone=b, lang=ar", "phone=a, lang=ar"]
    expect result.stdout.count(" (passed in run ") == 2
  })
}

test "a retest that's always lost gives exit code 3, though every pair is covered" with scenarios {
  with_tool(() => {
    write_file(
      "plan.json",
      `
        {"settings": {"phone": ["a"], "lang": ["en", "ar"], "size": ["s", "l"], "theme": ["day", "night"]}}
        `,
    )
    write_record([
      ("1", :failed, "phone=a, lang=ar, size=l, theme=night"),
      ("2", :passed, "phone=a, lang=en, size=s, theme=day"),
      ("2", :passed, "phone=a, lang=ar, size=l, theme=day"),
      ("2", :passed, "phone=a, lang=en, size=l, theme=night"),
      ("2", :passed, "phone=a, lang=ar, size=s, theme=night"),
    ])

    Exec.register("farm", saying("lost: no reply"))
    stdout = """
      Runs
        1. passed: phone=a, lang=en, size=s, theme=day
        2. passed: phone=a, lang=ar, size=l, theme=day
        3. passed: phone=a, lang=en, size=l, theme=night
        4. passed: phone=a, lang=ar, size=s, theme=night
        5. lost: phone=a, lang=ar, size=l, theme=night (no reply)
        6. lost: phone=a, lang=ar, size=l, theme=night (no reply)
        7. lost: phone=a, lang=ar, size=l, theme=night (no reply)

      Covered pairs
        phone=a, lang=en (run 1)
        phone=a, lang=ar (run 2)
        phone=a, size=s (run 1)
        phone=a, size=l (run 2)
        lang=en, size=s (run 1)
        lang=en, size=l (run 3)
        lang=ar, size=s (run 4)
        lang=ar, size=l (run 2)
        phone=a, theme=day (run 1)
        phone=a, theme=night (run 3)
        lang=en, theme=day (run 1)
        lang=en, theme=night (run 3)
        lang=ar, theme=day (run 2)
        lang=ar, theme=night (run 4)
        size=s, theme=day (run 1)
        size=s, theme=night (run 4)
        size=l, theme=day (run 2)
        size=l, theme=night (run 3)

      Phones that have gone
        a: it lost 3 runs in a row, all with lang=ar, size=l, theme=night

      Retests of build 1
        phone=a, lang=ar, size=l, theme=night (not retested)

      Build 2: 4 earlier runs counted, 0 set aside
      7 runs: 4 passed, 0 failed, 3 lost
      18 pairs: 18 covered, 0 failing, 0 untested, 0 forbidden

      """
    expect_report("run plan.json --farm farm --rest 0s --build 2 --retest 1", 3, stdout)

    gone = "Phones that have gone\n  a: it lost 3 runs in a row, all with lang=ar, size=l, theme=night\n\n"
    saved = stdout.replace(gone, "").replace("4 earlier runs", "7 earlier runs")
    expect_report("report plan.json --build 2 --retest 1", 3, saved)
    expect run_command("report plan.json --record runs.txt --build 2").exit_code == 0
  })
}

test "only a retest that the plan allows can keep the exit code from being 0" with scenarios {
  (failure, exit_code): (Text, Int) = each(
    ("phone=a, lang=en, net=w", 3),
    ("phone=a, lang=en", 0),
    ("phone=a, lang=en, net=w, size=s", 0),
    ("phone=a, lang=de, net=w", 0),
  )

  with_tool(() => {
    write_file(
      "plan.json",
      `{"settings": {"phone": ["a", "b"], "lang": ["en", "fr"], "net": ["w", "c"]}}`,
    )
    write_record([("4.1", :failed, failure)])
    Exec.register("farm", saying("lost"), ["phone=a", "lang=en", "net=w"])
    Exec.register("farm", saying("passed"))
    for command in [recorded_run, saved_report] {
      result = run_command("{command} --retest 4.1")
      expect result.stdout.contains("  {failure} (not retested)\n")
      expect result.stdout.ends_with("12 pairs: 12 covered, 0 failing, 0 untested, 0 forbidden\n")
      expect result.exit_code == exit_code
    }
  })
}

test "retests that hang leave as many pairs covered as there are without them" with scenarios {
  with_tool(() => {
    write_file(
      "plan.json",
      `{"settings": {"phone": ["a"], "lang": ["en", "ar"], "size": ["s", "m", "l"], "sign": ["pw", "face"]}}`,
    )
    Exec.register("old", saying("failed"), ["lang=ar"])
    Exec.register("old", saying("passed"))
    expect run_command("run plan.json --farm old --record runs.txt --build 1").exit_code == 1

    Exec.register("farm", saying("lost"), ["lang=ar"])
    Exec.register("farm", saying("passed"))
    result = run_command("{recorded_run} {each("", "--retest 1")}")
    expect result.stdout.ends_with("23 pairs: 17 covered, 0 failing, 6 untested, 0 forbidden\n")
    expect result.exit_code == 3
  })
}

test "another run follows a lost retest, and then the retest that was lost least" with scenarios {
  with_tool(() => {
    write_file(
      "plan.json",
      `{"settings": {"phone": ["a"], "lang": ["en", "ar"], "size": ["s", "m", "l"]}}`,
    )
    write_record([
      ("1", :failed, "phone=a, lang=ar, size=s"),
      ("1", :failed, "phone=a, lang=ar, size=m"),
      ("1", :failed, "phone=a, lang=ar, size=l"),
    ])

    for _ in 0..2 { Exec.register_once("farm", saying("lost"), ["lang=ar"]) }
    Exec.register("farm", saying("passed"))
    expect_report("run plan.json --farm farm --rest 0s --build 2 --retest 1", 0, """
      Runs
        1. lost: phone=a, lang=ar, size=s
        2. passed: phone=a, lang=en, size=m
        3. lost: phone=a, lang=ar, size=m
        4. passed: phone=a, lang=en, size=s
        5. passed: phone=a, lang=ar, size=l
        6. passed: phone=a, lang=ar, size=s
        7. passed: phone=a, lang=ar, size=m
        8. passed: phone=a, lang=en, size=l

      Covered pairs
        phone=a, lang=en (run 2)
        phone=a, lang=ar (run 5)
        phone=a, size=s (run 4)
        phone=a, size=m (run 2)
        phone=a, size=l (run 5)
        lang=en, size=s (run 4)
        lang=en, size=m (run 2)
        lang=en, size=l (run 8)
        lang=ar, size=s (run 6)
        lang=ar, size=m (run 7)
        lang=ar, size=l (run 5)

      Retests of build 1
        phone=a, lang=ar, size=s (passed in run 6)
        phone=a, lang=ar, size=m (passed in run 7)
        phone=a, lang=ar, size=l (passed in run 5)

      Build 2: 0 earlier runs counted, 0 set aside
      8 runs: 6 passed, 0 failed, 2 lost
      11 pairs: 11 covered, 0 failing, 0 untested, 0 forbidden

      """)
  })
}

test "an outage that has ended leaves no choice blamed" with scenarios {
  with_tool(() => {
    write_file(
      "plan.json",
      `{"settings": {"phone": ["a"], "lang": ["en", "de", "ar"], "size": ["s", "m", "xl"], "sign": ["pw", "face"]}}`,
    )
    for _ in 0..16 { Exec.register_once("farm", saying("failed: no server")) }
    Exec.register("farm", saying("passed"))
    result = run_command("run plan.json --farm farm")
    expect result.exit_code == 1 and not result.stdout.contains("Likely causes")
    expect result.stdout.ends_with("29 pairs: 29 covered, 0 failing, 0 untested, 0 forbidden\n")
  })
}

// A finished campaign, saved before causes in doubt were probed. Its first seven runs failed.
const outage_record: [u8] = embed "outage-record.txt"

fn write_outage() {
  write_file("plan.json", one_phone_plan)
  write_file("runs.txt", outage_record)
}

test "a saved cause that's in doubt is reported with its warning" with scenarios {
  with_tool(() => {
    write_outage()
    expect_report("report plan.json --build 1", 1, """
      Runs
        1. failed: phone=a, lang=en, size=s (no server)
        2. failed: phone=a, lang=en, size=s (no server)
        3. failed: phone=a, lang=ar, size=s (no server)
        4. failed: phone=a, lang=ar, size=l (no server)
        5. failed: phone=a, lang=ar, size=l (no server)
        6. failed: phone=a, lang=en, size=l (no server)
        7. failed: phone=a, lang=en, size=s (no server)
        8. passed: phone=a, lang=ar, size=l
        9. passed: phone=a, lang=ar, size=s
        10. passed: phone=a, lang=en, size=l

      Covered pairs
        phone=a, lang=en (run 10)
        phone=a, lang=ar (run 8)
        phone=a, size=s (run 9)
        phone=a, size=l (run 8)
        lang=en, size=l (run 10)
        lang=ar, size=s (run 9)
        lang=ar, size=l (run 8)

      Failing pairs
        lang=en, size=s (run 1)

      Likely causes of failure
        lang=en, size=s (failed in runs 1, 2, 7; may have been an outage)

      Failed runs with no likely cause
        3. phone=a, lang=ar, size=s (flaky: it has also passed)
        4. phone=a, lang=ar, size=l (flaky: it has also passed)
        5. phone=a, lang=ar, size=l (flaky: it has also passed)
        6. phone=a, lang=en, size=l (flaky: it has also passed)

      Build 1: 10 earlier runs counted, 0 set aside
      10 runs: 3 passed, 7 failed, 0 lost
      8 pairs: 7 covered, 1 failing, 0 untested, 0 forbidden

      """)
  })
}

test "a finished campaign repeats a failure whose cause is in doubt, and a pass clears it"
    with scenarios {
  with_tool(() => {
    write_outage()
    Exec.register("farm", saying("passed"))
    result = run_command("run plan.json --farm farm --record runs.txt --build 1")
    expect result.exit_code == 1 and result.stderr == "11. passed: phone=a, lang=en, size=s\n"
    expect not result.stdout.contains("Likely causes")
    expect result.stdout.count("(flaky: it has also passed)\n") == 7
    expect result.stdout.ends_with("8 pairs: 8 covered, 0 failing, 0 untested, 0 forbidden\n")
  })
}

test "a cause is no longer in doubt once its probe has failed" with scenarios {
  with_tool(() => {
    write_outage()
    Exec.register("farm", saying("failed: crash"))
    for stderr in ["11. failed: phone=a, lang=en, size=s (crash)\n", ""] {
      result = run_command("run plan.json --farm farm --record runs.txt --build 1")
      expect result.exit_code == 1 and result.stderr == stderr
      expect result.stdout.contains("\n  lang=en, size=s (failed in runs 1, 2, 7, 11)\n")
      expect result.stdout.ends_with("8 pairs: 7 covered, 1 failing, 0 untested, 0 forbidden\n")
    }

    expect (read_file("runs.txt") else "").contains(`"note":"crash","probe_of":1`)
  })
}

test "a cause stays in doubt if its probe is lost twice, and the next run tries again"
    with scenarios {
  with_tool(() => {
    write_outage()
    Exec.register("farm", saying("lost"))
    for calls in [2, 4] {
      result = run_command("run plan.json --farm farm --record runs.txt --build 1")
      expect result.exit_code == 1 and Exec.calls.size == calls
      expect result.stdout.contains("(failed in runs 1, 2, 7; may have been an outage)\n")
    }
  })
}
