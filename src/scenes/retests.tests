// Running again what failed on an earlier build.
import server/scenarios { read_file, run_command, write_file }
import ../main { with_tool }
import ../model { listed }
import ./helpers {
  expect_report, recorded_run, refusal, saved_report, saying, write_failure_in_arabic, write_record,
}

with scenarios

test "an earlier build's failures are run first, once for each build, and reported" {
  with_tool(() => {
    write_file("plan.json", `{"settings": {"phone": ["a"], "lang": ["en", "ar", "fr"]}}`)
    write_record([
      ("4.1", :failed, "phone=a, lang=en"),
      ("4.2", :lost, "phone=a, lang=en"),
      ("4.2", :failed, "phone=a, lang=fr"),
      ("4.2", :failed, "phone=a, lang=ar"),
      ("4.2", :failed, "phone=a, lang=fr"),
      ("4.2", :passed, "phone=a, lang=ar"),
      ("4.2", :passed, "phone=a, lang=en"),
    ])

    for line in ["passed", "passed", "passed", "passed", "gone: taken back"] {
      Exec.register_once("farm", saying(line))
    }

    expect_report("run plan.json --farm farm --rest 0s --build 4.3 --retest 4.2", 0, """
      Runs
        1. passed: phone=a, lang=fr
        2. passed: phone=a, lang=ar
        3. passed: phone=a, lang=en

      Covered pairs
        phone=a, lang=en (run 3)
        phone=a, lang=ar (run 2)
        phone=a, lang=fr (run 1)

      Retests of build 4.2
        phone=a, lang=fr (passed in run 1)
        phone=a, lang=ar (passed in run 2)

      Build 4.3: 0 earlier runs counted, 0 set aside
      3 runs: 3 passed, 0 failed, 0 lost
      3 pairs: 3 covered, 0 failing, 0 untested, 0 forbidden

      """)

    expect_report("run plan.json --farm farm --rest 0s --build 4.3 --retest 4.2", 0, """
      Runs
        1. passed: phone=a, lang=fr
        2. passed: phone=a, lang=ar
        3. passed: phone=a, lang=en

      Covered pairs
        phone=a, lang=en (run 3)
        phone=a, lang=ar (run 2)
        phone=a, lang=fr (run 1)

      Retests of build 4.2
        phone=a, lang=fr (passed in run 1)
        phone=a, lang=ar (passed in run 2)

      Build 4.3: 3 earlier runs counted, 0 set aside
      3 runs: 3 passed, 0 failed, 0 lost
      3 pairs: 3 covered, 0 failing, 0 untested, 0 forbidden

      """)

    expect_report("run plan.json --farm farm --rest 0s --build 4.4 --retest 4.2", 3, """
      Runs
        1. passed: phone=a, lang=fr
        2. lost: phone=a, lang=ar (taken back)

      Covered pairs
        phone=a, lang=fr (run 1)

      Untested pairs
        phone=a, lang=en (unreachable: no phone that can run it is left)
        phone=a, lang=ar (unreachable: no phone that can run it is left; lost in run 2)

      Phones that have gone
        a: taken back (run 2)

      Retests of build 4.2
        phone=a, lang=fr (passed in run 1)
        phone=a, lang=ar (not retested)

      Build 4.4: 0 earlier runs counted, 0 set aside
      2 runs: 1 passed, 0 failed, 1 lost
      3 pairs: 1 covered, 0 failing, 2 untested, 0 forbidden

      """)

    expect_report("report plan.json --build 4.4 --retest 4.2", 3, """
      Runs
        1. passed: phone=a, lang=fr
        2. lost: phone=a, lang=ar (taken back)

      Covered pairs
        phone=a, lang=fr (run 1)

      Untested pairs
        phone=a, lang=en (stopped early)
        phone=a, lang=ar (stopped early; lost in run 2)

      Retests of build 4.2
        phone=a, lang=fr (passed in run 1)
        phone=a, lang=ar (not retested)

      Build 4.4: 2 earlier runs counted, 0 set aside
      2 runs: 1 passed, 0 failed, 1 lost
      3 pairs: 1 covered, 0 failing, 2 untested, 0 forbidden

      """)

    // The option isn't remembered, and a build that had no failure gives no section.
    for option in ["", "--retest 4.3"] {
      result = run_command("report plan.json --record runs.txt --build 4.4 {option}")
      expect result.exit_code == 3 and not result.stdout.contains("Retests")
    }

    expect Exec.calls.size == 5
  })
}

test "a retest that fails is looked into" {
  with_tool(() => {
    write_failure_in_arabic()
    Exec.register("farm", saying("failed: crash"), ["lang=ar"])
    Exec.register("farm", saying("passed"))
    expect_report("run plan.json --farm farm --rest 0s --build 4.3 --retest 4.2", 1, """
      Runs
        1. failed: phone=a, lang=ar (crash)
        2. failed: phone=a, lang=ar (crash)
        3. passed: phone=a, lang=en
        4. failed: phone=a, lang=ar (crash)

      Covered pairs
        phone=a, lang=en (run 3)

      Failing pairs
        phone=a, lang=ar (run 1)

      Likely causes of failure
        lang=ar (failed in runs 1, 2, 4)

      Retests of build 4.2
        phone=a, lang=ar (failed in run 1)

      Build 4.3: 0 earlier runs counted, 0 set aside
      4 runs: 1 passed, 3 failed, 0 lost
      2 pairs: 1 covered, 1 failing, 0 untested, 0 forbidden

      """)
  })
}

test "a build that has covered every pair makes just the retests that it hasn't passed" {
  with_tool(() => {
    write_file(
      "plan.json",
      `
        {"settings": {"phone": ["a"], "lang": ["en", "ar"], "size": ["s", "l"], "theme": ["day", "night"]}}
        `,
    )
    write_record([
      ("4.2", :failed, "phone=a, lang=ar, size=l, theme=night"),
      ("4.2", :failed, "phone=a, lang=ar, size=l, theme=day"),
      ("4.3", :passed, "phone=a, lang=en, size=s, theme=day"),
      ("4.3", :passed, "phone=a, lang=ar, size=l, theme=day"),
      ("4.3", :passed, "phone=a, lang=en, size=l, theme=night"),
      ("4.3", :passed, "phone=a, lang=ar, size=s, theme=night"),
    ])

    Exec.register("farm", saying("passed"))
    expect run_command("run plan.json --farm farm --record runs.txt --build 4.3").exit_code == 0
    expect Exec.calls.is_empty()
    expect_report("run plan.json --farm farm --rest 0s --build 4.3 --retest 4.2", 0, """
      Runs
        1. passed: phone=a, lang=en, size=s, theme=day
        2. passed: phone=a, lang=ar, size=l, theme=day
        3. passed: phone=a, lang=en, size=l, theme=night
        4. passed: phone=a, lang=ar, size=s, theme=night
        5. passed: phone=a, lang=ar, size=l, theme=night

      Covered pairs
        phone=a, lang=en (run 1)
        phone=a, lang=ar (run 2)
        phone=a, size=s (run 1)
        phone=a, size=l (run 2)
        lang=en, size=s (run 1)
        lang=en, size=l (run 3)
        lang=ar, size=s (run 4)
        lang=ar, size=l (run 2)
        phone=a, theme=day (run 1)
        phone=a, theme=night (run 3)
        lang=en, theme=day (run 1)
        lang=en, theme=night (run 3)
        lang=ar, theme=day (run 2)
        lang=ar, theme=night (run 4)
        size=s, theme=day (run 1)
        size=s, theme=night (run 4)
        size=l, theme=day (run 2)
        size=l, theme=night (run 3)

      Retests of build 4.2
        phone=a, lang=ar, size=l, theme=night (passed in run 5)
        phone=a, lang=ar, size=l, theme=day (passed in run 2)

      Build 4.3: 4 earlier runs counted, 0 set aside
      5 runs: 5 passed, 0 failed, 0 lost
      18 pairs: 18 covered, 0 failing, 0 untested, 0 forbidden

      """)
  })
}

test "a retest that's lost is tried again after another run" {
  with_tool(() => {
    write_failure_in_arabic()
    Exec.register_once("farm", saying("lost: no signal"))
    Exec.register("farm", saying("passed"))
    expect_report("run plan.json --farm farm --rest 0s --build 4.3 --retest 4.2", 0, """
      Runs
        1. lost: phone=a, lang=ar (no signal)
        2. passed: phone=a, lang=en
        3. passed: phone=a, lang=ar

      Covered pairs
        phone=a, lang=en (run 2)
        phone=a, lang=ar (run 3)

      Retests of build 4.2
        phone=a, lang=ar (passed in run 3)

      Build 4.3: 0 earlier runs counted, 0 set aside
      3 runs: 2 passed, 0 failed, 1 lost
      2 pairs: 2 covered, 0 failing, 0 untested, 0 forbidden

      """)
  })
}

test "another run follows a lost retest, and then the retest that was lost least" {
  with_tool(() => {
    write_file(
      "plan.json",
      `{"settings": {"phone": ["a"], "lang": ["en", "ar"], "size": ["s", "m", "l"]}}`,
    )
    write_record([
      ("1", :failed, "phone=a, lang=ar, size=s"),
      ("1", :failed, "phone=a, lang=ar, size=m"),
      ("1", :failed, "phone=a, lang=ar, size=l"),
    ])

    for _ in 0..2 { Exec.register_once("farm", saying("lost"), ["lang=ar"]) }
    Exec.register("farm", saying("passed"))
    expect_report("run plan.json --farm farm --rest 0s --build 2 --retest 1", 0, """
      Runs
        1. lost: phone=a, lang=ar, size=s
        2. passed: phone=a, lang=en, size=m
        3. lost: phone=a, lang=ar, size=m
        4. passed: phone=a, lang=en, size=s
        5. passed: phone=a, lang=ar, size=l
        6. passed: phone=a, lang=ar, size=s
        7. passed: phone=a, lang=ar, size=m
        8. passed: phone=a, lang=en, size=l

      Covered pairs
        phone=a, lang=en (run 2)
        phone=a, lang=ar (run 5)
        phone=a, size=s (run 4)
        phone=a, size=m (run 2)
        phone=a, size=l (run 5)
        lang=en, size=s (run 4)
        lang=en, size=m (run 2)
        lang=en, size=l (run 8)
        lang=ar, size=s (run 6)
        lang=ar, size=m (run 7)
        lang=ar, size=l (run 5)

      Retests of build 1
        phone=a, lang=ar, size=s (passed in run 6)
        phone=a, lang=ar, size=m (passed in run 7)
        phone=a, lang=ar, size=l (passed in run 5)

      Build 2: 0 earlier runs counted, 0 set aside
      8 runs: 6 passed, 0 failed, 2 lost
      11 pairs: 11 covered, 0 failing, 0 untested, 0 forbidden

      """)
  })
}

test "retests that hang leave as many pairs covered as there are without them" {
  with_tool(() => {
    write_file(
      "plan.json",
      `{"settings": {"phone": ["a"], "lang": ["en", "ar"], "size": ["s", "m", "l"], "sign": ["pw", "face"]}}`,
    )
    Exec.register("old", saying("failed"), ["lang=ar"])
    Exec.register("old", saying("passed"))
    expect run_command("run plan.json --farm old --record runs.txt --build 1").exit_code == 1

    Exec.register("farm", saying("lost"), ["lang=ar"])
    Exec.register("farm", saying("passed"))
    result = run_command("{recorded_run} {each("", "--retest 1")}")
    expect result.stdout.ends_with("23 pairs: 17 covered, 0 failing, 6 untested, 0 forbidden\n")
    expect result.exit_code == 3
  })
}

test "a retest that's always lost gives exit code 3, though every pair is covered" {
  with_tool(() => {
    write_file(
      "plan.json",
      `
        {"settings": {"phone": ["a"], "lang": ["en", "ar"], "size": ["s", "l"], "theme": ["day", "night"]}}
        `,
    )
    write_record([
      ("1", :failed, "phone=a, lang=ar, size=l, theme=night"),
      ("2", :passed, "phone=a, lang=en, size=s, theme=day"),
      ("2", :passed, "phone=a, lang=ar, size=l, theme=day"),
      ("2", :passed, "phone=a, lang=en, size=l, theme=night"),
      ("2", :passed, "phone=a, lang=ar, size=s, theme=night"),
    ])

    Exec.register("farm", saying("lost: no reply"))
    stdout = """
      Runs
        1. passed: phone=a, lang=en, size=s, theme=day
        2. passed: phone=a, lang=ar, size=l, theme=day
        3. passed: phone=a, lang=en, size=l, theme=night
        4. passed: phone=a, lang=ar, size=s, theme=night
        5. lost: phone=a, lang=ar, size=l, theme=night (no reply)
        6. lost: phone=a, lang=ar, size=l, theme=night (no reply)
        7. lost: phone=a, lang=ar, size=l, theme=night (no reply)

      Covered pairs
        phone=a, lang=en (run 1)
        phone=a, lang=ar (run 2)
        phone=a, size=s (run 1)
        phone=a, size=l (run 2)
        lang=en, size=s (run 1)
        lang=en, size=l (run 3)
        lang=ar, size=s (run 4)
        lang=ar, size=l (run 2)
        phone=a, theme=day (run 1)
        phone=a, theme=night (run 3)
        lang=en, theme=day (run 1)
        lang=en, theme=night (run 3)
        lang=ar, theme=day (run 2)
        lang=ar, theme=night (run 4)
        size=s, theme=day (run 1)
        size=s, theme=night (run 4)
        size=l, theme=day (run 2)
        size=l, theme=night (run 3)

      Phones that have gone
        a: it lost 3 runs in a row, all with lang=ar, size=l, theme=night

      Retests of build 1
        phone=a, lang=ar, size=l, theme=night (not retested)

      Build 2: 4 earlier runs counted, 0 set aside
      7 runs: 4 passed, 0 failed, 3 lost
      18 pairs: 18 covered, 0 failing, 0 untested, 0 forbidden

      """
    expect_report("run plan.json --farm farm --rest 0s --build 2 --retest 1", 3, stdout)

    gone = "Phones that have gone\n  a: it lost 3 runs in a row, all with lang=ar, size=l, theme=night\n\n"
    saved = stdout.replace(gone, "").replace("4 earlier runs", "7 earlier runs")
    expect_report("report plan.json --build 2 --retest 1", 3, saved)
    expect run_command("report plan.json --record runs.txt --build 2").exit_code == 0
  })
}

test "only a retest that the plan allows can keep the exit code from being 0" {
  (failure, exit_code): (Text, Int) = each(
    ("phone=a, lang=en, net=w", 3),
    ("phone=a, lang=en", 0),
    ("phone=a, lang=en, net=w, size=s", 0),
    ("phone=a, lang=de, net=w", 0),
  )

  with_tool(() => {
    write_file(
      "plan.json",
      `{"settings": {"phone": ["a", "b"], "lang": ["en", "fr"], "net": ["w", "c"]}}`,
    )
    write_record([("4.1", :failed, failure)])
    Exec.register("farm", saying("lost"), ["phone=a", "lang=en", "net=w"])
    Exec.register("farm", saying("passed"))
    for command in [recorded_run, saved_report] {
      result = run_command("{command} --retest 4.1")
      expect result.stdout.contains("  {failure} (not retested)\n")
      expect result.stdout.ends_with("12 pairs: 12 covered, 0 failing, 0 untested, 0 forbidden\n")
      expect result.exit_code == exit_code
    }
  })
}

test "whatever fails, the retests are all made once the command is given again" {
  with_tool(() => {
    write_file("plan.json", `{"settings": {"phone": ["a", "b"], "lang": ["en", "ar"]}}`)
    write_record([("4.1", :failed, "phone=b, lang=ar"), ("4.1", :failed, "phone=a, lang=ar")])
    before = read_file("runs.txt") else ""
    Exec.register("farm", saying("passed"))
    _ = simulate(() => run_command("{recorded_run} --retest 4.1"))

    result = run_command("{recorded_run} --retest 4.1")
    expect result.exit_code == 0 and (read_file("runs.txt") else "").starts_with(before)
    expect listed(result.stdout, "Retests of build 4.1") == ["phone=b, lang=ar", "phone=a, lang=ar"]
    expect result.stdout.count(" (passed in run ") == 2
  })
}

test "--retest needs a record, and a build that isn't the one it names" {
  options = each(
    "--retest 4.2",
    "--retest 4.2 --record runs.txt",
    "--retest 4.2 --build 4.3",
    "--retest 4.2 --record runs.txt --build 4.2",
    "--retest= --record runs.txt --build 4.2",
  )
  command = each("run plan.json --farm farm", "report plan.json")
  has_record = each(true, false)
  with_tool(() => {
    if has_record { write_failure_in_arabic() }
    before = read_file("runs.txt")
    Exec.register("farm", saying("passed"))
    result = run_command("{command} {options}")
    expect result.exit_code == 2 and result.stdout == ""
    expect read_file("runs.txt") == before and Exec.calls.is_empty()
  })
}

test "a build to retest that has no run is refused, and even a torn file is left as it was" {
  with_tool(() => {
    Exec.register("farm", saying("passed"))
    command = "{recorded_run} --retest 4.0"
    expect run_command(command) == refusal("it has no run of build 4.0")
    expect read_file("runs.txt") is none

    write_failure_in_arabic()
    whole = read_file("runs.txt") else ""
    expect run_command("{saved_report} --retest 4.0") == refusal("it has no run of build 4.0")
    for size in [0, 5, whole.size - 20, whole.size] {
      write_file("runs.txt", whole.first_bytes(size))
      expect run_command(command) == refusal("it has no run of build 4.0")
      expect read_file("runs.txt") == whole.first_bytes(size)
    }

    expect Exec.calls.is_empty()
  })
}
