// Carrying on from a record, and reporting on one. saving.tests has what can go wrong with the
// file.
import unix { SignalKind }
import server/scenarios { CommandResult, read_file, run_command, start_command, write_file }
import ../main { with_tool }
import ../model { run_lines }
import ./helpers { expect_report, recorded_run, refusal, saved_report, saying }

with scenarios

test "a record changes only the report's line for the build, and a second run makes no run" {
  with_tool(() => {
    Exec.register("farm", saying("failed: crash", 70), ["size=big"])
    Exec.register("farm", saying("passed"))
    plain = run_command("run plan.json --farm farm")
    runs = Exec.calls.size
    for earlier in [0, runs] {
      result = run_command(recorded_run)
      line = "Build 4.2: {earlier} earlier runs counted, 0 set aside\n"
      expect result.stdout == plain.stdout.replace("\n{runs} runs: ", "\n{line}{runs} runs: ")
      expect result.exit_code == 1 and Exec.calls.size == 2 * runs
    }
  })
}

test "two builds are carried on, reported and matched to changed plans" {
  with_tool(() => {
    write_file("plan.json", `{"settings": {"phone": ["a"], "lang": ["en", "ar"]}}`)
    write_file(
      "no-ar.json",
      `{"settings": {"phone": ["a"], "lang": ["en", "ar"]}, "forbidden": [{"lang": ["ar"]}]}`,
    )
    write_file("wider.json", `{"settings": {"lang": ["fr", "ar", "en"], "phone": ["a"]}}`)
    gone = "gone: taken back"
    for line in ["passed", gone, "passed", "passed", "failed: crash", gone, "passed", "passed"] {
      Exec.register_once("farm", saying(line))
    }

    expect_report("run plan.json --farm farm --build 4.2", 3, """
      Runs
        1. passed: phone=a, lang=en
        2. lost: phone=a, lang=ar (taken back)

      Covered pairs
        phone=a, lang=en (run 1)

      Untested pairs
        phone=a, lang=ar (unreachable: no phone that can run it is left; lost in run 2)

      Phones that have gone
        a: taken back (run 2)

      Build 4.2: 0 earlier runs counted, 0 set aside
      2 runs: 1 passed, 0 failed, 1 lost
      2 pairs: 1 covered, 0 failing, 1 untested, 0 forbidden

      """)

    expect_report("report plan.json --build 4.2", 3, """
      Runs
        1. passed: phone=a, lang=en
        2. lost: phone=a, lang=ar (taken back)

      Covered pairs
        phone=a, lang=en (run 1)

      Untested pairs
        phone=a, lang=ar (stopped early; lost in run 2)

      Build 4.2: 2 earlier runs counted, 0 set aside
      2 runs: 1 passed, 0 failed, 1 lost
      2 pairs: 1 covered, 0 failing, 1 untested, 0 forbidden

      """)

    expect_report("run plan.json --farm farm --build 4.2", 0, """
      Runs
        1. passed: phone=a, lang=en
        2. lost: phone=a, lang=ar (taken back)
        3. passed: phone=a, lang=ar

      Covered pairs
        phone=a, lang=en (run 1)
        phone=a, lang=ar (run 3)

      Build 4.2: 2 earlier runs counted, 0 set aside
      3 runs: 2 passed, 0 failed, 1 lost
      2 pairs: 2 covered, 0 failing, 0 untested, 0 forbidden

      """)

    expect_report("run plan.json --farm farm --build 4.3", 1, """
      Runs
        1. passed: phone=a, lang=en
        2. failed: phone=a, lang=ar (crash)
        3. lost: phone=a, lang=ar (taken back)

      Covered pairs
        phone=a, lang=en (run 1)

      Failing pairs
        phone=a, lang=ar (run 2)

      Phones that have gone
        a: taken back (run 3)

      Likely causes of failure
        lang=ar (failed in run 2)

      Build 4.3: 0 earlier runs counted, 0 set aside
      3 runs: 1 passed, 1 failed, 1 lost
      2 pairs: 1 covered, 1 failing, 0 untested, 0 forbidden

      """)

    expect_report("report no-ar.json --build 4.3", 0, """
      Runs
        1. passed: phone=a, lang=en

      Covered pairs
        phone=a, lang=en (run 1)

      Forbidden pairs
        phone=a, lang=ar (restriction 1)

      Build 4.3: 1 earlier run counted, 2 set aside (1 failed)
      1 run: 1 passed, 0 failed, 0 lost
      2 pairs: 1 covered, 0 failing, 0 untested, 1 forbidden

      """)

    expect_report("run plan.json --farm farm --build 4.3", 1, """
      Runs
        1. passed: phone=a, lang=en
        2. failed: phone=a, lang=ar (crash)
        3. lost: phone=a, lang=ar (taken back)
        4. passed: phone=a, lang=ar

      Covered pairs
        phone=a, lang=en (run 1)
        phone=a, lang=ar (run 4)

      Failed runs with no likely cause
        2. phone=a, lang=ar (flaky: it has also passed)

      Build 4.3: 3 earlier runs counted, 0 set aside
      4 runs: 2 passed, 1 failed, 1 lost
      2 pairs: 2 covered, 0 failing, 0 untested, 0 forbidden

      """)

    expect run_command("run plan.json --farm farm --record wider.json --build 4.2")
      == CommandResult { exit_code: 2, stderr: "pairs: wider.json: it isn't a record of runs\n" }

    expect_report("run wider.json --farm farm --build 4.2", 0, """
      Runs
        1. passed: phone=a, lang=en
        2. lost: phone=a, lang=ar (taken back)
        3. passed: phone=a, lang=ar
        4. passed: phone=a, lang=fr

      Covered pairs
        phone=a, lang=fr (run 4)
        phone=a, lang=ar (run 3)
        phone=a, lang=en (run 1)

      Build 4.2: 3 earlier runs counted, 0 set aside
      4 runs: 3 passed, 0 failed, 1 lost
      3 pairs: 3 covered, 0 failing, 0 untested, 0 forbidden

      """)

    expect Exec.calls.size == 8
  })
}

test "report works while a run is using the file, and after it's stopped or killed" {
  signal: SignalKind = each(:int, :kill)
  with_tool(() => {
    Exec.register("farm", saying("passed"))
    process = start_command(recorded_run)
    expect process.wait_for_exit(90s) is none
    during = run_command(saved_report)
    expect during.exit_code == 3 and during.stdout.contains("\n2 runs: 2 passed")

    process.signal(signal)
    expect process.wait_for_exit(1m) is not none
    expect run_lines(run_command(saved_report).stdout)
      == process.stderr().lines().map(line => "{line}")
    expect run_command(recorded_run).exit_code == 0
  })
}

test "report refuses a missing file, a build with no run, and a file that isn't a record" {
  with_tool(() => {
    expect run_command(saved_report) == refusal("no such file or folder")
    expect read_file("runs.txt") is none
    write_file("runs.txt", "a shopping list")
    expect run_command(saved_report) == refusal("it isn't a record of runs")
    write_file("runs.txt", "")
    expect run_command(saved_report) == refusal("it has no run of build 4.2")
    Exec.register("farm", saying("passed"))
    expect run_command(recorded_run.replace("4.2", "4.3")).exit_code == 0
    expect run_command(saved_report) == refusal("it has no run of build 4.2")
  })
}

test "--record and --build only go together, and the build has to be printable" {
  options = each(
    "--record runs.txt",
    "--build 1",
    "--record runs.txt --build=",
    "--record runs.txt --build=a\u{1b}b",
  )
  with_tool(() => {
    expect run_command("run plan.json --farm farm {options}").exit_code == 2
    expect read_file("runs.txt") is none
  })
}
