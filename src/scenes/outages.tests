// Outages that end, and the causes that they leave in doubt.
import server/scenarios { read_file, run_command, write_file }
import ../main { with_tool }
import ./helpers { expect_report, one_phone_plan, saying }

with scenarios

// A finished campaign, saved before causes in doubt were probed. Its first seven runs failed.
const outage_record: [u8] = embed "outage-record.txt"

fn write_outage() {
  write_file("plan.json", one_phone_plan)
  write_file("runs.txt", outage_record)
}

test "an outage that has ended leaves no choice blamed" {
  with_tool(() => {
    write_file(
      "plan.json",
      `{"settings": {"phone": ["a"], "lang": ["en", "de", "ar"], "size": ["s", "m", "xl"], "sign": ["pw", "face"]}}`,
    )
    for _ in 0..16 { Exec.register_once("farm", saying("failed: no server")) }
    Exec.register("farm", saying("passed"))
    result = run_command("run plan.json --farm farm")
    expect result.exit_code == 1 and not result.stdout.contains("Likely causes")
    expect result.stdout.ends_with("29 pairs: 29 covered, 0 failing, 0 untested, 0 forbidden\n")
  })
}

test "a saved cause that's in doubt is reported with its warning" {
  with_tool(() => {
    write_outage()
    expect_report("report plan.json --build 1", 1, """
      Runs
        1. failed: phone=a, lang=en, size=s (no server)
        2. failed: phone=a, lang=en, size=s (no server)
        3. failed: phone=a, lang=ar, size=s (no server)
        4. failed: phone=a, lang=ar, size=l (no server)
        5. failed: phone=a, lang=ar, size=l (no server)
        6. failed: phone=a, lang=en, size=l (no server)
        7. failed: phone=a, lang=en, size=s (no server)
        8. passed: phone=a, lang=ar, size=l
        9. passed: phone=a, lang=ar, size=s
        10. passed: phone=a, lang=en, size=l

      Covered pairs
        phone=a, lang=en (run 10)
        phone=a, lang=ar (run 8)
        phone=a, size=s (run 9)
        phone=a, size=l (run 8)
        lang=en, size=l (run 10)
        lang=ar, size=s (run 9)
        lang=ar, size=l (run 8)

      Failing pairs
        lang=en, size=s (run 1)

      Likely causes of failure
        lang=en, size=s (failed in runs 1, 2, 7; may have been an outage)

      Failed runs with no likely cause
        3. phone=a, lang=ar, size=s (flaky: it has also passed)
        4. phone=a, lang=ar, size=l (flaky: it has also passed)
        5. phone=a, lang=ar, size=l (flaky: it has also passed)
        6. phone=a, lang=en, size=l (flaky: it has also passed)

      Build 1: 10 earlier runs counted, 0 set aside
      10 runs: 3 passed, 7 failed, 0 lost
      8 pairs: 7 covered, 1 failing, 0 untested, 0 forbidden

      """)
  })
}

test "a finished campaign repeats a failure whose cause is in doubt, and a pass clears it" {
  with_tool(() => {
    write_outage()
    Exec.register("farm", saying("passed"))
    result = run_command("run plan.json --farm farm --record runs.txt --build 1")
    expect result.exit_code == 1 and result.stderr == "11. passed: phone=a, lang=en, size=s\n"
    expect not result.stdout.contains("Likely causes")
    expect result.stdout.count("(flaky: it has also passed)\n") == 7
    expect result.stdout.ends_with("8 pairs: 8 covered, 0 failing, 0 untested, 0 forbidden\n")
  })
}

test "a cause is no longer in doubt once its probe has failed" {
  with_tool(() => {
    write_outage()
    Exec.register("farm", saying("failed: crash"))
    for stderr in ["11. failed: phone=a, lang=en, size=s (crash)\n", ""] {
      result = run_command("run plan.json --farm farm --record runs.txt --build 1")
      expect result.exit_code == 1 and result.stderr == stderr
      expect result.stdout.contains("\n  lang=en, size=s (failed in runs 1, 2, 7, 11)\n")
      expect result.stdout.ends_with("8 pairs: 7 covered, 1 failing, 0 untested, 0 forbidden\n")
    }

    expect (read_file("runs.txt") else "").contains(`"note":"crash","probe_of":1`)
  })
}

test "a cause stays in doubt if its probe is lost twice, and the next run tries again" {
  with_tool(() => {
    write_outage()
    Exec.register("farm", saying("lost"))
    for calls in [2, 4] {
      result = run_command("run plan.json --farm farm --record runs.txt --build 1")
      expect result.exit_code == 1 and Exec.calls.size == calls
      expect result.stdout.contains("(failed in runs 1, 2, 7; may have been an outage)\n")
    }
  })
}
