// Lost runs, phones that rest or go, and signals.
import exec { Script }
import unix { SignalKind }
import server/scenarios { CommandResult, run_command, start_command, write_file }
import ../main { with_tool }
import ./helpers { one_phone_plan, saying }

with scenarios

const one_pair_plan = `{"settings": {"phone": ["a"], "lang": ["en"]}}`

test "runs that take too long are lost, even if they would have passed" {
  with_tool(() => {
    Exec.register("farm", saying("passed"))
    result = run_command("run plan.json --farm farm --timeout 10s --rest 1s --max-losses 2")
    expect result.exit_code == 3
    expect result.stdout.contains(
      "4 runs: 0 passed, 0 failed, 4 lost\n12 pairs: 0 covered, 0 failing"
    )
  })
}

test "a run that's stopped is lost whatever it said, and one loss points to no choice" {
  stdout = """
    Runs
      1. lost: phone=a, lang=en, size=s (no answer in 1s)

    Untested pairs
      phone=a, lang=en (unreachable: no phone that can run it is left; lost in run 1)
      phone=a, lang=ar (unreachable: no phone that can run it is left)
      phone=a, size=s (unreachable: no phone that can run it is left; lost in run 1)
      phone=a, size=l (unreachable: no phone that can run it is left)
      lang=en, size=s (unreachable: no phone that can run it is left; lost in run 1)
      lang=en, size=l (unreachable: no phone that can run it is left)
      lang=ar, size=s (unreachable: no phone that can run it is left)
      lang=ar, size=l (unreachable: no phone that can run it is left)

    Phones that have gone
      a: it lost 1 run in a row

    1 run: 0 passed, 0 failed, 1 lost
    8 pairs: 0 covered, 0 failing, 8 untested, 0 forbidden

    """
  with_tool(() => {
    write_file("plan.json", one_phone_plan)
    Exec.register("farm", Script { steps: [:stdout("failed: crash\n"), :sleep(5s)] })
    result = run_command("run plan.json --farm farm --rest 0s --timeout 1s --max-losses 1")
    expect result.stdout == stdout and result.exit_code == 3
  })
}

test "a phone rests for --rest after a lost run" {
  (option, rest) = each(("--rest 2s", 2s), ("--rest 1h", 1h), ("", 30s))
  stdout = """
    Runs
      1. lost: phone=a, lang=en
      2. passed: phone=a, lang=en

    Covered pairs
      phone=a, lang=en (run 2)

    2 runs: 1 passed, 0 failed, 1 lost
    1 pair: 1 covered, 0 failing, 0 untested, 0 forbidden

    """
  with_tool(() => {
    write_file("plan.json", one_pair_plan)
    Exec.register_once("farm", saying("lost", 0))
    Exec.register("farm", saying("passed", 0))
    process = start_command("run plan.json --farm farm {option}")
    expect process.wait_for_exit(rest - 100ms) is none and Exec.calls.size == 1
    expect process.wait_for_exit(200ms) == 0 and process.stdout() == stdout
  })
}

test "the pairs that need a phone that has gone are reported as unreachable" {
  stdout = """
    Runs
      1. lost: phone=b, size=small, sign_in=face (returned to its owner)
      2. passed: phone=a, size=small, sign_in=pin

    Covered pairs
      phone=a, size=small (run 2)
      phone=a, sign_in=pin (run 2)
      size=small, sign_in=pin (run 2)

    Forbidden pairs
      phone=a, size=big (no allowed combination has both)
      phone=a, sign_in=face (restriction 1)
      size=big, sign_in=pin (restriction 2)

    Untested pairs
      phone=b, size=small (unreachable: no phone that can run it is left; lost in run 1)
      phone=b, size=big (unreachable: no phone that can run it is left)
      phone=b, sign_in=pin (unreachable: no phone that can run it is left)
      phone=b, sign_in=face (unreachable: no phone that can run it is left; lost in run 1)
      size=small, sign_in=face (unreachable: no phone that can run it is left; lost in run 1)
      size=big, sign_in=face (unreachable: no phone that can run it is left)

    Phones that have gone
      b: returned to its owner (run 1)

    2 runs: 1 passed, 0 failed, 1 lost
    12 pairs: 3 covered, 0 failing, 6 untested, 3 forbidden

    """
  stderr = """
    1. lost: phone=b, size=small, sign_in=face (returned to its owner)
    2. passed: phone=a, size=small, sign_in=pin

    """
  with_tool(() => {
    Exec.register("farm", saying("passed"), ["phone=a"])
    Exec.register("farm", saying("gone: returned to its owner", 1), ["phone=b"])
    expect run_command("run plan.json --farm farm")
      == CommandResult { exit_code: 3, stdout, stderr }
  })
}

test "a phone's line has the choices that its lost runs shared, if they could have differed" {
  stdout = """
    Runs
      1. passed: phone=a, size=s, theme=dark, lang=en
      2. lost: phone=a, size=l, theme=dark, lang=ar (no reply)
      3. passed: phone=a, size=s, theme=dark, lang=ar
      4. passed: phone=a, size=l, theme=dark, lang=en
      5. lost: phone=a, size=l, theme=dark, lang=ar (no reply)
      6. lost: phone=a, size=l, theme=dark, lang=ar (no reply)
      7. lost: phone=a, size=l, theme=dark, lang=ar (no reply)

    Covered pairs
      phone=a, size=s (run 1)
      phone=a, size=l (run 4)
      phone=a, theme=dark (run 1)
      size=s, theme=dark (run 1)
      size=l, theme=dark (run 4)
      phone=a, lang=en (run 1)
      phone=a, lang=ar (run 3)
      size=s, lang=en (run 1)
      size=s, lang=ar (run 3)
      size=l, lang=en (run 4)
      theme=dark, lang=en (run 1)
      theme=dark, lang=ar (run 3)

    Untested pairs
      size=l, lang=ar (unreachable: no phone that can run it is left; lost in run 2)

    Phones that have gone
      a: it lost 3 runs in a row, all with size=l, lang=ar

    7 runs: 3 passed, 0 failed, 4 lost
    13 pairs: 12 covered, 0 failing, 1 untested, 0 forbidden

    """
  with_tool(() => {
    write_file(
      "plan.json",
      `{"settings": {"size": ["s", "l"], "phone": ["a"], "theme": ["dark"], "lang": ["en", "ar"]}}`,
    )
    Exec.register("farm", saying("lost: no reply"), ["size=l", "lang=ar"])
    Exec.register("farm", saying("passed"))
    result = run_command("run plan.json --farm farm --rest 0s")
    expect result.stdout == stdout and result.exit_code == 3
  })
}

test "a phone's line leaves out a choice that only some of its lost runs had" {
  stdout = """
    Runs
      1. passed: phone=a, lang=en, size=s
      2. lost: phone=a, lang=ar, size=l
      3. lost: phone=a, lang=ar, size=s
      4. passed: phone=a, lang=en, size=l
      5. lost: phone=a, lang=ar, size=s
      6. lost: phone=a, lang=ar, size=l
      7. lost: phone=a, lang=ar, size=l

    Covered pairs
      phone=a, lang=en (run 1)
      phone=a, size=s (run 1)
      phone=a, size=l (run 4)
      lang=en, size=s (run 1)
      lang=en, size=l (run 4)

    Untested pairs
      phone=a, lang=ar (unreachable: no phone that can run it is left; lost in run 2)
      lang=ar, size=s (unreachable: no phone that can run it is left; lost in run 3)
      lang=ar, size=l (unreachable: no phone that can run it is left; lost in run 2)

    Phones that have gone
      a: it lost 3 runs in a row, all with lang=ar

    7 runs: 2 passed, 0 failed, 5 lost
    8 pairs: 5 covered, 0 failing, 3 untested, 0 forbidden

    """
  with_tool(() => {
    write_file("plan.json", one_phone_plan)
    Exec.register("farm", saying("lost"), ["lang=ar"])
    Exec.register("farm", saying("passed"))
    result = run_command("run plan.json --farm farm --rest 0s")
    expect result.stdout == stdout and result.exit_code == 3
  })
}

test "a phone's line names no choice if its lost runs shared none" {
  stdout = """
    Runs
      1. lost: phone=a, lang=en, size=s
      2. lost: phone=a, lang=ar, size=l

    Untested pairs
      phone=a, lang=en (unreachable: no phone that can run it is left; lost in run 1)
      phone=a, lang=ar (unreachable: no phone that can run it is left; lost in run 2)
      phone=a, size=s (unreachable: no phone that can run it is left; lost in run 1)
      phone=a, size=l (unreachable: no phone that can run it is left; lost in run 2)
      lang=en, size=s (unreachable: no phone that can run it is left; lost in run 1)
      lang=en, size=l (unreachable: no phone that can run it is left)
      lang=ar, size=s (unreachable: no phone that can run it is left)
      lang=ar, size=l (unreachable: no phone that can run it is left; lost in run 2)

    Phones that have gone
      a: it lost 2 runs in a row

    2 runs: 0 passed, 0 failed, 2 lost
    8 pairs: 0 covered, 0 failing, 8 untested, 0 forbidden

    """
  with_tool(() => {
    write_file("plan.json", one_phone_plan)
    Exec.register("farm", saying("lost"))
    result = run_command("run plan.json --farm farm --rest 0s --max-losses 2")
    expect result.stdout == stdout and result.exit_code == 3
  })
}

test "a signal loses the run in progress, and ends the program after its report" {
  (signal, exit_code): (SignalKind, Int) = each((:hup, 129), (:int, 130), (:term, 143))
  stdout = """
    Runs
      1. lost: phone=a, lang=en (interrupted)

    Untested pairs
      phone=a, lang=en (stopped early; lost in run 1)

    1 run: 0 passed, 0 failed, 1 lost
    1 pair: 0 covered, 0 failing, 1 untested, 0 forbidden

    """
  with_tool(() => {
    write_file("plan.json", one_pair_plan)
    Exec.register("farm", Script { steps: [:stdout("passed\n"), :sleep(24h)] })
    process = start_command("run plan.json --farm farm")
    expect process.wait_for_exit(1m) is none
    process.signal(signal)
    expect process.wait_for_exit(5s) == exit_code and process.stdout() == stdout
  })
}
