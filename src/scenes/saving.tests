// Records that are damaged, cut off, in use or on a failing disk.
import server/scenarios { main_host, read_file, run_command, start_command, write_file }
import ../entries { heading }
import ../main { with_tool }
import ../model { listed, run_lines }
import ./helpers {
  expect_report, recorded_run, refusal, saved_report, saying, write_failure_in_arabic,
}

with scenarios

test "a file that's damaged, or isn't a record, is refused and left as it was" {
  with_tool(() => {
    Exec.register("farm", saying("passed"))
    expect run_command(recorded_run).exit_code == 0
    damaged = (read_file("runs.txt") else "").replace(
      `"number":2,"outcome":"passed"`,
      `"number":2,"outcome":"failed"`,
    )
    (text, reason) = each(
      (damaged, "the entry on line 3 is damaged"),
      ("a shopping list", "it isn't a record of runs"),
    )

    write_file("runs.txt", text)
    runs = Exec.calls.size
    expect run_command(recorded_run) == refusal(reason)
    expect read_file("runs.txt") == text and Exec.calls.size == runs
  })
}

test "a file that can't be written is refused, and none is left behind" {
  is_full = each(true, false)
  with_tool(() => {
    main_host()
      .edit_disk(disk => if is_full { disk.free_bytes = 0 } else { disk.denied = ["runs.txt"] })
    expect run_command(recorded_run)
      == refusal(if is_full { "the disk is full" } else { "access is denied" })
    expect read_file("runs.txt") is none
  })
}

test "a file that another run is using is refused, whatever the build" {
  with_tool(() => {
    Exec.register("farm", saying("passed"))
    first = start_command(recorded_run)
    expect first.wait_for_exit(90s) is none
    before = read_file("runs.txt")
    expect run_command(recorded_run.replace("4.2", "4.3")) == refusal("another run is using it")
    expect read_file("runs.txt") == before and first.wait_for_exit(1h) == 0
  })
}

test "report leaves a partly saved run in the file, and run makes it again" {
  with_tool(() => {
    Exec.register("farm", saying("passed"))
    expect run_command(recorded_run).exit_code == 0
    whole = read_file("runs.txt") else ""
    torn = whole.first_bytes(whole.size - each(2, 20))
    write_file("runs.txt", torn)
    expect run_command(saved_report).exit_code == 3 and read_file("runs.txt") == torn
    expect run_command(recorded_run).exit_code == 0 and read_file("runs.txt") == whole
  })
}

test "a saved failure still counts if the record lacks its last line end" {
  with_tool(() => {
    write_failure_in_arabic()
    whole = read_file("runs.txt") else ""
    write_file("runs.txt", whole.trim_end())
    expect run_command(saved_report).exit_code == 1 and read_file("runs.txt") == whole.trim_end()

    Exec.register("farm", saying("passed"))
    stdout = """
      Runs
        1. passed: phone=a, lang=en
        2. failed: phone=a, lang=ar
        3. passed: phone=a, lang=ar

      Covered pairs
        phone=a, lang=en (run 1)
        phone=a, lang=ar (run 3)

      Failed runs with no likely cause
        2. phone=a, lang=ar (flaky: it has also passed)

      Build 4.2: 2 earlier runs counted, 0 set aside
      3 runs: 2 passed, 1 failed, 0 lost
      2 pairs: 2 covered, 0 failing, 0 untested, 0 forbidden

      """
    expect_report("run plan.json --farm farm --rest 0s --build 4.2", 1, stdout)
    expect_report("report plan.json --build 4.2", 1, stdout.replace("2 earlier", "3 earlier"))
    expect (read_file("runs.txt") else "").starts_with(whole)
  })
}

test "wherever a record is cut off, a run keeps each entry that has its checksum" {
  with_tool(() => {
    write_failure_in_arabic()
    whole = read_file("runs.txt") else ""
    Exec.register("farm", saying("passed"))
    for size in heading.size..=whole.size {
      cut = whole.first_bytes(size)
      write_file("runs.txt", cut)
      expect run_command(recorded_run.replace("4.2", "4.3")).exit_code == 0
      expect run_command(saved_report.replace("4.2", "4.3")).exit_code == 0
      kept = (read_file("runs.txt") else "").lines()
        .filter(line => not line.contains(`"4.3"`))
        .join("\n")
      expect kept == whole.lines().filter(line => cut.contains(line)).join("\n")
    }
  })
}

test "if saving fails, the runs stop, and the next run carries on from those that were saved" {
  stderr = """
    1. passed: phone=a, lang=en
    pairs: saving failed at run 2: runs.txt: the disk is full
    pairs: runs.txt: saving failed, so the runs were stopped

    """
  with_tool(() => {
    write_file("plan.json", `{"settings": {"phone": ["a", "b"], "lang": ["en", "ar", "fr"]}}`)
    Exec.register("farm", saying("passed", 60), ["phone=a"])
    Exec.register("farm", saying("passed", 600), ["phone=b"])
    process = start_command(recorded_run)
    expect process.wait_for_exit(90s) is none
    main_host().edit_disk(disk => disk.free_bytes = 20)
    expect process.wait_for_exit(40s) == 2 and process.stderr() == stderr
    expect process.stdout().contains("\n3 runs: 2 passed, 0 failed, 1 lost\n")

    main_host().edit_disk(disk => disk.free_bytes = 1_000_000)
    result = run_command(recorded_run)
    expect result.exit_code == 0
    expect result.stdout.contains("Build 4.2: 1 earlier run counted, 0 set aside\n6 runs: 6 passed")
  })
}

test "whatever fails, a run whose line was printed is saved, and the record still works" {
  with_tool(() => {
    write_file("plan.json", `{"settings": {"phone": ["a", "b"], "lang": ["en", "ar"]}}`)
    Exec.register("farm", saying("failed: crash"), ["phone=b", "lang=ar"])
    Exec.register("farm", saying("passed"))
    first = simulate(() => run_command(recorded_run))
    printed =
      first.stderr.lines().filter(line => not line.starts_with("pairs: ")).map(line => "{line}")

    second = run_command(recorded_run)
    expect second.exit_code == 1 and printed.all(line => run_lines(second.stdout).has(line))
    expect listed(second.stdout, "Likely causes of failure") == ["phone=b, lang=ar"]
    expect run_lines(run_command(saved_report).stdout) == run_lines(second.stdout)
  })
}

test "whatever fails, no saved run is dropped, with or without its line end" {
  ending = each("\n", "", "\u{0}")
  with_tool(() => {
    write_failure_in_arabic()
    whole = read_file("runs.txt") else ""
    write_file("runs.txt", "{whole.trim_end()}{ending}")
    Exec.register("farm", saying("passed"))
    _ = simulate(() => run_command(recorded_run))
    expect run_command(recorded_run).exit_code == 1
    expect (read_file("runs.txt") else "").starts_with(whole)
  })
}
