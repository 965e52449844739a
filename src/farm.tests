import exec { FakeExec, FakeStreams, Script, Scripts }

with Exec, Scripts = FakeExec.new(), Net = FakeStreams.new()

fn answer_to(take script: Script) -> Answer {
  Exec.register("farm", script)
  plan = Plan.parse(`{"settings": {"size": ["-2", "big"], "phone": ["Pixel 8"]}}`)
  with Farm = ProgramFarm { program: "farm", plan } {
    :ok(answer) = Farm.run([0, 0]) else panic("nothing interrupts the run")
    answer
  }
}

test "each choice is one argument, and the last line is the verdict" {
  script = Script { steps: [:stdout("failed\ninstalling\npas"), :sleep(1s), :stdout("sed\r\n\n")] }
  expect answer_to(script) == Answer { verdict: :passed }
  expect Exec.calls == [["farm", "phone=Pixel 8", "size=-2"]]
}

test "a pass that isn't the last word is no pass" {
  output = each("", "passed\ncrash\n", "passed 3 of 9\n", "not passed\n")
  expect answer_to(Script { steps: [:stdout(output)] })
    == Answer { verdict: :lost, note: "no verdict, and exit code 0" }
}

// Output is built from these, and arrives in a new chunk after each `pause`.
table Piece | text: Str {
  passed    | "passed"
  failed    | "failed"
  other     | "x"
  blank     | " "
  newline   | "\n"
  crlf      | "\r\n"
  pause     | ""
}

test "the verdict is the last line that isn't blank, however the output is split up" (
  pieces: List<Piece>,
) {
  var tail = List<u8>(), output = ""
  for chunk in pieces.split_where(piece => piece == :pause) {
    text = chunk.map(piece => piece.text).join("")
    keep_last_line(edit tail, text)
    output.add(text)
  }

  last_line = output.lines().last_where(line => not line.is_blank()) else ""
  expect tail.trim() == last_line.trim().bytes
}

test "a pass needs a clean exit" {
  expect answer_to(Script { code: 137, steps: [:stdout("passed\n")] })
    == Answer { verdict: :lost, note: "said passed, but had exit code 137" }
}

test "a failure counts with any exit code, and its note is made safe to print" {
  expect answer_to(Script { code: each(0, 1), steps: [:stdout("failed: no button: \u{1b}[2J\n")] })
    == Answer { verdict: :failed, note: "no button: \u{fffd}[2J" }
}

test "a program that can't be run leaves no phone to use" {
  expect answer_to(Script { runnable: false }).verdict == :gone
}
