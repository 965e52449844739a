// The device farm, and the provider that reaches it through a program of the team's own.
import exec
import printf
import system
import ./ledger { Outcome }
import ./plan { Plan }

// `gone` means that the run is lost, and that the phone won't be back.
pub table Verdict | outcome: Outcome {
  passed          | :passed
  failed          | :failed
  lost            | :lost
  gone            | :lost
}

pub data Answer { verdict: Verdict, note: Text = "" }

pub port Farm {
  // Runs the app with these choices, on the phone that they name.
  run(combination: [Size]) within forever -> Answer
}

pub data ProgramFarm { program: Setting, plan: Plan }

pub ProgramFarm is Farm {
  fn run(self, combination: [Size]) -> Farm.run {
    // The program is given this run's choices by name, and no restriction matches them.
    claim before exec.run_streaming(started) {
      last command_line(_, arguments) returned built
        and identical(built, started)
        and @plan.spells(arguments, combination)
        and not @plan.forbids_arguments(arguments)
    }

    claim exec.run_streaming.calls.size <= 1

    // A program that was stopped, or left its output open, neither passes nor fails the app.
    claim if result is :ok(answer) and answer.verdict is :passed | :failed {
      exec.run_streaming returned _ and read_answer returned answer
    }

    claim before read_answer(_, code) {
      any exec.run_streaming returned ended { ended.code() == code }
    }

    command = command_line(@program, @plan.arguments(combination))
    var tail = List<u8>()
    ended = exec.run_streaming(
      command,
      exec.Start { error: :inherit },
      // What's left of a run could otherwise still be using the phone when the next one starts.
      stop: exec.StopOptions { read_after: 1s, kill_group_after_exit: true },
      on_output: chunk => keep_last_line(edit tail, chunk),
    ) catch e {
      return match e.reason {
        :canceled => :canceled
        :timed_out => :timed_out
        :not_runnable | :file(:missing | :denied) =>
          :ok(Answer { verdict: :gone, note: "can't start {e}" })
        else => :ok(Answer { verdict: :lost, note: "{e}" })
      }
    }

    :ok(read_answer(tail, ended.code()))
  }
}

// A proof can't see inside a Command, so the claims above stop at this function's arguments.
fn command_line(program: Setting, arguments: List<Text>) -> Command {
  "{program} {exec.any_argument(arguments)}"
}

// Adds a chunk of output, and drops what comes before the last line that isn't blank.
fn keep_last_line(edit tail: List<u8>, chunk: [u8]) {
  tail.extend(chunk)
  if tail.trim_end().find_last('\n') is some(at) { tail.remove_range(0, at + 1) }
}

// Whether the line is the word alone, or the word with a colon and a note.
spec fn says(line: [u8], word: [u8]) -> Bool {
  text = line.trim().utf8_lossy().bytes
  text == word or text.starts_with(word + [':'])
}

// An exit code alone is never a verdict, since a script that breaks has one too.
fn read_answer(last_line: [u8], exit_code: Int) -> Answer {
  // A program that didn't finish cleanly never counts as a pass.
  claim if result.verdict == :passed { exit_code == 0 }
  claim (result.verdict == :passed) == (says(last_line, "passed") and exit_code == 0)
  claim (result.verdict == :failed) == says(last_line, "failed")
  claim (result.verdict == :gone) == says(last_line, "gone")

  text = last_line.trim().utf8_lossy()
  (word, note) = text.cut(':')
  verdict = Verdict.from_name(word)
    else return Answer { verdict: :lost, note: "no verdict, and exit code {exit_code}" }
  if verdict == :passed and exit_code != 0 {
    return Answer { verdict: :lost, note: "said passed, but had exit code {exit_code}" }
  }

  Answer { verdict, note: printf.replace_control_chars((note else "").trim()) }
}
