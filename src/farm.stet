// The device farm, and the provider that reaches it through a program of the team's own.
import children { Children }
import exec
import printf
import system
import tasks
import ./ledger { Outcome }
import ./plan { Plan }

// `gone` means that the run is lost, and that the phone won't be back.
pub table Verdict | outcome: Outcome {
  passed          | :passed
  failed          | :failed
  lost            | :lost
  gone            | :lost
}

pub data Answer { verdict: Verdict, note: Text = "" }

pub port Farm {
  // Runs the app with these choices, on the phone that they name.
  run(combination: [Size]) within forever -> Answer
}

pub data ProgramFarm { program: Setting, plan: Plan }

pub ProgramFarm is Farm {
  fn run(self, combination: [Size]) -> Farm.run {
    // The program is given this run's choices by name, and no restriction matches them.
    claim before exec.start(started, _) {
      last command_line(_, arguments) returned built
        and identical(built, started)
        and @plan.spells(arguments, combination)
        and not @plan.forbids_arguments(arguments)
    }

    claim exec.start.calls.size <= 1

    // A failure is never dropped or made up, and a run that was stopped or left open never passes.
    claim last run_to_end returned ending
      and (result is :ok(Answer { verdict: :failed, .. })) == ending.is_failure()
      and (result is :ok(Answer { verdict: :passed, .. })) == ending.is_pass()

    ending = run_to_end(command_line(@program, @plan.arguments(combination)))
    if read_answer(ending) is some(answer) { return :ok(answer) }
    if tasks.is_canceled() { return :canceled }

    reason = cause_of(ending.run.status)
    e = exec.RunError { path: "{@program}", reason, result: ending.run }
    match reason {
      :not_runnable | :file(:missing | :denied) =>
        :ok(Answer { verdict: :gone, note: "can't start {e}" })
      else => :ok(Answer { verdict: :lost, note: "{e}" })
    }
  }
}

// Why a run has no answer. A program that ended by itself has one unless it left its output open.
table cause_of(status: exec.ExitStatus) -> exec.FailureCause {
  :exited(0) or :too_large => :output_incomplete
  :exited(code)            => :exited(code)
  :killed(signal)          => :killed(signal)
  :not_runnable            => :not_runnable
  :failed(error)           => :file(error)
  :needs_terminal          => :needs_terminal
  :timed_out               => :timed_out
  :canceled                => :canceled
}

// A proof can't see inside a Command, so the claims above stop at this function's arguments.
fn command_line(program: Setting, arguments: List<Text>) -> Command {
  "{program} {exec.any_argument(arguments)}"
}

data Ending { run: exec.RunResult, last_line: List<u8> }

// Stops the program if the task is canceled. Unlike `exec.run_streaming`, Children still gives the
// program's own status then, if it had already ended and only what it left behind was stopped.
fn run_to_end(command: Command) -> Ending {
  claim last Children<Int>.next returned some(:exited(_, run)) and identical(run, result.run)

  var running = Children<Int>.new(max_queued_bytes: 0), tail = List<u8>(), is_stopping = false
  _ = running.add(
    0,
    exec.start(command, exec.Start { output: :pipe, error: :inherit, group: :new_group }),
    // What's left of a run could otherwise still be using the phone when the next one starts.
    stop: exec.StopOptions { grace: 1s, read_after: 1s, kill_group_after_exit: true },
  )

  loop {
    if is_stopping { tasks.uncanceled(forever, () => running.wait()) } else { running.wait() }
    while running.next() is some(event) {
      if event is :output(_, chunk) { keep_last_line(edit tail, chunk) }
      if event is :exited(_, run) { return Ending { run, last_line: tail } }
    }

    if tasks.is_canceled() and not is_stopping {
      running.stop(0)
      is_stopping = true
    }
  }
}

// Adds a chunk of output, and drops what comes before the last line that isn't blank.
fn keep_last_line(edit tail: List<u8>, chunk: [u8]) {
  tail.extend(chunk)
  if tail.trim_end().find_last('\n') is some(at) { tail.remove_range(0, at + 1) }
}

// Whether the line is the word alone, or the word with a colon and a note.
spec fn says(line: [u8], word: [u8]) -> Bool {
  text = line.trim().utf8_lossy().bytes
  text == word or text.starts_with(word + [':'])
}

// A program that was stopped has another status, however it then exited.
spec fn Ending.ended_by_itself(self) -> Bool { @run.status is :exited(_) | :killed(_) }

spec fn Ending.is_failure(self) -> Bool { says(@last_line, "failed") and @ended_by_itself() }

spec fn Ending.is_pass(self) -> Bool {
  says(@last_line, "passed") and @run.status is :exited(0) and @run.complete
}

// An exit code alone is never a verdict, since a script that breaks has one too. Returns none if
// the program didn't end by itself, or left its output open with a pass or no verdict.
fn read_answer(ending: Ending) -> Answer? {
  claim (result?.verdict == :passed) == ending.is_pass()
  claim (result?.verdict == :failed) == ending.is_failure()
  claim (result?.verdict == :gone) == (says(ending.last_line, "gone") and ending.ended_by_itself())

  if ending.run.status is not (:exited(_) | :killed(_)) { return none }
  text = ending.last_line.trim().utf8_lossy()
  (word, note) = text.cut(':')
  said = Verdict.from_name(word)
  if not ending.run.complete and said is none | some(:passed) { return none }

  exit_code = ending.run.code()
  verdict = said
    else return Answer { verdict: :lost, note: "no verdict, and exit code {exit_code}" }
  if verdict == :passed and ending.run.status is not :exited(0) {
    return Answer { verdict: :lost, note: "said passed, but had exit code {exit_code}" }
  }

  Answer { verdict, note: printf.replace_control_chars((note else "").trim()) }
}
