// Compares whole commands with the model, on generated plans and farms.
import json
import random
import server/scenarios { CommandResult, run_command, write_file }
import ../ledger { Outcome }
import ../main { with_tool }
import ../model {
  Conduct, TeamPlan, Words, check_doubts, check_retests, draw_farm, lasting_part, listed, pairs_of,
  phones_given_up, retest_line, run_lines,
}
import ./helpers { recorded_run, saved_report, write_record }

with scenarios

test "the report and the exit code follow from what the farm's program was given and said" (
  seed: u32,
) {
  var rng = random.new(seed), trial = Trial.draw(edit rng)
  trial.max_losses = 1 + rng.below(4)
  with_tool(() => {
    trial.set_up()
    result = run_command("run plan.json --farm farm --max-losses {trial.max_losses}")
    if trial.plan.allowed().is_empty() {
      expect result.exit_code == 2 and trial.sent().is_empty()
    } else {
      trial.check_report(result)
    }
  })
}

test "a record gives the report of a generated campaign, and carries it on by the same rules" (
  seed: u32,
) {
  var rng = random.new(seed), trial = Trial.draw(edit rng)
  if trial.plan.allowed().is_empty() { return }
  with_tool(() => {
    trial.set_up()
    for _ in 0..2 { _ = trial.check_recorded_run() }
  })
}

test "on a generated farm, each failure of a generated build is retested in turn, and has its line" (
  seed: u32,
) {
  var rng = random.new(seed), trial = Trial.draw(edit rng)
  if trial.plan.allowed().is_empty() { return }

  // The earlier build had no restrictions, and was flaky.
  all = trial.plan.combinations()
  old_runs =
    List.filled_by(1 + rng.below(12), _ => (all[rng.below(all.size)], Outcome.all[rng.below(3)]))
  failures = Set.of(old_runs.filter(run => run.1 == :failed).map(run => run.0)).keys()
  trial.retests = failures.filter(words => trial.plan.allowed().has(words))
  with_tool(() => {
    trial.set_up()
    write_record(old_runs.map(((words, outcome)) => ("4.1", outcome, words.join(", "))))
    for _ in 0..2 {
      report = trial.check_recorded_run("--retest 4.1")
      lines = failures.map(words => retest_line(words, run_lines(report)))
      section = report.cut_text("Retests of build 4.1\n").1?.cut_text("\n\nBuild 4.2: ").0
      expect section == if lines.is_empty() { none } else { lines.join("\n") }
    }
  })
}

// A generated plan and farm, and what the model has to know of the commands that are run on them.
type Trial {
  plan: TeamPlan,
  farm: Map<Words, Conduct>,
  max_losses: Int = 3,
  retests: List<Words> = [],
  // Whether a recorded run has ended with all its phones.
  has_finished: Bool = false,
}

fn Trial.draw(edit rng: random.Rng) -> Trial {
  plan = TeamPlan.draw(edit rng)
  Trial { plan, farm: draw_farm(edit rng, plan.combinations()) }
}

fn Trial.set_up(self) {
  write_file("plan.json", json.encode(@plan))
  for words, conduct in @farm { Exec.register("farm", conduct.script(), words) }
}

// All that the farm's program has been given, which has to be allowed.
fn Trial.sent(self) -> List<Words> {
  sent: List<Words> = Exec.calls.map(call => copy call[1..])
  expect sent.all(words => @plan.allowed().has(words))
  sent
}

fn Trial.given_up_since(self, earlier: Size) -> Map<Text, Text> {
  phones_given_up(@plan, @farm, @sent()[earlier..], @max_losses)
}

// Checks `pairs run` with a record, and that `pairs report` agrees with it. Returns its report.
fn Trial.check_recorded_run(edit self, options: Str = "") -> Text {
  earlier = Exec.calls.size
  result = run_command("{recorded_run} {options}")
  expect not @has_finished or Exec.calls.size == earlier
  @has_finished = not result.stdout.contains("Phones that have gone")
  @check_report(result, earlier)
  check_retests(@retests, @farm, @sent(), @given_up_since(earlier))

  saved = run_command("{saved_report} {options}")
  expect saved.exit_code == result.exit_code
  expect lasting_part(saved.stdout) == lasting_part(result.stdout)
  expect not saved.stdout.contains("unreachable") and not saved.stdout.contains("have gone")
  result.stdout
}

// `earlier` is how many runs had been sent before the command that gave this result.
fn Trial.check_report(self, result: CommandResult, earlier: Size = 0) {
  sent = @sent()
  passes = sent.filter(words => @farm[words] == :passes)
  failures = sent.filter(words => @farm[words] == :breaks)
  all = pairs_of(@plan.combinations())
  covered = pairs_of(passes)
  failing = pairs_of(failures).difference(covered)
  untested = pairs_of(@plan.allowed()).difference(covered).difference(failing)
  forbidden = all.difference(pairs_of(@plan.allowed()))

  report = result.stdout
  expect listed(report, "Covered pairs").sorted() == covered.keys().sorted()
  expect listed(report, "Failing pairs").sorted() == failing.keys().sorted()
  expect listed(report, "Untested pairs").sorted() == untested.keys().sorted()
  expect listed(report, "Forbidden pairs").sorted() == forbidden.keys().sorted()
  lost = sent.size - passes.size - failures.size
  expect report.contains(": {passes.size} passed, {failures.size} failed, {lost} lost\n")
  expect report.ends_with(
    ": {covered.size} covered, {failing.size} failing, "
      + "{untested.size} untested, {forbidden.size} forbidden\n"
  )
  expect report.lines().last()?.cut(' ').0 == "{all.size}"
  is_done = untested.is_empty() and @retests.all(words => passes.has(words))
  expect result.exit_code == if not failures.is_empty() { 1 } else if is_done { 0 } else { 3 }

  // A pair is left untested only if every phone that could run it has been given up.
  given_up = @given_up_since(earlier)
  expect listed(report, "Phones that have gone").sorted() == given_up.values().sorted()
  expect not untested.has_any(pairs_of(@plan.allowed().filter(words => not given_up.has(words[0]))))

  // These faults last, however many there are.
  expect not report.contains("Possible breakdowns")

  // A cause is only left in doubt if a phone has been given up, since no probe here is lost.
  expect check_doubts(report, run_lines(report)) == 0 or not given_up.is_empty()

  // Each cause was in a run that failed and in none that passed.
  causes = listed(report, "Likely causes of failure")
  if passes.is_empty() { return }
  expect causes.all(cause => failures.any(words => has_cause(words, cause)))
  expect not causes.any(cause => passes.any(words => has_cause(words, cause)))

  // A failure with no cause is still listed, and can only be a probe.
  unexplained = failures.filter(words => not causes.any(cause => has_cause(words, cause)))
  expect listed(report, "Failed runs with no likely cause").size == unexplained.size
  expect unexplained.all(
    probe => failures.any(words => words.count(word => not probe.has(word)) == 1)
  )
}

fn has_cause(words: Words, cause: Str) -> Bool {
  cause.split_text(", ").all(word => words.has(word))
}
