// What the commands print. The summary comes last, where it stays on the screen.
import io
import ./campaign { Campaign }
import ./farm { Answer }
import ./ledger { Ledger, Outcome, Run, Tally }
import ./pairs { Pair, pairs_in }
import ./plan { Plan }
import ./space { Space }

// The report of `pairs plan`, from a rehearsal in which every run passed.
pub fn preview(plan: Plan, ledger: Ledger) -> Text {
  tally = ledger.tally(plan.space)
  var runs = List<Text>()
  for at, run in ledger.runs { runs.push("{at + 1}. {describe(plan, run.combination)}") }

  section("Runs", runs)
    + section("Forbidden pairs", tally.forbidden.map(pair => forbidden_line(plan, pair)))
    + "{counted(tally.total(), "pair")}: {tally.forbidden.size} forbidden, "
    + "{tally.covered.size} to cover in {counted(runs.size, "run")}\n"
}

// The report of `pairs run`.
pub fn results(plan: Plan, campaign: Campaign, tally: Tally) -> Text {
  runs = campaign.ledger.runs
  passed_in = first_runs(runs, :passed)
  failed_in = first_runs(runs, :failed)
  lost_in = first_runs(runs, :lost)
  reachable = campaign.reachable()
  untested = tally.untested.map(pair => untested_line(plan, pair, reachable, lost_in.get(pair)))
  section("Runs", List.filled_by(runs.size, at => run_line(plan, at + 1, runs[at])))
    + section("Covered pairs", tally.covered.map(pair => tested_line(plan, pair, passed_in)))
    + section("Forbidden pairs", tally.forbidden.map(pair => forbidden_line(plan, pair)))
    + section("Untested pairs", untested)
    + section("Failing pairs", tally.failing.map(pair => tested_line(plan, pair, failed_in)))
    + section("Phones that have gone", gone_lines(plan, campaign))
    + summary(campaign.ledger, tally)
}

// For each pair, the number of the first run with this outcome that contained it.
fn first_runs(runs: [Run], outcome: Outcome) -> Map<Pair, Int> {
  var numbers = Map<Pair, Int>()
  for at, run in reverse runs {
    if run.outcome != outcome { continue }
    for pair in pairs_in(run.combination) { numbers[pair] = at + 1 }
  }

  numbers
}

fn tested_line(plan: Plan, pair: Pair, run_numbers: Map<Pair, Int>) -> Text {
  number = run_numbers.get(pair) else panic("a covered or failing pair was in such a run")
  "{describe_pair(plan, pair)} (run {number})"
}

fn untested_line(plan: Plan, pair: Pair, reachable: Space, lost_in: Int?) -> Text {
  reason = if pair.example(reachable) is none {
    "unreachable: no phone that can run it is left"
  } else {
    "stopped early"
  }

  loss = if lost_in is some(number) { "; lost in run {number}" } else { "" }
  "{describe_pair(plan, pair)} ({reason}{loss})"
}

fn gone_lines(plan: Plan, campaign: Campaign) -> List<Text> {
  var lines = List<Text>()
  for at, phone in campaign.phones {
    if phone is :gone(reason) { lines.push("{plan.phones()[at]}: {reason}") }
  }

  lines
}

fn summary(ledger: Ledger, tally: Tally) -> Text {
  outcomes = Outcome.all.map(outcome => "{ledger.count(outcome)} {outcome.name}")
  "{counted(ledger.runs.size, "run")}: {outcomes.join(", ")}\n"
    + "{counted(tally.total(), "pair")}: {tally.covered.size} covered, {tally.failing.size} failing, "
    + "{tally.untested.size} untested, {tally.forbidden.size} forbidden\n"
}

pub fn print_progress(plan: Plan, number: Int, combination: [Size], answer: Answer) {
  run = Run { combination, outcome: answer.verdict.outcome, note: answer.note }
  io.print_error(run_line(plan, number, run))
}

fn run_line(plan: Plan, number: Int, run: Run) -> Text {
  note = if run.note.is_empty() { "" } else { " ({run.note})" }
  "{number}. {run.outcome.name}: {describe(plan, run.combination)}{note}"
}

pub fn counted(count: Int, noun: Str) -> Text {
  if count == 1 { "1 {noun}" } else { "{count} {noun}s" }
}

fn section(title: Str, lines: [Text]) -> Text {
  if lines.is_empty() { "" } else { "{title}\n  {lines.join("\n  ")}\n\n" }
}

fn describe(plan: Plan, combination: [Size]) -> Text { plan.labels(combination).join(", ") }

fn describe_pair(plan: Plan, pair: Pair) -> Text {
  "{plan.label(pair.first)}, {plan.label(pair.second)}"
}

fn forbidden_line(plan: Plan, pair: Pair) -> Text {
  draft = plan.space.draft_of([pair.first, pair.second])
  reason = match plan.space.rules.find_where(rule => rule.forbids_draft(draft)) {
    some(at) => "restriction {at + 1}"
    none => "no allowed combination has both"
  }

  "{describe_pair(plan, pair)} ({reason})"
}
