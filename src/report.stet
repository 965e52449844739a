// What the commands print. The summary comes last, where it stays on the screen.
import io
import ./farm { Answer }
import ./ledger { Ledger, Run }
import ./pairs { Pair }
import ./plan { Plan }

// The report of `pairs plan`, from a rehearsal in which every run passed.
pub fn preview(plan: Plan, ledger: Ledger) -> Text {
  tally = ledger.tally(plan.space)
  var runs = List<Text>()
  for at, run in ledger.runs { runs.push("{at + 1}. {describe(plan, run.combination)}") }

  total = tally.covered.size + tally.forbidden.size
  section("Runs", runs)
    + section("Forbidden pairs", tally.forbidden.map(pair => forbidden_line(plan, pair)))
    + "{counted(total, "pair")}: {tally.forbidden.size} forbidden, "
    + "{tally.covered.size} to cover in {counted(runs.size, "run")}\n"
}

pub fn print_progress(plan: Plan, number: Int, combination: [Size], answer: Answer) {
  run = Run { combination, outcome: answer.verdict.outcome, note: answer.note }
  io.print_error(run_line(plan, number, run))
}

fn run_line(plan: Plan, number: Int, run: Run) -> Text {
  note = if run.note.is_empty() { "" } else { " ({run.note})" }
  "{number}. {run.outcome.name}: {describe(plan, run.combination)}{note}"
}

pub fn counted(count: Int, noun: Str) -> Text {
  if count == 1 { "1 {noun}" } else { "{count} {noun}s" }
}

fn section(title: Str, lines: [Text]) -> Text {
  if lines.is_empty() { "" } else { "{title}\n  {lines.join("\n  ")}\n\n" }
}

fn describe(plan: Plan, combination: [Size]) -> Text { plan.labels(combination).join(", ") }

fn describe_pair(plan: Plan, pair: Pair) -> Text {
  "{plan.label(pair.first)}, {plan.label(pair.second)}"
}

fn forbidden_line(plan: Plan, pair: Pair) -> Text {
  draft = plan.space.draft_of([pair.first, pair.second])
  reason = match plan.space.rules.find_where(rule => rule.forbids_draft(draft)) {
    some(at) => "restriction {at + 1}"
    none => "no allowed combination has both"
  }

  "{describe_pair(plan, pair)} ({reason})"
}
