// What the commands print. The summary comes last, where it stays on the screen.
import io
import ./breakdowns { Suspect }
import ./campaign { Campaign }
import ./causes { Cause, varied_settings }
import ./farm { Answer }
import ./history { Counts, History }
import ./ledger { Ledger, Outcome, Run, Tally }
import ./pairs { Pair, pairs_in }
import ./plan { Plan, phone_setting }
import ./retests { Names, Retests, finding }
import ./space { Choice, Combination, Space, choices_of }

// The report of `pairs plan`, from a rehearsal in which every run passed.
pub fn preview(plan: Plan, ledger: Ledger) -> Text {
  tally = ledger.tally(plan.space)
  var runs = List<Text>()
  for at, run in ledger.runs { runs.push("{at + 1}. {describe(plan, run.combination)}") }

  section("Runs", runs)
    + section("Forbidden pairs", tally.forbidden.map(pair => forbidden_line(plan, pair)))
    + "{counted(tally.total(), "pair")}: {tally.forbidden.size} forbidden, "
    + "{tally.covered.size} to cover in {counted(runs.size, "run")}\n"
}

// The report of `pairs run` and `pairs report`. It has `saved` if there's a record.
pub fn results(plan: Plan, campaign: Campaign, tally: Tally, saved: History? = none) -> Text {
  runs = campaign.ledger.runs
  passed_in = first_runs(runs, :passed)
  failed_in = first_runs(runs, :failed)
  lost_in = first_runs(runs, :lost)
  reachable = campaign.reachable
  untested = tally.untested.map(pair => untested_line(plan, pair, reachable, lost_in.get(pair)))
  likely = campaign.diagnosis.causes
  broken = campaign.diagnosis.breakdowns()
  section("Runs", List.filled_by(runs.size, at => run_line(plan, at + 1, runs[at])))
    + section("Covered pairs", tally.covered.map(pair => tested_line(plan, pair, passed_in)))
    + section("Forbidden pairs", tally.forbidden.map(pair => forbidden_line(plan, pair)))
    + section("Untested pairs", untested)
    + section("Failing pairs", tally.failing.map(pair => tested_line(plan, pair, failed_in)))
    + section("Phones that have gone", gone_lines(plan, campaign))
    + section("Likely causes of failure", likely.map(cause => cause_line(plan, runs, cause)))
    + section(
      "Failed runs with no likely cause",
      unexplained_lines(plan, campaign.ledger, likely, broken),
    )
    + section("Possible breakdowns", broken.map(each => breakdown_line(plan, each)))
    + section("Possible outage", outage_lines(campaign))
    + (saved?.retests.map(retests => retest_section(plan, runs, retests)) else "")
    + (saved.map(history => build_line(history.counts)) else "")
    + summary(campaign.ledger, tally)
}

// For each pair, the number of the first run with this outcome that contained it.
fn first_runs(runs: [Run], outcome: Outcome) -> Map<Pair, Int> {
  var numbers = Map<Pair, Int>()
  for at, run in reverse runs {
    if run.outcome != outcome { continue }
    for pair in pairs_in(run.combination) { numbers[pair] = at + 1 }
  }

  numbers
}

fn tested_line(plan: Plan, pair: Pair, run_numbers: Map<Pair, Int>) -> Text {
  number = run_numbers.get(pair) else panic("a covered or failing pair was in such a run")
  "{describe_pair(plan, pair)} (run {number})"
}

fn untested_line(plan: Plan, pair: Pair, reachable: Space, lost_in: Int?) -> Text {
  reason = if pair.example(reachable) is none {
    "unreachable: no phone that can run it is left"
  } else {
    "stopped early"
  }

  loss = if lost_in is some(number) { "; lost in run {number}" } else { "" }
  "{describe_pair(plan, pair)} ({reason}{loss})"
}

fn gone_lines(plan: Plan, campaign: Campaign) -> List<Text> {
  var lines = List<Text>()
  for at, phone in campaign.phones {
    if phone is :gone(reason) { lines.push("{plan.phones()[at]}: {reason}") }
  }

  lines
}

// Why a phone was given up after the run with this number and answer. `lost` has the runs that it
// has lost in a row.
pub fn gone_reason(plan: Plan, number: Int, answer: Answer, lost: [Combination]) -> Text {
  if answer.verdict != :gone { return losses_reason(plan, lost) }
  reason = if answer.note.is_empty() { "the farm says so" } else { answer.note }
  "{reason} (run {number})"
}

// What the lost runs shared may be what hangs the app.
pub fn losses_reason(plan: Plan, lost: [Combination]) -> Text {
  shared = shared_choices(plan.space, lost).map(choice => plan.label(choice))
  hint = if shared.is_empty() { "" } else { ", all with {shared.join(", ")}" }
  "it lost {counted(lost.size, "run")} in a row{hint}"
}

// Leaves out the phone and any setting with one choice. A single run has none to point to.
fn shared_choices(space: Space, runs: [Combination]) -> List<Choice> {
  claim every choice in result {
    every run in runs { run.get(choice.setting) == choice.index }
  }

  [first, _, ..] = runs else return []
  choices_of(first).filter(choice => {
    choice.setting != phone_setting
      and space.sizes[choice.setting] > 1
      and runs.all(run => choice.is_in(run))
  })
}

fn cause_line(plan: Plan, runs: [Run], cause: Cause) -> Text {
  claim if not cause.choices.is_empty() and cause.is_in_doubt(runs) {
    result.ends_with("; may have been an outage)")
  }

  if cause.choices.is_empty() { return "no choice in particular, since no run has passed" }

  choices = cause.choices.sorted_by(choice => choice.setting).map(choice => plan.label(choice))
  var numbers = List<Text>()
  for at, run in runs {
    if cause.failed_in(run) { numbers.push("{at + 1}") }
  }

  evidence = "failed in {if numbers.size == 1 { "run" } else { "runs" }} {numbers.join(", ")}"
  caveats = caveat("couldn't vary alone", unvaried_names(plan, runs, cause))
    + caveat("still failed without", ineffective_labels(plan, runs, cause))
    + if cause.may_be_outage(runs) { "; may have been an outage" } else { "" }
  "{choices.join(", ")} ({evidence}{caveats})"
}

fn caveat(title: Str, names: [Text]) -> Text {
  if names.is_empty() { "" } else { "; {title}: {names.join(", ")}" }
}

// The settings that no probe could blame or clear, which makes the cause less certain.
fn unvaried_names(plan: Plan, runs: [Run], cause: Cause) -> List<Text> {
  varied = varied_settings(runs, cause.example)
  var names = List<Text>()
  for at, setting in plan.settings {
    if setting.choices.size > 1 and not varied.has(at) { names.push(setting.name) }
  }

  names
}

// The choices that are only in the cause to keep it clear of the passing runs, since changing them
// made no difference. That's a sign that the app or the farm changed during the campaign.
fn ineffective_labels(plan: Plan, runs: [Run], cause: Cause) -> List<Text> {
  varied = varied_settings(runs, cause.example)
  blamed = varied_settings(runs.filter(run => run.outcome == :passed), cause.example)
  ineffective =
    cause.choices.filter(choice => varied.has(choice.setting) and not blamed.has(choice.setting))
  ineffective.sorted_by(choice => choice.setting).map(choice => plan.label(choice))
}

fn unexplained_lines(plan: Plan, ledger: Ledger, likely: [Cause], broken: [Suspect]) -> List<Text> {
  var lines = List<Text>()
  for at, run in ledger.runs {
    if run.outcome != :failed or likely.any(cause => cause.is_in(run.combination)) { continue }
    is_flaky = ledger.times_passed(run.combination) > 0
    reason = if broken.any(each => at > each.last_pass and each.choice.is_in(run.combination)) {
      "possible breakdown"
    } else if is_flaky {
      "flaky: it has also passed"
    } else {
      "not looked into"
    }

    lines.push("{at + 1}. {describe(plan, run.combination)} ({reason})")
  }

  lines
}

fn breakdown_line(plan: Plan, broken: Suspect) -> Text {
  "{plan.label(broken.choice)} may have broken down "
    + "(no run with it has passed since run {broken.last_pass + 1})"
}

fn outage_lines(campaign: Campaign) -> List<Text> {
  if not campaign.diagnosis.is_outage() { return [] }

  // A changed plan can set every pass aside. The cause's line then says that none has passed.
  last_pass = campaign.ledger.runs.find_last_where(run => run.outcome == :passed) else return []
  number = last_pass + 1
  ["No run has passed since run {number}, so later failures may not be due to their choices."]
}

fn retest_section(plan: Plan, runs: [Run], retests: Retests) -> Text {
  lines = retests.failed.map(names => retest_line(plan, runs, names))
  section("Retests of build {retests.build}", lines)
}

fn retest_line(plan: Plan, runs: [Run], names: Names) -> Text {
  settings = names.keys().sorted_by(name => plan.setting_named(name) else plan.settings.size)
  remark = match finding(plan, runs, names) {
    :passed(number) => "passed in run {number}"
    :failed(number) => "failed in run {number}"
    :not_retested => "not retested"
  }

  "{settings.map(name => "{name}={names[name]}").join(", ")} ({remark})"
}

fn build_line(counts: Counts) -> Text {
  failed = if counts.failed_aside == 0 { "" } else { " ({counts.failed_aside} failed)" }
  "Build {counts.build}: {counted(counts.counted, "earlier run")} counted, "
    + "{counts.set_aside} set aside{failed}\n"
}

fn summary(ledger: Ledger, tally: Tally) -> Text {
  outcomes = Outcome.all.map(outcome => "{ledger.count(outcome)} {outcome.name}")
  "{counted(ledger.runs.size, "run")}: {outcomes.join(", ")}\n"
    + "{counted(tally.total(), "pair")}: {tally.covered.size} covered, {tally.failing.size} failing, "
    + "{tally.untested.size} untested, {tally.forbidden.size} forbidden\n"
}

pub fn print_progress(plan: Plan, number: Int, combination: [Size], answer: Answer) {
  run = Run { combination, outcome: answer.verdict.outcome, note: answer.note }
  io.print_error(run_line(plan, number, run))
}

fn run_line(plan: Plan, number: Int, run: Run) -> Text {
  note = if run.note.is_empty() { "" } else { " ({run.note})" }
  "{number}. {run.outcome.name}: {describe(plan, run.combination)}{note}"
}

fn counted(count: Int, noun: Str) -> Text {
  if count == 1 { "1 {noun}" } else { "{count} {noun}s" }
}

fn section(title: Str, lines: [Text]) -> Text {
  if lines.is_empty() { "" } else { "{title}\n  {lines.join("\n  ")}\n\n" }
}

fn describe(plan: Plan, combination: [Size]) -> Text { plan.labels(combination).join(", ") }

fn describe_pair(plan: Plan, pair: Pair) -> Text {
  "{plan.label(pair.first)}, {plan.label(pair.second)}"
}

fn forbidden_line(plan: Plan, pair: Pair) -> Text {
  draft = plan.space.draft_of([pair.first, pair.second])
  reason = match plan.space.rules.find_where(rule => rule.forbids_draft(draft)) {
    some(at) => "restriction {at + 1}"
    none => "no allowed combination has both"
  }

  "{describe_pair(plan, pair)} ({reason})"
}
