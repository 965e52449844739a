import json
import random
import ./entries { Entry }
import ./games { Game }
import ./history { Recalled, recall }
import ./model { listed }
import ./space { Choice, Combination }

const plan_source = `
  {
    "settings": {"phone": ["a", "b"], "size": ["small", "big"], "sign_in": ["pin", "face"]},
    "forbidden": [{"phone": ["a"], "sign_in": ["face"]}]
  }
  `

const wider_source = `
  {"settings": {"phone": ["a", "b", "c"], "x": ["1", "2", "3"], "y": ["1", "2", "3"], "z": ["1", "2"]}}
  `

// The campaign after the phones have taken this many turns each.
fn play(plan: Plan, turns: Int, outcome_of: fn(Combination) -> Outcome) -> Campaign {
  var game = Game { campaign: Campaign.new(plan.space) }
  game.take_turns(run => outcome_of(run), most_turns: turns)
  game.campaign
}

fn report_after(turns: Int, outcome_of: fn(Combination) -> Outcome) -> Text {
  plan = Plan.parse(plan_source)
  campaign = play(plan, turns, outcome_of)
  results(plan, campaign, campaign.ledger.tally(plan.space))
}

test "a cause is shown with its runs, and with what couldn't be varied" {
  report = report_after(50, run => if run[1] == 1 and run[2] == 1 { :failed } else { :passed })
  expect report.cut_text("Failing pairs\n").1 == """
      size=big, sign_in=face (run 2)

    Likely causes of failure
      size=big, sign_in=face (failed in runs 2, 4, 7; couldn't vary alone: phone)

    7 runs: 4 passed, 3 failed, 0 lost
    12 pairs: 10 covered, 1 failing, 0 untested, 1 forbidden

    """
}

test "a choice that the probes didn't point to isn't blamed without a warning" {
  // The app's server goes down after the first run.
  plan = Plan.parse(wider_source)
  var is_first = true
  done = play(plan, 50, _ => if replace(edit is_first, false) { :passed } else { :failed })
  report = results(plan, done, done.ledger.tally(plan.space))
  line = report.lines().first_where(each => each.starts_with("  y=2 (failed in runs")) else ""
  expect line.ends_with("; still failed without: y=2)")
}

test "a choice is blamed with no warning only if changing it alone turned a failure into a pass" (
  seed: u32,
) {
  // Some runs fail by chance, and from some time on, so do all that have one choice.
  plan = Plan.parse(wider_source)
  var rng = random.new(seed), sound_runs = rng.below(8)
  broken = Choice { setting: rng.below(4), index: rng.below(2) }
  odds = rng.below(6)
  done = play(plan, 100, run => {
    sound_runs -= 1
    if (sound_runs < 0 and broken.is_in(run)) or rng.below(10) < odds { :failed } else { :passed }
  })

  runs = done.ledger.runs
  passes = runs.filter(run => run.outcome == :passed).map(run => plan.labels(run.combination))
  for cause in done.diagnosis.causes {
    failure = plan.labels(cause.example)
    remarks = cause_line(plan, runs, cause).cut('(').1 else ""
    for word in cause.choices.map(choice => plan.label(choice)) {
      expect warns_of(remarks, word)
        or passes.any(pass => failure.filter(each => not pass.has(each)) == [word])
    }
  }
}

fn warns_of(remarks: Str, word: Str) -> Bool {
  remarks.trim_suffix(")").split_text("; ").any(remark => match remark.cut_text(": ") {
    ("couldn't vary alone", some(names)) => names.split_text(", ").has(word.cut('=').0)
    ("still failed without", some(words)) => words.split_text(", ").has(word)
    else => false
  })
}

test "an outage is reported with the last run that passed" {
  settings = ["phone", "v", "w", "x", "y", "z"].map(name => `"` + name + `": ["1", "2", "3"]`)
  plan = Plan.parse(`{"settings": {` + settings.join(", ") + "}}")
  var runs = 0
  done = play(plan, 100, _ => {
    runs += 1
    if runs <= 5 { :passed } else { :failed }
  })

  expect results(plan, done, done.ledger.tally(plan.space)).contains(
    "Possible outage\n  No run has passed since run 5, so later failures may not be due to their choices.\n"
  )
}

test "a flaky run is still reported, though its pairs are covered" {
  var is_first = true
  report = report_after(50, _ => if replace(edit is_first, false) { :failed } else { :passed })
  expect report.contains("1. phone=a, size=small, sign_in=pin (flaky: it has also passed)\n")
  expect report.ends_with("12 pairs: 11 covered, 0 failing, 0 untested, 1 forbidden\n")
}

test "a campaign that's stopped early says what it didn't get to" {
  report = report_after(1, _ => :failed)
  expect report.contains("  1. phone=a, size=small, sign_in=pin (not looked into)\n")
  expect report.contains("  phone=a, size=big (stopped early)\n")
  expect report.ends_with("12 pairs: 0 covered, 6 failing, 5 untested, 1 forbidden\n")
}

test "each failure of the earlier build has a line, even if the plan no longer allows it" {
  saved: List<(Text, Outcome, List<(Text, Text)>)> = [
    ("1", :failed, [("phone", "b"), ("sign_in", "face"), ("size", "big")]),
    ("1", :failed, [("phone", "a"), ("size", "big"), ("sign_in", "face")]),
    ("1", :failed, [("phone", "a"), ("size", "big"), ("sign_in", "pin")]),
    ("1", :failed, [("phone", "c"), ("size", "big"), ("sign_in", "pin")]),
    ("1", :failed, [("phone", "a"), ("theme", "dark"), ("size", "big"), ("sign_in", "pin")]),
    ("1", :failed, [("phone", "a"), ("size", "big")]),
    ("2", :passed, [("phone", "a"), ("size", "big"), ("sign_in", "face")]),
    ("2", :passed, [("phone", "a"), ("size", "big"), ("sign_in", "pin")]),
    ("2", :failed, [("phone", "b"), ("size", "big"), ("sign_in", "face")]),
  ]

  plan = Plan.parse(plan_source)
  entries = List.filled_by(saved.size, at => {
    (build, outcome, names) = saved[at]
    Entry { build, number: at + 1, outcome, choices: Map.of_pairs(names) }
  })

  Recalled { campaign, history } = recall(plan, "2", entries, "1")
  expect campaign.retests == [[1, 1, 1], [0, 1, 0]]
  expect results(plan, campaign, campaign.ledger.tally(plan.space), history).contains("""
    Retests of build 1
      phone=b, size=big, sign_in=face (failed in run 2)
      phone=a, size=big, sign_in=face (not retested)
      phone=a, size=big, sign_in=pin (passed in run 1)
      phone=c, size=big, sign_in=pin (not retested)
      phone=a, size=big, sign_in=pin, theme=dark (not retested)
      phone=a, size=big (not retested)

    Build 2: 2 earlier runs counted, 1 set aside
    """)
}

fn plan_of(sizes: [Size]) -> Plan {
  settings = Map.of(List.filled_by(sizes.size, at => at), at => {
    (if at == 0 { "phone" } else { "s{at}" }, List.filled_by(sizes[at], index => "c{index}"))
  })

  Plan.parse(`{"settings": ` + json.encode(settings) + "}")
}

test "whichever choice breaks down and whenever, it's named, and costs few runs" (seed: u32) {
  // This has 20,480 combinations, and takes 27 runs if all goes well.
  plan = plan_of([5, 4, 4, 4, 4, 4, 4])
  var rng = random.new(seed), passes_left = 1 + rng.below(4), runs = 0
  broken = Choice { setting: rng.below(7), index: rng.below(4) }
  done = play(plan, 200, run => {
    runs += 1
    expect runs <= 150
    if broken.is_in(run) { passes_left -= 1 }
    if broken.is_in(run) and passes_left < 0 { :failed } else { :passed }
  })

  tally = done.ledger.tally(plan.space)
  expect tally.untested.is_empty()
  expect tally.failing.all(pair => pair.first == broken or pair.second == broken)

  report = results(plan, done, tally)
  expect listed(report, "Possible breakdowns") == ["{plan.label(broken)} may have broken down"]
  expect listed(report, "Likely causes of failure").is_empty()
}
