import random
import ./games { Game }
import ./ledger { Outcome }
import ./model { TeamPlan, check_doubts, lasting_part }
import ./report

// One `pairs run`, and the record that it adds to.
type Session { plan: Plan, campaign: Campaign, history: History, entries: List<Entry> }

fn Session.new(source: Str, take entries: List<Entry>, build: Str = "1") -> Session {
  plan = Plan.parse(source)
  Recalled { campaign, history } = recall(plan, build, entries)
  Session { plan, campaign, history, entries }
}

// Plays as `Game.play_at_random` does, and adds the runs to the record.
fn Session.play(
  edit self,
  seed: u32,
  most_runs: Int = 2000,
  outcome_of: fn([Text]) -> Outcome?,
) -> Bool {
  var game = Game { campaign: @campaign }
  has_ended = game.play_at_random(seed, run => outcome_of(@plan.labels(run)), most_runs)
  for saved in game.saved {
    @entries.push(@history.next_entry(saved.run, saved.inquiries))
  }

  @campaign = game.campaign
  has_ended
}

fn Session.has_work(self) -> Bool {
  var campaign = copy @campaign
  for phone in 0..campaign.phones.size {
    if campaign.start(phone) is not none { return true }
  }

  false
}

fn Session.findings(self) -> List<Text> {
  lasting_part(report.results(@plan, @campaign, @campaign.ledger.tally(@plan.space)))
}

fn Session.causes(self) -> Text? {
  text = @findings().join("\n\n")
  (_, rest) = text.cut_text("Likely causes of failure\n")
  (try rest).cut_text("\n\n").0
}

fn plan_with(phones: Str, languages: Str) -> Text {
  `{"settings": {"phone": [` + phones + `], "lang": [` + languages + `], "size": ["s", "l"]}}`
}

fn usual_plan() -> Text { plan_with(`"a", "b", "c"`, `"en", "ar", "fr"`) }

fn fails_in_arabic(words: [Text]) -> Outcome? {
  if words.has("lang=ar") { :failed } else { :passed }
}

fn finished(source: Str, take entries: List<Entry>, seed: u32) -> Session {
  var session = Session.new(source, entries)
  expect session.play(seed, 2000, fails_in_arabic)
  session
}

test "whatever happens and however the plan changes, a record gives what was last reported" (
  seed: u32,
) {
  var rng = random.new(seed), entries = List<Entry>()
  plans = [
    usual_plan(),
    plan_with(`"c", "a"`, `"fr", "ar", "en", "de"`),
    plan_with(`"b", "a", "c"`, `"ar", "fr"`),
    json.encode(TeamPlan.draw(edit rng)),
  ]

  for _ in 0..6 {
    source = plans[rng.below(plans.size)]
    var session = Session.new(source, entries) catch _ { continue }
    failure_rate = rng.below(10)
    trouble = rng.below(3)
    has_ended = session.play(u32(rng.below(1000)), 1 + rng.below(60), _ => match rng.below(20) {
      0 if trouble == 2 => none
      1..=5 if trouble > 0 => :lost
      else => if rng.below(10) < failure_rate { :failed } else { :passed }
    })

    entries = session.entries
    again = Session.new(source, entries)
    expect again.findings() == session.findings()
    findings = again.findings()
    in_doubt = check_doubts(findings.join("\n\n"), findings[0].lines().map(line => "{line}"))
    if has_ended and session.campaign.phones.all(phone => phone is :free) {
      expect again.has_work() == (in_doubt > 0)
    }
  }
}

test "a plan in another order has the same runs, and needs no more" (seed: u32) {
  first = finished(usual_plan(), [], seed)
  reordered =
    `{"settings": {"size": ["l", "s"], "lang": ["fr", "ar", "en"], "phone": ["c", "b", "a"]}}`
  second = Session.new(reordered, first.entries)
  expect second.history.counts.counted == first.entries.size and not second.has_work()
  expect second.causes() == first.causes()
}

test "a new language gets its runs, and a known cause isn't looked into again" (seed: u32) {
  first = finished(usual_plan(), [], seed)
  second = finished(plan_with(`"a", "b", "c"`, `"de", "en", "ar", "fr"`), first.entries, seed)
  expect second.entries[first.entries.size..].all(entry => entry.choices["lang"] == "de")
  expect second.causes() == first.causes()
}

test "the cause is borne out again when its runs are set aside, and they count again later" (
  seed: u32,
) {
  first = finished(usual_plan(), [], seed)
  narrower = each(
    plan_with(`"a", "b"`, `"en", "ar", "fr"`),
    plan_with(`"b", "c"`, `"en", "ar", "fr"`),
    plan_with(`"a", "b", "c"`, `"ar", "de"`),
  )

  second = finished(narrower, first.entries, seed)
  line = second.causes() else ""
  expect line.starts_with("  lang=ar (failed in runs") and not line.contains(";")

  third = Session.new(usual_plan(), second.entries)
  expect third.campaign.ledger.runs.first_items(first.entries.size) == first.campaign.ledger.runs
  expect not third.has_work()
}

test "a run is set aside unless it's an allowed combination, with exactly the plan's settings" {
  plan = Plan.parse(
    `{"settings": {"lang": ["en", "ar"], "phone": ["a"]}, "forbidden": [{"lang": ["ar"]}]}`
  )
  others: List<List<(Text, Text)>> = [
    [("phone", "a")],
    [("phone", "a"), ("lang", "ar")],
    [("phone", "a"), ("lang", "EN")],
    [("phone", "a"), ("language", "en")],
    [("phone", "a"), ("lang", "en"), ("size", "s")],
  ]

  var entries = List<Entry>()
  for at, names in others + [[("lang", "en"), ("phone", "a")]] {
    outcome = if at < 2 { Outcome.failed } else { Outcome.passed }
    for build in ["1", "1 "] {
      entries.push(Entry { build, number: at + 1, outcome, choices: Map.of_pairs(names) })
    }
  }

  Recalled { campaign, history } = recall(plan, "1", entries)
  expect history.counts == Counts { build: "1", counted: 1, set_aside: 5, failed_aside: 2 }
  expect campaign.ledger.runs == [Run { combination: [0, 0], outcome: :passed }]
}

test "an outage is still known when it's carried on, even if every pass is set aside" {
  settings = ["phone", "v", "w", "x", "y", "z"].map(name => `"` + name + `": ["1", "2", "3"]`)
  source = `{"settings": {` + settings.join(", ") + "}"
  var first = Session.new(source + "}", []), runs = 0
  expect first.play(u32(each(0..5)), 2000, _ => {
    runs += 1
    if runs <= 5 { :passed } else { :failed }
  })

  again = Session.new(source + "}", first.entries)
  expect again.campaign.diagnosis.is_outage()
  expect again.findings() == first.findings() and not again.has_work()

  passes = first.entries[..5].map(
    entry => Map.of(entry.choices.keys(), name => (name, [entry.choices[name]]))
  )
  without = Session.new(source + `, "forbidden": ` + json.encode(passes) + "}", first.entries)
  expect without.history.counts.set_aside == 5
  expect without.causes() == "  no choice in particular, since no run has passed"
}
