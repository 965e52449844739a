// A generated plan and farm, and what the report on them has to say. It goes by names alone, and
// uses none of the program's code.
import exec { Script }
import json { Json }
import random

// A combination or a pair, as NAME=CHOICE words.
pub type Words = List<Text>

type Names = Map<Text, List<Text>>
pub data TeamPlan is Json { settings: Names, forbidden: List<Names> }

// The settings come in any order, and share the names of their choices.
pub fn TeamPlan.draw(edit rng: random.Rng) -> TeamPlan {
  var names: List<Text> = ["phone", "size", "size2", "sign in"]
  names.truncate(2 + rng.below(3))
  rng.shuffle(edit names)
  var settings = Names(), forbidden = List<Names>()
  for name in names {
    settings[name] = some_of(edit rng, ["a", "a=b", "size", "-é"], 3)
  }

  for _ in 0..rng.below(4) {
    var restriction = Names()
    for name in some_of(edit rng, names, 2) + some_of(edit rng, names, 2) {
      restriction[name] = some_of(edit rng, settings[name], max(settings[name].size - 1, 1))
    }

    forbidden.push(restriction)
  }

  TeamPlan { settings, forbidden }
}

fn some_of(edit rng: random.Rng, take names: List<Text>, most: Size) -> List<Text> {
  rng.shuffle(edit names)
  names.truncate(1 + rng.below(most))
  names
}

// Includes the forbidden ones. The phone is first in each.
pub fn TeamPlan.combinations(self) -> List<Words> {
  var all: List<Words> = [[]]
  for name in @settings.keys().sorted_by(name => name != "phone") {
    all = all.flat_map(start => @settings[name].map(choice => start + ["{name}={choice}"]))
  }

  all
}

pub fn TeamPlan.allowed(self) -> List<Words> {
  @combinations().filter(words => not @forbidden.any(restriction => {
    restriction.all((name, choices) => choices.any(choice => words.has("{name}={choice}")))
  }))
}

// Each pair is written as it is in the report.
pub fn pairs_of(combinations: [Words]) -> Set<Text> {
  var pairs = Set<Text>()
  for words in combinations {
    for at, first in words {
      for second in words[at + 1..] { pairs.add("{first}, {second}") }
    }
  }

  pairs
}

// What the farm's program does with a combination. Only the first two complete the run.
pub table Conduct | output: Str                    | code: Int | takes: Duration {
  passes          | "failed\npassed: in the end\n" | 0         | 1m
  breaks          | "passed\nfailed\n"             | 0         | 2m
  loses           | "lost\n"                       | 0         | 1m
  goes            | "gone\n"                       | 0         | 1s
  crashes         | "passed\n"                     | 1         | 3m
  mumbles         | "passed?\n"                    | 0         | 1m
  hangs           | "passed\n"                     | 0         | 24h
}

pub fn Conduct.script(self) -> Script {
  Script { code: @code, steps: [:stdout(@output), :sleep(@takes)] }
}

// Some farms have only passes, some have no failures, and the rest have everything.
pub fn draw_farm(edit rng: random.Rng, combinations: [Words]) -> Map<Words, Conduct> {
  odd = some_conducts(rng.below(4))
  var farm = Map<Words, Conduct>()
  for words in combinations {
    farm[words] = if rng.below(3) == 0 { odd[rng.below(odd.size)] } else { :passes }
  }

  farm
}

fn some_conducts(kind: Int) -> List<Conduct> {
  match kind {
    0 => [:passes]
    1 => Conduct.all.filter(conduct => conduct != :breaks)
    else => Conduct.all.filter(conduct => conduct != :passes) + [:breaks, :breaks]
  }
}

// The phones that said that they had gone, or lost too many runs in a row, each with its line in
// the report. None may get another run.
pub fn phones_given_up(
  plan: TeamPlan,
  farm: Map<Words, Conduct>,
  sent: [Words],
  max_losses: Int,
) -> Map<Text, Text> {
  var given_up = Map<Text, Text>(), losses = Map<Text, List<Words>>()
  for words in sent {
    phone = words[0]
    expect not given_up.has(phone)
    edit lost = losses.get_or_insert(phone, [])
    if farm[words] is :passes | :breaks { lost.clear() } else { lost.push(words) }

    name = phone.trim_prefix("phone=")
    if farm[words] == :goes {
      given_up[phone] = "{name}: the farm says so"
    } else if lost.size == max_losses {
      given_up[phone] = "{name}: it lost {plan.summary_of(lost)}"
    }
  }

  given_up
}

fn TeamPlan.summary_of(self, lost: [Words]) -> Text {
  if lost.size == 1 { return "1 run in a row" }
  shared = lost[0].filter(word => {
    name = word.cut('=').0
    name != "phone" and @settings[name].size > 1 and lost.all(words => words.has(word))
  })

  "{lost.size} runs in a row"
    + if shared.is_empty() { "" } else { ", all with {shared.join(", ")}" }
}

// The lines under a title of the report, without the remarks in parentheses.
pub fn listed(report: Str, title: Str) -> List<Text> {
  (_, some(rest)) = report.cut_text("\n{title}\n") else return []
  rest.cut_text("\n\n").0.lines().map(line => "{line.trim().cut_text(" (").0}")
}

// The lines under "Runs".
pub fn run_lines(report: Str) -> List<Text> {
  report.cut_text("\n\n").0.lines().filter(line => line != "Runs").map(line => "{line.trim()}")
}

// The sections of a report, without what only holds for one `pairs run`: the phones that have gone,
// and the line for the build.
pub fn lasting_part(report: Str) -> List<Text> {
  text = report.replace("unreachable: no phone that can run it is left", "stopped early")
  parts = text.split_text("\n\n")
    .map(part => "{if part.starts_with("Build") { part.cut('\n').1 else "" } else { part }}")
  parts.filter(part => not part.starts_with("Phones that have gone"))
}

// A phone that owes retests makes one, unless it has just lost one. That's the first of those lost
// least, among those that it hasn't just lost. None is left undone unless its phone was given up.
pub fn check_retests(
  retests: [Words],
  farm: Map<Words, Conduct>,
  sent: [Words],
  given_up: Map<Text, Text>,
) {
  var owed = copy retests, lost = List<Words>(), just_lost = List<Words>()
  for words in sent {
    own = owed.filter(each => each[0] == words[0])
    due = own
      .filter(each => not just_lost.has(each))
      .sorted_by(each => lost.count(run => run == each))
    if own.has(words) or not own.any(each => just_lost.has(each)) {
      expect due.is_empty() or due[0] == words
    }

    if farm[words] is :passes | :breaks {
      owed.retain(each => each != words)
      just_lost.retain(each => each[0] != words[0])
    } else {
      lost.push(words)
      just_lost.push(words)
    }
  }

  expect owed.all(words => given_up.has(words[0]))
}

// A combination's line among the retests. `runs` has the lines that the report lists under "Runs".
pub fn retest_line(words: Words, runs: [Text]) -> Text {
  combination = words.join(", ")
  for outcome in ["failed", "passed"] {
    for line in runs {
      (number, rest) = line.cut_text(" (").0.cut_text(". ")
      if rest == "{outcome}: {combination}" { return "  {combination} ({outcome} in run {number})" }
    }
  }

  "  {combination} (not retested)"
}

// Each cause's line ends with the warning just if its failed runs have a pass after them, and none
// between them. `runs` has the lines that the report lists under "Runs". Returns those in doubt.
pub fn check_doubts(report: Str, runs: [Text]) -> Int {
  (_, some(rest)) = report.cut_text("\nLikely causes of failure\n") else return 0
  var in_doubt = 0
  for line in rest.cut_text("\n\n").0.lines() {
    choices = line.trim().cut_text(" (").0.split_text(", ")
    story = runs
      .map(run => {
        (outcome, words) = run.cut_text(" (").0.cut_text(": ")
        has_cause = choices.all(choice => (words else "").split_text(", ").has(choice))
        if outcome.ends_with("passed") {
          "P"
        } else if outcome.ends_with("failed") and has_cause {
          "F"
        } else {
          ""
        }
      })
      .join("")

    is_in_doubt = story.contains("FP") and not story.trim_chars("P").contains("P")
    expect line.ends_with("; may have been an outage)") == is_in_doubt
    if is_in_doubt { in_doubt += 1 }
  }

  in_doubt
}
