// What failed on an earlier build, and what this build's runs say of it. These go by names, since
// today's plan may not allow them all.
import ./entries { Entry }
import ./ledger { Run }
import ./plan { Plan }
import ./space { Combination }

// The choice for each setting. `==` ignores the order of the settings.
pub type Names = Map<Text, Text>

// `failed` has each combination once, in the order in which they first failed under `build`.
pub data Retests { build: Text, failed: List<Names> }

pub fn Retests.of(build: Str, entries: [Entry]) -> Retests {
  var failed = List<Names>()
  for entry in entries {
    if entry.build == build and entry.outcome == :failed { failed.push_unique(entry.choices) }
  }

  Retests { build, failed }
}

// Those that can be run.
pub fn Retests.allowed(self, plan: Plan) -> List<Combination> {
  @failed.filter_map(names => plan.allowed_named(names))
}

pub type Finding = passed(number: Int) | failed(number: Int) | not_retested

pub fn finding(plan: Plan, runs: [Run], names: Names) -> Finding {
  combination = plan.allowed_named(names) else return :not_retested
  failed = runs.find_where(run => run.outcome == :failed and run.combination == combination)
  if failed is some(at) { return :failed(at + 1) }
  passed = runs.find_where(run => run.outcome == :passed and run.combination == combination)
  if passed is some(at) { :passed(at + 1) } else { :not_retested }
}
