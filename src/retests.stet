// What failed on an earlier build, and what this build's runs say of it. These go by names, since
// today's plan may not allow them all.
import ./entries { Entry }
import ./ledger { Outcome, Run }
import ./plan { Plan }
import ./space { Combination }

// The choice for each setting. `==` ignores the order of the settings.
pub type Names = Map<Text, Text>

// `failed` has each combination once, in the order in which they first failed under `build`.
pub data Retests { build: Text, failed: List<Names> }

// Whether it has each combination that failed under its build, just once, and no other.
pub spec fn Retests.is_from(self, entries: [Entry]) -> Bool {
  (every entry in entries {
    if entry.build == @build and entry.outcome == :failed {
      any names in @failed { names == entry.choices }
    }
  })
    and (every names in @failed {
      any entry in entries {
        entry.build == @build and entry.outcome == :failed and names == entry.choices
      }
    })
    and every later in 0..@failed.size {
      every at in 0..later { @failed[at] != @failed[later] }
    }
}

pub fn Retests.of(build: Str, entries: [Entry]) -> Retests {
  claim result.build == build and result.is_from(entries)

  var failed = List<Names>()
  for entry in entries {
    if entry.build == build and entry.outcome == :failed { failed.push_unique(entry.choices) }
  }

  Retests { build, failed }
}

// Whether these are just the failures that the plan allows.
pub spec fn Retests.are_allowed(self, combinations: [Combination], plan: Plan) -> Bool {
  every run: Combination {
    combinations.has(run)
      == (plan.space.allows(run) and any names in @failed { plan.is_named(run, names) })
  }
}

pub fn Retests.allowed(self, plan: Plan) -> List<Combination> {
  claim @are_allowed(result, plan)

  @failed.filter_map(names => plan.allowed_named(names))
}

pub type Finding = passed(number: Int) | failed(number: Int) | not_retested

// Whether the run with this number is the first of just these choices to have had this outcome.
spec fn is_first(plan: Plan, runs: [Run], names: Names, outcome: Outcome, number: Int) -> Bool {
  1 <= number <= runs.size and every at in 0..number {
    (runs[at].outcome == outcome and plan.is_named(runs[at].combination, names))
      == (at == number - 1)
  }
}

pub fn finding(plan: Plan, runs: [Run], names: Names) -> Finding {
  claim if result is :failed(number) { is_first(plan, runs, names, :failed, number) }
  claim if result is :passed(number) { is_first(plan, runs, names, :passed, number) }
  claim if result is :not_retested {
    every run in runs {
      if plan.space.allows(run.combination) and plan.is_named(run.combination, names) {
        run.outcome == :lost
      }
    }
  }

  // A bug that's still there, even if only now and then, is never signed off.
  claim every run in runs {
    if run.outcome == :failed and plan.is_named(run.combination, names) { result is not :passed(_) }
  }

  combination = plan.allowed_named(names) else return :not_retested
  failed = runs.find_where(run => run.outcome == :failed and run.combination == combination)
  if failed is some(at) { return :failed(at + 1) }
  passed = runs.find_where(run => run.outcome == :passed and run.combination == combination)
  if passed is some(at) { :passed(at + 1) } else { :not_retested }
}
