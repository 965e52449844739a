// Works out which choices of a failed run are likely to have made it fail.
import ./ledger { Run }
import ./space { Choice, Combination, choices_of }

// Some of the choices of `example`, a combination that failed.
pub data Cause { choices: List<Choice>, example: Combination }

pub fn Cause.is_in(self, combination: [Size]) -> Bool {
  @choices.all(choice => choice.is_in(combination))
}

pub fn Cause.failed_in(self, run: Run) -> Bool {
  run.outcome == :failed and @is_in(run.combination)
}

// Whether a run has passed since the cause's last failed run, and none passed between its failed
// runs. So no pass has one of those runs both before and after it, and some pass has one before.
pub spec fn Cause.is_in_doubt(self, runs: [Run]) -> Bool {
  (any at, run in runs {
    run.outcome == :passed and any earlier in 0..at { @failed_in(runs[earlier]) }
  })
    and every at, run in runs {
      not (run.outcome == :passed
        and (any earlier in 0..at { @failed_in(runs[earlier]) })
        and any later in at + 1..runs.size { @failed_in(runs[later]) })
    }
}

// Whether one outage, which has ended, could account for all of the cause's failed runs.
pub fn Cause.may_be_outage(self, runs: [Run]) -> Bool {
  claim result == @is_in_doubt(runs)

  first = runs.find_where(run => @failed_in(run)) else return false
  last = runs.find_last_where(run => @failed_in(run)) else return false
  runs[first..last].all(run => run.outcome != :passed)
    and runs[last..].any(run => run.outcome == :passed)
}

// One cause for each of these failed combinations, leaving out repeats and those that also passed.
pub fn likely_causes(runs: [Run], examples: [Combination]) -> List<Cause> {
  claim every cause in result { is_unrefuted(cause, runs) and cause.is_in(cause.example) }

  var causes = List<Cause>()
  for example in examples {
    cause = likely_cause(runs, example) else continue
    if not causes.any(known => Set.of(known.choices) == Set.of(cause.choices)) {
      causes.push(cause)
    }
  }

  causes
}

// Whether no passing run had all of the cause's choices.
pub spec fn is_unrefuted(cause: Cause, runs: [Run]) -> Bool {
  every run in runs {
    if run.outcome == :passed {
      any choice in cause.choices { not choice.is_in(run.combination) }
    }
  }
}

// A choice is to blame if changing it alone gave a pass. That can miss one, as when it couldn't be
// changed, so more are added for as long as some passing run has them all.
fn likely_cause(runs: [Run], example: [Size]) -> Cause? {
  claim if result is some(cause) { is_unrefuted(cause, runs) and cause.is_in(cause.example) }

  choices = choices_of(example)
  passes = runs.filter(run => run.outcome == :passed)
  failures = runs.filter(run => run.outcome == :failed)
  blamed = varied_settings(passes, example)
  cleared = varied_settings(failures, example)
  var cause = Cause { choices: choices.filter(choice => blamed.has(choice.setting)), example }
  loop {
    refuting = passes.filter(run => cause.is_in(run.combination))
    if refuting.is_empty() { return cause }

    best = try choices.min_by(choice => {
      (count_with(refuting, choice), cleared.has(choice.setting), -count_with(failures, choice))
    })

    // The example itself has passed.
    if count_with(refuting, best) == refuting.size { return none }
    cause.choices.push(best)
  }
}

fn count_with(runs: [Run], choice: Choice) -> Int {
  runs.count(run => choice.is_in(run.combination))
}

// The settings for which a completed run differs from the example in that setting alone.
pub fn varied_settings(runs: [Run], example: [Size]) -> Set<Size> {
  var settings = Set<Size>()
  for run in runs {
    if run.outcome != :lost and only_difference(run.combination, example) is some(setting) {
      settings.add(setting)
    }
  }

  settings
}

fn only_difference(one: [Size], other: [Size]) -> Size? {
  var found: Size? = none
  for setting, index in one {
    if index == other[setting] { continue }
    if found is not none { return none }
    found = setting
  }

  found
}
