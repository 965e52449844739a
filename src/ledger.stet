// The record of the runs that have ended, and what they show about each pair.
import ./pairs { Pair, all_pairs, pair_count, pairs_in }
import ./plan { phone_setting }
import ./space { Combination, Space }

// A run is lost if it ended with no verdict on the app.
pub type Outcome = passed | failed | lost

// `note` is what the farm said about the run, if anything.
pub data Run { combination: Combination, outcome: Outcome, note: Text = "" }

pub type Ledger {
  pub readonly runs: List<Run> = [],
  passed: Set<Pair> = Set(),
  failed: Set<Pair> = Set(),
  completed: Set<Combination> = Set(),
  lost: Map<Combination, Int> = Map(),
  // How many of the runs were made before this `pairs run` began.
  resumed_at: Size = 0,
}
  claim every pair: Pair { @passed.has(pair) == was_in(@runs, pair, :passed) }
  claim every pair: Pair { @failed.has(pair) == was_in(@runs, pair, :failed) }
  claim every run: Combination { @completed.has(run) == was_completed(@runs, run) }
  claim every run: Combination { (@lost.get(run) else 0) == count_lost(@runs, run) }

pub spec fn was_in(runs: [Run], pair: Pair, outcome: Outcome) -> Bool {
  any run in runs { run.outcome == outcome and pair.is_in(run.combination) }
}

// Whether a run of this very combination has passed or failed.
pub spec fn was_completed(runs: [Run], combination: Combination) -> Bool {
  any run in runs { run.outcome != :lost and run.combination == combination }
}

// What `Ledger.times_lost` gives, for claims.
pub spec fn count_lost(runs: [Run], combination: Combination) -> Int {
  runs.count(run => run.outcome == :lost and run.combination == combination)
}

pub fn Ledger.new() -> Ledger {
  claim result.runs.is_empty()

  Ledger {}
}

pub fn Ledger.record(edit self, take run: Run) {
  claim @runs == old @runs + [old run]

  match run.outcome {
    :passed => @passed.extend(pairs_in(run.combination))
    :failed => @failed.extend(pairs_in(run.combination))
    :lost => @lost.increment(run.combination)
  }

  if run.outcome != :lost { @completed.add(run.combination) }
  @runs.push(run)
}

pub fn Ledger.covers(self, pair: Pair) -> Bool { @passed.has(pair) }

pub fn Ledger.has_completed(self, combination: Combination) -> Bool { @completed.has(combination) }

pub fn Ledger.count(self, outcome: Outcome) -> Int { @runs.count(run => run.outcome == outcome) }

pub fn Ledger.times_passed(self, combination: [Size]) -> Int {
  @runs.count(run => run.outcome == :passed and run.combination == combination)
}

pub fn Ledger.times_failed(self, combination: [Size]) -> Int {
  @runs.count(run => run.outcome == :failed and run.combination == combination)
}

// This counts the saved losses too.
pub fn Ledger.times_lost(self, combination: Combination) -> Int { @lost.get(combination) else 0 }

// Notes that the runs so far are saved ones.
pub fn Ledger.mark_resumed(edit self) { @resumed_at = @runs.size }

// This leaves out the saved losses.
pub fn Ledger.times_lost_since_resume(self, combination: [Size]) -> Int {
  @runs[@resumed_at..].count(run => run.outcome == :lost and run.combination == combination)
}

// Whether the combination's phone has lost it, and has completed no run since.
pub spec fn Ledger.has_just_lost(self, combination: Combination) -> Bool {
  any at, run in @runs {
    run.combination == combination and every later in at..@runs.size {
      @runs[later].outcome == :lost
        or @runs[later].combination.get(phone_setting) != combination.get(phone_setting)
    }
  }
}

// The runs that the phone has lost since it last completed one.
pub fn Ledger.losing_streak(self, phone: Size) -> List<Combination> {
  claim every combination: Combination {
    result.has(combination)
      == (combination.get(phone_setting) == phone and @has_just_lost(combination))
  }

  var lost = List<Combination>()
  for run in reverse @runs {
    if run.combination[phone_setting] != phone { continue }
    if run.outcome != :lost { break }
    lost.push(run.combination)
  }

  lost
}

pub spec fn Ledger.has_failed(self, combination: Combination) -> Bool {
  any run in @runs { run.outcome == :failed and run.combination == combination }
}

type Status = covered | failing | untested | forbidden

spec fn Ledger.is_status(self, space: Space, pair: Pair, status: Status) -> Bool {
  has_passed = was_in(@runs, pair, :passed)
  has_failed = was_in(@runs, pair, :failed)
  is_allowed = pair.is_allowed(space)
  match status {
    :covered => has_passed
    :failing => has_failed and not has_passed
    :untested => is_allowed and not has_passed and not has_failed
    :forbidden => not is_allowed and not has_passed and not has_failed
  }
}

fn Ledger.status(self, space: Space, pair: Pair) -> Status {
  claim @is_status(space, pair, result)

  if @passed.has(pair) { return :covered }
  if @failed.has(pair) { return :failing }
  if pair.example(space) is none { :forbidden } else { :untested }
}

// Every pair of a space, under its status.
pub data Tally {
  covered: List<Pair> = [],
  failing: List<Pair> = [],
  untested: List<Pair> = [],
  forbidden: List<Pair> = [],
}

pub fn Tally.total(self) -> Int {
  @covered.size + @failing.size + @untested.size + @forbidden.size
}

pub spec fn Tally.has(self, pair: Pair) -> Bool {
  @covered.has(pair) or @failing.has(pair) or @untested.has(pair) or @forbidden.has(pair)
}

pub spec fn Ledger.supports(self, space: Space, tally: Tally) -> Bool {
  (every pair in tally.covered { @is_status(space, pair, :covered) })
    and (every pair in tally.failing { @is_status(space, pair, :failing) })
    and (every pair in tally.untested { @is_status(space, pair, :untested) })
    and (every pair in tally.forbidden { @is_status(space, pair, :forbidden) })
}

pub fn Ledger.tally(self, space: Space) -> Tally {
  claim result.total() == pair_count(space.sizes)
  claim every pair: Pair { result.has(pair) == pair.belongs_to(space.sizes) }
  claim @supports(space, result)

  // No pair is signed off if every run that contained it failed or was lost.
  claim every pair in result.covered {
    any run in @runs {
      run.outcome == :passed
        and pair.first.is_in(run.combination)
        and pair.second.is_in(run.combination)
    }
  }

  var tally = Tally {}
  pairs = all_pairs(space.sizes)
  for at, pair in pairs {
    invariant every other: Pair { tally.has(other) == pairs[..at].has(other) }
    invariant tally.total() == at and @supports(space, tally)

    match @status(space, pair) {
      :covered => tally.covered.push(pair)
      :failing => tally.failing.push(pair)
      :untested => tally.untested.push(pair)
      :forbidden => tally.forbidden.push(pair)
    }
  }

  tally
}
