// The exit code, which is all that a release pipeline looks at.
import ./ledger { Ledger, Run, Tally, was_in }
import ./pairs { Pair }
import ./space { Choice, Combination, Space }

pub table Exit | code: u8 {
  success      | 0
  failures     | 1
  trouble      | 2
  incomplete   | 3
}

pub spec fn is_exit_for(exit: Exit, runs: [Run], space: Space, retests: [Combination]) -> Bool {
  has_failure = any run in runs { run.outcome == :failed }
  is_done = covers_all(runs, space) and every retest in retests {
    any run in runs { run.outcome == :passed and run.combination == retest }
  }

  match exit {
    :success => not has_failure and is_done
    :failures => has_failure
    :incomplete => not has_failure and not is_done
    :trouble => false
  }
}

// Any two choices that a user can have together have been in a run that passed. This doesn't use
// Pair or the tally, so that a slip there can't change what it says.
spec fn covers_all(runs: [Run], space: Space) -> Bool {
  every combination: Combination {
    if space.allows(combination) {
      every second in 0..combination.size {
        every first in 0..second { passed_together(runs, combination, first, second) }
      }
    }
  }
}

spec fn passed_together(runs: [Run], combination: [Size], first: Size, second: Size) -> Bool {
  any run in runs {
    run.outcome == :passed
      and run.combination.get(first) == combination.get(first)
      and run.combination.get(second) == combination.get(second)
  }
}

// `retests` has those that the plan allows.
pub fn exit_for(ledger: Ledger, space: Space, tally: Tally, retests: [Combination]) -> Exit {
  proved require ledger.supports(space, tally)
  proved require every pair: Pair { tally.has(pair) == pair.belongs_to(space.sizes) }
  claim is_exit_for(result, ledger.runs, space, retests)

  if ledger.count(:failed) > 0 { return :failures }
  if not tally.untested.is_empty() { return :incomplete }
  if not retests.all(retest => ledger.has_completed(retest)) { return :incomplete }
  proof covered_pairs_cover_all(ledger.runs, space)
  :success
}

proof fn covered_pairs_cover_all(runs: [Run], space: Space) {
  require every pair: Pair {
    if pair.is_allowed(space) { was_in(runs, pair, :passed) }
  }

  claim covers_all(runs, space)

  prove every combination: Combination {
    every second in 0..combination.size {
      every first in 0..second {
        if space.allows(combination) { passed_together(runs, combination, first, second) }
      }
    }
  } by {
    pair = Pair {
      first: Choice { setting: first, index: combination[first] },
      second: Choice { setting: second, index: combination[second] },
    }

    prove pair.is_in(combination)
    prove was_in(runs, pair, :passed)
  }
}
