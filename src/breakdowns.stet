// Tells a choice that has stopped working, such as a phone whose screen has locked, from one with
// several faults. A cause has to be clear of the runs that passed, so each inquiry into a breakdown
// explains only a few combinations, and they would go on until nearly all had been run.
import ./causes { varied_settings }
import ./ledger { Run }
import ./space { Choice, Combination, choices_of }

// After this many inquiries, a run that passed with the choice is repeated.
const inquiries_for_repeat = 3

// After this many, it's given up without that repeat, whose phone may have gone.
const inquiries_for_breakdown = 6

// A choice that has passed, but whose failures have kept being looked into since.
pub data Suspect {
  choice: Choice,
  // The position of its last passing run.
  last_pass: Size,
  inquiries: Int,
  // Whether a combination with it that had passed has failed since then.
  has_relapsed: Bool,
  // The subjects of the inquiries that its breakdown would account for.
  subjects: List<Combination>,
}

pub fn Suspect.is_broken(self) -> Bool { @has_relapsed or @inquiries >= inquiries_for_breakdown }

// `subjects` has those of the inquiries that have ended.
pub fn find_suspects(runs: [Run], subjects: [Combination]) -> List<Suspect> {
  failures = subjects.filter_map(subject => {
    (subject, try runs.find_where(run => run.outcome == :failed and run.combination == subject))
  })

  choices = Set.of(subjects.flat_map(subject => choices_of(subject)))
  choices.filter_map(choice => suspect(runs, failures, choice))
}

// `failures` has each subject, with the position of its first failed run.
fn suspect(runs: [Run], failures: [(Combination, Int)], choice: Choice) -> Suspect? {
  // The choice passed in that run, and in no later one.
  claim if result is some(found) {
    found.choice == choice
      and found.last_pass < runs.size
      and every at in found.last_pass..runs.size {
        (runs[at].outcome == :passed and choice.is_in(runs[at].combination))
          == (at == found.last_pass)
      }
  }

  last_pass = try runs.find_last_where(run => has_passed_with(run, choice))

  // Failures that no pass has followed point to an outage, and not to this choice.
  any_pass = try runs.find_last_where(run => run.outcome == :passed)
  inquiries = failures.count(((subject, at)) => last_pass < at < any_pass and choice.is_in(subject))
  if inquiries < inquiries_for_repeat { return none }

  passes = runs.filter(run => has_passed_with(run, choice))
  has_relapsed = runs[last_pass..].any(run => {
    run.outcome == :failed and passes.any(pass => pass.combination == run.combination)
  })

  // A slow pass can end after the first failures. But if a variation of one passed with the choice
  // still in it, that was some other fault.
  own = failures.filter(((subject, at)) => {
    choice.is_in(subject) and (at > last_pass or varied_settings(passes, subject).is_empty())
  })

  Suspect { choice, last_pass, inquiries, has_relapsed, subjects: own.map(failure => failure.0) }
}

pub fn has_passed_with(run: Run, choice: Choice) -> Bool {
  run.outcome == :passed and choice.is_in(run.combination)
}
