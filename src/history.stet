// One build's part of a record, as today's plan sees it. Entries go by names and a campaign by
// positions, so this translates in both directions.
import json
import ./campaign { Campaign, EndedRun }
import ./causes { varied_settings }
import ./entries { Entry, SavedInquiry, SavedStep, checksum }
import ./inquiry { Progress, Step }
import ./ledger { Run }
import ./pairs { pairs_in }
import ./plan { Plan }
import ./retests { Retests }
import ./space { Choice, Combination }

// What became of a build's saved runs.
pub data Counts { build: Text, counted: Size, set_aside: Size, failed_aside: Size }

pub type History {
  pub readonly counts: Counts,
  pub readonly retests: Retests?,
  plan: Plan,
  fingerprint: Text,
  last_number: Int,
  failures: NumberedFailures,
  // The inquiries as they were last saved.
  inquiries: List<SavedInquiry>,
  // Those whose subject is set aside. They're saved again, for a plan that allows it.
  aside: List<SavedInquiry>,
}

// The campaign that a build's saved runs have begun, and what it takes to save more of them.
pub data Recalled { campaign: Campaign, history: History }

// The failed runs that count. An entry refers to one by its number, and a campaign by its
// combination.
type NumberedFailures {
  combination_by_number: Map<Int, Combination> = Map(),
  first_number_by_combination: Map<Combination, Int> = Map(),
}

fn NumberedFailures.of(plan: Plan, entries: [Entry]) -> NumberedFailures {
  var failures = NumberedFailures {}
  for entry in entries {
    if entry.outcome == :failed and plan.allowed_named(entry.choices) is some(combination) {
      failures.add(entry.number, combination)
    }
  }

  failures
}

fn NumberedFailures.add(edit self, number: Int, take combination: Combination) {
  _ = @first_number_by_combination.get_or_insert(combination, number)
  @combination_by_number[number] = combination
}

// Returns none if the run is set aside.
fn NumberedFailures.combination_of(self, number: Int) -> Combination? {
  @combination_by_number.get(number)
}

fn NumberedFailures.number_of(self, subject: Combination) -> Int {
  @first_number_by_combination.get(subject)
    else panic("an inquiry's subject has failed, and runs are saved in order")
}

// Whether each run was saved under this build and is allowed, and no such saved run is left out.
pub spec fn are_counted(runs: [Run], plan: Plan, build: Str, entries: [Entry]) -> Bool {
  (every run in runs {
    plan.space.allows(run.combination)
      and any entry in entries { entry.build == build and is_saved_as(run, entry, plan) }
  })
    and every entry in entries {
      every combination: Combination {
        if entry.build == build
            and plan.is_named(combination, entry.choices)
            and plan.space.allows(combination) {
          any run in runs { is_saved_as(run, entry, plan) }
        }
      }
    }
}

spec fn is_saved_as(run: Run, entry: Entry, plan: Plan) -> Bool {
  plan.is_named(run.combination, entry.choices)
    and run.outcome == entry.outcome
    and run.note == (entry.note else "")
}

// Whether the history has each failure of the earlier build, and the campaign those that are
// allowed.
pub spec fn are_retested(
  campaign: Campaign,
  history: History,
  plan: Plan,
  retested: Text?,
  entries: [Entry],
) -> Bool {
  retests = history.retests else return retested is none and campaign.retests.is_empty()
  retested == retests.build
    and retests.is_from(entries)
    and retests.are_allowed(campaign.retests, plan)
}

// `retested` is the earlier build whose failures are to be run again.
pub fn recall(plan: Plan, build: Str, entries: [Entry], retested: Text? = none) -> Recalled {
  claim result.campaign.space == plan.space
  claim every phone in result.campaign.phones { phone is :free }
  claim are_counted(result.campaign.ledger.runs, plan, build, entries)
  claim are_retested(result.campaign, result.history, plan, retested, entries)

  own = entries.filter(entry => entry.build == build)
  failures = NumberedFailures.of(plan, own)
  earlier = own.filter_map(entry => ended_run(plan, entry, failures))
  retests = retested.map(name => Retests.of(name, entries))
  history = History.new(plan, own, Counts.of(build, own, earlier), failures, retests)
  inquiries = history.resumed_inquiries(earlier.map(ended => ended.run))
  campaign = Campaign.resume(plan.space, earlier, inquiries, retests?.allowed(plan) else [])
  Recalled { campaign, history }
}

// `own` has the build's entries, and `earlier` the runs among them that count.
fn Counts.of(build: Str, own: [Entry], earlier: [EndedRun]) -> Counts {
  failed = own.count(entry => entry.outcome == :failed)
  Counts {
    build,
    counted: earlier.size,
    set_aside: own.size - earlier.size,
    failed_aside: failed - earlier.count(ended => ended.run.outcome == :failed),
  }
}

fn History.new(
  plan: Plan,
  own: [Entry],
  take counts: Counts,
  take failures: NumberedFailures,
  take retests: Retests?,
) -> History {
  inquiries = own.last_where(entry => entry.inquiries is not none)?.inquiries else []
  aside = inquiries.filter(saved => progress_of(plan, saved, failures) is none)
  History {
    counts,
    retests,
    plan,
    fingerprint: fingerprint_of(plan),
    last_number: own.size,
    failures,
    inquiries,
    aside: aside.map(saved => set_aside(saved)),
  }
}

// A run may pass while an inquiry is set aside, so it's no longer a sign of an outage.
fn set_aside(saved: SavedInquiry) -> SavedInquiry {
  SavedInquiry { ..saved, status: if saved.status == :fruitless { :ended } else { saved.status } }
}

// The saved inquiries that aren't set aside. `runs` has the saved runs that count.
fn History.resumed_inquiries(self, runs: [Run]) -> List<Progress> {
  @inquiries.filter_map(saved => {
    progress = try progress_of(@plan, saved, @failures)
    if saved.plan == @fingerprint { progress } else { reopened(progress, runs) }
  })
}

// Returns none if the run is set aside.
fn ended_run(plan: Plan, entry: Entry, failures: NumberedFailures) -> EndedRun? {
  claim if result is some(ended) {
    plan.space.allows(ended.run.combination) and is_saved_as(ended.run, entry, plan)
  }

  claim if result is none {
    every run: Combination {
      not (plan.is_named(run, entry.choices) and plan.space.allows(run))
    }
  }

  combination = try plan.allowed_named(entry.choices)
  names = entry.left_failing else []
  left_failing = pairs_in(combination).filter(pair => {
    first = plan.settings[pair.first.setting].name
    second = plan.settings[pair.second.setting].name
    names.any(((one, other)) => {
      (one == first and other == second) or (one == second and other == first)
    })
  })

  EndedRun {
    run: Run { combination, outcome: entry.outcome, note: entry.note else "" },
    probe_of: if entry.probe_of is some(number) { failures.combination_of(number) } else { none },
    left_failing,
  }
}

// Returns none if the inquiry is set aside.
fn progress_of(plan: Plan, saved: SavedInquiry, failures: NumberedFailures) -> Progress? {
  subject = try failures.combination_of(saved.subject)
  var steps = List<Step>()
  for step in saved.steps {
    steps.push(match step {
      :repeat => :repeat
      :move(name) => :move(try plan.setting_named(name))
      :vary(name) => :vary(try plan.setting_named(name))
      :recheck => :recheck
    })
  }

  Progress { subject, status: saved.status, may_move: saved.may_move, steps }
}

// A changed plan may have set a probe aside, or may allow one that couldn't be made.
fn reopened(take progress: Progress, runs: [Run]) -> Progress {
  varied = varied_settings(runs, progress.subject)
  for setting in 0..progress.subject.size {
    if not varied.has(setting) { progress.steps.push_unique(:vary(setting)) }
  }

  progress
}

// Changes with the plan's choices and restrictions, but not with their order.
fn fingerprint_of(plan: Plan) -> Text {
  choices = plan.settings.flat_map(setting => setting.choices.map(name => "{setting.name}={name}"))
  rules = plan.space.rules.map(
    rule => rule.terms
      .flat_map(term => {
        term.indexes.map(index => plan.label(Choice { setting: term.setting, index }))
      })
      .sorted()
  )

  checksum(json.encode([choices.sorted()] + rules.sorted()))
}

// The entry for the build's next run. `inquiries` are as that run has left them.
pub fn History.next_entry(edit self, ended: EndedRun, inquiries: [Progress]) -> Entry {
  claim result.build == @counts.build and is_saved_as(ended.run, result, @plan)

  run = ended.run
  @last_number += 1
  if run.outcome == :failed { @failures.add(@last_number, run.combination) }

  saved = inquiries.map(progress => @saved_inquiry(progress)) + @aside
  has_changed = replace(edit @inquiries, saved) != saved
  left_failing =
    ended.left_failing.map(pair => (@name_of(pair.first.setting), @name_of(pair.second.setting)))

  Entry {
    build: @counts.build,
    number: @last_number,
    outcome: run.outcome,
    choices: @plan.names_of(run.combination),
    note: if run.note.is_empty() { none } else { run.note },
    probe_of: ended.probe_of.map(subject => @failures.number_of(subject)),
    left_failing: if left_failing.is_empty() { none } else { left_failing },
    inquiries: if has_changed { saved } else { none },
  }
}

fn History.saved_inquiry(self, progress: Progress) -> SavedInquiry {
  steps: List<SavedStep> = progress.steps.map(step => match step {
    :repeat => SavedStep.repeat
    :move(setting) => SavedStep.move(@name_of(setting))
    :vary(setting) => SavedStep.vary(@name_of(setting))
    :recheck => SavedStep.recheck
  })

  SavedInquiry {
    subject: @failures.number_of(progress.subject),
    plan: @fingerprint,
    status: progress.status,
    may_move: progress.may_move,
    steps,
  }
}

fn History.name_of(self, setting: Size) -> Text { @plan.settings[setting].name }
