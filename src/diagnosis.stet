// Sees that each failure is explained. It holds one inquiry at a time, since failures that come
// together often share a cause, and the first inquiry then explains the rest.
import ./breakdowns { Suspect, find_suspects, has_passed_with }
import ./causes { Cause, likely_causes }
import ./inquiry { Inquiry, Progress, can_probe }
import ./ledger { Ledger, Run }
import ./pairs { Pair }
import ./plan { phone_setting }
import ./space { Combination, Space }

// If the app's server goes down, every run fails, and no set of choices explains it. Each inquiry
// would then rule out a few more combinations, until nearly all of them had been run.
const fruitless_for_outage = 3

pub type Diagnosis {
  // The combinations that failed, other than as probes.
  pub readonly failures: Set<Combination> = Set(),
  // The failures that have had an inquiry.
  inquired: Set<Combination> = Set(),
  // The first that isn't settled is the one that's being held.
  pub readonly inquiries: List<Inquiry> = [],
  pub readonly causes: List<Cause> = [],
  // The causes that probes keep clear of. One that's still owed probes would rule out its own.
  settled_causes: List<Cause> = [],
  // The causes that an outage could account for, and the probes that are out to settle that.
  in_doubt: List<Cause> = [],
  doubt_probes: Set<Combination> = Set(),
  suspects: List<Suspect> = [],
  // The failures that have no cause yet, and haven't been seen to pass either.
  pub readonly unexplained: List<Combination> = [],
}

pub fn Diagnosis.new() -> Diagnosis { Diagnosis {} }

// Whether every run seems to fail now, whatever its choices. It lasts until one passes.
pub fn Diagnosis.is_outage(self) -> Bool {
  @inquiries.count(each => each.status == :fruitless) >= fruitless_for_outage
}

// The subjects that inquiries ended with.
fn Diagnosis.subjects(self) -> List<Combination> {
  @inquiries.filter(each => each.status != :open).map(each => each.subject)
}

// The subjects that give causes. One that a breakdown accounts for doesn't.
pub fn Diagnosis.examples(self) -> List<Combination> {
  @subjects().filter(subject => not @is_from_breakdown(subject))
}

// The choices that may have broken down. Each lasts until a run with it passes.
pub fn Diagnosis.breakdowns(self) -> List<Suspect> { @suspects.filter(each => each.is_broken()) }

fn Diagnosis.is_from_breakdown(self, subject: Combination) -> Bool {
  @suspects.any(each => each.is_broken() and each.subjects.has(subject))
}

fn Diagnosis.current(self) -> edit Inquiry? {
  @inquiries.first_where(each => not each.is_settled())
}

pub fn Diagnosis.explains(self, combination: [Size]) -> Bool {
  @causes.any(cause => cause.is_in(combination))
}

// The part of the space that has no known cause in it.
pub fn Diagnosis.clear_part(self, space: Space) -> Space {
  claim result.sizes == space.sizes
  claim every run: Combination {
    result.allows(run) == (space.allows(run) and not @explains(run))
  }

  space.with_rules(@causes.map(cause => cause.rule()))
}

// Whether the run has the pair, and keeps clear of each cause that such a run can, earliest first.
pub spec fn is_clearest(run: Combination, pair: Pair, space: Space, causes: [Cause]) -> Bool {
  claim if result { space.allows(run) and pair.is_in(run) }

  last = causes.last() else return space.allows(run) and pair.is_in(run)
  earlier = causes[..causes.size - 1]
  is_avoidable = any other: Combination {
    is_clearest(other, pair, space, earlier) and not last.is_in(other)
  }

  is_clearest(run, pair, space, earlier) and not (is_avoidable and last.is_in(run))
}

// However many causes are known, they never rule out the last run for a pair.
pub proof fn has_clearest_run(pair: Pair, space: Space, causes: [Cause]) {
  require pair.is_allowed(space)
  claim any run: Combination { is_clearest(run, pair, space, causes) }

  if not causes.is_empty() { has_clearest_run(pair, space, causes[..causes.size - 1]) }
}

// The part of the space that's clear of each cause that the pair can do without.
pub fn Diagnosis.clearest_part(self, space: Space, pair: Pair) -> Space {
  claim every run: Combination {
    if result.allows(run) { space.allows(run) }
  }

  claim every run: Combination {
    (result.allows(run) and pair.is_in(run)) == is_clearest(run, pair, space, @causes)
  }

  var part = copy space
  for cause in @causes {
    narrower = part.with_rules([cause.rule()])
    if pair.example(narrower) is not none { part = narrower }
  }

  part
}

// Returns the subject that the run was a probe of, if it was one.
pub fn Diagnosis.receive(edit self, run: Run) -> Combination? {
  claim every failure in @failures {
    (old @failures).has(failure) or (run.outcome == :failed and failure == run.combination)
  }

  var probe_of: Combination? = none
  if @doubt_probes.swap_remove(run.combination) { probe_of = run.combination }
  if edit @current() is some(inquiry) {
    subject = copy inquiry.subject
    if inquiry.receive(run) { probe_of = subject }
  }

  @learn(run, probe_of)
  probe_of
}

// Takes in a run, whether it has just ended or was saved.
pub fn Diagnosis.learn(edit self, run: Run, probe_of: Combination?) {
  claim every failure in @failures {
    (old @failures).has(failure) or (run.outcome == :failed and failure == run.combination)
  }

  // A combination that has passed is flaky at worst, and has no cause to find.
  if run.outcome == :passed {
    @failures.retain(failure => failure != run.combination)
    @inquiries.retain(each => each.status == :open or each.subject != run.combination)
    for edit inquiry in @inquiries {
      if inquiry.status == :fruitless { inquiry.status = :ended }
    }
  }

  if run.outcome == :failed and probe_of is none { @failures.add(run.combination) }
}

// Takes up the saved inquiries. `probed` has the subjects of the saved probes.
pub fn Diagnosis.resume(edit self, inquiries: [Progress], probed: [Combination]) {
  @inquiries = inquiries.map(progress => Inquiry.resume(progress))
  @inquired = Set.of(probed + inquiries.map(progress => progress.subject))
}

// Catches up with the ledger, and leaves an inquiry open only if it needs a run.
pub fn Diagnosis.update(edit self, ledger: Ledger, reachable: Space) {
  claim identical(@failures, old @failures)
  claim every failure in @unexplained { @failures.has(failure) }

  loop {
    subjects = @subjects()
    @suspects = find_suspects(ledger.runs, subjects)
    examples = @examples()
    @causes = likely_causes(ledger.runs, examples)
    @in_doubt = @causes.filter(cause => cause.may_be_outage(ledger.runs))

    // Runs keep clear of a choice that has broken down, and its failures aren't looked into.
    broken = @breakdowns().map(each => each.as_cause())
    @causes.extend(broken)

    // A cause with no choices explains every failure, so each pair that's left is just tried once.
    if @is_outage() {
      @causes.push(Cause { choices: [], example: subjects[subjects.size - 1] })
    }

    @unexplained =
      @failures.keys().filter(each => { not @explains(each) and ledger.times(each, :passed) == 0 })

    if @current() is none { @inquiries.push(@next_inquiry() else return) }
    settled = @inquiries
      .filter(each => each.is_settled() and not @is_from_breakdown(each.subject))
      .map(each => each.subject)
    @settled_causes = if settled.size == examples.size {
      @causes
    } else {
      likely_causes(ledger.runs, settled) + broken
    }

    space = @probe_space(reachable)
    edit inquiry = @current() else panic("a new inquiry is open")
    if not reachable.allows(inquiry.subject) { inquiry.strand() }
    if inquiry.advance(ledger, space) { return }
    if inquiry.status == :open {
      inquiry.status = if inquiry.is_fruitless(ledger) { :fruitless } else { :ended }
    }
  }
}

fn Diagnosis.probe_space(self, reachable: Space) -> Space {
  reachable.with_rules(@settled_causes.map(cause => cause.rule()))
}

// An inquiry that moves may end at some other fault. The failure then gets a second, which stays
// put.
fn Diagnosis.next_inquiry(edit self) -> Inquiry? {
  failure = try @unexplained.first()
  Inquiry.new(failure, may_move: @inquired.add(failure))
}

// Returns the open inquiry's next probe, if it's for this phone.
pub fn Diagnosis.send_probe(
  edit self,
  ledger: Ledger,
  reachable: Space,
  phone: Size,
) -> Combination? {
  claim if result is some(probe) {
    reachable.allows(probe) and probe.get(phone_setting) == phone
  }

  space = @probe_space(reachable)
  edit inquiry = @current() else return none
  probe = try inquiry.next_probe(ledger, space)
  if probe[phone_setting] != phone { return none }
  inquiry.mark_sent(probe)
  probe
}

// Returns a failed run of a cause that's in doubt, if this phone is to repeat it.
pub fn Diagnosis.send_doubt_probe(
  edit self,
  ledger: Ledger,
  reachable: Space,
  phone: Size,
) -> Combination? {
  claim if result is some(probe) {
    reachable.allows(probe) and probe.get(phone_setting) == phone
  }

  probes = @in_doubt.filter_map(cause => @doubt_probe(cause, ledger, reachable))
  probe = try probes.first_where(each => each[phone_setting] == phone)
  @doubt_probes.add(probe)
  probe
}

// Returns none while a probe is out for the cause.
fn Diagnosis.doubt_probe(self, cause: Cause, ledger: Ledger, reachable: Space) -> Combination? {
  claim if result is some(probe) { reachable.allows(probe) }

  if @doubt_probes.any(probe => cause.is_in(probe)) { return none }
  failed = ledger.runs.filter(run => cause.failed_in(run)).map(run => run.combination)

  // Another cause could make the probe fail. If the example passes, nothing is left of this one.
  failed.filter(each => can_probe(each, ledger, reachable)).min_by(each => {
    (ledger.times_lost(each), @causes.count(known => known.is_in(each)), each != cause.example)
  })
}

// Returns a run that passed with a suspect choice, if this phone is to repeat it. If it passes
// again, the choice's failures are due to faults, and are looked into as before.
pub fn Diagnosis.suspect_repeat(
  self,
  ledger: Ledger,
  reachable: Space,
  phone: Size,
) -> Combination? {
  claim if result is some(run) { reachable.allows(run) and run.get(phone_setting) == phone }

  for suspect in @suspects {
    if suspect.has_relapsed { continue }
    pass = ledger.runs.last_where(run => {
      has_passed_with(run, suspect.choice) and reachable.allows(run.combination)
    }) else continue

    if pass.combination[phone_setting] == phone { return pass.combination }
  }

  none
}
