// Sees that each failure is explained. It holds one inquiry at a time, since failures that come
// together often share a cause, and the first inquiry then explains the rest.
import ./breakdowns { Suspect, find_suspects, has_passed_with }
import ./causes { Cause, is_unrefuted, likely_causes }
import ./hazards { Hazard, clear_part }
import ./inquiry { Inquiry, Progress, can_probe }
import ./ledger { Ledger, Run }
import ./plan { phone_setting }
import ./space { Combination, Space }

// If the app's server goes down, every run fails, and no set of choices explains it. Each inquiry
// would then rule out a few more combinations, until nearly all of them had been run.
const fruitless_for_outage = 3

pub type Diagnosis {
  // The combinations that failed, other than as probes.
  pub readonly failures: Set<Combination> = Set(),
  // The failures that have had an inquiry.
  inquired: Set<Combination> = Set(),
  // The first that isn't settled is the one that's being held.
  pub readonly inquiries: List<Inquiry> = [],
  // The likely causes of failure, as the report gives them.
  pub readonly causes: List<Cause> = [],
  // What runs keep clear of: the causes, then the breakdowns, and then any outage.
  pub readonly hazards: List<Hazard> = [],
  // What the current inquiry's probes keep clear of.
  probe_hazards: List<Hazard> = [],
  // The causes that an outage could account for, and the probes that are out to settle that.
  in_doubt: List<Cause> = [],
  doubt_probes: Set<Combination> = Set(),
  suspects: List<Suspect> = [],
  // The failures that have no cause yet, and haven't been seen to pass either.
  pub readonly unexplained: List<Combination> = [],
}

pub fn Diagnosis.new() -> Diagnosis { Diagnosis {} }

// Whether every run seems to fail now, whatever its choices. It lasts until one passes.
pub fn Diagnosis.is_outage(self) -> Bool {
  @inquiries.count(each => each.status == :fruitless) >= fruitless_for_outage
}

// The choices that may have broken down. Each lasts until a run with it passes.
pub fn Diagnosis.breakdowns(self) -> List<Suspect> { @suspects.filter(each => each.is_broken()) }

// Whether the inquiry has ended with a subject that no breakdown accounts for.
fn Diagnosis.gives_cause(self, inquiry: Inquiry) -> Bool {
  inquiry.status != :open
    and not @suspects.any(each => each.is_broken() and each.subjects.has(inquiry.subject))
}

fn Diagnosis.subjects_where(self, is_included: fn(Inquiry) -> Bool) -> List<Combination> {
  @inquiries.filter(is_included).map(each => each.subject)
}

fn Diagnosis.current(self) -> edit Inquiry? {
  @inquiries.first_where(each => not each.is_settled())
}

// A failure that a hazard explains isn't looked into.
pub fn Diagnosis.explains(self, combination: [Size]) -> Bool {
  @hazards.any(hazard => hazard.is_in(combination))
}

// Returns the subject that the run was a probe of, if it was one.
pub fn Diagnosis.receive(edit self, run: Run) -> Combination? {
  claim every failure in @failures {
    (old @failures).has(failure) or (run.outcome == :failed and failure == run.combination)
  }

  var probe_of: Combination? = none
  if @doubt_probes.swap_remove(run.combination) { probe_of = run.combination }
  if edit @current() is some(inquiry) {
    subject = copy inquiry.subject
    if inquiry.receive(run) { probe_of = subject }
  }

  @learn(run, probe_of)
  probe_of
}

// Takes in a run, whether it has just ended or was saved.
pub fn Diagnosis.learn(edit self, run: Run, probe_of: Combination?) {
  claim every failure in @failures {
    (old @failures).has(failure) or (run.outcome == :failed and failure == run.combination)
  }

  // A combination that has passed is flaky at worst, and has no cause to find.
  if run.outcome == :passed {
    @failures.retain(failure => failure != run.combination)
    @inquiries.retain(each => each.status == :open or each.subject != run.combination)
    for edit inquiry in @inquiries {
      if inquiry.status == :fruitless { inquiry.status = :ended }
    }
  }

  if run.outcome == :failed and probe_of is none { @failures.add(run.combination) }
}

// Takes up the saved inquiries. `probed` has the subjects of the saved probes.
pub fn Diagnosis.resume(edit self, inquiries: [Progress], probed: [Combination]) {
  @inquiries = inquiries.map(progress => Inquiry.resume(progress))
  @inquired = Set.of(probed + inquiries.map(progress => progress.subject))
}

// Catches up with the ledger, and leaves an inquiry open only if it needs a run.
pub fn Diagnosis.update(edit self, ledger: Ledger, reachable: Space) {
  claim identical(@failures, old @failures)
  claim every failure in @unexplained { @failures.has(failure) }
  claim every cause in @causes { is_unrefuted(cause, ledger.runs) }

  // An inquiry that ends can explain other failures, so they're assessed again before the next.
  loop {
    @assess(ledger)
    if @current() is none { @inquiries.push(@next_inquiry() else return) }
    if @advance_inquiry(ledger, reachable) { return }
  }
}

// Works out what the runs show, from the inquiries that have ended.
fn Diagnosis.assess(edit self, ledger: Ledger) {
  @suspects = find_suspects(ledger.runs, @subjects_where(each => each.status != :open))
  @causes = likely_causes(ledger.runs, @subjects_where(each => @gives_cause(each)))
  @in_doubt = @causes.filter(cause => cause.may_be_outage(ledger.runs))
  @hazards = @with_breakdowns(@causes)
  if @is_outage() { @hazards.push(:outage) }
  @unexplained =
    @failures.keys().filter(each => not @explains(each) and ledger.times_passed(each) == 0)
}

fn Diagnosis.with_breakdowns(self, causes: [Cause]) -> List<Hazard> {
  causes.map(cause => Hazard.cause(cause))
    + @breakdowns().map(each => Hazard.breakdown(each.choice))
}

// Takes the current inquiry on to its next probe. If it needs none, this ends it and returns false.
fn Diagnosis.advance_inquiry(edit self, ledger: Ledger, reachable: Space) -> Bool {
  @probe_hazards = @hazards_for_probes(ledger.runs)
  space = clear_part(reachable, @probe_hazards)
  edit inquiry = @current() else panic("a new inquiry is open")
  if not reachable.allows(inquiry.subject) { inquiry.strand() }
  if inquiry.advance(ledger, space) { return true }
  if inquiry.status == :open {
    inquiry.status = if inquiry.is_fruitless(ledger) { :fruitless } else { :ended }
  }

  false
}

// Probes usually keep clear of all that other runs do, so none is made in an outage. But in a
// campaign that has been resumed, a cause can still be owed probes. The cause itself would rule
// those out, and so would an outage, so both are left out until they've been made.
fn Diagnosis.hazards_for_probes(self, runs: [Run]) -> List<Hazard> {
  is_owed_probes = @inquiries.any(each => not each.is_settled() and @gives_cause(each))
  if not is_owed_probes { return @hazards }

  settled = @subjects_where(each => each.is_settled() and @gives_cause(each))
  @with_breakdowns(likely_causes(runs, settled))
}

// An inquiry that moves may end at some other fault. The failure then gets a second, which stays
// put.
fn Diagnosis.next_inquiry(edit self) -> Inquiry? {
  failure = try @unexplained.first()
  Inquiry.new(failure, may_move: @inquired.add(failure))
}

// Returns the open inquiry's next probe, if it's for this phone.
pub fn Diagnosis.send_probe(
  edit self,
  ledger: Ledger,
  reachable: Space,
  phone: Size,
) -> Combination? {
  claim if result is some(probe) {
    reachable.allows(probe) and probe.get(phone_setting) == phone
  }

  space = clear_part(reachable, @probe_hazards)
  edit inquiry = @current() else return none
  probe = try inquiry.next_probe(ledger, space)
  if probe[phone_setting] != phone { return none }
  inquiry.mark_sent(probe)
  probe
}

// Returns a failed run of a cause that's in doubt, if this phone is to repeat it.
pub fn Diagnosis.send_doubt_probe(
  edit self,
  ledger: Ledger,
  reachable: Space,
  phone: Size,
) -> Combination? {
  claim if result is some(probe) {
    reachable.allows(probe) and probe.get(phone_setting) == phone
  }

  probes = @in_doubt.filter_map(cause => @doubt_probe(cause, ledger, reachable))
  probe = try probes.first_where(each => each[phone_setting] == phone)
  @doubt_probes.add(probe)
  probe
}

// Returns none while a probe is out for the cause.
fn Diagnosis.doubt_probe(self, cause: Cause, ledger: Ledger, reachable: Space) -> Combination? {
  claim if result is some(probe) { reachable.allows(probe) }

  if @doubt_probes.any(probe => cause.is_in(probe)) { return none }
  failed = ledger.runs.filter(run => cause.failed_in(run)).map(run => run.combination)

  // Another hazard could make the probe fail. If the example passes, nothing is left of the cause.
  failed.filter(each => can_probe(each, ledger, reachable)).min_by(each => {
    (ledger.times_lost(each), @hazards.count(known => known.is_in(each)), each != cause.example)
  })
}

// Returns a run that passed with a suspect choice, if this phone is to repeat it. If it passes
// again, the choice's failures are due to faults, and are looked into as before.
pub fn Diagnosis.suspect_repeat(
  self,
  ledger: Ledger,
  reachable: Space,
  phone: Size,
) -> Combination? {
  claim if result is some(run) { reachable.allows(run) and run.get(phone_setting) == phone }

  for suspect in @suspects {
    if suspect.has_relapsed { continue }
    pass = ledger.runs.last_where(run => {
      has_passed_with(run, suspect.choice) and reachable.allows(run.combination)
    }) else continue

    if pass.combination[phone_setting] == phone { return pass.combination }
  }

  none
}
