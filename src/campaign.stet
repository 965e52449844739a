// Decides what each phone runs next. There's no fixed schedule: a run is designed at the moment
// that a phone is free, from the pairs that are still wanted then.
import ./causes { is_unrefuted }
import ./design { Designer }
import ./diagnosis { Diagnosis }
import ./hazards { clear_part, clearest_part, has_clearest_run, is_clearest }
import ./inquiry { Progress }
import ./ledger { Ledger, Outcome, Run, count_lost, was_completed, was_in }
import ./pairs { Pair, all_pairs, pairs_in }
import ./plan { phone_setting }
import ./space { Combination, Rule, Space, Term }

pub type Phone = free | running(Combination) | gone(reason: Text)

// A run that has ended, with the subject that it was a probe of, and the pairs that it has left as
// failing.
pub data EndedRun { run: Run, probe_of: Combination? = none, left_failing: List<Pair> = [] }

pub type Campaign {
  pub readonly space: Space,
  // What's allowed on the phones that haven't gone.
  pub readonly reachable: Space,
  pub readonly ledger: Ledger,
  pub readonly phones: List<Phone>,
  pub readonly diagnosis: Diagnosis = Diagnosis.new(),
  // The combinations that have to pass or fail even if their pairs are covered, in order.
  pub readonly retests: List<Combination>,
  open: Set<Pair>,
  // The pairs that couldn't be kept clear of a hazard, and failed when they were run anyway.
  left_failing: Set<Pair> = Set(),
}
  claim @space.sizes.get(phone_setting) == @phones.size and @reachable.sizes == @space.sizes
  claim every run: Combination {
    @reachable.allows(run) == (@space.allows(run) and @phones[run[phone_setting]] is not :gone(_))
  }
  // A phone only ever has a run that's allowed and names it, and only such runs are recorded.
  claim every at, phone in @phones {
    if phone is :running(run) { @space.allows(run) and run.get(phone_setting) == at }
  }
  claim every run in @ledger.runs { @space.allows(run.combination) }
  // A pair stays open until a run with it has passed, however many are lost.
  claim every pair: Pair {
    @open.has(pair) == (pair.is_allowed(@space) and not was_in(@ledger.runs, pair, :passed))
  }
  // A pair is never given up or put off unless a run with it has failed.
  claim every pair in @left_failing { was_in(@ledger.runs, pair, :failed) }
  claim every failure in @diagnosis.failures { @ledger.has_failed(failure) }
  claim every failure in @diagnosis.unexplained { @diagnosis.failures.has(failure) }
  // The causes are never out of date, so the report can't blame choices that have passed together.
  claim every cause in @diagnosis.causes { is_unrefuted(cause, @ledger.runs) }
  claim every method { @space == old @space and @phones.size == old @phones.size }
  claim every method { @retests == old @retests }
  // A phone that has gone stays gone.
  claim every method {
    every at, phone in old @phones { phone is not :gone(_) or @phones.get(at) == phone }
  }

pub fn Campaign.new(take space: Space, take retests: List<Combination> = []) -> Campaign {
  claim result.space == old space and result.ledger.runs.is_empty()
  claim result.retests == old retests
  claim every phone in result.phones { phone is :free }

  open = Set.of(all_pairs(space.sizes).filter(pair => pair.example(space) is not none))
  phones = List.filled(space.sizes[phone_setting], Phone.free)
  Campaign { space, reachable: space, ledger: Ledger.new(), phones, retests, open }
}

// A campaign that has made these runs already, and has got this far with its inquiries.
pub fn Campaign.resume(
  space: Space,
  earlier: [EndedRun],
  inquiries: [Progress],
  retests: [Combination] = [],
) -> Campaign {
  proved require every ended in earlier { space.allows(ended.run.combination) }
  proved require every ended in earlier {
    every pair in ended.left_failing { pair.is_in(ended.run.combination) }
  }

  claim result.space == space and result.ledger.runs == earlier.map(ended => ended.run)
  claim result.retests == retests
  claim every phone in result.phones { phone is :free }

  var campaign = Campaign.new(space, retests)
  for ended in earlier {
    campaign.ledger.record(ended.run)
    settle_pairs(edit campaign.open, edit campaign.left_failing, ended.run, ended.left_failing)
    campaign.diagnosis.learn(ended.run, ended.probe_of)
  }

  campaign.ledger.mark_resumed()
  campaign.diagnosis.resume(inquiries, earlier.filter_map(ended => ended.probe_of))
  campaign.diagnosis.update(campaign.ledger, space)
  campaign
}

// How far each inquiry has got. `is_stopping` says that the runs are being stopped.
pub fn Campaign.progress(self, is_stopping: Bool) -> List<Progress> {
  is_cut_short = is_stopping or @phones.any(phone => phone is :gone(_))
  @diagnosis.inquiries.map(inquiry => inquiry.progress(is_cut_short))
}

// Gives a free phone its next run, if there's anything for it to do now.
pub fn Campaign.start(edit self, phone: Size) -> Combination? {
  claim if result is some(run) { @space.allows(run) and run.get(phone_setting) == phone }
  claim if result is some(run) {
    (old @phones)[phone] is :free and @phones == (old @phones).with_item_at(phone, :running(run))
  }

  claim if result is none { @phones == old @phones }
  claim @ledger.runs == old @ledger.runs

  // A free phone is refused only if there's nothing for it, and no start makes work for another.
  claim if result is none and @phones[phone] is :free { @has_nothing_for(phone) }
  claim every other: Size {
    if (old self).has_nothing_for(other) { @has_nothing_for(other) }
  }

  // A run that may hang the app isn't sent again while the phone has another to make.
  claim if result is some(run) and @ledger.has_just_lost(run) {
    every other: Combination {
      if (old self).is_clear_run_for(phone, other) { @ledger.has_just_lost(other) }
    }
  }

  // Unless it has just lost one, the phone gets a retest if it owes any.
  claim every retest in @retests {
    if (old @phones)[phone] is :free and @owes(phone, retest) and not @has_lost_retest(phone) {
      result is some(run) and @is_retest(phone, run)
    }
  }

  // If it has, retests don't use it up while it has another run to try.
  claim if result is some(run) and @is_retest(phone, run) and @has_lost_retest(phone) {
    every other: Combination {
      if (old self).is_clear_run_for(phone, other) {
        @is_retest(phone, other) or @ledger.has_just_lost(other)
      }
    }
  }

  // Of the retests that it hasn't just lost, it gets the first of those that were lost least, and
  // it repeats no lost run before them.
  claim every at, retest in @retests {
    if result is some(run) and @owes(phone, retest) and not @ledger.has_just_lost(retest) {
      not @ledger.has_just_lost(run)
        and if @is_retest(phone, run) {
          count_lost(@ledger.runs, run) < count_lost(@ledger.runs, retest)
            or (count_lost(@ledger.runs, run) == count_lost(@ledger.runs, retest)
              and @retests[..=at].has(run))
        }
    }
  }

  if @phones[phone] is not :free { return none }
  lost = @ledger.losing_streak(phone)
  var next = @next_run(phone, lost)
  if next is none and not lost.is_empty() { next = @next_run(phone, []) }
  combination = try next
  @phones[phone] = :running(combination)
  combination
}

// The most pressing run for the phone that isn't one of those to be avoided.
inline fn Campaign.next_run(edit self, phone: Size, avoided: [Combination]) -> Combination? {
  owed = @owed_retests(phone)
  retest = @least_lost(owed, avoided) else return @other_run(phone, avoided)

  // What failed before may hang now, and retests can't steer away from it as other runs do.
  if not @ledger.losing_streak(phone).any(run => owed.has(run)) { return retest }
  @other_run(phone, avoided + owed) else retest
}

// A probe for a cause that's in doubt comes last, since the runs before it often settle the doubt.
fn Campaign.other_run(edit self, phone: Size, avoided: [Combination]) -> Combination? {
  claim if result is some(run) {
    @reachable.allows(run) and run.get(phone_setting) == phone and not avoided.has(run)
  }

  claim if result is none {
    every run: Combination { avoided.has(run) or not @is_clear_run_for(phone, run) }
  }

  claim if result is none and avoided.is_empty() { @has_no_blocked_pair_for(phone) }

  usable = @reachable.without(avoided)
  @diagnosis.suspect_repeat(@ledger, usable, phone)
    else @diagnosis.send_probe(@ledger, usable, phone)
    else @covering_run(phone, avoided)
    else @blocked_pair_run(phone, avoided)
    else @diagnosis.send_doubt_probe(@ledger, usable, phone)
}

// Whether the phone can test no wanted pair clear of the hazards, and isn't the best place for
// one that no phone can, and owes no retest.
pub spec fn Campaign.has_nothing_for(self, phone: Size) -> Bool {
  @has_no_clear_run_for(phone)
    and @has_no_blocked_pair_for(phone)
    and every retest in @retests { not @owes(phone, retest) }
}

// Whether the retest is allowed and names the phone, and hasn't yet passed or failed.
spec fn Campaign.owes(self, phone: Size, retest: Combination) -> Bool {
  @space.allows(retest)
    and retest.get(phone_setting) == phone
    and not was_completed(@ledger.runs, retest)
}

spec fn Campaign.is_retest(self, phone: Size, run: Combination) -> Bool {
  @retests.has(run) and @owes(phone, run)
}

// Whether the phone has lost a retest, and has completed no run since.
spec fn Campaign.has_lost_retest(self, phone: Size) -> Bool {
  any retest in @retests { @owes(phone, retest) and @ledger.has_just_lost(retest) }
}

// Whether each pair and each retest that a phone that's left can run has passed or failed.
pub spec fn Campaign.is_complete(self) -> Bool {
  (every pair: Pair {
    if pair.is_allowed(@reachable) {
      was_in(@ledger.runs, pair, :passed) or was_in(@ledger.runs, pair, :failed)
    }
  })
    and every retest in @retests {
      if @reachable.allows(retest) { was_completed(@ledger.runs, retest) }
    }
}

// The phones can't all leave a pair to each other.
pub proof fn idle_means_complete(campaign: Campaign) {
  require every at, phone in campaign.phones {
    phone is :gone(_) or (phone is :free and campaign.has_nothing_for(at))
  }

  claim campaign.is_complete()

  prove every pair: Pair {
    if pair.is_allowed(campaign.reachable) {
      was_in(campaign.ledger.runs, pair, :passed) or was_in(campaign.ledger.runs, pair, :failed)
    }
  } by {
    has_clearest_run(pair, campaign.reachable, campaign.diagnosis.hazards)
  }
}

spec fn Campaign.has_no_clear_run_for(self, phone: Size) -> Bool {
  every run: Combination { not @is_clear_run_for(phone, run) }
}

// Whether the phone can make the run, and it has a wanted pair and no hazard in it.
spec fn Campaign.is_clear_run_for(self, phone: Size, run: Combination) -> Bool {
  @reachable.allows(run)
    and run.get(phone_setting) == phone
    and not @diagnosis.explains(run)
    and any pair: Pair { @wants(pair) and pair.is_in(run) }
}

// Whether each run for the pair on the phones that are left has a hazard in it.
spec fn Campaign.is_blocked(self, pair: Pair) -> Bool {
  every run: Combination {
    if @reachable.allows(run) and pair.is_in(run) { @diagnosis.explains(run) }
  }
}

spec fn Campaign.has_no_blocked_pair_for(self, phone: Size) -> Bool {
  every pair: Pair {
    if @wants(pair) and @is_blocked(pair) and not @left_failing.has(pair) {
      every run: Combination {
        not (run.get(phone_setting) == phone
          and is_clearest(run, pair, @reachable, @diagnosis.hazards))
      }
    }
  }
}

// Unlike other runs, a retest doesn't keep clear of the hazards.
fn Campaign.owed_retests(self, phone: Size) -> List<Combination> {
  @retests.filter(run => {
    run.get(phone_setting) == phone and not @ledger.has_completed(run) and @space.allows(run)
  })
}

fn Campaign.least_lost(self, runs: [Combination], avoided: [Combination]) -> Combination? {
  runs.filter(run => not avoided.has(run)).min_by(run => @ledger.times_lost(run))
}

// A run that keeps clear of the hazards, and so should pass.
fn Campaign.covering_run(self, phone: Size, avoided: [Combination]) -> Combination? {
  claim if result is some(run) { @is_clear_run_for(phone, run) and not avoided.has(run) }
  claim if result is none {
    every run: Combination { avoided.has(run) or not @is_clear_run_for(phone, run) }
  }

  clear = clear_part(@reachable, @diagnosis.hazards).without(avoided)
  designer = Designer.new(@space.sizes, phone, @wanted(), @ledger.losing_streak(phone))
  for target in designer.targets() {
    if designer.build(clear, target) is some(combination) { return combination }
  }

  none
}

// A run for blocked pairs, which can't be kept clear of the hazards. A hazard is only a guess, so
// each such pair is tried once before it's left as failing.
fn Campaign.blocked_pair_run(self, phone: Size, avoided: [Combination]) -> Combination? {
  claim if result is some(run) { @reachable.allows(run) and run.get(phone_setting) == phone }
  claim if result is some(run) { not avoided.has(run) }
  claim if result is none and avoided.is_empty() { @has_no_blocked_pair_for(phone) }

  if @diagnosis.hazards.is_empty() { return none }
  clear = clear_part(@reachable, @diagnosis.hazards)
  blocked = @wanted().filter(pair => not @left_failing.has(pair) and pair.example(clear) is none)
  designer = Designer.new(@space.sizes, phone, blocked, @ledger.losing_streak(phone))
  for target in designer.targets() {
    space = clearest_part(@reachable, @diagnosis.hazards, target).without(avoided)
    if designer.build(space, target) is some(combination) { return combination }
  }

  none
}

// The allowed pairs that aren't covered are wanted, apart from those that are being run now, or
// whose failure is being looked into.
spec fn Campaign.wants(self, pair: Pair) -> Bool {
  pair.is_allowed(@space)
    and not was_in(@ledger.runs, pair, :passed)
    and (every phone in @phones { not (phone is :running(run) and pair.is_in(run)) })
    and (every failure in @diagnosis.unexplained { not pair.is_in(failure) })
}

fn Campaign.wanted(self) -> Set<Pair> {
  claim every pair: Pair { result.has(pair) == @wants(pair) }

  var wanted = copy @open
  for phone in @phones {
    if phone is :running(combination) { remove_pairs(edit wanted, combination) }
  }

  for failure in @diagnosis.unexplained { remove_pairs(edit wanted, failure) }
  wanted
}

fn remove_pairs(edit pairs: Set<Pair>, combination: [Size]) {
  claim every pair: Pair {
    pairs.has(pair) == ((old pairs).has(pair) and not pair.is_in(combination))
  }

  for pair in pairs_in(combination) { pairs.swap_remove(pair) }
}

// Records how the phone's run ended.
pub fn Campaign.finish(
  edit self,
  phone: Size,
  outcome: Outcome,
  note: Str = "",
) -> ignorable EndedRun {
  // The ledger gains just this run, with the combination that the phone was given.
  claim (old @phones)[phone] is :running(given)
    and @ledger.runs == old @ledger.runs + [Run { combination: given, outcome, note }]
  claim @ledger.runs.last() == result.run

  // The other phones are left as they were.
  claim @phones == (old @phones).with_item_at(phone, :free)

  :running(combination) = replace(edit @phones[phone], :free) else panic("the phone has no run")
  run = Run { combination, outcome, note }
  blocked = if outcome == :failed { @blocked_pairs(combination) } else { [] }
  left_failing = blocked.filter(pair => not @left_failing.has(pair))
  @ledger.record(run)
  settle_pairs(edit @open, edit @left_failing, run, left_failing)
  probe_of = @diagnosis.receive(run)
  @diagnosis.update(@ledger, @reachable)
  EndedRun { run, probe_of, left_failing }
}

// Brings the sets of pairs up to date with a run that has ended.
fn settle_pairs(edit open: Set<Pair>, edit left_failing: Set<Pair>, run: Run, blocked: [Pair]) {
  match run.outcome {
    :passed => remove_pairs(edit open, run.combination)
    :failed => left_failing.extend(blocked)
    :lost => {}  // Its pairs are still open, so later runs take them in.
  }
}

// The open pairs of a run that a hazard made fail, and that can't be kept clear of them all.
fn Campaign.blocked_pairs(self, failed: [Size]) -> List<Pair> {
  claim every pair in result { pair.is_in(failed) }

  if not @diagnosis.explains(failed) { return [] }
  clear = clear_part(@reachable, @diagnosis.hazards)
  pairs_in(failed).filter(pair => @open.has(pair) and pair.example(clear) is none)
}

// Gives the phone no more runs.
pub fn Campaign.retire(edit self, phone: Size, reason: Str) {
  require @phones[phone] is :free
  claim @phones == (old @phones).with_item_at(phone, :gone(reason))
  claim @ledger.runs == old @ledger.runs

  @phones[phone] = :gone(reason)
  @reachable.rules.push(Rule { terms: [Term { setting: phone_setting, indexes: [phone] }] })
  @diagnosis.update(@ledger, @reachable)
}

// The runs that would be made if the phones took turns, and every run passed.
pub fn rehearse(take space: Space) -> Ledger {
  var campaign = Campaign.new(space)
  while not campaign.open.is_empty() {
    runs_before = campaign.ledger.runs.size
    for phone in 0..campaign.phones.size {
      if campaign.start(phone) is not none { campaign.finish(phone, :passed) }
    }

    if campaign.ledger.runs.size == runs_before { panic("some phone can run each allowed pair") }
  }

  campaign.ledger
}
