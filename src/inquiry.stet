// Follows up one failure with probes: runs that repeat it, or that change one of its choices.
import ./causes { varied_settings }
import ./ledger { Ledger, Run }
import ./pairs { pairs_in }
import ./space { Combination, Space }

// A probe that's lost this often may be what hangs the phone, so another is tried, or none.
const max_probe_losses = 2

// A flaky run that fails twice by chance passes with any change, so most of its choices look
// guilty. A subject for which more than two do has to fail this often.
const failures_for_wide_cause = 4

pub type Step =
  | repeat               // Run the subject again, to see whether it's flaky.
  | move(setting: Size)  // Change one choice. If that fails too, it becomes the subject.
  | vary(setting: Size)  // Change one choice, and keep the subject.
  | recheck              // Run the subject again, if many of its choices look guilty.

pub type Status =
  | open
  | ended      // Its subject is the example of a cause.
  | fruitless  // It has ended with no variation that passes, and no run has passed since.

// `subject` is the failed combination that the probes start from.
pub type Inquiry {
  pub readonly subject: Combination,
  pub status: Status = :open,
  may_move: Bool,
  steps: Deque<Step>,
  sent: Combination? = none,
  // The steps that were dropped without the probe that they needed.
  missed: List<Step> = [],
  // Whether the subject's phone has gone.
  is_stranded: Bool = false,
}

// What a later `pairs run` needs to carry on with an inquiry.
pub data Progress { subject: Combination, status: Status, may_move: Bool, steps: List<Step> }

// No one change can make a run with two faults pass. So a first round moves on to each variation
// that still fails, which leaves a subject with just one, and a second finds that one's choices.
// The phone is varied first, so that the inquiry can leave a phone that has gone.
pub fn Inquiry.new(take subject: Combination, may_move: Bool) -> Inquiry {
  var steps = Deque<Step>()
  if may_move {
    steps.push_back(:repeat)
    for setting in 0..subject.size { steps.push_back(:move(setting)) }
  }

  steps.push_back(:repeat)
  for setting in 0..subject.size { steps.push_back(:vary(setting)) }
  for _ in 2..failures_for_wide_cause { steps.push_back(:recheck) }
  Inquiry { subject, may_move, steps }
}

// The steps that were missed are only owed if the campaign was cut short. Otherwise one that had
// finished could make more runs.
pub fn Inquiry.progress(self, is_cut_short: Bool) -> Progress {
  steps = @steps.into_list()
  Progress {
    subject: @subject,
    status: @status,
    may_move: @may_move,
    steps: if is_cut_short { @missed + steps } else { steps },
  }
}

pub fn Inquiry.resume(take progress: Progress) -> Inquiry {
  Progress { subject, status, may_move, steps } = take progress
  Inquiry { subject, status, may_move, steps: Deque.of(steps) }
}

// Notes that the subject's phone has gone. An open inquiry starts again from that subject, so that
// it looks for the failure on another phone. A probe that's out then ends as an ordinary run.
pub fn Inquiry.strand(edit self) {
  if @is_stranded { return }
  missed = @missed + @steps.into_list()
  if @status == :open { self = Inquiry.new(@subject, @may_move) }
  @missed = missed
  @is_stranded = true
}

pub fn Inquiry.is_settled(self) -> Bool { @status != :open and @steps.is_empty() }

// Drops the steps that need no run, or that the space has no run for. Returns whether any are left.
pub fn Inquiry.advance(edit self, ledger: Ledger, space: Space) -> Bool {
  while @sent is none and not @steps.is_empty() and @next_probe(ledger, space) is none {
    step = @steps.remove(0)

    // The second round makes up for a move, and a stranded inquiry has noted its steps already.
    if step is :move(_) or @is_stranded { continue }
    if not @candidates(step, ledger, space).is_empty() { @missed.push(step) }
  }

  not @steps.is_empty()
}

// Returns none while a probe is out.
pub fn Inquiry.next_probe(self, ledger: Ledger, space: Space) -> Combination? {
  claim if result is some(probe) { space.allows(probe) }

  if @sent is not none { return none }
  candidates = @candidates(try @steps.first(), ledger, space)
  usable = candidates.filter(each => can_probe(each, ledger, space))

  // The more of a probe's pairs are covered, the less likely it is to bring in a fault of its own.
  usable.min_by(each => {
    covered = pairs_in(each).count(pair => ledger.covers(pair))
    (ledger.times_failed(each), ledger.times_lost(each), -covered)
  })
}

pub fn can_probe(combination: Combination, ledger: Ledger, space: Space) -> Bool {
  space.allows(combination) and ledger.times_lost_since_resume(combination) < max_probe_losses
}

// The runs that would serve for the step, whether or not they can be made.
fn Inquiry.candidates(self, step: Step, ledger: Ledger, space: Space) -> List<Combination> {
  if ledger.times_passed(@subject) > 0 { return [] }
  match step {
    :repeat => if ledger.times_failed(@subject) < 2 { [@subject] } else { [] }
    :recheck => if @looks_flaky(ledger) { [@subject] } else { [] }
    :move(setting) => @variations(ledger, space, setting)
    :vary(setting) =>
      @variations(ledger, space, setting).filter(each => ledger.times_failed(each) == 0)
  }
}

fn Inquiry.looks_flaky(self, ledger: Ledger) -> Bool {
  passes = ledger.runs.filter(run => run.outcome == :passed)
  varied_settings(passes, @subject).size > 2
    and ledger.times_failed(@subject) < failures_for_wide_cause
}

// Whether the subject has been varied, and neither it nor any variation has passed.
pub fn Inquiry.is_fruitless(self, ledger: Ledger) -> Bool {
  passes = ledger.runs.filter(run => run.outcome == :passed)
  ledger.times_passed(@subject) == 0
    and varied_settings(passes, @subject).is_empty()
    and not varied_settings(ledger.runs, @subject).is_empty()
}

// The subject with each other choice for the setting, or nothing if one of those has passed
// already.
fn Inquiry.variations(self, ledger: Ledger, space: Space, setting: Size) -> List<Combination> {
  var variations = List<Combination>()
  for index in 0..space.sizes[setting] {
    if index == @subject[setting] { continue }
    var variation = copy @subject
    variation[setting] = index
    if ledger.times_passed(variation) > 0 { return [] }
    variations.push(variation)
  }

  variations
}

pub fn Inquiry.mark_sent(edit self, take probe: Combination) { @sent = probe }

// Returns false if the run wasn't this inquiry's probe. If it was lost, the step is tried again.
pub fn Inquiry.receive(edit self, run: Run) -> Bool {
  if @sent != run.combination { return false }
  @sent = none
  if run.outcome == :lost { return true }

  step = @steps.pop_front() else panic("a probe is sent for a step")
  if step is :move(_) and run.outcome == :failed {
    @subject = run.combination
    @missed.clear()
    @is_stranded = false
  }

  true
}
