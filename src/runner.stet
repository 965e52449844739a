// Keeps every phone busy at once, with a task for each, until there's nothing left to run.
import tasks
import ./campaign { Campaign, EndedRun, idle_means_complete }
import ./farm { Answer, Farm, Verdict }
import ./inquiry { Progress }
import ./ledger { Ledger }
import ./plan { Plan, phone_setting }
import ./record
import ./report
import ./space { Combination, Space }

pub type Losses = Int where it >= 1

pub data Patience {
  // How long a run may take before it's lost.
  timeout: Duration,
  // How long a phone rests after a lost run.
  rest: Duration,
  // How many runs in a row a phone may lose before it's taken to have gone.
  max_losses: Losses,
}

const changed = tasks.Notify.new()

shared port Desk = Dispatcher { next_order, finish, retire, progress, campaign_so_far }

// `idle` has the phones that have found nothing to do since the campaign last changed. They can't
// leave yet, since a run that's lost on another phone may give them more.
type Dispatcher { campaign: Campaign, idle: Set<Size> = Set() }
  claim every phone in @idle {
    @campaign.phones.get(phone) is some(:free) and @campaign.has_nothing_for(phone)
  }
  claim every method { @campaign.space == old @campaign.space }
  claim every method { @campaign.retests == old @campaign.retests }
  // Only `finish` records a run, and nothing brings back a phone that has gone.
  claim every method except [finish] { @campaign.ledger.runs == old @campaign.ledger.runs }
  claim every method {
    every at, phone in old @campaign.phones {
      phone is not :gone(_) or @campaign.phones.get(at) == phone
    }
  }

type Order = run(Combination) | leave

// Returns none if the phone has to wait.
fn Dispatcher.next_order(edit self, phone: Size) -> Order? {
  require @campaign.phones[phone] is :free
  claim if result is some(:run(run)) {
    run.get(phone_setting) == phone
      and @campaign.phones == (old @campaign.phones).with_item_at(phone, :running(run))
  } else {
    @campaign.phones == old @campaign.phones
  }

  // No phone is sent away while a run is out, or while a pair or a retest could still be run.
  claim if result is some(:leave) {
    @campaign.is_complete() and every state in @campaign.phones { state is not :running(_) }
  }

  // A phone is kept waiting only if there's nothing for it.
  claim if result is none { @campaign.has_nothing_for(phone) }

  if not @idle.has(phone) {
    if @campaign.start(phone) is some(combination) { return :run(combination) }
    @idle.add(phone)
    if @is_over() { changed.wake_all() }
  }

  if @is_over() { :leave } else { none }
}

fn Dispatcher.is_over(self) -> Bool {
  claim if result { @campaign.is_complete() } by { idle_means_complete(@campaign) }
  claim if result {
    every state in @campaign.phones { state is not :running(_) }
  }

  every phone, state in @campaign.phones { state is :gone(_) or @idle.has(phone) }
}

// Returns the run, and its number.
fn Dispatcher.finish(edit self, combination: Combination, answer: Answer) -> (EndedRun, Int) {
  require @campaign.phones[combination[phone_setting]] == :running(combination)

  // The ledger gains just this run, and it passed or failed only if that was the verdict.
  claim @campaign.ledger.runs.last() is some(run)
    and @campaign.ledger.runs == old @campaign.ledger.runs + [run]
    and run.combination == combination
    and (run.outcome == :passed) == (answer.verdict == :passed)
    and (run.outcome == :failed) == (answer.verdict == :failed)
  claim @campaign.phones == (old @campaign.phones).with_item_at(combination[phone_setting], :free)
  claim @campaign.ledger.runs.last() == result.0.run and result.1 == @campaign.ledger.runs.size

  @rouse()
  ended = @campaign.finish(combination[phone_setting], answer.verdict.outcome, answer.note)
  (ended, @campaign.ledger.runs.size)
}

fn Dispatcher.retire(edit self, phone: Size, reason: Text) {
  claim @campaign.phones == (old @campaign.phones).with_item_at(phone, :gone(reason))

  @rouse()
  @campaign.retire(phone, reason)
}

// The phones that this wakes look again once the calling method has made its change.
fn Dispatcher.rouse(edit self) {
  @idle.clear()
  changed.wake_all()
}

fn Dispatcher.progress(self, is_stopping: Bool) -> List<Progress> {
  @campaign.progress(is_stopping)
}

fn Dispatcher.campaign_so_far(self) -> Campaign {
  claim identical(result, @campaign)

  @campaign
}

spec fn farm_said(combination: [Size], verdict: Verdict) -> Bool {
  any Farm.run(sent) returned reply {
    sent == combination and reply is :ok(answer) and answer.verdict == verdict
  }
}

// If it's canceled or saving fails, the runs in progress are lost, and it returns what's known by
// then.
pub fn run_campaign(plan: Plan, patience: Patience, take begun: Campaign) -> Campaign {
  // No run is recorded as passed or failed unless the farm has said so of that very combination.
  claim before Ledger.record(_, run) {
    match run.outcome {
      :passed => farm_said(run.combination, :passed)
      :failed => farm_said(run.combination, :failed)
      :lost => true
    }
  }

  // What's returned is the desk's own campaign, once every run has been recorded.
  claim last Dispatcher.campaign_so_far returned done and identical(done, result)
  claim before Dispatcher.finish(_, _, _) { not Dispatcher.campaign_so_far called }

  with Desk = Dispatcher { campaign: begun } {
    tasks.each_index(plan.phones().size, phone => work(plan, patience, phone))
    Desk.campaign_so_far()
  }
}

// Whether these are the latest runs that the calling task has recorded, and each of them was lost.
spec fn are_last_losses(runs: [Combination]) -> Bool {
  first = Desk.finish.calls.size - runs.size
  first >= 0 and every at, run in runs {
    Desk.finish.calls[first + at].args.combination == run
      and Desk.finish.calls[first + at].args.answer.verdict == :lost
  }
}

fn work(plan: Plan, patience: Patience, phone: Size) {
  // Each run that's sent is recorded once, with its own answer, before the next is sent.
  claim before Desk.finish(combination, answer) { last send(_, combination, _) returned answer }
  claim before Desk.finish(_, _) { Desk.finish.calls.size + 1 == send.calls.size }
  claim before send(_, _, _) { Desk.finish.calls.size == send.calls.size }
  claim Desk.finish.calls.size == send.calls.size

  // The phone gets just the runs that the desk gives it, and none once the farm says it has gone.
  claim before send(_, combination, _) {
    last Desk.next_order(phone) returned some(:run(given)) and given == combination
  }

  claim before send(_, _, _) {
    not Desk.retire called and every send(_, _, _) returned answer { answer.verdict != :gone }
  }

  // It's only given up after a lost run, and no other phone is given up in its place.
  claim before Desk.retire(retired, _) {
    retired == phone and last send returned answer and answer.verdict is :lost | :gone
  }

  // A run's progress line comes only after that run has been saved.
  claim before report.print_progress(_, number, combination, _) {
    last Desk.finish(combination, _) returned finished
      and finished.1 == number
      and last record.save(number, ended, _) returned true
      and identical(ended, finished.0)
  }

  // The runs that its line speaks of are its last `max_losses`.
  claim before report.losses_reason(_, runs) {
    are_last_losses(runs) and runs.size == patience.max_losses
  }

  var lost = List<Combination>()
  while not tasks.is_canceled() {
    invariant are_last_losses(lost) and lost.size < patience.max_losses

    :ok(:run(combination)) = changed.wait_for_item(() => Desk.next_order(phone)) else return
    answer = send(plan.space, combination, patience.timeout)
    (ended, number) = Desk.finish(combination, answer)
    if answer.verdict.outcome == :lost { lost.push(combination) } else { lost.clear() }

    // A phone that goes can end an inquiry, so it's given up before the inquiries are saved.
    is_stopping = tasks.is_canceled()
    has_gone = answer.verdict == :gone or lost.size >= patience.max_losses
    if has_gone and not is_stopping {
      Desk.retire(phone, report.gone_reason(plan, number, answer, lost))
    }

    if not record.save(number, ended, Desk.progress(is_stopping)) { return tasks.cancel_siblings() }
    report.print_progress(plan, number, combination, answer)
    if has_gone { return }
    if not lost.is_empty() and tasks.sleep(patience.rest) is not :woke { return }
  }
}

// This is the only way to a phone. The campaign is proved to give out only allowed runs, and the
// `require` covers their way here through the desk.
pub fn send(space: Space, combination: [Size], timeout: Duration) -> Answer {
  require space.allows(combination)
  claim before Farm.run(sent) { space.allows(sent) }
  claim Farm.run.calls.size <= 1

  // A run is lost unless the farm answered, and an answer is passed on as it is.
  claim result.verdict == :lost or farm_said(combination, result.verdict)
  claim every Farm.run(_) returned reply {
    if reply is :ok(answer) { result == answer }
  }

  match tasks.limit_waits(timeout, () => Farm.run(combination)) {
    :ok(answer) => answer
    :malformed => Answer { verdict: :lost, note: "the call to the farm broke" }
    :timed_out | :canceled => {
      note = if tasks.is_canceled() { "interrupted" } else { "no answer in {timeout}" }
      Answer { verdict: :lost, note }
    }
  }
}
