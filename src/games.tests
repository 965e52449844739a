// Plays campaigns with no runner and no farm. The test says how each run ends.
import random
import ./campaign { Campaign, EndedRun }
import ./inquiry { Progress }
import ./ledger { Outcome }
import ./space { Combination }

// What a record would keep of one run.
pub data Saved { run: EndedRun, inquiries: List<Progress> }

pub data Game { campaign: Campaign, saved: List<Saved> = [] }

pub fn Game.runs(self) -> List<EndedRun> { @saved.map(each => each.run) }

// Carries on from the saved runs, as a later `pairs run` would.
pub fn Game.restart(edit self, is_stopping: Bool = false) {
  @campaign = Campaign.resume(@campaign.space, @runs(), @campaign.progress(is_stopping))
}

fn Game.start(edit self, phone: Size) -> Combination? {
  run = try @campaign.start(phone)
  expect @campaign.space.allows(run) and run[0] == phone
  run
}

// An outcome of none is a phone that goes.
fn Game.finish(edit self, phone: Size, outcome: Outcome?, is_stopping: Bool = false) {
  run = @campaign.finish(phone, outcome else :lost)
  if outcome is none { @campaign.retire(phone, "gone") }
  @saved.push(Saved { run, inquiries: @campaign.progress(is_stopping) })
}

// The phone makes one run, if it has any.
pub fn Game.turn(edit self, phone: Size, outcome_of: fn(Combination) -> Outcome?) {
  if @start(phone) is some(run) { @finish(phone, outcome_of(run)) }
}

// The phones take turns until none has a run, or each has had `most_turns`.
pub fn Game.take_turns(
  edit self,
  outcome_of: fn(Combination) -> Outcome?,
  most_turns: Int = Int.max_value(),
  restarts_each_time: Bool = false,
) {
  for _ in 0..most_turns {
    before = @saved.size
    for phone in 0..@campaign.phones.size {
      @turn(phone, outcome_of)
      if restarts_each_time { @restart() }
    }

    if @saved.size == before { return }
  }
}

// The phones start and finish in a random order. After `most_runs` a signal comes, which loses the
// runs that are out. Returns whether the campaign had ended before that.
pub fn Game.play_at_random(
  edit self,
  seed: u32,
  outcome_of: fn(Combination) -> Outcome?,
  most_runs: Int = 2000,
) -> Bool {
  var rng = random.new(seed), phones = List<Size>.filled_by(@campaign.phones.size, phone => phone)
  for _ in 0..most_runs {
    rng.shuffle(edit phones)
    for phone in phones { _ = @start(phone) }
    phone = phones.first_where(each => @campaign.phones[each] is :running(_)) else return true
    :running(run) = @campaign.phones[phone] else panic("it was just found running")
    @finish(phone, outcome_of(run))
  }

  for phone in phones {
    if @campaign.phones[phone] is :running(_) { @finish(phone, :lost, is_stopping: true) }
  }

  false
}
