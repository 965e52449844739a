// Decides what each phone runs next. There's no fixed schedule: a run is designed at the moment
// that a phone is free, from the pairs that are still wanted then.
import ./design { Designer }
import ./ledger { Ledger, Outcome, Run }
import ./pairs { Pair, all_pairs, pairs_in }
import ./plan { phone_setting }
import ./space { Combination, Rule, Space, Term }

pub type Phone = free | running(Combination) | gone(reason: Text)

pub type Campaign {
  pub readonly space: Space,
  pub readonly ledger: Ledger,
  pub readonly phones: List<Phone>,
  // The allowed pairs that still need a run.
  open: Set<Pair>,
}

pub fn Campaign.new(take space: Space) -> Campaign {
  open = Set.of(all_pairs(space.sizes).filter(pair => pair.example(space) is not none))
  phones = List.filled(space.sizes[phone_setting], Phone.free)
  Campaign { space, ledger: Ledger.new(), phones, open }
}

// Gives a free phone its next run, if there's anything for it to do now.
pub fn Campaign.start(edit self, phone: Size) -> Combination? {
  claim if result is some(run) { @space.allows(run) and run.get(phone_setting) == phone }
  claim if result is some(run) {
    (old @phones)[phone] is :free and @phones[phone] == :running(run)
  }

  if @phones[phone] is not :free { return none }
  combination = try @covering_run(phone)
  @phones[phone] = :running(combination)
  combination
}

fn Campaign.covering_run(self, phone: Size) -> Combination? {
  designer = Designer.new(@space.sizes, phone, @wanted(), @ledger.losing_streak(phone))
  for target in designer.targets() {
    if designer.build(@space, target) is some(combination) { return combination }
  }

  none
}

// The open pairs, apart from those that are being run now.
fn Campaign.wanted(self) -> Set<Pair> {
  var wanted = copy @open
  for phone in @phones {
    if phone is :running(combination) { remove_pairs(edit wanted, combination) }
  }

  wanted
}

fn remove_pairs(edit pairs: Set<Pair>, combination: [Size]) {
  for pair in pairs_in(combination) { pairs.swap_remove(pair) }
}

// Records how the phone's run ended.
pub fn Campaign.finish(edit self, phone: Size, outcome: Outcome, note: Str = "") {
  :running(combination) = replace(edit @phones[phone], :free) else panic("the phone has no run")
  if outcome != :lost { remove_pairs(edit @open, combination) }
  @ledger.record(Run { combination, outcome, note })
}

// Gives the phone no more runs.
pub fn Campaign.retire(edit self, phone: Size, reason: Str) {
  require @phones[phone] is :free

  @phones[phone] = :gone(reason)
}

// What's allowed on the phones that haven't gone.
pub fn Campaign.reachable(self) -> Space {
  var gone = List<Size>()
  for at, phone in @phones {
    if phone is :gone(_) { gone.push(at) }
  }

  @space.with_rules([Rule { terms: [Term { setting: phone_setting, indexes: gone }] }])
}

// The runs that would be made if the phones took turns, and every run passed.
pub fn rehearse(take space: Space) -> Ledger {
  var campaign = Campaign.new(space)
  while not campaign.open.is_empty() {
    runs_before = campaign.ledger.runs.size
    for phone in 0..campaign.phones.size {
      if campaign.start(phone) is not none { campaign.finish(phone, :passed) }
    }

    if campaign.ledger.runs.size == runs_before { panic("some phone can run each allowed pair") }
  }

  campaign.ledger
}
