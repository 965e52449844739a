import sim
import ./pairs { Pair, pairs_in }
import ./samples { all_combinations, pairs_where }
import ./space { Choice }

const plan_source = `
  {
    "settings": {
      "phone": ["a", "b", "c"],
      "language": ["en", "de", "ar"],
      "size": ["small", "big"],
      "sign_in": ["pin", "face"]
    },
    "forbidden": [{"phone": ["a", "b"], "sign_in": ["face"]}]
  }
  `

const patience = Patience { timeout: 10m, rest: 30s, max_losses: 3 }

// What the farm saw, kept apart from the program's own books.
shared port Witness = Rack { begin, end, passes }

type Rack { busy: Set<Size> = Set(), passed: Set<Pair> = Set() }

fn Rack.begin(edit self, combination: [Size]) {
  expect not (combination[0] < 2 and combination[3] == 1)  // The plan forbids this.
  expect @busy.add(combination[0])
}

fn Rack.end(edit self, combination: [Size], answer: Answer?) {
  @busy.swap_remove(combination[0])
  if answer?.verdict == :passed { @passed.extend(pairs_in(combination)) }
}

fn Rack.passes(self) -> Set<Pair> { @passed }

// Each run takes a minute, unless it hangs.
type FakeFarm = steady | loses_phone(Size) | hangs_on(List<Choice>) | erratic

FakeFarm is Farm {
  fn run(self, combination: [Size]) -> Farm.run {
    Witness.begin(combination)
    hangs = self is :hangs_on(choices) and choices.all(choice => choice.is_in(combination))
    duration = if hangs { 24h } else { 1m }
    if tasks.sleep(duration) is not :woke {
      Witness.end(combination, none)
      return :timed_out
    }

    answer = match self {
      :loses_phone(phone) if phone == combination[0] => Answer { verdict: :gone }
      :erratic => match Sim.below(20) {
        0 => Answer { verdict: :gone, note: "withdrawn" }
        1..=4 => Answer { verdict: :lost }
        5..=7 => Answer { verdict: :failed }
        else => Answer { verdict: :passed }
      }
      else => Answer { verdict: :passed }
    }

    Witness.end(combination, answer)
    :ok(answer)
  }
}

with Witness = Rack {}

fn run_on(farm: FakeFarm) -> Campaign {
  plan = Plan.parse(plan_source)
  with Farm = farm, record.Keeper = record.Shelf.no_record {
    run_campaign(plan, patience, Campaign.new(plan.space))
  }
}

// Whether the covered pairs are just those that can be run without this choice.
fn covers_all_without(done: Campaign, setting: Size, index: Size) -> Bool {
  Set.of(done.ledger.tally(done.space).covered)
    == pairs_where(done.space, run => run[setting] != index)
}

test "the phones work at the same time" {
  started = Clock.now()
  done = run_on(:steady)
  expect done.ledger.tally(done.space).covered.size == 35
  expect done.ledger.runs.size >= 9 and Clock.now() - started < 5m
}

test "when a phone goes, the others take over all that they can" {
  phone: Size = each(0..3)
  done = run_on(:loses_phone(phone))
  expect covers_all_without(done, 0, phone)
  expect done.ledger.runs.count(run => run.outcome == :lost) == 1
}

test "a phone that never answers is given up, after its rests" {
  started = Clock.now()
  done = run_on(:hangs_on([Choice { setting: 0, index: 1 }]))
  expect covers_all_without(done, 0, 1)

  // The plan allows this phone no other way to sign in.
  expect done.phones[1] == :gone("it lost 3 runs in a row, all with sign_in=pin")
  expect done.ledger.runs.count(run => run.note == "no answer in 600s") == 3
  expect Clock.now() - started >= 31m
}

test "a choice that hangs the app doesn't use up the phones before the other pairs are covered" {
  (setting, index): (Size, Size) = each((1, 0), (1, 1), (1, 2), (2, 0), (2, 1), (3, 1))
  done = run_on(:hangs_on([Choice { setting, index }]))
  expect covers_all_without(done, setting, index)
}

test "whatever the farm does, only real passes count, and no testable pair is left untested" {
  done = simulate(() => run_on(:erratic))
  tally = done.ledger.tally(done.space)
  expect tally.covered.all(pair => Witness.passes().has(pair))
  expect tally.covered.size + tally.failing.size + tally.untested.size == 35

  // This goes by the ledger, since the farm's word that a phone has gone can itself be lost.
  for at, run in done.ledger.runs {
    if run.note == "withdrawn" {
      expect done.ledger.runs[at + 1..].all(later => later.combination[0] != run.combination[0])
    }
  }

  for combination in all_combinations(done.space) {
    if done.space.allows(combination) and done.phones[combination[0]] is :free {
      expect not tally.untested.any(pair => pair.is_in(combination))
    }
  }
}
