import random
import ./games { Game }
import ./samples { Sample, all_combinations, pairs_where, rule }
import ./space { Choice }

test "allowed runs cover every allowed pair" (sample: Sample) {
  space = sample.space()
  ledger = rehearse(space)
  expect ledger.runs.all(run => space.allows(run.combination))
  expect Set.of(ledger.tally(space).covered) == pairs_where(space, _ => true)
}

fn runs_needed(take sizes: List<Size>) -> Int { rehearse(Space { sizes, rules: [] }).runs.size }

test "few runs are needed" {
  expect runs_needed([6, 5, 3, 3]) <= 32              // No design has fewer than 30.
  expect runs_needed(List<Size>.filled(13, 3)) <= 21  // The best known has 15.
}

test "phones that run at the same time aren't given the same pairs" {
  var campaign = Campaign.new(Space { sizes: [3, 3, 3], rules: [] })
  runs = [0, 1, 2].filter_map(phone => campaign.start(phone))
  expect Set.of(runs.flat_map(run => pairs_in(run))).size == 9
  expect campaign.start(0) is none
}

test "the end of one phone's run frees no other, and brings none back" {
  var campaign = Campaign.new(Space { sizes: [3, 3, 3], rules: [] })
  campaign.retire(0, "withdrawn")
  busy = campaign.start(1) else panic("nothing has been run yet")
  expect campaign.start(2) is not none
  campaign.finish(2, each(Outcome.all))
  expect campaign.phones == [:gone("withdrawn"), :running(busy), :free]
  expect campaign.start(0) is none and campaign.start(1) is none
}

// Plays a campaign to its end, with the phones starting and finishing in a random order.
// `outcome_of` returns none for a phone that goes.
fn play(space: Space, seed: u32, outcome_of: fn(Combination) -> Outcome?) -> Campaign {
  play_on(Campaign.new(space), seed, outcome_of)
}

fn play_on(
  take campaign: Campaign,
  seed: u32,
  outcome_of: fn(Combination) -> Outcome?,
) -> Campaign {
  var game = Game { campaign }
  expect game.play_at_random(seed, outcome_of) and game.campaign.ledger.runs.size < 2000
  game.campaign
}

// A fault makes each run fail that has all of its choices.
type Fault = List<Choice>

fn fault(choices: [(Size, Size)]) -> Fault {
  choices.map(((setting, index)) => Choice { setting, index })
}

fn outcome_with(faults: [Fault], run: [Size]) -> Outcome {
  if faults.any(each => each.all(choice => choice.is_in(run))) { :failed } else { :passed }
}

fn causes_of(campaign: Campaign) -> Set<Fault> {
  Set.of(campaign.diagnosis.causes.map(cause => cause.choices.sorted_by(choice => choice.setting)))
}

// Whether these are the likely causes, with no breakdown or outage beside them.
fn blames_only(campaign: Campaign, faults: [Fault]) -> Bool {
  causes_of(campaign) == Set.of(faults)
    and campaign.diagnosis.hazards.all(hazard => hazard is :cause(_))
}

const bank = Space { sizes: [4, 4, 3, 3], rules: [] }

// Expects that exactly these faults are blamed, and that every pair that can pass is covered.
fn check_diagnosis(space: Space, faults: [Fault], seed: u32) {
  done = play(space, seed, run => outcome_with(faults, run))
  tally = done.ledger.tally(space)
  expect blames_only(done, faults)
  expect Set.of(tally.covered) == pairs_where(space, run => outcome_with(faults, run) == :passed)
  expect tally.untested.is_empty()
}

test "any one faulty pair or choice is found, and spoils no other pair" {
  for at, pair in all_pairs(bank.sizes) {
    check_diagnosis(bank, [[pair.first, pair.second]], u32(at))
    check_diagnosis(bank, [[pair.first]], u32(at))
    check_diagnosis(bank, [[pair.second]], u32(at))
  }
}

test "two faults in the same run are told apart" (seed: u32) {
  check_diagnosis(bank, [fault([(1, 0)]), fault([(2, 0), (3, 0)])], seed)
}

test "a fault that two languages share gives a cause for each" (seed: u32) {
  check_diagnosis(bank, [fault([(1, 0), (2, 0)]), fault([(1, 1), (2, 0)])], seed)
}

test "a failure is followed up on other phones when its own has gone" (seed: u32) {
  faults = [fault([(1, 0), (2, 0)])]
  var doomed: Size? = none
  done = play(bank, seed, run => {
    if doomed == run[0] { return none }
    outcome = outcome_with(faults, run)
    if outcome == :failed and doomed is none { doomed = run[0] }
    outcome
  })

  expect blames_only(done, faults)
}

test "a run that fails a few times by chance is blamed on nothing" (seed: u32) {
  var unlucky: Combination? = none, failures_left = each(1..=3)
  done = play(bank, seed, run => {
    if unlucky is none { unlucky = run }
    if unlucky != run or failures_left == 0 { return :passed }
    failures_left -= 1
    :failed
  })

  expect blames_only(done, []) and done.open.is_empty()
}

// The app's server goes down for good, after so many runs have passed.
fn play_with_outage(space: Space, sound_runs: Int, seed: u32) -> Campaign {
  var runs = 0
  play(space, seed, _ => {
    runs += 1
    if runs <= sound_runs { :passed } else { :failed }
  })
}

test "an outage doesn't lead to one inquiry after another" {
  // This takes 48 runs if all goes well.
  space = Space { sizes: [8, 6, 3, 4, 2, 2, 3, 3], rules: [] }
  done = play_with_outage(space, 15, 0)
  expect done.ledger.runs.size < 200
}

test "whenever an outage begins, the campaign costs only a few times the planned runs" {
  // These have from 1,024 to 20,736 combinations.
  sizes: List<Size> = each([8, 6, 3, 4, 2, 2, 3, 3], [4, 4, 4, 4, 4], [3, 3, 3, 3, 3, 3, 3])
  space = Space { sizes, rules: [] }
  planned = runs_needed(sizes)
  for sound_runs in 0..planned {
    done = play_with_outage(space, sound_runs, u32(sound_runs))
    expect done.ledger.runs.size <= 8 * planned
    expect done.ledger.tally(space).untested.is_empty()
  }
}

test "failures are looked into again once an outage is over" {
  space = Space { sizes: [8, 6, 3, 4, 2, 2, 3, 3], rules: [] }
  faults = [fault([(0, 7), (1, 5)])]
  var campaign = Campaign.new(space), had_outage = false
  for turn in 0..4000 {
    had_outage = had_outage or campaign.diagnosis.is_outage()
    run = campaign.start(turn % 8) else continue
    is_down = turn >= 15 and not had_outage
    campaign.finish(turn % 8, if is_down { :failed } else { outcome_with(faults, run) })
  }

  expect had_outage and not campaign.diagnosis.is_outage()
  expect causes_of(campaign).has(faults[0])
}

test "whenever an outage begins and ends, nothing is blamed if a run has passed since" (
  sample: Sample,
  seed: u32,
) {
  space = sample.space()
  var rng = random.new(seed), runs = 0
  first = 1 + rng.below(10)
  last = first + rng.below(40)
  done = play(space, seed, _ => {
    runs += 1
    if first <= runs <= last { :failed } else { :passed }
  })

  if runs > last { expect blames_only(done, []) and done.open.is_empty() }
}

// Each run that has the hang in it is lost, and a phone is given up at its third loss in a row.
fn play_with_hang(
  space: Space,
  hang: Fault,
  faults: [Fault],
  seed: u32,
  retests: [Combination] = [],
) -> Campaign {
  var losses = List<Int>.filled(space.sizes[0], 0)
  play_on(Campaign.new(space, retests), seed, run => {
    is_lost = hang.all(choice => choice.is_in(run))
    losses[run[0]] = if is_lost { losses[run[0]] + 1 } else { 0 }
    if losses[run[0]] == 3 { none } else if is_lost { :lost } else { outcome_with(faults, run) }
  })
}

test "a phone isn't used up on one run that hangs, while another would test a pair" {
  rules = [rule([(1, [1]), (2, [1])]), rule([(1, [0]), (3, [1])])]
  space = Space { sizes: [2, 2, 3, 2], rules }
  hang = fault([(0, 1), (2, 1)])
  done = play_with_hang(space, hang, [], u32(each(0..100)))
  expect done.ledger.tally(space).untested == [Pair.of(hang[0], hang[1])]
}

test "a phone isn't used up on a probe that hangs, and then blamed for the failure" {
  faults = [fault([(0, 1), (2, 1)])]
  done = play_with_hang(
    Space { sizes: [2, 2, 3, 3], rules: [] },
    fault([(0, 1), (1, 0)]),
    faults,
    u32(each(0..100)),
  )
  expect blames_only(done, faults)
}

test "the phones aren't used up on a pair that hangs, while a pair beside it is untested" {
  space = Space { sizes: [2, 2, 2, 2], rules: [] }
  hang = fault([(2, 1), (3, 0)])
  done = play_with_hang(space, hang, [], u32(each(0..100)))
  expect done.ledger.tally(space).untested == [Pair.of(hang[0], hang[1])]
}

test "any one pair or choice that hangs the app leaves no other pair untested" {
  space =
    each(bank, Space { sizes: [2, 3, 2, 2], rules: [] }, Space { sizes: [3, 2, 2], rules: [] })
  seed = u32(each(0..4))
  is_retested = each(false, true)
  for pair in all_pairs(space.sizes) {
    hangs: List<Fault> = [[pair.first, pair.second], [pair.first], [pair.second]]
    for hang in hangs {
      hanging = all_combinations(space).filter(run => hang.all(choice => choice.is_in(run)))
      done = play_with_hang(space, hang, [], seed, if is_retested { hanging } else { [] })
      expect Set.of(done.ledger.tally(space).covered)
        == pairs_where(space, run => not hang.all(choice => choice.is_in(run)))
    }
  }
}

test "whatever the runs do, it ends, and each pair that a phone can still run has been tried" (
  sample: Sample,
  seed: u32,
  failure_rate: u8,
) {
  space = sample.space()
  var rng = random.new(seed)
  done = play(space, seed, _ => match rng.below(30) {
    0 => none
    1..=6 => :lost
    else => if rng.below(255) < failure_rate { :failed } else { :passed }
  })

  runnable = pairs_where(space, run => done.phones[run[0]] is :free)
  expect not done.ledger.tally(space).untested.any(pair => runnable.has(pair))
  expect done.diagnosis.unexplained.is_empty()
}

fn some_faults() -> List<Fault> {
  each(
    [fault([(1, 0), (2, 0)])],
    [fault([(0, 0), (3, 0)])],
    [fault([(1, 0)]), fault([(2, 0), (3, 0)])],
    [fault([(1, 0), (2, 0)]), fault([(1, 1), (2, 0)])],
  )
}

test "a campaign that's started again after every run makes the same probes, and no more" {
  faults = some_faults()
  var whole = Game { campaign: Campaign.new(bank) }, broken = copy whole
  whole.take_turns(run => outcome_with(faults, run))
  broken.take_turns(run => outcome_with(faults, run), restarts_each_time: true)
  expect broken.runs() == whole.runs() and blames_only(broken.campaign, faults)
}

test "a failure gets the probes that it missed, whenever the phones went" {
  faults = some_faults()
  sound_turns = each(0..40)
  going: List<Size> = each([0, 1, 2, 3], [0], [1, 2, 3])
  var game = Game { campaign: Campaign.new(bank) }
  for turn in 0..200 {
    goes = turn >= sound_turns and going.has(turn % 4)
    game.turn(turn % 4, run => if goes { none } else { outcome_with(faults, run) })
  }

  game.restart()
  game.take_turns(run => outcome_with(faults, run))
  expect blames_only(game.campaign, faults)
}

test "a probe is still made after two signals have lost it" {
  faults = [fault([(1, 0), (2, 0)])]
  var game = Game { campaign: Campaign.new(Space { sizes: [1, 2, 2], rules: [] }) }
  for _ in 0..10 {
    for _ in 0..2 {
      game.turn(0, _ => :lost)
      game.restart(is_stopping: true)
    }

    game.turn(0, run => outcome_with(faults, run))
  }

  expect blames_only(game.campaign, faults)
  expect game.campaign.ledger.times_failed([0, 0, 0]) >= 2
}

fn runs_on(campaign: Campaign, phone: Size) -> List<Combination> {
  campaign.ledger.runs.map(run => run.combination).filter(run => run[0] == phone)
}

test "a phone makes its retests in order, before its probes and other runs" (seed: u32) {
  retests: List<Combination> = [[1, 3, 2, 2], [0, 3, 1, 0], [1, 0, 0, 1], [1, 3, 0, 0]]
  faults = [fault([(1, 3)])]
  done = play_on(Campaign.new(bank, retests), seed, run => outcome_with(faults, run))
  expect runs_on(done, 0)[0] == retests[1]
  expect runs_on(done, 1).first_items(3) == [retests[0], retests[2], retests[3]]
  expect blames_only(done, faults)
}

test "a lost retest waits until its phone has completed a run, or has no other" {
  var losses_left = 3
  done = play_on(Campaign.new(Space { sizes: [1, 3], rules: [] }, [[0, 2], [0, 1]]), 0, run => {
    if run != [0, 2] or losses_left == 0 { return :passed }
    losses_left -= 1
    :lost
  })

  expect runs_on(done, 0).map(run => run[1]) == [2, 0, 1, 2, 2, 2]
}

test "a retest is made though its pairs are covered, and its failure is looked into" (seed: u32) {
  var game = Game { campaign: Campaign.new(bank) }
  game.take_turns(_ => :passed)
  unseen = all_combinations(bank).filter(run => game.campaign.ledger.times_passed(run) == 0)
  retest = unseen[seed % unseen.size]
  made = game.runs()[0].run.combination
  resumed = Campaign.resume(bank, game.runs(), [], [made, retest])
  done = play_on(resumed, seed, run => if run == retest { :failed } else { :passed })
  expect done.ledger.runs[game.runs().size].combination == retest
  expect done.ledger.times_passed(made) == 1
  expect done.diagnosis.causes.map(cause => cause.example) == [retest]
  expect done.diagnosis.hazards.size == 1
}

test "a retest is made even if a known cause is in it" {
  faults = [fault([(1, 0)])]
  var game = Game { campaign: Campaign.new(bank) }
  game.take_turns(run => outcome_with(faults, run))
  retests = all_combinations(bank).filter(run => run[1] == 0)
  resumed = Campaign.resume(bank, game.runs(), game.campaign.progress(false), retests)
  done = play_on(resumed, 0, run => outcome_with(faults, run))
  expect retests.all(run => done.ledger.times_failed(run) > 0)
  expect blames_only(done, faults)
}

test "whatever the runs do, each allowed retest is completed unless its phone has gone" (
  sample: Sample,
  seed: u32,
  failure_rate: u8,
) {
  space = sample.space()
  var rng = random.new(seed), retests = all_combinations(space)
  rng.shuffle(edit retests)
  retests.truncate(rng.below(20))
  done = play_on(Campaign.new(space, retests), seed, _ => match rng.below(30) {
    0 => none
    1..=6 => :lost
    else => if rng.below(255) < failure_rate { :failed } else { :passed }
  })

  for run in retests.filter(run => space.allows(run) and done.phones[run[0]] is :free) {
    expect done.ledger.times_passed(run) + done.ledger.times_failed(run) > 0
  }

  expect done.diagnosis.unexplained.is_empty()
}

test "a lost retest waits for a probe too" {
  var campaign = Campaign.new(Space { sizes: [1, 3], rules: [] }, [[0, 2], [0, 1]])
  for (choice, outcome) in [
    (2, Outcome.failed),
    (1, Outcome.lost),
    (2, Outcome.failed),
    (1, Outcome.passed),
  ] {
    expect campaign.start(0) is some(run) and run[1] == choice
    campaign.finish(0, outcome)
  }
}

test "a retest's saved losses count toward its turn, and toward its phone's wait" {
  (outcomes, next): (List<Outcome>, Size) = each(([:lost, :passed], 1), ([:passed, :lost], 3))
  earlier = outcomes.map(outcome => {
    EndedRun { run: Run { combination: [0, if outcome == :lost { 2 } else { 0 }], outcome } }
  })

  var campaign = Campaign.resume(Space { sizes: [1, 4], rules: [] }, earlier, [], [[0, 2], [0, 1]])
  expect campaign.start(0) == [0, next]
}

test "one phone at a time probes a cause in doubt, and another takes over if it goes" {
  runs: List<(Combination, Outcome)> = [
    ([0, 0], :failed),
    ([1, 0], :failed),
    ([0, 1], :passed),
    ([1, 1], :passed),
  ]
  earlier = runs.map(((combination, outcome)) => {
    left_failing = if outcome == :failed { pairs_in(combination) } else { [] }
    EndedRun { run: Run { combination, outcome }, left_failing }
  })

  inquiry = Progress { subject: [0, 0], status: :ended, may_move: true, steps: [] }
  var campaign = Campaign.resume(Space { sizes: [2, 2], rules: [] }, earlier, [inquiry])
  expect campaign.start(0) == [0, 0] and campaign.start(1) is none
  campaign.finish(0, :lost)
  campaign.retire(0, "gone")
  expect campaign.start(1) == [1, 0]
  expect campaign.finish(1, :failed).probe_of == [1, 0] and campaign.start(1) is none
}

const roomy = Space { sizes: [4, 4, 4, 4, 4, 4, 4], rules: [] }
const shaky = Choice { setting: 3, index: 0 }

fn broken_of(campaign: Campaign) -> List<Choice> {
  campaign.diagnosis.breakdowns().map(each => each.choice)
}

test "a fault is still found beside a breakdown" (seed: u32) {
  faults = [fault([(1, 1), (2, 2)])]
  var has_passed = false
  done = play(roomy, seed, run => {
    outcome = if has_passed and shaky.is_in(run) { :failed } else { outcome_with(faults, run) }
    if outcome == :passed and shaky.is_in(run) { has_passed = true }
    outcome
  })

  expect broken_of(done) == [shaky] and done.ledger.runs.size <= 200
  expect causes_of(done) == Set.of(faults) and not done.diagnosis.is_outage()
}

// The choice passes once, and the phone that it passed on then goes.
fn play_with_no_repeat(space: Space, seed: u32) -> Campaign {
  var doomed: Size? = none
  play(space, seed, run => {
    if doomed == run[0] { return none }
    if not shaky.is_in(run) { return :passed }
    if doomed is not none { return :failed }
    doomed = run[0]
    :passed
  })
}

test "a breakdown whose pass can't be repeated is named, unless it gives under six causes" (
  seed: u32,
) {
  // With the second seed, the sixth failure comes after the last pass, and so doesn't count.
  done = play_with_no_repeat(roomy, each(seed, 1281))
  runs = done.ledger.runs
  last_pass = runs.find_last_where(run => run.outcome == :passed) else panic("the choice passed")
  counted = done.diagnosis.causes.count(cause => {
    runs[..last_pass].any(run => run.combination == cause.example)
  })

  expect runs.size <= 200 and not done.diagnosis.is_outage()
  expect broken_of(done) == [shaky] or (broken_of(done).is_empty() and counted < 6)
}

test "on a wide plan, a breakdown whose pass can't be repeated ends within 400 runs" {
  done = play_with_no_repeat(Space { sizes: List<Size>.filled(15, 4), rules: [] }, u32(each(0..3)))
  expect broken_of(done) == [shaky] and done.ledger.runs.size <= 400
}

test "a choice with many faults has its pass repeated, and isn't taken to have broken down" {
  // The choice works with just the first of ten languages.
  space = Space { sizes: [1, 2, 10], rules: [] }
  faults = List.filled_by(9, at => fault([(1, 0), (2, at + 1)]))
  done = play(space, 0, run => outcome_with(faults, run))
  expect done.ledger.times_passed([0, 0, 0]) > 1 and broken_of(done).is_empty()
  expect blames_only(done, faults)
}

test "a breakdown is still known after a restart, until a run with the choice passes" {
  var game = Game { campaign: Campaign.new(roomy) }, has_passed = false
  for turn in 0..1000 {
    game.turn(turn % 4, run => {
      if shaky.is_in(run) and replace(edit has_passed, true) { :failed } else { :passed }
    })

    if not broken_of(game.campaign).is_empty() { break }
  }

  game.restart()
  expect broken_of(game.campaign) == [shaky]
  game.take_turns(_ => :passed)
  expect broken_of(game.campaign).is_empty()
}
