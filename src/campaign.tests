import ./samples { Sample, all_combinations }

// The pairs of the allowed combinations that pass the test, found by trying every one.
fn pairs_where(space: Space, is_included: fn(Combination) -> Bool) -> Set<Pair> {
  included = all_combinations(space).filter(each => space.allows(each) and is_included(each))
  Set.of(included.flat_map(each => pairs_in(each)))
}

test "allowed runs cover every allowed pair" (sample: Sample) {
  space = sample.space()
  ledger = rehearse(space)
  expect ledger.runs.all(run => space.allows(run.combination))
  expect Set.of(ledger.tally(space).covered) == pairs_where(space, _ => true)
}

fn runs_needed(take sizes: List<Size>) -> Int { rehearse(Space { sizes, rules: [] }).runs.size }

test "few runs are needed" {
  expect runs_needed([6, 5, 3, 3]) <= 32              // No design has fewer than 30.
  expect runs_needed(List<Size>.filled(13, 3)) <= 21  // The best known has 15.
}

test "phones that run at the same time aren't given the same pairs" {
  var campaign = Campaign.new(Space { sizes: [3, 3, 3], rules: [] })
  runs = [0, 1, 2].filter_map(phone => campaign.start(phone))
  expect Set.of(runs.flat_map(run => pairs_in(run))).size == 9
  expect campaign.start(0) is none
}
