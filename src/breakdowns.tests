import ./ledger { Outcome }

const shaky = Choice { setting: 0, index: 0 }

// Each of these fails with the choice, and then passes without it.
fn inquiries_into(subjects: [Combination]) -> List<Run> {
  subjects.flat_map(subject => [
    Run { combination: subject, outcome: Outcome.failed },
    Run { combination: [1, subject[1], subject[2]], outcome: Outcome.passed },
  ])
}

test "a breakdown accounts for a failure before its last pass, unless a variation passed with it" {
  early: List<Combination> = [[0, 0, 9], [0, 8, 8]]
  late: List<Combination> = [[0, 1, 1], [0, 2, 2], [0, 3, 3]]
  pass = Run { combination: [0, 0, 0], outcome: :passed }
  runs = inquiries_into(early) + [pass] + inquiries_into(late)
  expect find_suspects(runs, early + late[..2]).is_empty()
  expect find_suspects(runs, early + late).map(each => (each.choice, each.is_broken()))
    == [(shaky, false)]

  expect find_suspects(runs + [pass], early + late).is_empty()
  found = find_suspects(runs + [Run { ..pass, outcome: :failed }], early + late)
  expect found.size == 1 and found[0].is_broken() and found[0].subjects == early[1..] + late
}
