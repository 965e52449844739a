// The settings that are blamed for the failure of [0, 0, 0].
fn blamed(
  passed: [Combination],
  failed: [Combination] = [],
  lost: [Combination] = [],
) -> List<Size>? {
  runs = passed.map(combination => Run { combination, outcome: :passed })
    + (failed + [[0, 0, 0]]).map(combination => Run { combination, outcome: :failed })
    + lost.map(combination => Run { combination, outcome: :lost })
  cause = try likely_cause(runs, [0, 0, 0])
  cause.choices.map(choice => choice.setting).sorted()
}

test "a choice is blamed if changing it alone gave a pass" {
  expect blamed([[0, 1, 0], [0, 0, 1]], failed: [[1, 0, 0]]) == [1, 2]
}

test "a lost run is no evidence" { expect blamed([[0, 1, 0]], lost: [[1, 0, 0]]) == [1] }

test "a choice that couldn't be changed alone is blamed if the others have passed without it" {
  expect blamed([[0, 0, 1], [1, 1, 0]], failed: [[1, 0, 0]]) == [1, 2]
}

test "no choice is blamed while nothing has passed" { expect blamed([], failed: [[1, 1, 1]]) == [] }

test "a combination that has also passed has no cause" {
  expect blamed([[0, 1, 0], [0, 0, 0]]) is none
}
