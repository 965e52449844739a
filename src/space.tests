import ./samples { Sample, all_combinations, rule }

test "a rule forbids only what matches all of its terms" {
  space = Space { sizes: [3, 2], rules: [rule([(0, [0, 1]), (1, [1])])] }
  expect all_combinations(space).filter(each => space.allows(each))
    == [[0, 0], [1, 0], [2, 0], [2, 1]]
  expect not space.allows([3, 0]) and not space.allows([0]) and not space.allows([0, 0, 0])
}

test "the search finds a combination exactly when trying them all does" (sample: Sample) {
  space = sample.space()
  allowed = all_combinations(space).filter(each => space.allows(each))
  for setting, size in space.sizes {
    for index in 0..size {
      choice = Choice { setting, index }
      match space.complete(space.draft_of([choice])) {
        some(found) => expect allowed.has(found) and choice.is_in(found)
        none => expect not allowed.any(each => choice.is_in(each))
      }
    }
  }
}

test "a dead end in the last settings isn't met again for each mix of the others" {
  rules = [rule([(38, [0, 1]), (39, [0, 1, 2])]), rule([(38, [2]), (39, [0, 1, 2])])]
  space = Space { sizes: List<Size>.filled(40, 3), rules }
  expect space.complete(space.draft_of([])) is none
}
