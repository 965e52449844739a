import ./samples { Sample, all_combinations }

expect all_pairs([4, 3, 2]).size == 4 * 3 + 4 * 2 + 3 * 2

test "a space's pairs are those of its combinations, each listed once" (sample: Sample) {
  space = sample.space()
  pairs = all_pairs(space.sizes)
  expect Set.of(pairs) == Set.of(all_combinations(space).flat_map(each => pairs_in(each)))
  expect Set.of(pairs).size == pairs.size
}
