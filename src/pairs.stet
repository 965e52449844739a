// Pairs of choices: those of a whole space, and those of one combination.
import ./space { Choice, Combination, Space }

// `first` is the choice for the earlier of two different settings.
pub data Pair { first: Choice, second: Choice }

pub fn Pair.of(one: Choice, other: Choice) -> Pair {
  if one.setting < other.setting {
    Pair { first: one, second: other }
  } else {
    Pair { first: other, second: one }
  }
}

pub fn Pair.is_in(self, combination: [Size]) -> Bool {
  @first.setting < @second.setting and @first.is_in(combination) and @second.is_in(combination)
}

pub fn Pair.belongs_to(self, sizes: [Size]) -> Bool {
  @first.setting < @second.setting < sizes.size
    and @first.index < sizes[@first.setting]
    and @second.index < sizes[@second.setting]
}

pub spec fn Pair.is_allowed(self, space: Space) -> Bool {
  any combination: Combination { space.allows(combination) and @is_in(combination) }
}

// Returns an allowed combination that contains the pair, if there is one.
pub fn Pair.example(self, space: Space) -> Combination? {
  require @belongs_to(space.sizes)
  claim if result is some(found) { space.allows(found) and @is_in(found) }
  claim if result is none {
    every other: Combination { not (space.allows(other) and @is_in(other)) }
  }

  var draft = space.draft_of([])
  draft[@first.setting] = @first.index
  draft[@second.setting] = @second.index
  space.complete(draft)
}

pub fn pairs_in(combination: [Size]) -> List<Pair> {
  claim every pair: Pair { result.has(pair) == pair.is_in(combination) }

  var pairs = List<Pair>()
  for earlier in 0..combination.size {
    first = Choice { setting: earlier, index: combination[earlier] }
    for later in earlier + 1..combination.size {
      invariant every pair: Pair {
        pairs.has(pair)
          == (pair.is_in(combination)
            and (pair.first.setting < earlier
              or (pair.first == first and pair.second.setting < later)))
      }

      pairs.push(Pair { first, second: Choice { setting: later, index: combination[later] } })
    }
  }

  pairs
}

// Each choice makes a pair with each choice of an earlier setting.
pub spec fn pair_count(sizes: [Size]) -> Int {
  last = sizes.last() else return 0
  earlier = sizes[..sizes.size - 1]
  pair_count(earlier) + earlier.sum() * last
}

pub fn all_pairs(sizes: [Size]) -> List<Pair> {
  claim result.size == pair_count(sizes)
  claim every pair: Pair { result.has(pair) == pair.belongs_to(sizes) }

  var pairs = List<Pair>()
  for later in 0..sizes.size {
    invariant pairs.size == pair_count(sizes[..later])

    for earlier in 0..later {
      invariant pairs.size == pair_count(sizes[..later]) + sizes[..earlier].sum() * sizes[later]
      invariant every pair: Pair {
        pairs.has(pair)
          == (pair.belongs_to(sizes)
            and (pair.second.setting < later
              or (pair.second.setting == later and pair.first.setting < earlier)))
      }

      pairs.append(pairs_between(sizes, earlier, later))
    }
  }

  pairs
}

spec fn Pair.is_between(self, sizes: [Size], earlier: Size, later: Size) -> Bool {
  @belongs_to(sizes) and @first.setting == earlier and @second.setting == later
}

fn pairs_between(sizes: [Size], earlier: Size, later: Size) -> List<Pair> {
  require earlier < later < sizes.size
  claim result.size == sizes[earlier] * sizes[later]
  claim every pair: Pair { result.has(pair) == pair.is_between(sizes, earlier, later) }

  var pairs = List<Pair>()
  for first_index in 0..sizes[earlier] {
    first = Choice { setting: earlier, index: first_index }
    for index in 0..sizes[later] {
      invariant every pair: Pair {
        pairs.has(pair)
          == (pair.is_between(sizes, earlier, later)
            and (pair.first.index < first_index
              or (pair.first == first and pair.second.index < index)))
      }

      pairs.push(Pair { first, second: Choice { setting: later, index } })
    }
  }

  pairs
}
