// Small generated spaces, and slow, obvious answers about them.
import random
import ./pairs { Pair, pairs_in }
import ./space { Combination, Rule, Space, Term }

pub fn rule(terms: [(Size, List<Size>)]) -> Rule {
  Rule { terms: terms.map(((setting, indexes)) => Term { setting, indexes }) }
}

// A space is drawn from a seed, so that most have several settings and rules that interact.
pub data Sample { seed: u32 }

pub fn Sample.space(self) -> Space {
  var rng = random.new(@seed)
  sizes = List<Size>.filled_by(2 + rng.below(4), _ => 1 + rng.below(4))
  var rules = List<Rule>()
  for _ in 0..rng.below(6) {
    var settings = List<Size>.filled_by(sizes.size, setting => setting)
    rng.shuffle(edit settings)
    terms = settings.first_items(2 + rng.below(2)).map(setting => {
      Term { setting, indexes: [rng.below(sizes[setting]), rng.below(sizes[setting])] }
    })

    rules.push(Rule { terms })
  }

  Space { sizes, rules }
}

// Includes the forbidden ones.
pub fn all_combinations(space: Space) -> List<Combination> {
  var combinations: List<Combination> = [[]]
  for size in space.sizes {
    combinations = combinations.flat_map(start => List.filled_by(size, index => start + [index]))
  }

  combinations
}

// The pairs of the allowed combinations that pass the test, found by trying every one.
pub fn pairs_where(space: Space, is_included: fn(Combination) -> Bool) -> Set<Pair> {
  included = all_combinations(space).filter(each => space.allows(each) and is_included(each))
  Set.of(included.flat_map(each => pairs_in(each)))
}
