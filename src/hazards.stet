// What runs keep clear of, since they'd be expected to fail with it, and the parts of a space that
// do keep clear.
import ./causes { Cause }
import ./pairs { Pair }
import ./space { Choice, Combination, Rule, Space, Term }

pub type Hazard =
  | cause(Cause)       // A likely cause of failure.
  | breakdown(Choice)  // A choice that has passed, and so isn't a cause, but has stopped working.
  | outage             // No run is clear of this, so each pair that's left is just tried once.

pub fn Hazard.is_in(self, combination: [Size]) -> Bool {
  match self {
    :cause(cause) => cause.is_in(combination)
    :breakdown(choice) => choice.is_in(combination)
    :outage => true
  }
}

fn Hazard.rule(self) -> Rule {
  claim every run: Combination { result.forbids(run) == @is_in(run) }

  match self {
    :cause(cause) => Rule { terms: cause.choices.map(choice => term_for(choice)) }
    :breakdown(choice) => Rule { terms: [term_for(choice)] }
    :outage => Rule { terms: [] }
  }
}

fn term_for(choice: Choice) -> Term { Term { setting: choice.setting, indexes: [choice.index] } }

// The part of the space that has none of the hazards in it.
pub fn clear_part(space: Space, hazards: [Hazard]) -> Space {
  claim result.sizes == space.sizes
  claim every run: Combination {
    result.allows(run) == (space.allows(run) and not hazards.any(hazard => hazard.is_in(run)))
  }

  space.with_rules(hazards.map(hazard => hazard.rule()))
}

// Whether the run has the pair, and keeps clear of each hazard that such a run can, earliest first.
pub spec fn is_clearest(run: Combination, pair: Pair, space: Space, hazards: [Hazard]) -> Bool {
  claim if result { space.allows(run) and pair.is_in(run) }

  last = hazards.last() else return space.allows(run) and pair.is_in(run)
  earlier = hazards[..hazards.size - 1]
  is_avoidable = any other: Combination {
    is_clearest(other, pair, space, earlier) and not last.is_in(other)
  }

  is_clearest(run, pair, space, earlier) and not (is_avoidable and last.is_in(run))
}

// However many hazards are known, they never rule out the last run for a pair.
pub proof fn has_clearest_run(pair: Pair, space: Space, hazards: [Hazard]) {
  require pair.is_allowed(space)
  claim any run: Combination { is_clearest(run, pair, space, hazards) }

  if not hazards.is_empty() { has_clearest_run(pair, space, hazards[..hazards.size - 1]) }
}

// The part of the space that's clear of each hazard that the pair can do without.
pub fn clearest_part(space: Space, hazards: [Hazard], pair: Pair) -> Space {
  claim every run: Combination {
    if result.allows(run) { space.allows(run) }
  }

  claim every run: Combination {
    (result.allows(run) and pair.is_in(run)) == is_clearest(run, pair, space, hazards)
  }

  var part = copy space
  for hazard in hazards {
    narrower = part.with_rules([hazard.rule()])
    if pair.example(narrower) is not none { part = narrower }
  }

  part
}
