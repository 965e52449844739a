// Designs one phone's next run. It's greedy: it aims at one wanted pair, and fills in the other
// settings to take in as many more as it can.
import ./pairs { Pair }
import ./plan { phone_setting }
import ./space { Choice, Combination, Space, completes }

pub type Designer {
  pub readonly phone: Size,
  pub readonly wanted: Set<Pair>,
  // For each choice of each setting, how many wanted pairs have it.
  demand: List<List<Int>>,
  // The runs that the phone has lost since it last completed one.
  lost: List<Combination>,
}

pub fn Designer.new(
  sizes: [Size],
  phone: Size,
  take wanted: Set<Pair>,
  take lost: List<Combination>,
) -> Designer {
  claim result.phone == phone and identical(result.wanted, old wanted)

  var demand = sizes.map(size => List.filled(size, 0))
  for pair in wanted {
    demand[pair.first.setting][pair.first.index] += 1
    demand[pair.second.setting][pair.second.index] += 1
  }

  Designer { phone, wanted, demand, lost }
}

fn Designer.demand_for(self, choice: Choice) -> Int { @demand[choice.setting][choice.index] }

// A run may have been lost because one of its choices hangs the app. So the next steers away from
// them, or a sound phone would be given up with its other pairs untested.
fn Designer.risk(self, choice: Choice) -> Int {
  if choice.setting == phone_setting { 0 } else { @lost.count(run => choice.is_in(run)) }
}

fn Designer.can_aim_at(self, pair: Pair) -> Bool {
  pair.first.setting != phone_setting or pair.first.index == @phone
}

// The wanted pairs that don't name another phone, best first. A pair that was itself lost comes
// after one that only shares a choice with it. Those that name this phone go early, since no other
// can cover them if it goes.
pub fn Designer.targets(self) -> List<Pair> {
  claim every pair: Pair {
    result.has(pair) == (@wanted.has(pair) and @can_aim_at(pair))
  }

  var targets = @wanted.keys()
  targets.retain(pair => @can_aim_at(pair))
  targets.sort_by(pair => {
    risk = max(@risk(pair.first), @risk(pair.second))
    demand = @demand_for(pair.first) + @demand_for(pair.second)
    (risk, @lost.count(run => pair.is_in(run)), pair.first.setting != phone_setting, -demand)
  })

  targets
}

// Returns a run for the phone that contains the target, if the space allows one.
pub fn Designer.build(self, space: Space, target: Pair) -> Combination? {
  require @can_aim_at(target)
  claim if result is some(run) { space.allows(run) and run.get(phone_setting) == @phone }
  claim if result is some(run) and target.belongs_to(space.sizes) { target.is_in(run) }
  claim if result is none {
    every run: Combination {
      not (space.allows(run) and run.get(phone_setting) == @phone and target.is_in(run))
    }
  }

  var fixed = space.draft_of([target.first, target.second])
  fixed[phone_setting] = @phone
  if space.complete(fixed) is none { return none }

  var free = List<Size>.filled_by(fixed.size, setting => setting)
  free.retain(setting => fixed[setting] is none)
  free.sort_by(setting => -@demand[setting].sum())

  // Each setting is filled in by those before it, and then chosen again in the light of them all.
  var draft = copy fixed
  for setting in free + free {
    invariant every at in 0..fixed.size { fixed[at] is none or draft[at] == fixed[at] }
    invariant any run: Combination { space.allows(run) and completes(run, draft) }

    draft[setting] = @best_choice(space, draft, setting)
  }

  space.complete(draft)
}

// The setting's best choice, among those with which the draft can still be completed.
fn Designer.best_choice(self, space: Space, draft: [Size?], setting: Size) -> Size {
  claim any run: Combination {
    space.allows(run) and completes(run, draft.with_item_at(setting, result))
  }

  choices = List.filled_by(space.sizes[setting], index => Choice { setting, index })
  ranks = choices.map(choice => (@risk(choice), -@gain(draft, choice), -@demand_for(choice)))
  var trial = copy draft
  for choice in choices.sorted_by(choice => ranks[choice.index]) {
    trial[setting] = choice.index
    if space.complete(trial) is not none { return choice.index }
  }

  panic("a draft that can be completed has a choice for each setting")
}

// How many wanted pairs the choice makes with the rest of the draft.
fn Designer.gain(self, draft: [Size?], choice: Choice) -> Int {
  var gain = 0
  for setting, chosen in draft {
    if chosen is some(index) and @wanted.has(Pair.of(choice, Choice { setting, index })) {
      gain += 1
    }
  }

  gain
}
