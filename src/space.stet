// The combinations that a set of rules allows, and a search through them. Settings and choices are
// known here only by their positions.

// One choice for each setting, in the order of the settings.
pub type Combination = List<Size>

// A combination in which some settings are still open.
pub type Draft = List<Size?>

pub data Choice { setting: Size, index: Size }

pub fn Choice.is_in(self, combination: [Size]) -> Bool {
  @setting < combination.size and combination[@setting] == @index
}

pub fn choices_of(combination: [Size]) -> List<Choice> {
  List.filled_by(combination.size, setting => Choice { setting, index: combination[setting] })
}

// Matches a combination that has any of these choices for the setting.
pub data Term { setting: Size, indexes: List<Size> }

// Forbids each combination that matches all of its terms.
pub data Rule { terms: List<Term> }

pub fn Rule.forbids(self, combination: [Size]) -> Bool {
  @terms.all(term => combination.get(term.setting) is some(index) and term.indexes.has(index))
}

// Whether the draft breaks the rule, however its open settings are filled in.
pub fn Rule.forbids_draft(self, draft: [Size?]) -> Bool {
  @terms.all(term => {
    term.setting < draft.size and draft[term.setting] is some(index) and term.indexes.has(index)
  })
}

// `sizes` has the number of choices for each setting.
pub data Space { sizes: List<Size>, rules: List<Rule> }

pub fn Space.allows(self, combination: [Size]) -> Bool {
  if combination.size != @sizes.size { return false }
  for setting, index in combination {
    if index >= @sizes[setting] { return false }
  }

  not @rules.any(rule => rule.forbids(combination))
}

pub fn Space.with_rules(self, more: [Rule]) -> Space {
  claim result.sizes == @sizes
  claim every run: Combination {
    result.allows(run) == (@allows(run) and every rule in more { not rule.forbids(run) })
  }

  Space { sizes: @sizes, rules: @rules + more }
}

pub fn Space.without(self, combinations: [Combination]) -> Space {
  require every combination in combinations { combination.size == @sizes.size }
  claim result.sizes == @sizes
  claim every run: Combination {
    result.allows(run) == (@allows(run) and not combinations.has(run))
  }

  @with_rules(combinations.map(combination => rule_against(combination)))
}

fn rule_against(combination: Combination) -> Rule {
  claim every run: Combination {
    if run.size == combination.size { result.forbids(run) == (run == combination) }
  }

  Rule {
    terms: List.filled_by(combination.size, setting => Term {
      setting,
      indexes: [combination[setting]],
    }),
  }
}

pub fn Space.draft_of(self, choices: [Choice]) -> Draft {
  var draft = List<Size?>.filled(@sizes.size, none)
  for choice in choices { draft[choice.setting] = choice.index }
  draft
}

spec fn keeps(combination: [Size], draft: [Size?], setting: Size) -> Bool {
  if setting < draft.size and draft[setting] is some(index) {
    combination.get(setting) == index
  } else {
    true
  }
}

pub spec fn completes(combination: [Size], draft: [Size?]) -> Bool {
  every setting in 0..draft.size { keeps(combination, draft, setting) }
}

// Fills in the draft's open settings to make an allowed combination, if there is one.
pub fn Space.complete(self, draft: [Size?]) -> Combination? {
  require draft.size == @sizes.size
  require every setting, choice in draft {
    if choice is some(index) { index < @sizes[setting] }
  }

  claim if result is some(found) { @allows(found) and completes(found, draft) }
  claim if result is none {
    every other: Combination { not (@allows(other) and completes(other, draft)) }
  }

  if @search(draft) is :found(combination) { combination } else { none }
}

// A search that's stuck names the settings whose choices in the draft are enough to make it so.
type Search = found(Combination) | stuck(culprits: Set<Size>)

// Backtracks, but jumps over settings that have nothing to do with a dead end. Without that, a dead
// end in the last settings would be met again for every mix of the earlier ones.
fn Space.search(self, draft: [Size?]) -> Search {
  proved require draft.size == @sizes.size
  proved require every setting, choice in draft {
    if choice is some(index) { index < @sizes[setting] }
  }

  claim if result is :found(found) { @allows(found) and completes(found, draft) }
  claim if result is :stuck(culprits) { @is_dead_end(draft, culprits) }

  if @rules.first_where(rule => rule.forbids_draft(draft)) is some(broken) {
    return :stuck(Set.of(broken.terms.map(term => term.setting)))
  }

  open = @tightest_setting(draft)
    else return :found(draft.map(choice => choice else panic("no setting is open")))

  var next = copy draft, culprits = Set<Size>()
  for index in 0..@sizes[open] {
    invariant next.size == draft.size
    invariant every setting in 0..draft.size { setting == open or next[setting] == draft[setting] }
    invariant every other: Combination {
      if @allows(other) and other[open] < index { not keeps_all(other, draft, culprits) }
    }

    next[open] = index

    // allow(deep-input): it's one level for each setting, and the plan is the operator's own.
    match @search(next) {
      :found(combination) => return :found(combination)
      :stuck(more) if more.has(open) => culprits.add_all(more)
      :stuck(others) => return :stuck(others)
    }
  }

  :stuck(culprits)
}

// The open setting with the fewest choices left. Filling it in first finds dead ends soonest.
fn Space.tightest_setting(self, draft: [Size?]) -> Size? {
  claim if result is some(setting) { setting < draft.size and draft[setting] is none }
  claim if result is none {
    every choice in draft { choice is not none }
  }

  // This is only an estimate, since two rules may rule out the same choice.
  var left = @sizes.map(size => Int(size))
  for rule in @rules {
    if rule.last_open_term(draft) is some(term) { left[term.setting] -= term.indexes.size }
  }

  var tightest: Size? = none
  for setting, choice in draft {
    if choice is not none { continue }
    if tightest is some(best) and left[best] <= left[setting] { continue }
    tightest = setting
  }

  tightest
}

// The one term that keeps the draft from breaking the rule, if that term's setting is open.
fn Rule.last_open_term(self, draft: [Size?]) -> read Term? {
  var open: Size? = none
  for at, term in @terms {
    match draft[term.setting] {
      some(index) => if not term.indexes.has(index) { return none }
      none if open is none => open = at
      none => return none
    }
  }

  @terms[try open]
}

spec fn keeps_all(combination: [Size], draft: [Size?], settings: Set<Size>) -> Bool {
  every setting in settings { keeps(combination, draft, setting) }
}

spec fn Space.is_dead_end(self, draft: [Size?], culprits: Set<Size>) -> Bool {
  every other: Combination {
    if @allows(other) { not keeps_all(other, draft, culprits) }
  }
}
