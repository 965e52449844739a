// Reads a team's plan, and keeps the names of its settings and choices.
import json { Json }
import ./space { Choice, Combination, Rule, Space, Term }

// The phone is always the first setting, wherever the plan lists it.
pub const phone_setting = 0
const phone_name = "phone"

// Some settings by name, each with the names of some of its choices.
type Restriction = Map<Text, List<Text>>

data PlanFile is Json { settings: Map<Text, List<Text>>, forbidden: List<Restriction> = [] }

pub data NamedSetting { name: Text, choices: List<Text> }

pub type Plan {
  pub readonly settings: List<NamedSetting>,
  pub readonly space: Space,
  // The restrictions as the team wrote them.
  forbidden: ProofOnly<List<Restriction>>,
}
  claim are_distinct(@settings)
  claim @space.sizes.size == @settings.size
  claim every at, setting in @settings { @space.sizes[at] == setting.choices.size }
  // The space allows just what the restrictions allow, going by their names.
  claim every run: Combination {
    @space.allows(run)
      == (fits(run, @settings)
        and every restriction in @forbidden { not matches(run, @settings, restriction) })
  }

spec fn are_distinct(settings: [NamedSetting]) -> Bool {
  (every setting in settings { is_unambiguous(setting.name, setting.choices) })
    and every i, one in settings {
      every j, other in settings { i == j or one.name != other.name }
    }
}

spec fn is_unambiguous(name: Str, choices: [Text]) -> Bool {
  not name.bytes.has('=') and every i, one in choices {
    every j, other in choices { i == j or one != other }
  }
}

spec fn fits(run: [Size], settings: [NamedSetting]) -> Bool {
  run.size == settings.size and every at, index in run { index < settings[at].choices.size }
}

// Whether the run has one of these choices for the setting of this name.
spec fn picks(run: [Size], settings: [NamedSetting], name: Str, choices: [Text]) -> Bool {
  any at, setting in settings {
    setting.name == name
      and run.get(at) is some(index)
      and setting.choices.get(index) is some(choice)
      and choices.has(choice)
  }
}

spec fn matches(run: [Size], settings: [NamedSetting], restriction: Restriction) -> Bool {
  every name, choices in restriction { picks(run, settings, name, choices) }
}

pub data InvalidPlan { message: Text }

pub fn Plan.parse(source: [u8]) -> Plan {
  // The plan has the file's own settings and restrictions.
  claim if succeeds {
    any json.decode_strict<PlanFile>(decoded) returned file {
      decoded == source
        and identical(result.forbidden, file.forbidden)
        and lists(result.settings, file.settings)
    }
  }

  file = json.decode_strict<PlanFile>(source) catch e { fail InvalidPlan { message: "{e}" } }
  settings = read_settings(file.settings)
  var rules = List<Rule>()
  for at, restriction in file.forbidden {
    invariant rules.size == at
    invariant every i, rule in rules {
      every run: Combination {
        rule.forbids(run) == matches(run, settings, file.forbidden[i])
      }
    }

    rules.push(read_rule(settings, restriction) catch e {
      fail InvalidPlan { message: "restriction {at + 1}: {e.message}" }
    })
  }

  space = Space { sizes: settings.map(setting => setting.choices.size), rules }
  if space.complete(space.draft_of([])) is none {
    fail InvalidPlan { message: "the restrictions forbid every combination" }
  }

  Plan { settings, space, forbidden: proof_only(file.forbidden) }
}

spec fn lists(settings: [NamedSetting], listed: Map<Text, List<Text>>) -> Bool {
  settings.size == listed.size
    and settings.get(phone_setting) is some(phone)
    and phone.name == "phone"
    and every setting in settings { listed.get(setting.name) == setting.choices }
}

fn read_settings(listed: Map<Text, List<Text>>) -> List<NamedSetting> {
  claim if succeeds { are_distinct(result) and lists(result, listed) }

  if not listed.has(phone_name) or listed.size < 2 {
    fail InvalidPlan { message: `there has to be a setting named "phone", and at least one other` }
  }

  var settings = List<NamedSetting>()
  for name, choices in listed {
    invariant every setting in settings {
      listed.get(setting.name) == setting.choices and not _rest.has(setting.name)
    }

    invariant _rest.has(phone_name)
      or (settings.get(phone_setting) is some(phone) and phone.name == phone_name)

    check_setting(name, choices)
    at = if name == phone_name { phone_setting } else { settings.size }
    settings.insert(at, NamedSetting { name, choices })
  }

  settings
}

// The farm's program gets each choice as NAME=CHOICE, which mustn't be ambiguous or an option.
fn check_setting(name: Str, choices: [Text]) {
  claim if succeeds { is_unambiguous(name, choices) }

  if not is_printable(name) or name.has('=') or name[0] is '-' | '+' {
    fail InvalidPlan {
      message: "the name {json.quote(name)} has to be printable, with no = and no leading - or +",
    }
  }

  if choices.is_empty() { fail InvalidPlan { message: "{name} has no choices" } }
  var seen = Set<Text>()
  for choice in choices {
    if not is_printable(choice) {
      fail InvalidPlan {
        message: "{name} has the blank or unprintable choice {json.quote(choice)}",
      }
    }

    if not seen.add(choice) { fail InvalidPlan { message: "{name} lists {choice} twice" } }
  }
}

fn is_printable(name: Str) -> Bool {
  not name.is_blank() and not name.char_list().any(char => char.is_unsafe_to_print())
}

// A misspelled name is refused, since its restriction would otherwise forbid nothing.
fn read_rule(settings: [NamedSetting], restriction: Restriction) -> Rule {
  proved require are_distinct(settings)
  claim if succeeds {
    every run: Combination { result.forbids(run) == matches(run, settings, restriction) }
  }

  if restriction.is_empty() { fail InvalidPlan { message: "it names no setting" } }
  var terms = List<Term>()
  for name, choices in restriction { terms.push(read_term(settings, name, choices)) }

  Rule { terms }
}

fn read_term(settings: [NamedSetting], name: Str, choices: [Text]) -> Term {
  proved require are_distinct(settings)
  claim if succeeds {
    every run: Combination {
      (run.get(result.setting) is some(index) and result.indexes.has(index))
        == picks(run, settings, name, choices)
    }
  }

  setting = settings.find_where(each => each.name == name)
    else fail InvalidPlan { message: "there's no setting named {json.quote(name)}" }
  if choices.is_empty() {
    fail InvalidPlan { message: "it names no choice for {name}" }
  }

  var indexes = List<Size>()
  for at, choice in choices {
    invariant every index: Size {
      indexes.has(index)
        == (settings[setting].choices.get(index) is some(named) and choices[..at].has(named))
    }

    index = settings[setting].choices.find(choice)
      else fail InvalidPlan { message: "{name} has no choice named {json.quote(choice)}" }
    indexes.push(index)
  }

  Term { setting, indexes }
}

pub fn Plan.phones(self) -> [Text] { @settings[phone_setting].choices }

// Such as "language=ar".
pub fn Plan.label(self, choice: Choice) -> Text {
  setting = @settings[choice.setting]
  "{setting.name}={setting.choices[choice.index]}"
}

pub fn Plan.labels(self, combination: [Size]) -> List<Text> {
  List.filled_by(combination.size, setting => @label(Choice {
    setting,
    index: combination[setting],
  }))
}

pub fn Plan.setting_named(self, name: Str) -> Size? {
  @settings.find_where(setting => setting.name == name)
}

// The combination's choice for each setting, by name.
pub fn Plan.names_of(self, combination: [Size]) -> Map<Text, Text> {
  require @space.allows(combination)
  claim @is_named(combination, result)

  var names = Map<Text, Text>()
  for at, setting in @settings {
    invariant every later in at..@settings.size { not names.has(@settings[later].name) }
    invariant every done in 0..at {
      names.get(@settings[done].name) == @settings[done].choices[combination[done]]
    }

    names[setting.name] = setting.choices[combination[at]]
  }

  names
}

// Whether the names are of exactly the plan's settings, each with the combination's choice.
pub spec fn Plan.is_named(self, combination: [Size], names: Map<Text, Text>) -> Bool {
  fits(combination, @settings) and names.size == @settings.size and every at, setting in @settings {
    names.get(setting.name) == setting.choices[combination[at]]
  }
}

// The allowed combination with just these names, if there is one.
pub fn Plan.allowed_named(self, names: Map<Text, Text>) -> Combination? {
  claim if result is some(run) { @is_named(run, names) and @space.allows(run) }
  claim if result is none {
    every run: Combination { not (@is_named(run, names) and @space.allows(run)) }
  }

  if names.size != @settings.size { return none }
  var combination = List<Size>()
  for setting in @settings {
    combination.push(try setting.choices.find(try names.get(setting.name)))
  }

  if @space.allows(combination) { combination } else { none }
}

// What the farm's program is given for a run.
pub fn Plan.arguments(self, combination: [Size]) -> List<Text> {
  require @space.allows(combination)
  claim @spells(result, combination)
  claim not @forbids_arguments(result)

  @labels(combination)
}

// Whether there's one NAME=CHOICE for each setting, in order, with the combination's choice.
pub spec fn Plan.spells(self, arguments: [Text], combination: [Size]) -> Bool {
  fits(combination, @settings)
    and arguments.size == @settings.size
    and every at, setting in @settings {
      arguments[at].bytes == setting.name.bytes + ['='] + setting.choices[combination[at]].bytes
    }
}

// Whether someone who read these arguments would see that they break one of the restrictions.
pub spec fn Plan.forbids_arguments(self, arguments: [Text]) -> Bool {
  any restriction in @forbidden {
    every name, choices in restriction { has_argument(arguments, name, choices) }
  }
}

spec fn has_argument(arguments: [Text], name: Str, choices: [Text]) -> Bool {
  any argument in arguments {
    (before, after) = argument.bytes.cut('=')
    before == name.bytes and any choice in choices { after == choice.bytes }
  }
}
