// Reads a team's plan, and keeps the names of its settings and choices.
import json { Json }
import ./space { Choice, Rule, Space, Term }

// The phone is always the first setting, wherever the plan lists it.
pub const phone_setting = 0
const phone_name = "phone"

data PlanFile is Json {
  settings: Map<Text, List<Text>>,
  forbidden: List<Map<Text, List<Text>>> = [],
}

pub data NamedSetting { name: Text, choices: List<Text> }
pub type Plan { pub readonly settings: List<NamedSetting>, pub readonly space: Space }
pub data InvalidPlan { message: Text }

pub fn Plan.parse(source: [u8]) -> Plan {
  file = json.decode_strict<PlanFile>(source) catch e { fail InvalidPlan { message: "{e}" } }
  settings = read_settings(file.settings)
  var rules = List<Rule>()
  for at, restriction in file.forbidden {
    rules.push(read_rule(settings, restriction) catch e {
      fail InvalidPlan { message: "restriction {at + 1}: {e.message}" }
    })
  }

  space = Space { sizes: settings.map(setting => setting.choices.size), rules }
  if space.complete(space.draft_of([])) is none {
    fail InvalidPlan { message: "the restrictions forbid every combination" }
  }

  Plan { settings, space }
}

fn read_settings(listed: Map<Text, List<Text>>) -> List<NamedSetting> {
  if not listed.has(phone_name) or listed.size < 2 {
    fail InvalidPlan { message: `there has to be a setting named "phone", and at least one other` }
  }

  var settings = List<NamedSetting>()
  for name, choices in listed {
    check_setting(name, choices)
    at = if name == phone_name { phone_setting } else { settings.size }
    settings.insert(at, NamedSetting { name, choices })
  }

  settings
}

// The farm's program gets each choice as NAME=CHOICE, which mustn't be ambiguous or an option.
fn check_setting(name: Str, choices: [Text]) {
  if not is_printable(name) or name.has('=') or name[0] is '-' | '+' {
    fail InvalidPlan {
      message: "the name {json.quote(name)} has to be printable, with no = and no leading - or +",
    }
  }

  if choices.is_empty() { fail InvalidPlan { message: "{name} has no choices" } }
  var seen = Set<Text>()
  for choice in choices {
    if not is_printable(choice) {
      fail InvalidPlan {
        message: "{name} has the blank or unprintable choice {json.quote(choice)}",
      }
    }

    if not seen.add(choice) { fail InvalidPlan { message: "{name} lists {choice} twice" } }
  }
}

fn is_printable(name: Str) -> Bool {
  not name.is_blank() and not name.char_list().any(char => char.is_unsafe_to_print())
}

// A misspelled name is refused, since its restriction would otherwise forbid nothing.
fn read_rule(settings: [NamedSetting], restriction: Map<Text, List<Text>>) -> Rule {
  if restriction.is_empty() { fail InvalidPlan { message: "it names no setting" } }
  var terms = List<Term>()
  for name, choices in restriction {
    setting = settings.find_where(each => each.name == name)
      else fail InvalidPlan { message: "there's no setting named {json.quote(name)}" }
    if choices.is_empty() {
      fail InvalidPlan { message: "it names no choice for {name}" }
    }

    var indexes = List<Size>()
    for choice in choices {
      index = settings[setting].choices.find(choice)
        else fail InvalidPlan { message: "{name} has no choice named {json.quote(choice)}" }
      indexes.push(index)
    }

    terms.push(Term { setting, indexes })
  }

  Rule { terms }
}

pub fn Plan.phones(self) -> [Text] { @settings[phone_setting].choices }

// Such as "language=ar".
pub fn Plan.label(self, choice: Choice) -> Text {
  setting = @settings[choice.setting]
  "{setting.name}={setting.choices[choice.index]}"
}

pub fn Plan.labels(self, combination: [Size]) -> List<Text> {
  List.filled_by(combination.size, setting => @label(Choice {
    setting,
    index: combination[setting],
  }))
}
