import ./samples { rule }

fn refusal(source: Str) -> Text {
  _ = Plan.parse(source) catch e { return e.message }
  "accepted"
}

fn refusal_of_rules(rules: Str) -> Text {
  refusal(`{"settings": {"phone": ["a", "b"], "size": ["big"]}, "forbidden": [` + rules + "]}")
}

test "the phone comes first, and restrictions follow their settings" {
  plan = Plan.parse(
    `{"settings": {"language": ["en", "ar", "he"], "phone": ["Pixel 8", "Moto"]},`
      + `"forbidden": [{"language": ["he", "ar"], "phone": ["Moto"]}]}`
  )
  expect plan.phones() == ["Pixel 8", "Moto"]
  expect plan.space == Space { sizes: [2, 3], rules: [rule([(1, [2, 1]), (0, [1])])] }
  expect plan.labels([0, 2]) == ["phone=Pixel 8", "language=he"]
}

test "settings that can't be tested or told apart are refused" {
  too_few = `there has to be a setting named "phone", and at least one other`
  expect refusal(`{"settings": {"phone": ["a"]}}`) == too_few
  expect refusal(`{"settings": {"x": ["a"], "y": ["a"]}}`) == too_few
  expect refusal(`{"settings": {"phone": ["a"], "x": []}}`) == "x has no choices"
  expect refusal(`{"settings": {"phone": ["a", "a"], "x": ["b"]}}`) == "phone lists a twice"
  expect refusal(`{"settings": {"phone": ["a\n"], "x": ["b"]}}`)
    == `phone has the blank or unprintable choice "a\n"`
}

test "a setting's name has to be safe in NAME=CHOICE" {
  name = json.quote(each("", "a=b", "-x", "+x", "a\tb"))
  expect refusal(`{"settings": {"phone": ["a"], ` + name + `: ["b"]}}`)
    == "the name {name} has to be printable, with no = and no leading - or +"
}

test "a slip in a restriction is refused, and doesn't quietly allow a combination" {
  expect refusal_of_rules(`{"phone": ["a"]}`) == "accepted"
  expect refusal_of_rules(`{}`) == "restriction 1: it names no setting"
  expect refusal_of_rules(`{"phone": []}`) == "restriction 1: it names no choice for phone"
  expect refusal_of_rules(`{"sise": ["big"]}`) == `restriction 1: there's no setting named "sise"`
  expect refusal_of_rules(`{"phone": ["a"]}, {"size": ["Big"]}`)
    == `restriction 2: size has no choice named "Big"`
  expect refusal_of_rules(`{"phone": ["a"], "phone": ["b"]}`) == `"forbidden[0].*": appears twice`
  expect refusal(`{"settings": {"phone": ["a"], "x": ["b"]}, "forbiden": []}`).contains("forbiden")
}

test "a plan with nothing to run is refused" {
  expect refusal_of_rules(`{"phone": ["a"]}, {"phone": ["b"], "size": ["big"]}`)
    == "the restrictions forbid every combination"
}
