const plan_source = `
  {"settings": {"lang": ["en", "ar", "fr"], "phone": ["a"]}, "forbidden": [{"lang": ["fr"]}]}
  `

fn with_lang(lang: Text) -> Names { Map.of_pairs([("phone", "a"), ("lang", lang)]) }

test "each failure of the build is listed once, however its settings were ordered" {
  saved: List<(Text, Outcome, Names)> = [
    ("0", :failed, with_lang("de")),
    ("1", :lost, with_lang("en")),
    ("1", :passed, with_lang("ar")),
    ("1", :failed, with_lang("fr")),
    ("1", :failed, with_lang("ar")),
    ("1", :failed, Map.of_pairs([("lang", "fr"), ("phone", "a")])),
    ("1", :passed, with_lang("en")),
  ]

  entries = saved.map(((build, outcome, choices)) => Entry { build, number: 1, outcome, choices })
  retests = Retests.of("1", entries)
  expect retests.failed == [with_lang("fr"), with_lang("ar")]
  expect retests.allowed(Plan.parse(plan_source)) == [[0, 1]]
}

fn finding_after(outcomes: [Outcome]) -> Finding {
  others = Outcome.all.map(outcome => Run { combination: [0, 0], outcome })
  runs = others + outcomes.map(outcome => Run { combination: [0, 1], outcome })
  finding(Plan.parse(plan_source), runs, with_lang("ar"))
}

test "the first failure of that very combination outweighs any pass" {
  expect finding_after([]) == :not_retested and finding_after([:lost]) == :not_retested
  expect finding_after([:lost, :passed, :passed]) == :passed(5)
  expect finding_after([:passed, :failed, :failed, :passed]) == :failed(5)
}
