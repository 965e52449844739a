import ./samples { rule }
import ./space { Choice }

fn pair(first: (Size, Size), second: (Size, Size)) -> Pair {
  Pair.of(
    Choice { setting: first.0, index: first.1 },
    Choice { setting: second.0, index: second.1 },
  )
}

test "only a passing run covers a pair, whatever happens to it before or after" {
  var ledger = Ledger.new()
  ledger.record(Run { combination: [0, 0], outcome: :failed })
  ledger.record(Run { combination: [0, 0], outcome: :passed })
  ledger.record(Run { combination: [0, 0], outcome: :failed })
  ledger.record(Run { combination: [0, 1], outcome: :failed })
  ledger.record(Run { combination: [1, 0], outcome: :lost })

  expect ledger.tally(Space { sizes: [2, 2], rules: [rule([(0, [1]), (1, [1])])] }) == Tally {
    covered: [pair((0, 0), (1, 0))],
    failing: [pair((0, 0), (1, 1))],
    untested: [pair((0, 1), (1, 0))],
    forbidden: [pair((0, 1), (1, 1))],
  }
}

test "a pair that no one rule names can be forbidden by two together" {
  rules = [rule([(0, [0]), (2, [0])]), rule([(1, [0]), (2, [1])])]
  expect Ledger.new().tally(Space { sizes: [2, 2, 2], rules }).forbidden
    == [pair((0, 0), (1, 0)), pair((0, 0), (2, 0)), pair((1, 0), (2, 1))]
}
