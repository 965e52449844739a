import ./ledger { Outcome }
import ./samples { rule }

const any_mix = Space { sizes: [2, 3, 2], rules: [] }

// The probes that follow a failure of [0, 0, 0].
fn probes(space: Space, outcome_of: fn(Combination) -> Outcome) -> List<Combination> {
  var ledger = Ledger.new(), inquiry = Inquiry.new([0, 0, 0], may_move: true)
  ledger.record(Run { combination: [0, 0, 0], outcome: :failed })
  while inquiry.advance(ledger, space) {
    probe = inquiry.next_probe(ledger, space) else panic("a step that's left has a probe")
    inquiry.mark_sent(probe)
    run = Run { combination: probe, outcome: outcome_of(probe) }
    ledger.record(run)
    expect inquiry.receive(run)
  }

  ledger.runs[1..].map(run => run.combination)
}

fn fails_if(is_faulty: Bool) -> Outcome {
  if is_faulty { :failed } else { :passed }
}

test "a failure is repeated, varied one choice at a time, and rechecked if every change passes" {
  expect probes(any_mix, run => fails_if(run == [0, 0, 0]))
    == [[0, 0, 0], [1, 0, 0], [0, 1, 0], [0, 0, 1], [0, 0, 0], [0, 0, 0]]
}

test "a failure that passes when it's repeated needs no more probes" {
  expect probes(any_mix, _ => :passed) == [[0, 0, 0]]
}

test "with two faults, the probes leave one behind, and so reach a pass" {
  expect probes(any_mix, run => fails_if(run[0] == 0 or run[2] == 0))
    == [[0, 0, 0], [1, 0, 0], [1, 1, 0], [1, 1, 1], [1, 1, 0], [0, 1, 0], [1, 2, 0]]
}

test "a forbidden variation is passed over" {
  restricted = any_mix.with_rules([rule([(0, [1]), (2, [0])]), rule([(1, [1])])])
  expect probes(restricted, run => fails_if(run == [0, 0, 0])) == [[0, 0, 0], [0, 2, 0], [0, 0, 1]]
}

test "a probe that's always lost isn't tried forever" {
  expect probes(any_mix, run => if run[0] == 1 { :lost } else { fails_if(run == [0, 0, 0]) })
    == [[0, 0, 0], [1, 0, 0], [1, 0, 0], [0, 1, 0], [0, 0, 1]]
}
