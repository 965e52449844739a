# Notes

## Rules that must always hold
1. A pair counts as covered only by a completed, passing run that contained both choices. A run
   that was stopped, or that left its output open, is never one.
2. A forbidden combination is never sent to a phone.
3. The covered, failing, untested and forbidden counts add up exactly to the number of pairs.
4. A pair is called forbidden only if no allowed combination contains it.
5. A lost run loses no pair: it's tested later, as long as a phone that can test it is left.
6. A phone gets one run at a time, and none once it has gone, until the next `run`. Only a run's
   process group is killed when it ends, so a process that has left the group, as under `setsid` or
   plain `timeout`, can still be using the phone during the next run.
7. Choices are never blamed for a failure if a passing run contained them all, at any time in the
   campaign. So a choice that breaks partway is reported as a possible breakdown or as a few narrow
   causes, and never as a cause by itself.
8. If the farm's program ends by itself, and the last line read is `failed`, the report has a failed
   run and the exit code isn't 0.
9. A cause that's in doubt is never reported without its warning.
10. A phone's line in the report names a choice only if every one of the lost runs that it counts
    had that choice.
11. With a record, a run whose progress line was printed is in it, however `pairs` ends, unless
    `pairs` has said that saving failed. A run that was saved whole is never dropped from the record.
    This has one limit, since the record isn't copied after a failed sync. If a sync fails, cutting
    that entry off fails too, and the power is cut later, that entry can be lost although the next
    `run` has counted it, and so can up to 4 KB after it.
12. A saved run counts only for its own build, and only if today's plan allows it.
13. With `--retest OLD`, every combination that failed under OLD has exactly one line in the report's
    section of retests. It says "passed" only if this build passed that very combination, and never
    failed it.
14. With `--retest`, the exit code is 0 only if every retest that the plan allows has passed.

## Other rules

**The plan and the farm**
- A plan is refused if it has an unknown or repeated name, a setting with no choices, fewer than two
  settings, or no allowed combination. Names have to be printable, and a setting's can't have `=` or
  begin with `-` or `+`.
- The phone is always the first setting, in the report and in the farm's arguments.
- If the farm's program can't be started, its phone has gone.
- A farm's program has ended by itself unless `pairs` stopped it, even if it crashed or a signal from
  elsewhere killed it. Its `failed`, `lost` or `gone` then stands, even if the timeout or a signal
  comes while an output that it left open is still being read.

**Lost runs and signals**
- After a lost run, that phone's next run steers away from its choices, in case one hangs the app.
  Probes and retests can't steer. So a run that a phone has lost since it last completed one comes
  after all those that it hasn't, whatever kind each is, and however often each was lost before.
- A saved loss counts against no phone and no probe, but it orders a phone's runs as a new one does.
- The campaign doesn't end while a phone is resting, even if nothing is left for it.
- After SIGINT, SIGTERM or SIGHUP, the runs in progress are lost, the report is printed, and the
  program ends by that signal, unless saving failed, which gives exit code 2.

**Inquiries**
- Failures are looked into one at a time, while the other phones carry on. One that has a known cause
  in it isn't looked into, and nor is one whose combination has passed.
- Each setting is varied in up to two rounds. The first moves on to any variation that also fails,
  which separates two faults in one run. If more than two choices then look guilty, the combination
  is repeated until it has failed four times.
- Later runs keep clear of known causes. A pair that can't is run anyway, and is left as failing
  once such a run has failed.
- A phone probes a cause that's in doubt only when it has no other run, even in an outage. If that
  probe is lost or its phone has gone, another of the cause's failed runs is tried. If none can be
  made, the cause stays in doubt, and each later `run` tries again.
- The repeat that tests for a breakdown is an ordinary run. It comes before its phone's probes, and is
  tried however often it's lost.
- A breakdown takes the place of the causes that its own failures gave. A cause that was found before
  it, with a variation that passed with the choice, stays.

**The record**
- A `run` that carries on takes up each inquiry where it stopped. If a phone had gone, or a signal had
  come during a run, it also makes the probes that were passed over, even those that had been lost
  twice. A signal during a rest saves nothing, unless another phone has a run out, so those probes
  then stay unmade.
- Under a changed plan, each cause is also varied in the settings that no counted run varies alone.
  A failed probe of a run that's set aside is looked into like any other failure.
- A cause that's owed probes is still reported, and kept clear of, until they've been made.
- A campaign that ended in an outage with all its phones has finished, so running it again makes no
  run, unless `--retest` or a cause in doubt gives it some.
- A damaged last entry is taken to be partly saved. One with a single zero byte in place of its line
  end, as a power cut can leave it, is whole. An entry that's missing from the middle of its build's,
  or repeated, is damage.
- If saving fails, that's said at once, and nothing more is saved. A run that isn't saved gets no
  progress line, but it's in the report.

**Retests**
- A retest is made even if its failure under OLD was flaky, if it has a known cause in it, or in an
  outage.
- Probes count among the other runs that a phone's retests come before, or wait for after a loss. But
  any run of a combination that's still to be retested is a retest, and takes its turn among them.
- A failure of OLD that today's plan doesn't allow says "not retested" even if this build has a run of
  it that's set aside. Settings that the plan no longer has come last in its line.
