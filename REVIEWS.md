# Reviews

## 2027-01-09, at 345d109

**Tried, on the built program.** 2,500 generated histories of two builds, with restrictions, losses,
phones that go, kills, signals, changed plans and `--retest`. Their pairs, retest lines, records and
`report` all matched a separate model. About 13,000 more had planted faults or hangs. Of the 3,600 with
restrictions or two faults, one gave too wide a cause with no warning, which README.md allows. Flaky
apps, outages and phones that break, on plans of up to 7,668 pairs. A record that's cut short,
replaced, removed, linked, doubled, in use, or given the program's own output. Odd names, repeated
keys, `nohup`, SIGSTOP, closed outputs, 1,500 phones, and a 400 MB line of output, which took 45 s.

### Bug: one phone that breaks after a pass costs thousands of runs

**Input.** Five phones, and 14 more settings of four choices. One phone passes its first run and fails
every later one, as when its screen locks. Nothing else fails.

    python3 -c 'import json; c = lambda n: [f"c{i}" for i in range(n)]
    print(json.dumps({"settings": {"phone": c(5), **{f"s{i}": c(4) for i in range(1, 15)}}}))' > plan.json
    cat > farm <<'END'
    #!/bin/sh
    if [ "$1" != phone=c1 ] || mkdir once 2>/dev/null; then echo passed; else echo failed; fi
    END
    chmod +x farm
    rm -rf once; tmp/main run plan.json --farm ./farm

**The right answer.** A report within seconds, after some hundreds of runs at most. `plan` needs 38
runs, and if the phone fails from its first run, the campaign takes 76. Rule 7 in NOTES.md allows many
narrow causes, but not this cost: at five minutes a run, it keeps the broken phone busy for 6 to 13 days.

**What it did.** The count varies with the order in which runs end. Each 15-setting campaign that
finished gave 42 causes and 42 failing pairs. The times are with a farm that answers at once.

| Settings | Runs, if the phone never passes | Runs, if it passes once | Time |
|-|-|-|-|
| 11 | 65 | 640 to 1,894 | 3 to 29 s |
| 15 | 76 | 2,178, 4,067 and 4,789 | 35, 232 and 377 s |
| 20 | 93 | over 5,300, twice | stopped after 9 minutes |

In the four longest, every pair had its final status by run 137, and over 80% of the runs were
failures on that phone. No outage was reported. With `--record`, the file had reached 87 MB. On a plan
of 12 phones and 12 settings, where 11 phones broke after run 15, it made 6,740 runs in place of 240.

### For the owner to decide

Each was seen, and follows the ticket, README.md or NOTES.md, but could hurt a user.

1. **Retests that hang can use up a phone before it covers anything.** Take one phone, `lang` en or ar,
   `size` s, m or l, and `sign` pw or face. Build 1 fails with `lang=ar`, and build 2 hangs with it.
   Build 2 covers 17 of 23 pairs, but with `--retest 1` it covers none: its first three runs are
   retests, all are lost, and the phone is given up. README.md said that one hanging choice leaves no
   other pair untested, and NOTES.md says that the next run steers away. Should it, among retests too?
2. **The exit code can be 0 with no retest completed.** Both of an old build's failures were lost each
   time, every pair was covered, and the code was 0. It's also 0 once the plan gains a setting, since
   no retest is then made. Both are open questions in NOTES.md.
3. **A change to the plan can clear a build's failures.** After a setting was added, the same build
   exited with 0. Only the `Build` line said "6 set aside (6 failed)".
4. **A leftover process can turn a failure into a pass.** The farm
   `(sleep .2; echo passed) & echo failed` covers its pairs, and the exit code is 0.
5. **A whole last entry is dropped without a word if it lacks its line end,** which an editor can
   remove when a build's lines are deleted. A saved failure vanished from `report`, which exited with 3.
6. **After `kill -9` of `pairs`, what the farm's program started lives on,** though it's in the run's
   process group. So it can still be using the phone when the next `run` begins.
7. **A pair can stay failing although it would pass.** With a fault of three choices, the probe that
   would have cleared a pair was lost twice, and the pair's last try repeated the run that had failed.
   A later `run` made nothing. The cause's line did say "couldn't vary alone".

## 2027-01-09, second review, at bbe60c9

**Tried, on the built program.** Outages that end, settings that restrictions tie together (phone and
OS), faults that span many choices, 100 phones, 300 settings, and 30 builds that each retest the last.
3,000 generated histories of up to eight commands, with flaky farms, plans that change back and forth,
and records cut between entries: none panicked or hung, `report` agreed with `run`, and a finished
campaign made no more runs. A terminal, with Ctrl-Z, two Ctrl-Cs, a hangup and password prompts. The
farm's environment, few file descriptors, and pauses while the farm prints up to 1 MB. Odd options and
last lines, a 20 MB note, and a note with every Unicode character.

### Bug 1: after an outage ends, sound choices are blamed with no warning, and never run again

**Input.** The app has no fault. Its server is down for the first 16 runs, and then comes back.

    echo '{"settings": {"phone": ["a"], "lang": ["en", "de", "ar"], "size": ["s", "m", "xl"],
      "sign": ["pw", "face"]}}' > plan.json
    cat > farm <<'END'
    #!/bin/sh
    echo >> calls
    if [ "$(wc -l < calls)" -le 16 ]; then echo 'failed: no server'; else echo passed; fi
    END
    chmod +x farm
    rm -f calls runs.txt; tmp/main run plan.json --farm ./farm --record runs.txt --build 1

**The right answer.** Exit code 1, and either no cause, or a warning that the causes rest only on runs
from before anything passed. One more run with `sign=face` would have cleared it. README.md allows a
breakdown to leave a cause too wide or too narrow, but here there's no fault to be near, and nothing
tells the reader. If the server stays down one run longer, the report blames "no choice in particular".

**What it did,** every time. Runs 1 to 16 failed, and 17 to 23 passed, none of them with `sign=face`.
It left 9 of 29 pairs as failing and mentioned no outage. The same command then made no more runs.

    Likely causes of failure
      sign=face (failed in runs 5, 6, 7, 8, 10, 12, 14, 16)
      lang=en, size=s (failed in runs 1, 2, 9; couldn't vary alone: sign)
      lang=de, size=s (failed in runs 3, 8, 13)

The first and last lines read just as a real fault's do. The table counts campaigns with no fault, over
a range of outage lengths, in which the outage ended in time for a run to pass.

| Plan | Outage | Campaigns | A cause with no caveat | Pairs left failing |
|-|-|-|-|-|
| demo/plan.json | from run 1 | 500 | in 34 | in 133, up to 13 |
| demo/plan.json | from run 6 | 214 | in 77 | in 100, up to 5 |
| 12 phones, 20 languages, 8 settings of 4 | from run 1 | 90 | in 9 | in 37, up to 60 |

On the last plan, one choice stayed blamed through 381 passing runs, without being tried in any.

### Bug 2 (small): after a signal during a rest, the probes that were passed over are never made

**Input.** `size=m` fails. One probe is lost twice, and Ctrl-C comes while the phone rests.

    echo '{"settings": {"phone": ["a"], "lang": ["en", "ar"], "size": ["s", "m", "xl"],
      "sign": ["pw", "face"]}}' > plan.json
    cat > farm <<'END'
    #!/bin/sh
    case "$*" in
      *ar\ size=m\ sign=pw) if [ -e shaky ]; then echo lost; else echo failed; fi ;;
      *size=m*) echo failed ;;
      *) echo passed ;;
    esac
    END
    chmod +x farm
    run='tmp/main run plan.json --farm ./farm --record runs.txt --build 1 --rest 2s'
    rm -f runs.txt; touch shaky; timeout -s INT 3 $run
    rm shaky; $run

**The right answer.** The second `run` makes that probe, and gives `size=m` with no caveat. NOTES.md
says that if "a signal had come, it also makes the probes that were passed over, even those that had
been lost twice". It does so if the signal comes during the next run instead.

**What it did.** It made five other runs, and gave `size=m (…; couldn't vary alone: lang)`. A third
`run` made none.

### The first review's bug is wider than one phone

On the 12-phone plan above, which needs 240 runs, a choice other than the phone that breaks at run
10 cost 1,376 runs and gave 51 causes. An outage from run 11 in which one run in 20 still passes cost
2,593 to 3,166 runs and gave 104 to 141 causes. A total outage cost 558.

### For the owner to decide

Each was seen, and breaks no written rule, but could hurt a user.

1. **A failure whose note has a line break can end in exit code 0.** `failed: crash`, followed by a
   line of stack trace, is a lost run. Other runs then covered the pairs of a three-choice fault. Color
   codes around `failed`, or a progress bar's `\r` before it, also make it lost.
2. **A test runner's last line `passed: 0, failed: 3` is a pass,** if the script exits with 0.
3. **`--retest 1 --retest 2` drops build 1 without a word.** Its failure got no line in the report.
4. **Retests pile up while a bug stays unmended.** With one failing choice on the 12-phone plan, and each
   build retesting the last, they grew from 131 to 845 in 30 builds, and the runs from 374 to 1,146.
5. **One pair that hangs is tried over and over.** On that plan it cost 136 lost runs, or 34 phone-hours
   at the default `--timeout`.
6. **A farm's program that's stopped has one second to clean up,** which README.md doesn't say. A
   `trap` that took two seconds to hand back the phone was killed first.
7. **Many causes on a very large plan take minutes to work out.** With 100 phones, 40 languages and an
   instant farm, 50 broken phones took 260 s for 6,602 runs, against 2 s for 4,000 if all pass.
