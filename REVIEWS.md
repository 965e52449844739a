# Reviews

## 2027-01-09, at 345d109

**Tried, on the built program.** 2,500 generated histories of two builds, with restrictions, losses,
phones that go, kills, signals, changed plans and `--retest`. Their pairs, retest lines, records and
`report` all matched a separate model. About 13,000 more had planted faults or hangs. Of the 3,600 with
restrictions or two faults, one gave too wide a cause with no warning, which README.md allows. Flaky
apps, outages and phones that break, on plans of up to 7,668 pairs. A record that's cut short,
replaced, removed, linked, doubled, in use, or given the program's own output. Odd names, repeated
keys, `nohup`, SIGSTOP, closed outputs, 1,500 phones, and a 400 MB line of output, which took 45 s.

### Bug: one phone that breaks after a pass costs thousands of runs

**Input.** Five phones, and 14 more settings of four choices. One phone passes its first run and fails
every later one, as when its screen locks. Nothing else fails.

    python3 -c 'import json; c = lambda n: [f"c{i}" for i in range(n)]
    print(json.dumps({"settings": {"phone": c(5), **{f"s{i}": c(4) for i in range(1, 15)}}}))' > plan.json
    cat > farm <<'END'
    #!/bin/sh
    if [ "$1" != phone=c1 ] || mkdir once 2>/dev/null; then echo passed; else echo failed; fi
    END
    chmod +x farm
    rm -rf once; tmp/main run plan.json --farm ./farm

**The right answer.** A report within seconds, after some hundreds of runs at most. `plan` needs 38
runs, and if the phone fails from its first run, the campaign takes 76. Rule 7 in NOTES.md allows many
narrow causes, but not this cost: at five minutes a run, it keeps the broken phone busy for 6 to 13 days.

**What it did.** The count varies with the order in which runs end. Each 15-setting campaign that
finished gave 42 causes and 42 failing pairs. The times are with a farm that answers at once.

| Settings | Runs, if the phone never passes | Runs, if it passes once | Time |
|-|-|-|-|
| 11 | 65 | 640 to 1,894 | 3 to 29 s |
| 15 | 76 | 2,178, 4,067 and 4,789 | 35, 232 and 377 s |
| 20 | 93 | over 5,300, twice | stopped after 9 minutes |

In the four longest, every pair had its final status by run 137, and over 80% of the runs were
failures on that phone. No outage was reported. With `--record`, the file had reached 87 MB. On a plan
of 12 phones and 12 settings, where 11 phones broke after run 15, it made 6,740 runs in place of 240.

### For the owner to decide

Each was seen, and follows the ticket, README.md or NOTES.md, but could hurt a user.

1. **Retests that hang can use up a phone before it covers anything.** Take one phone, `lang` en or ar,
   `size` s, m or l, and `sign` pw or face. Build 1 fails with `lang=ar`, and build 2 hangs with it.
   Build 2 covers 17 of 23 pairs, but with `--retest 1` it covers none: its first three runs are
   retests, all are lost, and the phone is given up. README.md said that one hanging choice leaves no
   other pair untested, and NOTES.md says that the next run steers away. Should it, among retests too?
2. **The exit code can be 0 with no retest completed.** Both of an old build's failures were lost each
   time, every pair was covered, and the code was 0. It's also 0 once the plan gains a setting, since
   no retest is then made. Both are open questions in NOTES.md.
3. **A change to the plan can clear a build's failures.** After a setting was added, the same build
   exited with 0. Only the `Build` line said "6 set aside (6 failed)".
4. **A leftover process can turn a failure into a pass.** The farm
   `(sleep .2; echo passed) & echo failed` covers its pairs, and the exit code is 0.
5. **A whole last entry is dropped without a word if it lacks its line end,** which an editor can
   remove when a build's lines are deleted. A saved failure vanished from `report`, which exited with 3.
6. **After `kill -9` of `pairs`, what the farm's program started lives on,** though it's in the run's
   process group. So it can still be using the phone when the next `run` begins.
7. **A pair can stay failing although it would pass.** With a fault of three choices, the probe that
   would have cleared a pair was lost twice, and the pair's last try repeated the run that had failed.
   A later `run` made nothing. The cause's line did say "couldn't vary alone".
