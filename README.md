# Every Pair of Settings

A team can't test its app with every mix of phone, language, text size and sign-in method. But many
faults need only one or two choices, such as Arabic with huge text, and a few runs can cover every
*pair* of choices. `pairs` designs those runs, and makes them on a farm of borrowed phones.

You give it a *plan*, which lists the settings and their choices, and a *farm*, which is your own
program that makes one run on one phone. All the phones work at once. If a run is lost or a phone is
taken back, its pairs are folded into later runs. If a run fails, `pairs` looks for the cause. It
ends with a report that lists every pair as covered, failing, untested or forbidden.

`pairs` is written in Stet, whose compiler proves claims about code. It's proved that only a passing
run covers a pair, that no forbidden combination is sent to a phone, and that the counts add up. That
the likely causes are the real ones is only tested.
[The last section](#whats-proved-and-whats-only-tested) says more.

## An example

Build the program with `stet release -o out/pairs`. The plan in demo/one-phone.json has one phone and
three more settings, and forbids signing in by face in Arabic. The make-believe app in demo/farm.sh
fails when it shows Arabic in huge text. Run this from the project's top:

```console
$ out/pairs run demo/one-phone.json --farm demo/farm.sh 2> /dev/null
Runs
  1. passed: phone=pixel-8, language=en, text_size=small, sign_in=password
  2. failed: phone=pixel-8, language=ar, text_size=huge, sign_in=password (the Pay button is off the screen)
  3. failed: phone=pixel-8, language=ar, text_size=huge, sign_in=password (the Pay button is off the screen)
  4. passed: phone=pixel-8, language=en, text_size=huge, sign_in=password
  5. passed: phone=pixel-8, language=ar, text_size=small, sign_in=password
  6. passed: phone=pixel-8, language=en, text_size=huge, sign_in=face
  7. passed: phone=pixel-8, language=en, text_size=small, sign_in=face
  8. failed: phone=pixel-8, language=ar, text_size=huge, sign_in=password (the Pay button is off the screen)

Covered pairs
  phone=pixel-8, language=en (run 1)
  phone=pixel-8, language=ar (run 5)
  phone=pixel-8, text_size=small (run 1)
  phone=pixel-8, text_size=huge (run 4)
  language=en, text_size=small (run 1)
  language=en, text_size=huge (run 4)
  language=ar, text_size=small (run 5)
  phone=pixel-8, sign_in=password (run 1)
  phone=pixel-8, sign_in=face (run 6)
  language=en, sign_in=password (run 1)
  language=en, sign_in=face (run 6)
  language=ar, sign_in=password (run 5)
  text_size=small, sign_in=password (run 1)
  text_size=small, sign_in=face (run 7)
  text_size=huge, sign_in=password (run 4)
  text_size=huge, sign_in=face (run 6)

Forbidden pairs
  language=ar, sign_in=face (restriction 1)

Failing pairs
  language=ar, text_size=huge (run 2)

Likely causes of failure
  language=ar, text_size=huge (failed in runs 2, 3, 8; couldn't vary alone: sign_in)

8 runs: 5 passed, 3 failed, 0 lost
18 pairs: 16 covered, 1 failing, 0 untested, 1 forbidden
```

Run 2 failed, so `pairs` repeated it, and then changed one of its choices at a time. Runs 4 and 5
showed that it passes in English, or with small text. The plan doesn't allow changing just its way to
sign in, and the cause's line says so. The exit code is 1, since a run failed.

To see five phones at work, one of which is taken back, try the larger plan. Its report varies with
the order in which the runs end.

    out/pairs run demo/plan.json --farm demo/farm.sh --rest 1s

## The commands

- `pairs plan PLAN` shows the runs that would be made if all went well.
- `pairs run PLAN --farm PROGRAM` makes the runs. It prints a progress line for each on standard
  error, and then the report on standard output. Ctrl-C stops the runs, and still gives the report.
- `pairs report PLAN --record FILE --build NAME` reports on runs that were saved earlier.

| Option of `run` | Default | Meaning |
|-|-|-|
| `--farm PROGRAM` | | The program that makes one run |
| `--timeout TIME` | 15m | A run that takes longer is stopped, and lost |
| `--rest TIME` | 30s | How long a phone rests after a lost run |
| `--max-losses N` | 3 | A phone that loses this many runs in a row has gone |
| `--record FILE` | | Save each run in this file, and carry on from those that it has |
| `--build NAME` | | The app's build, in any printable text. It only goes with `--record` |
| `--retest OLD` | | Run again what failed under OLD, another build in the record |

The exit code is 0 if every allowed pair is covered, every allowed retest has passed and no run failed.
It's 1 if any run failed, 3 if none did but pairs or retests are left untested, and 2 for a bad plan,
option or record, a run that couldn't be saved, or a report that couldn't be written.

## The plan

    {
      "settings": {
        "phone": ["pixel-8", "moto-g", "iphone-se"],
        "language": ["en", "ar"],
        "sign_in": ["password", "face"]
      },
      "forbidden": [{"phone": ["moto-g", "iphone-se"], "sign_in": ["face"]}]
    }

One setting has to be `phone`, and each of its choices is one device. The others are up to you. A
restriction forbids each combination that has one of the listed choices for every setting it names.

## The farm

Your program is started once for each run, as in `PROGRAM phone=moto-g language=ar sign_in=password`.
The last line that it prints is its verdict, which a colon and a note may follow:

| Verdict | Meaning |
|-|-|
| `passed` | The app worked. The program also has to exit with 0 |
| `failed` | The app didn't work |
| `lost` | The run didn't finish, but the phone may be tried again |
| `gone` | The run didn't finish, and the phone won't be back |

Anything else is a lost run. So is one whose program is stopped by `--timeout` or by a signal to
`pairs`, whatever it printed. If the program ends by itself, and leaves a process behind with its
standard output open, that's read for up to a second more. If it's still open then, `passed` is lost,
but `failed`, `lost` and `gone` stand. A line that such a process prints can become the last, and hide
the verdict, so send its output elsewhere.

When a run ends, whatever is left in its process group is killed, so that it can't disturb the phone's
next run. Start a helper that has to outlive the run like this:

    setsid sh -c 'helper >/dev/null 2>&1 </dev/null &'

Keep the `&` inside the quotes, or the run can end before `setsid` has left the group. Plain `timeout`
also leaves the group, so its command wouldn't be stopped. Use `timeout --foreground`.

A lost run can't tell whether the app or the phone hung, so it always counts against the phone. After
`--max-losses` in a row, 3 by default, even a sound phone is given up. **If your script can tell that
the app has hung, have it print `failed`** and end before `--timeout`. Otherwise the only clue is the
phone's line in the report, which gives the choices that all of those runs shared:

    p0: it lost 3 runs in a row, all with lang=ar, size=xl

It leaves out the phone and any setting with only one choice, and gives none if `--max-losses` is 1 or
the farm said `gone`. Runs can also share a choice by chance, or because a restriction allows no other.

## The report

When a run fails, `pairs` opens an *inquiry*, whose runs are called *probes*. The first repeats the
failed run, and the others change one of its choices at a time. The choices that made the difference
are its *likely cause*. Causes are inferred, so restrictions, several faults at once, a flaky app or
a breakdown can leave one too wide or too narrow.

The report has these sections, and leaves out any that's empty. It ends with the counts of runs and
of pairs.

| Section | What it lists |
|-|-|
| Runs | Each run with its outcome and any note, numbered in the order in which they ended |
| Covered pairs | Each pair that was in a passing run, with the first such run. It stays covered if it was also in a failed run |
| Forbidden pairs | Each pair that no allowed combination has, with the number of any restriction that forbids it outright |
| Untested pairs | Each allowed pair that was in no run that passed or failed |
| Failing pairs | Each pair that was in a failed run and in no passing one, with the first such run. It needn't be the cause |
| Phones that have gone | Each phone that was given up, and why |
| Likely causes of failure | Each cause, with the failed runs that had all of its choices |
| Failed runs with no likely cause | Each other failed run. These give exit code 1 too |
| Possible breakdowns | Each choice that worked at first, and then stopped (see [Breakdowns](#breakdowns)) |
| Possible outage | The last run that passed, if every run now seems to fail (see [Outages](#outages)) |
| Retests of build OLD | What became of an earlier build's failures (see [Retests](#retests)) |

An untested pair has one of the first two remarks below, and the third if it applies.
- **unreachable** means that every phone that could run the pair has gone.
- **stopped early** means that the runs ended while a phone could still have run it, as after Ctrl-C.
- **lost in run 2** names the first lost run that had the pair.

A likely cause can have remarks that make it less certain.
- **couldn't vary alone** names the settings for which no completed run changed that setting and no
  other, so they may or may not matter. A probe isn't made if it's forbidden, has a known cause in
  it, needs a phone that has gone, or has been lost twice.
- **still failed without** names the cause's choices that made no difference when they were changed.
  They're only there to keep the cause clear of the runs that passed. That's a sign that the app or
  the farm changed during the runs.
- **may have been an outage** means that the cause is in doubt (see [Outages](#outages)).
- **no choice in particular** takes the place of a cause while no run has passed.

A failed run with no likely cause says why it has none.
- **flaky** means that the very same combination has also passed.
- **possible breakdown** means that it has a choice that had stopped working by then.
- **not looked into** means that no inquiry has explained it. The runs may have been stopped first, or
  it may have come in an outage. It may also be a probe, whose failure gets no inquiry of its own.

## Outages

If the app's server goes down, every run fails, whatever its choices. So if three inquiries find no
variation that passes, and no run passes meanwhile, `pairs` takes that for an outage. Until a run
passes, failures aren't looked into, and each pair that's left is tried once. If none passes, the
report gives the last run that did:

    Possible outage
      No run has passed since run 4, so later failures may not be due to their choices.

An outage that ends can also leave sound choices looking guilty. So a cause is *in doubt* if a
run has passed since its last failed run, and none passed between its failed runs. Before the campaign
ends, one of those failed runs is repeated as a probe, even if the campaign was saved and had finished.
Until such a run passes or fails, the cause's line ends with a warning:

    lang=en, size=s (failed in runs 1, 2, 7; may have been an outage)

This can miss an outage that lets some runs pass, one that comes back in time to fail the probe, and
one that ends after the campaign's last run. It also misses an outage of just some phones, if others
pass meanwhile. The cause then has no such warning.

## Breakdowns

A phone or another choice can stop working partway, as when a screen locks. It has passed, so it can't
be a cause, and each of its failures looks like a new fault. So **once three failures with a choice have
been looked into since it last passed, while other runs did pass, a run that passed with it is repeated.
If that fails, the choice may have broken down:**

    Possible breakdowns
      phone=moto-g may have broken down (no run with it has passed since run 2)

Its failures are then no longer looked into, other runs keep clear of it, and each of its pairs that's
left is tried once. If any run with it passes, the breakdown is over.

The rule has limits. A breakdown that gives fewer than three such failures is reported as a few narrow
causes. A choice that still passes now and then isn't noticed, and can cost thousands of runs. Choices
that restrictions tie together are all named. If the repeat hasn't been made, as when its phone has
gone, it takes six such failures to name a choice, and six lasting faults can then look the same.

## The record

    out/pairs run demo/plan.json --farm demo/farm.sh --rest 1s --record runs.txt --build 4.2
    out/pairs report demo/plan.json --record runs.txt --build 4.2

`run` saves each run before it prints its progress line, and creates the file if it's missing or
empty. Give the same command again after Ctrl-C, a reboot, a phone that went or a change to the plan,
and it makes only the runs and probes that are missing. Every phone starts free. The build's saved
runs come first in the report and count like any others, so a saved failure still gives exit code 1.
Another build's runs count for nothing, though `--retest` can run its failures again.

Saved runs are matched to the plan by names. One that isn't an allowed combination of today's plan,
with exactly its settings, is set aside until a plan allows it again. The report says how many:

    Build 4.2: 1 earlier run counted, 3 set aside (2 failed)

`report` prints the report of the saved runs, with the exit code that `run` would give for them. It
starts nothing, writes nothing, and works while a `run` is using the file. No phone counts as gone.

Both refuse a file that isn't a record, or has a damaged entry before its last. A last entry that was
only partly saved doesn't count, and the next `run` cuts it off. One that lacks only its line end
counts, and the next `run` adds that.

`run` also refuses a file that it can't write or that another `run` is using, and `report` a missing
file or a build with no saved run. If saving fails, the runs stop as they do on Ctrl-C, and the exit
code is 2.

There's one known way to lose a saved run. If a sync fails, cutting that entry off fails too, and the
power is cut later, that entry can be lost although the next `run` has counted it, and so can up to
4 KB after it.

The file has a heading, and then a line for each run: a JSON object, a space, and the CRC-32 of that
JSON in hex. So an entry that's edited by hand is damaged, but all of a build's lines can be deleted
while no `run` is using the file.

    pairs record, form 1
    {"build":"4.2","number":1,"outcome":"passed","choices":{"phone":"a","lang":"en"}} 943256b5
    {"build":"4.2","number":2,"outcome":"lost","choices":{"phone":"a","lang":"ar"},"note":"taken back"} ef900dc2

| Field | Meaning |
|-|-|
| `build`, `number` | The build, and the run's place among its runs, counting those that are set aside |
| `outcome`, `choices`, `note` | `passed`, `failed` or `lost`, the choice for each setting, and any note |
| `probe_of` | For a probe, the `number` of the failed run that it repeats or varies |
| `left_failing` | The pairs that this run has left as failing, each by its two settings |
| `inquiries` | If they've changed, all of the build's inquiries into failures, as this run left them |

An inquiry has the `number` of a failed run as its `subject`, a checksum of the `plan`, a `status`
(`open`, `ended` or `fruitless`), whether it `may_move` to a variation that also fails, and the `steps`
that it's still owed.

## Retests

    out/pairs run demo/plan.json --farm demo/farm.sh --record runs.txt --build 4.3 --retest 4.2
    out/pairs report demo/plan.json --record runs.txt --build 4.3 --retest 4.2

A new build can cover every pair without running the combination that broke the last one. With
`--retest OLD`, each combination that has a failed run under OLD is run again, unless this build has
already passed or failed it. A phone makes its retests before its other runs. But once it has lost
one, its other runs come first until it has completed a run. Among its retests, the one that was lost
least often under this build comes first, and ties go in the order in which they first failed.

A retest is an ordinary run of this build: it's saved, it covers pairs, and its failure is looked
into. The report's last section has a line for each of OLD's failures, in the order in which they first
failed:

    Retests of build 4.2
      phone=a, lang=fr (passed in run 1)
      phone=a, lang=ar (failed in run 2)
      phone=b, lang=ar (not retested)

A line gives this build's first failed run of exactly that combination, or else its first passing one.
If no run failed, a retest that hasn't passed gives exit code 3. But one that today's plan doesn't
allow, with exactly its settings, isn't run. It says "not retested", and **doesn't change the exit
code.** That's so of them all once the plan has gained or lost a setting.

The option isn't remembered, so give it each time. It's refused without `--record` and `--build`, or
if OLD is this build or has no saved run. The file is then neither created nor changed.

## Limits

- **Only the farm's last line counts.** `failed` with color codes, or with a stack trace after it, is
  a lost run. Other runs can then cover its pairs, so the exit code can be 0.
- **A note isn't read.** A test runner's `passed: 0, failed: 3` is a pass, if the program exits with 0.
- **An option that's given twice keeps its last value.** So `--retest 1 --retest 2` leaves out build 1.
- **A farm's program that's stopped has one second to clean up,** and is then killed. After `kill -9`
  of `pairs`, what that program started lives on, and can still be using the phone in the next `run`.
- **A change to the plan can set a build's failures aside, and give exit code 0.** Only the report's
  `Build` line then mentions them.
- **A pair can stay failing although it would pass,** if the probe that would clear it is lost twice.
- **A pair that hangs can use up every phone,** since it's tried again and again. Pairs that still
  needed those phones are then left untested or failing.
- **Retests pile up while a bug stays,** if each build retests the last. Failed probes are retested too.

## What's proved, and what's only tested

These are proved, for every plan and whatever the farm does:
- A pair is covered only by a run that had both choices, and that the farm said had passed.
- No forbidden combination is sent to a phone. This rests on a check that's made on every run.
- The covered, failing, untested and forbidden counts add up exactly to the number of pairs.
- `run` and `report` exit with 0 only if no run that counts has failed, and every allowed
  pair is covered.
- No likely cause is made of choices that have all passed together.

It's only tested that the likely causes are the real ones, that a campaign ends, that the report
prints what was found, and that saved runs read back, even after a crash. The same goes for keeping
the farm's last line, and for timeouts and signals. `stet prove --thorough` checks the proofs, and
`stet test --thorough --scripts` runs the tests.

The rest of this page is for a reader who needs to know just where the proofs stop.

### Proved

With a record, "a run" here means one that counts, whether it's new or saved. One that's set aside
doesn't, even if it failed. It's proved which saved runs count and which retests are owed, but **it's
only tested that `pairs run` then starts from them,** and saves its runs in that record.

**From the farm to the list of runs**
- A new run is recorded as passed or failed only if the farm said so of that very combination. Each run
  that's sent is recorded once, with its own answer, and one that got no answer is lost.
- The farm says `failed` exactly when its program ended by itself, and the line that was kept of its
  output is that word, with or without a note. That holds even if the output was left open.
- It says `passed` exactly when that line is `passed`, the program ended by itself with exit code 0,
  and its output was closed. Keeping the last line is only tested, and so are the notes, that `gone`
  stands with the output open, and stopping the program when its time is up.

**The record**
- A saved run counts exactly when it's of this build, and is an allowed combination with exactly the
  plan's settings. It keeps its outcome and note. Reading the file, the runs' order and that none
  counts twice are only tested.
- With a record, a run's progress line is printed only after its choices, outcome and note have been
  written and synced. That they read back, under the same build, is only tested.
- `pairs report` starts no program, and writes no file.

**Retests**
- Each combination that failed under OLD is listed exactly once, and no other is. The retests are
  those that the plan allows. Their order, and printing a line for each, are only tested.
- A free phone that owes a retest is given one, unless it has lost one since it last completed a run.
  Then it gets none while it has another run with a wanted pair and no known cause, which it hasn't
  also lost since. Of the retests that it hasn't lost since, it gets the first of those lost least.
- Unless a signal comes or saving fails, no phone is told to stop until each retest has passed or
  failed, or its phone has gone.
- A retest is "passed" only if a run of that very combination passed, and none failed. Its line names
  the first run that failed, or else the first that passed. One that the plan allows is "not retested"
  only if there's neither. The line's wording is only tested.

**The pairs**
- The report's four lists have every pair between them, and their counts add up exactly to the
  number of pairs. Printing them is only tested.
- A pair is covered exactly when a run that was recorded as passing contained both choices. It's
  failing exactly when it isn't covered, and a run that was recorded as failed contained it.
- A pair is called forbidden only if no allowed combination contains it, and untested only if one
  does.

**Restrictions**
- A combination is allowed exactly when no restriction matches it, going by the names in the plan's
  JSON. Each run that's designed, probes included, is allowed.
- The arguments for the farm's program are the run's choices as `NAME=CHOICE`, and no restriction
  matches them. This rests on a check that's made on every call, that the run that arrives there is
  an allowed one. The line that turns those arguments into a command is only tested.

**Lost runs**
- Each allowed pair is wanted until it's covered, however many runs are lost. It's only put off while
  it's in a run that's out, or in a failed run. That a failed run's other pairs are wanted again once
  its cause is found is only tested.
- A free phone is refused a run only if it can test no wanted pair without a known cause of failure.
  A pair that no phone can keep clear of the causes is still offered to one, until it has failed.
  During an outage, when every run seems to fail, no run counts as clear. Nor does one with a choice
  that may have broken down. That runs keep clear of just those three things is only tested.
- Until a phone completes a run, it isn't given one that it has just lost, if it has an untried one
  with a wanted pair and no known cause. That the new run avoids the lost one's choices is only tested.
- Unless a signal comes or saving fails, no phone is told to stop until no run is out, and each pair
  that the remaining phones can run has passed or failed. That they get that far is only tested.

**Phones**
- A run is given only to a phone that's free, and names that phone. Starting a run, ending one or
  giving a phone up leaves the other phones as they were, and a phone that has gone stays gone.
- A phone's task sends only the runs that it was given, one at a time, and none after the farm has
  said `gone`. It gives its phone up only after a lost run.
- The choices that are picked for a phone's line were in each of its last `--max-losses` runs, and
  all of those were lost. That no shared choice is missed, and the line's wording, are only tested.

**The exit code and the causes**
- `pairs run` and `pairs report` exit with 0 only if no run failed, any two choices that an allowed
  combination has were together in a run that passed, each retest that the plan allows has passed,
  and the report was written. They exit with 1 only if a run failed, and with 3 only if none did and
  some such pair or retest hasn't passed. (`--help` and `pairs plan` exit with 0 too.)
- Each likely cause is clear of every passing run: none of them had all of its choices. That a failure
  gets a cause at all is only tested.
- The line for a cause that's in doubt ends with its warning, unless it names no choice, which is only
  so if nothing has passed. That no other line has the warning, and printing the lines, are only tested.

The proofs take Stet's libraries as given, such as those that read JSON and run programs. They don't
say that the program never panics, or that it ends.

### Checked as it runs

A bug that broke one of these would stop the program, with exit code 101 and no report.
- A run is allowed when it's sent, when its arguments are written and when it's saved.
- A phone that asks for a run is free, and a run that ends is the one that its phone was given.

### Only tested

The whole command is compared with a model that shares none of its code, on generated plans and
farms. Other tests use fake farms, simulated faults and real programs. They're all that shows:
- That the report is printed as described, that a bad plan is refused, and that a good one is accepted.
- That `main` hands the plan that it read, and the options, to the runner and to the farm.
- That a campaign ends, and that each phone has one task, which works until it's told to stop, its
  phone is given up or a signal comes.
- That runs that hang are stopped, that what a run leaves in its process group is killed, and that a
  helper that's started by the line above lives on.
- That SIGINT, SIGTERM and SIGHUP stop the runs, and still give the report.
- That a phone rests for `--rest` after a lost run, and is given up after `--max-losses`.
- That failures prompt probes, and that the likely causes are the real ones. A cause's line says which
  of its choices the probes didn't bear out.
- That an outage is noticed, so that probes stop, and that one hanging choice or pair leaves no other
  pair untested. Restrictions or failures beside the hang still can. So can `--retest`, if a pair's
  only runs are retests that come after those that hang.
- That a cause in doubt is probed, so that one total outage that has ended leaves nothing blamed.
- That a `run` that carries on makes just what's missing, probes included, that a finished campaign
  makes no more unless a cause is in doubt, that `report` gives what the last `run` printed, and that the
  `Build` line's counts are right.
- That a record survives a kill, a power cut or a failing disk, that one `run` uses it at a time, that
  damage is refused, that no whole entry is dropped, and that the runs stop with exit code 2 if saving
  fails. One case is known not to hold: see the failed sync under "The record".
- That a retest isn't made again once it has passed or failed, that a lost one waits for the
  phone's probes too, that its failure is looked into, and that a wrong `--retest` is refused.
- That few runs are needed. The design is greedy, and doesn't always find the fewest.
- That a choice that breaks down is named, at the cost of a few hundred runs, and that lasting faults
  are still found.
