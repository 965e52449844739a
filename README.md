# Every Pair of Settings

`pairs` tests an app on a farm of borrowed phones until every pair of choices has been covered. All
the phones work at once, and each run is designed when its phone is free, so the pairs of a lost run
are folded into later ones. A failure prompts runs that vary one choice at a time. The report lists
every pair as covered, failing, untested or forbidden, and gives the likely causes of failure.

Build it with `stet release -o out/pairs`, and try it on a make-believe farm:

    out/pairs plan demo/plan.json
    out/pairs run demo/plan.json --farm demo/farm.sh --rest 1s

`plan` shows the runs that would be made if all went well. `run` makes them, with progress on
standard error and the report on standard output. Ctrl-C stops the runs, and still gives the report.

| Option of `run` | Default | Meaning |
|-|-|-|
| `--farm PROGRAM` | | The program that makes one run |
| `--timeout TIME` | 15m | A run that takes longer is stopped, and lost |
| `--rest TIME` | 30s | How long a phone rests after a lost run |
| `--max-losses N` | 3 | A phone that loses this many runs in a row has gone |

The exit code is 0 if every allowed pair is covered and no run failed, 1 if any run failed, 3 if none
did but pairs are left untested, and 2 for a bad plan or option, or a report that couldn't be written.

## The plan

    {
      "settings": {
        "phone": ["pixel-8", "moto-g", "iphone-se"],
        "language": ["en", "ar"],
        "sign_in": ["password", "face"]
      },
      "forbidden": [{"phone": ["moto-g", "iphone-se"], "sign_in": ["face"]}]
    }

One setting has to be `phone`, and each of its choices is one device. The others are up to you. A
restriction forbids each combination that has one of the listed choices for every setting it names.

## The farm

Your program is started once for each run, as in `PROGRAM phone=moto-g language=ar sign_in=password`.
The last line that it prints is its verdict, which a colon and a note may follow:

| Verdict | Meaning |
|-|-|
| `passed` | The app worked. The program also has to exit with 0 |
| `failed` | The app didn't work |
| `lost` | The run didn't finish, but the phone may be tried again |
| `gone` | The run didn't finish, and the phone won't be back |

Anything else is a lost run. So is one whose program is stopped by `--timeout` or by a signal to
`pairs`, whatever it printed. If the program ends by itself, and leaves a process behind with its
standard output open, that's read for up to a second more. If it's still open then, `passed` is lost,
but `failed`, `lost` and `gone` stand. A line that such a process prints can become the last, and hide
the verdict, so send its output elsewhere.

When a run ends, whatever is left in its process group is killed, so that it can't disturb the phone's
next run. Start a helper that has to outlive the run like this:

    setsid sh -c 'helper >/dev/null 2>&1 </dev/null &'

Keep the `&` inside the quotes, or the run can end before `setsid` has left the group. Plain `timeout`
also leaves the group, so its command wouldn't be stopped. Use `timeout --foreground`.

A lost run can't tell whether the app or the phone hung, so it always counts against the phone. After
`--max-losses` in a row, 3 by default, even a sound phone is given up. **If your script can tell that
the app has hung, have it print `failed`** and end before `--timeout`. Otherwise the only clue is the
phone's line in the report, which gives the choices that all of those runs shared:

    p0: it lost 3 runs in a row, all with lang=ar, size=xl

It leaves out the phone and any setting with only one choice, and gives none if `--max-losses` is 1 or
the farm said `gone`. Runs can also share a choice by chance, or because a restriction allows no other.

## What's proved

**From the farm to the record**
- A run is recorded as passed or failed only if the farm said so of that very combination. Each run
  that's sent is recorded once, with its own answer, and one that got no answer is lost.
- The farm says `failed` exactly when its program ended by itself, and the line that was kept of its
  output is that word, with or without a note. That holds even if the output was left open.
- It says `passed` exactly when that line is `passed`, the program ended by itself with exit code 0,
  and its output was closed. Keeping the last line is only tested, and so are the notes, that `gone`
  stands with the output open, and stopping the program when its time is up.

**The pairs**
- The report's four lists have every pair between them, and their counts add up exactly to the
  number of pairs. Printing them is only tested.
- A pair is covered exactly when a run that was recorded as passing contained both choices. It's
  failing exactly when it isn't covered, and a run that was recorded as failed contained it.
- A pair is called forbidden only if no allowed combination contains it, and untested only if one
  does.

**Restrictions**
- A combination is allowed exactly when no restriction matches it, going by the names in the plan's
  JSON. Each run that's designed, probes included, is allowed.
- The arguments for the farm's program are the run's choices as `NAME=CHOICE`, and no restriction
  matches them. This rests on a check that's made on every call, that the run that arrives there is
  an allowed one. The line that turns those arguments into a command is only tested.

**Lost runs**
- The pairs that are wanted are exactly the allowed ones that aren't covered, apart from those in a
  run that's out, or in a failure that has no cause yet.
- A free phone is refused a run only if it can test no wanted pair without a known cause of failure.
  A pair that no phone can keep clear of the causes is still offered to one, until it has failed.
  During an outage, when every run seems to fail, no run counts as clear.
- Until a phone completes a run, it isn't given one that it has lost, if it could test a wanted pair
  in some other run that's clear of the known causes.
- The phones are told to stop only when no run is out, and each pair that the remaining phones can
  run has been in a run that passed or failed. That they get that far is only tested.

**Phones**
- A run is given only to a phone that's free, and names that phone. Starting a run, ending one or
  giving a phone up leaves the other phones as they were, and a phone that has gone stays gone.
- A phone's task sends only the runs that it was given, one at a time, and none after the farm has
  said `gone`. It gives its phone up only after a lost run.
- The choices that are picked for a phone's line were in each of its last `--max-losses` runs, and
  all of those were lost. That no shared choice is missed, and the line's wording, are only tested.

**The exit code and the causes**
- `pairs run` exits with 0 only if no run failed, any two choices that an allowed combination has
  were together in a run that passed, and the report was written. It exits with 1 only if a run
  failed, and with 3 only if none did and some such pair isn't covered. (`--help` and `pairs plan`
  exit with 0 too.)
- Each likely cause is clear of every passing run: none of them had all of its choices.

The proofs take Stet's libraries as given, such as those that read JSON and run programs. They don't
say that the program never panics, or that it ends.

## What's checked as it runs

A bug that broke one of these would stop the program, with exit code 101 and no report.
- A run is allowed, both when it's sent and when its arguments are written.
- A phone that asks for a run is free, and a run that ends is the one that its phone was given.

## What's only tested

The whole command is compared with a model that shares none of its code, on generated plans and
farms. Other tests use fake farms, simulated faults and real programs. Only these cover:
- The printed report, the refusal of a bad plan, and that a good plan is accepted.
- That `main` hands the plan that it read, and the options, to the runner and to the farm.
- That a campaign ends, and that each phone has one task, which works until it's told to stop, its
  phone is given up or a signal comes.
- That runs that hang are stopped, that what a run leaves in its process group is killed, and that a
  helper that's started by the line above lives on.
- That SIGINT, SIGTERM and SIGHUP stop the runs, and still give the report.
- That a phone rests for `--rest` after a lost run, and is given up after `--max-losses`.
- That failures prompt probes, and that the likely causes are the real ones. They're inferred, and
  restrictions, several faults at once, a flaky app or a breakdown can leave one too wide or too
  narrow. A cause's line says which of its choices the probes didn't bear out.
- That an outage is noticed, so that probes stop, and that one hanging choice or pair leaves no other
  pair untested. Restrictions or failures beside the hang still can.
- That few runs are needed. The design is greedy, and doesn't always find the fewest.
