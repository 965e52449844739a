# Every Pair of Settings

`pairs` tests an app on a farm of borrowed phones until every pair of choices has been covered. All
the phones work at once, and each run is designed when its phone is free, so the pairs of a lost run
are folded into later ones. A failure prompts runs that vary one choice at a time. The report lists
every pair as covered, failing, untested or forbidden, and gives the likely causes of failure.

Build it with `stet release -o out/pairs`, and try it on a make-believe farm:

    out/pairs plan demo/plan.json
    out/pairs run demo/plan.json --farm demo/farm.sh --rest 1s

`plan` shows the runs that would be made if all went well. `run` makes them, with progress on
standard error and the report on standard output. Ctrl-C stops the runs, and still gives the report.

| Option of `run` | Default | Meaning |
|-|-|-|
| `--farm PROGRAM` | | The program that makes one run |
| `--timeout TIME` | 15m | A run that takes longer is stopped, and lost |
| `--rest TIME` | 30s | How long a phone rests after a lost run |
| `--max-losses N` | 3 | A phone that loses this many runs in a row has gone |

The exit code is 0 if every allowed pair is covered and no run failed, 1 if any run failed, 3 if none
did but pairs are left untested, and 2 for a bad plan or option, or a report that couldn't be written.

## The plan

    {
      "settings": {
        "phone": ["pixel-8", "moto-g", "iphone-se"],
        "language": ["en", "ar"],
        "sign_in": ["password", "face"]
      },
      "forbidden": [{"phone": ["moto-g", "iphone-se"], "sign_in": ["face"]}]
    }

One setting has to be `phone`, and each of its choices is one device. The others are up to you. A
restriction forbids each combination that has one of the listed choices for every setting it names.

## The farm

Your program is started once for each run, as in `PROGRAM phone=moto-g language=ar sign_in=password`.
The last line that it prints is its verdict, which a colon and a note may follow:

| Verdict | Meaning |
|-|-|
| `passed` | The app worked. The program also has to exit with 0 |
| `failed` | The app didn't work |
| `lost` | The run didn't finish, but the phone may be tried again |
| `gone` | The run didn't finish, and the phone won't be back |

Anything else is a lost run. So is one that leaves a process behind with its standard output open.
When a run ends, whatever is left in its process group is killed, so that it can't disturb the phone's
next run. Start a helper that has to outlive the run with `setsid`, and send its output elsewhere.

## What's proved

- The report's four lists have every pair between them, and their counts add up exactly to the number
  of pairs.
- A pair is covered exactly when a run that was recorded as passing contained both choices. It's
  failing exactly when it isn't covered, and a run that was recorded as failed contained it.
- A pair is called forbidden only if no allowed combination contains it, and untested only if one does.
- Each run that's designed, probes included, is allowed, and is for the phone that asked, which is
  neither busy nor gone. That it's allowed is checked again on every call, at the only way to the farm.
- Each likely cause is clear of every passing run: none of them had all of its choices.

## What's only tested

- Reading the plan and the farm's verdict, taking the verdict to the record, and printing the report.
- The definitions that the proofs start from: what a restriction forbids, and what a run contains.
- That a campaign ends, that lost runs are made up for wherever a phone is left that can, and that
  phones that hang or go are given up. These run against fake farms, simulated faults and real programs.
- That the likely causes are the real ones. They're inferred, and restrictions or a flaky app can
  leave one too wide or too narrow.
- That few runs are needed. The design is greedy, and doesn't always find the fewest.
