import cli
import io
import sockets
import system
import ./campaign { Campaign }
import ./exits { Exit, exit_for, is_exit_for }
import ./farm { Farm, ProgramFarm }
import ./history { History, Recalled }
import ./plan { Plan }
import ./record { Keeper, Shelf }
import ./report
import ./runner { Losses, Patience }

// Nothing reaches a phone except through `send`, which refuses a forbidden combination.
claim never uses farm.Farm except [runner.send]
claim never uses programs except [farm.ProgramFarm.run]

// Tests an app on a farm of phones, until every pair of settings has been covered.
type Command =
  | plan(plan: cli.File)                   // show the runs that would be made if all went well
  | run(plan: cli.File, RunOptions)        // make the runs, and report on every pair
  | report(plan: cli.File, ReportOptions)  // report on a build's saved runs

data RunOptions {
  farm: cli.Setting,       // the program that makes one run on one phone
  timeout: Timeout = 15m,  // a run that takes longer is lost
  rest: Rest = 30s,        // how long a phone rests after a lost run
  max_losses: Losses = 3,  // give up on a phone that loses this many runs in a row
  record: cli.File?,       // save each run in this file, and carry on from those that it has
  build: Build?,           // the app's build, which the runs are saved under
  retest: Build?,          // run again what failed under this earlier build
}

data ReportOptions {
  record: cli.File,  // the file that the runs were saved in
  build: Build,      // the app's build, which they were saved under
  retest: Build?,    // say what became of the failures of this earlier build
}

type Timeout = Duration where it > 0s, "has to be more than 0s"
type Rest = Duration where it >= 0s, "can't be negative"
type Build = Text where is_build(it), "has to be printable, and not empty"

fn is_build(name: Str) -> Bool {
  not name.is_empty() and not name.char_list().any(char => char.is_unsafe_to_print())
}

Command is cli.Cli

RunOptions is cli.Cli {
  farm as "--farm PROGRAM",
  record as "--record FILE",
  build as "--build NAME",
  retest as "--retest OLD"
}

ReportOptions is cli.Cli {
  record as "--record FILE", build as "--build NAME", retest as "--retest OLD"
}

data Trouble { message: Text }

fn read_plan(file: cli.File) -> Plan {
  source = io.read(file.path()) catch e { fail Trouble { message: e.unquoted() } }
  Plan.parse(source) catch e { fail Trouble { message: "{file.text()}: {e.message}" } }
}

fn print(text: Str) {
  io.write_stdout(text) catch e {
    fail Trouble { message: "the report is incomplete: {e.unquoted()}" }
  }
}

fn preview(plan: Plan) -> Exit {
  print(report.preview(plan, campaign.rehearse(plan.space)))
  :success
}

fn check_retest(build: Str, retest: Text?) {
  if retest is some(other) and other == build {
    fail Trouble { message: "--retest has to name another build than --build" }
  }
}

// What `pairs run` starts from. Without a record, the campaign is new and there's no history.
data Start { campaign: Campaign, shelf: Shelf = :no_record, history: History? = none }

fn begin(plan: Plan, options: RunOptions) -> Start {
  if options.retest is not none and (options.record is none or options.build is none) {
    fail Trouble { message: "--retest needs --record and --build" }
  }

  if options.record is none and options.build is none {
    return Start { campaign: Campaign.new(plan.space) }
  }

  (some(file), some(build)) = (options.record, options.build)
    else fail Trouble { message: "--record and --build only go together" }
  check_retest(build, options.retest)
  opened = record.open(file.path(), plan, build, options.retest) catch e {
    fail Trouble { message: "{file.text()}: {e.reason}" }
  }

  history = copy opened.record.history
  shelf = Shelf.holding(take opened.record, history.counts.counted + 1)
  Start { campaign: take opened.campaign, shelf, history }
}

// A signal stops the runs, but what they've shown so far is still reported.
fn run(plan: Plan, options: RunOptions) -> Exit {
  claim runner.run_campaign.calls.size <= 1
  claim if succeeds {
    any runner.run_campaign(planned, _, begun) returned done {
      planned.space == plan.space
        and is_exit_for(result, done.ledger.runs, plan.space, begun.retests)
    }
  }

  claim if succeeds and options.record is not none { Shelf.has_failed returned false }

  // A report that couldn't be written is never a success.
  claim if succeeds { io.write_stdout returned _ and io.write_stdout never failed }

  patience = Patience {
    timeout: options.timeout,
    rest: options.rest,
    max_losses: options.max_losses,
  }

  Start { campaign: begun, shelf, history } = begin(plan, options)
  provider = ProgramFarm { program: options.farm.setting(), plan }
  ((done, received), has_failed) = with Farm = provider, Keeper = take shelf {
    ending = sockets.until_signal(
      [:int, :term, :hup],
      30s,
      () => runner.run_campaign(plan, patience, begun),
    )
    (ending, Keeper.has_failed())
  }

  tally = done.ledger.tally(plan.space)
  print(report.results(plan, done, tally, history))
  if has_failed and options.record is some(file) {
    fail Trouble { message: "{file.text()}: saving failed, so the runs were stopped" }
  }

  if received is some(signal) { Signals.exit_with_signal(signal) }
  exit_for(done.ledger, plan.space, tally, begun.retests)
}

fn report_saved(plan: Plan, options: ReportOptions) -> Exit {
  claim never uses programs
  claim never uses files except [files.read]
  claim if succeeds {
    any record.look_up(_, _, build, retested) returned found {
      build == options.build
        and retested == options.retest
        and is_exit_for(result, found.campaign.ledger.runs, plan.space, found.campaign.retests)
    }
  }

  claim if succeeds { io.write_stdout returned _ and io.write_stdout never failed }

  check_retest(options.build, options.retest)
  Recalled { campaign: saved, history } = record.look_up(
    options.record.path(),
    plan,
    options.build,
    options.retest,
  ) catch e {
    fail Trouble { message: "{options.record.text()}: {e.reason}" }
  }

  tally = saved.ledger.tally(plan.space)
  print(report.results(plan, saved, tally, history))
  exit_for(saved.ledger, plan.space, tally, saved.retests)
}

fn main() -> u8 {
  // These are the codes that README.md gives for `pairs run` and `pairs report`.
  claim (result == 0) == (run returned :success or report_saved returned :success)
    or not cli.read<Command> returned :run(_, _) | :report(_, _)
  claim (result == 1) == (run returned :failures or report_saved returned :failures)
  claim (result == 3) == (run returned :incomplete or report_saved returned :incomplete)

  command = cli.read<Command>("pairs") catch e { return cli.report(e) }
  exit = match command {
    :plan(file) => preview(read_plan(file))
    :run(file, options) => run(read_plan(file), options)
    :report(file, options) => report_saved(read_plan(file), options)
  } catch e {
    return io.report(Exit.trouble.code, "pairs: {system.unquoted_line(e.message)}")
  }

  exit.code
}
