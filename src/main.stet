import cli
import io
import system
import ./campaign
import ./plan { Plan }
import ./report

// Tests an app on a farm of phones, until every pair of settings has been covered.
type Command =
  | plan(plan: cli.File)  // show the runs that would be made if all went well

Command is cli.Cli

table Exit | code: u8 {
  success  | 0
  trouble  | 2
}

data Trouble { message: Text }

fn read_plan(file: cli.File) -> Plan {
  source = io.read(file.path()) catch e { fail Trouble { message: e.unquoted() } }
  Plan.parse(source) catch e { fail Trouble { message: "{file.text()}: {e.message}" } }
}

fn print(text: Str) {
  io.write_stdout(text) catch e {
    fail Trouble { message: "the report is incomplete: {e.unquoted()}" }
  }
}

fn preview(plan: Plan) -> Exit {
  print(report.preview(plan, campaign.rehearse(plan.space)))
  :success
}

fn main() -> u8 {
  command = cli.read<Command>("pairs") catch e { return cli.report(e) }
  exit = match command {
    :plan(file) => preview(read_plan(file))
  } catch e {
    return io.report(Exit.trouble.code, "pairs: {system.unquoted_line(e.message)}")
  }

  exit.code
}
