// What the scenes in this folder share. They run the real main by `with_tool`, from main.tests.
import exec { Script }
import server/scenarios { CommandResult, run_command, write_file }
import ../entries { Entry, heading }
import ../ledger { Outcome }

pub const one_phone_plan =
  `{"settings": {"phone": ["a"], "lang": ["en", "ar"], "size": ["s", "l"]}}`

pub const recorded_run = "run plan.json --farm farm --record runs.txt --build 4.2"
pub const saved_report = "report plan.json --record runs.txt --build 4.2"

// A farm program that prints this line after so many seconds.
pub fn saying(line: Str, seconds: Int = 60) -> Script {
  Script { steps: [:sleep(Duration.from_seconds(seconds)), :stdout("{line}\n")] }
}

pub fn refusal(reason: Str) -> CommandResult {
  CommandResult { exit_code: 2, stderr: "pairs: runs.txt: {reason}\n" }
}

pub fn expect_report(command: Str, exit_code: Int, stdout: Str) {
  result = run_command("{command} --record runs.txt")
  expect result.stdout == stdout and result.exit_code == exit_code
}

// Each run has its build, its outcome and its choices as the report writes them.
pub fn write_record(runs: [(Text, Outcome, Text)]) {
  var text: Text = heading, numbers = Map<Text, Int>()
  for (build, outcome, words) in runs {
    numbers.increment(build)
    choices =
      Map.of(words.split_text(", "), word => ("{word.cut('=').0}", "{word.cut('=').1 else ""}"))
    text.add(Entry { build, number: numbers[build], outcome, choices }.line())
  }

  write_file("runs.txt", text)
}

pub fn write_failure_in_arabic() {
  write_file("plan.json", `{"settings": {"phone": ["a"], "lang": ["en", "ar"]}}`)
  write_record([("4.2", :passed, "phone=a, lang=en"), ("4.2", :failed, "phone=a, lang=ar")])
}
