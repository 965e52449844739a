// The file that keeps the runs of each build.
import io
import tasks
import ./campaign { Campaign, EndedRun }
import ./entries { Contents, heading }
import ./history { History, Recalled, are_counted, are_retested, recall }
import ./inquiry { Progress }
import ./plan { Plan }

pub data Refusal { reason: Text }

// No other `pairs run` can open the file until this is dropped.
pub unique type Record { pub readonly history: History, log: io.Appender }

// A record that's ready for more runs, and the campaign that its saved runs have begun.
pub data Opened { campaign: Campaign, record: Record }

// Whether the campaign has just the runs that count and the retests, of the entries that were read.
pub spec fn is_recalled(
  campaign: Campaign,
  history: History,
  plan: Plan,
  build: Str,
  retested: Text?,
) -> Bool {
  campaign.space == plan.space and any entries.parse(_) returned contents {
    are_counted(campaign.ledger.runs, plan, build, contents.entries)
      and are_retested(campaign, history, plan, retested, contents.entries)
  }
}

// Opens the file to add to it.
pub fn open(path: Path, plan: Plan, build: Str, retested: Text?) -> Opened {
  claim if succeeds {
    is_recalled(result.campaign, result.record.history, plan, build, retested)
  }

  (log, contents) = open_log(path, retested) catch io.Error(e) {
    fail Refusal { reason: if e.reason is :busy { "another run is using it" } else { why(e) } }
  }

  Recalled { campaign, history } = recall(plan, build, contents.entries, retested)
  Opened { campaign, record: Record { history, log } }
}

// Takes no lock, so it works while runs are being saved.
pub fn look_up(path: Path, plan: Plan, build: Str, retested: Text?) -> Recalled {
  claim if succeeds {
    is_recalled(result.campaign, result.history, plan, build, retested)
  }

  contents = parse(io.read(path) catch e { fail Refusal { reason: why(e) } })
  check_saved(contents, build)
  check_saved(contents, retested)
  recall(plan, build, contents.entries, retested)
}

fn check_saved(contents: Contents, build: Text?) {
  if build is some(name) and not contents.entries.any(entry => entry.build == name) {
    fail no_run_of(name)
  }
}

fn no_run_of(build: Str) -> Refusal { Refusal { reason: "it has no run of build {build}" } }

// If the build to retest has no run, the file is neither created nor changed.
fn open_log(path: Path, retested: Text?) -> (io.Appender, Contents) {
  existed = io.exists(path)
  if not existed and retested is some(build) { fail no_run_of(build) }
  var log = io.open_appender(path, wait: 0s)
  source = log.file.read_all()
  contents = parse(source)
  check_saved(contents, retested)
  {
    log.cut_to(contents.size)
    if contents.size == 0 {
      log.add(heading)
    } else if source[contents.size - 1] != '\n' {
      log.add("\n")
    }

    log.sync()
  } catch e {
    if not existed and contents.size == 0 { io.remove(path) }
    fail e
  }

  (log, contents)
}

fn parse(source: [u8]) -> Contents {
  entries.parse(source) catch damage {
    fail Refusal {
      reason: match damage {
        :not_a_record => "it isn't a record of runs"
        :at_line(number) => "the entry on line {number} is damaged"
      },
    }
  }
}

fn why(e: io.Error) -> Text { "{e.reason}" }

// Each entry is synced before the next is written, so that a power cut can only tear the last.
fn Record.add(edit self, ended: EndedRun, inquiries: [Progress]) {
  claim before io.Appender.add(_, written) {
    last History.next_entry(_, ended, _) returned entry and written == entry.line().bytes
  }

  claim before io.Appender.sync(_) { io.Appender.add returned _ }
  claim if succeeds { io.Appender.sync returned _ }

  @log.add(@history.next_entry(ended, inquiries).line())
  @log.sync()
}

const returned = tasks.Notify.new()

// Saving waits for the disk, so the phones' tasks borrow the record in turn.
pub shared port Keeper = Shelf { lend, put_back, has_failed }

// `next` is the number of the run whose turn it is.
pub type Shelf = no_record | holding(Record, next: Int) | lent | failed

// Returns none if the run has to wait.
pub fn Shelf.lend(edit self, number: Int) -> Shelf? {
  match self {
    :no_record => :no_record
    :failed => :failed
    :holding(_, next) if next == number => replace(edit self, :lent)
    :holding(_, _) | :lent => none
  }
}

pub fn Shelf.put_back(edit self, take shelf: Shelf) {
  self = shelf
  returned.wake_all()
}

pub fn Shelf.has_failed(self) -> Bool { self is :failed }

// Saves the run after those with lower numbers, even if the task is canceled. Returns false if
// saving has failed, for this run or an earlier one.
pub fn save(number: Int, ended: EndedRun, inquiries: [Progress]) -> Bool {
  claim if result {
    Record.add(_, ended, _) returned _ or wait_for_turn returned :no_record
  }

  claim never uses files except [io.Appender.add, io.Appender.sync]

  var record = match wait_for_turn(number) {
    :holding(held, _) => held
    :no_record => return true
    :failed => return false
    :lent => panic("it's only lent to one run at a time")
  }

  tasks.uncanceled(forever, () => record.add(ended, inquiries)) catch e {
    io.print_error("pairs: saving failed at run {number}: {e.unquoted()}")
    Keeper.put_back(:failed)
    return false
  }

  Keeper.put_back(:holding(record, number + 1))
  true
}

fn wait_for_turn(number: Int) -> Shelf {
  :ok(shelf) = tasks.uncanceled(forever, () => returned.wait_for_item(() => Keeper.lend(number)))
    else panic("this wait can't be interrupted")
  shelf
}
