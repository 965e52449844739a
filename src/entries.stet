// The form of a record: a heading, and then a line for each run, which has JSON and its checksum.
import crc
import json { Json }
import ./inquiry { Status }
import ./ledger { Outcome }

pub const heading = "pairs record, form 1\n"

// `number` counts the runs of one build, from 1.
pub data Entry {
  build: Text,
  number: Int,
  outcome: Outcome,
  choices: Map<Text, Text>,
  note: Text? = none,
  // The number of the failed run that this one was a probe of.
  probe_of: Int? = none,
  // The pairs that this run has left as failing, each by the names of its two settings.
  left_failing: List<(Text, Text)>? = none,
  // All of the build's inquiries, if this run changed any.
  inquiries: List<SavedInquiry>? = none,
}

// `subject` is the number of a failed run, and `plan` is a checksum of the plan that was in use.
pub data SavedInquiry {
  subject: Int,
  plan: Text,
  status: Status,
  may_move: Bool,
  steps: List<SavedStep>,
}

pub type SavedStep = repeat | move(Text) | vary(Text) | recheck

pub Entry is Json { is_saved = true }

// This can't be anywhere else in a line, since the quotes in a JSON string are escaped.
const entry_start = `{"build":`

pub fn Entry.line(self) -> Text {
  text = json.encode(self)
  "{text} {checksum(text)}\n"
}

pub fn checksum(text: [u8]) -> Text { Int(crc.crc32(0, text)).hex(8) }

// `size` is how many bytes are whole, though the last entry may lack its line end. Any after those
// were only partly saved.
pub data Contents { entries: List<Entry> = [], size: Size = 0 }

pub type Damage = not_a_record | at_line(Int)

pub fn parse(source: [u8]) -> Contents {
  if not source.starts_with(heading) {
    if not is_torn_heading(source) { fail Damage.not_a_record }
    return Contents {}
  }

  var entries = List<Entry>(), size = heading.size, counts = Map<Text, Int>()
  while not is_torn_entry(source[size..]) {
    (line, after) = cut_line(source[size..])
    damage = Damage.at_line(entries.size + 2)
    entry = json.try_decode<Entry>(checked_text(line) else fail damage) else fail damage
    counts.increment(entry.build)
    if entry.number != counts[entry.build] { fail damage }
    entries.push(entry)
    size += line.size + if after is none { 0 } else { 1 }
  }

  Contents { entries, size }
}

// A power cut can leave zeros in place of what was being written.
fn is_torn_heading(source: [u8]) -> Bool {
  source.size <= heading.size and every at, byte in source { byte == heading[at] or byte == 0 }
}

// Whether the rest of a file is at most one entry, and that one isn't whole. Two entries whose line
// end was damaged look like one line, and the first of them mustn't be dropped.
fn is_torn_entry(rest: [u8]) -> Bool {
  (line, after) = cut_line(rest)
  if after is some(more) and not more.is_empty() { return false }
  if checked_text(line) is not none { return false }
  line.is_empty() or not line[1..].contains(entry_start)
}

// The first line, and what follows its line end if it has one. If the power is cut while a missing
// line end is being added, a zero can be left in its place.
fn cut_line(rest: [u8]) -> ([u8], [u8]?) {
  (line, after) = rest.cut('\n')
  if after is none { (line.strip_suffix([0]) else line, none) } else { (line, after) }
}

// The line's JSON, if its checksum is right.
fn checked_text(line: [u8]) -> Str? {
  (text, sum) = line.cut_last(' ')
  if (try sum) == checksum(text).bytes { text.utf8() } else { none }
}
