fn entry(take build: Text, number: Int, take note: Text? = none) -> Entry {
  choices = Map<Text, Text>.of_pairs([("phone", "a"), ("build", "é")])
  Entry { build, number, outcome: :failed, choices, note }
}

fn samples() -> List<Entry> {
  [entry("4.2", 1), entry("4.3", 1, `{"build": 1`), entry("4.2", 2)]
}

fn file_of(entries: [Entry]) -> List<u8> {
  concat([heading, entries.map(each => each.line()).join("")])
}

test "an entry is one line of JSON, and then its CRC-32" {
  expect entry("4.2", 1, "crash").line()
    == `{"build":"4.2","number":1,"outcome":"failed","choices":{"phone":"a","build":"é"},`
      + `"note":"crash"} e3920828`
      + "\n"
}

test "any build's name and any note read back" (build: Text, note: Text?) {
  entries = [entry(build, 1, note), entry(build, 2, note)]
  expect parse(file_of(entries)) == Contents { entries, size: file_of(entries).size }
}

test "a file that's cut off anywhere, or ends in zeros, has just its whole entries" {
  whole = file_of(samples())
  for size in 0..=whole.size {
    // An entry is whole once it has its checksum.
    count = [1, 2, 3].count(each => file_of(samples()[..each]).size - 1 <= size)
    entries = copy samples()[..count]
    expected = Contents {
      entries,
      size: if size < heading.size { 0 } else { min(file_of(entries).size, size) },
    }

    expect parse(whole[..size]) == expected
    if size < whole.size { expect parse(concat([whole[..size], [u8(0)]])) == expected }
  }
}

test "a byte that's changed or lost before the last entry is always noticed" {
  whole = file_of(samples())
  for at in 0..file_of(samples()[..2]).size {
    line = 1 + whole[..at].count(byte => byte == '\n')
    damage = if line == 1 { Damage.not_a_record } else { Damage.at_line(line) }
    changes: List<List<u8>> = [[], [whole[at] ^ 1], [whole[at] ^ 32], [0]]
    for change in changes {
      expect damage_in(concat([whole[..at], change, whole[at + 1..]])) == damage
    }
  }
}

fn damage_in(source: [u8]) -> Damage? {
  _ = parse(source) catch e { return e }
  none
}

test "a damaged last entry is taken to be partly saved" {
  damaged = file_of(samples()).replace(`"number":2`, `"number":3`)
  expect parse(damaged).entries == samples()[..2]
}

test "an entry that's missing or repeated is damage, but a whole build can be left out" {
  all = samples()
  expect parse(file_of(all[1..])) fails Damage.at_line(3)
  expect parse(file_of(all + all[2..])) fails Damage.at_line(5)
  expect parse(file_of(all + all[2..]).trim_end()) fails Damage.at_line(5)
  expect parse(file_of([all[0], all[2]])).entries.size == 2
}

test "other files aren't records, however short" {
  expect parse(
    each("x", "\n", "pairs\n", `{"settings": {}}`, "pairs record, form 2\n")
  ) fails Damage.not_a_record
}
