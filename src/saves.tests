fn entry(id: Str, reason: Str = "") -> Entry {
  verdict = Decision { is_approved: reason.is_empty(), reason }
  Entry { id, fingerprint: fingerprint(id), verdict, is_ruled: id == "b" }
}

// The last reason looks like a later save.
fn batches() -> List<List<Entry>> {
  [[entry("a")], [entry("b"), entry("c", "full")], [entry("d", encode(9, []).utf8_lossy())]]
}

fn journal_of(saves: [List<Entry>]) -> List<u8> {
  var bytes = copy header.bytes
  for at, entries in saves { bytes.append(encode(at + 1, entries)) }
  bytes
}

fn contents_of(saves: [List<Entry>]) -> Contents {
  Contents {
    entries: saves.flat_map(entries => entries),
    save_count: saves.size,
    intact_size: journal_of(saves).size,
  }
}

fn overwritten(bytes: [u8], from: Int, count: Int, byte: u8) -> List<u8> {
  concat([bytes[..from], List.filled(count, byte), bytes[from + count..]])
}

test "what's saved reads back" (saves: List<List<Entry>>) {
  expect read(journal_of(saves)) == contents_of(saves)
}

test "a journal that's cut anywhere keeps its whole saves, even if zeros follow" {
  saves = batches()
  whole = journal_of(saves)
  for size in header.size..=whole.size {
    var count = 0
    while count < saves.size and journal_of(saves[..count + 1]).size <= size { count += 1 }
    expect read(whole[..size]) == contents_of(saves[..count])
    expect read(concat([whole[..size], [0; 600]])) == contents_of(saves[..count])
  }
}

test "damage is discarded if it's all in the last save, and otherwise refused" {
  byte: u8 = each(0, '\n', '#', '7', 0xff)
  width = each(1, 2, 40)
  saves = batches()
  whole = journal_of(saves)
  earlier = contents_of(saves[..2])
  for from in 0..=whole.size - width {
    damaged = overwritten(whole, from, width, byte)
    if damaged == whole { continue }
    if damaged.starts_with(whole[..earlier.intact_size]) {
      expect read(damaged) == earlier
    } else {
      expect read(damaged) fails _
    }
  }
}

test "earlier damage is refused even if the last save is torn too" {
  saves = batches()
  whole = journal_of(saves)
  for from in journal_of(saves[..1]).size..journal_of(saves[..2]).size {
    expect read(overwritten(whole[..whole.size - 50], from, 1, 0)) fails :damaged(2)
  }
}

test "a save that's missing, repeated or out of order is refused" {
  numbers: List<Int> = each([1, 3], [2], [1, 1, 2], [1, 3, 2], [1, 2, 1, 2])
  saves = numbers.flat_map(number => encode(number, [entry("{number}")]))
  expect read(concat([header, saves])) fails :damaged(_)
}

test "a header that was never finished is a new journal" {
  size = each(0..header.size)
  expect read(header[..size]) == Contents {}
  expect read(overwritten(header, size, header.size - size, 0)) == Contents {}
}

test "nothing else is taken for a journal" {
  source = each("\n", "notes", `{"id":"r1","approved":true}`, "#lanes journal 2\n")
  expect read(source) fails :not_a_journal
  expect read([0; 600]) fails :not_a_journal
}
