const stamp_size = "#1\t01234567\t01234567\n".size

fn entry(id: Str, reason: Str = "") -> Entry {
  verdict = Decision { is_approved: reason.is_empty(), reason }
  Entry { id, fingerprint: fingerprint(id), verdict, is_ruled: id == "b" }
}

// The last reason looks like a later save.
fn batches() -> List<List<Entry>> {
  [[entry("a")], [entry("b"), entry("c", "full")], [entry("d", encode(9, []).utf8_lossy())]]
}

fn journal_of(saves: [List<Entry>]) -> List<u8> {
  var bytes = copy header.bytes
  for at, entries in saves { bytes.append(encode(at + 1, entries)) }
  bytes
}

fn contents_of(saves: [List<Entry>]) -> Contents {
  Contents {
    entries: saves.flat_map(entries => entries),
    save_count: saves.size,
    intact_size: journal_of(saves).size,
  }
}

fn spliced(bytes: [u8], from: Int, count: Int, new: [u8]) -> List<u8> {
  concat([bytes[..from], new, bytes[from + count..]])
}

fn overwritten(bytes: [u8], from: Int, count: Int, byte: u8) -> List<u8> {
  spliced(bytes, from, count, List.filled(count, byte))
}

test "what's saved reads back" (saves: List<List<Entry>>) {
  expect read(journal_of(saves)) == contents_of(saves)
}

test "a journal that's cut anywhere keeps its whole saves, even if zeros follow" {
  saves = batches()
  whole = journal_of(saves)
  for size in header.size..=whole.size {
    var count = 0
    while count < saves.size and journal_of(saves[..count + 1]).size <= size { count += 1 }
    expect read(whole[..size]) == contents_of(saves[..count])
    expect read(concat([whole[..size], [0; 600]])) == contents_of(saves[..count])
  }
}

test "damage is discarded if it's zeros in the last save, and otherwise refused" {
  byte: u8 = each(0, '\n', '#', '7', 0xff)
  width = each(1, 2, 40)
  saves = batches()
  whole = journal_of(saves)
  earlier = contents_of(saves[..2])
  for from in 0..=whole.size - width {
    damaged = overwritten(whole, from, width, byte)
    if damaged == whole { continue }
    if byte == 0 and damaged.starts_with(whole[..earlier.intact_size]) {
      expect read(damaged) == earlier
    } else {
      expect read(damaged) fails _
    }
  }
}

test "earlier damage is refused even if the last save is torn too" {
  saves = batches()
  whole = journal_of(saves)
  for from in journal_of(saves[..1]).size..journal_of(saves[..2]).size {
    expect read(overwritten(whole[..whole.size - 50], from, 1, 0)) fails :damaged(2)
  }
}

// A crash may lose the end of a save, and zero some stretches of the rest.
data Crash { lost: u16, holes: List<(u16, u8)> }

fn Crash.tear(self, save: [u8]) -> List<u8> {
  var torn = copy save[..save.size - Int(@lost) % save.size]
  for (place, width) in @holes {
    from = Int(place) % torn.size
    torn = overwritten(torn, from, min(Int(width), torn.size - from), 0)
  }

  torn
}

test "whatever a crash leaves of a save is discarded, and nothing else is" (
  saves: List<List<Entry>>,
  last: List<Entry>,
  crash: Crash,
) {
  whole = encode(saves.size + 1, last)
  torn = crash.tear(whole)
  kept = if torn == whole { saves + [last] } else { saves }
  expect read(journal_of(saves) + torn) == contents_of(kept)
}

type Typed = u8 where it != 0

// What an editor or a filter might do to a line, which includes its line ending.
type Edit = drop | double | remove(u8) | insert(u8, Typed) | overwrite(u8, Typed) | append(Typed)

fn Edit.apply(self, line: [u8]) -> List<u8> {
  match self {
    :drop => []
    :double => concat([line, line])
    :remove(place) => spliced(line, Int(place) % line.size, 1, [])
    :insert(place, byte) => spliced(line, Int(place) % line.size, 0, [byte])
    :overwrite(place, byte) => spliced(line, Int(place) % line.size, 1, [byte])
    :append(byte) => spliced(line, line.size - 1, 0, [byte])
  }
}

// Each bit chooses one of the nine lines after the header.
type Lines = u16 where it < 512

test "any edit to any lines is refused, even if a crash then tears another save" (
  change: Edit,
  chosen: Lines,
  crash: Crash?,
) {
  whole = journal_of(batches())
  var edited = copy header.bytes
  for at, text in whole[header.size..whole.size - 1].split('\n').list() {
    line = concat([text, "\n"])
    edited.append(if ((chosen >> at) & 1) == 1 { change.apply(line) } else { line })
  }

  if whole.starts_with(edited) { return }  // That's just a journal whose end was cut off.
  if crash is some(later) { edited.append(later.tear(encode(4, [entry("e")]))) }
  expect read(edited) fails :damaged(_)
}

test "a changed byte in the last save is refused even if its closing stamp is torn" {
  whole = journal_of(batches()[..2])
  line_end = whole.size - stamp_size - 1
  size = each(line_end..whole.size)
  torn = concat([whole[..size], List.filled(each(0, 600), u8(0))])
  for at in journal_of(batches()[..1]).size..line_end {
    // A line that has lost a quote and its ending looks like one that was cut inside a string.
    if size == line_end and torn[at] == '"' { continue }
    byte: u8 = if torn[at] == '7' { '8' } else { '7' }
    expect read(overwritten(torn, at, 1, byte)) fails :damaged(2)
  }
}

test "a save with a zero in it is refused if anything follows it, even a zero" {
  whole = journal_of(batches())
  next: u8 = each('#', 0)
  for at in journal_of(batches()[..2]).size..whole.size - 1 {
    expect read(overwritten(whole, at, 1, 0) + [next]) fails :damaged(3)
  }
}

test "zeros that run from one save into the last are refused, if its closing stamp is left" {
  whole = journal_of(batches())
  boundary = journal_of(batches()[..2]).size
  for from in header.size..boundary by 7 {
    for to in boundary..=whole.size - stamp_size {
      expect read(overwritten(whole, from, to - from, 0)) fails :damaged(_)
    }
  }
}

test "a save that's missing, repeated or out of order is refused" {
  numbers: List<Int> = each([1, 3], [2], [1, 1, 2], [1, 3, 2], [1, 2, 1, 2])
  saves = numbers.flat_map(number => encode(number, [entry("{number}")]))
  expect read(concat([header, saves])) fails :damaged(_)
}

test "a header that was never finished is a new journal" {
  size = each(0..header.size)
  expect read(header[..size]) == Contents {}
  expect read(overwritten(header, size, header.size - size, 0)) == Contents {}
}

test "nothing else is taken for a journal" {
  source = each("\n", "notes", `{"id":"r1","approved":true}`, "#lanes journal 2\n")
  expect read(source) fails :not_a_journal
  expect read([0; 600]) fails :not_a_journal
}
