// The journal's format: a header, and then numbered saves.
//
// A save is a line of JSON between two copies of a stamp, which has the save's number, the line's
// checksum and its own, with tabs between them. This journal has one save, whose line is shortened:
//
//   #lanes journal 1
//   #1<tab>581dd826<tab>40a5d6f8
//   [{"id":"r1","fingerprint":"47e6…","verdict":{"is_approved":true,"reason":""},"is_ruled":false}]
//   #1<tab>581dd826<tab>40a5d6f8
//
// A crash can only tear the last save, which is to cut it short or leave zeros in it. So whatever
// is left of its parts has to agree, and other damage isn't mistaken for a crash's.
import codec
import crc
import json { Json }
import sha256
import ./registry { Decision }

pub const header = "#lanes journal 1\n"

const checksum_size = 8
const lost_checksum = List.filled(checksum_size, u8(0))
const zero = ascii_set_where(c => c == 0)
const letters = ascii_set_where(c => c is 'a'..='z')

// The verdict is kept as it was given, even if it approved the impossible.
pub data Entry { id: Text, fingerprint: Text, verdict: Decision, is_ruled: Bool }

pub Entry is Json { is_saved = true }

pub data Contents {
  entries: List<Entry> = [],
  save_count: Int = 0,
  intact_size: Size = 0,  // This is 0 if there's no header yet.
}

pub type Unreadable = not_a_journal | damaged(save: Int)

// Stands for a question, which is too long to keep since it has whole rosters in it.
pub fn fingerprint(question: Str) -> Text { codec.hex(sha256.sha256(question)) }

// Saves are numbered from 1.
pub fn encode(number: Int, entries: List<Entry>) -> List<u8> { frame(number, json.encode(entries)) }

// Reads a journal as far as any damage that a crash could have left.
pub fn read(source: [u8]) -> Contents {
  if not source.starts_with(header) {
    if is_left_of(source, header) { return Contents {} }
    fail Unreadable.not_a_journal
  }

  var contents = Contents { intact_size: header.size }
  loop {
    rest = source[contents.intact_size..]
    number = contents.save_count + 1
    line = rest.split('\n').get(1) else ""
    framed = frame(number, line)
    if not rest.starts_with(framed) {
      if not is_torn_save(rest, number) { fail Unreadable.damaged(number) }
      return contents
    }

    entries = json.decode_strict<List<Entry>>(line) catch _ { fail Unreadable.damaged(number) }
    contents.entries.append(entries)
    contents.save_count = number
    contents.intact_size += framed.size
  }
}

fn frame(number: Int, line: [u8]) -> List<u8> {
  stamp = stamp_for(number, checksum(line))
  concat([stamp, line, "\n", stamp])
}

// Zeros stand for lost digits. If the line's checksum has any, the stamp's own is lost too.
fn stamp_for(number: Int, line_checksum: [u8]) -> List<u8> {
  fields = concat(["{number}\t", line_checksum])
  own_checksum = if line_checksum.has(0) { lost_checksum } else { checksum(fields).into_bytes() }
  concat(["#", fields, "\t", own_checksum, "\n"])
}

fn checksum(bytes: [u8]) -> Text { Int(crc.crc32c(0, bytes)).hex(checksum_size) }

// Whether a crash could have left just this much of what was being written.
fn is_left_of(left: [u8], written: [u8]) -> Bool {
  if left.size > written.size { return false }
  for at, byte in left {
    if byte != 0 and byte != written[at] { return false }
  }

  true
}

// Whether the rest of a journal is what a crash could have left of the save with this number.
fn is_torn_save(rest: [u8], number: Int) -> Bool {
  torn = without_zeroed_end(rest)
  stamp_size = stamp_for(number, lost_checksum).size
  (opening, after_opening) = split_after(torn, stamp_size)

  // If the whole line is there, it tells us every byte that was being written.
  readable = readable_part_of_line(after_opening)
  if is_whole_json(readable) { return is_left_of(torn, frame(number, readable)) }
  if not is_unfinished_json(readable) { return false }

  // Some of the line is lost, so we can't test its checksum or see where it ends. Try each size
  // that leaves no more after it than a line ending and the closing stamp.
  min_line_size = max(after_opening.size - ("\n".size + stamp_size), 0)
  for line_size in min_line_size..=after_opening.size {
    (line, after_line) = split_after(after_opening, line_size)
    (line_ending, closing) = split_after(after_line, "\n".size)
    parts = SaveParts { opening, line, line_ending, closing }
    if parts.fit_a_torn_line(number) { return true }
  }

  false
}

// An end that's only zeroed is as good as cut off. But if there are earlier zeros too, it's kept,
// since any zeros that then go past this save's end are the trace of another save.
fn without_zeroed_end(bytes: [u8]) -> [u8] {
  trimmed = bytes.trim_end_chars(zero)
  if trimmed.has(0) { bytes } else { trimmed }
}

// The first part is shorter than `size` if the bytes run out.
fn split_after(bytes: [u8], size: Size) -> ([u8], [u8]) {
  first = bytes.first_items(size)
  (first, bytes[first.size..])
}

// A line can be read as far as its ending, or its first lost byte. Saved JSON never has a zero.
fn readable_part_of_line(bytes: [u8]) -> [u8] {
  (before_loss, _) = bytes.cut(0)
  (readable, _) = before_loss.cut('\n')
  readable
}

fn is_whole_json(bytes: [u8]) -> Bool { json.find_error(bytes, from_request: false) is none }

// Whether this is JSON whose only fault is that it stops too soon.
fn is_unfinished_json(bytes: [u8]) -> Bool {
  text = bytes.trim_partial_char().trim_end_chars(letters)  // Part of `true` is a syntax error.
  json.find_error(text, from_request: false)?.offset == text.size
}

// One way to divide up what's left of a save. Any parts that were cut off are empty.
type SaveParts { opening: [u8], line: [u8], line_ending: [u8], closing: [u8] }

// Whether a crash that tore the line of the save with this number could have left these parts.
fn SaveParts.fit_a_torn_line(self, number: Int) -> Bool {
  is_line_torn = @line.has(0) or @line_ending.is_empty()
  is_line_torn
    and is_left_of(@line_ending, "\n")
    and are_torn_stamps(@opening, @closing, number)
    and @line.all(byte => byte == 0 or byte >= ' ')  // Saved JSON has no control characters.
}

// Whether these could be left of two copies of one stamp, for the save with this number.
fn are_torn_stamps(opening: [u8], closing: [u8], number: Int) -> Bool {
  var stamp = stamp_for(number, lost_checksum)
  line_checksum_at = stamp.find_or_end(0)
  recover_digits(edit stamp, opening)
  recover_digits(edit stamp, closing)

  // If all of the line's checksum has been recovered, the stamp's own has to follow from it.
  line_checksum = stamp[line_checksum_at..][..checksum_size]
  if not line_checksum.has(0) { stamp = stamp_for(number, line_checksum) }
  is_left_of(opening, stamp) and is_left_of(closing, stamp)
}

// Fills in each lost digit of the stamp that this torn copy of it still has.
fn recover_digits(edit stamp: List<u8>, torn: [u8]) {
  require torn.size <= stamp.size

  for at, byte in torn {
    if stamp[at] == 0 and byte is '0'..='9' | 'a'..='f' { stamp[at] = byte }
  }
}
