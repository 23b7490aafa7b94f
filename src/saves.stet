// The journal's format: a header, and then numbered saves.
//
// A save is a line of JSON between two copies of a stamp, which has the save's number, the line's
// checksum and its own. A crash can only cut the last save short, or leave zeros in it. So whatever
// is left of its three parts has to agree, and other damage isn't mistaken for a crash's.
import codec
import crc
import json { Json }
import sha256
import ./registry { Decision }

pub const header = "#lanes journal 1\n"

const checksum_size = 8
const zero = ascii_set_where(c => c == 0)
const letters = ascii_set_where(c => c is 'a'..='z')

// The verdict is kept as it was given, even if it approved the impossible.
pub data Entry { id: Text, fingerprint: Text, verdict: Decision, is_ruled: Bool }

pub Entry is Json { is_saved = true }

pub data Contents {
  entries: List<Entry> = [],
  save_count: Int = 0,
  intact_size: Size = 0,  // This is 0 if there's no header yet.
}

pub type Unreadable = not_a_journal | damaged(save: Int)

// Stands for a question, which is too long to keep since it has whole rosters in it.
pub fn fingerprint(question: Str) -> Text { codec.hex(sha256.sha256(question)) }

// Saves are numbered from 1.
pub fn encode(number: Int, entries: List<Entry>) -> List<u8> { frame(number, json.encode(entries)) }

// Reads a journal as far as any damage that a crash could have left.
pub fn read(source: [u8]) -> Contents {
  if not source.starts_with(header) {
    if is_left_of(source, header) { return Contents {} }
    fail Unreadable.not_a_journal
  }

  var contents = Contents { intact_size: header.size }
  loop {
    rest = source[contents.intact_size..]
    number = contents.save_count + 1
    line = rest.split('\n').get(1) else ""
    framed = frame(number, line)
    if not rest.starts_with(framed) {
      if not is_torn_save(rest, number) { fail Unreadable.damaged(number) }
      return contents
    }

    entries = json.decode_strict<List<Entry>>(line) catch _ { fail Unreadable.damaged(number) }
    contents.entries.append(entries)
    contents.save_count = number
    contents.intact_size += framed.size
  }
}

fn frame(number: Int, line: [u8]) -> List<u8> {
  stamp = stamp_for(number, checksum(line))
  concat([stamp, line, "\n", stamp])
}

fn stamp_for(number: Int, line_checksum: [u8]) -> List<u8> {
  fields = concat(["{number}\t", line_checksum])
  concat(["#", fields, "\t{checksum(fields)}\n"])
}

fn checksum(bytes: [u8]) -> Text { Int(crc.crc32c(0, bytes)).hex(checksum_size) }

// Whether a crash could have left just this much of what was being written.
fn is_left_of(left: [u8], written: [u8]) -> Bool {
  if left.size > written.size { return false }
  for at, byte in left {
    if byte != 0 and byte != written[at] { return false }
  }

  true
}

// Whether the rest of a journal is what a crash could have left of the save with this number.
fn is_torn_save(rest: [u8], number: Int) -> Bool {
  // An end that's only zeroed is as good as cut off. After other damage, zeros beyond this save's
  // end are the trace of another.
  trimmed = rest.trim_end_chars(zero)
  torn = if trimmed.has(0) { rest } else { trimmed }

  stamp_size = stamp_for(number, checksum("")).size
  opening = torn.first_items(stamp_size)
  body = torn[opening.size..]
  start = body.cut(0).0.cut('\n').0
  if json.find_error(start, from_request: false) is none {
    return is_left_of(torn, frame(number, start))
  }

  // Some of the line is lost, so its checksum can't be tested, and its end may be anywhere.
  if not is_unfinished_json(start) { return false }
  for end in max(body.size - stamp_size - 1, 0)..=body.size {
    (line, ending) = (body[..end], body[end..])
    if (line.has(0) or ending.is_empty())
        and are_torn_stamps(opening, ending, number)
        and line.all(byte => byte == 0 or byte >= ' ') {
      return true
    }
  }

  false
}

fn is_unfinished_json(bytes: [u8]) -> Bool {
  text = bytes.trim_partial_char().trim_end_chars(letters)  // Part of `true` is a syntax error.
  json.find_error(text, from_request: false)?.offset == text.size
}

// Whether these could be left of what comes before and after the line of a save with this number.
fn are_torn_stamps(opening: [u8], ending: [u8], number: Int) -> Bool {
  // Each digit of the checksums is taken from whichever copy still has it.
  var stamp = concat(["#{number}\t", [0; checksum_size], "\t", [0; checksum_size], "\n"])
  first_digit = stamp.find_or_end(0)
  for at in 0..stamp.size {
    for found in [opening.get(at), ending.get(at + 1)] {
      if stamp[at] == 0 and found is some(digit) and digit is '0'..='9' | 'a'..='f' {
        stamp[at] = digit
      }
    }
  }

  line_checksum = stamp[first_digit..][..checksum_size]
  if not line_checksum.has(0) { stamp = stamp_for(number, line_checksum) }
  is_left_of(opening, stamp) and is_left_of(ending, concat(["\n", stamp]))
}
