// The journal's format: a header, and then numbered saves.
//
// A save is a line of JSON between two copies of a stamp, which has the save's number, the line's
// checksum and its own. So a save that follows some damage can be recognized by either of its ends,
// and damage to an earlier save isn't mistaken for what a crash does to the last.
import codec
import crc
import json { Json }
import sha256
import ./registry { Decision }

pub const header = "#lanes journal 1\n"

// The verdict is kept as it was given, even if it approved the impossible.
pub data Entry { id: Text, fingerprint: Text, verdict: Decision, is_ruled: Bool }

pub Entry is Json { is_saved = true }

pub data Contents {
  entries: List<Entry> = [],
  save_count: Int = 0,
  intact_size: Size = 0,  // This is 0 if there's no header yet.
}

pub type Unreadable = not_a_journal | damaged(save: Int)

// Stands for a question, which is too long to keep since it has whole rosters in it.
pub fn fingerprint(question: Str) -> Text { codec.hex(sha256.sha256(question)) }

// Saves are numbered from 1.
pub fn encode(number: Int, entries: List<Entry>) -> List<u8> { frame(number, json.encode(entries)) }

// Reads a journal as far as any damage that a crash could have left.
pub fn read(source: [u8]) -> Contents {
  if not source.starts_with(header) {
    if is_torn_header(source) { return Contents {} }
    fail Unreadable.not_a_journal
  }

  var contents = Contents { intact_size: header.size }
  loop {
    rest = source[contents.intact_size..]
    number = contents.save_count + 1
    line = rest.split('\n').get(1) else ""
    framed = frame(number, line)
    if not rest.starts_with(framed) {
      if shows_another_save(rest, number) { fail Unreadable.damaged(number) }
      return contents
    }

    entries = json.decode_strict<List<Entry>>(line) catch _ { fail Unreadable.damaged(number) }
    contents.entries.append(entries)
    contents.save_count = number
    contents.intact_size += framed.size
  }
}

// A power cut can leave zeros in place of what was written.
fn is_torn_header(source: [u8]) -> Bool {
  if source.size > header.size { return false }
  for at, byte in source {
    if byte != 0 and byte != header[at] { return false }
  }

  true
}

fn frame(number: Int, line: [u8]) -> List<u8> {
  stamp = "#{with_checksum("{number}\t{checksum(line)}")}\n"
  concat([stamp, line, "\n", stamp])
}

fn with_checksum(text: Str) -> Text { "{text}\t{checksum(text)}" }

fn checksum(bytes: [u8]) -> Text { Int(crc.crc32c(0, bytes)).hex(8) }

// Whether there's more in these bytes than what's left of the save with this number.
fn shows_another_save(damaged: [u8], number: Int) -> Bool {
  stamped = damaged.split('#').filter_map(piece => stamp_number(piece))
  stamped.size > 2 or stamped.any(other => other > number)
}

// Returns the number of the intact stamp that follows a #, if one does. A reason can't pass for
// one, since JSON escapes its tabs.
fn stamp_number(piece: [u8]) -> Int? {
  stamp = try piece.cut('\n').0.utf8()
  if with_checksum(stamp.cut_last('\t').0) != stamp { return none }
  stamp.cut('\t').0.to_int()
}
