// What's on its way to a checker's input, which is written as the pipe has room.
//
// `Children` could queue it, but would then kill a checker that's stopped before it has taken it
// all, with no SIGTERM.
import net

pub type Outbox { pipe: net.ConnId, bytes: List<u8> = [], sent: Size = 0, is_closing: Bool = false }
  claim @sent <= @bytes.size

pub spec fn Outbox.unsent(self) -> [u8] { @bytes[@sent..] }

pub fn Outbox.new(pipe: net.ConnId) -> Outbox { Outbox { pipe } }

pub fn Outbox.is_open(self) -> Bool { Net.is_open(@pipe) }

pub fn Outbox.add(edit self, question: Str) {
  claim @unsent() == (old self).unsent() + question.bytes

  @bytes.extend(question)
}

// The pipe will be closed once everything has been written.
pub fn Outbox.close(edit self) { @is_closing = true }

// Writes what it can without waiting, and returns the pipe if that needs more room. The pipe is
// closed once a write has failed.
pub fn Outbox.write(edit self) -> net.ConnId? {
  claim before Net.write_some(_, bytes) { bytes == (old self).unsent() }

  if not @bytes.is_empty() {
    if Net.write_some(@pipe, @bytes[@sent..]) is :sent(count) {
      @sent += count
      if @sent < @bytes.size { return @pipe }
    } else {
      @is_closing = true
    }

    (@bytes, @sent) = ([], 0)
  }

  if @is_closing { Net.close(@pipe) }
  none
}
