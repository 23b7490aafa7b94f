// The journal's file, which a run holds locked from start to end.
import io
import system
import tasks
import ./jobs { Judgment }
import ./saves { Entry }

pub type Journal {
  log: io.Appender?,  // This is none in a run that keeps no journal.
  save_count: Int = 0,
  intact_size: Size = 0,  // when it was opened
}

pub fn Journal.absent() -> Journal { Journal { log: none } }

// Returns the journal and what it has saved. It writes nothing, since the run may yet be refused.
pub fn open(path: Path) -> (Journal, List<Entry>) {
  log = io.open_appender(path, wait: 0s)
  saves.Contents { entries, save_count, intact_size } = saves.read(log.file.read_all())
  (Journal { log, save_count, intact_size }, entries)
}

// Gets ready for the first save. It always syncs, since a run that was killed may not have synced
// its last save, and this one builds on that.
pub fn Journal.prepare(edit self) {
  claim if succeeds and old @log is not none { @is_synced() }

  edit log = @log else return
  tasks.uncanceled(forever, () => {
    if log.size > @intact_size {
      name = system.unquoted_line(log.file.name)
      Log.line("lanes: {name}: discarding a damaged last save; its requests will be handled again")
      log.cut_to(@intact_size)
    }

    if log.size == 0 { log.add(saves.header) }
    log.sync()
  })
}

// Makes these verdicts safe from a power cut. A signal doesn't interrupt it.
pub fn Journal.save(edit self, judgments: [Judgment], is_ruled: Bool) {
  claim if succeeds and old @log is not none and not judgments.is_empty() {
    io.Appender.add returned _ and @is_synced()
  }

  edit log = @log else return
  if judgments.is_empty() { return }

  bytes = saves.encode(@save_count + 1, judgments.map(judgment => entry_for(judgment, is_ruled)))
  tasks.uncanceled(forever, () => {
    log.add(bytes)
    log.sync()
  })

  @save_count += 1
}

spec fn Journal.is_synced(self) -> Bool {
  io.Appender.sync returned _ and @log is some(log) and log.synced_size == log.size
}

fn entry_for(judgment: Judgment, is_ruled: Bool) -> Entry {
  Judgment { job, verdict } = judgment
  Entry { id: job.id, fingerprint: saves.fingerprint(job.question), verdict, is_ruled }
}
