// Restoring the decisions that earlier runs saved in a journal.
part of dispatcher

// A saved decision that the inputs no longer allow.
pub data Clash { message: Text }

// Makes the decisions of earlier runs again, each in its turn.
pub fn Dispatcher.restore(edit self, saved: [Entry]) {
  proved require not @registry.schedule.stages.has(:started)
  claim if succeeds {
    not @registry.schedule.stages.has(:started) and @keeps_rulings_of(old self)
  }

  // No saved decision is lost or changed.
  claim if succeeds {
    every entry in saved {
      any index in 0..@registry.decisions.size { @has_restored(index, entry) }
    }
  }

  // Nothing else is decided.
  claim if succeeds {
    every index, decision in @registry.decisions {
      decision == (old @registry.decisions)[index]
        or any entry in saved { @has_restored(index, entry) }
    }
  }

  positions = positions_by_id(@registry.schedule.requests)
  var by_index = Map<Size, Entry>()
  for at, entry in saved {
    invariant every done in saved[..at] {
      positions.get(done.id) is some(index) and by_index.get(index) == done
    }

    invariant every index, found in by_index {
      saved.has(found) and positions.get(found.id) == index
    }

    index = positions.get(entry.id) else fail clash(entry, "its request is missing")
    if by_index.has(index) { fail clash(entry, "it was saved twice") }
    by_index[index] = entry
  }

  for index in 0..@registry.schedule.requests.size {
    invariant not @registry.schedule.stages.has(:started) and @keeps_rulings_of(old self)
    invariant every other in 0..@registry.decisions.size {
      if other < index and by_index.get(other) is some(entry) {
        @has_restored(other, entry)
      } else {
        @registry.decisions[other] == (old @registry.decisions)[other]
      }
    }

    if by_index.get(index) is some(entry) { @restore_one(index, entry) }
  }
}

fn Dispatcher.restore_one(edit self, index: Size, entry: Entry) {
  proved require not @registry.schedule.stages.has(:started)
  proved require @registry.schedule.requests.get(index)?.id == entry.id
  claim if succeeds {
    not @registry.schedule.stages.has(:started) and @keeps_rulings_of(old self)
  }

  claim if succeeds {
    @has_restored(index, entry) and every other: Size {
      other == index
        or (@registry.decisions.get(other) == (old @registry.decisions).get(other)
          and @questions.get(other) == (old @questions).get(other)
          and @verdicts.get(other) == (old @verdicts).get(other)
          and @rulings.get(other) == (old @rulings).get(other))
    }
  }

  claim before Registry.decide(_, decided, verdict) {
    decided == index and verdict == entry.verdict
  }

  if @registry.held_behind(index) is some(id) {
    fail clash(entry, "it's now behind {json.quote(id)}, which isn't saved")
  }

  job = @start_one(index)
  if saves.fingerprint(job.question) != entry.fingerprint {
    fail clash(entry, "its question has changed")
  }

  if @rulings.get(index) is some(ruling) and not (entry.is_ruled and ruling == entry.verdict) {
    fail clash(entry, "a new ruling would replace it")
  }

  if entry.is_ruled { @rulings[index] = entry.verdict }
  @decide(job, entry.verdict, is_reused: proof_only(false))
}

fn clash(entry: Entry, problem: Str) -> Clash {
  Clash { message: "the decision on {json.quote(entry.id)} has to stand, but {problem}" }
}

// The entry's verdict has decided its request, which would still get the question that was saved.
spec fn Dispatcher.has_restored(self, index: Size, entry: Entry) -> Bool {
  @registry.schedule.requests.get(index)?.id == entry.id
    and @verdicts.get(index) == entry.verdict
    and @rulings.has(index) == entry.is_ruled
    and @questions.get(index) is some(question)
    and saves.fingerprint(question) == entry.fingerprint
}
