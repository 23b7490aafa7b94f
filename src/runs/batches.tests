// The batches of requests that whole runs are tested on, both fixed and generated.
import ../samples { Sample }
import ./lab { Quirk }

pub const last_seat: List<Sample> = [
  :add(:ann, :art),
  :add(:bo, :art),
  :add(:cy, :art),
  :add(:di, :bio),
]

// Art is full once these are approved.
pub const full_art: List<Sample> = [:add(:ann, :art), :add(:bo, :art)]

// How a try goes. Each kind of failure is here, and answers that overtake each other.
pub table Try | quirk: Quirk {
  quick       | :sleeps(1ms)
  slow        | :sleeps(5s)
  hang        | :sleeps(1h)
  crash       | :crashes
  babble      | :babbles
  ramble      | :rambles
  quit        | :quits_afterward
}

pub type PoolSize = Int where 1 <= it <= 4

pub type Seconds = Int where 0 <= it <= 30

// How many requests arrive in a day.
pub type Arrivals = Int where 1 <= it <= 4

// Each request has a first and a second try.
pub type Batch = List<(Sample, Try, Try)> where it.size <= 12

// Each request has a first try, and may have a ruling.
pub type RuledBatch = List<(Sample, Try, Bool?)> where it.size <= 12

pub fn rulings_in(batch: [(Sample, Try, Bool?)]) -> Map<Text, Bool> {
  var rulings = Map<Text, Bool>()
  for index, (_, _, ruling) in batch {
    if ruling is some(approved) { rulings["{index}"] = approved }
  }

  rulings
}

// A step makes a new request or else repeats an earlier one, which generated samples seldom do.
pub type Step = fresh(Sample) | again(u8) | again_last

// A step's ruling is only used if its last part is true, so that most have none.
pub type Steps = List<(Step, Try, Bool?, Bool)> where it.size <= 14

pub fn with_repeats(steps: Steps) -> List<(Sample, Try, Bool?)> {
  var batch: List<(Sample, Try, Bool?)> = []
  for sample in full_art + [:add(:cy, :art)] { batch.push((sample, :quick, none)) }
  for (step, attempt, ruling, is_used) in steps {
    sample = match step {
      :fresh(new) => new
      :again(pick) => batch[Int(pick) % batch.size].0
      :again_last => batch[batch.size - 1].0
    }

    batch.push((sample, attempt, if is_used { ruling } else { none }))
  }

  batch
}
