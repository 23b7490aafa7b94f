// The classes that caused the most waiting.
import sim
import server/scenarios
import ../main { Bottleneck, lanes, report_of, run_for, with_requests }
import ../samples { Class, to_requests }
import ./batches { Batch, PoolSize, Seconds, last_seat }
import ./lab { Lab, LabState }

test "the class with the slowest queue is listed first" with scenarios, Lab = LabState {} {
  Lab.plan("2", :sleeps(5s))
  with_requests([:add(:ann, :art), :add(:bo, :art), :add(:cy, :bio), :add(:di, :bio)], () => {
    output = lanes("--top 1").stdout
    expect output.contains(`{"class":"bio",`) and not output.contains(`{"class":"art",`)
  })
}

test "--top 0 lists no bottlenecks" with scenarios, Lab = LabState {} {
  with_requests(last_seat, () => {
    expect lanes("--top 0").stdout.ends_with("  \"bottlenecks\": []\n}\n")
    expect lanes("--top {Int.max_value()}").stdout.contains(`{"class":"art",`)
    expect lanes("--top -1").exit_code == 2
  })
}

test "a request causes no more waiting once it's given up on" with scenarios, Lab = LabState {} {
  sim.set_max_delay(0ms)
  Lab.plan("0", :rambles)
  Lab.plan("3", :sleeps(1m))
  with_requests(last_seat, () => {
    expect report_of(lanes("--retries 0 --max-answer 100")).bottlenecks
      == [Bottleneck { class: "art", waiting_ms: 0, requests_held: 2 }]
  })
}

test "a request that reached no checker has caused no waiting" with scenarios, Lab = LabState {} {
  with_requests(last_seat, () => {
    Exec.only_scripts = true
    expect report_of(lanes()).bottlenecks.is_empty()
  })
}

test "however far a run gets, the bottlenecks add up the waiting that the checkers saw" (
  batch: Batch,
  size: PoolSize,
  seconds: Seconds,
) with scenarios, Lab = LabState {} {
  sim.set_max_delay(0ms)
  for index, (_, first, second) in batch {
    for attempt in [first, second] { Lab.plan("{index}", attempt.quirk) }
  }

  samples = batch.map(item => item.0)
  with_requests(samples, () => {
    delay = 1s * seconds + 500ms
    stopped = Clock.monotonic() + delay
    listed = report_of(run_for(delay, "-j {size} --timeout 10s --retries 3")).bottlenecks
    for class in Class.all {
      queue = to_requests(samples)
        .filter(request => { request.add == class.name or request.drop == class.name })

      var expected = Bottleneck { class: class.name }
      for position in 0..queue.size {
        ahead = queue[..position].filter_map(request => Lab.check_time(request.id, stopped))
        expected.waiting_ms += ahead.sum(time => time.ms())
        expected.requests_held += Int(not ahead.is_empty())
      }

      expect listed.filter(entry => entry.class == class.name)
        == if expected.requests_held > 0 { [expected] } else { [] }
    }
  })
}
