// The event loop, which gives requests to checkers and records what they decide.
import tasks
import ./checkers { Checkers, Job }
import ./input { Catalog, University }
import ./protocol
import ./registry { Registry }
import ./requests { Request }

pub type Dispatcher {
  pub readonly catalog: Catalog,
  pub readonly registry: Registry,
  // The requests that were given up on, each with its last failure. They stay in their lanes.
  pub readonly abandoned: Map<Size, Text> = Map(),
}

pub fn Dispatcher.new(take university: University, take requests: List<Request>) -> Dispatcher {
  University { catalog, enrollment } = take university
  Dispatcher { catalog, registry: Registry.new(enrollment, requests) }
}

// Works until nothing more can be decided. If it fails, the decisions so far still stand.
pub fn Dispatcher.run(edit self, options: checkers.Options) {
  var pool = Checkers.new(options)
  @dispatch(edit pool) catch e {
    pool.shut_down()
    fail e
  }

  pool.shut_down()
}

fn Dispatcher.dispatch(edit self, edit pool: Checkers) {
  while not tasks.is_canceled() {
    while pool.has_room() and @registry.start_next() is some(index) { pool.ask(@job(index)) }
    if pool.are_idle() { return }

    for reply in pool.wait() {
      match reply {
        :answered(index, verdict) => @registry.decide(index, verdict)
        :failed(index, problem) => @abandoned[index] = problem
      }
    }
  }
}

fn Dispatcher.job(self, index: Size) -> Job {
  request = @registry.schedule.requests[index]
  Job {
    index,
    id: request.id,
    question: protocol.question(request, @catalog, @registry.enrollment),
  }
}
