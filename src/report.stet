// The output: one JSON object, with a line for each decision, roster and cause of waiting.
import json { Json }
import ./dispatcher { Dispatcher }
import ./waiting

type Outcome = approved | denied | undecided

data Entry is Json { id: Text, outcome: Outcome, reason: Text? = none, ruled: Bool? = none }
data Bottleneck is Json { class: Text, waiting_ms: Int, requests_held: Int }

// `top` is how many of the classes that caused waiting to list.
pub fn render(run: Dispatcher, top: Int) -> Text {
  decisions = List.filled_by(run.registry.decisions.size, index => json.encode(entry(run, index)))
  rosters = run.catalog.classes.map((class, _) => {
    "{json.quote(class)}:{json.encode(run.registry.enrollment.roster(class))}"
  })

  causes = waiting.rank_classes(run.registry.schedule.requests, run.check_times.finished)
  bottlenecks = causes.first_items(top).map(cause => {
    json.encode(Bottleneck {
      class: cause.class,
      waiting_ms: cause.waiting.ms(),
      requests_held: cause.requests_held,
    })
  })

  sections = [
    section("decisions", "[", decisions, "]"),
    section("rosters", "\{", rosters, "}"),
    section("bottlenecks", "[", bottlenecks, "]"),
  ]
  "\{\n{sections.join(",\n")}\n}\n"
}

fn section(name: Str, open: Str, items: [Text], close: Str) -> Text {
  body = if items.is_empty() { "" } else { "\n    {items.join(",\n    ")}\n  " }
  "  {json.quote(name)}: {open}{body}{close}"
}

fn entry(run: Dispatcher, index: Size) -> Entry {
  claim result.id == run.registry.schedule.requests[index].id
  claim (result.outcome == :undecided) == (run.registry.decisions[index] is none)
  claim if run.registry.decisions[index] is some(decision) {
    (result.outcome == :approved) == decision.is_approved
      and (result.reason else "") == decision.reason
  }

  claim result.ruled
    == if run.rulings.has(index) and result.outcome != :undecided { some(true) } else { none }

  id = run.registry.schedule.requests[index].id
  decision = run.registry.decisions[index]
    else return Entry { id, outcome: :undecided, reason: why_undecided(run, index) }

  Entry {
    id,
    outcome: if decision.is_approved { :approved } else { :denied },
    reason: if decision.reason.is_empty() { none } else { decision.reason },
    ruled: if run.rulings.has(index) { true } else { none },
  }
}

fn why_undecided(run: Dispatcher, index: Size) -> Text {
  if run.abandoned.get(index) is some(problem) { return problem }
  if run.registry.held_behind(index) is some(id) { return "held behind {id}" }
  "the run stopped early"
}
