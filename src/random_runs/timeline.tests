// Helpers that work out what should have happened in a run, and when, from its scenario alone.
// They're a plain model, so they use none of the code that runs it.
import ../chase { Instruction, Outcome }
import ../ids { DepotId, TruckId }
import ../scenario { Scenario, Step }

pub fn instructions(plan: Scenario, until: Duration) -> List<(DepotId, Instruction)> {
  plan.steps.filter_map(step => {
    if step.at <= until and step.action is :tell(via, instruction) {
      (via, instruction)
    } else {
      none
    }
  })
}

pub fn corrects(a: Instruction, b: Instruction) -> Bool {
  is_later = a.sent_at > b.sent_at or (a.sent_at == b.sent_at and Int(a.id) > Int(b.id))
  a.truck == b.truck and a.subject is not none and a.subject == b.subject and is_later
}

// A truck's stay at a depot. It never leaves its last.
pub data Visit { depot: DepotId, from: Duration, left_at: Duration? = none }

// One visit for each of the truck's moves, from move 0.
pub fn visits(plan: Scenario, truck: TruckId) -> List<Visit> {
  var found: List<Visit> = [Visit { depot: plan.starts[Int(truck)], from: 0s }]
  for step in plan.steps.sorted_by(step => step.at) {
    if step.action is :move(mover, to) and mover == truck {
      found[found.size - 1].left_at = step.at
      found.push(Visit { depot: to, from: step.at })
    }
  }

  found
}

// Where the truck was after each of its moves up to a time.
pub fn journey(plan: Scenario, truck: TruckId, until: Duration) -> List<DepotId> {
  visits(plan, truck).filter(visit => visit.from <= until).map(visit => visit.depot)
}

// Whether a depot is up just after a step.
pub data Status { step: Step, is_up: Bool }

// A depot's status after each step up to a time, in the order that they happen.
pub fn statuses(plan: Scenario, depot: DepotId, until: Duration) -> List<Status> {
  var found = List<Status>(), is_up = true
  for step in plan.steps.filter(step => step.at <= until).sorted_by(step => step.at) {
    if step.action == :crash(depot) { is_up = false }
    if step.action == :restart(depot) { is_up = true }
    found.push(Status { step, is_up })
  }

  found
}

// What a depot was handed and when, in order.
pub fn handed_in(plan: Scenario, depot: DepotId, until: Duration) -> List<(Duration, Instruction)> {
  var handed = List<(Duration, Instruction)>(), queue = List<Instruction>()
  for Status { step, is_up } in statuses(plan, depot, until) {
    if step.action is :tell(via, told) and via == depot { queue.push(told) }
    if is_up {
      handed += replace(edit queue, []).map(told => (step.at, copy told))
    }
  }

  handed
}

// All that happens in a run is on a whole second. So half a second after a deadline is later than
// anything in the deadline's own second, which is in time, and earlier than anything in the next.
const half_second = 500ms

// When and why the first depot gave up an instruction, if it has.
pub fn given_up(
  plan: Scenario,
  via: DepotId,
  told: Instruction,
  until: Duration,
) -> (Duration, Outcome)? {
  var causes = List<(Duration, Outcome)>()
  if told.deadline is some(deadline) { causes.push((deadline + half_second, :dropped(:too_late))) }
  for (at, other) in handed_in(plan, via, until) {
    if corrects(other, told) { causes.push((at, :dropped(:replaced(other.id)))) }
  }

  causes.sorted_by(cause => cause.0).first_where(cause => cause.0 <= until)
}

// When an instruction's timed chases have begun, and when the next is due if its depot is up.
data Timetable { starts: List<Duration> = [], due: Duration? = none }

fn Timetable.begin(edit self, at: Duration) {
  @due = at + ([5m, 10m, 20m, 40m].get(@starts.size) else 1h)
  @starts.push(at)
}

fn Timetable.run_up_to(edit self, end: Duration) {
  while @due is some(at) and at < end { @begin(at) }
}

// Works out the chases that no hello begins, from the scenario alone and without its moves.
pub fn timed_starts(
  plan: Scenario,
  via: DepotId,
  told: Instruction,
  until: Duration,
) -> List<Duration> {
  var timetable = Timetable {}, is_sent = false
  last = min(until, told.deadline else until)
  for Status { step, is_up } in statuses(plan, via, last) {
    timetable.run_up_to(step.at)
    match step.action {
      :tell(depot, other) if depot == via and corrects(other, told) => return timetable.starts
      :tell(_, other) if other == told => is_sent = true
      else => {}
    }

    if not is_up { timetable.due = none }
    if is_up and is_sent and timetable.due is none { timetable.begin(step.at) }
  }

  timetable.run_up_to(last + 1s)
  timetable.starts
}
