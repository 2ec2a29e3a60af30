// Helpers that check one instruction's part in any run.
import ../chase { Instruction }
import ../ids { DepotId }
import ../pointers { Pointer }
import ../scenario { Scenario }
import ../simulation { Entry, Simulation }
import ./draws { longest_delay }
import ./timeline { Visit, journey, timed_starts, visits }

pub fn check_showings(plan: Scenario, run: Simulation, via: DepotId, instruction: Instruction) {
  var showings = 0
  for entry in run.log {
    if entry.chase.instruction != instruction.id { continue }
    :shown(trail) = entry.event else continue
    showings += 1
    stops = journey(plan, instruction.truck, entry.at)
    expect trail.origin == via and stops.last() == (trail.hops.last()?.depot else via)
    for at, hop in trail.hops {
      expect stops.get(hop.moves) == hop.depot
      expect at == 0 or trail.hops[at - 1].moves < hop.moves
    }
  }

  expect showings <= 1
  expect showings == run.trucks.sum(truck => truck.screen.count(shown => shown == instruction))
}

// Every timed chase comes on the second, until the depot hears what the truck did. Any other chase
// is an offer, and uses up one of the truck's visits.
pub fn check_chases(plan: Scenario, run: Simulation, via: DepotId, instruction: Instruction) {
  history = run.log.filter(entry => entry.chase.instruction == instruction.id)
  heard_at = history.first_where(entry => entry.event is :confirmed(_))?.at else run.now
  var timed = timed_starts(plan, via, instruction, heard_at)
  var unused = visits(plan, instruction.truck).filter(visit => visit.depot == via)
  for n, chase in history.group_by(entry => entry.chase.attempt).values() {
    check_hops(plan, via, instruction, chase)
    first = chase[0]
    expect first.chase.attempt == n + 1 and first.depot == via and first.at <= heard_at
    if timed.first() == first.at {
      _ = timed.remove(0)
      continue
    }

    unused.retain(visit => not is_too_late_for_hello(visit, first.at))
    expect n > 0 and first.event is :offered
    expect unused.first() is some(visit) and visit.from <= first.at
    _ = unused.remove(0)
  }

  expect timed == []
}

// A truck may say hello until it leaves, and the last one may then be on its way for a while.
fn is_too_late_for_hello(visit: Visit, at: Duration) -> Bool {
  visit.left_at is some(left_at) and at > left_at + 1s * longest_delay
}

// Covers every chase, however it ended. One can fork when an answer is lost, so each hop has to go
// on from some earlier one, and not from the latest.
fn check_hops(plan: Scenario, via: DepotId, instruction: Instruction, chase: [Entry]) {
  var hops = List<Pointer>()
  for entry in chase {
    :forwarded(next) = entry.event else continue
    expect entry.depot == via
      or hops.any(hop => hop.depot == entry.depot and hop.moves < next.moves)
    expect journey(plan, instruction.truck, entry.at).get(next.moves) == next.depot
    hops.push(next)
  }
}
