// What the tests of a depot's parts share.
import ./samples { chase_along, depots, pointer, van }

// The depot under test is number 1, and chases come to it from number 0.
const here = DepotId(1)
const sender = DepotId(0)
const senders_ticket = Ticket(77)
const first_ticket = Ticket(1)

fn new_depot() -> Depot {
  var roads = Roads.new()
  roads.lay(depots([0, 1, 2, 3, 4]))
  Depot.new(here, Frozen.of(roads))
}

fn depot_knowing(known: Pointer) -> Depot {
  var depot = new_depot()
  _ = depot.hear_truck(van, if known.depot == here { :hello(known) } else { :goodbye(known) }, 0s)
  depot
}

fn attempt(number: Int) -> ChaseId { ChaseId { instruction: InstructionId(0), attempt: number } }

fn timed_chase(number: Int) -> TimedChase { TimedChase { instruction: InstructionId(0), number } }

// Says that the first chase of instruction 0 caught its truck.
fn shortcut(caught_at: Pointer, outcome: Outcome = :shown) -> Crosslink {
  :shortcut(Delivery { chase: attempt(1), truck: van, caught_at, outcome })
}

// Hands the depot a chase that was led to it by this move.
fn Depot.be_chased(edit self, moves: Int) -> List<Effect> {
  @hear_depot(sender, :chase(senders_ticket, chase_along(0, [pointer(1, moves)])))
}
