// The rules that a depot follows. It has two jobs, which share its pointers:
// - It keeps the instructions that managers hand it, and decides when a chase begins. That's in
//   depot_outbox, and in depot_hellos for a truck that pulls in.
// - It passes chases on, and searches. That's in depot_relay.
//
// The first job gives the second a new chase by `relay`, and hears how one ended by `confirm`.
part depot_outbox, depot_hellos, depot_relay, depot_terms

import ./chase { Chase, ChaseId, Instruction, Outcome, Reason, Trail }
import ./ids { DepotId, InstructionId, TruckId }
import ./ledger { Ledger, Received }
import ./pointers { Pointer, Pointers, only_advances }
import ./protocol { Crosslink, Delivery, Effect, Event, Packet, Ticket, TimedChase, Timer, Uplink }
import ./roads { Roads }
import ./truth { Truth }

pub type Depot {
  pub readonly id: DepotId,
  roads: Frozen<Roads>,
  pub readonly pointers: Pointers = Pointers.new(),

  // For keeping instructions.
  pub readonly outbox: Map<InstructionId, Unconfirmed> = Map(),
  pub readonly ledger: Ledger = Ledger.new(),  // All that it has been handed, even once confirmed.

  // For hellos. Each looks only at its own truck's list, and prunes what's no longer chased.
  outbox_by_truck: Map<TruckId, List<InstructionId>> = Map(),
  pruned_at: ProofOnly<Duration> = proof_only(0s),  // When any list was last pruned.
  latest_hellos: Pointers = Pointers.new(),  // By move count, and not by when they came.
  hellos_heard: ProofOnly<List<(TruckId, Int)>> = proof_only([]),  // All, by their move counts.

  // For passing chases on.
  tickets_issued: Int = 0,
  held: Map<Ticket, Held> = Map(),
  // Each chase that has come here, with the pointer that brought it. Without this, a network that
  // repeats packets would double the copies at every hop.
  chases_seen: Set<(ChaseId, Pointer)> = Set(),
}
  // Whatever happens to a depot, a pointer is replaced only by one with a higher move count.
  claim every method { only_advances(old @pointers, @pointers) }
  // Only news of a delivery or a drop takes an instruction out of the outbox. The methods that
  // handle such news have claims of their own.
  claim every method except [hear_truck, hear_depot, end_chase, take_shortcut, confirm] {
    every id, _ in old @outbox { @outbox.has(id) }
  }
  // Not even a crash makes it forget what it was handed.
  claim every method except [submit, restart, keep] { identical(@ledger, old @ledger) }
  // Nothing that a hello should begin a chase for is missing from its truck's list.
  claim every id, entry in @outbox {
    if @wants(entry.instruction, @pruned_at) {
      @outbox_by_truck.get(entry.instruction.truck) is some(ids) and ids.has(id)
    }
  }
  claim every method except [hear_truck, hear_hello, start_extra_chases] {
    @pruned_at == old @pruned_at
  }
  // The latest hello is enough to tell a first one from a repeat, even after a crash.
  claim every (truck, moves) in @hellos_heard {
    @latest_hellos.get(truck) is some(newest) and newest.moves >= moves
  }
  claim every truck, newest in @latest_hellos.by_truck {
    @hellos_heard.has((truck, newest.moves)) and @pointers.has_caught_up(truck, newest)
  }
  claim every method except [hear_truck, hear_hello] { @hellos_heard == old @hellos_heard }
  // A retry can't start a chase's trail again. The methods left out take on new chases.
  claim every pub method except [hear_truck, hear_depot, submit, confirmation_due, restart] {
    every ticket, held in @held { (old @held).get(ticket)?.chase == held.chase }
  }
  // So that a new chase can't take the place of one that's under way.
  claim every ticket, _ in @held { Int(ticket) <= @tickets_issued }
  // A chase counts as a repeat only once it has really arrived.
  claim every pub method except [hear_depot] {
    every seen in @chases_seen { (old @chases_seen).has(seen) }
  }

pub fn Depot.new(id: DepotId, roads: Frozen<Roads>) -> Depot { Depot { id, roads } }

// Forgets the chases that it holds or has seen, which are only in memory. All else is on disk.
pub fn Depot.crash(edit self) -> List<Effect> {
  claim every truth: Truth { stays_true(truth, old self, self, result) }
  claim sends_no_chase(result)

  losses = @held.values().map(held => @note(held.chase, :lost_in_crash))
  @held.clear()
  @chases_seen.clear()
  losses
}

pub fn Depot.hear_truck(edit self, truck: TruckId, message: Uplink, now: Duration) -> List<Effect> {
  claim every truth: Truth {
    if truth.fits_uplink(truck, message) { stays_true(truth, old self, self, result) }
  }

  // An instruction stays in the outbox unless this is its receipt.
  claim every id, _ in old @outbox {
    @outbox.has(id) or (message is :receipt(_, chase, _, _) and chase.instruction.id == id)
  }

  claim match message {
    :hello(here) => @obeys_hello(old self, truck, here, now, result)
    :goodbye(next) => @takes_news(old self, truck, next, result)
    :receipt(_, chase, here, outcome) =>
      @takes_news(old self, truck, here, result) and @sends_shortcuts(chase, here, outcome, result)
  }

  match message {
    :hello(here) => @hear_hello(truck, here, now)
    :goodbye(next) => {
      @pointers.learn(truck, next)
      []
    }
    :receipt(ticket, chase, here, outcome) => {
      @pointers.learn(truck, here)
      @end_chase(ticket, chase, here, outcome)
    }
  }
}
