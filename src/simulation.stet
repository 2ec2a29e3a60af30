// Runs a scenario: keeps the clock, and carries packets and timers between the nodes.
part simulation_terms

import ./chase { ChaseId, Instruction, Reason }
import ./depot { Depot, stays_true }
import ./ids { DepotId, TruckId }
import ./network { Network }
import ./pointers { only_advances }
import ./protocol { Effect, Event, Packet, Timer }
import ./scenario { Action, Scenario, Step }
import ./truck { Truck }
import ./truth { Truth }

pub data Entry { at: Duration, chase: ChaseId, depot: DepotId, event: Event }

// A depot, and the instructions that managers are keeping until it's up again.
pub data Site { depot: Depot, is_up: Bool = true, unsubmitted: List<Instruction> = [] }

type Happening = action(Action) | arrival(Packet) | alarm(Timer)

// Things that are due at the same time happen in the order that they were scheduled. A happening
// is boxed because it's large, and the agenda moves its items often.
data Scheduled { at: Duration, order: Int, happening: Box<Happening> }

fn is_sooner(a: Scheduled, b: Scheduled) -> Bool { (a.at, a.order) < (b.at, b.order) }

pub type Simulation {
  pub readonly now: Duration = 0s,
  pub readonly sites: List<Site>,
  pub readonly trucks: List<Truck>,
  pub readonly network: Network,
  pub readonly log: List<Entry> = [],
  agenda: Heap<Scheduled> = Heap(),
  scheduled_count: Int = 0,
  instructions: ProofOnly<List<Instruction>>,
}
  // A pointer never lies: the truck really was at that depot after that move.
  claim every site in @sites {
    every id, pointer in site.depot.pointers.by_truck {
      @trucks.get(Int(id)) is some(truck) and truck.journey.get(pointer.moves) == pointer.depot
    }
  }
  // That lasts because nothing else is false either, at a depot or on its way to one.
  claim every site in @sites { site.fits(@truth()) }
  claim every item in @agenda.items() { is_true(item.happening, @truth()) }
  claim every n, truck in @trucks { Int(truck.id) == n }
  claim is_heap(@agenda.items(), is_sooner)
  // A driver sees only what a manager sent, word for word.
  claim every truck in @trucks {
    every instruction in truck.screen { @truth().is_genuine(instruction) }
  }
  claim every truck in @trucks {
    every first_copy in truck.arrived.history { @truth().is_genuine(first_copy.instruction) }
  }
  // The log tells of no delivery or drop that didn't happen.
  claim every entry in @log { @truth().fits_event(entry.chase.instruction, entry.event) }
  // No node is swapped for a fresh one, which would get around its own rules.
  claim every method {
    @sites.size == old @sites.size and every n, site in old @sites {
      only_advances(site.depot.pointers, @sites[n].depot.pointers)
    }
  }
  claim every method {
    @trucks.size == old @trucks.size and every n, truck in old @trucks {
      truck.screen.is_prefix_of(@trucks[n].screen)
        and truck.journey.is_prefix_of(@trucks[n].journey)
    }
  }
  claim every method { @instructions == old @instructions }
  // No instruction vanishes, whatever happens next.
  claim every method {
    every via: DepotId {
      every instruction: Instruction {
        if (old self).accounts_for(via, instruction) { @accounts_for(via, instruction) }
      }
    }
  }

// Runs a scenario from its start until `end`.
pub fn Simulation.run(scenario: Scenario, seed: u64, end: Duration) -> Simulation {
  claim result.now == end
  claim result.is_run_of(scenario)

  var simulation = Simulation.new(scenario, seed)
  simulation.run_until(end)
  simulation
}

pub fn Simulation.new(scenario: Scenario, seed: u64) -> Simulation {
  claim every step in scenario.steps { result.awaits(step) }
  claim result.instructions == scenario.instructions

  roads = Frozen.of(scenario.roads)
  var simulation = Simulation {
    sites: List.filled_by(scenario.depots.list.size, n => Site {
      depot: Depot.new(DepotId(n), roads),
    }),
    trucks: List.filled_by(scenario.starts.size, n => Truck.new(TruckId(n), scenario.starts[n])),
    network: Network.new(seed),
    instructions: proof_only(scenario.instructions),
  }

  for step in scenario.steps { simulation.schedule(step.at, :action(step.action)) }

  // The first hellos come after the scenario's steps for 0:00, so that its faults apply to them.
  for n in 0..scenario.starts.size {
    simulation.schedule(0s, :alarm(:repeat_hello(TruckId(n), 0)))
  }

  simulation
}

pub fn Simulation.site(self, depot: DepotId) -> read Site { @sites[Int(depot)] }

pub fn Simulation.truck(self, truck: TruckId) -> read Truck { @trucks[Int(truck)] }

// Runs all that's due by `end`.
pub fn Simulation.run_until(edit self, end: Duration) {
  require end >= @now
  claim @now == end

  // No instruction that's due is skipped.
  claim every step: Step {
    if (old self).awaits(step) and step.action is :tell(via, instruction) {
      @accounts_for(via, instruction) or (step.at > end and @awaits(step))
    }
  }

  while @agenda.peek() is some(first) and first.at <= end {
    invariant every step: Step {
      if (old self).awaits(step) and step.action is :tell(via, instruction) {
        @accounts_for(via, instruction) or @awaits(step)
      }
    }

    next = @agenda.pop(is_sooner) else panic("the agenda has a first item")
    @now = next.at
    effects = match next.happening {
      :action(action) => @act(action)
      :arrival(packet) => @deliver(packet)
      :alarm(timer) => @ring(timer)
    }

    for effect in take effects { @carry_out(effect) }
  }

  @now = end
}

fn Simulation.act(edit self, action: Action) -> List<Effect> {
  proved require is_true(:action(action), @truth())
  claim if action is :tell(via, instruction) { @accounts_for(via, instruction) }
  claim @truth().fits_effects(result)

  match action {
    :move(truck, to) => @trucks[Int(truck)].move_to(to)
    :tell(via, instruction) => @sites[Int(via)].submit(instruction, @now)
    :crash(depot) => @sites[Int(depot)].crash()
    :restart(depot) => @sites[Int(depot)].restart(@now)
    :fault(fault) => {
      @network.apply(fault)
      []
    }
  }
}

fn Simulation.deliver(edit self, packet: Packet) -> List<Effect> {
  proved require @truth().fits_packet(packet)
  claim @truth().fits_effects(result)
  claim if packet is :up(_, to, _) | :across(_, to, _) { idles_if_down(to, old self, self, result) }

  // Whatever a screen gains is in time by the run's own clock.
  claim every n, truck in @trucks {
    every instruction in truck.screen {
      (old @trucks)[n].screen.has(instruction) or instruction.is_in_time(@now)
    }
  }

  match packet {
    :up(from, to, message) =>
      @sites[Int(to)].if_up((edit depot) => depot.hear_truck(from, message, @now))
    :across(from, to, message) =>
      @sites[Int(to)].if_up((edit depot) => depot.hear_depot(from, message))
    :down(from, to, message) => {
      edit truck = @trucks[Int(to)]
      if truck.position.depot == from { truck.receive(message, @now) } else { [] }
    }
  }
}

fn Simulation.ring(edit self, timer: Timer) -> List<Effect> {
  claim @truth().fits_effects(result)
  claim if timer is :answer_due(at, _) | :confirmation_due(at, _) {
    idles_if_down(at, old self, self, result)
  }

  match timer {
    :repeat_hello(truck, moves) => @trucks[Int(truck)].repeat_hello(moves)
    :answer_due(at, ticket) => @sites[Int(at)].if_up((edit depot) => depot.answer_due(ticket))
    :confirmation_due(at, previous) =>
      @sites[Int(at)].if_up((edit depot) => depot.confirmation_due(previous, @now))
  }
}

fn Simulation.carry_out(edit self, take effect: Effect) {
  proved require @truth().fits_effect(effect)
  claim identical(@trucks, old @trucks)
  claim every step: Step {
    if (old self).awaits(step) { @awaits(step) }
  }

  match take effect {
    :send(packet) => for delay in @network.carry(packet) {
      @schedule(@now + delay, :arrival(packet))
    }
    :set_timer(after, timer) => @schedule(@now + after, :alarm(timer))
    :note(chase, depot, event) => @log.push(Entry { at: @now, chase, depot, event })
  }
}

fn Simulation.schedule(edit self, at: Duration, take happening: Happening) {
  proved require is_true(happening, @truth())
  claim every step: Step {
    if (old self).awaits(step) or (step.at == at and happening == :action(step.action)) {
      @awaits(step)
    }
  }

  @agenda.push(Scheduled { at, order: @scheduled_count, happening: Box.of(happening) }, is_sooner)
  @scheduled_count += 1
}

// A depot that's down misses its packets and timers for good.
fn Site.if_up(edit self, handle: fn(edit Depot) -> List<Effect>) -> List<Effect> {
  if @is_up { handle(edit @depot) } else { [] }
}

fn Site.submit(edit self, instruction: Instruction, now: Duration) -> List<Effect> {
  if @is_up { return @depot.submit(instruction, now) }
  @unsubmitted.push(instruction)
  []
}

fn Site.crash(edit self) -> List<Effect> {
  claim not @is_up

  @is_up = false
  @depot.crash()
}

fn Site.restart(edit self, now: Duration) -> List<Effect> {
  claim @is_up
  claim if old @is_up { result == [] and identical(self, old self) }
  claim every truth: Truth { site_stays_true(truth, old self, self, result) }

  // No chase begins for an instruction that a waiting one replaces.
  claim if not old @is_up {
    every waiting in old @unsubmitted { @depot.ledger.has(waiting) }
  }

  claim @depot.begins_only_wanted(old @depot, now, result)

  if @is_up { return [] }
  @is_up = true
  @depot.restart(replace(edit @unsubmitted, []), now)
}
