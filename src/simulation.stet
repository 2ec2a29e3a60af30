// Runs a scenario: keeps the clock, and carries packets and timers between the nodes.
import ./chase { ChaseId, Instruction }
import ./depot { Depot }
import ./ids { DepotId, TruckId }
import ./network { Network }
import ./protocol { Effect, Event, Packet, Timer }
import ./scenario { Action, Scenario }
import ./truck { Truck }

pub data Entry { at: Duration, chase: ChaseId, depot: DepotId, event: Event }

// A depot, and the instructions that managers are keeping until it's up again.
pub data Site { depot: Depot, is_up: Bool = true, unsubmitted: List<Instruction> = [] }

type Happening = action(Action) | arrival(Packet) | alarm(Timer)

// Things that are due at the same time happen in the order that they were scheduled.
data Scheduled { at: Duration, order: Int, happening: Happening }

fn is_sooner(a: Scheduled, b: Scheduled) -> Bool { (a.at, a.order) < (b.at, b.order) }

pub type Simulation {
  pub readonly now: Duration = 0s,
  pub readonly sites: List<Site>,
  pub readonly trucks: List<Truck>,
  pub readonly network: Network,
  pub readonly log: List<Entry> = [],
  agenda: Heap<Scheduled> = Heap(),
  scheduled_count: Int = 0,
}

pub fn Simulation.new(scenario: Scenario, seed: u64) -> Simulation {
  roads = Frozen.of(scenario.roads)
  var simulation = Simulation {
    sites: List.filled_by(scenario.depots.list.size, n => Site {
      depot: Depot.new(DepotId(n), roads),
    }),
    trucks: List.filled_by(scenario.starts.size, n => Truck.new(TruckId(n), scenario.starts[n])),
    network: Network.new(seed),
  }

  for step in scenario.steps { simulation.schedule(step.at, :action(step.action)) }

  // The first hellos come after the scenario's steps for 0:00, so that its faults apply to them.
  for n in 0..scenario.starts.size {
    simulation.schedule(0s, :alarm(:repeat_hello(TruckId(n), 0)))
  }

  simulation
}

pub fn Simulation.site(self, depot: DepotId) -> read Site { @sites[Int(depot)] }

pub fn Simulation.truck(self, truck: TruckId) -> read Truck { @trucks[Int(truck)] }

// Runs all that's due by `end`.
pub fn Simulation.run_until(edit self, end: Duration) {
  require end >= @now

  while @agenda.peek() is some(first) and first.at <= end {
    next = @agenda.pop(is_sooner) else panic("the agenda has a first item")
    @now = next.at
    effects = match next.happening {
      :action(action) => @act(action)
      :arrival(packet) => @deliver(packet)
      :alarm(timer) => @ring(timer)
    }

    for effect in take effects { @carry_out(effect) }
  }

  @now = end
}

fn Simulation.act(edit self, action: Action) -> List<Effect> {
  match action {
    :move(truck, to) => @trucks[Int(truck)].move_to(to)
    :tell(via, instruction) => @sites[Int(via)].submit(instruction)
    :crash(depot) => @sites[Int(depot)].crash()
    :restart(depot) => @sites[Int(depot)].restart()
    :fault(fault) => {
      @network.apply(fault)
      []
    }
  }
}

fn Simulation.deliver(edit self, packet: Packet) -> List<Effect> {
  match packet {
    :up(from, to, message) => @if_up(to, (edit depot) => depot.hear_truck(from, message))
    :across(from, to, message) => @if_up(to, (edit depot) => depot.hear_depot(from, message))
    :down(from, to, message) => {
      edit truck = @trucks[Int(to)]
      if truck.position.depot == from { truck.receive(message) } else { [] }
    }
  }
}

fn Simulation.ring(edit self, timer: Timer) -> List<Effect> {
  match timer {
    :repeat_hello(truck, moves) => @trucks[Int(truck)].repeat_hello(moves)
    :answer_due(at, ticket) => @if_up(at, (edit depot) => depot.answer_due(ticket))
    :confirmation_due(at, chase) => @if_up(at, (edit depot) => depot.confirmation_due(chase))
  }
}

// A depot that's down misses its packets and timers for good.
fn Simulation.if_up(
  edit self,
  id: DepotId,
  handle: fn(edit Depot) -> List<Effect>,
) -> List<Effect> {
  edit site = @sites[Int(id)]
  if site.is_up { handle(edit site.depot) } else { [] }
}

fn Simulation.carry_out(edit self, take effect: Effect) {
  match take effect {
    :send(packet) => for delay in @network.carry(packet) {
      @schedule(@now + delay, :arrival(packet))
    }
    :set_timer(after, timer) => @schedule(@now + after, :alarm(timer))
    :note(chase, depot, event) => @log.push(Entry { at: @now, chase, depot, event })
  }
}

fn Simulation.schedule(edit self, at: Duration, take happening: Happening) {
  @agenda.push(Scheduled { at, order: @scheduled_count, happening }, is_sooner)
  @scheduled_count += 1
}

fn Site.submit(edit self, instruction: Instruction) -> List<Effect> {
  if @is_up { return @depot.submit(instruction) }
  @unsubmitted.push(instruction)
  []
}

fn Site.crash(edit self) -> List<Effect> {
  @is_up = false
  @depot.crash()
}

fn Site.restart(edit self) -> List<Effect> {
  if @is_up { return [] }
  @is_up = true
  var effects = @depot.restart()
  for instruction in replace(edit @unsubmitted, []) { effects += @depot.submit(instruction) }
  effects
}
