// Checks the rules in NOTES.md on whole runs, with random maps, journeys and faults. Trucks move
// as often as every minute here, so that they often move in the middle of a chase.
import random { Rng }
import ./chase { Instruction }
import ./ids { DepotId, TruckId }
import ./pointers { Pointer }
import ./report
import ./scenario { Action, Scenario, Step }
import ./simulation { Entry, Simulation }
import ./times

pub const truck_count = 2
const storm_seconds = 900
const longest_delay = 44  // In seconds.

// On a small map the faults often overlap, and on a large one the trails and searches are long.
pub fn draw_depot_count(edit rng: Rng, is_large: Bool) -> Int {
  if is_large { rng.between(10, 40) } else { rng.between(2, 9) }
}

// The storm is over by 0:15, but leaves its faults in place.
pub fn storm(edit rng: Rng, depot_count: Int) -> Text {
  var text = ""
  for depot in 1..depot_count { text += "road D{rng.below(depot)} D{depot}\n" }
  for truck in 0..truck_count { text += "truck T{truck} at D{rng.below(depot_count)}\n" }
  for _ in 0..rng.between(5, max(80, 6 * depot_count)) {
    (a, b, truck) = (rng.below(depot_count), rng.below(depot_count), rng.below(truck_count))
    action = match rng.below(16) {
      0..=4 => "move T{truck} to D{a}"
      5..=7 => "tell T{truck} via D{a} \"Stop\""
      8 => "crash D{a}"
      9..=10 => "restart D{a}"
      11 => "cut D{a} D{b}"
      12 => "mend D{a} D{b}"
      13 => "lose {rng.below(70)}%"
      14 => "duplicate {rng.below(101)}%"
      else => "delay 0s to {rng.below(longest_delay + 1)}s"
    }

    text += "{times.format(1s * rng.below(storm_seconds))} {action}\n"
  }

  text
}

pub fn network_repairs(depot_count: Int) -> Text {
  var text = "1:00 lose 0%\n1:00 duplicate 0%\n1:00 delay 1s to 1s\n"
  for a in 0..depot_count {
    for b in 0..a { text += "1:00 mend D{a} D{b}\n" }
  }

  text
}

// Where the truck was after each of its moves up to a time, going by the scenario alone.
fn journey(plan: Scenario, truck: TruckId, until: Duration) -> List<DepotId> {
  var stops: List<DepotId> = [plan.starts[Int(truck)]]
  for step in plan.steps.sorted_by(step => step.at) {
    if step.at <= until and step.action is :move(mover, to) and mover == truck { stops.push(to) }
  }

  stops
}

pub fn instructions(plan: Scenario, until: Duration) -> List<(DepotId, Instruction)> {
  plan.steps.filter_map(step => {
    if step.at <= until and step.action is :tell(via, instruction) {
      (via, instruction)
    } else {
      none
    }
  })
}

fn check_pointers(plan: Scenario, before: [Map<TruckId, Pointer>], run: Simulation) {
  journeys = run.trucks.map(truck => journey(plan, truck.id, run.now))
  for at, site in run.sites {
    for truck, was in before[at] {
      expect site.depot.pointers.get(truck) is some(now) and (now == was or now.moves > was.moves)
    }

    for truck, pointer in site.depot.pointers.by_truck {
      expect journeys[Int(truck)].get(pointer.moves) == pointer.depot
    }
  }
}

fn check_nothing_vanished(plan: Scenario, run: Simulation) {
  for (via, instruction) in instructions(plan, run.now) {
    expect run.truck(instruction.truck).screen.has(instruction)
      or run.site(via).depot.outbox.has(instruction.id)
      or run.site(via).unsubmitted.has(instruction)
  }
}

pub fn check_showings(plan: Scenario, run: Simulation, via: DepotId, instruction: Instruction) {
  var showings = 0
  for entry in run.log {
    if entry.chase.instruction != instruction.id { continue }
    :shown(trail) = entry.event else continue
    showings += 1
    stops = journey(plan, instruction.truck, entry.at)
    expect trail.origin == via and stops.last() == trail.end()
    for at, hop in trail.hops {
      expect stops.get(hop.moves) == hop.depot
      expect at == 0 or trail.hops[at - 1].moves < hop.moves
    }
  }

  expect showings <= 1
  expect showings == run.trucks.sum(truck => truck.screen.count(shown => shown == instruction))
}

// Covers every chase, however it ended. One can fork when an answer is lost, so each hop has to go
// on from some earlier one, and not from the latest.
fn check_hops(plan: Scenario, via: DepotId, instruction: Instruction, chase: [Entry]) {
  var hops = List<Pointer>()
  for entry in chase {
    :forwarded(next) = entry.event else continue
    expect entry.depot == via
      or hops.any(hop => hop.depot == entry.depot and hop.moves < next.moves)
    expect journey(plan, instruction.truck, entry.at).get(next.moves) == next.depot
    hops.push(next)
  }
}

// Whether a depot was down just before this time, going by the scenario alone.
fn was_down(plan: Scenario, depot: DepotId, at: Duration) -> Bool {
  switches = plan.steps.filter(step => step.at < at and is_switch(step.action, depot))
  switches.sorted_by(step => step.at).last()?.action == :crash(depot)
}

fn is_switch(action: Action, depot: DepotId) -> Bool {
  action == :crash(depot) or action == :restart(depot)
}

fn has_step(plan: Scenario, at: Duration, action: Action) -> Bool {
  plan.steps.has(Step { at, action })
}

// A truck's stay at a depot, and so the times when a hello for that move can arrive.
data Visit { from: Duration, last_hello: Duration }

fn visits(plan: Scenario, truck: TruckId, depot: DepotId) -> List<Visit> {
  var found = List<Visit>(), stop = plan.starts[Int(truck)], from = 0s
  for step in plan.steps.sorted_by(step => step.at) {
    :move(mover, to) = step.action else continue
    if mover != truck { continue }
    if stop == depot {
      found.push(Visit { from, last_hello: step.at + 1s * longest_delay })
    }

    (stop, from) = (to, step.at)
  }

  if stop == depot { found.push(Visit { from, last_hello: 1000h }) }
  found
}

pub fn corrects(a: Instruction, b: Instruction) -> Bool {
  is_later = a.sent_at > b.sent_at or (a.sent_at == b.sent_at and Int(a.id) > Int(b.id))
  a.truck == b.truck and a.subject is not none and a.subject == b.subject and is_later
}

// When an instruction's timed chases have begun, and when the next is due if its depot is up.
data Timetable { starts: List<Duration> = [], due: Duration? = none }

fn Timetable.begin(edit self, at: Duration) {
  @due = at + ([5m, 10m, 20m, 40m].get(@starts.size) else 1h)
  @starts.push(at)
}

fn Timetable.run_up_to(edit self, end: Duration) {
  while @due is some(at) and at < end { @begin(at) }
}

// Works out the chases that no hello begins, from the scenario alone and without its moves.
fn timed_starts(
  plan: Scenario,
  via: DepotId,
  told: Instruction,
  until: Duration,
) -> List<Duration> {
  var timetable = Timetable {}, is_up = true, is_sent = false
  last = min(until, told.deadline else until)
  for step in plan.steps.filter(step => step.at <= last).sorted_by(step => step.at) {
    timetable.run_up_to(step.at)
    match step.action {
      :tell(depot, other) if depot == via and corrects(other, told) => return timetable.starts
      :tell(_, other) if other == told => is_sent = true
      :crash(depot) if depot == via => is_up = false
      :restart(depot) if depot == via => is_up = true
      else => continue
    }

    if not is_up { timetable.due = none }
    if is_up and is_sent and timetable.due is none { timetable.begin(step.at) }
  }

  timetable.run_up_to(last + 1s)
  timetable.starts
}

// Every timed chase comes on the second, until the depot hears what the truck did. Any other chase
// is an offer, and uses up one of the truck's visits.
pub fn check_chases(plan: Scenario, run: Simulation, via: DepotId, instruction: Instruction) {
  history = run.log.filter(entry => entry.chase.instruction == instruction.id)
  heard_at = history.first_where(entry => entry.event is :confirmed(_))?.at else run.now
  var timed = timed_starts(plan, via, instruction, heard_at)
  var unused = visits(plan, instruction.truck, via)
  for n, chase in history.group_by(entry => entry.chase.attempt).values() {
    check_hops(plan, via, instruction, chase)
    first = chase[0]
    expect first.chase.attempt == n + 1 and first.depot == via and first.at <= heard_at
    if timed.first() == first.at {
      _ = timed.remove(0)
      continue
    }

    unused.retain(visit => first.at <= visit.last_hello)
    expect n > 0 and first.event is :offered
    expect unused.first() is some(visit) and visit.from <= first.at
    _ = unused.remove(0)
  }

  expect timed == []
}

fn check_silence_while_down(plan: Scenario, run: Simulation) {
  for Entry { at, depot, event, .. } in run.log {
    // These are the truck's doing, and an offer may still be in the air when its depot crashes.
    if event is :shown(_) | :copy_ignored { continue }
    expect not was_down(plan, depot, at) or has_step(plan, at, :restart(depot))
  }
}

test "in a storm, pointers are true and only advance, and nothing vanishes" (
  seed: u64,
  is_large: Bool,
) {
  var rng = random.new(seed)
  depot_count = draw_depot_count(edit rng, is_large)
  plan = scenario.parse(storm(edit rng, depot_count))
  var run = Simulation.new(plan, seed)
  for second in 0..=storm_seconds by 3 {
    before = run.sites.map(site => copy site.depot.pointers.by_truck)
    run.run_until(1s * second)
    check_pointers(plan, before, run)
    check_nothing_vanished(plan, run)
  }

  var lines = List<Text>()
  report.write(plan, run, line => lines.push(line))
  for (via, instruction) in instructions(plan, run.now) {
    check_showings(plan, run, via, instruction)
    check_chases(plan, run, via, instruction)
    is_listed_as_waiting = lines.any(line => line.starts_with("  #{Int(instruction.id) + 1} "))
    expect is_listed_as_waiting != run.truck(instruction.truck).screen.has(instruction)
  }
}

test "after a storm, an instruction gets through if its own depot and its truck's are up" (
  seed: u64,
  is_large: Bool,
  restarts_all: Bool,
) {
  var rng = random.new(seed)
  depot_count = draw_depot_count(edit rng, is_large)
  var text = storm(edit rng, depot_count) + network_repairs(depot_count)
  if restarts_all {
    for depot in 0..depot_count { text += "1:00 restart D{depot}\n" }
  }

  plan = scenario.parse(text)
  var run = Simulation.new(plan, seed)
  run.run_until(3h)
  check_silence_while_down(plan, run)
  for (via, instruction) in instructions(plan, run.now) {
    check_showings(plan, run, via, instruction)
    check_chases(plan, run, via, instruction)
    truck = run.truck(instruction.truck)
    if restarts_all or (run.site(via).is_up and run.site(truck.position.depot).is_up) {
      expect truck.screen.has(instruction)
      expect not run.site(via).depot.outbox.has(instruction.id)
    }
  }
}
