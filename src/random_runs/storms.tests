// Checks the rules in NOTES.md on storms whose instructions have no subject or deadline.
import random
import ../ids { DepotId, TruckId }
import ../pointers { Pointer }
import ../report
import ../scenario { Scenario, Step }
import ../simulation { Entry, Simulation }
import ./checks { check_chases, check_showings }
import ./draws { draw_depot_count, network_repairs, storm, storm_seconds }
import ./timeline { instructions, journey, statuses }

fn check_pointers(plan: Scenario, before: [Map<TruckId, Pointer>], run: Simulation) {
  journeys = run.trucks.map(truck => journey(plan, truck.id, run.now))
  for at, site in run.sites {
    for truck, was in before[at] {
      expect site.depot.pointers.get(truck) is some(now) and (now == was or now.moves > was.moves)
    }

    for truck, pointer in site.depot.pointers.by_truck {
      expect journeys[Int(truck)].get(pointer.moves) == pointer.depot
    }
  }
}

fn check_nothing_vanished(plan: Scenario, run: Simulation) {
  for (via, instruction) in instructions(plan, run.now) {
    expect run.truck(instruction.truck).screen.has(instruction)
      or run.site(via).depot.outbox.has(instruction.id)
      or run.site(via).unsubmitted.has(instruction)
  }
}

fn check_silence_while_down(plan: Scenario, run: Simulation) {
  by_depot = List.filled_by(run.sites.size, n => statuses(plan, DepotId(n), run.now))
  for Entry { at, depot, event, .. } in run.log {
    // These are the truck's doing, and an offer may still be in the air when its depot crashes.
    if event is :shown(_) | :copy_ignored { continue }
    was_up = by_depot[Int(depot)].last_where(status => status.step.at < at)?.is_up else true
    expect was_up or plan.steps.has(Step { at, action: :restart(depot) })
  }
}

test "in a storm, pointers are true and only advance, and nothing vanishes" (
  seed: u64,
  is_large: Bool,
) {
  var rng = random.new(seed)
  depot_count = draw_depot_count(edit rng, is_large)
  plan = scenario.parse(storm(edit rng, depot_count))
  var run = Simulation.new(plan, seed)
  for second in 0..=storm_seconds by 3 {
    before = run.sites.map(site => copy site.depot.pointers.by_truck)
    run.run_until(1s * second)
    check_pointers(plan, before, run)
    check_nothing_vanished(plan, run)
  }

  var lines = List<Text>()
  report.write(plan, run, line => lines.push(line))
  for (via, instruction) in instructions(plan, run.now) {
    check_showings(plan, run, via, instruction)
    check_chases(plan, run, via, instruction)
    is_listed_as_waiting = lines.any(line => line.starts_with("  #{Int(instruction.id) + 1} "))
    expect is_listed_as_waiting != run.truck(instruction.truck).screen.has(instruction)
  }
}

test "after a storm, an instruction gets through if its own depot and its truck's are up" (
  seed: u64,
  is_large: Bool,
  restarts_all: Bool,
) {
  var rng = random.new(seed)
  depot_count = draw_depot_count(edit rng, is_large)
  var text = storm(edit rng, depot_count) + network_repairs(depot_count)
  if restarts_all {
    for depot in 0..depot_count { text += "1:00 restart D{depot}\n" }
  }

  plan = scenario.parse(text)
  var run = Simulation.new(plan, seed)
  run.run_until(3h)
  check_silence_while_down(plan, run)
  for (via, instruction) in instructions(plan, run.now) {
    check_showings(plan, run, via, instruction)
    check_chases(plan, run, via, instruction)
    truck = run.truck(instruction.truck)
    if restarts_all or (run.site(via).is_up and run.site(truck.position.depot).is_up) {
      expect truck.screen.has(instruction)
      expect not run.site(via).depot.outbox.has(instruction.id)
    }
  }
}
