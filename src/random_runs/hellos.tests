// Checks how soon a driver who pulls in during a storm gets what's kept at that depot.
import random
import ../ids { DepotId, TruckId }
import ../scenario { Scenario, Step }
import ../simulation { Simulation }
import ./draws { corrections, draw_depot_count, storm }
import ./timeline { given_up, handed_in, statuses }

// From this move until `end`, the truck stays at the depot and the depot is up.
fn is_undisturbed(
  plan: Scenario,
  move: Step,
  truck: TruckId,
  depot: DepotId,
  end: Duration,
) -> Bool {
  history = statuses(plan, depot, end)
  last_move = history.last_where(status => status.step.action is :move(mover, _) and mover == truck)
  last_move?.step == move
    and history.last_where(status => status.step.at == move.at)?.is_up == true
    and history.all(status => status.step.at <= move.at or status.is_up)
}

test "if no packet is lost, a driver who pulls in waits only for a hello and an offer" (seed: u64) {
  var rng = random.new(seed)
  depot_count = draw_depot_count(edit rng, is_large: false)
  text = storm(edit rng, depot_count) + corrections(edit rng, depot_count)
  lines = text.lines().filter(line => not line.contains(" lose ") and not line.contains(" delay "))
  (shortest, longest) = each((1, 1), (0, 1), (0, 20))
  plan = scenario.parse("0:00 delay {shortest}s to {longest}s\n" + lines.join("\n"))
  var run = Simulation.new(plan, seed)
  for step in plan.steps.sorted_by(step => step.at) {
    :move(truck, depot) = step.action else continue
    (heard_by, offered_by) = (step.at + 1s * longest, step.at + 2s * longest)
    if not is_undisturbed(plan, step, truck, depot, offered_by) { continue }

    run.run_until(offered_by)
    for (_, told) in handed_in(plan, depot, step.at) {
      if told.truck == truck and given_up(plan, depot, told, heard_by) is none {
        expect run.truck(truck).outcomes.has(told.id)
      }
    }
  }
}
