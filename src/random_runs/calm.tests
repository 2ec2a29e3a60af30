// Compares long runs without faults with a plain model, which knows each trail and pointer exactly.
import random
import ../pointers { Pointer }
import ../samples { pointer, van }
import ../scenario
import ../simulation { Simulation, shown_trails }

// One truck, and depots that stand in order along one road.
data Model { truck: Pointer, pointers: List<Pointer?> }

fn Model.move_to(edit self, next: Int) {
  left = Int(@truck.depot)
  @truck = pointer(next, @truck.moves + 1)
  @pointers[left] = @truck
  @pointers[next] = @truck
}

// The newest pointer within 1, 2, 4… roads, whichever is the first to have any.
fn Model.search(self, center: Int) -> Pointer {
  var radius = 1
  loop {
    near = @pointers[max(center - radius, 0)..min(center + radius + 1, @pointers.size)]
    if near.filter_map(known => known).max_by(known => known.moves) is some(newest) {
      return newest
    }

    radius *= 2
  }
}

// Returns the hops that an instruction takes.
fn Model.tell(edit self, via: Int) -> List<Pointer> {
  var hops = List<Pointer>(), at = via
  while at != Int(@truck.depot) {
    hop = @pointers[at] else @search(at)
    hops.push(hop)
    at = Int(hop.depot)
  }

  @pointers[via] = @truck
  for hop in hops { @pointers[Int(hop.depot)] = @truck }
  hops
}

test "without faults, trails and pointers are just as the model says" (seed: u64) {
  var rng = random.new(seed)
  depot_count = rng.between(2, 80)
  moves_per_instruction = rng.between(1, 40)
  names = List.filled_by(depot_count, n => "D{n}")
  var text = "road {names.join(" ")}\ntruck T at D0\n", trails = List<List<Pointer>>()
  var model = Model { truck: pointer(0, 0), pointers: List.filled(depot_count, none) }
  model.pointers[0] = model.truck
  for hour in 1..150 {
    depot = rng.below(depot_count)
    if rng.below(moves_per_instruction + 1) == 0 {
      text += "{hour}:00 tell T via D{depot} \"Stop\"\n"
      trails.push(model.tell(depot))
    } else {
      // Half the moves go on down the road, since revisits keep a trail short.
      next = if rng.below(2) == 0 { depot } else { (Int(model.truck.depot) + 1) % depot_count }
      text += "{hour}:00 move T to D{next}\n"
      model.move_to(next)
    }
  }

  var run = Simulation.new(scenario.parse(text), seed)
  run.run_until(150h)
  expect shown_trails(run) == trails
  expect run.sites.map(site => site.depot.pointers.get(van)) == model.pointers
  expect run.log.all(entry => entry.chase.attempt == 1)
}
