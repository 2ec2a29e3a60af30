// The map, which says which depots are near each other.
import ./ids { DepotId }

pub type Roads { neighbors: Map<DepotId, Set<DepotId>> }

pub fn Roads.new() -> Roads { Roads { neighbors: Map() } }

// Lays a two-way road through these depots, in order.
pub fn Roads.lay(edit self, stops: [DepotId]) {
  for at in 1..stops.size {
    @neighbors.get_or_insert(stops[at - 1], Set()).add(stops[at])
    @neighbors.get_or_insert(stops[at], Set()).add(stops[at - 1])
  }
}

// The other depots that are at most `radius` roads away, nearest first.
pub fn Roads.around(self, center: DepotId, radius: Int) -> List<DepotId> {
  var reached = Set.of([center]), ring: List<DepotId> = [center]
  for _ in 0..radius {
    var next_ring = List<DepotId>()
    for depot in ring {
      neighbors = @neighbors.get(depot) else continue
      for neighbor in neighbors {
        if reached.has(neighbor) { continue }
        reached.add(neighbor)
        next_ring.push(neighbor)
      }
    }

    ring = next_ring
  }

  reached.keys().filter(depot => depot != center)
}
